// These tests run the real main on a simulated machine. So do those in the main_*.tests files,
// which have a subject each, and share the helpers here.
import random
import server/scenarios { CommandResult, run_command, start_command }
import ./drawing { random_drawing, room_symbols }
import ./rehearsal { rehearse }
import ./samples { flat }

pub fn with_tool(scene: fn()) {
  scenarios.run(main, autostart: false, files: [("flat", flat)], scene)
}

pub fn expect_plan(command: Str, site: Str, plan: Str) {
  with_tool(() => {
    expect run_command(command, input: site) == CommandResult { exit_code: 0, stdout: plan }
  })
}

pub fn refusal(message: Str) -> CommandResult {
  CommandResult { exit_code: 2, stderr: "relays: {message}\n" }
}

test "prints the plan for a file, or for standard input" with scenarios {
  with_tool(() => {
    result = run_command("flat")
    expect result.exit_code == 0 and result.stderr == ""
    expect result.stdout.starts_with("Rooms:   1 of 2 inspected\n")
    expect run_command("-", input: flat) == result
  })
}

test "options take the place of the file's figures" with scenarios {
  with_tool(() => {
    expect run_command("flat --relays 4 --battery 10").stdout
      .starts_with("Rooms:   0 of 2 inspected\nRelays:  0 of 4 dropped\nBattery: 0 of 10 used")
    expect run_command("flat --steps").stdout.contains("Every step")
  })
}

test "bad input is refused with 2" with scenarios {
  with_tool(() => {
    expect run_command("x") == refusal("\"x\": no such file or folder")
    expect run_command("-", input: flat + "relays 2") == refusal("line 11: `relays` is given twice")
    expect run_command("-", input: "") == refusal("there's no `relays` line")
    expect run_command("flat --battery 4") == refusal("--battery is less than the reserve, 5")
    expect run_command("flat --relays=-1").exit_code == 2
    scenarios.write_file("latin1", [u8(0xf1)])
    expect run_command("latin1") == refusal("the site file has to be saved as UTF-8")
  })
}

test "a reader that goes away ends the tool with 141" with scenarios {
  with_tool(() => {
    process = start_command("flat")
    process.close_output()
    expect process.wait_for_exit(1m) == 141
  })
}

test "--rooms plans for just some rooms" with scenarios {
  with_tool(() => {
    result = run_command("flat --rooms A").stdout
    expect result.starts_with("Rooms:   1 of 1 inspected\n") and not result.contains("Bodega")
    expect result.contains("\n1 @ * * ##.\n2 ####A ####\n")
    expect run_command("flat --rooms AZ") == refusal("--rooms has `Z`, which isn't a room's symbol")
  })
}

test "--rooms may be given twice, but not left empty" with scenarios {
  with_tool(() => {
    expect run_command("flat --rooms B --rooms A") == run_command("flat --rooms AB")
    expect run_command("flat --rooms=")
      == refusal("--rooms: needs at least one symbol (see --help)")
  })
}

test "the last two relays go to the room that they can reach" with scenarios {
  set_time_limit(120s)
  site = """
    relays 6
    battery 5000
    material # 25 concrete
    material = 4 brick
    room A Sala A
    room B Sala B
    room C Sala C
    room D Sala D
    room E Sala E
    room F Sala F
    room G Sala G
    room H Sala H
    room I Sala I
    floor
    #########################################
    #.=.........#D..#...#...=...#.....=.#..I#
    #.=##.=.====#.==#.#.#...=.#.#...=.=.#.#.#
    #.=...=.#...#.....#.....=.#.#.....=.....#
    #.=...=.#.#.#.=.#.#.#.=.=.#.#====.=.#.==#
    @E....=.....#...#A..#...=.#F#.#.....#...#
    #.=====.#...#...#######.=.#.#.#...=.###.#
    #.....=.#.........=...#.=.#.#.....=.#...#
    #####.=.#####.==#.=...#.=.#.#######.#...#
    #....H=.........#C...G....#....B........#
    #########################################
    end

    """
  with_tool(() => {
    expect run_command("-", input: site).stdout.lines()[0] == "Rooms:   9 of 9 inspected"
  })
}

test "the printed plan can be carried out on the drawing, whatever the options" (seed: u32)
    with scenarios {
  set_time_limit(120s)
  var rng = random.new(seed)
  var drawing = random_drawing(edit rng)
  if each(false, true) { drawing.leave_relays(edit rng) }
  if each(false, true) { drawing.ask_for_margin(edit rng) }
  var command = "- --effort 1 --steps"
  var rooms: Text = room_symbols
  input = drawing.site_text()
  if rng.chance(0.3) {
    drawing.robot.relays = rng.below(6)
    drawing.robot.battery = drawing.robot.reserve + rng.below(300)
    command.add(" --relays {drawing.robot.relays} --battery {drawing.robot.battery}")
  }

  if rng.chance(0.3) {
    if rng.chance(0.5) { drawing.ask_for_margin(edit rng) } else { drawing.radio.margin = 0 }
    command.add(" --margin {drawing.radio.margin}")
  }

  if rng.chance(0.3) {
    choices = List.filled_by(1 + rng.below(3), _ => ["A", "ñ", "CB", "ACñ"][rng.below(4)])
    for symbols in choices { command.add(" --rooms {symbols}") }
    rooms = ""
    for room in room_symbols.chars {
      if choices.any(symbols => symbols.chars.has(room)) { rooms.push_char(room) }
    }
  }

  with_tool(() => {
    result = run_command(command, input: input)
    expect result.exit_code == 0 and result.stderr == ""
    _ = rehearse(drawing, rooms, result.stdout)
  })
}
