// These tests run the real main on a simulated machine. So do those in the main_*.tests files,
// which have a subject each, and share the helpers here.
import random
import server/scenarios { CommandResult, run_command, start_command }
import ./drawing { random_drawing, room_symbols }
import ./rehearsal { rehearse }
import ./samples { flat, legend }

pub fn with_tool(scene: fn()) {
  scenarios.run(main, autostart: false, files: [("flat", flat)], scene)
}

pub fn expect_plan(command: Str, site: Str, plan: Str) {
  with_tool(() => {
    expect run_command(command, input: site) == CommandResult { exit_code: 0, stdout: plan }
  })
}

pub fn refusal(message: Str) -> CommandResult {
  CommandResult { exit_code: 2, stderr: "relays: {message}\n" }
}

test "prints the plan for a file, or for standard input" with scenarios {
  with_tool(() => {
    result = run_command("flat")
    expect result.exit_code == 0 and result.stderr == ""
    expect result.stdout.starts_with("Rooms:   1 of 2 inspected\n")
    expect run_command("-", input: flat) == result
  })
}

test "options take the place of the file's figures" with scenarios {
  with_tool(() => {
    expect run_command("flat --relays 4 --battery 10").stdout
      .starts_with("Rooms:   0 of 2 inspected\nRelays:  0 of 4 dropped\nBattery: 0 of 10 used")
    expect run_command("flat --steps").stdout.contains("Every step")
  })
}

test "bad input is refused with 2" with scenarios {
  with_tool(() => {
    expect run_command("x") == refusal("\"x\": no such file or folder")
    expect run_command("-", input: flat + "relays 2") == refusal("line 11: `relays` is given twice")
    expect run_command("-", input: "") == refusal("there's no `relays` line")
    expect run_command("flat --battery 4") == refusal("--battery is less than the reserve, 5")
    expect run_command("- --battery 30", input: flat.replace("battery 30", "battery 4"))
      == refusal("the reserve is more than the battery")
    expect run_command("flat --relays=-1").exit_code == 2
    scenarios.write_file("latin1", [u8(0xf1)])
    expect run_command("latin1") == refusal("the site file has to be saved as UTF-8")
  })
}

test "a reader that goes away ends the tool with 141" with scenarios {
  with_tool(() => {
    process = start_command("flat")
    process.close_output()
    expect process.wait_for_exit(1m) == 141
  })
}

test "--rooms plans for just some rooms" with scenarios {
  with_tool(() => {
    result = run_command("flat --rooms A").stdout
    expect result.starts_with("Rooms:   1 of 1 inspected\n") and not result.contains("Bodega")
    expect result.contains("\n1 @ * * ##.\n2 ####A ####\n")
    expect run_command("flat --rooms AZ") == refusal("--rooms has `Z`, which isn't a room's symbol")
  })
}

test "--rooms may be given twice, but not left empty" with scenarios {
  with_tool(() => {
    expect run_command("flat --rooms B --rooms A") == run_command("flat --rooms AB")
    expect run_command("flat --rooms=")
      == refusal("--rooms: needs at least one symbol (see --help)")
  })
}

test "a plan goes upstairs with a relay on each landing, and --steps lists every chain"
    with scenarios {
  site = """
    relays 2
    battery 40
    reserve 5
    stairs_cost 4
    drop_cost 2
    inspect_cost 3
    weakest_signal -62
    material # 25 concrete
    room A Aula
    floor Planta baja
      @..^
    end
    floor Primer piso
      ##A^
    end

    """
  plan = """
    Rooms:   1 of 1 inspected
    Relays:  2 of 2 dropped
    Battery: 23 of 40 used, 17 left (reserve 5)
    Signal:  -49.6 dBm at worst (a link needs -62.0)

    Floor 1: Planta baja
      1
    1 @ * * ^1

    Floor 2: Primer piso
      1
    1 ####A ^2

    {legend}

    Route (north is the top of the map, and positions are floor,row,column)
      Start at the entrance, 1,1,1.
        Drive 3 east (weakest link -49.6 dBm).
      Drop R1 at 1,1,4, leaving 35 battery.
        Drive 1 upstairs (weakest link -49.6 dBm).
      Drop R2 at 2,1,4, leaving 29 battery.
        Drive 1 west (weakest link -49.6 dBm).
      Inspect A (Aula) at 2,1,3, leaving 25 battery.
        Drive 1 east, 1 downstairs, 3 west (weakest link -49.6 dBm).
      Finish at the entrance.

    Links
      From               At     To          dBm  To spare
      R1                 1,1,4  operator  -49.6      12.4
      R2                 2,1,4  R1        -49.6      12.4
      robot in A (Aula)  2,1,3  R2        -40.0      22.0

    No room is out of reach.

    Every step
      Step  Action            At     Battery  Chain (dBm)
         0  Start             1,1,1       40  robot (-40.0) operator
         1  Drive east        1,1,2       39  robot (-40.0) operator
         2  Drive east        1,1,3       38  robot (-46.1) operator
         3  Drive east        1,1,4       37  robot (-49.6) operator
         4  Drop R1           1,1,4       35  robot (-49.6) operator
         5  Drive upstairs    2,1,4       31  robot (-49.6) R1 (-49.6) operator
         6  Drop R2           2,1,4       29  robot (-49.6) R1 (-49.6) operator
         7  Drive west        2,1,3       28  robot (-40.0) R2 (-49.6) R1 (-49.6) operator
         8  Inspect A (Aula)  2,1,3       25  robot (-40.0) R2 (-49.6) R1 (-49.6) operator
         9  Drive east        2,1,4       24  robot (-49.6) R1 (-49.6) operator
        10  Drive downstairs  1,1,4       20  robot (-49.6) operator
        11  Drive west        1,1,3       19  robot (-46.1) operator
        12  Drive west        1,1,2       18  robot (-40.0) operator
        13  Drive west        1,1,1       17  robot (-40.0) operator

    """
  expect_plan("- --steps", site, plan)
}

test "a room that doesn't fit in the trip is inspected once --rooms leaves out its rival"
    with scenarios {
  site = """
    relays 1
    battery 30
    weakest_signal -50
    material _ 0 hole
    room A Aula
    room B Bodega
    room D Taller
    floor
      D_......@.....B
      __A____________
    end

    """
  plan = """
    Rooms:   1 of 3 inspected
    Relays:  1 of 1 dropped
    Battery: 12 of 30 used, 18 left (reserve 0)
    Signal:  -49.6 dBm at worst (a link needs -50.0)

    Floor 1
      1       5         10        15
    1 D!__~ ~ ~ . . . @ * * R1* * B
    2 ____A!________________________

    {legend}

    Route (north is the top of the map, and positions are floor,row,column)
      Start at the entrance, 1,1,9.
        Drive 3 east (weakest link -49.6 dBm).
      Drop R1 at 1,1,12, leaving 27 battery.
        Drive 3 east (weakest link -49.6 dBm).
      Inspect B (Bodega) at 1,1,15, leaving 24 battery.
        Drive 6 west (weakest link -49.6 dBm).
      Finish at the entrance.

    Links
      From                 At      To          dBm  To spare
      R1                   1,1,12  operator  -49.6       0.4
      robot in B (Bodega)  1,1,15  R1        -49.6       0.4

    Out of reach
      A (Aula) at 1,2,3: it didn't fit in this trip, but a trip of its own would do, with 1 relay and 14 battery.
      D (Taller) at 1,1,1: no open passage leads there.

    """
  expect_plan("-", site, plan)

  without_b = """
    Rooms:   1 of 2 inspected
    Relays:  1 of 1 dropped
    Battery: 14 of 30 used, 16 left (reserve 0)
    Signal:  -50.0 dBm at worst (a link needs -50.0)

    Floor 1
      1       5         10        15
    1 D!__* * * R1* * @ . . . ~ ~ ~
    2 ____A ________________________

    {legend}

    Route (north is the top of the map, and positions are floor,row,column)
      Start at the entrance, 1,1,9.
        Drive 3 west (weakest link -49.6 dBm).
      Drop R1 at 1,1,6, leaving 27 battery.
        Drive 3 west, 1 south (weakest link -50.0 dBm).
      Inspect A (Aula) at 1,2,3, leaving 23 battery.
        Drive 1 north, 6 east (weakest link -49.6 dBm).
      Finish at the entrance.

    Links
      From               At     To          dBm  To spare
      R1                 1,1,6  operator  -49.6       0.4
      robot in A (Aula)  1,2,3  R1        -50.0       0.0

    Out of reach
      D (Taller) at 1,1,1: no open passage leads there.

    """
  expect_plan("- --rooms A --rooms D", site, without_b)
}

test "the last two relays go to the room that they can reach" with scenarios {
  set_time_limit(120s)
  site = """
    relays 6
    battery 5000
    material # 25 concrete
    material = 4 brick
    room A Sala A
    room B Sala B
    room C Sala C
    room D Sala D
    room E Sala E
    room F Sala F
    room G Sala G
    room H Sala H
    room I Sala I
    floor
    #########################################
    #.=.........#D..#...#...=...#.....=.#..I#
    #.=##.=.====#.==#.#.#...=.#.#...=.=.#.#.#
    #.=...=.#...#.....#.....=.#.#.....=.....#
    #.=...=.#.#.#.=.#.#.#.=.=.#.#====.=.#.==#
    @E....=.....#...#A..#...=.#F#.#.....#...#
    #.=====.#...#...#######.=.#.#.#...=.###.#
    #.....=.#.........=...#.=.#.#.....=.#...#
    #####.=.#####.==#.=...#.=.#.#######.#...#
    #....H=.........#C...G....#....B........#
    #########################################
    end

    """
  with_tool(() => {
    expect run_command("-", input: site).stdout.lines()[0] == "Rooms:   9 of 9 inspected"
  })
}

test "the printed plan can be carried out on the drawing, whatever the options" (seed: u32)
    with scenarios {
  set_time_limit(120s)
  var rng = random.new(seed)
  var drawing = random_drawing(edit rng)
  if each(false, true) { drawing.leave_relays(edit rng) }
  if each(false, true) { drawing.ask_for_margin(edit rng) }
  var command = "- --effort 1 --steps"
  var rooms: Text = room_symbols
  input = drawing.site_text()
  if rng.chance(0.3) {
    drawing.robot.relays = rng.below(6)
    drawing.robot.battery = drawing.robot.reserve + rng.below(300)
    command.add(" --relays {drawing.robot.relays} --battery {drawing.robot.battery}")
  }

  if rng.chance(0.3) {
    if rng.chance(0.5) { drawing.ask_for_margin(edit rng) } else { drawing.radio.margin = 0 }
    command.add(" --margin {drawing.radio.margin}")
  }

  if rng.chance(0.3) {
    choices = List.filled_by(1 + rng.below(3), _ => ["A", "ñ", "CB", "ACñ"][rng.below(4)])
    for symbols in choices { command.add(" --rooms {symbols}") }
    rooms = ""
    for room in room_symbols.chars {
      if choices.any(symbols => symbols.chars.has(room)) { rooms.push_char(room) }
    }
  }

  with_tool(() => {
    result = run_command(command, input: input)
    expect result.exit_code == 0 and result.stderr == ""
    _ = rehearse(drawing, rooms, result.stdout)
  })
}
