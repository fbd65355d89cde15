// These tests run the real main on a simulated machine.
import random
import server/scenarios { CommandResult, run_command, start_command }
import ./drawing { random_drawing, room_symbols }
import ./rehearsal { rehearse }
import ./samples { broken_chain, fallen_behind, flat, hall, legend }

pub fn with_tool(scene: fn()) {
  scenarios.run(main, autostart: false, files: [("flat", flat)], scene)
}

pub fn expect_plan(command: Str, site: Str, plan: Str) {
  with_tool(() => {
    expect run_command(command, input: site) == CommandResult { exit_code: 0, stdout: plan }
  })
}

pub fn refusal(message: Str) -> CommandResult {
  CommandResult { exit_code: 2, stderr: "relays: {message}\n" }
}

test "prints the plan for a file, or for standard input" with scenarios {
  with_tool(() => {
    result = run_command("flat")
    expect result.exit_code == 0 and result.stderr == ""
    expect result.stdout.starts_with("Rooms:   1 of 2 inspected\n")
    expect run_command("-", input: flat) == result
  })
}

test "options take the place of the file's figures" with scenarios {
  with_tool(() => {
    expect run_command("flat --relays 4 --battery 10").stdout
      .starts_with("Rooms:   0 of 2 inspected\nRelays:  0 of 4 dropped\nBattery: 0 of 10 used")
    expect run_command("flat --steps").stdout.contains("Every step")
  })
}

test "bad input is refused with 2" with scenarios {
  with_tool(() => {
    expect run_command("x") == refusal("\"x\": no such file or folder")
    expect run_command("-", input: flat + "relays 2") == refusal("line 11: `relays` is given twice")
    expect run_command("-", input: "") == refusal("there's no `relays` line")
    expect run_command("flat --battery 4") == refusal("--battery is less than the reserve, 5")
    expect run_command("flat --relays=-1").exit_code == 2
    scenarios.write_file("latin1", [u8(0xf1)])
    expect run_command("latin1") == refusal("the site file has to be saved as UTF-8")
  })
}

test "a reader that goes away ends the tool with 141" with scenarios {
  with_tool(() => {
    process = start_command("flat")
    process.close_output()
    expect process.wait_for_exit(1m) == 141
  })
}

test "--rooms plans for just some rooms" with scenarios {
  with_tool(() => {
    result = run_command("flat --rooms A").stdout
    expect result.starts_with("Rooms:   1 of 1 inspected\n") and not result.contains("Bodega")
    expect result.contains("\n1 @ * * ##.\n2 ####A ####\n")
    expect run_command("flat --rooms AZ") == refusal("--rooms has `Z`, which isn't a room's symbol")
  })
}

test "--rooms may be given twice, but not left empty" with scenarios {
  with_tool(() => {
    expect run_command("flat --rooms B --rooms A") == run_command("flat --rooms AB")
    expect run_command("flat --rooms=")
      == refusal("--rooms: needs at least one symbol (see --help)")
  })
}

test "a room already done is left out, unless --rooms names it" with scenarios {
  with_tool(() => {
    expect run_command("-", input: flat + "inspected B") == run_command("flat --rooms A")
    expect run_command("- --rooms A", input: flat + "inspected A") == run_command("flat --rooms A")
    expect run_command("- --rooms AB", input: flat + "inspected A B") == run_command("flat")
    expect run_command("-", input: flat + "inspected A B").stdout
      .starts_with("Rooms:   0 of 0 inspected\n")
  })
}

test "the printed plan can be carried out on the drawing, whatever the options" (seed: u32)
    with scenarios {
  set_time_limit(120s)
  var rng = random.new(seed)
  var drawing = random_drawing(edit rng)
  if each(false, true) { drawing.leave_relays(edit rng) }
  if each(false, true) { drawing.ask_for_margin(edit rng) }
  var command = "- --effort 1 --steps"
  var rooms: Text = room_symbols
  input = drawing.site_text()
  if rng.chance(0.3) {
    drawing.robot.relays = rng.below(6)
    drawing.robot.battery = drawing.robot.reserve + rng.below(300)
    command.add(" --relays {drawing.robot.relays} --battery {drawing.robot.battery}")
  }

  if rng.chance(0.3) {
    if rng.chance(0.5) { drawing.ask_for_margin(edit rng) } else { drawing.radio.margin = 0 }
    command.add(" --margin {drawing.radio.margin}")
  }

  if rng.chance(0.3) {
    choices = List.filled_by(1 + rng.below(3), _ => ["A", "ñ", "CB", "ACñ"][rng.below(4)])
    for symbols in choices { command.add(" --rooms {symbols}") }
    rooms = ""
    for room in room_symbols.chars {
      if choices.any(symbols => symbols.chars.has(room)) { rooms.push_char(room) }
    }
  }

  with_tool(() => {
    result = run_command(command, input: input)
    expect result.exit_code == 0 and result.stderr == ""
    _ = rehearse(drawing, rooms, result.stdout)
  })
}

test "a second trip uses the relays that the first left" with scenarios {
  site = """
    relays 2
    battery 60
    reserve 5
    drop_cost 2
    inspect_cost 3
    weakest_signal -54
    room A Aula
    room B Bodega
    dropped 1,1,5 1,1,10
    inspected A
    floor
      @.......A..........B
    end

    """
  plan = """
    Rooms:   1 of 1 inspected
    Relays:  1 of 2 dropped, 2 already down
    Battery: 43 of 60 used, 17 left (reserve 5)
    Signal:  -54.0 dBm at worst (a link needs -54.0)

    Floor 1
      1       5         10        15        20
    1 @ * * * R1* * * * R2* * * * R3* * * * B

    {legend}

    Route (north is the top of the map, and positions are floor,row,column)
      Start at the entrance, 1,1,1.
        Drive 14 east (weakest link -54.0 dBm).
      Drop R3 at 1,1,15, leaving 44 battery.
        Drive 5 east (weakest link -54.0 dBm).
      Inspect B (Bodega) at 1,1,20, leaving 36 battery.
        Drive 19 west (weakest link -54.0 dBm).
      Finish at the entrance.

    Links
      From                 At      To          dBm  To spare
      R1                   1,1,5   operator  -52.1       1.9
      R2                   1,1,10  R1        -54.0       0.0
      R3                   1,1,15  R2        -54.0       0.0
      robot in B (Bodega)  1,1,20  R3        -54.0       0.0

    No room is out of reach.

    """
  expect_plan("-", site, plan)
}

test "a new relay joins up one that has no chain, and a buried one never serves" with scenarios {
  plan = """
    Rooms:   1 of 1 inspected
    Relays:  1 of 1 dropped, 3 already down
    Battery: 30 of 40 used, 10 left (reserve 0)
    Signal:  -54.0 dBm at worst (a link needs -54.0)

    Floor 1
      1       5         10        15        20        25
    1 @ * * * * R4* * * * R2* * * * A ~ ~ ~ ~ ~ ~ R3~ ~
    2 ##########!!######################################
    R1 is at 1,2,6, under another mark.

    {legend}

    Route (north is the top of the map, and positions are floor,row,column)
      Start at the entrance, 1,1,1.
        Drive 5 east (weakest link -54.0 dBm).
      Drop R4 at 1,1,6, leaving 35 battery.
        Drive 10 east (weakest link -54.0 dBm).
      Inspect A (Aula) at 1,1,16, leaving 25 battery.
        Drive 15 west (weakest link -54.0 dBm).
      Finish at the entrance.

    Links
      From               At      To          dBm  To spare
      R1                 1,2,6   none          -         -
      R2                 1,1,11  none          -         -
      R3                 1,1,23  none          -         -
      R4                 1,1,6   operator  -54.0       0.0
      robot in A (Aula)  1,1,16  R2        -54.0       0.0

    No room is out of reach.

    """
  expect_plan("-", broken_chain, plan)
}

test "a route from inside may go further in, and inspect a room again" with scenarios {
  site = """
    relays 0
    battery 30
    reserve 4
    inspect_cost 2
    weakest_signal -54
    room A Aula
    room B Bodega
    room C Comedor
    room D Taller
    dropped 1,1,10
    dropped 1,1,5
    inspected A C
    robot 1,1,8
    floor
      @..A..C.....B.........D
    end

    """
  plan = """
    Rooms:   2 of 3 inspected
    Relays:  0 of 0 dropped, 2 already down
    Battery: 21 of 30 used, 9 left (reserve 4)
    Signal:  -54.0 dBm at worst (a link needs -54.0)

    Floor 1
      1       5         10        15        20
    1 @ * * A R2* * * * R1* * B . . ~ ~ ~ ~ ~ ~ ~ D!

    {legend}

    Route (north is the top of the map, and positions are floor,row,column)
      Start at 1,1,8.
        Drive 5 east (weakest link -54.0 dBm).
      Inspect B (Bodega) at 1,1,13, leaving 23 battery.
        Drive 9 west (weakest link -54.0 dBm).
      Inspect A (Aula) at 1,1,4, leaving 12 battery.
        Drive 3 west (weakest link -46.1 dBm).
      Finish at the entrance.

    Links
      From                 At      To          dBm  To spare
      R1                   1,1,10  R2        -54.0       0.0
      R2                   1,1,5   operator  -52.1       1.9
      robot in B (Bodega)  1,1,13  R1        -49.6       4.4
      robot in A (Aula)    1,1,4   operator  -49.6       4.4

    Out of reach
      D (Taller) at 1,1,23: the round trip takes at least 39 battery, and 26 can be used.

    """
  expect_plan("- --rooms ABD --relays 0 --battery 30", site, plan)
}

test "a robot that's inside needs both its figures, once the file has no mistake" with scenarios {
  with_tool(() => {
    command = each("-", "- --relays 1", "- --battery 30")
    expect run_command(command, input: fallen_behind)
      == refusal("the robot is inside, so give --relays and --battery as they are now")
    expect run_command(command, input: fallen_behind + "inspected Z")
      == refusal("line 20: `Z` isn't a room's symbol")
    expect run_command(command, input: fallen_behind + "margin 31")
      == refusal("no link could have that margin: signal_at_1m less weakest_signal is 30.0 dB")
  })
}

test "a robot whose line names the entrance needs neither figure" with scenarios {
  site = """
    relays 1
    battery 20
    signal_at_1m 0
    weakest_signal -10
    room A Aula
    dropped 1,1,4
    robot 1,1,1
    floor
      @.....A
    end

    """
  plan = """
    Rooms:   1 of 1 inspected
    Relays:  0 of 1 dropped, 1 already down
    Battery: 12 of 20 used, 8 left (reserve 0)
    Signal:  -9.6 dBm at worst (a link needs -10.0)

    Floor 1
      1       5
    1 @ * * R1* * A

    {legend}

    Route (north is the top of the map, and positions are floor,row,column)
      Start at the entrance, 1,1,1.
        Drive 6 east (weakest link -9.6 dBm).
      Inspect A (Aula) at 1,1,7, leaving 14 battery.
        Drive 6 west (weakest link -9.6 dBm).
      Finish at the entrance.

    Links
      From               At     To         dBm  To spare
      R1                 1,1,4  operator  -9.6       0.4
      robot in A (Aula)  1,1,7  R1        -9.6       0.4

    No room is out of reach.

    """
  expect_plan("-", site, plan)
}

test "a negative or malformed margin is refused, in the file or as an option" with scenarios {
  with_tool(() => {
    expect run_command(each("-", "- --margin 1"), input: hall.replace("margin 6", "margin -1"))
      == refusal(
        "line 8: expected a margin of 0 dB or more, with at most one decimal, but found `-1`"
      )
    for word in ["-1", "-0.1", "1.25", "x", ""] {
      result = run_command("flat --margin={word}")
      expect result.exit_code == 2 and result.stdout == "" and result.stderr.contains("--margin")
    }
  })
}

test "a margin that no link could have is refused, once the option is applied" with scenarios {
  with_tool(() => {
    too_much =
      refusal("no link could have that margin: signal_at_1m less weakest_signal is 45.0 dB")
    for margin in ["45.1", "900000000000000000"] {
      expect run_command("flat --margin {margin}") == too_much
      expect run_command("-", input: flat + "margin {margin}") == too_much
      expect run_command("- --margin 0", input: flat + "margin {margin}") == run_command("flat")
    }

    expect run_command("flat --margin 45").exit_code == 0
    widest = flat + "signal_at_1m 0\nweakest_signal -1000\nmargin 1000"
    expect run_command("-", input: widest).exit_code == 0
  })
}

test "a margin may cost a relay" with scenarios {
  plan = """
    Rooms:   1 of 1 inspected
    Relays:  1 of 2 dropped
    Battery: 17 of 40 used, 23 left (reserve 5)
    Signal:  -57.6 dBm at worst (a link needs -65.0, margin 6.0)

    Floor 1
      1       5
    1 @ * * R1* * A

    {legend}

    Route (north is the top of the map, and positions are floor,row,column)
      Start at the entrance, 1,1,1.
        Drive 3 east (weakest link -57.6 dBm).
      Drop R1 at 1,1,4, leaving 35 battery.
        Drive 3 east (weakest link -57.6 dBm).
      Inspect A (Aula) at 1,1,7, leaving 29 battery.
        Drive 6 west (weakest link -57.6 dBm).
      Finish at the entrance.

    Links
      From               At     To          dBm  To spare
      R1                 1,1,4  operator  -57.6       7.4
      robot in A (Aula)  1,1,7  R1        -57.6       7.4

    No room is out of reach.

    """
  expect_plan("-", hall, plan)
}

test "--margin overrides the file, exactly that much is enough, and 0 is none" with scenarios {
  plan = """
    Rooms:   1 of 1 inspected
    Relays:  0 of 2 dropped
    Battery: 15 of 40 used, 25 left (reserve 5)
    Signal:  -63.6 dBm at worst (a link needs -65.0, margin 1.4)

    Floor 1
      1       5
    1 @ * * * * * A

    {legend}

    Route (north is the top of the map, and positions are floor,row,column)
      Start at the entrance, 1,1,1.
        Drive 6 east (weakest link -63.6 dBm).
      Inspect A (Aula) at 1,1,7, leaving 31 battery.
        Drive 6 west (weakest link -62.0 dBm).
      Finish at the entrance.

    Links
      From               At     To          dBm  To spare
      robot in A (Aula)  1,1,7  operator  -63.6       1.4

    No room is out of reach.

    """
  expect_plan("- --margin 1.4", hall, plan)
  expect_plan("- --margin 0", hall, plan.replace(", margin 1.4", ""))
}

test "a margin may cost a room, whose own trip keeps it too" with scenarios {
  plan = """
    Rooms:   0 of 1 inspected
    Relays:  0 of 0 dropped
    Battery: 0 of 40 used, 40 left (reserve 5)
    Signal:  -40.0 dBm at worst (a link needs -65.0, margin 1.5)

    Floor 1
      1       5
    1 @ . . . . . A!

    {legend}

    Route (north is the top of the map, and positions are floor,row,column)
      Start at the entrance, 1,1,1.
      Finish at the entrance.

    Out of reach
      A (Aula) at 1,1,7: no route was found with 0 relays; the best one found to it alone takes 1 relay and 17 battery.

    """
  expect_plan("- --margin 1.5 --relays 0", hall, plan)
}

test "a margin may cost battery, and the map's ~ is still for no chain at all" with scenarios {
  site = """
    relays 0
    battery 40
    weakest_signal -65
    margin 4
    material # 10 brick
    material o 0 hole
    room A Aula
    floor
      .o....
      .....A
      .#....
      @o..o#
    end

    """
  plan = """
    Rooms:   1 of 1 inspected
    Relays:  0 of 0 dropped
    Battery: 18 of 40 used, 22 left (reserve 0)
    Signal:  -59.1 dBm at worst (a link needs -65.0, margin 4.0)

    Floor 1
      1       5
    1 . oo. . . ~
    2 * * * . . A
    3 * ##* * * *
    4 @ oo. . oo##

    {legend}

    Route (north is the top of the map, and positions are floor,row,column)
      Start at the entrance, 1,4,1.
        Drive 2 north, 2 east, 1 south, 3 east, 1 north (weakest link -59.1 dBm).
      Inspect A (Aula) at 1,2,6, leaving 31 battery.
        Drive 1 south, 3 west, 1 north, 2 west, 2 south (weakest link -59.1 dBm).
      Finish at the entrance.

    Links
      From               At     To          dBm  To spare
      robot in A (Aula)  1,2,6  operator  -54.7      10.3

    No room is out of reach.

    """
  expect_plan("-", site, plan)
}

test "a relay that's down without the margin is listed, and a new one strengthens its chain"
    with scenarios {
  site = """
    relays 1
    battery 40
    cell_size 2.5
    weakest_signal -65
    margin 6
    room A Aula
    dropped 1,1,7
    floor
      @........A
    end

    """
  plan = """
    Rooms:   1 of 1 inspected
    Relays:  1 of 1 dropped, 1 already down
    Battery: 18 of 40 used, 22 left (reserve 0)
    Signal:  -57.6 dBm at worst (a link needs -65.0, margin 6.0)

    Floor 1
      1       5         10
    1 @ * * R2* * R1* * A

    {legend}

    Route (north is the top of the map, and positions are floor,row,column)
      Start at the entrance, 1,1,1.
        Drive 3 east (weakest link -57.6 dBm).
      Drop R2 at 1,1,4, leaving 37 battery.
        Drive 6 east (weakest link -57.6 dBm).
      Inspect A (Aula) at 1,1,10, leaving 31 battery.
        Drive 9 west (weakest link -57.6 dBm).
      Finish at the entrance.

    Links
      From               At      To          dBm  To spare
      R1                 1,1,7   operator  -63.6       1.4
      R2                 1,1,4   operator  -57.6       7.4
      robot in A (Aula)  1,1,10  R1        -57.6       7.4

    No room is out of reach.

    """
  expect_plan("-", site, plan)
}

test "a room that no relays give the margin has that as its reason" with scenarios {
  site = """
    relays 2
    battery 40
    weakest_signal -60
    margin 3
    material # 20 concrete
    room A Aula
    room B Bodega
    cell_size 1
    floor_height 8
    floor
      @A^
    end
    floor
      #B^
    end

    """
  plan = """
    Rooms:   1 of 2 inspected
    Relays:  0 of 2 dropped
    Battery: 2 of 40 used, 38 left (reserve 0)
    Signal:  -40.0 dBm at worst (a link needs -60.0, margin 3.0)

    Floor 1
      1
    1 @ A ^

    Floor 2
      1
    1 ##B!^

    {legend}

    Route (north is the top of the map, and positions are floor,row,column)
      Start at the entrance, 1,1,1.
        Drive 1 east (weakest link -40.0 dBm).
      Inspect A (Aula) at 1,1,2, leaving 39 battery.
        Drive 1 west (weakest link -40.0 dBm).
      Finish at the entrance.

    Links
      From               At     To          dBm  To spare
      robot in A (Aula)  1,1,2  operator  -40.0      20.0

    Out of reach
      B (Bodega) at 2,1,2: no route was found that keeps the margin within the battery, with any number of relays.

    """
  expect_plan("-", site, plan)
}

test "the last two relays go to the room that they can reach" with scenarios {
  set_time_limit(120s)
  site = """
    relays 6
    battery 5000
    material # 25 concrete
    material = 4 brick
    room A Sala A
    room B Sala B
    room C Sala C
    room D Sala D
    room E Sala E
    room F Sala F
    room G Sala G
    room H Sala H
    room I Sala I
    floor
    #########################################
    #.=.........#D..#...#...=...#.....=.#..I#
    #.=##.=.====#.==#.#.#...=.#.#...=.=.#.#.#
    #.=...=.#...#.....#.....=.#.#.....=.....#
    #.=...=.#.#.#.=.#.#.#.=.=.#.#====.=.#.==#
    @E....=.....#...#A..#...=.#F#.#.....#...#
    #.=====.#...#...#######.=.#.#.#...=.###.#
    #.....=.#.........=...#.=.#.#.....=.#...#
    #####.=.#####.==#.=...#.=.#.#######.#...#
    #....H=.........#C...G....#....B........#
    #########################################
    end

    """
  with_tool(() => {
    expect run_command("-", input: site).stdout.lines()[0] == "Rooms:   9 of 9 inspected"
  })
}
