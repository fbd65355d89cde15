// How the command reads a margin, and what keeping it costs. The tests of a margin that gives way
// are in main_way_out.tests.
import server/scenarios { run_command }
import ./main { expect_plan, refusal, with_tool }
import ./samples { flat, hall, legend, ring_with_margin }

test "a negative or malformed margin is refused, in the file or as an option" with scenarios {
  with_tool(() => {
    expect run_command(each("-", "- --margin 1"), input: hall.replace("margin 6", "margin -1"))
      == refusal(
        "line 8: expected a margin of 0 dB or more, with at most one decimal, but found `-1`"
      )
    for word in ["-1", "-0.1", "1.25", "x", ""] {
      result = run_command("flat --margin={word}")
      expect result.exit_code == 2 and result.stdout == "" and result.stderr.contains("--margin")
    }
  })
}

test "a margin that no link could have is refused, once the option is applied" with scenarios {
  with_tool(() => {
    too_much =
      refusal("no link could have that margin: signal_at_1m less weakest_signal is 45.0 dB")
    for margin in ["45.1", "900000000000000000"] {
      expect run_command("flat --margin {margin}") == too_much
      expect run_command("-", input: flat + "margin {margin}") == too_much
      expect run_command("- --margin 0", input: flat + "margin {margin}") == run_command("flat")
    }

    expect run_command("flat --margin 45").exit_code == 0
    widest = flat + "signal_at_1m 0\nweakest_signal -1000\nmargin 1000"
    expect run_command("-", input: widest).exit_code == 0
  })
}

test "a --margin that no link could have is refused, though the file's would do" with scenarios {
  with_tool(() => {
    expect run_command("- --margin 20.1", input: ring_with_margin())
      == refusal("no link could have that margin: signal_at_1m less weakest_signal is 20.0 dB")
  })
}

test "--margin overrides the file, exactly that much is enough, and 0 is none" with scenarios {
  plan = """
    Rooms:   1 of 1 inspected
    Relays:  0 of 2 dropped
    Battery: 15 of 40 used, 25 left (reserve 5)
    Signal:  -63.6 dBm at worst (a link needs -65.0, margin 1.4)

    Floor 1
      1       5
    1 @ * * * * * A

    {legend}

    Route (north is the top of the map, and positions are floor,row,column)
      Start at the entrance, 1,1,1.
        Drive 6 east (weakest link -63.6 dBm).
      Inspect A (Aula) at 1,1,7, leaving 31 battery.
        Drive 6 west (weakest link -62.0 dBm).
      Finish at the entrance.

    Links
      From               At     To          dBm  To spare
      robot in A (Aula)  1,1,7  operator  -63.6       1.4

    No room is out of reach.

    """
  expect_plan("- --margin 1.4", hall, plan)
  expect_plan("- --margin 0", hall, plan.replace(", margin 1.4", ""))
}

test "a margin may cost a relay" with scenarios {
  plan = """
    Rooms:   1 of 1 inspected
    Relays:  1 of 2 dropped
    Battery: 17 of 40 used, 23 left (reserve 5)
    Signal:  -57.6 dBm at worst (a link needs -65.0, margin 6.0)

    Floor 1
      1       5
    1 @ * * R1* * A

    {legend}

    Route (north is the top of the map, and positions are floor,row,column)
      Start at the entrance, 1,1,1.
        Drive 3 east (weakest link -57.6 dBm).
      Drop R1 at 1,1,4, leaving 35 battery.
        Drive 3 east (weakest link -57.6 dBm).
      Inspect A (Aula) at 1,1,7, leaving 29 battery.
        Drive 6 west (weakest link -57.6 dBm).
      Finish at the entrance.

    Links
      From               At     To          dBm  To spare
      R1                 1,1,4  operator  -57.6       7.4
      robot in A (Aula)  1,1,7  R1        -57.6       7.4

    No room is out of reach.

    """
  expect_plan("-", hall, plan)
}

test "a margin may cost battery, and the map's ~ is still for no chain at all" with scenarios {
  site = """
    relays 0
    battery 40
    weakest_signal -65
    margin 4
    material # 10 brick
    material o 0 hole
    room A Aula
    floor
      .o....
      .....A
      .#....
      @o..o#
    end

    """
  plan = """
    Rooms:   1 of 1 inspected
    Relays:  0 of 0 dropped
    Battery: 18 of 40 used, 22 left (reserve 0)
    Signal:  -59.1 dBm at worst (a link needs -65.0, margin 4.0)

    Floor 1
      1       5
    1 . oo. . . ~
    2 * * * . . A
    3 * ##* * * *
    4 @ oo. . oo##

    {legend}

    Route (north is the top of the map, and positions are floor,row,column)
      Start at the entrance, 1,4,1.
        Drive 2 north, 2 east, 1 south, 3 east, 1 north (weakest link -59.1 dBm).
      Inspect A (Aula) at 1,2,6, leaving 31 battery.
        Drive 1 south, 3 west, 1 north, 2 west, 2 south (weakest link -59.1 dBm).
      Finish at the entrance.

    Links
      From               At     To          dBm  To spare
      robot in A (Aula)  1,2,6  operator  -54.7      10.3

    No room is out of reach.

    """
  expect_plan("-", site, plan)
}

test "a margin may cost a room, whose own trip keeps it too" with scenarios {
  plan = """
    Rooms:   0 of 1 inspected
    Relays:  0 of 0 dropped
    Battery: 0 of 40 used, 40 left (reserve 5)
    Signal:  -40.0 dBm at worst (a link needs -65.0, margin 1.5)

    Floor 1
      1       5
    1 @ . . . . . A!

    {legend}

    Route (north is the top of the map, and positions are floor,row,column)
      Start at the entrance, 1,1,1.
      Finish at the entrance.

    Out of reach
      A (Aula) at 1,1,7: no route was found with 0 relays; the best one found to it alone takes 1 relay and 17 battery.

    """
  expect_plan("- --margin 1.5 --relays 0", hall, plan)
}

test "a room that no relays give the margin has that as its reason" with scenarios {
  site = """
    relays 2
    battery 40
    weakest_signal -60
    margin 3
    material # 20 concrete
    room A Aula
    room B Bodega
    cell_size 1
    floor_height 8
    floor
      @A^
    end
    floor
      #B^
    end

    """
  plan = """
    Rooms:   1 of 2 inspected
    Relays:  0 of 2 dropped
    Battery: 2 of 40 used, 38 left (reserve 0)
    Signal:  -40.0 dBm at worst (a link needs -60.0, margin 3.0)

    Floor 1
      1
    1 @ A ^

    Floor 2
      1
    1 ##B!^

    {legend}

    Route (north is the top of the map, and positions are floor,row,column)
      Start at the entrance, 1,1,1.
        Drive 1 east (weakest link -40.0 dBm).
      Inspect A (Aula) at 1,1,2, leaving 39 battery.
        Drive 1 west (weakest link -40.0 dBm).
      Finish at the entrance.

    Links
      From               At     To          dBm  To spare
      robot in A (Aula)  1,1,2  operator  -40.0      20.0

    Out of reach
      B (Bodega) at 2,1,2: no route was found that keeps the margin within the battery, with any number of relays.

    """
  expect_plan("-", site, plan)
}

test "a relay that's down without the margin is listed, and a new one strengthens its chain"
    with scenarios {
  site = """
    relays 1
    battery 40
    cell_size 2.5
    weakest_signal -65
    margin 6
    room A Aula
    dropped 1,1,7
    floor
      @........A
    end

    """
  plan = """
    Rooms:   1 of 1 inspected
    Relays:  1 of 1 dropped, 1 already down
    Battery: 18 of 40 used, 22 left (reserve 0)
    Signal:  -57.6 dBm at worst (a link needs -65.0, margin 6.0)

    Floor 1
      1       5         10
    1 @ * * R2* * R1* * A

    {legend}

    Route (north is the top of the map, and positions are floor,row,column)
      Start at the entrance, 1,1,1.
        Drive 3 east (weakest link -57.6 dBm).
      Drop R2 at 1,1,4, leaving 37 battery.
        Drive 6 east (weakest link -57.6 dBm).
      Inspect A (Aula) at 1,1,10, leaving 31 battery.
        Drive 9 west (weakest link -57.6 dBm).
      Finish at the entrance.

    Links
      From               At      To          dBm  To spare
      R1                 1,1,7   operator  -63.6       1.4
      R2                 1,1,4   operator  -57.6       7.4
      robot in A (Aula)  1,1,10  R1        -57.6       7.4

    No room is out of reach.

    """
  expect_plan("-", site, plan)
}
