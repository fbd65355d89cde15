// What the command does with `dropped`, `inspected` and `robot` lines.
import server/scenarios { run_command }
import ./main { expect_plan, refusal, with_tool }
import ./samples { broken_chain, fallen_behind, flat, legend }

test "a room already done is left out, unless --rooms names it" with scenarios {
  with_tool(() => {
    expect run_command("-", input: flat + "inspected B") == run_command("flat --rooms A")
    expect run_command("- --rooms A", input: flat + "inspected A") == run_command("flat --rooms A")
    expect run_command("- --rooms AB", input: flat + "inspected A B") == run_command("flat")
    expect run_command("-", input: flat + "inspected A B").stdout
      .starts_with("Rooms:   0 of 0 inspected\n")
  })
}

test "a second trip uses the relays that the first left" with scenarios {
  site = """
    relays 2
    battery 60
    reserve 5
    drop_cost 2
    inspect_cost 3
    weakest_signal -54
    room A Aula
    room B Bodega
    dropped 1,1,5 1,1,10
    inspected A
    floor
      @.......A..........B
    end

    """
  plan = """
    Rooms:   1 of 1 inspected
    Relays:  1 of 2 dropped, 2 already down
    Battery: 43 of 60 used, 17 left (reserve 5)
    Signal:  -54.0 dBm at worst (a link needs -54.0)

    Floor 1
      1       5         10        15        20
    1 @ * * * R1* * * * R2* * * * R3* * * * B

    {legend}

    Route (north is the top of the map, and positions are floor,row,column)
      Start at the entrance, 1,1,1.
        Drive 14 east (weakest link -54.0 dBm).
      Drop R3 at 1,1,15, leaving 44 battery.
        Drive 5 east (weakest link -54.0 dBm).
      Inspect B (Bodega) at 1,1,20, leaving 36 battery.
        Drive 19 west (weakest link -54.0 dBm).
      Finish at the entrance.

    Links
      From                 At      To          dBm  To spare
      R1                   1,1,5   operator  -52.1       1.9
      R2                   1,1,10  R1        -54.0       0.0
      R3                   1,1,15  R2        -54.0       0.0
      robot in B (Bodega)  1,1,20  R3        -54.0       0.0

    No room is out of reach.

    """
  expect_plan("-", site, plan)
}

test "a new relay joins up one that has no chain, and a buried one never serves" with scenarios {
  plan = """
    Rooms:   1 of 1 inspected
    Relays:  1 of 1 dropped, 3 already down
    Battery: 30 of 40 used, 10 left (reserve 0)
    Signal:  -54.0 dBm at worst (a link needs -54.0)

    Floor 1
      1       5         10        15        20        25
    1 @ * * * * R4* * * * R2* * * * A ~ ~ ~ ~ ~ ~ R3~ ~
    2 ##########!!######################################
    R1 is at 1,2,6, under another mark.

    {legend}

    Route (north is the top of the map, and positions are floor,row,column)
      Start at the entrance, 1,1,1.
        Drive 5 east (weakest link -54.0 dBm).
      Drop R4 at 1,1,6, leaving 35 battery.
        Drive 10 east (weakest link -54.0 dBm).
      Inspect A (Aula) at 1,1,16, leaving 25 battery.
        Drive 15 west (weakest link -54.0 dBm).
      Finish at the entrance.

    Links
      From               At      To          dBm  To spare
      R1                 1,2,6   none          -         -
      R2                 1,1,11  none          -         -
      R3                 1,1,23  none          -         -
      R4                 1,1,6   operator  -54.0       0.0
      robot in A (Aula)  1,1,16  R2        -54.0       0.0

    No room is out of reach.

    """
  expect_plan("-", broken_chain, plan)
}

test "a route from inside may go further in, and inspect a room again" with scenarios {
  site = """
    relays 0
    battery 30
    reserve 4
    inspect_cost 2
    weakest_signal -54
    room A Aula
    room B Bodega
    room C Comedor
    room D Taller
    dropped 1,1,10
    dropped 1,1,5
    inspected A C
    robot 1,1,8
    floor
      @..A..C.....B.........D
    end

    """
  plan = """
    Rooms:   2 of 3 inspected
    Relays:  0 of 0 dropped, 2 already down
    Battery: 21 of 30 used, 9 left (reserve 4)
    Signal:  -54.0 dBm at worst (a link needs -54.0)

    Floor 1
      1       5         10        15        20
    1 @ * * A R2* * * * R1* * B . . ~ ~ ~ ~ ~ ~ ~ D!

    {legend}

    Route (north is the top of the map, and positions are floor,row,column)
      Start at 1,1,8.
        Drive 5 east (weakest link -54.0 dBm).
      Inspect B (Bodega) at 1,1,13, leaving 23 battery.
        Drive 9 west (weakest link -54.0 dBm).
      Inspect A (Aula) at 1,1,4, leaving 12 battery.
        Drive 3 west (weakest link -46.1 dBm).
      Finish at the entrance.

    Links
      From                 At      To          dBm  To spare
      R1                   1,1,10  R2        -54.0       0.0
      R2                   1,1,5   operator  -52.1       1.9
      robot in B (Bodega)  1,1,13  R1        -49.6       4.4
      robot in A (Aula)    1,1,4   operator  -49.6       4.4

    Out of reach
      D (Taller) at 1,1,23: the round trip takes at least 39 battery, and 26 can be used.

    """
  expect_plan("- --rooms ABD --relays 0 --battery 30", site, plan)
}

test "a robot that's inside needs both its figures, once the file has no mistake" with scenarios {
  with_tool(() => {
    command = each("-", "- --relays 1", "- --battery 30")
    expect run_command(command, input: fallen_behind)
      == refusal("the robot is inside, so give --relays and --battery as they are now")
    expect run_command(command, input: fallen_behind + "inspected Z")
      == refusal("line 20: `Z` isn't a room's symbol")
    expect run_command(command, input: fallen_behind + "margin 31")
      == refusal("no link could have that margin: signal_at_1m less weakest_signal is 30.0 dB")
  })
}

test "a robot whose line names the entrance needs neither figure" with scenarios {
  site = """
    relays 1
    battery 20
    signal_at_1m 0
    weakest_signal -10
    room A Aula
    dropped 1,1,4
    robot 1,1,1
    floor
      @.....A
    end

    """
  plan = """
    Rooms:   1 of 1 inspected
    Relays:  0 of 1 dropped, 1 already down
    Battery: 12 of 20 used, 8 left (reserve 0)
    Signal:  -9.6 dBm at worst (a link needs -10.0)

    Floor 1
      1       5
    1 @ * * R1* * A

    {legend}

    Route (north is the top of the map, and positions are floor,row,column)
      Start at the entrance, 1,1,1.
        Drive 6 east (weakest link -9.6 dBm).
      Inspect A (Aula) at 1,1,7, leaving 14 battery.
        Drive 6 west (weakest link -9.6 dBm).
      Finish at the entrance.

    Links
      From               At     To         dBm  To spare
      R1                 1,1,4  operator  -9.6       0.4
      robot in A (Aula)  1,1,7  R1        -9.6       0.4

    No room is out of reach.

    """
  expect_plan("-", site, plan)
}
