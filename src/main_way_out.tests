// What the command prints when it's hard to get out: a way with new relays, a refusal, or a way
// that gives up some of the margin. way_out.tests checks how good those ways are.
import random
import server/scenarios { CommandResult, run_command }
import ./drawing { Drawing, position, random_drawing, room_symbols }
import ./main { expect_plan, refusal, with_tool }
import ./rehearsal { rehearse }
import ./samples { broken_chain, fallen_behind, hall, legend, ring, ring_with_margin }

fn stranded(message: Str) -> CommandResult {
  CommandResult { exit_code: 4, stderr: "relays: {message}\n" }
}

fn best_found_takes(battery: Int, usable: Int) -> Text {
  "no way out was found that keeps contact; the best one found takes {battery} battery, "
    + "and {usable} can be used"
}

// Returns the first of the three certain reasons for printing no plan that applies.
fn certain_refusal(drawing: Drawing) -> Text? {
  start = drawing.start()
  usable = drawing.robot.battery - drawing.robot.reserve
  if not drawing.has_contact(start) { return "the robot has no contact at {position(start)}" }
  least = drawing.cheapest_drive(start, drawing.find('@'), _ => true)
    else return "no open passage leads out"
  if least <= usable { return none }
  "getting out takes at least {least} battery, and {usable} can be used"
}

// `direct` is the cheapest drive out through the relays already down. A cost that's named has to be
// no more than that, too much for the battery, and enough for a plan.
fn check_not_found(drawing: Drawing, direct: Int?, result: CommandResult) {
  command = "- --effort 1 --steps --relays {drawing.robot.relays} --battery"
  expect run_command("{command} {drawing.robot.battery} --margin 0", input: drawing.site_text())
    == result

  (_, some(rest)) = result.stderr.cut_text(" takes ") else {
    expect result == stranded("no way out was found that keeps contact") and direct is none
    return
  }

  cost = rest.cut(' ').0.to_int() else panic("can't read `{rest}`")
  usable = drawing.robot.battery - drawing.robot.reserve
  expect result == stranded(best_found_takes(cost, usable)) and usable < cost <= (direct else cost)

  var charged = copy drawing
  charged.robot.battery = drawing.robot.reserve + cost
  again = run_command("{command} {charged.robot.battery}", input: charged.site_text())
  expect again.exit_code == 0
  _ = rehearse(charged, room_symbols, again.stdout)
}

test "a new relay is dropped to get out, once the passage behind has fallen" with scenarios {
  plan = """
    Rooms:   0 of 0 inspected
    Relays:  1 of 1 dropped, 1 already down
    Battery: 11 of 30 used, 19 left (reserve 10)
    Signal:  -69.0 dBm at worst (a link needs -70.0)

    Floor 1: Planta baja
      1       5
    1 ##################
    2 @ * . . !!. . R1##
    3 ##* ##########. ##
    4 ##* * * * * * R2##
    5 ##################

    {legend}

    Route (north is the top of the map, and positions are floor,row,column)
      Start at 1,4,8.
      Drop R2 at 1,4,8, leaving 28 battery.
        Drive 6 west, 2 north, 1 west (weakest link -69.0 dBm).
      Finish at the entrance.

    Links
      From  At     To          dBm  To spare
      R1    1,2,8  operator  -69.0       1.0
      R2    1,4,8  R1        -46.1      23.9

    No room is out of reach.

    """
  expect_plan("- --relays 1 --battery 30", fallen_behind, plan)
}

test "a robot with just the relays and battery for a way out gets a plan" with scenarios {
  set_time_limit(120s)
  site = """
    relays 4
    battery 70
    drop_cost 2
    material # 25 concrete
    material = 8 brick
    material % 12 rubble
    robot 1,5,15
    floor
    #.......=......%..........
    #.....%.=...=.......#####.
    #.......=...........#.....
    #.......=.....=.....#.....
    @.......%........%..#.....
    #.....%.=.....=.....#..%..
    #.......=...........#.....
    #####.###############.####
    #...=.......=.......#.....
    #...=.......=.....%.#.....
    #.%.=...............#.....
    #...=.......=.......#.....
    #.##=.###.##=.======#.....
    #...........=.............
    end

    """
  with_tool(() => {
    result = run_command("- --relays 4 --battery 70", input: site)
    expect result.exit_code == 0 and result.stdout.contains("\nBattery: 70 of 70 used")
  })
}

test "with no safe way out, the first reason that applies is given with 4" with scenarios {
  with_tool(() => {
    expect run_command("- --relays 1 --battery 40", input: broken_chain + "robot 1,1,13")
      == stranded("the robot has no contact at 1,1,13")
    expect run_command("- --relays 1 --battery 10", input: fallen_behind + "blocked % 1,4,3")
      == stranded("no open passage leads out")
    expect run_command("- --relays 1 --battery 18", input: fallen_behind)
      == stranded("getting out takes at least 9 battery, and 8 can be used")
    expect run_command("- --relays 0 --battery 30", input: fallen_behind)
      == stranded("no way out was found that keeps contact")
    expect run_command("-", input: fallen_behind.replace("dropped 1,2,8", "dropped 1,2,8 1,3,5"))
      == refusal("line 10: 1,3,5 is in a wall")
  })
}

test "a robot that's cut off both ways has no passage out, though it has contact" with scenarios {
  with_tool(() => {
    cut_off = ring_with_margin() + "blocked _ 1,1,5 1,5,5"
    expect run_command("- --relays 1 --battery 20", input: cut_off)
      == stranded("no open passage leads out")
  })
}

test "a refusal gives the cost of a way out that's over the battery, whatever the margin"
    with scenarios {
  with_tool(() => {
    expect run_command("- --relays 1 --battery 20 --margin {each(0, 5)}", input: fallen_behind)
      == stranded(best_found_takes(11, 10))
  })
}

test "the way out that a refusal names may drop no relay" with scenarios {
  site = ring("relays 1, battery 60, reserve 4, drop_cost 2, weakest_signal -50")
  with_tool(() => {
    expect run_command("- --relays 0 --battery 19", input: site)
      == stranded(best_found_takes(16, 15))
  })
}

test "from inside, there's a plan if the relays that are down allow one, or else the right reason" (
  seed: u32,
) with scenarios {
  set_time_limit(120s)
  var rng = random.new(seed)
  var drawing = random_drawing(edit rng)
  drawing.leave_relays(edit rng)
  drawing.put_robot_inside(edit rng)
  if each(false, true) { drawing.ask_for_margin(edit rng) }
  direct =
    drawing.cheapest_drive(drawing.start(), drawing.find('@'), spot => drawing.has_contact(spot))
  if direct is some(cost) and rng.chance(0.4) {
    drawing.robot.battery = drawing.robot.reserve + max(cost - rng.below(2), 0)
  }

  with_tool(() => {
    figures = "--relays {drawing.robot.relays} --battery {drawing.robot.battery}"
    result = run_command("- --effort 1 --steps {figures}", input: drawing.site_text())
    if certain_refusal(drawing) is some(message) {
      expect result == stranded(message)
    } else if result.exit_code == 0 {
      expect result.stderr == ""
      _ = rehearse(drawing, room_symbols, result.stdout)
    } else {
      check_not_found(drawing, direct, result)
    }
  })
}

test "with just the battery for a drive that loses contact, a cost that's named gets a plan"
    with scenarios {
  set_time_limit(120s)
  var rng = random.new(each(0..40))
  loop {
    var drawing = random_drawing(edit rng)
    drawing.leave_relays(edit rng)
    drawing.put_robot_inside(edit rng)
    (start, entrance) = (drawing.start(), drawing.find('@'))
    least = drawing.cheapest_drive(start, entrance, _ => true) else continue
    direct = drawing.cheapest_drive(start, entrance, spot => drawing.has_contact(spot))
    if direct == least or not drawing.has_contact(start) { continue }

    if rng.chance(0.5) { drawing.ask_for_margin(edit rng) }
    drawing.robot.battery = drawing.robot.reserve + least
    command = "- --effort 1 --relays {drawing.robot.relays} --battery {drawing.robot.battery}"
    with_tool(() => {
      result = run_command(command, input: drawing.site_text())
      if result.exit_code != 0 { check_not_found(drawing, direct, result) }
    })

    return
  }
}

test "a margin doesn't strand a robot that can drive out in contact" with scenarios {
  plan = """
    Rooms:   0 of 1 inspected
    Relays:  0 of 2 dropped
    Battery: 5 of 40 used, 35 left (reserve 5)
    Signal:  -62.0 dBm at worst (a link needs -65.0, margin 6.0)
    Warning: no way out was found that keeps the margin, so this plan only drives out, with 3.0 dB to spare.

    Floor 1
      1       5
    1 @ * * * * * A!

    {legend}

    Route (north is the top of the map, and positions are floor,row,column)
      Start at 1,1,6.
        Drive 5 west (weakest link -60.0 dBm).
      Finish at the entrance.

    Out of reach
      A (Aula) at 1,1,7: no route was found that keeps the margin within the battery, with any number of relays.

    """
  expect_plan("- --relays 2 --battery 40", hall + "robot 1,1,6", plan)
}

test "short of the margin, the robot drives the strongest way that its battery allows"
    with scenarios {
  long_way = """
    Rooms:   0 of 0 inspected
    Relays:  0 of 1 dropped, 5 already down
    Battery: 16 of 20 used, 4 left (reserve 4)
    Signal:  -49.6 dBm at worst (a link needs -60.0, margin 12.0)
    Warning: no way out was found that keeps the margin, so this plan only drives out, with 10.4 dB to spare.

    Floor 1
      1       5
    1 @ . . . . . . . *
    2 * ______________*
    3 * ______________R5
    4 R1______________*
    5 * * R2* * R3* R4*

    {legend}

    Route (north is the top of the map, and positions are floor,row,column)
      Start at 1,1,9.
        Drive 4 south, 8 west, 4 north (weakest link -49.6 dBm).
      Finish at the entrance.

    Links
      From  At     To          dBm  To spare
      R1    1,4,1  operator  -49.6      10.4
      R2    1,5,3  R1        -47.0      13.0
      R3    1,5,6  R2        -49.6      10.4
      R4    1,5,8  R3        -46.1      13.9
      R5    1,3,9  R4        -47.0      13.0

    No room is out of reach.

    """
  expect_plan("- --relays 1 --battery 20", ring_with_margin(), long_way)

  short_way = """
    Rooms:   0 of 0 inspected
    Relays:  0 of 1 dropped, 5 already down
    Battery: 8 of 19 used, 11 left (reserve 4)
    Signal:  -52.1 dBm at worst (a link needs -60.0, margin 12.0)
    Warning: no way out was found that keeps the margin, so this plan only drives out, with 7.9 dB to spare.

    Floor 1
      1       5
    1 @ * * * * * * * *
    2 . ______________.
    3 . ______________R5
    4 R1______________.
    5 . . R2. . R3. R4.

    {legend}

    Route (north is the top of the map, and positions are floor,row,column)
      Start at 1,1,9.
        Drive 8 west (weakest link -52.1 dBm).
      Finish at the entrance.

    Links
      From  At     To          dBm  To spare
      R1    1,4,1  operator  -49.6      10.4
      R2    1,5,3  R1        -47.0      13.0
      R3    1,5,6  R2        -49.6      10.4
      R4    1,5,8  R3        -46.1      13.9
      R5    1,3,9  R4        -47.0      13.0

    No room is out of reach.

    """
  expect_plan("- --relays 1 --battery 19", ring_with_margin(), short_way)
}

test "a way out that takes new relays keeps the margin if it can, and else warns" with scenarios {
  with_tool(() => {
    command = "- --relays 1 --battery 30"
    expect run_command("{command} --margin 1", input: fallen_behind).stdout
      == run_command(command, input: fallen_behind).stdout.replace("-70.0)", "-70.0, margin 1.0)")
    warning = "Warning: no way out was found that keeps the margin, so this plan only drives out, "
      + "with 1.0 dB to spare."
    expect run_command("{command} --margin 1.1", input: fallen_behind).stdout
      == run_command(command, input: fallen_behind).stdout
        .replace("-70.0)", "-70.0, margin 1.1)\n{warning}")
  })
}

test "a margin doesn't strand a robot that a new relay can bring out" with scenarios {
  site = """
    relays 1
    battery 50
    drop_cost 2
    weakest_signal -56
    margin 6
    material = 0 hole
    room A Aula
    robot 1,3,1
    floor
      @.A....
      ======.
      .......
    end

    """
  plan = """
    Rooms:   0 of 1 inspected
    Relays:  1 of 1 dropped
    Battery: 16 of 50 used, 34 left (reserve 0)
    Signal:  -51.2 dBm at worst (a link needs -56.0, margin 6.0)
    Warning: no way out was found that keeps the margin, so this plan only drives out, with 4.8 dB to spare.

    Floor 1
      1       5
    1 @ * A!* * * *
    2 ============*
    3 * * * R1* * *

    {legend}

    Route (north is the top of the map, and positions are floor,row,column)
      Start at 1,3,1.
        Drive 3 east (weakest link -51.2 dBm).
      Drop R1 at 1,3,4, leaving 45 battery.
        Drive 3 east, 2 north, 6 west (weakest link -51.2 dBm).
      Finish at the entrance.

    Links
      From  At     To          dBm  To spare
      R1    1,3,4  operator  -51.2       4.8

    Out of reach
      A (Aula) at 1,1,3: no route was found with 1 relay; the best one found to it alone takes 2 relays and 18 battery.

    """
  expect_plan("- --relays 1 --battery 50", site, plan)
  with_tool(() => {
    expect run_command("- --relays 0 --battery 50", input: site)
      == stranded("no way out was found that keeps contact")
  })
}
