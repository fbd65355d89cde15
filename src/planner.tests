import ./drawing { random_drawing }
import ./helpers { carrying, leave_relays, parsed, put_robot_anywhere, random_building }
import ./helpers { random_site, site_of }
import ./network { Network }
import ./radio
import ./report
import ./samples { ring }
import ./scoring { default_rounds, planned, score }
import ./site { Decibels, Robot }
import ./solver { best_from_inside, best_possible }

test "on small sites, the plan is the best that there is" {
  set_time_limit(120s)
  var rng = random.new(each(0..60))
  site = random_site(edit rng, 4, 6)
  expect planned(site, 300) == best_possible(site)
}

test "on small sites with relays already down, the plan is the best that there is" {
  set_time_limit(120s)
  var rng = random.new(each(0..60))
  var site = random_site(edit rng, 4, 6)
  leave_relays(edit rng, edit site)
  if each(false, true) { put_robot_anywhere(edit rng, edit site) }
  expect planned(site, 300) == best_possible(site)
}

test "on small sites with a margin, the plan is the best that keeps it" {
  set_time_limit(120s)
  var rng = random.new(each(0..60))
  var site = random_site(edit rng, 4, 6)
  if rng.chance(0.5) { leave_relays(edit rng, edit site) }
  site.radio.margin = Decibels.units(1 + rng.below(80))
  expect planned(site, 300) == best_possible(site)
}

// Draws sites until the robot has contact and an open passage, but can't get out without new
// relays.
fn site_with_stranded_robot(edit rng: random.Rng) -> Site {
  loop {
    var site = random_site(edit rng, 4, 6)
    leave_relays(edit rng, edit site)
    put_robot_anywhere(edit rng, edit site)
    if Network(site).best_chain(site.start).weakest < site.radio.weakest_signal { continue }
    if best_possible(Site { ..carrying(site, 0, 999), rooms: [] }) is none { return site }
  }
}

test "where getting out takes new relays, the plan is the best there is, even with none to spare" {
  set_time_limit(120s)
  var rng = random.new(each(0..60))
  var site = site_with_stranded_robot(edit rng)
  best = best_possible(site)
  expect planned(site, 300) == best

  (_, relays, battery) = best?.score else return
  site.robot.relays = relays
  site.robot.battery = site.robot.reserve + battery
  expect planned(site, 300) == best
}

test "a robot that's short of battery is told the least that any way out takes" {
  set_time_limit(120s)
  var rng = random.new(each(0..60))
  var site = Site { ..site_with_stranded_robot(edit rng), rooms: [] }
  site.robot.battery = 999
  var least: Int? = none
  while best_possible(site)?.score is some((_, _, battery)) {
    least = battery
    site.robot.battery = site.robot.reserve + battery - 1
  }

  site.radio.margin = each(0, 3)
  _ = make_plan(site, 300) catch stranded {
    expect stranded == :not_found(least) or (stranded is :too_far(battery) and battery == least)
    return
  }

  panic("there's no way out")
}

test "from inside, the margin is kept if it can be, and else given up only to get out" {
  set_time_limit(120s)
  var rng = random.new(each(0..60))
  var site = random_site(edit rng, 4, 6)
  if each(false, true) {
    site = site_with_stranded_robot(edit rng)
  } else {
    leave_relays(edit rng, edit site)
    put_robot_anywhere(edit rng, edit site)
  }

  site.radio.margin = Decibels.units(1 + rng.below(80))
  expect planned(site, 300) == best_from_inside(site)
  site.radio.weakest_signal -= site.radio.margin
  expect planned(site, 300) == best_from_inside(site)
}

// Draws buildings until the robot has contact somewhere, far in, that it can't just drive out from.
fn building_with_stranded_robot(edit rng: random.Rng) -> Site {
  loop {
    var site = Site { ..random_building(edit rng, 15, 27), rooms: [] }
    if rng.chance(0.5) { leave_relays(edit rng, edit site) }
    network = Network(site)
    site.start = survey(site).spots.last_where(spot => {
      network.best_chain(spot).weakest >= site.radio.weakest_signal
    }) else continue

    if planned(carrying(site, 0, 5000), 1) is none { return site }
  }
}

// A short search settles most of these, which keeps the test quick.
test "in a building, a robot that has just what some way out takes gets a plan" {
  set_time_limit(120s)
  var rng = random.new(each(0..300))
  var site = building_with_stranded_robot(edit rng)
  (_, relays, battery) = planned(carrying(site, 9, 5000), 100)?.score else return
  site = carrying(site, relays, battery)
  expect [10, default_rounds].any(rounds => planned(site, rounds) is not none)
}

test "in a building, no margin strands a robot that gets a plan without one" {
  set_time_limit(120s)
  var rng = random.new(each(0..100))
  var site = building_with_stranded_robot(edit rng)
  rounds = 1 + rng.below(20)
  (_, relays, battery) = planned(carrying(site, 9, 5000), rounds)?.score else return
  site = carrying(site, relays, battery)
  if planned(site, rounds) is none { return }

  most = site.radio.signal_at_1m - site.radio.weakest_signal
  for margin in [0.1, Decibels.units(rng.below(most.units)), most] {
    site.radio.margin = margin
    expect planned(site, rounds) is not none
  }
}

// Returns the cells that the robot can get to, however much battery that takes, with these radios
// and `spare` more relays anywhere. `heard` has the cells that link to each cell.
fn within_reach(terrain: Terrain, heard: [List<Bool>], radios: [Int], spare: Int) -> Set<Int> {
  var cells: List<Int> = [0], seen = List.filled(heard.size, false), edge = List<Int>(), next = 0
  while next < cells.size {
    for exit in terrain.exits[cells[next]] {
      if replace(edit seen[exit.to], true) { continue }
      if radios.any(placed => heard[placed][exit.to]) {
        cells.push(exit.to)
      } else {
        edge.push(exit.to)
      }
    }

    next += 1
  }

  // A relay that lets the robot go no further could as well be dropped later.
  var reach = Set.of(cells)
  for cell in cells {
    if spare > 0 and edge.any(beyond => heard[cell][beyond]) {
      reach.add_all(within_reach(terrain, heard, radios + [cell], spare - 1))
    }
  }

  reach
}

// Whether one or two of the relays that a plan brings home would reach a room that it misses.
fn wastes_relays(site: Site, heard: [List<Bool>], rounds: Int) -> Bool {
  terrain = survey(site)
  Outcome { plan, misses } = make_plan(site, rounds)
  if misses.is_empty() { return false }
  drops = plan.steps.filter(step => step.order is some(:drop))
  radios = [0] + drops.filter_map(step => terrain.spots.find(step.spot))
  reach = within_reach(terrain, heard, radios, min(site.robot.relays - drops.size, 2))
  misses.any(miss => terrain.rooms[miss.room] is some(room) and reach.has(room.node))
}

// A short search settles most of these too.
test "in a building, no room is missed that the relays brought home would reach" {
  set_time_limit(120s)
  var rng = random.new(each(300..500))
  site = random_building(edit rng, 11, 41)
  spots = survey(site).spots
  heard = spots.map(a => spots.map(b => radio.is_linked(site, a, b)))
  expect [10, default_rounds].any(rounds => not wastes_relays(site, heard, rounds))

  for room in 0..site.rooms.size {
    alone = Site { ..with_one_room(site, room), robot: Robot { ..site.robot, relays: 2 } }
    expect [10, default_rounds].any(rounds => not wastes_relays(alone, heard, rounds))
  }
}

// `make_plan` panics if the search proposes a route that breaks a rule.
test "the search only proposes safe routes" (seed: u32) {
  var rng = random.new(seed)
  _ = make_plan(random_site(edit rng, 6, 9), 10)
}

test "the only relay goes to the wing with more rooms" {
  site = site_of("relays 1, battery 99, weakest_signal -50", ["A...@...BC"])
  expect planned(site, 100)?.score == (2, 1, 10)
}

test "a near room is given up for two further ones" {
  site = site_of("relays 0, battery 10", ["A@...BC"])
  expect planned(site, 100)?.score == (2, 0, 10)
}

test "spare relays stay on the robot" {
  site = site_of("relays 1000000000, battery 1000000000", ["@..A"])
  expect planned(site, 100)?.score == (1, 0, 6)
}

test "a relay that the robot can't drive to serves all the same" {
  settings = "relays 0, battery 99, weakest_signal -52, dropped 1,3,4"
  site = site_of(settings, ["@.....A _______ ___.___"])
  expect planned(site, 100)?.score == (1, 0, 12)
}

test "a relay is spent on a short way out only if the battery won't last for the long one" {
  (battery, expected) = each((16, (0, 0, 16)), (15, (0, 1, 8)))
  site = parsed(ring("relays 1, battery {battery}, weakest_signal -50"))
  expect planned(site, 100)?.score == expected
}

test "a way out that can't keep the margin keeps the most that the battery allows" {
  (supplies, expected, to_spare) =
    each(("relays 0, battery 16", (0, 0, 16), "10.4"), ("relays 0, battery 15", (0, 0, 8), "7.9"))
  site = parsed(ring("weakest_signal -60, margin 12, {supplies}", top_row: "@....A..."))
  outcome = make_plan(site, 1)
  expect score(site, outcome.plan) == expected
  expect report.write(site, outcome, false).contains("drives out, with {to_spare} dB to spare.")
}

test "a way out is found though its relays aren't where each would reach furthest" {
  settings = "relays 2, battery 27, drop_cost 2, weakest_signal -59, robot 1,6,5"
  floor = [
    "#.==....#.@.#.",
    ".._..#......=.",
    "##.._=...._..=",
    "....#._..._=#_",
    ".#.=..=.=...=#",
    ".=#=.###.=....",
    ".....#=.=.#=..",
  ].join(" ")
  site = site_of("{settings}, dropped 1,5,11 1,4,6 1,2,10", [floor])
  expect planned(site, 100)?.score == (0, 2, 27)
}

test "with nowhere to go, the robot stays at the entrance" {
  site = site_of("relays 1, battery 9", [each("@", "@#A", "@....A")])
  expect planned(site, 100)?.score == (0, 0, 0)
}

fn misses(settings: Str, floor: Str) -> List<(Size, Reason)> {
  make_plan(site_of(settings, [floor]), 100).misses.map(miss => (miss.room, miss.reason))
}

test "each room that's left out has its reason" {
  expect misses("relays 1, battery 20, weakest_signal -50", "D#E......A....@...BC.......F...")
    == [(0, :own_trip(1, 10)), (3, :no_passage), (4, :too_far(24)), (5, :too_far(26))]
  expect misses("relays 1, battery 99, weakest_signal -50", "@........A") == [(0, :own_trip(2, 18))]
  expect misses("relays 9, battery 99, weakest_signal -45, cell_size 2", "@.A")
    == [(0, :no_contact)]
}

// The claims only say that a certain reason is true. They'd allow a vaguer one, or a lower figure.
test "a certain reason is given wherever there's one, with the exact figure" (seed: u32) {
  var rng = random.new(seed)
  drawing = random_drawing(edit rng)
  site = drawing.site()
  reasons = Map.of(make_plan(site, 1).misses, miss => (miss.room, miss.reason))
  for index, room in site.rooms {
    match drawing.round_trip(room.symbol) {
      none => expect reasons.get(index) == :no_passage
      some(least) if least > drawing.robot.battery - drawing.robot.reserve =>
        expect reasons.get(index) == :too_far(least)
      else => expect reasons.get(index) is none | some(:no_contact | :own_trip(_, _))
    }
  }
}

test "a room's own trip is safe, and takes the relays and battery that its reason gives" (
  seed: u32,
) {
  var rng = random.new(seed)
  var drawing = random_drawing(edit rng)
  if each(false, true) {
    drawing.leave_relays(edit rng)
    drawing.put_robot_inside(edit rng)
  }

  if each(false, true) { drawing.ask_for_margin(edit rng) }
  var site = drawing.site()
  site.robot.relays = 1000
  terrain = survey(site)
  retreat = way_out.find(site, terrain, 100) catch _ {
    expect site.starts_inside()
    return
  }

  for room in 0..site.rooms.size {
    trip = own_trip(site, terrain, retreat.trip, room, 100) else continue
    :own_trip(relays, battery) = reason(site, terrain, room, trip) else continue
    plan = to_plan(site, terrain, trip)
    expect not plan.missed_rooms(site).has(room) and score(site, plan) == (1, relays, battery)
  }
}

// Whether the report, with the room inspected or not, stops short of saying that it can't be done.
fn leaves_hope(site: Site, outcome: Outcome, room: Size) -> Bool {
  place = "at {site.rooms[room].spot.label()}: "
  (_, some(reason)) = report.write(site, outcome, false).cut_text(place) else return true
  reason.starts_with("it didn't fit in this trip") or reason.starts_with("no route was found")
}

fn with_one_room(site: Site, room: Size) -> Site { Site { ..site, rooms: [site.rooms[room]] } }

test "the relays aren't called too few just because a short search needed more" {
  site = site_of("relays 1, battery 200, weakest_signal -60, material % 20, material - 10", [
    "@..-..-.....- -.......B-..- %.%%.%%.%%.%% -..-.A-.....- -........-..-",
  ])
  expect make_plan(with_one_room(site, 0), 300).misses.is_empty()
  expect leaves_hope(site, make_plan(site, 300), 0)
}

// The robot has just the relays of a known route to the room, which a single round often misses.
test "a room that some route can inspect is never called impossible" (seed: u32) {
  set_time_limit(120s)
  var rng = random.new(seed)
  var site = random_site(edit rng, 10, 16)
  site.robot.relays = 9
  for room in 0..site.rooms.size {
    alone = with_one_room(site, room)
    (1, relays, _) = score(alone, make_plan(alone, 20).plan) else continue
    var tight = copy site
    tight.robot.relays = relays
    expect leaves_hope(tight, make_plan(tight, 1), room)
  }
}
