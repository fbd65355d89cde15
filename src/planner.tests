// Which rooms a plan inspects, and its reasons for the others. Getting out is in way_out.tests.
import ./drawing { random_drawing }
import ./helpers { leave_relays, put_robot_anywhere, random_building, random_site, site_of }
import ./radio
import ./report
import ./scoring { default_rounds, planned, score }
import ./site { Decibels, Robot }
import ./solver { best_possible }

fn misses(settings: Str, floor: Str) -> List<(Size, Reason)> {
  make_plan(site_of(settings, [floor]), 100).misses.map(miss => (miss.room, miss.reason))
}

fn with_one_room(site: Site, room: Size) -> Site { Site { ..site, rooms: [site.rooms[room]] } }

// Whether the report, with the room inspected or not, stops short of saying that it can't be done.
fn leaves_hope(site: Site, outcome: Outcome, room: Size) -> Bool {
  place = "at {site.rooms[room].spot.label()}: "
  (_, some(reason)) = report.write(site, outcome, false).cut_text(place) else return true
  reason.starts_with("it didn't fit in this trip") or reason.starts_with("no route was found")
}

// Returns the cells that the robot can get to, however much battery that takes, with these radios
// and `spare` more relays anywhere. `heard` has the cells that link to each cell.
fn within_reach(terrain: Terrain, heard: [List<Bool>], radios: [Int], spare: Int) -> Set<Int> {
  var cells: List<Int> = [0], seen = List.filled(heard.size, false), edge = List<Int>(), next = 0
  while next < cells.size {
    for exit in terrain.exits[cells[next]] {
      if replace(edit seen[exit.to], true) { continue }
      if radios.any(placed => heard[placed][exit.to]) {
        cells.push(exit.to)
      } else {
        edge.push(exit.to)
      }
    }

    next += 1
  }

  // A relay that lets the robot go no further could as well be dropped later.
  var reach = Set.of(cells)
  for cell in cells {
    if spare > 0 and edge.any(beyond => heard[cell][beyond]) {
      reach.add_all(within_reach(terrain, heard, radios + [cell], spare - 1))
    }
  }

  reach
}

// Whether one or two of the relays that a plan brings home would reach a room that it misses.
fn wastes_relays(site: Site, heard: [List<Bool>], rounds: Int) -> Bool {
  terrain = survey(site)
  Outcome { plan, misses } = make_plan(site, rounds)
  if misses.is_empty() { return false }
  drops = plan.steps.filter(step => step.order is some(:drop))
  radios = [0] + drops.filter_map(step => terrain.spots.find(step.spot))
  reach = within_reach(terrain, heard, radios, min(site.robot.relays - drops.size, 2))
  misses.any(miss => terrain.rooms[miss.room] is some(room) and reach.has(room.node))
}

test "with nowhere to go, the robot stays at the entrance" {
  site = site_of("relays 1, battery 9", [each("@", "@#A", "@....A")])
  expect planned(site, 100)?.score == (0, 0, 0)
}

test "the only relay goes to the wing with more rooms" {
  site = site_of("relays 1, battery 99, weakest_signal -50", ["A...@...BC"])
  expect planned(site, 100)?.score == (2, 1, 10)
}

test "a near room is given up for two further ones" {
  site = site_of("relays 0, battery 10", ["A@...BC"])
  expect planned(site, 100)?.score == (2, 0, 10)
}

test "needless relays stay on the robot" {
  site = site_of("relays 1000000000, battery 1000000000", ["@..A"])
  expect planned(site, 100)?.score == (1, 0, 6)
}

test "a relay that the robot can't drive to serves all the same" {
  settings = "relays 0, battery 99, weakest_signal -52, dropped 1,3,4"
  site = site_of(settings, ["@.....A _______ ___.___"])
  expect planned(site, 100)?.score == (1, 0, 12)
}

// `make_plan` panics if the search proposes a route that breaks a rule.
test "the search only proposes safe routes" (seed: u32) {
  var rng = random.new(seed)
  _ = make_plan(random_site(edit rng, 6, 9), 10)
}

test "on small sites, the plan is the best that there is" {
  set_time_limit(120s)
  var rng = random.new(each(0..60))
  site = random_site(edit rng, 4, 6)
  expect planned(site, 300) == best_possible(site)
}

test "on small sites with relays already down, the plan is the best that there is" {
  set_time_limit(120s)
  var rng = random.new(each(0..60))
  var site = random_site(edit rng, 4, 6)
  leave_relays(edit rng, edit site)
  if each(false, true) { put_robot_anywhere(edit rng, edit site) }
  expect planned(site, 300) == best_possible(site)
}

test "on small sites with a margin, the plan is the best that keeps it" {
  set_time_limit(120s)
  var rng = random.new(each(0..60))
  var site = random_site(edit rng, 4, 6)
  if rng.chance(0.5) { leave_relays(edit rng, edit site) }
  site.radio.margin = Decibels.units(1 + rng.below(80))
  expect planned(site, 300) == best_possible(site)
}

// A short search settles most of these, which keeps the test quick.
test "in a building, no room is missed that the relays brought home would reach" {
  set_time_limit(120s)
  var rng = random.new(each(300..500))
  site = random_building(edit rng, 11, 41)
  spots = survey(site).spots
  heard = spots.map(a => spots.map(b => radio.is_linked(site, a, b)))
  expect [10, default_rounds].any(rounds => not wastes_relays(site, heard, rounds))

  for room in 0..site.rooms.size {
    alone = Site { ..with_one_room(site, room), robot: Robot { ..site.robot, relays: 2 } }
    expect [10, default_rounds].any(rounds => not wastes_relays(alone, heard, rounds))
  }
}

test "each room that's left out has its reason" {
  expect misses("relays 1, battery 20, weakest_signal -50", "D#E......A....@...BC.......F...")
    == [(0, :own_trip(1, 10)), (3, :no_passage), (4, :too_far(24)), (5, :too_far(26))]
  expect misses("relays 1, battery 99, weakest_signal -50", "@........A") == [(0, :own_trip(2, 18))]
  expect misses("relays 9, battery 99, weakest_signal -45, cell_size 2", "@.A")
    == [(0, :no_route_found)]
}

// The claims only say that a certain reason is true. They'd allow a vaguer one, or a lower figure.
test "a certain reason is given wherever there's one, with the exact figure" (seed: u32) {
  var rng = random.new(seed)
  drawing = random_drawing(edit rng)
  site = drawing.site()
  reasons = Map.of(make_plan(site, 1).misses, miss => (miss.room, miss.reason))
  for index, room in site.rooms {
    match drawing.round_trip(room.symbol) {
      none => expect reasons.get(index) == :no_passage
      some(least) if least > drawing.robot.battery - drawing.robot.reserve =>
        expect reasons.get(index) == :too_far(least)
      else => expect reasons.get(index) is none | some(:no_route_found | :own_trip(_, _))
    }
  }
}

test "a room's own trip is safe, and takes the relays and battery that its reason gives" (
  seed: u32,
) {
  var rng = random.new(seed)
  var drawing = random_drawing(edit rng)
  if each(false, true) {
    drawing.leave_relays(edit rng)
    drawing.put_robot_inside(edit rng)
  }

  if each(false, true) { drawing.ask_for_margin(edit rng) }
  var site = drawing.site()
  site.robot.relays = 1000
  terrain = survey(site)
  retreat = way_out.find(site, terrain, 100) catch _ {
    expect site.starts_inside()
    return
  }

  for room in 0..site.rooms.size {
    trip = own_trip(site, terrain, retreat.trip, room, 100) else continue
    :own_trip(relays, battery) = reason(site, terrain, room, trip) else continue
    plan = to_plan(site, terrain, trip)
    expect not plan.missed_rooms(site).has(room) and score(site, plan) == (1, relays, battery)
  }
}

test "the relays aren't called too few just because a short search needed more" {
  site = site_of("relays 1, battery 200, weakest_signal -60, material % 20, material - 10", [
    "@..-..-.....- -.......B-..- %.%%.%%.%%.%% -..-.A-.....- -........-..-",
  ])
  expect make_plan(with_one_room(site, 0), 300).misses.is_empty()
  expect leaves_hope(site, make_plan(site, 300), 0)
}

// The robot has just the relays of a known route to the room, which a single round often misses.
test "a room that some route can inspect is never called impossible" (seed: u32) {
  set_time_limit(120s)
  var rng = random.new(seed)
  var site = random_site(edit rng, 10, 16)
  site.robot.relays = 9
  for room in 0..site.rooms.size {
    alone = with_one_room(site, room)
    (1, relays, _) = score(alone, make_plan(alone, 20).plan) else continue
    var tight = copy site
    tight.robot.relays = relays
    expect leaves_hope(tight, make_plan(tight, 1), room)
  }
}
