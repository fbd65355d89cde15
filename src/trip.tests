import random
import ./helpers { random_site, site_of }
import ./plan
import ./terrain { survey }

test "a stop is left out if its relay comes too late" {
  site = site_of("relays 1, battery 99, weakest_signal -50, drop_cost 2", ["@....A"])
  terrain = survey(site)
  var navigator = Navigator(site, terrain)
  relay = Stop { node: 3, task: :drop }
  room = Stop { node: 5, task: :inspect(0) }
  expect drive(edit navigator, [relay, room]).rank() == (1, -1, -12)
  expect drive(edit navigator, [room, relay]).stops == [relay]
}

test "a room is added only if the robot can also get back out" {
  (battery, fits) = each((15, true), (14, false))
  site = site_of("relays 0, battery {battery}, reserve 2, inspect_cost 3", ["@....A"])
  terrain = survey(site)
  var navigator = Navigator(site, terrain), trip = drive(edit navigator, [])
  expect trip.add_room(edit navigator, 0) == fits
}

test "a room is added where trying every place would put it, at the plan's own cost" (seed: u32) {
  var rng = random.new(seed)
  var site = random_site(edit rng, 5, 6)
  site.robot.relays = 2
  terrain = survey(site)
  var navigator = Navigator(site, terrain)
  drops = List.filled_by(2, _ => Stop { node: rng.below(terrain.spots.size), task: :drop })
  var trip = drive(edit navigator, drops)
  for room, found in terrain.rooms {
    stop = Stop { node: (found else continue).node, task: :inspect(room) }
    var cheapest = site.robot.usable_battery() + 1
    for leg in 0..=trip.stops.size {
      tried = drive(edit navigator, trip.stops[..leg] + [stop] + trip.stops[leg..])
      if tried.stops.size > trip.stops.size { cheapest = min(cheapest, tried.battery) }
    }

    expect trip.add_room(edit navigator, room) == (cheapest <= site.robot.usable_battery())
    if not trip.inspects(room) { continue }
    expect trip.battery == cheapest and trip == drive(edit navigator, trip.stops)
    steps = plan.follow(site, trip.orders(edit navigator)).steps
    expect steps.last()?.battery_left == site.robot.battery - trip.battery
  }
}
