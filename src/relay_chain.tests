import random
import ./helpers { site_of }
import ./plan
import ./terrain { survey }

// Returns the labels of the drops in the best of 50 tries for room A. Each try has to be safe.
fn best_drops(settings: Str, floors: [Str]) -> List<Text>? {
  site = site_of(settings, floors)
  terrain = survey(site)
  var navigator = Navigator(site, terrain), rng = random.new(1), found = List<Trip>()
  stay_put = drive(edit navigator, [])
  terms = Terms { relay_limit: site.robot.relays, other_rooms: [] }
  for _ in 0..50 {
    trip = reach_room(edit navigator, edit rng, stay_put, 0, terms) else continue
    _ = plan.follow(site, trip.orders(edit navigator))
    found.push(trip)
  }

  (try found.max_by(trip => trip.rank())).stops
    .filter(stop => stop.task is :drop)
    .map(stop => terrain.spots[stop.node].label())
}

test "relays are spaced along a corridor, if there are enough of them and enough battery" {
  corridor = ["@........A"]
  expect best_drops("relays 2, battery 18, weakest_signal -50", corridor) == ["1,1,4", "1,1,7"]
  expect best_drops("relays 1, battery 18, weakest_signal -50", corridor) is none
  expect best_drops("relays 2, battery 19, weakest_signal -50, drop_cost 1", corridor) is none
}

test "a relay goes at the corner of a concrete passage" {
  expect best_drops("relays 1, battery 99, weakest_signal -65", ["@.... ####. ####. ####. ####A"])
    == ["1,1,5"]
}

test "a relay goes off the path, where one does the work of several" {
  floor = "@...... .__.__. .__.__. ______. ______. A......"
  expect best_drops("relays 1, battery 99, weakest_signal -52.6", [floor]) == ["1,3,4"]
}

test "no chain is found if even neighboring cells have no link" {
  expect best_drops("relays 9, battery 99, weakest_signal -45, cell_size 2", ["@.A"]) is none
}
