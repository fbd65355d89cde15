// Finds a safe way from the robot to the entrance, or says why there's none. Every other trip is
// built from this one.
import parallel
import random
import ./navigator { Navigator }
import ./network { Network }
import ./relay_chain { reach_entrance }
import ./search { Goal, improve, searches }
import ./site { Site }
import ./terrain { Terrain }
import ./trip { Trip, drive }

// In the order that they're tried.
pub type Stranded = no_contact | no_passage | too_far(battery: Int) | not_found

pub fn find(site: Site, terrain: Terrain, rounds: Int) -> Trip {
  if Network(site).best_chain(site.start).weakest < site.radio.weakest_signal {
    fail Stranded.no_contact
  }

  least = terrain.entrance.distances[terrain.start else fail Stranded.no_passage]
  if least > site.robot.usable_battery() { fail Stranded.too_far(least) }

  // The navigator finds the cheapest way that keeps contact, so no effort or luck comes into this.
  var navigator = Navigator(site, terrain)
  direct = drive(edit navigator, [])
  if direct.is_feasible(site.robot) { return direct }
  if site.robot.relays == 0 { fail Stranded.not_found }

  tries = parallel.filled_by(searches, seed => with_new_relays(site, terrain, direct, seed, rounds))
  tries.filter_map(found => found).first_where(trip => trip.relay_count() <= site.robot.relays)
    else fail Stranded.not_found
}

// Returns a feasible trip, which may take more relays than the robot carries. Starting with too
// many and thinning them out finds ways that staying within the limit would miss.
fn with_new_relays(site: Site, terrain: Terrain, direct: Trip, seed: Int, rounds: Int) -> Trip? {
  var navigator = Navigator(site, terrain), rng = random.new(seed)
  goal = Goal { rooms: [], relay_limit: Int.max_value() }
  for _ in 0..rounds {
    trip = reach_entrance(edit navigator, edit rng, direct, [], goal.relay_limit) else continue
    if trip.relay_count() <= site.robot.relays { return trip }
    return improve(edit navigator, edit rng, goal, trip, rounds)
  }

  none
}
