// Chooses a route and its relays.
import parallel
import random
import ./navigator { Navigator }
import ./plan { Plan }
import ./search { Goal, improve }
import ./site { Site }
import ./terrain { Terrain, survey }
import ./trip { Trip, stay_put }

// The number of searches is fixed, and each has its own seed, so that a site gets the same plan on
// any number of cores.
const searches = 8

pub fn make_plan(site: Site, rounds: Int) -> Plan {
  terrain = survey(site)
  rooms = List.filled_by(site.rooms.size, room => Size(room)).filter(room => {
    terrain.round_trip(site, room) is some(least) and least <= site.robot.usable_battery()
  })

  goal = Goal { rooms, relay_limit: site.robot.relays }
  trips =
    parallel.filled_by(searches, seed => run_search(site, terrain, goal, stay_put(), seed, rounds))
  to_plan(site, terrain, trips.max_by(trip => trip.rank()) else panic("there are searches"))
}

fn run_search(
  site: Site,
  terrain: Terrain,
  goal: Goal,
  start: Trip,
  seed: Int,
  rounds: Int,
) -> Trip {
  var navigator = Navigator(site, terrain), rng = random.new(seed)
  improve(edit navigator, edit rng, goal, start, rounds)
}

fn to_plan(site: Site, terrain: Terrain, trip: Trip) -> Plan {
  var navigator = Navigator(site, terrain)
  plan.follow(site, trip.orders(edit navigator)) catch violation {
    panic("the search proposed an unsafe route: {violation}")
  }
}
