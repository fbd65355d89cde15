// Searches for the new relays that bring a robot out. A way that it returns keeps the margin of the
// site that it's given, and fits the robot's relays and battery.
import parallel
import random
import ./budget { Budget }
import ./navigator { Navigator }
import ./relay_beam { Crossing, Layout, best_layout }
import ./relay_chain { Terms, reach_entrance }
import ./search { Goal, improve, searches }
import ./site { Site }
import ./stranded { Stranded, is_true_reason }
import ./terrain { Terrain }
import ./trip { Trip, drive_out }

// A layout is much quicker to try than a round of the main search.
const tries_per_round = 3

// Tries chains of relays and then the beam search, since each finds some ways that the other
// misses. If it only finds a way that's over the battery, its failure says what that takes.
pub fn find(site: Site, terrain: Terrain, rounds: Int) -> Trip {
  claim if fails Stranded(stranded) { stranded is :not_found(_) and is_true_reason(site, stranded) }

  if by_chains(site, terrain, rounds) is some(trip) { return trip }
  layout = best_of_beams(site, terrain, rounds, ceiling: Int.max_value())
    else fail Stranded.not_found(none)
  if not layout.fits(site.robot) { fail Stranded.not_found(layout.battery) }
  drive_out(site, terrain, layout.stops())
}

// This is the beam search alone. It spends no time on ways that are over the battery.
pub fn by_beam(site: Site, terrain: Terrain, rounds: Int) -> Trip? {
  layout = try best_of_beams(site, terrain, rounds, ceiling: site.robot.usable_battery())
  drive_out(site, terrain, layout.stops())
}

fn by_chains(site: Site, terrain: Terrain, rounds: Int) -> Trip? {
  if site.robot.relays == 0 { return none }
  direct = drive_out(site, terrain)
  found = parallel.filled_by(searches, seed => chain_out(site, terrain, direct, seed, rounds))
  found.filter_map(trip => trip).first_where(trip => trip.relay_count() <= site.robot.relays)
}

// Returns a feasible trip, which may take more relays than the robot carries. Starting with too
// many and thinning them out finds ways that staying within the limit would miss.
fn chain_out(site: Site, terrain: Terrain, direct: Trip, seed: Int, rounds: Int) -> Trip? {
  var navigator = Navigator(site, terrain), rng = random.new(seed)
  goal = Goal { rooms: [], relay_limit: Int.max_value() }
  terms = Terms { relay_limit: goal.relay_limit, other_rooms: goal.rooms }
  for _ in 0..rounds {
    trip = reach_entrance(edit navigator, edit rng, direct, terms) else continue
    if trip.relay_count() <= site.robot.relays { return trip }
    return improve(edit navigator, edit rng, goal, trip, Budget { rounds })
  }

  none
}

fn best_of_beams(site: Site, terrain: Terrain, rounds: Int, ceiling: Int) -> Layout? {
  battery = site.robot.usable_battery()
  found = parallel.filled_by(searches, seed => {
    var navigator = Navigator(site, terrain), rng = random.new(seed)
    crossing = Crossing {
      radios: navigator.coverage.starting_radios(),
      from: terrain.start_node(),
      to: terrain.entrance,
      relays: site.robot.relays,
      battery,
      ceiling,
    }

    best_layout(edit navigator, edit rng, crossing, Budget { rounds: tries_per_round * rounds })
  })

  found.filter_map(layout => layout).max_by(layout => layout.rank(battery))
}
