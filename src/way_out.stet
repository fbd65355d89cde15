// Finds a safe way from the robot to the entrance, or says why there's none. Every other trip is
// built from this one.
import parallel
import random
import ./navigator { Navigator }
import ./network { Link, Network, is_chain }
import ./plan { Step, is_round_trip, is_safe, relays_down }
import ./reach { least_to_get_out, stays_in_terrain, used }
import ./relay_chain { reach_entrance }
import ./search { Goal, improve, searches }
import ./site { Site, Spot }
import ./terrain { Terrain, is_survey }
import ./trip { Trip, drive }

// In the order that they're tried.
pub type Stranded = no_contact | no_passage | too_far(battery: Int) | not_found

pub spec fn is_true_reason(site: Site, stranded: Stranded) -> Bool {
  match stranded {
    :no_contact => is_dead(site, site.start)
    :no_passage => every steps: List<Step> { not is_round_trip(site, steps) }
    :too_far(battery) => battery > site.robot.battery - site.robot.reserve
      and every steps: List<Step> {
        if is_round_trip(site, steps) { used(site, steps) >= battery }
      }
    :not_found => true
  }
}

// The relays that are already down give this spot no working chain.
spec fn is_dead(site: Site, spot: Spot) -> Bool {
  every links: List<Link> {
    if is_chain(site, site.dropped, spot, links) {
      any link in links { link.signal < site.radio.weakest_signal }
    }
  }
}

// No safe route gets out with just the relays that are already down.
pub spec fn needs_new_relays(site: Site) -> Bool {
  every steps: List<Step> {
    if is_safe(site, steps) {
      any step in steps { step.order is some(:drop) }
    }
  }
}

// Returns the certain reason that the robot can't get out, if there's one.
fn obstacle(site: Site, terrain: Terrain) -> Stranded? {
  proved require is_survey(site, terrain)
  claim if result is some(stranded) { is_true_reason(site, stranded) }
  claim if result is not none {
    every steps: List<Step> { not is_safe(site, steps) }
  }

  prove every steps: List<Step> {
    if is_round_trip(site, steps) {
      every step in steps { terrain.spots.has(step.spot) }
    }
  } by {
    stays_in_terrain(site, terrain.spots, steps, 0)
  }

  if Network(site).best_chain(site.start).weakest < site.radio.weakest_signal { return :no_contact }
  if terrain.start is none { return :no_passage }
  least = least_to_get_out(site, terrain, Set.of(terrain.spots))
  if least > site.robot.usable_battery() { :too_far(least) } else { none }
}

// Whether the robot can drive out with the margin and within the battery, without dropping a relay.
fn can_drive_out(site: Site, terrain: Terrain) -> Bool {
  proved require is_survey(site, terrain)
  claim result or needs_new_relays(site)

  prove every steps: List<Step> {
    if is_round_trip(site, steps) {
      every step in steps { terrain.spots.has(step.spot) }
    }
  } by {
    stays_in_terrain(site, terrain.spots, steps, 0)
  }

  network = Network(site)
  var covered = Set<Spot>()
  for node, spot in terrain.spots {
    invariant every seen in terrain.spots[..node] { covered.has(seen) or is_dead(site, seen) }

    if network.best_chain(spot).weakest >= site.radio.weakest_with_margin() { covered.add(spot) }
  }

  prove every steps: List<Step> {
    if is_safe(site, steps) and not any step in steps { step.order is some(:drop) } {
      every i in 0..steps.size { not is_dead(site, steps[i].spot) }
    }
  } by {
    prove every i in 0..steps.size { relays_down(site, steps[..i]) == site.dropped }
  }

  least_to_get_out(site, terrain, covered) <= site.robot.usable_battery()
}

pub fn find(site: Site, terrain: Terrain, rounds: Int) -> Trip {
  proved require is_survey(site, terrain)
  claim if fails { site.starts_inside() and needs_new_relays(site) }
  claim if fails Stranded(stranded) { is_true_reason(site, stranded) }

  if site.starts_inside() and obstacle(site, terrain) is some(stranded) { fail stranded }

  // The navigator finds the cheapest way that keeps contact, so no effort or luck comes into this.
  var navigator = Navigator(site, terrain)
  direct = drive(edit navigator, [])
  if not site.starts_inside() or can_drive_out(site, terrain) { return direct }
  if site.robot.relays == 0 { fail Stranded.not_found }

  tries = parallel.filled_by(searches, seed => with_new_relays(site, terrain, direct, seed, rounds))
  tries.filter_map(found => found).first_where(trip => trip.relay_count() <= site.robot.relays)
    else fail Stranded.not_found
}

// Returns a feasible trip, which may take more relays than the robot carries. Starting with too
// many and thinning them out finds ways that staying within the limit would miss.
fn with_new_relays(site: Site, terrain: Terrain, direct: Trip, seed: Int, rounds: Int) -> Trip? {
  var navigator = Navigator(site, terrain), rng = random.new(seed)
  goal = Goal { rooms: [], relay_limit: Int.max_value() }
  for _ in 0..rounds {
    trip = reach_entrance(edit navigator, edit rng, direct, [], goal.relay_limit) else continue
    if trip.relay_count() <= site.robot.relays { return trip }
    return improve(edit navigator, edit rng, goal, trip, rounds)
  }

  none
}
