// The reasons that a robot has no safe way out, what each one means, and the proof of those that
// are certain.
import ./network { Link, Network, is_chain }
import ./plan { Step, is_round_trip, is_safe }
import ./reach { least_to_get_out, stays_in_terrain, used }
import ./site { Decibels, Site, Spot }
import ./terrain { Terrain, is_survey }

// In the order that they're tried. `not_found` has the battery for the best way that was found.
pub type Stranded = no_contact | no_passage | too_far(battery: Int) | not_found(battery: Int?)

pub spec fn is_true_reason(site: Site, stranded: Stranded) -> Bool {
  match stranded {
    :no_contact => is_below(site, site.start, site.radio.weakest_signal)
    :no_passage => every steps: List<Step> { not is_round_trip(site, steps) }
    :too_far(battery) => battery > site.robot.battery - site.robot.reserve
      and every steps: List<Step> {
        if is_round_trip(site, steps) { used(site, steps) >= battery }
      }
    :not_found(some(battery)) => battery > site.robot.battery - site.robot.reserve
    :not_found(none) => true
  }
}

// From this spot, every chain through the relays already down has a link below `signal`.
pub spec fn is_below(site: Site, spot: Spot, signal: Decibels) -> Bool {
  every links: List<Link> {
    if is_chain(site, site.dropped, spot, links) {
      any link in links { link.signal < signal }
    }
  }
}

// No safe route gets out with just the relays that are already down.
pub spec fn needs_new_relays(site: Site) -> Bool {
  every steps: List<Step> {
    if is_safe(site, steps) {
      any step in steps { step.order is some(:drop) }
    }
  }
}

// Returns the certain reason that the robot can't get out, if there's one.
pub fn obstacle(site: Site, terrain: Terrain) -> Stranded? {
  proved require is_survey(site, terrain)
  claim if result is some(stranded) { is_true_reason(site, stranded) }
  claim if result is not none {
    every steps: List<Step> { not is_safe(site, steps) }
  }

  prove every steps: List<Step> {
    if is_round_trip(site, steps) {
      every step in steps { terrain.spots.has(step.spot) }
    }
  } by {
    stays_in_terrain(site, terrain.spots, steps, 0)
  }

  if Network(site).best_chain(site.start).weakest < site.radio.weakest_signal { return :no_contact }
  if terrain.start is none { return :no_passage }
  least = least_to_get_out(site, terrain, Set.of(terrain.spots))
  if least > site.robot.usable_battery() { :too_far(least) } else { none }
}
