// Decides how much of the margin a robot gives up to get out.
import ./network { Network, is_unbeaten }
import ./plan { Step, has_no_link_below, is_round_trip, is_safe, relays_down }
import ./reach { least_to_get_out, stays_in_terrain }
import ./site { Decibels, Margin, Site, Spot }
import ./stranded { Stranded, is_below, is_true_reason, needs_new_relays }
import ./terrain { Terrain, is_survey }
import ./trip { Trip }
import ./way_out_search

// Every safe route that drops no relay has a link below `signal`.
spec fn every_drive_dips_below(site: Site, signal: Decibels) -> Bool {
  every steps: List<Step> {
    if is_safe(site, steps) and has_no_link_below(steps, signal) {
      any step in steps { step.order is some(:drop) }
    }
  }
}

// No safe route gives up less of the margin than this, unless it drops a relay.
pub spec fn is_unavoidable(site: Site, shortfall: Decibels) -> Bool {
  shortfall == 0
    or every_drive_dips_below(site, site.radio.weakest_signal + site.radio.margin - shortfall + 0.1)
}

// Whether the robot can drive out within the battery, without dropping a relay, and with no link
// below `needed`. `signals` has the weakest link of each node's chain.
fn can_drive_out(site: Site, terrain: Terrain, signals: [Decibels], needed: Decibels) -> Bool {
  proved require is_survey(site, terrain) and signals.size == terrain.spots.size
  proved require every node, spot in terrain.spots {
    is_unbeaten(site, site.dropped, spot, signals[node])
  }

  claim result or every_drive_dips_below(site, needed)

  prove every steps: List<Step> {
    if is_round_trip(site, steps) {
      every step in steps { terrain.spots.has(step.spot) }
    }
  } by {
    stays_in_terrain(site, terrain.spots, steps, 0)
  }

  var covered = Set<Spot>()
  for node, spot in terrain.spots {
    invariant every seen in terrain.spots[..node] {
      covered.has(seen) or is_below(site, seen, needed)
    }

    if signals[node] >= needed { covered.add(spot) }
  }

  prove every steps: List<Step> {
    if is_safe(site, steps)
        and has_no_link_below(steps, needed)
        and not any step in steps { step.order is some(:drop) } {
      every i in 0..steps.size { not is_below(site, steps[i].spot, needed) }
    }
  } by {
    prove every i in 0..steps.size { relays_down(site, steps[..i]) == site.dropped }
  }

  least_to_get_out(site, terrain, covered) <= site.robot.usable_battery()
}

// Returns how much of the margin the robot has to give up to drive out without dropping a relay, or
// none if it can't even do that in contact.
pub fn least_shortfall(site: Site, terrain: Terrain) -> Margin? {
  proved require is_survey(site, terrain)
  claim match result {
    none => needs_new_relays(site)
    some(shortfall) => is_unavoidable(site, shortfall)
  }

  network = Network(site)
  signals = terrain.spots.map(spot => network.best_chain(spot).weakest)
  if not can_drive_out(site, terrain, signals, site.radio.weakest_signal) { return none }

  var low: Margin = 0, high = site.radio.margin
  while low < high {
    // Giving up `high` is enough to get out, and less than `low` isn't.
    invariant is_unavoidable(site, low)

    middle = Decibels.units((low.units + high.units) / 2)
    if can_drive_out(site, terrain, signals, site.radio.weakest_with_margin() - middle) {
      high = middle
    } else {
      low = middle + 0.1
    }
  }

  low
}

// Returns the way out with new relays that gives up the least of the margin that can be found, and
// how much that is.
pub fn strongest_with_new_relays(site: Site, terrain: Terrain, rounds: Int) -> (Trip, Margin) {
  claim if fails Stranded(stranded) { is_true_reason(site, stranded) }

  // This is the very search that's made with no margin, so no robot is refused for its margin.
  var shortfall = site.radio.margin
  var best = way_out_search.find(site.with_margin_less(shortfall), terrain, rounds)

  var low: Decibels = 0, high: Decibels = shortfall
  while low <= high {
    middle = Decibels.units((low.units + high.units) / 2)
    if way_out_search.by_beam(site.with_margin_less(middle), terrain, rounds) is some(trip) {
      if middle < shortfall or trip.rank() > best.rank() { best = trip }
      (shortfall, high) = (middle, middle - 0.1)
    } else {
      low = middle + 0.1
    }
  }

  (best, shortfall)
}
