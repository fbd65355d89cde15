// Finds a safe way from the robot to the entrance, or says why there's none. Every other trip is
// built from this one.
import parallel
import random
import ./navigator { Navigator, RadioId }
import ./plan { Leeway }
import ./relay_beam { Crossing, Layout, best_layout }
import ./relay_chain { reach_entrance }
import ./search { Goal, improve, searches }
import ./shortfall { is_unavoidable, least_shortfall }
import ./site { Decibels, Margin, Site }
import ./stranded { Stranded, is_true_reason, needs_new_relays, obstacle }
import ./terrain { Terrain, entrance_node, is_survey }
import ./trip { Trip, drive }

// A layout is much quicker to try than a round of the main search.
const tries_per_round = 3

// `leeway` is how much of the margin the trip gives up.
pub data WayOut { trip: Trip, leeway: Leeway = Leeway {} }

// Keeps the margin if it can. If not, the margin gives way, since it mustn't strand a robot (rule 7
// in NOTES.md).
pub fn find(site: Site, terrain: Terrain, rounds: Int) -> WayOut {
  proved require is_survey(site, terrain)
  claim if succeeds {
    result.leeway.shortfall == 0
      or (site.starts_inside() and is_unavoidable(site, result.leeway.shortfall))
  }

  claim if succeeds and result.leeway.may_drop { needs_new_relays(site) }

  claim if fails { site.starts_inside() and needs_new_relays(site) }
  claim if fails Stranded(stranded) { is_true_reason(site, stranded) }

  if site.starts_inside() and obstacle(site, terrain) is some(stranded) { fail stranded }

  direct = drive_out(site, terrain)
  if not site.starts_inside() { return WayOut { trip: direct } }
  least = least_shortfall(site, terrain)
  if least == 0 { return WayOut { trip: direct } }

  var found = best_way(site, terrain, rounds)
  if found is some(layout) and layout.fits(site.robot) {
    return WayOut { trip: drive_out(site, terrain, layout) }
  }

  if least is some(shortfall) {
    trip = drive_out(site.with_margin_less(shortfall), terrain)
    return WayOut { trip, leeway: Leeway { shortfall } }
  }

  // This is the very search that's made with no margin, so no robot is refused for its margin.
  margin = site.radio.margin
  if margin > 0 {
    found = best_way(site.with_margin_less(margin), terrain, rounds)
  }

  layout = found else fail Stranded.not_found(none)
  if not layout.fits(site.robot) { fail Stranded.not_found(layout.battery) }

  (strongest, shortfall) = strongest_way(site, terrain, layout, rounds)
  trip = drive_out(site.with_margin_less(shortfall), terrain, strongest)
  WayOut { trip, leeway: Leeway { shortfall, may_drop: true } }
}

// Given a way out that fits but has no margin, returns the one that gives up the least of it that
// can be found, and how much that is.
fn strongest_way(site: Site, terrain: Terrain, known: Layout, rounds: Int) -> (Layout, Margin) {
  usable = site.robot.usable_battery()
  var best = copy known, shortfall = site.radio.margin
  var low: Decibels = 0, high: Decibels = shortfall
  while low <= high {
    middle = Decibels.units((low.units + high.units) / 2)
    if beam_search(site.with_margin_less(middle), terrain, rounds, ceiling: usable)
        is some(layout) {
      if middle < shortfall or layout.rank(usable) > best.rank(usable) { best = layout }
      (shortfall, high) = (middle, middle - 0.1)
    } else {
      low = middle + 0.1
    }
  }

  (best, shortfall)
}

// The navigator finds the cheapest way that keeps the margin, so no effort or luck comes into this.
fn drive_out(site: Site, terrain: Terrain, layout: Layout = Layout {}) -> Trip {
  var navigator = Navigator(site, terrain)
  drive(edit navigator, layout.stops())
}

// Returns relays for a way out that keeps the margin. It only takes more battery than can be used
// if none is found that fits. Each of the two searches finds some ways that the other misses.
fn best_way(site: Site, terrain: Terrain, rounds: Int) -> Layout? {
  if site.robot.relays > 0 {
    direct = drive_out(site, terrain)
    tries =
      parallel.filled_by(searches, seed => with_new_relays(site, terrain, direct, seed, rounds))
    if tries.filter_map(found => found).first_where(trip => trip.relay_count() <= site.robot.relays)
        is some(trip) {
      return Layout { drops: trip.stops.map(stop => stop.node), battery: trip.battery }
    }
  }

  beam_search(site, terrain, rounds, ceiling: Int.max_value())
}

fn beam_search(site: Site, terrain: Terrain, rounds: Int, ceiling: Int) -> Layout? {
  battery = site.robot.usable_battery()
  found = parallel.filled_by(searches, seed => {
    var navigator = Navigator(site, terrain), rng = random.new(seed), radios = List<RadioId>()
    navigator.place(edit radios, entrance_node)
    crossing = Crossing {
      radios,
      from: terrain.start_node(),
      to: terrain.entrance,
      relays: site.robot.relays,
      battery,
      ceiling,
    }

    best_layout(edit navigator, edit rng, crossing, tries_per_round * rounds)
  })

  found.filter_map(layout => layout).max_by(layout => layout.rank(battery))
}

// Returns a feasible trip, which may take more relays than the robot carries. Starting with too
// many and thinning them out finds ways that staying within the limit would miss.
fn with_new_relays(site: Site, terrain: Terrain, direct: Trip, seed: Int, rounds: Int) -> Trip? {
  var navigator = Navigator(site, terrain), rng = random.new(seed)
  goal = Goal { rooms: [], relay_limit: Int.max_value() }
  for _ in 0..rounds {
    trip = reach_entrance(edit navigator, edit rng, direct, [], goal.relay_limit) else continue
    if trip.relay_count() <= site.robot.relays { return trip }
    return improve(edit navigator, edit rng, goal, trip, rounds)
  }

  none
}
