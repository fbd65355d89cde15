// Chooses a route and its relays, and says why any room was left out.
import parallel
import random
import ./budget { Budget }
import ./navigator { Navigator }
import ./plan { Leeway, Plan, Step, has_no_link_below, has_strongest_chains, inspects_nothing }
import ./plan { is_safe, keeps_margin, only_drives }
import ./reach { is_cut_off, round_trip, takes_at_least }
import ./search { Goal, improve, searches }
import ./site { Decibels, Site }
import ./spare_relays
import ./stranded { Stranded, is_true_reason, needs_new_relays }
import ./terrain { Terrain, is_survey, survey }
import ./trip { Trip }
import ./way_out

// The first two are certain. The others only say what the search found for that room by itself.
pub type Reason =
  | no_passage
  | too_far(battery: Int)
  | no_route_found
  | own_trip(relays: Int, battery: Int)

spec fn is_certain(site: Site, room: Size, reason: Reason) -> Bool {
  match reason {
    :no_passage => is_cut_off(site, room)
    :too_far(battery) =>
      takes_at_least(site, room, battery) and battery > site.robot.battery - site.robot.reserve
    :no_route_found | :own_trip(_, _) => true
  }
}

// No safe route that drops no relay has a stronger weakest link.
spec fn is_strongest_drive(site: Site, steps: [Step]) -> Bool {
  every other: List<Step>, signal: Decibels {
    if is_safe(site, other)
        and has_no_link_below(other, signal)
        and not any step in other { step.order is some(:drop) } {
      has_no_link_below(steps, signal)
    }
  }
}

pub data Miss { room: Size, reason: Reason }
pub data Outcome { plan: Plan, misses: List<Miss> }

// Fails if the robot has no safe way out.
pub fn make_plan(site: Site, rounds: Int) -> Outcome {
  claim if succeeds { is_safe(site, result.plan.steps) }
  claim if succeeds { has_strongest_chains(site, result.plan.steps) }

  // The margin only gives way to bring the robot out, and no more than the relays already down
  // need. If they're enough, no other is dropped.
  claim if succeeds and not keeps_margin(site, result.plan.steps) {
    site.starts_inside()
      and inspects_nothing(result.plan.steps)
      and (only_drives(result.plan.steps) or needs_new_relays(site))
      and is_strongest_drive(site, result.plan.steps)
  }

  // Each room is either inspected or reported, and never both.
  claim if succeeds {
    every room in 0..site.rooms.size {
      result.misses.any(miss => miss.room == room)
        == not any step in result.plan.steps { step.order == :inspect(room) }
    }
  }

  // A room that's reported as having no passage, or as too far, is so.
  claim if succeeds {
    every miss in result.misses { is_certain(site, miss.room, miss.reason) }
  }

  // There's a plan whenever the relays already down are enough, and a refusal gives a true reason.
  claim if fails { site.starts_inside() and needs_new_relays(site) }
  claim if fails Stranded(stranded) { is_true_reason(site, stranded) }

  terrain = survey(site)
  retreat = way_out.find(site, terrain, rounds)
  own_trips =
    parallel.filled_by(site.rooms.size, room => own_trip(site, terrain, retreat.trip, room, rounds))
  plan = match better_trip(site, terrain, retreat.trip, own_trips, rounds) {
    some(trip) => to_plan(site, terrain, trip)
    none => to_plan(site, terrain, retreat.trip, retreat.leeway)
  }

  misses = plan.missed_rooms(site)
    .map(room => Miss { room, reason: reason(site, terrain, room, own_trips[room]) })
  Outcome { plan, misses }
}

// Every room gets a search of its own, which only starts the main search off and words a reason. So
// it has one round in this many, rounded up so that there's at least one.
const own_trip_divisor = 20

// Returns a trip to just this room, with as few relays as can be found, however many that is. It's
// none if the room can't be reached even without a radio.
fn own_trip(site: Site, terrain: Terrain, retreat: Trip, room: Size, rounds: Int) -> Trip? {
  proved require is_survey(site, terrain)
  claim if result is none and round_trip(site, terrain, room) is some(least) {
    least > site.robot.usable_battery()
  }

  if (try round_trip(site, terrain, room)) > site.robot.usable_battery() { return none }
  goal = Goal { rooms: [room], relay_limit: Int.max_value() }
  run_search(site, terrain, goal, retreat, room, rounds.ceil_div(own_trip_divisor)).trip
}

// Returns the best trip that's found with the whole margin, or none if the way out is as good.
fn better_trip(
  site: Site,
  terrain: Terrain,
  retreat: Trip,
  own_trips: [Trip?],
  rounds: Int,
) -> Trip? {
  var goal = Goal { rooms: [], relay_limit: site.robot.relays }, starts: List<Trip> = [retreat]
  for room, found in own_trips {
    trip = found else continue
    goal.rooms.push(room)
    if trip.relay_count() <= goal.relay_limit { starts.push(trip) }
  }

  // The searches start from different rooms, spread from the easiest to the hardest. So the plan is
  // never worse than the best trip to a single room.
  starts.sort_with((a, b) => a.rank() > b.rank())
  results = parallel.filled_by(searches, seed => {
    run_search(site, terrain, goal, starts[seed * starts.size / searches], seed, rounds)
  })

  best = results.max_by(found => found.trip.rank()) else panic("there's at least one search")
  budget = Budget { rounds: rounds * searches, work: results.sum(found => found.work) }
  trip = spare_relays.spend(site, terrain, goal, best.trip, budget)
  if trip.rank() > retreat.rank() { trip } else { none }
}

data Searched { trip: Trip, work: Int }

fn run_search(
  site: Site,
  terrain: Terrain,
  goal: Goal,
  start: Trip,
  seed: Int,
  rounds: Int,
) -> Searched {
  var navigator = Navigator(site, terrain), rng = random.new(seed)
  trip = improve(edit navigator, edit rng, goal, start, Budget { rounds })
  Searched { trip, work: navigator.work() }
}

fn to_plan(site: Site, terrain: Terrain, trip: Trip, leeway: Leeway = Leeway {}) -> Plan {
  eased = site.with_margin_less(leeway.shortfall)
  var navigator = Navigator(eased, terrain)
  plan.follow(site, trip.orders(edit navigator), leeway) catch violation {
    panic("the search proposed an unsafe route: {violation}")
  }
}

fn reason(site: Site, terrain: Terrain, room: Size, own_trip: Trip?) -> Reason {
  proved require is_survey(site, terrain)
  proved require if own_trip is none and round_trip(site, terrain, room) is some(least) {
    least > site.robot.usable_battery()
  }

  claim is_certain(site, room, result)

  least = round_trip(site, terrain, room) else return :no_passage
  trip = own_trip else return :too_far(least)
  if trip.inspects(room) { :own_trip(trip.relay_count(), trip.battery) } else { :no_route_found }
}
