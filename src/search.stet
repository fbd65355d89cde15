// Improves a trip by simulated annealing. Each round breaks part of the trip, and then adds back as
// many rooms as it can.
import random { Rng }
import ./budget { Budget }
import ./navigator { Navigator }
import ./relay_chain { Terms, reach_entrance, reach_room }
import ./terrain { Node }
import ./trip { Stop, Trip, drive }

// `rooms` only has rooms that a passage leads to.
pub data Goal { rooms: List<Size>, relay_limit: Int }

// The number of searches is fixed, and each has its own seed, so that a site gets the same plan on
// any number of cores.
pub const searches = 8

// A trip that's worse by this share of its battery is still taken about one time in three.
const first_temperature = 0.1
const last_temperature = 0.002

// Losing a room counts like using this much more of the battery.
const lost_room_penalty = 0.15

// A round stops trying to add relays after this many chains have failed.
const failures_per_round = 2

// Returns the best trip that it meets, which is feasible and within the relay limit if `start` is.
pub fn improve(
  edit navigator: Navigator,
  edit rng: Rng,
  goal: Goal,
  start: Trip,
  budget: Budget,
) -> Trip {
  // Either relays or battery may be what's short, so each search strikes its own balance.
  relay_penalty = 0.3 * rng.float().powi(2)
  var best = copy start, current = copy start
  for round in 0..budget.rounds {
    if navigator.work() >= budget.work { break }
    var next = drive(edit navigator, disturb(navigator, edit rng, current))
    if not next.is_feasible(navigator.site.robot) {
      next = mend(edit navigator, edit rng, goal, next) else continue
    }

    add_rooms(edit navigator, edit rng, goal, edit next)
    if next.rank() > best.rank() { best = next }

    cooling = (last_temperature / first_temperature).pow(F64(round) / F64(budget.rounds))
    if rng.float()
        < (-setback(current, next, relay_penalty) / (first_temperature * cooling)).exp() {
      current = next
    }
  }

  without_needless_relays(edit navigator, best)
}

// Gives a trip from inside a new way out, sometimes by a room, since the same relays may serve
// both.
fn mend(edit navigator: Navigator, edit rng: Rng, goal: Goal, take trip: Trip) -> Trip? {
  if not navigator.site.starts_inside() { return none }
  missing = goal.rooms.filter(room => not trip.inspects(room))
  terms = Terms { relay_limit: goal.relay_limit, other_rooms: missing }
  if rng.chance(0.5) and rng.choice(missing) is some(room) {
    reach_room(edit navigator, edit rng, trip, room, terms)
  } else {
    reach_entrance(edit navigator, edit rng, trip, terms)
  }
}

// Returns how much worse `next` is, which is 0 or less if it's no worse.
fn setback(current: Trip, next: Trip, relay_penalty: F64) -> F64 {
  rooms_lost = current.room_count() - next.room_count()
  if rooms_lost != 0 { return lost_room_penalty * F64(rooms_lost) }
  relay_penalty * F64(next.relay_count() - current.relay_count())
    + F64(next.battery - current.battery) / F64(current.battery + 1)
}

type Change =
  | start_over
  | cut_run
  | cut_scattered
  | cut_relay
  | nudge_relay
  | move_run
  | reverse_run

fn disturb(navigator: Navigator, edit rng: Rng, trip: Trip) -> List<Stop> {
  var stops = copy trip.stops
  if stops.is_empty() { return stops }
  first = rng.below(stops.size)
  end = first + 1 + rng.below(1 + rng.below(stops.size - first))
  relay = rng.choice(List.filled_by(stops.size, i => i).filter(i => stops[i].task is :drop))
  match Change.all[rng.below(Change.all.size)] {
    :start_over => stops.truncate(rng.below(first + 1))
    :cut_run => stops.remove_range(first, end)
    :cut_scattered => stops.retain(stop => stop.task is :drop or rng.chance(0.6))
    :cut_relay => if relay is some(index) { _ = stops.remove(index) }
    :nudge_relay => if relay is some(index) {
      stops[index].node = wander(navigator, edit rng, stops[index].node)
    }
    :move_run => {
      run = copy stops[first..end]
      stops.remove_range(first, end)
      place = rng.below(stops.size + 1)
      stops = stops[..place] + run + stops[place..]
    }
    :reverse_run => stops[first..end].reverse()
  }

  stops
}

// Takes a random walk, which is usually short.
fn wander(navigator: Navigator, edit rng: Rng, from: Node) -> Node {
  var node = from
  for _ in 0..=rng.below(1 << rng.below(8)) {
    if rng.choice(navigator.terrain.exits[node]) is some(exit) { node = exit.to }
  }

  node
}

fn add_rooms(edit navigator: Navigator, edit rng: Rng, goal: Goal, edit trip: Trip) {
  var missing = goal.rooms.filter(room => not trip.inspects(room)), failures = 0
  rng.shuffle(edit missing)

  // Rooms in range usually go first. But then they might always use up the battery that a further
  // group of rooms needs, or be reached by a long way that one relay would cut short.
  if rng.chance(0.7) {
    missing.retain(room => not trip.add_room(edit navigator, room))
  }

  while trip.relay_count() < goal.relay_limit
      and failures < failures_per_round
      and missing.pop() is some(room) {
    terms = Terms { relay_limit: goal.relay_limit, other_rooms: missing }
    if reach_room(edit navigator, edit rng, trip, room, terms) is some(longer) {
      trip = longer
      missing.retain(other => not trip.add_room(edit navigator, other))
    } else if not trip.add_room(edit navigator, room) {
      failures += 1
    }
  }

  for room in missing { _ = trip.add_room(edit navigator, room) }
}

// Leaves out each relay that the trip can do without.
fn without_needless_relays(edit navigator: Navigator, take trip: Trip) -> Trip {
  var index = 0
  while index < trip.stops.size {
    if trip.stops[index].task is :drop {
      leaner = drive(edit navigator, trip.stops[..index] + trip.stops[index + 1..])
      if leaner.rank() > trip.rank() and leaner.is_feasible(navigator.site.robot) {
        (trip, index) = (leaner, 0)
        continue
      }
    }

    index += 1
  }

  trip
}
