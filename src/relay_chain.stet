// Reaches a room, or the entrance, by dropping relays on the way to it. Its choices are partly
// random, so that the search can try again and get another chain.
import random { Rng }
import ./navigator { Navigator }
import ./roster { RadioId }
import ./terrain { Node, entrance_node }
import ./trip { Stop, Trip, drive }

// How many spots on the path, and how many beside it, are tried for each relay.
const samples = 20

// How much a path shuns dead cells. 1 is the shortest way, and 30 stays near the relays in place.
const dead_cell_weights = [1, 2, 5, 30]

// Returns the trip with the room added, or none if this try ran out of relays or battery. Where
// several spots would do, it favors one that also covers the rooms in `others`.
pub fn reach_room(
  edit navigator: Navigator,
  edit rng: Rng,
  trip: Trip,
  room: Size,
  others: [Size],
  relay_limit: Int,
) -> Trip? {
  robot = navigator.site.robot
  detours = trip.detours(navigator.terrain, room)
    .filter(((_, extra)) => trip.battery + extra + robot.inspect_cost <= robot.usable_battery())
  (leg, _) = try if rng.chance(0.6) { detours.first() } else { rng.choice(detours) }

  target = navigator.terrain.room(room).node
  var added = try lay_relays(edit navigator, edit rng, trip, leg, target, others, relay_limit)
  added.push(Stop { node: target, task: :inspect(room) })
  longer = drive(edit navigator, trip.stops[..leg] + added + trip.stops[leg..])
  if not longer.inspects(room) { return none }
  if longer.is_feasible(robot) { return longer }
  reach_entrance(edit navigator, edit rng, longer, others, relay_limit)
}

// Returns the trip with relays added after its last stop, or none if this try ran out of relays or
// battery. That's only tried from inside: a robot that starts at the entrance can go back the way
// that it came, and any shorter way out could have been its way in.
pub fn reach_entrance(
  edit navigator: Navigator,
  edit rng: Rng,
  trip: Trip,
  others: [Size],
  relay_limit: Int,
) -> Trip? {
  robot = navigator.site.robot
  if not navigator.site.starts_inside() { return none }
  if trip.least_battery(navigator.terrain) + robot.drop_cost > robot.usable_battery() {
    return none
  }

  leg = trip.stops.size
  added = try lay_relays(edit navigator, edit rng, trip, leg, entrance_node, others, relay_limit)
  longer = drive(edit navigator, trip.stops + added)
  if longer.is_feasible(robot) { longer } else { none }
}

// Returns drops that carry contact from the start of a leg to the target.
fn lay_relays(
  edit navigator: Navigator,
  edit rng: Rng,
  trip: Trip,
  leg: Int,
  target: Node,
  others: [Size],
  relay_limit: Int,
) -> List<Stop>? {
  var radios = trip.radios(edit navigator, leg), added = List<Stop>(), reached = 0

  // No relay helps a robot that starts without the margin.
  if not navigator.coverage.has_contact(radios, trip.ends(leg).0) { return none }
  path = choose_path(edit navigator, edit rng, radios, trip.ends(leg).0, target)
  loop {
    while reached + 1 < path.size and navigator.coverage.has_contact(radios, path[reached + 1]) {
      reached += 1
    }

    if reached + 1 == path.size { return added }
    if trip.relay_count() + added.size >= relay_limit { return none }
    node = try choose_spot(edit navigator, edit rng, radios, path, reached, others)
    navigator.coverage.place(edit radios, node)
    added.push(Stop { node, task: :drop })
  }
}

// Now and then this goes by a random node, since a longer way may take fewer relays.
fn choose_path(
  edit navigator: Navigator,
  edit rng: Rng,
  radios: [RadioId],
  from: Node,
  to: Node,
) -> List<Node> {
  weight = dead_cell_weights[rng.below(dead_cell_weights.size)]
  waypoint = if rng.chance(0.25) { rng.below(navigator.terrain.spots.size) } else { from }
  (some(first), some(second)) = (
    navigator.path(radios, from, waypoint, :weigh(weight)),
    navigator.path(radios, waypoint, to, :weigh(weight)),
  ) else panic("all nodes are connected")
  first + second[1..]
}

// The path has contact as far as `reached`. Returns a spot for a relay that carries it further.
fn choose_spot(
  edit navigator: Navigator,
  edit rng: Rng,
  radios: [RadioId],
  path: [Node],
  reached: Int,
  others: [Size],
) -> Node? {
  // The last cell with contact is always tried, since it's next to the first one without.
  var candidates: List<(Node, Int)> = [(path[reached], 0)]
  beside = cells_beside(edit navigator, edit rng, radios, path[..reached + 1])
  for _ in 0..samples {
    candidates.push((path[rng.below(reached + 1)], 0))
    if rng.choice(beside) is some(candidate) { candidates.push(candidate) }
  }

  // The spot that reaches furthest may be a poor place to go on from. A way out mustn't be missed
  // for that, so there the others get their turn.
  if path.last() == entrance_node and rng.chance(0.3) {
    rng.shuffle(edit candidates)
    candidates.truncate(1 + rng.below(samples / 2))
  }

  detour_weight = 2.0 * rng.float()
  sharing_weight = 20.0 * rng.float()
  var best: Node? = none, best_score = -F64.infinity()
  for (node, detour) in candidates {
    joined = navigator.coverage.groups_joined(radios, node)
    var reach = reached
    while reach + 1 < path.size
        and (navigator.coverage.has_contact(radios, path[reach + 1])
          or navigator.coverage.would_serve(node, joined, path[reach + 1])) {
      reach += 1
    }

    if reach == reached { continue }
    var score = F64(reach) - detour_weight * F64(detour)
    if reach + 1 == path.size {
      shared = others.count(
        other => navigator.coverage.would_serve(node, joined, navigator.terrain.room(other).node)
      )
      score += sharing_weight * F64(1 + shared)
    }

    if score > best_score { (best, best_score) = (node, score) }
  }

  best
}

// Returns cells that the robot can drive to from a path without losing contact, each with its
// number of moves from there. It usually stays close, and sometimes goes as far as it can.
fn cells_beside(
  edit navigator: Navigator,
  edit rng: Rng,
  radios: [RadioId],
  path: [Node],
) -> List<(Node, Int)> {
  terrain = navigator.terrain
  wanted = F64(terrain.spots.size).pow(rng.float()) * 4.0
  var seen = List.filled(terrain.spots.size, false)
  for node in path { seen[node] = true }

  var found = path.reversed().map(node => (node, 0)), next = 0
  while next < found.size and F64(found.size - path.size) < wanted {
    (node, moves) = found[next]
    next += 1
    for exit in terrain.exits[node] {
      if not replace(edit seen[exit.to], true) and navigator.coverage.has_contact(radios, exit.to) {
        found.push((exit.to, moves + 1))
      }
    }
  }

  found.split_off(path.size)
}
