// Reaches a room, or the entrance, by dropping relays on the way to it. Its choices are partly
// random, so that the search can try again and get another chain.
import random { Rng }
import ./coverage { Coverage }
import ./navigator { Navigator }
import ./roster { RadioId }
import ./scale { random_scale }
import ./terrain { Node, entrance_node }
import ./trip { Stop, Trip, drive }

// How many spots on the path, and how many beside it, are tried for each relay.
const samples = 20

// How much a path shuns dead cells. 1 is the shortest way, and 30 stays near the relays in place.
const dead_cell_weights = [1, 2, 5, 30]

// `relay_limit` is for the whole trip. Where several spots would do for a relay, one that also
// covers `other_rooms` is favored.
pub data Terms { relay_limit: Int, other_rooms: [Size] }

// Contact is to be carried from the start of a leg to the target.
data Stretch { leg: Int, target: Node, shortlist: Shortlist }

// Which of the sampled spots compete for each relay.
type Shortlist = every_spot | sometimes_a_few

// A spot for a relay, and its number of moves from the path.
data Prospect { node: Node, detour: Int = 0 }

// The path that relays are being laid along. With these radios, it has contact as far as `reached`.
type Trail { path: List<Node>, radios: List<RadioId>, reached: Int = 0 }

// Returns the trip with the room added, or none if this try ran out of relays or battery.
pub fn reach_room(
  edit navigator: Navigator,
  edit rng: Rng,
  trip: Trip,
  room: Size,
  terms: Terms,
) -> Trip? {
  robot = navigator.site.robot
  detours = trip.detours(navigator.terrain, room)
    .filter(((_, extra)) => trip.battery + extra + robot.inspect_cost <= robot.usable_battery())
  (leg, _) = try if rng.chance(0.6) { detours.first() } else { rng.choice(detours) }

  target = navigator.terrain.room(room).node
  stretch = Stretch { leg, target, shortlist: :every_spot }
  var added = try lay_relays(edit navigator, edit rng, trip, stretch, terms)
  added.push(Stop { node: target, task: :inspect(room) })
  longer = drive(edit navigator, trip.stops[..leg] + added + trip.stops[leg..])
  if not longer.inspects(room) { return none }
  if longer.is_feasible(robot) { return longer }
  reach_entrance(edit navigator, edit rng, longer, terms)
}

// Returns the trip with relays added after its last stop, or none if this try ran out of relays or
// battery. That's only tried from inside: a robot that starts at the entrance can go back the way
// that it came, and any shorter way out could have been its way in.
pub fn reach_entrance(edit navigator: Navigator, edit rng: Rng, trip: Trip, terms: Terms) -> Trip? {
  robot = navigator.site.robot
  if not navigator.site.starts_inside() { return none }
  if trip.least_battery(navigator.terrain) + robot.drop_cost > robot.usable_battery() {
    return none
  }

  // The spot that reaches furthest may be a poor place to go on from. A way out mustn't be missed
  // for that, so here the others get their turn.
  stretch = Stretch { leg: trip.stops.size, target: entrance_node, shortlist: :sometimes_a_few }
  added = try lay_relays(edit navigator, edit rng, trip, stretch, terms)
  longer = drive(edit navigator, trip.stops + added)
  if longer.is_feasible(robot) { longer } else { none }
}

// Returns drops that carry contact along the stretch.
fn lay_relays(
  edit navigator: Navigator,
  edit rng: Rng,
  trip: Trip,
  stretch: Stretch,
  terms: Terms,
) -> List<Stop>? {
  (from, _) = trip.ends(stretch.leg)
  radios = trip.radios(edit navigator, stretch.leg)

  // No relay helps a robot that starts without the margin.
  if not navigator.coverage.has_contact(radios, from) { return none }
  path = choose_path(edit navigator, edit rng, radios, from, stretch.target)
  var trail = Trail { path, radios }, added = List<Stop>()
  loop {
    trail.advance(edit navigator.coverage)
    if trail.ends_at(trail.reached) { return added }
    if trip.relay_count() + added.size >= terms.relay_limit { return none }

    var prospects = trail.sample_spots(edit navigator, edit rng)
    stretch.shortlist.narrow(edit rng, edit prospects)
    node = try trail.choose_spot(edit navigator, edit rng, prospects, terms)
    navigator.coverage.place(edit trail.radios, node)
    added.push(Stop { node, task: :drop })
  }
}

// Now and then this goes by a random node, since a longer way may take fewer relays.
fn choose_path(
  edit navigator: Navigator,
  edit rng: Rng,
  radios: [RadioId],
  from: Node,
  to: Node,
) -> List<Node> {
  weight = dead_cell_weights[rng.below(dead_cell_weights.size)]
  waypoint = if rng.chance(0.25) { rng.below(navigator.terrain.spots.size) } else { from }
  (some(first), some(second)) = (
    navigator.path(radios, from, waypoint, :weigh(weight)),
    navigator.path(radios, waypoint, to, :weigh(weight)),
  ) else panic("all nodes are connected")
  first + second[1..]
}

fn Trail.ends_at(self, position: Int) -> Bool { position + 1 >= @path.size }

fn Trail.advance(edit self, edit coverage: Coverage) {
  while not @ends_at(@reached) and coverage.has_contact(@radios, @path[@reached + 1]) {
    @reached += 1
  }
}

fn Trail.sample_spots(self, edit navigator: Navigator, edit rng: Rng) -> List<Prospect> {
  // The last cell with contact is always tried, since it's next to the first one without.
  var prospects: List<Prospect> = [Prospect { node: @path[@reached] }]
  beside = @cells_beside(edit navigator, edit rng)
  for _ in 0..samples {
    prospects.push(Prospect { node: @path[rng.below(@reached + 1)] })
    if rng.choice(beside) is some(prospect) { prospects.push(prospect) }
  }

  prospects
}

// Returns cells that the robot can drive to from the path without losing contact. It usually stays
// close, and sometimes goes as far as it can.
fn Trail.cells_beside(self, edit navigator: Navigator, edit rng: Rng) -> List<Prospect> {
  terrain = navigator.terrain
  covered = @path[..@reached + 1]
  wanted = random_scale(edit rng, F64(terrain.spots.size)) * 4.0
  var seen = List.filled(terrain.spots.size, false)
  for node in covered { seen[node] = true }

  var found = covered.reversed().map(node => Prospect { node }), next = 0
  while next < found.size and F64(found.size - covered.size) < wanted {
    Prospect { node, detour } = found[next]
    next += 1
    for exit in terrain.exits[node] {
      if not replace(edit seen[exit.to], true)
          and navigator.coverage.has_contact(@radios, exit.to) {
        found.push(Prospect { node: exit.to, detour: detour + 1 })
      }
    }
  }

  found.split_off(covered.size)
}

fn Shortlist.narrow(self, edit rng: Rng, edit prospects: List<Prospect>) {
  if self is :sometimes_a_few and rng.chance(0.3) {
    rng.shuffle(edit prospects)
    prospects.truncate(1 + rng.below(samples / 2))
  }
}

// Returns the best of the spots from which a relay carries contact further, if there's one. A spot
// scores for each cell that it gains, less its detour, and more if it gets to the target, for that
// and for each other room that it covers.
fn Trail.choose_spot(
  self,
  edit navigator: Navigator,
  edit rng: Rng,
  prospects: [Prospect],
  terms: Terms,
) -> Node? {
  detour_weight = 2.0 * rng.float()
  sharing_weight = 20.0 * rng.float()
  var best: Node? = none, best_score = -F64.infinity()
  for prospect in prospects {
    Prospect { node, detour } = prospect
    joined = navigator.coverage.groups_joined(@radios, node)
    reach = @reach_with(edit navigator.coverage, node, joined)
    if reach == @reached { continue }
    var score = F64(reach) - detour_weight * F64(detour)
    if @ends_at(reach) {
      shared = terms.other_rooms.count(
        other => navigator.coverage.would_serve(node, joined, navigator.terrain.room(other).node)
      )
      score += sharing_weight * F64(1 + shared)
    }

    if score > best_score { (best, best_score) = (node, score) }
  }

  best
}

// Returns how far the path would have contact with one more relay, and the groups that it joins up.
fn Trail.reach_with(self, edit coverage: Coverage, relay: Node, joined: [RadioId]) -> Int {
  var reach = @reached
  while not @ends_at(reach)
      and (coverage.has_contact(@radios, @path[reach + 1])
        or coverage.would_serve(relay, joined, @path[reach + 1])) {
    reach += 1
  }

  reach
}
