// Finds the cheapest way between two nodes, given the radios that are in place.
import ./coverage { Coverage }
import ./roster { RadioId }
import ./site { Site }
import ./terrain { Landmark, Node, Terrain }

// What a path does about cells without contact: it avoids them, or counts each several times over.
pub type DeadCells = avoid | weigh(Int)

// A visit only counts if it's from the current search, so the list never needs clearing.
data Visit { search: Int = 0, cost: Int = 0, came_from: Node = 0 }

data Candidate { total: Int, cost: Int, node: Node }

// Of two equally promising nodes, the one that's further along goes first. Otherwise, A* would fill
// every open room that it crosses.
fn goes_before(a: Candidate, b: Candidate) -> Bool {
  a.total < b.total or (a.total == b.total and a.cost > b.cost)
}

pub type Navigator {
  pub readonly site: read Site,
  pub readonly terrain: read Terrain,
  pub coverage: Coverage,
  visits: List<Visit>,
  generation: Int = 0,
  queue: Heap<Candidate> = Heap(),
  nodes_taken: Int = 0,
}

pub fn Navigator.new(site: Site, terrain: Terrain) -> Navigator {
  visits = List.filled(terrain.spots.size, Visit {})
  Navigator { site, terrain, coverage: Coverage(site, terrain), visits }
}

// The nodes visited and the links worked out. Unlike a time, this is the same in every run.
pub fn Navigator.work(self) -> Int { @nodes_taken + @coverage.links_worked_out }

// Returns the battery for the cheapest way that keeps contact, or none if that's over `limit`.
pub fn Navigator.cost(edit self, radios: [RadioId], from: Node, to: Node, limit: Int) -> Int? {
  if not @coverage.has_contact(radios, from) or not @coverage.has_contact(radios, to) {
    return none
  }

  (try @search(radios, from, to, limit, :avoid)).cost
}

// Returns the nodes of the cheapest way, with both of its ends.
pub fn Navigator.path(
  edit self,
  radios: [RadioId],
  from: Node,
  to: Node,
  dead_cells: DeadCells,
) -> List<Node>? {
  Found { start, end, .. } = try @search(radios, from, to, Int.max_value(), dead_cells)
  var nodes: List<Node> = [end], node = end
  while node != start {
    node = @visits[node].came_from
    nodes.push(node)
  }

  if start == from { nodes.reverse() }
  nodes
}

// Returns each node that the robot can drive to in contact, with the battery for that. It leaves
// out those by which any way to `target` would take more than `limit`. `from` has to have contact.
pub fn Navigator.costs_from(
  edit self,
  radios: [RadioId],
  from: Node,
  target: Landmark,
  limit: Int,
) -> List<(Node, Int)> {
  terrain = @terrain
  var reached = List<(Node, Int)>()
  if target.distances[from] > limit { return reached }
  @begin_search(radios, from)
  while @queue.pop(goes_before) is some(here) {
    @nodes_taken += 1
    if here.cost > @visits[here.node].cost { continue }
    reached.push((here.node, here.cost))
    for exit in terrain.exits[here.node] {
      visit = @visits[exit.to]
      cost = here.cost + exit.cost
      if visit.search == @generation and visit.cost <= cost { continue }
      if cost + target.distances[exit.to] > limit { continue }
      if not @coverage.has_contact_in_search(radios, exit.to) { continue }
      @visits[exit.to] = Visit { search: @generation, cost, came_from: here.node }
      @queue.push(Candidate { total: cost, cost, node: exit.to }, goes_before)
    }
  }

  reached
}

fn Navigator.begin_search(edit self, radios: [RadioId], start: Node) {
  @generation += 1
  @coverage.begin_search(radios)
  @visits[start] = Visit { search: @generation, cost: 0, came_from: start }
  @queue.clear()
  @queue.push(Candidate { total: 0, cost: 0, node: start }, goes_before)
}

data Found { start: Node, end: Node, cost: Int }

// This is A*. A way costs the same in both directions, so it's searched toward the landmark, whose
// distances are a much better guide in that direction.
fn Navigator.search(
  edit self,
  radios: [RadioId],
  a: Node,
  b: Node,
  limit: Int,
  dead_cells: DeadCells,
) -> Found? {
  terrain = @terrain
  guide = best_landmark(terrain, a, b).distances
  (start, end) = if guide[a] >= guide[b] { (a, b) } else { (b, a) }
  if guide[start] - guide[end] > limit { return none }

  @begin_search(radios, start)
  while @queue.pop(goes_before) is some(here) {
    @nodes_taken += 1
    if here.node == end { return Found { start, end, cost: here.cost } }
    if here.cost > @visits[here.node].cost { continue }
    for exit in terrain.exits[here.node] {
      visit = @visits[exit.to]
      best = if visit.search == @generation { visit.cost } else { Int.max_value() }
      var cost = here.cost + exit.cost
      if best <= cost { continue }
      if not @coverage.has_contact_in_search(radios, exit.to) {
        :weigh(times) = dead_cells else continue
        cost = here.cost + times * exit.cost
      }

      total = cost + max((guide[exit.to] - guide[end]).abs(), @cost_without_walls(exit.to, end))
      if best <= cost or total > limit { continue }
      @visits[exit.to] = Visit { search: @generation, cost, came_from: here.node }
      @queue.push(Candidate { total, cost, node: exit.to }, goes_before)
    }
  }

  none
}

fn Navigator.cost_without_walls(self, a: Node, b: Node) -> Int {
  from = @terrain.spots[a]
  to = @terrain.spots[b]
  cells = (from.row - to.row).abs() + (from.column - to.column).abs()
  cells * @site.robot.drive_cost + (from.floor - to.floor).abs() * @site.robot.stairs_cost
}

// The way between two nodes costs at least the difference of their distances to any landmark. This
// picks the landmark with the largest difference, and of those the nearest.
fn best_landmark(terrain: Terrain, a: Node, b: Node) -> read Landmark {
  var best_room: Size? = none, best = merit(terrain.entrance, a, b)
  for room, found in terrain.rooms {
    if found is some(landmark) and merit(landmark, a, b) > best {
      best = merit(landmark, a, b)
      best_room = room
    }
  }

  if best_room is some(room) { terrain.room(room) } else { terrain.entrance }
}

fn merit(landmark: Landmark, a: Node, b: Node) -> (Int, Int) {
  ((landmark.distances[a] - landmark.distances[b]).abs(), -landmark.distances[a])
}
