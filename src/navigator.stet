// Finds the cheapest way between two nodes, given the radios that are in place.
import ./coverage { Coverage }
import ./frontier { Candidate, Frontier }
import ./roster { RadioId }
import ./site { Site }
import ./terrain { Landmark, Node, Terrain }

// What a path does about cells without contact: it avoids them, or counts each several times over.
pub type DeadCells = avoid | weigh(Int)

pub type Navigator {
  pub readonly site: read Site,
  pub readonly terrain: read Terrain,
  pub coverage: Coverage,
  frontier: Frontier,
}

pub fn Navigator.new(site: Site, terrain: Terrain) -> Navigator {
  Navigator {
    site,
    terrain,
    coverage: Coverage(site, terrain),
    frontier: Frontier(terrain.spots.size),
  }
}

// The nodes visited and the links worked out. Unlike a time, this is the same in every run.
pub fn Navigator.work(self) -> Int { @frontier.nodes_taken + @coverage.links_worked_out }

// Returns the battery for the cheapest way that keeps contact, or none if that's over `limit`.
pub fn Navigator.cost(edit self, radios: [RadioId], from: Node, to: Node, limit: Int) -> Int? {
  if not @coverage.has_contact(radios, from) or not @coverage.has_contact(radios, to) {
    return none
  }

  (try @search(radios, from, to, limit, :avoid)).cost
}

// Returns the nodes of the cheapest way, with both of its ends.
pub fn Navigator.path(
  edit self,
  radios: [RadioId],
  from: Node,
  to: Node,
  dead_cells: DeadCells,
) -> List<Node>? {
  Found { start, end, .. } = try @search(radios, from, to, Int.max_value(), dead_cells)
  var nodes = @frontier.way_back(end)
  if start == from { nodes.reverse() }
  nodes
}

// Returns each node that the robot can drive to in contact, with the battery for that. It leaves
// out those by which any way to `target` would take more than `limit`. `from` has to have contact.
pub fn Navigator.costs_from(
  edit self,
  radios: [RadioId],
  from: Node,
  target: Landmark,
  limit: Int,
) -> List<(Node, Int)> {
  terrain = @terrain
  var reached = List<(Node, Int)>()
  if target.distances[from] > limit { return reached }
  @coverage.begin_search(radios)
  @frontier.begin(from)
  while @frontier.take_next() is some(here) {
    reached.push((here.node, here.cost))
    for exit in terrain.exits[here.node] {
      cost = here.cost + exit.cost
      if @frontier.is_cheapest(exit.to, cost)
          and cost + target.distances[exit.to] <= limit
          and @coverage.has_contact_in_search(radios, exit.to) {
        @frontier.add(Candidate { total: cost, cost, node: exit.to }, came_from: here.node)
      }
    }
  }

  reached
}

data Found { start: Node, end: Node, cost: Int }

// This is A*. A way costs the same in both directions, so it's searched toward the landmark, whose
// distances are a much better guide in that direction.
fn Navigator.search(
  edit self,
  radios: [RadioId],
  a: Node,
  b: Node,
  limit: Int,
  dead_cells: DeadCells,
) -> Found? {
  terrain = @terrain
  guide = best_landmark(terrain, a, b).distances
  (start, end) = if guide[a] >= guide[b] { (a, b) } else { (b, a) }
  if guide[start] - guide[end] > limit { return none }

  @coverage.begin_search(radios)
  @frontier.begin(start)
  while @frontier.take_next() is some(here) {
    if here.node == end { return Found { start, end, cost: here.cost } }
    for exit in terrain.exits[here.node] {
      var cost = here.cost + exit.cost
      if not @frontier.is_cheapest(exit.to, cost) { continue }
      if not @coverage.has_contact_in_search(radios, exit.to) {
        :weigh(times) = dead_cells else continue
        cost = here.cost + times * exit.cost
        if not @frontier.is_cheapest(exit.to, cost) { continue }
      }

      total = cost + max((guide[exit.to] - guide[end]).abs(), @cost_without_walls(exit.to, end))
      if total <= limit {
        @frontier.add(Candidate { total, cost, node: exit.to }, came_from: here.node)
      }
    }
  }

  none
}

fn Navigator.cost_without_walls(self, a: Node, b: Node) -> Int {
  from = @terrain.spots[a]
  to = @terrain.spots[b]
  cells = (from.row - to.row).abs() + (from.column - to.column).abs()
  cells * @site.robot.drive_cost + (from.floor - to.floor).abs() * @site.robot.stairs_cost
}

// The way between two nodes costs at least the difference of their distances to any landmark. This
// picks the landmark with the largest difference, and of those the nearest.
fn best_landmark(terrain: Terrain, a: Node, b: Node) -> read Landmark {
  var best_room: Size? = none, best = merit(terrain.entrance, a, b)
  for room, found in terrain.rooms {
    if found is some(landmark) and merit(landmark, a, b) > best {
      best = merit(landmark, a, b)
      best_room = room
    }
  }

  if best_room is some(room) { terrain.room(room) } else { terrain.entrance }
}

fn merit(landmark: Landmark, a: Node, b: Node) -> (Int, Int) {
  ((landmark.distances[a] - landmark.distances[b]).abs(), -landmark.distances[a])
}
