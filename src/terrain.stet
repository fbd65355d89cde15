// The part of a site that the robot can drive to, as a graph. It knows nothing of the radio.
import ./site { Site, Spot }

// A position in `Terrain.spots`.
pub type Node = Int

pub const entrance_node: Node = 0

pub data Exit { to: Node, cost: Int }

// A place with the battery that it takes to drive there from each node.
pub data Landmark { node: Node, distances: List<Int> }

pub data Terrain {
  spots: List<Spot>,
  exits: List<List<Exit>>,
  entrance: Landmark,
  rooms: List<Landmark?>,  // in the site's order, with none for a room that no passage leads to
}

pub fn survey(site: Site) -> Terrain {
  var spots: List<Spot> = [site.entrance], exits = List<List<Exit>>()
  var nodes = Map.of_pairs([(site.entrance, entrance_node)])
  while exits.size < spots.size {
    from = spots[exits.size]
    var found = List<Exit>()
    for (up, down, across) in [
      (0, 0, 1),
      (0, 1, 0),
      (0, 0, -1),
      (0, -1, 0),
      (1, 0, 0),
      (-1, 0, 0),
    ] {
      to = Spot { floor: from.floor + up, row: from.row + down, column: from.column + across }
      cost = site.move_cost(from, to) else continue
      if not nodes.has(to) {
        nodes[to] = spots.size
        spots.push(to)
      }

      found.push(Exit { to: nodes[to], cost })
    }

    exits.push(found)
  }

  rooms = site.rooms.map(room => nodes.get(room.spot).map(node => landmark(exits, node)))
  Terrain { entrance: landmark(exits, entrance_node), spots, exits, rooms }
}

// This is Dijkstra's algorithm. A move costs the same both ways.
fn landmark(exits: [List<Exit>], node: Node) -> Landmark {
  var distances = List.filled(exits.size, Int.max_value()), queue = Heap<(Int, Node)>()
  distances[node] = 0
  queue.push((0, node), (a, b) => a < b)
  while queue.pop((a, b) => a < b) is some((distance, from)) {
    if distance > distances[from] { continue }
    for exit in exits[from] {
      if distance + exit.cost < distances[exit.to] {
        distances[exit.to] = distance + exit.cost
        queue.push((distance + exit.cost, exit.to), (a, b) => a < b)
      }
    }
  }

  Landmark { node, distances }
}

// The room has to be one that a passage leads to.
pub fn Terrain.room(self, room: Size) -> read Landmark {
  @rooms[room] else panic("only rooms that the robot can drive to are searched for")
}

// Returns the least battery that any trip to a room takes, or none if no passage leads to it.
pub fn Terrain.round_trip(self, site: Site, room: Size) -> Int? {
  2 * (try @rooms[room]).distances[entrance_node] + site.robot.inspect_cost
}
