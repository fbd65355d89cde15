// The part of a site that's open to the entrance, as a graph. It knows nothing of the radio.
import ./site { Site, Spot, legal_cost }

// A position in `Terrain.spots`.
pub type Node = Int

pub const entrance_node: Node = 0

pub data Exit { to: Node, cost: Int }

// A place with the battery that it takes to drive there from each node.
pub data Landmark { node: Node, distances: List<Int> }

pub data Terrain {
  spots: List<Spot>,
  exits: List<List<Exit>>,
  entrance: Landmark,
  start: Node?,            // none if no passage leads to the robot
  rooms: List<Landmark?>,  // in the site's order, with none for a room that no passage leads to
}

// No move leads out of the terrain, and each room that's in it has a landmark.
pub spec fn is_survey(site: Site, terrain: Terrain) -> Bool {
  terrain.spots.first() == site.entrance
    and is_closed(site, terrain.spots)
    and has_every_exit(site, terrain)
    and match terrain.start {
      none => not terrain.spots.has(site.start)
      some(node) => terrain.spots.find(site.start) == node
    }
    and terrain.rooms.size == site.rooms.size
    and every room, found in terrain.rooms {
      match found {
        none => not terrain.spots.has(site.rooms[room].spot)
        some(mark) => never_overstates(site, terrain.spots, site.rooms[room].spot, mark.distances)
      }
    }
}

pub spec fn has_every_exit(site: Site, terrain: Terrain) -> Bool {
  terrain.exits.size == terrain.spots.size
    and is_distinct(terrain.spots)
    and every node, known in terrain.exits {
      has_every_move(site, terrain.spots, terrain.spots[node], known)
        and every exit in known { exit.cost >= 0 }
    }
}

spec fn is_distinct(spots: [Spot]) -> Bool {
  every node, spot in spots { spots.find(spot) == node }
}

pub spec fn is_closed(site: Site, spots: [Spot]) -> Bool {
  every from in spots {
    every to: Spot {
      if legal_cost(site, from, to) is not none { spots.has(to) }
    }
  }
}

// The distances start from 0 at the goal, and no move adds more to them than it costs.
pub spec fn never_overstates(site: Site, spots: [Spot], goal: Spot, distances: [Int]) -> Bool {
  distances.size == spots.size
    and (every node, spot in spots {
      if spot == goal { distances[node] == 0 }
    })
    and every a, from in spots {
      every b, to in spots {
        if legal_cost(site, from, to) is some(cost) { distances[b] <= distances[a] + cost }
      }
    }
}

spec fn has_exit(spots: [Spot], exits: [Exit], to: Spot, cost: Int) -> Bool {
  any exit in exits { spots.get(exit.to) == to and exit.cost == cost }
}

spec fn has_every_move(site: Site, spots: [Spot], from: Spot, exits: [Exit]) -> Bool {
  every to: Spot {
    if legal_cost(site, from, to) is some(cost) { has_exit(spots, exits, to, cost) }
  }
}

spec fn is_index(nodes: Map<Spot, Node>, spots: [Spot]) -> Bool {
  (every node, spot in spots { nodes.get(spot) == node })
    and every spot, node in nodes { spots.get(node) == spot }
}

// Each is a number of floors up, rows down and columns across.
const directions = [(0, 0, 1), (0, 1, 0), (0, 0, -1), (0, -1, 0), (1, 0, 0), (-1, 0, 0)]

spec fn is_toward(from: Spot, to: Spot, direction: (Int, Int, Int)) -> Bool {
  to.floor == from.floor + direction.0
    and to.row == from.row + direction.1
    and to.column == from.column + direction.2
}

pub fn survey(site: Site) -> Terrain {
  claim is_survey(site, result)

  var spots: List<Spot> = [site.entrance], exits = List<List<Exit>>()
  var nodes = Map.of_pairs([(site.entrance, entrance_node)])
  while exits.size < spots.size {
    invariant exits.size <= spots.size and spots.first() == site.entrance and is_index(nodes, spots)
    invariant every node, known in exits { has_every_move(site, spots, spots[node], known) }

    from = spots[exits.size]
    var found = List<Exit>()
    for tried, (up, down, across) in directions {
      invariant every to: Spot {
        every k in 0..tried {
          if is_toward(from, to, directions[k]) and legal_cost(site, from, to) is some(cost) {
            has_exit(spots, found, to, cost)
          }
        }
      }

      to = Spot { floor: from.floor + up, row: from.row + down, column: from.column + across }
      cost = site.move_cost(from, to) else continue
      if not nodes.has(to) {
        nodes[to] = spots.size
        spots.push(to)
      }

      found.push(Exit { to: nodes[to], cost })
    }

    prove every to: Spot {
      if legal_cost(site, from, to) is not none {
        any k in 0..6 { is_toward(from, to, directions[k]) }
      }
    }

    exits.push(found)
  }

  rooms = site.rooms.map(room => nodes.get(room.spot).map(node => landmark(exits, node)))
  start = nodes.get(site.start)
  Terrain { entrance: landmark(exits, entrance_node), start, spots, exits, rooms }
}

// Returns the battery from each node to the entrance, for a robot that keeps to the allowed spots.
pub fn distances_out(site: Site, terrain: Terrain, allowed: Set<Spot>) -> List<Int> {
  proved require has_every_exit(site, terrain)
  claim never_overstates_within(site, terrain.spots, allowed, result)

  exits = terrain.exits.map(known => known.filter(exit => allowed.has(terrain.spots[exit.to])))
  landmark(exits, entrance_node).distances
}

pub spec fn never_overstates_within(
  site: Site,
  spots: [Spot],
  allowed: Set<Spot>,
  distances: [Int],
) -> Bool {
  distances.size == spots.size and distances.get(entrance_node) == 0 and every a, from in spots {
    every b, to in spots {
      if allowed.has(to) and legal_cost(site, from, to) is some(cost) {
        distances[b] <= distances[a] + cost
      }
    }
  }
}

// None of these exits would shorten the distance to its far end.
spec fn is_settled(distances: [Int], distance: Int, exits: [Exit]) -> Bool {
  every exit in exits {
    if distances.get(exit.to) is some(there) { there <= distance + exit.cost }
  }
}

// This is Dijkstra's algorithm. A move costs the same both ways.
fn landmark(exits: [List<Exit>], node: Node) -> Landmark {
  proved require every known in exits {
    every exit in known { exit.cost >= 0 }
  }

  claim result.distances.size == exits.size and result.distances.get(node) == 0
  claim every from, distance in result.distances {
    is_settled(result.distances, distance, exits[from])
  }

  var distances = List.filled(exits.size, Int.max_value()), queue = Heap<(Int, Node)>()
  distances[node] = 0
  queue.push((0, node), (a, b) => a < b)
  while queue.pop((a, b) => a < b) is some((distance, from)) {
    invariant every waiting in queue.items() {
      distances.get(waiting.1) is some(known) and 0 <= known <= waiting.0
    }

    invariant every other, known in distances {
      queue.items().has((known, other)) or is_settled(distances, known, exits[other])
    }

    if distance > distances[from] { continue }
    for tried, exit in exits[from] {
      invariant distances.size == exits.size and distances.get(node) == 0
      invariant distances[from] == distance
        and is_settled(distances, distance, exits[from][..tried])

      invariant every other, known in distances {
        other == from
          or queue.items().has((known, other))
          or is_settled(distances, known, exits[other])
      }

      if distance + exit.cost < distances[exit.to] {
        distances[exit.to] = distance + exit.cost
        queue.push((distance + exit.cost, exit.to), (a, b) => a < b)
      }
    }
  }

  Landmark { node, distances }
}

pub fn Terrain.start_node(self) -> Node {
  @start else panic("routes are only searched for if a passage leads out")
}

// The room has to be one that a passage leads to.
pub fn Terrain.room(self, room: Size) -> read Landmark {
  @rooms[room] else panic("only rooms that the robot can drive to are searched for")
}
