import random
import ./helpers { random_site, site_of }
import ./radio
import ./terrain { entrance_node, survey }

// Relaxes every move until nothing changes, without a heap, a guide or a memory of links.
fn plain_cost(site: Site, terrain: Terrain, radios: [Node], from: Node, to: Node) -> Int? {
  covered = terrain.spots.map(
    spot => radios.any(placed => radio.is_linked(site, terrain.spots[placed], spot))
  )
  var costs = Map<Node, Int>(), has_changed = true
  if covered[from] { costs[from] = 0 }
  while replace(edit has_changed, false) {
    for node, exits in terrain.exits {
      cost = costs.get(node) else continue
      for exit in exits {
        if covered[exit.to] and cost + exit.cost < (costs.get(exit.to) else Int.max_value()) {
          costs[exit.to] = cost + exit.cost
          has_changed = true
        }
      }
    }
  }

  costs.get(to)
}

test "costs and paths match a plain search" (seed: u32) {
  var rng = random.new(seed)
  site = random_site(edit rng, 5, 6)
  terrain = survey(site)
  nodes = terrain.spots.size
  var navigator = Navigator(site, terrain)
  for _ in 0..4 {
    radios = [entrance_node, rng.below(nodes), rng.below(nodes)]
    (from, to) = (rng.below(nodes), rng.below(nodes))
    expected = plain_cost(site, terrain, radios, from, to)
    expect navigator.cost(radios, from, to, 1000) == expected

    cost = expected else continue
    expect navigator.cost(radios, from, to, cost) == cost
    expect navigator.cost(radios, from, to, cost - 1) is none
    path = navigator.path(radios, from, to, :avoid) else panic("there's a way")
    expect path.first() == from and path.last() == to
    var total = 0
    for index in 1..path.size {
      total += site.move_cost(terrain.spots[path[index - 1]], terrain.spots[path[index]])
        else panic("the path jumps")
    }

    expect total == cost
  }
}

test "the costs to all nodes match a plain search, within the limit" (seed: u32) {
  var rng = random.new(seed)
  site = random_site(edit rng, 4, 5)
  terrain = survey(site)
  nodes = terrain.spots.size
  (from, limit) = (rng.below(nodes), rng.below(20))
  radios = [entrance_node, from]
  var navigator = Navigator(site, terrain), expected = List<(Node, Int)>()
  for node in 0..nodes {
    cost = plain_cost(site, terrain, radios, from, node) else continue
    if cost + terrain.entrance.distances[node] <= limit { expected.push((node, cost)) }
  }

  expect navigator.costs_from(radios, from, terrain.entrance, limit).sorted() == expected
}

test "a path may cross dead cells, if it's told to" {
  site = site_of("relays 0, battery 0, weakest_signal -50", ["@....A"])
  terrain = survey(site)
  var navigator = Navigator(site, terrain)
  expect navigator.path([entrance_node], entrance_node, 5, :avoid) is none
  expect navigator.path([entrance_node], entrance_node, 5, :weigh(3)) == [0, 1, 2, 3, 4, 5]
}
