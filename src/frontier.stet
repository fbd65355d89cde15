// What a search for the cheapest way keeps track of: the best way so far to each node, and the
// nodes to go on from. One frontier serves for many searches, one after another.
import ./terrain { Node }

// A visit only counts if it's from the current search, so the list never needs clearing.
data Visit { generation: Int = 0, cost: Int = 0, came_from: Node = 0 }

// `total` is the cost so far, and an estimate of the rest that's never too high.
pub data Candidate { total: Int, cost: Int, node: Node }

// Of two equally promising nodes, the one that's further along goes first. Otherwise, A* would fill
// every open room that it crosses.
fn goes_before(a: Candidate, b: Candidate) -> Bool {
  a.total < b.total or (a.total == b.total and a.cost > b.cost)
}

pub type Frontier {
  visits: List<Visit>,
  generation: Int = 0,  // the number of the current search
  queue: Heap<Candidate> = Heap(),
  pub readonly nodes_taken: Int = 0,  // in all of its searches
}

pub fn Frontier.new(nodes: Size) -> Frontier { Frontier { visits: List.filled(nodes, Visit {}) } }

pub fn Frontier.begin(edit self, start: Node) {
  @generation += 1
  @queue.clear()
  @add(Candidate { total: 0, cost: 0, node: start }, came_from: start)
}

// Takes the most promising node. It skips any that has since been reached for less.
pub inline fn Frontier.take_next(edit self) -> Candidate? {
  while @queue.pop(goes_before) is some(here) {
    @nodes_taken += 1
    if here.cost <= @visits[here.node].cost { return here }
  }

  none
}

// Whether this is less than any way to the node that's been found so far.
pub fn Frontier.is_cheapest(self, node: Node, cost: Int) -> Bool {
  visit = @visits[node]
  visit.generation != @generation or cost < visit.cost
}

pub inline fn Frontier.add(edit self, candidate: Candidate, came_from: Node) {
  @visits[candidate.node] = Visit { generation: @generation, cost: candidate.cost, came_from }
  @queue.push(candidate, goes_before)
}

// Returns the nodes from one that's been reached back to the start, with both of those.
pub fn Frontier.way_back(self, end: Node) -> List<Node> {
  var nodes: List<Node> = [end], node = end
  while @visits[node].came_from != node {
    node = @visits[node].came_from
    nodes.push(node)
  }

  nodes
}
