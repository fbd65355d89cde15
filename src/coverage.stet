// Says whether a node has contact through the radios that are in place, and remembers each link
// that it works out. A list of `radios` only has those with a working chain. It comes from
// `starting_radios`, and grows by `place`.
import ./roster { RadioId, Roster }
import ./site { Site }
import ./terrain { Node, Terrain, entrance_node }

// How many links are remembered before it starts afresh. Each takes a byte.
const link_memory = 32_000_000

type Memory = unknown | linked | dead

pub type Coverage {
  roster: Roster,
  links: List<List<Memory>>,  // for each radio that's been used, its link to each node
  links_kept: Int = 0,
  pub readonly links_worked_out: Int = 0,
  last_heard: List<RadioId?>,  // for each node, a radio that it's known to link to
  generation: Int = 0,         // the number of the current search
  placed_in: List<Int>,        // for each radio, the last search in which it was in place
}

pub fn Coverage.new(site: Site, terrain: Terrain) -> Coverage {
  roster = Roster(site, terrain)
  Coverage {
    links: List.filled(roster.size(), []),
    last_heard: List.filled(terrain.spots.size, none),
    placed_in: List.filled(roster.size(), 0),
    roster,
  }
}

// Returns the operator's radio, and the relays already down that have a chain to it. The list has
// room for `drops` more.
pub fn Coverage.starting_radios(edit self, drops: Int = 0) -> List<RadioId> {
  var radios = List<RadioId>()
  radios.reserve(drops + 1)
  @place(edit radios, entrance_node)
  radios
}

// Adds a radio that has a working chain, and with it each group that it joins up.
pub fn Coverage.place(edit self, edit radios: List<RadioId>, node: Node) {
  radios.push(node)
  radios.append(@groups_joined(radios, node))
}

// Returns the groups that a radio at this node would add to `radios`.
pub fn Coverage.groups_joined(edit self, radios: [RadioId], node: Node) -> List<RadioId> {
  var joined = List<RadioId>()
  for group in @roster.first_group()..@roster.size() {
    if @has_contact([group], node) and not radios.has(group) { joined.push(group) }
  }

  joined
}

pub inline fn Coverage.has_contact(edit self, radios: [RadioId], node: Node) -> Bool {
  for placed in reverse radios {
    if @links[placed].is_empty() { @make_room_for(placed) }
    if @links[placed][node] is :unknown {
      @links_worked_out += 1
      @links[placed][node] = if @roster.reaches(placed, node) { :linked } else { :dead }
    }

    if @links[placed][node] is :linked {
      @last_heard[node] = placed
      return true
    }
  }

  false
}

// Whether a new relay would give a node contact, by itself or through the groups that it joins up.
// Its own link isn't remembered, since its spot is only being considered.
pub inline fn Coverage.would_serve(edit self, relay: Node, joined: [RadioId], node: Node) -> Bool {
  @roster.is_linked(relay, node) or @has_contact(joined, node)
}

// A path search asks about many nodes with the same radios, and names those here first.
pub fn Coverage.begin_search(edit self, radios: [RadioId]) {
  @generation += 1
  for placed in radios { @placed_in[placed] = @generation }
}

// The radio that served a node last time is usually still there, which saves asking all the others.
pub fn Coverage.has_contact_in_search(edit self, radios: [RadioId], node: Node) -> Bool {
  (@last_heard[node] is some(placed) and @placed_in[placed] == @generation)
    or @has_contact(radios, node)
}

fn Coverage.make_room_for(edit self, placed: RadioId) {
  if @links_kept > link_memory {
    for edit known in @links { known = [] }
    @links_kept = 0
  }

  nodes = @last_heard.size
  @links[placed] = List.filled(nodes, Memory.unknown)
  @links_kept += nodes
}
