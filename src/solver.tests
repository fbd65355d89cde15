// A slow model of the planner, which tries every route on a small site. It takes the cost of a move
// and the strength of a link from the program, and nothing from its searches.
import ./radio
import ./scoring { Result }
import ./site { Robot, Site }

// Relays and rooms are sets of bits. A relay's bit is its cell's index, so a site has to be small.
data State { cell: Int, relays: u64, rooms: u64 }

// Returns the cells whose radios have a working chain, by passing it on until nothing changes.
fn serving(site: Site, heard: [u64], new_relays: u64) -> u64 {
  var bits = new_relays | (1 << site.index(site.entrance))
  for _ in site.dropped {
    for spot in site.dropped {
      cell = site.index(spot)
      if site.is_passable(spot) and (heard[cell] & bits) != 0 { bits |= 1 << cell }
    }
  }

  bits
}

// Finds the best score there is, by trying every move, drop and inspection from every state. It's
// none if the robot can't get out with the margin.
pub fn best_possible(site: Site) -> Result? {
  robot = site.robot
  spots = site.spots()
  home = site.index(site.entrance)
  heard = spots.map(spot => {
    var bits: u64 = 0
    for cell, other in spots {
      to_spare = radio.strength(site, spot, other) - site.radio.weakest_signal
      bits |= u64(Int(to_spare >= site.radio.margin)) << cell
    }

    bits
  })

  var best: (Int, Int, Int)? = none, done = Set<State>(), queue = Heap<(Int, Int, u64, u64)>()
  queue.push((0, site.index(site.start), 0, 0), (a, b) => a < b)
  while queue.pop((a, b) => a < b) is some((used, cell, relays, rooms)) {
    if used > robot.battery - robot.reserve { break }
    if (heard[cell] & serving(site, heard, relays)) == 0 { continue }
    if not done.add(State { cell, relays, rooms }) { continue }
    dropped = Int(relays.count_ones())
    rank = (Int(rooms.count_ones()), -dropped, -used)
    if cell == home { best = max(best else rank, rank) }

    if dropped < robot.relays {
      queue.push((used + robot.drop_cost, cell, relays | (1 << cell), rooms), (a, b) => a < b)
    }

    if site.rooms.find_where(room => room.spot == spots[cell]) is some(room) {
      queue.push((used + robot.inspect_cost, cell, relays, rooms | (1 << room)), (a, b) => a < b)
    }

    for next, spot in spots {
      cost = site.move_cost(spots[cell], spot) else continue
      queue.push((used + cost, next, relays, rooms), (a, b) => a < b)
    }
  }

  best.map(rank => Result { score: (rank.0, -rank.1, -rank.2), margin_kept: site.radio.margin })
}

// Returns how much of the margin can be kept, and the best score with that. Short of all of it, the
// robot inspects nothing, and only drops relays if it can't get out without them.
pub fn best_from_inside(site: Site) -> Result? {
  if best_possible(site) is some(best) { return best }
  for relays in [0, site.robot.relays] {
    var bare = Site { ..site, robot: Robot { ..site.robot, relays }, rooms: [] }
    if best_possible(bare.with_margin_less(site.radio.margin)) is none { continue }
    loop {
      bare.radio.margin -= 0.1
      if best_possible(bare) is some(best) { return best }
    }
  }

  none
}
