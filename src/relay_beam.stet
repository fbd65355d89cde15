// A beam search for the relays that a drive takes. relay_chain.stet follows one path, and drops
// each relay where it reaches furthest. This keeps many layouts side by side, and tries the next
// relay in any cell that the robot can get to, so it also finds a spot that only pays off later.
import random { Rng }
import ./budget { Budget }
import ./navigator { Navigator }
import ./roster { RadioId }
import ./scale { random_scale }
import ./site { Robot }
import ./terrain { Landmark, Node }
import ./trip { Stop }

// A drive to find relays for.
pub data Crossing {
  radios: List<RadioId>,  // those that serve before any new drop
  from: Node,
  to: Landmark,
  relays: Int,
  battery: Int,
  ceiling: Int = Int.max_value(),  // a layout that's over the battery is of interest up to this
}

// Where relays are dropped, in order, and the battery for the drops and the driving.
pub data Layout { drops: List<Node> = [], battery: Int = 0 }

pub fn Layout.stops(self) -> List<Stop> { @drops.map(node => Stop { node, task: :drop }) }

pub fn Layout.fits(self, robot: Robot) -> Bool { @battery <= robot.usable_battery() }

// The least battery over `usable` is best, then the fewest relays, and then the least battery.
pub fn Layout.rank(self, usable: Int) -> (Int, Int, Int) {
  (-max(@battery - usable, 0), -@drops.size, -@battery)
}

// One more drop for the layout at position `parent` in the beam. `battery` includes it.
data Offer { parent: Int, node: Node, battery: Int, score: F64 }

fn Offer.layout(self, beam: [Layout]) -> Layout {
  Layout { drops: beam[@parent].drops + [@node], battery: @battery }
}

// What one pass looks for. The layout to go on from may be the cheapest, or the one that opens up
// the most cells, or neither. So each pass strikes its own balance.
data Taste {
  cell_worth: F64,        // the battery that it's worth to open up one more cell
  noise: F64,             // the most cells that luck adds to a layout's count
  favorites: List<Node>,  // some of the best layout's drops, to find what could replace its others
}

// A cell is worth from this share of a move, where little but the battery counts, to a whole move.
const least_cell_worth = 0.001

// The noise is from one cell, which only breaks ties, to this many, which drowns out the count.
const most_noise = 1000.0

fn random_taste(edit rng: Rng, drive_cost: Int, best: Layout?) -> Taste {
  cell_worth = F64(drive_cost) * random_scale(edit rng, least_cell_worth)
  noise = random_scale(edit rng, most_noise)
  var favorites = List<Node>()
  if best is some(layout) and rng.chance(0.5) {
    favorites = layout.drops.filter(_ => rng.chance(0.6))
  }

  Taste { cell_worth, noise, favorites }
}

// Returns what a layout that opens up so many cells is worth, in battery.
fn Taste.worth(self, edit rng: Rng, cells: Int) -> F64 {
  @cell_worth * (F64(cells) + @noise * rng.float())
}

// There would be too many layouts to keep, so each cell takes the next relay for just the one with
// the best score. A favorite cell takes it for the others too.
data Offers { by_cell: Map<Node, Offer> = Map(), favored: List<Layout> = [] }

fn Offers.add(edit self, offer: Offer, beam: [Layout], taste: Taste) {
  if taste.favorites.has(offer.node) and not beam[offer.parent].drops.has(offer.node) {
    @favored.push(offer.layout(beam))
  }

  if @by_cell.get(offer.node) is some(rival) and rival.score >= offer.score { return }
  @by_cell[offer.node] = offer
}

// Returns at most `count` favored layouts: those with the most favorites, and then the cheapest.
fn Offers.most_favored(take self, taste: Taste, count: Int) -> List<Layout> {
  var layouts = take @favored
  layouts.sort_by(
    layout => (-layout.drops.count(node => taste.favorites.has(node)), layout.battery)
  )
  layouts.truncate(count)
  layouts
}

// The crossing's limits come down as better layouts are found.
type Search { crossing: Crossing, tries_left: Size, work_limit: Int, best: Layout? = none }

const first_width = 4

// Tries one layout for each round of the budget, in ever wider beams, and returns the best that
// gets to the end. Until one fits, nothing here depends on `crossing.battery`. So if the result is
// over the battery, a robot that's given that much is sure to find it again.
pub fn best_layout(
  edit navigator: Navigator,
  edit rng: Rng,
  take crossing: Crossing,
  budget: Budget,
) -> Layout? {
  if not navigator.coverage.has_contact(crossing.radios, crossing.from) { return none }
  var search = Search { crossing, tries_left: budget.rounds, work_limit: budget.work }
  var width = first_width
  loop {
    // A pass that had no relay to try would only go the same way again.
    has_tried_relays = search.pass(edit navigator, edit rng, width)
    if search.tries_left == 0 or not has_tried_relays { return search.best }
    width = min(2 * width, navigator.terrain.spots.size)
  }
}

// Adds one relay after another, for as long as that gets the robot anywhere new or for less.
// Returns whether it had any relay to try.
fn Search.pass(edit self, edit navigator: Navigator, edit rng: Rng, width: Int) -> Bool {
  Robot { drive_cost, drop_cost, .. } = navigator.site.robot
  taste = random_taste(edit rng, drive_cost, @best)
  var beam: List<Layout> = [Layout {}], dropped = 0
  var cheapest = List.filled(navigator.terrain.spots.size, Int.max_value())
  loop {
    var offers = Offers {}, has_gained = false
    for parent, layout in beam {
      reached = @try_layout(edit navigator, layout)
      if lower_costs(edit cheapest, layout, reached) { has_gained = true }
      worth = taste.worth(edit rng, reached.size)
      for (node, cost) in reached {
        used = layout.battery + cost
        offer = Offer { parent, node, battery: used + drop_cost, score: worth - F64(used) }
        if @crossing.may_finish_after(offer) { offers.add(offer, beam, taste) }
      }
    }

    if not has_gained or dropped == @crossing.relays or offers.by_cell.is_empty() { break }
    drawn = draw(edit rng, offers.by_cell.values(), @crossing.to, drive_cost, width)
    beam = drawn.map(offer => offer.layout(beam)) + offers.most_favored(taste, width)
    dropped += 1
  }

  dropped > 0
}

// `cheapest` has the least battery with which any layout gets to each cell. Returns whether this
// one lowers any of those.
fn lower_costs(edit cheapest: [Int], layout: Layout, reached: [(Node, Int)]) -> Bool {
  var has_lowered = false
  for (node, cost) in reached {
    used = layout.battery + cost
    if used < cheapest[node] { (cheapest[node], has_lowered) = (used, true) }
  }

  has_lowered
}

// Whether the cheapest drive of all, from the offer's cell to the end, is within the ceiling.
fn Crossing.may_finish_after(self, offer: Offer) -> Bool {
  offer.battery + @to.distances[offer.node] <= @ceiling
}

// Returns the cells that the robot can get to after a layout's last drop, each with its battery
// from there. If the end is one, the layout may be the best so far.
fn Search.try_layout(edit self, edit navigator: Navigator, layout: Layout) -> List<(Node, Int)> {
  if navigator.work() >= @work_limit { @tries_left = 0 }
  if @tries_left == 0 { return [] }
  @tries_left -= 1
  var radios = copy @crossing.radios
  for node in layout.drops { navigator.coverage.place(edit radios, node) }
  here = layout.drops.last() else @crossing.from
  reached = navigator.costs_from(radios, here, @crossing.to, @crossing.ceiling - layout.battery)
  if reached.first_where(((node, _)) => node == @crossing.to.node) is some((_, cost)) {
    @keep(Layout { drops: layout.drops, battery: layout.battery + cost })
  }

  reached
}

// After this, only a cheaper layout is of interest, or one that fits with no more relays.
fn Search.keep(edit self, take layout: Layout) {
  usable = @crossing.battery
  if @best is some(best) and best.rank(usable) >= layout.rank(usable) { return }
  @crossing.ceiling = max(layout.battery - 1, usable)
  if layout.battery <= usable { @crossing.relays = layout.drops.size }
  @best = layout
}

// Draws `count` offers at random. The more steps one is behind the foremost, the less likely it is.
fn draw(edit rng: Rng, offers: [Offer], end: Landmark, step: Int, count: Int) -> List<Offer> {
  nearest = offers.map(offer => end.distances[offer.node]).min() else return []
  offers
    .map(offer => (F64(end.distances[offer.node] - nearest + step) * rng.float(), offer))
    .sorted_by(((lot, _)) => lot)
    .first_items(count)
    .map(((_, offer)) => offer)
}
