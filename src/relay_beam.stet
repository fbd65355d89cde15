// A beam search for the relays that a drive takes. relay_chain.stet follows one path, and drops
// each relay where it reaches furthest. This keeps many layouts side by side, and tries the next
// relay in any cell that the robot can get to, so it also finds a spot that only pays off later.
import random { Rng }
import ./budget { Budget }
import ./navigator { Navigator }
import ./roster { RadioId }
import ./site { Robot }
import ./terrain { Landmark, Node }
import ./trip { Stop }

// A drive to find relays for.
pub data Crossing {
  radios: List<RadioId>,  // those that serve before any new drop
  from: Node,
  to: Landmark,
  relays: Int,
  battery: Int,
  ceiling: Int = Int.max_value(),  // a layout that's over the battery is of interest up to this
}

// Where relays are dropped, in order, and the battery for the drops and the driving.
pub data Layout { drops: List<Node> = [], battery: Int = 0 }

pub fn Layout.stops(self) -> List<Stop> { @drops.map(node => Stop { node, task: :drop }) }

pub fn Layout.fits(self, robot: Robot) -> Bool { @battery <= robot.usable_battery() }

// The least battery over `usable` is best, then the fewest relays, and then the least battery.
pub fn Layout.rank(self, usable: Int) -> (Int, Int, Int) {
  (-max(@battery - usable, 0), -@drops.size, -@battery)
}

// One more drop for the layout at position `parent` in the beam. `battery` includes it.
data Offer { parent: Int, node: Node, battery: Int, score: F64 }

fn Offer.layout(self, beam: [Layout]) -> Layout {
  Layout { drops: beam[@parent].drops + [@node], battery: @battery }
}

// The crossing's limits come down as better layouts are found.
type Search { crossing: Crossing, tries_left: Size, work_limit: Int, best: Layout? = none }

const first_width = 4

// Tries one layout for each round of the budget, in ever wider beams, and returns the best that
// gets to the end. Until one fits, nothing here depends on `crossing.battery`. So if the result is
// over the battery, a robot that's given that much is sure to find it again.
pub fn best_layout(
  edit navigator: Navigator,
  edit rng: Rng,
  take crossing: Crossing,
  budget: Budget,
) -> Layout? {
  if not navigator.coverage.has_contact(crossing.radios, crossing.from) { return none }
  var search = Search { crossing, tries_left: budget.rounds, work_limit: budget.work }
  var width = first_width
  loop {
    before = search.tries_left
    search.pass(edit navigator, edit rng, width)

    // A pass that had no relay to try would only go the same way again.
    if search.tries_left == 0 or search.tries_left == before - 1 { return search.best }
    width = min(2 * width, navigator.terrain.spots.size)
  }
}

// Adds one relay after another, for as long as that gets the robot anywhere new or for less. There
// would be too many layouts to keep, so each cell takes the next relay for just one of them.
fn Search.pass(edit self, edit navigator: Navigator, edit rng: Rng, width: Int) {
  Robot { drive_cost, drop_cost, .. } = navigator.site.robot

  // The one to go on from may be the cheapest, or the one that opens up the most cells, or neither.
  // So each pass strikes its own balance.
  cell_worth = F64(drive_cost) * 0.001.pow(rng.float())
  noise = 1000.0.pow(rng.float())

  // These cells take a relay for many layouts, to find what could replace the best one's others.
  var favorites = List<Node>()
  if @best is some(best) and rng.chance(0.5) { favorites = best.drops.filter(_ => rng.chance(0.6)) }

  var beam: List<Layout> = [Layout {}]
  var cheapest = List.filled(navigator.terrain.spots.size, Int.max_value())
  for dropped in 0..=@crossing.relays {
    var offers = Map<Node, Offer>(), favored = List<Layout>(), has_gained = false
    for parent, layout in beam {
      reached = @try_layout(edit navigator, layout)
      worth = cell_worth * (F64(reached.size) + noise * rng.float())
      for (node, cost) in reached {
        used = layout.battery + cost
        if used < cheapest[node] { (cheapest[node], has_gained) = (used, true) }
        offer = Offer { parent, node, battery: used + drop_cost, score: worth - F64(used) }
        if offer.battery + @crossing.to.distances[node] > @crossing.ceiling { continue }
        if favorites.has(node) and not layout.drops.has(node) { favored.push(offer.layout(beam)) }
        if offers.get(node) is some(rival) and rival.score >= offer.score { continue }
        offers[node] = offer
      }
    }

    if not has_gained or dropped == @crossing.relays { return }
    favored.sort_by(layout => (-layout.drops.count(node => favorites.has(node)), layout.battery))
    drawn = draw(edit rng, offers.values(), @crossing.to, drive_cost, width)
    beam = drawn.map(offer => offer.layout(beam)) + favored.first_items(width)
  }
}

// Returns the cells that the robot can get to after a layout's last drop, each with its battery
// from there. If the end is one, the layout may be the best so far.
fn Search.try_layout(edit self, edit navigator: Navigator, layout: Layout) -> List<(Node, Int)> {
  if navigator.work() >= @work_limit { @tries_left = 0 }
  if @tries_left == 0 { return [] }
  @tries_left -= 1
  var radios = copy @crossing.radios
  for node in layout.drops { navigator.coverage.place(edit radios, node) }
  here = layout.drops.last() else @crossing.from
  reached = navigator.costs_from(radios, here, @crossing.to, @crossing.ceiling - layout.battery)
  if reached.first_where(((node, _)) => node == @crossing.to.node) is some((_, cost)) {
    @keep(Layout { drops: layout.drops, battery: layout.battery + cost })
  }

  reached
}

// After this, only a cheaper layout is of interest, or one that fits with no more relays.
fn Search.keep(edit self, take layout: Layout) {
  usable = @crossing.battery
  if @best is some(best) and best.rank(usable) >= layout.rank(usable) { return }
  @crossing.ceiling = max(layout.battery - 1, usable)
  if layout.battery <= usable { @crossing.relays = layout.drops.size }
  @best = layout
}

// Draws `count` offers at random. The more steps one is behind the foremost, the less likely it is.
fn draw(edit rng: Rng, offers: [Offer], end: Landmark, step: Int, count: Int) -> List<Offer> {
  nearest = offers.map(offer => end.distances[offer.node]).min() else return []
  offers
    .map(offer => (F64(end.distances[offer.node] - nearest + step) * rng.float(), offer))
    .sorted_by(((lot, _)) => lot)
    .first_items(count)
    .map(((_, offer)) => offer)
}
