// How strong a link between two radios is. This is a multi-wall model: the signal fades with the
// logarithm of the distance, and loses a fixed amount in each wall cell and floor on the way.
import ./radio_model { has_slab_above, heaviest, length, slabs, walls, worst_walls }
import ./site { Decibels, Loss, Site, Spot }

// Returns the signal that each end receives from the other, in dBm.
pub fn strength(site: Site, a: Spot, b: Spot) -> Decibels {
  claim result.units == modeled_strength(site, a, b)

  strength_without_walls(site, a, b) - wall_loss(site, a, b, enough: none)
}

// Whether a link works at all.
pub fn is_linked(site: Site, a: Spot, b: Spot) -> Bool {
  claim result == (modeled_strength(site, a, b) >= site.radio.weakest_signal.units)

  is_at_least(site, a, b, site.radio.weakest_signal)
}

// Whether a route may rely on a link.
pub fn has_margin(site: Site, a: Spot, b: Spot) -> Bool {
  claim result
    == (modeled_strength(site, a, b) >= site.radio.weakest_signal.units + site.radio.margin.units)

  is_at_least(site, a, b, site.radio.weakest_with_margin())
}

// The search mostly asks about links that are far from working, so this gives up as soon as it can.
fn is_at_least(site: Site, a: Spot, b: Spot, signal: Decibels) -> Bool {
  claim result == (modeled_strength(site, a, b) >= signal.units)

  spare = strength_without_walls(site, a, b) - signal
  spare >= 0 and wall_loss(site, a, b, enough: spare) <= spare
}

// In tenths of a dB. The loss for distance is the code's own, and is only tested.
spec fn modeled_strength(site: Site, a: Spot, b: Spot) -> Int {
  site.radio.signal_at_1m.units
    - distance_loss(site, a, b).units
    - slabs(site, a, b)
    - worst_walls(site, a, b)
}

// A count that may stop once it's over `enough` is either whole, or already too much.
spec fn is_counted(count: Decibels, whole: Int, enough: Decibels?) -> Bool {
  count.units == whole or (enough is some(limit) and count > limit and count.units <= whole)
}

fn strength_without_walls(site: Site, a: Spot, b: Spot) -> Decibels {
  site.radio.signal_at_1m - distance_loss(site, a, b) - slab_loss(site, a, b)
}

// Rounds up, so that rounding never makes a link work.
fn distance_loss(site: Site, a: Spot, b: Spot) -> Decibels {
  down = F64(a.row - b.row) * F64(site.cell_size)
  across = F64(a.column - b.column) * F64(site.cell_size)
  up = F64(a.floor - b.floor) * F64(site.floor_height)
  meters = max((down * down + across * across + up * up).sqrt(), 1.0)
  tenths = (F64(site.radio.distance_loss.units) * meters.log10()).ceil()
  Decibels.units(tenths.to_int() else panic("a distance within a building is finite"))
}

// A signal that goes straight up a stairwell meets no slab.
fn slab_loss(site: Site, a: Spot, b: Spot) -> Decibels {
  claim result.units == slabs(site, a, b)

  var loss: Decibels = 0
  for floor in min(a.floor, b.floor)..max(a.floor, b.floor) {
    invariant loss.units
      == site.radio.floor_loss.units
        * range_list(min(a.floor, b.floor), floor).count(below => has_slab_above(site, a, b, below))

    is_stairwell = a.row == b.row
      and a.column == b.column
      and site.is_stairs(Spot { ..a, floor })
      and site.is_stairs(Spot { ..a, floor: floor + 1 })
    if not is_stairwell { loss += site.radio.floor_loss }
  }

  loss
}

// A grid doesn't say on which side a signal passes a corner that it grazes. So this takes the worse
// of the link's two directions. It may stop counting once the loss is over `enough`.
fn wall_loss(site: Site, a: Spot, b: Spot, enough: Decibels?) -> Decibels {
  claim is_counted(result, worst_walls(site, a, b), enough)

  there = line_loss(site, a, b, enough)
  if enough is some(limit) and there > limit { return there }
  max(there, line_loss(site, b, a, enough))
}

// Adds up the cells of Bresenham's line between two spots, as seen from above.
fn line_loss(site: Site, from: Spot, to: Spot, enough: Decibels? = none) -> Decibels {
  claim is_counted(result, walls(site, from, to, length(from, to)), enough)

  down = ((to.row - from.row).abs(), (to.row - from.row).sign() * site.columns)
  across = ((to.column - from.column).abs(), (to.column - from.column).sign())
  (long, long_stride) = if down.0 > across.0 { down } else { across }
  (short, short_stride) = if down.0 > across.0 { across } else { down }
  (low, high) = (min(from.floor, to.floor), max(from.floor, to.floor))

  var cell = from.row * site.columns + from.column, drift = long
  var loss: Decibels = cell_loss(site, low, high, cell)
  spec var bends = 0  // the steps so far that were diagonal
  for step in 0..long {
    invariant (long == 0 or 0 <= drift < 2 * long)
      and 2 * long * bends + drift == long + 2 * short * step
      and bends >= 0
    invariant cell
      == from.row * site.columns + from.column + step * long_stride + bends * short_stride
    invariant loss.units == walls(site, from, to, step)

    spec bends_before = bends
    drift += 2 * short
    if drift >= 2 * long {
      // Without this, a signal would slip between two cells of a wall that's drawn diagonally.
      loss += min(
        cell_loss(site, low, high, cell + long_stride),
        cell_loss(site, low, high, cell + short_stride),
      )
      drift -= 2 * long
      cell += short_stride
      spec bends += 1
    }

    cell += long_stride
    loss += cell_loss(site, low, high, cell)

    // The model finds the same cells by dividing.
    prove (2 * short * step + long) / (2 * long) == bends_before
    prove (2 * short * (step + 1) + long) / (2 * long) == bends
    prove (2 * long * step + long) / (2 * long) == step
    prove (2 * long * (step + 1) + long) / (2 * long) == step + 1
    prove loss.units == walls(site, from, to, step + 1)
    proof radio_model.walls_only_grow(site, from, to, step + 1, long)
    if enough is some(limit) and loss > limit { break }
  }

  loss
}

// A grid doesn't say at what height a signal crosses a cell, so this takes the worst of the floors
// from `low` to `high`. `cell` counts row by row, within a floor.
fn cell_loss(site: Site, low: Int, high: Int, cell: Int) -> Loss {
  claim result.units == heaviest(site, low, high, cell)

  area = site.rows * site.columns
  var worst = site.tiles[low * area + cell].loss
  for below in low..high {
    worst = max(worst, site.tiles[(below + 1) * area + cell].loss)
  }

  worst
}
