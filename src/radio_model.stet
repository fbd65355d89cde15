// README.md's rules for slabs and walls, as the claims in radio.stet use them. Losses are in tenths
// of a dB.
import ./site { Site, Spot, ground }

// There's a slab above each floor but the link's highest, except straight up a stairwell.
pub spec fn slabs(site: Site, a: Spot, b: Spot) -> Int {
  site.radio.floor_loss.units * range_list(min(a.floor, b.floor), max(a.floor, b.floor))
    .count(floor => has_slab_above(site, a, b, floor))
}

pub spec fn has_slab_above(site: Site, a: Spot, b: Spot, floor: Int) -> Bool {
  a.row != b.row
    or a.column != b.column
    or ground(site, floor, a.row, a.column) is not some(:stairs)
    or ground(site, floor + 1, a.row, a.column) is not some(:stairs)
}

// The walls of the worst of the floors from the link's lowest up to `top`, in the worse direction.
pub spec fn worst_walls(site: Site, a: Spot, b: Spot, top: Int) -> Int {
  decreases top - min(a.floor, b.floor) + 1
  claim result >= 0
  claim every floor in min(a.floor, b.floor)..top + 1 {
    result >= max(walls(site, floor, a, b, length(a, b)), walls(site, floor, b, a, length(a, b)))
  }

  if top < min(a.floor, b.floor) { return 0 }
  here = max(walls(site, top, a, b, length(a, b)), walls(site, top, b, a, length(a, b)))
  max(here, worst_walls(site, a, b, top - 1))
}

// A line takes one step for each row or each column that it crosses, whichever are more.
pub spec fn length(from: Spot, to: Spot) -> Int {
  max((to.row - from.row).abs(), (to.column - from.column).abs())
}

// The loss in a line's first `steps` steps. A diagonal one also pays for the lighter of the two
// cells that it squeezes between.
pub spec fn walls(site: Site, floor: Int, from: Spot, to: Spot, steps: Int) -> Int {
  decreases steps
  claim result >= 0

  if steps <= 0 { return loss_in(site, floor, from.row, from.column) }
  row = along(from.row, to.row, steps, length(from, to))
  column = along(from.column, to.column, steps, length(from, to))
  last_row = along(from.row, to.row, steps - 1, length(from, to))
  last_column = along(from.column, to.column, steps - 1, length(from, to))
  squeeze = if row != last_row and column != last_column {
    min(loss_in(site, floor, row, last_column), loss_in(site, floor, last_row, column))
  } else {
    0
  }

  walls(site, floor, from, to, steps - 1) + squeeze + loss_in(site, floor, row, column)
}

// The whole number nearest to `step / steps` of the way. A half goes toward `to`.
spec fn along(from: Int, to: Int, step: Int, steps: Int) -> Int {
  if steps <= 0 { return from }
  gone = (2 * (to - from).abs() * step + steps) / (2 * steps)
  if to >= from { from + gone } else { from - gone }
}

spec fn loss_in(site: Site, floor: Int, row: Int, column: Int) -> Int {
  claim result >= 0

  if site.tiles.get((floor * site.rows + row) * site.columns + column) is some(tile) {
    tile.loss.units
  } else {
    0
  }
}

pub proof fn walls_only_grow(site: Site, floor: Int, from: Spot, to: Spot, fewer: Int, more: Int) {
  require fewer <= more
  decreases more - fewer
  claim walls(site, floor, from, to, fewer) <= walls(site, floor, from, to, more)

  if fewer < more { walls_only_grow(site, floor, from, to, fewer, more - 1) }
}

pub proof fn walls_ignore_the_ends_floors(
  site: Site,
  floor: Int,
  from: Spot,
  to: Spot,
  steps: Int,
) {
  require Int.min_value() <= floor <= Int.max_value()
  decreases steps
  claim walls(site, floor, Spot { ..from, floor }, Spot { ..to, floor }, steps)
    == walls(site, floor, from, to, steps)

  if steps > 0 {
    walls_ignore_the_ends_floors(site, floor, from, to, steps - 1)
  }
}
