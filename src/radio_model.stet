// README.md's rules for slabs and walls, as the claims in radio.stet use them. Losses are in tenths
// of a dB.
import ./site { Site, Spot, ground }

// There's a slab above each floor but the link's highest, except straight up a stairwell.
pub spec fn slabs(site: Site, a: Spot, b: Spot) -> Int {
  site.radio.floor_loss.units * range_list(min(a.floor, b.floor), max(a.floor, b.floor))
    .count(floor => has_slab_above(site, a, b, floor))
}

pub spec fn has_slab_above(site: Site, a: Spot, b: Spot, floor: Int) -> Bool {
  a.row != b.row
    or a.column != b.column
    or ground(site, floor, a.row, a.column) is not some(:stairs)
    or ground(site, floor + 1, a.row, a.column) is not some(:stairs)
}

// The walls in the worse of the link's two directions.
pub spec fn worst_walls(site: Site, a: Spot, b: Spot) -> Int {
  max(walls(site, a, b, length(a, b)), walls(site, b, a, length(b, a)))
}

// A line takes one step for each row or each column that it crosses, whichever are more.
pub spec fn length(from: Spot, to: Spot) -> Int {
  max((to.row - from.row).abs(), (to.column - from.column).abs())
}

// The loss in a line's first `steps` steps. A diagonal one also pays for the lighter of the two
// cells that it squeezes between.
pub spec fn walls(site: Site, from: Spot, to: Spot, steps: Int) -> Int {
  decreases steps
  claim result >= 0

  if steps <= 0 { return loss_in(site, from, to, from.row, from.column) }
  row = along(from.row, to.row, steps, length(from, to))
  column = along(from.column, to.column, steps, length(from, to))
  last_row = along(from.row, to.row, steps - 1, length(from, to))
  last_column = along(from.column, to.column, steps - 1, length(from, to))
  squeeze = if row != last_row and column != last_column {
    min(loss_in(site, from, to, row, last_column), loss_in(site, from, to, last_row, column))
  } else {
    0
  }

  walls(site, from, to, steps - 1) + squeeze + loss_in(site, from, to, row, column)
}

// The whole number nearest to `step / steps` of the way. A half goes toward `to`.
spec fn along(from: Int, to: Int, step: Int, steps: Int) -> Int {
  if steps <= 0 { return from }
  gone = (2 * (to - from).abs() * step + steps) / (2 * steps)
  if to >= from { from + gone } else { from - gone }
}

// A cell counts as the heaviest that's in its place on any floor that the link spans.
spec fn loss_in(site: Site, from: Spot, to: Spot, row: Int, column: Int) -> Int {
  heaviest(site, min(from.floor, to.floor), max(from.floor, to.floor), row * site.columns + column)
}

pub spec fn heaviest(site: Site, low: Int, high: Int, cell: Int) -> Int {
  decreases high - low
  claim result >= 0
  claim every floor in low..high + 1 { result >= loss_on(site, floor, cell) }

  if high <= low { return loss_on(site, low, cell) }
  max(loss_on(site, high, cell), heaviest(site, low, high - 1, cell))
}

spec fn loss_on(site: Site, floor: Int, cell: Int) -> Int {
  if site.tiles.get(floor * (site.rows * site.columns) + cell) is some(tile) {
    tile.loss.units
  } else {
    0
  }
}

pub proof fn walls_only_grow(site: Site, from: Spot, to: Spot, fewer: Int, more: Int) {
  require fewer <= more
  decreases more - fewer
  claim walls(site, from, to, fewer) <= walls(site, from, to, more)

  if fewer < more { walls_only_grow(site, from, to, fewer, more - 1) }
}
