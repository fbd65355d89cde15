import random
import ./helpers { at, random_site, site_of }

const robot = "relays 0, battery 0"

// The signal between the entrance and room A.
fn signal(settings: Str, floors: [Str]) -> Decibels {
  site = site_of("{robot}, {settings}", floors)
  strength(site, site.entrance, site.rooms[0].spot)
}

test "the signal fades with distance, and is no stronger within a meter" {
  expect signal("", ["@A"]) == -40
  expect signal("", ["@.A"]) == -46.1
  expect signal("", ["@.........A"]) == -60
  expect signal("cell_size 0.1", ["@A"]) == -40
  expect signal("cell_size 20, distance_loss 30, signal_at_1m 5", ["@.... ..... ..... ....A"])
    == -55
}

test "each wall cell and blocked passage on the line takes its loss" {
  expect signal("distance_loss 0", ["@.##.=_A"]) == -106
  expect signal("distance_loss 0, blocked = 1,1,2", ["@.A"]) == -46
  expect signal("distance_loss 0", ["### @.A ###"]) == -40
}

test "a slanting line pays once for a thin wall, and can't slip through a diagonal one" {
  expect signal("distance_loss 0", ["@.. ### ..A"]) == -70
  expect signal("distance_loss 0", ["@# =A"]) == -46
  expect signal("distance_loss 0", [each("@#. ..A", "@.. .#A")]) == -70
}

test "between floors there's a slab, except in a stairwell, and the worse floor's walls" {
  expect signal("floor_height 10, floor_loss 7", ["@", "A"]) == -67
  expect signal("distance_loss 0", ["@=.", "...", ".#A"]) == -110
  expect signal("distance_loss 0", ["@=.", ".#.", "..A"]) == -110
  site = site_of("{robot}, distance_loss 0", ["@^", ".^", ".."])
  expect strength(site, at(1, 1, 2), at(2, 1, 2)) == -40
  expect strength(site, at(1, 1, 1), at(2, 1, 2)) == -60
  expect strength(site, at(1, 1, 2), at(3, 1, 2)) == -60
}

test "a link works down to exactly the weakest signal" {
  (weakest, works) = each(("-70", true), ("-69.9", false))
  site = site_of("{robot}, distance_loss 0, weakest_signal {weakest}", ["@#A"])
  expect is_linked(site, at(1, 1, 1), at(1, 1, 3)) == works
}

fn scattered_walls(edit rng: random.Rng) -> Site {
  var site = site_of(robot, ["@........" + " .........".repeat(6)])
  for edit tile in site.tiles { tile.loss = Decibels.units(max(rng.between(-200, 200), 0)) }
  site
}

// Finds each cell of the line on its own, by rounding, where the real code steps along it.
fn plain_line_loss(site: Site, from: Spot, to: Spot) -> Decibels {
  steps = max((to.row - from.row).abs(), (to.column - from.column).abs())
  var loss: Decibels = site.tile(from).loss, last = from
  for step in 1..=steps {
    row = from.row + (F64((to.row - from.row) * step) / F64(steps)).round().to_int_clamped(-9, 9)
    column = from.column
      + (F64((to.column - from.column) * step) / F64(steps)).round().to_int_clamped(-9, 9)
    if row != last.row and column != last.column {
      loss += min(site.tile(Spot { ..last, row }).loss, site.tile(Spot { ..last, column }).loss)
    }

    last = Spot { ..last, row, column }
    loss += site.tile(last).loss
  }

  loss
}

test "a link matches a plain model, is the same both ways, and never gains from a wall" (
  seed: u32,
) {
  var rng = random.new(seed)
  var site = scattered_walls(edit rng)
  spots = site.spots()
  a = spots[rng.below(spots.size)]
  b = spots[rng.below(spots.size)]
  expect line_loss(site, a, b) == plain_line_loss(site, a, b)

  before = strength(site, a, b)
  expect strength(site, b, a) == before
  site.tiles[rng.below(spots.size)].loss += 5
  expect strength(site, a, b) <= before
}

test "the quick test for a link agrees with its strength" (seed: u32) {
  var rng = random.new(seed)
  site = random_site(edit rng, 6, 9)
  for spot in site.spots() {
    expect is_linked(site, site.entrance, spot)
      == (strength(site, site.entrance, spot) >= site.radio.weakest_signal)
  }
}
