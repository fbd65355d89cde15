import big
import random
import ./drawing { Drawing, random_drawing }
import ./helpers { at, random_site, site_of }
import ./site { Meters }

const robot = "relays 0, battery 0"

// The signal between the entrance and room A.
fn signal(settings: Str, floors: [Str]) -> Decibels {
  site = site_of("{robot}, {settings}", floors)
  strength(site, site.entrance, site.rooms[0].spot)
}

test "the signal fades with distance, and is no stronger within a meter" {
  expect signal("", ["@A"]) == -40
  expect signal("", ["@.A"]) == -46.1
  expect signal("", ["@.........A"]) == -60
  expect signal("cell_size 0.1", ["@A"]) == -40
  expect signal("cell_size 20, distance_loss 30, signal_at_1m -5", ["@.... ..... ..... ....A"])
    == -65
}

test "each wall cell and blocked passage on the line takes its loss" {
  expect signal("distance_loss 0", ["@.##.=_A"]) == -106
  expect signal("distance_loss 0, blocked = 1,1,2", ["@.A"]) == -46
  expect signal("distance_loss 0", ["### @.A ###"]) == -40
}

test "a slanting line pays once for a thin wall, and can't slip through a diagonal one" {
  expect signal("distance_loss 0", ["@.. ### ..A"]) == -70
  expect signal("distance_loss 0", ["@# =A"]) == -46
  expect signal("distance_loss 0", [each("@#. ..A", "@.. .#A")]) == -70
}

test "between floors there's a slab, except in a stairwell, and the walls of any floor" {
  expect signal("floor_height 10, floor_loss 7", ["@", "A"]) == -67
  expect signal("distance_loss 0", ["@=.", "...", ".#A"]) == -110
  expect signal("distance_loss 0", ["@=.", ".#.", "..A"]) == -110
  site = site_of("{robot}, distance_loss 0", ["@^", ".^", ".."])
  expect strength(site, at(1, 1, 2), at(2, 1, 2)) == -40
  expect strength(site, at(1, 1, 1), at(2, 1, 2)) == -60
  expect strength(site, at(1, 1, 2), at(3, 1, 2)) == -60
}

test "a link between floors pays for a wall on each of them" {
  expect signal("distance_loss 0", ["@#......", "......=A"]) == -96
}

test "a link works down to exactly the weakest signal" {
  (weakest, works) = each(("-70", true), ("-69.9", false))
  site = site_of("{robot}, distance_loss 0, weakest_signal {weakest}", ["@#A"])
  expect is_linked(site, at(1, 1, 1), at(1, 1, 3)) == works
}

fn scattered_walls(edit rng: random.Rng) -> Site {
  var site = site_of(robot, ["@........" + " .........".repeat(6)])
  for edit tile in site.tiles { tile.loss = Decibels.units(max(rng.between(-200, 200), 0)) }
  site
}

// Finds each cell of the line on its own, by rounding, where the real code steps along it.
fn plain_line_loss(site: Site, from: Spot, to: Spot) -> Decibels {
  steps = max((to.row - from.row).abs(), (to.column - from.column).abs())
  var loss: Decibels = site.tile(from).loss, last = from
  for step in 1..=steps {
    row = from.row + (F64((to.row - from.row) * step) / F64(steps)).round().to_int_clamped(-9, 9)
    column = from.column
      + (F64((to.column - from.column) * step) / F64(steps)).round().to_int_clamped(-9, 9)
    if row != last.row and column != last.column {
      loss += min(site.tile(Spot { ..last, row }).loss, site.tile(Spot { ..last, column }).loss)
    }

    last = Spot { ..last, row, column }
    loss += site.tile(last).loss
  }

  loss
}

test "a link matches a plain model, is the same both ways, and never gains from a wall" (
  seed: u32,
) {
  var rng = random.new(seed)
  var site = scattered_walls(edit rng)
  spots = site.spots()
  a = spots[rng.below(spots.size)]
  b = spots[rng.below(spots.size)]
  expect line_loss(site, a, b) == plain_line_loss(site, a, b)

  before = strength(site, a, b)
  expect strength(site, b, a) == before
  site.tiles[rng.below(spots.size)].loss += 5
  expect strength(site, a, b) <= before
}

test "the quick test for a link agrees with its strength" (seed: u32) {
  var rng = random.new(seed)
  site = random_site(edit rng, 6, 9)
  for spot in site.spots() {
    expect is_linked(site, site.entrance, spot)
      == (strength(site, site.entrance, spot) >= site.radio.weakest_signal)
  }
}

test "every link from a cell matches the drawing's own model, across floors too" (seed: u32) {
  var rng = random.new(seed)
  var drawing = random_drawing(edit rng)
  if rng.chance(0.5) { drawing.ask_for_margin(edit rng) }
  site = drawing.site()
  spots = drawing.cells.keys()

  // Few cells are stairs, so one end is often put there.
  stairs = spots.filter(spot => drawing.cells[spot] == '^')
  for a in [spots[rng.below(spots.size)], rng.choice(stairs) else spots[0]] {
    for b in spots {
      expected = drawing.signal(a, b)
      expect strength(site, a, b) == expected
      expect is_linked(site, a, b) == (expected >= drawing.radio.weakest_signal)
      expect has_margin(site, a, b)
        == (expected - drawing.radio.weakest_signal >= drawing.radio.margin)
    }
  }
}

// Holds each radio at some height on its floor, and adds up the cells whose middles the straight
// line between them goes through. No rule for corners or for floors can excuse one of those.
fn walls_pierced(drawing: Drawing, edit rng: random.Rng, a: Spot, b: Spot) -> Decibels {
  steps = max((b.row - a.row).gcd(b.column - a.column), 1)
  start = 100 * a.floor + rng.below(100)
  end = 100 * b.floor + rng.below(100)
  var loss: Decibels = 0
  for step in 1..steps {
    loss += drawing.loss_in(Spot {
      floor: (start * (steps - step) + end * step) / (100 * steps),
      row: a.row + (b.row - a.row) / steps * step,
      column: a.column + (b.column - a.column) / steps * step,
    })
  }

  loss
}

test "a link pays for every wall that it goes through, however high the radios are" (seed: u32) {
  var rng = random.new(seed)
  var drawing = random_drawing(edit rng)
  drawing.radio.distance_loss = 0
  drawing.radio.floor_loss = 0
  site = drawing.site()
  spots = drawing.cells.keys().filter(spot => drawing.is_open(spot))
  for _ in 0..5 {
    a = spots[rng.below(spots.size)]
    for b in spots {
      expect drawing.radio.signal_at_1m - strength(site, a, b)
        >= walls_pierced(drawing, edit rng, a, b)
    }
  }
}

// Uses no floats. A loss of t tenths is enough if 10^t >= meters^rate, with the rate in tenths too.
fn is_enough(loss: Decibels, rate: Decibels, square_centimeters: Int) -> Bool {
  power_of_ten = big.Nat.from_u64(10).pow(2 * loss.units + 4 * rate.units)
  power_of_ten.compare(big.Nat.from_u64(u64(square_centimeters)).pow(rate.units)) >= 0
}

test "distance loss is the exact figure, rounded up to a tenth of a dB" {
  var site = site_of("{robot}, distance_loss {each("20", "33.3")}", ["@"])
  site.cell_size = Meters.units(each(1, 10, 20, 40, 100, 250, 100_000))
  site.floor_height = Meters.units(each(60, 300))
  for floor in 0..3 {
    for row in [0, 1, 3, 6, 30] {
      for column in [0, 1, 4, 8, 10, 100] {
        square = (row * row + column * column) * site.cell_size.units.pow(2)
          + (floor * site.floor_height.units).pow(2)
        loss = distance_loss(site, site.entrance, Spot { floor, row, column })
        expect loss >= 0 and is_enough(loss, site.radio.distance_loss, square)
        expect loss == 0 or not is_enough(loss - 0.1, site.radio.distance_loss, square)
      }
    }
  }
}
