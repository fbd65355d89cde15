import random
import ./site { Site, Spot }
import ./site_file

// Makes a site from floors whose rows are separated by spaces. Each capital letter is a room, and
// the walls are concrete (#, 30 dB), brick (=, 6 dB) and a drop that only stops the robot (_).
pub fn site_of(settings: Str, floors: [Str]) -> Site {
  var text = "{settings.replace(", ", "\n")}\nmaterial # 30\nmaterial = 6\nmaterial _ 0\n"
  for letter in floors.join("").bytes.filter(byte => byte is 'A'..='Z').sorted() {
    text.add("room {Char(letter)} Room {Char(letter)}\n")
  }

  for floor in floors { text.add("floor\n{floor.replace(" ", "\n")}\nend\n") }
  site_file.parse(text) catch e { panic("the test's site is wrong: {e.message}") }
}

// Counts from 1, as a user does.
pub fn at(floor: Int, row: Int, column: Int) -> Spot {
  Spot { floor: floor - 1, row: row - 1, column: column - 1 }
}

// Leaves one to four relays anywhere but in a wall, and may bury one.
pub fn leave_relays(edit rng: random.Rng, edit site: Site) {
  places = site.spots().filter(spot => site.is_passable(spot))
  site.dropped = List.filled_by(1 + rng.below(4), _ => places[rng.below(places.size)])
  if rng.chance(0.3) and site.dropped[0] != site.entrance {
    index = site.index(site.dropped[0])
    site.tiles[index].ground = :blocked
  }
}

// Makes a site of one or two floors, with scattered walls, three rooms and short-range radios.
pub fn random_site(edit rng: random.Rng, rows: Size, columns: Size) -> Site {
  floor_count = 1 + rng.below(2)
  area = rows * columns
  var cells = List.filled_by(floor_count * area, _ => "........##==_".bytes[rng.below(13)])
  var places = List.filled_by(cells.size, index => index)
  rng.shuffle(edit places)
  if floor_count == 2 {
    stairs = rng.below(area)
    cells[stairs] = '^'
    cells[stairs + area] = '^'
    places.retain(place => place % area != stairs)
  }

  for index, mark in "@ABC".bytes { cells[places[index]] = mark }

  floors =
    cells.chunks(area).map(floor => floor.chunks(columns).map(row => row.utf8_lossy()).join(" "))
  settings = [
    "relays {rng.below(4)}",
    "battery {10 + rng.below(area * 3)}",
    "reserve {rng.below(3)}",
    "stairs_cost {1 + rng.below(4)}",
    "drop_cost {rng.below(3)}",
    "inspect_cost {rng.below(3)}",
    "weakest_signal {-50 - rng.below(15)}",
  ]
  site_of(settings.join(", "), floors.map(floor => floor[..]))
}
