import random
import ./site { Robot, Site, Spot }
import ./site_file
import ./terrain { survey }

// Writes a site file from floors whose rows are separated by spaces. Each capital letter is a room,
// and the walls are concrete (#, 30 dB), brick (=, 6 dB) and a drop that only stops the robot (_).
pub fn site_text(settings: Str, floors: [Str]) -> Text {
  var text = "{settings.replace(", ", "\n")}\nmaterial # 30\nmaterial = 6\nmaterial _ 0\n"
  for letter in floors.join("").bytes.filter(byte => byte is 'A'..='Z').sorted() {
    text.add("room {Char(letter)} Room {Char(letter)}\n")
  }

  for floor in floors { text.add("floor\n{floor.replace(" ", "\n")}\nend\n") }
  text
}

pub fn parsed(text: Str) -> Site {
  site_file.parse(text) catch e { panic("the test's site is wrong: {e.message}") }
}

pub fn site_of(settings: Str, floors: [Str]) -> Site { parsed(site_text(settings, floors)) }

pub fn carrying(site: Site, relays: Int, battery: Int) -> Site {
  Site { ..site, robot: Robot { ..site.robot, relays, battery } }
}

// Counts from 1, as a user does.
pub fn at(floor: Int, row: Int, column: Int) -> Spot {
  Spot { floor: floor - 1, row: row - 1, column: column - 1 }
}

// Leaves one to four relays anywhere but in a wall, and may bury one.
pub fn leave_relays(edit rng: random.Rng, edit site: Site) {
  places = site.spots().filter(spot => site.is_passable(spot))
  site.dropped = List.filled_by(1 + rng.below(4), _ => places[rng.below(places.size)])
  if rng.chance(0.3) and site.dropped[0] != site.entrance {
    index = site.index(site.dropped[0])
    site.tiles[index].ground = :blocked
  }
}

// Puts the robot in any cell that a passage leads to, with or without contact.
pub fn put_robot_anywhere(edit rng: random.Rng, edit site: Site) {
  spots = survey(site).spots
  site.start = spots[rng.below(spots.size)]
}

// Makes a site of one or two floors, with scattered walls, three rooms and short-range radios.
pub fn random_site(edit rng: random.Rng, rows: Size, columns: Size) -> Site {
  floor_count = 1 + rng.below(2)
  area = rows * columns
  var cells = List.filled_by(floor_count * area, _ => "........##==_".bytes[rng.below(13)])
  var places = List.filled_by(cells.size, index => index)
  rng.shuffle(edit places)
  if floor_count == 2 {
    stairs = rng.below(area)
    cells[stairs] = '^'
    cells[stairs + area] = '^'
    places.retain(place => place % area != stairs)
  }

  for index, mark in "@ABC".bytes { cells[places[index]] = mark }

  floors =
    cells.chunks(area).map(floor => floor.chunks(columns).map(row => row.utf8_lossy()).join(" "))
  settings = [
    "relays {rng.below(4)}",
    "battery {10 + rng.below(area * 3)}",
    "reserve {rng.below(3)}",
    "stairs_cost {1 + rng.below(4)}",
    "drop_cost {rng.below(3)}",
    "inspect_cost {rng.below(3)}",
    "weakest_signal {-50 - rng.below(15)}",
  ]
  site_of(settings.join(", "), floors.map(floor => floor[..]))
}

// Makes a floor of a real size: rooms with doors, in concrete and brick, with some rubble, and nine
// cells to inspect. The battery is ample.
pub fn random_building(edit rng: random.Rng, rows: Int, columns: Int) -> Site {
  var grid = List.filled(rows, List.filled(columns, u8('#')))
  for row in 1..rows - 1 {
    for column in 1..columns - 1 { grid[row][column] = '.' }
  }

  divide(edit rng, edit grid, (0, 0), (rows - 1, columns - 1))
  for symbol in "ABCDEFGHI{"%".repeat(rng.below(30))}".bytes {
    edit cell = grid[1 + rng.below(rows - 2)][1 + rng.below(columns - 2)]
    if cell == '.' { cell = symbol }
  }

  grid[1 + 2 * rng.below(rows / 2)][0] = '@'
  settings = [
    "relays {2 + rng.below(5)}",
    "battery 5000",
    "drop_cost {rng.below(3)}",
    "weakest_signal {-70 - rng.below(21)}",
    "material % 12",
  ]
  site_of(settings.join(", "), [grid.map(row => row.utf8_lossy()).join(" ")])
}

// Splits the space between two corners by a wall with a door or two, and then each side of that.
// Walls are in even rows and columns, and doors in odd ones, so no wall closes a door.
fn divide(edit rng: random.Rng, edit grid: List<List<u8>>, from: (Int, Int), to: (Int, Int)) {
  (height, width) = (to.0 - from.0, to.1 - from.1)
  if height * width < 16 + rng.below(60) { return }
  is_across = rng.below(height + width - 4) < height - 2
  (depth, length) = if is_across { (height, width) } else { (width, height) }
  place = 2 + 2 * rng.below(depth / 2 - 1)
  material: u8 = if rng.chance(0.6) { '#' } else { '=' }
  doors = List.filled_by(1 + rng.below(2), _ => 1 + 2 * rng.below(length / 2))
  for along in 1..length {
    (down, across) = if is_across { (place, along) } else { (along, place) }
    if not doors.has(along) { grid[from.0 + down][from.1 + across] = material }
  }

  if is_across {
    divide(edit rng, edit grid, from, (from.0 + place, to.1))
    divide(edit rng, edit grid, (from.0 + place, from.1), to)
  } else {
    divide(edit rng, edit grid, from, (to.0, from.1 + place))
    divide(edit rng, edit grid, (from.0, from.1 + place), to)
  }
}
