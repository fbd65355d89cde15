import random
import ./drawing { random_drawing }

const small = """
  relays 2
  battery 90  // mAh
  material # 12.5 concrete
  room ñ Baño de niños
  floor Planta baja
    @.#
    .ñ#
  end

  """

fn mistake_in(text: Str) -> Text {
  _ = parse(text) catch e { return "{e.line else 0}: {e.message}" }
  "none"
}

fn mistake_with(old_text: Str, new_text: Str) -> Text {
  mistake_in(small.replace(old_text, new_text))
}

test "reads the grid, the materials and the rooms, with either line ending" {
  site = parse(small.replace("\n", each("\n", "\r\n")))
  expect site.floor_names == ["Planta baja"] and site.rows == 2 and site.columns == 3
  expect site.entrance.label() == "1,1,1"
  expect site.rooms
    == [Room { symbol: 'ñ', name: "Baño de niños", spot: Spot { floor: 0, row: 1, column: 1 } }]
  expect site.tiles.map(tile => tile.ground) == [:open, :open, :wall, :open, :open, :wall]
  expect site.tiles[2].loss == 12.5
  expect site.robot == Robot { relays: 2, battery: 90 } and site.radio == Radio {}
}

test "each setting reaches its own field" {
  site = parse(
    small + """
      reserve 3
      drive_cost 4
      stairs_cost 5
      drop_cost 6
      inspect_cost 7
      signal_at_1m -8.5
      weakest_signal -9
      distance_loss 10
      floor_loss 11
      margin 0.3
      cell_size 0.25
      floor_height 2.4
      """
  )
  expect site.robot == Robot {
    relays: 2,
    battery: 90,
    reserve: 3,
    drive_cost: 4,
    stairs_cost: 5,
    drop_cost: 6,
    inspect_cost: 7,
  }

  expect site.radio == Radio {
    signal_at_1m: -8.5,
    weakest_signal: -9,
    distance_loss: 10,
    floor_loss: 11,
    margin: 0.3,
  }

  expect site.cell_size == 0.25 and site.floor_height == 2.4
}

test "mistakes in settings" {
  expect mistake_in("") == "0: there's no `relays` line"
  expect mistake_with("battery 90", "") == "0: there's no `battery` line"
  expect mistake_in(small + "relays 1") == "9: `relays` is given twice"
  expect mistake_in(small + "reserve 91") == "0: the reserve is more than the battery"
  expect mistake_in(small + "weakest_signal 85").starts_with("0: weakest_signal is above")
  expect mistake_in(small + "speed 1").starts_with("9: `speed` isn't a setting")
  expect mistake_with("90", each("-1", "1.5", "9 0", "", "99999999999999999999"))
    .starts_with("2: expected a whole number from 0")
  expect mistake_in(small + "drive_cost 0").starts_with("9: expected a whole number from 1")
  expect mistake_in(small + "cell_size 0").starts_with("9: expected 0.01 to 1000 meters")
  expect mistake_in(small + "weakest_signal x").starts_with("9: expected -1000 to 1000 dBm")
}

test "a signal_at_1m above 0 is taken for a missing minus sign" {
  word = each("0.1", "40", "1000", "1000.1")
  expect mistake_in(small + "signal_at_1m {word}")
    == "9: signal_at_1m can't be above 0 dBm; is the minus sign missing from `{word}`?"
  expect mistake_in(small + "signal_at_1m 0") == "none"
  expect mistake_in(small + "signal_at_1m -1000.1").starts_with("9: expected -1000 to 0 dBm")
}

test "mistakes in the margin" {
  word = each("-1", "-0.1", "1.25", "1,5", "3 dB", "x", "", "99999999999999999999")
  expect mistake_in(small + "margin {word}")
    == "9: expected a margin of 0 dB or more, with at most one decimal, but found `{word}`"
  expect mistake_in(small + "margin 0\nmargin 0") == "10: `margin` is given twice"
}

test "mistakes in symbols" {
  expect mistake_with("12.5", each("-3", "12.55", "12,5")).starts_with("3: expected a loss")
  expect mistake_in(small + "material %") == "9: expected `material SYMBOL LOSS NAME`"
  expect mistake_in(small + "room A") == "9: expected `room SYMBOL NAME`"
  expect mistake_in(small + "room AB Hall") == "9: a symbol is one character, and `AB` isn't"
  expect mistake_in(small + "room 1 Hall").starts_with("9: `1` can't be a symbol")
  expect mistake_in(small + "room 家 Hall") == "9: a symbol has to be visible, and one column wide"
  expect mistake_in(small + "room # Hall") == "9: `#` was already declared on line 3"
  expect mistake_in(small + "room A Hall") == "9: room `A` isn't on any floor"
  expect mistake_with("Baño", "\u{1b}[2J") == "4: there's a control character in this line"
}

test "mistakes in grids" {
  expect mistake_in("relays 1\nbattery 1") == "0: there's no `floor`"
  expect mistake_in("relays 1\nbattery 1\nfloor\nend") == "3: this floor has no rows"
  expect mistake_with("end", "") == "5: this floor has no `end` line"
  expect mistake_with(".ñ#", ".ñ") == "7: expected 3 cells in this row, but found 2"
  expect mistake_with(".ñ#", ".ñ%") == "7: `%` in column 3 isn't a material or a room"
  expect mistake_with(".ñ#", "@ñ#") == "7: `@` is already at 1,1,1, and marks one cell"
  expect mistake_with(".ñ#", "ññ#") == "7: `ñ` is already at 1,2,1, and marks one cell"
  expect mistake_with("@", ".") == "0: no floor has an entrance, which is drawn as @"
  expect mistake_in(small + "floor\n...\nend")
    == "9: this floor has to have as many rows as the first, 2"
}

test "a row that starts further in or out than the first is refused" {
  z_shaped = """
    relays 0
    battery 99
    material # 30
    room A Aula
    floor
      @...#
      ###.#
        #.###
        #..A#
    end
    """
  expect mistake_in(z_shaped)
    == "8: this row is indented differently from its floor's first, and a space isn't a cell"
}

test "a site is read if its rows line up on the page, and only then" (seed: u32) {
  var rng = random.new(seed)
  drawing = random_drawing(edit rng)
  margins: List<Text> = ["", " ", "  ", "    ", "\t"]
  var text = "", margin: Text? = none, lines_up = true, starts = Set<Text>()
  for line in drawing.site_text().lines() {
    var start = margins[rng.below(margins.size)]
    if line == "floor" {
      margin = start
      starts = Set()
    } else if line == "end" {
      margin = none
    } else if margin is some(usual) {
      if rng.chance(0.9) { start = usual }
      starts.add(start)
      if starts.size > 1 { lines_up = false }
    }

    text.add("{start}{line}{margins[rng.below(margins.size)]}\n")
  }

  expect (mistake_in(text) == "none") == lines_up
  if lines_up { expect parse(text) == drawing.site() }
}

test "a damaged file is refused, or gives a whole site" (position: u16, new_byte: u8?) {
  var bytes = copy small.bytes
  index = Int(position) % bytes.size
  if new_byte is some(byte) { bytes[index] = byte } else { _ = bytes.remove(index) }
  site = parse(bytes.utf8_lossy()) catch _ { return }
  expect site.tiles.size == site.floor_names.size * site.rows * site.columns
  expect site.is_passable(site.entrance)
}

test "a blocked passage stops the robot, and has its material's loss" {
  site = parse("blocked # 1,1,2 1,2,2\n" + small)
  expect site.tiles.map(tile => tile.ground) == [:open, :blocked, :wall, :open, :blocked, :wall]
  expect site.tiles[4] == Tile { symbol: 'ñ', ground: :blocked, loss: 12.5 }
  expect site.rooms.size == 1
}

test "mistakes in blocked passages" {
  expect mistake_in(small + "blocked 1,1,2").starts_with("9: expected `blocked MATERIAL")
  expect mistake_in(small + "blocked ñ 1,1,2") == "9: `ñ` isn't a material"
  expect mistake_in(small + "blocked # " + each("1,2", "1,1,-2", "1,1,99999999999999999999"))
    .starts_with("9: expected FLOOR,ROW,COLUMN")
  expect mistake_in(small + "blocked # " + each("0,1,2", "2,1,2", "1,1,9223372036854775807"))
    .ends_with("is outside the building")
  expect mistake_in(small + "blocked # 1,1,1") == "9: the entrance can't be blocked"
  expect mistake_in(small + "blocked # 1,1,3") == "9: 1,1,3 is a wall, or already blocked"
}

test "stairs have to line up, though one end may be blocked" {
  lower = small.replace("@.#", "@^#")
  expect mistake_in(lower + "floor\n.^.\n...\nend\nblocked # 2,1,2") == "none"
  expect mistake_in(lower + "floor\n..^\n...\nend")
    == "6: the stairs at 1,1,2 have no ^ directly above or below them"
}

test "a room may be named as done more than once, and before it's declared" {
  text = small.replace("@.#", "@A#") + "room A Aula\n"
  expect parse("inspected ñ ñ\ninspected ñ\n" + text).rooms.map(room => room.is_done)
    == [true, false]
  expect parse(text + "inspected A\ninspected ñ").rooms.all(room => room.is_done)
}

test "mistakes in rooms already done" {
  expect mistake_in(small + "inspected // ñ") == "9: expected `inspected SYMBOL ...`"
  expect mistake_in(small + "inspected ñ Z") == "9: `Z` isn't a room's symbol"
  expect mistake_in(small + "inspected #") == "9: `#` isn't a room's symbol"
  expect mistake_in(small + "inspected ññ") == "9: a symbol is one character, and `ññ` isn't"
}

test "relays already down keep their order, and may be buried or share a cell" {
  site = parse("dropped 1,2,2 1,1,2\n" + small + "dropped 1,1,1 1,2,2\nblocked # 1,1,2")
  expect site.dropped.map(spot => spot.label()) == ["1,2,2", "1,1,2", "1,1,1", "1,2,2"]
}

test "mistakes in relays already down" {
  expect mistake_in(small + "dropped") == "9: expected `dropped FLOOR,ROW,COLUMN ...`"
  expect mistake_in(small + "dropped 1,1") == "9: expected FLOOR,ROW,COLUMN, but found `1,1`"
  expect mistake_in(small + "dropped 1,1,2\ndropped 1,1,2 1,1,3") == "10: 1,1,3 is in a wall"
  outside = each("0,1,1", "2,1,1", "1,3,1", "1,1,4", "1,1,9223372036854775807")
  expect mistake_in(small + "dropped {outside}") == "9: {outside} is outside the building"
}

test "the robot is at the entrance, unless a line says otherwise" {
  expect parse(small).start.label() == "1,1,1"
  expect parse("robot 1,2,2\n" + small).start.label() == "1,2,2"
}

test "mistakes in the robot's position" {
  expect mistake_in(small + each("robot", "robot 1,1,2 1,2,2"))
    == "9: expected `robot FLOOR,ROW,COLUMN`"
  expect mistake_in(small + "robot 1,1,2\nrobot 1,1,2") == "10: `robot` is given twice"
  expect mistake_in(small + "robot 2,1,1") == "9: 2,1,1 is outside the building"
  expect mistake_in(small + "robot 1,1,3") == "9: 1,1,3 is in a wall"
  expect mistake_in(small + "robot 1,1,2\nblocked # 1,1,2")
    == "9: the robot can't be in a blocked cell"
}
