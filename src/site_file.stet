// Reads a site file. README.md describes the format.
import unicode
import ./site { Amount, Decibels, Length, Loss, Margin, Meters, MoveCost, Radio, Robot, Room }
import ./site { Signal, Site, Spot, StrongestSignal, Tile }

// `line` is none for a mistake that isn't on any one line.
pub data Mistake { line: Int?, message: Text }

// A grid or a printed map gives each of these a meaning of its own.
const reserved_symbols = ".@^*~!0123456789"

data Line { number: Int, indent: Text, text: Text }
data Floor { name: Text, line: Int, rows: List<Line> = [] }
type Meaning = material(Loss) | room(Text)
data Symbol { line: Int, meaning: Meaning }
data Blockage { line: Int, material: Char, spot: Spot }
data Position { line: Int, spot: Spot }
data DoneRoom { line: Int, symbol: Char }

// What the lines say, before they're checked against each other. So they can come in any order.
data Draft {
  settings: Set<Text> = Set(),
  robot: Robot = Robot { relays: 0, battery: 0 },
  radio: Radio = Radio {},
  cell_size: Length = 1,
  floor_height: Length = 3,
  symbols: Map<Char, Symbol> = Map(),
  floors: List<Floor> = [],
  blockages: List<Blockage> = [],
  start: Position? = none,
  dropped: List<Position> = [],
  done_rooms: List<DoneRoom> = [],
}

pub fn parse(text: Str) -> Site {
  draft = read_lines(text)
  var site = draft.to_site()
  draft.check_stairs(site)
  draft.block_passages(edit site)
  draft.place_robot(edit site)
  for relay in draft.dropped { site.dropped.push(relay.spot_in(site)) }
  draft.mark_done_rooms(edit site)
  site
}

fn reject(line: Int?, take message: Text) -> never { fail Mistake { line, message } }

fn read_lines(text: Str) -> Draft {
  var draft = Draft {}, open_floor: Floor? = none
  for index, raw in text.lines() {
    number = index + 1
    if raw.chars.any(c => c != '\t' and c.is_unsafe_to_print()) {
      reject(number, "there's a control character in this line")
    }

    // A grid has no comments, since / may be one of its symbols.
    if edit open_floor is some(floor) and raw.trim() != "end" {
      indent = raw[..raw.size - raw.trim_start().size]
      floor.rows.push(Line { number, indent, text: raw.trim() })
    } else if open_floor.take() is some(floor) {
      draft.floors.push(floor)
    } else {
      words = raw.cut_text("//").0.words().list()
      match words {
        [] => {}
        ["floor", ..] => open_floor = Floor { name: words[1..].join(" "), line: number }
        [keyword, ..] => draft.read_statement(number, keyword, words[1..])
      }
    }
  }

  if open_floor is some(floor) { reject(floor.line, "this floor has no `end` line") }
  draft
}

fn Draft.read_statement(edit self, line: Int, keyword: Str, values: [Str]) {
  match keyword {
    "material" => {
      [symbol, loss, ..] = values else reject(line, "expected `material SYMBOL LOSS NAME`")
      @declare(line, symbol, :material(read_loss(line, loss)))
    }
    "room" => {
      if values.size < 2 { reject(line, "expected `room SYMBOL NAME`") }
      @declare(line, values[0], :room(values[1..].join(" ")))
    }
    "blocked" => {
      if values.size < 2 {
        reject(line, "expected `blocked MATERIAL FLOOR,ROW,COLUMN ...`")
      }

      material = read_symbol(line, values[0])
      for word in values[1..] {
        @blockages.push(Blockage { line, material, spot: read_spot(line, word) })
      }
    }
    "robot" => {
      [word] = values else reject(line, "expected `robot FLOOR,ROW,COLUMN`")
      if @start is not none { reject(line, "`robot` is given twice") }
      @start = Position { line, spot: read_spot(line, word) }
    }
    "dropped" => {
      if values.is_empty() { reject(line, "expected `dropped FLOOR,ROW,COLUMN ...`") }
      for word in values {
        @dropped.push(Position { line, spot: read_spot(line, word) })
      }
    }
    "inspected" => {
      if values.is_empty() { reject(line, "expected `inspected SYMBOL ...`") }
      for word in values {
        @done_rooms.push(DoneRoom { line, symbol: read_symbol(line, word) })
      }
    }
    else => @read_setting(line, keyword, values.join(" "))
  }
}

fn Draft.declare(edit self, line: Int, word: Str, take meaning: Meaning) {
  symbol = read_symbol(line, word)
  if reserved_symbols.chars.has(symbol) {
    reject(line, "`{symbol}` can't be a symbol, since {reserved_symbols} are reserved")
  }

  if symbol.is_space() or unicode.char_width(symbol) != 1 {
    reject(line, "a symbol has to be visible, and one column wide")
  }

  if @symbols.get(symbol) is some(earlier) {
    reject(line, "`{symbol}` was already declared on line {earlier.line}")
  }

  @symbols[symbol] = Symbol { line, meaning }
}

fn Draft.read_setting(edit self, line: Int, name: Str, value: Str) {
  if @settings.has(name) { reject(line, "`{name}` is given twice") }
  @settings.add(name)
  match name {
    "relays" => @robot.relays = read_amount(line, value)
    "battery" => @robot.battery = read_amount(line, value)
    "reserve" => @robot.reserve = read_amount(line, value)
    "drive_cost" => @robot.drive_cost = read_move_cost(line, value)
    "stairs_cost" => @robot.stairs_cost = read_move_cost(line, value)
    "drop_cost" => @robot.drop_cost = read_amount(line, value)
    "inspect_cost" => @robot.inspect_cost = read_amount(line, value)
    "signal_at_1m" => @radio.signal_at_1m = read_signal_at_1m(line, value)
    "weakest_signal" => @radio.weakest_signal = read_signal(line, value)
    "margin" => @radio.margin = read_margin(line, value)
    "distance_loss" => @radio.distance_loss = read_loss(line, value)
    "floor_loss" => @radio.floor_loss = read_loss(line, value)
    "cell_size" => @cell_size = read_length(line, value)
    "floor_height" => @floor_height = read_length(line, value)
    else => reject(line, "`{name}` isn't a setting, `material`, `room`, `blocked` or `floor`")
  }
}

fn read_symbol(line: Int, word: Str) -> Char {
  [symbol] = word.char_list() else reject(line, "a symbol is one character, and `{word}` isn't")
  symbol
}

fn read_spot(line: Int, word: Str) -> Spot {
  [some(floor), some(row), some(column)] = word.split(',').map(digits => digits.parse_digits(10))
    else reject(line, "expected FLOOR,ROW,COLUMN, but found `{word}`")
  Spot { floor: Int(floor) - 1, row: Int(row) - 1, column: Int(column) - 1 }
}

fn read_amount(line: Int, word: Str) -> Amount {
  if word.to_int() is some(number) and Amount.of(number) is some(amount) { return amount }
  reject(line, "expected a whole number from 0 to 1000000000, but found `{word}`")
}

fn read_move_cost(line: Int, word: Str) -> MoveCost {
  if word.to_int() is some(number) and MoveCost.of(number) is some(cost) { return cost }
  reject(line, "expected a whole number from 1 to 1000000000, but found `{word}`")
}

fn read_loss(line: Int, word: Str) -> Loss {
  if Decibels.read(word) is some(number) and Loss.of(number) is some(loss) { return loss }
  reject(line, "expected a loss from 0 to 1000 dB, with at most one decimal, but found `{word}`")
}

fn read_signal(line: Int, word: Str) -> Signal {
  if Decibels.read(word) is some(number) and Signal.of(number) is some(signal) { return signal }
  reject(line, "expected -1000 to 1000 dBm, with at most one decimal, but found `{word}`")
}

fn read_signal_at_1m(line: Int, word: Str) -> StrongestSignal {
  if Decibels.read(word) is some(number) {
    if number > 0 {
      reject(line, "signal_at_1m can't be above 0 dBm; is the minus sign missing from `{word}`?")
    }

    if StrongestSignal.of(number) is some(signal) { return signal }
  }

  reject(line, "expected -1000 to 0 dBm, with at most one decimal, but found `{word}`")
}

fn read_margin(line: Int, word: Str) -> Margin {
  if Decibels.read(word) is some(number) and Margin.of(number) is some(margin) { return margin }
  reject(line, "expected a margin of 0 dB or more, with at most one decimal, but found `{word}`")
}

fn read_length(line: Int, word: Str) -> Length {
  if Meters.read(word) is some(number) and Length.of(number) is some(length) { return length }
  reject(line, "expected 0.01 to 1000 meters, with at most two decimals, but found `{word}`")
}

fn Draft.to_site(self) -> Site {
  for name in ["relays", "battery"] {
    if not @settings.has(name) { reject(none, "there's no `{name}` line") }
  }

  if @robot.reserve > @robot.battery { reject(none, "the reserve is more than the battery") }
  if @radio.weakest_signal > @radio.signal_at_1m {
    reject(none, "weakest_signal is above signal_at_1m, so no link could ever work")
  }

  (rows, columns) = @grid_size()
  var tiles = List<Tile>(), marked = Map<Char, Spot>()
  for floor, drawn in @floors {
    for row, line in drawn.rows {
      for column, symbol in line.text.char_list() {
        tile = @tile_for(symbol)
          else reject(line.number, "`{symbol}` in column {column + 1} isn't a material or a room")
        if tile.ground is :open and symbol != '.' {
          if marked.get(symbol) is some(earlier) {
            reject(line.number, "`{symbol}` is already at {earlier.label()}, and marks one cell")
          }

          marked[symbol] = Spot { floor, row, column }
        }

        tiles.push(tile)
      }
    }
  }

  entrance = marked.get('@') else reject(none, "no floor has an entrance, which is drawn as @")
  Site {
    floor_names: @floors.map(floor => floor.name),
    rows,
    columns,
    tiles,
    cell_size: @cell_size,
    floor_height: @floor_height,
    entrance,
    start: entrance,
    rooms: @rooms(marked),
    robot: @robot,
    radio: @radio,
  }
}

// Returns the rows and the columns, which every floor has to share so that they line up.
fn Draft.grid_size(self) -> (Size, Size) {
  first = @floors.first() else reject(none, "there's no `floor`")
  top = first.rows.first() else reject(first.line, "this floor has no rows")
  columns = top.text.char_count()
  for floor in @floors {
    for row in floor.rows {
      if row.text.char_count() != columns {
        reject(
          row.number,
          "expected {columns} cells in this row, but found {row.text.char_count()}",
        )
      }

      // Such a row would end up in other columns than the ones that it was drawn in.
      if row.indent != floor.rows[0].indent {
        reject(
          row.number,
          "this row is indented differently from its floor's first, and a space isn't a cell",
        )
      }
    }

    if floor.rows.size != first.rows.size {
      reject(floor.line, "this floor has to have as many rows as the first, {first.rows.size}")
    }
  }

  (first.rows.size, columns)
}

fn Draft.tile_for(self, symbol: Char) -> Tile? {
  if symbol is '.' | '@' { return Tile { symbol, ground: :open } }
  if symbol == '^' { return Tile { symbol, ground: :stairs } }
  match (try @symbols.get(symbol)).meaning {
    :material(loss) => Tile { symbol, ground: :wall, loss }
    :room(_) => Tile { symbol, ground: :open }
  }
}

fn Draft.rooms(self, marked: Map<Char, Spot>) -> List<Room> {
  var rooms = List<Room>()
  for symbol, declared in @symbols {
    :room(name) = declared.meaning else continue
    spot = marked.get(symbol) else reject(declared.line, "room `{symbol}` isn't on any floor")
    rooms.push(Room { symbol, name, spot })
  }

  rooms
}

// Stairs that lead nowhere usually mean that two floors were drawn out of line.
fn Draft.check_stairs(self, site: Site) {
  for spot in site.spots() {
    if site.is_stairs(spot)
        and not site.is_stairs(Spot { ..spot, floor: spot.floor + 1 })
        and not site.is_stairs(Spot { ..spot, floor: spot.floor - 1 }) {
      line = @floors[spot.floor].rows[spot.row].number
      reject(line, "the stairs at {spot.label()} have no ^ directly above or below them")
    }
  }
}

fn Draft.block_passages(self, edit site: Site) {
  for blockage in @blockages {
    Blockage { line, material, spot } = blockage
    some(Tile { ground: :wall, loss, .. }) =
      @tile_for(material) else reject(line, "`{material}` isn't a material")
    if not site.contains(spot) { reject(line, "{spot.label()} is outside the building") }
    if spot == site.entrance { reject(line, "the entrance can't be blocked") }

    // Such a position is probably mistyped, and the passage that was meant would stay open.
    if not site.is_passable(spot) { reject(line, "{spot.label()} is a wall, or already blocked") }
    index = site.index(spot)
    site.tiles[index] = Tile { ..site.tiles[index], ground: :blocked, loss }
  }
}

fn Position.spot_in(self, site: Site) -> Spot {
  if not site.contains(@spot) { reject(@line, "{@spot.label()} is outside the building") }
  if site.tile(@spot).ground is :wall { reject(@line, "{@spot.label()} is in a wall") }
  @spot
}

fn Draft.place_robot(self, edit site: Site) {
  start = @start else return
  site.start = start.spot_in(site)
  if site.is_blocked(site.start) { reject(start.line, "the robot can't be in a blocked cell") }
}

fn Draft.mark_done_rooms(self, edit site: Site) {
  for done in @done_rooms {
    edit room = site.rooms.first_where(room => room.symbol == done.symbol)
      else reject(done.line, "`{done.symbol}` isn't a room's symbol")
    room.is_done = true
  }
}
