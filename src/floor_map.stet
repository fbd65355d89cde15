// Draws each floor with the plan marked on it. A cell is two characters wide, which makes it about
// square, and leaves room for a mark beside its symbol.
import ./network { Network }
import ./plan { Plan }
import ./radio
import ./site { Site, Spot }

const legend = """
  @  entrance   ^  stairs   *  route   R1 relay 1 (A1 if it's in room A)   !! blocked passage
  A  inspected room   A! room out of reach   ~  no signal, even with every relay in place

  """

data Marks {
  route: Set<Spot> = Set(),
  relays: List<Spot> = [],   // in the order that they're dropped
  serving: List<Spot> = [],  // those with a working chain at the route's end
  missed_rooms: Set<Spot> = Set(),
}

pub fn draw(site: Site, plan: Plan) -> Text {
  var marks = Marks {}, network = Network(site), text = ""
  for room in plan.missed_rooms(site) { marks.missed_rooms.add(site.rooms[room].spot) }
  for step in plan.steps {
    marks.route.add(step.spot)
    if step.order is some(:drop) { network.add_relay(step.spot) }
  }

  for relay, spot in network.relays {
    marks.relays.push(spot)
    if network.working_chain(relay) is not none { marks.serving.push(spot) }
  }

  row_number_width = "{site.rows}".size
  for floor, name in site.floor_names {
    text.add(if name.is_empty() { "Floor {floor + 1}\n" } else { "Floor {floor + 1}: {name}\n" })
    text.add("{" ".repeat(row_number_width)} {ruler(site.columns)}\n")
    for row in 0..site.rows {
      cells = List.filled_by(site.columns, column => cell(site, marks, Spot { floor, row, column }))
      text.add("{"{row + 1}".pad_start(row_number_width)} {cells.join("").trim_end()}\n")
    }

    text.add("{hidden_relays(site, marks, floor)}\n")
  }

  text + legend
}

// Numbers the first column and every fifth. Each number starts above its own column.
fn ruler(columns: Size) -> Text {
  var text = "1"
  for column in 5..=columns by 5 { text = text.pad_end(2 * (column - 1)) + "{column}" }
  text
}

// A cell has room for one mark, and a missed room's, a blockage's or an earlier relay's comes
// first.
fn hidden_relays(site: Site, marks: Marks, floor: Int) -> Text {
  var text = ""
  for index, spot in marks.relays {
    if spot.floor != floor { continue }
    if marks.missed_rooms.has(spot) or site.is_blocked(spot) or marks.relays[..index].has(spot) {
      text.add("R{index + 1} is at {spot.label()}, under another mark.\n")
    }
  }

  text
}

fn cell(site: Site, marks: Marks, spot: Spot) -> Text {
  tile = site.tile(spot)
  if marks.missed_rooms.has(spot) { return "{tile.symbol}!" }
  if tile.ground is :blocked { return "!!" }
  if tile.ground is :wall { return "{tile.symbol}{tile.symbol}" }
  if marks.relays.find(spot) is some(index) { return relay_mark(tile.symbol, index + 1) }
  if tile.symbol != '.' { return "{tile.symbol} " }
  if marks.route.has(spot) { return "* " }
  has_signal = radio.is_linked(site, site.entrance, spot)
    or marks.serving.any(relay => radio.is_linked(site, relay, spot))
  if has_signal { ". " } else { "~ " }
}

// The route gives the position of a relay whose number doesn't fit.
fn relay_mark(symbol: Char, number: Int) -> Text {
  if number >= 100 { return "R+" }
  if number >= 10 { return "{number}" }
  if symbol == '.' { "R{number}" } else { "{symbol}{number}" }
}
