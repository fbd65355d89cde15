// Does what an operator does: drives by a report's printed directions, on the drawing. Then it
// checks the rest of the report against that drive. It uses none of the program's code.
import ./drawing { Drawing, Heading, position }
import ./site { Decibels, Spot }

// The state after an action. `relays` were down before it, and give a chain as good as `weakest`.
pub data Visit { action: Text, spot: Spot, battery: Int, relays: List<Spot>, weakest: Decibels }

pub data Rehearsal {
  drawing: Drawing,
  rooms: List<Char>,  // the rooms that were asked for
  visits: List<Visit> = [],
  relays: List<Spot> = [],
  inspected: List<Char> = [],
}

// The report has to be one that lists every step.
pub fn rehearse(drawing: Drawing, rooms: Str, report: Str) -> Rehearsal {
  var rehearsal = Rehearsal { drawing, rooms: rooms.char_list(), relays: drawing.dropped }
  rehearsal.follow_directions(section(report, "Route"))
  rehearsal.check_summary(report)
  rehearsal.check_margin(report)
  rehearsal.check_maps(report)
  rehearsal.check_steps_and_links(report)
  rehearsal.check_missed_rooms(section(report, "Out of reach"))
  expect report.contains("No room is out of reach.") == rehearsal.missed().is_empty()
  rehearsal
}

// Returns the lines below a title, without their indentation.
fn section(report: Str, title: Str) -> List<Str> {
  found = report.split_text("\n\n").first_where(part => part.starts_with(title)) else return []
  found.lines()[1..].map(line => line.trim())
}

fn Rehearsal.here(self) -> read Visit { @visits[@visits.size - 1] }

fn Rehearsal.new_relays(self) -> Int { @relays.size - @drawing.dropped.size }

fn Rehearsal.missed(self) -> List<Char> { @rooms.filter(room => not @inspected.has(room)) }

fn Rehearsal.arrive(edit self, action: Str, spot: Spot, cost: Int) {
  battery = (@visits.last()?.battery else @drawing.robot.battery) - cost
  weakest = @drawing.strongest_chain(@relays, spot)
  expect battery >= @drawing.robot.reserve and weakest >= @drawing.radio.weakest_signal
  @visits.push(Visit { action, spot, battery, relays: @relays, weakest })
}

fn Rehearsal.follow_directions(edit self, lines: [Str]) {
  entrance = @drawing.find('@')
  start = @drawing.start()
  expect lines.first()
    == if start == entrance {
      "Start at the entrance, {position(entrance)}."
    } else {
      "Start at {position(start)}."
    }

  @arrive("Start", start, 0)
  for line in lines[1..lines.size - 1] {
    if line.starts_with("Drive ") {
      @drive(line)
      continue
    }

    if line.starts_with("Drop ") { @drop_relay() } else { @inspect_room() }
    Visit { action, spot, battery, .. } = @here()
    expect line == "{action} at {position(spot)}, leaving {battery} battery."
  }

  expect lines.last() == "Finish at the entrance." and @here().spot == entrance
}

fn Rehearsal.drive(edit self, line: Str) {
  (runs, signal) = line.trim_prefix("Drive ").cut_text(" (weakest link ")
  first = @visits.size
  for run in runs.split_text(", ") {
    [digits, word] = run.words().list() else panic("can't read `{run}`")
    (some(count), some(heading)) =
      (digits.to_int(), Heading.from_name(word)) else panic("can't read `{run}`")
    for _ in 0..count {
      (to, cost) =
        @drawing.drive(@here().spot, heading) else panic("the robot is stuck in `{line}`")
      @arrive("Drive {word}", to, cost)
    }
  }

  expect signal == "{weakest_of(@visits[first..])} dBm)."
}

fn weakest_of(visits: [Visit]) -> Decibels {
  visits.map(visit => visit.weakest).min() else panic("there's nowhere to drive")
}

fn Rehearsal.drop_relay(edit self) {
  expect @new_relays() < @drawing.robot.relays
  spot = @here().spot
  @arrive("Drop R{@relays.size + 1}", spot, @drawing.robot.drop_cost)
  @relays.push(spot)
}

fn Rehearsal.inspect_room(edit self) {
  spot = @here().spot
  room = @drawing.cells[spot]
  expect @missed().has(room)
  @arrive("Inspect {room} (Sala)", spot, @drawing.robot.inspect_cost)
  @inspected.push(room)
}

fn Rehearsal.check_summary(self, report: Str) {
  robot = @drawing.robot
  left = @here().battery
  before = if @drawing.dropped.size > 0 { ", {@drawing.dropped.size} already down" } else { "" }
  radio = @drawing.radio
  margin = if radio.margin == 0 { "" } else { ", margin {radio.margin}" }
  expect report.lines()[..4] == [
    "Rooms:   {@inspected.size} of {@rooms.size} inspected",
    "Relays:  {@new_relays()} of {robot.relays} dropped{before}",
    "Battery: {robot.battery - left} of {robot.battery} used, {left} left (reserve {robot.reserve})",
    "Signal:  {weakest_of(@visits)} dBm at worst (a link needs {radio.weakest_signal}{margin})",
  ]
}

// A route without the margin has to say so. If any drive straight out would do, it has to be the
// strongest of those.
fn Rehearsal.check_margin(self, report: Str) {
  weakest = weakest_of(@visits)
  to_spare = weakest - @drawing.radio.weakest_signal
  if to_spare >= @drawing.radio.margin {
    expect report.lines()[4] == ""
    return
  }

  expect report.lines()[4]
    == "Warning: no way out was found that keeps the margin, so this plan only drives out, "
      + "with {to_spare} dB to spare."
  (start, entrance) = (@drawing.start(), @drawing.find('@'))
  expect start != entrance and @inspected.is_empty()
  too_weak = if @new_relays() == 0 { weakest } else { @drawing.radio.weakest_signal - 0.1 }
  stronger = @drawing.cheapest_drive(start, entrance, spot => {
    @drawing.strongest_chain(@drawing.dropped, spot) > too_weak
  })

  usable = @drawing.robot.battery - @drawing.robot.reserve
  expect @visits[0].weakest == too_weak or not (stronger is some(cost) and cost <= usable)
}

// Returns a table's rows, without its heading, and with one space between words.
fn table_rows(report: Str, title: Str) -> List<Text> {
  rows = section(report, title).map(line => line.words().list().join(" "))
  if rows.is_empty() { [] } else { rows[1..] }
}

fn Rehearsal.check_steps_and_links(self, report: Str) {
  rows = table_rows(report, "Every step")
  expect rows.size == @visits.size
  var links = List<Text>()
  for index, visit in @visits {
    (state, chain) = rows[index].cut_text(" robot ")
    expect state == "{index} {visit.action} {position(visit.spot)} {visit.battery}"
    (to, signal) = @check_chain(visit, chain else "")
    link = "{position(visit.spot)} {to} {signal} {signal - @drawing.radio.weakest_signal}"
    if visit.action.strip_prefix("Drop ") is some(relay) { links.push("{relay} {link}") }
    if visit.action.strip_prefix("Inspect ") is some(room) { links.push("robot in {room} {link}") }
  }

  printed = table_rows(report, "Links")
  for relay in 0..@drawing.dropped.size { expect @fair_link_rows(relay).has(printed[relay]) }
  expect printed[@drawing.dropped.size..] == links
}

// Returns each row that would be right for a relay that's already down, since chains may tie.
fn Rehearsal.fair_link_rows(self, relay: Size) -> List<Text> {
  spot = @drawing.dropped[relay]
  others = @drawing.dropped[..relay] + @drawing.dropped[relay + 1..]
  best = @drawing.strongest_chain(others, spot)
  needed = @drawing.radio.weakest_signal
  from = "R{relay + 1} {position(spot)}"
  if @drawing.blocked.has(spot) or best < needed { return ["{from} none - -"] }

  var rows = List<Text>()
  if @drawing.signal(spot, @drawing.find('@')) == best {
    rows.push("{from} operator {best} {best - needed}")
  }

  for other, far in @drawing.dropped {
    if other == relay or @drawing.blocked.has(far) { continue }
    signal = @drawing.signal(spot, far)
    if min(signal, @drawing.strongest_chain(others, far)) == best {
      rows.push("{from} R{other + 1} {signal} {signal - needed}")
    }
  }

  rows
}

// Checks a chain such as "(-40.0) R1 (-46.1) operator", and returns its first radio and signal.
fn Rehearsal.check_chain(self, visit: Visit, chain: Str) -> (Text, Decibels) {
  names = chain.words().filter(word => not word.starts_with("("))
  hops = names.map(name => if name == "operator" { none } else { relay_index(name) })
  signals = @drawing.signals_along(visit.relays, visit.spot, hops) else panic("no chain: {chain}")
  expect chain == List.filled_by(names.size, hop => "({signals[hop]}) {names[hop]}").join(" ")
  expect signals.min() == visit.weakest
  (names[0], signals[0])
}

fn relay_index(name: Str) -> Size? {
  (name.strip_prefix("R")?.to_int() else panic("`{name}` isn't a radio")) - 1
}

fn Rehearsal.check_missed_rooms(self, lines: [Str]) {
  expect lines.size == @missed().size
  usable = @drawing.robot.battery - @drawing.robot.reserve
  for index, room in @missed() {
    (place, reason) = lines[index].cut_text(": ")
    expect place == "{room} (Sala) at {position(@drawing.find(room))}"
    least = @drawing.round_trip(room)
    expect (reason == "no open passage leads there.") == (least is none)
    if least is some(battery) and battery > usable {
      expect reason == "the round trip takes at least {battery} battery, and {usable} can be used."
    }
  }
}

fn Rehearsal.check_maps(self, report: Str) {
  for floor in 0..@drawing.floors {
    var expected = List<Text>()
    for row in 0..@drawing.rows {
      marks = List.filled_by(@drawing.columns, column => @mark(Spot { floor, row, column }))
      expected.push("{row + 1} {marks.join("")}".trim())
    }

    for index, spot in @relays {
      if spot.floor == floor and not @mark(spot).ends_with("{index + 1}") {
        expected.push("R{index + 1} is at {position(spot)}, under another mark.")
      }
    }

    expect section(report, "Floor {floor + 1}")[1..].join("\n") == expected.join("\n")
  }
}

// What the legend says that a cell should show.
fn Rehearsal.mark(self, spot: Spot) -> Text {
  drawn = @drawing.cells[spot]
  is_named = drawn is '@' | '^' or @rooms.has(drawn)
  if @missed().has(drawn) { return "{drawn}!" }
  if @drawing.blocked.has(spot) { return "!!" }
  if not @drawing.is_open(spot) { return "{drawn}{drawn}" }
  if @relays.find(spot) is some(index) { return "{if is_named { drawn } else { 'R' }}{index + 1}" }
  if is_named { return "{drawn} " }
  if @visits.any(visit => visit.spot == spot) { return "* " }
  if @drawing.strongest_chain(@relays, spot) >= @drawing.radio.weakest_signal { ". " } else { "~ " }
}
