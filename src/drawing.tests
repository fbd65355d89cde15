// A building as its owner drew it, with README.md's models written out the slow way. It borrows a
// few plain records from the program, and none of its code, so the two can't share a slip.
import random { Rng }
import ./site { Decibels, Meters, Radio, Robot, Site, Spot }
import ./site_file

pub data Drawing {
  floors: Int,
  rows: Int,
  columns: Int,
  cells: Map<Spot, Char>,
  blocked: Map<Spot, Char>,  // the material that blocks each passage
  losses: Map<Char, Decibels>,
  cell_size: Meters,
  floor_height: Meters,
  robot: Robot,
  radio: Radio,
  dropped: List<Spot> = [],
  inside: Spot? = none,  // where the robot is, if the file says
}

pub const room_symbols = "ABCñ"

// Draws one to four floors, with every setting varied. A link reaches a few cells.
pub fn random_drawing(edit rng: Rng) -> Drawing {
  cell_size = Meters.units([50, 100, 100, 125, 200][rng.below(5)])
  signal_at_1m = Decibels.units(rng.between(-450, -300))
  reserve = rng.below(5)
  var drawing = Drawing {
    floors: 1 + rng.below(4),
    rows: 3 + rng.below(3),
    columns: 4 + rng.below(9),
    cells: Map(),
    blocked: Map(),
    losses: Map.of_pairs([
      ('#', Decibels.units(rng.between(100, 300))),
      ('=', Decibels.units(rng.between(1, 80))),
      ('_', Decibels.units(0)),
    ]),
    cell_size,
    floor_height: Meters.units(rng.between(200, 400)),
    robot: Robot {
      relays: rng.below(6),
      battery: reserve + rng.below(150),
      reserve,
      drive_cost: 1 + rng.below(3),
      stairs_cost: 1 + rng.below(6),
      drop_cost: rng.below(4),
      inspect_cost: [0, 1, 3, 30][rng.below(4)],
    },
    radio: Radio {
      signal_at_1m,
      weakest_signal: signal_at_1m - Decibels.units(rng.between(90, 220)),
      distance_loss: Decibels.units([200, 200, rng.between(150, 300)][rng.below(3)]),
      floor_loss: Decibels.units(rng.between(0, 150)),
    },
  }

  drawing.scatter_cells(edit rng)
  drawing
}

fn Drawing.scatter_cells(edit self, edit rng: Rng) {
  for floor in 0..@floors {
    for row in 0..@rows {
      for column in 0..@columns {
        @cells[Spot { floor, row, column }] = Char("...........#=_".bytes[rng.below(14)])
      }
    }
  }

  // A stairwell may go on up, or the next flight may start somewhere else.
  var stairs = (0, 0)
  for floor in 1..@floors {
    for flight in 0..=rng.below(2) {
      if flight > 0 or rng.chance(0.6) { stairs = (rng.below(@rows), rng.below(@columns)) }
      @cells[Spot { floor: floor - 1, row: stairs.0, column: stairs.1 }] = '^'
      @cells[Spot { floor, row: stairs.0, column: stairs.1 }] = '^'
    }
  }

  var places = @cells.keys().filter(spot => @cells[spot] != '^')
  rng.shuffle(edit places)
  for index, symbol in "@{room_symbols}".char_list() { @cells[places[index]] = symbol }
  for spot in @cells.keys() {
    if @is_open(spot) and @cells[spot] != '@' and rng.chance(0.05) {
      @blocked[spot] = if rng.chance(0.5) { '#' } else { '=' }
    }
  }
}

// Leaves up to four relays anywhere but in a wall, so some are buried, walled in or out of range.
pub fn Drawing.leave_relays(edit self, edit rng: Rng) {
  places = @cells.keys().filter(spot => not @losses.has(@cells[spot]))
  @dropped = List.filled_by(rng.below(5), _ => places[rng.below(places.size)])
}

// This is at most 9 dB, which every drawing's radios have to spare within a meter.
pub fn Drawing.ask_for_margin(edit self, edit rng: Rng) {
  @radio.margin = Decibels.units(1 + rng.below(90))
}

// Puts the robot in an open cell, which usually has contact.
pub fn Drawing.put_robot_inside(edit self, edit rng: Rng) {
  var places = @cells.keys().filter(spot => @is_open(spot))
  if rng.chance(0.9) { places.retain(spot => @has_contact(spot)) }
  @inside = rng.choice(places)
}

pub fn Drawing.start(self) -> Spot { @inside else @find('@') }

// This is before any new relay is dropped.
pub fn Drawing.has_contact(self, spot: Spot) -> Bool {
  @strongest_chain(@dropped, spot) >= @radio.weakest_signal
}

pub fn position(spot: Spot) -> Text { "{spot.floor + 1},{spot.row + 1},{spot.column + 1}" }

pub fn Drawing.site_text(self) -> Text {
  var text = """
    relays {@robot.relays}
    battery {@robot.battery}
    reserve {@robot.reserve}
    drive_cost {@robot.drive_cost}
    stairs_cost {@robot.stairs_cost}
    drop_cost {@robot.drop_cost}
    inspect_cost {@robot.inspect_cost}
    cell_size {@cell_size}
    floor_height {@floor_height}
    signal_at_1m {@radio.signal_at_1m}
    weakest_signal {@radio.weakest_signal}
    distance_loss {@radio.distance_loss}
    floor_loss {@radio.floor_loss}

    """
  if @radio.margin > 0 { text.add("margin {@radio.margin}\n") }
  for symbol, loss in @losses { text.add("material {symbol} {loss}\n") }
  for symbol in room_symbols.chars { text.add("room {symbol} Sala\n") }
  for spot, material in @blocked { text.add("blocked {material} {position(spot)}\n") }
  if @inside is some(spot) { text.add("robot {position(spot)}\n") }
  for spot in @dropped { text.add("dropped {position(spot)}\n") }
  for floor in 0..@floors {
    text.add("floor\n")
    for row in 0..@rows {
      for column in 0..@columns { text.push_char(@cells[Spot { floor, row, column }]) }
      text.add("\n")
    }

    text.add("end\n")
  }

  text
}

// This is what the program makes of the drawing.
pub fn Drawing.site(self) -> Site {
  site_file.parse(@site_text()) catch e { panic("the drawing is wrong: {e.message}") }
}

pub fn Drawing.is_open(self, spot: Spot) -> Bool {
  @cells.get(spot) is some(symbol) and not @losses.has(symbol) and not @blocked.has(spot)
}

pub fn Drawing.has_stairs(self, spot: Spot) -> Bool { @is_open(spot) and @cells[spot] == '^' }

pub fn Drawing.signal(self, a: Spot, b: Spot) -> Decibels {
  (low, high) = (min(a.floor, b.floor), max(a.floor, b.floor))
  walls = max(@walls_between(a, b), @walls_between(b, a))
  var slabs: Decibels = 0
  for floor in low..high {
    (from, to) = (Spot { ..a, floor }, Spot { ..b, floor })
    is_stairwell = from == to and @has_stairs(from) and @has_stairs(Spot { ..a, floor: floor + 1 })
    if not is_stairwell { slabs += @radio.floor_loss }
  }

  across = F64(a.row - b.row).hypot(F64(a.column - b.column)) * F64(@cell_size)
  meters = across.hypot(F64(high - low) * F64(@floor_height))
  fading = 10.0 * F64(@radio.distance_loss) * meters.ln() / F64(10).ln()

  // The float's own error mustn't round a whole number of tenths up to the next.
  tenths = if meters <= 1.0 { 0 } else { (fading - 1e-11).ceil().to_int_clamped(0, 99_999) }
  @radio.signal_at_1m - Decibels.units(tenths) - slabs - walls
}

fn Drawing.walls_between(self, from: Spot, to: Spot) -> Decibels {
  steps = max((to.row - from.row).abs(), (to.column - from.column).abs())
  var loss = @heaviest(from, to.floor), last = from
  for step in 1..=steps {
    row = from.row + nearest((to.row - from.row) * step, steps)
    column = from.column + nearest((to.column - from.column) * step, steps)
    if row != last.row and column != last.column {
      loss += min(
        @heaviest(Spot { ..last, row }, to.floor),
        @heaviest(Spot { ..last, column }, to.floor),
      )
    }

    last = Spot { ..last, row, column }
    loss += @heaviest(last, to.floor)
  }

  loss
}

fn nearest(numerator: Int, denominator: Int) -> Int {
  (F64(numerator) / F64(denominator)).round().to_int_clamped(-999, 999)
}

// Returns the greatest loss in a spot, or in any straight above or below it as far as `last_floor`.
fn Drawing.heaviest(self, spot: Spot, last_floor: Int) -> Decibels {
  var loss: Decibels = 0
  for floor in min(spot.floor, last_floor)..=max(spot.floor, last_floor) {
    loss = max(loss, @loss_in(Spot { ..spot, floor }))
  }

  loss
}

pub fn Drawing.loss_in(self, spot: Spot) -> Decibels {
  @losses.get(@blocked.get(spot) else @cells[spot]) else 0
}

pub fn Drawing.find(self, symbol: Char) -> Spot {
  @cells.keys().first_where(spot => @cells[spot] == symbol) else panic("no cell is {symbol}")
}

// Tries the relays in every order, and returns the weakest link of the best chain to the operator.
pub fn Drawing.strongest_chain(self, relays: [Spot], from: Spot) -> Decibels {
  var best = @signal(from, @find('@'))
  for index, relay in relays {
    first_link = @signal(from, relay)
    if first_link <= best or @blocked.has(relay) { continue }
    onward = @strongest_chain(relays[..index] + relays[index + 1..], relay)
    best = max(best, min(first_link, onward))
  }

  best
}

// Returns each link's signal in a chain, where a hop is a relay's position, or none for the
// operator. It's none unless the chain ends at the operator, and visits no radio twice, nor a
// buried one.
pub fn Drawing.signals_along(self, relays: [Spot], from: Spot, hops: [Size?]) -> List<Decibels>? {
  if hops.last() is not some(none) or Set.of(hops).size < hops.size { return none }
  var signals = List<Decibels>(), near = from
  for hop in hops {
    far = if hop is some(relay) { try relays.get(relay) } else { @find('@') }
    if @blocked.has(far) { return none }
    signals.push(@signal(near, far))
    near = far
  }

  signals
}

// The words that the directions use, each with its floors up, rows down and columns across.
pub table Heading | up: Int | down: Int | across: Int {
  north           | 0       | -1        | 0
  south           | 0       | 1         | 0
  east            | 0       | 0         | 1
  west            | 0       | 0         | -1
  upstairs        | 1       | 0         | 0
  downstairs      | -1      | 0         | 0
}

// Returns where a move ends and the battery that it takes, or none if the robot can't make it.
pub fn Drawing.drive(self, from: Spot, heading: Heading) -> (Spot, Int)? {
  to = Spot {
    floor: from.floor + heading.up,
    row: from.row + heading.down,
    column: from.column + heading.across,
  }

  if not @is_open(to) { return none }
  if heading.up == 0 { return (to, @robot.drive_cost) }
  if @has_stairs(from) and @has_stairs(to) { (to, @robot.stairs_cost) } else { none }
}

// Returns the least battery to drive to a room, inspect it and drive out, with no radio.
pub fn Drawing.round_trip(self, room: Char) -> Int? {
  there = try @cheapest_drive(@start(), @find(room), _ => true)
  there + @robot.inspect_cost + (try @cheapest_drive(@find(room), @find('@'), _ => true))
}

pub fn Drawing.cheapest_drive(self, start: Spot, end: Spot, may_enter: fn(Spot) -> Bool) -> Int? {
  var costs = Map.of_pairs([(start, 0)]), has_changed = true
  while replace(edit has_changed, false) {
    for from in costs.keys() {
      for heading in Heading.all {
        (to, cost) = @drive(from, heading) else continue
        if costs.get(to) is some(known) and known <= costs[from] + cost { continue }
        if not may_enter(to) { continue }
        costs[to] = costs[from] + cost
        has_changed = true
      }
    }
  }

  costs.get(end)
}
