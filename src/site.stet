// A building, and the robot and radios that are sent into it.

pub type Decibels = Decimal(1)
pub type Meters = Decimal(2)

// These ranges are far beyond any real equipment. They keep the sums from overflowing.
pub type Loss = Decibels where 0 <= it <= 1000
pub type Signal = Decibels where -1000 <= it <= 1000
pub type Length = Meters where 0.01 <= it <= 1000
pub type Amount = Int where 0 <= it <= 1_000_000_000
pub type MoveCost = Int where 1 <= it <= 1_000_000_000

// No link is stronger than this. A real one is well below 0 dBm, so more is a missing minus sign.
pub type StrongestSignal = Signal where it <= 0

// Its upper limit depends on the radio, and is checked once the options are applied.
pub type Margin = Decibels where it >= 0, "can't be negative"

// A cell's position. All three count from 0 here, and from 1 wherever a user sees them.
pub data Spot { floor: Int, row: Int, column: Int }

pub fn Spot.label(self) -> Text { "{@floor + 1},{@row + 1},{@column + 1}" }

pub type Ground = open | stairs | wall | blocked

// `symbol` is the character that the cell was drawn with.
pub data Tile { symbol: Char, ground: Ground, loss: Loss = 0 }

// A room is done if it was inspected before this plan.
pub data Room { symbol: Char, name: Text, spot: Spot, is_done: Bool = false }

pub data Robot {
  relays: Amount,
  battery: Amount,
  reserve: Amount = 0,
  drive_cost: MoveCost = 1,
  stairs_cost: MoveCost = 10,
  drop_cost: Amount = 0,
  inspect_cost: Amount = 0,
}

pub fn Robot.usable_battery(self) -> Int { @battery - @reserve }

// The operator, the relays and the robot all have the same radio.
pub data Radio {
  signal_at_1m: StrongestSignal = -40,
  weakest_signal: Signal = -85,
  distance_loss: Loss = 20,  // for each tenfold distance
  floor_loss: Loss = 20,
  margin: Margin = 0,  // what a route's links should have to spare above `weakest_signal`
}

pub fn Radio.weakest_with_margin(self) -> Decibels { @weakest_signal + @margin }

pub data Site {
  floor_names: List<Text>,
  rows: Size,
  columns: Size,
  tiles: List<Tile>,  // floor by floor, and then row by row
  cell_size: Length = 1,
  floor_height: Length = 3,
  entrance: Spot,
  start: Spot,               // where the robot is now
  dropped: List<Spot> = [],  // the relays that are already down, buried ones too
  rooms: List<Room>,
  robot: Robot,
  radio: Radio,
}

pub fn Site.starts_inside(self) -> Bool { @start != @entrance }

pub fn Site.with_margin_less(self, shortfall: Margin) -> Site {
  Site { ..self, radio: Radio { ..@radio, margin: @radio.margin - shortfall } }
}

// The other rooms become plain floor, or the map would show them as inspected.
pub fn Site.keep_rooms(edit self, is_wanted: fn(Room) -> Bool) {
  for room in @rooms {
    index = @index(room.spot)
    if not is_wanted(room) { @tiles[index].symbol = '.' }
  }

  @rooms.retain(is_wanted)
}

pub fn Site.contains(self, spot: Spot) -> Bool {
  0 <= spot.floor < @floor_names.size and 0 <= spot.row < @rows and 0 <= spot.column < @columns
}

pub fn Site.index(self, spot: Spot) -> Int {
  (spot.floor * @rows + spot.row) * @columns + spot.column
}

// Returns every cell's position, in the order of `tiles`.
pub fn Site.spots(self) -> List<Spot> {
  List.filled_by(@tiles.size, index => Spot {
    floor: index / (@rows * @columns),
    row: index / @columns % @rows,
    column: index % @columns,
  })
}

pub fn Site.tile(self, spot: Spot) -> Tile { @tiles[@index(spot)] }

pub fn Site.is_passable(self, spot: Spot) -> Bool {
  @contains(spot) and @tile(spot).ground is :open | :stairs
}

pub fn Site.is_stairs(self, spot: Spot) -> Bool {
  @contains(spot) and @tile(spot).ground is :stairs
}

// A relay in a blocked cell is buried, and never serves.
pub fn Site.is_blocked(self, spot: Spot) -> Bool {
  claim result == is_buried(self, spot)

  @contains(spot) and @tile(spot).ground is :blocked
}

pub spec fn is_buried(site: Site, relay: Spot) -> Bool {
  ground(site, relay.floor, relay.row, relay.column) is some(:blocked)
}

// Returns the battery that one move takes, or none if the robot can't make it.
pub fn Site.move_cost(self, from: Spot, to: Spot) -> MoveCost? {
  claim result == legal_cost(self, from, to)

  if not @is_passable(from) or not @is_passable(to) { return none }
  across = (from.row - to.row).abs() + (from.column - to.column).abs()
  up = (from.floor - to.floor).abs()
  if across == 1 and up == 0 { return @robot.drive_cost }
  if across == 0 and up == 1 and @is_stairs(from) and @is_stairs(to) { return @robot.stairs_cost }
  none
}

// This says again what a move is, without the code above, so that a slip there can't hide.
pub spec fn legal_cost(site: Site, from: Spot, to: Spot) -> Int? {
  match (
    ground(site, from.floor, from.row, from.column),
    ground(site, to.floor, to.row, to.column),
  ) {
    (some(:stairs), some(:stairs))
      if (from.floor - to.floor).abs() == 1 and from.row == to.row and from.column == to.column =>
        site.robot.stairs_cost
    (some(:open | :stairs), some(:open | :stairs))
      if from.floor == to.floor
        and (from.row - to.row).abs() + (from.column - to.column).abs() == 1 =>
          site.robot.drive_cost
    else => none
  }
}

pub spec fn ground(site: Site, floor: Int, row: Int, column: Int) -> Ground? {
  if not (0 <= floor < site.floor_names.size) { return none }
  if not (0 <= row < site.rows and 0 <= column < site.columns) { return none }
  site.tiles.get((floor * site.rows + row) * site.columns + column)?.ground
}
