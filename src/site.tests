// Two floors of one row, each drawn as ".^#X".
fn two_floors() -> Site {
  row: List<Tile> = [
    Tile { symbol: '.', ground: :open },
    Tile { symbol: '^', ground: :stairs },
    Tile { symbol: '#', ground: :wall },
    Tile { symbol: '.', ground: :blocked },
  ]
  Site {
    floor_names: ["lower", "upper"],
    rows: 1,
    columns: 4,
    tiles: row + row,
    entrance: at(0, 0),
    start: at(0, 0),
    rooms: [],
    robot: Robot { relays: 0, battery: 0, drive_cost: 2, stairs_cost: 7 },
    radio: Radio {},
  }
}

fn at(floor: Int, column: Int) -> Spot { Spot { floor, row: 0, column } }

test "the robot drives to a neighbor or takes the stairs, and makes no other move" {
  from = at(each(-1..3), each(-1..5))
  to = at(each(-1..3), each(-1..5))
  expected: MoveCost? = match (min(from.label(), to.label()), max(from.label(), to.label())) {
    ("1,1,1", "1,1,2") | ("2,1,1", "2,1,2") => 2
    ("1,1,2", "2,1,2") => 7
    else => none
  }

  expect two_floors().move_cost(from, to) == expected
}
