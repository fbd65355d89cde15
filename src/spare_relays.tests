import ./helpers { site_of }
import ./terrain { survey }

// Spends the relays of a trip that inspects room A, and so far drops none.
fn rank_after(supplies: Str, floor: Str, work: Int = 1_000_000) -> (Int, Int, Int) {
  site = site_of("weakest_signal -50, {supplies}", [floor])
  terrain = survey(site)
  var navigator = Navigator(site, terrain)
  trip = drive(edit navigator, [Stop { node: terrain.room(0).node, task: :inspect(0) }])
  goal = Goal {
    rooms: List.filled_by(site.rooms.size, room => room),
    relay_limit: site.robot.relays,
  }

  spend(site, terrain, goal, trip, Budget { rounds: 4800, work }).rank()
}

test "spare relays go to one room after another, while they and the battery last" {
  wings = "B.....@A....C"
  expect rank_after("relays 2, battery 24", wings) == (3, -2, -24)
  expect rank_after("relays 2, battery 23", wings) == (2, -1, -12)
  expect rank_after("relays 1, battery 24", wings) == (2, -1, -12)
  expect rank_after("relays 2, battery 11", wings) == (1, 0, -2)
}

test "a room that the same new relay serves is inspected too" {
  expect rank_after("relays 1, battery 99", "@A...BC") == (3, -1, -12)
}

test "a main search that did little work leaves little for this" {
  expect rank_after("relays 1, battery 99", "@A...BC", work: 100) == (1, 0, -2)
}
