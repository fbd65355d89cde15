import ./helpers { site_of }
import ./reach { round_trip }

fn round_trips(settings: Str, floors: [Str]) -> List<Int?> {
  site = site_of("relays 0, battery 0, {settings}", floors)
  terrain = survey(site)
  List.filled_by(site.rooms.size, room => round_trip(site, terrain, room))
}

test "a round trip goes around walls and blocked passages" {
  floor = "@.A#B .#.## ...#."
  expect round_trips("inspect_cost 5", [floor]) == [9, none]
  expect round_trips("blocked = 1,1,2", [floor]) == [12, none]
  expect round_trips("blocked = 1,1,3", [floor]) == [none, none]
}

test "a way over another floor is taken only if it's cheaper" {
  floors = ["@^#^A .###. .....", ".^.^. ##### #####"]
  expect round_trips("stairs_cost 1", floors) == [12]
  expect round_trips("stairs_cost 3", floors) == [16]
}
