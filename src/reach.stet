// What it means for a room to be certainly out of reach, and why a survey is enough to tell. These
// hold for every route that the robot could drive, whatever its radio does.
import ./plan { Step, is_round_trip, is_route }
import ./site { Site, Spot, legal_cost }
import ./terrain { Terrain, entrance_node, is_closed, is_survey, never_overstates }

// No route ever stands in the room, on any battery.
pub spec fn is_cut_off(site: Site, room: Size) -> Bool {
  room < site.rooms.size and every steps: List<Step> {
    if is_route(site, steps) {
      every step in steps { step.spot != site.rooms[room].spot }
    }
  }
}

// Every route that inspects the room and comes back out uses this much battery, or more.
pub spec fn takes_at_least(site: Site, room: Size, battery: Int) -> Bool {
  every steps: List<Step> {
    if is_round_trip(site, steps) and inspects(steps, room) { used(site, steps) >= battery }
  }
}

spec fn inspects(steps: [Step], room: Size) -> Bool {
  any step in steps { step.order == :inspect(room) }
}

spec fn used(site: Site, steps: [Step]) -> Int {
  site.robot.battery - (steps.last()?.battery_left else site.robot.battery)
}

// Returns the least battery that any trip to a room takes, or none if no passage leads to it.
pub fn round_trip(site: Site, terrain: Terrain, room: Size) -> Int? {
  proved require is_survey(site, terrain)
  claim match result {
    none => is_cut_off(site, room)
    some(battery) => takes_at_least(site, room, battery)
  }

  start = terrain.start_node()

  // A route starts in the terrain, and no move leads out of it.
  prove every steps: List<Step> {
    if is_route(site, steps) {
      every step in steps { terrain.spots.has(step.spot) }
    }
  }

  distances = (try terrain.rooms[room]).distances
  prove every steps: List<Step> {
    if is_round_trip(site, steps) and inspects(steps, room) {
      used(site, steps) >= distances[start] + distances[0] + site.robot.inspect_cost
    }
  } by {
    pays_its_way(site, terrain.spots, distances, start, room, steps, steps.size - 1)
  }

  distances[start] + distances[entrance_node] + site.robot.inspect_cost
}

// Before the inspection, the robot has paid for however much nearer to the room it has come. After
// it, the robot has paid for the way there, the inspection, and however far from the room it is.
proof fn pays_its_way(
  site: Site,
  spots: [Spot],
  distances: [Int],
  start: Int,
  room: Size,
  steps: [Step],
  last: Int,
) {
  require is_route(site, steps) and 0 <= last < steps.size
  require spots.find(site.start) == start and every step in steps { spots.has(step.spot) }
  require room < site.rooms.size and never_overstates(site, spots, site.rooms[room].spot, distances)

  spec distance = distances[spots.find(steps[last].spot) else 0]
  spec spent = site.robot.battery - steps[last].battery_left
  claim spent >= distances[start] - distance
  claim if inspects(steps[..last + 1], room) {
    spent >= distances[start] + site.robot.inspect_cost + distance
  }

  if last > 0 {
    pays_its_way(site, spots, distances, start, room, steps, last - 1)
    prove legal_cost(site, steps[last - 1].spot, steps[last].spot)
      == legal_cost(site, steps[last].spot, steps[last - 1].spot)
  }
}
