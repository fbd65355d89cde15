// What it means for a room, or the entrance, to be certainly out of reach, and why a survey is
// enough to tell. These hold for every route that the robot could drive, whatever its radio does.
import ./plan { Step, is_round_trip, is_route }
import ./site { Site, Spot, legal_cost }
import ./terrain { Terrain, distances_out, entrance_node, is_closed, is_survey }
import ./terrain { never_overstates, never_overstates_within }

// No route ever stands in the room, on any battery.
pub spec fn is_cut_off(site: Site, room: Size) -> Bool {
  room < site.rooms.size and every steps: List<Step> {
    if is_route(site, steps) {
      every step in steps { step.spot != site.rooms[room].spot }
    }
  }
}

// Every route that inspects the room and comes back out uses this much battery, or more.
pub spec fn takes_at_least(site: Site, room: Size, battery: Int) -> Bool {
  every steps: List<Step> {
    if is_round_trip(site, steps) and inspects(steps, room) { used(site, steps) >= battery }
  }
}

spec fn inspects(steps: [Step], room: Size) -> Bool {
  any step in steps { step.order == :inspect(room) }
}

pub spec fn used(site: Site, steps: [Step]) -> Int {
  site.robot.battery - (steps.last()?.battery_left else site.robot.battery)
}

// Returns the least battery that any trip to a room takes, or none if no passage leads to it.
pub fn round_trip(site: Site, terrain: Terrain, room: Size) -> Int? {
  proved require is_survey(site, terrain)
  claim match result {
    none => is_cut_off(site, room)
    some(battery) => takes_at_least(site, room, battery)
  }

  start = terrain.start_node()

  // A route starts in the terrain, and no move leads out of it.
  prove every steps: List<Step> {
    if is_route(site, steps) {
      every step in steps { terrain.spots.has(step.spot) }
    }
  }

  distances = (try terrain.rooms[room]).distances
  prove every steps: List<Step> {
    if is_round_trip(site, steps) and inspects(steps, room) {
      used(site, steps) >= distances[start] + distances[0] + site.robot.inspect_cost
    }
  } by {
    pays_its_way(site, terrain.spots, distances, start, room, steps, steps.size - 1)
  }

  distances[start] + distances[entrance_node] + site.robot.inspect_cost
}

// Before the inspection, the robot has paid for however much nearer to the room it has come. After
// it, the robot has paid for the way there, the inspection, and however far from the room it is.
proof fn pays_its_way(
  site: Site,
  spots: [Spot],
  distances: [Int],
  start: Int,
  room: Size,
  steps: [Step],
  last: Int,
) {
  require is_route(site, steps) and 0 <= last < steps.size
  require spots.find(site.start) == start and every step in steps { spots.has(step.spot) }
  require room < site.rooms.size and never_overstates(site, spots, site.rooms[room].spot, distances)

  spec distance = distances[spots.find(steps[last].spot) else 0]
  spec spent = site.robot.battery - steps[last].battery_left
  claim spent >= distances[start] - distance
  claim if inspects(steps[..last + 1], room) {
    spent >= distances[start] + site.robot.inspect_cost + distance
  }

  if last > 0 {
    pays_its_way(site, spots, distances, start, room, steps, last - 1)
    prove legal_cost(site, steps[last - 1].spot, steps[last].spot)
      == legal_cost(site, steps[last].spot, steps[last - 1].spot)
  }
}

// Returns the least battery that a route to the entrance takes if it keeps to the allowed spots.
pub fn least_to_get_out(site: Site, terrain: Terrain, allowed: Set<Spot>) -> Int {
  proved require is_survey(site, terrain)
  claim every steps: List<Step> {
    if is_round_trip(site, steps) and steps.all(step => allowed.has(step.spot)) {
      used(site, steps) >= result
    }
  }

  start = terrain.start_node()
  distances = distances_out(site, terrain, allowed)
  prove every steps: List<Step> {
    if is_round_trip(site, steps) and steps.all(step => allowed.has(step.spot)) {
      used(site, steps) >= distances[start]
    }
  } by {
    pays_to_get_out(site, terrain.spots, allowed, distances, steps, 0)
  }

  distances[start]
}

// A move can be made in either direction, so a route that ends in the terrain was never outside it.
pub proof fn stays_in_terrain(site: Site, spots: [Spot], steps: [Step], first: Int) {
  require is_round_trip(site, steps) and 0 <= first < steps.size
  require spots.first() == site.entrance and is_closed(site, spots)
  decreases steps.size - first
  claim every i in first..steps.size { spots.has(steps[i].spot) }

  if first + 1 < steps.size { stays_in_terrain(site, spots, steps, first + 1) }
}

// From any step on, the robot has yet to pay for its distance from the entrance.
proof fn pays_to_get_out(
  site: Site,
  spots: [Spot],
  allowed: Set<Spot>,
  distances: [Int],
  steps: [Step],
  first: Int,
) {
  require is_round_trip(site, steps) and 0 <= first < steps.size
  require spots.first() == site.entrance
    and never_overstates_within(site, spots, allowed, distances)
  require every step in steps { spots.has(step.spot) and allowed.has(step.spot) }
  decreases steps.size - first
  claim steps[first].battery_left - steps[steps.size - 1].battery_left
    >= distances[spots.find(steps[first].spot) else 0]

  if first + 1 < steps.size {
    pays_to_get_out(site, spots, allowed, distances, steps, first + 1)
    prove legal_cost(site, steps[first].spot, steps[first + 1].spot)
      == legal_cost(site, steps[first + 1].spot, steps[first].spot)
  }
}
