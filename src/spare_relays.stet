// Spends the relays that a trip would bring home on rooms that it misses.
import parallel
import random { Rng }
import ./budget { Budget }
import ./navigator { Navigator }
import ./relay_beam { Crossing, best_layout }
import ./search { Goal, improve, searches }
import ./site { Amount, Robot, Site }
import ./terrain { Terrain }
import ./trip { Stop, Trip, drive }

// These shares keep all of this to about a tenth of the main search's time. A round of the beam
// search tries one layout.
fn for_beam(share: Budget) -> Budget { Budget { rounds: share.rounds / 4, work: share.work / 10 } }

fn for_shortening(share: Budget) -> Budget {
  Budget { rounds: share.rounds / 12, work: share.work / 20 }
}

// A trip in a new order may be shorter, but seldom by more than one part in this many.
const saving_divisor = 5

// Returns the trip as it is, unless one with more rooms is found. `budget` is what the main search
// took. Its rounds can be very cheap, so what's done here is limited by its work as well.
pub fn spend(site: Site, terrain: Terrain, goal: Goal, take trip: Trip, budget: Budget) -> Trip {
  if trip.relay_count() >= goal.relay_limit { return trip }
  wanted = goal.rooms.filter(room => {
    not trip.inspects(room) and not affordable_legs(site.robot, terrain, trip, room).is_empty()
  })

  if wanted.is_empty() { return trip }

  // A room is tried from the latest leg, which has the most relays in place, then from the
  // cheapest, and then from any.
  count = max(searches, 2 * wanted.size)
  found = parallel.filled_by(count, seed => {
    var navigator = Navigator(site, terrain), rng = random.new(seed)
    room = wanted[seed % wanted.size]
    legs = affordable_legs(site.robot, terrain, trip, room)
    leg = try match seed / wanted.size {
      0 => legs.max()
      1 => legs.first()
      else => rng.choice(legs)
    }

    share = budget.part(count)
    longer = try with_room(edit navigator, edit rng, goal, trip, room, leg, for_beam(share))
    within_battery(edit navigator, edit rng, goal, longer, for_shortening(share))
  })

  longer = found.filter_map(longer => longer).max_by(longer => longer.rank()) else return trip

  // Halving the budget bounds the time, however many rooms are gained.
  spend(site, terrain, goal, longer, budget.part(2))
}

// Returns the legs from which the battery might last for a detour to a room, cheapest first.
fn affordable_legs(robot: Robot, terrain: Terrain, trip: Trip, room: Size) -> List<Int> {
  left = robot.usable_battery() - trip.battery - robot.inspect_cost + trip.battery / saving_divisor
  trip.detours(terrain, room).filter(((_, extra)) => extra <= left).map(((leg, _)) => leg)
}

// Returns the trip with new relays and the room added in a leg. It may take more battery than there
// is.
fn with_room(
  edit navigator: Navigator,
  edit rng: Rng,
  goal: Goal,
  trip: Trip,
  room: Size,
  leg: Int,
  budget: Budget,
) -> Trip? {
  robot = navigator.site.robot
  to = navigator.terrain.room(room)
  (from, next) = trip.ends(leg)
  elsewhere = trip.battery - trip.legs[leg] + robot.inspect_cost + to.distances[next]
  crossing = Crossing {
    radios: trip.radios(edit navigator, leg),
    from,
    to,
    relays: goal.relay_limit - trip.relay_count(),
    battery: robot.usable_battery() - elsewhere,
  }

  layout = try best_layout(edit navigator, edit rng, crossing, budget)

  // Such a room only lacks battery, and the main search has done what it can about that.
  if layout.drops.is_empty() { return none }
  added = layout.stops() + [Stop { node: to.node, task: :inspect(room) }]
  longer = drive(edit navigator, trip.stops[..leg] + added + trip.stops[leg..])
  if longer.room_count() > trip.room_count() { longer } else { none }
}

// Shortens a trip without giving up a room. If it then fits, it's returned with any other rooms
// that do. The search only goes through feasible trips, so it's lent the battery that this one
// takes.
fn within_battery(
  edit navigator: Navigator,
  edit rng: Rng,
  goal: Goal,
  trip: Trip,
  budget: Budget,
) -> Trip? {
  var lent = copy navigator.site
  lent.robot.battery = try Amount.of(max(lent.robot.battery, trip.battery + lent.robot.reserve))
  var borrower = Navigator(lent, navigator.terrain)
  same_rooms = Goal { ..goal, rooms: goal.rooms.filter(room => trip.inspects(room)) }
  var shorter = improve(edit borrower, edit rng, same_rooms, trip, budget)
  if not shorter.is_feasible(navigator.site.robot) { return none }
  for room in goal.rooms {
    if not shorter.inspects(room) { _ = shorter.add_room(edit navigator, room) }
  }

  shorter
}
