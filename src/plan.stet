// The safety rules. The search only proposes orders, and they become a Plan by being followed here.
import ./radio
import ./site { Decibels, Ground, Site, Spot }

// `inspect` holds the room's position in the site's list.
pub type Order = move(Spot) | drop | inspect(Size)

pub type Violation =
  | impossible_move
  | out_of_contact
  | out_of_relays
  | out_of_battery
  | not_in_room
  | not_back_out

// The first link of a chain. `via` is the step that dropped the relay at its far end, or none if
// the operator is there. The chain goes on by that step's own link.
pub data Link { via: Size?, signal: Decibels }

// The state after an order. A route's first step is at the entrance, and has no order.
pub data Step { order: Order?, spot: Spot, link: Link, battery_left: Int }

pub type Plan { pub readonly steps: List<Step> }

pub fn follow(site: Site, orders: [Order]) -> Plan {
  // The route is the one that was ordered, and starts and ends at the entrance.
  claim if succeeds {
    result.steps.size == orders.size + 1
      and result.steps[0].order is none
      and result.steps[0].spot == site.entrance
      and result.steps[orders.size].spot == site.entrance
      and every i in 0..orders.size { result.steps[i + 1].order == orders[i] }
  }

  // Every step has a working link to the operator, or to a relay from an earlier step. That step
  // has one too, so each chain ends at the operator.
  claim if succeeds {
    every i, step in result.steps {
      step.link.signal >= site.radio.weakest_signal and match step.link.via {
        none => step.link.signal == radio.strength(site, site.entrance, step.spot)
        some(j) => j < i
          and result.steps[j].order is some(:drop)
          and step.link.signal == radio.strength(site, result.steps[j].spot, step.spot)
      }
    }
  }

  // The robot drops no more relays than it carries.
  claim if succeeds {
    result.steps.count(step => step.order is some(:drop)) <= site.robot.relays
  }

  // Each step can be made, and is paid for, and none of them touches the reserve.
  claim if succeeds {
    result.steps[0].battery_left == site.robot.battery
      and every i in 1..result.steps.size { is_next(site, result.steps[i - 1], result.steps[i]) }
  }

  claim if succeeds {
    every step in result.steps { step.battery_left >= site.robot.reserve }
  }

  var steps = List<Step>(), drops = List<Size>()
  steps.push(arrive(site, steps, drops, none, site.entrance, site.robot.battery))
  for order in orders {
    invariant drops.size == steps.count(step => step.order is some(:drop))
    invariant every j in drops { j < steps.size and steps[j].order is some(:drop) }

    last = steps[steps.size - 1]
    (spot, cost) = outcome(site, last.spot, order)
    steps.push(arrive(site, steps, drops, order, spot, last.battery_left - cost))
    if order is :drop {
      if drops.size >= site.robot.relays { fail Violation.out_of_relays }
      drops.push(steps.size - 1)
    }
  }

  if steps[steps.size - 1].spot != site.entrance { fail Violation.not_back_out }
  Plan { steps }
}

// This says again what a move is, without `move_cost`, so that a slip there can't hide.
spec fn is_next(site: Site, before: Step, after: Step) -> Bool {
  from = before.spot
  to = after.spot
  spent = before.battery_left - after.battery_left
  match after.order {
    none => false
    some(:drop) => to == from and spent == site.robot.drop_cost
    some(:inspect(room)) => to == from
      and room < site.rooms.size
      and to == site.rooms[room].spot
      and spent == site.robot.inspect_cost
    some(:move(target)) => to == target and match (ground(site, from), ground(site, to)) {
      (some(:stairs), some(:stairs)) if from.floor != to.floor => (from.floor - to.floor).abs() == 1
        and from.row == to.row
        and from.column == to.column
        and spent == site.robot.stairs_cost
      (some(:open | :stairs), some(:open | :stairs)) => from.floor == to.floor
        and (from.row - to.row).abs() + (from.column - to.column).abs() == 1
        and spent == site.robot.drive_cost
      else => false
    }
  }
}

spec fn ground(site: Site, spot: Spot) -> Ground? {
  if not (0 <= spot.floor < site.floor_names.size) { return none }
  if not (0 <= spot.row < site.rows and 0 <= spot.column < site.columns) { return none }
  site.tiles.get((spot.floor * site.rows + spot.row) * site.columns + spot.column)?.ground
}

// Returns where an order leaves the robot, and the battery that it takes.
fn outcome(site: Site, from: Spot, order: Order) -> (Spot, Int) {
  match order {
    :move(to) => (to, site.move_cost(from, to) else fail Violation.impossible_move)
    :drop => (from, site.robot.drop_cost)
    :inspect(room) => {
      if site.rooms.get(room)?.spot != from { fail Violation.not_in_room }
      (from, site.robot.inspect_cost)
    }
  }
}

fn arrive(
  site: Site,
  steps: [Step],
  drops: [Size],
  order: Order?,
  spot: Spot,
  battery_left: Int,
) -> Step {
  if battery_left < site.robot.reserve { fail Violation.out_of_battery }
  link = best_link(site, steps, drops, spot)
  if link.signal < site.radio.weakest_signal { fail Violation.out_of_contact }
  Step { order, spot, link, battery_left }
}

// Chooses the chain whose weakest link is strongest. A tie goes to the earlier radio.
fn best_link(site: Site, steps: [Step], drops: [Size], spot: Spot) -> Link {
  claim match result.via {
    none => result.signal == radio.strength(site, site.entrance, spot)
    some(j) => drops.has(j) and result.signal == radio.strength(site, steps[j].spot, spot)
  }

  var best = Link { via: none, signal: radio.strength(site, site.entrance, spot) }
  for drop in drops {
    link = Link { via: drop, signal: radio.strength(site, steps[drop].spot, spot) }
    if link.weakest(steps) > best.weakest(steps) { best = link }
  }

  best
}

// Returns the signal of the weakest link in the whole chain.
pub fn Link.weakest(self, steps: [Step]) -> Decibels {
  var weakest = @signal, via = @via
  while via is some(drop) {
    weakest = min(weakest, steps[drop].link.signal)
    via = steps[drop].link.via
  }

  weakest
}

// Returns the positions of the rooms that the route doesn't inspect.
pub fn Plan.missed_rooms(self, site: Site) -> List<Size> {
  claim every room in 0..site.rooms.size {
    result.has(room) == not any step in @steps { step.order == :inspect(room) }
  }

  var missed = List<Size>()
  for room in 0..site.rooms.size {
    if not @steps.any(step => step.order == :inspect(room)) { missed.push(room) }
  }

  missed
}
