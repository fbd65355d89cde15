// The safety rules. The search only proposes orders, and they become a Plan by being followed here.
import ./network { Chain, Network, is_chain, is_unbeaten }
import ./site { Decibels, Margin, Site, Spot, legal_cost }

// `inspect` holds the room's position in the site's list.
pub type Order = move(Spot) | drop | inspect(Size)

pub type Violation =
  | impossible_move
  | out_of_contact
  | under_margin
  | out_of_relays
  | out_of_battery
  | not_in_room
  | not_back_out

// The state after an order. A route's first step is where the robot is now, and has no order.
pub data Step { order: Order?, spot: Spot, chain: Chain, battery_left: Int }

pub type Plan { pub readonly steps: List<Step> }

// The first four rules in NOTES.md.
pub spec fn is_safe(site: Site, steps: [Step]) -> Bool {
  is_round_trip(site, steps)
    and stays_in_contact(site, steps)
    and steps.count(step => step.order is some(:drop)) <= site.robot.relays
    and every step in steps { step.battery_left >= site.robot.reserve }
}

// The robot sets out from where it is with the battery that it has, and each step can be made and
// is paid for. It may not have come back yet, and the battery may have run out.
pub spec fn is_route(site: Site, steps: [Step]) -> Bool {
  steps.size > 0
    and steps[0].order is none
    and steps[0].spot == site.start
    and steps[0].battery_left == site.robot.battery
    and every i in 1..steps.size { is_next(site, steps[i - 1], steps[i]) }
}

pub spec fn is_round_trip(site: Site, steps: [Step]) -> Bool {
  is_route(site, steps) and steps[steps.size - 1].spot == site.entrance
}

// Every step has a chain of working links to the operator, through relays that were down before it.
spec fn stays_in_contact(site: Site, steps: [Step]) -> Bool {
  every i, step in steps {
    is_chain(site, relays_down(site, steps[..i]), step.spot, step.chain.links)
      and every link in step.chain.links { link.signal >= site.radio.weakest_signal }
  }
}

pub spec fn keeps_margin(site: Site, steps: [Step]) -> Bool {
  has_no_link_below(steps, site.radio.weakest_signal + site.radio.margin)
}

pub spec fn has_no_link_below(steps: [Step], signal: Decibels) -> Bool {
  every step in steps {
    every link in step.chain.links { link.signal >= signal }
  }
}

// The route drops no relay and inspects no room.
pub spec fn only_drives(steps: [Step]) -> Bool {
  every step in steps { step.order is none | some(:move(_)) }
}

pub spec fn inspects_nothing(steps: [Step]) -> Bool {
  every step in steps { step.order is not some(:inspect(_)) }
}

// Of all the chains through those relays, each step has one whose weakest link is strongest.
pub spec fn has_strongest_chains(site: Site, steps: [Step]) -> Bool {
  every i, step in steps {
    is_unbeaten(site, relays_down(site, steps[..i]), step.spot, step.chain.weakest)
  }
}

// How far a route that inspects no room may fall short of the margin, and whether it may then drop
// relays.
pub data Leeway { shortfall: Margin = 0, may_drop: Bool = false }

fn Leeway.covers(self, order: Order?) -> Bool {
  match order {
    none | some(:move(_)) => true
    some(:drop) => @may_drop
    some(:inspect(_)) => false
  }
}

pub fn follow(site: Site, orders: [Order], leeway: Leeway = Leeway {}) -> Plan {
  claim if succeeds { is_safe(site, result.steps) }
  claim if succeeds and not keeps_margin(site, result.steps) {
    inspects_nothing(result.steps) and (leeway.may_drop or only_drives(result.steps))
  }

  claim if succeeds {
    has_no_link_below(
      result.steps,
      site.radio.weakest_signal + site.radio.margin - leeway.shortfall,
    )
  }

  claim if succeeds { has_strongest_chains(site, result.steps) }

  // The route is the one that was ordered.
  claim if succeeds {
    result.steps.size == orders.size + 1
      and every i in 0..orders.size { result.steps[i + 1].order == orders[i] }
  }

  var steps = List<Step>(), network = Network(site)
  steps.push(arrive(site, network, none, site.start, site.robot.battery))
  for order in orders {
    invariant network.relays == relays_down(site, steps) and identical(network.site, site)
    invariant is_route(site, steps) and stays_in_contact(site, steps)
    invariant network.relays.size - site.dropped.size <= site.robot.relays
    invariant every step in steps { step.battery_left >= site.robot.reserve }

    last = steps[steps.size - 1]
    (spot, cost) = outcome(site, last.spot, order)
    steps.push(arrive(site, network, order, spot, last.battery_left - cost))
    if order is :drop {
      if network.relays.size - site.dropped.size >= site.robot.relays {
        fail Violation.out_of_relays
      }

      network.add_relay(spot)
    }
  }

  if steps[steps.size - 1].spot != site.entrance { fail Violation.not_back_out }
  var needed = site.radio.weakest_with_margin()
  if steps.all(step => leeway.covers(step.order)) { needed -= leeway.shortfall }
  if steps.any(step => step.chain.weakest < needed) { fail Violation.under_margin }
  Plan { steps }
}

pub spec fn relays_down(site: Site, steps: [Step]) -> [Spot] {
  site.dropped + steps.filter(step => step.order is some(:drop)).map(step => step.spot)
}

spec fn is_next(site: Site, before: Step, after: Step) -> Bool {
  from = before.spot
  to = after.spot
  spent = before.battery_left - after.battery_left
  match after.order {
    none => false
    some(:drop) => to == from and spent == site.robot.drop_cost
    some(:inspect(room)) => to == from
      and room < site.rooms.size
      and to == site.rooms[room].spot
      and spent == site.robot.inspect_cost
    some(:move(target)) => to == target and legal_cost(site, from, to) == spent
  }
}

// Returns where an order leaves the robot, and the battery that it takes.
fn outcome(site: Site, from: Spot, order: Order) -> (Spot, Int) {
  match order {
    :move(to) => (to, site.move_cost(from, to) else fail Violation.impossible_move)
    :drop => (from, site.robot.drop_cost)
    :inspect(room) => {
      if site.rooms.get(room)?.spot != from { fail Violation.not_in_room }
      (from, site.robot.inspect_cost)
    }
  }
}

fn arrive(site: Site, network: Network, order: Order?, spot: Spot, battery_left: Int) -> Step {
  if battery_left < site.robot.reserve { fail Violation.out_of_battery }
  chain = network.best_chain(spot)
  if chain.weakest < site.radio.weakest_signal { fail Violation.out_of_contact }
  Step { order, spot, chain, battery_left }
}

// Returns the positions of the rooms that the route doesn't inspect.
pub fn Plan.missed_rooms(self, site: Site) -> List<Size> {
  claim every room in 0..site.rooms.size {
    result.has(room) == not any step in @steps { step.order == :inspect(room) }
  }

  var missed = List<Size>()
  for room in 0..site.rooms.size {
    if not @steps.any(step => step.order == :inspect(room)) { missed.push(room) }
  }

  missed
}
