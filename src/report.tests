import random
import ./drawing { Drawing, Heading, random_drawing, room_symbols }
import ./helpers { at, site_of }
import ./plan { Order, follow }
import ./rehearsal { rehearse }
import ./samples { legend }

test "the whole report, for a route with two relays and stairs" {
  site = site_of(
    "relays 3, battery 40, reserve 3, drop_cost 1, inspect_cost 2, weakest_signal -55",
    ["@.^#B #####", "##^## ##A##"],
  )
  orders: List<Order> = [
    :move(at(1, 1, 2)),
    :move(at(1, 1, 3)),
    :drop,
    :move(at(2, 1, 3)),
    :drop,
    :move(at(2, 2, 3)),
    :inspect(0),
    :move(at(2, 1, 3)),
    :move(at(1, 1, 3)),
    :move(at(1, 1, 2)),
    :move(at(1, 1, 1)),
  ]
  outcome = Outcome { plan: follow(site, orders), misses: [Miss { room: 1, reason: :no_passage }] }
  expect write(site, outcome, true) == """
    Rooms:   1 of 2 inspected
    Relays:  2 of 3 dropped
    Battery: 30 of 40 used, 10 left (reserve 3)
    Signal:  -49.6 dBm at worst (a link needs -55.0)

    Floor 1
      1       5
    1 @ * ^1##B!
    2 ##########

    Floor 2
      1       5
    1 ####^2####
    2 ####A ####

    {legend}

    Route (north is the top of the map, and positions are floor,row,column)
      Start at the entrance, 1,1,1.
        Drive 2 east (weakest link -46.1 dBm).
      Drop R1 at 1,1,3, leaving 37 battery.
        Drive 1 upstairs (weakest link -49.6 dBm).
      Drop R2 at 2,1,3, leaving 26 battery.
        Drive 1 south (weakest link -49.6 dBm).
      Inspect A (Room A) at 2,2,3, leaving 23 battery.
        Drive 1 north, 1 downstairs, 2 west (weakest link -49.6 dBm).
      Finish at the entrance.

    Links
      From                 At     To          dBm  To spare
      R1                   1,1,3  operator  -46.1       8.9
      R2                   2,1,3  R1        -49.6       5.4
      robot in A (Room A)  2,2,3  R2        -40.0      15.0

    Out of reach
      B (Room B) at 1,1,5: no open passage leads there.

    Every step
      Step  Action              At     Battery  Chain (dBm)
         0  Start               1,1,1       40  robot (-40.0) operator
         1  Drive east          1,1,2       39  robot (-40.0) operator
         2  Drive east          1,1,3       38  robot (-46.1) operator
         3  Drop R1             1,1,3       37  robot (-46.1) operator
         4  Drive upstairs      2,1,3       27  robot (-49.6) R1 (-46.1) operator
         5  Drop R2             2,1,3       26  robot (-49.6) R1 (-46.1) operator
         6  Drive south         2,2,3       25  robot (-40.0) R2 (-49.6) R1 (-46.1) operator
         7  Inspect A (Room A)  2,2,3       23  robot (-40.0) R2 (-49.6) R1 (-46.1) operator
         8  Drive north         2,1,3       22  robot (-49.6) R1 (-46.1) operator
         9  Drive downstairs    1,1,3       12  robot (-46.1) operator
        10  Drive west          1,1,2       11  robot (-40.0) operator
        11  Drive west          1,1,1       10  robot (-40.0) operator

    """
}

test "each reason gives the figures that would change it" {
  site = site_of("relays 1, battery 50, reserve 10", ["@"])
  expect explain(site, :too_far(41))
    == "the round trip takes at least 41 battery, and 40 can be used"
  expect explain(site, :own_trip(1, 9)).ends_with("its own would do, with 1 relay and 9 battery")
  expect explain(site, :own_trip(2, 9))
    == "no route was found with 1 relay; the best one found to it alone takes 2 relays and 9 battery"
}

// Returns orders that keep contact and come back, but drop relays in places that no search would.
fn aimless_orders(drawing: Drawing, edit rng: random.Rng) -> List<Order> {
  var orders = List<Order>(), trail: List<Spot> = [drawing.find('@')], relays = copy drawing.dropped
  for _ in 0..rng.below(50) {
    here = trail[trail.size - 1]
    if relays.size - drawing.dropped.size < drawing.robot.relays and rng.chance(0.15) {
      orders.push(:drop)
      relays.push(here)
    } else if room_symbols.char_list().find(drawing.cells[here]) is some(room)
        and not orders.has(:inspect(room))
        and rng.chance(0.5) {
      orders.push(:inspect(room))
    } else if drawing.drive(here, Heading.all[rng.below(6)]) is some((to, _))
        and drawing.strongest_chain(relays, to) >= drawing.radio.weakest_signal {
      orders.push(:move(to))
      trail.push(to)
    }
  }

  orders + trail.reversed()[1..].map(spot => Order.move(spot))
}

test "the printed directions give the checked route, step for step" (seed: u32) {
  set_time_limit(120s)
  var rng = random.new(seed)
  var drawing = random_drawing(edit rng)
  drawing.robot.battery = 10_000
  if each(false, true) { drawing.leave_relays(edit rng) }
  site = drawing.site()
  plan = follow(site, aimless_orders(drawing, edit rng))
  misses = plan.missed_rooms(site).map(room => {
    is_open = drawing.round_trip(site.rooms[room].symbol) is not none
    Miss { room, reason: if is_open { :no_route_found } else { :no_passage } }
  })

  visits = rehearse(drawing, room_symbols, write(site, Outcome { plan, misses }, true)).visits
  expect visits.map(visit => (visit.spot, visit.battery, visit.weakest))
    == plan.steps.map(step => (step.spot, step.battery_left, step.chain.weakest))
}
