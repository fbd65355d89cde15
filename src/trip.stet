// A route in outline: the order of its stops. Between them the robot takes the cheapest way that
// keeps contact through the relays already down and those of earlier stops.
import ./navigator { Navigator }
import ./plan { Order }
import ./roster { RadioId }
import ./site { Robot, Site }
import ./terrain { Node, Terrain, entrance_node }

pub type Task = drop | inspect(Size)
pub data Stop { node: Node, task: Task }

// A trip always keeps contact, but may need more battery than there is. One that starts inside may
// also have no way out from its last stop, and then its last leg counts as 0.
pub type Trip {
  start: Node,
  pub readonly stops: List<Stop> = [],
  pub readonly legs: List<Int> = [],  // the battery to drive to each stop, and then back out
  pub readonly battery: Int = 0,
  gets_out: Bool = false,
}

// Makes the stops in order, and leaves out any that can't be reached when its turn comes.
pub fn drive(edit navigator: Navigator, stops: [Stop]) -> Trip {
  robot = navigator.site.robot
  start = navigator.terrain.start_node()
  var trip = Trip { start }, radios = navigator.coverage.starting_radios(), here = start
  for stop in stops {
    leg = navigator.cost(radios, here, stop.node, robot.usable_battery()) else continue
    trip.stops.push(stop)
    trip.legs.push(leg)
    trip.battery += leg + stop.task.cost(robot)
    if stop.task is :drop { navigator.coverage.place(edit radios, stop.node) }
    here = stop.node
  }

  way_out = navigator.cost(radios, here, entrance_node, Int.max_value())
  trip.gets_out = way_out is not none
  trip.legs.push(way_out else 0)
  trip.battery += way_out else 0
  trip
}

// The navigator finds the cheapest way that keeps the margin, so no effort or luck comes into this.
pub fn drive_out(site: Site, terrain: Terrain, drops: [Stop] = []) -> Trip {
  var navigator = Navigator(site, terrain)
  drive(edit navigator, drops)
}

pub fn Trip.is_feasible(self, robot: Robot) -> Bool {
  @gets_out and @battery <= robot.usable_battery()
}

// Returns the battery that the trip would take if its last leg could be the cheapest drive of all.
pub fn Trip.least_battery(self, terrain: Terrain) -> Int {
  last = @stops.size
  @battery - @legs[last] + terrain.entrance.distances[@ends(last).0]
}

fn Task.cost(self, robot: Robot) -> Int {
  match self {
    :drop => robot.drop_cost
    :inspect(_) => robot.inspect_cost
  }
}

pub fn Trip.relay_count(self) -> Int { @stops.count(stop => stop.task is :drop) }
pub fn Trip.room_count(self) -> Int { @stops.size - @relay_count() }
pub fn Trip.inspects(self, room: Size) -> Bool { @stops.any(stop => stop.task == :inspect(room)) }

// More rooms are best, then fewer relays, and then less battery.
pub fn Trip.rank(self) -> (Int, Int, Int) { (@room_count(), -@relay_count(), -@battery) }

// Returns where a leg starts and ends. Leg n leads to stop n.
pub fn Trip.ends(self, leg: Int) -> (Node, Node) {
  (@stops.get(leg - 1)?.node else @start, @stops.get(leg)?.node else entrance_node)
}

// Returns the radios that have a working chain during a leg.
pub fn Trip.radios(self, edit navigator: Navigator, leg: Int) -> List<RadioId> {
  var radios = navigator.coverage.starting_radios(drops: leg)
  for stop in @stops[..leg] {
    if stop.task is :drop { navigator.coverage.place(edit radios, stop.node) }
  }

  radios
}

// Returns each leg with the least that a detour from it to a room could add, cheapest first. Of
// equal ones the later comes first, since it has more relays in place.
pub fn Trip.detours(self, terrain: Terrain, room: Size) -> List<(Int, Int)> {
  distances = terrain.room(room).distances
  List
    .filled_by(@legs.size, leg => {
      (from, to) = @ends(leg)
      (leg, distances[from] + distances[to] - @legs[leg])
    })
    .sorted_by(((leg, extra)) => (extra, -leg))
}

// Adds a room where it costs least, if the trip's relays and the battery allow it.
pub fn Trip.add_room(edit self, edit navigator: Navigator, room: Size) -> Bool {
  robot = navigator.site.robot
  node = navigator.terrain.room(room).node
  var allowance = robot.usable_battery() - @battery - robot.inspect_cost
  var best: (Int, Int, Int)? = none
  for (leg, least_extra) in @detours(navigator.terrain, room) {
    if least_extra > allowance { break }
    (from, to) = @ends(leg)
    radios = @radios(edit navigator, leg)
    there = navigator.cost(radios, from, node, @legs[leg] + allowance) else continue
    onward = navigator.cost(radios, node, to, @legs[leg] + allowance - there) else continue
    best = (leg, there, onward)
    allowance = there + onward - @legs[leg] - 1
  }

  (leg, there, onward) = best else return false
  @battery += there + robot.inspect_cost + onward - @legs[leg]
  @stops.insert(leg, Stop { node, task: :inspect(room) })
  @legs[leg] = onward
  @legs.insert(leg, there)
  true
}

// Spells the trip out, a move at a time.
pub fn Trip.orders(self, edit navigator: Navigator) -> List<Order> {
  var orders = List<Order>()
  for leg in 0..@legs.size {
    (from, to) = @ends(leg)
    radios = @radios(edit navigator, leg)
    path = navigator.path(radios, from, to, :avoid) else panic("each leg was driven before")
    for node in path[1..] { orders.push(:move(navigator.terrain.spots[node])) }
    match @stops.get(leg)?.task {
      some(:drop) => orders.push(:drop)
      some(:inspect(room)) => orders.push(:inspect(room))
      none => {}
    }
  }

  orders
}
