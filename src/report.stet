// Writes a plan out for the people who will carry it out.
import unicode
import ./floor_map
import ./network { Chain, Network }
import ./plan { Plan, Step }
import ./planner { Miss, Outcome, Reason }
import ./site { Decibels, Room, Site, Spot }
import ./stranded { Stranded }

pub fn write(site: Site, outcome: Outcome, lists_steps: Bool) -> Text {
  plan = outcome.plan
  var sections: List<Text> = [
    summary(site, plan),
    floor_map.draw(site, plan),
    route(site, plan.steps),
    links(site, plan.steps),
    out_of_reach(site, outcome.misses),
  ]
  if lists_steps { sections.push(step_table(site, plan.steps)) }
  sections.filter(section => not section.is_empty()).join("\n")
}

fn summary(site: Site, plan: Plan) -> Text {
  robot = site.robot
  inspected = site.rooms.size - plan.missed_rooms(site).size
  dropped = plan.steps.count(step => step.order is some(:drop))
  already_down = if site.dropped.is_empty() { "" } else { ", {site.dropped.size} already down" }
  left = plan.steps[plan.steps.size - 1].battery_left
  weakest = weakest_link(plan.steps, 0, plan.steps.size - 1)
  margin = if site.radio.margin > 0 { ", margin {site.radio.margin}" } else { "" }
  """
    Rooms:   {inspected} of {site.rooms.size} inspected
    Relays:  {dropped} of {robot.relays} dropped{already_down}
    Battery: {robot.battery - left} of {robot.battery} used, {left} left (reserve {robot.reserve})
    Signal:  {weakest} dBm at worst (a link needs {site.radio.weakest_signal}{margin})
    {margin_warning(site, weakest)}
    """
}

fn margin_warning(site: Site, weakest: Decibels) -> Text {
  if weakest >= site.radio.weakest_with_margin() { return "" }
  "Warning: no way out was found that keeps the margin, so this plan only drives out, "
    + "with {weakest - site.radio.weakest_signal} dB to spare.\n"
}

// Returns the weakest link in any chain from step `first` to step `last`.
fn weakest_link(steps: [Step], first: Int, last: Int) -> Decibels {
  steps[first..last + 1].map(step => step.chain.weakest).min() else panic("first <= last")
}

fn route(site: Site, steps: [Step]) -> Text {
  var text = "Route (north is the top of the map, and positions are floor,row,column)\n"
  place = if site.starts_inside() { "" } else { "the entrance, " }
  text.add("  Start at {place}{site.start.label()}.\n")
  var last_stop = 0
  for index, step in steps {
    if step.order is none | some(:move(_)) { continue }
    text.add(directions(steps, last_stop, index - 1))
    task = action(site, steps, index)
    text.add("  {task} at {step.spot.label()}, leaving {step.battery_left} battery.\n")
    last_stop = index
  }

  text.add(directions(steps, last_stop, steps.size - 1))
  text + "  Finish at the entrance.\n"
}

// Describes the moves after step `first`, up to step `last`.
fn directions(steps: [Step], first: Int, last: Int) -> Text {
  if first == last { return "" }
  headings =
    List.filled_by(last - first, n => heading(steps[first + n].spot, steps[first + n + 1].spot))
  runs = headings.chunks_by(name => name).map(run => "{run.size} {run[0]}")
  "    Drive {runs.join(", ")} (weakest link {weakest_link(steps, first + 1, last)} dBm).\n"
}

fn heading(from: Spot, to: Spot) -> Str {
  match (to.floor - from.floor, to.row - from.row, to.column - from.column) {
    (1, 0, 0) => "upstairs"
    (-1, 0, 0) => "downstairs"
    (0, -1, 0) => "north"
    (0, 1, 0) => "south"
    (0, 0, 1) => "east"
    (0, 0, -1) => "west"
    else => panic("a plan only moves to a neighboring cell")
  }
}

fn action(site: Site, steps: [Step], index: Int) -> Text {
  match steps[index].order {
    none => "Start"
    some(:move(to)) => "Drive {heading(steps[index - 1].spot, to)}"
    some(:drop) => "Drop {dropped_relay(site, steps, index)}"
    some(:inspect(room)) => "Inspect {room_name(site.rooms[room])}"
  }
}

fn room_name(room: Room) -> Text { "{room.symbol} ({room.name})" }

// Relays are numbered in the order that they're dropped.
fn radio_name(relay: Size?) -> Text {
  if relay is some(index) { "R{index + 1}" } else { "operator" }
}

fn dropped_relay(site: Site, steps: [Step], index: Int) -> Text {
  radio_name(site.dropped.size + steps[..index].count(step => step.order is some(:drop)))
}

fn links(site: Site, steps: [Step]) -> Text {
  var rows: List<List<Text>> = [["From", "At", "To", "dBm", "To spare"]]
  at_start = Network(site)
  for relay, spot in site.dropped {
    rows.push(link_row(site, radio_name(relay), spot, at_start.working_chain(relay)))
  }

  for index, step in steps {
    name = match step.order {
      some(:drop) => dropped_relay(site, steps, index)
      some(:inspect(room)) => "robot in {room_name(site.rooms[room])}"
      none | some(:move(_)) => continue
    }

    rows.push(link_row(site, name, step.spot, step.chain))
  }

  if rows.size == 1 { return "" }
  titled_table("Links", rows, [:left, :left, :left, :right, :right])
}

fn link_row(site: Site, name: Str, spot: Spot, working_chain: Chain?) -> List<Text> {
  link = (working_chain else return [name, spot.label(), "none", "-", "-"]).links[0]
  to_spare = link.signal - site.radio.weakest_signal
  [name, spot.label(), radio_name(link.via), "{link.signal}", "{to_spare}"]
}

fn out_of_reach(site: Site, misses: [Miss]) -> Text {
  if misses.is_empty() { return "No room is out of reach.\n" }
  var text = "Out of reach\n"
  for miss in misses {
    room = site.rooms[miss.room]
    text.add("  {room_name(room)} at {room.spot.label()}: {explain(site, miss.reason)}.\n")
  }

  text
}

fn explain(site: Site, reason: Reason) -> Text {
  robot = site.robot
  match reason {
    :no_passage => "no open passage leads there"
    :too_far(battery) =>
      "the round trip takes at least {battery} battery, and {robot.usable_battery()} can be used"
    :no_route_found => {
      kept = if site.radio.margin > 0 { "the margin" } else { "contact" }
      "no route was found that keeps {kept} within the battery, with any number of relays"
    }
    :own_trip(relays, battery) => {
      needs = "{relays.with_noun("relay", "relays")} and {battery} battery"
      if relays <= robot.relays {
        "it didn't fit in this trip, but a trip of its own would do, with {needs}"
      } else {
        carried = robot.relays.with_noun("relay", "relays")
        "no route was found with {carried}; the best one found to it alone takes {needs}"
      }
    }
  }
}

pub fn why_no_plan(site: Site, stranded: Stranded) -> Text {
  match stranded {
    :no_contact => "the robot has no contact at {site.start.label()}"
    :no_passage => "no open passage leads out"
    :too_far(battery) =>
      "getting out takes at least {battery} battery, and {site.robot.usable_battery()} can be used"
    :not_found(some(battery)) =>
      "no way out was found that keeps contact; the best one found takes {battery} battery, "
        + "and {site.robot.usable_battery()} can be used"
    :not_found(none) => "no way out was found that keeps contact"
  }
}

fn step_table(site: Site, steps: [Step]) -> Text {
  var rows: List<List<Text>> = [["Step", "Action", "At", "Battery", "Chain (dBm)"]]
  for index, step in steps {
    task = action(site, steps, index)
    rows.push(["{index}", task, step.spot.label(), "{step.battery_left}", chain(step)])
  }

  titled_table("Every step", rows, [:right, :left, :left, :right, :left])
}

fn chain(step: Step) -> Text {
  "robot" + step.chain.links.map(link => " ({link.signal}) {radio_name(link.via)}").join("")
}

fn titled_table(title: Str, rows: [List<Text>], alignments: [unicode.Align]) -> Text {
  var text = "{title}\n"
  for line in unicode.format_table(rows, alignments).lines() { text.add("  {line}\n") }
  text
}
