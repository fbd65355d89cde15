// Getting out, as the planner sees it. main_way_out.tests has what the command prints about it.
import random
import ./helpers { carrying, leave_relays, parsed, put_robot_anywhere, random_building }
import ./helpers { random_site, site_of }
import ./network { Network }
import ./planner { make_plan }
import ./report
import ./samples { ring }
import ./scoring { default_rounds, planned, score }
import ./site { Decibels }
import ./solver { best_from_inside, best_possible }
import ./terrain { survey }

// Draws sites until the robot has contact and an open passage, but can't get out without new
// relays.
fn site_with_stranded_robot(edit rng: random.Rng) -> Site {
  loop {
    var site = random_site(edit rng, 4, 6)
    leave_relays(edit rng, edit site)
    put_robot_anywhere(edit rng, edit site)
    if Network(site).best_chain(site.start).weakest < site.radio.weakest_signal { continue }
    if best_possible(Site { ..carrying(site, 0, 999), rooms: [] }) is none { return site }
  }
}

// Draws buildings until the robot has contact somewhere, far in, that it can't just drive out from.
fn building_with_stranded_robot(edit rng: random.Rng) -> Site {
  loop {
    var site = Site { ..random_building(edit rng, 15, 27), rooms: [] }
    if rng.chance(0.5) { leave_relays(edit rng, edit site) }
    network = Network(site)
    site.start = survey(site).spots.last_where(spot => {
      network.best_chain(spot).weakest >= site.radio.weakest_signal
    }) else continue

    if planned(carrying(site, 0, 5000), 1) is none { return site }
  }
}

test "a relay is spent on a short way out only if the battery won't last for the long one" {
  (battery, expected) = each((16, (0, 0, 16)), (15, (0, 1, 8)))
  site = parsed(ring("relays 1, battery {battery}, weakest_signal -50"))
  expect planned(site, 100)?.score == expected
}

test "a way out is found though its relays aren't where each would reach furthest" {
  settings = "relays 2, battery 27, drop_cost 2, weakest_signal -59, robot 1,6,5"
  floor = [
    "#.==....#.@.#.",
    ".._..#......=.",
    "##.._=...._..=",
    "....#._..._=#_",
    ".#.=..=.=...=#",
    ".=#=.###.=....",
    ".....#=.=.#=..",
  ].join(" ")
  site = site_of("{settings}, dropped 1,5,11 1,4,6 1,2,10", [floor])
  expect planned(site, 100)?.score == (0, 2, 27)
}

test "where getting out takes new relays, the plan is the best there is, even with none to spare" {
  set_time_limit(120s)
  var rng = random.new(each(0..60))
  var site = site_with_stranded_robot(edit rng)
  best = best_possible(site)
  expect planned(site, 300) == best

  (_, relays, battery) = best?.score else return
  site.robot.relays = relays
  site.robot.battery = site.robot.reserve + battery
  expect planned(site, 300) == best
}

// A short search settles most of these, which keeps the test quick.
test "in a building, a robot that has just what some way out takes gets a plan" {
  set_time_limit(120s)
  var rng = random.new(each(0..300))
  var site = building_with_stranded_robot(edit rng)
  (_, relays, battery) = planned(carrying(site, 9, 5000), 100)?.score else return
  site = carrying(site, relays, battery)
  expect [10, default_rounds].any(rounds => planned(site, rounds) is not none)
}

test "a robot that's short of battery is told the least that any way out takes" {
  set_time_limit(120s)
  var rng = random.new(each(0..60))
  var site = Site { ..site_with_stranded_robot(edit rng), rooms: [] }
  site.robot.battery = 999
  var least: Int? = none
  while best_possible(site)?.score is some((_, _, battery)) {
    least = battery
    site.robot.battery = site.robot.reserve + battery - 1
  }

  site.radio.margin = each(0, 3)
  _ = make_plan(site, 300) catch stranded {
    expect stranded == :not_found(least) or (stranded is :too_far(battery) and battery == least)
    return
  }

  panic("there's no way out")
}

test "a way out that can't keep the margin keeps the most that the battery allows" {
  (supplies, expected, to_spare) =
    each(("relays 0, battery 16", (0, 0, 16), "10.4"), ("relays 0, battery 15", (0, 0, 8), "7.9"))
  site = parsed(ring("weakest_signal -60, margin 12, {supplies}", top_row: "@....A..."))
  outcome = make_plan(site, 1)
  expect score(site, outcome.plan) == expected
  expect report.write(site, outcome, false).contains("drives out, with {to_spare} dB to spare.")
}

test "from inside, the margin is kept if it can be, and else given up only to get out" {
  set_time_limit(120s)
  var rng = random.new(each(0..60))
  var site = random_site(edit rng, 4, 6)
  if each(false, true) {
    site = site_with_stranded_robot(edit rng)
  } else {
    leave_relays(edit rng, edit site)
    put_robot_anywhere(edit rng, edit site)
  }

  site.radio.margin = Decibels.units(1 + rng.below(80))
  expect planned(site, 300) == best_from_inside(site)
  site.radio.weakest_signal -= site.radio.margin
  expect planned(site, 300) == best_from_inside(site)
}

test "in a building, no margin strands a robot that gets a plan without one" {
  set_time_limit(120s)
  var rng = random.new(each(0..100))
  var site = building_with_stranded_robot(edit rng)
  rounds = 1 + rng.below(20)
  (_, relays, battery) = planned(carrying(site, 9, 5000), rounds)?.score else return
  site = carrying(site, relays, battery)
  if planned(site, rounds) is none { return }

  most = site.radio.signal_at_1m - site.radio.weakest_signal
  for margin in [0.1, Decibels.units(rng.below(most.units)), most] {
    site.radio.margin = margin
    expect planned(site, rounds) is not none
  }
}
