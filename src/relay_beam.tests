import random
import ./helpers { leave_relays, parsed, put_robot_anywhere, random_site }
import ./plan
import ./samples { ring }
import ./site { Site }
import ./terrain { survey }
import ./trip { drive }

// Returns the best layout that's found from the robot to the entrance.
fn layout_out(site: Site) -> Layout? {
  terrain = survey(site)
  var navigator = Navigator(site, terrain), rng = random.new(1)
  crossing = Crossing {
    radios: navigator.coverage.starting_radios(),
    from: terrain.start_node(),
    to: terrain.entrance,
    relays: site.robot.relays,
    battery: site.robot.usable_battery(),
  }

  best_layout(edit navigator, edit rng, crossing, Budget { rounds: 100 })
}

fn relays_and_battery(supplies: Str) -> (Int, Int)? {
  layout_out(parsed(ring("weakest_signal -50, drop_cost 2, {supplies}")))
    .map(best => (best.drops.size, best.battery))
}

test "the fewest relays that fit the battery are best, or else the least battery" {
  expect relays_and_battery("relays 1000000000, battery 16") == (0, 16)
  expect relays_and_battery("relays 1, battery 15") == (1, 10)
  expect relays_and_battery("relays 1, battery 9") == (1, 10)
  expect relays_and_battery("relays 0, battery 9") == (0, 16)
}

test "a layout is found again with just its battery, and is safe with that" (seed: u32) {
  var rng = random.new(seed)
  var site = random_site(edit rng, 5, 8)
  leave_relays(edit rng, edit site)
  put_robot_anywhere(edit rng, edit site)
  site.robot.battery = site.robot.reserve
  layout = layout_out(site) else return

  site.robot.battery += layout.battery
  expect layout_out(site) is some(again) and again.battery <= layout.battery
  terrain = survey(site)
  var navigator = Navigator(site, terrain)
  trip = drive(edit navigator, layout.stops())
  steps = plan.follow(site, trip.orders(edit navigator)).steps
  expect steps.last()?.battery_left == site.robot.reserve
}
