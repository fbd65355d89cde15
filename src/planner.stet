// Chooses a route and its relays.
import random
import ./navigator { Navigator }
import ./plan { Plan }
import ./relay_chain { reach_room }
import ./site { Site }
import ./terrain { survey }
import ./trip { stay_put }

pub fn make_plan(site: Site) -> Plan {
  terrain = survey(site)
  var navigator = Navigator(site, terrain), best = stay_put(), rng = random.new(0)
  for room, found in terrain.rooms {
    if found is none or best.add_room(edit navigator, room) { continue }
    best = reach_room(edit navigator, edit rng, best, room, [], site.robot.relays) else continue
  }

  plan.follow(site, best.orders(edit navigator)) catch violation {
    panic("the search proposed an unsafe route: {violation}")
  }
}
