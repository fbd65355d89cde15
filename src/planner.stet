// Chooses a route and its relays.
import ./navigator { Navigator }
import ./plan { Plan }
import ./site { Site }
import ./terrain { survey }
import ./trip { stay_put }

pub fn make_plan(site: Site) -> Plan {
  terrain = survey(site)
  var navigator = Navigator(site, terrain), best = stay_put()
  for room, found in terrain.rooms {
    if found is not none { _ = best.add_room(edit navigator, room) }
  }

  plan.follow(site, best.orders(edit navigator)) catch violation {
    panic("the search proposed an unsafe route: {violation}")
  }
}
