// Finds a safe way from the robot to the entrance, or says why there's none. Every other trip is
// built from this one.
import ./navigator { Navigator }
import ./network { Network }
import ./site { Site }
import ./terrain { Terrain }
import ./trip { Trip, drive }

// In the order that they're tried.
pub type Stranded = no_contact | no_passage | too_far(battery: Int) | not_found

pub fn find(site: Site, terrain: Terrain) -> Trip {
  if Network(site).best_chain(site.start).weakest < site.radio.weakest_signal {
    fail Stranded.no_contact
  }

  least = terrain.entrance.distances[terrain.start else fail Stranded.no_passage]
  if least > site.robot.usable_battery() { fail Stranded.too_far(least) }

  // The navigator finds the cheapest way that keeps contact, so no effort or luck comes into this.
  var navigator = Navigator(site, terrain)
  direct = drive(edit navigator, [])
  if direct.is_feasible(site.robot) { direct } else { fail Stranded.not_found }
}
