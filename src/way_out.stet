// Chooses a safe way from the robot to the entrance, or says why there's none. Every other trip is
// built from this one.
import ./plan { Leeway }
import ./shortfall { is_unavoidable, least_shortfall, strongest_with_new_relays }
import ./site { Site }
import ./stranded { Stranded, is_true_reason, needs_new_relays, obstacle }
import ./terrain { Terrain, is_survey }
import ./trip { Trip, drive_out }
import ./way_out_search

// `leeway` is how much of the margin the trip gives up.
pub data WayOut { trip: Trip, leeway: Leeway = Leeway {} }

// A margin mustn't strand a robot (rule 7 in NOTES.md), so this takes the first of these that it
// can find:
// 1. the whole margin, through the relays already down
// 2. the whole margin, with new relays
// 3. as much of it as the relays already down allow
// 4. as much of it as new relays allow
pub fn find(site: Site, terrain: Terrain, rounds: Int) -> WayOut {
  proved require is_survey(site, terrain)
  claim if succeeds {
    result.leeway.shortfall == 0
      or (site.starts_inside() and is_unavoidable(site, result.leeway.shortfall))
  }

  claim if succeeds and result.leeway.may_drop { needs_new_relays(site) }

  claim if fails { site.starts_inside() and needs_new_relays(site) }
  claim if fails Stranded(stranded) { is_true_reason(site, stranded) }

  if not site.starts_inside() { return WayOut { trip: drive_out(site, terrain) } }
  if obstacle(site, terrain) is some(stranded) { fail stranded }

  least = least_shortfall(site, terrain)
  if least == 0 { return WayOut { trip: drive_out(site, terrain) } }
  (WayOut { trip: way_out_search.find(site, terrain, rounds) }) catch stranded {
    match least {
      some(shortfall) => WayOut {
        trip: drive_out(site.with_margin_less(shortfall), terrain),
        leeway: Leeway { shortfall },
      }
      none if site.radio.margin > 0 => {
        (trip, shortfall) = strongest_with_new_relays(site, terrain, rounds)
        WayOut { trip, leeway: Leeway { shortfall, may_drop: true } }
      }
      none => fail stranded
    }
  }
}
