// Chooses a safe way from the robot to the entrance, or says why there's none. Every other trip is
// built from this one.
import ./plan { Leeway }
import ./shortfall { is_unavoidable, least_shortfall, strongest_with_new_relays }
import ./site { Margin, Site }
import ./stranded { Stranded, is_true_reason, needs_new_relays, obstacle }
import ./terrain { Terrain, is_survey }
import ./trip { Trip, drive_out }
import ./way_out_search

// `leeway` is how much of the margin the trip gives up.
pub data WayOut { trip: Trip, leeway: Leeway = Leeway {} }

// Keeps the margin if it can. If not, the margin gives way, since it mustn't strand a robot (rule 7
// in NOTES.md). Either way, the relays already down are preferred to new ones.
pub fn find(site: Site, terrain: Terrain, rounds: Int) -> WayOut {
  proved require is_survey(site, terrain)
  claim if succeeds {
    result.leeway.shortfall == 0
      or (site.starts_inside() and is_unavoidable(site, result.leeway.shortfall))
  }

  claim if succeeds and result.leeway.may_drop { needs_new_relays(site) }

  claim if fails { site.starts_inside() and needs_new_relays(site) }
  claim if fails Stranded(stranded) { is_true_reason(site, stranded) }

  if not site.starts_inside() { return WayOut { trip: drive_out(site, terrain) } }
  if obstacle(site, terrain) is some(stranded) { fail stranded }

  match least_shortfall(site, terrain) {
    // The relays already down keep the whole margin.
    some(0) => WayOut { trip: drive_out(site, terrain) }

    // They keep part of it, so new ones are only dropped to keep it all.
    some(shortfall) => dropping_to_keep_margin(site, terrain, rounds) catch _ {
      driving_short_of_margin(site, terrain, shortfall)
    }

    // They can't bring the robot out, so new ones keep all of it, or else as much as they can.
    none => dropping_to_keep_margin(site, terrain, rounds) catch stranded {
      if site.radio.margin == 0 { fail stranded }
      dropping_short_of_margin(site, terrain, rounds)
    }
  }
}

fn dropping_to_keep_margin(site: Site, terrain: Terrain, rounds: Int) -> WayOut {
  WayOut { trip: way_out_search.find(site, terrain, rounds) }
}

fn driving_short_of_margin(site: Site, terrain: Terrain, shortfall: Margin) -> WayOut {
  trip = drive_out(site.with_margin_less(shortfall), terrain)
  WayOut { trip, leeway: Leeway { shortfall } }
}

fn dropping_short_of_margin(site: Site, terrain: Terrain, rounds: Int) -> WayOut {
  (trip, shortfall) = strongest_with_new_relays(site, terrain, rounds)
  WayOut { trip, leeway: Leeway { shortfall, may_drop: true } }
}
