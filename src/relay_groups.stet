// Sorts the relays that are already down into groups that link among themselves. A group has a
// working chain as soon as any of its relays has one, so the search treats it as a single radio.
import ./radio
import ./site { Site, Spot }

// No link with the margin to spare joins two groups, and a buried relay is in none.
pub fn relay_groups(site: Site) -> List<List<Spot>> {
  var groups = List<List<Spot>>(), left = site.dropped.filter(spot => not site.is_blocked(spot))
  while left.pop() is some(first) {
    var group: List<Spot> = [first], next = 0
    while next < group.size {
      member = group[next]
      group.append(left.filter(spot => radio.has_margin(site, member, spot)))
      left.retain(spot => not radio.has_margin(site, member, spot))
      next += 1
    }

    groups.push(group)
  }

  groups
}
