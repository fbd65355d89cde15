// Numbers the radios that a search can use, and says which nodes each one reaches. Here, and in all
// of the search, a link only counts as working if it has the site's margin to spare.
import ./radio
import ./relay_groups { relay_groups }
import ./site { Site, Spot }
import ./terrain { Node, Terrain }

// A radio is named by its node. The numbers after the last node's stand for the groups of relays
// that are already down, which may lie where the robot can't drive.
pub type RadioId = Int

pub type Roster { site: read Site, terrain: read Terrain, groups: List<List<Spot>> }

pub fn Roster.new(site: Site, terrain: Terrain) -> Roster {
  Roster { site, terrain, groups: relay_groups(site) }
}

pub fn Roster.first_group(self) -> RadioId { @terrain.spots.size }
pub fn Roster.size(self) -> Int { @first_group() + @groups.size }

pub fn Roster.reaches(self, placed: RadioId, node: Node) -> Bool {
  group = @groups.get(placed - @first_group()) else return @is_linked(placed, node)
  group.any(relay => radio.has_margin(@site, relay, @terrain.spots[node]))
}

pub fn Roster.is_linked(self, a: Node, b: Node) -> Bool {
  radio.has_margin(@site, @terrain.spots[a], @terrain.spots[b])
}
