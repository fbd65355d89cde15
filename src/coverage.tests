import ./helpers { site_of }
import ./terrain { survey }

test "the starting radios include the relays already down, once they have a chain" {
  site = site_of("relays 1, battery 0, weakest_signal -50, dropped 1,1,4 1,1,10", ["@..........."])
  terrain = survey(site)
  var coverage = Coverage(site, terrain), radios = coverage.starting_radios()
  expect coverage.has_contact(radios, 6) and not coverage.has_contact(radios, 7)
  coverage.place(edit radios, 6)
  expect coverage.has_contact(radios, 11)
}

test "links that were forgotten are worked out again" {
  site = site_of("relays 0, battery 0, weakest_signal -50", ["@....A"])
  terrain = survey(site)
  var coverage = Coverage(site, terrain)
  expect coverage.has_contact([entrance_node], 3)
  coverage.links_kept = link_memory + 1
  expect coverage.has_contact([entrance_node, 5], 1) and coverage.links_kept == 12
}
