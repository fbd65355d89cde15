import ./helpers { site_of }

test "relays are grouped in any order, but not through a buried one" {
  site = site_of(
    "relays 0, battery 0, weakest_signal -50, dropped 1,1,2 1,1,14 1,1,8 1,1,11 1,1,5, blocked _ 1,1,11",
    ["@............."],
  )
  columns = relay_groups(site).map(group => group.map(spot => spot.column + 1).sorted())
  expect columns.sorted() == [[2, 5, 8], [14]]
}

test "a link without the margin joins no relays" {
  (margin, groups) = each(("0.4", 1), ("0.5", 2))
  settings = "relays 0, battery 0, weakest_signal -50, margin {margin}, dropped 1,1,2 1,1,5"
  expect relay_groups(site_of(settings, ["@...."])).size == groups
}
