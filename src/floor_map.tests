import ./helpers { at, site_of }
import ./plan { Order, follow }

test "a map marks the route, the relays, the rooms, the blockages and the dead cells" {
  site = site_of("relays 2, battery 99, weakest_signal -55, blocked # 1,1,5 1,2,6", [
    "@..A..B... .#=##C####",
  ])
  orders: List<Order> = [
    :move(at(1, 1, 2)),
    :drop,
    :move(at(1, 1, 3)),
    :move(at(1, 1, 4)),
    :inspect(0),
    :drop,
    :move(at(1, 1, 3)),
    :move(at(1, 1, 2)),
    :move(at(1, 1, 1)),
  ]
  expect draw(site, follow(site, orders))
    == """
      Floor 1
        1       5         10
      1 @ R1* A2!!~ B!~ ~ ~
      2 . ##==####C!########


      """
      + legend
}

test "a relay's mark always fits its cell" {
  expect [9, 10, 99, 100].map(number => relay_mark('^', number)) == ["^9", "10", "99", "R+"]
}

test "a relay that another mark hides is named below its floor" {
  site = site_of("relays 3, battery 99", ["@A."])
  there: List<Order> = [:move(at(1, 1, 2)), :drop, :move(at(1, 1, 3)), :drop, :drop]
  expect draw(site, follow(site, there + [:move(at(1, 1, 2)), :move(at(1, 1, 1))]))
    == """
      Floor 1
        1
      1 @ A!R2
      R1 is at 1,1,2, under another mark.
      R3 is at 1,1,3, under another mark.


      """
      + legend
}
