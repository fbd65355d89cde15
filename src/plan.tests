import ./helpers { at, site_of }
import ./network { Link }

// The radios reach 3 cells, so room A takes one relay.
fn corridor(settings: Str) -> Site { site_of("weakest_signal -50, {settings}", ["@....A ####B."]) }

// Each letter is an order: a compass direction, d to drop a relay, or a to inspect room A.
fn orders(letters: Str) -> List<Order> {
  var row = 1, column = 1
  letters.bytes.map(letter => {
    row += Int(letter == 's') - Int(letter == 'n')
    column += Int(letter == 'e') - Int(letter == 'w')
    match letter {
      'd' => Order.drop
      'a' => :inspect(0)
      else => :move(at(1, row, column))
    }
  })
}

const there_and_back = "eeedeeawwwww"

test "a safe route becomes a plan, with its links and battery" {
  site = corridor("relays 1, battery 20, reserve 3, drop_cost 2, inspect_cost 5")
  plan = follow(site, orders(there_and_back))
  expect plan.steps.map(step => step.battery_left) == [20, 19, 18, 17, 15, 14, 13, 8, 7, 6, 5, 4, 3]
  expect plan.steps[4].chain.links == [Link { via: none, signal: -49.6 }]
  expect plan.steps[7].chain.links
    == [Link { via: 0, signal: -46.1 }, Link { via: none, signal: -49.6 }]
  expect plan.steps[7].chain.weakest == -49.6
  expect plan.missed_rooms(site) == [1]
}

test "staying at the entrance is a plan" {
  expect follow(corridor("relays 0, battery 0"), []).steps.size == 1
}

test "each rule refuses a route that breaks it" {
  site = corridor("relays 1, battery 99")
  expect follow(site, orders("eeeeedawwwww")) fails :out_of_contact
  expect follow(site, orders("eeeewwww")) fails :out_of_contact
  expect follow(site, orders("ededww")) fails :out_of_relays
  expect follow(site, orders(each("sn", "we"))) fails :impossible_move
  expect follow(site, [:move(at(1, 1, 3))]) fails :impossible_move
  expect follow(site, orders("eaw")) fails :not_in_room
  expect follow(site, [:inspect(2)]) fails :not_in_room
  expect follow(site, orders("eeedeea")) fails :not_back_out
  expect follow(
    corridor("relays 1, battery 10, reserve 1"),
    orders(there_and_back),
  ) fails :out_of_battery
}

test "a route needs the margin on every link, and exactly that much is enough" {
  _ = follow(corridor("relays 1, battery 99, margin 0.4"), orders(there_and_back))
  site = corridor("relays 1, battery 99, margin 0.5")
  expect follow(site, orders(there_and_back)) fails :under_margin

  // Here the robot's own link is strong, and the relay's isn't.
  far = corridor("relays 0, battery 99, margin 0.5, dropped 1,1,4")
  expect follow(far, orders("eeeewwww")) fails :under_margin
}

test "only a route with no room may fall short of the margin, and never out of contact" {
  site = corridor("relays 1, battery 99, margin 1, dropped 1,1,4")
  may_drop = each(false, true)
  leeway = Leeway { shortfall: 0.6, may_drop }
  _ = follow(site, orders("eeeeewwwww"), leeway)
  expect follow(site, orders("eeeeewwwww"), Leeway { shortfall: 0.5, may_drop }) fails :under_margin
  expect follow(site, orders("eeeeeawwwww"), leeway) fails :under_margin
  expect follow(corridor("relays 0, battery 99"), orders("eeeewwww"), Leeway {
    shortfall: 9,
    may_drop,
  }) fails :out_of_contact
}

test "a route that falls short of the margin only drops a relay if it's allowed to" {
  site = corridor("relays 1, battery 99, margin 1, dropped 1,1,4")
  _ = follow(site, orders("eeeeedwwwww"), Leeway { shortfall: 1, may_drop: true })
  expect follow(site, orders("eeeeedwwwww"), Leeway { shortfall: 1 }) fails :under_margin
}

test "of two working chains, the one with the stronger weakest link is reported" {
  plan = follow(corridor("relays 1, battery 99"), orders("edeewww"))
  expect plan.steps[4].chain.links
    == [Link { via: 0, signal: -46.1 }, Link { via: none, signal: -40 }]
  expect plan.steps[7].chain.links == [Link { via: none, signal: -40 }]
}

test "a step's chain goes through a later relay, if that's stronger" {
  site = site_of("relays 2, battery 99, weakest_signal -60", ["@.......A"])
  plan = follow(site, orders("eeeeeedwwwdeeeeeawwwwwwww"))
  expect plan.steps[7].chain.weakest == -55.6
  expect plan.steps[17].chain.links.map(link => link.via) == [0, 1, none]
  expect plan.steps[17].chain.weakest == -49.6
}

test "a relay that's already down serves from the first step, and isn't one of those carried" {
  expect follow(corridor("relays 0, battery 10, dropped 1,1,4"), orders("eeeeeawwwww")).steps.size
    == 12
  site = corridor("relays 1, battery 99, dropped 1,1,2 1,1,3")
  expect follow(site, orders(there_and_back)).steps[7].chain.links[0].via == 2
  expect follow(site, orders("ededww")) fails :out_of_relays
}

test "a relay serves nobody if it's buried, or until it has a chain" {
  settings = "relays 1, battery 99, weakest_signal -50, dropped 1,2,3"
  floor = "@...A __.__"
  _ = follow(site_of(settings, [floor]), orders("eeeewwww"))
  buried = site_of("{settings}, blocked _ 1,2,3", [floor])
  expect follow(buried, orders("eeeewwww")) fails :out_of_contact

  far = site_of("relays 1, battery 99, weakest_signal -50, dropped 1,1,5", ["@......A"])
  expect follow(far, orders("eeeewwww")) fails :out_of_contact
  _ = follow(far, orders("edeeeeeewwwwwww"))
}
