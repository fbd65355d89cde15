import random
import ./drawing { Drawing, random_drawing }
import ./helpers { at, site_of }

test "a later relay serves an earlier one, which passes that on" {
  site = site_of("relays 0, battery 0", ["@............"])
  var network = Network(site)
  for column in [7, 10] { network.add_relay(at(1, 1, column)) }
  expect network.best_chain(at(1, 1, 13)).weakest == -55.6

  network.add_relay(at(1, 1, 4))
  chain = network.best_chain(at(1, 1, 13))
  expect chain.links.map(link => link.via) == [1, 0, 2, none] and chain.weakest == -49.6
}

test "a tie goes to the operator, and then to the earlier relay" {
  site = site_of("relays 0, battery 0", ["@...."])
  var network = Network(site)
  for column in [1, 3, 3] { network.add_relay(at(1, 1, column)) }
  expect network.best_chain(at(1, 1, 2)).links == [Link { via: none, signal: -40 }]
  expect network.best_chain(at(1, 1, 5)).links.map(link => link.via) == [1, none]
}

test "no chain through the relays that are down is stronger than the one chosen" (seed: u32) {
  var rng = random.new(seed)
  drawing = random_drawing(edit rng)
  site = drawing.site()
  has_buried = each(false, true)
  spots = drawing.cells.keys()
    .filter(spot => drawing.is_open(spot) or (has_buried and drawing.blocked.has(spot)))
  var network = Network(site)
  for _ in 0..5 {
    network.add_relay(spots[rng.below(spots.size)])
    for spot in network.relays + [spots[rng.below(spots.size)]] {
      chain = network.best_chain(spot)
      expect chain.weakest == drawing.strongest_chain(network.relays, spot)
      expect drawing.signals_along(network.relays, spot, chain.links.map(link => link.via))
        == chain.links.map(link => link.signal)
      expect chain.links.map(link => link.signal).min() == chain.weakest
    }
  }
}
