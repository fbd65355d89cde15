// The radios that are in place, and the strongest chain through them to the operator.
import ./radio
import ./site { Decibels, Site, Spot, is_buried }

// `via` is the relay at the link's far end, counted from 0 in the order that they were dropped, or
// none if the operator is there.
pub data Link { via: Size?, signal: Decibels }

// The links from a spot to the operator, in that order, and the signal of the weakest.
pub type Chain { pub readonly links: List<Link>, pub readonly weakest: Decibels }
  claim every link in @links { link.signal >= @weakest }
  claim any link in @links { link.signal == @weakest }

// Each link starts where the one before it ends, and has the radio model's strength. Only the last
// ends at the operator, and the others end at one of these relays that isn't buried.
pub spec fn is_chain(site: Site, relays: [Spot], from: Spot, links: [Link]) -> Bool {
  link = links.first() else return false
  match link.via {
    none => links.size == 1 and link.signal == radio.strength(site, site.entrance, from)
    some(via) => via < relays.size
      and not is_buried(site, relays[via])
      and link.signal == radio.strength(site, relays[via], from)
      and is_chain(site, relays, relays[via], links[1..])
  }
}

// No chain through these relays, in any order, has all of its links above `weakest`.
pub spec fn is_unbeaten(site: Site, relays: [Spot], from: Spot, weakest: Decibels) -> Bool {
  every links: List<Link> {
    if is_chain(site, relays, from, links) {
      any link in links { link.signal <= weakest }
    }
  }
}

fn direct_chain(signal: Decibels) -> Chain {
  Chain { links: [Link { via: none, signal }], weakest: signal }
}

fn relayed_chain(via: Size, signal: Decibels, onward: Chain) -> Chain {
  Chain { links: [Link { via, signal }] + onward.links, weakest: min(signal, onward.weakest) }
}

pub type Network {
  pub readonly site: read Site,
  pub readonly relays: List<Spot> = [],
  chains: List<Chain> = [],  // each relay's strongest
}
  claim @chains.size == @relays.size
  claim every relay, chain in @chains { is_chain(@site, @relays, @relays[relay], chain.links) }

  // No relay would gain by linking to the operator, or to another relay.
  claim every relay, chain in @chains {
    radio.strength(@site, @site.entrance, @relays[relay]) <= chain.weakest
  }

  claim every via in 0..@relays.size {
    has_no_more_to_offer(@site, @relays, @chains, via, @relays.size)
  }

// None of the first `count` relays would have a stronger chain by linking to `via`.
spec fn has_no_more_to_offer(
  site: Site,
  relays: [Spot],
  chains: [Chain],
  via: Int,
  count: Int,
) -> Bool {
  require 0 <= via < relays.size and count <= relays.size and chains.size == relays.size

  is_buried(site, relays[via]) or every relay in 0..count {
    chains[via].weakest <= chains[relay].weakest
      or radio.strength(site, relays[via], relays[relay]) <= chains[relay].weakest
  }
}

// Begins with the relays that are already down.
pub fn Network.new(site: Site) -> Network {
  claim result.relays == site.dropped and identical(result.site, site)

  var network = Network { site }
  for spot in site.dropped { network.add_relay(spot) }
  network
}

// Returns a relay's strongest chain, or none if the relay serves nobody.
pub fn Network.working_chain(self, relay: Size) -> Chain? {
  chain = @chains[relay]
  if @site.is_blocked(@relays[relay]) or chain.weakest < @site.radio.weakest_signal { return none }
  chain
}

// Chooses the chain whose weakest link is strongest. A tie goes to the earlier radio.
pub fn Network.best_chain(self, spot: Spot) -> Chain {
  claim is_chain(@site, @relays, spot, result.links)
  claim is_unbeaten(@site, @relays, spot, result.weakest)
  claim is_best_first_link(self, spot, result.weakest)

  var best = direct_chain(radio.strength(@site, @site.entrance, spot))
  for via, onward in @chains {
    if @site.is_blocked(@relays[via]) { continue }
    signal = radio.strength(@site, @relays[via], spot)
    if min(signal, onward.weakest) > best.weakest { best = relayed_chain(via, signal, onward) }
  }

  prove every links: List<Link> {
    if is_chain(@site, @relays, spot, links) {
      any link in links { link.signal <= best.weakest }
    }
  } by {
    no_chain_is_stronger(self, spot, best.weakest, links)
  }

  best
}

pub fn Network.add_relay(edit self, spot: Spot) {
  claim @relays == old @relays + [spot] and identical(@site, old @site)

  @chains.push(@best_chain(spot))
  @relays.push(spot)

  // The new relay may give earlier ones a stronger chain, and those may pass it on to others.
  var improved: List<Size> = [@relays.size - 1]
  while improved.pop() is some(via) {
    // Only a relay that's waiting here can still strengthen another's chain.
    invariant every other in 0..@relays.size {
      improved.has(other) or has_no_more_to_offer(@site, @relays, @chains, other, @relays.size)
    }

    if @site.is_blocked(@relays[via]) { continue }
    for relay in 0..@relays.size {
      invariant every other in 0..@relays.size {
        other == via
          or improved.has(other)
          or has_no_more_to_offer(@site, @relays, @chains, other, @relays.size)
      }

      invariant has_no_more_to_offer(@site, @relays, @chains, via, relay)

      if @chains[via].weakest <= @chains[relay].weakest { continue }
      signal = radio.strength(@site, @relays[via], @relays[relay])
      if signal > @chains[relay].weakest {
        @chains[relay] = relayed_chain(via, signal, @chains[via])
        improved.push(relay)
      }
    }
  }
}

proof fn chain_outlasts_a_drop(site: Site, relays: [Spot], added: Spot, from: Spot, links: [Link]) {
  about is_chain(site, relays + [added], from, links)

  require is_chain(site, relays, from, links)

  claim is_chain(site, relays + [added], from, links)

  if links[0].via is some(via) {
    chain_outlasts_a_drop(site, relays, added, relays[via], links[1..])
  }
}

// No first link from this spot, with the far end's own chain after it, is better than `weakest`.
spec fn is_best_first_link(network: Network, from: Spot, weakest: Decibels) -> Bool {
  radio.strength(network.site, network.site.entrance, from) <= weakest
    and every via, onward in network.chains {
      is_buried(network.site, network.relays[via])
        or onward.weakest <= weakest
        or radio.strength(network.site, network.relays[via], from) <= weakest
    }
}

// If the first link is better than `weakest`, then the relay at its far end has no better chain.
proof fn no_chain_is_stronger(network: Network, from: Spot, weakest: Decibels, links: [Link]) {
  require is_best_first_link(network, from, weakest)
  claim if is_chain(network.site, network.relays, from, links) {
    any link in links { link.signal <= weakest }
  }

  if is_chain(network.site, network.relays, from, links)
      and links[0].via is some(via)
      and links[0].signal > weakest {
    no_chain_is_stronger(network, network.relays[via], weakest, links[1..])
  }
}
