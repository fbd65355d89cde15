// The radios that are in place, and the strongest chain through them to the operator.
import ./radio
import ./site { Decibels, Site, Spot }

// `via` is the relay at the link's far end, counted from 0 in the order that they were dropped, or
// none if the operator is there.
pub data Link { via: Size?, signal: Decibels }

// The links from a spot to the operator, in that order, and the signal of the weakest.
pub type Chain { pub readonly links: List<Link>, pub readonly weakest: Decibels }
  claim every link in @links { link.signal >= @weakest }
  claim any link in @links { link.signal == @weakest }

// Each link starts where the one before it ends, and has the radio model's strength. Only the last
// ends at the operator, and the others end at one of these relays.
pub spec fn is_chain(site: Site, relays: [Spot], from: Spot, links: [Link]) -> Bool {
  link = links.first() else return false
  match link.via {
    none => links.size == 1 and link.signal == radio.strength(site, site.entrance, from)
    some(via) => via < relays.size
      and link.signal == radio.strength(site, relays[via], from)
      and is_chain(site, relays, relays[via], links[1..])
  }
}

fn direct_chain(signal: Decibels) -> Chain {
  Chain { links: [Link { via: none, signal }], weakest: signal }
}

fn relayed_chain(via: Size, signal: Decibels, onward: Chain) -> Chain {
  Chain { links: [Link { via, signal }] + onward.links, weakest: min(signal, onward.weakest) }
}

pub type Network {
  pub readonly site: read Site,
  pub readonly relays: List<Spot> = [],
  chains: List<Chain> = [],  // each relay's strongest
}
  claim @chains.size == @relays.size
  claim every relay, chain in @chains { is_chain(@site, @relays, @relays[relay], chain.links) }

pub fn Network.new(site: Site) -> Network { Network { site } }

// Chooses the chain whose weakest link is strongest. A tie goes to the earlier radio.
pub fn Network.best_chain(self, spot: Spot) -> Chain {
  claim is_chain(@site, @relays, spot, result.links)

  var best = direct_chain(radio.strength(@site, @site.entrance, spot))
  for via, onward in @chains {
    signal = radio.strength(@site, @relays[via], spot)
    if min(signal, onward.weakest) > best.weakest { best = relayed_chain(via, signal, onward) }
  }

  best
}

pub fn Network.add_relay(edit self, spot: Spot) {
  claim @relays == old @relays + [spot] and identical(@site, old @site)

  @chains.push(@best_chain(spot))
  @relays.push(spot)

  // The new relay may give earlier ones a stronger chain, and those may pass it on to others.
  var improved: List<Size> = [@relays.size - 1]
  while improved.pop() is some(via) {
    for relay in 0..@relays.size {
      if @chains[via].weakest <= @chains[relay].weakest { continue }
      signal = radio.strength(@site, @relays[via], @relays[relay])
      if signal > @chains[relay].weakest {
        @chains[relay] = relayed_chain(via, signal, @chains[via])
        improved.push(relay)
      }
    }
  }
}

proof fn chain_outlasts_a_drop(site: Site, relays: [Spot], added: Spot, from: Spot, links: [Link]) {
  about is_chain(site, relays + [added], from, links)

  require is_chain(site, relays, from, links)

  claim is_chain(site, relays + [added], from, links)

  if links[0].via is some(via) {
    chain_outlasts_a_drop(site, relays, added, relays[via], links[1..])
  }
}
