// The second round of choosing a radio's competitors: one network for each transmitter.
import ./bssid { Bssid }
import ./networks { has_no_repeats }
import ./scan { Neighbor }

pub spec fn share_transmitter(a: Neighbor, b: Neighbor) -> Bool {
  (a.transmitter else a.bssid) == (b.transmitter else b.bssid)
}

pub spec fn has_no_shared_transmitter(neighbors: [Neighbor]) -> Bool {
  every i, a in neighbors {
    every j, b in neighbors { i == j or not share_transmitter(a, b) }
  }
}

// Stronger, then busier, then with the lower BSSID.
pub spec fn network_beats(a: Neighbor, b: Neighbor) -> Bool {
  if a.signal != b.signal { return a.signal > b.signal }
  if a.busy != b.busy { return a.busy > b.busy }
  a.bssid < b.bssid
}

// Each transmitter counts exactly once, by one of its networks that no other beats.
pub spec fn is_chosen_from(chosen: [Neighbor], networks: [Neighbor]) -> Bool {
  has_no_shared_transmitter(chosen)
    and (every counted in chosen { networks.has(counted) })
    and (every network in networks {
      any counted in chosen { share_transmitter(counted, network) }
    })
    and every counted in chosen {
      every network in networks {
        if share_transmitter(counted, network) { not network_beats(network, counted) }
      }
    }
}

// Whether `a` counts in place of `b`, another network of the same transmitter. The BSSIDs are
// swapped, since the lower one wins.
fn is_better_network(a: Neighbor, b: Neighbor) -> Bool {
  (a.signal, a.busy, b.bssid) > (b.signal, b.busy, a.bssid)
}

pub fn one_for_each_transmitter(networks: [Neighbor]) -> List<Neighbor> {
  claim is_chosen_from(result, networks)

  var chosen = Map<Bssid, Neighbor>()
  for network in networks {
    invariant every transmitter, kept in chosen { kept.transmitter_or_bssid() == transmitter }

    transmitter = network.transmitter_or_bssid()
    if chosen.get(transmitter) is some(earlier) and not is_better_network(network, earlier) {
      continue
    }

    chosen[transmitter] = network
  }

  chosen.values()
}

// Adding networks that are each beaten by one from the same transmitter doesn't change the choice.
pub proof fn lesser_networks_same_choice(
  few: [Neighbor],
  of_few: [Neighbor],
  many: [Neighbor],
  of_many: [Neighbor],
) {
  require is_chosen_from(of_few, few), is_chosen_from(of_many, many), has_no_repeats(many)
  require every network in few { many.has(network) }
  require every network in many {
    few.has(network) or any first in few {
      share_transmitter(first, network) and network_beats(first, network)
    }
  }

  claim every counted in of_many { few.has(counted) }
  claim every counted in of_many { of_few.has(counted) }
  claim every counted in of_few { of_many.has(counted) }
}
