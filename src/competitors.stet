// Which of a scan's listings count against the radio. They're chosen in two rounds, in
// networks.stet and then transmitters.stet.
import ./networks { has_no_repeats, networks_of, same_listings_same_networks }
import ./scan { Neighbor, Scan }
import ./transmitters {
  has_no_shared_transmitter, is_chosen_from, lesser_networks_same_choice, network_beats,
  one_for_each_transmitter, share_transmitter,
}

// Returns one network for each transmitter that competes with the radio. Repeats are dropped first,
// or a network that's listed with two transmitters would count for both.
pub fn competitors_of(scan: Scan) -> List<Neighbor> {
  // No network counts twice, and nor does any transmitter.
  claim has_no_repeats(result) and is_chosen_from(result, networks_of(scan))
  claim every counted in result { scan.neighbors.has(counted) and scan.competes_with(counted) }

  // If the scan gives no transmitter, every network counts.
  claim if (every listed in scan.neighbors { listed.transmitter is none }) {
    every network in networks_of(scan) { result.has(network) }
  }

  networks = networks_of(scan)

  // This is only for speed. The second round would keep them all, at the cost of another Map.
  if networks.all(network => network.transmitter is none) { return networks }
  one_for_each_transmitter(networks)
}

pub proof fn same_listings_same_competitors(a: Scan, b: Scan) {
  require a.hears_same_as(b)
  claim is_permutation(competitors_of(a), competitors_of(b))

  counted_in_both(a, b)
  counted_in_both(b, a)
}

proof fn counted_in_both(a: Scan, b: Scan) {
  require a.hears_same_as(b)

  spec of_a = competitors_of(a)
  spec of_b = competitors_of(b)
  claim every counted in of_a { of_b.has(counted) }

  // Each scan has all of the other's networks, so they choose from the same ones.
  same_listings_same_networks(a, b)
  same_listings_same_networks(b, a)
  lesser_networks_same_choice(networks_of(a), of_a, networks_of(b), of_b)
}

// Choosing among competitors that have been chosen already leaves none out.
pub proof fn chosen_stay_chosen(scan: Scan) {
  require has_no_repeats(scan.neighbors), has_no_shared_transmitter(scan.neighbors)
  require every listed in scan.neighbors { scan.competes_with(listed) }

  spec counted = competitors_of(scan)
  claim every listed in scan.neighbors { counted.has(listed) }
}

// Whether `more` is `plain` with more networks listed, each beaten by one of `counted` that has the
// same transmitter.
pub spec fn adds_lesser_networks(more: Scan, plain: Scan, counted: [Neighbor]) -> Bool {
  more == Scan { ..plain, neighbors: more.neighbors }
    and (every listed in plain.neighbors { more.neighbors.has(listed) })
    and every extra in more.neighbors {
      plain.neighbors.has(extra)
        or ((every listed in plain.neighbors { listed.bssid != extra.bssid })
          and any first in counted {
            share_transmitter(first, extra) and network_beats(first, extra)
          })
    }
}

pub proof fn lesser_networks_same_competitors(plain: Scan, more: Scan) {
  require adds_lesser_networks(more, plain, competitors_of(plain))
  claim is_permutation(competitors_of(plain), competitors_of(more))

  spec few = networks_of(plain)
  spec many = networks_of(more)
  prove every network in few { many.has(network) }
  prove every network in many { few.has(network) or not plain.neighbors.has(network) }
  lesser_networks_same_choice(few, competitors_of(plain), many, competitors_of(more))
}
