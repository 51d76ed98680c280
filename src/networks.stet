// The first round of choosing a radio's competitors: one listing for each network.
import ./bssid { Bssid }
import ./scan { Neighbor, Scan }

pub spec fn has_no_repeats(neighbors: [Neighbor]) -> Bool {
  every i, a in neighbors {
    every j, b in neighbors { i == j or a.bssid != b.bssid }
  }
}

// Stronger, then busier, then wider, then higher numbered. After that, one that gives another BSSID
// as its transmitter, and the higher of those. Giving its own BSSID only beats giving none.
spec fn listing_beats(a: Neighbor, b: Neighbor) -> Bool {
  if a.signal != b.signal { return a.signal > b.signal }
  if a.busy != b.busy { return a.busy > b.busy }
  if a.channel.width != b.channel.width { return a.channel.width > b.channel.width }
  if a.channel.number != b.channel.number { return a.channel.number > b.channel.number }
  match (a.transmitter, b.transmitter) {
    (some(of_a), some(of_b)) => of_a != a.bssid and (of_b == b.bssid or of_a > of_b)
    (some(_), none) => true
    (none, _) => false
  }
}

// Whether `a` counts in place of `b`, another listing of the same network. Different listings never
// tie, so the order of the scan doesn't matter.
fn is_better_listing(a: Neighbor, b: Neighbor) -> Bool {
  claim if a.bssid == b.bssid { result == listing_beats(a, b) }

  (a.signal, a.busy, a.channel.width, a.channel.number, transmitter_tie_break(a))
    > (b.signal, b.busy, b.channel.width, b.channel.number, transmitter_tie_break(b))
}

// Listings with the same numbers can still give different transmitters, and the next round goes by
// that of the one that counts. So a listing that gives some other BSSID wins, since it says more,
// and of those the highest, though any fixed order would do. The last part changes no advice. It
// only keeps a listing that gives its own BSSID from tying with one that gives none.
fn transmitter_tie_break(listing: Neighbor) -> (Bool, Bssid, Bool) {
  transmitter = listing.transmitter_or_bssid()
  (transmitter != listing.bssid, transmitter, listing.transmitter is not none)
}

// Returns one listing for each network that competes with the radio.
pub fn networks_of(scan: Scan) -> List<Neighbor> {
  // No network counts twice.
  claim has_no_repeats(result)

  // Nothing is made up, and every competitor counts, at the strongest that it was heard.
  claim every counted in result { scan.neighbors.has(counted) and scan.competes_with(counted) }
  claim every listed in scan.neighbors {
    if scan.competes_with(listed) {
      any counted in result {
        counted.bssid == listed.bssid and counted.signal >= listed.signal
      }
    }
  }

  // Of a network's listings, the one that counts beats all the others.
  claim every counted in result {
    every listed in scan.neighbors {
      if scan.competes_with(listed) and listed.bssid == counted.bssid {
        counted == listed or listing_beats(counted, listed)
      }
    }
  }

  var listings = Map<Bssid, Neighbor>()
  for at, neighbor in scan.neighbors {
    invariant every bssid, kept in listings {
      kept.bssid == bssid and kept.channel.band == scan.current.band
    }

    invariant every listed in scan.neighbors[..at] {
      if scan.competes_with(listed) {
        listings.get(listed.bssid) is some(kept) and (kept == listed or listing_beats(kept, listed))
      }
    }

    if neighbor.channel.band != scan.current.band or scan.owns(neighbor.bssid) { continue }
    if listings.get(neighbor.bssid) is some(earlier) and not is_better_listing(neighbor, earlier) {
      continue
    }

    listings[neighbor.bssid] = neighbor
  }

  listings.values()
}

pub proof fn same_listings_same_networks(a: Scan, b: Scan) {
  require a.hears_same_as(b)

  spec of_a = networks_of(a)
  spec of_b = networks_of(b)
  claim every network in of_a { of_b.has(network) }
}
