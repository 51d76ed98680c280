// What one of an access point's radios hears, and which of those networks count against it.
import json { Json }
import ./bssid { Bssid }
import ./channels { Channel, Span, Width }

pub type Percent = Int where 0 <= it <= 100

pub data Neighbor {
  bssid: Bssid,
  channel: Span,
  signal: i8,                  // in dBm
  busy: Percent,               // of the time
  transmitter: Bssid? = none,  // the radio that it comes from
}

pub Neighbor is Json { null_is_none = false }

pub data Scan {
  radio: Bssid? = none,  // its name, if the server is to remember it
  current: Channel,
  max_width: Width,       // the widest channel that the radio can use
  own: List<Bssid> = [],  // the networks that move when this radio does
  neighbors: List<Neighbor>,
} where current.width <= max_width, "max_width can't be less than the current channel's width"

pub Scan is Json { null_is_none = false }

// A radio that counted its own network would find every channel better than the one it's on.
pub spec fn Scan.competes_with(self, neighbor: Neighbor) -> Bool {
  neighbor.channel.band == @current.band
    and not @own.has(neighbor.bssid)
    and @radio != neighbor.bssid
}

// The name that all the networks of one radio have in common.
pub fn Neighbor.sender(self) -> Bssid { @transmitter else @bssid }

// Of a network's listings, the highest ranked counts. Different listings never tie, so the order of
// the scan doesn't matter.
fn Neighbor.rank(self) -> ((i8, Int, Int, u16), (Bool, Bssid, Bool)) {
  (
    (@signal, @busy, @channel.width, @channel.number),
    (@sender() != @bssid, @sender(), @transmitter is not none),
  )
}

// Stronger, then busier, then wider, then higher numbered. After that, one that gives another BSSID
// as its transmitter, and the higher of those. Giving its own BSSID only beats giving none.
spec fn Neighbor.outranks(self, other: Neighbor) -> Bool {
  if @signal != other.signal { return @signal > other.signal }
  if @busy != other.busy { return @busy > other.busy }
  if @channel.width != other.channel.width { return @channel.width > other.channel.width }
  if @channel.number != other.channel.number { return @channel.number > other.channel.number }
  match (@transmitter, other.transmitter) {
    (some(mine), some(theirs)) => mine != @bssid and (theirs == other.bssid or mine > theirs)
    (some(_), none) => true
    (none, _) => false
  }
}

// Whether two scans differ only in the order of their listings, and in how often each is repeated.
pub spec fn Scan.hears_same_as(self, other: Scan) -> Bool {
  @radio == other.radio
    and @current == other.current
    and @max_width == other.max_width
    and @own == other.own
    and (every listed in @neighbors { other.neighbors.has(listed) })
    and (every listed in other.neighbors { @neighbors.has(listed) })
}

pub spec fn has_no_repeats(neighbors: [Neighbor]) -> Bool {
  every i, a in neighbors {
    every j, b in neighbors { i == j or a.bssid != b.bssid }
  }
}

fn Scan.owns(self, bssid: Bssid) -> Bool { @radio == bssid or @own.has(bssid) }

// Returns one listing for each network that competes with the radio.
fn Scan.networks(self) -> List<Neighbor> {
  // No network counts twice.
  claim has_no_repeats(result)

  // Nothing is made up, and every competitor counts, at the strongest that it was heard.
  claim every counted in result { @neighbors.has(counted) and @competes_with(counted) }
  claim every listed in @neighbors {
    if @competes_with(listed) {
      any counted in result {
        counted.bssid == listed.bssid and counted.signal >= listed.signal
      }
    }
  }

  // Of a network's listings, the one that counts outranks all the others.
  claim every counted in result {
    every listed in @neighbors {
      if @competes_with(listed) and listed.bssid == counted.bssid {
        counted == listed or counted.outranks(listed)
      }
    }
  }

  var listings = Map<Bssid, Neighbor>()
  for neighbor in @neighbors {
    invariant every bssid, kept in listings { kept.bssid == bssid }

    if neighbor.channel.band != @current.band or @owns(neighbor.bssid) { continue }
    if listings.get(neighbor.bssid) is some(earlier) and earlier.rank() >= neighbor.rank() {
      continue
    }

    listings[neighbor.bssid] = neighbor
  }

  listings.values()
}

// Of a transmitter's networks, the first in this order counts.
fn Neighbor.place(self) -> (Int, Int, Bssid) { (-Int(@signal), -@busy, @bssid) }

// Returns one network for each transmitter that competes with the radio. Repeats are dropped first,
// or a network that's listed with two transmitters would count for both.
pub fn Scan.competitors(self) -> List<Neighbor> {
  var chosen = Map<Bssid, Neighbor>()
  for network in @networks() {
    if chosen.get(network.sender()) is some(earlier) and earlier.place() <= network.place() {
      continue
    }

    chosen[network.sender()] = network
  }

  chosen.values()
}

pub proof fn same_listings_same_competitors(a: Scan, b: Scan) {
  require a.hears_same_as(b)
  claim is_permutation(a.competitors(), b.competitors())

  counted_in_both(a, b)
  counted_in_both(b, a)
}

proof fn counted_in_both(a: Scan, b: Scan) {
  require a.hears_same_as(b)
  claim every counted in a.competitors() { b.competitors().has(counted) }
}
