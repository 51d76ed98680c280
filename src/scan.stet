// What one of an access point's radios hears, and which of those networks count against it.
import json { Json }
import ./bssid { Bssid }
import ./channels { Channel, Span, Width }

pub type Percent = Int where 0 <= it <= 100

// The address of a real radio. Access points write all zeros or all ones when they don't know it.
pub type Transmitter = Bssid where it.bytes != [0; 6] and it.bytes != [0xff; 6]

pub data Neighbor {
  bssid: Bssid,
  channel: Span,
  signal: i8,                        // in dBm
  busy: Percent,                     // of the time
  transmitter: Transmitter? = none,  // the radio that it comes from
}

pub data Scan {
  radio: Bssid? = none,  // its name, if the server is to remember it
  current: Channel,
  max_width: Width,       // the widest channel that the radio can use
  min_mhz: Int? = none,   // the lowest frequency that it can use
  max_mhz: Int? = none,   // the highest
  own: List<Bssid> = [],  // the networks that move when this radio does
  neighbors: List<Neighbor>,
} where current.width <= max_width, current.lies_within(min_mhz, max_mhz)

// Only tests write these. The server reads a `listings.SentScan`.
pub Neighbor is Json
pub Scan is Json

// Whether the radio can use the 1 MHz that begins at `mhz`.
pub spec fn Scan.reaches(self, mhz: Int) -> Bool {
  (if @min_mhz is some(lowest) { lowest <= mhz })
    and (if @max_mhz is some(highest) { mhz < highest })
}

// A radio that counted its own network would find every channel better than the one it's on.
pub spec fn Scan.competes_with(self, neighbor: Neighbor) -> Bool {
  neighbor.channel.band == @current.band
    and not @own.has(neighbor.bssid)
    and @radio != neighbor.bssid
}

// The name that all the networks of one radio have in common.
fn Neighbor.sender(self) -> Bssid { @transmitter else @bssid }

// Of a network's listings, the highest ranked counts. Different listings never tie, so the order of
// the scan doesn't matter.
fn Neighbor.rank(self) -> ((i8, Int, Int, u16), (Bool, Bssid, Bool)) {
  (
    (@signal, @busy, @channel.width, @channel.number),
    (@sender() != @bssid, @sender(), @transmitter is not none),
  )
}

// Stronger, then busier, then wider, then higher numbered. After that, one that gives another BSSID
// as its transmitter, and the higher of those. Giving its own BSSID only beats giving none.
spec fn Neighbor.outranks(self, other: Neighbor) -> Bool {
  if @signal != other.signal { return @signal > other.signal }
  if @busy != other.busy { return @busy > other.busy }
  if @channel.width != other.channel.width { return @channel.width > other.channel.width }
  if @channel.number != other.channel.number { return @channel.number > other.channel.number }
  match (@transmitter, other.transmitter) {
    (some(mine), some(theirs)) => mine != @bssid and (theirs == other.bssid or mine > theirs)
    (some(_), none) => true
    (none, _) => false
  }
}

// Whether two scans differ only in the order of their listings, and in how often each is repeated.
pub spec fn Scan.hears_same_as(self, other: Scan) -> Bool {
  @radio == other.radio
    and @current == other.current
    and @max_width == other.max_width
    and @min_mhz == other.min_mhz
    and @max_mhz == other.max_mhz
    and @own == other.own
    and (every listed in @neighbors { other.neighbors.has(listed) })
    and (every listed in other.neighbors { @neighbors.has(listed) })
}

pub spec fn has_no_repeats(neighbors: [Neighbor]) -> Bool {
  every i, a in neighbors {
    every j, b in neighbors { i == j or a.bssid != b.bssid }
  }
}

fn Scan.owns(self, bssid: Bssid) -> Bool { @radio == bssid or @own.has(bssid) }

// Returns one listing for each network that competes with the radio.
fn Scan.networks(self) -> List<Neighbor> {
  // No network counts twice.
  claim has_no_repeats(result)

  // Nothing is made up, and every competitor counts, at the strongest that it was heard.
  claim every counted in result { @neighbors.has(counted) and @competes_with(counted) }
  claim every listed in @neighbors {
    if @competes_with(listed) {
      any counted in result {
        counted.bssid == listed.bssid and counted.signal >= listed.signal
      }
    }
  }

  // Of a network's listings, the one that counts outranks all the others.
  claim every counted in result {
    every listed in @neighbors {
      if @competes_with(listed) and listed.bssid == counted.bssid {
        counted == listed or counted.outranks(listed)
      }
    }
  }

  var listings = Map<Bssid, Neighbor>()
  for neighbor in @neighbors {
    invariant every bssid, kept in listings { kept.bssid == bssid }

    if neighbor.channel.band != @current.band or @owns(neighbor.bssid) { continue }
    if listings.get(neighbor.bssid) is some(earlier) and earlier.rank() >= neighbor.rank() {
      continue
    }

    listings[neighbor.bssid] = neighbor
  }

  listings.values()
}

// Of a transmitter's networks, the first in this order counts.
fn Neighbor.place(self) -> (Int, Int, Bssid) { (-Int(@signal), -@busy, @bssid) }

// Stronger, then busier, then with the lower BSSID.
pub spec fn Neighbor.goes_before(self, other: Neighbor) -> Bool {
  if @signal != other.signal { return @signal > other.signal }
  if @busy != other.busy { return @busy > other.busy }
  @bssid < other.bssid
}

pub spec fn Neighbor.shares_radio_with(self, other: Neighbor) -> Bool {
  (@transmitter else @bssid) == (other.transmitter else other.bssid)
}

pub spec fn has_no_shared_radio(neighbors: [Neighbor]) -> Bool {
  every i, a in neighbors {
    every j, b in neighbors { i == j or not a.shares_radio_with(b) }
  }
}

// Each transmitter counts exactly once, by one of its networks that no other goes before.
pub spec fn is_chosen_from(chosen: [Neighbor], networks: [Neighbor]) -> Bool {
  has_no_shared_radio(chosen)
    and (every counted in chosen { networks.has(counted) })
    and (every network in networks {
      any counted in chosen { counted.shares_radio_with(network) }
    })
    and every counted in chosen {
      every network in networks {
        if counted.shares_radio_with(network) { not network.goes_before(counted) }
      }
    }
}

fn one_for_each_transmitter(networks: [Neighbor]) -> List<Neighbor> {
  claim is_chosen_from(result, networks)

  var chosen = Map<Bssid, Neighbor>()
  for network in networks {
    invariant every sender, kept in chosen { kept.sender() == sender }

    if chosen.get(network.sender()) is some(earlier) and earlier.place() <= network.place() {
      continue
    }

    chosen[network.sender()] = network
  }

  chosen.values()
}

// Returns one network for each transmitter that competes with the radio. Repeats are dropped first,
// or a network that's listed with two transmitters would count for both.
pub fn Scan.competitors(self) -> List<Neighbor> {
  // No network counts twice, and nor does any transmitter.
  claim has_no_repeats(result) and is_chosen_from(result, @networks())
  claim every counted in result { @neighbors.has(counted) and @competes_with(counted) }

  // If the scan gives no transmitter, every network counts.
  claim if (every listed in @neighbors { listed.transmitter is none }) {
    every network in @networks() { result.has(network) }
  }

  networks = @networks()
  if networks.all(network => network.transmitter is none) { return networks }
  one_for_each_transmitter(networks)
}

pub proof fn same_listings_same_competitors(a: Scan, b: Scan) {
  require a.hears_same_as(b)
  claim is_permutation(a.competitors(), b.competitors())

  counted_in_both(a, b)
  counted_in_both(b, a)
}

proof fn counted_in_both(a: Scan, b: Scan) {
  require a.hears_same_as(b)

  spec of_a = a.competitors()
  spec of_b = b.competitors()
  claim every counted in of_a { of_b.has(counted) }

  // Each scan has all of the other's networks, so they choose from the same ones.
  heard_in_both(a, b)
  heard_in_both(b, a)
  lesser_networks_same_choice(a.networks(), of_a, b.networks(), of_b)
}

proof fn heard_in_both(a: Scan, b: Scan) {
  require a.hears_same_as(b)

  spec of_a = a.networks()
  spec of_b = b.networks()
  claim every network in of_a { of_b.has(network) }
}

// Choosing among competitors that have been chosen already leaves none out.
pub proof fn chosen_stay_chosen(scan: Scan) {
  require has_no_repeats(scan.neighbors), has_no_shared_radio(scan.neighbors)
  require every listed in scan.neighbors { scan.competes_with(listed) }

  spec counted = scan.competitors()
  claim every listed in scan.neighbors { counted.has(listed) }
}

// Whether this is `plain` with more networks listed, each from a radio that counts in `plain` by a
// network that goes before it.
pub spec fn Scan.adds_lesser_networks_to(self, plain: Scan, counted: [Neighbor]) -> Bool {
  self == Scan { ..plain, neighbors: @neighbors }
    and (every listed in plain.neighbors { @neighbors.has(listed) })
    and every extra in @neighbors {
      plain.neighbors.has(extra)
        or ((every listed in plain.neighbors { listed.bssid != extra.bssid })
          and any first in counted { first.shares_radio_with(extra) and first.goes_before(extra) })
    }
}

pub proof fn lesser_networks_same_competitors(plain: Scan, more: Scan) {
  require more.adds_lesser_networks_to(plain, plain.competitors())
  claim is_permutation(plain.competitors(), more.competitors())

  spec few = plain.networks()
  spec many = more.networks()
  prove every network in few { many.has(network) }
  prove every network in many { few.has(network) or not plain.neighbors.has(network) }
  lesser_networks_same_choice(few, plain.competitors(), many, more.competitors())
}

proof fn lesser_networks_same_choice(
  few: [Neighbor],
  of_few: [Neighbor],
  many: [Neighbor],
  of_many: [Neighbor],
) {
  require is_chosen_from(of_few, few), is_chosen_from(of_many, many), has_no_repeats(many)
  require every network in few { many.has(network) }
  require every network in many {
    few.has(network) or any first in few {
      first.shares_radio_with(network) and first.goes_before(network)
    }
  }

  claim every counted in of_many { few.has(counted) }
  claim every counted in of_many { of_few.has(counted) }
  claim every counted in of_few { of_many.has(counted) }
}
