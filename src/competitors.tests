import random
import ./bssid { Bssid }
import ./helpers { ghz_2_4, ghz_5, network, neighbor, sent_by }

fn competitors(neighbors: [Neighbor], own: [Bssid] = []) -> List<Neighbor> {
  competitors_of(Scan { current: ghz_5(36), max_width: 80, own, neighbors })
}

test "of two listings, the stronger counts, then the busier, the wider and the higher" {
  listing = neighbor(1, ghz_5(40), signal: -60, busy: 50)
  other = each(
    neighbor(1, ghz_5(40), signal: -60, busy: 50),
    neighbor(1, ghz_5(36), signal: -59, busy: 0),
    neighbor(1, ghz_5(36), signal: -60, busy: 51),
    neighbor(1, ghz_5(38, 40), signal: -60, busy: 50),
    neighbor(1, ghz_5(44), signal: -60, busy: 50),
  )
  expect competitors([listing, other]) == [other]
  expect competitors([other, listing]) == [other]
}

test "the transmitter decides between two listings only if they're otherwise alike" {
  listing = neighbor(5, ghz_5(40))
  (loser, winner) = each(
    (sent_by(9, listing), neighbor(5, ghz_5(44))),
    (listing, sent_by(1, listing)),
    (sent_by(5, listing), sent_by(1, listing)),
    (sent_by(1, listing), sent_by(2, listing)),
  )
  expect competitors([loser, winner]) == [winner]
  expect competitors([winner, loser]) == [winner]
}

test "two networks that are alike both count" {
  twins = [neighbor(1, ghz_5(36)), neighbor(2, ghz_5(36))]
  expect competitors(twins) == twins
}

test "a stronger listing in another band doesn't hide the one in this band" {
  here = neighbor(1, ghz_5(36), signal: -70)
  expect competitors([neighbor(1, ghz_2_4(6), signal: -40), here]) == [here]
}

test "the radio's own networks don't count" {
  stranger = neighbor(2, ghz_5(36))
  expect competitors([neighbor(1, ghz_5(36)), stranger], own: [network(1)]) == [stranger]
}

test "a radio's name counts as one of its own networks" {
  neighbors = [1, 2, 3].map(id => neighbor(u8(id), ghz_5(36)))
  scan = Scan { radio: network(1), current: ghz_5(36), max_width: 80, own: [network(2)], neighbors }
  expect competitors_of(scan) == [neighbor(3, ghz_5(36))]
}

test "of a transmitter's networks, the stronger counts, then the busier, then the lower BSSID" {
  loser = sent_by(9, neighbor(2, ghz_5(58, 80), signal: -60, busy: 50))
  winner = sent_by(
    9,
    each(
      neighbor(3, ghz_5(36), signal: -59, busy: 0),
      neighbor(3, ghz_5(36), signal: -60, busy: 51),
      neighbor(1, ghz_5(36), signal: -60, busy: 50),
    ),
  )
  expect competitors([loser, winner]) == [winner]
  expect competitors([winner, loser]) == [winner]
}

test "the weakest signal there is loses to any other" {
  faint = sent_by(9, neighbor(1, ghz_5(36), signal: -128))
  loud = sent_by(9, neighbor(2, ghz_5(36), signal: 127))
  expect competitors([faint, loud]) == [loud]
}

test "a network that's listed with two transmitters counts once, for its stronger listing's" {
  strong = sent_by(8, neighbor(1, ghz_5(36)))
  weak = sent_by(9, neighbor(1, ghz_5(36), signal: -50))
  expect competitors([weak, strong]) == [strong]

  faint = neighbor(2, ghz_5(36), signal: -60)
  expect competitors([weak, strong, sent_by(8, faint)]) == [strong]
  expect competitors([weak, strong, sent_by(9, faint)]) == [strong, sent_by(9, faint)]
}

test "transmitters aren't followed in a chain" {
  chain = [sent_by(9, neighbor(1, ghz_5(36))), sent_by(1, neighbor(2, ghz_5(36)))]
  expect competitors(chain) == chain
}

test "a network isn't the radio's own just because its transmitter is" {
  neighbors = [sent_by(1, neighbor(3, ghz_5(36))), sent_by(2, neighbor(4, ghz_5(36)))]
  scan = Scan { radio: network(1), current: ghz_5(36), max_width: 80, own: [network(2)], neighbors }
  expect competitors_of(scan) == neighbors
}

// Of a network's listings, the last in this order counts. BSSIDs here differ in their last byte.
fn model_order(listed: Neighbor) -> List<Int> {
  by_transmitter = match listed.transmitter {
    none => -2
    some(given) => if given == listed.bssid { -1 } else { Int(given.bytes[5]) }
  }

  [listed.signal, listed.busy, listed.channel.width, listed.channel.number, by_transmitter]
}

// A slow model, which works from the rules' words. Its answer is in BSSID order.
fn model_competitors(scan: Scan) -> List<Neighbor> {
  heard = scan.neighbors.filter(listed => {
    listed.channel.band == scan.current.band
      and not scan.own.has(listed.bssid)
      and scan.radio != listed.bssid
  })

  networks = heard.filter(listed => {
    heard.all(other => other.bssid != listed.bssid or model_order(other) <= model_order(listed))
  })

  var counted = networks.filter(one => {
    var group = networks.filter(other => {
      (other.transmitter else other.bssid) == (one.transmitter else one.bssid)
    })

    strongest = group.map(other => other.signal).max()
    group.retain(other => other.signal == strongest)
    busiest = group.map(other => other.busy).max()
    group.retain(other => other.busy == busiest)
    group.all(other => one.bssid <= other.bssid) and group.has(one)
  })

  counted.sort_by(one => one.bssid)
  counted.dedup()
  counted
}

const heard_on = [ghz_5(36), ghz_5(40), ghz_5(42, 80), ghz_2_4(6)]

// There are few values of each field, so that ties and contradictions are common.
test "the competitors agree with a slow model" (seed: u32) {
  var rng = random.new(seed)
  for _ in 0..20 {
    neighbors = List.filled_by(rng.below(12), _ => {
      id = u8(rng.below(6))
      channel = heard_on[rng.below(heard_on.size)]
      listing = neighbor(id, channel, signal: i8(-45 - 20 * rng.below(2)), busy: 50 * rng.below(2))
      if rng.below(3) == 0 { listing } else { sent_by(u8(4 + rng.below(4)), listing) }
    })

    own = [network(u8(rng.below(8)))]
    radio = network(u8(rng.below(8)))
    scan = Scan { radio, current: ghz_5(36), max_width: 80, own, neighbors }
    expect competitors_of(scan).sorted_by(counted => counted.bssid) == model_competitors(scan)
  }
}
