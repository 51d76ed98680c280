// Moves that radios have been told to make, and that the others may not hear yet.
import ./advice { is_barred }
import ./bssid { Bssid }
import ./channels { Band, Channel }
import ./scan { NamedScan, Neighbor }

const time_to_move = 2m

// A radio can own thousands of networks, and each scan looks at every move. So they're kept
// in a sorted list, which takes far less memory than a Set.
pub type MoveUnderWay {
  pub readonly mover: Bssid,
  pub readonly networks: List<Bssid>,
  pub readonly target: Channel,
  pub readonly ends: MonotonicTime,
}
  claim @networks.is_sorted()

// The move of the radio that sent `scan`. Its name counts as one of its own networks.
pub fn MoveUnderWay.new(scan: NamedScan, target: Channel, now: MonotonicTime) -> MoveUnderWay {
  var networks = copy scan.own
  networks.push(scan.name())
  networks.sort()
  MoveUnderWay { mover: scan.name(), networks, target, ends: now + time_to_move }
}

fn MoveUnderWay.takes_along(self, bssid: Bssid) -> Bool {
  claim result == @networks.has(bssid)

  @networks.get(@networks.partition_point(network => network < bssid)) == bssid
}

pub fn MoveUnderWay.counts(self, band: Band, barred: [Channel], now: MonotonicTime) -> Bool {
  @target.band == band and now < @ends and not is_barred(@target, barred)
}

pub fn MoveUnderWay.shift(self, listed: Neighbor) -> Neighbor {
  if not @takes_along(listed.bssid) { return listed }
  Neighbor { ..listed, channel: @target }
}
