// Moves that radios have been told to make, and that the others may not hear yet.
import ./advice { is_barred }
import ./bssid { Bssid }
import ./channels { Band, Channel }
import ./scan { Neighbor, Scan }

const time_to_move = 2m

// `networks` is shared, since a radio can own thousands and each scan looks at every move.
pub data MoveUnderWay { networks: Frozen<Set<Bssid>>, target: Channel, ends: MonotonicTime }

// The move of the radio that sent `scan`.
pub fn MoveUnderWay.new(scan: Scan, target: Channel, now: MonotonicTime) -> MoveUnderWay {
  var networks = Set.of(scan.own)
  if scan.radio is some(name) { _ = networks.add(name) }
  MoveUnderWay { networks: Frozen.of(networks), target, ends: now + time_to_move }
}

pub fn MoveUnderWay.counts(self, band: Band, barred: [Channel], now: MonotonicTime) -> Bool {
  @target.band == band and now < @ends and not is_barred(@target, barred)
}

// The scan as it would be once `moves` were made. They're in the order that they were advised.
pub fn after_moves(scan: Scan, moves: [MoveUnderWay]) -> Scan {
  Scan { ..scan, neighbors: scan.neighbors.map(listed => moved(listed, moves)) }
}

// A listing in another band stays there, or it could outrank the one that counts.
fn moved(listed: Neighbor, moves: [MoveUnderWay]) -> Neighbor {
  latest = moves.last_where(move => {
    move.target.band == listed.channel.band and move.networks.has(listed.bssid)
  }) else return listed

  Neighbor { ..listed, channel: latest.target }
}
