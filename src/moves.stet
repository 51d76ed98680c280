// Moves that radios have been told to make, and that the others may not hear yet.
import ./advice { Advice, is_barred }
import ./bssid { Bssid }
import ./channels { Band, Channel }
import ./competitors { chosen_stay_chosen, competitors_of, same_listings_same_competitors }
import ./scan { NamedScan, Neighbor, Scan }

const time_to_move = 2m

// A radio can own thousands of networks, and each scan looks at every move. So they're kept
// in a sorted list, which takes far less memory than a Set.
pub type MoveUnderWay {
  pub readonly mover: Bssid,
  networks: List<Bssid>,
  target: Channel,
  ends: MonotonicTime,
}
  claim @networks.is_sorted()

// The move of the radio that sent `scan`. Its name counts as one of its own networks.
fn MoveUnderWay.new(scan: NamedScan, target: Channel, now: MonotonicTime) -> MoveUnderWay {
  var networks = copy scan.own
  networks.push(scan.name())
  networks.sort()
  MoveUnderWay { mover: scan.name(), networks, target, ends: now + time_to_move }
}

fn MoveUnderWay.takes_along(self, bssid: Bssid) -> Bool {
  claim result == @networks.has(bssid)

  @networks.get(@networks.partition_point(network => network < bssid)) == bssid
}

fn MoveUnderWay.counts(self, band: Band, barred: [Channel], now: MonotonicTime) -> Bool {
  @target.band == band and now < @ends and not is_barred(@target, barred)
}

fn MoveUnderWay.shift(self, listed: Neighbor) -> Neighbor {
  if not @takes_along(listed.bssid) { return listed }
  Neighbor { ..listed, channel: @target }
}

// Each radio's move, if it has one, in the order that they were advised. The oldest is first.
pub type Moves { pub readonly all: List<MoveUnderWay> = [] }
  claim every i, a in @all {
    every j, b in @all { i == j or a.mover != b.mover }
  }

pub fn Moves.new() -> Moves { Moves {} }

// Beginning and ending moves

// Whether these are the moves `earlier`, once the radio that sent `scan` has been `given` its
// advice.
pub spec fn Moves.follow_from(
  self,
  earlier: [MoveUnderWay],
  scan: NamedScan,
  given: Advice,
  now: MonotonicTime,
) -> Bool {
  // Another radio's move is left as it was. This radio's is only left if it's told to stay on the
  // target.
  kept = earlier.filter(
    move => scan.radio != move.mover or (given is :stay(_) and scan.current == move.target)
  )

  // A move begins exactly if the radio is told to move: with all that it owns, to that target, for
  // two minutes.
  :move(told) = given else return identical(@all, kept)
  @all.last() is some(begun)
    and identical(@all[..@all.size - 1], kept)
    and scan.radio == begun.mover
    and begun.target == told.target.channel
    and begun.ends == now + 120s
    and every bssid: Bssid {
      begun.networks.has(bssid) == (scan.radio == bssid or scan.own.has(bssid))
    }
}

// Keeps, ends or begins the move of the radio that sent `scan`, by the advice that it was given.
pub fn Moves.update(edit self, scan: NamedScan, given: Advice, now: MonotonicTime) {
  claim @follow_from(old @all, scan, given, now)

  match given {
    // A mover may reach its target while others' scans that heard it elsewhere are still to come.
    :stay(_) => @all.retain(move => move.mover != scan.name() or move.target == scan.current)
    :no_channel(_) => @end(scan.name())
    :move(told) => {
      @end(scan.name())
      @all.push(MoveUnderWay.new(scan, told.target.channel, now))
    }
  }
}

pub fn Moves.end(edit self, mover: Bssid) { @all.retain(move => move.mover != mover) }

// Counting moves in a scan

// Whether a move counts for a listing in this scan.
spec fn shifts(
  move: MoveUnderWay,
  listed: Neighbor,
  scan: NamedScan,
  barred: [Channel],
  now: MonotonicTime,
) -> Bool {
  move.mover != scan.name()
    and move.networks.has(listed.bssid)
    and move.target.band == scan.current.band
    and listed.channel.band == scan.current.band
    and now < move.ends
    and every bar in barred { not move.target.overlaps(bar) }
}

// A competitor is on the target of the latest move that counts for it, or else where it was heard.
// Nothing else about it changes.
spec fn shows_moves(
  counted: [Neighbor],
  heard: [Neighbor],
  moves: [MoveUnderWay],
  scan: NamedScan,
  barred: [Channel],
  now: MonotonicTime,
) -> Bool {
  counted.size == heard.size and every at, listed in heard {
    latest = moves.last_where(move => shifts(move, listed, scan, barred, now))
    counted[at] == Neighbor { ..listed, channel: latest?.target else listed.channel }
  }
}

// The scan with just its competitors, and the other radios' moves counted. They're chosen as they
// were heard, since a listing's channel can decide which transmitter its network has.
pub fn Moves.counted_in(self, scan: NamedScan, barred: [Channel], now: MonotonicTime) -> Scan {
  claim result == Scan { ..scan, own: [], neighbors: result.neighbors }
  claim competitors_of(scan) returns _
  claim shows_moves(result.neighbors, competitors_of(scan), @all, scan, barred, now)

  // A later move overrides an earlier one.
  var neighbors = competitors_of(scan)
  for at, move in @all {
    invariant shows_moves(neighbors, competitors_of(scan), @all[..at], scan, barred, now)

    if move.mover != scan.name() and move.counts(scan.current.band, barred, now) {
      neighbors = neighbors.map(listed => move.shift(listed))
    }
  }

  // The radio's own networks are gone already, and there can be thousands to look for again.
  Scan { ..scan, own: [], neighbors }
}

// Moves neither add a competitor nor hide one, and leave it the signal and busy time that it had.
pub proof fn moves_keep_competitors(
  moves: Moves,
  scan: NamedScan,
  barred: [Channel],
  now: MonotonicTime,
) {
  spec counted = competitors_of(moves.counted_in(scan, barred, now))
  claim every heard in competitors_of(scan) {
    any kept in counted {
      kept.bssid == heard.bssid and kept.signal == heard.signal and kept.busy == heard.busy
    }
  }

  claim every kept in counted {
    any heard in competitors_of(scan) { kept.bssid == heard.bssid }
  }

  chosen_stay_chosen(moves.counted_in(scan, barred, now))
}

// With `repeats_change_no_advice`, this shows that repeats change nothing for a named radio either.
pub proof fn moves_keep_repeats_alike(
  moves: Moves,
  a: NamedScan,
  b: NamedScan,
  barred: [Channel],
  now: MonotonicTime,
) {
  require a.hears_same_as(b)
  claim moves.counted_in(a, barred, now).hears_same_as(moves.counted_in(b, barred, now))

  same_listings_same_competitors(a, b)
  permutation_has_same_items(competitors_of(a), competitors_of(b))
}
