// What's remembered of the named radios, and the advice that depends on it.
import ./advice { Advice, gain_exceeds_margin, is_permitted }
import ./bssid { Bssid }
import ./channels { Channel }
import ./competitors { chosen_stay_chosen, competitors_of, same_listings_same_competitors }
import ./moves { MoveUnderWay }
import ./policy { Policy }
import ./protocol { RequestId }
import ./row { Row, ends_with_calls }
import ./scan { NamedScan, Neighbor, Scan }

const max_radios = 64

data Radio { name: Bssid, row: Row }

// The radios are in the order of their last scans, and the moves in the order that they were
// advised. In both, the oldest is first.
pub shared type Mesh { radios: List<Radio> = [], moves: List<MoveUnderWay> = [] }
  claim @radios.size <= 64
  claim every i, a in @radios {
    every j, b in @radios { i == j or a.name != b.name }
  }
  claim every move in @moves {
    any radio in @radios { radio.name == move.mover }
  }
  claim every i, a in @moves {
    every j, b in @moves { i == j or a.mover != b.mover }
  }

// A scan is answered and remembered in one call, so that no other scan can come in between.
pub shared port LiveMesh = Mesh { advise }

pub fn Mesh.new() -> Mesh { Mesh {} }

pub fn Mesh.advise(
  edit self,
  id: RequestId,
  scan: NamedScan,
  policy: Policy,
  barred: [Channel],
  now: MonotonicTime,
) -> Advice {
  // A panic here would end the server.
  claim never panics except [row.Streak.then]

  // Whatever is remembered, not one MHz of a recommended channel is barred.
  claim if result.recommended() is some(channel) {
    every bar in barred {
      every mhz: Int { not (channel.covers(mhz) and bar.covers(mhz)) }
    }
  }

  // Not one MHz of it is outside the radio's limits.
  claim if result.recommended() is some(channel) {
    every mhz: Int {
      if channel.covers(mhz) { scan.reaches(mhz) }
    }
  }

  // A permitted channel is recommended whenever there is one.
  claim match result.recommended() {
    some(channel) => is_permitted(channel, scan, policy.region, barred)
    none => every channel: Channel { not is_permitted(channel, scan, policy.region, barred) }
  }

  // The scan follows the radio's earlier ones, or replaces the last if it's resent. It calls for a
  // move exactly if its channel is permitted, and another's gain is above the margin.
  spec radio = scan.name()
  spec as_counted = (old self).with_moves(scan, barred, now)
  spec shows_gain = is_permitted(scan.current, scan, policy.region, barred) and any other: Channel {
    is_permitted(other, scan, policy.region, barred)
      and gain_exceeds_margin(as_counted, other, policy.margin)
  }

  claim @row_of(radio).last_id == id
  claim @row_of(radio).calls
    == (old self).row_of(radio).calls_before(id) + [if shows_gain { scan.current } else { none }]

  // A permitted channel is left only after the set number of such scans in a row.
  claim if result is :move(_) and is_permitted(scan.current, scan, policy.region, barred) {
    ends_with_calls(@row_of(radio).calls, policy.confirm, scan.current)
  }

  // Until then, the radio is told how many more are needed. Any other advice is the plain one.
  spec plain = advice.advise(as_counted, policy.region, barred, policy.margin)
  claim if shows_gain and not ends_with_calls(@row_of(radio).calls, policy.confirm, scan.current) {
    @row_of(radio).holds_back(plain, result, scan.current, policy.confirm)
  } else {
    result == plain
  }

  // The others are remembered as they were, except the oldest if there's no room for it.
  spec others = (old @radios).filter(other => other.name != radio)
  claim @radios.last()?.name == radio
  claim identical(@radios[..@radios.size - 1], others[max(others.size - 63, 0)..])

  // Another radio's move is left as it was, unless that radio is displaced. This radio's is only
  // left if it's told to stay on the target.
  spec remembered = if others.size < 64 {
    old @moves
  } else {
    (old @moves).filter(move => move.mover != others[0].name)
  }

  spec kept = remembered.filter(
    move => move.mover != radio or (result is :stay(_) and scan.current == move.target)
  )

  // A move begins exactly if the radio is told to move: with all that it owns, to that target, for
  // two minutes.
  claim if result is :move(told) {
    @moves.last() is some(begun)
      and identical(@moves[..@moves.size - 1], kept)
      and begun.mover == radio
      and begun.target == told.target.channel
      and begun.ends == now + 120s
      and every bssid: Bssid {
        begun.networks.has(bssid) == (scan.radio == bssid or scan.own.has(bssid))
      }
  } else {
    identical(@moves, kept)
  }

  name = scan.name()
  expected = @with_moves(scan, barred, now)
  proposed = advice.advise(expected, policy.region, barred, policy.margin)
  var row = @row_of(name)
  given = row.confirm(id, proposed, policy.confirm)
  @remember(Radio { name, row })

  // A mover may reach its target while others' scans that heard it elsewhere are still to come.
  @end_move(name, unless_to: if given is :stay(_) { scan.current } else { none })
  if given is :move(told) {
    @moves.push(MoveUnderWay.new(scan, told.target.channel, now))
  }

  given
}

// Whether a move counts for a listing in this scan.
spec fn shifts(
  move: MoveUnderWay,
  listed: Neighbor,
  scan: NamedScan,
  barred: [Channel],
  now: MonotonicTime,
) -> Bool {
  move.mover != scan.name()
    and move.networks.has(listed.bssid)
    and move.target.band == scan.current.band
    and listed.channel.band == scan.current.band
    and now < move.ends
    and every bar in barred { not move.target.overlaps(bar) }
}

// A competitor is on the target of the latest move that counts for it, or else where it was heard.
// Nothing else about it changes.
spec fn shows_moves(
  counted: [Neighbor],
  heard: [Neighbor],
  moves: [MoveUnderWay],
  scan: NamedScan,
  barred: [Channel],
  now: MonotonicTime,
) -> Bool {
  counted.size == heard.size and every at, listed in heard {
    latest = moves.last_where(move => shifts(move, listed, scan, barred, now))
    counted[at] == Neighbor { ..listed, channel: latest?.target else listed.channel }
  }
}

// The scan's competitors, with the other radios' moves counted. They're chosen as they were heard,
// since a listing's channel can decide which transmitter its network has.
fn Mesh.with_moves(self, scan: NamedScan, barred: [Channel], now: MonotonicTime) -> Scan {
  claim result == Scan { ..scan, own: [], neighbors: result.neighbors }
  claim competitors_of(scan) returns _
  claim shows_moves(result.neighbors, competitors_of(scan), @moves, scan, barred, now)

  // A later move overrides an earlier one.
  var neighbors = competitors_of(scan)
  for at, move in @moves {
    invariant shows_moves(neighbors, competitors_of(scan), @moves[..at], scan, barred, now)

    if move.mover != scan.name() and move.counts(scan.current.band, barred, now) {
      neighbors = neighbors.map(listed => move.shift(listed))
    }
  }

  // The radio's own networks are gone already, and there can be thousands to look for again.
  Scan { ..scan, own: [], neighbors }
}

fn Mesh.row_of(self, name: Bssid) -> Row {
  claim every radio in @radios {
    if radio.name == name { identical(result, radio.row) }
  }

  claim (any radio in @radios { radio.name == name }) or result.calls.size == 0

  @radios.first_where(radio => radio.name == name)?.row else Row.new()
}

fn Mesh.remember(edit self, take radio: Radio) {
  @radios.retain(other => other.name != radio.name)
  if @radios.size == max_radios {
    displaced = @radios.remove(0)
    @moves.retain(move => move.mover != displaced.name)
  }

  @radios.push(radio)
}

fn Mesh.end_move(edit self, mover: Bssid, unless_to: Channel?) {
  @moves.retain(move => move.mover != mover or unless_to == move.target)
}

// Moves neither add a competitor nor hide one, and leave it the signal and busy time that it had.
pub proof fn moves_keep_competitors(
  mesh: Mesh,
  scan: NamedScan,
  barred: [Channel],
  now: MonotonicTime,
) {
  spec counted = competitors_of(mesh.with_moves(scan, barred, now))
  claim every heard in competitors_of(scan) {
    any kept in counted {
      kept.bssid == heard.bssid and kept.signal == heard.signal and kept.busy == heard.busy
    }
  }

  claim every kept in counted {
    any heard in competitors_of(scan) { kept.bssid == heard.bssid }
  }

  chosen_stay_chosen(mesh.with_moves(scan, barred, now))
}

// With `repeats_change_no_advice`, this shows that repeats change nothing for a named radio either.
pub proof fn moves_keep_repeats_alike(
  mesh: Mesh,
  a: NamedScan,
  b: NamedScan,
  barred: [Channel],
  now: MonotonicTime,
) {
  require a.hears_same_as(b)
  claim mesh.with_moves(a, barred, now).hears_same_as(mesh.with_moves(b, barred, now))

  same_listings_same_competitors(a, b)
  permutation_has_same_items(competitors_of(a), competitors_of(b))
}
