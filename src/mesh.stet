// What's remembered of the named radios, and the advice that depends on it. row.stet has the rules
// for confirming a move, and moves.stet those for moves under way.
import ./advice { Advice, gain_exceeds_margin, is_permitted }
import ./bssid { Bssid }
import ./channels { Channel }
import ./moves { MoveUnderWay, Moves }
import ./policy { Policy }
import ./protocol { RequestId }
import ./row { Row }
import ./scan { NamedScan }

const max_radios = 64

data Radio { name: Bssid, row: Row }

// The radios are in the order of their last scans, oldest first.
pub shared type Mesh { radios: List<Radio> = [], moves: Moves = Moves.new() }
  claim @radios.size <= 64
  claim every i, a in @radios {
    every j, b in @radios { i == j or a.name != b.name }
  }
  claim every move in @moves.all {
    any radio in @radios { radio.name == move.mover }
  }

// A scan is answered and remembered in one call, so that no other scan can come in between.
pub shared port LiveMesh = Mesh { advise }

pub fn Mesh.new() -> Mesh { Mesh {} }

pub fn Mesh.advise(
  edit self,
  id: RequestId,
  scan: NamedScan,
  policy: Policy,
  barred: [Channel],
  now: MonotonicTime,
) -> Advice {
  // A panic here would end the server.
  claim never panics except [row.Streak.then]

  // Whatever is remembered, the advice is safe, and has a channel if any is permitted.
  claim result.avoids_bars(barred) and result.keeps_within_limits(scan)
  claim result.is_permitted_if_possible(scan, policy.region, barred)

  // The scan joins its radio's row. It calls for a move exactly if its channel is permitted, and
  // another's gain is above the margin, with the other radios' moves counted.
  spec as_counted = (old @moves).counted_in(scan, barred, now)
  spec may_stay = is_permitted(scan.current, scan, policy.region, barred)
  spec shows_gain = may_stay and any other: Channel {
    is_permitted(other, scan, policy.region, barred)
      and gain_exceeds_margin(as_counted, other, policy.margin)
  }

  spec name = scan.name()
  spec call = if shows_gain { scan.current } else { none }
  claim @row_of(name).follows_from((old self).row_of(name), id, call)

  // A permitted channel is left only once the row confirms it. Any other advice is the plain one.
  spec plain = advice.advise(as_counted, policy.region, barred, policy.margin)
  claim if result is :move(_) and may_stay { @row_of(name).confirms(scan.current, policy.confirm) }
  claim if shows_gain and not @row_of(name).confirms(scan.current, policy.confirm) {
    @row_of(name).holds_back(plain, result, scan.current, policy.confirm)
  } else {
    result == plain
  }

  // Only this radio's row and move change, unless it displaces another.
  claim @remembers_others_of(old self, name)
  claim @moves.follow_from((old self).moves_after_room_for(name), scan, result, now)

  with_moves = @moves.counted_in(scan, barred, now)
  proposed = advice.advise(with_moves, policy.region, barred, policy.margin)
  var row = @row_of(scan.name())
  given = row.add_scan(id, proposed, policy.confirm)
  @remember(Radio { name: scan.name(), row })
  @moves.update(scan, given, now)
  given
}

// Whether the radio `name` is the latest to have scanned, and the others are remembered as they
// were in `earlier`, except the oldest if there's no room for it.
spec fn Mesh.remembers_others_of(self, earlier: Mesh, name: Bssid) -> Bool {
  others = earlier.radios.filter(radio => radio.name != name)
  @radios.last()?.name == name
    and identical(@radios[..@radios.size - 1], others[max(others.size - 63, 0)..])
}

// The moves that are left once there's room for the radio `name`: all but a displaced radio's.
spec fn Mesh.moves_after_room_for(self, name: Bssid) -> [MoveUnderWay] {
  others = @radios.filter(radio => radio.name != name)
  if others.size < 64 {
    @moves.all
  } else {
    @moves.all.filter(move => move.mover != others[0].name)
  }
}

fn Mesh.row_of(self, name: Bssid) -> Row {
  claim every radio in @radios {
    if radio.name == name { identical(result, radio.row) }
  }

  claim (any radio in @radios { radio.name == name }) or result.calls.size == 0

  @radios.first_where(radio => radio.name == name)?.row else Row.new()
}

fn Mesh.remember(edit self, take radio: Radio) {
  @radios.retain(other => other.name != radio.name)
  if @radios.size == max_radios {
    displaced = @radios.remove(0)
    @moves.end(displaced.name)
  }

  @radios.push(radio)
}
