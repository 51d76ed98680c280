// What's remembered of the named radios, and the advice that depends on it.
import ./advice { Advice, Stay, is_permitted }
import ./bssid { Bssid }
import ./channels { Band, Channel }
import ./moves { MoveUnderWay, after_moves }
import ./policy { Policy }
import ./protocol { RequestId }
import ./row { Row }
import ./scan { Scan }

const max_radios = 64

data Radio { name: Bssid, row: Row, move: MoveUnderWay? }

// The radios are in the order of their last scans, oldest first.
pub shared type Mesh { radios: List<Radio> = [] }

// A scan is answered and remembered in one call, so that no other scan can come in between.
pub shared port LiveMesh = Mesh { advise }

pub fn Mesh.new() -> Mesh { Mesh {} }

// Answers a scan from the radio `name`.
pub fn Mesh.advise(
  edit self,
  name: Bssid,
  id: RequestId,
  scan: Scan,
  policy: Policy,
  barred: [Channel],
  now: MonotonicTime,
) -> Advice {
  // A panic here would end the server.
  claim never panics except [row.Streak.then]

  // Whatever is remembered, not one MHz of a recommended channel is barred.
  claim if result.recommended() is some(channel) {
    every bar in barred {
      every mhz: Int { not (channel.covers(mhz) and bar.covers(mhz)) }
    }
  }

  // A permitted channel is recommended whenever there is one.
  claim match result.recommended() {
    some(channel) => is_permitted(channel, scan, policy.region, barred)
    none => every channel: Channel { not is_permitted(channel, scan, policy.region, barred) }
  }

  expected = after_moves(scan, @moves_of_others(name, scan.current.band, barred, now))
  proposed = advice.advise(expected, policy.region, barred, policy.margin)
  var row = @row_of(name)
  row.add(id, if calls_for_move(proposed) { scan.current } else { none })
  given = confirmed(proposed, policy.confirm - row.size())
  move = if given is :move(told) { MoveUnderWay.new(scan, told.target.channel, now) } else { none }
  @remember(Radio { name, row, move })
  given
}

fn calls_for_move(proposed: Advice) -> Bool { proposed is :move(move) and move.reason is :gain }

// Holds back a move for gain while more scans are needed.
fn confirmed(take proposed: Advice, scans_needed: Int) -> Advice {
  if proposed is :move(move) and move.reason is :gain and scans_needed > 0 {
    return :stay(Stay { current: move.current, waiting: scans_needed })
  }

  proposed
}

// In the order that they were advised.
fn Mesh.moves_of_others(
  self,
  name: Bssid,
  band: Band,
  barred: [Channel],
  now: MonotonicTime,
) -> List<MoveUnderWay> {
  @radios.filter_map(radio => {
    move = try radio.move
    if radio.name != name and move.counts(band, barred, now) { move } else { none }
  })
}

fn Mesh.row_of(self, name: Bssid) -> Row {
  @radios.first_where(radio => radio.name == name)?.row else Row.new()
}

fn Mesh.remember(edit self, take radio: Radio) {
  @radios.retain(other => other.name != radio.name)
  if @radios.size == max_radios { _ = @radios.remove(0) }
  @radios.push(radio)
}
