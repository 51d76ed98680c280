// The mesh is compared with a slow model, which keeps every scan and works from the rules' words.
import random
import ./advice { Stay }
import ./any_int { AnyInt }
import ./channels { Span }
import ./competitors { competitors_of }
import ./helpers { ghz_2_4, ghz_5, neighbor, network, sent_by }
import ./region { Region }
import ./scan { Scan }

data Logged {
  name: Bssid,
  id: Int,
  scan: Scan,
  at: MonotonicTime,
  called_for_move: Bool,
  sent_to: Channel?,
  stayed: Bool,
  was_resent: Bool = false,
}

// The scans of the radios that are remembered, oldest first.
type Model { log: List<Logged> = [] }

// Each radio's last scan, newest first.
fn Model.last_scans(self) -> List<Logged> {
  var found = List<Logged>()
  for logged in @log.reversed() {
    if not found.any(later => later.name == logged.name) { found.push(logged) }
  }

  found
}

// The scans that were told to move, and whose radios have only been told to stay on the target
// since. The newest is first.
fn Model.unended_moves(self) -> List<Logged> {
  var found = List<Logged>()
  for at, mover in reverse @log {
    target = mover.sent_to else continue
    since = @log[at + 1..].filter(later => later.name == mover.name)
    if since.all(later => later.stayed and later.scan.current == target) { found.push(mover) }
  }

  found
}

fn Model.answer(
  edit self,
  name: Bssid,
  id: Int,
  scan: Scan,
  policy: Policy,
  barred: [Channel],
  now: MonotonicTime,
) -> Advice {
  moves = @unended_moves()
  var neighbors = competitors_of(Scan { ..scan, radio: none, own: scan.own + [name] })
  for edit counted in neighbors {
    for other in moves {
      target = other.sent_to else continue
      if other.name == name or now - other.at >= 120s { continue }
      if target.band != scan.current.band or barred.any(bar => bar.overlaps(target)) { continue }
      if other.name == counted.bssid or other.scan.own.has(counted.bssid) {
        counted.channel = target
        break
      }
    }
  }

  plain = Scan { ..scan, radio: none, own: [], neighbors }
  var answer = advice.advise(plain, policy.region, barred, policy.margin)
  if @log.find_last_where(logged => logged.name == name) is some(at) and @log[at].id == id {
    @log[at].was_resent = true
  }

  var called_for_move = false
  if answer is :move(move) and move.reason is :gain {
    called_for_move = true
    var waiting: Int = policy.confirm - 1
    for earlier in @log.filter(logged => logged.name == name and not logged.was_resent).reversed() {
      if not earlier.called_for_move or earlier.scan.current != scan.current { break }
      waiting -= 1
    }

    if waiting > 0 { answer = :stay(Stay { current: move.current, waiting }) }
  }

  sent_to: Channel? = if answer is :move(told) { told.target.channel } else { none }
  @log.push(Logged {
    name,
    id,
    scan,
    at: now,
    called_for_move,
    sent_to,
    stayed: answer is :stay(_),
  })

  if @last_scans().get(64) is some(oldest) { @log.retain(logged => logged.name != oldest.name) }
  answer
}

const small_table = Region {
  bar_minutes: 30,
  choices: [
    region.ChannelGroup { band: :ghz_5, width: 80, numbers: [42, 58, 106] },
    region.ChannelGroup { band: :ghz_5, width: 40, numbers: [38] },
    region.ChannelGroup { band: :ghz_2_4, width: 20, numbers: [1, 6] },
  ],
}

// Scans are mostly from one channel, so that rows get long.
const currents = List.filled(5, ghz_5(42, 80)) + [ghz_5(58, 80), ghz_5(144), ghz_2_4(6)]
const heard_on: List<Span> = [ghz_5(42, 80), ghz_5(58, 80), ghz_5(36), ghz_2_4(6)]
const radars = [ghz_5(48), ghz_5(52), ghz_5(100)]

// Networks 0 to 2 are the radios, and any of them may own or hear any of 0 to 4. Half of the
// listings give one of 0 to 5 as their transmitter.
fn random_scan(edit rng: random.Rng) -> Scan {
  neighbors = List.filled_by(rng.below(6), _ => {
    id = u8(rng.below(5))
    channel = heard_on[rng.below(heard_on.size)]
    listing = neighbor(id, channel, signal: i8(-45 - 20 * rng.below(3)), busy: 50 * rng.below(3))
    if rng.below(2) == 0 { sent_by(u8(rng.below(6)), listing) } else { listing }
  })

  current = currents[rng.below(currents.size)]
  Scan {
    radio: network(u8(rng.below(3))),
    current,
    max_width: 80,
    max_mhz: if current.number <= 58 and rng.below(3) == 0 { AnyInt { value: 5330 } } else { none },
    own: List.filled_by(rng.below(3), _ => network(u8(rng.below(5)))),
    neighbors,
  }
}

// A scan from where a radio was sent, if any was.
fn scan_from_target(model: Model, edit rng: random.Rng) -> List<Scan> {
  mover = rng.choice(model.unended_moves()) else return []
  current = mover.sent_to else panic("it was told to move")
  scan = random_scan(edit rng)
  [Scan { radio: mover.name, current, max_width: 80, own: scan.own, neighbors: scan.neighbors }]
}

// With the three radios, these nearly fill the memory, fill it or overflow it.
fn random_crowd(edit rng: random.Rng) -> List<Scan> {
  List.filled_by(60 + rng.below(5), i => {
    Scan { radio: network(u8(100 + i)), current: ghz_2_4(1), max_width: 20, neighbors: [] }
  })
}

// The steps come from a seed, since generated lists are too short for moves and rows to meet.
test "the mesh agrees with a log of every scan" (seed: u32) {
  var rng = random.new(seed)
  policy = Policy { region: small_table, margin: 20, confirm: 1 + rng.below(4) }
  var mesh = Mesh.new(), model = Model {}, barred = List<Channel>(), now = Clock.monotonic()
  for _ in 0..150 {
    var scans = List<Scan>()
    match rng.below(100) {
      0 => scans = random_crowd(edit rng)
      1..=10 => barred = radars.filter(_ => rng.below(4) == 0)
      11..=20 => now += 1m
      21..=25 => now += 1m - 1ms
      26..=40 => scans = scan_from_target(model, edit rng)
      else => scans = [random_scan(edit rng)]
    }

    for scan in scans {
      name = scan.radio else panic("every scan here is named")
      id = rng.below(3)
      expect mesh.advise(id, scan, policy, barred, now)
        == model.answer(name, id, scan, policy, barred, now)
    }
  }
}
