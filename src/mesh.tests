// The mesh is compared with a slow model, which keeps every scan and works from the rules' words.
import ./channels { Span }
import ./helpers { ghz_2_4, ghz_5, neighbor, network }
import ./region { Region }
import ./scan { Neighbor }

data Logged {
  name: Bssid,
  id: Int,
  scan: Scan,
  at: MonotonicTime,
  called_for_move: Bool,
  sent_to: Channel?,
}

// The scans of the radios that are remembered, oldest first.
type Model { log: List<Logged> = [] }

// Each radio's last scan, newest first.
fn Model.last_scans(self) -> List<Logged> {
  var found = List<Logged>()
  for logged in @log.reversed() {
    if not found.any(later => later.name == logged.name) { found.push(logged) }
  }

  found
}

fn Model.answer(
  edit self,
  name: Bssid,
  id: Int,
  scan: Scan,
  policy: Policy,
  barred: [Channel],
  now: MonotonicTime,
) -> Advice {
  last_scans = @last_scans()
  var neighbors = Scan { ..scan, radio: none, own: scan.own + [name] }.competitors()
  for edit counted in neighbors {
    for other in last_scans {
      target = other.sent_to else continue
      if other.name == name or now - other.at >= 120s { continue }
      if target.band != scan.current.band or barred.any(bar => bar.overlaps(target)) { continue }
      if other.name == counted.bssid or other.scan.own.has(counted.bssid) {
        counted.channel = target
        break
      }
    }
  }

  plain = Scan { current: scan.current, max_width: scan.max_width, neighbors }
  var answer = advice.advise(plain, policy.region, barred, policy.margin)
  if @log.find_last_where(logged => logged.name == name) is some(at) and @log[at].id == id {
    _ = @log.remove(at)
  }

  var called_for_move = false
  if answer is :move(move) and move.reason is :gain {
    called_for_move = true
    var waiting: Int = policy.confirm - 1
    for earlier in @log.filter(logged => logged.name == name).reversed() {
      if not earlier.called_for_move or earlier.scan.current != scan.current { break }
      waiting -= 1
    }

    if waiting > 0 { answer = :stay(Stay { current: move.current, waiting }) }
  }

  sent_to: Channel? = if answer is :move(told) { told.target.channel } else { none }
  @log.push(Logged { name, id, scan, at: now, called_for_move, sent_to })
  if @last_scans().get(64) is some(oldest) { @log.retain(logged => logged.name != oldest.name) }
  answer
}

const small_table = Region {
  bar_minutes: 30,
  choices: [
    region.Row { band: :ghz_5, width: 80, numbers: [42, 58, 106] },
    region.Row { band: :ghz_5, width: 40, numbers: [38] },
    region.Row { band: :ghz_2_4, width: 20, numbers: [1, 6] },
  ],
}

// Scans are mostly from the first, so that rows get long.
const currents = [
  ghz_5(42, 80),
  ghz_5(42, 80),
  ghz_5(42, 80),
  ghz_5(58, 80),
  ghz_5(144),
  ghz_2_4(6),
]

const heard_on: List<Span> = [ghz_5(42, 80), ghz_5(58, 80), ghz_5(36), ghz_2_4(6)]
const radars = [ghz_5(48), ghz_5(52), ghz_5(100)]

// Networks 0 to 2 are the radios, and any of them may own any network.
type Name = u8 where it < 3
type Network = u8 where it < 4
type Listing { id: Network, on: u8, is_faint: Bool }
type Sent { name: Name, id: Bool, current: u8, owns: Network?, hears: List<Listing> }

fn Sent.scan(self) -> Scan {
  listed = @hears.map(listing => {
    signal: i8 = if listing.is_faint { -80 } else { -45 }
    neighbor(listing.id, heard_on[listing.on % heard_on.size], signal, busy: 50)
  })

  Scan {
    radio: network(@name),
    current: currents[@current % currents.size],
    max_width: 80,
    own: if @owns is some(id) { [network(id)] } else { [] },
    neighbors: listed + [neighbor(9, ghz_5(42, 80), busy: 20)],
  }
}

type Step =
  | round(List<Sent>)
  | pause(is_just_short: Bool)
  | toggle_bar(u8)
  | crowd(fills_memory: Bool)

type Steps = List<Step> where it.size <= 12
type Few = Int where 1 <= it <= 3

test "the mesh agrees with a log of every scan" (steps: Steps, confirm: Few) {
  policy = Policy { region: small_table, margin: 20, confirm }
  var mesh = Mesh.new(), model = Model {}, barred = List<Channel>(), now = Clock.monotonic()
  for step in steps {
    var scans = List<(Int, Scan)>()
    match step {
      :round(round) => scans = round.map(sent => (if sent.id { 1 } else { 0 }, sent.scan()))
      :pause(is_just_short) => now += if is_just_short { 1m - 1ms } else { 1m }
      :toggle_bar(which) => {
        bar = radars[which % radars.size]
        if barred.has(bar) { barred.retain(other => other != bar) } else { barred.push(bar) }
      }
      :crowd(fills_memory) => scans = List.filled_by(if fills_memory { 63 } else { 62 }, i => {
        (0, Scan { radio: network(u8(100 + i)), current: ghz_2_4(1), max_width: 20, neighbors: [] })
      })
    }

    for (id, scan) in scans {
      name = scan.radio else panic("every scan here is named")
      expect mesh.advise(name, id, scan, policy, barred, now)
        == model.answer(name, id, scan, policy, barred, now)
    }
  }
}
