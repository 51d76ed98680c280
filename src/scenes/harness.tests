// What the scenes share. A scene runs the real main on a simulated network, disk and clock.
//
// Requests are written as text, and replies are read as plain JSON, so that neither depends on the
// server's own types. Most steps look like this:
//
//     expect send(scan(ch42, [heard(n1, ch42)])).summary() == "move to 58/80 for gain (53333 to 80000)"
import json
import server/scenarios { start, udp_connect_to, write_bytes }
import ../channels { Channel, Span, Width }
import ../helpers { eu_table, ghz_5, network }
import ../main

// Starting the server

pub const required_flags: List<Text> = [
  "--listen", "127.0.0.1:8090", "--region", "region.json", "--data", "data",
]

// With these flags, a move is advised at the first scan that calls for one.
pub const confirm_at_once: List<Text> = ["--confirm", "1"]

pub fn with_server(flags: [Text] = [], region: [u8] = eu_table, scene: fn()) {
  files = [("region.json", region)]
  scenarios.run(main.main, settings: required_flags + flags, files: files, scene)
}

// The server starts on a new data folder, on a disk with this many bytes free.
pub fn with_free_space(bytes: Int, region: [u8] = eu_table, scene: fn()) {
  scenarios.run(main.main, autostart: false, files: [("region.json", region)], () => {
    set_free_space(bytes)
    start(required_flags)
    scene()
  })
}

// At 0, other files have filled the disk. Unlike with the fault `:full`, a write that needs no new
// space still works.
pub fn set_free_space(bytes: Int) {
  scenarios.main_host().edit_disk(disk => { disk.free_bytes = bytes })
}

pub const plenty_of_space = 1_000_000_000

// Tables

// A table of these channels in the 5 GHz band, whose bars last 30 minutes.
pub fn table_of(numbers: [Int], width: Width = 80) -> Text {
  "\{\"bar_minutes\":30,\"choices\":[\{\"band\":\"5\",\"width\":{width},\"numbers\":{numbers}\}]\}"
}

pub const two_channels = table_of([42, 58])
pub const three_channels = table_of([42, 58, 106])
pub const four_channels = table_of([42, 58, 106, 122])

// The same table, with another time for its bars.
pub fn table_barring_for(minutes: Int, region: [u8] = eu_table) -> Text {
  choices = json.parse(region).at("choices").json()
  "\{\"bar_minutes\":{minutes},\"choices\":{choices}\}"
}

// Channels and networks

pub const ch42 = ghz_5(42, 80)
pub const ch58 = ghz_5(58, 80)
pub const ch106 = ghz_5(106, 80)
pub const ch122 = ghz_5(122, 80)
pub const ch138 = ghz_5(138, 80)

// Each of these is the last byte of a BSSID. A, B and C are radios of the mesh, and A2 is another
// network of A's. The rest are next door.
pub const a: u8 = 0xa0
pub const a2: u8 = 0xa2
pub const b: u8 = 0xb0
pub const c: u8 = 0xc0
pub const n1: u8 = 0x1a
pub const n2: u8 = 0x2a
pub const n3: u8 = 0x3a
pub const n4: u8 = 0x4a
pub const stranger: u8 = 0xff

// Requests

// A neighbor's listing. By default it puts a load of 500 on its channel.
pub fn heard(
  id: u8,
  channel: Span,
  signal: Int = -45,
  busy: Int = 50,
  transmitter: u8? = none,
) -> Text {
  listing = json.object()
    .put("bssid", "{network(id)}")
    .put("channel", channel)
    .put("signal", signal)
    .put("busy", busy)
    .finish()
  if transmitter is some(given) {
    with_field(listing, "transmitter", address(given))
  } else {
    listing
  }
}

pub fn scan(
  current: Channel,
  listings: [Text] = [],
  radio: u8? = none,
  own: [u8] = [],
  max_width: Width = 80,
  id: Int = 1,
) -> Text {
  var request = json.object()
    .put("type", "scan")
    .put("id", id)
    .put("current", current)
    .put("max_width", max_width)
    .finish()
  if radio is some(name) { request = with_field(request, "radio", address(name)) }
  if not own.is_empty() {
    request = with_field(request, "own", "[{own.map(address).join(",")}]")
  }

  with_field(request, "neighbors", "[{listings.join(",")}]")
}

// A scan that calls for a move, since the radio shares its channel with a stranger.
pub fn crowded(radio: u8, current: Channel = ch42, own: [u8] = [], id: Int = 1) -> Text {
  scan(current, [heard(stranger, current)], radio, own, id: id)
}

pub fn radar(channel: Channel, id: Int = 1) -> Text {
  json.object().put("type", "radar").put("id", id).put("channel", channel).finish()
}

// Adds a field to a request or a listing, with `value` as its JSON.
pub fn with_field(object: Str, name: Str, value: Str) -> Text {
  "{object.trim_suffix("}")},\"{name}\":{value}\}"
}

// Adds each limit that's given to a scan, as JSON.
pub fn within(request: Str, min_mhz: Str? = none, max_mhz: Str? = none) -> Text {
  var limited: Text = request
  if min_mhz is some(lowest) { limited = with_field(limited, "min_mhz", lowest) }
  if max_mhz is some(highest) { limited = with_field(limited, "max_mhz", highest) }
  limited
}

// The listing with `value` as the JSON of one of its numbers.
pub fn announcing(listing: Str, field: Str, value: Str) -> Text {
  (before, after) = listing.cut_text("\"{field}\":")
  rest = after else panic("there's no such field")
  end = rest.find_in(ascii_set(",}")) else panic("the listing doesn't end")
  "{before}\"{field}\":{value}{rest[end..]}"
}

fn address(id: u8) -> Text { json.quote("{network(id)}") }

// Replies

// Its text is empty if no reply came.
pub data Reply { text: Text }

// Sends a datagram from the named access point.
pub fn send(datagram: [u8], from: Str = "hall") -> Reply {
  udp_connect_to(from, 8090)
  Reply { text: write_bytes(from, datagram, 5s).bytes().utf8_lossy() }
}

// Reports radar from another access point, and expects the bar to be acknowledged.
pub fn bar(channel: Channel) {
  expect send(radar(channel), from: "attic").summary() == "barred"
}

// Takes up the server's memory with named radios that hear nobody, numbered from `first` on.
pub fn let_others_scan(count: Int, first: Int = 0, current: Channel = ch122) {
  for radio in first..first + count {
    expect send(scan(current, radio: u8(radio))).summary() == "stay (80000)"
  }
}

// The reply's type, followed by whichever of these it has: the target's number and width, the
// reason, the scores, `waiting` and `ignored`.
pub fn Reply.summary(self) -> Text {
  if @text.is_empty() { return "no reply" }
  reply = json.parse(@text)
  var summary = reply.at("type").text()
  scores = ["current", "target"].filter_map(rating => reply.at(rating).at("score").opt_int())
  if summary == "move" {
    target = reply.at("target").at("channel").decode<Channel>()
    summary.add(" to {target.number}/{target.width}")
  }

  if reply.at("reason").opt_text() is some(reason) { summary.add(" for {reason}") }
  if not scores.is_empty() {
    summary.add(" ({scores.map(score => "{score}").join(" to ")})")
  }

  for field in ["waiting", "ignored"] {
    if reply.at(field).opt_int() is some(count) { summary.add(", {field} {count}") }
  }

  summary
}

// The summary for a radio that hears nobody on a barred channel of 80 MHz, while 42 is free.
pub const off_radar = "move to 42/80 for radar (80000 to 80000)"

// The summary for a `crowded` scan from 42 that's told to move, while 58 is free.
pub const to_58 = "move to 58/80 for gain (53333 to 80000)"

// Each source of the current channel's interference, as its address and channel.
pub fn Reply.sources(self) -> List<(Text, Channel)> {
  json.parse(@text).at("current").at("sources").list(f: source => {
    (source.at("bssid").text(), source.at("channel").decode<Channel>())
  })
}

// What `sources` is if these networks count on this channel.
pub fn on_channel(channel: Channel, ids: [u8]) -> List<(Text, Channel)> {
  ids.map(id => ("{network(id)}", channel))
}
