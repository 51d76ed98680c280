// These tests run the real main on a simulated network and clock.
import json
import random
import sim
import tasks
import server/scenarios {
  checkpoint, kill, move_clock, power_loss, set_disk_fault, send_sigterm, start, wait, write_file,
  stored_rows, udp_connect_to, write_bytes,
}
import ./channels { Band, Channel, Span, Width, exists }
import ./helpers { eu_table, ghz_2_4, ghz_5, ghz_6, neighbor, network, sent_by }
import ./scan { Neighbor, Scan }

with scenarios

const required: List<Text> = [
  "--listen", "127.0.0.1:8090", "--region", "region.json", "--data", "data",
]

fn with_server(flags: [Text] = [], region: [u8] = eu_table, scenario: fn()) {
  scenarios.run(main, settings: required + flags, files: [("region.json", region)], scenario)
}

// Sends a datagram from the named access point, and returns the reply, which is empty if none came.
fn send(datagram: [u8], from: Str = "hall") -> Text {
  udp_connect_to(from, 8090)
  write_bytes(from, datagram, 5s).bytes().utf8_lossy()
}

// Sends a request whose other fields are `fields`, and returns its reply.
fn ask(kind: Str, fields: Str, from: Str) -> Text {
  send(`{"type":"` + kind + `","id":1,` + fields + "}", from)
}

fn type_of(reply: Str) -> Text {
  if reply.is_empty() { "no reply" } else { json.parse(reply).at("type").text() }
}

fn report_radar(channel: Channel, from: Str = "attic") -> Text {
  type_of(ask("radar", `"channel":` + json.encode(channel), from))
}

// A busy neighbor nearby, whose channel needn't be one that the standard has.
fn listing_on(band: Band, number: Int, width: Width, id: u8 = 1) -> Text {
  channel = "\{\"band\":\"{band.label}\",\"number\":{number},\"width\":{width}\}"
  "\{\"bssid\":\"{network(id)}\",\"channel\":{channel},\"signal\":-40,\"busy\":100\}"
}

fn reply_to_scan(current: Channel, listings: [Text]) -> Text {
  neighbors = listings.join(",")
  ask(
    "scan",
    "\"max_width\":80,\"current\":{json.encode(current)},\"neighbors\":[{neighbors}]",
    "hall",
  )
}

test "a neighbor on an odd channel doesn't keep a radio from being told of radar" {
  odd = each(
    listing_on(:ghz_2_4, 15, 40),  // 13, bonded upward
    listing_on(:ghz_5, 42, 40),    // 40 and 44, which aren't a standard pair
    listing_on(:ghz_5, 130, 320),  // 100 to 144, as some Wi-Fi 7 routers announce them
  )
  with_server(() => {
    expect report_radar(ghz_5(64)) == "barred"
    reply = reply_to_scan(ghz_5(58, 80), [odd])
    expect type_of(reply) == "move" and json.parse(reply).at("reason").text() == "radar"
  })
}

// A beacon gives a channel's number as a byte, and its owner can put anything there.
test "whatever channel a neighbor announces, it counts by its frequencies, and radar is heeded" (
  band: Band,
  number: u8,
  width: Width,
) {
  // Channel 58 at 80 MHz covers 5250 to 5330 MHz.
  center = 5000 + 5 * Int(number)
  shared = max(min(center + width / 2, 5330) - max(center - width / 2, 5250), 0)
  load = if band is :ghz_5 { (1000 * shared).ceil_div(min(width, 80)) } else { 0 }
  with_server(() => {
    expect report_radar(ghz_5(64)) == "barred"
    reply = json.parse(reply_to_scan(ghz_5(58, 80), [listing_on(band, number, width)]))
    expect reply.at("type").text() == "move" and reply.at("reason").text() == "radar"
    expect reply.at("current").at("score").int() == 80_000_000 / (1000 + load)
    expect not reply.at("target").at("channel").decode<Channel>().overlaps(ghz_5(64))
  })
}

test "a scan that's out of range or misspelled is refused, but not for a neighbor's numbers" {
  scan = `"max_width":40,"own":[],"current":{"band":"5","number":38,"width":40},"neighbors":[`
    + `{"bssid":"02:00:00:00:00:aa","channel":{"band":"6","number":1,"width":20},"signal":-50,"busy":100}]`
  with_server(() => {
    expect type_of(ask("scan", scan, "hall")) == "stay"
    for (good, bad) in [
      (`"max_width":40`, `"max_width":20`),
      (`"number":38`, `"number":36`),
      (`"own"`, `"owned"`),
      (`"band":"6"`, `"band":"60"`),
      (`:aa`, ""),
      (`,"busy":100`, ""),
    ] {
      expect type_of(ask("scan", scan.replace(good, bad), "hall")) == "invalid"
    }

    plain = ask("scan", scan, "hall")
    for (good, odd) in [(`-50`, `-129`), (`100`, `101`), (`100`, `-1`)] {
      expect ask("scan", scan.replace(good, odd), "hall") == ignoring(1, plain)
    }
  })
}

test "a scan may name its radio by a BSSID in either case, and by nothing else" {
  scan = `"max_width":20,"current":{"band":"2.4","number":6,"width":20},"neighbors":`
    + json.encode([neighbor(0xab, ghz_2_4(6))])
  with_server(() => {
    for name in [`"02:00:00:00:00:ab"`, `"02:00:00:00:00:AB"`] {
      expect ask("scan", scan + `,"radio":` + name, "hall")
        == `{"type":"stay","id":1,"current":{"channel":{"band":"2.4","number":6,"width":20},`
          + `"score":20000,"sources":[]}}`
    }

    for name in [`"kitchen"`, `""`, "7", "null"] {
      expect type_of(ask("scan", scan + `,"radio":` + name, "hall")) == "invalid"
    }
  })
}

test "an invalid request is told what's wrong" {
  with_server(() => {
    expect send(`{"type":"radar","id":7,"channel":{"band":"5","number":52,"width":80}}`)
      == `{"type":"invalid","id":7,"message":"\"channel\": `
        + `isn't the center of a channel of that band and width"}`
  })
}

test "a datagram that isn't a request gets no reply" {
  with_server(() => {
    expect send([0, 1, 0xff]) == ""
    expect send(`{"type":"radar","id":7,"chan`) == ""
    expect send(`{"type":"radar","channel":{"band":"5","number":52,"width":20}}`) == ""
    expect send(send(`{"type":"radar","id":7}`)) == ""
    expect send(`{"type":"radar","id":7,"id":8,"channel":{"band":"5","number":52,"width":20}}`)
      == ""
  })
}

test "a shutdown is prompt and clean" {
  with_server(() => {
    since = checkpoint()
    send_sigterm()
    expect since.exit_codes() == [0] and checkpoint().at - since.at < 1000
  })
}

test "the server won't start with a bad table" {
  with_server(() => {
    send_sigterm()
    write_file(
      "region.json",
      `{"bar_minutes":0,"choices":[{"band":"5","width":20,"numbers":[36]}]}`,
    )
    since = checkpoint()
    start([])
    expect since.exit_codes() == [2] and since.was_logged("bar_minutes")
  })
}

const four_channels =
  `{"bar_minutes":30,"choices":[{"band":"5","width":80,"numbers":[42,58,106,122]}]}`

// Three radios, another network of A's, and a stranger's.
const a: u8 = 0xa0
const s: u8 = 0xff

// A neighbor whose load is 500.
fn heard(id: u8, number: u16) -> Neighbor { neighbor(id, ghz_5(number, 80), signal: -45, busy: 50) }

fn unnamed_scan(current: u16, neighbors: List<Neighbor> = []) -> Scan {
  Scan { current: ghz_5(current, 80), max_width: 80, neighbors }
}

fn reply_to(id: Int, scan: Scan, from: Str = "hall") -> Text {
  send("\{\"type\":\"scan\",\"id\":{id}," + json.encode(scan)[1..], from)
}

// Sends a scan, and returns its reply in short.
fn told(id: Int, scan: Scan, from: Str = "hall") -> Text { in_short(reply_to(id, scan, from)) }

fn in_short(text: Str) -> Text {
  reply = json.parse(text)
  if type_of(text) == "invalid" { return "invalid" }
  score = reply.at("current").at("score").int()
  kind = reply.at("type").text()
  if reply.at("waiting").opt_int() is some(waiting) { return "{kind}, waiting {waiting}" }
  if kind != "move" { return "{kind} ({score})" }
  number = reply.at("target").at("channel").at("number").int()
  new_score = reply.at("target").at("score").int()
  reason = reply.at("reason").text()
  "move to {number} for {reason} ({score} to {new_score})"
}

test "the server won't start with any other --confirm" {
  confirm = each("0", "101", "-1", "2.5", "three", "")
  with_server(() => {
    send_sigterm()
    since = checkpoint()
    start(required + ["--confirm", confirm])
    expect since.exit_codes() == [2] and since.was_logged("--confirm")
  })
}

// Moves are advised at the first scan that calls for one.
fn with_eager_server(region: Str = four_channels, scenario: fn()) {
  with_server(["--confirm", "1"], region, scenario)
}

const two_channels = `{"bar_minutes":30,"choices":[{"band":"5","width":80,"numbers":[42,58]}]}`

// Four networks, and two transmitters that no scan lists.
const n1: u8 = 0x1a
const n2: u8 = 0x2a
const n3: u8 = 0x3a
const t: u8 = 0xe0

// An ordinary neighbor's listing, with `value` as the JSON of one of its numbers.
fn announcing(id: u8, number: u16, field: Str, value: Str) -> Text {
  listing = json.encode(heard(id, number))
  (before, after) = listing.cut_text("\"{field}\":")
  rest = after else panic("there's no such field")
  "{before}\"{field}\":{value}{rest[rest.find_in(ascii_set(",}")) else 0..]}"
}

// What `reply` would be with this many networks ignored.
fn ignoring(count: Int, reply: Str) -> Text {
  if count == 0 { reply } else { reply.replace(`"id":1,`, "\"id\":1,\"ignored\":{count},") }
}

test "listings with odd numbers are left out, and the radio is told to leave a radar's channel" {
  with_server(region: two_channels, () => {
    expect report_radar(ghz_5(36)) == "barred"
    reply = reply_to_scan(ghz_5(42, 80), [
      announcing(n1, 58, "width", "10"),
      announcing(n2, 58, "busy", "101"),
      json.encode(heard(n3, 58)),
    ])
    expect reply
      == `{"type":"move","id":1,"ignored":2,"reason":"radar",`
        + `"current":{"channel":{"band":"5","number":42,"width":80},"score":80000,"sources":[]},`
        + `"target":{"channel":{"band":"5","number":58,"width":80},"score":53333,"sources":[`
        + `{"bssid":"02:00:00:00:00:3a","channel":{"band":"5","number":58,"width":80},"load":500}]}}`
  })
}

test "a network's other listings count when its odd ones are left out" {
  ordinary = json.encode(heard(n1, 42))
  too_busy = announcing(n1, 42, "busy", "255").replace("-45", "-40")
  too_faint = announcing(n1, 42, "signal", "-200").replace("1a", "1A")
  with_server(region: two_channels, () => {
    expect told(1, unnamed_scan(42, [heard(n1, 42)])) == "move to 58 for gain (53333 to 80000)"
    plain = reply_to_scan(ghz_5(42, 80), [ordinary])
    expect not plain.contains("ignored")
    expect reply_to_scan(ghz_5(42, 80), [too_busy, too_faint, ordinary]) == ignoring(1, plain)
    expect reply_to_scan(ghz_5(42, 80), [announcing(n1, 42, "number", "-1")])
      == `{"type":"stay","id":1,"ignored":1,"current":{"channel":{"band":"5","number":42,"width":80},`
        + `"score":80000,"sources":[]}}`
  })
}

test "anything else that's wrong in a listing makes the scan invalid, even in an odd one" {
  ordinary = json.encode(heard(n1, 42))
  odd = announcing(n1, 42, "width", "10")
  with_server(() => {
    for listing in [ordinary, odd] {
      for (good, bad) in [
        (`,"busy":50`, ""),
        (`50`, `"high"`),
        (`50`, `"50"`),
        (`50`, `50.0`),
        (`50`, `500.5`),
        (`50`, `5e3`),
        (`50`, `null`),
        (`02:00:00:00:00:1a`, "kitchen"),
        (`"band":"5"`, `"band":"60"`),
        (`"busy":50`, `"busy":50,"transmitter":null`),
        (`"busy":50`, `"busy":50,"name":"kitchen"`),
      ] {
        reply = reply_to_scan(ghz_5(42, 80), [odd, listing.replace(good, bad)])
        expect type_of(reply) == "invalid" and not reply.contains("ignored")
      }
    }
  })
}

const beyond_64_bits: List<Text> = ["9223372036854775808", "-" + "9".repeat(400)]

// For each of a listing's numbers, values that are in its range and values that aren't.
table Field | in_range: List<Int>    | out_of_range: List<Int> {
  number    | [0, 42, 58, 65_535]    | [-1, 65_536, 65_578]
  width     | [20, 40, 80, 160, 320] | [-20, 0, 10, 21, 240, 640]
  signal    | [-128, -70, -45, 127]  | [-129, 128, 211]
  busy      | [0, 50, 100]           | [-1, 101, 255]
}

// Returns the JSON of a value for the field, and whether it's in range.
fn draw_number(field: Field, edit rng: random.Rng) -> (Text, Bool) {
  match rng.below(16) {
    0 => (beyond_64_bits[rng.below(2)], false)
    1 => ("{(1 - 2 * rng.below(2)) * (65_536 + rng.below(Int.max_value() - 65_536))}", false)
    2 => ("{field.out_of_range[rng.below(field.out_of_range.size)]}", false)
    else => ("{field.in_range[rng.below(field.in_range.size)]}", true)
  }
}

// Network 0 is the radio's own, and 1 may be its name. With radar on 36 it's told to move, and with
// radar on 52 as well, that there's no channel.
test "whatever integers neighbors announce, the advice is that for the listings in range" (
  seed: u32,
) {
  var rng = random.new(seed)
  with_eager_server(two_channels, () => {
    for radar in [ghz_5(100), ghz_5(36), ghz_5(52)] {
      expect report_radar(radar) == "barred"
      var listings = List<Text>(), in_range = List<Text>(), ignored = Set<Int>()
      for _ in 0..rng.below(10) {
        id = rng.below(5)
        numbers = Field.all.map(field => draw_number(field, edit rng))
        band = if rng.below(4) == 0 { "6" } else { "5" }
        listing =
          "\{\"bssid\":\"{network(u8(id))}\",\"transmitter\":\"{network(u8(rng.below(5)))}\","
            + "\"channel\":\{\"band\":\"{band}\",\"number\":{numbers[0].0},\"width\":{numbers[1].0}\},"
            + "\"signal\":{numbers[2].0},\"busy\":{numbers[3].0}\}"
        listings.push(listing)
        if numbers.all(number => number.1) { in_range.push(listing) } else { ignored.add(id) }
      }

      fields = `"max_width":80,"current":{"band":"5","number":42,"width":80},"own":["02:00:00:00:00:00"],`
        + if rng.below(2) == 0 { `"radio":"02:00:00:00:00:01",` } else { "" }
      plain = ask("scan", fields + "\"neighbors\":[{in_range.join(",")}]", "hall")
      expect type_of(plain) is "stay" | "move" | "no_channel" and not plain.contains("ignored")
      expect ask("scan", fields + "\"neighbors\":[{listings.join(",")}]", "hall")
        == ignoring(ignored.size, plain)
    }
  })
}
