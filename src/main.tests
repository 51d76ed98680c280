// These tests run the real main on a simulated network and clock.
import json
import sim
import tasks
import server/scenarios {
  checkpoint, kill, move_clock, power_loss, set_disk_fault, send_sigterm, start, wait, write_file,
  stored_rows, udp_connect_to, write_bytes,
}
import ./channels { Band, Channel, Span, Width, exists }
import ./helpers { eu_table, ghz_2_4, ghz_5, ghz_6, neighbor, network, sent_by }
import ./scan { Neighbor, Scan }

with scenarios

const required: List<Text> = [
  "--listen", "127.0.0.1:8090", "--region", "region.json", "--data", "data",
]

fn with_server(flags: [Text] = [], region: [u8] = eu_table, scenario: fn()) {
  scenarios.run(main, settings: required + flags, files: [("region.json", region)], scenario)
}

// Sends a datagram from the named access point, and returns the reply, which is empty if none came.
fn send(datagram: [u8], from: Str = "hall") -> Text {
  udp_connect_to(from, 8090)
  write_bytes(from, datagram, 5s).bytes().utf8_lossy()
}

// Sends a request whose other fields are `fields`, and returns its reply.
fn ask(kind: Str, fields: Str, from: Str) -> Text {
  send(`{"type":"` + kind + `","id":1,` + fields + "}", from)
}

fn type_of(reply: Str) -> Text {
  if reply.is_empty() { "no reply" } else { json.parse(reply).at("type").text() }
}

fn reply_to_scan(current: Channel, listings: [Text]) -> Text {
  neighbors = listings.join(",")
  ask(
    "scan",
    "\"max_width\":80,\"current\":{json.encode(current)},\"neighbors\":[{neighbors}]",
    "hall",
  )
}

test "a scan that's out of range or misspelled is refused" {
  scan = `"max_width":40,"own":[],"current":{"band":"5","number":38,"width":40},"neighbors":[`
    + `{"bssid":"02:00:00:00:00:aa","channel":{"band":"6","number":1,"width":20},"signal":-50,"busy":100}]`
  with_server(() => {
    expect type_of(ask("scan", scan, "hall")) == "stay"
    for (good, bad) in [
      (`"max_width":40`, `"max_width":20`),
      (`"number":38`, `"number":36`),
      (`"own"`, `"owned"`),
      (`"band":"6"`, `"band":"60"`),
      (`:aa`, ""),
      (`,"busy":100`, ""),
    ] {
      expect type_of(ask("scan", scan.replace(good, bad), "hall")) == "invalid"
    }
  })
}

test "a scan may name its radio by a BSSID in either case, and by nothing else" {
  scan = `"max_width":20,"current":{"band":"2.4","number":6,"width":20},"neighbors":`
    + json.encode([neighbor(0xab, ghz_2_4(6))])
  with_server(() => {
    for name in [`"02:00:00:00:00:ab"`, `"02:00:00:00:00:AB"`] {
      expect ask("scan", scan + `,"radio":` + name, "hall")
        == `{"type":"stay","id":1,"current":{"channel":{"band":"2.4","number":6,"width":20},`
          + `"score":20000,"sources":[]}}`
    }

    for name in [`"kitchen"`, `""`, "7", "null"] {
      expect type_of(ask("scan", scan + `,"radio":` + name, "hall")) == "invalid"
    }
  })
}

test "an invalid request is told what's wrong" {
  with_server(() => {
    expect send(`{"type":"radar","id":7,"channel":{"band":"5","number":52,"width":80}}`)
      == `{"type":"invalid","id":7,"message":"\"channel\": `
        + `isn't the center of a channel of that band and width"}`
  })
}

test "a datagram that isn't a request gets no reply" {
  with_server(() => {
    expect send([0, 1, 0xff]) == ""
    expect send(`{"type":"radar","id":7,"chan`) == ""
    expect send(`{"type":"radar","channel":{"band":"5","number":52,"width":20}}`) == ""
    expect send(send(`{"type":"radar","id":7}`)) == ""
    expect send(`{"type":"radar","id":7,"id":8,"channel":{"band":"5","number":52,"width":20}}`)
      == ""
  })
}

test "a shutdown is prompt and clean" {
  with_server(() => {
    since = checkpoint()
    send_sigterm()
    expect since.exit_codes() == [0] and checkpoint().at - since.at < 1000
  })
}

test "the server won't start with a bad table" {
  with_server(() => {
    send_sigterm()
    write_file(
      "region.json",
      `{"bar_minutes":0,"choices":[{"band":"5","width":20,"numbers":[36]}]}`,
    )
    since = checkpoint()
    start([])
    expect since.exit_codes() == [2] and since.was_logged("bar_minutes")
  })
}

// Three radios, another network of A's, and a stranger's.
const a: u8 = 0xa0
const s: u8 = 0xff

// A neighbor whose load is 500.
fn heard(id: u8, number: u16) -> Neighbor { neighbor(id, ghz_5(number, 80), signal: -45, busy: 50) }

test "the server won't start with any other --confirm" {
  confirm = each("0", "101", "-1", "2.5", "three", "")
  with_server(() => {
    send_sigterm()
    since = checkpoint()
    start(required + ["--confirm", confirm])
    expect since.exit_codes() == [2] and since.was_logged("--confirm")
  })
}

// Four networks, and two transmitters that no scan lists.
const n1: u8 = 0x1a
const t: u8 = 0xe0

// An ordinary neighbor's listing, with `value` as the JSON of one of its numbers.
fn announcing(id: u8, number: u16, field: Str, value: Str) -> Text {
  listing = json.encode(heard(id, number))
  (before, after) = listing.cut_text("\"{field}\":")
  rest = after else panic("there's no such field")
  "{before}\"{field}\":{value}{rest[rest.find_in(ascii_set(",}")) else 0..]}"
}

test "anything else that's wrong in a listing makes the scan invalid, even in an odd one" {
  ordinary = json.encode(heard(n1, 42))
  odd = announcing(n1, 42, "width", "10")
  with_server(() => {
    for listing in [ordinary, odd] {
      for (good, bad) in [
        (`,"busy":50`, ""),
        (`50`, `"high"`),
        (`50`, `"50"`),
        (`50`, `50.0`),
        (`50`, `500.5`),
        (`50`, `5e3`),
        (`50`, `null`),
        (`02:00:00:00:00:1a`, "kitchen"),
        (`"band":"5"`, `"band":"60"`),
        (`"busy":50`, `"busy":50,"transmitter":null`),
        (`"busy":50`, `"busy":50,"name":"kitchen"`),
      ] {
        reply = reply_to_scan(ghz_5(42, 80), [odd, listing.replace(good, bad)])
        expect type_of(reply) == "invalid" and not reply.contains("ignored")
      }
    }
  })
}
