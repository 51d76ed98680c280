// Whatever numbers a neighbor announces, the radio that hears it gets advice.
import json
import random
import server/scenarios
import ../channels { Band, Channel, Span, Width }
import ../helpers { ghz_2_4, ghz_5, ghz_6 }
import ./harness {
  a, announcing, bar, ch42, ch58, confirm_at_once, heard, n1, n2, n3, scan, send, to_58,
  two_channels, with_server, within,
}

with scenarios

// What the text of a reply would be with this many networks ignored.
fn ignoring(count: Int, reply: Str) -> Text {
  if count == 0 { reply } else { reply.replace(`"id":1,`, "\"id\":1,\"ignored\":{count},") }
}

// Channels that aren't standard

test "a neighbor on an odd channel doesn't keep a radio from being told of radar" {
  odd = each(
    Span { band: :ghz_2_4, number: 15, width: 40 },  // 13, bonded upward
    Span { band: :ghz_5, number: 42, width: 40 },    // 40 and 44, which aren't a standard pair
    Span { band: :ghz_5, number: 130, width: 320 },  // 100 to 144, as some Wi-Fi 7 routers have it
  )
  with_server(() => {
    bar(ghz_5(64))
    summary = send(scan(ch58, [heard(n1, odd, signal: -40, busy: 100)])).summary()
    expect summary.starts_with("move") and summary.contains("for radar")
  })
}

// A beacon gives a channel's number as a byte, and its owner can put anything there.
test "whatever channel a neighbor announces, it counts by its frequencies, and radar is heeded" (
  band: Band,
  number: u8,
  width: Width,
) {
  // Channel 58 at 80 MHz covers 5250 to 5330 MHz.
  center = 5000 + 5 * Int(number)
  shared = max(min(center + width / 2, 5330) - max(center - width / 2, 5250), 0)
  load = if band is :ghz_5 { (1000 * shared).ceil_div(min(width, 80)) } else { 0 }
  listing = heard(n1, Span { band, number, width }, signal: -40, busy: 100)
  with_server(() => {
    bar(ghz_5(64))
    reply = json.parse(send(scan(ch58, [listing])).text)
    expect reply.at("type").text() == "move" and reply.at("reason").text() == "radar"
    expect reply.at("current").at("score").int() == 80_000_000 / (1000 + load)
    expect not reply.at("target").at("channel").decode<Channel>().overlaps(ghz_5(64))
  })
}

// Numbers that are out of range

test "listings with odd numbers are left out, and the radio is told to leave a radar's channel" {
  listings = [
    announcing(heard(n1, ch58), "width", "10"),
    heard(n2, ch58, busy: 101),
    heard(n3, ch58),
  ]
  with_server(region: two_channels, () => {
    bar(ghz_5(36))
    expect send(scan(ch42, listings)).text
      == `{"type":"move","id":1,"ignored":2,"reason":"radar",`
        + `"current":{"channel":{"band":"5","number":42,"width":80},"score":80000,"sources":[]},`
        + `"target":{"channel":{"band":"5","number":58,"width":80},"score":53333,"sources":[`
        + `{"bssid":"02:00:00:00:00:3a","channel":{"band":"5","number":58,"width":80},"load":500}]}}`
  })
}

test "a network's other listings count when its odd ones are left out" {
  ordinary = heard(n1, ch42)
  too_busy = heard(n1, ch42, signal: -40, busy: 255)
  too_faint = heard(n1, ch42, signal: -200).replace("1a", "1A")
  with_server(region: two_channels, () => {
    plain = send(scan(ch42, [ordinary]))
    expect plain.summary() == to_58 and not plain.text.contains("ignored")
    expect send(scan(ch42, [too_busy, too_faint, ordinary])).text == ignoring(1, plain.text)
    expect send(scan(ch42, [announcing(ordinary, "number", "-1")])).text
      == `{"type":"stay","id":1,"ignored":1,"current":{"channel":{"band":"5","number":42,"width":80},`
        + `"score":80000,"sources":[]}}`
  })
}

test "a listing that's just out of range is counted in ignored, even in another band" {
  (signal, busy) = each((-129, 100), (-50, 101), (-50, -1))
  with_server(() => {
    plain = send(scan(ghz_5(38, 40), [heard(n1, ghz_6(1), -50, 100)], max_width: 40))
    expect plain.summary() == "stay (40000)"
    expect send(scan(ghz_5(38, 40), [heard(n1, ghz_6(1), signal, busy)], max_width: 40)).text
      == ignoring(1, plain.text)
  })
}

test "a named radio's row goes on with listings left out, and each reply has ignored" {
  listings = [
    heard(n1, ch42),
    announcing(heard(n2, ch42), "width", "10"),
    heard(n3, ghz_2_4(6), busy: 101),
  ]
  with_server(region: two_channels, () => {
    expect send(scan(ch42, listings, radio: a, own: [n2], id: 1)).summary()
      == "stay (53333), waiting 2, ignored 2"
    expect send(within(scan(ch42, listings, radio: a, id: 2), max_mhz: "5249")).summary()
      == "invalid"
    expect send(scan(ch42, listings, radio: a, own: [n2], id: 3)).summary()
      == "stay (53333), waiting 1, ignored 2"
    bar(ghz_5(36))
    bar(ghz_5(52))
    expect send(scan(ch42, listings, radio: a, own: [n2], id: 4)).summary()
      == "no_channel for radar (53333), ignored 2"
  })
}

const beyond_64_bits: List<Text> = ["9223372036854775808", "-" + "9".repeat(400)]

// For each of a listing's numbers, values that are in its range and values that aren't.
table Field | in_range: List<Int>    | out_of_range: List<Int> {
  number    | [0, 42, 58, 65_535]    | [-1, 65_536, 65_578]
  width     | [20, 40, 80, 160, 320] | [-20, 0, 10, 21, 240, 640]
  signal    | [-128, -70, -45, 127]  | [-129, 128, 211]
  busy      | [0, 50, 100]           | [-1, 101, 255]
}

// Returns the JSON of a value for the field, and whether it's in range.
fn draw_number(field: Field, edit rng: random.Rng) -> (Text, Bool) {
  match rng.below(16) {
    0 => (beyond_64_bits[rng.below(2)], false)
    1 => ("{(1 - 2 * rng.below(2)) * (65_536 + rng.below(Int.max_value() - 65_536))}", false)
    2 => ("{field.out_of_range[rng.below(field.out_of_range.size)]}", false)
    else => ("{field.in_range[rng.below(field.in_range.size)]}", true)
  }
}

// Returns a listing of this network, and whether all its numbers are in range.
fn draw_listing(id: u8, edit rng: random.Rng) -> (Text, Bool) {
  band: Band = if rng.below(4) == 0 { :ghz_6 } else { :ghz_5 }
  var listing = heard(id, Span { ..ch42, band }, transmitter: u8(rng.below(5))), all_in_range = true
  for field in Field.all {
    (value, is_in_range) = draw_number(field, edit rng)
    listing = announcing(listing, field.name, value)
    if not is_in_range { all_in_range = false }
  }

  (listing, all_in_range)
}

// Network 0 is the radio's own, and 1 may be its name. With radar on 36 it's told to move, and with
// radar on 52 as well, that there's no channel.
test "whatever integers neighbors announce, the advice is that for the listings in range" (
  seed: u32,
) {
  var rng = random.new(seed)
  with_server(confirm_at_once, two_channels, () => {
    for channel in [ghz_5(100), ghz_5(36), ghz_5(52)] {
      bar(channel)
      var listings = List<Text>(), in_range = List<Text>(), ignored = Set<u8>()
      for _ in 0..rng.below(10) {
        id = u8(rng.below(5))
        (listing, is_in_range) = draw_listing(id, edit rng)
        listings.push(listing)
        if is_in_range { in_range.push(listing) } else { ignored.add(id) }
      }

      radio: u8? = if rng.below(2) == 0 { 1 } else { none }
      plain = send(scan(ch42, in_range, radio, own: [0])).text
      expect json.parse(plain).at("type").text() is "stay" | "move" | "no_channel"
      expect not plain.contains("ignored")
      expect send(scan(ch42, listings, radio, own: [0])).text == ignoring(ignored.size, plain)
    }
  })
}
