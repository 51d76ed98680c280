// Networks that a scan says come from one transmitter.
import json
import server/scenarios
import ../channels { Span }
import ../helpers { ghz_2_4, ghz_5 }
import ./harness {
  a, a2, b, ch42, ch58, confirm_at_once, crowded, heard, n1, n2, n3, n4, on_channel, scan, send,
  stranger, to_58, two_channels, with_field, with_server,
}

with scenarios

// Two transmitters that no scan lists.
const t: u8 = 0xe0
const u: u8 = 0xe1

// A listing on 42 whose load is 200.
fn light(id: u8, transmitter: u8? = none) -> Text {
  heard(id, ch42, busy: 20, transmitter: transmitter)
}

// A scan from 42 with no name, which also hears a load of 200 on 58.
fn scan_hearing(listings: [Text], own: [u8] = []) -> Text {
  scan(ch42, listings + [heard(stranger, ch58, busy: 20)], own: own)
}

// Reading the field

test "a neighbor may name its transmitter by a BSSID in either case" {
  (channel, expected) = each(
    (ch42, "move to 58/80 for gain (40000 to 80000)"),
    (Span { band: :ghz_6, number: 42, width: 80 }, "stay (80000)"),
  )
  listing = heard(n1, channel, signal: -40, busy: 100)
  with_server(() => {
    plain = send(scan(ch42, [listing]))
    expect plain.summary() == expected
    for name in [`"02:00:00:00:00:ab"`, `"02:00:00:00:00:AB"`] {
      expect send(scan(ch42, [with_field(listing, "transmitter", name)])) == plain
    }
  })
}

test "a network with no transmitter is its own, which others may give in either case" {
  with_server(region: two_channels, () => {
    reply = send(scan_hearing([
      light(n1),
      with_field(light(n2), "transmitter", `"02:00:00:00:00:1a"`),
      with_field(light(n3), "transmitter", `"02:00:00:00:00:1A"`),
    ]))
    expect reply.summary() == "stay (66666)"
    expect reply.sources() == on_channel(ch42, [n1])
  })
}

test "a blank transmitter is the same as none" {
  blank = each(`"00:00:00:00:00:00"`, `"ff:ff:ff:ff:ff:ff"`, `"FF:FF:FF:FF:FF:FF"`)
  listings =
    [n1, n2, n3].map(id => heard(id, ch42, busy: 90)) + [heard(n4, ch58, signal: -44, busy: 10)]
  with_server(region: two_channels, () => {
    reply = send(scan(ch42, listings.map(listing => with_field(listing, "transmitter", blank))))
    expect reply.summary() == "move to 58/80 for gain (21621 to 72727)"
    expect reply.sources() == on_channel(ch42, [n1, n2, n3])
    expect reply == send(scan(ch42, listings))
  })
}

test "a transmitter that's nearly blank names a radio" {
  name = each(`"00:00:00:00:00:01"`, `"fe:ff:ff:ff:ff:ff"`, `"00:00:00:ff:ff:ff"`)
  listings = [n1, n2].map(id => with_field(light(id), "transmitter", name))
  with_server(region: two_channels, () => {
    expect send(scan(ch42, listings)).sources() == on_channel(ch42, [n1])
  })
}

// Which network counts

test "three networks with one transmitter count once, and without it three times" {
  with_server(region: two_channels, () => {
    expect send(scan_hearing([n3, n2, n1].map(id => light(id, transmitter: t)))).text
      == `{"type":"stay","id":1,`
        + `"current":{"channel":{"band":"5","number":42,"width":80},"score":66666,"sources":[`
        + `{"bssid":"02:00:00:00:00:1a","channel":{"band":"5","number":42,"width":80},"load":200}]}}`

    apart = send(scan_hearing([n3, n2, n1].map(id => light(id))))
    expect apart.summary() == "move to 58/80 for gain (50000 to 66666)"
    expect apart.sources() == on_channel(ch42, [n1, n2, n3])
  })
}

test "a transmitter weighs what its strongest network does, and then its busiest" {
  two = [heard(n1, ch42, signal: -70, transmitter: t), light(n2, transmitter: t)]
  with_server(region: two_channels, () => {
    of_two = send(scan_hearing(two))
    expect of_two.summary() == "stay (66666)"
    expect of_two.sources() == on_channel(ch42, [n2])

    of_three = send(scan_hearing(two[..] + [heard(n3, ch42, transmitter: t)]))
    expect of_three.summary() == "move to 58/80 for gain (53333 to 66666)"
    expect of_three.sources() == on_channel(ch42, [n3])
  })
}

test "two transmitters count as two neighbors" {
  with_server(region: two_channels, () => {
    reply = send(scan_hearing([light(n1, t), light(n2, t), light(n3, u), light(n4, u)]))
    expect reply.summary() == "stay (57142)"
    expect reply.sources() == on_channel(ch42, [n1, n3])
  })
}

test "a network that's the radio's own, or in another band, doesn't stand for its transmitter" {
  listings = [
    light(n1, transmitter: t),
    heard(n2, ghz_2_4(6), busy: 20, transmitter: t),
    heard(n3, ch42, signal: -70, busy: 20, transmitter: t),
  ]
  with_server(region: two_channels, () => {
    reply = send(scan_hearing(listings, own: [n1]))
    expect reply.summary() == "stay (72727)"
    expect reply.sources() == on_channel(ch42, [n3])
    expect json.parse(reply.text).at("current").at("sources").item(0).at("load").int() == 100
  })
}

test "a transmitter's other networks add no load on another channel" {
  listings = [heard(n1, ch42, transmitter: t), heard(n2, ch58, transmitter: t)]
  with_server(region: two_channels, () => {
    expect send(scan_hearing(listings)).summary() == "move to 58/80 for gain (53333 to 66666)"
  })
}

// With moves under way

test "a mover's networks with one transmitter count once, on its target" {
  scan_of_b = scan(ch58, [a, a2].map(id => heard(id, ch42, transmitter: a)), radio: b)
  with_server(confirm_at_once, two_channels, () => {
    expect send(scan(ch42, [heard(n1, ch42)], radio: a, own: [a2])).summary() == to_58
    expect send(scan_of_b).summary() == "move to 42/80 for gain (53333 to 80000)"
    expect send(scan_of_b).sources() == on_channel(ch58, [a])
  })
}

test "a move doesn't take along a network that only gives the mover as its transmitter" {
  with_server(confirm_at_once, two_channels, () => {
    expect send(crowded(a)).summary() == to_58
    expect send(scan(ch58, [heard(a2, ch42, transmitter: a)], radio: b)).summary() == "stay (80000)"
  })
}

test "a move doesn't change which of a network's listings gives its transmitter" {
  // A's wider listing counts, so A stands for N1 too. On A's target, both would be as wide.
  heard_by_b = [
    heard(a, ch42, transmitter: t),
    heard(a, ghz_5(36), transmitter: u),
    heard(n1, ch58, busy: 20, transmitter: t),
  ]
  with_server(confirm_at_once, two_channels, () => {
    expect send(scan(ch58, heard_by_b, radio: b)).summary() == "stay (80000)"
    expect send(crowded(a)).summary() == to_58
    expect send(scan(ch58, heard_by_b, radio: b, id: 2)).summary()
      == "move to 42/80 for gain (53333 to 80000)"
  })
}
