// Which requests are `invalid`, and which datagrams get no reply at all.
import server/scenarios
import ../channels { Span }
import ../helpers { ghz_2_4, ghz_5, ghz_6 }
import ./harness {
  announcing, ch42, ch58, heard, n1, off_radar, radar, scan, send, three_channels, two_channels,
  with_field, with_server, within,
}

with scenarios

test "a datagram that isn't a request gets no reply" {
  with_server(() => {
    expect send([0, 1, 0xff]).text == ""
    expect send(`{"type":"radar","id":7,"chan`).text == ""
    expect send(`{"type":"radar","channel":{"band":"5","number":52,"width":20}}`).text == ""
    expect send(send(`{"type":"radar","id":7}`).text).text == ""
    expect send(with_field(radar(ghz_5(52), id: 7), "id", "8")).text == ""
  })
}

test "an invalid request is told what's wrong" {
  with_server(() => {
    expect send(`{"type":"radar","id":7,"channel":{"band":"5","number":52,"width":80}}`).text
      == `{"type":"invalid","id":7,"message":"\"channel\": `
        + `isn't the center of a channel of that band and width"}`
  })
}

test "a report bars nothing if its id is too large, or it has an unknown field" {
  largest_id = radar(ghz_5(52), id: 9_223_372_036_854_775_807)
  with_server(region: two_channels, () => {
    expect send(largest_id.replace("807", "808")).summary() == "no reply"
    expect send(with_field(radar(ghz_5(52)), "source", `"attic"`)).summary() == "invalid"
    expect send(scan(ch58)).summary() == "stay (80000)"
    expect send(largest_id).text.starts_with(`{"type":"barred","id":9223372036854775807,`)
    expect send(scan(ch58)).summary() == off_radar
  })
}

test "a scan that's out of range or misspelled is refused" {
  listing = heard(0xaa, ghz_6(1), signal: -50, busy: 100)
  request = with_field(scan(ghz_5(38, 40), [listing], max_width: 40), "own", "[]")
  with_server(() => {
    expect send(request).summary() == "stay (40000)"
    for (good, bad) in [
      (`"max_width":40`, `"max_width":20`),
      (`"number":38`, `"number":36`),
      (`"own"`, `"owned"`),
      (`"band":"6"`, `"band":"60"`),
      (`:aa`, ""),
      (`,"busy":100`, ""),
    ] {
      expect send(request.replace(good, bad)).summary() == "invalid"
    }
  })
}

test "a scan may name its radio by a BSSID in either case, and by nothing else" {
  request = scan(ghz_2_4(6), [heard(0xab, ghz_2_4(6), signal: -40, busy: 100)], max_width: 20)
  with_server(() => {
    for name in [`"02:00:00:00:00:ab"`, `"02:00:00:00:00:AB"`] {
      expect send(with_field(request, "radio", name)).text
        == `{"type":"stay","id":1,"current":{"channel":{"band":"2.4","number":6,"width":20},`
          + `"score":20000,"sources":[]}}`
    }

    for name in [`"kitchen"`, `""`, "7", "null"] {
      expect send(with_field(request, "radio", name)).summary() == "invalid"
    }
  })
}

test "a transmitter has to be a BSSID, even in a listing that won't count" {
  listing = heard(n1, each(ch42, Span { ..ch42, band: :ghz_6 }), signal: -40, busy: 100)
  with_server(() => {
    for name in [`"kitchen"`, `""`, "7", "null"] {
      expect send(scan(ch42, [with_field(listing, "transmitter", name)])).summary() == "invalid"
    }
  })
}

// A number that's only out of range is tested in odd_listings.tests.
test "anything else that's wrong in a listing makes the scan invalid, even in an odd one" {
  ordinary = heard(n1, ch42)
  odd = announcing(ordinary, "width", "10")
  with_server(() => {
    for listing in [ordinary, odd] {
      for (good, bad) in [
        (`,"busy":50`, ""),
        (`50`, `"high"`),
        (`50`, `"50"`),
        (`50`, `50.0`),
        (`50`, `500.5`),
        (`50`, `5e3`),
        (`50`, `null`),
        (`02:00:00:00:00:1a`, "kitchen"),
        (`"band":"5"`, `"band":"60"`),
        (`"busy":50`, `"busy":50,"transmitter":null`),
        (`"busy":50`, `"busy":50,"name":"kitchen"`),
      ] {
        reply = send(scan(ch42, [odd, listing.replace(good, bad)]))
        expect reply.summary() == "invalid" and not reply.text.contains("ignored")
      }
    }
  })
}

test "limits have to be integers that take in the current channel" {
  request = scan(ch58, [heard(n1, ch42)])
  with_server(region: three_channels, () => {
    for limited in [
      within(request, max_mhz: "5329"),
      within(request, min_mhz: "5251"),
      within(request, min_mhz: "5330", max_mhz: "5250"),
      within(request, min_mhz: "9".repeat(30)),
      within(request, max_mhz: "-" + "9".repeat(30)),
      within(request, min_mhz: "null"),
      within(request, max_mhz: "null"),
      within(request, min_mhz: `"5170"`),
      within(request, max_mhz: `"9007199254740993"`),
      within(request, max_mhz: "5330.0"),
    ] {
      expect send(limited).summary() == "invalid"
    }
  })
}
