// What a scan with no name is told: the whole text of the reply, the margin, and a radio's limits.
import server/scenarios
import ../helpers { ghz_2_4, ghz_5, ghz_6 }
import ./harness {
  a, bar, ch42, ch58, heard, n1, scan, send, table_of, three_channels, two_channels, with_server,
  within,
}

with scenarios

test "a move comes with its reason, its width and the sources of interference" {
  with_server(() => {
    reply = send("""
      \{"type": "scan", "id": 8, "max_width": 20, "own": ["02:00:00:00:00:01"],
       "current": \{"band": "2.4", "number": 6, "width": 20},
       "neighbors": [
        \{"bssid": "02:00:00:00:00:01", "channel": \{"band": "2.4", "number": 6, "width": 20}, "signal": -20, "busy": 90},
        \{"bssid": "02:00:00:00:00:AA", "channel": \{"band": "2.4", "number": 4, "width": 20}, "signal": -45, "busy": 80},
        \{"bssid": "02:00:00:00:00:aa", "channel": \{"band": "2.4", "number": 4, "width": 20}, "signal": -50, "busy": 80},
        \{"bssid": "02:00:00:00:00:bb", "channel": \{"band": "2.4", "number": 11, "width": 20}, "signal": -85, "busy": 25}]}
      """)
    expect reply.text
      == `{"type":"move","id":8,"reason":"gain",`
        + `"current":{"channel":{"band":"2.4","number":6,"width":20},"score":14285,"sources":[`
        + `{"bssid":"02:00:00:00:00:aa","channel":{"band":"2.4","number":4,"width":20},"load":400}]},`
        + `"target":{"channel":{"band":"2.4","number":11,"width":20},"score":19047,"sources":[`
        + `{"bssid":"02:00:00:00:00:bb","channel":{"band":"2.4","number":11,"width":20},"load":50}]}}`
  })
}

test "a radio at 6 GHz is told to move to 320 MHz, and then to stay" {
  listings = [heard(0xaa, ghz_6(7, 80), signal: -70)]
  with_server(() => {
    expect send(scan(ghz_6(5), listings, max_width: 320)).text
      == `{"type":"move","id":1,"reason":"gain",`
        + `"current":{"channel":{"band":"6","number":5,"width":20},"score":16000,"sources":[`
        + `{"bssid":"02:00:00:00:00:aa","channel":{"band":"6","number":7,"width":80},"load":250}]},`
        + `"target":{"channel":{"band":"6","number":63,"width":320},"score":320000,"sources":[]}}`
    expect send(scan(ghz_6(63, 320), listings, max_width: 320)).text
      == `{"type":"stay","id":1,`
        + `"current":{"channel":{"band":"6","number":63,"width":320},"score":320000,"sources":[]}}`
  })
}

test "no_channel comes with its reason and the current channel's rating" {
  request = scan(ghz_5(56), [heard(0xaa, ghz_5(56), busy: 25)], max_width: 20)
  current = `"current":{"channel":{"band":"5","number":56,"width":20},"score":16000,"sources":[`
    + `{"bssid":"02:00:00:00:00:aa","channel":{"band":"5","number":56,"width":20},"load":250}]}}`
  with_server(region: table_of([52], width: 20), () => {
    bar(ghz_5(52))
    expect send(request).text == `{"type":"no_channel","id":1,"reason":"not_in_table",` + current

    // Now it's both barred and not in the table.
    bar(ghz_5(56))
    expect send(request).text == `{"type":"no_channel","id":1,"reason":"radar",` + current
  })
}

test "the margin is 20% by default" {
  ch6 = ghz_2_4(6)
  with_server(() => {
    // A clear channel scores 20,000. That's 19.9% more than 16,680, and 20.005% more than 16,666.
    listings = [heard(1, ch6, busy: 19), heard(2, ch6, signal: -86, busy: 5)]
    expect send(scan(ch6, listings)).summary() == "stay (16680)"
    expect send(scan(ch6, [heard(1, ch6, busy: 20)])).summary()
      == "move to 1/20 for gain (16666 to 20000)"
  })
}

test "--margin sets the gain that a move has to exceed" {
  (margin, expected) =
    each(("24", "move to 1/20 for gain (16000 to 20000)"), ("25", "stay (16000)"))
  with_server(["--margin", margin], () => {
    expect send(scan(ghz_2_4(6), [heard(1, ghz_2_4(6), busy: 25)])).summary() == expected
  })
}

test "a radio is only sent to a channel that lies within its limits" {
  request = each(scan(ch58, [heard(n1, ch42)]), scan(ch58, [heard(n1, ch42)], radio: a))
  with_server(region: three_channels, () => {
    bar(ghz_5(52))
    for limited in [within(request, "5170", "5330"), within(request, max_mhz: "5569")] {
      expect send(limited).summary() == "move to 42/80 for radar (80000 to 53333)"
    }

    endless = "9".repeat(30)
    for roomy in [
      within(request, max_mhz: "5570"),
      request,
      within(request, "-{endless}", endless),
    ] {
      expect send(roomy).summary() == "move to 106/80 for radar (80000 to 80000)"
    }

    expect send(within(request, "5171", "5330")).text
      .starts_with(`{"type":"no_channel","id":1,"reason":"radar",`)
  })
}

test "limits change no score, and leave out no neighbor" {
  // Half of this neighbor is below the radio's lowest frequency.
  request = scan(ch58, [heard(n1, ghz_5(50, 160), busy: 10)])
  with_server(region: two_channels, () => {
    expect send(request).summary() == "stay (72727)"
    expect send(within(request, "5250", "5330")) == send(request)
  })
}
