// How a named radio's scans in a row confirm a move, and how long the radio is remembered.
import tasks
import server/scenarios { move_clock, start, wait }
import ../helpers { ghz_5 }
import ./harness {
  a, b, bar, ch138, ch42, ch58, crowded, four_channels, heard, let_others_scan, scan, send,
  stranger, table_barring_for, to_58, with_field, with_server,
}

with scenarios

// The summary for a `crowded` scan that this many more have to confirm.
fn waiting(scans: Int) -> Text { "stay (53333), waiting {scans}" }

test "a named radio waits for three scans that call for a move, and then goes by the latest" {
  with_server(region: four_channels, () => {
    expect send(crowded(a)).text
      == `{"type":"stay","id":1,"current":{"channel":{"band":"5","number":42,"width":80},`
        + `"score":53333,"sources":[{"bssid":"02:00:00:00:00:ff",`
        + `"channel":{"band":"5","number":42,"width":80},"load":500}]},"waiting":2}`
    expect send(crowded(a, id: 2)).summary() == waiting(1)
    expect send(scan(ch42, [heard(stranger, ch42), heard(b, ch58)], radio: a, id: 3)).summary()
      == "move to 106/80 for gain (53333 to 80000)"
    expect send(crowded(a, id: 4)).summary() == to_58
  })
}

test "--confirm sets how many scans have to call for a move" {
  confirm = each(1, 2, 100)
  with_server(["--confirm", "{confirm}"], four_channels, () => {
    for id in 1..confirm {
      expect send(crowded(a, id: id)).summary() == waiting(confirm - id)
    }

    for id in confirm..confirm + 3 { expect send(crowded(a, id: id)).summary() == to_58 }
  })
}

test "a row is broken by a quiet scan, another channel or a restart" {
  with_server(region: four_channels, () => {
    expect send(crowded(a, id: 1)).summary() == waiting(2)
    expect send(crowded(a, id: 2)).summary() == waiting(1)
    expect send(scan(ch42, radio: a, id: 3)).summary() == "stay (80000)"
    expect send(crowded(a, id: 4)).summary() == waiting(2)
    expect send(crowded(a, ch58, id: 5)).summary() == waiting(2)
    start([])
    expect send(crowded(a, ch58, id: 6)).summary() == waiting(2)
  })
}

test "a row isn't touched by time, or by an unnamed or invalid scan" {
  with_server(region: four_channels, () => {
    expect send(crowded(a, id: 1)).summary() == waiting(2)
    expect send(scan(ch42, [heard(stranger, ch42)], own: [a], id: 2)).summary() == to_58
    expect send(with_field(scan(ch42, radio: a, id: 3), "owned", "[]")).summary() == "invalid"
    wait(5m)
    move_clock(24h)
    expect send(crowded(a, id: 4)).summary() == waiting(1)
  })
}

test "a radio that has to leave its channel never waits, and its row is broken" {
  with_server(region: table_barring_for(1, four_channels), () => {
    expect send(crowded(b, ch138)).summary() == "move to 42/80 for not_in_table (53333 to 80000)"

    expect send(crowded(a, id: 1)).summary() == waiting(2)
    bar(ghz_5(36))
    expect send(crowded(a, id: 2)).summary() == "move to 58/80 for radar (53333 to 80000)"
    bar(ghz_5(52))
    bar(ghz_5(114, 160))
    expect send(crowded(a, id: 3)).summary() == "no_channel for radar (53333)"

    wait(1m)
    expect send(crowded(a, id: 4)).summary() == waiting(2)
  })
}

// Resent scans

test "a resent scan doesn't add to the row" {
  with_server(region: four_channels, () => {
    expect [1, 2, 2, 3, 4].map(id => send(crowded(a, id: id)).summary())
      == [waiting(2), waiting(1), waiting(1), to_58, to_58]
  })
}

test "a resent scan takes the last one's place, whatever each of them called for" {
  quiet = scan(ch42, radio: a, id: 2)
  first_copy = each(quiet, crowded(a, id: 2), crowded(a, ch58, id: 2))
  with_server(region: four_channels, () => {
    expect send(crowded(a, id: 1)).summary() == waiting(2)
    expect send(first_copy).summary().starts_with("stay")
    expect send(crowded(a, id: 2)).summary() == waiting(1)
    expect send(crowded(a, ch58, id: 2)).summary() == waiting(2)
    expect send(quiet).summary() == "stay (80000)"
    expect send(crowded(a, id: 3)).summary() == waiting(2)
  })
}

test "only the id of the same radio's last scan marks a resent one" {
  with_server(region: four_channels, () => {
    expect send(crowded(a, id: 0)).summary() == waiting(2)
    expect send(crowded(b, id: 1)).summary() == waiting(2)
    expect send(crowded(a, id: 1)).summary() == waiting(1)
    expect send(crowded(b, id: 1), from: "attic").summary() == waiting(2)
    expect send(crowded(a, id: 0)).summary() == to_58
  })
}

test "copies of a scan that arrive at once count as one" {
  with_server(region: four_channels, () => {
    replies = simulate(only: [], () => tasks.map_index(3, i => send(crowded(a), "room-{i}")))
    expect replies.all(reply => reply.summary() == waiting(2))
  })
}

// Memory

test "64 radios are remembered, and a 65th displaces the one whose last scan is oldest" {
  with_server(region: four_channels, () => {
    expect send(crowded(a, id: 1)).summary() == waiting(2)
    let_others_scan(63)
    expect send(with_field(scan(ch42), "radio", `"kitchen"`)).summary() == "invalid"
    expect send(crowded(a, id: 2)).summary() == waiting(1)
    let_others_scan(64, first: 63)
    expect send(crowded(a, id: 3)).summary() == waiting(2)
  })
}

test "a resent scan keeps its radio from being the oldest" {
  with_server(region: four_channels, () => {
    for radio in [a, b] { expect send(crowded(radio, id: 1)).summary() == waiting(2) }
    let_others_scan(62)
    expect send(crowded(a, id: 1)).summary() == waiting(2)
    let_others_scan(1, first: 62)
    expect send(crowded(a, id: 2)).summary() == waiting(1)
    expect send(crowded(b, id: 2)).summary() == waiting(2)
  })
}
