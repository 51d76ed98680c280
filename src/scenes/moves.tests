// How a named radio's move counts in the other radios' scans while it's under way.
import tasks
import server/scenarios { move_clock, start, wait }
import ../helpers { ghz_2_4, ghz_5 }
import ./harness {
  a, a2, b, bar, c, ch106, ch138, ch42, ch58, confirm_at_once, crowded, four_channels, heard,
  let_others_scan, n1, n2, on_channel, scan, send, stranger, table_barring_for, three_channels,
  to_58, two_channels, with_server, within,
}

with scenarios

// Whether B, which hears A on 42, finds it on 58.
fn a_counts_on_58() -> Bool {
  not send(scan(ch58, [heard(a, ch42)], radio: b)).sources().is_empty()
}

// Spreading radios out

// A, B and C are on 42, and each hears the other two there.
fn scans_of_three(are_named: Bool = true) -> List<Text> {
  [a, b, c].map(radio => {
    others = [a, b, c].filter(other => other != radio).map(other => heard(other, ch42))
    scan(ch42, others, radio: if are_named { radio } else { none })
  })
}

const three_answers: List<Text> = [
  "move to 58/80 for gain (40000 to 80000)",
  "move to 106/80 for gain (53333 to 80000)",
  "stay (80000)",
]

test "three named radios on one channel are spread out, and three unnamed ones aren't" {
  with_server(confirm_at_once, four_channels, () => {
    expect scans_of_three().map(request => send(request).summary()) == three_answers
    expect send(scans_of_three()[2]).sources().is_empty()
    for request in scans_of_three(are_named: false) {
      expect send(request).summary() == "move to 58/80 for gain (40000 to 80000)"
    }
  })
}

test "three radios that scan at once are answered as if one had followed another" {
  with_server(confirm_at_once, four_channels, () => {
    scans = scans_of_three()
    replies = simulate(only: [], () => tasks.map_index(3, i => send(scans[i], "room-{i}")))
    expect replies.map(reply => reply.summary()).sorted() == three_answers.sorted()
  })
}

// When a move begins and ends

test "a radio that's waiting, or that has no name, has no move under way" {
  with_server(region: four_channels, () => {
    expect send(crowded(a)).summary() == "stay (53333), waiting 2"
    expect send(scan(ch42, [heard(stranger, ch42)], own: [a], id: 2)).summary() == to_58
    expect not a_counts_on_58()
  })
}

test "a resent scan is answered by the bars in force, and a move for radar is under way too" {
  with_server(region: four_channels, () => {
    expect send(crowded(a, ch58)).summary() == "stay (53333), waiting 2"
    bar(ghz_5(64))
    expect send(crowded(a, ch58)).summary() == "move to 42/80 for radar (53333 to 80000)"
    expect send(scan(ch58, [heard(a, ch58)], radio: b)).summary()
      == "move to 106/80 for radar (80000 to 80000)"
  })
}

type Ending = two_minutes | scan_from_elsewhere | restart | displaced

test "a mover's networks count on its target, until its move ends" {
  ending = each(Ending.all)
  heard_by_b = [heard(a, ch42), heard(a, ch42), heard(a2, ch42)]
  with_server(confirm_at_once, four_channels, () => {
    expect send(crowded(a, own: [a2])).summary() == to_58
    expect send(scan(ch58, heard_by_b, radio: b)).summary()
      == "move to 42/80 for gain (40000 to 80000)"
    expect send(scan(ch58, heard_by_b, radio: b)).sources() == on_channel(ch58, [a, a2])

    match ending {
      :two_minutes => wait(2m)
      :scan_from_elsewhere => {
        expect send(scan(ch42, radio: a, id: 2)).summary() == "stay (80000)"
      }
      :restart => start([])
      :displaced => let_others_scan(63)
    }

    expect send(scan(ch58, heard_by_b, radio: b, id: 2)).summary() == "stay (80000)"
  })
}

test "a move lasts two minutes from the last time it was advised, whatever the date" {
  with_server(confirm_at_once, four_channels, () => {
    expect send(crowded(a)).summary() == to_58
    wait(1m)
    expect send(crowded(a)).summary() == to_58
    move_clock(each(24h, -24h))
    wait(1m + 59s)
    expect a_counts_on_58()
    wait(1s)
    expect not a_counts_on_58()
  })
}

test "a mover that scans from its target still counts there, for the rest of its two minutes" {
  scan_of_b = scan(ch42, [heard(a, ch42)], radio: b)
  with_server(confirm_at_once, two_channels, () => {
    expect send(scan(ch42, [heard(b, ch42)], radio: a)).summary() == to_58
    wait(1m)
    expect send(scan(ch58, [heard(b, ch42)], radio: a, id: 2)).summary() == "stay (80000)"
    expect send(scan_of_b).summary() == "stay (80000)"
    expect send(scan_of_b).sources().is_empty()
    wait(1m)
    expect send(scan(ch42, [heard(a, ch42)], radio: b, id: 2)).summary() == to_58
  })
}

test "a mover that's told to stay anywhere else has no move under way" {
  with_server(confirm_at_once, two_channels, () => {
    expect send(scan(ch42, [heard(b, ch42)], radio: a)).summary() == to_58
    wait(1m)
    expect send(scan(ch42, radio: a, id: 2)).summary() == "stay (80000)"
    expect send(scan(ch42, [heard(a, ch42)], radio: b)).summary() == to_58
  })
}

test "a mover that's waiting on its target keeps its move, with the networks that it had" {
  with_server(region: four_channels, () => {
    expect send(crowded(a, ch138, own: [a2])).summary()
      == "move to 42/80 for not_in_table (53333 to 80000)"
    expect send(crowded(a, own: [n1], id: 2)).summary() == "stay (53333), waiting 2"
    expect send(scan(ch42, [heard(a2, ch138), heard(n1, ch138)], radio: b)).sources()
      == on_channel(ch42, [a2])
  })
}

test "a 65th radio's scan counts the move of the radio that it displaces" {
  with_server(confirm_at_once, two_channels, () => {
    expect send(scan(ch42, [heard(n1, ch42)], radio: a)).summary() == to_58
    let_others_scan(63, current: ch42)
    expect send(scan(ch58, [heard(a, ch42)], radio: b)).summary()
      == "move to 42/80 for gain (53333 to 80000)"
    expect send(scan(ch58, [heard(a, ch42)], radio: b, id: 2)).summary() == "stay (80000)"
  })
}

// Which moves count, and for which listings

test "a move doesn't count while any part of its target is barred" {
  with_server(confirm_at_once, table_barring_for(1, four_channels), () => {
    expect send(crowded(a)).summary() == to_58
    bar(ghz_5(52))
    expect send(scan(ch42, [heard(a, ch42)], radio: b)).summary()
      == "move to 106/80 for gain (53333 to 80000)"
    wait(1m)
    expect a_counts_on_58()
  })
}

test "a move counts though its target is outside the scanning radio's limits" {
  with_server(confirm_at_once, three_channels, () => {
    expect send(scan(ch42, [heard(n1, ch42), heard(n2, ch58)], radio: a)).summary()
      == "move to 106/80 for gain (53333 to 80000)"
    expect send(within(scan(ch42, [heard(a, ch42)], radio: b), max_mhz: "5330")).summary()
      == "stay (80000)"
    expect send(within(scan(ch42, [heard(a, ch42)]), max_mhz: "5330")).summary() == to_58
  })
}

// A is sent to 58, and then C to 106. Both say that they own A2.
fn move_a2_twice() {
  expect send(crowded(a, own: [a2])).summary() == to_58
  expect send(scan(ch42, [heard(stranger, ch42), heard(a, ch42)], radio: c, own: [a2])).summary()
    == "move to 106/80 for gain (53333 to 80000)"
}

test "of two moves with the same network, the latest that counts decides" {
  with_server(confirm_at_once, four_channels, () => {
    move_a2_twice()
    expect send(scan(ch58, [heard(a2, ch42)], radio: b)).summary() == "stay (80000)"
    if each(true, false) {
      expect send(crowded(a, own: [a2])).summary() == to_58
    } else {
      bar(ghz_5(100))
    }

    expect send(scan(ch58, [heard(a2, ch42)], radio: b, id: 2)).summary()
      == "move to 42/80 for gain (53333 to 80000)"
  })
}

test "a scan from its target doesn't make a move the latest" {
  with_server(confirm_at_once, four_channels, () => {
    move_a2_twice()
    expect send(scan(ch58, radio: a, id: 2)).summary() == "stay (80000)"
    expect send(scan(ch106, [heard(a2, ch42)], radio: b)).sources() == on_channel(ch106, [a2])
  })
}

test "a move shifts only the listing that counts, and only in another radio's scan" {
  in_other_band = heard(a, ghz_2_4(6), signal: -40, busy: 100)
  faint = heard(a, ghz_5(100), signal: -70)
  with_server(confirm_at_once, four_channels, () => {
    expect send(crowded(a, own: [a2])).summary() == to_58
    expect send(scan(ch58, radio: b, id: 1)).summary() == "stay (80000)"
    expect send(scan(ch58, [in_other_band], radio: b, id: 2)).summary() == "stay (80000)"
    expect send(scan(ch58, [in_other_band, faint], radio: b, id: 3)).summary()
      == "move to 42/80 for gain (64000 to 80000)"
    expect send(scan(ch58, [heard(a, ch42)], radio: b, own: [a], id: 4)).summary() == "stay (80000)"
    expect send(scan(ch58, [heard(a2, ch42)], radio: a, id: 2)).summary() == "stay (80000)"
  })
}
