import ./helpers { ghz_2_4, ghz_5, neighbor, network }

test "a load is in proportion to the overlap" {
  expect load(neighbor(1, ghz_2_4(6)), ghz_2_4(6)) == 1000
  expect load(neighbor(1, ghz_2_4(7)), ghz_2_4(6)) == 750
  expect load(neighbor(1, ghz_2_4(3)), ghz_2_4(6)) == 250
  expect load(neighbor(1, ghz_2_4(1)), ghz_2_4(6)) == 0
  expect load(neighbor(1, ghz_2_4(9, 40)), ghz_2_4(6)) == 750
}

test "a channel that's inside another overlaps it fully" {
  expect load(neighbor(1, ghz_5(48)), ghz_5(42, 80)) == 1000
  expect load(neighbor(1, ghz_5(42, 80)), ghz_5(48)) == 1000
}

test "a load grows with strength and busy time" {
  channel = ghz_5(36)
  for (signal, expected) in [(-128, 0), (-95, 0), (-94, 20), (-70, 500), (-45, 1000), (127, 1000)] {
    expect load(neighbor(1, channel, signal: i8(signal)), channel) == expected
  }

  for (busy, expected) in [(0, 20), (2, 20), (3, 30), (40, 400)] {
    expect load(neighbor(1, channel, busy: busy), channel) == expected
  }

  expect load(neighbor(1, channel, signal: -94, busy: 0), channel) == 1
}

test "a score is the radio's share of the width" {
  expect score(ghz_5(42, 80), []) == 80_000
  expect score(ghz_5(42, 80), [neighbor(1, ghz_5(36))]) == 40_000
  expect score(ghz_5(42, 80), [neighbor(1, ghz_5(36)), neighbor(2, ghz_5(48), busy: 50)]) == 32_000
}

test "another neighbor never improves a score" (numbers: List<u8>, added: u8, signal: i8) {
  others = numbers.map(n => neighbor(n, ghz_2_4(n % 14 + 1), busy: n % 101))
  with_one_more = others + [neighbor(0, ghz_2_4(added % 14 + 1), signal)]
  expect score(ghz_2_4(6), with_one_more) <= score(ghz_2_4(6), others)
}

test "the main sources are the three heaviest, and a tie goes by address" {
  channel = ghz_2_4(6)
  rating = rate(channel, [
    neighbor(1, channel, busy: 10),
    neighbor(4, channel, busy: 50),
    neighbor(3, ghz_2_4(8)),
    neighbor(5, channel, busy: 90),
  ])
  expect rating.score == 6666
  expect rating.sources == [
    Source { bssid: network(5), channel, load: 900 },
    Source { bssid: network(3), channel: ghz_2_4(8), load: 500 },
    Source { bssid: network(4), channel, load: 500 },
  ]
}

test "a neighbor that doesn't interfere isn't a source" {
  expect rate(ghz_2_4(6), [neighbor(1, ghz_2_4(11))]).sources.is_empty()
}
