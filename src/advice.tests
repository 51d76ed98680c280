import json
import ./channels { Width }
import ./helpers { eu_table, ghz_2_4, ghz_5, ghz_6, neighbor }
import ./scan { Neighbor }

type Outcome = stay | move(Reason, Channel) | no_channel(Reason)

fn outcome(
  current: Channel,
  neighbors: [Neighbor] = [],
  barred: [Channel] = [],
  max_width: Width = 80,
  margin: Margin = 20,
) -> Outcome {
  match advise(
    Scan { current, max_width, neighbors },
    json.decode<Region>(eu_table),
    barred,
    margin,
  ) {
    :stay(_) => :stay
    :move(move) => :move(move.reason, move.target.channel)
    :no_channel(stop) => :no_channel(stop.reason)
  }
}

test "a gain has to exceed the margin, and not just equal it" {
  // The score would go from 16,000 to 20,000.
  neighbors = [neighbor(1, ghz_2_4(6), busy: 25)]
  expect outcome(ghz_2_4(6), neighbors, margin: 25) == :stay
  expect outcome(ghz_2_4(6), neighbors, margin: 24) == :move(:gain, ghz_2_4(1))
}

test "with no margin, a radio still stays on a channel that ties for best" {
  expect outcome(ghz_2_4(11), margin: 0) == :stay
}

test "listing a neighbor twice doesn't tip the balance" {
  once = neighbor(1, ghz_2_4(6), busy: 15)
  expect outcome(ghz_2_4(6), [once, once]) == :stay
  expect outcome(ghz_2_4(6), [once, neighbor(2, ghz_2_4(6), busy: 15)]) == :move(:gain, ghz_2_4(1))
}

test "a neighbor between two channels counts against both" {
  expect outcome(ghz_2_4(1), [neighbor(1, ghz_2_4(3))]) == :move(:gain, ghz_2_4(11))
}

test "a radio widens in clear air, as far as it can, and narrows in a crowd" {
  expect outcome(ghz_5(36), max_width: 40) == :move(:gain, ghz_5(38, 40))
  expect outcome(ghz_5(36), max_width: 160) == :move(:gain, ghz_5(50, 160))

  crowd = [ghz_5(36), ghz_5(40), ghz_5(58, 80), ghz_5(114, 160)].flat_map(channel => {
    [0, 1].map(twin => neighbor(u8(channel.number + twin), channel))
  })

  expect outcome(ghz_5(42, 80), crowd) == :move(:gain, ghz_5(46, 40))
}

test "radar at the edge of a wide channel forces a move, even to a worse one" {
  crowd = [neighbor(1, ghz_5(42, 80))]
  barred = [ghz_5(64), ghz_5(114, 160)]
  expect outcome(ghz_5(50, 160), crowd, barred, max_width: 160, margin: 1000)
    == :move(:radar, ghz_5(54, 40))  // It ties with 42 at 80 MHz, and comes first in the table.
}

test "radar beside a channel doesn't bar it" {
  expect outcome(ghz_5(42, 80), barred: [ghz_5(52)]) == :stay
}

test "a channel that isn't in the table is left, for no gain" {
  expect outcome(ghz_2_4(3)) == :move(:not_in_table, ghz_2_4(1))
}

test "a radio isn't told to stay when everything is barred" {
  barred = [ghz_5(50, 160), ghz_5(114, 160), ghz_5(138, 80)]
  expect outcome(ghz_5(52), barred: barred) == :no_channel(:radar)
}

test "a channel that's barred and isn't in the table is left for radar" {
  expect outcome(ghz_5(144)) == :move(:not_in_table, ghz_5(42, 80))
  expect outcome(ghz_5(144), barred: [ghz_5(144)]) == :move(:radar, ghz_5(42, 80))

  the_table = [ghz_5(50, 160), ghz_5(114, 160), ghz_5(134, 40), ghz_5(140)]
  expect outcome(ghz_5(144), barred: the_table) == :no_channel(:not_in_table)
  expect outcome(ghz_5(144), barred: the_table + [ghz_5(144)]) == :no_channel(:radar)
}

test "a radio at 6 GHz widens up to 320 MHz, and steers around neighbors and bars" {
  expect outcome(ghz_6(5), max_width: 160) == :move(:gain, ghz_6(15, 160))
  expect outcome(ghz_6(5), max_width: 320) == :move(:gain, ghz_6(31, 320))
  expect outcome(ghz_6(31, 320), [neighbor(1, ghz_6(29))], max_width: 320)
    == :move(:gain, ghz_6(63, 320))

  // Channel 33 is in both of the channels of 320 MHz.
  expect outcome(ghz_6(31, 320), barred: [ghz_6(33)], max_width: 320)
    == :move(:radar, ghz_6(15, 160))
}

test "the same number in another band is neither a bar nor a neighbor" {
  expect outcome(ghz_6(53), [neighbor(1, ghz_5(53))], [ghz_5(53)], max_width: 20) == :stay
}

test "a radio isn't sent to another band when its own is barred" {
  expect outcome(ghz_6(5), barred: [ghz_6(31, 320), ghz_6(63, 320)]) == :no_channel(:radar)
}

test "neither a scan's order nor its repeats change the advice" (
  heard: List<(u8, u8, i8)>,
  repeats: List<u8>,
) {
  // With only five addresses, many listings are of the same network.
  neighbors =
    heard.map(((id, n, signal)) => neighbor(id % 5, ghz_2_4(n % 13 + 1), signal, busy: n % 101))
  repeated = repeats.filter_map(at => neighbors.get(at % 8)) + neighbors.reversed()
  scan = Scan { current: ghz_2_4(6), max_width: 20, neighbors }
  region = json.decode<Region>(eu_table)
  expect advise(Scan { ..scan, neighbors: repeated }, region, [], 20)
    == advise(scan, region, [], 20)
}
