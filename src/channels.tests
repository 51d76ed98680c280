import ./helpers { ghz_2_4, ghz_5, ghz_6 }

fn edges(channel: Channel) -> (Int, Int) { (channel.low_mhz(), channel.high_mhz()) }

test "channels cover the frequencies that IEEE 802.11 gives them" {
  expect edges(ghz_2_4(1)) == (2402, 2422)
  expect edges(ghz_2_4(13)) == (2462, 2482)
  expect edges(ghz_2_4(14)) == (2474, 2494)
  expect edges(ghz_2_4(3, 40)) == (2402, 2442)
  expect edges(ghz_5(36)) == (5170, 5190)
  expect edges(ghz_5(58, 80)) == (5250, 5330)
  expect edges(ghz_5(114, 160)) == (5490, 5650)
  expect edges(ghz_5(155, 80)) == (5735, 5815)
  expect edges(ghz_6(1)) == (5945, 5965)
  expect edges(ghz_6(2)) == (5925, 5945)
  expect edges(ghz_6(31, 320)) == (5945, 6265)
}

test "channels may overlap in part, and don't if they only touch" {
  expect [1, 2, 3, 4, 5, 6].map(n => ghz_2_4(1).shared_mhz(ghz_2_4(u16(n))))
    == [20, 15, 10, 5, 0, 0]
  expect ghz_5(50, 160).shared_mhz(ghz_5(64)) == 20
  expect not ghz_5(42, 80).overlaps(ghz_5(52))
  expect not ghz_5(149).overlaps(ghz_6(149))
}

test "each band has the standard number of wide channels" {
  for (band, counts) in [
    (Band.ghz_2_4, [9, 0, 0, 0]),
    (:ghz_5, [14, 7, 3, 0]),
    (:ghz_6, [29, 14, 7, 6]),
  ] {
    for at, width in [40, 80, 160, 320] {
      expect List.filled_by(256, i => i).count(number => exists(band, number, width)) == counts[at]
    }
  }
}

fn numbers_of(band: Band, width: Width) -> List<Int> {
  List.filled_by(512, i => i).filter(number => exists(band, number, width))
}

fn from_to(first: Int, last: Int, step: Int = 1) -> List<Int> {
  List.filled_by((last - first) / step + 1, i => first + step * i)
}

test "each band has its channels of 20 MHz, and 2.4 GHz has those of 40" {
  expect numbers_of(:ghz_2_4, 20) == from_to(1, 14)
  expect numbers_of(:ghz_2_4, 40) == from_to(3, 11)
  expect numbers_of(:ghz_5, 20) == from_to(32, 177)
  expect numbers_of(:ghz_6, 20) == from_to(1, 233)
}

// The standard cuts each run of 20 MHz channels into equal groups, from the bottom up.
fn groups_of(width: Width, runs: [(Int, Int)]) -> List<List<Int>> {
  runs.flat_map(((first, last)) => {
    from_to(first, last, 4)
      .chunks(width / 20)
      .map(group => copy group)
      .filter(group => group.size == width / 20)
  })
}

fn expect_bonded(band: Band, width: Width, groups: [List<Int>]) {
  centers = groups.map(group => group.sum() / group.size)
  expect numbers_of(band, width) == centers.sorted()
  for at, group in groups {
    narrow = group.map(number => Span { band, number: u16(number), width: 20 })
    expect edges(Span { band, number: u16(centers[at]), width })
      == (narrow[0].low_mhz(), narrow[narrow.size - 1].high_mhz())
  }
}

test "the wide channels are the standard groups, and each covers just its group" {
  width: Width = each(40, 80, 160)
  expect_bonded(:ghz_5, width, groups_of(width, [(36, 64), (100, 144), (149, 177)]))
  expect_bonded(:ghz_6, width, groups_of(width, [(1, 233)]))
}

test "the channels of 320 MHz are two sets of groups, which overlap by half" {
  expect_bonded(:ghz_6, 320, groups_of(320, [(1, 233), (33, 233)]))
}

test "the top of the 5 GHz band has its standard frequencies" {
  expect edges(ghz_5(144)) == (5710, 5730)
  expect edges(ghz_5(142, 40)) == (5690, 5730)
  expect edges(ghz_5(138, 80)) == (5650, 5730)
  expect edges(ghz_5(149)) == (5735, 5755)
  expect edges(ghz_5(151, 40)) == (5735, 5775)
  expect edges(ghz_5(159, 40)) == (5775, 5815)
  expect edges(ghz_5(167, 40)) == (5815, 5855)
  expect edges(ghz_5(175, 40)) == (5855, 5895)
  expect edges(ghz_5(171, 80)) == (5815, 5895)
  expect edges(ghz_5(163, 160)) == (5735, 5895)
  expect edges(ghz_5(177)) == (5875, 5895)
}

test "a wide channel can't be named by its primary channel" {
  expect json.decode<Channel>(`{"band":"5","number":58,"width":80}`) == ghz_5(58, 80)
  expect json.decode<Channel>(`{"band":"5","number":52,"width":80}`) fails json.Error { .. }
}
