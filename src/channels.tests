import ./helpers { ghz_2_4, ghz_5, ghz_6 }

fn span(channel: Channel) -> (Int, Int) { (channel.low_mhz(), channel.high_mhz()) }

test "channels cover the frequencies that IEEE 802.11 gives them" {
  expect span(ghz_2_4(1)) == (2402, 2422)
  expect span(ghz_2_4(13)) == (2462, 2482)
  expect span(ghz_2_4(14)) == (2474, 2494)
  expect span(ghz_2_4(3, 40)) == (2402, 2442)
  expect span(ghz_5(36)) == (5170, 5190)
  expect span(ghz_5(58, 80)) == (5250, 5330)
  expect span(ghz_5(114, 160)) == (5490, 5650)
  expect span(ghz_5(155, 80)) == (5735, 5815)
  expect span(ghz_6(1)) == (5945, 5965)
  expect span(ghz_6(2)) == (5925, 5945)
  expect span(ghz_6(31, 320)) == (5945, 6265)
}

test "channels may overlap in part, and don't if they only touch" {
  expect [1, 2, 3, 4, 5, 6].map(n => ghz_2_4(1).shared_mhz(ghz_2_4(u16(n))))
    == [20, 15, 10, 5, 0, 0]
  expect ghz_5(50, 160).shared_mhz(ghz_5(64)) == 20
  expect not ghz_5(42, 80).overlaps(ghz_5(52))
  expect not ghz_5(149).overlaps(ghz_6(149))
}

test "each band has the standard number of wide channels" {
  for (band, counts) in [
    (Band.ghz_2_4, [9, 0, 0, 0]),
    (:ghz_5, [14, 7, 3, 0]),
    (:ghz_6, [29, 14, 7, 6]),
  ] {
    for at, width in [40, 80, 160, 320] {
      expect List.filled_by(256, i => i).count(number => exists(band, number, width)) == counts[at]
    }
  }
}

test "a wide channel can't be named by its primary channel" {
  expect json.decode<Channel>(`{"band":"5","number":58,"width":80}`) == ghz_5(58, 80)
  expect json.decode<Channel>(`{"band":"5","number":52,"width":80}`) fails json.Error { .. }
}
