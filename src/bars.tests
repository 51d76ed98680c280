import ./helpers { ghz_5 }

test "a bar ends on time, and a second report can only lengthen it" {
  start = Clock.monotonic()
  var bars = Bars.new()
  bars.bar(ghz_5(52), start + 30m)
  bars.bar(ghz_5(100), start + 30m)
  bars.bar(ghz_5(100), start + 40m)
  bars.bar(ghz_5(100), start + 35m)

  expect bars.barred_at(start + 30m - 1ms) == [ghz_5(52), ghz_5(100)]
  expect bars.barred_at(start + 30m) == [ghz_5(100)]
  expect bars.barred_at(start + 40m - 1ms) == [ghz_5(100)]
  expect bars.barred_at(start + 40m).is_empty()
}
