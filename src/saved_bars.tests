import ./helpers { ghz_5 }

test "a bar that's renewed just as it ends stays saved" {
  var state = State {}
  state.save(ghz_5(52))
  state.save(ghz_5(56))
  ended = state.bars.all().values()
  state.save(ghz_5(52))
  for bar in ended { state.remove_unless_renewed(bar) }

  expect state.bars.all().values().map(bar => bar.channel) == [ghz_5(52)]
}
