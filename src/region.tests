import ./helpers { ghz_2_4, ghz_5 }

fn with_groups(groups: Str) -> Region {
  json.decode_strict<Region>("\{\"bar_minutes\":30,\"choices\":[{groups}]\}")
}

test "a table's channels keep their order" {
  region =
    with_groups(`{"band":"5","width":80,"numbers":[58,42]},{"band":"2.4","width":20,"numbers":[6]}`)
  expect region.channels() == [ghz_5(58, 80), ghz_5(42, 80), ghz_2_4(6)]
  expect region.bar_duration() == 30m
}

test "a table is refused if it's empty, or has a channel that doesn't exist" {
  expect with_groups("") fails json.Error { path: "choices", .. }
  expect with_groups(`{"band":"5","width":80,"numbers":[42,52]}`) fails json.Error { .. }
  expect with_groups(`{"band":"5","width":30,"numbers":[42]}`) fails json.Error { .. }
}

test "a table is refused if its groups have no channels" {
  expect with_groups(`{"band":"5","width":20,"numbers":[]}`) fails json.Error {
    path: "choices",
    ..,
  }
}
