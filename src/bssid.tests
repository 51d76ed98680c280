import json

fn read(text: Str) -> Bssid? { json.try_decode<Bssid>(json.quote(text)) }

test "an address reads back, in either case" (bssid: Bssid) {
  expect read("{bssid}") == bssid
  expect read("{bssid}".upper_ascii()) == bssid
}

test "an address is six pairs of hex digits" {
  expect read("02:1a:2b:3c:4d:5e") == Bssid { bytes: [0x02, 0x1a, 0x2b, 0x3c, 0x4d, 0x5e] }
  expect read(
    each(
      "",
      "02:1a:2b:3c:4d",
      "02:1a:2b:3c:4d:5e:6f",
      "2:1a:2b:3c:4d:5e",
      "02:1a:2b:3c:4d:5g",
      "02:1a:2b:3c:4d:5e6f",
      "02:1a:2b:3c:4d:",
    )
  ) is none
}
