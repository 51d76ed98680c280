// A network's hardware address. It's kept as bytes, so that two spellings are the same network.
import codec

pub data Bssid { bytes: [u8; 6] }

pub Bssid is Ordered

pub Bssid is Shown {
  fn text(self) -> Text { @bytes.chunks(1).map(byte => codec.hex(byte)).join(":") }
}

pub Bssid is FromText {
  misfit = "must be six pairs of hex digits, as in 02:1a:2b:3c:4d:5e"

  fn read(text: Str) -> Bssid? {
    pairs = text.split(':').list()
    if pairs.size != 6 { return none }
    var bytes = [u8(0); 6]
    for at, pair in pairs {
      [byte] = (try codec.from_hex(pair))[..] else return none
      bytes[at] = byte
    }

    Bssid { bytes }
  }
}
