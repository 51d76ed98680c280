// A scan as it's sent. An access point passes on whatever numbers its neighbors announce, so a
// listing with one that's out of range is left out, and isn't held against the scan.
import format
import json { Json }
import ./bssid { Bssid }
import ./channels { Band, Channel, Span, Width }
import ./scan { Neighbor, Percent, Scan, Transmitter }

// An integer of any size. It's only compared with ranges, so one that doesn't fit in an Int is read
// as the nearest that does.
data AnyInt { value: Int }

// It's read by hand, since a scan has thousands and a json.Number allocates.
AnyInt is Json {
  fn put_to(self, edit out: json.Out, _: format.Levels) { out.put_int(@value) }

  fn get_from<I: format.Reader of json.In>(edit input: I, _: format.Levels) -> AnyInt? {
    input.read_or_unfit(try input.json(text => some(AnyInt.of(text))), "must be a whole number")
  }
}

// `text` is any JSON value.
fn AnyInt.of(text: Str) -> AnyInt? {
  if not text.trim_prefix("-").bytes.all(byte => byte.is_digit()) { return none }
  AnyInt {
    value: text.to_int() else if text.starts_with("-") { Int.min_value() } else { Int.max_value() },
  }
}

data AnnouncedSpan { band: Band, number: AnyInt, width: AnyInt }

data Listing {
  bssid: Bssid,
  channel: AnnouncedSpan,
  signal: AnyInt,
  busy: AnyInt,
  transmitter: Bssid? = none,
}

Listing is Json { null_is_none = false }

// README.md's ranges. They're written out, so that they check Neighbor's types too.
spec fn Listing.is_in_range(self) -> Bool {
  0 <= @channel.number.value <= 65_535
    and @channel.width.value is 20 | 40 | 80 | 160 | 320
    and -128 <= @signal.value <= 127
    and 0 <= @busy.value <= 100
}

spec fn Listing.has_blank_transmitter(self) -> Bool {
  @transmitter?.bytes is some([0, 0, 0, 0, 0, 0] | [0xff, 0xff, 0xff, 0xff, 0xff, 0xff])
}

spec fn Listing.is_read_as(self, neighbor: Neighbor) -> Bool {
  @bssid == neighbor.bssid
    and @channel.band == neighbor.channel.band
    and @channel.number.value == neighbor.channel.number
    and @channel.width.value == neighbor.channel.width
    and @signal.value == neighbor.signal
    and @busy.value == neighbor.busy
    and neighbor.transmitter == if @has_blank_transmitter() { none } else { @transmitter }
}

fn Listing.neighbor(self) -> Neighbor? {
  claim (result is not none) == @is_in_range()
  claim if result is some(neighbor) { @is_read_as(neighbor) }

  number = try u16.of(@channel.number.value)
  width = try Width.of(@channel.width.value)
  Neighbor {
    bssid: @bssid,
    channel: Span { band: @channel.band, number, width },
    signal: try i8.of(@signal.value),
    busy: try Percent.of(@busy.value),
    transmitter: if @transmitter is some(given) { Transmitter.of(given) } else { none },
  }
}

pub type SentScan {
  radio: Bssid? = none,
  current: Channel,
  max_width: Width,
  min_mhz: AnyInt? = none,
  max_mhz: AnyInt? = none,
  own: List<Bssid> = [],
  neighbors: List<Listing>,
}
  where current.width <= max_width, "max_width can't be less than the current channel's width",
    current.lies_within(min_mhz?.value, max_mhz?.value),
    "the current channel has to lie within min_mhz and max_mhz"

pub SentScan is Json { null_is_none = false }

pub fn SentScan.scan(self) -> Scan {
  // The listings in range are all there as they were sent, and no others are.
  claim every listing in @neighbors {
    if listing.is_in_range() {
      any neighbor in result.neighbors { listing.is_read_as(neighbor) }
    }
  }

  claim every neighbor in result.neighbors {
    any listing in @neighbors { listing.is_read_as(neighbor) }
  }

  // The rest is as it was sent.
  claim result.radio == @radio and result.own == @own
  claim result.current == @current and result.max_width == @max_width
  claim result.min_mhz == @min_mhz?.value and result.max_mhz == @max_mhz?.value

  neighbors = @neighbors.filter_map(listing => listing.neighbor())
  Scan {
    radio: @radio,
    current: @current,
    max_width: @max_width,
    min_mhz: @min_mhz?.value,
    max_mhz: @max_mhz?.value,
    own: @own,
    neighbors,
  }
}

// How many networks have a listing that's left out, or none if none has.
pub fn SentScan.ignored(self) -> Int? {
  claim (result is none) == every listing in @neighbors { listing.is_in_range() }

  left_out = @neighbors.filter(listing => listing.neighbor() is none)
  if left_out.is_empty() { none } else { Set.of(left_out.map(listing => listing.bssid)).size }
}
