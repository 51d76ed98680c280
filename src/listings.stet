// A neighbor as a scan lists it. An access point passes on whatever numbers its neighbors announce,
// so a listing with one that's out of range is left out, and isn't held against the scan.
import json { Json }
import ./any_int { AnyInt }
import ./bssid { Bssid }
import ./channels { Band, Span, Width }
import ./scan { Neighbor, Percent, Scan, ScanOf, Transmitter }

data AnnouncedSpan { band: Band, number: AnyInt, width: AnyInt }

pub data Listing {
  bssid: Bssid,
  channel: AnnouncedSpan,
  signal: AnyInt,
  busy: AnyInt,
  transmitter: Bssid? = none,
}

pub Listing is Json { null_is_none = false }

// README.md's ranges. They're written out, so that they check Neighbor's types too.
spec fn Listing.is_in_range(self) -> Bool {
  0 <= @channel.number.value <= 65_535
    and @channel.width.value is 20 | 40 | 80 | 160 | 320
    and -128 <= @signal.value <= 127
    and 0 <= @busy.value <= 100
}

spec fn Listing.has_blank_transmitter(self) -> Bool {
  @transmitter?.bytes is some([0, 0, 0, 0, 0, 0] | [0xff, 0xff, 0xff, 0xff, 0xff, 0xff])
}

spec fn Listing.is_read_as(self, neighbor: Neighbor) -> Bool {
  @bssid == neighbor.bssid
    and @channel.band == neighbor.channel.band
    and @channel.number.value == neighbor.channel.number
    and @channel.width.value == neighbor.channel.width
    and @signal.value == neighbor.signal
    and @busy.value == neighbor.busy
    and neighbor.transmitter == if @has_blank_transmitter() { none } else { @transmitter }
}

fn Listing.neighbor(self) -> Neighbor? {
  claim (result is not none) == @is_in_range()
  claim if result is some(neighbor) { @is_read_as(neighbor) }

  number = try u16.of(@channel.number.value)
  width = try Width.of(@channel.width.value)
  Neighbor {
    bssid: @bssid,
    channel: Span { band: @channel.band, number, width },
    signal: try i8.of(@signal.value),
    busy: try Percent.of(@busy.value),
    transmitter: if @transmitter is some(given) { Transmitter.of(given) } else { none },
  }
}

pub fn without_odd_listings(sent: ScanOf<Listing>) -> Scan {
  // The listings in range are all there as they were sent, and no others are.
  claim every listing in sent.neighbors {
    if listing.is_in_range() {
      any neighbor in result.neighbors { listing.is_read_as(neighbor) }
    }
  }

  claim every neighbor in result.neighbors {
    any listing in sent.neighbors { listing.is_read_as(neighbor) }
  }

  // The rest is as it was sent.
  claim result.radio == sent.radio and result.own == sent.own
  claim result.current == sent.current and result.max_width == sent.max_width
  claim result.min_mhz == sent.min_mhz and result.max_mhz == sent.max_mhz

  sent.with_neighbors(sent.neighbors.filter_map(listing => listing.neighbor()))
}

// How many networks have a listing that's left out, or none if none has.
pub fn count_ignored(listings: [Listing]) -> Int? {
  claim (result is none) == every listing in listings { listing.is_in_range() }

  left_out = listings.filter(listing => listing.neighbor() is none)
  if left_out.is_empty() { none } else { Set.of(left_out.map(listing => listing.bssid)).size }
}
