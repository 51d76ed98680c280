// What one of an access point's radios hears. competitors.stet says which of it counts.
import json { Json }
import ./any_int { AnyInt }
import ./bssid { Bssid }
import ./channels { Channel, Span, Width }

pub type Percent = Int where 0 <= it <= 100

// Names the hardware that announces a neighbor's network, and often several. "Radio" is kept for
// the mesh's own. Access points write all zeros or all ones when they don't know the transmitter.
pub type Transmitter = Bssid where it.bytes != [0; 6] and it.bytes != [0xff; 6]

pub data Neighbor {
  bssid: Bssid,
  channel: Span,
  signal: i8,                        // in dBm
  busy: Percent,                     // of the time
  transmitter: Transmitter? = none,  // none if it's unknown
}

// The name that all the networks of one transmitter have in common.
pub fn Neighbor.transmitter_or_bssid(self) -> Bssid { @transmitter else @bssid }

// A scan arrives with `listings.Listing`s, which may hold any numbers. It's advised as a `Scan`,
// once those that are in range have become Neighbors.
pub data ScanOf<Listed> {
  radio: Bssid? = none,  // its name, if the server is to remember it
  current: Channel,
  max_width: Width,         // the widest channel that the radio can use
  min_mhz: AnyInt? = none,  // the lowest frequency that it can use
  max_mhz: AnyInt? = none,  // the highest
  own: List<Bssid> = [],    // the networks that move when this radio does
  neighbors: List<Listed>,
}
  where current.width <= max_width, "max_width can't be less than the current channel's width",
    current.lies_within(min_mhz?.value, max_mhz?.value),
    "the current channel has to lie within min_mhz and max_mhz"

pub ScanOf<Listed: Json> is Json { null_is_none = false }

pub type Scan = ScanOf<Neighbor>

// A scan that's advised as part of the mesh.
pub type NamedScan = Scan where it.radio is not none

pub fn NamedScan.name(self) -> Bssid { @radio else panic("a NamedScan has a radio") }

pub fn ScanOf.with_neighbors(self, take neighbors: List<Neighbor>) -> Scan {
  Scan {
    radio: @radio,
    current: @current,
    max_width: @max_width,
    min_mhz: @min_mhz,
    max_mhz: @max_mhz,
    own: @own,
    neighbors,
  }
}

// Whether the radio can use the 1 MHz that begins at `mhz`.
pub spec fn ScanOf.reaches(self, mhz: Int) -> Bool {
  (if @min_mhz is some(lowest) { lowest.value <= mhz })
    and (if @max_mhz is some(highest) { mhz < highest.value })
}

// A radio that counted its own network would find every channel better than the one it's on.
pub spec fn ScanOf.competes_with(self, neighbor: Neighbor) -> Bool {
  neighbor.channel.band == @current.band
    and not @own.has(neighbor.bssid)
    and @radio != neighbor.bssid
}

// Whether two scans differ only in the order of their listings, and in how often each is repeated.
pub spec fn ScanOf.hears_same_as<Listed: Equal>(self, other: ScanOf<Listed>) -> Bool {
  @radio == other.radio
    and @current == other.current
    and @max_width == other.max_width
    and @min_mhz == other.min_mhz
    and @max_mhz == other.max_mhz
    and @own == other.own
    and (every listed in @neighbors { other.neighbors.has(listed) })
    and (every listed in other.neighbors { @neighbors.has(listed) })
}

pub fn ScanOf.owns(self, bssid: Bssid) -> Bool { @radio == bssid or @own.has(bssid) }
