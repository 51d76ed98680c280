// What one of an access point's radios hears. competitors.stet says which of it counts.
import json { Json }
import ./bssid { Bssid }
import ./channels { Channel, Span, Width }

pub type Percent = Int where 0 <= it <= 100

// Names the device that a neighbor's network comes from, which may announce several. Access points
// write all zeros or all ones when they don't know it.
pub type Transmitter = Bssid where it.bytes != [0; 6] and it.bytes != [0xff; 6]

pub data Neighbor {
  bssid: Bssid,
  channel: Span,
  signal: i8,                        // in dBm
  busy: Percent,                     // of the time
  transmitter: Transmitter? = none,  // none if it's unknown
}

pub data Scan {
  radio: Bssid? = none,  // its name, if the server is to remember it
  current: Channel,
  max_width: Width,       // the widest channel that the radio can use
  min_mhz: Int? = none,   // the lowest frequency that it can use
  max_mhz: Int? = none,   // the highest
  own: List<Bssid> = [],  // the networks that move when this radio does
  neighbors: List<Neighbor>,
} where current.width <= max_width, current.lies_within(min_mhz, max_mhz)

// Only tests write these. The server reads a `listings.SentScan`.
pub Neighbor is Json
pub Scan is Json

// Whether the radio can use the 1 MHz that begins at `mhz`.
pub spec fn Scan.reaches(self, mhz: Int) -> Bool {
  (if @min_mhz is some(lowest) { lowest <= mhz })
    and (if @max_mhz is some(highest) { mhz < highest })
}

// A radio that counted its own network would find every channel better than the one it's on.
pub spec fn Scan.competes_with(self, neighbor: Neighbor) -> Bool {
  neighbor.channel.band == @current.band
    and not @own.has(neighbor.bssid)
    and @radio != neighbor.bssid
}

// Whether two scans differ only in the order of their listings, and in how often each is repeated.
pub spec fn Scan.hears_same_as(self, other: Scan) -> Bool {
  @radio == other.radio
    and @current == other.current
    and @max_width == other.max_width
    and @min_mhz == other.min_mhz
    and @max_mhz == other.max_mhz
    and @own == other.own
    and (every listed in @neighbors { other.neighbors.has(listed) })
    and (every listed in other.neighbors { @neighbors.has(listed) })
}

pub fn Scan.owns(self, bssid: Bssid) -> Bool { @radio == bssid or @own.has(bssid) }

// The name that all the networks of one transmitter have in common.
pub fn Neighbor.transmitter_or_bssid(self) -> Bssid { @transmitter else @bssid }
