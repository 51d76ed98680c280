// Scores a channel by how much of it the neighbors would leave free.
import ./bssid { Bssid }
import ./channels { Channel }
import ./scan { Neighbor }

const noise_floor_dbm = -95
const full_strength_dbm = -45
const min_busy_percent = 2  // An idle network still sends beacons.
const full_load = 1000
const max_sources = 3

pub data Source { bssid: Bssid, channel: Channel, load: Int }

// `sources` are the neighbors with the heaviest loads, heaviest first.
pub data Rating { channel: Channel, score: Int, sources: List<Source> }

// How much a neighbor gets in the way, in thousandths of the air time.
fn load(neighbor: Neighbor, channel: Channel) -> Int {
  claim 0 <= result <= full_load

  // Any overlap counts, however small, unless the neighbor is lost in the noise.
  claim (result > 0) == (neighbor.channel.overlaps(channel) and neighbor.signal > noise_floor_dbm)

  strength = Int(neighbor.signal).clamp(noise_floor_dbm, full_strength_dbm) - noise_floor_dbm
  busy = max(neighbor.busy, min_busy_percent)

  // A narrow network inside a wide channel holds up all of it, so the overlap is measured against
  // the narrower of the two.
  narrower = min(channel.width, neighbor.channel.width)
  worst_case = (full_strength_dbm - noise_floor_dbm) * 100 * narrower
  (full_load * strength * busy * channel.shared_mhz(neighbor.channel)).ceil_div(worst_case)
}

// The radio's share of the channel, in kHz, if it takes turns with its competitors.
pub fn score(channel: Channel, competitors: [Neighbor]) -> Int {
  claim 0 <= result <= channel.width * 1000

  total_load = competitors.sum(neighbor => load(neighbor, channel))
  channel.width * 1000 * full_load / (full_load + total_load)
}

fn main_sources(channel: Channel, competitors: [Neighbor]) -> List<Source> {
  var sources = competitors
    .map(neighbor => Source {
      bssid: neighbor.bssid,
      channel: neighbor.channel,
      load: load(neighbor, channel),
    })
    .filter(source => source.load > 0)
  sources.sort_by(source => (-source.load, source.bssid))
  sources.truncate(max_sources)
  sources
}

pub fn rate(channel: Channel, competitors: [Neighbor]) -> Rating {
  claim result.channel == channel and result.score == score(channel, competitors)

  Rating {
    channel,
    score: score(channel, competitors),
    sources: main_sources(channel, competitors),
  }
}
