// Scores a channel by how much of it the neighbors would leave free.
import ./bssid { Bssid }
import ./channels { Channel, Span }
import ./competitors {
  adds_lesser_networks, competitors_of, lesser_networks_same_competitors,
  same_listings_same_competitors,
}
import ./networks { has_no_repeats }
import ./scan { Neighbor, Scan }

const noise_floor_dbm = -95
const full_strength_dbm = -45
const min_busy_percent = 2  // An idle network still sends beacons.
const full_load = 1000
const max_sources = 3

pub data Source { bssid: Bssid, channel: Span, load: Int }

// `sources` are the neighbors with the heaviest loads, heaviest first.
pub data Rating { channel: Channel, score: Int, sources: List<Source> }

// README.md's formula for a load. It has its own numbers, so that it checks the constants too.
spec fn stated_load(neighbor: Neighbor, channel: Channel) -> Int {
  strength_in_50ths = min(max(neighbor.signal + 95, 0), 50)
  (
    1000 * strength_in_50ths * max(neighbor.busy, 2) * channel.shared_mhz(neighbor.channel)
  ).ceil_div(50 * 100 * min(channel.width, neighbor.channel.width))
}

// README.md's formula for a score.
pub spec fn stated_score(channel: Channel, competitors: [Neighbor]) -> Int {
  channel.width * 1000 * 1000 / (1000 + competitors.sum(neighbor => stated_load(neighbor, channel)))
}

// How much a neighbor gets in the way, in thousandths of the air time.
fn load(neighbor: Neighbor, channel: Channel) -> Int {
  claim 0 <= result <= full_load
  claim result == stated_load(neighbor, channel)

  // Any overlap counts, however small, unless the neighbor is lost in the noise.
  claim (result > 0) == (neighbor.channel.overlaps(channel) and neighbor.signal > noise_floor_dbm)

  strength = Int(neighbor.signal).clamp(noise_floor_dbm, full_strength_dbm) - noise_floor_dbm
  busy = max(neighbor.busy, min_busy_percent)

  // A narrow network inside a wide channel holds up all of it, so the overlap is measured against
  // the narrower of the two.
  narrower = min(channel.width, neighbor.channel.width)
  worst_case = (full_strength_dbm - noise_floor_dbm) * 100 * narrower
  (full_load * strength * busy * channel.shared_mhz(neighbor.channel)).ceil_div(worst_case)
}

// The radio's share of the channel, in kHz, if it takes turns with its competitors.
pub fn score(channel: Channel, competitors: [Neighbor]) -> Int {
  claim 0 <= result <= channel.width * 1000
  claim result == stated_score(channel, competitors)

  total_load = competitors.sum(neighbor => load(neighbor, channel))
  channel.width * 1000 * full_load / (full_load + total_load)
}

spec fn Source.stands_for(self, neighbor: Neighbor, channel: Channel) -> Bool {
  @bssid == neighbor.bssid
    and @channel == neighbor.channel
    and @load == stated_load(neighbor, channel)
}

spec fn Source.may_precede(self, bssid: Bssid, load: Int) -> Bool {
  @load > load or (@load == load and @bssid <= bssid)
}

fn main_sources(channel: Channel, competitors: [Neighbor]) -> List<Source> {
  // Each source is a competitor that interferes, with its real load.
  claim every source in result {
    source.load > 0 and any neighbor in competitors { source.stands_for(neighbor, channel) }
  }

  // The heaviest comes first, and a tie goes by address.
  claim result.size <= 3
  claim every i, a in result {
    every j, b in result {
      if i < j { a.may_precede(b.bssid, b.load) }
    }
  }

  // A competitor that interferes is left out only for three that come before it.
  claim every neighbor in competitors {
    stated_load(neighbor, channel) == 0
      or (any source in result { source.stands_for(neighbor, channel) })
      or (result.size == 3 and every source in result {
        source.may_precede(neighbor.bssid, stated_load(neighbor, channel))
      })
  }

  // No network is named twice.
  claim if has_no_repeats(competitors) {
    every i, a in result {
      every j, b in result { i == j or a.bssid != b.bssid }
    }
  }

  var sources = competitors
    .map(neighbor => Source {
      bssid: neighbor.bssid,
      channel: neighbor.channel,
      load: load(neighbor, channel),
    })
    .filter(source => source.load > 0)
  sources.sort_by(source => (-source.load, source.bssid))
  sources.truncate(max_sources)
  sources
}

pub fn rate(channel: Channel, competitors: [Neighbor]) -> Rating {
  claim result.channel == channel and result.score == score(channel, competitors)
  claim result.sources == main_sources(channel, competitors)

  Rating {
    channel,
    score: score(channel, competitors),
    sources: main_sources(channel, competitors),
  }
}

// Listing a neighbor again, or in another place, changes no channel's score or sources.
pub proof fn repeats_change_no_rating(a: Scan, b: Scan, channel: Channel) {
  require a.hears_same_as(b)
  claim score(channel, competitors_of(a)) == score(channel, competitors_of(b))
  claim rate(channel, competitors_of(a)) == rate(channel, competitors_of(b))

  same_listings_same_competitors(a, b)
  order_changes_no_sources(channel, competitors_of(a), competitors_of(b))
}

// A transmitter weighs no more for announcing networks beside the one that counts, on any channel.
pub proof fn lesser_networks_change_no_rating(plain: Scan, more: Scan, channel: Channel) {
  require adds_lesser_networks(more, plain, competitors_of(plain))
  claim rate(channel, competitors_of(more)) == rate(channel, competitors_of(plain))

  lesser_networks_same_competitors(plain, more)
  order_changes_no_sources(channel, competitors_of(plain), competitors_of(more))
}

proof fn order_changes_no_sources(channel: Channel, a: [Neighbor], b: [Neighbor]) {
  require is_permutation(a, b), has_no_repeats(a), has_no_repeats(b)
  claim main_sources(channel, a) == main_sources(channel, b)

  // There are at most three sources, and each is settled by those before it.
  spec of_a = main_sources(channel, a)
  spec of_b = main_sources(channel, b)
  permutation_has_same_items(a, b)
  prove (of_a.size > 0) == (of_b.size > 0)
  prove of_a.get(0) == of_b.get(0)
  prove of_a.get(1) == of_b.get(1)
  prove of_a.get(2) == of_b.get(2)
}
