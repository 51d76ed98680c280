// Decides whether a radio should stay or move.
import json { Json }
import ./channels { Channel }
import ./competitors { competitors_of }
import ./rating { Rating, rate, repeats_change_no_rating, score }
import ./region { Region }
import ./scan { Scan }

// What the disruption of a move is taken to cost, as a percentage of the current score.
pub type Margin = u32

// Why the current channel should be left.
pub type Reason = gain | radar | not_in_table

// `waiting` is how many more scans have to call for a move, if this one did.
pub data Stay { current: Rating, waiting: Int? = none }

pub data Move { reason: Reason, current: Rating, target: Rating }
pub data NoChannel { reason: Reason, current: Rating }
pub type Advice = stay(Stay) | move(Move) | no_channel(NoChannel)
pub Advice is Json { tag = :member("type") }

spec fn Advice.recommended(self) -> Channel? {
  match self {
    :stay(stay) => stay.current.channel
    :move(move) => move.target.channel
    :no_channel(_) => none
  }
}

pub spec fn is_permitted(channel: Channel, scan: Scan, region: Region, barred: [Channel]) -> Bool {
  region.lists(channel)
    and channel.band == scan.current.band
    and channel.width <= scan.max_width
    and channel.lies_within(scan.min_mhz?.value, scan.max_mhz?.value)
    and every bar in barred { not channel.overlaps(bar) }
}

// Not one MHz of a recommended channel is barred.
pub spec fn Advice.avoids_bars(self, barred: [Channel]) -> Bool {
  channel = @recommended() else return true
  every bar in barred {
    every mhz: Int { not (channel.covers(mhz) and bar.covers(mhz)) }
  }
}

// Not one MHz of it is outside the radio's limits.
pub spec fn Advice.keeps_within_limits(self, scan: Scan) -> Bool {
  channel = @recommended() else return true
  every mhz: Int {
    if channel.covers(mhz) { scan.reaches(mhz) }
  }
}

// A permitted channel is recommended whenever there is one, and no other ever is.
pub spec fn Advice.is_permitted_if_possible(
  self,
  scan: Scan,
  region: Region,
  barred: [Channel],
) -> Bool {
  match @recommended() {
    some(channel) => is_permitted(channel, scan, region, barred)
    none => every channel: Channel { not is_permitted(channel, scan, region, barred) }
  }
}

fn permitted_channels(scan: Scan, region: Region, barred: [Channel]) -> List<Channel> {
  claim every channel: Channel {
    result.has(channel) == is_permitted(channel, scan, region, barred)
  }

  region.channels().filter(channel => {
    channel.band == scan.current.band
      and channel.width <= scan.max_width
      and channel.lies_within(scan.min_mhz?.value, scan.max_mhz?.value)
      and not is_barred(channel, barred)
  })
}

pub fn is_barred(channel: Channel, barred: [Channel]) -> Bool {
  barred.any(bar => channel.overlaps(bar))
}

pub spec fn gain_exceeds_margin(scan: Scan, target: Channel, margin: Int) -> Bool {
  100 * score(target, competitors_of(scan))
    > (100 + margin) * score(scan.current, competitors_of(scan))
}

spec fn is_true(reason: Reason, scan: Scan, region: Region, barred: [Channel]) -> Bool {
  has_radar = any bar in barred { scan.current.overlaps(bar) }
  match reason {
    :radar => has_radar
    :not_in_table => not has_radar and not region.lists(scan.current)
    :gain => not has_radar and region.lists(scan.current)
  }
}

pub fn advise(scan: Scan, region: Region, barred: [Channel], margin: Margin) -> Advice {
  claim result.avoids_bars(barred) and result.keeps_within_limits(scan)
  claim result.is_permitted_if_possible(scan, region, barred)

  // A move is to the best channel, and leaves a permitted one only for more than the margin.
  claim if result is :move(move) {
    move.target.channel != scan.current
      and (gain_exceeds_margin(scan, move.target.channel, margin)
        or not is_permitted(scan.current, scan, region, barred))
      and every other: Channel {
        if is_permitted(other, scan, region, barred) {
          score(other, competitors_of(scan)) <= score(move.target.channel, competitors_of(scan))
        }
      }
  }

  // A radio stays only if no move is worth making.
  claim if result is :stay(stay) {
    stay.current.channel == scan.current and every other: Channel {
      if is_permitted(other, scan, region, barred) { not gain_exceeds_margin(scan, other, margin) }
    }
  }

  // Of the best channels, the move is to the one that comes first in the table.
  claim if result is :move(move) {
    choices = region.channels()
    every at, other in choices {
      if is_permitted(other, scan, region, barred)
          and score(other, competitors_of(scan)) == move.target.score {
        choices[..at + 1].has(move.target.channel)
      }
    }
  }

  // The scores and sources are those of this scan's competitors, and the reason is the true one.
  spec rated = rate(scan.current, competitors_of(scan))
  claim match result {
    :stay(stay) => stay.current == rated and stay.waiting is none
    :move(move) => move.current == rated
      and move.target == rate(move.target.channel, competitors_of(scan))
      and is_true(move.reason, scan, region, barred)
    :no_channel(stop) => stop.current == rated and is_true(stop.reason, scan, region, barred)
  }

  competitors = competitors_of(scan)
  current = rate(scan.current, competitors)
  permitted = permitted_channels(scan, region, barred)
  reason: Reason = if permitted.has(scan.current) {
    :gain
  } else if is_barred(scan.current, barred) {
    :radar
  } else {
    :not_in_table
  }

  // A tie goes to the channel that comes first in the table.
  best = permitted.max_by(channel => score(channel, competitors))
    else return :no_channel(NoChannel { reason, current })
  target = rate(best, competitors)
  gain = target.score - current.score
  if reason is :gain and 100 * gain <= margin * current.score { return :stay(Stay { current }) }
  :move(Move { reason, current, target })
}

// Listing a neighbor again, or in another place, changes nothing in the advice.
pub proof fn repeats_change_no_advice(
  a: Scan,
  b: Scan,
  region: Region,
  barred: [Channel],
  margin: Margin,
) {
  require a.hears_same_as(b)
  claim advise(a, region, barred, margin) == advise(b, region, barred, margin)

  prove every channel: Channel {
    rate(channel, competitors_of(a)) == rate(channel, competitors_of(b))
      and score(channel, competitors_of(a)) == score(channel, competitors_of(b))
  } by {
    repeats_change_no_rating(a, b, channel)
  }
}
