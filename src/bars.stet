// The channels that are barred because radar was heard on them. Bars are timed by the steady clock,
// since a router's date jumps when it first reaches a time server.
must only panic explicitly  // A panic while Bars is being edited would end the server.

import ./channels { Channel }

// An ended bar's entry is left in place. There are only a few hundred channels.
pub shared type Bars { ends: Map<Channel, MonotonicTime> = Map() }

pub shared port LiveBars = Bars { bar, barred_at }

pub fn Bars.new() -> Bars { Bars {} }

spec fn Bars.is_barred(self, channel: Channel, time: MonotonicTime) -> Bool {
  @ends.get(channel) is some(end) and time < end
}

pub fn Bars.bar(edit self, channel: Channel, until: MonotonicTime) {
  // The channel is barred for the whole time, no bar is cut short, and nothing else is barred.
  claim every other: Channel, time: MonotonicTime {
    @is_barred(other, time)
      == ((old self).is_barred(other, time) or (other == channel and time < until))
  }

  @ends[channel] = max(until, @ends.get(channel) else until)
}

pub fn Bars.barred_at(self, now: MonotonicTime) -> List<Channel> {
  claim every channel: Channel { result.has(channel) == @is_barred(channel, now) }

  @ends.filter_map((channel, end) => if now < end { channel } else { none })
}

// Bars this channel and no other, from now for the whole of `duration`.
pub fn bar_from_now(channel: Channel, duration: Duration) {
  claim LiveBars.bar called
  claim before LiveBars.bar(barred, until) {
    barred == channel and last Clock.monotonic returned now and until == now + duration
  }

  LiveBars.bar(channel, Clock.monotonic() + duration)
}

pub fn barred_now() -> List<Channel> {
  claim last Clock.monotonic returned now
    and last LiveBars.barred_at(now) returned barred
    and barred == result

  LiveBars.barred_at(Clock.monotonic())
}
