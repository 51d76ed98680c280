// The regional table, which the operator supplies as a JSON file.
import json { Json }
import ./channels { Band, Channel, Span, Width }

pub type Minutes = u32 where it >= 1

pub data Region is Json {
  bar_minutes: Minutes,  // how long radar bars a channel
  choices: List<ChannelGroup>
    where it.any(group => not group.numbers.is_empty()), "must list a channel",
}

pub data ChannelGroup { band: Band, width: Width, numbers: List<u16> }
  where numbers.all(number => channels.exists(band, number, width)),
    "has a number that isn't the center of a channel of that band and width"

pub spec fn Region.lists(self, channel: Channel) -> Bool {
  any group in @choices {
    group.band == channel.band
      and group.width == channel.width
      and group.numbers.has(channel.number)
  }
}

// In the table's order.
pub fn Region.channels(self) -> List<Channel> {
  claim every channel: Channel { result.has(channel) == @lists(channel) }

  // With no channels at all, every radio would be told to stop sending.
  claim not result.is_empty()

  @choices.flat_map(group => {
    group.numbers.map(number => Channel(Span { band: group.band, number, width: group.width }))
  })
}

pub fn Region.bar_duration(self) -> Duration { 1m * @bar_minutes }
