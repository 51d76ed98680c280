// The regional table, which the operator supplies as a JSON file.
import json { Json }
import ./channels { Band, Channel, Span, Width }

pub type Minutes = u32 where it >= 1

pub data Region is Json {
  bar_minutes: Minutes,  // how long radar bars a channel
  choices: List<Row> where it.any(row => not row.numbers.is_empty()), "must list a channel",
}

pub data Row { band: Band, width: Width, numbers: List<u16> }
  where numbers.all(number => channels.exists(band, number, width)),
    "has a number that isn't the center of a channel of that band and width"

pub spec fn Region.lists(self, channel: Channel) -> Bool {
  any row in @choices {
    row.band == channel.band and row.width == channel.width and row.numbers.has(channel.number)
  }
}

// In the table's order.
pub fn Region.channels(self) -> List<Channel> {
  claim every channel: Channel { result.has(channel) == @lists(channel) }

  // With no channels at all, every radio would be told to stop sending.
  claim not result.is_empty()

  @choices.flat_map(row => {
    row.numbers.map(number => Channel(Span { band: row.band, number, width: row.width }))
  })
}

pub fn Region.bar_duration(self) -> Duration { 1m * @bar_minutes }
