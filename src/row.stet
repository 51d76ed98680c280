// How many of a radio's scans in a row have called for a move from the same channel.
import ./channels { Channel }

// `from` is the channel that the last scan called for a move from, or none if it didn't.
pub type Row { from: Channel? = none, pub readonly size: Size = 0 }

pub fn Row.new() -> Row { Row {} }

pub fn Row.then(self, from: Channel?) -> Row {
  if from is none { return Row {} }
  Row { from, size: if from == @from { @size + 1 } else { 1 } }
}
