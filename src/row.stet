// How many of a radio's scans in a row have called for a move from the same channel.
import ./channels { Channel }
import ./protocol { RequestId }

// `from` is the channel that the last scan called for a move from, or none if it didn't.
data Streak { from: Channel? = none, scans: Size = 0 }

fn Streak.then(self, from: Channel?) -> Streak {
  if from is none { return Streak {} }
  Streak { from, scans: if from == @from { @scans + 1 } else { 1 } }
}

pub type Row {
  last_id: RequestId? = none,
  before_last: Streak = Streak {},  // what a resent scan adds to
  streak: Streak = Streak {},
}

pub fn Row.new() -> Row { Row {} }
pub fn Row.size(self) -> Size { @streak.scans }

// Adds a scan, which takes the last one's place if it has the same id.
pub fn Row.add(edit self, id: RequestId, from: Channel?) {
  if @last_id != id { @before_last = @streak }
  @last_id = id
  @streak = @before_last.then(from)
}
