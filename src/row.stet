// How many of a radio's scans in a row have called for a move from the same channel. A move for
// gain is held back until there are enough.
import ./advice { Advice, Stay }
import ./channels { Channel }
import ./policy { Confirm }
import ./protocol { RequestId }

// The channel that a scan called for a move from, or none if it didn't call for one.
pub type Call = Channel?

// Whether each of the last `count` scans called for a move from `current`.
spec fn ends_with_calls(calls: [Call], count: Int, current: Channel) -> Bool {
  0 <= count <= calls.size and every at in calls.size - count..calls.size { calls[at] == current }
}

data Streak { from: Call = none, scans: Size = 0 }

spec fn Streak.sums_up(self, calls: [Call]) -> Bool {
  @from == (calls.last() else none) and match @from {
    some(current) =>
      ends_with_calls(calls, @scans, current) and not ends_with_calls(calls, @scans + 1, current)
    none => @scans == 0
  }
}

fn Streak.then(self, from: Call) -> Streak {
  if from is none { return Streak {} }
  Streak { from, scans: if from == @from { @scans + 1 } else { 1 } }
}

pub type Row {
  last_id: RequestId? = none,
  before_last: Streak = Streak {},  // what a resent scan adds to
  streak: Streak = Streak {},
  pub readonly calls: ProofOnly<List<Call>> = proof_only([]),  // one for each scan, oldest first
}
  claim (@last_id is none) == (@calls.size == 0)
  claim @streak.sums_up(@calls)
  claim if @calls.size > 0 { @before_last.sums_up(@calls[..@calls.size - 1]) }

pub fn Row.new() -> Row { Row {} }

fn Row.size(self) -> Size {
  claim if @calls.last() is some(some(current)) {
    ends_with_calls(@calls, result, current) and not ends_with_calls(@calls, result + 1, current)
  }

  @streak.scans
}

// The scans that one with this id follows. It takes the last one's place if it has the same id.
spec fn Row.calls_before(self, id: RequestId) -> [Call] {
  if @last_id == id { @calls[..@calls.size - 1] } else { @calls }
}

// Whether this is the row `earlier`, after one more scan.
pub spec fn Row.follows_from(self, earlier: Row, id: RequestId, call: Call) -> Bool {
  @last_id == id and @calls == earlier.calls_before(id) + [call]
}

fn Row.add_call(edit self, id: RequestId, from: Call) {
  claim @follows_from(old self, id, from)

  spec earlier = @calls_before(id)
  if @last_id != id { @before_last = @streak }
  @last_id = id
  @streak = @before_last.then(from)
  @calls = proof_only(earlier + [from])
}

// Whether each of the radio's last `confirm` scans called for a move from `current`.
pub spec fn Row.confirms(self, current: Channel, confirm: Int) -> Bool {
  ends_with_calls(@calls, confirm, current)
}

// Whether `given` is a stay in place of the move `proposed`, and says exactly how many more scans
// from `current` this row needs.
pub spec fn Row.holds_back(
  self,
  proposed: Advice,
  given: Advice,
  current: Channel,
  confirm: Int,
) -> Bool {
  given is :stay(stay)
    and proposed is :move(move)
    and stay.current == move.current
    and stay.waiting is some(waiting)
    and ends_with_calls(@calls, confirm - waiting, current)
    and not ends_with_calls(@calls, confirm - waiting + 1, current)
}

// Adds a scan whose advice would be `proposed`, and returns the advice to give.
pub fn Row.add_scan(edit self, id: RequestId, take proposed: Advice, confirm: Confirm) -> Advice {
  if proposed is :move(move) and move.reason is :gain {
    @add_call(id, move.current.channel)
    waiting = confirm - @size()
    if waiting > 0 { return :stay(Stay { current: move.current, waiting }) }
  } else {
    @add_call(id, none)
  }

  proposed
}
