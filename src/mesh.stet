// What's remembered of the named radios, and the advice that depends on it.
import ./advice { Advice, Stay }
import ./bssid { Bssid }
import ./channels { Channel }
import ./policy { Policy }
import ./protocol { RequestId }
import ./row { Row }
import ./scan { Scan }

const max_radios = 64

data Radio { name: Bssid, row: Row }

// The radios are in the order of their last scans, oldest first.
pub shared type Mesh { radios: List<Radio> = [] }

// A scan is answered and remembered in one call, so that no other scan can come in between.
pub shared port LiveMesh = Mesh { advise }

pub fn Mesh.new() -> Mesh { Mesh {} }

// Answers a scan from the radio `name`.
pub fn Mesh.advise(
  edit self,
  name: Bssid,
  id: RequestId,
  scan: Scan,
  policy: Policy,
  barred: [Channel],
) -> Advice {
  proposed = advice.advise(scan, policy.region, barred, policy.margin)
  calls_for_move = proposed is :move(move) and move.reason is :gain
  var row = @row_of(name)
  row.add(id, if calls_for_move { scan.current } else { none })
  @remember(Radio { name, row })
  if proposed is :move(move) and calls_for_move and row.size() < policy.confirm {
    return :stay(Stay { current: move.current, waiting: policy.confirm - row.size() })
  }

  proposed
}

fn Mesh.row_of(self, name: Bssid) -> Row {
  @radios.first_where(radio => radio.name == name)?.row else Row.new()
}

fn Mesh.remember(edit self, take radio: Radio) {
  @radios.retain(other => other.name != radio.name)
  if @radios.size == max_radios { _ = @radios.remove(0) }
  @radios.push(radio)
}
