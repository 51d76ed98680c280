// What the operator chose at startup.
import ./advice { Margin }
import ./region { Region }

// How many of a named radio's scans in a row have to call for a move.
pub type Confirm = Int where 1 <= it <= 100

pub data Policy { region: Region, margin: Margin, confirm: Confirm }
