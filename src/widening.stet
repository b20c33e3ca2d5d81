// Makes the ranges at the top of a loop grow in a few large steps, so that the analysis ends.

import ./instruction { register_count }
import ./ranges { Ranges }
import ./value { Value }

// A register that's only set to a few values in a loop settles within these plain merges.
const merging_rounds = 2

// If a register is still growing in this round, it may be anything, and so can't grow again.
const last_round = merging_rounds

pub type Round = u8 where it <= last_round

// Adds the numbers that arrive by a backward jump, and returns whether any were new.
pub fn widen(edit known: Ranges, edit rounds: [Round; register_count], arriving: Ranges) -> Bool {
  var has_grown = false
  for at in 0..register_count {
    if known.values[at].covers(arriving.values[at]) { continue }
    has_grown = true
    if rounds[at] == last_round {
      known.values[at] = Value.anything()
    } else {
      known.values[at] = known.values[at].merge(arriving.values[at])
      rounds[at] += 1
    }
  }

  has_grown
}
