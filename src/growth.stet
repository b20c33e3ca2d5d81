// Makes what's taken to be stored in a buffer grow a limited number of times, so that the analysis
// ends even if what's stored depends on what was loaded.

import ./routine { Routine }
import ./value { Value, allows }

// Each time that a buffer grows is one round. In the last two it may hold anything, at first apart
// from 0 if that hasn't been stored.
const max_rounds = 48

type Round = u8 where it <= max_rounds

pub type Growth { rounds: List<Round> }

pub fn Growth.new(routine: Routine) -> Growth {
  Growth { rounds: List.filled(routine.buffers.size, 0) }
}

pub spec fn Growth.rounds_left(self) -> Int {
  claim result >= 0

  @rounds.sum(round => max_rounds - Int(round))
}

// Adds the numbers that were found to be stored in each buffer, and returns whether any were new.
pub fn Growth.widen(edit self, edit stored: [Value?], found: [Value?]) -> Bool {
  var has_grown = false
  for buffer in 0..stored.size {
    arriving = found[buffer] else continue
    if stored[buffer] is some(known) and known.covers(arriving) { continue }
    has_grown = true
    @rounds[buffer] += 1

    (before, round) = (stored[buffer] else arriving, @rounds[buffer])
    merged = before.merge(arriving)
    wider = if round >= max_rounds - 1 { Value.anything() } else { merged }

    // As with a register, widening never adds 0. It has to arrive.
    stored[buffer] = if merged.has(0) or round == max_rounds { wider } else { wider.without_zero() }
  }

  has_grown
}
