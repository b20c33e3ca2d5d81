// Makes what's taken to be stored in a buffer grow in a few large steps, so that the analysis ends
// even if what's stored depends on what was loaded.

import ./hindsight { buffer_influences }
import ./instruction { Buffer }
import ./landmarks { Trend, buffer_landmarks }
import ./origins { Trails }
import ./ranges { Ranges }
import ./routine { Routine }
import ./stage { Stage }
import ./value { Value, has_all, intersect_either }

// Each time that a buffer grows is one round. Until this one, only a buffer whose own numbers come
// back to it is stretched. From here on any buffer is, and the guess hurries: a rough one skips to
// the farthest landmarks, and a review's no longer stops at what was looked up.
const first_hurried_round = 24

// In the last two rounds a buffer may hold anything, at first apart from 0 if that wasn't stored.
const max_rounds = 48

type Round = u8 where it <= max_rounds

// How the buffers have grown during one try.
pub type Growth {
  pub readonly routine: read Routine,
  stage: read Stage,
  trails: Trails,

  // These have an item for each buffer.
  rounds: List<Round>,
  trends: List<Trend>,
}

spec fn Growth.is_laid_out(self) -> Bool {
  @trails.fit(@routine)
    and (if @stage.known() is some(known) { known.hold_for(@routine) } else { true })
    and @rounds.size == @routine.buffers.size
    and @trends.size == @rounds.size
}

// A buffer that has no rounds left may hold anything, so it can't grow again.
pub spec fn Growth.fits(self, stored: [Value?]) -> Bool {
  @is_laid_out() and stored.size == @rounds.size and every buffer in 0..stored.size {
    @rounds[buffer] < max_rounds or stored[buffer] == Value.anything()
  }
}

pub fn Growth.new(routine: Routine, stage: Stage) -> Growth {
  count = routine.buffers.size
  Growth {
    routine,
    stage,
    trails: Trails(routine),
    rounds: List.filled(count, 0),
    trends: List.filled(count, Trend()),
  }
}

pub spec fn Growth.rounds_left(self) -> Int {
  claim result >= 0

  @rounds.sum(round => max_rounds - Int(round))
}

// Adds the numbers that were found to be stored in each buffer, and returns whether any were new.
// `ranges` are what the search has found so far.
pub fn Growth.widen(edit self, edit stored: [Value?], found: [Value?], ranges: [Ranges?]) -> Bool {
  proved require @fits(stored) and found.size == stored.size
  proved require ranges.size == @routine.instructions.size + 1
  claim never panics
  claim @fits(stored)
  claim if result {
    @rounds_left() < (old self).rounds_left()
  } else {
    stored == old stored
      and every buffer in 0..stored.size { has_all(stored[buffer], found[buffer]) }
  }

  var has_grown = false
  for buffer in 0..stored.size {
    invariant @fits(stored)
    invariant @rounds_left() + Int(has_grown) <= (old self).rounds_left()
    invariant has_grown
      or (stored == old stored and every done in 0..buffer { has_all(stored[done], found[done]) })

    arriving = found[buffer] else continue
    if stored[buffer] is some(known) and known.covers(arriving) { continue }
    has_grown = true
    @rounds[buffer] += 1

    (before, round) = (stored[buffer] else arriving, @rounds[buffer])
    merged = before.merge(arriving)
    wider = if round >= max_rounds - 1 {
      Value.anything()
    } else if merged == before {
      merged
    } else {
      guess = @guess(buffer, before, merged, ranges)
      merged.merge(intersect_either(guess, @stage.most_stored(buffer)) else merged)
    }

    // As with a register, widening never adds 0. It has to arrive.
    stored[buffer] = if merged.has(0) or round == max_rounds { wider } else { wider.without_zero() }
  }

  has_grown
}

// Guesses how far a buffer will grow, or returns none if it's too soon to say.
fn Growth.guess(
  edit self,
  buffer: Buffer,
  before: Value,
  merged: Value,
  ranges: [Ranges?],
) -> Value? {
  proved require @is_laid_out() and buffer < @rounds.size
  proved require ranges.size == @routine.instructions.size + 1
  claim @is_laid_out()

  known = try @stage.known()
  origins = @trails.origins(@routine, ranges, buffer)
  is_hurried = @rounds[buffer] >= first_hurried_round
  :review(_, hindsight) = @stage else {
    landmarks = buffer_landmarks(origins, @routine, ranges, known)
    return @trends[buffer].guess(before, merged, landmarks, origins.is_circular, is_hurried)
  }

  // A review's landmarks don't move, so there's no trend to wait for.
  if not origins.is_circular and not is_hurried { return none }
  influences = buffer_influences(origins, @routine, ranges)
  hindsight.guess(influences, before, merged, known.stored[buffer], [], is_hurried)
}
