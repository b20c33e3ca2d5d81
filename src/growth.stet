// Makes what's taken to be stored in a buffer grow in a few large steps, so that the analysis ends
// even if what's stored depends on what was loaded.

import ./hindsight { Hindsight }
import ./instruction { Buffer }
import ./landmarks { Landmark }
import ./origins { Origins, Trails }
import ./ranges { Ranges }
import ./routine { Routine }
import ./stage { Stage }
import ./value { Value, has_all, intersect_either }
import ./widening { stretch }

// Each time that a buffer grows is one round. Until this one, only a buffer whose own numbers come
// back to it is stretched, to the nearest landmark. From here on any buffer is, to the farthest.
const first_hurried_round = 24

// In the last two rounds a buffer may hold anything, at first apart from 0 if that wasn't stored.
const max_rounds = 48

// An end is stretched when it has moved this often without passing a landmark. Any sooner, and it
// may only be settling, as a count does a step past its limit if it's tested before its step.
const moves_per_stretch = 3

type Round = u8 where it <= max_rounds
type Moves = u8 where it < moves_per_stretch

// How the buffers have grown during one try.
pub type Growth {
  pub readonly routine: read Routine,
  stage: read Stage,
  trails: Trails,

  // These have an item for each buffer.
  rounds: List<Round>,
  trends: List<Trend>,
}

// How one buffer has been growing.
type Trend {
  low_moves: Moves = 0,
  high_moves: Moves = 0,

  // Those of its last round.
  landmarks: Set<Landmark> = Set(),
}

spec fn Growth.is_laid_out(self) -> Bool {
  @trails.fit(@routine)
    and (if @stage.known() is some(known) { known.hold_for(@routine) } else { true })
    and @rounds.size == @routine.buffers.size
    and @trends.size == @rounds.size
}

// A buffer that has no rounds left may hold anything, so it can't grow again.
pub spec fn Growth.fits(self, stored: [Value?]) -> Bool {
  @is_laid_out() and stored.size == @rounds.size and every buffer in 0..stored.size {
    @rounds[buffer] < max_rounds or stored[buffer] == Value.anything()
  }
}

pub fn Growth.new(routine: Routine, stage: Stage) -> Growth {
  count = routine.buffers.size
  Growth {
    routine,
    stage,
    trails: Trails(routine),
    rounds: List.filled(count, 0),
    trends: List.filled(count, Trend {}),
  }
}

pub spec fn Growth.rounds_left(self) -> Int {
  claim result >= 0

  @rounds.sum(round => max_rounds - Int(round))
}

// Adds the numbers that were found to be stored in each buffer, and returns whether any were new.
// `ranges` are what the search has found so far.
pub fn Growth.widen(edit self, edit stored: [Value?], found: [Value?], ranges: [Ranges?]) -> Bool {
  proved require @fits(stored) and found.size == stored.size
  proved require ranges.size == @routine.instructions.size + 1
  claim never panics
  claim @fits(stored)
  claim if result {
    @rounds_left() < (old self).rounds_left()
  } else {
    stored == old stored
      and every buffer in 0..stored.size { has_all(stored[buffer], found[buffer]) }
  }

  var has_grown = false
  for buffer in 0..stored.size {
    invariant @fits(stored)
    invariant @rounds_left() + Int(has_grown) <= (old self).rounds_left()
    invariant has_grown
      or (stored == old stored and every done in 0..buffer { has_all(stored[done], found[done]) })

    arriving = found[buffer] else continue
    if stored[buffer] is some(known) and known.covers(arriving) { continue }
    has_grown = true
    @rounds[buffer] += 1

    (before, round) = (stored[buffer] else arriving, @rounds[buffer])
    merged = before.merge(arriving)
    wider = if round >= max_rounds - 1 {
      Value.anything()
    } else if merged == before {
      merged
    } else {
      guess = @guess(buffer, before, merged, ranges)
      merged.merge(intersect_either(guess, @stage.most_stored(buffer)) else merged)
    }

    // As with a register, widening never adds 0. It has to arrive.
    stored[buffer] = if merged.has(0) or round == max_rounds { wider } else { wider.without_zero() }
  }

  has_grown
}

// Guesses how far a buffer will grow, or returns none if it's too soon to say.
fn Growth.guess(
  edit self,
  buffer: Buffer,
  before: Value,
  merged: Value,
  ranges: [Ranges?],
) -> Value? {
  proved require @is_laid_out() and buffer < @rounds.size
  proved require ranges.size == @routine.instructions.size + 1
  claim @is_laid_out()

  known = try @stage.known()
  origins = @trails.origins(@routine, ranges, known.ranges, buffer)
  is_hurried = @rounds[buffer] >= first_hurried_round
  if @stage is :review(_, hindsight) {
    guess_in_review(before, merged, known.stored[buffer], origins, hindsight, is_hurried)
  } else {
    @trends[buffer].guess(before, merged, origins, is_hurried)
  }
}

// A review's landmarks don't move, so there's no need to wait and see.
fn guess_in_review(
  before: Value,
  merged: Value,
  most: Value?,
  origins: Origins,
  hindsight: Hindsight,
  is_hurried: Bool,
) -> Value? {
  if not origins.is_circular and not is_hurried { return none }
  landmarks = hindsight.landmarks(origins.influences, merged, most, is_hurried)
  stretch(before, merged, landmarks, [], is_hurried: false)
}

// Guesses how far the buffer will grow, or returns none if it's too soon to say.
fn Trend.guess(
  edit self,
  before: Value,
  merged: Value,
  origins: Origins,
  is_hurried: Bool,
) -> Value? {
  // A landmark that has moved since the last round probably comes from the count itself.
  steady = origins.landmarks.filter(landmark => @landmarks.has(landmark))
  moving = origins.landmarks.filter(landmark => not @landmarks.has(landmark))
  @landmarks = Set.of(origins.landmarks)
  if not origins.is_circular and not is_hurried { return none }

  is_low_due = is_due(edit @low_moves, before.low, merged.low, steady, moving, is_hurried)
  is_high_due = is_due(edit @high_moves, before.high, merged.high, steady, moving, is_hurried)
  if not is_low_due and not is_high_due { return none }

  stretched = stretch(before, merged, steady, [], is_hurried)
  stretched.within(
    if is_low_due { stretched.low } else { merged.low },
    if is_high_due { stretched.high } else { merged.high },
  )
}

// Notes an end's move, and returns whether it's time to stretch it.
fn is_due(
  edit moves: Moves,
  from: i32,
  to: i32,
  steady: [Landmark],
  moving: [Landmark],
  is_hurried: Bool,
) -> Bool {
  if from == to { return false }
  if not is_hurried and steady.any(landmark => from < landmark <= to or to <= landmark < from) {
    moves = 0
    return false
  }

  moves = (moves + 1) % moves_per_stretch
  if moves > 0 { return false }

  // A moving landmark may come from another count, which will soon have stopped. That's worth a
  // wait if there's no steady one to go to.
  is_hurried or has_one_ahead(steady, from, to) or not has_one_ahead(moving, from, to)
}

fn has_one_ahead(landmarks: [Landmark], from: i32, to: i32) -> Bool {
  landmarks.any(landmark => if to > from { landmark >= to } else { landmark <= to })
}
