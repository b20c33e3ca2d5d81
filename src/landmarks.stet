// The rough guesses at where a growing register or buffer will stop, which the blind and the rough
// analyses use. No guess can get an unsafe routine accepted, since a search goes on until its
// ranges really do hold.
//
// These guesses have to stay as they are, even where they're poor. A routine that they get accepted
// may be in use, and a guess that's better for one routine can be worse for another. So make any
// improvement in src/hindsight.stet, where it can't lose a routine that these accept.

import ./declaration { BufferSize }
import ./instruction { Operation, Register }
import ./loops { Loop }
import ./origins { Origins }
import ./predictions { Predictions }
import ./ranges { Ranges }
import ./routine { Routine }
import ./stretch { Landmark, add_neighbors, stretch }
import ./value { Value, has_all }

// An end is stretched when it has moved this often without passing a landmark. Any sooner, and it
// may only be settling, as a count does a step past its limit if it's tested before its step.
const moves_per_stretch = 3

type Moves = u8 where it < moves_per_stretch

// Guesses how far a register will grow, now that a pass of its loop has taken it to `merged`.
pub fn guess_roughly(
  register: Register,
  before: Value,
  merged: Value,
  body: Loop,
  buffer_sizes: [BufferSize],
  is_hurried: Bool,
) -> Value {
  claim has_all(result, merged)

  var landmarks = loop_landmarks(body, register)
  if is_hurried { keep_farthest(edit landmarks, merged) }
  stretch(before, merged, landmarks, buffer_sizes)
}

// Returns the numbers that the loop compares this register with, or uses to cap or reset it. That
// includes those of the registers that it's computed from.
fn loop_landmarks(body: Loop, register: Register) -> List<Landmark> {
  sources = body.sources_of(register)
  var found = List<Landmark>()
  for at in body.places_that_matter(sources) {
    ranges = body.ranges[at] else continue
    match body.instructions[at] {
      :set(_, :number(number)) => add_neighbors(edit found, Value.exactly(number))
      :compute(into, left, operation, right) => {
        // Only one operand is taken for the cap, so this misses the r5 of `r0 = r5 min r2`. Taking
        // both would change the rough guesses, so it's left for a review to find.
        cap = if left is :number(_) or right == :register(into) { left } else { right }
        add_caps(edit found, operation, ranges.read(cap))
      }
      :branch(left, _, right, _) => {
        if sources.has(:register(left)) { add_neighbors(edit found, ranges.read(right)) }
        if sources.has(right) { add_neighbors(edit found, ranges.get(left)) }
      }
      else => {}
    }
  }

  found
}

// Returns the numbers that cap or test what's stored in a buffer, anywhere on its way. `ranges` are
// what the search has found so far.
pub fn buffer_landmarks(
  origins: Origins,
  routine: Routine,
  ranges: [Ranges?],
  known: Predictions,
) -> List<Landmark> {
  proved require origins.fit(routine) and ranges.size > routine.instructions.size
  proved require known.hold_for(routine)

  var found = List<Landmark>()
  for at in origins.makers {
    :compute(_, left, operation, right) = routine.instructions[at] else continue
    here = ranges[at] else continue
    add_caps(edit found, operation, here.read(right))
    if operation is not :remainder { add_caps(edit found, operation, here.read(left)) }
  }

  for (at, register) in origins.tests {
    :branch(left, _, right, _) = routine.instructions[at] else continue
    here = ranges[at] else continue
    if left == register { add_neighbors(edit found, here.read(right)) }
    if right == :register(register) { add_neighbors(edit found, here.get(left)) }
  }

  // A number may be shifted or scaled after it's limited, so see where the last step can end.
  for at in origins.last_steps {
    step = routine.instructions[at]
    if step.written() is some(into) and known.ranges[at]?.after(step) is some(widest) {
      found.extend([widest.get(into).low, widest.get(into).high])
    }
  }

  found
}

// How one buffer has been growing.
pub type Trend {
  low_moves: Moves = 0,
  high_moves: Moves = 0,

  // Those of its last round.
  landmarks: Set<Landmark> = Set(),
}

pub fn Trend.new() -> Trend { Trend {} }

// Guesses how far the buffer will grow, or returns none if it's too soon to say.
pub fn Trend.guess(
  edit self,
  before: Value,
  merged: Value,
  landmarks: [Landmark],
  is_circular: Bool,
  is_hurried: Bool,
) -> Value? {
  last_round = replace(edit @landmarks, Set.of(landmarks))
  if not is_circular and not is_hurried { return none }

  // A landmark that has moved since the last round probably comes from the count itself.
  var steady = landmarks.filter(landmark => last_round.has(landmark))
  moving = landmarks.filter(landmark => not last_round.has(landmark))
  is_low_due = is_due(edit @low_moves, before.low, merged.low, steady, moving, is_hurried)
  is_high_due = is_due(edit @high_moves, before.high, merged.high, steady, moving, is_hurried)
  if not is_low_due and not is_high_due { return none }

  if is_hurried { keep_farthest(edit steady, merged) }
  stretched = stretch(before, merged, steady, [])
  stretched.within(
    if is_low_due { stretched.low } else { merged.low },
    if is_high_due { stretched.high } else { merged.high },
  )
}

// Notes an end's move, and returns whether it's time to stretch it.
fn is_due(
  edit moves: Moves,
  from: i32,
  to: i32,
  steady: [Landmark],
  moving: [Landmark],
  is_hurried: Bool,
) -> Bool {
  if from == to { return false }
  if not is_hurried and steady.any(landmark => from < landmark <= to or to <= landmark < from) {
    moves = 0
    return false
  }

  moves = (moves + 1) % moves_per_stretch
  if moves > 0 { return false }

  // A moving landmark may come from another count, which will soon have stopped. That's worth a
  // wait if there's no steady one to go to.
  is_hurried or has_one_ahead(steady, from, to) or not has_one_ahead(moving, from, to)
}

fn has_one_ahead(landmarks: [Landmark], from: i32, to: i32) -> Bool {
  landmarks.any(landmark => if to > from { landmark >= to } else { landmark <= to })
}

// The farthest that an operation's result goes, if this operand limits it.
fn add_caps(edit found: List<Landmark>, operation: Operation, cap: Value) {
  if operation is :minimum | :maximum | :bit_and { found.extend([cap.low, cap.high]) }
  if operation is :remainder { found.extend([1 - Int(cap.high), Int(cap.high) - 1]) }
}

// In a hurry, each end skips to the last three landmarks on its side that aren't extreme, which is
// as many as one comparison gives.
fn keep_farthest(edit landmarks: List<Landmark>, merged: Value) {
  var low = Int(merged.low), high = Int(merged.high)
  for landmark in landmarks {
    if is_extreme(landmark) { continue }
    low = min(low, landmark + 2)
    high = max(high, landmark - 2)
  }

  landmarks.retain(landmark => landmark <= low or landmark >= high)
}

// Whether this is at an end of the i32s. Any comparison with a reading gives such landmarks, so to
// hurry to one would skip the register's real limit.
fn is_extreme(landmark: Landmark) -> Bool {
  landmark <= i32.min_value() + 1 or landmark >= i32.max_value() - 1
}
