// Predicts a routine's registers and buffers, each of which depends on the other.

part proofs/analysis

import ./contents { Contents, covers_store }
import ./growth { Growth }
import ./hindsight { Hindsight }
import ./predictions { Predictions, are_closed, leads_into }
import ./ranges { Ranges, admits, includes }
import ./review { needs_review }
import ./routine { Routine }
import ./search { Search, loads_news }
import ./semantics { Registers }
import ./value { Value, has_all, intersect_either, merge_either }

// Each review can find one more limit in a chain of counts that limit each other. But it may also
// take just 1 off a range, time after time.
const max_reviews = 8

// Works for any routine, whether or not it's safe.
pub fn predict(routine: Routine) -> Predictions {
  claim result.hold_for(routine) and result.are_within(predict_blindly(routine))
  claim result.are_within(predict_roughly(routine))
  claim terminates

  var best = predict_roughly(routine)
  if not needs_review(routine, best) { return best }

  // A review starts again, and uses what's been predicted so far to widen more carefully.
  for _ in 0..max_reviews {
    // Each review stays within the last, so none can get a routine turned away.
    invariant best.hold_for(routine) and best.are_within(predict_roughly(routine))

    reviewed = refine(routine, best, is_review: true)
    if reviewed == best { break }
    best = reviewed
  }

  best
}

// A routine that these predictions show to be safe may be in use, so a change mustn't make them
// looser. Even a better guess at where to widen can do that to some other routine.
pub fn predict_roughly(routine: Routine) -> Predictions {
  claim result.hold_for(routine) and result.are_within(predict_blindly(routine))
  claim terminates
  claim never panics

  // Knowing more about a load can get a loop widened further. Staying within the blind predictions
  // means that it can never get a routine turned away.
  blind = predict_blindly(routine)
  if not routine.instructions.any(each => each is :load(_, _, _)) { return blind }
  refine(routine, blind, is_review: false)
}

// Starts again with nothing stored, and stays within predictions that are known to hold.
fn refine(routine: Routine, take known: Predictions, is_review: Bool) -> Predictions {
  proved require known.hold_for(routine)
  claim result.hold_for(routine) and result.are_within(old known)

  var best = known

  // Widening may leave the loads allowing for more than is stored. Each further try starts from
  // what the last one found, which makes one more link exact in any chain of buffers.
  var contents = Contents { stored: List.filled(routine.buffers.size, none) }
  for _ in 0..=routine.buffers.size {
    // Each try's answer holds by itself, so it's safe to stop after any of them.
    invariant best.hold_for(routine) and best.are_within(old known)

    best = sharpen(routine, best, edit contents, is_review)
    if not routine.instructions.any(each => loads_news(each, contents.stored, best.stored)) {
      break
    }

    contents.stored = best.stored
  }

  best
}

// For each buffer, what's predicted to be stored in it, without its starting numbers.
pub fn predict_stores(routine: Routine) -> List<Value?> { predict(routine).stored }

// Takes every load to give any number, as this package did before it had tables. A routine that
// these predictions show to be safe may be in use, so a change mustn't make them looser.
pub fn predict_blindly(routine: Routine) -> Predictions {
  claim result.hold_for(routine)
  claim terminates
  claim never panics

  unknown = Contents { stored: List.filled(routine.buffers.size, Value.anything()) }
  var search = Search(routine)
  search.settle(routine, [], unknown, none)
  stored = stored_by(routine, search, [])
  ranges = search.into_ranges([])
  Predictions.of(routine, ranges, stored)
}

// Searches again, within predictions that are known to hold. The contents grow until they have all
// that the search finds to be stored.
fn sharpen(
  routine: Routine,
  known: Predictions,
  edit contents: Contents,
  is_review: Bool,
) -> Predictions {
  proved require known.hold_for(routine) and contents.stored.size == routine.buffers.size
  claim result.hold_for(routine) and result.are_within(known)

  hindsight = if is_review { Hindsight(routine, known.ranges, known.stored) } else { none }
  var search = Search(routine), growth = Growth(routine)
  loop {
    decreases growth.rounds_left()

    search.settle(routine, known.ranges, contents, hindsight)
    found = stored_by(routine, search, known.ranges)
    stored = List.filled_by(found.size, at => intersect_either(found[at], known.stored[at]))
    before = copy contents.stored
    if not growth.widen(
      edit contents.stored,
      stored,
      known.stored,
      routine,
      search.ranges,
      known.ranges,
      hindsight,
    ) {
      spec settled = search
      ranges = search.into_ranges(known.ranges)
      proof holds_within(routine, settled, known, contents.stored, found, ranges, stored)
      return Predictions.of(routine, ranges, stored)
    }

    search.reopen(routine, before, contents.stored)
  }
}

// For each buffer, merges the numbers of all the stores to it that may be reached.
fn stored_by(routine: Routine, search: Search, limits: [Ranges?]) -> List<Value?> {
  proved require search.ranges.size == routine.instructions.size + 1
  claim result.size == routine.buffers.size
  claim every at in 0..routine.instructions.size {
    covers_store(routine.instructions[at], search.before(at, limits), result)
  }

  var stored: List<Value?> = List.filled(routine.buffers.size, none)
  for at, instruction in routine.instructions {
    if instruction is :store(buffer, _, value) and search.before(at, limits) is some(here) {
      stored[buffer] = merge_either(stored[buffer], here.read(value))
    }
  }

  stored
}
