// Predicts a routine's registers and buffers, each of which depends on the other.
//
// There are three stages. The blind analysis takes every load to give any number. The rough one
// then works out what the buffers hold, and some routines are reviewed after that. Each of the
// later two makes several tries, and a try searches the routine until its buffers stop growing.

part proofs/analysis

import ./contents { Contents, covers_store }
import ./growth { Growth }
import ./predictions { Predictions, are_closed, leads_into }
import ./ranges { Ranges, admits, includes }
import ./review { needs_review }
import ./routine { Routine }
import ./search { Search, loads_news }
import ./semantics { Registers }
import ./stage { Stage }
import ./value { Value, has_all, intersect_either, merge_either }

// Each review can find one more limit in a chain of counts that limit each other. But it may also
// take just 1 off a range, time after time.
const max_reviews = 8

// Works for any routine, whether or not it's safe.
pub fn predict(routine: Routine) -> Predictions {
  claim result.hold_for(routine) and result.are_within(predict_blindly(routine))
  claim result.are_within(predict_roughly(routine))
  claim terminates

  var best = predict_roughly(routine)
  if not needs_review(routine, best) { return best }

  // A review starts again, and uses what's been predicted so far to widen more carefully.
  for _ in 0..max_reviews {
    // Each review stays within the last, so none can get a routine turned away.
    invariant best.hold_for(routine) and best.are_within(predict_roughly(routine))

    reviewed = try_until_steady(routine, Stage.reviewing(routine, best))
    if reviewed == best { break }
    best = reviewed
  }

  best
}

// For each buffer, what's predicted to be stored in it, without its starting numbers.
pub fn predict_stores(routine: Routine) -> List<Value?> { predict(routine).stored }

// A routine that these predictions show to be safe may be in use, so a change mustn't make them
// looser. Even a better guess at where to widen can do that to some other routine.
pub fn predict_roughly(routine: Routine) -> Predictions {
  claim result.hold_for(routine) and result.are_within(predict_blindly(routine))
  claim terminates
  claim never panics

  // Knowing more about a load can get a loop widened further. Staying within the blind predictions
  // means that it can never get a routine turned away.
  blind = predict_blindly(routine)
  if not routine.instructions.any(each => each is :load(_, _, _)) { return blind }
  try_until_steady(routine, :rough(blind))
}

// Takes every load to give any number. A routine that these predictions show to be safe may be in
// use too, so a change mustn't make them looser either.
pub fn predict_blindly(routine: Routine) -> Predictions {
  claim result.hold_for(routine)
  claim terminates
  claim never panics

  unknown = Contents { stored: List.filled(routine.buffers.size, Value.anything()) }
  var search = Search(routine)
  search.settle(routine, :blind, unknown)
  stored = stored_by(routine, search, :blind)
  ranges = search.into_ranges(:blind)
  Predictions.of(routine, ranges, stored)
}

// Runs the rough analysis or one review. The first try starts with nothing stored.
fn try_until_steady(routine: Routine, take first: Stage) -> Predictions {
  proved require first.known() is some(known) and known.hold_for(routine)
  claim result.hold_for(routine)
  claim (old first).known() is some(known) and result.are_within(known)

  var stage = first, contents = Contents { stored: List.filled(routine.buffers.size, none) }
  var best = try_once(routine, stage, edit contents)

  // Widening may leave the loads allowing for more than is stored. Each further try starts from
  // what the last one found, which makes one more link exact in any chain of buffers.
  for _ in 0..routine.buffers.size {
    // Each try's answer holds by itself, so it's safe to stop after any of them.
    invariant best.hold_for(routine)

    // Each stays within the last, and so within what the stage began with.
    invariant (old first).known() is some(known) and best.are_within(known)

    if not routine.instructions.any(each => loads_news(each, contents.stored, best.stored)) {
      break
    }

    contents.stored = best.stored
    stage = stage.knowing(routine, best)
    best = try_once(routine, stage, edit contents)
  }

  best
}

// Searches the routine, and lets the contents grow until they have all that it finds to be stored.
fn try_once(routine: Routine, stage: Stage, edit contents: Contents) -> Predictions {
  proved require stage.known() is some(known) and known.hold_for(routine)
  proved require contents.stored.size == routine.buffers.size
  claim result.hold_for(routine)
  claim stage.known() is some(known) and result.are_within(known)

  var search = Search(routine), growth = Growth(routine, stage)
  loop {
    decreases growth.rounds_left()

    search.settle(routine, stage, contents)
    found = stored_by(routine, search, stage)
    stored = List.filled_by(found.size, at => intersect_either(found[at], stage.most_stored(at)))
    before = copy contents.stored
    if not growth.widen(edit contents.stored, stored, search.ranges) {
      spec settled = search
      ranges = search.into_ranges(stage)
      proof if stage.known() is some(known) {
        holds_within(routine, settled, stage, known, contents.stored, found, ranges, stored)
      }

      return Predictions.of(routine, ranges, stored)
    }

    search.reopen(routine, before, contents.stored)
  }
}

// For each buffer, merges the numbers of all the stores to it that may be reached.
fn stored_by(routine: Routine, search: Search, stage: Stage) -> List<Value?> {
  proved require search.ranges.size == routine.instructions.size + 1
  claim result.size == routine.buffers.size
  claim every at in 0..routine.instructions.size {
    covers_store(routine.instructions[at], search.before(at, stage), result)
  }

  var stored: List<Value?> = List.filled(routine.buffers.size, none)
  for at, instruction in routine.instructions {
    if instruction is :store(buffer, _, value) and search.before(at, stage) is some(here) {
      stored[buffer] = merge_either(stored[buffer], here.read(value))
    }
  }

  stored
}
