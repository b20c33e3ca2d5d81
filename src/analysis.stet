// Predicts a routine's registers and buffers, each of which depends on the other.

import ./contents { Contents, buffer_value, covers_store }
import ./growth { Growth }
import ./instruction { Buffer, register_count }
import ./ranges { Ranges, admits, includes }
import ./routine { Routine }
import ./search { Search, leads_into }
import ./value { Value, allows, intersect_either, merge_either }

// What the registers may hold at each place in a routine, and what each buffer may hold, in any
// run.
pub type Predictions {
  ranges: List<Ranges?>,

  // For each buffer, what may be stored in it, and then the same with its starting numbers.
  stored: List<Value?>,
  buffers: List<Value?>,
}

// Returns the ranges just before the instruction at this position, or none if no run gets there.
// The position just past the last instruction has those at the end of a run.
pub fn Predictions.before(self, at: Int) -> Ranges? { try @ranges.get(at) }

// Returns what any cell of this buffer may hold, or none if it has no cells.
pub fn Predictions.buffer(self, buffer: Buffer) -> Value? { try @buffers.get(buffer) }

pub spec fn Predictions.stored_in(self, buffer: Buffer) -> Value? { try @stored.get(buffer) }

// Whether these predictions hold at the start of a run, and no step can leave them.
pub spec fn Predictions.hold_for(self, routine: Routine) -> Bool {
  @ranges.size == routine.instructions.size + 1
    and @stored.size == routine.buffers.size
    and @buffers.size == routine.buffers.size
    and admits(@ranges[0], [0; register_count])
    and (every at in 0..routine.instructions.size {
      leads_into(routine, at, @ranges[at], @ranges, @stored)
    })
    and (every at in 0..routine.instructions.size {
      covers_store(routine.instructions[at], @ranges[at], @stored)
    })
    and (every buffer in 0..@buffers.size {
      @buffers[buffer] == buffer_value(routine.buffers[buffer], @stored[buffer])
    })
}

// Whether these predictions allow for no registers that the others don't.
pub spec fn Predictions.are_within(self, other: Predictions) -> Bool {
  every at in 0..@ranges.size { includes(other.before(at), @ranges[at]) }
}

// Works for any routine, whether or not it's safe.
pub fn predict(routine: Routine) -> Predictions {
  claim result.hold_for(routine) and result.are_within(predict_blindly(routine))
  claim terminates

  // Knowing more about a load can get a loop widened further. Staying within the blind predictions
  // means that it can never get a routine turned away.
  var best = predict_blindly(routine)
  if not routine.instructions.any(each => each is :load(_, _, _)) { return best }

  // Widening may leave the loads allowing for more than is stored. Each further try starts from
  // what the last one found, which makes one more link exact in any chain of buffers.
  var contents = Contents { stored: List.filled(routine.buffers.size, none) }
  for _ in 0..=routine.buffers.size {
    best = sharpen(routine, best, edit contents)
    is_loose = routine.instructions.any(
      each => each is :load(_, buffer, _) and contents.stored[buffer] != best.stored[buffer]
    )

    if not is_loose { break }
    contents.stored = best.stored
  }

  best
}

// Takes every load to give any number, as this package did before it had tables. A routine that
// these predictions show to be safe may be in use, so a change mustn't make them looser.
pub fn predict_blindly(routine: Routine) -> Predictions {
  claim result.hold_for(routine)
  claim terminates

  var search = Search(routine)
  search.settle(routine, [], Contents {
    stored: List.filled(routine.buffers.size, Value.anything()),
  })

  stored = stored_by(routine, search, [])
  Predictions.of(routine, search.into_ranges([]), stored)
}

// Searches again, within predictions that are known to hold. The contents grow until they have all
// that the search finds to be stored.
fn sharpen(routine: Routine, known: Predictions, edit contents: Contents) -> Predictions {
  proved require known.hold_for(routine) and contents.stored.size == routine.buffers.size
  claim result.hold_for(routine) and result.are_within(known)

  var search = Search(routine), growth = Growth(routine)
  loop {
    decreases growth.rounds_left()

    search.settle(routine, known.ranges, contents)
    var stored = stored_by(routine, search, known.ranges)
    for buffer in 0..stored.size {
      stored[buffer] = intersect_either(stored[buffer], known.stored[buffer])
    }

    before = copy contents.stored
    if not growth.widen(edit contents.stored, stored, known.stored, routine, search.ranges) {
      return Predictions.of(routine, search.into_ranges(known.ranges), stored)
    }

    search.reopen(routine, before, contents.stored)
  }
}

fn Predictions.of(
  routine: Routine,
  take ranges: List<Ranges?>,
  take stored: List<Value?>,
) -> Predictions {
  require stored.size == routine.buffers.size

  buffers = List.filled_by(stored.size, at => buffer_value(routine.buffers[at], stored[at]))
  Predictions { ranges, stored, buffers }
}

// For each buffer, merges the numbers of all the stores to it that may be reached.
fn stored_by(routine: Routine, search: Search, limits: [Ranges?]) -> List<Value?> {
  var stored: List<Value?> = List.filled(routine.buffers.size, none)
  for at, instruction in routine.instructions {
    if instruction is :store(buffer, _, value) and search.before(at, limits) is some(here) {
      stored[buffer] = merge_either(stored[buffer], here.read(value))
    }
  }

  stored
}
