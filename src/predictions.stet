// What an analysis finds, and what it means for that to hold.

import ./contents { buffer_value, covers_next, covers_store }
import ./instruction { Buffer, register_count }
import ./ranges { Ranges, admits, covers_jump, includes }
import ./routine { Routine }
import ./value { Value }

// What the registers may hold at each place in a routine, and what each buffer may hold, in any
// run.
pub type Predictions {
  internal readonly ranges: List<Ranges?>,

  // For each buffer, what may be stored in it, and then the same with its starting numbers.
  internal readonly stored: List<Value?>,
  buffers: List<Value?>,
}

internal fn Predictions.of(
  routine: Routine,
  take ranges: List<Ranges?>,
  take stored: List<Value?>,
) -> Predictions {
  proved require are_closed(routine, ranges, stored)
  claim result.hold_for(routine) and result.ranges == old ranges

  buffers = List.filled_by(stored.size, at => buffer_value(routine.buffers[at], stored[at]))
  Predictions { ranges, stored, buffers }
}

// Returns the ranges just before the instruction at this position, or none if no run gets there.
// The position just past the last instruction has those at the end of a run.
pub fn Predictions.before(self, at: Int) -> Ranges? { try @ranges.get(at) }

// Returns what any cell of this buffer may hold, or none if it has no cells.
pub fn Predictions.buffer(self, buffer: Buffer) -> Value? { try @buffers.get(buffer) }

pub spec fn Predictions.stored_in(self, buffer: Buffer) -> Value? { try @stored.get(buffer) }

pub spec fn Predictions.store_just(self, stored: [Value?]) -> Bool { @stored == stored }

// Whether these predictions hold at the start of a run, and no step can leave them.
pub spec fn Predictions.hold_for(self, routine: Routine) -> Bool {
  are_closed(routine, @ranges, @stored)
    and @buffers.size == routine.buffers.size
    and every buffer in 0..@buffers.size {
      @buffers[buffer] == buffer_value(routine.buffers[buffer], @stored[buffer])
    }
}

pub spec fn are_closed(routine: Routine, ranges: [Ranges?], stored: [Value?]) -> Bool {
  end = routine.instructions.size
  ranges.size == end + 1
    and stored.size == routine.buffers.size
    and admits(ranges[0], [0; register_count])
    and (every at in 0..end { leads_into(routine, at, ranges[at], ranges, stored) })
    and (every at in 0..end { covers_store(routine.instructions[at], ranges[at], stored) })
}

// Whether the ranges at the places that this instruction leads to allow for all that it may do.
pub spec fn leads_into(
  routine: Routine,
  at: Size,
  here: Ranges?,
  ranges: [Ranges?],
  stored: [Value?],
) -> Bool {
  require at < routine.instructions.size, ranges.size == routine.instructions.size + 1

  covers_next(routine.instructions[at], here, ranges[at + 1], routine.buffers, stored)
    and covers_jump(routine.instructions[at], here, ranges[routine.jump_target(at)])
}

// Whether these predictions allow for no registers that the others don't.
pub spec fn Predictions.are_within(self, other: Predictions) -> Bool {
  every at in 0..@ranges.size { includes(other.before(at), @ranges[at]) }
}
