// Follows a routine's control flow until the ranges before each instruction stop growing.

part proofs/analysis

import ./contents { buffer_value, covers_store, may_hold }
import ./instruction { Buffer, register_count }
import ./landmarks { Loop }
import ./ranges { Ranges, admits, covers_advance, covers_jump, includes }
import ./routine { Routine }
import ./value { Value, allows, merge_either }
import ./widening { Round, are_spent_registers_open, rounds_left, zeros_left }

// What the registers may hold at each place in a routine, and what each buffer may hold, in any
// run.
pub type Predictions {
  ranges: List<Ranges?>,

  // For each buffer, what may be stored in it, and then the same with its starting numbers.
  stored: List<Value?>,
  buffers: List<Value?>,
}

// Returns the ranges just before the instruction at this position, or none if no run gets there.
// The position just past the last instruction has those at the end of a run.
pub fn Predictions.before(self, at: Int) -> Ranges? { try @ranges.get(at) }

// Returns what any cell of this buffer may hold, or none if it has no cells.
pub fn Predictions.buffer(self, buffer: Buffer) -> Value? { try @buffers.get(buffer) }

pub spec fn Predictions.stored_in(self, buffer: Buffer) -> Value? { try @stored.get(buffer) }

// Whether these predictions hold at the start of a run, and no step can leave them.
pub spec fn Predictions.hold_for(self, routine: Routine) -> Bool {
  @ranges.size == routine.instructions.size + 1
    and admits(@ranges[0], [0; register_count])
    and (every at in 0..routine.instructions.size { is_passed_on(routine, @ranges, at) })
    and @stored.size == routine.buffers.size
    and (every at in 0..routine.instructions.size {
      covers_store(routine.instructions[at], @ranges[at], @stored)
    })
    and @buffers.size == routine.buffers.size
    and (every buffer in 0..@buffers.size {
      @buffers[buffer] == buffer_value(routine.buffers[buffer], @stored[buffer])
    })
}

// Whether the ranges at the places that this instruction leads to allow for all that it may do.
spec fn is_passed_on(routine: Routine, ranges: [Ranges?], at: Size) -> Bool {
  require at < routine.instructions.size, ranges.size == routine.instructions.size + 1

  covers_advance(routine.instructions[at], ranges[at], ranges[at + 1])
    and covers_jump(routine.instructions[at], ranges[at], ranges[routine.jump_target(at)])
}

// Works for any routine, whether or not it's safe.
pub fn predict(routine: Routine) -> Predictions {
  claim result.hold_for(routine)
  claim terminates

  end = routine.instructions.size
  var search = Search(routine), at: Size = 0

  // The earliest pending instruction goes first. So paths are merged before what follows them is
  // looked at, and an inner loop settles before the loop around it goes on.
  while at < end {
    // When this gets to the end, nothing is pending, so every instruction has been passed on.
    invariant search.is_valid(routine) and search.is_done_above(at)
    decreases (search.growth_left(), end - at)

    at = if search.is_pending[at] { search.visit(routine, at) } else { at + 1 }
  }

  stored = stored_by(routine, search.ranges)
  Predictions.of(routine, take search.ranges, stored)
}

fn Predictions.of(
  routine: Routine,
  take ranges: List<Ranges?>,
  take stored: List<Value?>,
) -> Predictions {
  require stored.size == routine.buffers.size

  buffers = List.filled_by(stored.size, at => buffer_value(routine.buffers[at], stored[at]))
  Predictions { ranges, stored, buffers }
}

// For each buffer, merges the numbers of all the stores to it that may be reached.
fn stored_by(routine: Routine, ranges: [Ranges?]) -> List<Value?> {
  require ranges.size == routine.instructions.size + 1

  var stored: List<Value?> = List.filled(routine.buffers.size, none)
  for at, instruction in routine.instructions {
    if instruction is :store(buffer, _, value) and ranges[at] is some(here) {
      stored[buffer] = merge_either(stored[buffer], here.read(value))
    }
  }

  stored
}

// Each list has an item for each instruction, and one for the end.
type Search {
  ranges: List<Ranges?>,

  // Whether the ranges here have changed since they were last passed on.
  is_pending: List<Bool>,

  // Whether there's a way to get here other than from the instruction above.
  is_target: List<Bool>,

  // How many times a backward jump has made each register grow here.
  rounds: List<[Round; register_count]>,
}

fn Search.new(routine: Routine) -> Search {
  claim result.is_valid(routine)

  count = routine.instructions.size + 1
  var search = Search {
    ranges: List.filled(count, none),
    is_pending: List.filled(count, false),
    is_target: List.filled(count, false),
    rounds: List.filled(count, [0; register_count]),
  }

  for at in 0..routine.instructions.size { search.is_target[routine.jump_target(at)] = true }
  search.ranges[0] = Ranges.at_start()
  search.is_pending[0] = true
  search
}

// Passes this instruction's ranges on, and returns the first position that may now be pending.
fn Search.visit(edit self, routine: Routine, at: Size) -> Size {
  claim never panics

  proved require @is_valid(routine) and at < routine.instructions.size
  proved require @is_done_above(at) and @is_pending[at]
  claim @is_valid(routine) and @is_done_above(result)
  claim @growth_left() < (old self).growth_left()
    or (@growth_left() == (old self).growth_left() and result == at + 1)

  instruction = routine.instructions[at]
  ranges = @ranges[at] else panic("a pending instruction has ranges")
  @is_pending[at] = false
  if ranges.after(instruction) is some(next) { @flow_forward(at + 1, next) }

  jumping = ranges.on_jump(instruction) else return at + 1
  target = routine.jump_target(at)
  if target > at {
    @flow_forward(target, jumping)
    return at + 1
  }

  if @flow_backward(routine, at, target, jumping) { target } else { at + 1 }
}

fn Search.flow_forward(edit self, to: Size, arriving: Ranges) {
  proved require @has_size(@ranges.size) and to < @ranges.size
  proved require @has_rounds_in_order()
  claim @has_received(old self, to, arriving) and @has_rounds_in_order()
  claim @growth_left() <= (old self).growth_left()

  // With only one way in, the new ranges stand for all that came before, so there's no merge.
  if @is_target[to] and edit @ranges[to] is some(known) {
    if not known.absorb(arriving) { return }
  } else {
    @ranges[to] = arriving
  }

  @is_pending[to] = true
}

// Returns whether the ranges grew. Every loop has a backward jump, so widening just here is enough
// to end the search.
fn Search.flow_backward(
  edit self,
  routine: Routine,
  from: Size,
  to: Size,
  arriving: Ranges,
) -> Bool {
  proved require @has_size(routine.instructions.size + 1) and to <= from < routine.instructions.size
  proved require @has_rounds_in_order() and @is_target[to]
  claim @has_received(old self, to, arriving) and @has_rounds_in_order()
  claim if result { @growth_left() < (old self).growth_left() } else { self == old self }

  if @ranges[to] is some(known) {
    body = Loop {
      top: to,
      instructions: routine.instructions[to..from + 1],
      ranges: @ranges[to..from + 1],
    }

    var widened = known
    if not widening.widen(edit widened, edit @rounds[to], arriving, body, routine.buffer_sizes) {
      return false
    }

    @ranges[to] = widened
  } else {
    @ranges[to] = arriving
  }

  @is_pending[to] = true
  true
}
