// Follows a routine's control flow until the ranges before each instruction stop growing. It leaves
// out whatever its stage already knows can't happen.

part proofs/search

import ./contents { Contents }
import ./instruction { Instruction, register_count }
import ./loops { Loop }
import ./predictions { leads_into }
import ./ranges { Ranges, admits, includes }
import ./routine { Routine }
import ./semantics { Registers }
import ./stage { Stage }
import ./value { Value }
import ./widening { Round, are_spent_registers_open, rounds_left, zeros_left }

// Each list has an item for each instruction, and one for the end.
pub type Search {
  pub readonly ranges: List<Ranges?>,

  // Whether the ranges here have changed since they were last passed on.
  is_pending: List<Bool>,

  // Whether there's a way to get here other than from the instruction above.
  is_target: List<Bool>,

  // How many times a backward jump has made each register grow here.
  rounds: List<[Round; register_count]>,
}

pub fn Search.new(routine: Routine) -> Search {
  claim result.is_fresh(routine)

  count = routine.instructions.size + 1
  var search = Search {
    ranges: List.filled(count, none),
    is_pending: List.filled(count, false),
    is_target: List.filled(count, false),
    rounds: List.filled(count, [0; register_count]),
  }

  for at in 0..routine.instructions.size { search.is_target[routine.jump_target(at)] = true }
  search.ranges[0] = Ranges.at_start()
  search.is_pending[0] = true
  search
}

// The ranges at this place, as far as the search has got.
pub fn Search.before(self, at: Size, stage: Stage) -> Ranges? {
  require at < @ranges.size

  possible_part(@ranges[at], at, stage)
}

pub fn Search.into_ranges(take self, stage: Stage) -> List<Ranges?> {
  claim result.size == (old @ranges).size
  claim every at in 0..result.size { result[at] == (old self).before(at, stage) }

  var ranges = take @ranges
  if stage is :blind { return ranges }
  for at in 0..ranges.size { ranges[at] = possible_part(ranges[at], at, stage) }
  ranges
}

fn possible_part(ranges: Ranges?, at: Size, stage: Stage) -> Ranges? {
  claim every registers: Registers {
    admits(result, registers) == (admits(ranges, registers) and stage.allows(at, registers))
  }

  var kept = try ranges
  if stage.keep_possible(edit kept, at) { kept } else { none }
}

// Goes on until nothing is pending.
pub fn Search.settle(edit self, routine: Routine, stage: Stage, contents: Contents) {
  proved require @is_valid(routine, stage, contents.stored)
  claim @is_valid(routine, stage, contents.stored) and @is_done_above(routine.instructions.size)
  claim terminates

  end = routine.instructions.size
  var at: Size = 0

  // The earliest pending instruction goes first. So paths are merged before what follows them is
  // looked at, and an inner loop settles before the loop around it goes on.
  while at < end {
    // When this gets to the end, nothing is pending, so every instruction has been passed on.
    invariant @is_valid(routine, stage, contents.stored) and @is_done_above(at)
    decreases (@growth_left(), end - at)

    at = if @is_pending[at] { @visit(routine, at, stage, contents) } else { at + 1 }
  }
}

// Makes each load pending if what's stored in its buffer has changed. Each register gets its rounds
// back, since it hasn't grown by going round a loop if it only follows a buffer.
pub fn Search.reopen(edit self, routine: Routine, before: [Value?], stored: [Value?]) {
  proved require @is_laid_out(routine)
  proved require before.size == routine.buffers.size and stored.size == before.size
  claim @is_laid_out(routine) and @ranges == old @ranges
  claim every at in 0..routine.instructions.size {
    @is_pending[at]
      or (not (old @is_pending)[at] and not loads_news(routine.instructions[at], before, stored))
  }

  for at, instruction in routine.instructions {
    @rounds[at] = [0; register_count]
    if loads_news(instruction, before, stored) { @is_pending[at] = true }
  }
}

// Whether this is a load from a buffer that the two lists differ on.
pub fn loads_news(instruction: Instruction, before: [Value?], stored: [Value?]) -> Bool {
  instruction is :load(_, buffer, _) and stored.get(buffer) != before.get(buffer)
}

// Passes this instruction's ranges on, and returns the first position that may now be pending.
fn Search.visit(edit self, routine: Routine, at: Size, stage: Stage, contents: Contents) -> Size {
  claim never panics

  proved require @is_valid(routine, stage, contents.stored) and at < routine.instructions.size
  proved require @is_done_above(at) and @is_pending[at]
  claim @is_valid(routine, stage, contents.stored) and @is_done_above(result)
  claim @growth_left() < (old self).growth_left()
    or (@growth_left() == (old self).growth_left() and result == at + 1)

  instruction = routine.instructions[at]
  @is_pending[at] = false
  var ranges = copy @ranges[at] else return at + 1

  // It's widening that takes ranges past what's known, and that's only done at a jump's target.
  if @is_target[at] and not stage.keep_possible(edit ranges, at) { return at + 1 }
  taken = ranges.on_jump(instruction)
  if contents.advance(edit ranges, instruction, routine.buffers) { @flow_forward(at + 1, ranges) }

  jumping = taken else return at + 1
  target = routine.jump_target(at)
  if target > at {
    @flow_forward(target, jumping)
    return at + 1
  }

  if @flow_backward(routine, at, target, jumping, stage) { target } else { at + 1 }
}

inline fn Search.flow_forward(edit self, to: Size, arriving: Ranges) {
  proved require @has_size(@ranges.size) and to < @ranges.size
  proved require @has_rounds_in_order()
  claim @has_received(old self, to, arriving) and @has_rounds_in_order()
  claim @growth_left() <= (old self).growth_left()

  // With only one way in, the new ranges stand for all that came before, so there's no merge.
  if @is_target[to] and edit @ranges[to] is some(known) {
    if not known.absorb(arriving) { return }
  } else {
    @ranges[to] = arriving
  }

  @is_pending[to] = true
}

// Returns whether the ranges grew. Every loop has a backward jump, so widening just here is enough
// to end the search.
fn Search.flow_backward(
  edit self,
  routine: Routine,
  from: Size,
  to: Size,
  arriving: Ranges,
  stage: Stage,
) -> Bool {
  proved require @has_size(routine.instructions.size + 1) and to <= from < routine.instructions.size
  proved require @has_rounds_in_order() and @is_target[to]
  claim @has_received(old self, to, arriving) and @has_rounds_in_order()
  claim if result { @growth_left() < (old self).growth_left() } else { self == old self }

  if @ranges[to] is some(known) {
    body = Loop {
      top: to,
      instructions: routine.instructions[to..from + 1],
      ranges: @ranges[to..from + 1],
    }

    var widened = known
    sizes = routine.buffer_sizes
    if not widening.widen(edit widened, edit @rounds[to], arriving, body, sizes, stage) {
      return false
    }

    @ranges[to] = widened
  } else {
    @ranges[to] = arriving
  }

  @is_pending[to] = true
  true
}
