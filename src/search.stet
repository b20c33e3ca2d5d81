// Follows a routine's control flow until the ranges before each instruction stop growing.
//
// A search may be given `limits`, which are ranges that are already known to hold at each place. It
// then leaves out whatever they rule out. The blind search, which takes every load to give any
// number, comes first and has none. A review also has `hindsight`, which tells it where to widen
// to.

part proofs/search

import ./contents { Contents }
import ./hindsight { Hindsight }
import ./instruction { Instruction, register_count }
import ./landmarks { Loop }
import ./predictions { leads_into }
import ./ranges { Ranges, admits, includes }
import ./routine { Routine }
import ./semantics { Registers }
import ./value { Value }
import ./widening { Round, are_spent_registers_open, rounds_left, zeros_left }

// Each list has an item for each instruction, and one for the end.
pub type Search {
  pub readonly ranges: List<Ranges?>,

  // Whether the ranges here have changed since they were last passed on.
  is_pending: List<Bool>,

  // Whether there's a way to get here other than from the instruction above.
  is_target: List<Bool>,

  // How many times a backward jump has made each register grow here.
  rounds: List<[Round; register_count]>,
}

pub fn Search.new(routine: Routine) -> Search {
  claim result.is_fresh(routine)

  count = routine.instructions.size + 1
  var search = Search {
    ranges: List.filled(count, none),
    is_pending: List.filled(count, false),
    is_target: List.filled(count, false),
    rounds: List.filled(count, [0; register_count]),
  }

  for at in 0..routine.instructions.size { search.is_target[routine.jump_target(at)] = true }
  search.ranges[0] = Ranges.at_start()
  search.is_pending[0] = true
  search
}

// The ranges at this place, as far as the search has got.
pub fn Search.before(self, at: Size, limits: [Ranges?]) -> Ranges? {
  require at < @ranges.size

  limited(@ranges[at], limits, at)
}

pub fn Search.into_ranges(take self, limits: [Ranges?]) -> List<Ranges?> {
  claim result.size == (old @ranges).size
  claim every at in 0..result.size { result[at] == (old self).before(at, limits) }

  var ranges = take @ranges
  for at in 0..min(ranges.size, limits.size) { ranges[at] = limited(ranges[at], limits, at) }
  ranges
}

fn limited(ranges: Ranges?, limits: [Ranges?], at: Size) -> Ranges? {
  claim every registers: Registers {
    admits(result, registers) == (admits(ranges, registers) and is_allowed(limits, at, registers))
  }

  var kept = try ranges
  if cut_to_limit(edit kept, limits, at) { kept } else { none }
}

pub spec fn is_allowed(limits: [Ranges?], at: Size, registers: Registers) -> Bool {
  at >= limits.size or admits(limits[at], registers)
}

// Returns false if the limit at this place rules out all of these ranges.
fn cut_to_limit(edit ranges: Ranges, limits: [Ranges?], at: Size) -> Bool {
  at >= limits.size or (limits[at] is some(limit) and ranges.keep_within(limit))
}

// Goes on until nothing is pending.
pub fn Search.settle(
  edit self,
  routine: Routine,
  limits: [Ranges?],
  contents: Contents,
  hindsight: Hindsight?,
) {
  proved require @is_valid(routine, limits, contents.stored)
  claim @is_valid(routine, limits, contents.stored) and @is_done_above(routine.instructions.size)
  claim terminates

  end = routine.instructions.size
  var at: Size = 0

  // The earliest pending instruction goes first. So paths are merged before what follows them is
  // looked at, and an inner loop settles before the loop around it goes on.
  while at < end {
    // When this gets to the end, nothing is pending, so every instruction has been passed on.
    invariant @is_valid(routine, limits, contents.stored) and @is_done_above(at)
    decreases (@growth_left(), end - at)

    at = if @is_pending[at] { @visit(routine, at, limits, contents, hindsight) } else { at + 1 }
  }
}

// Makes each load pending if what's stored in its buffer has changed. Each register gets its rounds
// back, since it hasn't grown by going round a loop if it only follows a buffer.
pub fn Search.reopen(edit self, routine: Routine, before: [Value?], stored: [Value?]) {
  proved require @is_laid_out(routine)
  proved require before.size == routine.buffers.size and stored.size == before.size
  claim @is_laid_out(routine) and @ranges == old @ranges
  claim every at in 0..routine.instructions.size {
    @is_pending[at]
      or (not (old @is_pending)[at] and not loads_news(routine.instructions[at], before, stored))
  }

  for at, instruction in routine.instructions {
    @rounds[at] = [0; register_count]
    if loads_news(instruction, before, stored) { @is_pending[at] = true }
  }
}

// Whether this is a load from a buffer that the two lists differ on.
pub fn loads_news(instruction: Instruction, before: [Value?], stored: [Value?]) -> Bool {
  instruction is :load(_, buffer, _) and stored.get(buffer) != before.get(buffer)
}

// Passes this instruction's ranges on, and returns the first position that may now be pending.
fn Search.visit(
  edit self,
  routine: Routine,
  at: Size,
  limits: [Ranges?],
  contents: Contents,
  hindsight: Hindsight?,
) -> Size {
  claim never panics

  proved require @is_valid(routine, limits, contents.stored) and at < routine.instructions.size
  proved require @is_done_above(at) and @is_pending[at]
  claim @is_valid(routine, limits, contents.stored) and @is_done_above(result)
  claim @growth_left() < (old self).growth_left()
    or (@growth_left() == (old self).growth_left() and result == at + 1)

  instruction = routine.instructions[at]
  @is_pending[at] = false
  var ranges = copy @ranges[at] else return at + 1

  // It's widening that takes ranges past their limits, and that's only done at a jump's target.
  if @is_target[at] and not cut_to_limit(edit ranges, limits, at) { return at + 1 }
  taken = ranges.on_jump(instruction)
  if contents.advance(edit ranges, instruction, routine.buffers) { @flow_forward(at + 1, ranges) }

  jumping = taken else return at + 1
  target = routine.jump_target(at)
  if target > at {
    @flow_forward(target, jumping)
    return at + 1
  }

  has_grown = @flow_backward(routine, at, target, jumping, not limits.is_empty(), hindsight)
  if has_grown { target } else { at + 1 }
}

inline fn Search.flow_forward(edit self, to: Size, arriving: Ranges) {
  proved require @has_size(@ranges.size) and to < @ranges.size
  proved require @has_rounds_in_order()
  claim @has_received(old self, to, arriving) and @has_rounds_in_order()
  claim @growth_left() <= (old self).growth_left()

  // With only one way in, the new ranges stand for all that came before, so there's no merge.
  if @is_target[to] and edit @ranges[to] is some(known) {
    if not known.absorb(arriving) { return }
  } else {
    @ranges[to] = arriving
  }

  @is_pending[to] = true
}

// Returns whether the ranges grew. Every loop has a backward jump, so widening just here is enough
// to end the search.
fn Search.flow_backward(
  edit self,
  routine: Routine,
  from: Size,
  to: Size,
  arriving: Ranges,
  knows_loads: Bool,
  hindsight: Hindsight?,
) -> Bool {
  proved require @has_size(routine.instructions.size + 1) and to <= from < routine.instructions.size
  proved require @has_rounds_in_order() and @is_target[to]
  claim @has_received(old self, to, arriving) and @has_rounds_in_order()
  claim if result { @growth_left() < (old self).growth_left() } else { self == old self }

  if @ranges[to] is some(known) {
    body = Loop {
      top: to,
      instructions: routine.instructions[to..from + 1],
      ranges: @ranges[to..from + 1],
      knows_loads,
    }

    var widened = known
    sizes = routine.buffer_sizes
    if not widening.widen(edit widened, edit @rounds[to], arriving, body, sizes, hindsight) {
      return false
    }

    @ranges[to] = widened
  } else {
    @ranges[to] = arriving
  }

  @is_pending[to] = true
  true
}
