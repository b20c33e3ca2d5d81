// A routine that's well formed, though not yet known to be safe.

import ./instruction { Instruction }

// An index is an i32, so no routine could reach the end of a larger buffer.
pub type BufferSize = Int where 0 <= it <= 1 << 31

pub type Routine {
  pub readonly buffer_sizes: List<BufferSize>,
  pub readonly instructions: List<Instruction>,
}
  where instructions.all(
    each => has_valid_target(each, instructions.size) and has_valid_buffer(each, buffer_sizes.size)
  )

// Each case holds the position of the instruction that's at fault.
pub type Malformed = unknown_target(Size) | unknown_buffer(Size)

Malformed is Shown {
  fn text(self) -> Text {
    match self {
      :unknown_target(at) => "instruction {at} jumps to a place that isn't in the routine"
      :unknown_buffer(at) => "instruction {at} uses a buffer that isn't in the routine"
    }
  }
}

spec fn flaw_at(at: Size, buffer_sizes: [BufferSize], instructions: [Instruction]) -> Malformed? {
  match try instructions.get(at) {
    :jump(target) | :branch(_, _, _, target) if target > instructions.size => :unknown_target(at)
    :load(_, buffer, _) | :store(buffer, _, _) if buffer >= buffer_sizes.size => :unknown_buffer(at)
    else => none
  }
}

pub fn Routine.new(buffer_sizes: [BufferSize], instructions: [Instruction]) -> Routine
    fails Malformed {
  claim never panics
  claim if succeeds {
    result.buffer_sizes == buffer_sizes and result.instructions == instructions
  }

  claim fails
    == any at in 0..instructions.size { flaw_at(at, buffer_sizes, instructions) is not none }

  claim if fails flaw {
    any at in 0..instructions.size { flaw_at(at, buffer_sizes, instructions) == flaw }
  }

  for at, instruction in instructions {
    if not has_valid_target(instruction, instructions.size) { fail :unknown_target(at) }
    if not has_valid_buffer(instruction, buffer_sizes.size) { fail :unknown_buffer(at) }
  }

  Routine { buffer_sizes, instructions }
}

// Where the instruction at this position goes if it jumps. That's the end for a `stop`, and for one
// that never jumps.
internal fn Routine.jump_target(self, at: Size) -> Size {
  require at < @instructions.size
  claim result <= @instructions.size
  claim result == match @instructions[at] {
    :jump(target) | :branch(_, _, _, target) => target
    else => @instructions.size
  }

  @instructions[at].target() else @instructions.size
}

fn has_valid_target(instruction: Instruction, end: Size) -> Bool {
  target = instruction.target() else return true
  target <= end
}

fn has_valid_buffer(instruction: Instruction, buffer_count: Size) -> Bool {
  (buffer, _) = instruction.access() else return true
  buffer < buffer_count
}
