// A routine that's well formed, though not yet known to be safe.

import ./declaration { BufferSize, Declaration }
import ./instruction { Buffer, Instruction }

pub type Routine {
  pub readonly buffers: List<Declaration>,
  pub readonly buffer_sizes: List<BufferSize>,
  pub readonly instructions: List<Instruction>,
}
  where buffer_sizes.size == buffers.size,
    instructions.all(
      each => has_valid_target(each, instructions.size)
        and has_valid_buffer(each, buffer_sizes.size)
    )
  claim every at in 0..@buffers.size {
    @buffers[at].numbers().size <= @buffer_sizes[at] and @buffer_sizes[at] == @buffers[at].size()
  }
  claim every each in @instructions { not stores_to_table(each, @buffers) }

// The first three cases hold the position of the instruction that's at fault.
pub type Malformed =
  | unknown_target(Size)
  | unknown_buffer(Size)
  | store_to_table(Size, Buffer)
  | too_many_numbers(Buffer)

Malformed is Shown {
  fn text(self) -> Text {
    match self {
      :unknown_target(at) => "instruction {at} jumps to a place that isn't in the routine"
      :unknown_buffer(at) => "instruction {at} uses a buffer that isn't in the routine"
      :store_to_table(at, buffer) => "instruction {at} stores to buffer {buffer}, which is a table"
      :too_many_numbers(buffer) => "buffer {buffer} has more starting numbers than cells"
    }
  }
}

spec fn is_overfull(declaration: Declaration) -> Bool {
  match declaration {
    :buffer(size, numbers) => numbers.size > size
    :table(numbers) => numbers.size > 1 << 31
  }
}

spec fn unknown_at(at: Size, buffer_count: Size, instructions: [Instruction]) -> Malformed? {
  match try instructions.get(at) {
    :jump(target) | :branch(_, _, _, target) if target > instructions.size => :unknown_target(at)
    :load(_, buffer, _) | :store(buffer, _, _) if buffer >= buffer_count => :unknown_buffer(at)
    else => none
  }
}

spec fn flaw_at(at: Size, buffers: [Declaration], instructions: [Instruction]) -> Malformed? {
  if instructions.get(at) is some(:store(buffer, _, _)) and buffers.get(buffer) is some(:table(_)) {
    return :store_to_table(at, buffer)
  }

  unknown_at(at, buffers.size, instructions)
}

// Makes a routine that has no tables, and whose cells all start at 0.
pub fn Routine.new(buffer_sizes: [BufferSize], instructions: [Instruction]) -> Routine
    fails Malformed {
  claim never panics
  claim if succeeds {
    result.buffer_sizes == buffer_sizes
      and result.instructions == instructions
      and every at in 0..buffer_sizes.size { result.buffers[at] == :buffer(buffer_sizes[at], []) }
  }

  claim fails == any at in 0..instructions.size {
    unknown_at(at, buffer_sizes.size, instructions) is not none
  }

  claim if fails flaw {
    any at in 0..instructions.size { unknown_at(at, buffer_sizes.size, instructions) == flaw }
  }

  Routine.declaring(buffer_sizes.map(size => Declaration.buffer(size, [])), instructions)
}

pub fn Routine.declaring(buffers: [Declaration], instructions: [Instruction]) -> Routine
    fails Malformed {
  spec has_overfull = any buffer in 0..buffers.size { is_overfull(buffers[buffer]) }

  claim never panics
  claim if succeeds {
    result.buffers == buffers and result.instructions == instructions
  }

  claim fails
    == (has_overfull
      or any at in 0..instructions.size { flaw_at(at, buffers, instructions) is not none })

  claim if fails flaw {
    if has_overfull {
      flaw is :too_many_numbers(buffer) and buffer < buffers.size and is_overfull(buffers[buffer])
    } else {
      any at in 0..instructions.size { flaw_at(at, buffers, instructions) == flaw }
    }
  }

  check_declarations(buffers)
  for at, instruction in instructions {
    if not has_valid_target(instruction, instructions.size) { fail :unknown_target(at) }
    if not has_valid_buffer(instruction, buffers.size) { fail :unknown_buffer(at) }
    if instruction is :store(buffer, _, _) and buffers[buffer] is :table(_) {
      fail :store_to_table(at, buffer)
    }
  }

  Routine { buffers, buffer_sizes: buffers.map(each => each.size()), instructions }
}

pub fn check_declarations(buffers: [Declaration]) fails Malformed {
  for buffer, declaration in buffers {
    if declaration.numbers().size > declaration.size() { fail :too_many_numbers(buffer) }
  }
}

// Where the instruction at this position goes if it jumps. That's the end for a `stop`, and for one
// that never jumps.
internal fn Routine.jump_target(self, at: Size) -> Size {
  require at < @instructions.size
  claim result <= @instructions.size
  claim result == match @instructions[at] {
    :jump(target) | :branch(_, _, _, target) => target
    else => @instructions.size
  }

  @instructions[at].target() else @instructions.size
}

fn has_valid_target(instruction: Instruction, end: Size) -> Bool {
  target = instruction.target() else return true
  target <= end
}

fn has_valid_buffer(instruction: Instruction, buffer_count: Size) -> Bool {
  (buffer, _) = instruction.access() else return true
  buffer < buffer_count
}

spec fn stores_to_table(instruction: Instruction, buffers: [Declaration]) -> Bool {
  instruction is :store(buffer, _, _) and buffers.get(buffer) is some(:table(_))
}
