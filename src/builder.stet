// Builds a routine by calls, with labels in place of positions.

import ./declaration { BufferSize, Declaration }
import ./instruction {
  Actuator, Buffer, Condition, Instruction, Operand, Operation, Register, Sensor,
}
import ./routine { Malformed, Routine, check_declarations }

// A place to jump to. It only has a meaning to the builder that made it.
pub type Label { number: Size }

// Each case holds the label's number, counting from 0 in the order that they were made.
pub type LabelError = never_placed(Size) | placed_twice(Size) | unknown(Size)

LabelError is Shown {
  fn text(self) -> Text {
    match self {
      :never_placed(number) => "label {number} is jumped to, but was never placed"
      :placed_twice(number) => "label {number} is placed twice"
      :unknown(number) => "label {number} belongs to another builder"
    }
  }
}

// Until `finish`, each jump holds its label's number in place of a target. A mistake is only
// reported there too, so that the other calls can't fail.
pub type Builder {
  buffers: List<Declaration> = [],
  instructions: List<Instruction> = [],
  label_count: Size = 0,
  placements: List<(Label, Size)> = [],
}

pub fn Builder.new() -> Builder { Builder {} }

// Declares a buffer with this many cells. The first ones start as `numbers`, and the rest at 0.
pub fn Builder.buffer(edit self, size: BufferSize, numbers: [i32] = []) -> Buffer {
  @buffers.push(:buffer(size, numbers))
  @buffers.size - 1
}

// Declares a buffer that has a cell for each number, and can't be stored to.
pub fn Builder.table(edit self, numbers: [i32]) -> Buffer {
  @buffers.push(:table(numbers))
  @buffers.size - 1
}

// Makes a label that will be placed later, for a forward jump.
pub fn Builder.label(edit self) -> Label {
  label = Label { number: @label_count }
  @label_count += 1
  label
}

// Puts a label before the next instruction.
pub fn Builder.place(edit self, label: Label) { @placements.push((label, @instructions.size)) }

// Makes a label and places it, as at the top of a loop.
pub fn Builder.label_here(edit self) -> Label {
  label = @label()
  @place(label)
  label
}

pub fn Builder.set(edit self, into: Register, value: Operand) {
  @instructions.push(:set(into, value))
}

pub fn Builder.compute(
  edit self,
  into: Register,
  left: Operand,
  operation: Operation,
  right: Operand,
) {
  @instructions.push(:compute(into, left, operation, right))
}

// Computes with a register's own value, as `+=` does.
pub fn Builder.update(edit self, register: Register, operation: Operation, right: Operand) {
  @compute(register, :register(register), operation, right)
}

pub fn Builder.sense(edit self, into: Register, sensor: Sensor) {
  @instructions.push(:sense(into, sensor))
}

pub fn Builder.drive(edit self, actuator: Actuator, level: Operand) {
  @instructions.push(:drive(actuator, level))
}

pub fn Builder.load(edit self, into: Register, buffer: Buffer, index: Operand) {
  @instructions.push(:load(into, buffer, index))
}

pub fn Builder.store(edit self, buffer: Buffer, index: Operand, value: Operand) {
  @instructions.push(:store(buffer, index, value))
}

pub fn Builder.jump(edit self, target: Label) { @instructions.push(:jump(target.number)) }

// Jumps if the condition holds, and otherwise carries on with the next instruction.
pub fn Builder.branch(
  edit self,
  left: Register,
  condition: Condition,
  right: Operand,
  target: Label,
) {
  @instructions.push(:branch(left, condition, right, target.number))
}

pub fn Builder.stop(edit self) { @instructions.push(:stop) }

// Whether the finished instruction is the one that was added, with its label's place as its target.
spec fn Builder.becomes(self, added: Instruction, finished: Instruction) -> Bool {
  match added {
    :jump(number) => finished is :jump(target) and @placements.has((Label { number }, target))
    :branch(left, condition, right, number) => finished is :branch(_, _, _, target)
      and finished == :branch(left, condition, right, target)
      and @placements.has((Label { number }, target))
    else => finished == added
  }
}

pub fn Builder.finish(self) -> Routine fails LabelError | Malformed {
  claim never panics
  claim if succeeds {
    result.buffers == @buffers
      and result.instructions.size == @instructions.size
      and every at in 0..@instructions.size { @becomes(@instructions[at], result.instructions[at]) }
  }

  // A jump to a bad label is a flaw in an instruction, so the declarations come before it.
  check_declarations(@buffers)
  positions = @label_positions()
  var instructions = copy @instructions
  for edit instruction in instructions {
    if edit instruction is :jump(target) | :branch(_, _, _, target) {
      position = positions.get(target) else fail LabelError.unknown(target)
      target = position else fail LabelError.never_placed(target)
    }
  }

  Routine.declaring(@buffers, instructions)
}

fn Builder.label_positions(self) -> List<Size?> {
  claim if succeeds {
    every number in 0..result.size {
      if result[number] is some(at) { @placements.has((Label { number }, at)) }
    }
  }

  var positions: List<Size?> = List.filled(@label_count, none)
  for (label, at) in @placements {
    edit position = positions.get(label.number) else fail LabelError.unknown(label.number)
    if position is not none { fail LabelError.placed_twice(label.number) }
    position = at
  }

  positions
}
