// What one instruction may do to the registers, for any readings and whatever the buffers hold.
// It's only for claims: the interpreter is proved to keep to it, and the analysis to allow for it.

import ./declaration { BufferSize }
import ./instruction { Instruction, Operand, Register, register_count }

pub type Registers = [i32; register_count]

pub spec fn number_of(operand: Operand, registers: Registers) -> i32 {
  match operand {
    :register(register) => registers[Int(register)]
    :number(number) => number
  }
}

// Whether a run can go on to the next instruction with these registers.
pub spec fn can_advance(instruction: Instruction, before: Registers, after: Registers) -> Bool {
  match instruction {
    :set(into, value) =>
      only_changes(into, before, after) and after[Int(into)] == number_of(value, before)
    :compute(into, left, operation, right) => only_changes(into, before, after)
      and operation.apply(number_of(left, before), number_of(right, before)) == after[Int(into)]
    :sense(into, _) | :load(into, _, _) => only_changes(into, before, after)
    :drive(_, _) | :store(_, _, _) => after == before
    :branch(left, condition, right, _) =>
      after == before and not condition.holds(before[Int(left)], number_of(right, before))
    :jump(_) | :stop => false
  }
}

pub spec fn only_changes(register: Register, before: Registers, after: Registers) -> Bool {
  every at in 0..register_count { at == Int(register) or after[at] == before[at] }
}

// A jump changes no register. A `stop` counts as a jump to the end.
pub spec fn jumps(instruction: Instruction, registers: Registers) -> Bool {
  if instruction is :branch(left, condition, right, _) {
    condition.holds(registers[Int(left)], number_of(right, registers))
  } else {
    instruction is :jump(_) | :stop
  }
}

// Whether the instruction would divide by zero, or index outside a buffer.
pub spec fn faults(
  instruction: Instruction,
  registers: Registers,
  buffer_sizes: [BufferSize],
) -> Bool {
  match instruction {
    :compute(_, _, :divide | :remainder, divisor) => number_of(divisor, registers) == 0
    :load(_, buffer, index) | :store(buffer, index, _) =>
      not (buffer < buffer_sizes.size and 0 <= number_of(index, registers) < buffer_sizes[buffer])
    else => false
  }
}
