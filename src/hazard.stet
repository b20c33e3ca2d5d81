// Says whether an instruction may fault, given the ranges before it.

part proofs/hazard

import ./declaration { BufferSize }
import ./instruction { Buffer, Instruction, Operand, register_count }
import ./ranges { Ranges }
import ./semantics { Registers, faults, number_of }
import ./value { Value }

pub type Hazard =
  | divisor(Value)                    // It may be zero.
  | index(Value, Buffer, BufferSize)  // It may be outside this buffer, which has this size.

// Whether this hazard is the instruction's own, holds the range of the operand that's in doubt, and
// shows a number that would fault.
pub spec fn Hazard.explains(
  self,
  instruction: Instruction,
  ranges: Ranges,
  buffer_sizes: [BufferSize],
) -> Bool {
  match instruction {
    :compute(_, _, :divide | :remainder, right) =>
      self is :divisor(divisor) and is_range_of(divisor, right, ranges) and divisor.has(0)
    :load(_, used, operand) | :store(used, operand, _) => self is :index(index, buffer, size)
      and buffer == used
      and buffer_sizes.get(used) == size
      and is_range_of(index, operand, ranges)
      and (index.low < 0 or index.high >= size)
    else => false
  }
}

spec fn is_range_of(value: Value, operand: Operand, ranges: Ranges) -> Bool {
  match operand {
    :register(register) => value == ranges.values[Int(register)]
    :number(number) => value.low == number and value.high == number
  }
}

pub fn hazard_of(instruction: Instruction, ranges: Ranges, buffer_sizes: [BufferSize]) -> Hazard? {
  require if instruction.access() is some((buffer, _)) { buffer < buffer_sizes.size } else { true }
  claim every registers: Registers {
    if result is none and ranges.has(registers) { not faults(instruction, registers, buffer_sizes) }
  }

  claim if result is some(hazard) { hazard.explains(instruction, ranges, buffer_sizes) }
  claim if result is not none {
    any registers: Registers {
      ranges.has(registers) and faults(instruction, registers, buffer_sizes)
    }
  }

  if instruction is :compute(_, _, :divide | :remainder, right) {
    divisor = ranges.read(right)
    proof if divisor.has(0) { is_attained(ranges, right, 0) }
    return if divisor.has(0) { :divisor(divisor) } else { none }
  }

  (buffer, operand) = try instruction.access()
  (index, size) = (ranges.read(operand), buffer_sizes[buffer])
  proof is_attained(ranges, operand, index.low)
  proof is_attained(ranges, operand, index.high)
  if index.low < 0 or index.high >= size { :index(index, buffer, size) } else { none }
}
