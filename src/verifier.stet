// Accepts a routine if its predicted ranges rule out every fault.

part proofs/verifier

import ./analysis { Predictions, predict }
import ./declaration { BufferSize }
import ./instruction { Buffer, Instruction, Operand, register_count }
import ./ranges { Ranges, admits }
import ./routine { Routine }
import ./semantics { Registers, faults, number_of }
import ./value { Value }

// Only `verify` makes one of these, so a controller that asks for one can't run an unchecked
// routine.
pub type Accepted { pub readonly routine: Routine, pub readonly predictions: Predictions }
  claim @predictions.hold_for(@routine) and @predictions == predict(@routine)
  claim every at in 0..@routine.instructions.size { is_safe(@routine, at, @predictions.before(at)) }

// Whether the instruction at this position can't fault, with any registers that are in these
// ranges.
pub spec fn is_safe(routine: Routine, at: Size, ranges: Ranges?) -> Bool {
  require at < routine.instructions.size

  every registers: Registers {
    if admits(ranges, registers) {
      not faults(routine.instructions[at], registers, routine.buffer_sizes)
    }
  }
}

// The first instruction that couldn't be proved safe, with the ranges just before it.
pub data Rejection { at: Size, instruction: Instruction, hazard: Hazard, ranges: Ranges }

pub type Hazard =
  | divisor(Value)                    // It may be zero.
  | index(Value, Buffer, BufferSize)  // It may be outside this buffer, which has this size.

Rejection is Shown {
  fn text(self) -> Text {
    match @hazard {
      :divisor(divisor) => "instruction {@at} may divide by zero: its divisor is {divisor}"
      :index(index, buffer, size) =>
        "instruction {@at} may index outside buffer {buffer}, of size {size}: its index is {index}"
    }
  }
}

// Whether this hazard is the instruction's own, holds the range of the operand that's in doubt, and
// shows a number that would fault.
pub spec fn Hazard.explains(
  self,
  instruction: Instruction,
  ranges: Ranges,
  buffer_sizes: [BufferSize],
) -> Bool {
  match instruction {
    :compute(_, _, :divide | :remainder, right) =>
      self is :divisor(divisor) and is_range_of(divisor, right, ranges) and divisor.has(0)
    :load(_, used, operand) | :store(used, operand, _) => self is :index(index, buffer, size)
      and buffer == used
      and buffer_sizes.get(used) == size
      and is_range_of(index, operand, ranges)
      and (index.low < 0 or index.high >= size)
    else => false
  }
}

spec fn is_range_of(value: Value, operand: Operand, ranges: Ranges) -> Bool {
  match operand {
    :register(register) => value == ranges.values[Int(register)]
    :number(number) => value.low == number and value.high == number
  }
}

// Whether a rejection names the first instruction that some registers within its predicted ranges
// would make fault, and gives those ranges.
pub spec fn is_first_doubt(
  rejection: Rejection,
  routine: Routine,
  predictions: Predictions,
) -> Bool {
  routine.instructions.get(rejection.at) == rejection.instruction
    and predictions.before(rejection.at) == rejection.ranges
    and not is_safe(routine, rejection.at, rejection.ranges)
    and every above in 0..rejection.at { is_safe(routine, above, predictions.before(above)) }
}

pub fn verify(take routine: Routine) -> Accepted fails Rejection {
  claim if succeeds { result.routine == old routine }
  claim if fails rejection { is_first_doubt(rejection, old routine, predict(old routine)) }
  claim if fails rejection {
    rejection.hazard.explains(rejection.instruction, rejection.ranges, (old routine).buffer_sizes)
  }

  predictions = predict(routine)
  for at, instruction in routine.instructions {
    ranges = predictions.before(at) else continue
    if hazard_of(instruction, ranges, routine.buffer_sizes) is some(hazard) {
      fail Rejection { at, instruction, hazard, ranges }
    }
  }

  Accepted { routine, predictions }
}

fn hazard_of(instruction: Instruction, ranges: Ranges, buffer_sizes: [BufferSize]) -> Hazard? {
  require if instruction.access() is some((buffer, _)) { buffer < buffer_sizes.size } else { true }
  claim every registers: Registers {
    if result is none and ranges.has(registers) { not faults(instruction, registers, buffer_sizes) }
  }

  claim if result is some(hazard) { hazard.explains(instruction, ranges, buffer_sizes) }
  claim if result is not none {
    any registers: Registers {
      ranges.has(registers) and faults(instruction, registers, buffer_sizes)
    }
  }

  if instruction is :compute(_, _, :divide | :remainder, right) {
    divisor = ranges.read(right)
    proof if divisor.has(0) { is_attained(ranges, right, 0) }
    return if divisor.has(0) { :divisor(divisor) } else { none }
  }

  (buffer, operand) = try instruction.access()
  (index, size) = (ranges.read(operand), buffer_sizes[buffer])
  proof is_attained(ranges, operand, index.low)
  proof is_attained(ranges, operand, index.high)
  if index.low < 0 or index.high >= size { :index(index, buffer, size) } else { none }
}
