// Accepts a routine if its predicted ranges rule out every fault.

import ./analysis { predict }
import ./hazard { Hazard, hazard_of }
import ./instruction { Instruction }
import ./predictions { Predictions }
import ./ranges { Ranges, admits }
import ./routine { Routine }
import ./semantics { Registers, faults }

// Only `verify` makes one of these, so a controller that asks for one can't run an unchecked
// routine.
pub type Accepted { pub readonly routine: Routine, pub readonly predictions: Predictions }
  claim @predictions.hold_for(@routine) and @predictions == predict(@routine)
  claim every at in 0..@routine.instructions.size { is_safe(@routine, at, @predictions.before(at)) }

// Whether the instruction at this position can't fault, with any registers that are in these
// ranges.
pub spec fn is_safe(routine: Routine, at: Size, ranges: Ranges?) -> Bool {
  require at < routine.instructions.size

  every registers: Registers {
    if admits(ranges, registers) {
      not faults(routine.instructions[at], registers, routine.buffer_sizes)
    }
  }
}

// The first instruction that couldn't be proved safe, with the ranges just before it.
pub data Rejection { at: Size, instruction: Instruction, hazard: Hazard, ranges: Ranges }

Rejection is Shown {
  fn text(self) -> Text {
    match @hazard {
      :divisor(divisor) => "instruction {@at} may divide by zero: its divisor is {divisor}"
      :index(index, buffer, size) =>
        "instruction {@at} may index outside buffer {buffer}, of size {size}: its index is {index}"
    }
  }
}

// Whether a rejection names the first instruction that some registers within its predicted ranges
// would make fault, and gives those ranges.
pub spec fn is_first_doubt(
  rejection: Rejection,
  routine: Routine,
  predictions: Predictions,
) -> Bool {
  routine.instructions.get(rejection.at) == rejection.instruction
    and predictions.before(rejection.at) == rejection.ranges
    and not is_safe(routine, rejection.at, rejection.ranges)
    and every above in 0..rejection.at { is_safe(routine, above, predictions.before(above)) }
}

pub fn verify(take routine: Routine) -> Accepted fails Rejection {
  claim if succeeds { result.routine == old routine }
  claim if fails rejection { is_first_doubt(rejection, old routine, predict(old routine)) }
  claim if fails rejection {
    rejection.hazard.explains(rejection.instruction, rejection.ranges, (old routine).buffer_sizes)
  }

  predictions = predict(routine)
  for at, instruction in routine.instructions {
    ranges = predictions.before(at) else continue
    if hazard_of(instruction, ranges, routine.buffer_sizes) is some(hazard) {
      fail Rejection { at, instruction, hazard, ranges }
    }
  }

  Accepted { routine, predictions }
}
