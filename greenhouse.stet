// Checks gardeners' control routines before they run.

pub module

must only panic explicitly

import ./src/analysis
import ./src/bits
import ./src/builder
import ./src/declaration
import ./src/hazard
import ./src/instruction
import ./src/machine
import ./src/predictions
import ./src/ranges
import ./src/routine
import ./src/value
import ./src/verifier

// Accepts a routine only if no run of it can index outside a buffer or divide by zero.
pub fn verify(take candidate: Routine) -> Accepted fails Rejection {
  claim terminates
  claim never panics
  claim if succeeds { result.routine == old candidate }
  claim if fails rejection {
    verifier.is_first_doubt(rejection, old candidate, predict(old candidate))
      and rejection.hazard.explains(
        rejection.instruction,
        rejection.ranges,
        (old candidate).buffer_sizes,
      )
  }

  verifier.verify(candidate)
}

// Works out what the registers may hold at each instruction, and what each buffer may hold, even in
// a routine that isn't safe.
pub fn predict(candidate: Routine) -> Predictions {
  claim terminates
  claim never panics

  analysis.predict(candidate)
}

pub type Register = instruction.Register
pub type Sensor = instruction.Sensor
pub type Actuator = instruction.Actuator
pub type Buffer = instruction.Buffer
pub type Operand = instruction.Operand
pub type Operation = instruction.Operation
pub type Condition = instruction.Condition
pub type Instruction = instruction.Instruction

pub type BufferSize = declaration.BufferSize
pub type Declaration = declaration.Declaration
pub type Routine = routine.Routine
pub type Malformed = routine.Malformed

pub type Builder = builder.Builder
pub type Label = builder.Label
pub type LabelError = builder.LabelError

pub type Machine = machine.Machine
pub type Command = machine.Command
pub type Fault = machine.Fault
pub type CellError = machine.CellError
pub type Unforeseen = machine.Unforeseen

pub type Accepted = verifier.Accepted
pub type Rejection = verifier.Rejection
pub type Hazard = hazard.Hazard
pub type Predictions = predictions.Predictions
pub type Ranges = ranges.Ranges
pub type Value = value.Value
pub type Bits = bits.Bits
