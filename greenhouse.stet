// Checks gardeners' control routines before they run.

pub module

import ./src/builder
import ./src/instruction
import ./src/machine
import ./src/routine

pub type Register = instruction.Register
pub type Sensor = instruction.Sensor
pub type Actuator = instruction.Actuator
pub type Buffer = instruction.Buffer
pub type Operand = instruction.Operand
pub type Operation = instruction.Operation
pub type Condition = instruction.Condition
pub type Instruction = instruction.Instruction

pub type BufferSize = routine.BufferSize
pub type Routine = routine.Routine
pub type Malformed = routine.Malformed

pub type Builder = builder.Builder
pub type Label = builder.Label
pub type LabelError = builder.LabelError

pub type Machine = machine.Machine
pub type Command = machine.Command
pub type Fault = machine.Fault
