// The package's promises, stated about runs of the real interpreter. Each function makes the calls
// that a controller would, and claims how they turn out. Users can't import this file.

import ./greenhouse {
  Buffer, Command, Fault, Hazard, Machine, Predictions, Register, Routine, Sensor, predict, verify,
}
import ./src/analysis { predict_blindly, predict_roughly }
import ./src/ranges { includes }
import ./src/verifier { is_safe }

pub type Action = step(i32) | set(Int, Int, i32)

// An accepted routine never indexes outside a buffer or divides by zero, which are the only two
// faults, and stays within its predictions. There's an action for each step, with its reading, and
// for each set that a controller tries in between, so this covers any run of any length.
pub fn accepted_routine_never_faults(upload: Routine, actions: [Action]) -> Bool {
  claim result
  claim never panics
  claim terminates

  accepted = verify(upload) catch _ { return true }
  var machine = Machine(accepted.routine)
  for action in actions {
    match action {
      :step(reading) => _ = machine.step(reading) catch _ { return false }
      :set(buffer, index, number) => machine.set_cell(buffer, index, number) catch _ {}
    }
  }

  is_predicted(machine, accepted.predictions)
}

// Wherever a run has got to, its registers are within what was predicted there. That holds for a
// routine that isn't safe too, up to its fault.
pub fn run_stays_within_predictions(routine: Routine, readings: [i32]) -> Bool {
  claim result

  predictions = predict(routine)
  var machine = Machine(routine)
  for reading in readings {
    // The predictions hold at the start, and no step can leave them.
    invariant machine.routine == routine and is_predicted(machine, predictions)

    _ = machine.step(reading) catch _ { break }
  }

  is_predicted(machine, predictions)
}

// The other promises trust `has`. This one reads a prediction as a user would, by its fields, and
// holds of every machine, however it was run.
pub proof fn register_fits_its_fields(machine: Machine, register: Register, bit: Int) {
  require 0 <= bit < 32

  spec number = machine.read(:register(register))
  spec is_set = (number >> bit) & 1 == 1

  claim predict(machine.routine).before(machine.at)?.get(register) is some(value)
    and value.low <= number <= value.high
    and (not value.skips_zero or number != 0)
    and ((value.bits.ones >> bit) & 1 == 0 or is_set)
    and ((value.bits.zeros >> bit) & 1 == 0 or not is_set)
}

// Whatever any cell of any machine holds is within its buffer's value.
pub proof fn cell_fits_its_buffer(machine: Machine, buffer: Buffer, index: i32) {
  require buffer < machine.routine.buffer_sizes.size
  require 0 <= index < machine.routine.buffer_sizes[buffer]
  claim predict(machine.routine).buffer(buffer) is some(value)
    and value.has(machine.held_in(buffer, index))
}

// However a machine has been run, its tables are as they were declared.
pub proof fn table_never_changes(machine: Machine, buffer: Buffer, index: i32) {
  claim if machine.routine.buffers.get(buffer) is some(:table(numbers))
      and 0 <= index < numbers.size {
    machine.held_in(buffer, index) == numbers[index]
  }
}

// A number that was read from a cell can be set in that cell of any machine for the same routine,
// whatever either has been through, and is then what's read there.
pub fn what_was_read_can_be_set(
  source: Machine,
  edit target: Machine,
  buffer: Int,
  index: Int,
) -> Bool {
  require source.routine == target.routine
  claim result

  // Both machines answer to these predictions, and the source is within them.
  predictions = predict(source.routine)
  prove is_predicted(source, predictions)
  number = source.read_cell(buffer, index) catch _ { return true }
  target.set_cell(buffer, index, number) catch _ { return false }
  read_back = target.read_cell(buffer, index) catch _ { return false }
  read_back == number
}

// A later stage never counts against a routine. If the blind analysis shows it to be safe, or the
// rough one does, it's accepted.
pub fn routine_shown_safe_is_accepted(routine: Routine) -> Bool {
  claim result or has_doubt(routine, predict_blindly(routine))
  claim result or has_doubt(routine, predict_roughly(routine))

  (blind, rough) = (predict_blindly(routine), predict_roughly(routine))
  predictions = predict(routine)
  _ = verify(routine) catch rejection {
    prove includes(blind.before(rejection.at), predictions.before(rejection.at))
    prove includes(rough.before(rejection.at), predictions.before(rejection.at))
    return false
  }

  true
}

spec fn has_doubt(routine: Routine, predictions: Predictions) -> Bool {
  any at in 0..routine.instructions.size { not is_safe(routine, at, predictions.before(at)) }
}

// A gardener isn't sent after the wrong number. If a run really faults, the routine is rejected at
// that instruction or above it. If it's at that one, the hazard has what the run tripped on.
pub fn rejection_accounts_for_fault(routine: Routine, readings: [i32]) -> Bool {
  claim result

  predictions = predict(routine)
  var machine = Machine(routine)
  for reading in readings {
    _ = machine.step(reading) catch fault {
      prove is_predicted(machine, predictions)
      _ = verify(routine) catch rejection {
        prove rejection.at <= machine.at
        return rejection.at < machine.at
          or (rejection.at == machine.at and warns_of(rejection.hazard, fault, routine))
      }

      return false
    }
  }

  true
}

fn warns_of(hazard: Hazard, fault: Fault, routine: Routine) -> Bool {
  match fault {
    :division_by_zero => hazard is :divisor(divisor) and divisor.has(0)
    :outside_buffer(buffer, index) => hazard is :index(indexes, named, size)
      and indexes.has(index)
      and named == buffer
      and routine.buffer_sizes.get(buffer) == size
  }
}

fn is_predicted(machine: Machine, predictions: Predictions) -> Bool {
  predictions.before(machine.at) is some(ranges) and ranges.has(machine.registers)
}

// Stands for any controller's sensors and actuators. Each call may give any number, or fail.
pub port Hardware {
  sense(sensor: Sensor) -> i32 fails Outage
  drive(command: Command) fails Outage
}

pub data Outage {}

// A controller that does as README.md shows never meets a fault, however many turns it gives the
// routine, and even if it carries on after its hardware has failed.
pub fn controller_never_faults(upload: Routine, turns: [Size]) -> Bool {
  claim result
  claim never panics
  claim terminates

  accepted = verify(upload) catch _ { return true }
  predictions = accepted.predictions
  var machine = Machine(accepted.routine)
  for max_steps in turns {
    invariant machine.routine == upload

    run_on_hardware(edit machine, max_steps) catch problem {
      if problem is not Outage(_) { return false }
    }
  }

  is_predicted(machine, predictions)
}

// The same goes for the predictions of a routine that isn't safe, even after its fault.
pub fn controller_stays_within_predictions(upload: Routine, turns: [Size]) -> Bool {
  claim result

  var machine = Machine(upload)
  for max_steps in turns {
    run_on_hardware(edit machine, max_steps) catch _ {}
  }

  is_predicted(machine, predict(upload))
}

// A run that did nothing would keep those promises too, so this says what `Machine.run` does do.
pub fn run_on_hardware(edit machine: Machine, max_steps: Size) {
  // It takes the steps that it's given, unless the routine stops first.
  claim Machine.step.calls.size <= max_steps
  claim if succeeds {
    Machine.step.calls.size == max_steps or machine.at >= machine.routine.instructions.size
  }

  // Each step starts where the last one left off, and only the steps change the machine.
  claim before Machine.step(stepped, _) { is_as_last_left(stepped, old machine) }
  claim if succeeds or fails Outage(_) { is_as_last_left(machine, old machine) }

  // A `sense` gets the latest reading, which came from its own sensor.
  claim before Machine.step(stepped, reading) {
    if stepped.routine.instructions.get(stepped.at) is some(:sense(_, sensor)) {
      last Hardware.sense(asked) returned answer and asked == sensor and answer == reading
    }
  }

  // The hardware only gets the command that the machine is at, and takes it before the machine goes
  // on. So if it fails, the next call starts with the same command.
  claim before Hardware.drive(command) {
    (Machine.step never called and command_due(old machine) == command)
      or (last Machine.step(left) returned _ and command_due(left) == command)
  }

  claim before Machine.step(stepped, _) {
    if command_due(stepped) is some(due) {
      last Hardware.drive(taken) returned _
        and taken == due
        and Hardware.drive.calls.size == commands_passed() + 1
    }
  }

  // Each command is sent once, and a failure ends the call.
  claim before Hardware.drive(_) { Hardware.drive.calls.size == commands_passed() }
  claim before Hardware.sense(_) { Hardware.drive never failed _ }
  claim before Machine.step(_, _) { Hardware.drive never failed _ }
  claim if Hardware.drive failed _ { fails Outage }
  claim if succeeds { Hardware.drive.calls.size == commands_passed() }

  // However the call ends, the machine has gone past just as many commands as the hardware took.
  claim Hardware.drive.calls.count(call => call.result is not none) == commands_passed()

  machine.run(max_steps, sensor => Hardware.sense(sensor), command => Hardware.drive(command))
}

spec fn is_as_last_left(machine: Machine, at_first: Machine) -> Bool {
  (Machine.step never called and identical(machine, at_first))
    or (last Machine.step(left) returned _ and identical(machine, left))
}

spec fn command_due(machine: Machine) -> Command? {
  :drive(actuator, level) = try machine.routine.instructions.get(machine.at) else return none
  Command { actuator, level: machine.read(level) }
}

spec fn commands_passed() -> Int {
  Machine.step.calls.count(call => call.result is some(some(_)))
}
