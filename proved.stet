// The package's promises, stated about runs of the real interpreter. Each function makes the calls
// that a controller would, and claims how they turn out. Users can't import this file.

import ./greenhouse { Machine, Predictions, Routine, predict, verify }

// An accepted routine never indexes outside a buffer or divides by zero, which are the only two
// faults. There's a reading for each step, so this covers any run of any length.
pub fn accepted_routine_never_faults(routine: Routine, readings: [i32]) -> Bool {
  claim result

  accepted = verify(routine) catch _ { return true }
  var machine = Machine(routine)
  for reading in readings {
    invariant machine.routine == routine and is_predicted(machine, accepted.predictions)

    _ = machine.step(reading) catch _ { return false }
  }

  true
}

// Wherever a run has got to, its registers are within what was predicted there. That holds for a
// routine that isn't safe too, up to its fault.
pub fn run_stays_within_predictions(routine: Routine, readings: [i32]) -> Bool {
  claim result

  predictions = predict(routine)
  var machine = Machine(routine)
  for reading in readings {
    invariant machine.routine == routine and is_predicted(machine, predictions)

    _ = machine.step(reading) catch _ { break }
  }

  is_predicted(machine, predictions)
}

fn is_predicted(machine: Machine, predictions: Predictions) -> Bool {
  predictions.before(machine.at) is some(ranges) and ranges.has(machine.registers)
}
