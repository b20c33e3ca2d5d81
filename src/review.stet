// Chooses which routines are reviewed after the rough analysis.

import ./hazard { hazard_of }
import ./origins { Origins, Trails }
import ./predictions { Predictions }
import ./routine { Routine }
import ./value { Value }

// A review can take as long as the rough analysis did, so it's kept for a routine that would be
// turned away, or whose count in a cell could be set to nearly anything.
pub fn needs_review(routine: Routine, rough: Predictions) -> Bool {
  proved require rough.hold_for(routine)
  claim never panics

  for at, instruction in routine.instructions {
    here = rough.before(at) else continue
    if hazard_of(instruction, here, routine.buffer_sizes) is not none { return true }
  }

  if not rough.stored.any(has_run_away) { return false }
  trails = Trails(routine)
  any buffer in 0..rough.stored.size {
    has_run_away(rough.stored[buffer])
      and is_count(trails.origins(routine, rough.ranges, buffer), routine)
  }
}

// A history or a total of readings feeds itself too, but it has no limit to find.
fn is_count(origins: Origins, routine: Routine) -> Bool {
  origins.is_circular
    and not origins.makers.any(at => routine.instructions.get(at) is some(:sense(_, _)))
}

// A count that has lost its limit ends within a few steps of an end of the i32s.
fn has_run_away(stored: Value?) -> Bool {
  stored is some(value) and (value.low < -(1 << 30) or value.high > 1 << 30)
}
