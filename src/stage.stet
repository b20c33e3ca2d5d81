// Says which of the three analyses is running, and holds what it was told by the one before.

import ./hindsight { Hindsight }
import ./instruction { Buffer }
import ./predictions { Predictions }
import ./ranges { Ranges, admits }
import ./routine { Routine }
import ./semantics { Registers }
import ./value { Value }

// After the first, each stays within predictions that are already known to hold.
pub type Stage =
  | blind                           // Every load gives any number.
  | rough(Predictions)              // A load gives what its buffer may hold.
  | review(Predictions, Hindsight)  // The known predictions also say where to widen to.

pub fn Stage.reviewing(routine: Routine, take known: Predictions) -> Stage {
  proved require known.hold_for(routine)
  claim result.known() == old known

  hindsight = Hindsight(routine, known)
  :review(known, hindsight)
}

// The same stage, for another try within tighter predictions.
pub fn Stage.knowing(self, routine: Routine, take known: Predictions) -> Stage {
  proved require known.hold_for(routine)
  claim result.known() == old known

  if self is :review(_, _) { Stage.reviewing(routine, known) } else { :rough(known) }
}

pub fn Stage.known(self) -> read Predictions? {
  match self {
    :blind => none
    :rough(known) | :review(known, _) => known
  }
}

// All that could ever be stored in this buffer, as far as is known.
pub fn Stage.most_stored(self, buffer: Buffer) -> Value? {
  known = @known() else return Value.anything()
  try known.stored.get(buffer)
}

pub spec fn Stage.allows(self, at: Size, registers: Registers) -> Bool {
  known = @known() else return true
  admits(known.before(at), registers)
}

// Leaves out what's known not to happen at this place. Returns false if that's all of the ranges.
pub fn Stage.keep_possible(self, edit ranges: Ranges, at: Size) -> Bool {
  claim every registers: Registers {
    (result and ranges.has(registers)) == ((old ranges).has(registers) and @allows(at, registers))
  }

  known = @known() else return true
  known.ranges.get(at) is some(some(possible)) and ranges.keep_within(possible)
}
