// Guesses where a growing number will stop, from predictions that are already known to hold.
//
// A search that's under way has only seen what each step has given so far. Finished predictions say
// the most that it can ever give, even if they've lost the count itself. If r0 may be any number,
// `r0 % 7` still ends at 6, and a `+ 1` after that at 7. They also have the tests that a search has
// yet to reach, and the whole range of a limit that's still growing.

import ./contents { Contents }
import ./landmarks { Influences, Landmark, add_neighbors }
import ./predictions { Predictions }
import ./routine { Routine }
import ./value { Value }

// Each stop takes a round, and there are enough rounds for this many at both ends.
const max_stops = 16

// A count that has no other stop left tries this one. It leaves room for a step not to wrap, so the
// next review can see where that step ends.
const far_stop = 1 << 24

pub type Hindsight {
  // For each instruction, the ends of what it may write, or the neighbors of what it may compare.
  marks: List<List<Landmark>>,
}

pub fn Hindsight.new(routine: Routine, known: Predictions) -> Hindsight {
  proved require known.hold_for(routine)
  claim never panics

  contents = Contents { stored: known.stored }
  var marks = List.filled(routine.instructions.size, List<Landmark>())
  for at, instruction in routine.instructions {
    var here = copy known.ranges[at] else continue
    if instruction is :branch(left, _, right, _) {
      add_neighbors(edit marks[at], here.get(left))
      add_neighbors(edit marks[at], here.read(right))
    }

    into = instruction.written() else continue
    if contents.advance(edit here, instruction, routine.buffers) {
      marks[at] = [here.get(into).low, here.get(into).high]
    }
  }

  Hindsight { marks }
}

// Returns the stops for a number that has grown to `merged`, and can't grow past `limit`. If there
// are too many, the farthest are kept. Should those all be too far, the next review has a nearer
// limit, and gets to the others.
pub fn Hindsight.landmarks(
  self,
  influences: Influences,
  merged: Value,
  limit: Value?,
  is_hurried: Bool,
) -> List<Landmark> {
  claim never panics

  most = limit else return []
  var found = List<Landmark>()
  for at in influences.places {
    if @marks.get(at) is some(marks) { found.extend(marks) }
  }

  found.sort()
  found.dedup()
  below = found.filter(mark => most.low < mark <= merged.low)
  above = found.filter(mark => merged.high <= mark < most.high)
  var stops: List<Landmark> = [most.low, -far_stop, far_stop, most.high]
  stops.extend(below.first_items(max_stops))
  stops.extend(above.last_items(max_stops))

  // An end that's just what was looked up stays where it is, while there are rounds to spare. If it
  // were stretched, it would pick cells that it never does.
  if not is_hurried {
    for loaded in influences.loaded { stops.extend([loaded.low, loaded.high]) }
  }

  stops
}
