// A review's guess at where a growing number will stop, from predictions that are known to hold.
//
// A search that's under way has only seen what each step has given so far. Finished predictions say
// the most that it can ever give, even if they've lost the count itself. If r0 may be any number,
// `r0 % 7` still ends at 6, and a `+ 1` after that at 7. They also have the tests that a search has
// yet to reach, and the whole range of a limit that's still growing.

import ./contents { Contents }
import ./declaration { BufferSize }
import ./instruction { Register }
import ./loops { Loop }
import ./origins { Origins }
import ./predictions { Predictions }
import ./ranges { Ranges }
import ./routine { Routine }
import ./stretch { Landmark, add_neighbors, stretch }
import ./value { Value, has_all }

// Each stop takes a round, and there are enough rounds for this many at both ends.
const max_stops = 16

// A count that has no other stop left tries this one. It leaves room for a step not to wrap, so the
// next review can see where that step ends.
const far_stop = 1 << 24

pub type Hindsight {
  // For each instruction, the ends of what it may write, or the neighbors of what it may compare.
  marks: List<List<Landmark>>,
}

pub fn Hindsight.new(routine: Routine, known: Predictions) -> Hindsight {
  proved require known.hold_for(routine)
  claim never panics

  contents = Contents { stored: known.stored }
  var marks = List.filled(routine.instructions.size, List<Landmark>())
  for at, instruction in routine.instructions {
    var here = copy known.ranges[at] else continue
    if instruction is :branch(left, _, right, _) {
      add_neighbors(edit marks[at], here.get(left))
      add_neighbors(edit marks[at], here.read(right))
    }

    into = instruction.written() else continue
    if contents.advance(edit here, instruction, routine.buffers) {
      marks[at] = [here.get(into).low, here.get(into).high]
    }
  }

  Hindsight { marks }
}

// Guesses how far a register or a buffer will grow, now that it has got to `merged`. It's known not
// to grow past `most`. Its marks are already cut down to a few, so even in a hurry it skips none.
pub fn Hindsight.guess(
  self,
  influences: Influences,
  before: Value,
  merged: Value,
  most: Value?,
  buffer_sizes: [BufferSize],
  is_hurried: Bool,
) -> Value {
  claim has_all(result, merged)

  stops = if most is some(known) { @stops(influences, merged, known, is_hurried) } else { [] }
  stretch(before, merged, stops, buffer_sizes)
}

// If there are too many marks, the farthest are kept. Should those all be too far, the next review
// has a narrower `most`, and gets to the others.
fn Hindsight.stops(
  self,
  influences: Influences,
  merged: Value,
  most: Value,
  is_hurried: Bool,
) -> List<Landmark> {
  claim never panics

  var found = List<Landmark>()
  for at in influences.places {
    if @marks.get(at) is some(marks) { found.extend(marks) }
  }

  found.sort()
  found.dedup()
  below = found.filter(mark => most.low < mark <= merged.low)
  above = found.filter(mark => merged.high <= mark < most.high)
  var stops: List<Landmark> = [most.low, -far_stop, far_stop, most.high]
  stops.extend(below.first_items(max_stops))
  stops.extend(above.last_items(max_stops))

  // An end that's just what was looked up stays where it is, while there are rounds to spare. If it
  // were stretched, it would pick cells that it never does.
  if not is_hurried {
    for loaded in influences.loaded { stops.extend([loaded.low, loaded.high]) }
  }

  stops
}

// What has a hand in a number that's growing.
pub data Influences {
  // The positions of the instructions that write it or test it, at any point on its way.
  places: List<Int> = [],

  // What the loads among them have given so far.
  loaded: List<Value> = [],
}

pub fn loop_influences(body: Loop, register: Register) -> Influences {
  var found = Influences {}
  for at in body.places_that_matter(body.sources_of(register)) {
    found.places.push(body.top + at)
    if body.instructions[at] is :load(into, _, _) and body.ranges.get(at + 1) is some(some(after)) {
      found.loaded.push(after.get(into))
    }
  }

  found
}

// `ranges` are what the search has found so far.
pub fn buffer_influences(origins: Origins, routine: Routine, ranges: [Ranges?]) -> Influences {
  proved require origins.fit(routine) and ranges.size > routine.instructions.size

  var found = Influences {}
  for at in origins.makers {
    found.places.push(at)
    :load(into, _, _) = routine.instructions[at] else continue
    if ranges[at] is not none and ranges[at + 1] is some(after) {
      found.loaded.push(after.get(into))
    }
  }

  for (at, _) in origins.tests { found.places.push(at) }
  found
}
