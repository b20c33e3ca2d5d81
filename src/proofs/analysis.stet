// Why the predictions hold once a search has settled.

part of analysis

// Whether the search has nothing left to do, and these are the ranges that it found.
spec fn has_found(
  routine: Routine,
  search: Search,
  stage: Stage,
  assumed: [Value?],
  ranges: [Ranges?],
) -> Bool {
  search.is_valid(routine, stage, assumed)
    and search.is_done_above(routine.instructions.size)
    and ranges.size == routine.instructions.size + 1
    and every at in 0..ranges.size { ranges[at] == search.before(at, stage) }
}

// A step from ranges that are within both the search's and the known ones stays within both.
proof fn holds_within(
  routine: Routine,
  search: Search,
  stage: Stage,
  known: Predictions,
  assumed: [Value?],
  found: [Value?],
  ranges: [Ranges?],
  stored: [Value?],
) {
  require stage.known() == known, known.hold_for(routine)
  require has_found(routine, search, stage, assumed, ranges)
  require stored.size == routine.buffers.size, found.size == stored.size
  require every at in 0..routine.instructions.size {
    covers_store(routine.instructions[at], search.before(at, stage), found)
  }

  require every buffer in 0..stored.size {
    stored[buffer] == intersect_either(found[buffer], known.stored[buffer])
      and has_all(assumed[buffer], stored[buffer])
  }

  claim are_closed(routine, ranges, stored)
  claim every at in 0..ranges.size { includes(known.ranges[at], ranges[at]) }

  prove every at in 0..ranges.size { is_overlap(ranges[at], search.ranges[at], known.ranges[at]) }
  prove every at in 0..routine.instructions.size {
    leads_into(routine, at, ranges[at], ranges, stored)
  } by {
    step_stays_in_both(
      routine, at, search.ranges, assumed, known.ranges, known.stored, ranges, stored,
    )
  }
}

spec fn is_overlap(both: Ranges?, first: Ranges?, second: Ranges?) -> Bool {
  every registers: Registers {
    admits(both, registers) == (admits(first, registers) and admits(second, registers))
  }
}

proof fn step_stays_in_both(
  routine: Routine,
  at: Size,
  first: [Ranges?],
  first_stored: [Value?],
  second: [Ranges?],
  second_stored: [Value?],
  both: [Ranges?],
  stored: [Value?],
) {
  require at < routine.instructions.size, both.size == routine.instructions.size + 1
  require first.size == both.size, second.size == both.size, stored.size == routine.buffers.size
  require first_stored.size == stored.size, second_stored.size == stored.size
  require every place in 0..both.size { is_overlap(both[place], first[place], second[place]) }
  require every buffer in 0..stored.size {
    has_all(first_stored[buffer], stored[buffer]) and has_all(second_stored[buffer], stored[buffer])
  }

  require leads_into(routine, at, both[at], first, first_stored)
  require leads_into(routine, at, second[at], second, second_stored)
  claim leads_into(routine, at, both[at], both, stored)
}
