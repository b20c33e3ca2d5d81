// Follows the numbers that are stored in a buffer back to where they're made. The rough guesses are
// made from these, and src/landmarks.stet says why they must stay as they are.

import ./instruction { Buffer, Instruction, Operand, Register }
import ./ranges { Ranges }
import ./routine { Routine }

// The positions of the instructions that have a hand in what's stored in a buffer.
pub data Origins {
  // Whether a number that's loaded from the buffer can go into one that's stored in it.
  is_circular: Bool = false,

  // Those that write or store it, at any point on its way.
  makers: List<Size> = [],

  // The makers whose result goes straight into a store.
  last_steps: List<Size> = [],

  // The branches that test it, whether or not they're reached yet, with the register that it's in.
  tests: List<(Size, Register)> = [],
}

pub spec fn Origins.fit(self, routine: Routine) -> Bool {
  end = routine.instructions.size
  (every at in @makers { at < end })
    and (every at in @last_steps { at < end })
    and (every test in @tests { test.0 < end })
}

// What it takes to follow a routine backward.
pub type Trails {
  // For each place, the instructions that lead straight to it.
  entrances: List<List<Size>>,

  // For each buffer, the stores to it.
  stores: List<List<Size>>,
}

pub spec fn Trails.fit(self, routine: Routine) -> Bool {
  end = routine.instructions.size
  @entrances.size == end + 1
    and @stores.size == routine.buffers.size
    and are_above(@entrances, end)
    and are_above(@stores, end)
}

spec fn are_above(lists: [List<Size>], end: Int) -> Bool {
  every list in lists {
    every at in list { at < end }
  }
}

pub fn Trails.new(routine: Routine) -> Trails {
  claim result.fit(routine)

  var entrances = List.filled(routine.instructions.size + 1, List<Size>())
  var stores = List.filled(routine.buffers.size, List<Size>())
  for at, instruction in routine.instructions {
    if instruction is not :jump(_) | :stop { entrances[at + 1].push(at) }
    if instruction.target() is some(target) { entrances[target].push(at) }
    if instruction is :store(buffer, _, _) { stores[buffer].push(at) }
  }

  Trails { entrances, stores }
}

// The trail ends at an instruction that `ranges` say isn't reached.
pub fn Trails.origins(self, routine: Routine, ranges: [Ranges?], buffer: Buffer) -> Origins {
  proved require @fit(routine) and buffer < @stores.size and ranges.size == @entrances.size
  claim never panics
  claim result.fit(routine)

  var origins = Origins {}, buffers = Set.of([buffer])

  // Each maker is looked at once, in the order found.
  var found = Set.of(@stores[buffer])
  for next in 0..routine.instructions.size {
    invariant every maker in found { maker < routine.instructions.size }
    invariant origins.fit(routine)

    if next >= found.size { break }
    at = found.key_at(next)
    origins.makers.push(at)
    if ranges[at] is none { continue }

    instruction = routine.instructions[at]
    if instruction is :load(_, loaded, _) {
      origins.is_circular |= loaded == buffer
      if buffers.add(loaded) { found.extend(@stores[loaded]) }
    }

    for input in inputs_of(instruction) {
      :register(register) = input else continue
      (route, writers) = @route_to(routine, at, register)
      for writer in writers {
        found.add(writer)
        if instruction is :store(_, _, _) { origins.last_steps.push(writer) }
      }

      add_tests(edit origins, routine, register, route)
    }
  }

  origins
}

// The operands that go into what an instruction writes or stores. An index isn't one of them.
fn inputs_of(instruction: Instruction) -> List<Operand> {
  match instruction {
    :store(_, _, value) | :set(_, value) => [value]
    :compute(_, left, _, right) => [left, right]
    else => []
  }
}

// Returns the places from which this register's number can get to `end` without being written over,
// and the instructions that write it.
fn Trails.route_to(
  self,
  routine: Routine,
  end: Size,
  register: Register,
) -> (Set<Size>, List<Size>) {
  proved require @fit(routine) and end < routine.instructions.size
  claim every at in result.0 { at < routine.instructions.size }
  claim every at in result.1 { at < routine.instructions.size }

  var route = Set.of([end]), writers = List<Size>()
  for next in 0..routine.instructions.size {
    // The route only has instructions, so each of its places has a list of entrances.
    invariant every at in route { at < routine.instructions.size }

    if next >= route.size { break }
    for from in @entrances[route.key_at(next)] {
      if routine.instructions[from].written() == register {
        writers.push(from)
      } else {
        route.add(from)
      }
    }
  }

  (route, writers)
}

// A test can only limit the register if one of its sides leaves the route. That leaves out the
// likes of `if hour == 6 { water }`, which would each cost a search.
fn add_tests(edit origins: Origins, routine: Routine, register: Register, route: Set<Size>) {
  proved require origins.fit(routine) and every at in route { at < routine.instructions.size }
  claim origins.fit(routine)

  for at in route {
    :branch(left, _, right, target) = routine.instructions[at] else continue
    if route.has(at + 1) and route.has(target) { continue }
    if left == register or right == :register(register) { origins.tests.push((at, register)) }
  }
}
