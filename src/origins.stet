// Follows the numbers that are stored in a buffer back to where they're made, to guess where
// they'll stop growing. As with a loop's landmarks, a wrong guess can only get a safe routine
// rejected.

import ./instruction { Buffer, Operand, Register }
import ./landmarks { add_caps }
import ./loops { Influences }
import ./ranges { Ranges }
import ./routine { Routine }
import ./stretch { Landmark, add_neighbors }

pub data Origins {
  // Whether a number that's loaded from the buffer can go into one that's stored in it.
  is_circular: Bool = false,

  // The numbers that cap or test what's stored, anywhere on its way.
  landmarks: List<Landmark> = [],

  // Unlike the landmarks, these include the tests that haven't been reached yet.
  influences: Influences = Influences {},
}

// What it takes to follow a routine backward.
pub type Trails {
  // For each place, the instructions that lead straight to it.
  entrances: List<List<Size>>,

  // For each buffer, the stores to it.
  stores: List<List<Size>>,
}

pub spec fn Trails.fit(self, routine: Routine) -> Bool {
  end = routine.instructions.size
  @entrances.size == end + 1
    and @stores.size == routine.buffers.size
    and are_above(@entrances, end)
    and are_above(@stores, end)
}

spec fn are_above(lists: [List<Size>], end: Int) -> Bool {
  every list in lists {
    every at in list { at < end }
  }
}

pub fn Trails.new(routine: Routine) -> Trails {
  claim result.fit(routine)

  var entrances = List.filled(routine.instructions.size + 1, List<Size>())
  var stores = List.filled(routine.buffers.size, List<Size>())
  for at, instruction in routine.instructions {
    if instruction is not :jump(_) | :stop { entrances[at + 1].push(at) }
    if instruction.target() is some(target) { entrances[target].push(at) }
    if instruction is :store(buffer, _, _) { stores[buffer].push(at) }
  }

  Trails { entrances, stores }
}

// `ranges` are those that have been found so far, and `limits` are those that no run can leave.
pub fn Trails.origins(
  self,
  routine: Routine,
  ranges: [Ranges?],
  limits: [Ranges?],
  buffer: Buffer,
) -> Origins {
  proved require @fit(routine) and buffer < @stores.size
  proved require ranges.size == @entrances.size and limits.size == ranges.size
  claim never panics

  var origins = Origins {}, buffers = Set.of([buffer])

  // The instructions that have a hand in what's stored. Each is looked at once, in the order found.
  var makers = Set.of(@stores[buffer])
  for next in 0..routine.instructions.size {
    invariant every maker in makers { maker < routine.instructions.size }

    if next >= makers.size { break }
    at = makers.key_at(next)
    origins.influences.places.push(at)
    here = ranges[at] else continue
    var inputs = List<Operand>()
    match routine.instructions[at] {
      :store(_, _, value) | :set(_, value) => inputs.push(value)
      :compute(_, left, operation, right) => {
        inputs.extend([left, right])
        add_caps(edit origins.landmarks, operation, here.read(right))
        if operation is not :remainder {
          add_caps(edit origins.landmarks, operation, here.read(left))
        }
      }
      :load(into, loaded, _) => {
        if ranges[at + 1] is some(after) { origins.influences.loaded.push(after.get(into)) }
        origins.is_circular |= loaded == buffer
        if buffers.add(loaded) { makers.extend(@stores[loaded]) }
      }
      else => {}
    }

    for input in inputs {
      :register(register) = input else continue
      (route, writers) = @route_to(routine, at, register)
      add_tests(edit origins, routine, ranges, register, route)
      for writer in writers {
        makers.add(writer)

        // A number may be shifted or scaled after it's limited, so see where the last step can end.
        if routine.instructions[at] is :store(_, _, _)
            and limits[writer]?.after(routine.instructions[writer]) is some(widest) {
          origins.landmarks.extend([widest.get(register).low, widest.get(register).high])
        }
      }
    }
  }

  origins
}

// Returns the places from which this register's number can get to `end` without being written over,
// and the instructions that write it.
fn Trails.route_to(
  self,
  routine: Routine,
  end: Size,
  register: Register,
) -> (Set<Size>, List<Size>) {
  proved require @fit(routine) and end < routine.instructions.size
  claim every at in result.0 { at < routine.instructions.size }
  claim every at in result.1 { at < routine.instructions.size }

  var route = Set.of([end]), writers = List<Size>()
  for next in 0..routine.instructions.size {
    if next >= route.size { break }
    for from in @entrances[route.key_at(next)] {
      if routine.instructions[from].written() == register {
        writers.push(from)
      } else {
        route.add(from)
      }
    }
  }

  (route, writers)
}

// A test can only limit the register if one of its sides leaves the route. That leaves out the
// likes of `if hour == 6 { water }`, which would each cost a search.
fn add_tests(
  edit origins: Origins,
  routine: Routine,
  ranges: [Ranges?],
  register: Register,
  route: Set<Size>,
) {
  proved require ranges.size > routine.instructions.size
  proved require every at in route { at < routine.instructions.size }

  for at in route {
    :branch(left, _, right, target) = routine.instructions[at] else continue
    if route.has(at + 1) and route.has(target) { continue }
    if left == register or right == :register(register) { origins.influences.places.push(at) }
    here = ranges[at] else continue
    if left == register { add_neighbors(edit origins.landmarks, here.read(right)) }
    if right == :register(register) { add_neighbors(edit origins.landmarks, here.get(left)) }
  }
}
