// Guesses where a register that grows in a loop will stop. A wrong guess can only get a safe
// routine rejected, since the analysis goes on until the ranges really do hold.

import ./instruction { Instruction, Operand, Operation, Register }
import ./ranges { Ranges }
import ./value { Value }

// An i32, or a number that's just outside their range.
pub type Landmark = Int where -(1 << 31) - 1 <= it <= (1 << 31) + 1

// The instructions from a backward jump's target, which is `top`, down to the jump, and the ranges
// before each.
pub data Loop { top: Size, instructions: [Instruction], ranges: [Ranges?] }
  where ranges.size == instructions.size

// What has a hand in a number that's growing.
pub data Influences {
  // The positions of the instructions that write it or test it, at any stage on its way.
  places: List<Int> = [],

  // What the loads among them have given so far.
  loaded: List<Value> = [],
}

// Whether the loop does arithmetic that can reach this register. If not, it only carries round what
// comes in from elsewhere, as a wait that's entered at its test does with an outer loop's counter.
pub fn Loop.computes(self, register: Register) -> Bool {
  sources = @sources_of(register)
  @instructions.any(each => each is :compute(into, _, _, _) and sources.has(:register(into)))
}

// Whether the register may grow as a load picks more and more cells, as when it follows a table's
// links.
pub fn Loop.looks_up(self, register: Register) -> Bool {
  sources = @sources_of(register)
  @instructions.any(each => each is :load(into, _, _) and sources.has(:register(into)))
}

// Returns the numbers that the loop compares this register with, or uses to cap or reset it. That
// includes those of the registers that it's computed from.
pub fn Loop.landmarks(self, register: Register) -> List<Landmark> {
  sources = @sources_of(register)
  var found = List<Landmark>()
  for at in @places_that_matter(sources) {
    ranges = @ranges[at] else continue
    match @instructions[at] {
      :set(_, :number(number)) => add_neighbors(edit found, Value.exactly(number))
      :compute(into, left, operation, right) => {
        cap = if left is :number(_) or right == :register(into) { left } else { right }
        add_caps(edit found, operation, ranges.read(cap))
      }
      :branch(left, _, right, _) => {
        if sources.has(:register(left)) { add_neighbors(edit found, ranges.read(right)) }
        if sources.has(right) { add_neighbors(edit found, ranges.get(left)) }
      }
      else => {}
    }
  }

  found
}

pub fn Loop.influences(self, register: Register) -> Influences {
  var found = Influences {}
  for at in @places_that_matter(@sources_of(register)) {
    found.places.push(@top + at)
    if @instructions[at] is :load(into, _, _) and @ranges.get(at + 1) is some(some(after)) {
      found.loaded.push(after.get(into))
    }
  }

  found
}

// Returns where in the loop a source can be limited, whether or not that's reached yet.
fn Loop.places_that_matter(self, sources: RegisterSet) -> List<Size> {
  claim every at in result { at < @instructions.size }

  var places = List<Size>()

  // The nearest instruction below that writes a source, or decides whether one is written.
  var next_that_matters = @instructions.size
  for at, instruction in reverse @instructions {
    // A jump over instructions that don't matter can't limit the register. Each landmark costs a
    // pass over the loop, so it pays to leave out the likes of `if hour == 6 { water }`.
    if instruction.target() is some(target) and at < target - @top <= next_that_matters { continue }

    if can_limit(instruction, sources) {
      // This counts even if it isn't reached yet, since a reset is only reached once the limit is.
      places.push(at)
      next_that_matters = at
    } else if instruction is :branch(_, _, _, _) and @ranges[at] is not none {
      // Whatever it compares, a branch that's reached may lead to the register's next step.
      next_that_matters = at
    }
  }

  places
}

// The register, and those whose values can reach it within one pass of the loop.
fn Loop.sources_of(self, register: Register) -> RegisterSet {
  var sources = RegisterSet {}
  sources.add(:register(register))
  for instruction in reverse @instructions {
    if instruction is :set(into, value) and sources.has(:register(into)) { sources.add(value) }
    if instruction is :compute(into, left, _, right) and sources.has(:register(into)) {
      sources.add(left)
      sources.add(right)
    }
  }

  sources
}

// Whether this instruction can keep a source's number from going on to the next one.
fn can_limit(instruction: Instruction, sources: RegisterSet) -> Bool {
  match instruction {
    :set(into, _) | :compute(into, _, _, _) | :sense(into, _) | :load(into, _, _) =>
      sources.has(:register(into))
    :branch(left, _, right, _) => sources.has(:register(left)) or sources.has(right)
    :jump(_) | :stop => true
    :drive(_, _) | :store(_, _, _) => false
  }
}

// The farthest that an operation's result goes, if this operand limits it.
pub fn add_caps(edit found: List<Landmark>, operation: Operation, cap: Value) {
  if operation is :minimum | :maximum | :bit_and { found.extend([cap.low, cap.high]) }
  if operation is :remainder { found.extend([1 - Int(cap.high), Int(cap.high) - 1]) }
}

// A counter stops at its limit or its reset, or one away, depending on where its step comes.
pub fn add_neighbors(edit found: List<Landmark>, limit: Value) {
  for end in [limit.low, limit.high] { found.extend([Int(end) - 1, end, Int(end) + 1]) }
}

type RegisterSet { mask: u32 = 0 }

fn RegisterSet.add(edit self, operand: Operand) {
  if operand is :register(register) { @mask |= 1 << Int(register) }
}

fn RegisterSet.has(self, operand: Operand) -> Bool {
  operand is :register(register) and (@mask >> Int(register)) & 1 == 1
}
