// Follows a register back round its loop, to the instructions that have a hand in it. The rough
// guesses are made from these, and src/landmarks.stet says why they must stay as they are.

import ./instruction { Instruction, Operand, Register }
import ./ranges { Ranges }

// The instructions from a backward jump's target, which is `top`, down to the jump, and the ranges
// before each.
pub data Loop { top: Size, instructions: [Instruction], ranges: [Ranges?] }
  where ranges.size == instructions.size

// Whether the loop does arithmetic that can reach this register. If not, it only carries round what
// comes in from elsewhere, as a wait that's entered at its test does with an outer loop's counter.
pub fn Loop.computes(self, register: Register) -> Bool {
  sources = @sources_of(register)
  @instructions.any(each => each is :compute(into, _, _, _) and sources.has(:register(into)))
}

// Whether the register may grow as a load picks more and more cells, as when it follows a table's
// links.
pub fn Loop.looks_up(self, register: Register) -> Bool {
  sources = @sources_of(register)
  @instructions.any(each => each is :load(into, _, _) and sources.has(:register(into)))
}

// Returns where in the loop a source can be limited, whether or not that's reached yet.
pub fn Loop.places_that_matter(self, sources: RegisterSet) -> List<Size> {
  claim every at in result { at < @instructions.size }

  var places = List<Size>()

  // The nearest instruction below that writes a source, or decides whether one is written.
  var next_that_matters = @instructions.size
  for at, instruction in reverse @instructions {
    // A jump over instructions that don't matter can't limit the register. Each landmark costs a
    // pass over the loop, so it pays to leave out the likes of `if hour == 6 { water }`.
    if instruction.target() is some(target) and at < target - @top <= next_that_matters { continue }

    if can_limit(instruction, sources) {
      // This counts even if it isn't reached yet, since a reset is only reached once the limit is.
      places.push(at)
      next_that_matters = at
    } else if instruction is :branch(_, _, _, _) and @ranges[at] is not none {
      // Whatever it compares, a branch that's reached may lead to the register's next step.
      next_that_matters = at
    }
  }

  places
}

// The register, and those whose values can reach it within one pass of the loop.
pub fn Loop.sources_of(self, register: Register) -> RegisterSet {
  var sources = RegisterSet {}
  sources.add(:register(register))
  for instruction in reverse @instructions {
    if instruction is :set(into, value) and sources.has(:register(into)) { sources.add(value) }
    if instruction is :compute(into, left, _, right) and sources.has(:register(into)) {
      sources.add(left)
      sources.add(right)
    }
  }

  sources
}

// Whether this instruction can keep a source's number from going on to the next one.
fn can_limit(instruction: Instruction, sources: RegisterSet) -> Bool {
  match instruction {
    :set(into, _) | :compute(into, _, _, _) | :sense(into, _) | :load(into, _, _) =>
      sources.has(:register(into))
    :branch(left, _, right, _) => sources.has(:register(left)) or sources.has(right)
    :jump(_) | :stop => true
    :drive(_, _) | :store(_, _, _) => false
  }
}

pub type RegisterSet { mask: u32 = 0 }

fn RegisterSet.add(edit self, operand: Operand) {
  if operand is :register(register) { @mask |= 1 << Int(register) }
}

pub fn RegisterSet.has(self, operand: Operand) -> Bool {
  operand is :register(register) and (@mask >> Int(register)) & 1 == 1
}
