// What's known about all the registers at one place, and how one instruction changes that.

import ./arithmetic
import ./instruction { Condition, Instruction, Operand, Register, register_count }
import ./narrowing { narrow, opposite, swapped }
import ./semantics { Registers, can_advance, jumps, number_of }
import ./value { Value }

pub data Ranges { values: [Value; register_count] }

// Whether a machine may have these registers, where none stands for a place that's never reached.
pub spec fn admits(possible: Ranges?, registers: Registers) -> Bool {
  possible is some(ranges) and ranges.has(registers)
}

pub spec fn includes(wider: Ranges?, narrower: Ranges?) -> Bool {
  every registers: Registers {
    if admits(narrower, registers) { admits(wider, registers) }
  }
}

// Whether `next` allows for every run that goes on from `here` to the next instruction.
pub spec fn covers_advance(instruction: Instruction, here: Ranges?, next: Ranges?) -> Bool {
  every before: Registers {
    every after: Registers {
      if admits(here, before) and can_advance(instruction, before, after) { admits(next, after) }
    }
  }
}

// Whether `target` allows for every run that jumps from `here`.
pub spec fn covers_jump(instruction: Instruction, here: Ranges?, target: Ranges?) -> Bool {
  every registers: Registers {
    if admits(here, registers) and jumps(instruction, registers) { admits(target, registers) }
  }
}

internal fn Ranges.at_start() -> Ranges {
  claim result.has([0; register_count])

  Ranges { values: [Value.exactly(0); register_count] }
}

pub fn Ranges.get(self, register: Register) -> Value { @values[Int(register)] }

pub fn Ranges.read(self, operand: Operand) -> Value {
  claim every registers: Registers {
    if @has(registers) { result.has(number_of(operand, registers)) }
  }

  match operand {
    :register(register) => @get(register)
    :number(number) => Value.exactly(number)
  }
}

// Whether each register's number is one that's predicted for it.
pub fn Ranges.has(self, registers: Registers) -> Bool {
  every at in 0..register_count { @values[at].has(registers[at]) }
}

// Adds the numbers of `other`, and returns whether any were new.
internal fn Ranges.absorb(edit self, other: Ranges) -> Bool {
  claim includes(self, old self) and includes(self, other)
  claim result or self == old self
  claim every at in 0..register_count {
    @values[at].has(0) == ((old @values)[at].has(0) or other.values[at].has(0))
  }

  claim every at in 0..register_count {
    if (old @values)[at].filled() == Value.anything() { @values[at].filled() == Value.anything() }
  }

  var has_grown = false
  for at in 0..register_count {
    invariant every done in 0..at { @values[done].covers(other.values[done]) }
    invariant every each in 0..register_count {
      if (old @values)[each].filled() == Value.anything() {
        @values[each].filled() == Value.anything()
      }
    }

    if @values[at].covers(other.values[at]) { continue }
    @values[at] = @values[at].merge(other.values[at])
    has_grown = true
  }

  has_grown
}

// Keeps just the numbers that `limit` has too. Returns false if that leaves a register with none.
internal fn Ranges.keep_within(edit self, limit: Ranges) -> Bool {
  claim every registers: Registers {
    (result and @has(registers)) == ((old self).has(registers) and limit.has(registers))
  }

  for at in 0..register_count {
    invariant every rest in at..register_count { @values[rest] == (old @values)[rest] }
    invariant every done in 0..at {
      every x: i32 {
        @values[done].has(x) == ((old @values)[done].has(x) and limit.values[done].has(x))
      }
    }

    if limit.values[at].covers(@values[at]) { continue }
    @values[at] = @values[at].intersect(limit.values[at]) else return false
  }

  true
}

// The ranges when a run goes on from this instruction to the next one, or none if no run does.
internal fn Ranges.after(self, instruction: Instruction) -> Ranges? {
  claim covers_advance(instruction, self, result)

  var next = self
  if next.advance(instruction) { next } else { none }
}

// Does the same in place, since copying ranges is most of a search's work. Returns false if no run
// goes on.
internal fn Ranges.advance(edit self, instruction: Instruction) -> Bool {
  claim covers_advance(instruction, old self, if result { self } else { none })

  match instruction {
    :set(into, value) => @values[Int(into)] = @read(value)
    :compute(into, left, operation, right) => {
      value = arithmetic.compute(@read(left), operation, @read(right)) else return false
      @values[Int(into)] = value
    }

    // Nothing is assumed about a sensor. `Contents.advance` knows more about a load.
    :sense(into, _) | :load(into, _, _) => @values[Int(into)] = Value.anything()
    :drive(_, _) | :store(_, _, _) => {}
    :branch(left, condition, right, _) => return @assume(left, opposite(condition), right)
    :jump(_) | :stop => return false
  }

  true
}

// The ranges when a run jumps from this instruction, or none if no run does. A `stop` counts as a
// jump to the end.
internal fn Ranges.on_jump(self, instruction: Instruction) -> Ranges? {
  claim covers_jump(instruction, self, result)

  match instruction {
    :branch(left, condition, right, _) => {
      var narrowed = self
      if narrowed.assume(left, condition, right) { narrowed } else { none }
    }
    :jump(_) | :stop => self
    :set(_, _)
      | :compute(_, _, _, _)
      | :sense(_, _)
      | :drive(_, _)
      | :load(_, _, _)
      | :store(_, _, _) => none
  }
}

// Narrows both sides of a comparison that's known to hold. Returns false if it can't hold.
fn Ranges.assume(edit self, left: Register, condition: Condition, right: Operand) -> Bool {
  claim every registers: Registers {
    if (old self).has(registers)
        and condition.holds(registers[Int(left)], number_of(right, registers)) {
      result and @has(registers)
    }
  }

  left_value = narrow(@get(left), condition, @read(right)) else return false
  @values[Int(left)] = left_value
  if right is :register(other) {
    @values[Int(other)] = narrow(@get(other), swapped(condition), left_value) else return false
  }

  true
}
