// Holds the predictions against a plain model of when a register is known not to be zero. The model
// keeps one Bool for each register, and only asks the predictions for their intervals and bits.

import random { Rng }
import ./analysis { predict }
import ./instruction { Condition, Instruction, Operand, Operation, Register }
import ./predictions { Predictions }
import ./ranges { Ranges }
import ./routine { Routine }
import ./samples { any_register }
import ./value { Value }

// Whether each register is known not to be zero.
type Known = [Bool; 16]

fn fields_allow_zero(value: Value) -> Bool { value.low <= 0 <= value.high and value.bits.ones == 0 }

fn is_zero(operand: Operand, ranges: Ranges) -> Bool {
  ranges.read(operand).low == 0 and ranges.read(operand).high == 0
}

// What's known when a run leaves this instruction, by a jump or otherwise.
fn known_after(instruction: Instruction, has_jumped: Bool, before: Known, ranges: Ranges) -> Known {
  var known = before
  for at, value in ranges.values { known[at] |= not fields_allow_zero(value) }
  match instruction {
    :set(into, :register(from)) => known[Int(into)] = known[Int(from)]
    :set(into, :number(number)) => known[Int(into)] = number != 0
    :compute(into, _, _, _) | :sense(into, _) | :load(into, _, _) => known[Int(into)] = false
    :branch(left, condition, right, _) => {
      // On this side of the branch, the two can't both be 0.
      if condition.holds(0, 0) != has_jumped and condition is not :shares_bits | :shares_no_bits {
        if is_zero(right, ranges) { known[Int(left)] = true }
        if right is :register(other) and is_zero(:register(left), ranges) {
          known[Int(other)] = true
        }
      }
    }
    else => {}
  }

  known
}

// Starts by knowing everything, and forgets whatever some path doesn't show.
fn known_everywhere(routine: Routine, predictions: Predictions) -> List<Known> {
  end = routine.instructions.size
  var known = List<Known>.filled(end + 1, [true; 16])
  known[0] = [false; 16]
  loop {
    before = copy known
    for at, instruction in routine.instructions {
      ranges = predictions.before(at) else continue
      for has_jumped in [false, true] {
        to = destination(instruction, has_jumped, at, end) else continue
        for register, is_known in known_after(instruction, has_jumped, known[at], ranges) {
          known[to][register] &= is_known
        }
      }
    }

    if known == before { return known }
  }
}

fn destination(instruction: Instruction, has_jumped: Bool, at: Int, end: Int) -> Int? {
  match instruction {
    :branch(_, _, _, target) => if has_jumped { target } else { at + 1 }
    :jump(target) => target
    :stop => end
    else => at + 1
  }
}

// r1 is never written, so it's always 0.
fn any_operand(edit rng: Rng) -> Operand {
  match rng.below(6) {
    0 => :number(0)
    1 => :register(:r1)
    2..=3 => :number(i32(rng.between(-4, 4)))
    else => :register(any_register(edit rng))
  }
}

fn any_instruction(edit rng: Rng, size: Size) -> Instruction {
  (register, operand) = (any_register(edit rng), any_operand(edit rng))
  (target, equality) = (Size(rng.below(size + 1)), Condition.all[rng.below(2)])
  operation = Operation.all[rng.below(Operation.all.size)]
  match rng.below(20) {
    0..=3 => :set(register, operand)
    4..=6 => :compute(register, :register(any_register(edit rng)), operation, operand)
    7..=8 => :sense(register, 0)
    9..=12 => :branch(register, equality, operand, target)
    13..=14 => :branch(:r1, equality, :register(register), target)
    15..=18 => :branch(register, Condition.all[rng.below(Condition.all.size)], operand, target)
    else => if rng.chance(0.7) { :jump(target) } else { :stop }
  }
}

// Returns how often the model knew more than a register's interval and bits did.
fn check_random_routine(edit rng: Rng) -> Int {
  size = Size(rng.between(4, 30))
  var instructions = List.filled_by(size, _ => any_instruction(edit rng, size))
  for at in 0..3 { instructions[at] = :sense(Register.all[5 * at], 0) }
  routine = Routine([], instructions)
  predictions = predict(routine)

  var count = 0
  for at, known in known_everywhere(routine, predictions) {
    ranges = predictions.before(at) else continue
    for register, value in ranges.values {
      if known[register] { expect not value.has(0) }
      if known[register] and fields_allow_zero(value) { count += 1 }
      expect "{value}".ends_with(", but not 0") == (fields_allow_zero(value) and not value.has(0))
    }
  }

  count
}

test "a register that the model knows isn't zero is predicted not to be" (seed: u64) {
  var rng = random.new(seed)
  for _ in 0..10 { _ = check_random_routine(edit rng) }
}

test "the random routines include plenty where an interval and bits aren't enough" {
  var rng = random.new(1)
  expect List.filled_by(500, _ => check_random_routine(edit rng)).count(count => count > 0) >= 100
}
