// Makes routines at random, and holds the verifier's answers against real runs of them.

import random { Rng }

const buffer_sizes: List<BufferSize> = [8, 24]

// Mostly small, so that comparisons are close, and otherwise near where arithmetic wraps.
fn any_number(edit rng: Rng) -> i32 {
  match rng.below(10) {
    0 => i32.wrap(rng.next())
    1 => i32.wrap((1 << rng.below(32)) + rng.between(-2, 2))
    else => i32(rng.between(-3, 25))
  }
}

// With only four registers in use, instructions often depend on each other.
fn any_register(edit rng: Rng) -> Register { Register.all[5 * rng.below(4)] }

fn any_operand(edit rng: Rng) -> Operand {
  if rng.chance(0.4) { :register(any_register(edit rng)) } else { :number(any_number(edit rng)) }
}

fn any_instruction(edit rng: Rng, size: Size) -> Instruction {
  (register, operand) = (any_register(edit rng), any_operand(edit rng))
  operation = Operation.all[rng.below(Operation.all.size)]
  target = Size(rng.below(size + 1))
  match rng.below(40) {
    0..=2 => :set(register, operand)
    3..=7 => :compute(register, :register(register), :add, :number(i32(rng.between(-2, 4))))
    8..=19 => :compute(register, :register(any_register(edit rng)), operation, operand)
    20..=21 => :compute(register, operand, operation, any_operand(edit rng))
    22..=25 => :sense(register, 0)
    26 => :load(register, Size(rng.below(2)), :register(any_register(edit rng)))
    27 => :store(Size(rng.below(2)), :register(register), operand)
    28..=36 => :branch(register, Condition.all[rng.below(Condition.all.size)], operand, target)
    37..=38 => :jump(target)
    else => if rng.chance(0.5) { :drive(0, operand) } else { :stop }
  }
}

fn any_routine(edit rng: Rng) -> Routine {
  size = Size(rng.between(1, 24))
  Routine(buffer_sizes, List.filled_by(size, _ => any_instruction(edit rng, size)))
}

// Runs the routine on random readings, and returns whether it ended in a fault.
fn run_within_predictions(edit rng: Rng, candidate: Routine, predictions: Predictions) -> Bool {
  var real = Machine(candidate)
  for _ in 0..120 {
    expect predictions.before(real.at) is some(predicted) and predicted.has(real.registers)
    if real.has_stopped() { break }
    _ = real.step(any_number(edit rng)) catch _ { return true }
  }

  false
}

data Tally { accepted_with_risks: Int = 0, faulty: Int = 0 }

fn try_routines(seed: u64, count: Size) -> Tally {
  var rng = random.new(seed), tally = Tally {}
  for _ in 0..count {
    candidate = any_routine(edit rng)
    predictions = predict(candidate)
    var has_faulted = false
    for _ in 0..4 {
      has_faulted |= run_within_predictions(edit rng, candidate, predictions)
    }

    if has_faulted {
      expect verify(candidate) fails Rejection { .. }
      tally.faulty += 1
    } else if candidate.instructions.any(is_risky) {
      _ = verify(candidate) catch _ { continue }
      tally.accepted_with_risks += 1
    }
  }

  tally
}

fn is_risky(step: Instruction) -> Bool {
  step is :load(_, _, _) | :store(_, _, _) | :compute(_, _, :divide | :remainder, :register(_))
}

test "real runs stay within the predictions, and a routine that faults is rejected" (seed: u64) {
  _ = try_routines(seed, 10)
}

test "the random routines include plenty that fault, and plenty of risky ones that are accepted" {
  tally = try_routines(1, 1000)
  expect tally.faulty >= 100 and tally.accepted_with_risks >= 100
}

test "any list of instructions is either malformed or answered" (instructions: List<Instruction>) {
  candidate = Routine(buffer_sizes, instructions) catch _ { return }
  _ = verify(candidate) catch rejection {
    expect candidate.instructions[rejection.at] == rejection.instruction
    expect predict(candidate).before(rejection.at) == rejection.ranges
    return
  }

  var real = Machine(candidate)
  expect real.run(100, _ => -1, _ => {}) succeeds
}
