// Makes routines at random, and holds the verifier's answers against real runs of them.

import random { Rng }
import ./src/samples { any_register, between, merged }

const buffer_sizes: List<BufferSize> = [8, 24]

// Mostly small, so that comparisons are close, and otherwise near where arithmetic wraps.
fn any_number(edit rng: Rng) -> i32 {
  match rng.below(10) {
    0 => i32.wrap(rng.next())
    1 => i32.wrap((1 << rng.below(32)) + rng.between(-2, 2))
    else => i32(rng.between(-3, 25))
  }
}

fn any_operand(edit rng: Rng) -> Operand {
  if rng.chance(0.4) { :register(any_register(edit rng)) } else { :number(any_number(edit rng)) }
}

// Two buffers, which may have starting numbers, and a table.
fn any_buffers(edit rng: Rng) -> List<Declaration> {
  var lists = List<List<i32>>()
  for most in [8, 24, 24] {
    lists.push(List.filled_by(Size(rng.below(most + 1)), _ => any_number(edit rng)))
  }

  [:buffer(8, lists[0]), :buffer(24, lists[1]), :table(lists[2])]
}

fn any_instruction(edit rng: Rng, size: Size) -> Instruction {
  (register, operand) = (any_register(edit rng), any_operand(edit rng))
  operation = Operation.all[rng.below(Operation.all.size)]
  target = Size(rng.below(size + 1))
  match rng.below(44) {
    0..=2 => :set(register, operand)
    3..=7 => :compute(register, :register(register), :add, :number(i32(rng.between(-2, 4))))
    8..=19 => :compute(register, :register(any_register(edit rng)), operation, operand)
    20..=21 => :compute(register, operand, operation, any_operand(edit rng))
    22..=25 => :sense(register, 0)
    26 => :load(register, Size(rng.below(3)), :register(any_register(edit rng)))
    27 => :store(Size(rng.below(2)), :register(register), operand)
    28..=36 => :branch(register, Condition.all[rng.below(Condition.all.size)], operand, target)
    37..=38 => :jump(target)
    39..=40 => :load(register, Size(rng.below(3)), :number(i32(rng.below(3))))
    41..=42 => :store(Size(rng.below(2)), :number(i32(rng.below(3))), operand)
    else => if rng.chance(0.5) { :drive(0, operand) } else { :stop }
  }
}

fn any_routine(edit rng: Rng) -> Routine {
  size = Size(rng.between(1, 24))
  buffers = any_buffers(edit rng)
  Routine.declaring(buffers, List.filled_by(size, _ => any_instruction(edit rng, size)))
}

// Runs the routine on random readings, and returns whether it ended in a fault.
fn run_within_predictions(edit rng: Rng, candidate: Routine, predictions: Predictions) -> Bool {
  for buffer, declared in candidate.buffers {
    for cell in 0..declared.size() {
      expect predictions.buffer(buffer)?.has(declared.numbers().get(cell) else 0) == true
    }
  }

  var real = Machine(candidate)
  for _ in 0..120 {
    expect predictions.before(real.at) is some(predicted) and predicted.has(real.registers)
    if real.has_stopped() { break }
    if candidate.instructions[real.at] is :store(buffer, _, stored) {
      expect predictions.buffer(buffer)?.has(real.read(stored)) == true
    }

    _ = real.step(any_number(edit rng)) catch _ { return true }
  }

  false
}

data Tally { accepted_with_risks: Int = 0, faulty: Int = 0 }

fn try_routines(seed: u64, count: Size) -> Tally {
  var rng = random.new(seed), tally = Tally {}
  for _ in 0..count {
    candidate = any_routine(edit rng)
    predictions = predict(candidate)
    var has_faulted = false
    for _ in 0..4 {
      has_faulted |= run_within_predictions(edit rng, candidate, predictions)
    }

    if has_faulted {
      expect verify(candidate) fails Rejection { .. }
      tally.faulty += 1
    } else if candidate.instructions.any(is_risky) {
      _ = verify(candidate) catch _ { continue }
      tally.accepted_with_risks += 1
    }
  }

  tally
}

fn is_risky(step: Instruction) -> Bool {
  step is :load(_, _, _) | :store(_, _, _) | :compute(_, _, :divide | :remainder, :register(_))
}

test "real runs stay within the predictions, and a routine that faults is rejected" (seed: u64) {
  _ = try_routines(seed, 10)
}

test "the random routines include plenty that fault, and plenty of risky ones that are accepted" {
  tally = try_routines(1, 1000)
  expect tally.faulty >= 100 and tally.accepted_with_risks >= 100
}

test "any list of instructions is either malformed or answered" (instructions: List<Instruction>) {
  candidate = Routine(buffer_sizes, instructions) catch _ { return }
  _ = verify(candidate) catch rejection {
    expect candidate.instructions[rejection.at] == rejection.instruction
    expect predict(candidate).before(rejection.at) == rejection.ranges
    return
  }

  var real = Machine(candidate)
  expect real.run(100, _ => -1, _ => {}) succeeds
}

// Merges the starting numbers that this index may pick with all the stores to the buffer that are
// predicted to be reached. It's written from README.md, a cell and a store at a time.
fn model_load(
  candidate: Routine,
  predictions: Predictions,
  buffer: Buffer,
  index: Value,
) -> Value? {
  var parts = List<Value>()
  declared = candidate.buffers[buffer]
  for cell in 0..declared.size() {
    start = declared.numbers().get(cell) else 0
    if index.has(i32(cell)) { parts.push(between(start, start)) }
  }

  for at, step in candidate.instructions {
    if step is :store(target, _, stored)
        and target == buffer
        and predictions.before(at) is some(here) {
      parts.push(here.read(stored))
    }
  }

  merged(parts)
}

// Three stages, which may loop. Only the first stores to buffer 0, and only the second to buffer 1,
// and each only loads from the table and what the stages before it stored to.
fn routine_without_feedback(edit rng: Rng) -> Routine {
  var steps = List<Instruction>()
  for stage in 0..3 {
    for _ in 0..12 {
      var step = any_instruction(edit rng, 12)
      if edit step is :jump(target) | :branch(_, _, _, target) { target += 12 * stage }
      if edit step is :load(_, buffer, _) and buffer >= stage { buffer = 2 }
      if edit step is :store(buffer, _, _) { buffer = stage }
      steps.push(if step is :store(2, _, _) { :drive(0, :number(0)) } else { step })
    }
  }

  buffers = any_buffers(edit rng)
  Routine.declaring(buffers, steps)
}

test "where no buffer feeds itself, each load and each buffer has just the model's numbers" (
  seed: u64,
) {
  var rng = random.new(seed)
  for _ in 0..10 {
    candidate = routine_without_feedback(edit rng)
    (steps, predictions) = (candidate.instructions, predict(candidate))
    for buffer in 0..3 {
      expect predictions.buffer(buffer)
        == model_load(candidate, predictions, buffer, between(0, 99))
    }

    for at, step in steps {
      :load(into, buffer, index) = step else continue
      here = predictions.before(at) else continue
      if at + 1 == steps.size
          or steps.any(other => other is :jump(to) | :branch(_, _, _, to) and to == at + 1) {
        continue
      }

      expect predictions.before(at + 1)?.get(into)
        == model_load(candidate, predictions, buffer, here.read(index))
    }
  }
}

fn all_cells(real: Machine) -> List<List<i32>> {
  sizes = real.routine.buffer_sizes
  List.filled_by(sizes.size, at => List.filled_by(sizes[at], index => real.read_cell(at, index)))
}

// Often one that the routine stores, or next to one, since few others would be taken.
fn any_number_to_set(edit rng: Rng, real: Machine) -> i32 {
  stores = real.routine.instructions.filter(step => step is :store(_, _, _))
  if rng.chance(0.7) and rng.choice(stores) is some(:store(_, _, stored)) {
    return real.read(stored) +% if rng.chance(0.7) { 0 } else { i32(rng.between(-1, 1)) }
  }

  any_number(edit rng)
}

// Tries to set a cell, which may not exist, and returns whether that changed it.
fn set_any_cell(edit rng: Rng, edit real: Machine) -> Bool {
  (buffer, index, number) = (rng.below(4), rng.between(-1, 3), any_number_to_set(edit rng, real))
  before = copy real
  var expected = all_cells(before), is_refused = false
  real.set_cell(buffer, index, number) catch _ { is_refused = true }
  if not is_refused { expected[buffer][index] = number }
  expect all_cells(real) == expected and real.routine == before.routine
  expect real.at == before.at and real.registers == before.registers
  expected != all_cells(before)
}

// Runs a random routine with a set before each step, and returns how many sets changed a cell.
fn run_with_sets(edit rng: Rng, edit real: Machine) -> Int {
  predictions = predict(real.routine)
  var changes = 0
  for _ in 0..30 {
    changes += Int(set_any_cell(edit rng, edit real))
    _ = real.step(any_number(edit rng)) catch _ {
      expect verify(real.routine) fails Rejection { .. }
    }

    expect predictions.before(real.at)?.has(real.registers) == true
  }

  cells = all_cells(real)
  expect cells[2] == real.routine.buffers[2].numbers()
  for buffer, numbers in cells {
    expect numbers.all(number => predictions.buffer(buffer)?.has(number) == true)
  }

  changes
}

test "whatever is set, runs stay within the predictions, and any machine takes what was read" (
  seed: u64,
) {
  var rng = random.new(seed)
  candidate = any_routine(edit rng)
  var first = Machine(candidate), second = Machine(candidate)
  _ = run_with_sets(edit rng, edit first)
  _ = run_with_sets(edit rng, edit second)
  for buffer, numbers in all_cells(first) {
    for index, number in numbers { second.set_cell(buffer, index, number) }
  }

  expect all_cells(second) == all_cells(first)
}

test "the random sets include plenty that change a cell" {
  var rng = random.new(1), changes = 0
  for _ in 0..200 {
    var real = Machine(any_routine(edit rng))
    changes += run_with_sets(edit rng, edit real)
  }

  expect changes >= 50
}

test "where no buffer feeds itself, a cell takes just the numbers that the model stores" (
  seed: u64,
) {
  var rng = random.new(seed)
  candidate = routine_without_feedback(edit rng)
  var real = Machine(candidate)
  for buffer in 0..2 {
    // An index that picks no cell leaves just the stores.
    stored = model_load(candidate, predict(candidate), buffer, between(-1, -1))
    start = candidate.buffers[buffer].numbers().first() else 0
    for _ in 0..20 {
      number = any_number(edit rng)
      if number == start or stored?.has(number) == true {
        expect real.set_cell(buffer, 0, number) succeeds
      } else {
        expect real.set_cell(buffer, 0, number) fails :unforeseen(_)
      }
    }
  }
}

// The proof that no routine in use is turned away rests on these staying as they were. The number
// comes from the last version that had no reviews.
test "the rough predictions of 2,000 random routines haven't changed" {
  var rng = random.new(1), digest: u64 = 0
  for _ in 0..2000 {
    candidate = any_routine(edit rng)
    predictions = analysis.predict_roughly(candidate)
    for at in 0..=candidate.instructions.size {
      here = predictions.before(at) else continue
      for known in here.values {
        for part in [Int(known.low), Int(known.high), Int(known.bits.zeros), Int(known.has(0))] {
          digest = digest *% 1_000_003 +% u64.wrap(part)
        }
      }
    }
  }

  expect digest == 10_071_084_211_478_930_163
}
