// Holds the interpreter against a model that's written from README.md alone. The model shares no
// code with it: it computes in Ints, and keeps a log of the stores in place of the cells.

import random { Rng }
import ./declaration { Declaration }
import ./instruction { Condition, Instruction, Operand, Operation, Register }
import ./machine { Fault, Machine }
import ./routine { Routine }
import ./samples { any_register }

// What a controller sees of a run, including the calls that failed.
data Trace { sensors: List<Int> = [], commands: List<(Int, Int)> = [], faults: List<Mishap> = [] }

// Each bit says whether one call of `sense`, or of `drive`, fails. They repeat after 64 calls.
type Outages = u64

type Mishap = divided_by_zero | went_outside(Int, Int) | sense_failed | drive_failed

data Store { buffer: Int, index: Int, number: Int }

type Model {
  at: Int = 0,
  registers: [Int; 16] = [0; 16],
  stores: List<Store> = [],
  outages: Outages,
  trace: Trace = Trace {},

  // How many loads found a cell that had been written more than once.
  overwritten_loads: Int = 0,
}

// Notes that the sensor was asked, and gives a reading that differs each time.
fn next_reading(edit asked: List<Int>, sensor: Int, outages: Outages) -> i32 fails Mishap {
  asked.push(sensor)
  if is_out(outages, asked.size) { fail :sense_failed }
  i32((sensor + 5 * asked.size) % 9 - 2)
}

fn send(edit sent: List<(Int, Int)>, command: (Int, Int), outages: Outages) fails Mishap {
  sent.push(command)
  if is_out(outages, sent.size) { fail :drive_failed }
}

fn is_out(outages: Outages, call: Size) -> Bool { (outages >> (call % 64)) & 1 == 1 }

fn wrap(number: Int) -> Int { (number + (1 << 31)).floor_mod(1 << 32) - (1 << 31) }

fn outcome(left: Int, operation: Operation, right: Int) -> Int {
  match operation {
    :add => wrap(left + right)
    :subtract => wrap(left - right)
    :multiply => wrap(left * right)
    :divide => wrap(left.abs() / right.abs() * left.sign() * right.sign())
    :remainder => left.abs() % right.abs() * left.sign()
    :minimum => if left < right { left } else { right }
    :maximum => if left < right { right } else { left }
    :bit_and => left & right
    :bit_or => left + right - (left & right)
    :bit_xor => left + right - 2 * (left & right)
    :shift_left => wrap(left * (1 << right.floor_mod(32)))
    :shift_right => left.floor_div(1 << right.floor_mod(32))
  }
}

fn is_met(left: Int, condition: Condition, right: Int) -> Bool {
  match condition {
    :equal => left - right == 0
    :not_equal => left - right != 0
    :less => left - right < 0
    :less_or_equal => left - right < 1
    :greater => left - right > 0
    :greater_or_equal => left - right > -1
    :shares_bits => left ^ right != left | right
    :shares_no_bits => left ^ right == left | right
  }
}

fn Model.number(self, operand: Operand) -> Int {
  match operand {
    :register(register) => @registers[Int(register)]
    :number(number) => number
  }
}

fn Model.stores_to(self, buffer: Int, index: Int) -> List<Store> {
  @stores.filter(store => store.buffer == buffer and store.index == index)
}

fn Model.held_in(self, buffer: Int, index: Int) -> Int {
  @stores_to(buffer, index).last()?.number else starting_numbers[buffer].get(index) else 0
}

fn Model.fault(self, instruction: Instruction) -> Mishap? {
  if instruction is :compute(_, _, :divide | :remainder, right) and @number(right) == 0 {
    return :divided_by_zero
  }

  if instruction is :load(_, buffer, index) | :store(buffer, index, _) {
    if @number(index) < 0 or @number(index) >= buffer_sizes[buffer] {
      return :went_outside(buffer, @number(index))
    }
  }

  none
}

// An instruction that fails, for whatever reason, is left to be tried again.
fn Model.run(edit self, instructions: [Instruction], max_steps: Size) fails Mishap {
  for _ in 0..max_steps {
    instruction = instructions.get(@at) else return
    if @fault(instruction) is some(fault) { fail fault }

    var next = @at + 1
    match instruction {
      :set(into, value) => @registers[Int(into)] = @number(value)
      :compute(into, left, operation, right) =>
        @registers[Int(into)] = outcome(@number(left), operation, @number(right))
      :sense(into, sensor) =>
        @registers[Int(into)] = next_reading(edit @trace.sensors, sensor, @outages)
      :drive(actuator, level) => send(edit @trace.commands, (actuator, @number(level)), @outages)
      :load(into, buffer, index) => {
        if @stores_to(buffer, @number(index)).size > 1 { @overwritten_loads += 1 }
        @registers[Int(into)] = @held_in(buffer, @number(index))
      }
      :store(buffer, index, value) =>
        @stores.push(Store { buffer, index: @number(index), number: @number(value) })
      :jump(target) => next = target
      :branch(left, condition, right, target) => {
        if is_met(@registers[Int(left)], condition, @number(right)) { next = target }
      }
      :stop => next = instructions.size
    }

    @at = next
  }
}

fn run_real(edit real: Machine, edit trace: Trace, max_steps: Size, outages: Outages) {
  real.run(
    max_steps,
    sensor => next_reading(edit trace.sensors, sensor, outages),
    command => send(edit trace.commands, (command.actuator, command.level), outages),
  ) catch problem {
    trace.faults.push(match problem {
      Fault(:division_by_zero) => :divided_by_zero
      Fault(:outside_buffer(buffer, index)) => :went_outside(buffer, index)
      Mishap(outage) => outage
    })
  }
}

const buffer_sizes = [1 << 31, 1 << 31, 3, 4]
const starting_numbers: List<List<i32>> = [[], [7, -9, 256], [1], [3, 0, -1, 2]]

const buffers: List<Declaration> = [
  :buffer(buffer_sizes[0], starting_numbers[0]),
  :buffer(buffer_sizes[1], starting_numbers[1]),
  :buffer(buffer_sizes[2], starting_numbers[2]),
  :table(starting_numbers[3]),
]

// There are few enough that a cell is often used again, and they're alike in their low bits.
const numbers: List<i32> = [0, 1, 2, 3, 256, 65_536, 1 << 30, i32.max_value()]

fn any_index(edit rng: Rng) -> Operand {
  if rng.chance(0.1) { return :register(any_register(edit rng)) }
  :number(numbers[rng.below(numbers.size)])
}

fn any_operand(edit rng: Rng) -> Operand {
  match rng.below(4) {
    0 => any_index(edit rng)
    1 => :number(~numbers[rng.below(numbers.size)])
    else => :register(any_register(edit rng))
  }
}

fn any_instruction(edit rng: Rng, size: Size) -> Instruction {
  (register, operand) = (any_register(edit rng), any_operand(edit rng))
  operation = Operation.all[rng.below(Operation.all.size)]
  buffer = Size(if rng.chance(0.05) { 2 } else { rng.below(2) })
  (device, target) = (Size(rng.below(100_000)), Size(rng.below(size + 1)))
  match rng.below(40) {
    0..=1 => :set(register, operand)
    2..=9 => :compute(register, operand, operation, any_operand(edit rng))
    10..=12 => :sense(register, device)
    13..=15 => :drive(device, operand)
    16..=24 =>
      :load(register, if buffer == 2 { 2 + device % 2 } else { buffer }, any_index(edit rng))
    25..=35 => :store(buffer, any_index(edit rng), operand)
    36..=38 => :branch(register, Condition.all[rng.below(Condition.all.size)], operand, target)
    else => if rng.chance(0.5) { :jump(target) } else { :stop }
  }
}

// Gives both a random routine in a few turns of different lengths, and compares them after each.
fn run_both(edit rng: Rng, outages: Outages = 0, sets_per_turn: Size = 0) -> Model {
  size = Size(rng.between(1, 40))
  var instructions = List.filled_by(size, _ => any_instruction(edit rng, size))
  instructions.push(:jump(0))

  var real = Machine(Routine.declaring(buffers, instructions)), trace = Trace {}
  var model = Model { outages }
  for _ in 0..6 {
    for _ in 0..sets_per_turn { set_in_both(edit rng, edit real, edit model) }
    max_steps = Size(rng.below(50))
    run_real(edit real, edit trace, max_steps, outages)
    model.run(instructions, max_steps) catch mishap { model.trace.faults.push(mishap) }
    expect trace == model.trace and real.at == model.at
    expect real.registers.map(number => Int(number)) == model.registers[..]
    expect_same_cells(real, model)
  }

  model
}

// The model has no predictions, so it only knows that a cell has to take any number that it has
// held, and that a table's takes no other.
fn set_in_both(edit rng: Rng, edit real: Machine, edit model: Model) {
  (buffer, index) = (rng.below(buffers.size), numbers[rng.below(numbers.size)])
  start = starting_numbers[buffer].get(index) else 0
  number = if rng.chance(0.2) { start } else { i32(model.number(any_operand(edit rng))) }
  is_inside = index < buffer_sizes[buffer]
  is_known = number == start or model.stores_to(buffer, index).any(store => store.number == number)

  real.set_cell(buffer, index, number) catch _ {
    expect not (is_inside and is_known)
    return
  }

  expect is_inside and (buffers[buffer] is :buffer(_, _) or number == start)
  model.stores.push(Store { buffer, index, number })
}

fn expect_same_cells(real: Machine, model: Model) {
  for buffer, size in buffer_sizes {
    for index in numbers {
      if index < size {
        expect real.read_cell(buffer, index) == model.held_in(buffer, index)
      }
    }
  }
}

test "the interpreter agrees with the model" (seed: u64) {
  var rng = random.new(seed)
  for _ in 0..5 { _ = run_both(edit rng) }
}

test "the random runs include plenty of each event, and of cells that are written again" {
  var rng = random.new(1)
  runs = List.filled_by(300, _ => run_both(edit rng))
  expect runs.count(run => run.overwritten_loads > 0) >= 50
  expect runs.count(run => run.trace.sensors.size > 1) >= 50
  expect runs.count(run => run.trace.commands.size > 1) >= 50
  expect runs.count(run => run.trace.faults.has(:divided_by_zero)) >= 20
  expect runs.count(run => run.trace.faults.any(fault => fault is :went_outside(_, _))) >= 20
}

// About one call in four fails.
fn run_both_with_outages(edit rng: Rng) -> Model {
  outages = rng.next() & rng.next()
  run_both(edit rng, outages)
}

test "the interpreter agrees with the model when the hardware fails" (seed: u64) {
  var rng = random.new(seed)
  for _ in 0..5 { _ = run_both_with_outages(edit rng) }
}

test "the runs with outages include plenty of each kind" {
  var rng = random.new(1)
  runs = List.filled_by(300, _ => run_both_with_outages(edit rng))
  expect runs.count(run => run.trace.faults.has(:sense_failed)) >= 20
  expect runs.count(run => run.trace.faults.has(:drive_failed)) >= 20
}

test "the interpreter agrees with the model when the controller sets cells too" (seed: u64) {
  var rng = random.new(seed)
  for _ in 0..5 {
    outages = rng.next() & rng.next()
    _ = run_both(edit rng, outages, sets_per_turn: 4)
  }
}

fn expect_same_meanings(left: i32, right: i32) {
  for operation in Operation.all {
    if right == 0 and operation is :divide | :remainder {
      expect operation.apply(left, right) is none
    } else {
      expect operation.apply(left, right) == i32(outcome(left, operation, right))
    }
  }

  for condition in Condition.all {
    expect condition.holds(left, right) == is_met(left, condition, right)
  }
}

test "operations and comparisons agree with the model" (left: i32, right: i32) {
  expect_same_meanings(left, right)
}

test "operations and comparisons agree with the model at the edges" {
  edges = numbers + [31, 32, 33, 46_341]
  for left in edges + edges.map(number => ~number) {
    for right in edges + edges.map(number => ~number) { expect_same_meanings(left, right) }
  }
}
