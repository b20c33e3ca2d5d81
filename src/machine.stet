// The plain interpreter. It runs any routine, verified or not, and tests each index and divisor as
// it goes, so that the verifier's predictions can be checked against it.

import ./analysis { predict, predict_stores }
import ./instruction { Actuator, Buffer, Instruction, Operand, Sensor, register_count }
import ./predictions { Predictions }
import ./ranges { admits }
import ./routine { Routine }
import ./semantics { Registers, can_advance, faults, jumps, number_of }
import ./value { Value, allows }

pub type Machine {
  pub readonly routine: Routine,

  // The position of the next instruction.
  pub readonly at: Size = 0,
  pub readonly registers: [i32; register_count] = [0; register_count],

  // Only the cells that were written are kept, so an upload can't use up the memory just by
  // declaring a huge buffer.
  cells: Map<(Buffer, i32), i32> = Map(),

  // What the routine may store in each buffer. That takes as long to work out as a verdict, so it
  // waits for the first set that needs it.
  storable: List<Value?>? = none,
}
  // Nothing is ever written outside a buffer, even by a routine that wasn't verified.
  claim every cell, _ in @cells {
    cell.0 < @routine.buffer_sizes.size and 0 <= cell.1 < @routine.buffer_sizes[cell.0]
  }
  // Nor is anything written to a table.
  claim every cell, _ in @cells { @routine.buffers.get(cell.0) is some(:buffer(_, _)) }
  claim if @storable is some(list) { predict(@routine).store_just(list) }
  // However a machine has been run, it's within any predictions that hold for its routine, and that
  // allow for what the controller may have set. A step knows nothing of them.
  claim every predictions: Predictions {
    if predictions.hold_for(@routine) and allow_for_sets(predictions, @storable) {
      admits(predictions.before(@at), @registers)
    }
  }
  claim every predictions: Predictions {
    if predictions.hold_for(@routine) and allow_for_sets(predictions, @storable) {
      every cell, number in @cells { allows(predictions.stored_in(cell.0), number) }
    }
  }

// Until `storable` is worked out, nothing but starting numbers can have been set.
spec fn allow_for_sets(predictions: Predictions, storable: List<Value?>?) -> Bool {
  list = storable else return true
  predictions.store_just(list)
}

// The number that a load of this cell would give.
pub spec fn Machine.held_in(self, buffer: Buffer, index: i32) -> i32 {
  @cells.get((buffer, index)) else @routine.buffers.get(buffer)?.starting_number(index) else 0
}

pub spec fn Machine.has_cell(self, buffer: Int, index: Int) -> Bool {
  0 <= buffer < @routine.buffer_sizes.size and 0 <= index < @routine.buffer_sizes[buffer]
}

// Whether a set of this cell to this number takes effect, given the routine's predictions.
pub spec fn Machine.takes(
  self,
  buffer: Int,
  index: Int,
  number: i32,
  predictions: Predictions,
) -> Bool {
  @has_cell(buffer, index) and match @routine.buffers[buffer] {
    :table(numbers) => number == numbers[index]
    :buffer(_, numbers) =>
      number == (numbers.get(index) else 0) or allows(predictions.stored_in(buffer), number)
  }
}

pub data Command { actuator: Actuator, level: i32 }

// What an accepted routine never does.
pub type Fault = division_by_zero | outside_buffer(Buffer, i32)

Fault is Shown {
  fn text(self) -> Text {
    match self {
      :division_by_zero => "division by zero"
      :outside_buffer(buffer, index) => "index {index} is outside buffer {buffer}"
    }
  }
}

// Whether this is the kind of fault that the instruction can have, with the cell that it asked for.
spec fn Fault.describes(self, instruction: Instruction, registers: Registers) -> Bool {
  match instruction {
    :compute(_, _, :divide | :remainder, _) => self is :division_by_zero
    :load(_, buffer, index) | :store(buffer, index, _) =>
      self == :outside_buffer(buffer, number_of(index, registers))
    else => false
  }
}

// Why the controller can't read or set a cell.
pub type CellError =
  | unknown_buffer(Int)
  | outside_buffer(Buffer, Int)
  | in_table(Buffer)
  | unforeseen(Unforeseen)

// A number that the predictions don't allow for in this cell. They allow for its starting number,
// and for what may be stored in its buffer, if anything may.
pub data Unforeseen { buffer: Buffer, index: i32, number: i32, start: i32, stored: Value? }

CellError is Shown {
  fn text(self) -> Text {
    match self {
      :unknown_buffer(buffer) => "there's no buffer {buffer}"
      :outside_buffer(buffer, index) => "index {index} is outside buffer {buffer}"
      :in_table(buffer) => "buffer {buffer} is a table, so its cells can't be changed"
      :unforeseen(unforeseen) => "{unforeseen}"
    }
  }
}

Unforeseen is Shown {
  fn text(self) -> Text {
    opening = "cell {@index} of buffer {@buffer} can't hold {@number}, only its starting number"
    stored = @stored else return "{opening} ({@start}), since the routine never stores there"
    "{opening} ({@start}) or what the routine may store there ({stored})"
  }
}

pub fn Machine.new(take routine: Routine) -> Machine {
  claim result.routine == old routine and result.at == 0
  claim result.registers == [0; register_count]
  claim every buffer: Buffer {
    every index: i32 {
      if result.routine.buffers.get(buffer) is some(:buffer(_, numbers) | :table(numbers))
          and 0 <= index < numbers.size {
        result.held_in(buffer, index) == numbers[index]
      } else {
        result.held_in(buffer, index) == 0
      }
    }
  }

  Machine { routine }
}

pub fn Machine.has_stopped(self) -> Bool { @at >= @routine.instructions.size }

// Runs until the routine stops, or for `max_steps` instructions. Another call carries on from
// there. If `sense` or `drive` fails, the machine stays at that instruction, to try it again.
pub fn Machine.run<E>(
  edit self,
  max_steps: Size,
  sense: fn(Sensor) -> i32 fails E,
  drive: fn(Command) fails E,
) fails Fault | E {
  for _ in 0..max_steps {
    next = @routine.instructions.get(@at) else return
    reading = if next is :sense(_, sensor) { sense(sensor) } else { 0 }

    // The command goes out before the step, so that the machine can't get past one that fails.
    if next is :drive(actuator, level) { drive(Command { actuator, level: @read(level) }) }
    _ = @step(reading)
  }
}

// Runs one instruction, unless the routine has stopped, and returns the command that it gave, if
// any. Only a `sense` uses the reading. A fault leaves the machine at the faulty instruction.
pub fn Machine.step(edit self, reading: i32) -> Command? fails Fault {
  spec start = old @at
  spec before = old @registers
  spec next_instruction = (old @routine).instructions.get(start)

  claim never panics
  claim @routine == old @routine
  claim fails == (next_instruction is some(tried) and faults(tried, before, @routine.buffer_sizes))
  claim if fails fault {
    next_instruction is some(tried) and fault.describes(tried, before)
  }

  claim if succeeds and next_instruction is some(done) {
    (@at == start + 1 and can_advance(done, before, @registers))
      or (@at == @routine.jump_target(start) and jumps(done, before) and @registers == before)
  } else {
    @at == start and @registers == before
  }

  claim if next_instruction is some(:sense(into, _)) { @registers[Int(into)] == reading }
  claim if next_instruction is some(:drive(actuator, level)) {
    succeeds and result == Command { actuator, level: number_of(level, before) }
  } else {
    fails or result is none
  }

  claim if succeeds and next_instruction is some(:load(into, buffer, index)) {
    @registers[Int(into)] == (old self).held_in(buffer, number_of(index, before))
  }

  // A store replaces what its own cell held, and no cell changes in any other way.
  claim every buffer: Buffer {
    every index: i32 {
      if succeeds
          and next_instruction is some(:store(target, position, value))
          and (target, number_of(position, before)) == (buffer, index) {
        @held_in(buffer, index) == number_of(value, before)
      } else {
        @held_in(buffer, index) == (old self).held_in(buffer, index)
      }
    }
  }

  instruction = try @routine.instructions.get(@at)
  var next: Size = @at + 1, command: Command? = none
  match instruction {
    :set(into, value) => @registers[Int(into)] = @read(value)
    :compute(into, left, operation, right) => {
      value = operation.apply(@read(left), @read(right)) else fail :division_by_zero
      @registers[Int(into)] = value
    }
    :sense(into, _) => @registers[Int(into)] = reading
    :drive(actuator, level) => command = Command { actuator, level: @read(level) }
    :load(into, buffer, index) => @registers[Int(into)] = @number_in(@accessed_cell(buffer, index))
    :store(buffer, index, value) => @cells[@accessed_cell(buffer, index)] = @read(value)
    :jump(target) => next = target
    :branch(left, condition, right, target) => {
      if condition.holds(@registers[Int(left)], @read(right)) { next = target }
    }
    :stop => next = @routine.instructions.size
  }

  @at = next
  command
}

pub fn Machine.read(self, operand: Operand) -> i32 {
  match operand {
    :register(register) => @registers[Int(register)]
    :number(number) => number
  }
}

// Returns the number that a load of this cell would give now.
pub fn Machine.read_cell(self, buffer: Int, index: Int) -> i32 fails CellError {
  claim never panics
  claim fails == not @has_cell(buffer, index)
  claim if succeeds { result == @held_in(buffer, i32(index)) }

  @number_in(@named_cell(buffer, index))
}

// Puts a number in a cell, if it's the cell's own starting number or one that the routine may store
// in that buffer. The predictions allow for a load giving those at any time, so they still hold.
pub fn Machine.set_cell(edit self, buffer: Int, index: Int, number: i32) fails CellError {
  claim never panics
  claim terminates
  claim succeeds == (old self).takes(buffer, index, number, predict(@routine))
  claim @routine == old @routine and @at == old @at and @registers == old @registers
  claim every other: Buffer {
    every place: i32 {
      if succeeds and other == buffer and place == index {
        @held_in(other, place) == number
      } else {
        @held_in(other, place) == (old self).held_in(other, place)
      }
    }
  }

  cell = @named_cell(buffer, index)
  start = @routine.buffers[buffer].starting_number(cell.1)
  if number == start {
    @cells.swap_remove(cell)
    return
  }

  if @routine.buffers[buffer] is :table(_) { fail :in_table(buffer) }
  stored = @storable_in(buffer)
  if stored?.has(number) != true {
    fail :unforeseen(Unforeseen { buffer, index: cell.1, number, start, stored })
  }

  @cells[cell] = number
}

fn Machine.storable_in(edit self, buffer: Buffer) -> Value? {
  if @storable is none { @storable = predict_stores(@routine) }
  try @storable?.get(buffer)
}

fn Machine.number_in(self, cell: (Buffer, i32)) -> i32 {
  require cell.0 < @routine.buffers.size

  @cells.get(cell) else @routine.buffers[cell.0].starting_number(cell.1)
}

// The cell that the controller names. Its numbers may be a gardener's, so they can be anything, and
// a bad one is no fault of the routine's.
fn Machine.named_cell(self, buffer: Int, index: Int) -> (Buffer, i32) fails CellError {
  if not 0 <= buffer < @routine.buffer_sizes.size { fail :unknown_buffer(buffer) }
  @cell(buffer, index) else fail :outside_buffer(buffer, index)
}

// The cell that a load or a store uses. Its buffer is known to exist, and a bad index is a fault.
fn Machine.accessed_cell(self, buffer: Buffer, operand: Operand) -> (Buffer, i32) fails Fault {
  require buffer < @routine.buffer_sizes.size

  index = @read(operand)
  @cell(buffer, index) else fail :outside_buffer(buffer, index)
}

// Returns none if the index is outside the buffer.
fn Machine.cell(self, buffer: Buffer, index: Int) -> (Buffer, i32)? {
  require buffer < @routine.buffer_sizes.size

  if 0 <= index < @routine.buffer_sizes[buffer] { (buffer, i32(index)) } else { none }
}
