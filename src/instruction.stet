// The machine's instruction set, and what its arithmetic and its comparisons mean.

// Each register holds an i32, and starts at 0.
pub type Register =
  | r0
  | r1
  | r2
  | r3
  | r4
  | r5
  | r6
  | r7
  | r8
  | r9
  | r10
  | r11
  | r12
  | r13
  | r14
  | r15

pub const register_count = 16

// The controller decides what these numbers stand for.
pub type Sensor = Size
pub type Actuator = Size

// A position in the routine's list of buffers.
pub type Buffer = Size

pub type Operand = register(Register) | number(i32)

pub type Operation =
  | add
  | subtract
  | multiply
  | divide
  | remainder
  | minimum
  | maximum
  | bit_and
  | bit_or
  | bit_xor
  | shift_left
  | shift_right

pub type Condition =
  | equal
  | not_equal
  | less
  | less_or_equal
  | greater
  | greater_or_equal
  | shares_bits
  | shares_no_bits

// A target is an instruction's position. The position just past the last one ends the run.
pub type Instruction =
  | set(Register, Operand)
  | compute(Register, Operand, Operation, Operand)
  | sense(Register, Sensor)
  | drive(Actuator, Operand)
  | load(Register, Buffer, Operand)  // The operand is the index.
  | store(Buffer, Operand, Operand)  // The index comes before the value.
  | jump(Size)
  | branch(Register, Condition, Operand, Size)
  | stop

// Returns the position that this instruction may jump to.
internal fn Instruction.target(self) -> Size? {
  if self is :jump(target) | :branch(_, _, _, target) { target } else { none }
}

// Returns the register that this instruction writes.
internal fn Instruction.written(self) -> Register? {
  match self {
    :set(into, _) | :compute(into, _, _, _) | :sense(into, _) | :load(into, _, _) => into
    :drive(_, _) | :store(_, _, _) | :jump(_) | :branch(_, _, _, _) | :stop => none
  }
}

// Returns the buffer that this instruction reads or writes, and the index that it uses.
internal fn Instruction.access(self) -> (Buffer, Operand)? {
  if self is :load(_, buffer, index) | :store(buffer, index, _) { (buffer, index) } else { none }
}

// Returns none for a division by zero. A result that doesn't fit wraps, a quotient is rounded
// toward zero, and a shift uses the low five bits of its distance.
pub fn Operation.apply(self, left: i32, right: i32) -> i32? {
  match self {
    :add => left +% right
    :subtract => left -% right
    :multiply => left *% right
    :divide => if right == 0 { none } else { i32.wrap(Int(left) / Int(right)) }
    :remainder => if right == 0 { none } else { i32(Int(left) % Int(right)) }
    :minimum => min(left, right)
    :maximum => max(left, right)
    :bit_and => left & right
    :bit_or => left | right
    :bit_xor => left ^ right
    :shift_left => left <<% Int(right & 31)
    :shift_right => left >> Int(right & 31)
  }
}

pub fn Condition.holds(self, left: i32, right: i32) -> Bool {
  match self {
    :equal => left == right
    :not_equal => left != right
    :less => left < right
    :less_or_equal => left <= right
    :greater => left > right
    :greater_or_equal => left >= right
    :shares_bits => left & right != 0
    :shares_no_bits => left & right == 0
  }
}
