// Guesses where a register that grows in a loop will stop. A wrong guess can only get a safe
// routine rejected, since the analysis goes on until the ranges really do hold.

import ./instruction { Instruction, Operand, Register }
import ./ranges { Ranges }

// The instructions from a backward jump's target down to the jump, and the ranges before each.
pub data Loop { instructions: [Instruction], ranges: [Ranges?] }
  where ranges.size == instructions.size

// Returns the numbers that the loop compares this register with, or uses to cap or reset it. That
// includes those of the registers that it's computed from.
pub fn Loop.landmarks(self, register: Register) -> List<Int> {
  var found = List<Int>(), sources = RegisterSet {}
  sources.add(:register(register))
  for at, instruction in reverse @instructions {
    ranges = @ranges[at] else continue
    match instruction {
      :set(into, value) if sources.has(:register(into)) => {
        if value is :number(number) { found.push(number) }
        sources.add(value)
      }
      :compute(into, left, operation, right) if sources.has(:register(into)) => {
        cap = ranges.read(if left is :number(_) or right == :register(into) { left } else { right })
        if operation is :minimum | :maximum | :bit_and {
          found.extend([Int(cap.low), Int(cap.high)])
        }

        if operation is :remainder { found.extend([1 - Int(cap.high), Int(cap.high) - 1]) }
        sources.add(left)
        sources.add(right)
      }
      :branch(left, _, right, _) => {
        if sources.has(:register(left)) { add_neighbors(edit found, ranges, right) }
        if sources.has(right) { add_neighbors(edit found, ranges, :register(left)) }
      }
      else => {}
    }
  }

  found
}

// A counter stops at its limit or one away, depending on the comparison and on where it's made.
fn add_neighbors(edit found: List<Int>, ranges: Ranges, limit: Operand) {
  value = ranges.read(limit)
  for end in [Int(value.low), Int(value.high)] { found.extend([end - 1, end, end + 1]) }
}

type RegisterSet { mask: u32 = 0 }

fn RegisterSet.add(edit self, operand: Operand) {
  if operand is :register(register) { @mask |= 1 << Int(register) }
}

fn RegisterSet.has(self, operand: Operand) -> Bool {
  operand is :register(register) and (@mask >> Int(register)) & 1 == 1
}
