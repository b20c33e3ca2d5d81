// What a branch's condition says about the numbers that it compares.

import ./bits { Bits }
import ./instruction { Condition }
import ./value { Value, allows }

// The condition that holds exactly when this one doesn't.
pub table opposite(condition: Condition) -> Condition {
  :equal            => :not_equal
  :not_equal        => :equal
  :less             => :greater_or_equal
  :less_or_equal    => :greater
  :greater          => :less_or_equal
  :greater_or_equal => :less
  :shares_bits      => :shares_no_bits
  :shares_no_bits   => :shares_bits
}

// The condition that says the same with its two sides swapped.
pub table swapped(condition: Condition) -> Condition {
  :equal            => :equal
  :not_equal        => :not_equal
  :less             => :greater
  :less_or_equal    => :greater_or_equal
  :greater          => :less
  :greater_or_equal => :less_or_equal
  :shares_bits      => :shares_bits
  :shares_no_bits   => :shares_no_bits
}

// What `left` may be, given that the condition holds. Returns none if it can't hold.
pub fn narrow(left: Value, condition: Condition, right: Value) -> Value? {
  claim every x: i32 {
    every y: i32 {
      if left.has(x) and right.has(y) and condition.holds(x, y) { allows(result, x) }
    }
  }

  // A test for zero rules it out, and no branch brings it back.
  claim if condition is :not_equal and right == Value.exactly(0) { not allows(result, 0) }
  claim if not left.has(0) { not allows(result, 0) }

  match condition {
    :equal => (try left.within(right.low, right.high)).with_bits(right.bits)
    :not_equal => if right.low == right.high { without(left, right.low) } else { left }
    :less => left.at_most(try right.high.checked_sub(1))
    :less_or_equal => left.at_most(right.high)
    :greater => left.at_least(try right.low.checked_add(1))
    :greater_or_equal => left.at_least(right.low)
    :shares_bits => sharing_a_bit(left, right.bits)
    :shares_no_bits => left.with_bits(Bits { zeros: right.bits.ones, ones: 0 })
  }
}

// A value can only skip 0, so any other number can only be taken off one of its ends.
fn without(value: Value, number: i32) -> Value? {
  claim every x: i32 {
    if value.has(x) and x != number { allows(result, x) }
  }

  if number == 0 { return value.without_zero() }
  if number == value.low { return value.at_least(try number.checked_add(1)) }
  if number == value.high { return value.at_most(try number.checked_sub(1)) }
  value
}

// If there's only one bit that the two could share, then it's set.
fn sharing_a_bit(value: Value, other: Bits) -> Value? {
  claim every x: i32 {
    every y: i32 {
      if value.has(x) and other.has(y) and x & y != 0 { allows(result, x) }
    }
  }

  possible = ~value.bits.zeros & ~other.zeros
  if possible == 0 { return none }
  if possible & (possible - 1) != 0 { return value }
  value.with_bits(Bits { zeros: 0, ones: possible })
}
