// What's known about a register: a signed interval and known bits, which sharpen each other.

import ./bits { Bits }

// The numbers from `low` to `high` that fit `bits`. Where no number is possible, there's no Value.
pub type Value { pub readonly low: i32, pub readonly high: i32, pub readonly bits: Bits }
  where low <= high
  // Each end is a number that the bits allow, so the bits can't sharpen the interval any further.
  claim @bits.has(@low) and @bits.has(@high)

// Bits are only shown if they say more than the interval does.
Value is Shown {
  fn text(self) -> Text {
    if @low == @high { return "{@low}" }
    if self == Value.anything() { return "any number" }
    if @bits == Bits.of_range(@low, @high) { return "{@low} to {@high}" }
    "{@low} to {@high} with bits {@bits}"
  }
}

// Whether this number is possible, where none stands for no number at all.
pub spec fn allows(possible: Value?, number: i32) -> Bool {
  possible is some(value) and value.has(number)
}

internal fn Value.anything() -> Value {
  claim every x: i32 { result.has(x) }

  Value { low: i32.min_value(), high: i32.max_value(), bits: Bits.unknown() }
}

internal fn Value.exactly(number: i32) -> Value {
  claim every x: i32 { result.has(x) == (x == number) }

  Value { low: number, high: number, bits: Bits.exactly(number) }
}

// Moves each end inward to the nearest number that fits the bits, and then learns the leading bits
// that the two ends share. Both ends still fit after that, so a second round would add nothing.
internal fn Value.of(low: i32, high: i32, bits: Bits) -> Value? {
  claim every x: i32 { allows(result, x) == (low <= x <= high and bits.has(x)) }

  if bits.is_contradictory() { return none }
  least = try bits.least_from(low)
  greatest = try bits.greatest_to(high)
  if least > greatest { return none }
  Value { low: least, high: greatest, bits: bits.intersect(Bits.of_range(least, greatest)) }
}

pub fn Value.has(self, number: i32) -> Bool { @low <= number <= @high and @bits.has(number) }

// Whether every number that `other` has is one of these too.
internal fn Value.covers(self, other: Value) -> Bool {
  claim every x: i32 {
    if result and other.has(x) { @has(x) }
  }

  (@low <= other.low) & (other.high <= @high) & @bits.covers(other.bits)
}

// Has the numbers of both. If each was sharp, so is the result.
internal fn Value.merge(self, other: Value) -> Value {
  claim every x: i32 {
    if @has(x) or other.has(x) { result.has(x) }
  }

  Value { low: min(@low, other.low), high: max(@high, other.high), bits: @bits.merge(other.bits) }
}

// Merges two cases, either of which may be impossible.
pub fn merge_cases(first: Value?, second: Value?) -> Value? {
  claim every x: i32 {
    if allows(first, x) or allows(second, x) { allows(result, x) }
  }

  one = first else return second
  one.merge(second else return one)
}

// Keeps just the numbers from `low` to `high`.
internal fn Value.within(self, low: i32, high: i32) -> Value? {
  claim every x: i32 {
    if @has(x) and low <= x <= high { allows(result, x) }
  }

  Value.of(max(@low, low), min(@high, high), @bits)
}

internal fn Value.at_least(self, low: i32) -> Value? {
  claim every x: i32 {
    if @has(x) and low <= x { allows(result, x) }
  }

  @within(low, @high)
}

internal fn Value.at_most(self, high: i32) -> Value? {
  claim every x: i32 {
    if @has(x) and x <= high { allows(result, x) }
  }

  @within(@low, high)
}

// Keeps just the numbers that fit these bits too.
internal fn Value.with_bits(self, bits: Bits) -> Value? {
  claim every x: i32 {
    if @has(x) and bits.has(x) { allows(result, x) }
  }

  Value.of(@low, @high, @bits.intersect(bits))
}
