// What's known about a register: a signed interval and known bits, which sharpen each other, and
// whether it may be zero.

import ./bits { Bits }

// The numbers from `low` to `high` that fit `bits`, apart from 0 if it's skipped. Where no number
// is possible, there's no Value.
pub type Value {
  pub readonly low: i32,
  pub readonly high: i32,
  pub readonly bits: Bits,

  // Whether 0 is ruled out, though the interval and the bits would allow it.
  pub readonly skips_zero: Bool = false,
} where low <= high
  // Each end is a number that the bits allow, so the bits can't sharpen the interval any further.
  claim @bits.has(@low) and @bits.has(@high)
  claim if @skips_zero { @low < 0 < @high and @bits.has(0) }

// Bits are only shown if they say more than the interval does.
Value is Shown {
  fn text(self) -> Text {
    if @low == @high { return "{@low}" }
    ending = if @skips_zero { ", but not 0" } else { "" }
    if @filled() == Value.anything() { return "any number{ending}" }
    if @bits == Bits.of_range(@low, @high) { return "{@low} to {@high}{ending}" }
    "{@low} to {@high} with bits {@bits}{ending}"
  }
}

// Whether this number is possible, where none stands for no number at all.
pub spec fn allows(possible: Value?, number: i32) -> Bool {
  possible is some(value) and value.has(number)
}

pub spec fn has_all(wider: Value?, narrower: Value?) -> Bool {
  every x: i32 {
    if allows(narrower, x) { allows(wider, x) }
  }
}

internal fn Value.anything() -> Value {
  claim every x: i32 { result.has(x) }

  Value { low: i32.min_value(), high: i32.max_value(), bits: Bits.unknown() }
}

internal fn Value.exactly(number: i32) -> Value {
  claim every x: i32 { result.has(x) == (x == number) }

  Value { low: number, high: number, bits: Bits.exactly(number) }
}

// Moves each end inward to the nearest number that fits the bits, and then learns the leading bits
// that the two ends share. Both ends still fit after that, so a second round would add nothing.
internal fn Value.of(low: i32, high: i32, bits: Bits) -> Value? {
  claim every x: i32 { allows(result, x) == (low <= x <= high and bits.has(x)) }

  if bits.is_contradictory() { return none }
  least = try bits.least_from(low)
  greatest = try bits.greatest_to(high)
  if least > greatest { return none }
  Value { low: least, high: greatest, bits: bits.intersect(Bits.of_range(least, greatest)) }
}

pub fn Value.has(self, number: i32) -> Bool {
  @low <= number <= @high and @bits.has(number) and not (@skips_zero and number == 0)
}

// All the numbers that the interval and the bits allow.
internal fn Value.filled(self) -> Value { Value { ..self, skips_zero: false } }

// Keeps every number but 0. If that's an end, the end moves.
internal fn Value.without_zero(self) -> Value? {
  claim every x: i32 { allows(result, x) == (@has(x) and x != 0) }

  if @low == 0 { return Value.of(1, @high, @bits) }
  if @high == 0 { return Value.of(@low, -1, @bits) }
  Value { ..self, skips_zero: @filled().has(0) }
}

// Whether every number that `other` has is one of these too.
internal fn Value.covers(self, other: Value) -> Bool {
  claim every x: i32 {
    if result and other.has(x) { @has(x) }
  }

  (@low <= other.low)
    & (other.high <= @high)
    & @bits.covers(other.bits)
    & (not @skips_zero or not other.has(0))
}

// Has the numbers of both, and only has 0 if one of them does.
internal fn Value.merge(self, other: Value) -> Value {
  claim every x: i32 {
    if @has(x) or other.has(x) { result.has(x) }
  }

  claim result.has(0) == (@has(0) or other.has(0))

  both = @span(other)
  Value { ..both, skips_zero: both.has(0) and not @has(0) and not other.has(0) }
}

// The least interval and bits that have the numbers of both. If each was sharp, so is the result.
fn Value.span(self, other: Value) -> Value {
  claim every x: i32 {
    if @has(x) or other.has(x) { result.has(x) }
  }

  Value { low: min(@low, other.low), high: max(@high, other.high), bits: @bits.merge(other.bits) }
}

// Merges as where paths meet, though either may have no number at all. Use this for numbers that
// are passed along, as by a store or a load, so that they stay known not to be 0.
pub fn merge_either(first: Value?, second: Value?) -> Value? {
  claim every x: i32 {
    if allows(first, x) or allows(second, x) { allows(result, x) }
  }

  one = first else return second
  one.merge(second else return one)
}

// Spans two cases of an operation's result, either of which may be impossible. Unlike a merge, this
// never comes to skip 0, so -2 and 2 give -2 to 2 with 0 in it. It's only for arithmetic, where a
// merge would change the rough predictions.
pub fn span_either(first: Value?, second: Value?) -> Value? {
  claim every x: i32 {
    if allows(first, x) or allows(second, x) { allows(result, x) }
  }

  one = first else return second
  one.span(second else return one)
}

// Keeps just the numbers from `low` to `high`.
internal fn Value.within(self, low: i32, high: i32) -> Value? {
  claim every x: i32 {
    if @has(x) and low <= x <= high { allows(result, x) }
  }

  @narrowed(max(@low, low), min(@high, high), @bits)
}

internal fn Value.at_least(self, low: i32) -> Value? {
  claim every x: i32 {
    if @has(x) and low <= x { allows(result, x) }
  }

  @within(low, @high)
}

internal fn Value.at_most(self, high: i32) -> Value? {
  claim every x: i32 {
    if @has(x) and x <= high { allows(result, x) }
  }

  @within(@low, high)
}

// Keeps just the numbers that fit these bits too.
internal fn Value.with_bits(self, bits: Bits) -> Value? {
  claim every x: i32 {
    if @has(x) and bits.has(x) { allows(result, x) }
  }

  @narrowed(@low, @high, @bits.intersect(bits))
}

// Keeps just the numbers that both have.
internal fn Value.intersect(self, other: Value) -> Value? {
  claim every x: i32 { allows(result, x) == (@has(x) and other.has(x)) }

  if other.covers(self) { return self }
  both = try @narrowed(max(@low, other.low), min(@high, other.high), @bits.intersect(other.bits))
  if other.skips_zero { both.without_zero() } else { both }
}

// Keeps just the numbers that both have, though either may have no number at all.
pub fn intersect_either(first: Value?, second: Value?) -> Value? {
  claim every x: i32 {
    allows(result, x) == (allows(first, x) and allows(second, x))
  }

  (try first).intersect(try second)
}

// Takes a new interval and new bits, and goes on skipping 0 if it did.
fn Value.narrowed(self, low: i32, high: i32, bits: Bits) -> Value? {
  claim every x: i32 {
    allows(result, x) == (low <= x <= high and bits.has(x) and not (@skips_zero and x == 0))
  }

  value = try Value.of(low, high, bits)
  if @skips_zero { value.without_zero() } else { value }
}
