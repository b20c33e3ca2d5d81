// What an operation's result may be, given what its operands may be.

part proofs/arithmetic

import ./bits { Bits, Distance }
import ./instruction { Operation }
import ./value { Value, allows, span_either }

// A result before it wraps. The product of any two i32s fits.
type Unwrapped = Int where -(1 << 62) <= it <= 1 << 62

// Returns none if there can be no result, as when the divisor is always zero.
pub fn compute(left: Value, operation: Operation, right: Value) -> Value? {
  claim every x: i32 {
    every y: i32 {
      if left.has(x) and right.has(y) and operation.apply(x, y) is some(real) {
        allows(result, real)
      }
    }
  }

  match operation {
    :add => add(left, right)
    :subtract => subtract(left, right)
    :multiply => multiply(left, right)
    :divide => divide(left, right)
    :remainder => remainder(left, right)
    :minimum => minimum(left, right)
    :maximum => maximum(left, right)
    :bit_and => bit_and(left, right)
    :bit_or => fitting(left.bits.bit_or(right.bits))
    :bit_xor => fitting(left.bits.bit_xor(right.bits))
    :shift_left => shift(left, :left, right)
    :shift_right => shift(left, :right, right)
  }
}

fn fitting(bits: Bits) -> Value? {
  claim every x: i32 {
    if bits.has(x) { allows(result, x) }
  }

  Value.of(i32.min_value(), i32.max_value(), bits)
}

// What the numbers from `low` to `high` become when they wrap. They only stay in order if both ends
// move by the same amount. Otherwise the bits are all that's known.
fn wrapped(low: Unwrapped, high: Unwrapped, bits: Bits) -> Value? {
  claim every n: Int {
    if low <= n <= high and bits.has(i32.wrap(n)) { allows(result, i32.wrap(n)) }
  }

  if low - i32.wrap(low) != high - i32.wrap(high) { return fitting(bits) }
  Value.of(i32.wrap(low), i32.wrap(high), bits)
}

fn add(left: Value, right: Value) -> Value? {
  claim every x: i32 {
    every y: i32 {
      if left.has(x) and right.has(y) { allows(result, x +% y) }
    }
  }

  wrapped(Int(left.low) + right.low, Int(left.high) + right.high, left.bits.add(right.bits))
}

fn subtract(left: Value, right: Value) -> Value? {
  claim every x: i32 {
    every y: i32 {
      if left.has(x) and right.has(y) { allows(result, x -% y) }
    }
  }

  wrapped(Int(left.low) - right.high, Int(left.high) - right.low, left.bits.subtract(right.bits))
}

fn multiply(left: Value, right: Value) -> Value? {
  claim every x: i32 {
    every y: i32 {
      if left.has(x) and right.has(y) { allows(result, x *% y) }
    }
  }

  (a, b) = (Int(left.low) * right.low, Int(left.low) * right.high)
  (c, d) = (Int(left.high) * right.low, Int(left.high) * right.high)
  prove every x: i32 {
    every y: i32 {
      if left.has(x) and right.has(y) { is_among(x * y, a, b, c, d) }
    }
  }

  wrapped(min(min(a, b), min(c, d)), max(max(a, b), max(c, d)), left.bits.multiply(right.bits))
}

// A run that divides by zero has no result, so only the divisors on each side of zero count.
fn divide(left: Value, right: Value) -> Value? {
  claim every x: i32 {
    every y: i32 {
      if left.has(x) and right.has(y) and y != 0 { allows(result, i32.wrap(Int(x) / Int(y))) }
    }
  }

  span_either(
    if right.at_most(-1) is some(negative) {
      divide_one_side(left, negative.low, negative.high)
    } else {
      none
    },
    if right.at_least(1) is some(positive) {
      divide_one_side(left, positive.low, positive.high)
    } else {
      none
    },
  )
}

fn divide_one_side(left: Value, low: i32, high: i32) -> Value? {
  require low <= high, low > 0 or high < 0
  claim every x: i32 {
    every y: i32 {
      if left.has(x) and low <= y <= high { allows(result, i32.wrap(Int(x) / Int(y))) }
    }
  }

  (a, b) = (Int(left.low) / low, Int(left.low) / high)
  (c, d) = (Int(left.high) / low, Int(left.high) / high)
  prove every x: i32 {
    every y: i32 {
      if left.has(x) and low <= y <= high { is_among(Int(x) / Int(y), a, b, c, d) }
    }
  } by {
    quotient_is_among_corners(left, low, high, x, y)
  }

  wrapped(min(min(a, b), min(c, d)), max(max(a, b), max(c, d)), Bits.unknown())
}

// The remainder is what's left when the quotient is multiplied back, which keeps the low bits of an
// aligned number. It's also nearer to zero than the divisor, and lies between zero and the
// dividend.
fn remainder(left: Value, right: Value) -> Value? {
  claim every x: i32 {
    every y: i32 {
      if left.has(x) and right.has(y) and y != 0 { allows(result, i32.wrap(Int(x) % Int(y))) }
    }
  }

  rest = try subtract(left, try multiply(try divide(left, right), right))
  largest = max(~right.low, max(right.high, 1) - 1)
  rest.within(max(min(left.low, 0), -largest), min(max(left.high, 0), largest))
}

fn minimum(left: Value, right: Value) -> Value? {
  claim every x: i32 {
    every y: i32 {
      if left.has(x) and right.has(y) { allows(result, min(x, y)) }
    }
  }

  span_either(left.at_most(right.high), right.at_most(left.high))
}

fn maximum(left: Value, right: Value) -> Value? {
  claim every x: i32 {
    every y: i32 {
      if left.has(x) and right.has(y) { allows(result, max(x, y)) }
    }
  }

  span_either(left.at_least(right.low), right.at_least(left.low))
}

// Masking can't make a number larger, unless it was negative.
fn bit_and(left: Value, right: Value) -> Value? {
  claim every x: i32 {
    every y: i32 {
      if left.has(x) and right.has(y) { allows(result, x & y) }
    }
  }

  Value.of(
    i32.min_value(),
    min(masked_high(left), masked_high(right)),
    left.bits.bit_and(right.bits),
  )
}

fn masked_high(value: Value) -> i32 {
  if value.low >= 0 { value.high } else { i32.max_value() }
}

type Direction = left | right

spec fn moved(number: i32, direction: Direction, distance: Distance) -> i32 {
  match direction {
    :left => number <<% distance
    :right => number >> distance
  }
}

// Tries each distance that's possible. There's usually just one.
fn shift(value: Value, direction: Direction, by: Value) -> Value? {
  claim every x: i32 {
    every y: i32 {
      if value.has(x) and by.has(y) { allows(result, moved(x, direction, Int(y & 31))) }
    }
  }

  mask = Value.exactly(31)
  prove mask.has(31)
  distances = try bit_and(by, mask)

  var shifted: Value? = none
  for distance in 0..32 {
    invariant every x: i32 {
      every d: i32 {
        if value.has(x) and distances.has(d) and 0 <= d < distance {
          allows(shifted, moved(x, direction, d))
        }
      }
    }

    if distances.has(i32(distance)) {
      shifted = span_either(shifted, shift_by(value, direction, distance))
    }
  }

  shifted
}

fn shift_by(value: Value, direction: Direction, distance: Distance) -> Value? {
  claim every x: i32 {
    if value.has(x) { allows(result, moved(x, direction, distance)) }
  }

  match direction {
    :left => {
      factor = 1 << distance

      // This spares a long search, which a program that imports the package would have to repeat.
      prove every x: i32 { x <<% distance == i32.wrap(x * factor) }
      wrapped(value.low * factor, value.high * factor, value.bits.shift_left(distance))
    }
    :right =>
      Value.of(value.low >> distance, value.high >> distance, value.bits.shift_right(distance))
  }
}
