// What's known about each bit of an i32, and how arithmetic changes that.

part proofs/bits

const sign_bit: u32 = 0x8000_0000

// `zeros` marks the bits that are known to be 0, and `ones` those that are known to be 1. If a bit
// is marked in both, no number fits.
pub data Bits { zeros: u32, ones: u32 }

// The bits from highest to lowest, with ? for one that isn't known.
Bits is Shown {
  fn text(self) -> Text {
    var text = ""
    for at in reverse 0..32 {
      text.push(
        if (@ones >> at) & 1 == 1 { '1' } else if (@zeros >> at) & 1 == 1 { '0' } else { '?' }
      )
    }

    text
  }
}

internal fn Bits.unknown() -> Bits { Bits { zeros: 0, ones: 0 } }

internal fn Bits.exactly(number: i32) -> Bits {
  claim every x: i32 { result.has(x) == (x == number) }

  Bits.of_pattern(number, u32.max_value())
}

// The leading bits that all the numbers from `low` to `high` have in common.
internal fn Bits.of_range(low: i32, high: i32) -> Bits {
  claim every x: i32 {
    if low <= x <= high { result.has(x) }
  }

  Bits.of_pattern(low, ~through_highest(u32.wrap(low ^ high)))
}

fn Bits.of_pattern(number: i32, known: u32) -> Bits {
  Bits { zeros: ~u32.wrap(number) & known, ones: u32.wrap(number) & known }
}

pub fn Bits.has(self, number: i32) -> Bool {
  u32.wrap(number) & @zeros == 0 and u32.wrap(number) & @ones == @ones
}

internal fn Bits.is_contradictory(self) -> Bool {
  claim every x: i32 {
    if result { not @has(x) }
  }

  @zeros & @ones != 0
}

fn Bits.known(self) -> u32 { @zeros | @ones }

// Whether `other` knows all that this does.
internal fn Bits.covers(self, other: Bits) -> Bool {
  claim every x: i32 {
    if result and other.has(x) { @has(x) }
  }

  (@zeros & ~other.zeros) | (@ones & ~other.ones) == 0
}

// What's known of a number that fits either.
internal fn Bits.merge(self, other: Bits) -> Bits {
  claim every x: i32 {
    if @has(x) or other.has(x) { result.has(x) }
  }

  Bits { zeros: @zeros & other.zeros, ones: @ones & other.ones }
}

// What's known of a number that fits both.
internal fn Bits.intersect(self, other: Bits) -> Bits {
  claim every x: i32 { result.has(x) == (@has(x) and other.has(x)) }

  Bits { zeros: @zeros | other.zeros, ones: @ones | other.ones }
}

// Keeps only what's known below the lowest unknown bit.
internal fn Bits.trailing(self) -> Bits {
  claim every x: i32 {
    if @has(x) { result.has(x) }
  }

  Bits.of_pattern(i32.wrap(@ones), lowest((~@known()).trailing_zeros()))
}

// Returns the least number that fits and isn't below `low`.
internal fn Bits.least_from(self, low: i32) -> i32? {
  claim every x: i32 {
    if @has(x) and low <= x { result is some(least) and least <= x }
  }

  claim if result is some(least) and not @is_contradictory() { @has(least) and low <= least }

  // With the sign bit flipped, signed numbers are in the order of their unsigned patterns.
  flipped = @bit_xor(Bits.exactly(i32.min_value()))
  start = u32.wrap(low) ^ sign_bit
  wrong = (start & flipped.zeros) | (~start & flipped.ones)
  if wrong == 0 { return low }

  // Some 0 at or above the highest wrong bit has to become a 1. The lowest that may will do, and
  // the bits below it are then made as small as they can be.
  raisable = ~start & ~flipped.zeros & ~(through_highest(wrong) >> 1)
  if raisable == 0 { return none }
  raised = raisable & (0 -% raisable)
  i32.wrap(((start & ~(raised -% 1)) | raised | flipped.ones) ^ sign_bit)
}

// Returns the greatest number that fits and isn't above `high`.
internal fn Bits.greatest_to(self, high: i32) -> i32? {
  claim every x: i32 {
    if @has(x) and x <= high { result is some(greatest) and x <= greatest }
  }

  claim if result is some(greatest) and not @is_contradictory() {
    @has(greatest) and greatest <= high
  }

  prove every x: i32 {
    if @has(x) { @inverted().has(~x) }
  }

  ~(try @inverted().least_from(~high))
}

fn Bits.inverted(self) -> Bits { Bits { zeros: @ones, ones: @zeros } }

internal fn Bits.add(self, other: Bits) -> Bits {
  claim every x: i32 {
    every y: i32 {
      if @has(x) and other.has(y) { result.has(x +% y) }
    }
  } by bits

  // Where the least and the greatest patterns' sums have the same carry, every sum has it.
  least = @ones +% other.ones
  greatest = ~@zeros +% ~other.zeros
  Bits.of_pattern(i32.wrap(least), @known() & other.known() & ~(least ^ greatest))
}

internal fn Bits.subtract(self, other: Bits) -> Bits {
  claim every x: i32 {
    every y: i32 {
      if @has(x) and other.has(y) { result.has(x -% y) }
    }
  }

  // This is x - y == ~(~x + y), and inverting loses nothing. The steps spare a long search, which a
  // program that imports the package would have to repeat.
  sum = @inverted().add(other)
  prove every x: i32 {
    every y: i32 {
      if @has(x) and other.has(y) { sum.inverted().has(x -% y) }
    }
  } by {
    prove @inverted().has(~x)
    prove sum.has(~x +% y)    // By the claim of `add`.
    inverts_a_sum(sum, x, y)  // This is the identity above.
  }

  sum.inverted()
}

// Only a product's low bits are worked out. If x = a + u and y = b + v, where a and b are the known
// ones, then xy = ab + uy + av. So xy ends as ab does, for as long as both uy and av end in zeros.
internal fn Bits.multiply(self, other: Bits) -> Bits {
  claim every x: i32 {
    every y: i32 {
      if @has(x) and other.has(y) { result.has(x *% y) }
    }
  }

  first_zeros = (~@known()).trailing_zeros() + (~other.zeros).trailing_zeros()
  second_zeros = @ones.trailing_zeros() + (~other.known()).trailing_zeros()
  count = min(min(first_zeros, second_zeros), 32)
  product = Bits.of_pattern(i32.wrap(@ones *% other.ones), lowest(count))
  prove every x: i32 {
    every y: i32 {
      if @has(x) and other.has(y) { product.has(x *% y) }
    }
  } by {
    product_ends_alike(self, other, x, y, count)
  }

  product
}

internal fn Bits.bit_and(self, other: Bits) -> Bits {
  claim every x: i32 {
    every y: i32 {
      if @has(x) and other.has(y) { result.has(x & y) }
    }
  }

  Bits { zeros: @zeros | other.zeros, ones: @ones & other.ones }
}

internal fn Bits.bit_or(self, other: Bits) -> Bits {
  claim every x: i32 {
    every y: i32 {
      if @has(x) and other.has(y) { result.has(x | y) }
    }
  }

  Bits { zeros: @zeros & other.zeros, ones: @ones | other.ones }
}

internal fn Bits.bit_xor(self, other: Bits) -> Bits {
  claim every x: i32 {
    every y: i32 {
      if @has(x) and other.has(y) { result.has(x ^ y) }
    }
  }

  Bits {
    zeros: (@zeros & other.zeros) | (@ones & other.ones),
    ones: (@zeros & other.ones) | (@ones & other.zeros),
  }
}

internal type Distance = Int where 0 <= it < 32

internal fn Bits.shift_left(self, distance: Distance) -> Bits {
  claim every x: i32 {
    if @has(x) { result.has(x <<% distance) }
  }

  Bits { zeros: (@zeros <<% distance) | lowest(distance), ones: @ones <<% distance }
}

// The sign bit is copied, and so is what's known about it.
internal fn Bits.shift_right(self, distance: Distance) -> Bits {
  claim every x: i32 {
    if @has(x) { result.has(x >> distance) }
  }

  Bits {
    zeros: u32.wrap(i32.wrap(@zeros) >> distance),
    ones: u32.wrap(i32.wrap(@ones) >> distance),
  }
}

// A mask of the lowest `count` bits.
fn lowest(count: Int) -> u32 {
  require 0 <= count <= 32

  u32((u64(1) << count) - 1)
}

// A mask of the highest bit that's set in `mask`, and all those below it.
fn through_highest(mask: u32) -> u32 { lowest(mask.bit_width()) }
