import ./samples { pattern }

// Knows the bits of `number` that aren't in `hidden`.
fn around(number: i32, hidden: u32) -> Bits { Bits.of_pattern(number, ~hidden) }

expect "{pattern("01?0")}" == "000000000000000000000000000001?0"
expect Bits.of_range(8, 11) == pattern("010??")
expect Bits.of_range(-4, -1) == pattern("1??")
expect Bits.of_range(-1, 0) == Bits.unknown()
expect pattern("0?00").add(pattern("0011")) == pattern("0?11")
expect pattern("00?1").add(pattern("0001")) == pattern("0??0")
expect pattern("?00").subtract(pattern("01")) == pattern("?11")
expect pattern("?0").multiply(pattern("?00")) == pattern("?000")
expect pattern("?11").multiply(pattern("011")) == pattern("?01")
expect Bits.exactly(-3).multiply(Bits.exactly(5)) == Bits.exactly(-15)
expect pattern("01?10").trailing() == pattern("?10")
expect pattern("0?1").shift_left(2) == pattern("0?100")
expect pattern("1?10").shift_right(1) == pattern("1?1")

test "a result fits the bits that were worked out for it" (
  x: i32,
  y: i32,
  hidden: (u32, u32),
  distance: Distance,
) {
  a = around(x, hidden.0)
  b = around(y, hidden.1)
  expect a.add(b).has(x +% y) and a.subtract(b).has(x -% y) and a.multiply(b).has(x *% y)
  expect a.bit_and(b).has(x & y) and a.bit_or(b).has(x | y) and a.bit_xor(b).has(x ^ y)
  expect a.shift_left(distance).has(x <<% distance) and a.shift_right(distance).has(x >> distance)
  expect a.merge(b).covers(a) and a.merge(b).has(y)
  expect a.intersect(b).has(x) == b.has(x)
}

test "the nearest numbers that fit are those that a search finds" {
  // Each of these patterns fits some of the numbers from -8 to 7, and no others.
  sign = each("0", "1")
  bits = pattern(sign + each("0", "1", "?") + each("0", "1", "?") + each("0", "1", "?"))
  fitting = List.filled_by(16, at => i32(at - 8)).filter(number => bits.has(number))
  for start in -10..10 {
    expect bits.least_from(i32(start)) == fitting.first_where(number => number >= start)
    expect bits.greatest_to(i32(start)) == fitting.last_where(number => number <= start)
  }
}

expect pattern("?00").least_from(-3) == 0
expect pattern("?00").least_from(i32.max_value()) is none
expect pattern("?1").greatest_to(0) == -1
