import ./samples { between, nonzero, pattern, spanning }

test "known bits sharpen the interval" {
  value = between(1, 23, "?00")
  expect value.low == 4 and value.high == 20
}

test "the interval sharpens the known bits" {
  expect between(16, 23).bits == pattern("010???")
  expect between(5, 11, "?00") == Value.exactly(8)
}

test "there's no value if no number fits both" {
  expect Value.of(5, 7, pattern("?00")) is none
  expect Value.of(1, 0, Bits.unknown()) is none
  expect Value.of(-9, 9, pattern("?0").intersect(pattern("?1"))) is none
}

test "an odd number isn't zero, though its interval has zero in it" {
  expect not between(-9, 9, "?1").has(0)
}

test "sharpening neither loses a number nor adds one" (
  ends: (i32, i32),
  known: [i32; 3],
  number: i32,
) {
  (low, high) = ends
  bits = spanning(known).bits
  for tried in [number, known[0], low, high] {
    is_kept = Value.of(low, high, bits) is some(value) and value.has(tried)
    expect is_kept == (low <= tried <= high and bits.has(tried))
  }
}

test "a merge has both sides' numbers, and can't be sharpened" (first: [i32; 3], second: [i32; 3]) {
  merged = spanning(first).merge(spanning(second))
  expect first.all(number => merged.has(number)) and second.all(number => merged.has(number))
  expect merged.covers(spanning(first)) and merged.covers(spanning(second))
  expect Value.of(merged.low, merged.high, merged.bits) == merged.filled()
  expect merged.has(0) == (first.has(0) or second.has(0))
}

test "an intersection has just the numbers that both sides have" {
  expect between(0, 9).intersect(between(3, 20, "?0")) == between(4, 8, "?0")
  expect between(-3, 20).intersect(nonzero(-9, 9)) == nonzero(-3, 9)
  expect nonzero(-9, 9).intersect(between(0, 0)) is none
}

test "0 is only skipped if the interval and the bits would allow it" {
  expect nonzero(-9, 9).skips_zero and not nonzero(-9, 9).has(0)
  expect nonzero(0, 8, "?00") == between(4, 8, "?00") and nonzero(-9, 0) == between(-9, -1)
  expect nonzero(-9, 9, "?1") == between(-9, 9, "?1") and nonzero(2, 9) == between(2, 9)
  expect Value.exactly(0).without_zero() is none
}

expect not between(0, 8, "?0").covers(between(1, 2))
expect not between(0, 8).covers(between(1, 9)) and not between(0, 8).covers(between(-1, 1))
expect not nonzero(-9, 9).covers(between(0, 1)) and nonzero(-9, 9).covers(between(-9, 9, "?1"))
expect span_either(none, between(1, 2)) == between(1, 2)
expect span_either(between(1, 2), none) == between(1, 2)
expect span_either(between(1, 2), between(5, 6)) == between(1, 6)
expect span_either(between(-2, -1), between(1, 2)) == between(-2, 2)
expect merge_either(between(-2, -1), between(1, 2)) == nonzero(-2, 2)

expect "{Value.exactly(-3)}" == "-3"
expect "{Value.anything()}" == "any number"
expect "{between(0, 23)}" == "0 to 23"
expect "{between(0, 23, "?00")}" == "0 to 20 with bits 000000000000000000000000000???00"
expect "{nonzero(-5, 5)}" == "-5 to 5, but not 0"
expect "{nonzero(-4, 4, "?0")}" == "-4 to 4 with bits ???????????????????????????????0, but not 0"
expect "{nonzero(0, 5)}" == "1 to 5"
