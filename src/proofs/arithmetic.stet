// Lemmas for the claims on arithmetic.

part of arithmetic

spec fn is_among(n: Int, a: Int, b: Int, c: Int, d: Int) -> Bool {
  min(min(a, b), min(c, d)) <= n <= max(max(a, b), max(c, d))
}

proof fn quotient_is_among_corners(left: Value, low: Int, high: Int, x: Int, y: Int) {
  require left.low <= x <= left.high, low <= y <= high, low > 0 or high < 0
  claim is_among(x / y, left.low / low, left.low / high, left.high / low, left.high / high)

  quotient_follows_dividend(left.low, x, y)

  // The same holds on the other side of x.
  quotient_follows_dividend(x, left.high, y)
  quotient_follows_divisor(left.low, low, y, high)
  quotient_follows_divisor(left.high, low, y, high)
}

proof fn quotient_follows_dividend(low: Int, high: Int, y: Int) {
  require low <= high, y != 0
  claim if y > 0 { low / y <= high / y } else { low / y >= high / y }
}

proof fn quotient_follows_divisor(x: Int, low: Int, y: Int, high: Int) {
  require low <= y <= high, low > 0 or high < 0
  claim min(x / low, x / high) <= x / y <= max(x / low, x / high)
}
