// Lemmas for the claims on known bits.

part of bits

spec fn ends_in_zeros(n: u32, count: Int) -> Bool { 0 <= count <= 32 and n & lowest(count) == 0 }

proof fn mask_is_remainder(n: u32, count: Int) {
  require 0 <= count <= 32
  claim ends_in_zeros(n, count) == (Int(n) % (1 << count) == 0)
}

proof fn multiple_of_both(p: Int, q: Int, m: Int, n: Int) {
  require p >= 0, q >= 0, m > 0, n > 0, p % m == 0, q % n == 0
  claim (p * q) % (m * n) == 0
}

proof fn wrapping_keeps_zeros(n: Int, count: Int) {
  require n >= 0, 0 <= count <= 32, n % (1 << count) == 0
  claim (n % (1 << 32)) % (1 << count) == 0
}

// A product ends in as many zeros as its two factors do together.
proof fn zeros_add_up(p: u32, q: u32, i: Int, j: Int, count: Int) {
  require ends_in_zeros(p, i), ends_in_zeros(q, j), 0 <= count <= 32, count <= i + j
  claim ends_in_zeros(p *% q, count)

  from_p = min(i, count)
  from_q = count - from_p

  // Each factor has its share of the zeros.
  prove ends_in_zeros(p, from_p) by bits
  prove ends_in_zeros(q, from_q) by bits

  // Each factor is a multiple of a power of two, so the product is a multiple of both.
  mask_is_remainder(p, from_p)
  mask_is_remainder(q, from_q)
  multiple_of_both(p, q, 1 << from_p, 1 << from_q)
  wrapping_keeps_zeros(p * q, count)

  // That turns it back into a fact about bits.
  mask_is_remainder(p *% q, count)
}

proof fn product_splits(x: u32, y: u32, a: u32, b: u32) {
  require a <= x, b <= y
  claim x *% y == (a *% b) +% ((x -% a) *% y) +% (a *% (y -% b))
}

proof fn product_ends_alike(first: Bits, second: Bits, x: i32, y: i32, count: Int) {
  require first.has(x), second.has(y), 0 <= count <= 32
  require count <= (~first.known()).trailing_zeros() + (~second.zeros).trailing_zeros()
  require count <= first.ones.trailing_zeros() + (~second.known()).trailing_zeros()
  claim Bits.of_pattern(i32.wrap(first.ones *% second.ones), lowest(count)).has(x *% y)

  (a, b) = (first.ones, second.ones)
  (u, v) = (u32.wrap(x) -% a, u32.wrap(y) -% b)
  prove a <= u32.wrap(x) and b <= u32.wrap(y)
  prove ends_in_zeros(u, (~first.known()).trailing_zeros())

  // Like u, each other factor of uy and av ends in at least the zeros that are known for it.
  prove ends_in_zeros(u32.wrap(y), (~second.zeros).trailing_zeros())
  prove ends_in_zeros(a, a.trailing_zeros())                  // All of a is known.
  prove ends_in_zeros(v, (~second.known()).trailing_zeros())  // v is the unknown part of y.
  zeros_add_up(
    u,
    u32.wrap(y),
    (~first.known()).trailing_zeros(),
    (~second.zeros).trailing_zeros(),
    count,
  )

  // The same goes for av as for uy.
  zeros_add_up(a, v, a.trailing_zeros(), (~second.known()).trailing_zeros(), count)
  product_splits(u32.wrap(x), u32.wrap(y), a, b)
  zeros_change_nothing(a *% b, u *% u32.wrap(y), a *% v, x *% y, count)
}

proof fn zeros_change_nothing(base: u32, p: u32, q: u32, total: i32, count: Int) {
  require ends_in_zeros(p, count), ends_in_zeros(q, count), u32.wrap(total) == base +% p +% q
  claim Bits.of_pattern(i32.wrap(base), lowest(count)).has(total)
}

proof fn inverts_a_sum(sum: Bits, x: i32, y: i32) {
  require sum.has(~x +% y)
  claim sum.inverted().has(x -% y) by bits
}
