import ./samples { Cluster, between, nonzero, only, spanning }

test narrow {
  between(0, 9), :equal, between(4, 20, "?0")       => between(4, 8, "?0")
  between(0, 9, "?1"), :equal, only(4)              => none
  between(0, 9), :not_equal, only(0)                => between(1, 9)
  between(0, 24, "?00"), :not_equal, only(24)       => between(0, 20, "?00")
  between(0, 9), :not_equal, only(5)                => between(0, 9)
  between(0, 9), :not_equal, between(0, 1)          => between(0, 9)
  between(-9, 9), :not_equal, only(0)               => nonzero(-9, 9)
  nonzero(-1, 9), :not_equal, only(-1)              => between(1, 9)
  nonzero(-9, 9), :equal, only(0)                   => none
  nonzero(-9, 9), :less, only(5)                    => nonzero(-9, 4)
  nonzero(-9, 9), :less_or_equal, only(0)           => between(-9, -1)
  nonzero(-9, 9), :shares_no_bits, only(1)          => nonzero(-8, 8, "?0")
  only(3), :not_equal, only(3)                      => none
  between(0, 9), :less, between(2, 5)               => between(0, 4)
  between(0, 9), :less_or_equal, between(2, 5)      => between(0, 5)
  between(0, 9), :greater, between(2, 5)            => between(3, 9)
  between(0, 9), :greater_or_equal, between(2, 5)   => between(2, 9)
  Value.anything(), :less, only(i32.min_value())    => none
  Value.anything(), :greater, only(i32.max_value()) => none
  between(0, 9), :shares_bits, only(8)              => between(8, 9)
  between(0, 9), :shares_bits, only(16)             => none
  between(0, 9), :shares_bits, only(3)              => between(0, 9)
  Value.anything(), :shares_no_bits, only(-16)      => between(0, 15)
}

test "opposite and swapped conditions mean what they say" (x: i32, y: i32) {
  for condition in Condition.all {
    for other in [x, y] {
      expect opposite(condition).holds(x, other) != condition.holds(x, other)
      expect swapped(condition).holds(other, x) == condition.holds(x, other)
    }
  }
}

test "narrowing keeps each number that meets the condition, and adds none" (
  xs: Cluster,
  ys: Cluster,
) {
  (left, right) = (spanning(xs.numbers()), spanning(ys.numbers()))
  for condition in Condition.all {
    for x in xs.numbers() {
      if ys.numbers().any(y => condition.holds(x, y)) {
        expect narrow(left, condition, right) is some(value) and value.has(x) and left.covers(value)
      }
    }
  }
}
