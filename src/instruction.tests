const least = i32.min_value()
const most = i32.max_value()

expect Register.all.size == register_count

test Operation.apply {
  :add, most, 1             => least
  :subtract, least, 1       => most
  :multiply, 65_536, 65_537 => 65_536
  :divide, -7, 2            => -3
  :divide, least, -1        => least
  :divide, 1, 0             => none
  :remainder, -7, 2         => -1
  :remainder, 7, -2         => 1
  :remainder, least, -1     => 0
  :remainder, 1, 0          => none
  :minimum, -1, 1           => -1
  :maximum, -1, 1           => 1
  :bit_and, -4, 7           => 4
  :bit_or, 4, 1             => 5
  :bit_xor, -1, 1           => -2
  :shift_left, 3, 31        => least
  :shift_left, 1, 33        => 2
  :shift_right, -7, 1       => -4
  :shift_right, least, -1   => -1
}

test "comparisons are signed" {
  holding = Condition.all.filter(condition => condition.holds(-1, 1))
  expect holding == [:not_equal, :less, :less_or_equal, :shares_bits]
}

test "a tie meets only the comparisons that allow one" {
  holding = Condition.all.filter(condition => condition.holds(0, 0))
  expect holding == [:equal, :less_or_equal, :greater_or_equal, :shares_no_bits]
}
