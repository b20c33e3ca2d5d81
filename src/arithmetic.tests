import ./samples { Cluster, between, only, spanning }

const least = i32.min_value()
const most = i32.max_value()
const anything = Value.anything()

test compute {
  between(1, 5), :add, between(10, 20)          => between(11, 25)
  between(1, 5), :subtract, between(10, 20)     => between(-19, -5)
  between(-2, 3), :multiply, between(-7, 5)     => between(-21, 15)
  between(0, 5), :multiply, only(4)             => between(0, 20, "?00")
  between(-9, 100), :divide, between(2, 3)      => between(-4, 50)
  only(100), :divide, between(-5, 5)            => between(-100, 100)
  anything, :divide, only(0)                    => none
  anything, :remainder, only(24)                => between(-23, 23)
  between(0, most), :remainder, between(-9, 4)  => between(0, 8)
  between(0, 400, "?00"), :remainder, only(24)  => between(0, 20, "?00")
  between(25, 30), :remainder, only(24)         => between(1, 6)
  between(0, 5), :remainder, between(-99, 99)   => between(0, 5)
  anything, :remainder, only(0)                 => none
  anything, :minimum, only(23)                  => between(least, 23)
  between(least, 23), :maximum, only(0)         => between(0, 23)
  anything, :bit_and, between(0, 23)            => between(0, 23)
  between(0, 23), :bit_and, anything            => between(0, 23)
  anything, :bit_or, only(1)                    => between(least, most, "?1")
  between(0, 7), :bit_xor, only(8)              => between(8, 15)
  only(1), :shift_left, between(0, 3)           => between(1, 8)
  only(1), :shift_left, between(0, 4, "?00")    => between(1, 16, "0?000?")
  between(0, 5), :shift_left, only(34)          => between(0, 20, "?00")
  anything, :shift_right, only(28)              => between(-8, 7)
  between(0, 96, "?000"), :shift_right, only(1) => between(0, 48, "?00")
}

test "an interval that wraps as a whole stays narrow" {
  expect compute(between(most - 1, most), :add, only(2)) == between(least, least + 1)
  expect compute(only(least), :divide, only(-1)) == only(least)
}

test "an interval that wraps partway keeps only its bits" {
  expect compute(between(0, most), :add, only(1)) == anything
  expect compute(between(0, most), :multiply, only(8)) == between(least, most, "?000")
}

test "constants give a constant" (x: i32, operation: Operation, y: i32) {
  expect compute(only(x), operation, only(y)) == operation.apply(x, y).map(number => only(number))
}

fn expect_every_result_predicted(xs: [i32; 3], ys: [i32; 3]) {
  for operation in Operation.all {
    predicted = compute(spanning(xs), operation, spanning(ys))
    for x in xs {
      for y in ys {
        real = operation.apply(x, y) else continue
        expect predicted is some(value) and value.has(real)
      }
    }
  }
}

test "every real result is predicted" (xs: [i32; 3], ys: [i32; 3]) {
  expect_every_result_predicted(xs, ys)
}

test "every real result is predicted near where it wraps" (xs: Cluster, ys: Cluster) {
  expect_every_result_predicted(xs.numbers(), ys.numbers())
}
