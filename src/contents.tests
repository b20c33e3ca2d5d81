import random
import ./samples { between, ends, nonzero }

const flows = Declaration.table([0, 30, 5, 20, 7, 45])

test "an index picks cells by its interval, its bits and whether it may be 0" {
  expect ends(starting_value(flows, between(2, 3))) == (5, 20)
  expect ends(starting_value(flows, between(0, 5, "?0"))) == (0, 7)
  expect ends(starting_value(flows, between(0, 5, "?1"))) == (20, 45)
  expect ends(starting_value(flows, nonzero(-9, 9))) == (5, 45)
  expect starting_value(flows, each(between(-9, -1), between(6, 9))) is none
}

test "the cells past the list start at 0" {
  huge = Declaration.buffer(1 << 31, [7, 9])
  expect starting_value(huge, between(-5, 1))?.has(0) == false
  expect starting_value(huge, between(2, i32.max_value())) == Value.exactly(0)
  expect ends(starting_value(huge, Value.anything())) == (0, 9)
}

test "a buffer with no cells has no value, whatever is stored in it" {
  expect buffer_value(each(:table([]), :buffer(0, [])), between(1, 2)) is none
}

test "the starting value is the merge of just the cells that are picked" (seed: u64) {
  var rng = random.new(seed)
  numbers = List.filled_by(Size(rng.below(12)), _ => i32(rng.between(-6, 6)))
  size = numbers.size + rng.below(4)
  indexes = List.filled_by(Size(rng.between(1, 3)), _ => Value.exactly(i32(rng.between(-3, 16))))
  var index = indexes[0], expected: Value? = none
  for other in indexes { index = index.merge(other) }
  for cell in 0..size {
    if not index.has(i32(cell)) { continue }
    number = Value.exactly(numbers.get(cell) else 0)
    expected = (expected else number).merge(number)
  }

  expect starting_value(:buffer(size, numbers), index) == expected
}
