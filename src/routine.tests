test "a jump may go to the end, but no further" {
  expect Routine([], [:stop, :jump(2)]) succeeds
  expect Routine([], [:stop, :jump(3)]) fails :unknown_target(1)
  expect Routine([], [:branch(:r0, :less, :number(1), 2)]) fails :unknown_target(0)
}

test "a buffer has to be declared" {
  expect Routine([4], [:load(:r0, 0, :number(9))]) succeeds
  expect Routine([4], [:load(:r0, 1, :number(0))]) fails :unknown_buffer(0)
  expect Routine([], [:stop, :store(0, :number(0), :number(0))]) fails :unknown_buffer(1)
}

test "a buffer's starting numbers have to fit in it" {
  expect Routine.declaring([:buffer(2, [1, 2]), :table([]), :table([5])], []).buffer_sizes
    == [2, 0, 1]
  expect Routine.declaring([:table([]), :buffer(2, [1, 2, 3])], []) fails :too_many_numbers(1)
}

const unreached_store: List<Instruction> = [:stop, :store(0, :number(0), :number(1))]

test "a table can't be stored to, even where no run gets" {
  expect Routine.declaring([:table([4])], unreached_store) fails :store_to_table(1, 0)
  expect Routine.declaring([:buffer(1, [4]), :table([4])], unreached_store) succeeds
}

test "a flaw in a declaration is reported before a flaw in an instruction" {
  expect Routine.declaring(
    [:table([4]), :buffer(2, [1, 2, 3])],
    unreached_store,
  ) fails :too_many_numbers(1)
}

expect Routine([3], []) == Routine.declaring([:buffer(3, [])], [])
expect Routine([], []) succeeds
expect "{Malformed.unknown_target(3)}" == "instruction 3 jumps to a place that isn't in the routine"
expect "{Malformed.unknown_buffer(3)}" == "instruction 3 uses a buffer that isn't in the routine"
expect "{Malformed.store_to_table(1, 0)}" == "instruction 1 stores to buffer 0, which is a table"
expect "{Malformed.too_many_numbers(1)}" == "buffer 1 has more starting numbers than cells"
