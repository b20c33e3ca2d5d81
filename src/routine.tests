test "a jump may go to the end, but no further" {
  expect Routine([], [:stop, :jump(2)]) succeeds
  expect Routine([], [:stop, :jump(3)]) fails :unknown_target(1)
  expect Routine([], [:branch(:r0, :less, :number(1), 2)]) fails :unknown_target(0)
}

test "a buffer has to be declared" {
  expect Routine([4], [:load(:r0, 0, :number(9))]) succeeds
  expect Routine([4], [:load(:r0, 1, :number(0))]) fails :unknown_buffer(0)
  expect Routine([], [:stop, :store(0, :number(0), :number(0))]) fails :unknown_buffer(1)
}

expect Routine([], []) succeeds
expect "{Malformed.unknown_target(3)}" == "instruction 3 jumps to a place that isn't in the routine"
expect "{Malformed.unknown_buffer(3)}" == "instruction 3 uses a buffer that isn't in the routine"
