// What a verdict says, and how a rejection is worded.

import ./answers { bad_divisor, bad_index, verdict }
import ./listing { assemble, hours }
import ./samples { between }
import ./value { Value }

test verdict {
  hours, ""                            => "accepted"
  hours, "store 0 0 1; r0 = load 0 23" => "accepted"
  hours, "store 0 24 1"                => "instruction 0 {bad_index} 24"
  hours, "r0 = load 0 -1"              => "instruction 0 {bad_index} -1"
  hours, "r0 = 1 / r1"                 => "instruction 0 {bad_divisor} 0"
  hours, "r0 = 1 % 0"                  => "instruction 0 {bad_divisor} 0"
  hours, "stop; r0 = 1 / 0"            => "accepted"
}

test "a test that wrapping would get past doesn't count" {
  // The negative of the least number is itself.
  absolute =
    "r0 = sense; if r0 >= 0 goto plus; r0 = 0 - r0; plus: if r0 > 23 goto end; store 0 r0 1; end:"
  expect verdict(hours, absolute) == "instruction 4 {bad_index} -2147483648 to 23"

  // A positive number's square can be zero.
  square = "r0 = sense; r0 = r0 max 1; r0 = r0 * r0; r1 = 1 / r0"
  expect verdict(hours, square) == "instruction 3 {bad_divisor} any number"
}

test "a rejection has the first doubtful instruction, and all the ranges there" {
  routine =
    assemble([24, 8], "r0 = sense; r0 = r0 & 15; r5 = 3; store 0 r0 1; store 1 r0 1; r1 = 1 / 0")
  _ = verify(routine) catch rejection {
    expect rejection.at == 4 and rejection.instruction == routine.instructions[4]
    expect rejection.hazard == :index(between(0, 15), 1, 8)
    expect rejection.ranges.get(:r5) == Value.exactly(3)
    return
  }

  panic("it was accepted")
}

test "a message is about the operand that's in doubt, and names its buffer" {
  start = "r1 = sense; r1 = r1 & 12; r2 = 5"
  twelve = "0 to 12 with bits 0000000000000000000000000000??00"
  outside = "may index outside buffer 1, of size 8: its index is"
  (last, message) = each(
    ("r2 = r2 / r1", bad_divisor),
    ("r2 = r2 % r1", bad_divisor),
    ("r2 = load 1 r1", outside),
    ("store 1 r1 r2", outside),
  )

  expect verdict(hours + [:buffer(8, [])], "{start}; {last}") == "instruction 3 {message} {twelve}"
}

test "an accepted routine comes with its predictions" {
  routine = assemble([], "r0 = 6; r0 = r0 * 7")
  accepted = verify(routine)
  expect accepted.routine == routine
  expect accepted.predictions.before(2)?.get(:r0) == Value.exactly(42)
}
