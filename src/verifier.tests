import ./answers { driven, verdict }
import ./listing { assemble, hours }
import ./samples { between }
import ./value { Value }

// After this, a load may give any number.
const filled = "r15 = sense; store 0 0 r15"

const bad_index = "may index outside buffer 0, of size 24: its index is"
const bad_divisor = "may divide by zero: its divisor is"

test verdict {
  hours, ""                            => "accepted"
  hours, "store 0 0 1; r0 = load 0 23" => "accepted"
  hours, "store 0 24 1"                => "instruction 0 {bad_index} 24"
  hours, "r0 = load 0 -1"              => "instruction 0 {bad_index} -1"
  hours, "r0 = 1 / r1"                 => "instruction 0 {bad_divisor} 0"
  hours, "r0 = 1 % 0"                  => "instruction 0 {bad_divisor} 0"
  hours, "stop; r0 = 1 / 0"            => "accepted"
}

test "a reading has to be bounded on both sides before it's an index" {
  expect verdict(hours, "r0 = sense; r0 = r0 min 23; r0 = r0 max 0; store 0 r0 1") == "accepted"
  expect verdict(hours, "r0 = sense; r0 = r0 & 15; store 0 r0 1") == "accepted"
  expect verdict(hours, "r0 = sense; r0 = r0 % 24; store 0 r0 1")
    == "instruction 2 {bad_index} -23 to 23"
  expect verdict(hours, "{filled}; r0 = load 0 0; store 0 r0 1")
    == "instruction 3 {bad_index} any number"
}

test "a divisor is cleared by its interval or by its bits" {
  expect verdict(hours, "r0 = sense; if r0 <= 0 goto end; r1 = 100 / r0; end:") == "accepted"
  expect verdict(hours, "r0 = sense; r0 = r0 | 1; r1 = 100 / r0") == "accepted"
  expect verdict(hours, "r0 = sense; r0 = r0 & 7; r1 = 100 / r0")
    == "instruction 2 {bad_divisor} 0 to 7"
}

test "a divisor is cleared by a test for zero" {
  (sign, level) = each(("/", i32(-14)), ("%", i32(2)))
  is_zero = each("r0 == 0", "r0 == r5", "r5 == r0")
  listing = "r0 = sense; if {is_zero} goto end; r1 = 100 {sign} r0; drive 0 r1; end:"
  expect verdict(hours, listing) == "accepted"
  expect driven(hours, listing, 1000, reading: -7) == [level]
    and driven(hours, listing, 1000, reading: 0).is_empty()
}

test "the mean of the valid readings is accepted" {
  expect verdict(hours, """
    {filled}
    top:
    r2 = load 0 r0
    if r2 < 0 goto skip
    r3 = r3 + r2
    r1 = r1 + 1
    skip:
    r0 = r0 + 1
    if r0 < 24 goto top
    if r1 == 0 goto end
    r3 = r3 / r1
    end:
    """)
    == "accepted"
}

test "where paths meet, a divisor is cleared if every path clears it" {
  divide = "ok: r1 = 100 / r0"
  expect verdict(hours, "r0 = sense; if r0 > 0 goto ok; if r0 < 0 goto ok; stop; {divide}")
    == "accepted"
  expect verdict(hours, "r0 = sense; if r0 != 0 goto ok; r0 = 1; {divide}") == "accepted"
  expect verdict(hours, "r0 = sense; if r0 != 0 goto ok; r2 = 1; {divide}")
    == "instruction 3 {bad_divisor} any number"
}

test "a copy of a tested divisor stays cleared in a loop, unless the loop writes it" {
  start = "r0 = sense; if r0 == 0 goto end; r1 = r0; top: r2 = 600 / r1"
  rest = "r3 = r3 + 1; if r3 < 24 goto top; end:"
  ranges = verify(assemble([], "{start}; {rest}")).predictions.before(3) else panic("it's reached")
  expect "{ranges.get(:r1)}" == "any number, but not 0" and not ranges.get(:r1).has(0)

  countdown = "{start}; r1 = r1 - 1; {rest}"
  expect verdict(hours, countdown) == "instruction 3 {bad_divisor} any number"
  expect driven(hours, countdown, 1000, reading: 1) fails :division_by_zero
}

test "a write ends what a test for zero showed" {
  (write, reading) = each(("r0 * r0", i32(65_536)), ("r0 / 2", i32(1)))
  listing = "r0 = sense; if r0 == 0 goto end; r0 = {write}; r1 = 100 / r0; end:"
  expect verdict(hours, listing).starts_with("instruction 3 {bad_divisor}")
  expect driven(hours, listing, 1000, reading) fails :division_by_zero
}

test "a new reading needs a new test for zero" {
  expect verdict(hours, "r0 = sense; if r0 == 0 goto end; r0 = sense; r1 = 100 / r0; end:")
    == "instruction 3 {bad_divisor} any number"
}

test "alignment keeps a record's last field inside the buffer" {
  listing = """
    r0 = sense; r0 = r0 << 2; if r0 < 0 goto end; if r0 >= 24 goto end
    r0 = r0 + 3; store 0 r0 1; end:
    """
  expect verdict(hours, listing) == "accepted"
}

test "a test that wrapping would get past doesn't count" {
  // The negative of the least number is itself.
  absolute =
    "r0 = sense; if r0 >= 0 goto plus; r0 = 0 - r0; plus: if r0 > 23 goto end; store 0 r0 1; end:"
  expect verdict(hours, absolute) == "instruction 4 {bad_index} -2147483648 to 23"

  // A positive number's square can be zero.
  square = "r0 = sense; r0 = r0 max 1; r0 = r0 * r0; r1 = 1 / r0"
  expect verdict(hours, square) == "instruction 3 {bad_divisor} any number"
}

test "a rejection has the first doubtful instruction, and all the ranges there" {
  routine =
    assemble([24, 8], "r0 = sense; r0 = r0 & 15; r5 = 3; store 0 r0 1; store 1 r0 1; r1 = 1 / 0")
  _ = verify(routine) catch rejection {
    expect rejection.at == 4 and rejection.instruction == routine.instructions[4]
    expect rejection.hazard == :index(between(0, 15), 1, 8)
    expect rejection.ranges.get(:r5) == Value.exactly(3)
    return
  }

  panic("it was accepted")
}

test "a message is about the operand that's in doubt, and names its buffer" {
  start = "r1 = sense; r1 = r1 & 12; r2 = 5"
  twelve = "0 to 12 with bits 0000000000000000000000000000??00"
  outside = "may index outside buffer 1, of size 8: its index is"
  (last, message) = each(
    ("r2 = r2 / r1", bad_divisor),
    ("r2 = r2 % r1", bad_divisor),
    ("r2 = load 1 r1", outside),
    ("store 1 r1 r2", outside),
  )

  expect verdict(hours + [:buffer(8, [])], "{start}; {last}") == "instruction 3 {message} {twelve}"
}

test "no index fits an empty buffer, and any that isn't negative fits the largest" {
  expect verify(assemble([0], "store 0 0 1")) fails Rejection { at: 0, .. }
  expect verify(assemble([1 << 31], "r0 = sense; r0 = r0 max 0; store 0 r0 1")) succeeds
}

test "an accepted routine comes with its predictions" {
  routine = assemble([], "r0 = 6; r0 = r0 * 7")
  accepted = verify(routine)
  expect accepted.routine == routine
  expect accepted.predictions.before(2)?.get(:r0) == Value.exactly(42)
}

test "a binary search is accepted" {
  expect verdict(hours, """
    {filled}
    r1 = 24
    r5 = sense
    top:
    if r0 >= r1 goto end
    r2 = r0 + r1
    r2 = r2 >> 1
    r3 = load 0 r2
    if r3 < r5 goto above
    r1 = r2
    goto top
    above:
    r0 = r2 + 1
    goto top
    end:
    """)
    == "accepted"
}

test "an insertion sort is accepted" {
  expect verdict(hours, """
    {filled}
    r0 = 1
    outer:
    r2 = load 0 r0
    r1 = r0
    inner:
    r3 = r1 - 1
    r4 = load 0 r3
    if r4 <= r2 goto place
    store 0 r1 r4
    r1 = r3
    if r1 > 0 goto inner
    place:
    store 0 r1 r2
    r0 = r0 + 1
    if r0 < 24 goto outer
    """)
    == "accepted"
}

test "reversing a buffer from both ends is accepted" {
  expect verdict(hours, """
    {filled}
    r1 = 23
    top:
    r2 = load 0 r0
    r3 = load 0 r1
    store 0 r0 r3
    store 0 r1 r2
    r0 = r0 + 1
    r1 = r1 - 1
    if r0 < r1 goto top
    """)
    == "accepted"
}

// README.md names these, so that gardeners know how to get round them.
test "some safe routines are turned away" {
  expect verdict(hours, "r0 = sense; r1 = r0; if r1 <= 0 goto end; r1 = 1 / r0; end:")
    == "instruction 3 {bad_divisor} any number"
  expect verdict(hours, "store 0 0 1; r0 = load 0 0; r1 = 1 / r0")
    == "instruction 2 {bad_divisor} 0 to 1"
}

// README.md names these too, each with a way round it.
test "some safe loops are turned away, and are accepted when they're written as README.md says" {
  (refused, advised) = each(
    (
      "top: store 0 r0 0; r0 = r0 + 3; if r0 != 24 goto top",
      "top: store 0 r0 0; r0 = r0 + 3; if r0 < 24 goto top",
    ),
    (
      "top: store 0 r1 0; r1 = r1 + 3; r0 = r0 + 1; if r0 < 8 goto top",
      "top: r1 = r0 * 3; store 0 r1 0; r0 = r0 + 1; if r0 < 8 goto top",
    ),
    (
      """
        top: r1 = r0 / 60; store 0 r1 0; r0 = r0 + 1; goto cap; back: goto top
        cap: r0 = r0 % 1440; goto back
        """,
      """
        top: r1 = r0 / 60; store 0 r1 0; goto cap; back: goto top
        cap: r0 = r0 + 1; r0 = r0 % 1440; goto back
        """,
    ),
  )

  expect verdict(hours, refused).contains(bad_index)
  expect verdict(hours, advised) == "accepted"
}
