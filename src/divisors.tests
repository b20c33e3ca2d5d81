// How a routine shows that a divisor isn't zero.

import ./answers { accepted_range, bad_divisor, driven, verdict }
import ./declaration { Declaration }
import ./listing { assemble, filled, hours }
import ./verifier { Rejection, verify }

test "a divisor is cleared by its interval or by its bits" {
  expect verdict(hours, "r0 = sense; if r0 <= 0 goto end; r1 = 100 / r0; end:") == "accepted"
  expect verdict(hours, "r0 = sense; r0 = r0 | 1; r1 = 100 / r0") == "accepted"
  expect verdict(hours, "r0 = sense; r0 = r0 & 7; r1 = 100 / r0")
    == "instruction 2 {bad_divisor} 0 to 7"
}

test "a divisor is cleared by a test for zero" {
  (sign, level) = each(("/", i32(-14)), ("%", i32(2)))
  is_zero = each("r0 == 0", "r0 == r5", "r5 == r0")
  listing = "r0 = sense; if {is_zero} goto end; r1 = 100 {sign} r0; drive 0 r1; end:"
  expect verdict(hours, listing) == "accepted"
  expect driven(hours, listing, 1000, reading: -7) == [level]
    and driven(hours, listing, 1000, reading: 0).is_empty()
}

test "the mean of the valid readings is accepted" {
  expect verdict(hours, """
    {filled}
    top:
    r2 = load 0 r0
    if r2 < 0 goto skip
    r3 = r3 + r2
    r1 = r1 + 1
    skip:
    r0 = r0 + 1
    if r0 < 24 goto top
    if r1 == 0 goto end
    r3 = r3 / r1
    end:
    """)
    == "accepted"
}

test "where paths meet, a divisor is cleared if every path clears it" {
  divide = "ok: r1 = 100 / r0"
  expect verdict(hours, "r0 = sense; if r0 > 0 goto ok; if r0 < 0 goto ok; stop; {divide}")
    == "accepted"
  expect verdict(hours, "r0 = sense; if r0 != 0 goto ok; r0 = 1; {divide}") == "accepted"
  expect verdict(hours, "r0 = sense; if r0 != 0 goto ok; r2 = 1; {divide}")
    == "instruction 3 {bad_divisor} any number"
}

test "a copy of a tested divisor stays cleared in a loop, unless the loop writes it" {
  start = "r0 = sense; if r0 == 0 goto end; r1 = r0; top: r2 = 600 / r1"
  rest = "r3 = r3 + 1; if r3 < 24 goto top; end:"
  ranges = verify(assemble([], "{start}; {rest}")).predictions.before(3) else panic("it's reached")
  expect "{ranges.get(:r1)}" == "any number, but not 0" and not ranges.get(:r1).has(0)

  countdown = "{start}; r1 = r1 - 1; {rest}"
  expect verdict(hours, countdown) == "instruction 3 {bad_divisor} any number"
  expect driven(hours, countdown, 1000, reading: 1) fails :division_by_zero
}

test "a write ends what a test for zero showed" {
  (write, reading) = each(("r0 * r0", i32(65_536)), ("r0 / 2", i32(1)))
  listing = "r0 = sense; if r0 == 0 goto end; r0 = {write}; r1 = 100 / r0; end:"
  expect verdict(hours, listing).starts_with("instruction 3 {bad_divisor}")
  expect driven(hours, listing, 1000, reading) fails :division_by_zero
}

test "a new reading needs a new test for zero" {
  expect verdict(hours, "r0 = sense; if r0 == 0 goto end; r0 = sense; r1 = 100 / r0; end:")
    == "instruction 3 {bad_divisor} any number"
}

// This is more than widening has rounds for.
type Settings = Size where it <= 60

test "a divisor stays cleared however many settings jump back to it, unless one of them is 0" (
  settings: Settings,
) {
  var listing = "r0 = 1; top: r1 = 100 / r0; "
  for at in 1..=settings {
    listing.add("r0 = {if at % 2 == 0 { at } else { -at }}; r2 = sense; if r2 > 0 goto top; ")
  }

  expect verify(assemble([], listing)) succeeds
  expect verify(assemble([], "{listing}r0 = 0; goto top")) fails Rejection { at: 1, .. }
}

fn weekday_divisor(days: Int) -> Text {
  "r0 = 1; top: r1 = 8 - r0; r2 = 700 / r1; drive 0 r2; r0 = r0 % {days}; r0 = r0 + 1; goto top"
}

test "a divisor may come from the day of the week" {
  expect accepted_range(:r1, 2, [], weekday_divisor(7)) == "1 to 7"
  expect driven([], weekday_divisor(7), 48) == [100, 116, 140, 175, 233, 350, 700, 100]
  expect verdict([], weekday_divisor(8)) == "instruction 2 {bad_divisor} 0 to 7"
}

test "an odd divisor is accepted beside dozens of unused buffers" {
  buffers = List.filled_by(64, at => Declaration.buffer(3 * (at + 1), []))
  expect verdict(buffers, "r0 = 1; top: r1 = 100 / r0; r0 = r0 + 2; goto top") == "accepted"
}
