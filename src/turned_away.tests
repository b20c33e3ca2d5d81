// The safe routines that README.md warns of.

import ./answers { accepted_range, bad_divisor, bad_index, verdict }
import ./listing { hours }

// README.md names these, so that gardeners know how to get round them.
test "some safe routines are turned away" {
  expect verdict(hours, "r0 = sense; r1 = r0; if r1 <= 0 goto end; r1 = 1 / r0; end:")
    == "instruction 3 {bad_divisor} any number"
  expect verdict(hours, "store 0 0 1; r0 = load 0 0; r1 = 1 / r0")
    == "instruction 2 {bad_divisor} 0 to 1"
}

// README.md names these too, each with a way round it.
test "some safe loops are turned away, and are accepted when they're written as README.md says" {
  (refused, advised) = each(
    (
      "top: store 0 r0 0; r0 = r0 + 3; if r0 != 24 goto top",
      "top: store 0 r0 0; r0 = r0 + 3; if r0 < 24 goto top",
    ),
    (
      "top: store 0 r1 0; r1 = r1 + 3; r0 = r0 + 1; if r0 < 8 goto top",
      "top: r1 = r0 * 3; store 0 r1 0; r0 = r0 + 1; if r0 < 8 goto top",
    ),
    (
      """
        top: r1 = r0 / 60; store 0 r1 0; r0 = r0 + 1; goto cap; back: goto top
        cap: r0 = r0 % 1440; goto back
        """,
      """
        top: r1 = r0 / 60; store 0 r1 0; goto cap; back: goto top
        cap: r0 = r0 + 1; r0 = r0 % 1440; goto back
        """,
    ),
  )

  expect verdict(hours, refused).contains(bad_index)
  expect verdict(hours, advised) == "accepted"
}

test "a loop over records of three cells has to test against the last record's start" {
  records = "top: r1 = r0 + 2; r1 = load 0 r1; r0 = r0 + 3"
  expect verdict(hours, "{records}; if r0 < 24 goto top") == "instruction 1 {bad_index} 2 to 25"
  expect accepted_range(:r1, 1, hours, "{records}; if r0 < 22 goto top") == "2 to 23"
}
