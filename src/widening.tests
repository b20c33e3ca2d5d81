// How a register's rounds are spent. src/counts_in_registers.tests has the limits that they find.

import ./analysis { predict, predict_roughly }
import ./answers { stored_r0 }
import ./listing { assemble }
import ./samples { between, nonzero }

test "with no landmark, an end stops where safety needs it to" {
  expect stored_r0("top: store 0 r0 0; r0 = r0 >> 1; r0 = r0 + 20; goto top", [48, 500])
    == between(0, 47)
  expect stored_r0("r0 = 1000; top: store 0 r0 0; r0 = r0 / 2; r0 = r0 + 1; goto top")
    == between(1, 1000)
  expect stored_r0("r0 = 1000; top: store 0 r0 0; r0 = r0 / 2; goto top") == between(0, 1000)
}

test "gaining 0 doesn't use up one of the plain merges" {
  again = "r1 = sense; if r1 > 0 goto top"
  settings = "r0 = 1; {again}; r0 = 0; {again}; r0 = r0 + 5; goto top"
  expect stored_r0("r0 = -2; top: store 0 r0 0; {settings}") == between(-2, 5)
}

test "a count that steps over 0 is stretched without it" {
  expect stored_r0(
    "r0 = -99; top: store 0 r0 0; step: r0 = r0 + 1; if r0 == 0 goto step; if r0 < 50 goto top"
  ) == nonzero(-99, 49)
}

test "two registers that chase each other run out of rounds" {
  chase = "r1 = 5; top: store 0 r0 0; r0 = r0 + 1; r1 = r0 + 5; if r0 < r1 goto top"
  routine = assemble([1], chase)
  expect predict_roughly(routine).before(1)?.get(:r0) == Value.anything()

  // It only goes round while it's below another number, so it never wraps.
  expect predict(routine).before(1)?.get(:r0) == between(0, i32.max_value() - 1)
}
