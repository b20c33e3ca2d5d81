import ./listing { assemble, assemble_with }
import ./samples { between }
import ./value { Value }

// What's predicted for r0 when the routine ends.
fn final_r0(listing: Str) -> Value? {
  routine = assemble([], listing)
  predict(routine).before(routine.instructions.size)?.get(:r0)
}

expect final_r0("") == Value.exactly(0)

test "paths are merged where they meet" {
  expect final_r0("""
    r1 = sense
    r0 = 4
    if r1 < 20 goto done
    r0 = 12
    done:
    """)
    == between(4, 12, "?100")
}

test "branches clamp a reading" {
  expect final_r0("""
    r0 = sense
    if r0 >= 0 goto positive
    r0 = 0
    positive:
    if r0 <= 23 goto done
    r0 = 23
    done:
    """)
    == between(0, 23)
}

test "a stop reaches the end, and what it skips is never reached" {
  predictions = predict(assemble([], "r0 = 1; stop; r0 = 2"))
  expect predictions.before(2) is none
  expect predictions.before(3)?.get(:r0) == Value.exactly(1)
  expect predictions.before(4) is none and predictions.before(-1) is none
}

test "the analysis of an endless count ends, and allows for its wrapping" {
  predictions = predict(assemble([], "top: r0 = r0 + 1; goto top"))
  expect predictions.before(0)?.get(:r0) == Value.anything()
  expect predictions.before(2) is none
}

test "a loop leaves alone the registers that it doesn't write" {
  expect final_r0("""
    r0 = 7
    top:
    r1 = r1 + 1
    if r1 < 1000 goto top
    """)
    == Value.exactly(7)
}

test "a loop may be entered at its bottom" {
  expect final_r0("""
    goto test
    body:
    r0 = 5
    test:
    r1 = sense
    if r1 > 0 goto body
    """)
    == between(0, 5, "0?0?")
}

test "a branch may jump to itself, or to the next instruction" {
  expect final_r0("r0 = sense; here: if r0 < 0 goto here") == between(0, i32.max_value())
  expect final_r0("r0 = sense; if r0 < 0 goto next; next: r1 = 1") == Value.anything()
}

test "a buffer's value merges its starting numbers with the stores to it that may be reached" {
  predictions = predict(
    assemble_with(
      [:buffer(2, [4]), :buffer(1, [-5]), :table([6, 7]), :table([])],
      "store 0 0 12; store 1 0 5; stop; store 0 0 99",
    )
  )
  expect predictions.buffer(0) == between(0, 12, "??00")
  expect predictions.buffer(1) == Value.exactly(-5).merge(Value.exactly(5))
  expect predictions.buffer(2) == between(6, 7)
  expect predictions.buffer(3) is none and predictions.buffer(4) is none
}
