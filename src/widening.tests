import random
import ./analysis { predict, predict_roughly }
import ./listing { assemble }
import ./samples { between, nonzero }

// What's predicted for r0 at the routine's first store. A review mustn't be needed to find it.
fn stored_r0(listing: Str, buffer_sizes: [BufferSize] = [1]) -> Value? {
  routine = assemble(buffer_sizes, listing)
  at = try routine.instructions.find_where(instruction => instruction is :store(_, _, _))
  rough = predict_roughly(routine).before(at)?.get(:r0)
  expect predict(routine).before(at)?.get(:r0) == rough
  rough
}

test "a count stops where its test says, at the top of the loop or the bottom" {
  (leave, stay) = each((">= 24", "< 24"), ("> 23", "<= 23"), ("== 24", "!= 24"))
  expect stored_r0("top: if r0 {leave} goto end; store 0 r0 0; r0 = r0 + 1; goto top; end:")
    == between(0, 23)
  expect stored_r0("top: store 0 r0 0; r0 = r0 + 1; if r0 {stay} goto top") == between(0, 23)
}

test "a countdown stops where its test says" {
  stay = each(">= 5", "> 4", "!= 4")
  expect stored_r0("r0 = 99; top: store 0 r0 0; r0 = r0 - 1; if r0 {stay} goto top")
    == between(5, 99)
}

test "a stride keeps its alignment" {
  stay = each("< 96", "!= 96")
  expect stored_r0("top: store 0 r0 0; r0 = r0 + 4; if r0 {stay} goto top") == between(0, 92, "?00")
}

test "a count stops at a limit that's in a register" {
  stay = each("r0 < r1", "r1 > r0")
  expect stored_r0("r1 = sense; r1 = r1 min 50; top: store 0 r0 0; r0 = r0 + 1; if {stay} goto top")
    == between(0, 49)
}

test "a countdown stops at a limit that's in a register" {
  start = "r1 = sense; r1 = r1 max 10; r1 = r1 min 50; r0 = 99"
  expect stored_r0("{start}; top: store 0 r0 0; r0 = r0 - 1; if r0 > r1 goto top")
    == between(11, 99)
}

// This sometimes goes round with r0 unchanged, so a stop that's too far isn't narrowed again.
const idle_loop = "top: store 0 r0 0; r2 = sense; if r2 < 20 goto top"

test "a level stops at a cap that's in a register, on either side of the operation" {
  start = "r1 = sense; r1 = r1 max 10; r1 = r1 min 50"
  (left, right) = each(("r0", "r1"), ("r1", "r0"))
  expect stored_r0("{start}; {idle_loop}; r0 = r0 + 1; r0 = {left} min {right}; goto top")
    == between(0, 50)
  expect stored_r0("{start}; r0 = 99; {idle_loop}; r0 = r0 - 1; r0 = {left} max {right}; goto top")
    == between(10, 99)
}

test "a count stops at the nearer of two limits" {
  expect stored_r0("{idle_loop}; r0 = r0 + 1; if r0 > 1000 goto end; if r0 < 24 goto top; end:")
    == between(0, 23)
}

test "a ring's position stays in the ring, even if it only moves sometimes" {
  advance = each(
    "r0 = r0 + 1; r0 = r0 % 32",
    "r0 = r0 + 1; r0 = r0 & 31",
    "r0 = r0 + 1; r0 = 31 min r0",
    "r0 = r0 + 1; if r0 != 32 goto top; r0 = 0",
    "r2 = r0 + 1; r2 = r2 % 32; r0 = r2",
    "r0 = r0 - 1; if r0 >= 0 goto top; r0 = 31",
  )

  expect stored_r0("top: store 0 r0 0; r1 = sense; if r1 < 20 goto top; {advance}; goto top")
    == between(0, 31)
}

type RingSize = i32 where 2 <= it <= 1_000_000

// The usual ways to move r0 on by one place in a ring.
fn ring_steps(size: RingSize) -> List<Text> {
  last = size - 1
  [
    "r0 = r0 + 1; r0 = r0 % {size}",
    "r0 = r0 + {last}; r0 = r0 % {size}",
    "r0 = r0 + 1; if r0 < {size} goto top; r0 = 0",
    "r0 = r0 + 1; if r0 < {size} goto done; r0 = 0; done:",
    "r0 = r0 + 1; if r0 != {size} goto done; r0 = r0 - {size}; done:",
    "r0 = r0 + 1; if r0 >= {size} goto wrap; done: goto top; wrap: r0 = 0; goto done",
    "r3 = r0 + 1; if r3 < {size} goto done; r3 = 0; done: r0 = r3",
    "if r0 < {last} goto step; r0 = -1; step: r0 = r0 + 1",
    "if r0 != {last} goto step; r0 = 0; goto done; step: r0 = r0 + 1; done:",
    "r0 = r0 - 1; if r0 >= 0 goto done; r0 = {last}; done:",
    "if r0 != 0 goto step; r0 = {size}; step: r0 = r0 - 1",
  ]
}

test "a ring keeps its exact range, wherever it starts and however its step is written" (
  size: RingSize,
  seed: u64,
) {
  var rng = random.new(seed)
  for step in ring_steps(size) {
    for top in ["top: store 0 r0 0", idle_loop] {
      for start in [0, rng.below(size), size - 1] {
        expect stored_r0("r0 = {start}; {top}; {step}; goto top") == between(0, size - 1)
      }
    }
  }
}

test "an inner loop doesn't widen the outer loop's counter" {
  expect stored_r0("""
    days:
    r1 = 0
    hours:
    r0 = r2 * 24
    r0 = r0 + r1
    store 0 r0 0
    r1 = r1 + 1
    if r1 < 24 goto hours
    r2 = r2 + 1
    if r2 < 7 goto days
    """)
    == between(0, 167)
}

type Days = Int where 1 <= it <= 100_000

test "nested counts keep their exact range, whatever order their blocks are laid out in" (
  days: Days,
  seed: u64,
) {
  for tick in [
    "r2 = r2 + 1; r2 = r2 % {days}; goto day",
    "r2 = r2 + 1; if r2 < {days} goto day; stop",
    "r2 = r2 - 1; if r2 >= 0 goto day; r2 = {days - 1}; goto day",
    "r5 = r2 + 1; r5 = r5 min {days - 1}; r2 = r5; goto day",
  ] {
    // Each block ends in a jump or a stop, so their order makes no difference to a run.
    var blocks = [
      "day: r1 = 0; goto test",
      "test: if r1 < 24 goto hour; goto rest",
      "hour: r0 = r2 * 24; r0 = r0 + r1; store 0 r0 0; r1 = r1 + 1; goto test",
      "rest: r3 = sense; if r3 < 40 goto wait; goto tick",
      "wait: r4 = r4 + 1; if r3 < 0 goto restart; goto rest",
      "restart: r2 = 0; goto rest",
      "tick: {tick}",
    ]

    var rng = random.new(seed)
    rng.shuffle(edit blocks)
    expect stored_r0("goto day; {blocks.join("; ")}") == between(0, i32(24 * days - 1))
  }
}

test "a running average stays within the readings' limits" {
  expect stored_r0("""
    top:
    store 0 r0 0
    r1 = sense
    r1 = r1 max 0
    r1 = r1 min 100
    r0 = r0 * 3
    r0 = r0 + r1
    r0 = r0 / 4
    goto top
    """)
    == between(0, 100)
}

test "a clock keeps its range through a timetable with more entries than there are rounds" {
  // An entry that may skip the clock's tick gives landmarks, and one that sets r1 doesn't.
  job = each("r1 = 1", "r1 = sense; if r1 > 0 goto top")
  var timetable = ""
  for entry in 0..100 {
    timetable.add("if r0 != {entry * 14} goto next{entry}; {job}; next{entry}: ")
  }

  expect stored_r0("top: store 0 r0 0; {timetable}r0 = r0 + 1; r0 = r0 % 1440; goto top")
    == between(0, 1439)
}

test "a clock keeps its range when it has to hurry past a timetable's landmarks" {
  // Each entry's job is reached from the first pass on, so all their landmarks count.
  var timetable = ""
  for entry in 1..100 {
    timetable.add("if r0 >= {entry * 14} goto next{entry}; r1 = sense; if r1 > 0 goto top; ")
    timetable.add("next{entry}: ")
  }

  tick = each("r0 = r0 % 1440", "if r0 < 1440 goto top; r0 = 0")
  expect stored_r0("{idle_loop}; {timetable}r0 = r0 + 1; {tick}; goto top") == between(0, 1439)
}

type Entries = Size where it <= 40

test "a ring keeps its range through any timetable that also compares it with a reading" (
  entries: Entries,
) {
  for sign in ["!=", "<", ">="] {
    var timetable = ""
    for entry in 0..=entries {
      time = if entry == 0 { "r2" } else { "{entry * 35}" }
      timetable.add("if r0 {sign} {time} goto next{entry}; wait{entry}: r1 = sense; ")
      timetable.add("if r1 > 0 goto next{entry}; goto wait{entry}; next{entry}: ")
    }

    for step in ring_steps(1440) {
      expect stored_r0("{idle_loop}; {timetable}{step}; goto top") == between(0, 1439)
    }
  }
}

test "with no landmark, an end stops where safety needs it to" {
  expect stored_r0("top: store 0 r0 0; r0 = r0 >> 1; r0 = r0 + 20; goto top", [48, 500])
    == between(0, 47)
  expect stored_r0("r0 = 1000; top: store 0 r0 0; r0 = r0 / 2; r0 = r0 + 1; goto top")
    == between(1, 1000)
  expect stored_r0("r0 = 1000; top: store 0 r0 0; r0 = r0 / 2; goto top") == between(0, 1000)
}

test "gaining 0 doesn't use up one of the plain merges" {
  again = "r1 = sense; if r1 > 0 goto top"
  settings = "r0 = 1; {again}; r0 = 0; {again}; r0 = r0 + 5; goto top"
  expect stored_r0("r0 = -2; top: store 0 r0 0; {settings}") == between(-2, 5)
}

test "a count that steps over 0 is stretched without it" {
  expect stored_r0(
    "r0 = -99; top: store 0 r0 0; step: r0 = r0 + 1; if r0 == 0 goto step; if r0 < 50 goto top"
  ) == nonzero(-99, 49)
}

test "two registers that chase each other run out of rounds" {
  chase = "r1 = 5; top: store 0 r0 0; r0 = r0 + 1; r1 = r0 + 5; if r0 < r1 goto top"
  routine = assemble([1], chase)
  expect predict_roughly(routine).before(1)?.get(:r0) == Value.anything()

  // It only goes round while it's below another number, so it never wraps.
  expect predict(routine).before(1)?.get(:r0) == between(0, i32.max_value() - 1)
}
