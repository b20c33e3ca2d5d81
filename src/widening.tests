import random
import ./analysis { predict, predict_roughly }
import ./listing { assemble }
import ./samples { between, nonzero }

// What's predicted for r0 at the routine's first store. A review mustn't be needed to find it.
fn stored_r0(listing: Str, buffer_sizes: [BufferSize] = [1]) -> Value? {
  routine = assemble(buffer_sizes, listing)
  at = try routine.instructions.find_where(instruction => instruction is :store(_, _, _))
  rough = predict_roughly(routine).before(at)?.get(:r0)
  expect predict(routine).before(at)?.get(:r0) == rough
  rough
}

test "a count stops where its test says, at the top of the loop or the bottom" {
  (leave, stay) = each((">= 24", "< 24"), ("> 23", "<= 23"), ("== 24", "!= 24"))
  expect stored_r0("top:\nif r0 {leave} goto end\nstore 0 r0 0\nr0 = r0 + 1\ngoto top\nend:")
    == between(0, 23)
  expect stored_r0("top:\nstore 0 r0 0\nr0 = r0 + 1\nif r0 {stay} goto top") == between(0, 23)
}

test "a countdown stops where its test says" {
  stay = each(">= 5", "> 4", "!= 4")
  expect stored_r0("r0 = 99\ntop:\nstore 0 r0 0\nr0 = r0 - 1\nif r0 {stay} goto top")
    == between(5, 99)
}

test "a stride keeps its alignment" {
  stay = each("< 96", "!= 96")
  expect stored_r0("top:\nstore 0 r0 0\nr0 = r0 + 4\nif r0 {stay} goto top")
    == between(0, 92, "?00")
}

test "a count stops at a limit that's in a register" {
  stay = each("r0 < r1", "r1 > r0")
  expect stored_r0(
    "r1 = sense\nr1 = r1 min 50\ntop:\nstore 0 r0 0\nr0 = r0 + 1\nif {stay} goto top"
  ) == between(0, 49)
}

test "a countdown stops at a limit that's in a register" {
  start = "r1 = sense\nr1 = r1 max 10\nr1 = r1 min 50\nr0 = 99"
  expect stored_r0("{start}\ntop:\nstore 0 r0 0\nr0 = r0 - 1\nif r0 > r1 goto top")
    == between(11, 99)
}

// This sometimes goes round with r0 unchanged, so a stop that's too far isn't narrowed again.
const idle_loop = "top:\nstore 0 r0 0\nr2 = sense\nif r2 < 20 goto top"

test "a level stops at a cap that's in a register, on either side of the operation" {
  start = "r1 = sense\nr1 = r1 max 10\nr1 = r1 min 50"
  (left, right) = each(("r0", "r1"), ("r1", "r0"))
  expect stored_r0("{start}\n{idle_loop}\nr0 = r0 + 1\nr0 = {left} min {right}\ngoto top")
    == between(0, 50)
  expect stored_r0("{start}\nr0 = 99\n{idle_loop}\nr0 = r0 - 1\nr0 = {left} max {right}\ngoto top")
    == between(10, 99)
}

test "a count stops at the nearer of two limits" {
  expect stored_r0("{idle_loop}\nr0 = r0 + 1\nif r0 > 1000 goto end\nif r0 < 24 goto top\nend:")
    == between(0, 23)
}

test "a ring's position stays in the ring, even if it only moves sometimes" {
  advance = each(
    "r0 = r0 + 1\nr0 = r0 % 32",
    "r0 = r0 + 1\nr0 = r0 & 31",
    "r0 = r0 + 1\nr0 = 31 min r0",
    "r0 = r0 + 1\nif r0 != 32 goto top\nr0 = 0",
    "r2 = r0 + 1\nr2 = r2 % 32\nr0 = r2",
    "r0 = r0 - 1\nif r0 >= 0 goto top\nr0 = 31",
  )

  expect stored_r0("top:\nstore 0 r0 0\nr1 = sense\nif r1 < 20 goto top\n{advance}\ngoto top")
    == between(0, 31)
}

type RingSize = i32 where 2 <= it <= 1_000_000

// The usual ways to move r0 on by one place in a ring.
fn ring_steps(size: RingSize) -> List<Text> {
  last = size - 1
  [
    "r0 = r0 + 1\nr0 = r0 % {size}",
    "r0 = r0 + {last}\nr0 = r0 % {size}",
    "r0 = r0 + 1\nif r0 < {size} goto top\nr0 = 0",
    "r0 = r0 + 1\nif r0 < {size} goto done\nr0 = 0\ndone:",
    "r0 = r0 + 1\nif r0 != {size} goto done\nr0 = r0 - {size}\ndone:",
    "r0 = r0 + 1\nif r0 >= {size} goto wrap\ndone:\ngoto top\nwrap:\nr0 = 0\ngoto done",
    "r3 = r0 + 1\nif r3 < {size} goto done\nr3 = 0\ndone:\nr0 = r3",
    "if r0 < {last} goto step\nr0 = -1\nstep:\nr0 = r0 + 1",
    "if r0 != {last} goto step\nr0 = 0\ngoto done\nstep:\nr0 = r0 + 1\ndone:",
    "r0 = r0 - 1\nif r0 >= 0 goto done\nr0 = {last}\ndone:",
    "if r0 != 0 goto step\nr0 = {size}\nstep:\nr0 = r0 - 1",
  ]
}

test "a ring keeps its exact range, wherever it starts and however its step is written" (
  size: RingSize,
  seed: u64,
) {
  var rng = random.new(seed)
  for step in ring_steps(size) {
    for top in ["top:\nstore 0 r0 0", idle_loop] {
      for start in [0, rng.below(size), size - 1] {
        expect stored_r0("r0 = {start}\n{top}\n{step}\ngoto top") == between(0, size - 1)
      }
    }
  }
}

test "an inner loop doesn't widen the outer loop's counter" {
  expect stored_r0("""
    days:
    r1 = 0
    hours:
    r0 = r2 * 24
    r0 = r0 + r1
    store 0 r0 0
    r1 = r1 + 1
    if r1 < 24 goto hours
    r2 = r2 + 1
    if r2 < 7 goto days
    """)
    == between(0, 167)
}

type Days = Int where 1 <= it <= 100_000

test "nested counts keep their exact range, whatever order their blocks are laid out in" (
  days: Days,
  seed: u64,
) {
  for tick in [
    "r2 = r2 + 1\nr2 = r2 % {days}\ngoto day",
    "r2 = r2 + 1\nif r2 < {days} goto day\nstop",
    "r2 = r2 - 1\nif r2 >= 0 goto day\nr2 = {days - 1}\ngoto day",
    "r5 = r2 + 1\nr5 = r5 min {days - 1}\nr2 = r5\ngoto day",
  ] {
    // Each block ends in a jump or a stop, so their order makes no difference to a run.
    var blocks = [
      "day:\nr1 = 0\ngoto test",
      "test:\nif r1 < 24 goto hour\ngoto rest",
      "hour:\nr0 = r2 * 24\nr0 = r0 + r1\nstore 0 r0 0\nr1 = r1 + 1\ngoto test",
      "rest:\nr3 = sense\nif r3 < 40 goto wait\ngoto tick",
      "wait:\nr4 = r4 + 1\nif r3 < 0 goto restart\ngoto rest",
      "restart:\nr2 = 0\ngoto rest",
      "tick:\n{tick}",
    ]

    var rng = random.new(seed)
    rng.shuffle(edit blocks)
    expect stored_r0("goto day\n{blocks.join("\n")}") == between(0, i32(24 * days - 1))
  }
}

test "a running average stays within the readings' limits" {
  expect stored_r0("""
    top:
    store 0 r0 0
    r1 = sense
    r1 = r1 max 0
    r1 = r1 min 100
    r0 = r0 * 3
    r0 = r0 + r1
    r0 = r0 / 4
    goto top
    """)
    == between(0, 100)
}

test "a clock keeps its range through a timetable with more entries than there are rounds" {
  // An entry that may skip the clock's tick gives landmarks, and one that sets r1 doesn't.
  job = each("r1 = 1", "r1 = sense\nif r1 > 0 goto top")
  var timetable = ""
  for entry in 0..100 {
    timetable.add("if r0 != {entry * 14} goto next{entry}\n{job}\nnext{entry}:\n")
  }

  expect stored_r0("top:\nstore 0 r0 0\n{timetable}r0 = r0 + 1\nr0 = r0 % 1440\ngoto top")
    == between(0, 1439)
}

test "a clock keeps its range when it has to hurry past a timetable's landmarks" {
  // Each entry's job is reached from the first pass on, so all their landmarks count.
  var timetable = ""
  for entry in 1..100 {
    timetable.add("if r0 >= {entry * 14} goto next{entry}\nr1 = sense\nif r1 > 0 goto top\n")
    timetable.add("next{entry}:\n")
  }

  tick = each("r0 = r0 % 1440", "if r0 < 1440 goto top\nr0 = 0")
  expect stored_r0("{idle_loop}\n{timetable}r0 = r0 + 1\n{tick}\ngoto top") == between(0, 1439)
}

type Entries = Size where it <= 40

test "a ring keeps its range through any timetable that also compares it with a reading" (
  entries: Entries,
) {
  for sign in ["!=", "<", ">="] {
    var timetable = ""
    for entry in 0..=entries {
      time = if entry == 0 { "r2" } else { "{entry * 35}" }
      timetable.add("if r0 {sign} {time} goto next{entry}\nwait{entry}:\nr1 = sense\n")
      timetable.add("if r1 > 0 goto next{entry}\ngoto wait{entry}\nnext{entry}:\n")
    }

    for step in ring_steps(1440) {
      expect stored_r0("{idle_loop}\n{timetable}{step}\ngoto top") == between(0, 1439)
    }
  }
}

test "with no landmark, an end stops where safety needs it to" {
  expect stored_r0("top:\nstore 0 r0 0\nr0 = r0 >> 1\nr0 = r0 + 20\ngoto top", [48, 500])
    == between(0, 47)
  expect stored_r0("r0 = 1000\ntop:\nstore 0 r0 0\nr0 = r0 / 2\nr0 = r0 + 1\ngoto top")
    == between(1, 1000)
  expect stored_r0("r0 = 1000\ntop:\nstore 0 r0 0\nr0 = r0 / 2\ngoto top") == between(0, 1000)
}

test "gaining 0 doesn't use up one of the plain merges" {
  again = "r1 = sense\nif r1 > 0 goto top"
  settings = "r0 = 1\n{again}\nr0 = 0\n{again}\nr0 = r0 + 5\ngoto top"
  expect stored_r0("r0 = -2\ntop:\nstore 0 r0 0\n{settings}") == between(-2, 5)
}

test "a count that steps over 0 is stretched without it" {
  expect stored_r0(
    "r0 = -99\ntop:\nstore 0 r0 0\nstep:\nr0 = r0 + 1\nif r0 == 0 goto step\nif r0 < 50 goto top"
  ) == nonzero(-99, 49)
}

test "two registers that chase each other run out of rounds" {
  chase = "r1 = 5\ntop:\nstore 0 r0 0\nr0 = r0 + 1\nr1 = r0 + 5\nif r0 < r1 goto top"
  routine = assemble([1], chase)
  expect predict_roughly(routine).before(1)?.get(:r0) == Value.anything()

  // It only goes round while it's below another number, so it never wraps.
  expect predict(routine).before(1)?.get(:r0) == between(0, i32.max_value() - 1)
}
