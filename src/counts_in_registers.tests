// A count that's kept in a register keeps its limit, however that's written.

import random
import ./answers { accepted_range, is_rejected_at, stored_r0, verdict }
import ./declaration { Declaration }
import ./listing { assemble, hours }
import ./samples { between }
import ./verifier { Rejection, verify }

test "a count stops where its test says, at the top of the loop or the bottom" {
  (leave, stay) = each((">= 24", "< 24"), ("> 23", "<= 23"), ("== 24", "!= 24"))
  expect stored_r0("top: if r0 {leave} goto end; store 0 r0 0; r0 = r0 + 1; goto top; end:")
    == between(0, 23)
  expect stored_r0("top: store 0 r0 0; r0 = r0 + 1; if r0 {stay} goto top") == between(0, 23)
}

test "a countdown stops where its test says" {
  stay = each(">= 5", "> 4", "!= 4")
  expect stored_r0("r0 = 99; top: store 0 r0 0; r0 = r0 - 1; if r0 {stay} goto top")
    == between(5, 99)
}

test "a stride keeps its alignment" {
  stay = each("< 96", "!= 96")
  expect stored_r0("top: store 0 r0 0; r0 = r0 + 4; if r0 {stay} goto top") == between(0, 92, "?00")
}

type Length = Int where 1 <= it <= 1 << 24

test "a walk of any length is accepted if its buffer is just large enough, and not otherwise" (
  length: Length,
) {
  reach = 4 * length - 3
  for (size, listing) in [
    (length, "top: store 0 r0 1; r0 = r0 + 1; if r0 < {length} goto top"),
    (length, "r0 = {length}; top: r0 = r0 - 1; store 0 r0 1; if r0 != 0 goto top"),
    (length, "top: store 0 r0 1; r0 = r0 + 1; r0 = r0 % {length}; goto top"),
    (reach, "top: store 0 r0 1; r0 = r0 + 4; if r0 != {4 * length} goto top"),
  ] {
    expect verify(assemble([size], listing)) succeeds
    expect verify(assemble([size - 1], listing)) fails Rejection { .. }
  }
}

test "a loop that's tested at its top stops within a step of its limit" {
  tens = """
    top: if r0 >= 100 goto end; drive 0 r0; r0 = r0 + 10; goto top
    end: r1 = r0 / 10; store 0 r1 1
    """
  expect verdict([:buffer(11, [])], tens) == "accepted"
  expect is_rejected_at(5, [:buffer(10, [])], tens)
}

test "a count stops at a limit that's in a register" {
  stay = each("r0 < r1", "r1 > r0")
  expect stored_r0("r1 = sense; r1 = r1 min 50; top: store 0 r0 0; r0 = r0 + 1; if {stay} goto top")
    == between(0, 49)
}

test "a countdown stops at a limit that's in a register" {
  start = "r1 = sense; r1 = r1 max 10; r1 = r1 min 50; r0 = 99"
  expect stored_r0("{start}; top: store 0 r0 0; r0 = r0 - 1; if r0 > r1 goto top")
    == between(11, 99)
}

// This sometimes goes round with r0 unchanged, so a stop that's too far isn't narrowed again.
const idle_loop = "top: store 0 r0 0; r2 = sense; if r2 < 20 goto top"

test "a count stops at the nearer of two limits" {
  expect stored_r0("{idle_loop}; r0 = r0 + 1; if r0 > 1000 goto end; if r0 < 24 goto top; end:")
    == between(0, 23)
}

test "a level stops at a cap that's in a register, on either side of the operation" {
  start = "r1 = sense; r1 = r1 max 10; r1 = r1 min 50"
  (left, right) = each(("r0", "r1"), ("r1", "r0"))
  expect stored_r0("{start}; {idle_loop}; r0 = r0 + 1; r0 = {left} min {right}; goto top")
    == between(0, 50)
  expect stored_r0("{start}; r0 = 99; {idle_loop}; r0 = r0 - 1; r0 = {left} max {right}; goto top")
    == between(10, 99)
}

test "a cap, a mask or a floor in a register is kept if it's written first" {
  cap = "r5 = 100; top: store 0 r0 1; r2 = r0 + 1; r0 = r5 min r2; goto top"
  expect accepted_range(:r0, 1, [:buffer(101, [])], cap) == "0 to 100"
  expect is_rejected_at(1, [:buffer(100, [])], cap)

  mask = "r5 = 63; top: store 0 r0 1; r2 = r0 + 1; r0 = r5 & r2; goto top"
  expect verdict([:buffer(64, [])], mask) == "accepted"

  floor = """
    r5 = 10; r0 = 100
    top: r1 = r0 - 10; store 0 r1 1; r2 = r0 - 1; r0 = r5 max r2; goto top
    """
  expect verdict([:buffer(91, [])], floor) == "accepted"
}

fn days(limit: Str) -> Text {
  "r0 = 1; top: r1 = r0 - 1; r1 = load 0 r1; drive 0 r1; r0 = r0 {limit}; r0 = r0 + 1; goto top"
}

test "a count keeps a limit that comes before its step" {
  week: List<Declaration> = [:table([10, 10, 20, 10, 10, 30, 5])]
  expect accepted_range(:r1, 2, week, days("% 7")) == "0 to 6"
  expect accepted_range(:r1, 2, week, days("min 6")) == "0 to 6"
  expect accepted_range(:r1, 2, [:buffer(12, [])], days("% 12")) == "0 to 11"
  expect accepted_range(:r1, 2, [:buffer(8, [])], days("& 7")) == "0 to 7"
  expect verdict([:buffer(2_000_000_000, [])], days("% 2000000000")) == "accepted"
  expect is_rejected_at(2, week, days("% 8"))
}

test "a running average stays within the readings' limits" {
  expect stored_r0("""
    top:
    store 0 r0 0
    r1 = sense
    r1 = r1 max 0
    r1 = r1 min 100
    r0 = r0 * 3
    r0 = r0 + r1
    r0 = r0 / 4
    goto top
    """)
    == between(0, 100)
}

test "a ring's position stays in the ring, even if it only moves sometimes" {
  advance = each(
    "r0 = r0 + 1; r0 = r0 % 32",
    "r0 = r0 + 1; r0 = r0 & 31",
    "r0 = r0 + 1; r0 = 31 min r0",
    "r0 = r0 + 1; if r0 != 32 goto top; r0 = 0",
    "r2 = r0 + 1; r2 = r2 % 32; r0 = r2",
    "r0 = r0 - 1; if r0 >= 0 goto top; r0 = 31",
  )

  expect stored_r0("top: store 0 r0 0; r1 = sense; if r1 < 20 goto top; {advance}; goto top")
    == between(0, 31)
}

test "a ring's position is a safe index if it doesn't start at 0" {
  step = each("r0 = r0 + 1; r0 = r0 % 24", "if r0 != 0 goto step; r0 = 24; step: r0 = r0 - 1")
  expect verdict(hours, "r0 = 6; top: store 0 r0 0; {step}; goto top") == "accepted"
}

type RingSize = i32 where 2 <= it <= 1_000_000

// The usual ways to move r0 on by one place in a ring.
fn ring_steps(size: RingSize) -> List<Text> {
  last = size - 1
  [
    "r0 = r0 + 1; r0 = r0 % {size}",
    "r0 = r0 + {last}; r0 = r0 % {size}",
    "r0 = r0 + 1; if r0 < {size} goto top; r0 = 0",
    "r0 = r0 + 1; if r0 < {size} goto done; r0 = 0; done:",
    "r0 = r0 + 1; if r0 != {size} goto done; r0 = r0 - {size}; done:",
    "r0 = r0 + 1; if r0 >= {size} goto wrap; done: goto top; wrap: r0 = 0; goto done",
    "r3 = r0 + 1; if r3 < {size} goto done; r3 = 0; done: r0 = r3",
    "if r0 < {last} goto step; r0 = -1; step: r0 = r0 + 1",
    "if r0 != {last} goto step; r0 = 0; goto done; step: r0 = r0 + 1; done:",
    "r0 = r0 - 1; if r0 >= 0 goto done; r0 = {last}; done:",
    "if r0 != 0 goto step; r0 = {size}; step: r0 = r0 - 1",
  ]
}

test "a ring keeps its exact range, wherever it starts and however its step is written" (
  size: RingSize,
  seed: u64,
) {
  var rng = random.new(seed)
  for step in ring_steps(size) {
    for top in ["top: store 0 r0 0", idle_loop] {
      for start in [0, rng.below(size), size - 1] {
        expect stored_r0("r0 = {start}; {top}; {step}; goto top") == between(0, size - 1)
      }
    }
  }
}

test "an inner loop doesn't widen the outer loop's counter" {
  expect stored_r0("""
    days:
    r1 = 0
    hours:
    r0 = r2 * 24
    r0 = r0 + r1
    store 0 r0 0
    r1 = r1 + 1
    if r1 < 24 goto hours
    r2 = r2 + 1
    if r2 < 7 goto days
    """)
    == between(0, 167)
}

type Days = Int where 1 <= it <= 100_000

test "nested counts keep their exact range, whatever order their blocks are laid out in" (
  days: Days,
  seed: u64,
) {
  for tick in [
    "r2 = r2 + 1; r2 = r2 % {days}; goto day",
    "r2 = r2 + 1; if r2 < {days} goto day; stop",
    "r2 = r2 - 1; if r2 >= 0 goto day; r2 = {days - 1}; goto day",
    "r5 = r2 + 1; r5 = r5 min {days - 1}; r2 = r5; goto day",
  ] {
    // Each block ends in a jump or a stop, so their order makes no difference to a run.
    var blocks = [
      "day: r1 = 0; goto test",
      "test: if r1 < 24 goto hour; goto rest",
      "hour: r0 = r2 * 24; r0 = r0 + r1; store 0 r0 0; r1 = r1 + 1; goto test",
      "rest: r3 = sense; if r3 < 40 goto wait; goto tick",
      "wait: r4 = r4 + 1; if r3 < 0 goto restart; goto rest",
      "restart: r2 = 0; goto rest",
      "tick: {tick}",
    ]

    var rng = random.new(seed)
    rng.shuffle(edit blocks)
    expect stored_r0("goto day; {blocks.join("; ")}") == between(0, i32(24 * days - 1))
  }
}

test "the warmest day's number can be used to find its readings" {
  expect verify(assemble([168], """
    top:
    r1 = sense
    if r1 <= r2 goto next
    r2 = r1
    r3 = r0
    next:
    r0 = r0 + 1
    if r0 < 7 goto top
    r3 = r3 * 24
    r3 = r3 + 23
    r4 = load 0 r3
    """)) succeeds
}

test "a clock's hour is a safe index after a wait whose test is at the bottom" {
  expect verdict(hours, """
    top:
    goto test
    wait:
    r2 = r2 + 1
    test:
    r1 = sense
    if r1 < 40 goto wait
    r3 = r0 / 60
    store 0 r3 r2
    r0 = r0 + 1
    r0 = r0 % 1440
    goto top
    """)
    == "accepted"
}

test "a clock's hour is a safe index if the clock jumps over its reset until midnight" {
  expect verdict(hours, """
    top:
    r1 = r0 / 60
    store 0 r1 0
    r0 = r0 + 1
    if r0 < 1440 goto today
    r0 = 0
    today:
    goto top
    """)
    == "accepted"
}

test "a clock keeps its range through a timetable with more entries than there are rounds" {
  // An entry that may skip the clock's tick gives landmarks, and one that sets r1 doesn't.
  job = each("r1 = 1", "r1 = sense; if r1 > 0 goto top")
  var timetable = ""
  for entry in 0..100 {
    timetable.add("if r0 != {entry * 14} goto next{entry}; {job}; next{entry}: ")
  }

  expect stored_r0("top: store 0 r0 0; {timetable}r0 = r0 + 1; r0 = r0 % 1440; goto top")
    == between(0, 1439)
}

test "a clock keeps its range when it has to hurry past a timetable's landmarks" {
  // Each entry's job is reached from the first pass on, so all their landmarks count.
  var timetable = ""
  for entry in 1..100 {
    timetable.add("if r0 >= {entry * 14} goto next{entry}; r1 = sense; if r1 > 0 goto top; ")
    timetable.add("next{entry}: ")
  }

  tick = each("r0 = r0 % 1440", "if r0 < 1440 goto top; r0 = 0")
  expect stored_r0("{idle_loop}; {timetable}r0 = r0 + 1; {tick}; goto top") == between(0, 1439)
}

test "a long timetable may have an entry whose time is read from a dial" {
  var listing = "top: r1 = r0 / 60; store 0 r1 0; r2 = sense; "
  for entry in 0..20 {
    time = if entry == 0 { "r2" } else { "{entry * 60}" }
    listing.add("if r0 >= {time} goto next{entry}; ")
    listing.add("wait{entry}: r3 = sense; if r3 < 40 goto wait{entry}; next{entry}: ")
  }

  expect verdict(hours, "{listing}r0 = r0 + 1; r0 = r0 % 1440; goto top") == "accepted"
}

type Entries = Size where it <= 40

test "a ring keeps its range through any timetable that also compares it with a reading" (
  entries: Entries,
) {
  for sign in ["!=", "<", ">="] {
    var timetable = ""
    for entry in 0..=entries {
      time = if entry == 0 { "r2" } else { "{entry * 35}" }
      timetable.add("if r0 {sign} {time} goto next{entry}; wait{entry}: r1 = sense; ")
      timetable.add("if r1 > 0 goto next{entry}; goto wait{entry}; next{entry}: ")
    }

    for step in ring_steps(1440) {
      expect stored_r0("{idle_loop}; {timetable}{step}; goto top") == between(0, 1439)
    }
  }
}
