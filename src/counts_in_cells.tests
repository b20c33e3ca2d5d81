// A count that's kept in a cell keeps its limit, however that's written.

import random
import ./analysis { predict }
import ./answers { first_buffer, is_rejected_at, verdict }
import ./declaration { Declaration }
import ./listing { assemble_with }
import ./machine { Machine }

fn ring(limit: Str) -> Text {
  "top: r0 = load 0 0; r1 = sense 0; store 1 r0 r1; r0 = r0 + 1; {limit}store 0 0 r0; goto top"
}

fn ring_buffers(head: i32) -> List<Declaration> { [:buffer(1, [head]), :buffer(1440, [])] }

test "a ring whose head is kept in a cell is accepted" {
  (limit, head, held) = each(
    ("r0 = r0 % 1440; ", i32(0), "0 to 1439"),
    ("r0 = r0 % 1440; ", i32(1439), "0 to 1439"),
    ("r0 = r0 min 1439; ", i32(0), "0 to 1439"),
    ("r0 = r0 & 1023; ", i32(0), "0 to 1023"),
    ("if r0 < 1440 goto ok; r0 = 0; ok: ", i32(0), "0 to 1439"),
  )

  expect verdict(ring_buffers(head), ring(limit)) == "accepted"
  expect first_buffer(ring_buffers(head), ring(limit)) == held
}

test "a ring whose head can get past its end is rejected" {
  (limit, head) = each(("r0 = r0 % 1441; ", i32(0)), ("", i32(0)), ("r0 = r0 % 1440; ", i32(1440)))
  expect is_rejected_at(2, ring_buffers(head), ring(limit))
}

// Ways to step r0, each with the limits that it keeps to from a start of 1. r5 holds `last`.
fn limited_steps(last: Int) -> List<(Text, Int, Int)> {
  size = last + 1
  [
    ("r0 = r0 + 1; r0 = r0 % {size}", 0, last),
    ("r0 = r0 + {last}; r0 = r0 % {size}", 0, last),
    ("r0 = r0 % {last}; r0 = r0 + 1", 1, last),
    ("r0 = r0 + 1; r0 = r0 | 1; r0 = r0 & 1023", 1, 1023),
    ("r0 = r0 + 1; r0 = r0 min {last}", 1, last),
    ("r0 = r0 + 1; r3 = r5 min r0; r0 = r3", 1, last),
    ("r0 = r0 + 1; if r0 < r5 goto done; r0 = r5", 1, last),
    ("r0 = r0 + 1; if r0 < {size} goto done; r0 = 0", 0, last),
    ("r0 = r0 + 1; if r0 != {size} goto done; r0 = 0", 0, last),
    ("r0 = r0 + 1; if r0 > {last} goto top", 1, last),
    ("r3 = r0 + 1; if r3 >= {size} goto done; r0 = r3", 1, last),
    ("if r0 >= {last} goto done; r0 = r0 + 1", 1, last),
    ("if r5 < r0 goto done; r0 = r0 + 7", 1, last + 7),
    ("if r0 != {last} goto step; r0 = -1; step: r0 = r0 + 1", 0, last),
    ("r0 = r0 - 1; if r0 >= 0 goto done; r0 = {last}", 0, last),
    ("if r0 != 0 goto step; r0 = {size}; step: r0 = r0 - 1", 0, last),
    ("r0 = r0 - 1; r0 = r0 max -{last}", -last, 1),
    ("r3 = sense 0; r3 = r3 % 2; r0 = r0 + r3; r0 = r0 max 0; r0 = r0 min {last}", 0, last),
  ]
}

// Jobs that compare the count with times of their own, and use its register for other things.
fn timetable(entries: Size) -> Text {
  var jobs = ""
  for entry in 0..entries {
    jobs.add("if r0 != {entry * 35} goto next{entry}; r1 = sense 0; if r1 > 0 goto top; ")
    jobs.add("r1 = r0 % {entry + 2}; drive 0 r1; next{entry}: ")
  }

  jobs
}

// If a count is sometimes stored back unchanged, a guess that's too wide can't be narrowed again.
const idle = "r2 = sense 0; if r2 < 20 goto done; "

const fetches = ["r0 = load 0 0", "r4 = load 0 0; store 1 0 r4; r0 = load 1 0"]

fn expect_limits(last: Int, body: Str, low: Int, high: Int) {
  listing = "r5 = {last}; top: {body}; done: store 0 0 r0; goto top"
  held = predict(assemble_with([:buffer(1, [1]), :buffer(1, [1])], listing)).buffer(0)
  expect held is some(value) and low <= value.low and value.high <= high
}

type Last = Int where 2 <= it <= 1_000_000

test "a count in a cell keeps its limit, however it's stepped and whatever else the routine does" (
  last: Last,
  seed: u64,
) {
  var rng = random.new(seed)
  for (step, low, high) in limited_steps(last) {
    (load, wait) = (fetches[rng.below(2)], if rng.chance(0.5) { idle } else { "" })
    jobs = timetable([0, 0, 3, 20][rng.below(4)])
    expect_limits(last, "{load}; {jobs}{wait}{step}", low, high)
  }
}

test "a small count keeps its limit, though it gets there just as it's due to be stretched" {
  last = each(2..12)
  for (step, low, high) in limited_steps(last) {
    for load in fetches { expect_limits(last, "{load}; {idle}{step}", low, high) }
  }
}

test "a count keeps its limit if it's shifted or scaled on its way back to its cell" {
  (start, step, high) = each(
    (i32(600), "r0 = r0 - 599; r0 = r0 % 60; r0 = r0 + 600", i32(659)),
    (i32(0), "r0 = r0 / 4; r0 = r0 + 1; r0 = r0 % 100; r0 = r0 * 4", i32(396)),
  )

  listing = "top: r0 = load 0 0; {each("", idle)}{step}; done: store 0 0 r0; goto top"
  held = predict(assemble_with([:buffer(1, [start])], listing)).buffer(0)
  expect held?.low == start and held?.high == high
}

test "counts in separate buffers keep their own limits" {
  var listing = "top: "
  for buffer in 0..40 {
    listing.add("r0 = load {buffer} 0; r1 = sense 0; if r1 < 20 goto done{buffer}; r0 = r0 + 1; ")
    listing.add("if r0 != {10 + 7 * buffer} goto done{buffer}; r0 = 0; ")
    listing.add("done{buffer}: store {buffer} 0 r0; ")
  }

  predictions = predict(assemble_with(List.filled(40, :buffer(1, [])), "{listing}goto top"))
  for buffer in 0..40 {
    expect "{predictions.buffer(buffer) else panic("it has a cell")}" == "0 to {9 + 7 * buffer}"
  }
}

const lamp = """
  top: r0 = load 0 0; store 1 r0 1; if r0 < 1200 goto step; drive 0 1; if r0 != 1439 goto step
  r0 = -1; step: r0 = r0 + 1; store 0 0 r0; goto top
  """

const warm_minutes = """
  top: r0 = load 0 0; store 1 r0 1; r1 = sense 0; if r1 < 25 goto done; r0 = r0 + 1
  if r0 < 1200 goto done; drive 0 1; if r0 < 1440 goto done; r0 = 0; done: store 0 0 r0; goto top
  """

fn expect_clock(listing: Str) {
  buffers: List<Declaration> = [:buffer(1, []), :buffer(1440, [])]
  expect verdict(buffers, listing) == "accepted"
  expect first_buffer(buffers, listing) == "0 to 1439"

  var machine = Machine(assemble_with(buffers, listing))
  expect machine.set_cell(0, 0, 1439) succeeds
  expect machine.set_cell(0, 0, 5000) fails :unforeseen(_)
}

test "a clock in a cell keeps a limit that's only tested late in the day" {
  listing = each(lamp, warm_minutes)
  expect_clock(listing)
  expect is_rejected_at(1, [:buffer(1, []), :buffer(1439, [])], listing)
}

test "such a clock keeps its limit even if it's never an index" {
  expect_clock(each(lamp, warm_minutes).replace("store 1 r0 1; ", ""))
}

test "a count that's stepped by a reading keeps its limit" {
  cell: List<Declaration> = [:buffer(1, [])]
  listing = """
    top: r0 = load 0 0; r1 = sense 0; r1 = r1 & 3; r0 = r0 + r1; if r0 < 1200 goto done; drive 0 1
    if r0 < 1440 goto done; r0 = 0; done: store 0 0 r0; goto top
    """
  expect verdict(cell, listing) == "accepted" and first_buffer(cell, listing) == "0 to 1439"

  var machine = Machine(assemble_with(cell, listing))
  expect machine.set_cell(0, 0, 1439) succeeds
  expect machine.set_cell(0, 0, 1440) fails :unforeseen(_)
}

test "a count keeps a limit that comes from a table, or from another count" {
  limit = each(
    "r5 = sense 0; r5 = r5 & 1; r5 = load 1 r5",
    "r5 = load 2 0; r5 = r5 + 1; r5 = r5 % 26; store 2 0 r5",
  )

  step = each("if r0 >= r5 goto done; r0 = r0 + 1", "r0 = r0 + 7; r0 = r5 min r0")
  listing = "top: {limit}; r0 = load 0 0; {idle}{step}; done: store 0 0 r0; goto top"
  expect first_buffer([:buffer(1, []), :table([4, 25]), :buffer(1, [])], listing) == "0 to 25"
}

test "a level in a cell keeps a cap that's looked up by a day in another" {
  listing = """
    top: r4 = load 1 0; r5 = load 2 r4; r0 = load 0 0; store 3 r0 1; r0 = r0 + 1; r0 = r0 min r5
    store 0 0 r0; r4 = r4 + 1; r4 = r4 % 7; store 1 0 r4; goto top
    """
  counts: List<Declaration> = [:buffer(1, []), :buffer(1, []), :table([1, 2, 3, 4, 5, 6, 7])]
  buffers = counts + [:buffer(8, [])]
  expect verdict(buffers, listing) == "accepted"
  expect first_buffer(buffers, listing) == "0 to 7"
  expect is_rejected_at(3, counts + [:buffer(7, [])], listing)

  var machine = Machine(assemble_with(buffers, listing))
  expect machine.set_cell(0, 0, -5000) fails :unforeseen(_)
}

test "a wait in a cell keeps a limit that doubles in another" {
  listing = """
    top: r0 = load 0 0; r5 = load 1 0; store 2 r0 1; r1 = sense 0; if r1 < 5 goto done
    r0 = r0 + 1; if r0 <= r5 goto done; r0 = 0; r5 = r5 * 2; r5 = r5 min 100
    done: store 0 0 r0; store 1 0 r5; goto top
    """
  counts: List<Declaration> = [:buffer(1, []), :buffer(1, [10])]
  buffers = counts + [:buffer(101, [])]
  expect verdict(buffers, listing) == "accepted"
  expect first_buffer(buffers, listing) == "0 to 100"
  expect is_rejected_at(2, counts + [:buffer(100, [])], listing)
}
