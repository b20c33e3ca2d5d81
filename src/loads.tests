// What's known of a loaded number, and the routines that it gets accepted.

import ./analysis { predict, predict_roughly }
import ./answers { driven, first_buffer, is_rejected_at, verdict }
import ./declaration { Declaration }
import ./listing { assemble_with }
import ./samples { ends }
import ./verifier { verify }

const divisors = "top: r1 = load 0 r0; r2 = 600 / r1; drive 0 r2; r0 = r0 + 1; if r0 < 3 goto top"

test "a table of divisors is accepted if no cell that's picked has 0" {
  expect verdict([:table([10, 20, 40])], divisors) == "accepted"
  expect driven([:table([10, 20, 40])], divisors, 100) == [60, 30, 15]
  expect verdict([:table([-10, 20, 40])], divisors) == "accepted"
  expect verdict([:table([10, 20, 40, 0])], divisors) == "accepted"
  expect is_rejected_at(1, [:table([10, 0, 40])], divisors)
  expect is_rejected_at(1, [:buffer(3, [10, 20])], divisors)
  expect verdict([:table([10, 20])], divisors)
    == "instruction 0 may index outside buffer 0, of size 2: its index is 0 to 2"
}

test "an empty table is no flaw, but a load from it is rejected" {
  expect verdict([:table([])], "stop") == "accepted"
  expect verdict([:table([])], "r0 = load 0 0")
    == "instruction 0 may index outside buffer 0, of size 0: its index is 0"
}

test "an index's bits tell a table's zones from its flows" {
  listing = """
    top: r1 = load 0 r0; r2 = r0 + 1; r2 = load 0 r2; r3 = 900 / r2; store 1 r1 r3
    r0 = r0 + 2; if r0 < 6 goto top
    """
  accepted = verify(assemble_with([:table([0, 30, 5, 20, 7, 45]), :buffer(8, [])], listing))
  expect ends(accepted.predictions.before(3)?.get(:r1)) == (0, 7)
  expect ends(accepted.predictions.before(3)?.get(:r2)) == (20, 45)
  expect ends(accepted.predictions.buffer(1)) == (0, 45)
  expect is_rejected_at(4, [:table([0, 30, 5, 20, 8, 45]), :buffer(8, [])], listing)
}

test "a history of clamped readings can index its tally" {
  buffers: List<Declaration> = [:buffer(24, []), :buffer(11, [])]
  listing = """
    a: r1 = sense 0; r1 = r1 max 0; r1 = r1 min 100; store 0 r0 r1; r0 = r0 + 1; if r0 < 24 goto a
    r0 = 0
    b: r1 = load 0 r0; r1 = r1 / 10; r2 = load 1 r1; r2 = r2 + 1; store 1 r1 r2
    r0 = r0 + 1; if r0 < 24 goto b
    """
  expect verdict(buffers, listing) == "accepted" and first_buffer(buffers, listing) == "0 to 100"
  expect verdict(buffers, listing.replace("min 100", "min 110"))
    == "instruction 9 may index outside buffer 1, of size 11: its index is 0 to 11"
}

const fives: List<Declaration> = [:buffer(1, [5]), :buffer(1, [5])]

fn dividing(rest: Str) -> Text { "top: r1 = load 0 0; r2 = 100 / r1; {rest}; goto top" }

test "a store counts wherever it is, even by way of another buffer" {
  (listing, steps) = each(
    (dividing("r3 = sense 0; store 0 0 r3"), 5),
    (dividing("r3 = load 1 0; store 0 0 r3; r3 = sense 0; store 1 0 r3"), 14),
  )

  expect is_rejected_at(1, fives, listing) and first_buffer(fives, listing) == "any number"
  expect driven(fives, listing, steps + 1) succeeds
  expect driven(fives, listing, steps + 2) fails :division_by_zero
}

test "a test for zero passes through a buffer" {
  listing = dividing("r3 = sense 0; if r3 == 0 goto top; store 0 0 r3")
  expect verdict(fives, listing) == "accepted"
  expect first_buffer(fives, listing) == "any number, but not 0"
}

test "a store doesn't count if it's never reached, or is to another buffer" {
  store = each("goto top; store 0 0 r3", "if r1 == 5 goto top; store 0 0 r3", "store 1 0 r3")
  listing = dividing("r3 = sense 0; {store}")
  expect verdict(fives, listing) == "accepted" and first_buffer(fives, listing) == "5"
}

test "a store counts even if its index is always outside its buffer" {
  buffers: List<Declaration> = [:buffer(2, [5, 5])]
  expect verdict(buffers, "store 0 7 6")
    == "instruction 0 may index outside buffer 0, of size 2: its index is 7"
  expect first_buffer(buffers, "store 0 7 6") == "5 to 6"
}

test "no run gets past a load whose index is always outside a table" {
  listing = "r0 = load 0 1; r1 = 5"
  expect is_rejected_at(0, [:table([4])], listing)
  expect predict(assemble_with([:table([4])], listing)).before(1) is none
}

test "the largest buffer may have starting numbers" {
  accepted = verify(assemble_with([:buffer(1 << 31, [7, 9])], """
    r0 = load 0 1; drive 0 r0; store 0 1 3; r0 = load 0 1; drive 0 r0
    r0 = load 0 2147483647; drive 0 r0
    """))
  expect ends(accepted.predictions.buffer(0)) == (0, 9)
}

// Knowing that r2 is at most 2047 gives the clock a landmark that's past its limit.
fn timetable(dial: Str) -> Text {
  var listing = "r2 = sense 0; r2 = r2 & 2047; store 1 0 r2; top: r1 = load 0 r0; {dial}; "
  for entry in 0..12 {
    time = if entry == 0 { "r2" } else { "{entry * 60}" }
    listing.add("if r0 >= {time} goto next{entry}; ")
    listing.add("wait{entry}: r3 = sense 0; if r3 < 40 goto wait{entry}; next{entry}: ")
  }

  "{listing}r0 = r0 + 1; r0 = r0 % 1440; goto top"
}

test "knowing more about a load doesn't get a timetable turned away" {
  buffers: List<Declaration> = [:buffer(1440, []), :buffer(1, [])]
  accepted = verify(assemble_with(buffers, timetable("r2 = load 1 0")))
  expect ends(accepted.predictions.before(5)?.get(:r2)) == (0, 2047)

  // That holds even if the routine also relies on a table.
  expect verdict(buffers + [:table([5])], timetable("r2 = load 1 0; r4 = load 2 0; r4 = 9 / r4"))
    == "accepted"

  // Without a load, it takes a review to make up for that landmark.
  sensed = timetable("r2 = sense 0; r2 = r2 & 2047")
  expect predict_roughly(assemble_with(buffers, sensed)).before(3)?.get(:r0).has(1440) == true
  expect verdict(buffers, sensed) == "accepted"
}
