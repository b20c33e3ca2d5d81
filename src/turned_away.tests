// The safe routines that README.md warns of, and the ways round that it gives. If one comes to be
// accepted, drop its warning. src/states.tests has the index that's built by bits.

import ./answers { accepted_range, bad_divisor, bad_index, first_buffer, is_rejected_at, verdict }
import ./declaration { BufferSize, Declaration }
import ./listing { hours }

test "some safe routines are turned away" {
  expect verdict(hours, "r0 = sense; r1 = r0; if r1 <= 0 goto end; r1 = 1 / r0; end:")
    == "instruction 3 {bad_divisor} any number"
  expect verdict(hours, "store 0 0 1; r0 = load 0 0; r1 = 1 / r0")
    == "instruction 2 {bad_divisor} 0 to 1"
}

test "some safe loops are turned away, and are accepted when they're written as README.md says" {
  (refused, advised) = each(
    (
      "top: store 0 r0 0; r0 = r0 + 3; if r0 != 24 goto top",
      "top: store 0 r0 0; r0 = r0 + 3; if r0 < 24 goto top",
    ),
    (
      "top: store 0 r1 0; r1 = r1 + 3; r0 = r0 + 1; if r0 < 8 goto top",
      "top: r1 = r0 * 3; store 0 r1 0; r0 = r0 + 1; if r0 < 8 goto top",
    ),
    (
      """
        top: r1 = r0 / 60; store 0 r1 0; r0 = r0 + 1; goto cap; back: goto top
        cap: r0 = r0 % 1440; goto back
        """,
      """
        top: r1 = r0 / 60; store 0 r1 0; goto cap; back: goto top
        cap: r0 = r0 + 1; r0 = r0 % 1440; goto back
        """,
    ),
  )

  expect verdict(hours, refused).contains(bad_index)
  expect verdict(hours, advised) == "accepted"
}

test "a loop over records of three cells has to test against the last record's start" {
  records = "top: r1 = r0 + 2; r1 = load 0 r1; r0 = r0 + 3"
  expect verdict(hours, "{records}; if r0 < 24 goto top") == "instruction 1 {bad_index} 2 to 25"
  expect accepted_range(:r1, 1, hours, "{records}; if r0 < 22 goto top") == "2 to 23"
}

test "a divisor isn't cleared by being equal to one that is, or by sharing bits with a mask" {
  guard = each("r1 = sense; if r1 == 0 goto end; if r0 != r1 goto end", "if r0 !& -2 goto end")
  expect verdict([], "r0 = sense; {guard}; r2 = 9 / r0; end:").contains(bad_divisor)
  expect verdict([], "r0 = sense; {guard}; if r0 == 0 goto end; r2 = 9 / r0; end:") == "accepted"
}

fn ring_with_head_at(cell: Str) -> Text {
  """
    top: r0 = load {cell}; r1 = sense; store 0 r0 r1
    r0 = r0 + 1; r0 = r0 % 24; store {cell} r0; goto top
    """
}

test "a ring's position needs a buffer apart from its readings" {
  expect is_rejected_at(2, [:buffer(25, [])], ring_with_head_at("0 24"))
  expect verdict(hours + [:buffer(1, [])], ring_with_head_at("1 0")) == "accepted"
}

test "a store counts even if a later one replaces it" {
  stores = "r0 = sense; store 0 0 r0; r0 = r0 & 7; store 0 0 r0; r0 = load 0 0"
  expect is_rejected_at(5, hours, "{stores}; store 0 r0 1")
  expect verdict(hours, "{stores}; r0 = r0 & 7; store 0 r0 1") == "accepted"
}

test "a count to a limit that isn't fixed has to end with a test for less" {
  walk = "r1 = sense; r1 = r1 max 1; r1 = r1 min 24; top: store 0 r0 0; r0 = r0 + 1"
  expect is_rejected_at(3, hours, "{walk}; if r0 != r1 goto top")
  expect verdict(hours, "{walk}; if r0 < r1 goto top") == "accepted"
}

// Its first five times are past the end of the day.
fn late_timetable(tick: Str) -> Text {
  var listing = "top: r1 = r0 / 60; store 0 r1 1; "
  for entry in 0..20 {
    time = if entry < 5 { 1500 + 20 * entry } else { 70 * entry }
    listing.add("if r0 >= {time} goto next{entry}; ")
    listing.add("wait{entry}: r3 = sense; if r3 < 40 goto wait{entry}; next{entry}: ")
  }

  "{listing}r0 = r0 + 1; {tick}; goto top"
}

test "a clock that's compared with several times past its limit can't wrap by not-equal" {
  expect is_rejected_at(1, hours, late_timetable("if r0 != 1440 goto top; r0 = 0"))
  tick = each("if r0 < 1440 goto top; r0 = 0", "r0 = r0 % 1440")
  expect verdict(hours, late_timetable(tick)) == "accepted"
}

test "a level that only settles by itself may need a cap" {
  level = "top: r1 = r0 / 100; store 0 r1 1; r0 = r0 / 2; r0 = r0 + 500"
  expect is_rejected_at(1, [:buffer(11, [])], "{level}; goto top")
  expect verdict([:buffer(11, [])], "{level}; r0 = r0 min 1000; goto top") == "accepted"
}

test "unused buffers can decide whether such a level is accepted" {
  level = "top: r2 = r0 / 10; store 0 r2 1; r0 = r0 * 31; r0 = r0 / 32; r0 = r0 + 100"
  used: List<Declaration> = [:buffer(3201, [])]
  all = used + List.filled_by(200, at => Declaration.buffer(30 * (at + 1), []))
  expect verdict(used, "{level}; goto top") == "accepted"
  expect is_rejected_at(1, all, "{level}; goto top")
  expect verdict(all, "{level}; r0 = r0 min 3200; goto top") == "accepted"
}

// Each count is capped by the one before it, and the last is an index.
fn chain_of_counts(length: Int) -> Text {
  var listing = "r0 = 100; top: r15 = r{length} / 2; store 0 r15 1; "
  for at in 1..=length {
    listing.add("r14 = sense; if r14 < 20 goto done{at}; r{at} = r{at} + 1; ")
    listing.add("r{at} = r{at} min r{at - 1}; r{at} = r{at} + 1; done{at}: ")
  }

  "{listing}goto top"
}

test "a chain of counts that limit each other can be too long" {
  expect verdict([:buffer(71, [])], chain_of_counts(8)) == "accepted"
  expect is_rejected_at(2, [:buffer(71, [])], chain_of_counts(9))
}

// Each state leads to the next, and they're followed by this many other numbers.
fn links(states: Size, others: Size) -> List<Declaration> {
  numbers = List.filled_by(states, at => i32((at + 1) % states)) + List.filled(others, i32(999))
  [:table(numbers), :buffer(1, [])]
}

test "a long chain of states needs a table of its own" {
  (listing, short) = each(
    ("top: r0 = load 1 0; r0 = load 0 r0; store 1 0 r0; goto top", Size(20)),
    ("top: r0 = load 0 r0; goto top", 30),
  )

  expect verdict(links(short, 40), listing) == "accepted"
  expect verdict(links(40, 40), listing).contains("may index outside buffer 0")
  expect verdict(links(40, 0), listing) == "accepted"
}

fn tripled_count(cap: BufferSize) -> Text {
  verdict([:buffer(cap / 3, [])], """
    top: r1 = r0 / 10; store 0 r1 1; r0 = r0 + 1; r0 = r0 min {cap}; r0 = r0 * 3; goto top
    """)
}

test "a count that's stepped before its limit and multiplied after it has to stay small" {
  expect tripled_count(5_000_000) == "accepted"
  expect tripled_count(100_000_000).starts_with("instruction 1 ")
}

test "a count that's stepped by a reading may be any number, if the routine is safe anyway" {
  listing = """
    top: r0 = load 0 0; r1 = sense; r1 = r1 & 1; if r0 < 1200 goto step; drive 0 1
    if r0 != 1439 goto step; r0 = 0; step: r0 = r0 + r1; store 0 0 r0; goto top
    """
  expect verdict([:buffer(1, [])], listing) == "accepted"
  expect first_buffer([:buffer(1, [])], listing) == "any number"
}
