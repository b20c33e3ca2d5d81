// How a routine shows that an index is inside its buffer.

import ./answers { bad_index, verdict }
import ./listing { assemble, filled, hours }
import ./verifier { Rejection, verify }

test "a reading has to be bounded on both sides before it's an index" {
  expect verdict(hours, "r0 = sense; r0 = r0 min 23; r0 = r0 max 0; store 0 r0 1") == "accepted"
  expect verdict(hours, "r0 = sense; r0 = r0 & 15; store 0 r0 1") == "accepted"
  expect verdict(hours, "r0 = sense; r0 = r0 % 24; store 0 r0 1")
    == "instruction 2 {bad_index} -23 to 23"
  expect verdict(hours, "{filled}; r0 = load 0 0; store 0 r0 1")
    == "instruction 3 {bad_index} any number"
}

test "alignment keeps a record's last field inside the buffer" {
  listing = """
    r0 = sense; r0 = r0 << 2; if r0 < 0 goto end; if r0 >= 24 goto end
    r0 = r0 + 3; store 0 r0 1; end:
    """
  expect verdict(hours, listing) == "accepted"
}

test "no index fits an empty buffer, and any that isn't negative fits the largest" {
  expect verify(assemble([0], "store 0 0 1")) fails Rejection { at: 0, .. }
  expect verify(assemble([1 << 31], "r0 = sense; r0 = r0 max 0; store 0 r0 1")) succeeds
}

test "a binary search is accepted" {
  expect verdict(hours, """
    {filled}
    r1 = 24
    r5 = sense
    top:
    if r0 >= r1 goto end
    r2 = r0 + r1
    r2 = r2 >> 1
    r3 = load 0 r2
    if r3 < r5 goto above
    r1 = r2
    goto top
    above:
    r0 = r2 + 1
    goto top
    end:
    """)
    == "accepted"
}

test "an insertion sort is accepted" {
  expect verdict(hours, """
    {filled}
    r0 = 1
    outer:
    r2 = load 0 r0
    r1 = r0
    inner:
    r3 = r1 - 1
    r4 = load 0 r3
    if r4 <= r2 goto place
    store 0 r1 r4
    r1 = r3
    if r1 > 0 goto inner
    place:
    store 0 r1 r2
    r0 = r0 + 1
    if r0 < 24 goto outer
    """)
    == "accepted"
}

test "reversing a buffer from both ends is accepted" {
  expect verdict(hours, """
    {filled}
    r1 = 23
    top:
    r2 = load 0 r0
    r3 = load 0 r1
    store 0 r0 r3
    store 0 r1 r2
    r0 = r0 + 1
    r1 = r1 - 1
    if r0 < r1 goto top
    """)
    == "accepted"
}
