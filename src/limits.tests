// Ordinary counts and states, whose limits are easy for widening to miss.

import ./answers { accepted_range, first_buffer, is_rejected_at, verdict }
import ./declaration { Declaration }
import ./listing { assemble_with }
import ./machine { Machine }

fn days(limit: Str) -> Text {
  "r0 = 1; top: r1 = r0 - 1; r1 = load 0 r1; drive 0 r1; r0 = r0 {limit}; r0 = r0 + 1; goto top"
}

test "a count keeps a limit that comes before its step" {
  week: List<Declaration> = [:table([10, 10, 20, 10, 10, 30, 5])]
  expect accepted_range(:r1, 2, week, days("% 7")) == "0 to 6"
  expect accepted_range(:r1, 2, week, days("min 6")) == "0 to 6"
  expect accepted_range(:r1, 2, [:buffer(12, [])], days("% 12")) == "0 to 11"
  expect accepted_range(:r1, 2, [:buffer(8, [])], days("& 7")) == "0 to 7"
  expect verdict([:buffer(2_000_000_000, [])], days("% 2000000000")) == "accepted"
  expect is_rejected_at(2, week, days("% 8"))
}

test "a loop that's tested at its top stops within a step of its limit" {
  tens = """
    top: if r0 >= 100 goto end; drive 0 r0; r0 = r0 + 10; goto top
    end: r1 = r0 / 10; store 0 r1 1
    """
  expect verdict([:buffer(11, [])], tens) == "accepted"
  expect is_rejected_at(5, [:buffer(10, [])], tens)
}

test "a cap, a mask or a floor in a register is kept if it's written first" {
  cap = "r5 = 100; top: store 0 r0 1; r2 = r0 + 1; r0 = r5 min r2; goto top"
  expect accepted_range(:r0, 1, [:buffer(101, [])], cap) == "0 to 100"
  expect is_rejected_at(1, [:buffer(100, [])], cap)

  mask = "r5 = 63; top: store 0 r0 1; r2 = r0 + 1; r0 = r5 & r2; goto top"
  expect verdict([:buffer(64, [])], mask) == "accepted"

  floor = """
    r5 = 10; r0 = 100
    top: r1 = r0 - 10; store 0 r1 1; r2 = r0 - 1; r0 = r5 max r2; goto top
    """
  expect verdict([:buffer(91, [])], floor) == "accepted"
}

test "a table of states is accepted with its index worked out in the state's own register" {
  listing = """
    top: r1 = sense 0; r1 = r1 & 1; r0 = r0 * 2; r0 = r0 + r1; r0 = load 0 r0; drive 0 r0; goto top
    """
  expect accepted_range(:r0, 4, [:table([1, 0, 2, 1, 3, 2, 0, 3])], listing) == "0 to 7"
  expect accepted_range(:r0, 4, [:table([1, 0, 2, 1, 3, 2, 4, 3, 5, 4, 0, 5])], listing)
    == "0 to 11"
  expect is_rejected_at(4, [:table([1, 0, 2, 1, 3, 2, 0, 4])], listing)
}

fn shifted_states(sign: Str) -> Text {
  "top: r1 = sense 0; r1 = r1 & 1; r0 = r0 << 1; r0 = r0 {sign} r1; r0 = load 0 r0; goto top"
}

test "a state that's shifted needs its input added, unless its table's size is a power of two" {
  four: List<Declaration> = [:table([1, 0, 2, 1, 3, 2, 0, 3])]
  six: List<Declaration> = [:table([1, 0, 2, 1, 3, 2, 4, 3, 5, 4, 0, 5])]
  expect accepted_range(:r0, 4, six, shifted_states("+")) == "0 to 11"

  by_bits = shifted_states(each("|", "^"))
  expect accepted_range(:r0, 4, four, by_bits) == "0 to 7"
  expect verdict(six, by_bits)
    == "instruction 4 may index outside buffer 0, of size 12: its index is 0 to 15"
}

const lamp = """
  top: r0 = load 0 0; store 1 r0 1; if r0 < 1200 goto step; drive 0 1; if r0 != 1439 goto step
  r0 = -1; step: r0 = r0 + 1; store 0 0 r0; goto top
  """

const warm_minutes = """
  top: r0 = load 0 0; store 1 r0 1; r1 = sense 0; if r1 < 25 goto done; r0 = r0 + 1
  if r0 < 1200 goto done; drive 0 1; if r0 < 1440 goto done; r0 = 0; done: store 0 0 r0; goto top
  """

fn expect_clock(listing: Str) {
  buffers: List<Declaration> = [:buffer(1, []), :buffer(1440, [])]
  expect verdict(buffers, listing) == "accepted"
  expect first_buffer(buffers, listing) == "0 to 1439"

  var machine = Machine(assemble_with(buffers, listing))
  expect machine.set_cell(0, 0, 1439) succeeds
  expect machine.set_cell(0, 0, 5000) fails :unforeseen(_)
}

test "a clock in a cell keeps a limit that's only tested late in the day" {
  listing = each(lamp, warm_minutes)
  expect_clock(listing)
  expect is_rejected_at(1, [:buffer(1, []), :buffer(1439, [])], listing)
}

test "such a clock keeps its limit even if it's never an index" {
  expect_clock(each(lamp, warm_minutes).replace("store 1 r0 1; ", ""))
}

test "a level in a cell keeps a cap that's looked up by a day in another" {
  listing = """
    top: r4 = load 1 0; r5 = load 2 r4; r0 = load 0 0; store 3 r0 1; r0 = r0 + 1; r0 = r0 min r5
    store 0 0 r0; r4 = r4 + 1; r4 = r4 % 7; store 1 0 r4; goto top
    """
  counts: List<Declaration> = [:buffer(1, []), :buffer(1, []), :table([1, 2, 3, 4, 5, 6, 7])]
  buffers = counts + [:buffer(8, [])]
  expect verdict(buffers, listing) == "accepted"
  expect first_buffer(buffers, listing) == "0 to 7"
  expect is_rejected_at(3, counts + [:buffer(7, [])], listing)

  var machine = Machine(assemble_with(buffers, listing))
  expect machine.set_cell(0, 0, -5000) fails :unforeseen(_)
}

test "a wait in a cell keeps a limit that doubles in another" {
  listing = """
    top: r0 = load 0 0; r5 = load 1 0; store 2 r0 1; r1 = sense 0; if r1 < 5 goto done
    r0 = r0 + 1; if r0 <= r5 goto done; r0 = 0; r5 = r5 * 2; r5 = r5 min 100
    done: store 0 0 r0; store 1 0 r5; goto top
    """
  counts: List<Declaration> = [:buffer(1, []), :buffer(1, [10])]
  buffers = counts + [:buffer(101, [])]
  expect verdict(buffers, listing) == "accepted"
  expect first_buffer(buffers, listing) == "0 to 100"
  expect is_rejected_at(2, counts + [:buffer(100, [])], listing)
}
