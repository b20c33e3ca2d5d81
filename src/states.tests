// A state that's looked up in a table stays among the states that the table leads to.

import ./analysis { predict }
import ./answers { accepted_range, driven, first_buffer, is_rejected_at, verdict }
import ./declaration { Declaration }
import ./listing { assemble_with }

test "a register may follow a table's links round and round" {
  listing = "top: r0 = load 0 r0; drive 0 r0; goto top"
  expect verdict([:table([1, 2, 3, 0])], listing) == "accepted"
  expect driven([:table([1, 2, 3, 0])], listing, 15) == [1, 2, 3, 0, 1]
  expect is_rejected_at(0, [:table([1, 2, 4, 0])], listing)

  // No link leads to the last cell, and then there are more links than widening has rounds.
  expect verdict([:table([1, 2, 3, 0, 99])], listing) == "accepted"
  step = each(1, 1439)
  expect verdict([:table(List.filled_by(1440, at => i32((at + step) % 1440)))], listing)
    == "accepted"
}

test "a state that's stepped by a table is narrowed to the table's numbers" {
  states = List.filled_by(100, at => i32((at + 1) % 100))
  listing = "top: r0 = load 0 0; r0 = load 1 r0; store 0 0 r0; goto top"
  expect verdict([:buffer(1, []), :table(states)], listing) == "accepted"
  expect first_buffer([:buffer(1, []), :table(states)], listing) == "0 to 99"
}

test "a table of states is accepted with its index worked out in the state's own register" {
  listing = """
    top: r1 = sense 0; r1 = r1 & 1; r0 = r0 * 2; r0 = r0 + r1; r0 = load 0 r0; drive 0 r0; goto top
    """
  expect accepted_range(:r0, 4, [:table([1, 0, 2, 1, 3, 2, 0, 3])], listing) == "0 to 7"
  expect accepted_range(:r0, 4, [:table([1, 0, 2, 1, 3, 2, 4, 3, 5, 4, 0, 5])], listing)
    == "0 to 11"
  expect is_rejected_at(4, [:table([1, 0, 2, 1, 3, 2, 0, 4])], listing)
}

fn shifted_states(sign: Str) -> Text {
  "top: r1 = sense 0; r1 = r1 & 1; r0 = r0 << 1; r0 = r0 {sign} r1; r0 = load 0 r0; goto top"
}

test "a state that's shifted needs its input added, unless its table's size is a power of two" {
  four: List<Declaration> = [:table([1, 0, 2, 1, 3, 2, 0, 3])]
  six: List<Declaration> = [:table([1, 0, 2, 1, 3, 2, 4, 3, 5, 4, 0, 5])]
  expect accepted_range(:r0, 4, six, shifted_states("+")) == "0 to 11"

  by_bits = shifted_states(each("|", "^"))
  expect accepted_range(:r0, 4, four, by_bits) == "0 to 7"
  expect verdict(six, by_bits)
    == "instruction 4 may index outside buffer 0, of size 12: its index is 0 to 15"
}

test "a line that's switched off doesn't lead a state astray" {
  links: List<Declaration> = [:table([1, 2, 3, 4, 5, 0, 9, 9])]
  listing = "top: r0 = load 0 r0; goto on; r0 = r0 + 1; on: goto top"
  expect accepted_range(:r0, 0, links, listing) == "0 to 5"
  expect predict(assemble_with(links, listing)).before(2) is none
}
