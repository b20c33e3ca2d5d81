// How a buffer's rounds are spent. src/counts_in_cells.tests has the limits that they find.

import ./answers { first_buffer }
import ./declaration { Declaration }

test "a chain of buffers is exact, even if it has more links than there are rounds" {
  links = List.filled_by(60, at => "r0 = load {at + 1} 0; r0 = r0 + 1; store {at} 0 r0")
  order = if each(true, false) { links } else { links.reversed() }
  expect first_buffer(List.filled(61, :buffer(1, [])), "top: {order.join("; ")}; goto top")
    == "0 to 60"
}

test "a count with no limit is answered, and only gains 0 if that may be stored" {
  buffers: List<Declaration> = [:buffer(1, [1])]
  count = "top: r0 = load 0 0; r0 = r0 + 1"
  expect first_buffer(buffers, "{count}; store 0 0 r0; goto top") == "any number"
  expect first_buffer(buffers, "{count}; if r0 == 0 goto top; store 0 0 r0; goto top")
    == "any number, but not 0"
}

test "a count that chases its own limit runs out of rounds" {
  chase =
    "top: r0 = load 0 0; r1 = r0 + 5; r0 = r0 + 1; if r0 > r1 goto top; store 0 0 r0; goto top"
  expect first_buffer([:buffer(1, [])], chase) == "any number"
}
