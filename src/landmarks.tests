import ./listing { assemble }

// Takes the whole listing as the loop, with every register at 0 throughout.
fn landmarks_of_r0(listing: Str) -> List<Int> {
  instructions = assemble([], "top: {listing}; goto top").instructions
  ranges: List<Ranges?> = List.filled(instructions.size, Ranges.at_start())
  var found = loop_landmarks(Loop { top: 0, instructions, ranges }, :r0).sorted()
  found.dedup()
  found
}

test landmarks_of_r0 {
  "r0 = r0 + 5"                                     => []
  "r0 = r0 % 24"                                    => [-23, 23]
  "r1 = r0 & 15; r0 = r1"                           => [15]
  "r0 = r1; if r1 < 7 goto top"                     => [6, 7, 8]
  "r1 = r0 & 15"                                    => []
  "if r0 != 6 goto skip; r0 = 0; skip:"             => [-1, 0, 1, 5, 6, 7]
  "if r0 != 6 goto skip; r0 = sense; skip:"         => [5, 6, 7]
  "if r0 != 6 goto skip; r1 = 0; skip:"             => []
  "if r0 != 6 goto skip; stop; skip:"               => [5, 6, 7]
  "if r0 != 6 goto skip; if r1 > 0 goto top; skip:" => [5, 6, 7]
  "if r0 != 6 goto other; r1 = 1; goto skip; other: r1 = 2; skip:" => []
}

// The rough guesses have to stay as they are, so the other operand mustn't be added.
expect landmarks_of_r0("r0 = 5 min r1") == [5] and landmarks_of_r0("r0 = r1 min 5") == [5]
