import ./listing { assemble }

// Takes the whole listing as the loop, with every register at 0 throughout.
fn landmarks_of_r0(listing: Str) -> List<Int> {
  instructions = assemble([], "top:\n{listing}\ngoto top").instructions
  ranges: List<Ranges?> = List.filled(instructions.size, Ranges.at_start())
  var found = Loop { top: 0, instructions, ranges }.landmarks(:r0).sorted()
  found.dedup()
  found
}

test landmarks_of_r0 {
  "r0 = r0 + 5"                                     => []
  "r0 = r0 % 24"                                    => [-23, 23]
  "r1 = r0 & 15\nr0 = r1"                           => [15]
  "r0 = r1\nif r1 < 7 goto top"                     => [6, 7, 8]
  "r1 = r0 & 15"                                    => []
  "if r0 != 6 goto skip\nr0 = 0\nskip:"             => [-1, 0, 1, 5, 6, 7]
  "if r0 != 6 goto skip\nr0 = sense\nskip:"         => [5, 6, 7]
  "if r0 != 6 goto skip\nr1 = 0\nskip:"             => []
  "if r0 != 6 goto skip\nstop\nskip:"               => [5, 6, 7]
  "if r0 != 6 goto skip\nif r1 > 0 goto top\nskip:" => [5, 6, 7]
  "if r0 != 6 goto other\nr1 = 1\ngoto skip\nother:\nr1 = 2\nskip:" => []
}
