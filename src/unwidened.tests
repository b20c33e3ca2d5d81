// Holds the verifier against a slow model that never widens. Widening is only there to save time,
// so an ordinary routine that the model finds to be safe has to be accepted.

import random { Rng }
import ./answers { verdict }
import ./contents { Contents }
import ./declaration { BufferSize, Declaration }
import ./instruction { Register }
import ./listing { assemble_with }
import ./ranges { Ranges }
import ./routine { Routine }
import ./value { Value, merge_either }

// Goes over the whole routine until nothing grows, which takes a pass for each step of a count.
fn unwidened_ranges(routine: Routine) -> List<Ranges?> {
  var ranges: List<Ranges?> = List.filled(routine.instructions.size + 1, none)
  var contents = Contents { stored: List.filled(routine.buffers.size, none) }
  ranges[0] = Ranges.at_start()
  loop {
    before = (copy ranges, copy contents.stored)
    for at, instruction in routine.instructions {
      var here = copy ranges[at] else continue
      if instruction is :store(buffer, _, value) {
        stored = merge_either(contents.stored[buffer], here.read(value))
        contents.stored[buffer] = stored.map(just_aligned)
      }

      if here.on_jump(instruction) is some(taken) {
        merge_into(edit ranges[routine.jump_target(at)], taken)
      }

      if contents.advance(edit here, instruction, routine.buffers) {
        merge_into(edit ranges[at + 1], here)
      }
    }

    if ranges == before.0 and contents.stored == before.1 { return ranges }
  }
}

fn merge_into(edit place: Ranges?, arriving: Ranges) {
  var known = place else arriving
  if known.absorb(arriving) {
    for edit value in known.values { value = just_aligned(value) }
  }

  place = known
}

// Of a count's bits, the verifier only sets out to keep its alignment.
fn just_aligned(value: Value) -> Value {
  Value.of(value.low, value.high, value.bits.trailing()) else panic("it has its own ends")
}

// A count that's stepped in r0. Buffer 0 is indexed by it, buffer 1 is its cell if it has one,
// buffer 2 is a cell for another count, and buffer 3 is a table of `numbers`.
data Count {
  start: i32 = 1,
  is_in_cell: Bool,
  numbers: List<i32> = [],

  // These come before the loop, and first in each pass of it. Either may leave a limit in r5.
  setup: Text = "drive 0 0",
  preamble: Text = "drive 0 0",

  // This may jump to `done`, which follows it.
  step: Text,
}

fn one_of(edit rng: Rng, choices: [Text]) -> Text { choices[rng.below(choices.size)] }

fn Count.buffers(self, size: BufferSize) -> List<Declaration> {
  [:buffer(size, []), :buffer(1, [@start]), :buffer(1, [1]), :table(@numbers)]
}

// The index is often not the count itself, so that its buffer's end gives widening no hint.
fn Count.listing(self, edit rng: Rng) -> Text {
  var lines: List<Text> = ["{@setup}; r0 = {@start}", "top: {@preamble}"]
  if @is_in_cell { lines.push("r0 = load 1 0") }
  index = one_of(edit rng, ["r0", "r0 + 5", "r0 / 2", "r0 / 3", "9000 - r0"])
  lines.push("r1 = {index}; store 0 r1 1")
  if rng.chance(0.5) { lines.push("r3 = sense 0; if r3 < 20 goto done") }
  lines.push("{@step}; done: {if @is_in_cell { "store 1 0 r0" } else { "drive 0 r0" }}; goto top")
  with_other_registers(edit rng, lines.join("; "))
}

fn with_other_registers(edit rng: Rng, listing: Str) -> Text {
  var names = Register.all.map(register => "{register.name}")
  rng.shuffle(edit names)
  spaced = listing.replace(";", " ;")
  words = spaced.words().map(word => {
    if Register.from_name(word) is some(register) { names[Int(register)] } else { "{word}" }
  })

  words.join(" ").replace(" ;", ";")
}

// Gives buffer 0 just the cells that the model says it needs.
fn expect_accepted(edit rng: Rng, count: Count) {
  listing = count.listing(edit rng)
  routine = assemble_with(count.buffers(0), listing)
  ranges = unwidened_ranges(routine)
  for at, instruction in routine.instructions {
    :store(0, operand, _) = instruction else continue
    last = Int(ranges[at]?.read(operand).high else panic("it's reached"))

    // The listing is only here so that a failure shows it.
    expect "{verdict(count.buffers(last + 1), listing)}: {listing}" == "accepted: {listing}"
  }
}

test "a count is accepted whether its limit comes before its step, after it, or between two" (
  seed: u64,
) {
  var rng = random.new(seed)
  (last, stride) = (rng.between(2, 150), rng.between(1, 12))
  mask = (1 << rng.between(1, 7)) - 1
  for limit in [
    "r0 = r0 % {last}",
    "r0 = r0 min {last}",
    "r0 = r0 & {mask}",
    "if r0 < {last} goto on; r0 = 0; on: drive 0 r0",
  ] {
    first = "r0 = r0 + {stride}"
    second = one_of(edit rng, ["r0 = r0 + 1", "r0 = r0 + {stride}", "r0 = r0 * 3"])
    step = one_of(edit rng, ["{limit}; {second}", "{first}; {limit}", "{first}; {limit}; {second}"])
    expect_accepted(edit rng, Count { is_in_cell: rng.chance(0.3), step })
  }

  for (start, step) in [
    (0, "if r0 >= {last} goto done; r0 = r0 + {stride}"),
    (0, "r0 = 0; again: if r0 >= {last} goto done; r0 = r0 + {stride}; goto again"),
    (last + 20, "if r0 <= 20 goto done; r0 = r0 - {stride}"),
    (last + 20, "r0 = r0 max 20; r0 = r0 - {stride}"),
  ] {
    expect_accepted(edit rng, Count { start: i32(start), is_in_cell: rng.chance(0.3), step })
  }
}

fn in_either_order(edit rng: Rng, first: Str, sign: Str, second: Str) -> Text {
  if rng.chance(0.5) { "{first} {sign} {second}" } else { "{second} {sign} {first}" }
}

test "a count is accepted wherever its cap and its step are held, and whichever is written first" (
  seed: u64,
) {
  var rng = random.new(seed)
  (last, stride) = (rng.between(2, 150), rng.between(1, 3))
  mask = (1 << rng.between(1, 7)) - 1
  for (start, direction, sign, bound) in [
    (0, "+", "min", last),
    (0, "+", "&", mask),
    (last + 10, "-", "max", 10),
  ] {
    (stepped, cap) = (one_of(edit rng, ["r0", "r2"]), one_of(edit rng, ["r5", "r5", "{bound}"]))
    capped = in_either_order(edit rng, stepped, sign, cap)
    expect_accepted(edit rng, Count {
      start: i32(start),
      is_in_cell: rng.chance(0.3),
      setup: "r5 = {bound}",
      step: "{stepped} = r0 {direction} {stride}; r0 = {capped}",
    })
  }
}

// Only the first input leads on to a new state, so they're found one at a time. After the states,
// the table has this many levels, which no state's index picks.
fn any_states(edit rng: Rng, states: Int, levels: Int) -> Count {
  inputs = rng.between(2, 4)
  var numbers = List<i32>()
  for state in 0..states {
    numbers.push(i32((state + 1) % states))
    for _ in 1..inputs { numbers.push(i32(rng.between(0, state))) }
  }

  for _ in 0..levels { numbers.push(i32(rng.between(0, 100))) }
  (index, next) = (one_of(edit rng, ["r0", "r0", "r2"]), one_of(edit rng, ["r0", "r2"]))
  input = one_of(edit rng, [
    "r4 = r4 max 0; r4 = r4 min {inputs - 1}; {index} = {index} + r4",
    "if r4 < 20 goto dry; {index} = {index} + 1; dry: drive 0 r4",
  ])

  step = "r4 = sense 0; {index} = r0 * {inputs}; {input}; {next} = load 3 {index}; r0 = {next}"
  Count { start: 0, is_in_cell: rng.chance(0.3), numbers, step }
}

test "a table of states is accepted wherever its index is worked out" (seed: u64) {
  var rng = random.new(seed)
  for states in [rng.between(2, 12), rng.between(13, 100)] {
    count = any_states(edit rng, states, levels: 0)
    expect_accepted(edit rng, count)
  }
}

test "a table of up to 20 states is accepted with other numbers after them" (seed: u64) {
  var rng = random.new(seed)
  states = rng.between(2, 20)
  count = any_states(edit rng, states, levels: states)
  expect_accepted(edit rng, count)
}

test "a clock is accepted however many other tests it has to pass to get to its limit's" (
  seed: u64,
) {
  var rng = random.new(seed), until = "", from = ""
  last = rng.between(10, 150)
  for _ in 0..rng.between(1, 4) {
    time = rng.between(1, last - 1)
    until.add("if r0 < {time} goto on; drive 0 1; ")
    from.add("if r0 > {time} goto on; drive 0 1; ")
  }

  (below, above) = (one_of(edit rng, ["<", "!="]), one_of(edit rng, [">", "!="]))
  for step in [
    "{until}if r0 {below} {last} goto on; r0 = -1; on: r0 = r0 + 1",
    "r0 = r0 + 1; {until}if r0 {below} {last} goto on; r0 = 0; on: drive 0 r0",
    "{from}if r0 {above} 0 goto on; r0 = {last}; on: r0 = r0 - 1",
  ] {
    expect_accepted(edit rng, Count { start: 5, is_in_cell: rng.chance(0.7), step })
  }
}

test "a count is accepted if its limit comes from another count, wherever each is kept" (
  seed: u64,
) {
  var rng = random.new(seed)
  (days, last, stride) = (rng.between(2, 12), rng.between(2, 100), rng.between(1, 3))
  numbers = List.filled_by(Size(days), _ => i32(rng.between(1, last))).sorted()
  for limit in [
    "r5 = load 3 r4; r4 = r4 + 1; r4 = r4 % {days}",
    "r5 = r4; r4 = r4 * 2; r4 = r4 min {last}",
    "r5 = r4; r4 = r4 % {last}; r4 = r4 + 1",
  ] {
    preamble = if rng.chance(0.7) {
      "r4 = load 2 0; {limit}; store 2 0 r4"
    } else {
      "r4 = r4 max 1; {limit}"
    }

    step = one_of(edit rng, [
      "r0 = r0 + {stride}; r0 = {in_either_order(edit rng, "r0", "min", "r5")}",
      "r0 = r0 + {stride}; if r0 <= r5 goto done; r0 = 0",
      "r0 = r0 % r5; r0 = r0 + {stride}",
      "if r0 >= r5 goto done; r0 = r0 + {stride}",
    ])

    expect_accepted(edit rng, Count { is_in_cell: rng.chance(0.7), numbers, preamble, step })
  }
}
