test "each call adds its instruction, and labels become positions" {
  var builder = Builder()
  _ = builder.buffer(2)
  history = builder.buffer(24)
  end = builder.label()
  builder.set(:r0, :number(1))
  top = builder.label_here()
  builder.sense(:r1, 7)
  builder.branch(:r1, :less, :number(0), end)
  builder.store(history, :register(:r0), :register(:r1))
  builder.load(:r2, history, :number(3))
  builder.compute(:r3, :number(9), :subtract, :register(:r2))
  builder.update(:r0, :add, :number(1))
  builder.drive(4, :register(:r3))
  builder.jump(top)
  builder.stop()
  builder.place(end)

  routine = builder.finish()
  expect routine.buffer_sizes == [2, 24]
  expect routine.instructions == [
    :set(:r0, :number(1)),
    :sense(:r1, 7),
    :branch(:r1, :less, :number(0), 10),
    :store(1, :register(:r0), :register(:r1)),
    :load(:r2, 1, :number(3)),
    :compute(:r3, :number(9), :subtract, :register(:r2)),
    :compute(:r0, :register(:r0), :add, :number(1)),
    :drive(4, :register(:r3)),
    :jump(1),
    :stop,
  ]
}

type LabelNumber = Size where it < 3
type Call = place(LabelNumber) | jump(LabelNumber) | branch(LabelNumber) | stop

test "each jump lands where its label was placed, in any order of calls" (calls: List<Call>) {
  var builder = Builder(), places: [List<Size>; 3] = [[], [], []], added = List<Call>()
  labels = [builder.label(), builder.label(), builder.label()]
  for call in calls {
    match call {
      :place(number) => builder.place(labels[number])
      :jump(number) => builder.jump(labels[number])
      :branch(number) => builder.branch(:r3, :less, :number(1), labels[number])
      :stop => builder.stop()
    }

    if call is :place(number) { places[number].push(added.size) } else { added.push(call) }
  }

  routine = builder.finish() catch problem {
    expect match problem {
      LabelError(:placed_twice(number)) => places[number].size > 1
      LabelError(:never_placed(number)) =>
        places[number].is_empty() and (added.has(:jump(number)) or added.has(:branch(number)))
      else => false
    }

    return
  }

  expect places.all(positions => positions.size <= 1)
  expect routine.instructions == added.map(call => match call {
    :jump(number) => Instruction.jump(places[number][0])
    :branch(number) => :branch(:r3, :less, :number(1), places[number][0])
    else => :stop
  })
}

test "a label has to be placed only if something jumps to it" {
  var builder = Builder()
  label = builder.label()
  expect builder.finish() succeeds
  builder.jump(label)
  expect builder.finish() fails LabelError.never_placed(0)
}

test "a label can't be placed twice" {
  var builder = Builder()
  builder.place(builder.label_here())
  expect builder.finish() fails LabelError.placed_twice(0)
}

test "a label that this builder hasn't made is refused" {
  var other = Builder(), builder = Builder()
  label = other.label()
  if each(true, false) { builder.jump(label) } else { builder.place(label) }
  expect builder.finish() fails LabelError.unknown(0)
}

test "a buffer that this builder hasn't declared is refused" {
  var builder = Builder()
  builder.load(:r0, 0, :number(0))
  expect builder.finish() fails Malformed.unknown_buffer(0)
}

test "tables are numbered among the buffers" {
  var builder = Builder()
  expect [builder.buffer(2), builder.table([4, 5]), builder.buffer(3, [6]), builder.table([])]
    == [0, 1, 2, 3]
  expect builder.finish().buffers == [:buffer(2, []), :table([4, 5]), :buffer(3, [6]), :table([])]
}

test "a store to a table is refused, but a flawed declaration is reported before any instruction" {
  var builder = Builder()
  minutes = builder.table([4])
  builder.stop()
  builder.store(minutes, :number(0), :number(1))
  expect builder.finish() fails Malformed.store_to_table(1, 0)

  _ = builder.buffer(2, [1, 2, 3])
  expect builder.finish() fails Malformed.too_many_numbers(1)

  builder.jump(builder.label())
  _ = builder.buffer(0, [1])
  expect builder.finish() fails Malformed.too_many_numbers(1)
}

expect "{LabelError.never_placed(2)}" == "label 2 is jumped to, but was never placed"
expect "{LabelError.placed_twice(2)}" == "label 2 is placed twice"
expect "{LabelError.unknown(2)}" == "label 2 belongs to another builder"
