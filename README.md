# greenhouse
A package that checks gardeners' uploaded control routines before they run. It accepts a routine only if no run of it can index outside a buffer or divide by zero, whatever the sensors report. Otherwise it names the instruction that it couldn't prove safe, with the ranges that it knew there.

Add it with `stet add DIR garden/greenhouse`, where DIR is this folder.

```stet
import garden/greenhouse { Builder, Machine }

fn main() {
  // Gives 600 liters, at a flow that's looked up by how moist the soil is.
  var builder = Builder()
  flows = builder.table([20, 20, 15, 15, 12, 10, 6, 5])
  builder.sense(:r0, 0)
  builder.update(:r0, :maximum, :number(0))
  builder.update(:r0, :minimum, :number(7))
  builder.load(:r1, flows, :register(:r0))
  builder.compute(:r1, :number(600), :divide, :register(:r1))
  builder.drive(0, :register(:r1))

  accepted = greenhouse.verify(builder.finish()) catch rejection {
    Console.print("{rejection}")
    return
  }

  var machine = Machine(accepted.routine)
  machine.run(1000, _sensor => -5, command => Console.print("water for {command.level} minutes"))
}
```

That prints `water for 30 minutes`. With 8 in place of the 7, it prints `instruction 3 may index outside buffer 0, of size 8: its index is 0 to 8`, and with a 0 in the table, the division is rejected. demo/main.stet has a routine with a loop, and `stet build demo/main.stet -o tmp/demo` builds it.

| Call | What it does |
|-|-|
| `Builder()`, then `finish()` | Builds a routine. `buffer(size)` or `buffer(size, numbers)` declares a buffer, and `table(numbers)` a table. `label()`, `place(label)` and `label_here()` make places to jump to. `finish` fails on a bad label, or as `Routine.declaring` does. |
| `Routine(buffer_sizes, instructions)` | Makes a routine from an upload that you've decoded yourself. It fails on a target or a buffer that doesn't exist. |
| `Routine.declaring(buffers, instructions)` | Does the same, where each buffer is `:buffer(size, numbers)` or `:table(numbers)`. It also fails on more starting numbers than cells, which is reported first, or on a store to a table, even where no run gets. |
| `verify(routine)` | Returns an `Accepted`, with the routine and its predictions, or fails with a `Rejection`, which has `at`, `instruction`, `hazard` and `ranges`. |
| `predict(routine).before(at)` | Returns the ranges before an instruction, or none if no run gets there. `get(:r0)` gives one register's `low`, `high`, `bits` and `skips_zero`, and its `has(n)` says whether a number is possible. |
| `predict(routine).buffer(number)` | Returns one value for all that a buffer's cells may hold, or none if it has no cells. |
| `Machine(routine)` | The plain interpreter. `run(max_steps, sense, drive)` or `step(reading)` fails with a `Fault` on a bad index or divisor. |
| `machine.read_cell(buffer, index)`, `machine.set_cell(buffer, index, number)` | Reads or sets one cell. Each fails with a `CellError` if there's no such cell, and a set also does if it's refused. |

A label or a buffer means something only to the builder that made it, and a mix-up may go unnoticed. One from another builder is taken for this builder's own of the same number, if there is one. The routine that's verified is still the one that runs, but it may jump to the wrong place or use the wrong buffer.

## The machine
It has 16 registers, `:r0` to `:r15`, and the buffers that the routine declares. Registers and cells hold signed 32-bit numbers. They start at 0, except that a buffer's first cells start as the numbers that it's declared with. A table is a buffer that has a cell for each of its numbers, and can't be stored to. Each new machine starts afresh. An operand is `:register(r)` or `:number(n)`.

| Builder call | Instruction |
|-|-|
| `set(into, value)` | Copies an operand. |
| `compute(into, left, operation, right)`, `update(register, operation, right)` | `:add`, `:subtract`, `:multiply`, `:divide`, `:remainder`, `:minimum`, `:maximum`, `:bit_and`, `:bit_or`, `:bit_xor`, `:shift_left` or `:shift_right` |
| `sense(into, sensor)`, `drive(actuator, level)` | Reads a sensor, or sets a valve or a vent. |
| `load(into, buffer, index)`, `store(buffer, index, value)` | Reads or writes a cell. |
| `branch(register, condition, right, label)` | Jumps if `:equal`, `:not_equal`, `:less`, `:less_or_equal`, `:greater`, `:greater_or_equal`, `:shares_bits` or `:shares_no_bits` holds. |
| `jump(label)`, `stop()` | Jumps, or ends the run, as going past the last instruction does. |

Results wrap, so the least number divided by -1 is itself. A quotient is rounded toward zero, and a remainder has its dividend's sign. A shift uses the low five bits of its distance, and a right shift keeps the sign. The verdict only holds for a controller that runs routines by these rules, with the registers and the cells set back at each start, and no cell set in a way that `set_cell` would refuse.

A sensor may report any 32-bit number, and a different one each time, so a routine has to test or clamp what it reads. A safe routine that never stops is accepted, and the controller decides how many steps to give it.

## When the hardware fails
If a controller's `sense` or `drive` fails, `run` passes the failure on at once, and leaves the machine at that instruction, with its registers and cells unchanged. The next `run` first asks the same sensor, or sends the same command. A command whose `drive` succeeded isn't sent again.

So a command that took effect, and then failed, is repeated. A controller that doesn't want the repeat should handle the failure inside its own `drive`. One that calls `step` gets each command once, as the machine moves on, and has to deliver it.

## Reading and setting cells
`read_cell` gives the number that a load of that cell would give now. `set_cell` changes that one cell, and leaves the machine's position and registers alone, so a register that has already loaded the cell keeps the old number. Both work between any two steps, before the first, and after a stop, a fault or a failure of the hardware.

```stet
// Returns every cell of every buffer, for the controller to keep somewhere safe.
fn save(machine: Machine) -> List<List<i32>> {
  sizes = machine.routine.buffer_sizes
  List.filled_by(sizes.size, buffer => {
    List.filled_by(sizes[buffer], index => machine.read_cell(buffer, index))
  })
}

// After a power cut, the routine starts again from its first instruction, with its history.
fn restore(accepted: Accepted, saved: List<List<i32>>) -> Machine {
  var machine = Machine(accepted.routine)
  for buffer, numbers in saved {
    for index, number in numbers { machine.set_cell(buffer, index, number) }
  }

  machine
}
```

A number that was read from a cell can always be set in that cell of any machine for the same routine, so `restore` only fails on a history that's damaged, or from another routine.

The verdict relies on what the cells may hold. So **a set is refused unless the number is that cell's own starting number, or one that the routine is predicted to store in that buffer.** That's so for a rejected routine's machine too. `predict(routine).buffer(n)` may allow more than this, since it takes in the other cells' starting numbers. A refusal changes nothing, and the machine can carry on.

| `CellError` | When | It prints as in |
|-|-|-|
| `:unknown_buffer` | The buffer doesn't exist. | `there's no buffer 2` |
| `:outside_buffer` | The index is outside the buffer. | `index 3 is outside buffer 0` |
| `:in_table` | A table's cell is set to any number but its own. | `buffer 0 is a table, so its cells can't be changed` |
| `:unforeseen` | Another cell is set to a number that it can't hold. | `cell 0 of buffer 0 can't hold 1440, only its starting number (0) or what the routine may store there (0 to 1439)` |

So a buffer that the routine never stores to can't be changed, even where that would be harmless.

The first time that a machine is asked to set a buffer's cell to anything but its starting number, it analyzes its routine, which takes as long as `verify` does. It keeps the answer, so test/history.stet puts back 10,080 cells in under 2 milliseconds. Making a machine, running it and reading its cells analyze nothing.

## What a load may give
A load's prediction merges two things, as where paths meet:
- the starting numbers of just those cells that its index may pick, going by the index's interval, its bits and whether it may be 0.
- whatever may be stored anywhere in that buffer, by any store that may be reached, even one that comes later.

So **unlike numbers belong in separate buffers.** If a ring's position is kept in the same buffer as its readings, it's taken to be any reading. A table may mix them, as long as the indexes tell them apart, as even and odd ones do. A divisor that's stored before it's loaded still needs a starting number that isn't 0.

If what's stored in a buffer depends on what was loaded from it, it may be predicted more loosely. But a count that's kept in a cell keeps its limit, if that's a remainder, a mask, a cap or a test before it's stored. The test may be one that's only reached late in the count, and the limit may come from another count. If a reading goes into such a count's step or cap, and the routine is safe whatever the count is, it may still be predicted to be any number.

## Guarding a division
A division or a remainder is accepted if its divisor is known not to be zero. That's known of a register:
- on the side of an `:equal` or `:not_equal` branch where it differs from 0. The 0 may be a number, or a register that can only be 0, on either side of the comparison.
- wherever its interval or its bits rule zero out.
- after a load, if none of the numbers that it merges can be 0.

It stays known until the register is written, through other branches and loops, and a copy that's then made by `set` has it too. Where paths meet, it's kept if every path has it. Don't count on it after arithmetic, or because a register is equal to such a one, or shares bits with a mask. Test it again.

Such a register's value doesn't have 0. If its `low`, `high` and `bits` alone would allow 0, then `skips_zero` is true, and it prints as in `-5 to 5, but not 0`.

## Safe routines that are turned away
Each register has one interval, one set of known bits and whether it may be zero. So does all that's stored in each buffer, and nothing else is remembered. So a safe routine may be turned away unless it keeps to these:
- Test the register that you go on to use, and not a copy of it.
- Test or clamp a number before every store to its buffer, or else after you load it.
- End a count with `:less` or `:greater`. With `:not_equal`, a step of 3 or a limit that isn't fixed looks as if it could be missed.
- If a count steps by more than 1, allow for it landing on any number up to its limit. A loop that adds 10 while it's below 100 is taken to get to 98, and to end at 100 to 108. Only steps such as 2, 4 and 8 are followed exactly.
- Compute an index from the loop's counter, and don't step a second register beside it.
- Put a counter's test or cap next to its step, with no jump between them.
- In a timetable of ten or more entries, don't compare the clock with a number that may be past its limit. Clamp such a number to the clock's range first.
- If one count limits another, which limits a third and so on, keep the chain to four counts. Longer ones are often accepted, but each link may take one or two of the eight reviews that are described below.
- Build an index with `:add`, and not `:bit_or` or `:bit_xor`, unless its table's size is a power of two. Those go by bits alone, so `state << 1 | input` is taken to be 0 to 15 with six states.
- Give a long chain of states or links a table of its own, with no other numbers in it. A chain is long from about 20 steps if the state is kept in a cell, and from about 30 if it's in a register.
- Cap a level that only settles by itself, such as a running average. Without a cap it may be turned away, and the sizes of other buffers, even unused ones, can decide that.
- If a count is stepped both before its limit and after it, keep it within about 16 million of 0.

## How it widens
Ranges are only widened where a jump goes backward. The first two times that a register grows there, it's just merged, and so is one that the loop doesn't compute. After that its moving end goes to the next number that the loop compares it with, caps it by or resets it to. A low end also stops at 1 and 0, and a high end that has no such number left tries each buffer's end. The 48th time, the register may be anything. But widening never adds 0 to a register that hasn't had it, and gaining just 0 doesn't count as one of those times. src/widening.stet has the details.

A routine is first analyzed with every load giving any number, as it was before there were tables. If it has loads, it's analyzed again, within those ranges, so knowing more about a load never loosens a prediction. That starts with nothing stored, and goes on until the stores add nothing new. A buffer whose own numbers come back to it is widened to the next number that they're tested against or capped by, and any buffer is once it has grown 24 times. What's then found to be stored is the start of another try, which narrows it again. src/growth.stet has the details.

All of that is the rough analysis. If it would turn the routine away, or has let a count in a cell run past 2^30, the routine is reviewed. A review starts again, and stays within the last predictions. It widens registers and buffers to where those say that each step's result can end, or next to what each test can compare. So it doesn't matter whether a limit comes before the step, which register or operand holds it, or whether its test has been reached yet. Reviews go on until one changes nothing, or there have been eight. src/hindsight.stet has the details.

## Limiting an upload
Limiting what an upload may cost is the controller's job. The package sets no limit on time or memory.

test/fleet.stet checks 3,000 routines of about 330 instructions, with nested loops and loads, in about 1.5 seconds on one core. With a table of 1,440 entries that each loads in about 75 places, it takes about 2.5. A long timetable of waits can make that four times as slow. A routine with loads takes about three times as long as it would with none. Each review takes about as long again as the rough analysis. Most rejected routines get one, and one that's only accepted on review gets two or three, so 3,000 of those, with 40 clocks in cells, take about 4 seconds.

The time can grow with the square of an upload's size, and again with the number of its buffers, so limit how many instructions, buffers and starting numbers it may have. The rough analysis of routines that were designed to be slow took 0.1 seconds with 300 instructions, and 30 seconds with 8,000 instructions and 2,500 buffers, and up to eight reviews may follow it. Each load reads the starting numbers that it may pick, and 40 loads from a table of 2^26 took 2 seconds. Cells with no starting number cost nothing. The predictions take about 320 bytes for each instruction, and up to four times that while they're being worked out.

Limit the buffers' sizes too. A `Machine` takes about 36 bytes for each cell that's been written, and an accepted routine may fill every buffer that it declares. A cell that's set counts as written, unless it's set to its starting number.

## What's proved
These hold for every routine and every sequence of readings. A run is any number of calls of `Machine.step`, `Machine.run` or `Machine.set_cell`, even if a controller's `sense` or `drive` fails along the way. proved.stet states the promises about whole runs.

The verdict:
- An accepted routine never indexes outside a buffer or divides by zero, and `accepted.routine` is the routine that was given.
- At each step of a run, every register is from the `low` to the `high` that were predicted there, fits the `bits`, and isn't 0 if it was predicted not to be, including when arithmetic wraps or it was loaded. Every cell is within its buffer's value. That's true of a rejected routine too.
- Knowing what buffers hold never gets a routine turned away. If the first analysis, which takes every load to give any number, finds it safe, it's accepted.
- Nor does a review. If the rough analysis finds a routine safe, it's accepted.
- `verify` and `predict` always end, and never panic, unless memory runs out.
- A rejection names the first instruction whose predicted ranges allow a fault, and gives those ranges.
- Its `hazard` holds either that instruction's divisor, as a range with zero in it, or its index, as a range that reaches outside the buffer, with that buffer and its size. If a run really faults there, the range has the number that caused it.
- Sharpening an interval and known bits by each other neither loses a number nor adds one, and leaves both ends on numbers that the bits allow.

The interpreter:
- Registers start at 0, and cells at their starting numbers. A load gives the last number that was stored or set in that very cell, or else its starting number. Nothing is ever written outside a buffer, and a table's cells never change.
- A step does what its instruction says. It faults only on a bad index or divisor, says which, and then changes no register or cell.
- `run` takes the steps that it's given, unless the routine stops or something fails. A `sense` gets the latest reading, from its own sensor.
- `run` never goes past a command until `drive` has taken it without failing. `drive` only gets the command that the machine is at, and if it succeeds, the machine moves on without sending that command again.
- If `drive` fails, `run` fails without another step or callback. After a `sense` or a `drive` has failed, the machine is as it was before that instruction.

Reading and setting cells:
- `read_cell` gives what a load of that cell would, and fails exactly when there's no such cell.
- `set_cell` takes a cell's own starting number and, outside a table, any number that's predicted to be stored in its buffer. It refuses every other number, and a cell that doesn't exist.
- A set that's taken puts the number in that cell. No other cell changes, nor does the position, a register or the routine. A refused set changes none of those, nor the cell.
- A number that was read from a cell can be set in that cell of any machine for the same routine.
- Neither call panics, and a set always ends, unless memory runs out.

Making a routine:
- `Routine(…)` and `Routine.declaring` keep the instructions and buffers as they're given.
- They fail exactly when a target or a buffer doesn't exist, a buffer has too many starting numbers, or a table is stored to. A flawed declaration is reported before a flawed instruction.
- If `finish` succeeds, the routine has the builder's instructions and buffers, and each jump goes to the place that was recorded for its label. That `place` records the right one is only tested.

Where the proofs stop:
- They take the definitions of the operations and comparisons as given.
- They don't say that a prediction is tight. They'd still hold of a verifier that predicted "any number" everywhere. So a rejected routine may be safe, and `set_cell` may take a number that no run would store, such as one from a damaged history.
- `run` is proved with callbacks that may give any reading, or fail with an error of their own, but that return and don't panic.

## What's only tested
- That the predictions are tight enough to accept ordinary routines. That includes the rules for guarding a division, which src/nonzero.tests holds against a separate model, the rule for loads, which greenhouse.tests holds against another, and that a count in a cell keeps its limit. src/unwidened.tests holds random counts, clocks and tables of states against a model that never widens.
- That the rough analysis accepts all that the package did before it had reviews. A test checks that it gives that version's ranges for 2,000 random routines.
- That the analysis with every load giving any number accepts all that the package did before it had tables. The tests from then still check it, and when tables were added, the two gave the same ranges for 60,000 random routines.
- The speed. test/fleet.stet allows 5 seconds for each of three batches of 3,000 routines (safe, unsafe, and full of tangled loops), and for one routine of 320,000 instructions. It allows 12 for 3,000 with tables, and 20 for 3,000 that are only accepted on review. test/history.stet allows half a second for setting 10,080 cells, or refusing them all. A routine that's designed to be slow may take longer than these. No test measures memory.
- That each operation and comparison means what this page says, and that `run` asks a sensor just once for each `sense`. src/model.tests holds the interpreter against a separate model for these.
- That `run` passes on a fault or the failure of a `sense`, and that a controller gets its own error back unchanged.
- That what's predicted to be stored in a buffer is just the merge of its stores, where no buffer feeds itself, and which `CellError` a read or a set fails with.
- That each builder call adds the right instruction, buffer or table, and that `finish` only fails on a real mistake.
- The wording of messages, including how a hazard is printed.

The tests also hold the predictions against real runs of over a thousand random routines.
