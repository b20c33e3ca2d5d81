# greenhouse
This package is for the authors of greenhouse controllers. It checks the watering and venting routines that gardeners upload, before they run. It accepts a routine only if no run of it can index outside a buffer or divide by zero, whatever the sensors report. Otherwise it names the instruction that it couldn't prove safe, with the ranges that it knew there. It also has an interpreter that runs them.

## Checking and running a routine
Add the package with `stet add DIR garden/greenhouse`, where DIR is this folder. This program builds a routine, checks it and runs it.

```stet
import garden/greenhouse { Builder, Machine }

fn main() {
  // Gives 600 liters, at a flow that's looked up by how moist the soil is.
  var builder = Builder()
  flows = builder.table([20, 20, 15, 15, 12, 10, 6, 5])
  builder.sense(:r0, 0)
  builder.update(:r0, :maximum, :number(0))
  builder.update(:r0, :minimum, :number(7))
  builder.load(:r1, flows, :register(:r0))
  builder.compute(:r1, :number(600), :divide, :register(:r1))
  builder.drive(0, :register(:r1))

  accepted = greenhouse.verify(builder.finish()) catch rejection {
    Console.print("{rejection}")
    return
  }

  var machine = Machine(accepted.routine)
  machine.run(1000, _sensor => -5, command => Console.print("water for {command.level} minutes"))
}
```

It prints `water for 30 minutes`. With 8 in place of the 7, it prints `instruction 3 may index outside buffer 0, of size 8: its index is 0 to 8`. A longer example, with a loop, runs with `stet run demo/main.stet`.

- A `Builder` makes a routine by calls, and `finish` returns it. If you've decoded an upload yourself, call `Routine(buffer_sizes, instructions)`, or `Routine.declaring(buffers, instructions)` for tables and starting numbers.
- `verify` returns an `Accepted`, or fails with a `Rejection`, which has the position `at`, the `instruction`, its `hazard` and the `ranges` there.
- `predict(routine).before(at)` gives the registers' ranges before an instruction, or none if no run gets there. Its `get(:r0)` gives one register's value, with its `low`, `high` and known `bits`, and that value's `has(n)` says whether a number is possible. `predict(routine).buffer(n)` gives one value for all of a buffer's cells, or none if it has no cells.
- A `Machine` runs a routine by `run(max_steps, sense, drive)` or `step(reading)`. Both fail with a `Fault` on a bad index or divisor.

## What's proved
These hold for every routine, whatever the sensors report, whatever cells the controller sets, and even if its hardware fails along the way. proved.stet states the promises about whole runs.

- An accepted routine never indexes outside a buffer or divides by zero, and it's the routine that was given.
- In any run, even of a rejected routine, every register and every cell is within its prediction, including when arithmetic wraps.
- `verify` and `predict` always end, and never panic, unless memory runs out. The same goes for setting a cell, and reading one never panics.
- A rejection names the first instruction whose predicted ranges allow a fault, and gives those ranges. Its hazard holds the divisor or the index that's in doubt, and has the number that any real fault there trips on.
- If either of the verifier's first two stages shows a routine to be safe, it's accepted. The stages are described at the end of this page.
- The interpreter starts and steps as "Writing a routine" says. It faults only on a bad index or divisor, and then changes no register or cell. It never writes outside a buffer or changes a table.
- `run` takes the steps that it's given, unless the routine stops or something fails. Each `sense` gets the latest reading of its own sensor. `run` never goes past a command until `drive` has taken it, and doesn't send it again after that.
- Reads and sets take and refuse just what "Reading and setting cells" says, and a set changes nothing but its own cell.
- Making a routine keeps its instructions and buffers as they're given. `Routine(…)` and `Routine.declaring` fail exactly when a target or a buffer doesn't exist, a buffer has too many starting numbers, or a table is stored to, even where no run gets. A flawed declaration is reported first.

The proofs take the definitions of the operations and comparisons as given, and assume that `sense` and `drive` return or fail without panicking. They don't say that a prediction is tight. So a rejected routine may be safe, and a set may take a number that no run would store.

## What's only tested
- The predictions are tight enough to accept ordinary routines. That includes all that this page says about which loads, divisions and counts are accepted.
- Routines that are in use stay accepted. A test pins the ranges that the second stage gives for 2,000 random routines.
- Thousands of routines are checked in seconds. test/fleet.stet allows 5 seconds for 3,000 safe routines, and the same for 3,000 unsafe ones. It allows 12 if they have long tables, and 20 if they have dozens of clocks in cells. test/history.stet allows half a second for setting 10,080 cells. No test measures memory.
- Each operation and comparison means what this page says, and `run` asks a sensor just once for each `sense`.
- `run` passes on a fault or a sensor's failure, and a controller gets its own error back unchanged.
- Each builder call adds the right instruction or buffer, each label marks the right place, and `finish` only fails on a real mistake.
- Messages are worded as shown, and a read or a set fails with the right `CellError`.

## Writing a routine
The machine has 16 registers, `:r0` to `:r15`, and the buffers that the routine declares. Registers and cells hold signed 32-bit numbers. In each new machine they start at 0, except that a buffer's first cells start as the numbers that it's declared with. An operand is `:register(r)` or `:number(n)`.

| Builder call | What it does |
|-|-|
| `buffer(size)`, `buffer(size, numbers)` | Declares a buffer. |
| `table(numbers)` | Declares a buffer that has a cell for each number, and can't be stored to. |
| `set(into, value)` | Copies an operand. |
| `compute(into, left, operation, right)`, `update(register, operation, right)` | Applies `:add`, `:subtract`, `:multiply`, `:divide`, `:remainder`, `:minimum`, `:maximum`, `:bit_and`, `:bit_or`, `:bit_xor`, `:shift_left` or `:shift_right`. |
| `sense(into, sensor)`, `drive(actuator, level)` | Reads a sensor, or sets a valve or a vent. |
| `load(into, buffer, index)`, `store(buffer, index, value)` | Reads or writes a cell. |
| `label()`, `place(label)`, `label_here()` | Makes a place to jump to. |
| `branch(register, condition, right, label)` | Jumps if `:equal`, `:not_equal`, `:less`, `:less_or_equal`, `:greater`, `:greater_or_equal`, `:shares_bits` or `:shares_no_bits` holds. |
| `jump(label)`, `stop()` | Jumps, or ends the run, as going past the last instruction does. |

Results wrap, so the least number divided by -1 is itself. A quotient is rounded toward zero, and a remainder has its dividend's sign. A shift uses the low five bits of its distance, and a right shift keeps the sign.

A sensor may report any 32-bit number, and a different one each time, so a routine has to test or clamp what it reads. A safe routine that never stops is accepted.

### Dividing
A division or a remainder is accepted if its divisor is known not to be zero. That's known of a register:
- on the side of an `:equal` or `:not_equal` branch where it differs from 0, or from a register that can only be 0.
- wherever its interval or its known bits rule zero out.
- after a load that can't give 0.

It stays known until the register is written, and `set` copies it. Where paths meet, it's kept if every path has it. Don't count on it after arithmetic, or because a register is equal to such a one, or shares bits with a mask. Test it again. A value whose interval and bits alone would allow 0 has `skips_zero` set, and prints as in `-5 to 5, but not 0`.

### Loading
A load is taken to give the starting number of any cell that its index may pick, or anything that may be stored anywhere in that buffer, even later. So keep unlike numbers in separate buffers. If a ring's position is kept beside its readings, it's taken to be any reading. A table may mix them, as long as the indexes tell them apart, as even and odd ones do. A divisor that's stored before it's loaded still needs a starting number that isn't 0.

A count that's kept in a cell keeps its limit, if that's a remainder, a mask, a cap or a test before it's stored. The test may be reached only late in the count, and the limit may come from another count.

### If a safe routine is turned away
The verifier only remembers an interval, some known bits and whether zero is possible, for each register and for all that's stored in each buffer. These are the ways round that:
- Test the register that you go on to use, and not a copy of it.
- Test or clamp a number before every store to its buffer, or else after you load it.
- End a count with `:less` or `:greater`. With `:not_equal`, the limit can look as if it could be missed. That happens with a step of 3, with a limit that isn't fixed, and in a long timetable that has several times past the clock's limit.
- If a count steps by more than 1, test it against the last number that it should take. For records of three cells in a buffer of 24, go round while the count is below 22, and not 24, since the last record starts at 21. Only steps such as 2, 4 and 8 are followed exactly.
- Compute an index from the loop's counter, and don't step a second register beside it.
- Put a counter's test or cap next to its step, with no jump between them.
- Build an index with `:add`, and not `:bit_or` or `:bit_xor`, unless its table's size is a power of two.
- Give a long chain of states or links a table of its own, with no other numbers in it. A chain is long from about 20 steps if the state is kept in a cell, and from about 30 if it's in a register.
- Cap a level that only settles by itself, such as a running average. Without a cap it may be turned away, and the sizes of other buffers, even unused ones, can decide that.
- If one count limits another, which limits a third and so on, keep the chain short. Nine counts can be too many.
- If a count is stepped before its limit and multiplied after it, keep it within about 16 million of 0.

## Writing a controller
A verdict only holds for a controller that runs routines by the rules above, starts each with fresh registers and cells, and sets no cell in a way that `set_cell` would refuse.

A label or a buffer means something only to the builder that made it. One from another builder is taken for this builder's own of the same number, if there is one, so the routine may jump to the wrong place or use the wrong buffer. It's still the verified routine that runs.

### When the hardware fails
If `sense` or `drive` fails, `run` passes the failure on at once, and leaves the machine as it was before that instruction. The next `run` first asks the same sensor, or sends the same command. So a command that took effect, and then failed, is repeated. To avoid that, handle the failure inside your own `drive`. If you call `step` instead, you get each command once, and have to deliver it.

### Reading and setting cells
`read_cell` gives the number that a load of that cell would give now. `set_cell` changes that one cell, so a register that has already loaded it keeps the old number. Both work at any time between steps, even after a stop or a fault.

The verdict relies on what the cells may hold. So **a set is refused unless the number is that cell's own starting number, or one that the routine is predicted to store in that buffer.** That's so for a rejected routine's machine too, and `predict(routine).buffer(n)` may allow more, since it takes in the other cells' starting numbers. A buffer that the routine never stores to can't be changed, even where that would be harmless. On the other hand, a count whose step or cap comes from a reading may be predicted to be any number, if the routine is safe regardless, and then any set of it is taken.

| `CellError` | It prints as in |
|-|-|
| `:unknown_buffer` | `there's no buffer 2` |
| `:outside_buffer` | `index 3 is outside buffer 0` |
| `:in_table` | `buffer 0 is a table, so its cells can't be changed` |
| `:unforeseen` | `cell 0 of buffer 0 can't hold 1440, only its starting number (0) or what the routine may store there (0 to 1439)` |

A number that was read from a cell can always be set in that cell of any machine for the same routine. So a controller can keep a history through a power cut:

```stet
import garden/greenhouse { Accepted, Machine }

// Returns every cell of every buffer, for the controller to keep somewhere safe.
fn save(machine: Machine) -> List<List<i32>> {
  sizes = machine.routine.buffer_sizes
  List.filled_by(sizes.size, buffer => {
    List.filled_by(sizes[buffer], index => machine.read_cell(buffer, index))
  })
}

// The routine starts again from its first instruction, with its history.
fn restore(accepted: Accepted, saved: List<List<i32>>) -> Machine {
  var machine = Machine(accepted.routine)
  for buffer, numbers in saved {
    for index, number in numbers { machine.set_cell(buffer, index, number) }
  }

  machine
}
```

`save` reads every declared cell, however large the buffer and however little was written, so the largest buffer takes 8 GiB. `restore` takes a history that's cut short without complaint, and leaves the missing cells at their starting numbers. It may take a damaged number too, so check that a history is whole before you restore it.

A machine analyzes its routine once, the first time that it's asked to set a buffer's cell to anything but its starting number. That takes as long as `verify` does.

### Limiting an upload
The package sets no limit on time or memory, so the controller has to. An ordinary routine of 300 instructions is checked in about a millisecond or less. But the time can grow with the square of an upload's size, and again with the number of its buffers. One with 8,000 instructions and 2,500 buffers that was designed to be slow took 30 seconds, and could take several times that. So limit how many instructions, buffers and starting numbers an upload may have.

Limit the buffers' sizes too. A `Machine` takes about 36 bytes for each cell that's been stored to or set, and an accepted routine may fill every buffer that it declares. The predictions take about 320 bytes for each instruction, and up to four times that while they're being worked out.

## For the package's programmers
NOTES.md has the rules that must always hold. The verifier follows a routine's control flow until its ranges stop growing, and widens them around loops so that this ends. It does so in up to three stages, each of which stays within the one before:

1. The blind analysis takes every load to give any number.
2. The rough analysis also works out what the buffers hold. These two guess where to widen from the numbers that a count is tested against or capped by (src/landmarks.stet). Their guesses must never change, since routines in use rely on them.
3. A routine that would be turned away, or whose count in a cell has run away, is then reviewed up to eight times. A review guesses from the finished predictions (src/hindsight.stet), and is the place for improvements.

Start reading at src/analysis.stet. src/widening.stet says when a register is widened, and src/growth.stet when a buffer is. Tests are named for the module or the subject that they test, and their shared helpers are in src/listing.tests, src/answers.tests and src/samples.tests.
