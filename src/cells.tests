// How a controller reads and sets a machine's cells.

import ./answers { run_on }
import ./declaration { Declaration }
import ./listing { assemble, assemble_with }
import ./machine { Machine }
import ./verifier { verify }

fn accepted(buffers: [Declaration], listing: Str) -> Machine {
  Machine(verify(assemble_with(buffers, listing)).routine)
}

fn first_cells(machine: Machine, buffer: Int, count: Size) -> List<i32> {
  List.filled_by(count, index => machine.read_cell(buffer, index))
}

fn answer_to_read(machine: Machine, buffer: Int, index: Int) -> Text {
  number = machine.read_cell(buffer, index) catch problem { return "{problem}" }
  "{number}"
}

fn answer_to_set(edit machine: Machine, buffer: Int, index: Int, number: i32) -> Text {
  machine.set_cell(buffer, index, number) catch problem { return "{problem}" }
  "set"
}

fn with_huge_buffer() -> Machine {
  accepted(
    [:table([10, 20, 40]), :buffer(1 << 31, [7, 9])],
    "r0 = load 1 2147483647; drive 0 r0; r0 = sense 0; store 1 2147483647 r0",
  )
}

test "a cell reads as its starting number, until it's stored to" {
  var machine = with_huge_buffer()
  expect first_cells(machine, 0, 3) == [10, 20, 40] and first_cells(machine, 1, 3) == [7, 9, 0]
  expect machine.read_cell(1, 2_147_483_647) == 0
  expect run_on(edit machine, 9, [33]) == [0]
  expect machine.read_cell(1, 2_147_483_647) == 33 and machine.read_cell(1, 2_147_483_646) == 0
}

test "a cell that doesn't exist can't be read or set" {
  (buffer, index, message) = each(
    (2, 0, "there's no buffer 2"),
    (2, -1, "there's no buffer 2"),
    (-1, 0, "there's no buffer -1"),
    (0, 3, "index 3 is outside buffer 0"),
    (1, -1, "index -1 is outside buffer 1"),
    (1, 1 << 31, "index 2147483648 is outside buffer 1"),
    (1, 1 << 32, "index 4294967296 is outside buffer 1"),
  )

  var machine = with_huge_buffer()
  expect answer_to_read(machine, buffer, index) == message
  expect answer_to_set(edit machine, buffer, index, 1) == message
  expect run_on(edit machine, 9, [33]) == [0]
}

test "an empty buffer has no cell to read" {
  expect answer_to_read(Machine(assemble([0], "stop")), 0, 0) == "index 0 is outside buffer 0"
}

test "a cell can be set before the first step" {
  var machine = with_huge_buffer()
  machine.set_cell(1, 2_147_483_647, -5)
  expect run_on(edit machine, 9, [33]) == [-5]
}

fn clock() -> Machine {
  accepted(
    [:buffer(1, [])],
    "top: r0 = load 0 0; drive 0 r0; r0 = r0 + 1; r0 = r0 % 1440; store 0 0 r0; goto top",
  )
}

test "the clock is put right" {
  var machine = clock()
  expect run_on(edit machine, 12) == [0, 1] and machine.read_cell(0, 0) == 2
  machine.set_cell(0, 0, 1439)
  expect run_on(edit machine, 12) == [1439, 0] and machine.read_cell(0, 0) == 1
}

test "a set just after a load leaves the register alone, and the next store replaces it" {
  var machine = clock()
  _ = machine.step(0)
  machine.set_cell(0, 0, 720)
  expect machine.read_cell(0, 0) == 720 and machine.at == 1 and machine.registers[0] == 0
  expect run_on(edit machine, 11) == [0, 1]
}

test "a bad reading is corrected, and a machine that has stopped stays stopped" {
  var machine = accepted([:buffer(3, [])], """
    a: r1 = sense 0; r1 = r1 max 0; r1 = r1 min 100; store 0 r0 r1; r0 = r0 + 1; if r0 < 3 goto a
    r1 = load 0 0; r2 = load 0 1; r1 = r1 + r2; r2 = load 0 2; r1 = r1 + r2; r1 = r1 / 3; drive 0 r1
    """)
  expect run_on(edit machine, 18, [40, 999, 50]) == []
  expect first_cells(machine, 0, 3) == [40, 100, 50]

  var uncorrected = copy machine
  machine.set_cell(0, 1, 45)
  expect run_on(edit machine, 99) == [45] and run_on(edit uncorrected, 99) == [63]
  machine.set_cell(0, 0, 7)
  expect first_cells(machine, 0, 3) == [7, 45, 50] and machine.has_stopped()
}

test "a week's history is put back in a new machine" {
  var first = accepted([:buffer(1, []), :buffer(10_080, [])], """
    top: r0 = load 0 0; r1 = sense 0; store 1 r0 r1
    r0 = r0 + 1; r0 = r0 % 10080; store 0 0 r0; goto top
    """)
  _ = run_on(edit first, 35, [11, 12, 13, 14, 15])

  var second = Machine(first.routine)
  for buffer, size in first.routine.buffer_sizes {
    for index in 0..size {
      second.set_cell(buffer, index, first.read_cell(buffer, index))
    }
  }

  _ = run_on(edit second, 7, [16])
  expect second.read_cell(0, 0) == 6 and first_cells(second, 1, 7) == [11, 12, 13, 14, 15, 16, 0]
  expect first.read_cell(0, 0) == 5 and first_cells(first, 1, 6) == [11, 12, 13, 14, 15, 0]

  third = Machine(second.routine)
  expect third.read_cell(0, 0) == 0 and first_cells(third, 1, 10_080).all(number => number == 0)
}

test "a number that the routine never stores is refused, and the machine carries on" {
  number: i32 = each(-1, 1440)
  var machine = clock()
  _ = run_on(edit machine, 6)
  expect answer_to_set(edit machine, 0, 0, number)
    == "cell 0 of buffer 0 can't hold {number}, only its starting number (0) "
      + "or what the routine may store there (0 to 1439)"
  expect run_on(edit machine, 12) == [1, 2]
}

test "a table's cell only takes the number that it has" {
  var machine = with_huge_buffer()
  expect answer_to_set(edit machine, 0, 2, 20)
    == "buffer 0 is a table, so its cells can't be changed"
  expect answer_to_set(edit machine, 0, 2, 40) == "set"
  expect first_cells(machine, 0, 3) == [10, 20, 40]
}

test "a cell doesn't take another cell's starting number, though the buffer's value has it" {
  var machine = accepted([:buffer(2, [0, 5])], "r0 = load 0 1; r0 = 100 / r0; drive 0 r0")
  expect answer_to_set(edit machine, 0, 1, 0)
    == "cell 1 of buffer 0 can't hold 0, only its starting number (5), "
      + "since the routine never stores there"
  expect run_on(edit machine, 9) == [20]
}

test "a number between the ends is refused if it's a skipped 0, or has the wrong bits" {
  (store, refused, taken) = each(
    ("if r1 == 0 goto top; store 0 0 r1", i32(0), i32(-1)),
    ("r1 = r1 | 1; store 0 0 r1", 2, 25),
  )

  var machine = accepted(
    [:buffer(1, [5])],
    "top: r0 = load 0 0; r0 = 100 / r0; drive 0 r0; r1 = sense 0; {store}; goto top",
  )
  expect machine.set_cell(0, 0, refused) fails :unforeseen(_)
  machine.set_cell(0, 0, taken)
  expect run_on(edit machine, 3) == [100 / taken]
}

test "a starting number that's never stored can be put back over one that was" {
  var machine = accepted([:buffer(1, [-1])], "store 0 0 8; r0 = load 0 0; drive 0 r0")
  _ = machine.step(0)
  machine.set_cell(0, 0, -1)
  expect machine.read_cell(0, 0) == -1 and run_on(edit machine, 9) == [-1]
}

test "the cells of a rejected routine are read and set by the same rule, even after its fault" {
  var machine = Machine(assemble([2], "r0 = sense 0; r0 = r0 & 7; store 0 1 r0; r1 = 9 / r1"))
  expect run_on(edit machine, 9, [3]) fails :division_by_zero
  expect machine.set_cell(0, 0, 8) fails :unforeseen(_)
  machine.set_cell(0, 0, 7)
  expect first_cells(machine, 0, 2) == [7, 3] and machine.at == 3
  expect machine.step(0) fails :division_by_zero
}

data Outage {}

test "a set after the hardware has failed leaves the same command to be sent" {
  var machine = clock()
  expect machine.run(9, _ => 0, _ => { fail Outage {} }) fails Outage {}
  machine.set_cell(0, 0, 720)
  expect machine.read_cell(0, 0) == 720 and run_on(edit machine, 1) == [0]
}
