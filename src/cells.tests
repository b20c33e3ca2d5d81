// How a controller reads and sets a machine's cells.

import ./declaration { Declaration }
import ./listing { assemble, assemble_with }
import ./machine { Machine }
import ./verifier { verify }

fn accepted(buffers: [Declaration], listing: Str) -> Machine {
  Machine(verify(assemble_with(buffers, listing)).routine)
}

// Runs the machine on these readings, and returns the levels that it drives.
fn drives(edit machine: Machine, steps: Size, readings: [i32] = []) -> List<i32> {
  var levels = List<i32>(), used = 0
  machine.run(
    steps,
    _ => {
      used += 1
      readings[used - 1]
    },
    command => levels.push(command.level),
  )

  levels
}

fn first_cells(machine: Machine, buffer: Int, count: Size) -> List<i32> {
  List.filled_by(count, index => machine.read_cell(buffer, index))
}

fn answer_to_read(machine: Machine, buffer: Int, index: Int) -> Text {
  number = machine.read_cell(buffer, index) catch problem { return "{problem}" }
  "{number}"
}

fn with_huge_buffer() -> Machine {
  accepted(
    [:table([10, 20, 40]), :buffer(1 << 31, [7, 9])],
    "r0 = load 1 2147483647; drive 0 r0; r0 = sense 0; store 1 2147483647 r0",
  )
}

test "a cell reads as its starting number, until it's stored to" {
  var machine = with_huge_buffer()
  expect first_cells(machine, 0, 3) == [10, 20, 40] and first_cells(machine, 1, 3) == [7, 9, 0]
  expect machine.read_cell(1, 2_147_483_647) == 0
  expect drives(edit machine, 9, [33]) == [0]
  expect machine.read_cell(1, 2_147_483_647) == 33 and machine.read_cell(1, 2_147_483_646) == 0
}

test "a cell that doesn't exist can't be read" {
  (buffer, index, message) = each(
    (2, 0, "there's no buffer 2"),
    (2, -1, "there's no buffer 2"),
    (-1, 0, "there's no buffer -1"),
    (0, 3, "index 3 is outside buffer 0"),
    (1, -1, "index -1 is outside buffer 1"),
    (1, 1 << 31, "index 2147483648 is outside buffer 1"),
    (1, 1 << 32, "index 4294967296 is outside buffer 1"),
  )

  var machine = with_huge_buffer()
  expect answer_to_read(machine, buffer, index) == message
  expect drives(edit machine, 9, [33]) == [0]
}

test "an empty buffer has no cell to read" {
  expect answer_to_read(Machine(assemble([0], "stop")), 0, 0) == "index 0 is outside buffer 0"
}
