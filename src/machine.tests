import ./answers { run_on }
import ./builder { Builder }
import ./listing { assemble, assemble_with }

test "a loop adds up three readings, and drives an actuator with the total" {
  var builder = Builder()
  top = builder.label_here()
  builder.sense(:r1, 5)
  builder.update(:r2, :add, :register(:r1))
  builder.update(:r0, :add, :number(1))
  builder.branch(:r0, :less, :number(3), top)
  builder.drive(1, :register(:r2))
  builder.stop()
  builder.drive(2, :number(0))

  var machine = Machine(builder.finish()), asked = List<Sensor>(), commands = List<Command>()
  sense_and_drive(edit machine, 100, edit asked, edit commands)
  expect machine.has_stopped() and asked == [5, 5, 5]
  expect commands == [Command { actuator: 1, level: 60 }]
}

fn sense_and_drive(
  edit machine: Machine,
  steps: Size,
  edit asked: List<Sensor>,
  edit commands: List<Command>,
) {
  machine.run(
    steps,
    sensor => {
      asked.push(sensor)
      i32(10 * asked.size)
    },
    command => commands.push(command),
  )
}

test "an endless routine runs for the steps that it's given, and can be resumed" {
  var machine = Machine(Routine([], [:compute(:r0, :register(:r0), :add, :number(1)), :jump(0)]))
  machine.run(5, _ => 0, _ => {})
  expect machine.registers[0] == 3 and machine.at == 1
  machine.run(4, _ => 0, _ => {})
  expect machine.registers[0] == 5 and not machine.has_stopped()
}

data Outage {}

fn broken_sensor() -> i32 { fail Outage {} }

test "a reading that fails is asked for again, and a command that fails is still to be sent" {
  var machine = Machine(Routine([], [:sense(:r0, 3), :drive(1, :register(:r0))]))
  expect machine.run(9, _ => broken_sensor(), _ => {}) fails Outage {}
  expect machine.at == 0
  expect machine.run(9, _ => 7, _ => { fail Outage {} }) fails Outage {}
  expect machine.registers[0] == 7 and machine.at == 1
}

// Notes the command, and fails if it's the second.
fn flaky_drive(edit sent: List<(Actuator, i32)>, command: Command) {
  sent.push((command.actuator, command.level))
  if sent.size == 2 { fail Outage {} }
}

test "a valve is told again to close if that failed, and isn't told again to open" {
  var machine = Machine(assemble([], "drive 0 1; drive 0 0; drive 1 5"))
  var sent = List<(Actuator, i32)>()
  expect machine.run(10, _ => 0, command => flaky_drive(edit sent, command)) fails Outage {}
  expect machine.at == 1
  machine.run(10, _ => 0, command => flaky_drive(edit sent, command))
  expect machine.has_stopped() and sent == [(0, 1), (0, 0), (0, 0), (1, 5)]
}

test "a command that keeps failing is sent by each run, with no new reading" {
  var machine = Machine(assemble([], "r0 = sense; drive 2 r0"))
  var readings = 0, sent = List<Command>()
  for _ in 0..3 {
    expect machine.run(
      10,
      _ => {
        readings += 1
        40
      },
      command => {
        sent.push(command)
        fail Outage {}
      },
    ) fails Outage {}
  }

  expect readings == 1 and machine.at == 1
  expect sent == List.filled(3, Command { actuator: 2, level: 40 })
}

test "a fault ends a run, and the next run meets it again" {
  var machine = Machine(assemble([], "r0 = 5; r0 = r0 / r1; r0 = 6"))
  for _ in 0..2 {
    expect machine.run(9, _ => 0, _ => {}) fails :division_by_zero
    expect machine.at == 1 and machine.registers[0] == 5
  }
}

test "a cell is 0 until it's written, and buffers are separate" {
  var machine = Machine(
    Routine(
      [4, 1 << 31],
      [
        :set(:r1, :number(7)),
        :store(0, :number(3), :register(:r1)),
        :load(:r0, 0, :number(3)),
        :load(:r1, 1, :number(3)),
      ],
    )
  )
  machine.run(9, _ => 0, _ => {})
  expect machine.registers[..2] == [7, 0]
}

test "each new machine begins with the starting numbers, whatever another did" {
  routine = assemble_with([:buffer(1 << 31, [7, 9])], """
    r0 = load 0 1; drive 0 r0; store 0 1 3
    r0 = load 0 1; drive 0 r0
    r0 = load 0 2147483647; drive 0 r0
    """)
  for _ in 0..2 {
    var machine = Machine(routine)
    expect run_on(edit machine, 100) == [9, 3, 0]
  }
}

test "a table is loaded and checked as a buffer is" {
  var machine = Machine(assemble_with([:table([4, 5])], "r0 = load 0 1; r1 = load 0 2"))
  expect machine.run(9, _ => 0, _ => {}) fails :outside_buffer(0, 2)
  expect machine.registers[0] == 5
}

// Runs a listing to its end, with two of the largest buffers.
fn final_r0(listing: Str) -> i32 {
  var machine = Machine(assemble([1 << 31, 1 << 31], listing))
  machine.run(100, _ => 0, _ => {})
  expect machine.has_stopped()
  machine.registers[0]
}

test "a cell holds the last number that was stored in it" {
  last = each(9, 0, -2_147_483_648)
  expect final_r0("store 0 3 7; store 0 3 {last}; r0 = load 0 3") == last
}

test "a load leaves the number in its cell" {
  expect final_r0("store 0 3 7; r1 = load 0 3; r0 = load 0 3") == 7
}

test "cells are separate, whichever bit their indexes differ in" {
  first = each(0, 2_147_483_647)
  for bit in 0..31 {
    second = first ^ (1 << bit)
    stores = "store 0 {first} 7; store 0 {second} 8; store 1 {first} 9"
    expect final_r0("{stores}; r0 = load 0 {first}") == 7
    expect final_r0("{stores}; r0 = load 0 {second}") == 8
    expect final_r0("{stores}; r0 = load 1 {second}") == 0
  }
}

test "a buffer keeps thousands of numbers at once" {
  var machine = Machine(assemble([5000], """
    fill:
    store 0 r0 r0
    r0 = r0 + 1
    if r0 < 5000 goto fill
    add:
    r0 = r0 - 1
    r1 = load 0 r0
    r2 = r2 + r1
    if r0 > 0 goto add
    """))
  machine.run(50_000, _ => 0, _ => {})
  expect machine.has_stopped() and machine.registers[2] == 5000 * 4999 / 2
}

test "an index just outside a buffer is a fault" {
  index: i32 = each(-1, 4)
  access: Instruction = each(:load(:r0, 0, :number(index)), :store(0, :number(index), :number(1)))
  var machine = Machine(Routine([4], [access]))
  expect machine.step(0) fails :outside_buffer(0, index)
  expect machine.at == 0
}

test "a fault names the buffer and the index, and changes nothing" {
  access = each("r0 = load 1 r0", "store 1 r0 5")
  var machine = Machine(assemble([9, 4], "r0 = 6; {access}"))
  _ = machine.step(0)
  before = copy machine
  expect machine.step(0) fails :outside_buffer(1, 6)
  expect machine == before
}

test "dividing by zero is a fault" {
  division: Instruction = :compute(:r1, :number(1), each(:divide, :remainder), :register(:r0))
  var machine = Machine(Routine([], [division]))
  expect machine.step(0) fails :division_by_zero
}

test "a step of a machine that has stopped does nothing" {
  var machine = Machine(Routine([], []))
  expect machine.step(1) is none
  expect machine.at == 0 and machine.has_stopped()
}

test "a routine isn't analyzed until a set needs it, and a starting number takes no room" {
  var machine = Machine(assemble([2], "store 0 0 8"))
  machine.run(9, _ => 0, _ => {})
  for index in 0..2 { machine.set_cell(0, index, 0) }
  expect machine.read_cell(0, 0) == 0 and machine.cells.is_empty() and machine.storable is none
}

expect "{Fault.division_by_zero}" == "division by zero"
expect "{Fault.outside_buffer(1, -2)}" == "index -2 is outside buffer 1"
