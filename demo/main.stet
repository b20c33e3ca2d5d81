// A controller that vets two uploads, and runs the one that's safe through a warm morning.

import greenhouse { Accepted, Builder, Machine, Register, Rejection, Routine }

const thermometer = 0
const vent = 0
const morning: List<i32> = [14, 17, 21, 26, 30, 33]

const degrees = Register.r0
const slot = Register.r1
const total = Register.r2
const count = Register.r3
const level = Register.r4

// Keeps the last four temperatures in a ring, and opens the vent by 10% for each degree that their
// average is above 18. It's only safe if the ring's position wraps in time.
fn venting_routine(wrap_after: i32) -> Routine {
  var builder = Builder()
  ring = builder.buffer(4)
  top = builder.label_here()
  builder.sense(degrees, thermometer)

  // The new reading takes the place of the oldest, in the ring and in the total.
  builder.load(level, ring, :register(slot))
  builder.update(total, :subtract, :register(level))
  builder.update(total, :add, :register(degrees))
  builder.store(ring, :register(slot), :register(degrees))
  builder.update(slot, :add, :number(1))
  builder.update(slot, :remainder, :number(wrap_after))
  builder.update(count, :add, :number(1))
  builder.update(count, :minimum, :number(4))

  builder.compute(level, :register(total), :divide, :register(count))
  builder.update(level, :subtract, :number(18))
  builder.update(level, :maximum, :number(0))
  builder.update(level, :minimum, :number(10))
  builder.update(level, :multiply, :number(10))
  builder.drive(vent, :register(level))
  builder.jump(top)
  builder.finish()
}

fn explain(rejection: Rejection) {
  Console.print("Rejected: {rejection}")
  Console.print(
    "  There, slot is {rejection.ranges.get(slot)}, and count is {rejection.ranges.get(count)}."
  )
}

fn run(accepted: Accepted) {
  Console.print("Accepted.")
  var machine = Machine(accepted.routine)

  // This routine never stops, so it's given one pass of its loop for each reading.
  pass = accepted.routine.instructions.size
  for reading in morning {
    machine.run(
      pass,
      _ => reading,
      command => Console.print("  At {reading} degrees, the vent is {command.level}% open."),
    )
  }
}

fn main() {
  for upload in [venting_routine(5), venting_routine(4)] {
    accepted = greenhouse.verify(upload) catch rejection {
      explain(rejection)
      continue
    }

    run(accepted)
  }
}
