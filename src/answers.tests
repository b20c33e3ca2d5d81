// Asks the verifier and the interpreter about a listing, for the other tests.

import ./analysis { predict, predict_roughly }
import ./declaration { BufferSize, Declaration }
import ./instruction { Register }
import ./listing { assemble, assemble_with }
import ./machine { Machine }
import ./value { Value }
import ./verifier { verify }

// The middles of the two messages. The first is for the buffer in `hours`.
pub const bad_index = "may index outside buffer 0, of size 24: its index is"
pub const bad_divisor = "may divide by zero: its divisor is"

// Returns "accepted", or the rejection's message.
pub fn verdict(buffers: [Declaration], listing: Str) -> Text {
  _ = verify(assemble_with(buffers, listing)) catch rejection { return "{rejection}" }
  "accepted"
}

pub fn is_rejected_at(at: Size, buffers: [Declaration], listing: Str) -> Bool {
  verdict(buffers, listing).starts_with("instruction {at} ")
}

// What's predicted for a register before an instruction. This fails if the routine is rejected.
pub fn accepted_range(register: Register, at: Size, buffers: [Declaration], listing: Str) -> Text {
  accepted = verify(assemble_with(buffers, listing))
  "{accepted.predictions.before(at)?.get(register) else panic("it's reached")}"
}

// What's predicted for buffer 0, whether or not the routine is accepted.
pub fn first_buffer(buffers: [Declaration], listing: Str) -> Text {
  "{predict(assemble_with(buffers, listing)).buffer(0) else panic("it has cells")}"
}

// Runs a machine on from where it is, and returns the levels that it drives. Each `sense` takes the
// next of the readings, and it's a mistake to run out of them.
pub fn run_on(edit machine: Machine, steps: Size, readings: [i32] = []) -> List<i32> {
  var levels = List<i32>(), used = 0
  machine.run(
    steps,
    _ => {
      used += 1
      readings[used - 1]
    },
    command => levels.push(command.level),
  )

  levels
}

// The levels that a new machine drives, if every reading is the same.
pub fn driven(buffers: [Declaration], listing: Str, steps: Size, reading: i32 = 0) -> List<i32> {
  var machine = Machine(assemble_with(buffers, listing))
  run_on(edit machine, steps, List.filled(steps, reading))
}

// What's predicted for r0 at the routine's first store. A review mustn't be needed to find it.
pub fn stored_r0(listing: Str, buffer_sizes: [BufferSize] = [1]) -> Value? {
  routine = assemble(buffer_sizes, listing)
  at = try routine.instructions.find_where(instruction => instruction is :store(_, _, _))
  rough = predict_roughly(routine).before(at)?.get(:r0)
  expect predict(routine).before(at)?.get(:r0) == rough
  rough
}
