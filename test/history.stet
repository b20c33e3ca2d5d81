// Times putting back a week of minutes. It exits with 1 if a cell is wrong, or if that takes too
// long.

import greenhouse { Builder, Machine, Routine }

const minutes_per_week = 10_080
const history = 0

// This takes a few milliseconds, and would take seconds if the routine were analyzed for each cell.
const time_limit = 500ms

// Keeps a week of readings from 1 to 100, among a few hundred instructions of other jobs.
fn logging_routine() -> Routine {
  var builder = Builder()
  _ = builder.buffer(minutes_per_week)
  top = builder.label_here()
  builder.sense(:r1, 0)
  builder.update(:r1, :maximum, :number(1))
  builder.update(:r1, :minimum, :number(100))
  builder.store(history, :register(:r0), :register(:r1))
  for job in 1..=60 {
    builder.set(:r2, :number(0))
    scan = builder.label_here()
    builder.load(:r3, history, :register(:r2))
    builder.drive(job, :register(:r3))
    builder.update(:r2, :add, :number(1))
    builder.branch(:r2, :less, :number(i32(job)), scan)
  }

  builder.update(:r0, :add, :number(1))
  builder.update(:r0, :remainder, :number(minutes_per_week))
  builder.jump(top)
  builder.finish()
}

// Returns whether a new machine ends up with the expected cells, and in time.
fn passes(title: Str, routine: Routine, saved: [i32], expected: [i32]) -> Bool {
  start = Clock.monotonic()
  var machine = Machine(routine), refusals = 0
  for index, number in saved {
    machine.set_cell(history, index, number) catch _ { refusals += 1 }
  }

  cells = List.filled_by(saved.size, index => machine.read_cell(history, index))
  took = Clock.monotonic() - start
  Console.print("{title}: {saved.size} cells in {took.micros()} us, {refusals} refused")

  if cells != expected { Log.line("{title}: a cell has the wrong number") }
  if took > time_limit { Log.line("{title}: that's over the limit of {time_limit}") }
  cells == expected and took <= time_limit
}

fn main() -> u8 {
  routine = greenhouse.verify(logging_routine()).routine
  week = List.filled_by(minutes_per_week, minute => i32(1 + minute % 100))
  garbled = week.map(reading => reading + 100)

  var is_right = passes("a week's history", routine, week, week)
  is_right &= passes("a garbled history", routine, garbled, List.filled(minutes_per_week, i32(0)))
  if is_right { 0 } else { 1 }
}
