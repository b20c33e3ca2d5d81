// Times the verifier on a few thousand routines of a few hundred instructions each, and on one very
// long one. It exits with 1 if any verdict is wrong, or if a batch takes too long.

import greenhouse { Buffer, Builder, Label, Register, Routine }
import random { Rng }

const fleet_size = 3000

// The spec says "in seconds". In a build, most batches take one or two, and the lamps, which need
// several reviews, take three. They take twice that or more under `stet test --scripts`.
const time_limit = 5s
const time_limit_with_tables = 12s
const time_limit_with_lamps = 20s

const max_timings = 3

const usual_jobs = 60
const minute = Register.r0
const slot = Register.r1
const hours_per_day = 24
const minutes_per_day = 1440

// A main loop that keeps a clock and a ring of readings, around some ordinary jobs. A careless
// routine has one more job, which reads one cell too far.
fn gardeners_routine(edit rng: Rng, jobs: Size, is_careless: Bool) -> Routine {
  var builder = Builder()
  history = builder.buffer(hours_per_day)
  week = builder.buffer(7 * hours_per_day)
  top = builder.label_here()
  for _ in 0..jobs {
    // Each job works in four of the registers that the main loop doesn't use.
    first = rng.between(2, 12)
    scratch = [
      Register.all[first],
      Register.all[first + 1],
      Register.all[first + 2],
      Register.all[first + 3],
    ]
    match rng.below(6) {
      0 => add_average(edit builder, scratch, history, hours_per_day)
      1 => add_weekly_peak(edit builder, scratch, week)
      2 => add_lookup(edit builder, scratch, history)
      3 => add_ratio(edit builder, scratch)
      else => add_appointment(edit builder, i32(rng.below(minutes_per_day)))
    }
  }

  if is_careless {
    add_average(edit builder, [:r2, :r3, :r4, :r5], history, hours_per_day + 1)
  }

  builder.store(history, :register(slot), :register(:r2))
  builder.update(slot, :add, :number(1))
  builder.update(slot, :remainder, :number(hours_per_day))
  builder.update(minute, :add, :number(1))
  builder.branch(minute, :not_equal, :number(minutes_per_day), top)
  builder.set(minute, :number(0))
  builder.jump(top)
  builder.finish()
}

fn add_average(edit builder: Builder, scratch: [Register; 4], history: Buffer, count: i32) {
  [hour, total, reading, _] = scratch
  builder.set(hour, :number(0))
  builder.set(total, :number(0))
  top = builder.label_here()
  builder.load(reading, history, :register(hour))
  builder.update(total, :add, :register(reading))
  builder.update(hour, :add, :number(1))
  builder.branch(hour, :less, :number(count), top)
  builder.update(total, :divide, :register(hour))
  builder.drive(0, :register(total))
}

fn add_weekly_peak(edit builder: Builder, scratch: [Register; 4], week: Buffer) {
  [day, hour, cell, peak] = scratch
  builder.set(day, :number(0))
  days = builder.label_here()
  builder.set(hour, :number(0))
  hours = builder.label_here()
  builder.compute(cell, :register(day), :multiply, :number(hours_per_day))
  builder.update(cell, :add, :register(hour))
  builder.load(cell, week, :register(cell))
  builder.update(peak, :maximum, :register(cell))
  builder.update(hour, :add, :number(1))
  builder.branch(hour, :not_equal, :number(hours_per_day), hours)
  builder.update(day, :add, :number(1))
  builder.branch(day, :less, :number(7), days)
}

fn add_lookup(edit builder: Builder, scratch: [Register; 4], history: Buffer) {
  [reading, level, ..] = scratch
  builder.sense(reading, 0)
  builder.update(reading, :shift_right, :number(3))
  builder.update(reading, :bit_and, :number(15))
  builder.load(level, history, :register(reading))
  builder.compute(reading, :register(minute), :divide, :number(60))
  builder.store(history, :register(reading), :register(level))
}

fn add_ratio(edit builder: Builder, scratch: [Register; 4]) {
  [moisture, ..] = scratch
  done = builder.label()
  builder.sense(moisture, 1)
  builder.branch(moisture, :less_or_equal, :number(0), done)
  builder.compute(moisture, :number(6000), :divide, :register(moisture))
  builder.drive(1, :register(moisture))
  builder.place(done)
}

fn add_appointment(edit builder: Builder, time: i32) {
  done = builder.label()
  builder.branch(minute, :not_equal, :number(time), done)
  builder.drive(2, :number(1))
  builder.place(done)
}

// A day's flows are in a table, which dozens of jobs divide by. The clock is kept in a register, or
// else in a cell.
fn routine_with_table(edit rng: Rng, keeps_clock_in_cell: Bool) -> Routine {
  var builder = Builder()
  flows = builder.table(List.filled_by(minutes_per_day, _ => i32(rng.between(1, 600))))
  clock = builder.buffer(1)
  top = builder.label_here()
  if keeps_clock_in_cell { builder.load(minute, clock, :number(0)) }
  for _ in 0..usual_jobs {
    (cell, flow) = (Register.all[rng.between(2, 8)], Register.all[rng.between(9, 15)])
    time = i32(rng.between(1, minutes_per_day - 1))
    done = builder.label()
    match rng.below(20) {
      0..=6 => {
        builder.compute(cell, :register(minute), :add, :number(time))
        builder.update(cell, :remainder, :number(minutes_per_day))
      }
      7..=13 => {
        builder.compute(cell, :register(minute), :maximum, :number(time))
        builder.update(cell, :bit_and, :number(-2))
      }
      14 => {
        builder.branch(minute, :greater_or_equal, :number(time), done)
        wait = builder.label_here()
        builder.sense(flow, 0)
        builder.branch(flow, :less, :number(40), wait)
        builder.compute(cell, :register(minute), :add, :number(minutes_per_day - time))
      }
      else => {
        builder.set(cell, :number(time))
        scan = builder.label_here()
        builder.load(flow, flows, :register(cell))
        builder.update(cell, :subtract, :number(1))
        builder.branch(cell, :greater, :number(0), scan)
      }
    }

    builder.load(flow, flows, :register(cell))
    builder.compute(flow, :number(6000), :divide, :register(flow))
    builder.place(done)
  }

  builder.update(minute, :add, :number(1))
  builder.update(minute, :remainder, :number(minutes_per_day))
  if keeps_clock_in_cell { builder.store(clock, :number(0), :register(minute)) }
  builder.jump(top)
  builder.finish()
}

// Every register counts, and every third instruction jumps back to anywhere, so that the loops
// overlap instead of nesting. Nothing in it can fault.
fn tangled_routine(edit rng: Rng) -> Routine {
  var builder = Builder(), labels = List<Label>()
  for _ in 0..110 {
    labels.push(builder.label_here())
    (counter, other) = (Register.all[rng.below(16)], Register.all[rng.below(16)])
    builder.compute(counter, :register(other), :add, :number(i32(rng.between(-3, 3))))
    builder.update(other, :add, :number(1))
    limit = i32(rng.below(10_000))
    builder.branch(other, :less, :number(limit), labels[rng.below(labels.size)])
  }

  builder.finish()
}

// Each zone has a lamp's clock in a cell, which is only tested for its limit late in its cycle, and
// the days wrap before their step. So it takes reviews to accept this.
fn routine_with_lamps(edit rng: Rng) -> Routine {
  var builder = Builder()
  (history, week) = (builder.buffer(minutes_per_day), builder.buffer(7))
  (day, index) = (Register.r2, Register.r3)
  builder.set(day, :number(1))
  top = builder.label_here()
  for zone in 0..40 {
    (clock, step) = (builder.buffer(1), builder.label())
    last = rng.between(100, minutes_per_day - 1)
    builder.load(minute, clock, :number(0))
    builder.store(history, :register(minute), :register(day))
    builder.branch(minute, :less, :number(i32(rng.between(50, last))), step)
    builder.drive(zone, :number(1))
    builder.branch(minute, :not_equal, :number(i32(last)), step)
    builder.set(minute, :number(-1))
    builder.place(step)
    builder.update(minute, :add, :number(1))
    builder.store(clock, :number(0), :register(minute))
  }

  builder.compute(index, :register(day), :subtract, :number(1))
  builder.store(week, :register(index), :number(1))
  builder.update(day, :remainder, :number(7))
  builder.update(day, :add, :number(1))
  builder.jump(top)
  builder.finish()
}

// Returns whether that many of the routines are accepted, and in time.
fn passes(title: Str, routines: [Routine], expected: Size, limit: Duration = time_limit) -> Bool {
  (accepted, took) = time_batch(routines, limit)
  size = routines.sum(routine => routine.instructions.size) / routines.size
  Console.print(
    "{title}: {routines.size} of about {size} instructions in {took.ms()} ms, {accepted} accepted"
  )

  if accepted != expected { Log.line("{title}: {expected} should have been accepted") }
  if took > limit { Log.line("{title}: that's over the limit of {limit}") }
  accepted == expected and took <= limit
}

// Returns how many routines are accepted, and how long that takes. A busy machine can only add
// time, so a batch that's over its limit is timed again, and each routine's fastest time counts.
fn time_batch(routines: [Routine], limit: Duration) -> (Int, Duration) {
  var fastest = List<Duration>(), accepted = 0, took = 0s
  for timing in 0..max_timings {
    accepted = 0
    took = 0s
    for at, routine in routines {
      start = Clock.monotonic()
      accepted += Int(is_accepted(routine))
      time = Clock.monotonic() - start
      if timing == 0 { fastest.push(time) } else { fastest[at] = min(fastest[at], time) }
      took += fastest[at]
    }

    if took <= limit { break }
  }

  (accepted, took)
}

fn is_accepted(routine: Routine) -> Bool {
  _ = greenhouse.verify(routine) catch _ { return false }
  true
}

fn main() -> u8 {
  var rng = random.new(1)
  careful = List.filled_by(fleet_size, _ => gardeners_routine(edit rng, usual_jobs, false))
  careless = List.filled_by(fleet_size, _ => gardeners_routine(edit rng, usual_jobs, true))
  tangled = List.filled_by(fleet_size, _ => tangled_routine(edit rng))
  long = gardeners_routine(edit rng, 1000 * usual_jobs, false)
  tables = List.filled_by(fleet_size, at => routine_with_table(edit rng, at % 2 == 0))
  lamps = List.filled_by(fleet_size, _ => routine_with_lamps(edit rng))

  var is_right = passes("careful routines", careful, fleet_size)
  is_right &= passes("careless routines", careless, 0)
  is_right &= passes("tangled routines", tangled, fleet_size)
  is_right &= passes("routines with tables", tables, fleet_size, time_limit_with_tables)
  is_right &= passes("routines with lamps", lamps, fleet_size, time_limit_with_lamps)
  is_right &= passes("a long routine", [long], 1)
  if is_right { 0 } else { 1 }
}
