// These are proved for every input. Running them shows that their loops are reached.

// Its readings count upward, and every fifth one fails.
type FakeHardware { count: i32 = 0 }

FakeHardware is Hardware {
  fn sense(edit self, _sensor: Sensor) -> i32 {
    @count += 1
    if @count % 5 == 0 { fail Outage {} }
    @count
  }

  fn drive(self, _command: Command) {}
}

test "the promises hold for a routine that's accepted, and for one that faults"
    with Hardware = FakeHardware {} {
  mask: i32 = each(7, 15)
  routine = Routine(
    [8],
    [
      :sense(:r0, 0),
      :compute(:r0, :register(:r0), :bit_and, :number(mask)),
      :store(0, :register(:r0), :number(1)),
      :drive(0, :register(:r0)),
      :jump(0),
    ],
  )

  readings = List.filled_by(40, at => i32(at))
  expect accepted_routine_never_faults(routine, readings.map(reading => Action.step(reading)))
  expect routine_shown_safe_is_accepted(routine) == (mask == 7)
  expect run_stays_within_predictions(routine, readings)
  expect rejection_accounts_for_fault(routine, readings)
  expect controller_never_faults(routine, [3, 0, 40, 40, 40])
  expect controller_stays_within_predictions(routine, [3, 0, 40, 40, 40])
}

test "the promises about sets hold for a number that's taken, and for one that's refused" {
  routine = Routine(
    [1],
    [
      :store(0, :number(0), :number(5)),
      :load(:r0, 0, :number(0)),
      :compute(:r0, :register(:r0), :add, :number(1)),
      :compute(:r0, :number(60), :divide, :register(:r0)),
    ],
  )

  number: i32 = each(0, -1)
  expect accepted_routine_never_faults(routine, [
    :step(0),
    :set(0, 0, number),
    :step(0),
    :step(0),
    :step(0),
  ])

  var source = Machine(routine), target = Machine(routine)
  _ = source.step(0)
  expect what_was_read_can_be_set(source, edit target, 0, 0) and target.read_cell(0, 0) == 5
}
