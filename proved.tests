// These are proved for every input. Running them shows that their loops are reached.

test "the promises hold for a routine that's accepted, and for one that faults" {
  mask: i32 = each(7, 15)
  routine = Routine(
    [8],
    [
      :sense(:r0, 0),
      :compute(:r0, :register(:r0), :bit_and, :number(mask)),
      :store(0, :register(:r0), :number(1)),
      :jump(0),
    ],
  )

  readings = List.filled_by(40, at => i32(at))
  expect accepted_routine_never_faults(routine, readings)
  expect run_stays_within_predictions(routine, readings)
}
