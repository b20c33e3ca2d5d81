import ./samples { between }

fn Ranges.with_value(self, register: Register, value: Value) -> Ranges {
  var changed = self
  changed.values[Int(register)] = value
  changed
}

// r0 is 0 to 9, r1 is 3 to 5, and the rest are 0.
const before = Ranges.at_start().with_value(:r0, between(0, 9)).with_value(:r1, between(3, 5))

test "an instruction changes only the register that it writes" {
  sum: Instruction = :compute(:r2, :register(:r0), :add, :register(:r1))
  expect before.after(sum) == before.with_value(:r2, between(3, 14))
  expect before.after(:set(:r0, :register(:r1))) == before.with_value(:r0, between(3, 5))
  expect before.after(:store(0, :register(:r0), :register(:r1))) == before
  expect before.on_jump(sum) is none
}

test "a sensor or a buffer may give any number" {
  expect before.after(each(:sense(:r1, 0), :load(:r1, 0, :number(0))))
    == before.with_value(:r1, Value.anything())
}

test "a branch narrows both of its registers, on each of its paths" {
  branch: Instruction = :branch(:r1, :less, :register(:r0), 0)
  expect before.on_jump(branch) == before.with_value(:r0, between(4, 9))
  expect before.after(branch) == before.with_value(:r0, between(0, 5))
}

test "a path that no run takes has no ranges" {
  branch: Instruction = :branch(:r0, :less, :number(10), 0)
  expect before.after(branch) is none and before.on_jump(branch) == before
  leave: Instruction = each(:jump(0), :stop)
  expect before.after(leave) is none and before.on_jump(leave) == before
}

test "absorbing says whether anything was new" {
  var merged = Ranges.at_start()
  expect merged.absorb(before) and merged == before.with_value(:r1, between(0, 5))
  expect not merged.absorb(before)
}

test "ranges have a machine's registers only if each one fits" {
  var registers = [i32(0); register_count]
  expect Ranges.at_start().has(registers)
  registers[15] = 1
  expect not Ranges.at_start().has(registers)
}
