// Lemmas for the claims on a hazard.

part of hazard

// The ranges don't relate one register to another, so any number of one can go with the others'
// lows.
proof fn is_attained(ranges: Ranges, operand: Operand, number: i32) {
  require ranges.read(operand).has(number)
  claim any registers: Registers {
    ranges.has(registers) and number_of(operand, registers) == number
  }

  example = example_with(ranges, operand, number)
  prove ranges.has(example) and number_of(operand, example) == number
}

spec fn example_with(ranges: Ranges, operand: Operand, number: i32) -> Registers {
  var example: Registers = [0; register_count]
  for at in 0..register_count { example[at] = ranges.values[at].low }
  if operand is :register(register) { example[Int(register)] = number }
  example
}
