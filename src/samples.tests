// Ways to make bits and values, for the other tests.

import ./bits { Bits }
import ./value { Value }

// Reads a pattern such as "1?0". Its first character also stands for all the bits above it.
pub fn pattern(text: Str) -> Bits {
  var bits = Bits.unknown()
  for byte in text.pad_start(32, text[0]).bytes {
    bits = Bits {
      zeros: (bits.zeros << 1) | u32(byte == '0'),
      ones: (bits.ones << 1) | u32(byte == '1'),
    }
  }

  bits
}

pub fn between(low: i32, high: i32, bits: Str = "?") -> Value {
  Value.of(low, high, pattern(bits)) else panic("the sample is empty")
}

// The least value that has these three numbers.
pub fn spanning(numbers: [i32; 3]) -> Value {
  Value.exactly(numbers[0]).merge(Value.exactly(numbers[1])).merge(Value.exactly(numbers[2]))
}
