// Ways to make bits, values and registers, for the other tests.

import random { Rng }
import ./bits { Bits }
import ./instruction { Register }
import ./value { Value }

// Reads a pattern such as "1?0". Its first character also stands for all the bits above it.
pub fn pattern(text: Str) -> Bits {
  var bits = Bits.unknown()
  for byte in text.pad_start(32, text[0]).bytes {
    bits = Bits {
      zeros: (bits.zeros << 1) | u32(byte == '0'),
      ones: (bits.ones << 1) | u32(byte == '1'),
    }
  }

  bits
}

pub fn only(number: i32) -> Value { Value.exactly(number) }

pub fn between(low: i32, high: i32, bits: Str = "?") -> Value {
  Value.of(low, high, pattern(bits)) else panic("the sample is empty")
}

pub fn nonzero(low: i32, high: i32, bits: Str = "?") -> Value {
  between(low, high, bits).without_zero() else panic("the sample is empty")
}

pub fn ends(value: Value?) -> (i32, i32)? { value.map(known => (known.low, known.high)) }

// The least value that has these three numbers.
pub fn spanning(numbers: [i32; 3]) -> Value {
  Value.exactly(numbers[0]).merge(Value.exactly(numbers[1])).merge(Value.exactly(numbers[2]))
}

// Merges these as where paths meet.
pub fn merged(values: [Value]) -> Value? {
  var all = try values.first()
  for value in values { all = all.merge(value) }
  all
}

// A few numbers that are close together, around zero or around a place where arithmetic wraps.
// Generated i32s seldom are, so their intervals would be too wide to show a mistake at one end.
pub data Cluster { center: Center, offsets: [Offset; 3] }

pub type Offset = i32 where -40 <= it <= 40

pub table Center | number: i32 {
  zero           | 0
  square_root    | 46_341
  half           | 0x4000_0000
  end            | 0x7fff_ffff
}

pub fn Cluster.numbers(self) -> [i32; 3] {
  [@center.number +% @offsets[0], @center.number +% @offsets[1], @center.number +% @offsets[2]]
}

// With only four registers in use, instructions often depend on each other.
pub fn any_register(edit rng: Rng) -> Register { Register.all[5 * rng.below(4)] }
