// What a buffer's cells may hold: their own starting numbers, and whatever is stored in the buffer.

import ./bits { Bits }
import ./declaration { Declaration }
import ./instruction { Instruction }
import ./ranges { Ranges, admits, covers_advance }
import ./semantics { Registers, number_of, only_changes }
import ./value { Value, allows, merge_either }

// Whether a cell may hold this number, if `stored` has all that's stored in its buffer.
pub spec fn may_hold(declaration: Declaration, stored: Value?, cell: i32, number: i32) -> Bool {
  0 <= cell < declaration.size()
    and (number == declaration.starting_number(cell) or allows(stored, number))
}

// Whether `stored`, which has an item for each buffer, allows for every run that stores from
// `here`.
pub spec fn covers_store(instruction: Instruction, here: Ranges?, stored: [Value?]) -> Bool {
  :store(buffer, _, value) = instruction else return true
  buffer < stored.size and every registers: Registers {
    if admits(here, registers) { allows(stored[buffer], number_of(value, registers)) }
  }
}

// Whether `next` allows for every run that goes on from `here` to the next instruction, while
// nothing but the numbers in `stored` has been stored.
pub spec fn covers_next(
  instruction: Instruction,
  here: Ranges?,
  next: Ranges?,
  buffers: [Declaration],
  stored: [Value?],
) -> Bool {
  :load(into, buffer, index) = instruction else return covers_advance(instruction, here, next)
  buffer < buffers.size and buffer < stored.size and every before: Registers {
    every after: Registers {
      if admits(here, before)
          and only_changes(into, before, after)
          and may_hold(
            buffers[buffer],
            stored[buffer],
            number_of(index, before),
            after[Int(into)],
          ) {
        admits(next, after)
      }
    }
  }
}

// What a search takes to be stored in each buffer.
pub data Contents { stored: List<Value?> }

// Takes the ranges on from this instruction to the next one. Returns false if no run goes there.
pub fn Contents.advance(
  self,
  edit ranges: Ranges,
  instruction: Instruction,
  buffers: [Declaration],
) -> Bool {
  proved require @stored.size == buffers.size
  proved require if instruction is :load(_, buffer, _) { buffer < buffers.size } else { true }
  claim covers_next(instruction, old ranges, if result { ranges } else { none }, buffers, @stored)

  if instruction is :load(into, buffer, index) and @stored[buffer] != Value.anything() {
    start = starting_value(buffers[buffer], ranges.read(index))
    ranges.values[Int(into)] = merge_either(start, @stored[buffer]) else return false
    return true
  }

  ranges.advance(instruction)
}

// One value for all of a buffer's cells, or none if it has no cells.
pub fn buffer_value(declaration: Declaration, stored: Value?) -> Value? {
  claim (result is none) == (declaration.size() == 0)
  claim every cell: i32 {
    every number: i32 {
      if may_hold(declaration, stored, cell, number) { allows(result, number) }
    }
  }

  merge_either(try starting_value(declaration, Value.anything()), stored)
}

// Merges the starting numbers of the cells that this index may pick. Returns none if it picks none.
pub fn starting_value(declaration: Declaration, index: Value) -> Value? {
  claim every cell: i32 {
    if index.has(cell) and 0 <= cell < declaration.size() {
      allows(result, declaration.starting_number(cell))
    }
  }

  (numbers, last) = (declaration.numbers(), i32(declaration.size() - 1))
  inside = try index.within(0, last)

  // The cells past the list all start at 0, so there's no need to look at them one by one.
  if inside.low >= numbers.size { return Value.exactly(0) }
  listed = merge_listed(numbers, inside)
  if inside.high >= numbers.size { merge_either(listed, Value.exactly(0)) } else { listed }
}

// A long table is merged at each visit to each of its loads, so this loop is written to be
// vectorized. It has no branches, and everything in it is 32 bits wide.
simd fn merge_listed(numbers: [i32], index: Value) -> Value? {
  require 0 <= index.low < numbers.size
  claim every cell: i32 {
    if index.has(cell) and cell < numbers.size { allows(result, numbers[cell]) }
  }

  first = numbers[index.low]
  var low = first, high = first, in_all = first, in_any = first, has_zero = i32(first == 0)
  (known, ones) = (index.bits.zeros | index.bits.ones, index.bits.ones)

  var cell = u32(index.low)
  for _done, listed in numbers[Int(index.low)..min(Int(index.high) + 1, numbers.size)] {
    invariant cell == index.low + _done
    invariant every past in Int(index.low)..index.low + _done {
      if u32.wrap(past) & known == ones {
        low <= numbers[past] <= high
          and bits_between(in_all, in_any).has(numbers[past])
          and (has_zero != 0 or numbers[past] != 0)
      }
    }

    // The first cell is always picked, so it can stand in for one that isn't.
    number = if cell & known == ones { listed } else { first }
    cell +%= 1
    proof takes_in(in_all, in_any, number)
    low = min(low, number)
    high = max(high, number)
    in_all &= number
    in_any |= number
    has_zero |= i32(number == 0)
  }

  value = try Value.of(low, high, bits_between(in_all, in_any))
  if has_zero != 0 { value } else { value.without_zero() }
}

// What's known of some numbers, given the bits that are set in all of them and in any of them.
fn bits_between(in_all: i32, in_any: i32) -> Bits {
  Bits { zeros: ~u32.wrap(in_any), ones: u32.wrap(in_all) }
}

proof fn takes_in(in_all: i32, in_any: i32, number: i32) {
  claim every x: i32 {
    if x == number or bits_between(in_all, in_any).has(x) {
      bits_between(in_all & number, in_any | number).has(x)
    }
  } by bits
}
