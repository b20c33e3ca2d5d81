// How a routine declares a buffer or a table.

// An index is an i32, so no routine could reach the end of a larger buffer.
const max_cells = 1 << 31

pub type BufferSize = Int where 0 <= it <= max_cells

pub type Declaration =
  | buffer(BufferSize, List<i32>)  // Its first cells start as the list, and the rest at 0.
  | table(List<i32>)               // It has a cell for each number, and can't be stored to.

pub fn Declaration.size(self) -> BufferSize {
  match self {
    :buffer(size, _) => size

    // A longer table has more numbers than cells, so no routine can have it.
    :table(numbers) => min(numbers.size, max_cells)
  }
}

// The starting numbers that are listed.
pub fn Declaration.numbers(self) -> [i32] {
  match self {
    :buffer(_, numbers) | :table(numbers) => numbers
  }
}

internal fn Declaration.starting_number(self, index: i32) -> i32 { @numbers().get(index) else 0 }
