// Takes a growing value's ends on to the nearest landmarks. Every stage widens with this, so a
// change here changes the rough guesses, which src/landmarks.stet says must stay as they are.

import ./declaration { BufferSize }
import ./value { Value }

// An i32, or a number that's just outside their range.
pub type Landmark = Int where -(1 << 31) - 1 <= it <= (1 << 31) + 1

// A counter stops at its limit or its reset, or one away, depending on where its step comes.
pub fn add_neighbors(edit found: List<Landmark>, limit: Value) {
  for end in [limit.low, limit.high] { found.extend([Int(end) - 1, end, Int(end) + 1]) }
}

// Takes each end that has moved on to a landmark, or to a number that safety depends on. A low end
// never skips 1, for a divisor, or 0, for an index. There may be many buffers, so a high end only
// tries their ends if no landmark is left.
pub fn stretch(
  before: Value,
  merged: Value,
  landmarks: [Landmark],
  buffer_sizes: [BufferSize],
) -> Value {
  claim never panics

  claim every x: i32 {
    if merged.has(x) { result.has(x) }
  }

  var low = merged.low, high = merged.high
  if low < before.low {
    low = max(
      next_stop(low, :down, landmarks) else i32.min_value(),
      next_stop(low, :down, [1, 0]) else i32.min_value(),
    )
  }

  if high > before.high {
    high = next_stop(high, :up, landmarks)
      else next_stop(high, :up, buffer_sizes.map(size => Landmark(size - 1)))
      else i32.max_value()
  }

  // A counter's high bits would become unknown one round at a time, so only its alignment is kept.
  prove merged.has(merged.low) and merged.bits.trailing().has(merged.low)
  stretched = Value.of(low, high, merged.bits.trailing())
    else panic("a wider value has the numbers of a narrower one")
  merged.merge(stretched)
}

type Direction = down | up

// This is negative if the landmark lies the other way.
fn Direction.distance(self, from: i32, to: Landmark) -> Int {
  if self is :up { to - from } else { from - to }
}

// Returns the nearest landmark that's at `end` or past it.
fn next_stop(end: i32, direction: Direction, landmarks: [Landmark]) -> i32? {
  claim if result is some(stop) { direction.distance(end, stop) >= 0 }

  ahead = landmarks.filter(landmark => direction.distance(end, landmark) >= 0)
  i32.of(try ahead.min_by(landmark => direction.distance(end, landmark)))
}
