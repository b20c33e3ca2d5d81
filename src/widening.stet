// Makes the ranges at the top of a loop grow in a few large steps, so that the analysis ends.

import ./declaration { BufferSize }
import ./hindsight { loop_influences }
import ./instruction { Register, register_count }
import ./landmarks { guess_roughly }
import ./loops { Loop }
import ./ranges { Ranges, includes }
import ./stage { Stage }
import ./value { Value, has_all }

// Each time that a backward jump makes a register grow is one round. The first rounds are plain
// merges, which settle a register that the loop only sets to a few values.
const first_widening_round = 2

// From this round on the guess hurries, so that a long timetable or a long chain of links doesn't
// use up all the rounds. A rough one skips to the farthest landmarks, and a review's no longer
// stops at what was looked up.
const first_hurried_round = 32

// In the last of these rounds, a register's interval and bits allow anything, and can't grow again.
const max_rounds = 48

pub type Round = u8 where it <= max_rounds

pub spec fn rounds_left(rounds: [Round; register_count]) -> Int {
  claim result >= 0

  rounds.sum(round => max_rounds - Int(round))
}

// How many registers have yet to gain 0.
pub spec fn zeros_left(known: Ranges) -> Int {
  claim 0 <= result <= register_count

  range_list(0, register_count).sum(at => Int(not known.values[at].has(0)))
}

// Whether each register that has no rounds left may be anything, except perhaps 0.
pub spec fn are_spent_registers_open(known: Ranges, rounds: [Round; register_count]) -> Bool {
  every at in 0..register_count {
    rounds[at] < max_rounds or known.values[at].filled() == Value.anything()
  }
}

// Adds the numbers that arrive by the loop's backward jump, and returns whether any were new.
pub fn widen(
  edit known: Ranges,
  edit rounds: [Round; register_count],
  arriving: Ranges,
  body: Loop,
  buffer_sizes: [BufferSize],
  stage: Stage,
) -> Bool {
  claim never panics

  proved require are_spent_registers_open(known, rounds)
  claim includes(known, old known) and includes(known, arriving)
  claim every at in 0..register_count {
    known.values[at].has(0) == ((old known).values[at].has(0) or arriving.values[at].has(0))
  }

  claim if result {
    rounds_left(rounds) + zeros_left(known) < rounds_left(old rounds) + zeros_left(old known)
  } else {
    known == old known and rounds == old rounds
  }

  claim are_spent_registers_open(known, rounds)

  var has_grown = false
  for at in 0..register_count {
    invariant every done in 0..at {
      every x: i32 {
        if arriving.values[done].has(x) { known.values[done].has(x) }
      }
    }

    invariant rounds_left(rounds) + zeros_left(known) + Int(has_grown)
      <= rounds_left(old rounds) + zeros_left(old known)

    (before, round) = (known.values[at], rounds[at])
    if before.covers(arriving.values[at]) { continue }
    has_grown = true
    spec zeros_before = zeros_left(known)
    spec rounds_before = rounds_left(rounds)

    // A register can only gain 0 once. If that took a round, it would be stretched too early.
    if before.filled().covers(arriving.values[at]) {
      known.values[at] = before.filled()

      // The one number that it has gained is 0.
      prove zeros_left(known) < zeros_before
      continue
    }

    rounds[at] = round + 1
    (register, merged) = (Register.all[at], before.merge(arriving.values[at]))
    wider = if rounds[at] == max_rounds {
      Value.anything()
    } else if should_stretch(register, round, body, stage) {
      stretch_register(register, before, merged, round, body, buffer_sizes, stage)
    } else {
      merged
    }

    // Widening never adds 0. It has to arrive.
    known.values[at] = if merged.has(0) {
      wider
    } else {
      wider.without_zero() else panic("a wider value has the numbers of a narrower one")
    }

    // Saying which of the two counts has gone down spares the prover a long search.
    prove rounds_left(rounds) < rounds_before and zeros_left(known) <= zeros_before
  }

  has_grown
}

// Stretching is left to the loop that computes the register, since that one has its landmarks. One
// that's only looked up usually settles by itself, so it's left until the rounds are running out.
// In the blind analysis a load gives any number at once, so there's nothing to stretch.
fn should_stretch(register: Register, round: Round, body: Loop, stage: Stage) -> Bool {
  (round >= first_widening_round and body.computes(register))
    or (round >= first_hurried_round and stage is not :blind and body.looks_up(register))
}

fn stretch_register(
  register: Register,
  before: Value,
  merged: Value,
  round: Round,
  body: Loop,
  buffer_sizes: [BufferSize],
  stage: Stage,
) -> Value {
  claim never panics
  claim has_all(result, merged)

  is_hurried = round >= first_hurried_round
  :review(known, hindsight) =
    stage else return guess_roughly(register, before, merged, body, buffer_sizes, is_hurried)

  most = known.before(body.top)?.get(register)
  hindsight.guess(loop_influences(body, register), before, merged, most, buffer_sizes, is_hurried)
}
