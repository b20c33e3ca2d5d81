// What the search keeps true as it goes.

part of search

spec fn Search.has_size(self, size: Int) -> Bool {
  @ranges.size == size
    and @is_pending.size == size
    and @is_target.size == size
    and @rounds.size == size
}

pub spec fn Search.is_laid_out(self, routine: Routine) -> Bool {
  end = routine.instructions.size
  @has_size(end + 1)
    and @has_rounds_in_order()
    and admits(@ranges[0], [0; register_count])
    and (every at in 0..end { @is_target[routine.jump_target(at)] })
}

// Nothing has been reached yet, apart from what's pending.
pub spec fn Search.is_fresh(self, routine: Routine) -> Bool {
  @is_laid_out(routine) and every at in 0..@ranges.size { @is_pending[at] or @ranges[at] is none }
}

// Each instruction's ranges have been passed on, unless they're still pending.
pub spec fn Search.is_valid(self, routine: Routine, stage: Stage, stored: [Value?]) -> Bool {
  @is_laid_out(routine)
    and stored.size == routine.buffers.size
    and every at in 0..routine.instructions.size {
      @is_pending[at] or leads_into(routine, at, @before(at, stage), @ranges, stored)
    }
}

pub spec fn Search.is_done_above(self, at: Int) -> Bool {
  at <= @is_pending.size and every above in 0..at { not @is_pending[above] }
}

// Only the place `to` has changed. It now has the arriving numbers, and is pending if that's news.
spec fn Search.has_received(self, before: Search, to: Size, arriving: Ranges) -> Bool {
  size = before.ranges.size
  @has_size(size)
    and before.has_size(size)
    and to < size
    and @is_target == before.is_target
    and (every at in 0..size {
      at == to or (@ranges[at] == before.ranges[at] and @is_pending[at] == before.is_pending[at])
    })
    and @ranges[to] is not none
    and includes(@ranges[to], arriving)
    and (not @is_target[to] or includes(@ranges[to], before.ranges[to]))
    and (@is_pending[to] or (not before.is_pending[to] and @ranges[to] == before.ranges[to]))
}

// Rounds are only spent at a jump's target, where ranges are merged and never replaced. So a
// register that has become anything stays that way.
spec fn Search.has_rounds_in_order(self) -> Bool {
  @has_size(@ranges.size) and every at in 0..@ranges.size {
    @rounds[at] == [0; register_count]
      or (@is_target[at]
        and @ranges[at] is some(known)
        and are_spent_registers_open(known, @rounds[at]))
  }
}

// The search only goes back when it reaches a new place, spends a round or adds a 0, so this bounds
// how often.
spec fn Search.growth_left(self) -> Int {
  claim result >= 0

  @ranges.count(ranges => ranges is none)
    + @rounds.sum(rounds => rounds_left(rounds))
    + range_list(0, @ranges.size).sum(at => @zeros_left_at(at))
}

// Only a jump's target counts, since the ranges elsewhere are replaced.
spec fn Search.zeros_left_at(self, at: Int) -> Int {
  claim result >= 0

  if @is_target.get(at) != true { return 0 }
  if @ranges.get(at) is some(some(known)) { zeros_left(known) } else { register_count }
}
