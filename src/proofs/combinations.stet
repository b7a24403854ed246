// Why the search in combinations.stet misses nothing when it skips a branch. None of this is run.
part of combinations

// `positions` puts the values in rising order, and `sums` are their running totals.
spec fn are_running_totals(sums: [Money], values: [Money], positions: [Int]) -> Bool {
  sums.size == positions.size + 1
    and every at in positions { 0 <= at < values.size }
    and every i in 0..positions.size {
      sums[i + 1].units == sums[i].units + values[positions[i]].units
    }
    and every j in 0..positions.size {
      every i in 0..j { values[positions[i]] <= values[positions[j]] }
    }
}

// From `start` on, `left` values are picked, and they bring the sum into the range.
spec fn Walk.can_finish(self, picks: [Bool], left: Int, start: Int, sum: Money) -> Bool {
  0 <= start <= @positions.size
    and count_picked(picks, @positions[start..]) == left
    and @low.units <= sum.units + cents_picked(@values, picks, @positions[start..]) <= @high.units
}

// A combination that can be finished gets past both tests at `next`, unless it skips that value.
proof fn Walk.prunes_safely(self, left: Int, next: Int, sum: Money) {
  require 0 <= next, 1 <= left, next + left <= @positions.size

  spec count = @positions.size
  spec with_next = sum.units + @sums[next + 1].units - @sums[next].units

  claim every picks: List<Bool> {
    if @can_finish(picks, left, next, sum) {
      sum.units + @sums[next + left].units - @sums[next].units <= @high.units
        and if picks.get(@positions[next]) == true {
          with_next + @sums[count].units - @sums[count - left + 1].units >= @low.units
            and count_picked(picks, @positions[next + 1..]) == left - 1
            and @low.units
              <= with_next + cents_picked(@values, picks, @positions[next + 1..])
              <= @high.units
        } else {
          @can_finish(picks, left, next + 1, sum)
        }
    }
  } by {
    @picks_are_bounded(picks, next + 1)
  }
}

// Picked values add up to no less than as many of the smallest, and no more than the largest.
proof fn Walk.picks_are_bounded(self, picks: [Bool], start: Int) {
  require 0 <= start <= @positions.size
  decreases @positions.size - start

  spec count = @positions.size
  spec picked = count_picked(picks, @positions[start..])
  spec cents = cents_picked(@values, picks, @positions[start..])

  claim 0 <= picked <= count - start
  claim @sums[start + picked].units - @sums[start].units <= cents
  claim cents <= @sums[count].units - @sums[count - picked].units

  if start < count { @picks_are_bounded(picks, start + 1) }
}

proof fn one_is_picked(values: [Money], picks: [Bool], positions: [Int]) {
  require every at in positions { 0 <= at < values.size }

  claim if count_picked(picks, positions) == 0 { cents_picked(values, picks, positions) == 0 }
  claim if count_picked(picks, positions) == 1 {
    any at in positions { cents_picked(values, picks, positions) == values[at].units }
  }

  if positions.size > 0 { one_is_picked(values, picks, positions[1..]) }
}

pub proof fn fewer_are_searched_too(count: Int, size: Int, fewer: Int, smaller: Int, limit: Int) {
  require is_searched(count, size, limit), 0 <= fewer <= count, smaller <= size

  claim is_searched(fewer, smaller, limit)

  ways_grow(count, size, fewer, smaller)
}

proof fn ways_grow(count: Int, size: Int, fewer: Int, smaller: Int) {
  require 0 <= fewer <= count, smaller <= size
  decreases max(size, 0)

  claim ways_to_choose(fewer, size) <= ways_to_choose(count, size)
  claim ways_up_to(fewer, smaller) <= ways_up_to(count, size)

  if size > 0 { ways_grow(count, size - 1, fewer, min(smaller, size - 1)) }
}
