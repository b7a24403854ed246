// Searches for amounts that add up to a target.
part proofs/combinations

import ./records { Money }

// Whether the limit lets combinations of this size be tried among `count` values.
pub spec fn is_searched(count: Int, size: Int, limit: Int) -> Bool {
  size <= 1 or ways_up_to(count, size) <= limit
}

spec fn ways_to_choose(count: Int, size: Int) -> Int {
  claim result >= 0

  if size <= 0 {
    1
  } else if size > count {
    0
  } else {
    ways_to_choose(count, size - 1) * (count - size + 1) / size
  }
}

spec fn ways_up_to(count: Int, size: Int) -> Int {
  if size <= 0 { 0 } else { ways_up_to(count, size - 1) + ways_to_choose(count, size) }
}

// `picks` says of each position whether it's in a combination.
pub spec fn count_picked(picks: [Bool], positions: [Int]) -> Int {
  positions.count(at => picks.get(at) == true)
}

pub spec fn cents_picked(values: [Money], picks: [Bool], positions: [Int]) -> Int {
  positions.sum(at => if picks.get(at) == true { values.get(at)?.units else 0 } else { 0 })
}

// Returns the greatest size such that `count` values have at most `limit` combinations of that size
// or less. A size is searched in full or not at all, since a search that stopped partway could find
// one side of a tie and miss the other. Single values are always tried.
pub fn largest_size(count: Size, limit: Int) -> Size {
  claim result <= count
  claim every size in 1..=count {
    if is_searched(count, size, limit) { size <= result }
  }

  var size = min(count, 1), of_this_size = i128(count), so_far = i128(count)
  while size < count {
    invariant if count > 0 {
      size >= 1
        and of_this_size == ways_to_choose(count, size)
        and so_far == ways_up_to(count, size)
    }

    of_this_size = of_this_size * (count - size) / (size + 1)
    so_far += of_this_size
    if so_far > limit { break }
    size += 1
  }

  size
}

// Returns the positions, in rising order, of each choice of `size` values whose sum is in the
// range.
pub fn with_sum(values: [Money], size: Size, low: Money, high: Money) -> List<List<Size>> {
  require size >= 1
  claim if size == 1 {
    every positions in result { positions.size == 1 }
  }

  // If there is such a choice, it finds one.
  spec all = range_list(0, values.size)
  claim every picks: List<Bool> {
    if count_picked(picks, all) == size
        and low.units <= cents_picked(values, picks, all) <= high.units {
      not result.is_empty()
    }
  }

  var positions = List.filled_by(values.size, at => Size(at))
  prove positions == all
  if size == 1 {
    prove every picks: List<Bool> {
      if count_picked(picks, all) == 1 {
        any at in all { cents_picked(values, picks, all) == values[at].units }
      }
    } by {
      one_is_picked(values, picks, all)
    }

    return positions.filter(at => low <= values[at] <= high).map(at => [at])
  }

  positions.sort_by_int(at => values[at].units)
  var sums: List<Money> = [0]
  for at in positions { sums.push(sums[sums.size - 1] + values[at]) }

  var walk = Walk { values: proof_only(values), positions, sums, low, high }
  walk.choose(size, 0, 0)
  walk.found
}

// Says whether a choice of `fewest` to `most` values could have a sum in the range. It only looks
// at the least and the greatest sum of each size, so false is certain and true isn't.
pub fn could_reach(values: [Money], fewest: Int, most: Int, low: Money, high: Money) -> Bool {
  require most <= values.size

  if most < fewest { return false }

  var rising = copy values, least = Money(0), greatest = Money(0)
  rising.sort_by_int(value => value.units)
  for size in 1..=most {
    least += rising[size - 1]
    greatest += rising[rising.size - size]
    if size >= fewest and least <= high and low <= greatest { return true }
  }

  false
}

// `positions` has the smallest value first, and `sums[n]` is the sum of the n smallest.
type Walk {
  values: ProofOnly<List<Money>>,
  positions: List<Size>,
  sums: List<Money>,
  low: Money,
  high: Money,
  chosen: List<Size> = [],
  found: List<List<Size>> = [],
}
  claim are_running_totals(@sums, @values, @positions)

// Adds `left` more values to those chosen, in every way that can still end in the range.
fn Walk.choose(edit self, left: Size, start: Size, sum: Money) {
  proved require start <= @positions.size
  decreases left
  claim identical(self, Walk { ..old self, chosen: @chosen, found: @found })
    and @found.size >= (old @found).size
  claim every picks: List<Bool> {
    if (old self).can_finish(picks, left, start, sum) { not @found.is_empty() }
  }

  if left == 0 { return @found.push(@chosen.sorted()) }

  count = @positions.size
  for next in start..count - left + 1 {
    invariant every picks: List<Bool> {
      if (old self).can_finish(picks, left, start, sum) {
        not @found.is_empty() or (old self).can_finish(picks, left, next, sum)
      }
    }

    proof @prunes_safely(left, next, sum)
    if sum + @sum_of(next, next + left) > @high { return }
    with_next = sum + @sum_of(next, next + 1)
    if with_next + @sum_of(count - left + 1, count) < @low { continue }

    @chosen.push(@positions[next])

    // allow(deep-input): sizes come from `largest_size`, which no limit takes past 63.
    @choose(left - 1, next + 1, with_next)
    _ = @chosen.pop()
  }
}

fn Walk.sum_of(self, start: Int, end: Int) -> Money { @sums[end] - @sums[start] }
