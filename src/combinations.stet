// Searches for amounts that add up to a target.
import ./records { Money }

// Returns the greatest size such that `count` values have at most `limit` combinations of that size
// or less. A size is searched in full or not at all, since a search that stopped partway could find
// one side of a tie and miss the other. Single values are always tried.
pub fn largest_size(count: Size, limit: Int) -> Size {
  var size = min(count, 1), of_this_size = i128(count), so_far = i128(count)
  while size < count {
    of_this_size = of_this_size * (count - size) / (size + 1)
    so_far += of_this_size
    if so_far > limit { break }
    size += 1
  }

  size
}

// Returns the positions, in rising order, of each choice of `size` values whose sum is in the
// range.
pub fn with_sum(values: [Money], size: Size, low: Money, high: Money) -> List<List<Size>> {
  require size >= 1
  claim if size == 1 {
    every positions in result { positions.size == 1 }
  }

  var positions = List.filled_by(values.size, at => Size(at))
  if size == 1 {
    return positions.filter(at => low <= values[at] <= high).map(at => [at])
  }

  positions.sort_by_int(at => values[at].units)
  var sums: List<Money> = [0]
  for at in positions { sums.push(sums[sums.size - 1] + values[at]) }

  var walk = Walk { positions, sums, low, high }
  walk.choose(size, 0, 0)
  walk.found
}

// `positions` has the smallest value first, and `sums[n]` is the sum of the n smallest.
type Walk {
  positions: List<Size>,
  sums: List<Money>,
  low: Money,
  high: Money,
  chosen: List<Size> = [],
  found: List<List<Size>> = [],
}

// Adds `left` more values to those chosen, in every way that can still end in the range.
fn Walk.choose(edit self, left: Size, start: Size, sum: Money) {
  if left == 0 { return @found.push(@chosen.sorted()) }

  count = @positions.size
  for next in start..count - left + 1 {
    if sum + @sum_of(next, next + left) > @high { return }
    with_next = sum + @sum_of(next, next + 1)
    if with_next + @sum_of(count - left + 1, count) < @low { continue }

    @chosen.push(@positions[next])
    @choose(left - 1, next + 1, with_next)
    _ = @chosen.pop()
  }
}

fn Walk.sum_of(self, start: Int, end: Int) -> Money { @sums[end] - @sums[start] }
