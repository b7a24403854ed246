test "how far the default limit reaches" {
  sizes =
    [0, 1, 16, 17, 39, 40, 84, 85, 446, 447, 1_000_000].map(count => largest_size(count, 100_000))
  expect sizes == [0, 1, 16, 9, 4, 3, 3, 2, 2, 1, 1]
}

expect largest_size(3, 6) == 2 and largest_size(3, 7) == 3
expect largest_size(1 << 40, Int.max_value()) == 1

type Small = Int where -5 <= it <= 9
type Few = List<Small> where it.size <= 8

test "finds what trying every subset finds" (cents: Few, low: Small, high: Small) {
  values = cents.map(one => Money.units(one))
  for size in 1..=values.size + 1 {
    var expected = List<List<Size>>()
    for mask in 0..(1 << values.size) {
      var subset = List<Size>()
      for at in 0..values.size {
        if ((mask >> at) & 1) == 1 { subset.push(at) }
      }

      if subset.size == size and low <= subset.sum(at => cents[at]) <= high {
        expected.push(subset)
      }
    }

    expect with_sum(values, size, Money.units(low), Money.units(high)).sorted() == expected.sorted()
  }
}

test "a range is never ruled out if some choice reaches it" (cents: Few, low: Small, high: Small) {
  values = cents.map(one => Money.units(one))
  (from, to) = (Money.units(low), Money.units(high))
  for size in 1..values.size + 1 {
    if with_sum(values, size, from, to).is_empty() { continue }
    expect could_reach(values, size, size, from, to)
      and could_reach(values, 1, values.size, from, to)
  }
}

expect not could_reach([5, 6, 7], 2, 3, 0, 10) and not could_reach([5, 6, 7], 1, 2, 14, 20)
