type Number = Int where 1 <= it <= 6

test "a trail that leads into a ring, or nowhere, isn't part of one" {
  pairs = [(9, 5), (5, 3), (3, 4), (4, 5), (7, 8), (2, 1), (1, 2), (6, 6)]
  expect rings_in(Map.of_pairs(pairs)) == [[1, 2], [3, 4, 5]]
}

test "the rings are just the trails that come back to their lowest grid" (
  pairs: List<(Number, Number)>,
) {
  namings = Map.of(pairs, pair => (Int(pair.0), Int(pair.1)))
  var expected = List<List<Int>>()
  for first in 1..=6 {
    var trail: List<Int> = [first]
    while trail.size <= 6 and namings.get(trail[trail.size - 1]) is some(next) and next >= first {
      if next == first {
        if trail.size >= 2 { expected.push(trail) }
        break
      }

      trail.push(next)
    }
  }

  expect rings_in(namings) == expected
}
