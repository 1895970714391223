import random
import ./model
import ./samples { at, coarse, fine, random_point }

test "the pairs are just those that comparing everything finds" (seed: u64) {
  var rng = random.new(seed)
  grid = each(fine(200), coarse(12), coarse(100))
  points = List.filled_by(rng.below(100), _ => random_point(edit rng, grid))
  stretches = List.filled_by(rng.below(20), _ => Stretch {
    start: random_point(edit rng, grid),
    end: random_point(edit rng, grid),
  })

  expected = points.flat_map(point => {
    stretches
      .filter(stretch => model.is_near(point, stretch.start, stretch.end))
      .map(stretch => (point, stretch))
  })

  found = pairs_along(points, stretches)
  expect found.size == expected.size and Set.of(found) == Set.of(expected)
}

test "points are found at the limits of the coordinates" {
  far = 10_000_000_000
  stretches =
    List.filled_by(9, row => Stretch { start: at(-far, 1000 * row), end: at(far, 1000 * row) })
  points = [at(-far, -far), at(far - 1, 2050), at(0, 2051), at(far, far)]
  expect pairs_along(points, stretches) == [(points[1], stretches[2])]
}
