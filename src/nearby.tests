import random
import ./model
import ./samples { at, coarse, fine, random_point }

test "the pairs are just those that comparing everything finds" (seed: u64) {
  var rng = random.new(seed)
  grid = each(fine(200), coarse(12), coarse(100))
  points = List.filled_by(rng.below(100), _ => random_point(edit rng, grid))
  lines = List.filled_by(rng.below(20), _ => Line {
    start: random_point(edit rng, grid),
    end: random_point(edit rng, grid),
  })

  expected = points.flat_map(point => {
    lines.filter(line => model.is_near(point, line.start, line.end)).map(line => (point, line))
  })

  found = pairs_along(points, lines)
  expect found.size == expected.size and Set.of(found) == Set.of(expected)
}

test "points are found at the limits of the coordinates" {
  far = 10_000_000_000
  lines = List.filled_by(9, row => Line { start: at(-far, 1000 * row), end: at(far, 1000 * row) })
  points = [at(-far, -far), at(far - 1, 2050), at(0, 2051), at(far, far)]
  expect pairs_along(points, lines) == [(points[1], lines[2])]
}
