import random
import ./model
import ./samples { at, coarse, fine, random_point }

fn differences(points: [Point], line: [Point]) -> List<Int> {
  find(points, line).map(found => found.difference)
}

test "a point disagrees if it's within 50 mm of the line, and over 100 mm above or below" {
  line = [at(0, 0, 2000), at(1000, 0, 2000)]
  y = each(-50, 0, 50)
  expect differences([at(500, y, 1899), at(600, y, 2101)], line) == [-101, 101]
  expect find([at(500, y, 1900), at(600, y, 2100)], line).is_empty()
  expect find([at(500, -51), at(500, 51), at(-1, 0), at(1001, 0)], line).is_empty()
}

test "a spot that the line lists doesn't disagree, even with another of its stretches" {
  line = [at(0, 0, 2000), at(1000, 0, 2000), at(1000, 0, 2000), at(500, 30, 900)]
  expect find([at(0, 0), at(1000, 0), at(500, 30)], line).is_empty()
}

test "the line's height is taken at the nearest spot, and a half goes to the even millimeter" {
  (from, to, middle) = each((0, 1, 0), (1, 2, 2), (1, 4, 2), (-1, 0, 0), (-3, -2, -2), (-2, -1, -2))
  line: List<Point> = [at(0, 0, from), at(1000, 1000, to)]
  expect differences([at(520, 480, 500)], each(line, line.reversed())) == [500 - middle]
}

test "a point that's near several stretches is listed once, by its greatest difference" {
  (last, expected) = each((500, -500), (-200, -500), (-1500, -500), (-1502, 501))
  line: List<Point> = [at(0, 0, 500), at(1000, 0, 500), at(0, 20, 500), at(1000, 20, last)]
  expect differences([at(500, 10, 0)], each(line, line.reversed())) == [expected]
}

test "the height is exact at the limits of the coordinates" {
  (far, high) = (10_000_000_000, 10_000_000)
  line = [at(-far, -far, -high), at(far, far, high)]
  expect differences([at(far - 1500, far - 1500, -high)], line) == [2 - 2 * high]
}

test "the points, their differences and their order agree with the model" (seed: u64) {
  var rng = random.new(seed)
  grid = each(fine(200), coarse(12))
  drawn = List.filled_by(100, _ => {
    Point { ..random_point(edit rng, grid), z: 50 * rng.below(9) - 200 + rng.below(2) }
  })

  (line, rest) = (drawn[..rng.below(12)], drawn[12..])
  points = Map.of(rest, point => (point.spot(), point)).values()
  expect find(points, line).map(found => (found.point, found.difference))
    == model.disagreements(points, line)
}
