// Finds the old points that a new bank's line passes at another height. Each is either a notch that
// the line missed or floor that a dike was built over, and only the surveyor knows which.
import ./geometry { Point, dot, lies_along, power_of, same_spot }
import ./nearby { Stretch, pairs_along, stretches_of }

// An old point, and how many millimeters it is above the line. That's negative if it's below.
pub data Disagreement { point: Point, difference: Int }

// A point agrees with a line if it's at most this many millimeters above or below it.
const max_agreeing_difference = 100

// Whether a point disagrees with the stretch of a line that ends at position `at`.
pub spec fn disagrees(point: Point, line: [Point], at: Int) -> Bool {
  1 <= at < line.size
    and (every listed in line { not same_spot(listed, point) })
    and lies_along(point, line[at - 1], line[at])
    and difference_of(point, line[at - 1], line[at]).abs() > 100
}

// How far p is above the nearest spot of the stretch ab, whose height there is rounded to the
// millimeter, and a half to the even one.
pub spec fn difference_of(p: Point, a: Point, b: Point) -> Int {
  opaque
  (whole, part) = (power_of(a, b, b), power_of(a, b, p))
  if whole <= 0 { return p.z - a.z }
  weighted = a.z * (whole - part) + b.z * part
  under = weighted.floor_div(whole)
  (down, up) = (weighted - under * whole, (under + 1) * whole - weighted)
  p.z - if down < up or (down == up and under % 2 == 0) { under } else { under + 1 }
}

// Each point that disagrees is listed, by its greatest difference, and no other is.
pub spec fn lists_disagreements(found: [Disagreement], points: [Point], line: [Point]) -> Bool {
  (every point in points {
    every at in 1..line.size {
      if disagrees(point, line, at) {
        any each in found {
          each.point == point
            and each.difference.abs() >= difference_of(point, line[at - 1], line[at]).abs()
        }
      }
    }
  }) and every each in found { points.has(each.point) and is_true_of(each, line) }
}

spec fn is_true_of(found: Disagreement, line: [Point]) -> Bool {
  any at in 1..line.size {
    disagrees(found.point, line, at)
      and found.difference == difference_of(found.point, line[at - 1], line[at])
  }
}

// Each point is listed once. The greatest difference comes first, and ties go by x and then y.
pub spec fn is_ranked(found: [Disagreement]) -> Bool {
  every j in 0..found.size {
    every i in 0..j {
      found[i].point != found[j].point and may_precede(found[i], found[j])
    }
  }
}

spec fn may_precede(one: Disagreement, other: Disagreement) -> Bool {
  one.difference.abs() > other.difference.abs()
    or (one.difference.abs() == other.difference.abs()
      and (one.point.x, one.point.y) <= (other.point.x, other.point.y))
}

pub fn find(points: [Point], line: [Point]) -> List<Disagreement> {
  claim lists_disagreements(result, points, line) and is_ranked(result)

  ranked(with_each_stretch(points, line))
}

// This lists a point for each stretch that it disagrees with.
fn with_each_stretch(points: [Point], line: [Point]) -> List<Disagreement> {
  claim lists_disagreements(result, points, line)

  listed = Set.of(line.map(point => point.spot()))
  pairs = pairs_along(points, stretches_of(line))
  prove every point in points {
    every at in 1..line.size {
      if disagrees(point, line, at) {
        not listed.has(point.spot())
          and pairs.has((point, Stretch { start: line[at - 1], end: line[at] }))
      }
    }
  }

  var found = List<Disagreement>()
  for index, (point, stretch) in pairs {
    invariant every each in found { points.has(each.point) and is_true_of(each, line) }
    invariant every (done, near) in pairs[..index] {
      difference = difference_of(done, near.start, near.end)
      listed.has(done.spot())
        or difference.abs() <= 100
        or any each in found { each.point == done and each.difference == difference }
    }

    if listed.has(point.spot()) { continue }
    difference = height_above(point, stretch)
    if difference.abs() > max_agreeing_difference { found.push(Disagreement { point, difference }) }
  }

  found
}

// Keeps each point's greatest difference. Of two equal ones, the one below counts, since that's
// where brine would get through.
fn ranked(all: [Disagreement]) -> List<Disagreement> {
  claim is_ranked(result) and every kept in result { all.has(kept) }
  claim every each in all {
    any kept in result { kept.point == each.point and may_precede(kept, each) }
  }

  sorted =
    all.sorted_by(each => (-each.difference.abs(), each.point.x, each.point.y, each.difference))
  var firsts = List<Disagreement>(), seen = Set<Point>()
  for at, each in sorted {
    invariant is_ranked(firsts) and every kept in firsts { sorted[..at].has(kept) }
    invariant every point: Point {
      seen.has(point) == any kept in firsts { kept.point == point }
    }

    invariant every done in sorted[..at] {
      any kept in firsts { kept.point == done.point and may_precede(kept, done) }
    }

    if not seen.has(each.point) {
      seen.add(each.point)
      firsts.push(each)
    }
  }

  firsts
}

fn height_above(point: Point, stretch: Stretch) -> Int {
  claim result == difference_of(point, stretch.start, stretch.end)

  Stretch { start, end } = stretch
  (whole, part) = (dot(start, end, end), dot(start, end, point))
  height = (whole * start.z + part * (end.z - start.z)).div_round(whole, :half_even)
    else panic("the only point along a stretch of no length is its listed end")

  point.z - Int(height)
}
