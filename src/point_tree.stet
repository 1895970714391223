// Points, in boxes within boxes, so that a search can pass over those that are far away.
import parallel
import ./bounds { Bounds, bounds_of, holds, square_distance }
import ./geometry { Height, Point }

// A leaf has points, and any other tree has two halves.
pub type PointTree {
  pub readonly bounds: Bounds,
  pub readonly lowest: Height,
  pub readonly points: List<Point>,
  pub readonly halves: List<PointTree>,
  pub readonly all: ProofOnly<List<Point>>,
}
  claim every point: Point {
    @all.has(point) == (@points.has(point) or any half in @halves { half.all.has(point) })
  }
  claim every point in @all { holds(@bounds, point) and @lowest <= point.z }
  claim @halves.size == 0 or @halves.size == 2

const leaf_size = 8

// A smaller tree isn't worth sharing between cores.
const shared_size = 50_000

pub fn PointTree.new(take points: List<Point>) -> PointTree {
  claim every point: Point { result.all.has(point) == (old points).has(point) }

  bounds = bounds_of(points) else panic("there's a point")
  lowest = points.map(point => point.z).min() else panic("there's a point")
  if points.size <= leaf_size {
    return PointTree { bounds, lowest, points, halves: [], all: proof_only(old points) }
  }

  points.sort_by_int(point => bounds.along_longer(point))
  middle = points.size / 2
  (one, other) = if points.size < shared_size {
    (PointTree(copy points[..middle]), PointTree(copy points[middle..]))
  } else {
    parallel.both_complete(
      () => PointTree(copy points[..middle]),
      () => PointTree(copy points[middle..]),
    )
  }

  PointTree { bounds, lowest, points: [], halves: [one, other], all: proof_only(points) }
}

// The two halves, with the one that's nearer to a point first, or none for a leaf. A search that
// starts with that one can often pass over the other.
pub fn PointTree.halves_from(self, point: Point) -> (read PointTree, read PointTree)? {
  [one, other] = @halves else return none
  is_other_nearer = square_distance(other.bounds, point) < square_distance(one.bounds, point)
  if is_other_nearer { (other, one) } else { (one, other) }
}
