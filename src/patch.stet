// Patches a whole survey into a surface.
import random
import ./geometry { Point }
import ./insertion { insert }
import ./mesh { PointId, SideId }
import ./surface { Surface }

// `point_ids` has the number that each measured point was given, or none if it's outside the pond.
pub data Patched { surface: Surface, point_ids: List<PointId?> }

// The positions of two points that give different heights for one spot.
pub data Conflict { first: Int, second: Int }

// The revised surface is the same whatever order the points come in.
pub fn patch(surface: Surface, points: [Point]) -> Patched {
  by_spot = List.filled_by(points.size, at => at).sorted_by(at => points[at].spot())
  if find_conflict(points, by_spot) is some(conflict) { fail conflict }

  var mesh = copy surface.mesh, near: SideId = 0
  var point_ids: List<PointId?> = List.filled(points.size, none)
  for at in insertion_order(points, by_spot) {
    point_ids[at] = insert(edit mesh, points[at], edit near)
  }

  Patched { surface: Surface.of_edited(mesh), point_ids }
}

fn find_conflict(points: [Point], by_spot: [Int]) -> Conflict? {
  for at in 1..by_spot.size {
    (first, second) = (by_spot[at - 1], by_spot[at])
    if points[first].spot() == points[second].spot() and points[first].z != points[second].z {
      return Conflict { first, second }
    }
  }

  none
}

// Inserting a survey line by line takes many flips for each point, and inserting it at random takes
// long walks. So it goes in random batches that double in size, each sorted to keep the walks
// short.
fn insertion_order(points: [Point], take order: List<Int>) -> List<Int> {
  var rng = random.new(1), end = order.size
  rng.shuffle(edit order)
  keys = points.map(z_order)
  while end > 0 {
    order[end / 2..end].sort_by_int(at => keys[at])
    end /= 2
  }

  order
}

// A key that's mostly close for points that are close. It interleaves the low bits of x and y.
fn z_order(point: Point) -> Int {
  var key = 0
  for bit in reverse 0..31 {
    key = 4 * key + 2 * ((point.x >> bit) & 1) + ((point.y >> bit) & 1)
  }

  key
}
