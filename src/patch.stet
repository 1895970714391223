// Patches a whole survey into a surface.
import random
import ./geometry { Point }
import ./insertion { insert }
import ./locate { Locator }
import ./mesh { PointId }
import ./surface { Surface }

// `point_ids` has the number that each measured point was given, or none if it's outside the pond.
pub data Patched { surface: Surface, point_ids: List<PointId?> }

// If each spot has one height, the revised surface is the same whatever order the points come in.
pub fn patch(surface: Surface, points: [Point]) -> Patched {
  var mesh = copy surface.mesh, locator = Locator()
  var point_ids: List<PointId?> = List.filled(points.size, none)
  for at in insertion_order(points) { point_ids[at] = insert(edit mesh, points[at], edit locator) }

  Patched { surface: Surface.of_edited(mesh), point_ids }
}

// Inserting a survey line by line takes many flips for each point, and inserting it at random takes
// long walks. So it goes in random batches that double in size, each sorted to keep the walks
// short.
fn insertion_order(points: [Point]) -> List<Int> {
  var order = List.filled_by(points.size, at => at).sorted_by(at => points[at].spot())
  var rng = random.new(1), end = order.size
  rng.shuffle(edit order)
  keys = points.map(z_order)
  while end > 0 {
    order[end / 2..end].sort_by_int(at => keys[at])
    end /= 2
  }

  order
}

// A key that's mostly close for points that are close. It interleaves the low bits of x and y.
fn z_order(point: Point) -> Int {
  var key = 0
  for bit in reverse 0..31 {
    key = 4 * key + 2 * ((point.x >> bit) & 1) + ((point.y >> bit) & 1)
  }

  key
}
