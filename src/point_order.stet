// The order in which many points go into a mesh. They come out of one in the reverse of it.
import random
import ./geometry { Point }

// Inserting a survey line by line takes many flips for each point, and inserting it at random takes
// long walks. So it goes in random batches that double in size, each sorted to keep the walks
// short.
pub fn insertion_order(points: [Point]) -> List<Int> {
  claim every at in result { 0 <= at < points.size }
  claim every at in 0..points.size { result.has(at) }

  positions = List.filled_by(points.size, at => at)
  spec all = positions
  var order = positions.sorted_by(at => points[at].spot())
  var rng = random.new(1), end = order.size
  rng.shuffle(edit order)
  keys = points.map(z_order)
  while end > 0 {
    invariant is_permutation(order, all)

    order[end / 2..end].sort_by_int(at => keys[at])
    end /= 2
  }

  order
}

// A key that's mostly close for points that are close. It interleaves the low bits of x and y.
fn z_order(point: Point) -> Int {
  var key = 0
  for bit in reverse 0..31 {
    key = 4 * key + 2 * ((point.x >> bit) & 1) + ((point.y >> bit) & 1)
  }

  key
}
