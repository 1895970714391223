// Finds where an outline or a rim meets itself, without comparing every two of its edges.
import ./bounds { Bounds, bounds_of_segment }
import ./geometry { Point, crosses, crossing_is_in_both, following, is_simple, stays_clear }

part proofs/contact

// Finds two edges of a closed ring that meet anywhere but at a corner that they share. Edge i
// starts at corner i.
pub fn find_contact(ring: [Point]) -> (Int, Int)? {
  require ring.size >= 3
  claim (result is none) == is_simple(ring)

  boxes = boxes_from_west(ring)
  for at, one in boxes {
    invariant every i in 0..at {
      every j in i + 1..boxes.size { are_apart(ring, boxes[i].edge, boxes[j].edge) }
    }

    prove every other in boxes {
      if one.bounds.misses(other.bounds) { are_apart(ring, one.edge, other.edge) }
    } by {
      boxes_apart(ring, one, other)
    }

    for later in at + 1..boxes.size {
      invariant every j in at + 1..later { are_apart(ring, one.edge, boxes[j].edge) }

      other = boxes[later]
      if one.bounds.is_west_of(other.bounds) { break }
      if one.bounds.is_south_of(other.bounds) or other.bounds.is_south_of(one.bounds) { continue }
      if runs_into(ring, one.edge, other.edge) or runs_into(ring, other.edge, one.edge) {
        return (min(one.edge, other.edge), max(one.edge, other.edge))
      }
    }
  }

  none
}

data BoxedEdge { edge: Int, bounds: Bounds }

fn boxes_from_west(ring: [Point]) -> List<BoxedEdge> {
  claim every boxed in result { is_box(ring, boxed) }
  claim every edge in 0..ring.size {
    any boxed in result { boxed.edge == edge }
  }

  claim every j in 0..result.size {
    every i in 0..j {
      result[i].bounds.west <= result[j].bounds.west and result[i].edge != result[j].edge
    }
  }

  var boxes = List.filled_by(ring.size, edge => {
    BoxedEdge { edge, bounds: bounds_of_segment(ring[edge], ring[(edge + 1) % ring.size]) }
  })

  boxes.sort_by_int(boxed => boxed.bounds.west)
  boxes
}

// Whether an edge crosses another, or starts on one that isn't the edge before it.
fn runs_into(ring: [Point], edge: Int, other: Int) -> Bool {
  require 0 <= edge < ring.size, 0 <= other < ring.size
  claim result == not stays_clear(ring, edge, other)

  after_other = (other + 1) % ring.size
  (a, b, c, d) = (ring[edge], ring[(edge + 1) % ring.size], ring[other], ring[after_other])
  crosses(a, b, c, d) or (edge != after_other and a.is_on(c, d))
}
