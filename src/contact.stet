// Finds where an outline or a rim meets itself, without comparing every two of its edges.
import ./bounds { Bounds, bounds_of_segment }
import ./geometry { Point, crosses, crossing_is_in_both, following, is_simple, stays_clear }

part proofs/contact

// Finds two edges of a closed ring that meet anywhere but at a corner that they share. Edge i
// starts at corner i.
pub fn find_contact(ring: [Point]) -> (Int, Int)? {
  require ring.size >= 3
  claim (result is none) == is_simple(ring)

  edges = edges_from_west(ring)
  for at, one in edges {
    invariant every i in 0..at {
      every j in i + 1..edges.size { are_apart(ring, edges[i].edge, edges[j].edge) }
    }

    prove every other in edges {
      if one.bounds.misses(other.bounds) { are_apart(ring, one.edge, other.edge) }
    } by {
      boxes_apart(ring, one, other)
    }

    for later in at + 1..edges.size {
      invariant every j in at + 1..later { are_apart(ring, one.edge, edges[j].edge) }

      other = edges[later]
      if other.bounds.west > one.bounds.east { break }
      if one.bounds.misses(other.bounds) { continue }
      if runs_into(ring, one.edge, other.edge) or runs_into(ring, other.edge, one.edge) {
        return (min(one.edge, other.edge), max(one.edge, other.edge))
      }
    }
  }

  none
}

data BoxedEdge { edge: Int, bounds: Bounds }

fn edges_from_west(ring: [Point]) -> List<BoxedEdge> {
  claim every boxed in result { is_box(ring, boxed) }
  claim every edge in 0..ring.size {
    any boxed in result { boxed.edge == edge }
  }

  claim every j in 0..result.size {
    every i in 0..j {
      result[i].bounds.west <= result[j].bounds.west and result[i].edge != result[j].edge
    }
  }

  var edges = List.filled_by(ring.size, edge => {
    BoxedEdge { edge, bounds: bounds_of_segment(ring[edge], ring[(edge + 1) % ring.size]) }
  })

  edges.sort_by_int(boxed => boxed.bounds.west)
  edges
}

// Whether an edge crosses another, or starts on one that isn't the edge before it.
fn runs_into(ring: [Point], edge: Int, other: Int) -> Bool {
  require 0 <= edge < ring.size, 0 <= other < ring.size
  claim result == not stays_clear(ring, edge, other)

  after_other = (other + 1) % ring.size
  (a, b, c, d) = (ring[edge], ring[(edge + 1) % ring.size], ring[other], ring[after_other])
  crosses(a, b, c, d) or (edge != after_other and a.is_on(c, d))
}
