// Why two edges whose boxes are apart don't meet.
part of contact

spec fn are_apart(ring: [Point], one: Int, other: Int) -> Bool {
  opaque
  0 <= one < ring.size
    and 0 <= other < ring.size
    and stays_clear(ring, one, other)
    and stays_clear(ring, other, one)
}

spec fn is_box(ring: [Point], boxed: BoxedEdge) -> Bool {
  if not (0 <= boxed.edge < ring.size) { return false }
  (a, b) = (ring[boxed.edge], ring[following(boxed.edge, ring.size)])
  boxed.bounds.west == min(a.x, b.x)
    and boxed.bounds.east == max(a.x, b.x)
    and boxed.bounds.south == min(a.y, b.y)
    and boxed.bounds.north == max(a.y, b.y)
}

proof fn boxes_apart(ring: [Point], one: BoxedEdge, other: BoxedEdge) {
  require is_box(ring, one), is_box(ring, other)
  require one.bounds.misses(other.bounds)
  claim are_apart(ring, one.edge, other.edge)

  (a, b) = (ring[one.edge], ring[following(one.edge, ring.size)])
  (c, d) = (ring[other.edge], ring[following(other.edge, ring.size)])
  crossing_is_in_both(a, b, c, d)
  crossing_is_in_both(c, d, a, b)
}
