// Why no point in a box is along a stretch that misses the box.
part of nearby

proof fn least_power(bounds: Bounds, p: Point, a: Point, b: Point) {
  claim if holds(bounds, p) {
    power_of(nearest_to_middle(bounds, a, b), a, b) <= power_of(p, a, b)
  }

  if holds(bounds, p) {
    nearest = nearest_to_middle(bounds, a, b)

    // The power has a term for x and one for y, and each is least at the middle.
    nearer_the_middle(nearest.x, p.x, a.x, b.x)
    nearer_the_middle(nearest.y, p.y, a.y, b.y)
  }
}

proof fn nearer_the_middle(near: Int, far: Int, a: Int, b: Int) {
  require (2 * near - a - b).abs() <= (2 * far - a - b).abs()
  claim (near - a) * (near - b) <= (far - a) * (far - b)
}
