import random
import ./model
import ./samples { at, fine, random_outline }

test "an outline may run either way, and may be closed" {
  ring: List<Point> = [at(0, 0), at(9, 0), at(9, 3), at(3, 3), at(3, 9), at(0, 9)]
  surface = triangulate(each(ring, ring.reversed(), ring + [at(0, 0)]))
  expect surface.mesh.triangle_count() == 4 and surface.double_area() == 90
}

test "an outline that isn't a simple ring is refused" {
  expect triangulate([at(0, 0), at(9, 0), at(0, 0)][..each(0..4)]) fails :too_few_corners
  expect triangulate([at(0, 0), at(9, 9), at(9, 0), at(0, 9)]) fails :edges_meet(0, 2)
  expect triangulate([at(0, 0), at(1, 1), at(2, 2)]) fails :edges_meet(_, _)
}

test "any outline is filled exactly, with well-shaped triangles" (seed: u64) {
  var rng = random.new(seed)
  ring = random_outline(edit rng, fine(each(6, 100_000)))
  mesh = triangulate(ring).mesh
  expect mesh.triangle_count() == ring.size - 2
  expect model.total_area(mesh) == model.ring_area(ring).abs()
  expect not model.has_overlap(mesh)
  expect model.is_delaunay(mesh)
}
