import random
import ./model
import ./samples { at, coarse, fine, random_pond }

test "a point is far outside just if it's in no triangle, and along no bank of the rim" (
  seed: u64,
) {
  var rng = random.new(seed)
  grid = each(fine(12), fine(300), coarse(12), coarse(300), fine(100_000))
  width = grid.width * grid.spacing
  pond = random_pond(edit rng, grid)
  mesh = pond.mesh
  (triangles, rim) = (model.triangles(mesh), mesh.sides.filter(side => side.twin is none))
  points = mesh.points.flat_map(corner => [
    at(corner.x + rng.below(201) - 100, corner.y + rng.below(201) - 100),
    at(rng.below(3 * width) - width, corner.y),
  ])

  for index, is_far in far_outside(pond, points) {
    point = points[index]
    is_by_rim = rim.any(side => mesh.stretch_ends(side) is some((a, b)) and point.is_along(a, b))
    expect is_far == (not is_by_rim and not triangles.any(corners => model.holds(corners, point)))
  }
}
