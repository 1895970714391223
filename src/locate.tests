import random
import ./model
import ./outline
import ./samples { at, fine, random_outline, random_point }

fn locate(mesh: Mesh, point: Point, start: SideId) -> Location {
  var locator = Locator(start)
  locator.find(mesh, point)
}

test "from any start, a point is found just if some triangle holds it" (seed: u64) {
  var rng = random.new(seed)
  grid = fine(each(8, 100_000))
  mesh = outline.triangulate(random_outline(edit rng, grid)).mesh
  triangles = model.triangles(mesh)
  for _ in 0..30 {
    point = random_point(edit rng, grid)
    match locate(mesh, point, rng.below(mesh.sides.size)) {
      :inside(side) => expect model.holds(triangles[side / 3], point)
      :outside(_) => expect not triangles.any(corners => model.holds(corners, point))
    }
  }
}

test "a walk that could circle a pinwheel of triangles still ends" {
  points = [at(20, 0), at(0, 20), at(-20, -20), at(-3, -2), at(2, -1), at(1, 3)]
  mesh = Mesh.of_triangles(points, [
    [0, 1, 4],
    [0, 4, 3],
    [1, 2, 5],
    [1, 5, 4],
    [2, 0, 3],
    [2, 3, 5],
    [3, 4, 5],
  ])
  expect locate(mesh, at(0, 0), each(0..21)) is :inside(side) and side / 3 == 6
}

test "a point is found in a piece that the first loop of the rim doesn't go around" {
  points = [at(0, 0), at(9, 0), at(0, 9), at(20, 0), at(29, 0), at(20, 9)]
  mesh = Mesh.of_triangles(points, [[0, 1, 2], [3, 4, 5]])
  expect locate(mesh, at(22, 2), 0) is :inside(side) and side / 3 == 1
  expect locate(mesh, at(15, 2), 0) == :outside([0, 1, 2, 3, 4, 5])
}
