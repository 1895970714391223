import random
import ./model
import ./outline
import ./patch { patch }
import ./samples { Grid, at, coarse, fine, random_diked_pond, sparse, square }
import ./surface { Surface }

fn check_removal(seed: u64, grid: Grid) {
  var rng = random.new(seed)
  before = random_diked_pond(edit rng, grid).mesh
  share = 1 + rng.below(4)
  is_removed = before.points.map(point => model.is_floor(before, point) and rng.below(4) < share)
  after = without(before, is_removed)

  ids = List.filled_by(before.points.size, id => id)
  expect after.points == ids.filter(id => not is_removed[id]).map(id => before.points[id])
  expect Set.of(model.bank_edges(after)) == Set.of(model.bank_edges(before))
  expect Surface(Mesh(after.points, after.sides, after.stretches)).mesh == after
  expect model.is_delaunay(after) and not model.has_overlap(after)
}

test "any floor points can go, and leave the banks and a sound Delaunay surface" (seed: u64) {
  check_removal(seed, each(sparse(7), coarse(30), fine(100_000)))
}

test "a point can go from between rows that give it many neighbors" (seed: u64) {
  var rng = random.new(seed)
  (scatter, slope) = (each(1, 3), rng.below(3))
  rim = outline.triangulate([at(-9000, -9000), at(9000, -9000), at(9000, 9000), at(-9000, 9000)])
  rows = List.filled_by(60, index => {
    step = index / 2 - 15
    at(20 * step, (if index % 2 == 0 { -1000 } else { 1000 + slope * step }) + rng.below(scatter))
  })

  before = patch(rim, rows + [at(10 * rng.below(5), 100 * rng.below(3), 1)]).surface.mesh
  is_removed = before.points.map(point => point.z == 1)
  expect before.sides.count(side => is_removed[side.from]) > few_spokes

  after = Surface(without(before, is_removed)).mesh
  expect after.points == before.points.filter(point => point.z == 0) and model.is_delaunay(after)
}

test "a point is found though some of the rim that the locator knew has moved" {
  check_removal(53, fine(100_000))
}

test "a point can go from where both diagonals of its neighbors cross" {
  pond = patch(Surface(square()), [at(500, 500)]).surface.mesh
  after = Surface(without(pond, [false, false, false, false, true]))
  expect after.mesh.points == square().points and after.mesh.triangle_count() == 2
}

test "removing no points changes nothing" { expect without(square(), [false; 4]) == square() }
