import random
import ./model
import ./outline
import ./samples { at, coarse, fine, mark_edge, random_outline, random_point, square }
import ./surface { Surface }

fn put(edit mesh: Mesh, point: Point) -> PointId? {
  var locator = Locator()
  insert(edit mesh, point, edit locator)
}

fn banks_at(mesh: Mesh, point: PointId) -> Int {
  mesh.sides.count(side => side.is_bank() and side.from == point)
}

test "measuring a spot again only changes its height" {
  var mesh = square()
  expect put(edit mesh, at(1000, 1000, 35)) == 2
  expect mesh.points[2].z == 35 and mesh.sides == square().sides
}

test "a point within 50 mm of the rim divides it, on either side" {
  var mesh = square()
  expect put(edit mesh, at(500, each(-50..=50))) == 4
  expect mesh.triangle_count() == 3 and banks_at(mesh, 4) == 1
}

test "a point 51 mm from the rim is on the floor, or outside" {
  var mesh = square()
  expect put(edit mesh, at(500, -51)) is none
  expect mesh == square()
  expect put(edit mesh, at(500, 51)) == 4
  expect mesh.triangle_count() == 4 and banks_at(mesh, 4) == 0
}

test "a point within 50 mm of an inner bank divides it" {
  var mesh = square()
  mark_edge(edit mesh, 2)
  expect put(edit mesh, at(500, each(450..=550))) == 4
  expect banks_at(mesh, 4) == 2
}

test "small bends don't add up, and a point on the first outline stays welcome" {
  var mesh = square()
  expect put(edit mesh, at(500, 50)) == 4
  expect put(edit mesh, at(750, 51)) == 5
  expect put(edit mesh, at(250, -50)) == 6
  expect [4, 5, 6].map(point => banks_at(mesh, point)) == [1, 0, 1]
}

test "a point that was saved as floor stays floor, however near the rim it is" {
  var mesh = square()
  mesh.split_triangle(0, at(500, 3))
  expect Surface(mesh).mesh == mesh
  expect put(edit mesh, at(500, 3, 7)) == 4
  expect put(edit mesh, at(500, each(-50, 40))) == 5
  expect banks_at(mesh, 4) == 0
}

test "a point in a sliver divides the edge that it's abreast of" {
  var mesh = square()
  for point in [at(250, 0), at(750, 0), at(500, -50), at(each(450, 550), -25)] {
    expect put(edit mesh, point) is not none
  }

  for side in mesh.rim() {
    (a, b) = mesh.ends(side)
    if max(a.y, b.y) <= 0 { expect a.x < b.x }
  }
}

test "a point outside the rim divides the edge that it's abreast of, though another is nearer" {
  var mesh = square()
  for point in [at(480, -35), at(500, 0), at(505, 0), at(501, -40)] {
    expect put(edit mesh, point) is not none
  }

  expect model.route(mesh, 0, at(0, 0)).map(point => point.x) == [0, 480, 500, 501, 505, 1000]
}

test "an edge that would be flipped stays if it's a bank" {
  var mesh = square()
  is_bank = each(false, true)
  if is_bank { mark_edge(edit mesh, 2) }
  expect put(edit mesh, at(500, 449)) == 4
  expect mesh.sides.any(side => side.from == 0 and side.to == 2) == is_bank
}

test "after each point, the surface is sound and has its banks" (seed: u64) {
  var rng = random.new(seed)
  grid = each(fine(10), fine(60), coarse(10), coarse(60), fine(100_000))
  var mesh = copy outline.triangulate(random_outline(edit rng, grid)).mesh
  for _ in 0..20 {
    mark_edge(edit mesh, rng.below(mesh.sides.size))
    before = copy mesh
    point = random_point(edit rng, grid)
    if put(edit mesh, point) is some(id) {
      expect mesh.points[id] == point
    } else {
      expect mesh == before
      expect not model.triangles(mesh).any(corners => model.holds(corners, point))
    }

    expect model.only_divides_banks(before, mesh)
    _ = Surface(Mesh(mesh.points, mesh.sides, mesh.stretches))
  }

  expect not model.has_overlap(mesh)
  expect model.is_delaunay(mesh)
}

test "a point near a bank becomes part of one, unless something is in its way" (seed: u64) {
  var rng = random.new(seed)
  grid = each(fine(60), fine(400), coarse(10))
  var mesh = copy outline.triangulate(random_outline(edit rng, grid)).mesh
  for _ in 0..30 {
    if rng.below(4) == 0 { mark_edge(edit mesh, rng.below(mesh.sides.size)) }
    point = random_point(edit rng, grid)
    has_way = model.has_way_to_bank(mesh, point)
    placed = put(edit mesh, point)
    if has_way { expect placed is some(id) and banks_at(mesh, id) > 0 }
  }

  _ = Surface(mesh)
}
