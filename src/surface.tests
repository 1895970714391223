import ./geometry { Point }
import ./mesh { Side }
import ./model
import ./samples { at, square }

fn defects(points: [Point], triangles: [[Size; 3]]) -> List<Text> {
  cover_defects(Mesh.of_triangles(copy points, triangles))
}

const fan: [[Size; 3]] = [[0, 1, 4], [1, 2, 4], [2, 3, 4], [3, 0, 4]]

test "a sound mesh is a surface, and an empty one isn't" {
  expect Surface(square()).mesh.triangle_count() == 2
  expect Surface(Mesh([], [], [])) fails Defects { messages: ["there are no triangles"] }
}

test "a flat or folded triangle is reported" {
  expect defects(square().points + [at(500, 1)], fan).is_empty()
  expect defects(square().points + [at(500, 0)], fan) == ["triangle 0 has no area"]
  expect defects(square().points + [at(500, -1)], fan)
    == ["triangle 0 is folded over: its corners run clockwise"]
}

test "a stray point is reported" {
  expect defects(square().points, [[0, 1, 2]]) == ["point 3 is in no triangle"]
}

test "unlinked triangles that lie on each other are reported" {
  expect defects(square().points, [[0, 1, 2], [0, 1, 3]])
    == ["the rim isn't one loop: there's a hole, a slit or a separate piece"]
}

test "triangles that fold back into a pocket are reported" {
  pocket: List<[Size; 3]> = [[0, 1, 2], [0, 2, 1]]
  var sides = copy Mesh.of_triangles(square().points, pocket).sides
  if each(false, true) {
    for side in [0, 5] { sides[side] = Side { ..sides[side], twin: none, stretch: 0 } }
  }

  expect rim_defects(Mesh(square().points, sides, [])) == ["the rim encloses nothing"]
}

test "a spiral that overlaps itself is reported, though each triangle is sound" {
  points = [at(0, 0), at(9, 0), at(-5, 9), at(-5, -9), at(9, each(0, 3))]
  messages = defects(points, [[0, 1, 2], [0, 2, 3], [0, 3, 4]])
  expect messages is [only] and only.starts_with("the rim meets itself")
}

test "wherever a fan's corners are moved, the check accepts no overlap" {
  var accepted = 0
  for choice in 0..25.pow(4) {
    spokes =
      [1, 25, 625, 15_625].map(place => at(choice / place % 5 - 2, choice / place / 5 % 5 - 2))
    mesh = Mesh.of_triangles(spokes + [at(0, 0)], fan[..3])
    if not cover_defects(mesh).is_empty() { continue }
    accepted += 1
    expect not model.has_overlap(mesh)
  }

  expect accepted > 10_000
}

test "a bank whose edge is gone is reported" {
  mesh = square()
  expect bank_defects(
    Mesh(mesh.points, mesh.sides, mesh.stretches + [MarkedStretch { start: 1, end: 3 }])
  ) == ["bank 4 doesn't run unbroken from point 1 to point 3"]
}

test "a divided bank has to stay within 50 mm of its line" {
  var mesh = square()
  mesh.divide_edge(0, at(500, 50))
  expect bank_defects(mesh).is_empty()
  mesh.divide_edge(0, at(400, 51))
  expect bank_defects(mesh) == ["bank 0 strays from its line at point 5"]
}
