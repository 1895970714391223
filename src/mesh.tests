import ./samples { at, mark_edge, square }

fn defects_after(damage: fn(edit List<Side>)) -> List<Text> {
  var sides = copy square().sides
  damage(edit sides)
  _ = Mesh(square().points, sides, square().stretches) catch e { return e.messages }
  []
}

test "triangles that share an edge are linked, and the rest is rim" {
  mesh = square()
  expect mesh.sides[2] == Side { from: 2, to: 0, twin: 3 }
  expect mesh.sides[3] == Side { from: 0, to: 2, twin: 2 }
  expect mesh.rim() == [0, 1, 4, 5]
  expect mesh.rim().all(side => mesh.sides[side].is_bank())
}

test "a link that goes one way is reported from both ends" {
  expect defects_after((edit sides) => sides[3].twin = none) == [
    "triangle 0, side 2: its neighbor doesn't link back",
    "triangle 1, side 0: it has no neighbor, but isn't marked as a bank",
  ]
}

test "a link to nowhere is reported" {
  expect defects_after((edit sides) => sides[0].twin = 6)
    == ["triangle 0, side 0: its neighbor doesn't exist"]
}

test "mutual links between different edges are reported" {
  messages = defects_after((edit sides) => {
    sides[0].twin = 4
    sides[4].twin = 0
  })

  expect messages == [
    "triangle 0, side 0: its neighbor links back from a different edge",
    "triangle 1, side 1: its neighbor links back from a different edge",
  ]
}

test "a bank has to be marked on both sides" {
  expect defects_after((edit sides) => sides[2].stretch = 0) == [
    "triangle 0, side 2: its neighbor has a different bank mark",
    "triangle 1, side 0: its neighbor has a different bank mark",
  ]
}

test "bad corners are reported" {
  expect defects_after((edit sides) => sides[1].from = 4) == [
    "triangle 0, side 0: it doesn't end where the next side starts",
    "triangle 0, side 1: it starts at a point that doesn't exist",
  ]
  expect defects_after((edit sides) => sides[0].to = 0)
    == ["triangle 0, side 0: it starts and ends at the same point"]
}

fn triangles(mesh: Mesh) -> List<List<Int>> {
  mesh.sides.chunks(3).map(sides => sides.map(side => Int(side.from)))
}

fn inner_banks(mesh: Mesh) -> List<(Int, Int)> {
  marked = mesh.sides.filter(side => side.is_bank() and side.twin is not none)
  marked.map(side => (Int(side.from), Int(side.to))).sorted()
}

test "a flip swaps the diagonal" {
  var mesh = square()
  mesh.flip(2)
  expect triangles(mesh) == [[3, 1, 2], [0, 1, 3]]
}

test "a split makes three triangles of one" {
  var mesh = square()
  mesh.split_triangle(0, at(700, 200))
  expect triangles(mesh) == [[0, 1, 4], [0, 2, 3], [1, 2, 4], [2, 0, 4]]
}

test "both halves of a divided bank are banks" {
  var mesh = square()
  mark_edge(edit mesh, 2)
  mesh.divide_edge(each(2, 3), at(500, 500))
  expect mesh.triangle_count() == 4
  expect inner_banks(mesh) == [(0, 4), (2, 4), (4, 0), (4, 2)]
}

test "dividing the rim adds one triangle" {
  var mesh = square()
  mesh.divide_edge(0, at(500, 0))
  expect triangles(mesh) == [[0, 4, 2], [0, 2, 3], [1, 2, 4]]
  expect mesh.rim().map(side => mesh.sides[side].from) == [0, 4, 1, 2, 3]
}

test "a merge undoes a split, and fills the gaps with the last triangles" {
  var mesh = square()
  mesh.split_triangle(0, at(700, 200))
  mesh.split_triangle(3, at(200, 700))
  mesh.merge_triangles(2)
  expect triangles(mesh) == [[0, 1, 2], [0, 2, 5], [2, 3, 5], [3, 0, 5]]
  expect Mesh(mesh.points, mesh.sides, mesh.stretches) == mesh

  mesh.merge_triangles(5)
  expect mesh.without_points([false, false, false, false, true, true]) == square()
}

test "the points after a dropped one are numbered afresh, in triangles and in banks" {
  var mesh = square()
  mesh.split_triangle(0, at(700, 200))
  mesh.split_triangle(3, at(200, 700))
  mark_edge(edit mesh, 5)
  mesh.merge_triangles(2)
  fewer = mesh.without_points([false, false, false, false, true, false])
  expect fewer.points == square().points + [at(200, 700)]
  expect triangles(fewer) == [[0, 1, 2], [0, 2, 4], [2, 3, 4], [3, 0, 4]]
  expect fewer.stretches == square().stretches + [MarkedStretch { start: 4, end: 0 }]
}
