import random
import ./model
import ./outline
import ./patch { patch }
import ./samples {
  Grid, at, coarse, fine, random_diked_pond, random_point, random_pond, random_survey, sparse,
  square,
}

test "a line is marked unless it cuts a bank, and outlasts later surveys" (seed: u64) {
  var rng = random.new(seed)
  grid = each(coarse(12), fine(100_000))
  (near, far) = (-125, grid.width * grid.spacing + 125)
  rim = outline.triangulate([at(near, near), at(far, near), at(far, far), at(near, far)])
  var pond = patch(rim, random_survey(edit rng, grid)).surface
  for _ in 0..8 {
    a = pond.mesh.points[rng.below(pond.mesh.points.size)]
    b = pond.mesh.points[rng.below(pond.mesh.points.size)]
    if model.cuts_a_bank(pond.mesh, a, b) {
      expect mark(pond, [a, b]) fails Blocked { at: 1, obstacle: :crosses_bank }
    } else {
      had = pond.mesh.stretches.size
      pond = mark(pond, [a, b])
      expect model.is_banked(pond.mesh, a, b)
      for added in pond.mesh.stretches[had..] {
        expect [added.start, added.end].all(id => model.is_on(pond.mesh.points[id], a, b))
      }
    }
  }

  expect model.is_delaunay(pond.mesh) and not model.has_overlap(pond.mesh)
  expect patch(pond, random_survey(edit rng, grid)).surface.mesh.stretches == pond.mesh.stretches
}

test "banks can cross at a point that's rounded onto the first" {
  pond = mark(Surface(square()), [at(0, 100), at(1000, 433)])
  crossed = mark(pond, [at(500, 0), at(500, 267), at(500, 1000)]).mesh
  expect crossed.sides.count(side => side.is_bank() and crossed.points[side.from] == at(500, 267))
    == 4
}

test "a line may follow the rim in either direction" {
  line: List<Point> = [at(0, 0), at(1000, 0), at(1000, 1000)]
  expect mark(Surface(square()), each(line, line.reversed())) == Surface(square())
}

test "a line may not leave the pond" {
  pond = outline.triangulate([
    at(0, 0),
    at(900, 0),
    at(900, 300),
    at(300, 300),
    at(300, 900),
    at(0, 900),
  ])
  expect mark(pond, [at(100, 100), at(800, 800)]) fails Blocked { at: 1, obstacle: :outside }
  expect mark(pond, [each(at(800, 100), at(900, 300)), at(100, 800)]) fails Blocked {
    at: 1,
    obstacle: :leaves_pond,
  }
}

test "in a pond with bays, any line is refused or leaves a sound surface" (seed: u64) {
  var rng = random.new(seed)
  grid = each(fine(12), fine(100), coarse(12), coarse(100), fine(100_000))
  var pond = random_pond(edit rng, grid)
  for _ in 0..10 {
    line = [random_point(edit rng, grid), random_point(edit rng, grid)]
    had = pond.mesh.stretches.size
    pond = mark(pond, line) catch _ { continue }
    expect pond.mesh.points.has(line[1])
    if model.is_joined(pond.mesh, had, line[0], line[1]) {
      expect pond.mesh.stretches.size == had
    } else {
      expect model.is_banked(pond.mesh, line[0], line[1])
    }
  }

  expect model.is_delaunay(pond.mesh) and not model.has_overlap(pond.mesh)
}

// The old points are all exactly on the line or far from it, so nothing is in any shot's way.
test "old points change nothing about which shots join a line's bank" (seed: u64) {
  var rng = random.new(seed)
  grid = sparse(7)
  rim = outline.triangulate([grid.at(-1, -1), grid.at(7, -1), grid.at(7, 7), grid.at(-1, 7)])
  floor = patch(rim, random_survey(edit rng, grid)).surface
  (a, b) = (random_point(edit rng, grid), random_point(edit rng, grid))
  if a.spot() == b.spot() { return }
  pond = mark(floor, [a, b])
  for point in pond.mesh.points {
    if not model.is_on(point, a, b) { continue }

    // Each shot is square across from a point of the bank, or within a millimeter of that.
    offset = rng.below(21) - 10
    shot = at(
      point.x + offset * (b.y - a.y) / grid.spacing + rng.below(2),
      point.y - offset * (b.x - a.x) / grid.spacing,
    )
    expect model.is_floor(patch(pond, [shot]).surface.mesh, shot) == not model.is_near(shot, a, b)
  }
}

// The lines run between few spots, so they often overlap, or pass through each other's points.
test "marking any line again changes nothing, whatever has been measured since" (seed: u64) {
  var rng = random.new(seed)
  grid = Grid { width: each(3, 5), spacing: each(60, 1000) }
  far = grid.width - 1
  corners: List<Point> = [at(0, 0), grid.at(far, 0), grid.at(far, far), grid.at(0, far)]
  var pond = outline.triangulate(corners), lines: List<List<Point>> = [corners]
  for _ in 0..8 {
    line = List.filled_by(2 + rng.below(2), _ => Point { ..random_point(edit rng, grid), z: 0 })
    pond = mark(pond, line) catch _ { continue }
    lines.push(line)
    shots = List.filled_by(4, _ => {
      x = grid.spacing * rng.below(2 * far + 1) / 2 + rng.below(61) - 30
      at(x, grid.spacing * rng.below(2 * far + 1) / 2 + rng.below(61) - 30)
    })

    pond = patch(pond, shots).surface
    for marked in lines {
      expect mark(pond, if rng.below(2) == 0 { copy marked } else { marked.reversed() }) == pond
    }
  }
}

test "a line between any two points of one stretch changes nothing" (seed: u64) {
  var rng = random.new(seed)
  pond = random_diked_pond(edit rng, each(fine(100), coarse(12)))
  for _ in 0..10 {
    stretch = rng.below(pond.mesh.stretches.size)
    points = model.route(pond.mesh, stretch, pond.mesh.points[pond.mesh.stretches[stretch].start])
    expect mark(pond, List.filled_by(3, _ => points[rng.below(points.size)])) == pond
  }
}

// An earlier version saved a dike like this if it was marked through an old point.
test "a bent dike that's saved as two stretches isn't doubled by a line from end to end" {
  dike = mark(Surface(square()), [at(500, 0), at(500, 400), at(500, 1000)])
  bent = patch(dike, [at(530, 200), at(470, 700)]).surface
  expect mark(bent, [at(500, 0), at(500, 1000)]) == bent
}

test "any other line beside an old bank makes a second one" {
  dike = mark(Surface(square()), [at(500, 0), at(each(530, 560), 400), at(500, 1000)])
  expect mark(dike, [at(500, 0), at(500, 1000)]).mesh.stretches.size == dike.mesh.stretches.size + 1
}

test "a line may cross every triangle around a point" {
  grid = sparse(200)
  rim = outline.triangulate([
    grid.at(-99, -99),
    grid.at(99, -99),
    grid.at(99, 99),
    grid.at(-99, 99),
  ])
  pond = patch(rim, [grid.at(-10, -1), grid.at(10, -1), grid.at(0, 5), grid.at(0, 1)]).surface
  expect model.triangles(pond.mesh).count(corners => corners.has(grid.at(0, 1))) == 3

  east = each(-99, 99)
  (a, b) = (grid.at(east, 0), grid.at(-east, 0))
  marked = mark(pond, [a, b]).mesh
  expect model.is_banked(marked, a, b) and model.is_delaunay(marked)
}
