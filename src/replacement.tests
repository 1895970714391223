import random
import ./bank_line
import ./level_table { LevelTable }
import ./model
import ./outline
import ./patch { patch }
import ./samples { at, coarse, fine, random_diked_pond, random_survey, sparse, square }

fn resurvey(pond: Surface, survey: [Point], reach: Reach) -> Replaced {
  replace_floor(patch(pond, survey).surface, survey, reach)
}

// The square meter, with a dike across it at x = 500. The dike's ends and middle are at height 0.
fn halved() -> Surface {
  bank_line.mark(Surface(square()), [at(500, 0), at(500, 500), at(500, 1000)])
}

test "month after month, the old points fare as the model says" (seed: u64) {
  var rng = random.new(seed)
  grid = each(sparse(9), coarse(30), fine(100_000))
  var pond = random_diked_pond(edit rng, grid)
  for month in 0..3 {
    survey = random_survey(edit rng, grid).map(point => Point { ..point, z: point.z + 8 * month })
    reach = grid.spacing * (1 + rng.below(1 + rng.below(grid.width)))
    plain = patch(pond, survey).surface
    Replaced { surface, old_points } = replace_floor(plain, survey, reach)

    (points, rises, left) = model.replaced(pond.mesh, plain.mesh, survey, reach)
    expect surface.mesh.points == points and model.is_delaunay(surface.mesh)
    expect old_points.raised.map(raise => (raise.point, raise.rise)) == rises
    expect old_points.retired == plain.mesh.points.size - points.size and old_points.left == left

    expect bank_map(surface.mesh) == bank_map(plain.mesh)
    pond = surface
  }
}

fn bank_map(mesh: Mesh) -> Set<((Int, Int), (Int, Int), Int, Bool)> {
  Set.of(
    model.bank_edges(mesh).map(((a, b, stretch, is_rim)) => (a.spot(), b.spot(), stretch, is_rim))
  )
}

test "a survey on one side of a dike leaves the other side alone" {
  pond = patch(halved(), [at(400, 400), at(600, 400)]).surface
  Replaced { surface, old_points } = resurvey(pond, [at(440, 300)], 5000)
  expect old_points == OldPoints { retired: 1, raised: [], left: 1 }
  expect surface.mesh.points.has(at(600, 400)) and not surface.mesh.points.has(at(400, 400))
}

test "a dike is raised to the lowest point that supersedes it, but not where it meets the rim" {
  expect resurvey(halved(), [at(300, 500, 40), at(700, 500, 30)], 5000).old_points.raised
    == [Raise { point: at(500, 500), rise: 30 }]
  expect resurvey(halved(), [at(300, 500, 40), at(700, 500, each(0, -1))], 5000).old_points.raised
    == []
}

test "a bank point that the survey measures isn't raised" {
  survey = [at(300, 500, 40), at(500, 500, 0), at(510, 700, 0)]
  expect resurvey(halved(), survey, 5000).surface == patch(halved(), survey).surface
}

test "a point that's skipped or joins a bank supersedes nothing, nor does an empty survey" {
  pond = patch(halved(), [at(400, 400)]).surface
  survey: List<Point> = each([at(-100, 400, 9)], [at(450, 400, 9)], [at(50, 400, 9)], [])
  expect resurvey(pond, survey, 5000) == Replaced {
    surface: patch(pond, survey).surface,
    old_points: OldPoints { retired: 0, raised: [], left: 1 },
  }
}

test "a point that's measured again supersedes its neighbors, even at its old height" {
  pond = patch(Surface(square()), [at(400, 400), at(600, 400)]).surface
  expect resurvey(pond, [at(600, 400)], 200).surface.mesh.points == square().points + [at(600, 400)]
}

test "a bank hides a point by where it stands after the survey" {
  pond =
    patch(bank_line.mark(Surface(square()), [at(500, 200), at(500, 800)]), [at(520, 100)]).surface
  shot = at(520, 900)
  expect resurvey(pond, [shot], 5000).old_points.retired == 1
  expect resurvey(pond, [shot, at(520, 500)], 5000).old_points.retired == 0
}

test "six monthly surveys of a rising floor leave one pool, and no more brine than there is" {
  var rng = random.new(6)
  rim = [(0, 0), (304, 0), (304, 124), (0, 124)].map(((x, y)) => at(1000 * x, 1000 * y, 1000))
  toe = [(2, 2), (302, 2), (302, 122), (2, 122), (2, 2)].map(((x, y)) => at(1000 * x, 1000 * y))
  var pond = bank_line.mark(outline.triangulate(rim), toe)
  for month in 1..=6 {
    (east, north) = (8000 + rng.below(8000), 8000 + rng.below(8000))
    survey = List.filled_by(90, cell => {
      at(east + 20_000 * (cell % 15), north + 20_000 * (cell / 15), 30 * month)
    })

    pond = resurvey(pond, survey, 20_000).surface
  }

  // The brine is a frustum, 820 mm deep, from 300 by 120 m up to 304 by 124 m.
  table = LevelTable(pond, 10, none)
  expect table.holdings[0].level == 180 and table.pool_changes[1..].all(row => row.count == 1)
  expect table.holdings.last()?.liters == 30_213_173
}
