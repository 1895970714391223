import random
import ./model
import ./patch { patch }
import ./samples { at, coarse, fine, random_diked_pond, random_point, sparse }

test "exactly the distance counts, in a straight line, and heights play no part in it" {
  shots = [at(30, 40, 9000), at(-50, 0, 1), at(30, 41, 2), at(0, 51, 3), at(40, 40, 4)]
  expect land(shots, [at(0, 0)], 50) == [at(0, 0, 9000), at(0, 0, 1)] + shots[2..]
}

test "the nearest point wins, and ties go to the least x and then y" {
  (points, winner) = each(
    ([at(-20, 0), at(19, 0)], at(19, 0)),
    ([at(-3, 4), at(3, -4)], at(-3, 4)),
    ([at(3, -4), at(3, 4)], at(3, -4)),
  )
  expect land([at(0, 0)], each(points.sorted_by(p => p.y), points.sorted_by(p => -p.y)), 50)
    == [winner]
}

test "shots don't snap to each other, and an empty survey stays empty" {
  shots: List<Point> = each([at(60, 0), at(61, 0)], [])
  expect land(shots, [at(0, 0)], 50) == shots
}

test "shots land at the limits of the coordinates" {
  far = 10_000_000_000
  expect land([at(far, far), at(600 - far, 800 - far)], [at(-far, -far)], 1000)
    == [at(far, far), at(-far, -far)]
}

test "each shot lands where comparing everything puts it" (seed: u64) {
  var rng = random.new(seed)
  grid = each(fine(15), coarse(30), fine(5000))
  points = List.filled_by(1 + rng.below(200), _ => random_point(edit rng, grid))
  shots = List.filled_by(30, _ => random_point(edit rng, grid))
  distance = 1 + rng.below(each(5, 1000))
  expect land(shots, points, distance) == shots.map(shot => model.landing(shot, points, distance))
}

// The proof lets a point by the rim be skipped, so only this says that a snapped one never is.
test "reshooting every stake changes only heights, even from outside the pond" (seed: u64) {
  var rng = random.new(seed)
  pond = random_diked_pond(edit rng, sparse(each(5, 30)))
  stakes = pond.mesh.points.map(point => Point { ..point, z: rng.below(100) })
  shots = stakes.map(p => at(p.x + rng.below(71) - 35, p.y + rng.below(71) - 35, p.z))
  revised = patch(pond, land(shots, pond.mesh.points, 50)).surface.mesh
  expect revised.points == stakes and revised.sides == pond.mesh.sides
}
