import random
import ./model
import ./samples { Grid, at, fine, random_point }

// There's one bank edge, which runs a meter north from the origin.
fn is_superseded(point: Point, shot: Point, reach: Reach) -> Bool {
  edge = BankEdge { start: at(0, 0), end: at(0, 1000), stretch: 0 }
  Sight([shot], [edge], reach).lowest_superseding(point, 0) is not none
}

test "exactly the reach counts, and heights play no part in it" {
  expect is_superseded(at(100, 0), at(3100, 4000, 9000), 5000)
  expect not is_superseded(at(100, 0), at(3100, 4001), 5000)
}

test "a bank edge hides what's behind it, even if the line only grazes its end" {
  expect not is_superseded(at(-100, 500), at(100, 500), 5000)
  expect not is_superseded(at(-100, 900), at(100, 1100), 5000)
  expect is_superseded(at(-100, 900), at(100, 1101), 5000)
}

test "a bank edge's own end is seen from either side, but not along the edge" {
  expect is_superseded(at(0, 0), each(at(100, 500), at(-100, 500), at(0, -100)), 5000)
  expect not is_superseded(at(0, 0), at(0, 1100), 5000)
}

test "the reach is exact at the limits of the coordinates" {
  far = 10_000_000_000
  (point, shot) = (at(-far, -far), at(far / 2, far))
  expect is_superseded(point, shot, each(25_000_000_000, Int.max_value()))
  expect not is_superseded(point, shot, 24_999_999_999)
}

// Edges that run on from one another, more or less straight, and that each point either way.
fn random_run(edit rng: random.Rng, grid: Grid, first_stretch: Size) -> List<BankEdge> {
  (step, wobble) = (1 + rng.below(grid.width / 4), 1 + rng.below(grid.width / 5))
  (east, north) = (rng.below(2 * step) - step, rng.below(2 * step) - step)
  var here = random_point(edit rng, grid), stretch = first_stretch, run = List<BankEdge>()
  for _ in 0..=rng.below(1 + rng.below(20)) {
    there = at(here.x + east + rng.below(wobble), here.y + north + rng.below(wobble))
    run.push(
      if rng.below(2) == 0 {
        BankEdge { start: here, end: there, stretch }
      } else {
        BankEdge { start: there, end: here, stretch }
      }
    )
    here = there
    stretch += rng.below(2)
  }

  run
}

test "the lowest shot in sight is the one that comparing everything finds" (seed: u64) {
  var rng = random.new(seed)
  grid = each(fine(15), fine(1000))
  edges = List
    .filled_by(1 + rng.below(each(3, 30)), run => random_run(edit rng, grid, 20 * run))
    .flat_map(run => run)
  shots = List.filled_by(rng.below(100), _ => random_point(edit rng, grid))
  reach = 1 + rng.below(grid.width)
  sight = Sight(shots, edges, reach)
  for _ in 0..10 {
    point = random_point(edit rng, grid)
    if shots.any(shot => shot.spot() == point.spot()) { continue }
    heights =
      model.superseding_heights(point, shots, edges.map(each => (each.start, each.end)), reach)
    expect sight.lowest_superseding(point, -1) == heights.min()

    early = sight.lowest_superseding(point, point.z)
    expect early == heights.min() or (early is some(z) and heights.has(z) and z <= point.z)
  }
}
