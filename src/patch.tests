import random
import ./bank_line
import ./model
import ./outline
import ./samples { Grid, at, coarse, fine, random_outline, random_survey, square }

fn check_random_survey(seed: u64, grid: Grid) {
  var rng = random.new(seed)
  before = outline.triangulate(random_outline(edit rng, grid))
  survey = random_survey(edit rng, grid)
  Patched { surface, point_ids } = patch(before, survey)
  for index, point in survey {
    if point_ids[index] is some(id) {
      expect surface.mesh.points[id] == point
    } else {
      expect not model.triangles(before.mesh).any(corners => model.holds(corners, point))
    }
  }

  for id, point in before.mesh.points {
    expect surface.mesh.points[id]
      == (survey.first_where(new => new.spot() == point.spot()) else point)
  }

  expect not model.has_overlap(surface.mesh)
  expect model.is_delaunay(surface.mesh)
  expect patch(before, survey.reversed()).surface == surface
}

test "every point of a survey ends up in the surface, or is outside the pond" (seed: u64) {
  check_random_survey(seed, each(fine(12), coarse(12), fine(100_000)))
}

test "a point isn't shut out because the rim has bent past it" {
  check_random_survey(each(0, 3_843_325_990_051_611_154), each(fine(12), coarse(12)))
}

test "a grid, where every cell's corners share a circle, can be patched in twice" {
  grid = List.filled_by(121, cell => at(cell % 11 * 100, cell / 11 * 100, cell))
  once = patch(Surface(square()), grid).surface
  expect once.mesh.triangle_count() == 200 and once.double_area() == 2_000_000
  expect patch(once, grid).surface == once
}

test "points rounded onto a slanted rim all divide it" {
  pond = outline.triangulate([at(0, 0), at(700_001, 412_347), at(0, 900_000)])
  crest = List.filled_by(98, step => at((700_001 * step + 48) / 97, (412_347 * step + 48) / 97))
  mesh = patch(pond, crest).surface.mesh
  expect mesh.points.size == 99 and mesh.sides.count(side => side.twin is none) == 99
}

// A pond that has a bank from the origin to `end`, as part of its rim or as a dike, and its
// stretch's number.
fn pond_with_bank(end: Point, is_rim: Bool) -> (Surface, Int) {
  start = at(0, 0)
  north = [at(end.x, 9 * end.x), at(0, 9 * end.x)]
  south = [at(0, -22_500), at(end.x, -22_500)]
  pond = if is_rim {
    outline.triangulate([start, end] + north)
  } else {
    bank_line.mark(outline.triangulate(south[..] + north), [start, end])
  }

  stretch = pond.mesh.stretches.find_where(
    line => Set.of([line.start, line.end].map(id => pond.mesh.points[id])) == Set.of([start, end])
  ) else panic("the line is a bank")

  (pond, stretch)
}

test "a bank runs through every point that's measured along it, in order" (seed: u64) {
  var rng = random.new(seed)
  (length, spread) = (each(25_000, 750_000), each(0, 1, 25, 50))
  rise = each(0, rng.below(length))
  (start, end) = (at(0, 0), at(length, rise))
  (empty, stretch) = pond_with_bank(end, is_rim: each(false, true))
  var pond = empty

  // The crest's points are at least 25 cm apart, so there's no doubt about their order.
  var crest = Set.of([start, end])
  for _ in 0..3 {
    var survey: List<Point> = [at(rng.below(25_000), 27_500 + rng.below(length))]
    for _ in 0..40 {
      x = 250 * rng.below(100)
      point = at(x, x * rise / length + rng.below(2 * spread + 1) - spread)
      is_near = model.ring_area([start, end, point]).abs() <= 50 * length
      if is_near and not crest.any(had => had.x == x) {
        crest.add(point)
        survey.push(point)
      }
    }

    pond = patch(pond, survey).surface
    expect model.route(pond.mesh, stretch, start) == crest.keys().sorted_by(point => point.x)
  }

  expect model.is_delaunay(pond.mesh)
}

// The floor's points are all more than 50 mm off the line, so nothing is in any point's way.
fn check_close_crest(seed: u64, is_rim: Bool) {
  var rng = random.new(seed)
  (start, end) = (at(0, 0), at(25_000, rng.below(2) * rng.below(25_000)))
  (length, spacing) = (10 + rng.below(1000), 1 + 24 * rng.below(2))
  (empty, stretch) = pond_with_bank(end, is_rim)
  var pond = empty, crest = Set.of([start, end])
  for _ in 0..8 {
    survey = List.filled_by(5, _ => {
      x = 9000 + rng.below(length) / spacing * spacing
      at(x, (x * end.y / end.x + rng.below(141) - 70) / spacing * spacing)
    })

    crest.extend(survey.filter(point => model.ring_area([start, end, point]).abs() <= 50 * end.x))
    pond = patch(pond, survey).surface
    route = model.route(pond.mesh, stretch, start)
    expect Set.of(route) == crest
    expect route.map(point => point.x * end.x + point.y * end.y).is_sorted()
  }

  expect model.is_delaunay(pond.mesh)
}

test "a crest's points join it in order, though they're closer than they're accurate" (seed: u64) {
  check_close_crest(seed, is_rim: each(false, true))
}

test "a point reaches its dike, though a corner in between is hidden behind another" {
  check_close_crest(17_731_467_287_610_196_344, is_rim: false)
}

test "a point reaches its dike, though two corners in a row are hidden" {
  check_close_crest(7_981, is_rim: each(false, true))
}

test "a crest that's surveyed with centimeters of error has its notch as the brim" (seed: u64) {
  var rng = random.new(seed)
  rise = rng.below(2) * rng.below(50_000)
  var pond = outline.triangulate([at(0, 0, 2000), at(50_000, rise, 2000), at(0, 90_000, 2000)])
  for month in 1..=3 {
    notch = 1 + rng.below(49)
    crest = List.filled_by(49, index => {
      (station, x) = (index + 1, 1000 * (index + 1) + rng.below(61) - 30)
      z = if station == notch { 1600 - 100 * month } else { 2000 }
      at(x, x * rise / 50_000 + rng.below(61) - 30, z)
    })

    Patched { surface, point_ids } = patch(pond, crest)
    expect point_ids.all(id => id is not none) and surface.brim() == crest[notch - 1]
    pond = surface
  }
}

test "a repeated point is inserted once" {
  expect patch(Surface(square()), [at(90, 500, 1), at(90, 500, 1)]).point_ids == [4, 4]
}

test "an empty survey changes nothing" {
  expect patch(Surface(square()), []).surface == Surface(square())
}

// The proof lets a point this near the outline be left out, so only this says that none is.
test "however the rim has been bent, a point of the first outline's pond is taken" (seed: u64) {
  var rng = random.new(seed)
  width = each(10, 100)
  grid = each(fine(width), coarse(width))
  (start, end) = (at(0, 0), grid.at(width, rng.below(width)))
  var pond = outline.triangulate([start, end, grid.at(width, 3 * width), grid.at(0, 3 * width)])
  for _ in 0..4 {
    survey = List.filled_by(12, _ => {
      x = rng.below(width + 1)
      grid.at(x, x * end.y / end.x + rng.below(6) - 2)
    })

    Patched { surface, point_ids } = patch(pond, survey)
    for index, point in survey {
      if model.ring_area([start, end, point]) >= 0 { expect point_ids[index] is not none }
    }

    pond = surface
  }
}
