import random
import ./model
import ./outline
import ./patch { patch }
import ./samples { at, fine, random_pond, square }

test "a flat square meter is dry at its own level, and then holds a liter per millimeter" {
  expect holdings(facets_of(Surface(square())), [-5, 0, 1, 250]) == [
    Holding { level: -5, liters: 0, square_millimeters: 0 },
    Holding { level: 0, liters: 0, square_millimeters: 0 },
    Holding { level: 1, liters: 1, square_millimeters: 1_000_000 },
    Holding { level: 250, liters: 250, square_millimeters: 1_000_000 },
  ]
}

test "a pyramid holds a third of its base times its height" {
  rim = outline.triangulate([at(0, 0), at(6000, 0), at(6000, 6000), at(0, 6000)])
  pit = patch(rim, [at(3000, 3000, -3000)]).surface
  expect holdings(facets_of(pit), [-2000, -1000, 0]).map(row => row.liters)
    == [1333, 10_667, 36_000]
}

test "any pond agrees with the model, to the nearest liter" (seed: u64) {
  var rng = random.new(seed)
  pond = random_pond(edit rng, fine(100_000))
  triangles = model.triangles(pond.mesh)
  levels: List<Height> = List.filled_by(8, _ => rng.below(24) - 1)
  for holding in holdings(facets_of(pond), levels.sorted()) {
    var area = 0.0, volume = 0.0
    for corners in triangles {
      (wet_area, brine) = model.brine_over(corners, holding.level)
      area += wet_area
      volume += brine
    }

    expect (F64(Int(holding.liters)) - volume / 1e6).abs() < 0.5001

    // A share is right to a billionth, which is 10 square millimeters here, and the sum is cut
    // to 1.
    expect (F64(Int(holding.square_millimeters)) - area).abs() <= 11
  }
}
