import ./model
import ./samples { at }

test "every order and tie of heights agrees with cutting the triangle at the shoreline" {
  heights = [each(-3, 0, 7), each(-3, 0, 7), each(-3, 0, 7)]
  corners = [at(0, 0, heights[0]), at(50, 10, heights[1]), at(20, 30, heights[2])]
  facet = Facet(corners[0], corners[1], corners[2])
  for level in -4..=8 {
    (area, volume) = model.brine_over(corners, level)
    expect (F64(Int(facet.wet_area(level))) / 2e9 - area).abs() < 1e-6
    expect (F64(Int(facet.volume(level))) / 6e9 - volume).abs() < 1e-6
  }
}

test "the largest triangle doesn't overflow" {
  (far, high) = (10_000_000_000, 10_000_000)
  facet = Facet(at(-far, -far, -high), at(far, -far, -high), at(far, far, high))
  expect facet.volume(high) / volume_per_liter == 2_666_666_666_666_666_666_666
  expect 0 < facet.volume(1 - high) < facet.volume(high - 1) < facet.volume(high)
}
