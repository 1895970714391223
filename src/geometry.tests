import ./samples { at }

test "a turn is twice the signed area" {
  expect turn(at(0, 0), at(4, 0), at(0, 3)) == 12
  expect turn(at(0, 0), at(0, 3), at(4, 0)) == -12
  expect turn(at(0, 0), at(2, 1), at(6, 3)) == 0
}

test "a segment includes its ends, and nothing beyond them" {
  expect at(each(0, 2, 4), 0).is_on(at(0, 0), at(4, 0))
  expect not at(each(-1, 5), 0).is_on(at(0, 0), at(4, 0))
  expect not at(2, 1).is_on(at(0, 0), at(4, 0))
}

test "a point is along a bank if it's within 50 mm, and between the ends" {
  expect at(500, each(-50, 0, 50)).is_along(at(0, 0), at(1000, 0))
  expect not at(500, each(-51, 51)).is_along(at(0, 0), at(1000, 0))
  expect not at(each(-1, 1001), 0).is_along(at(0, 0), at(1000, 0))
}

test "a triangle includes its edges" {
  expect at(each(0, 1, 2), 2).is_within(at(0, 0), at(4, 0), at(0, 4))
  expect not at(each(-1, 3), 2).is_within(at(0, 0), at(4, 0), at(0, 4))
}

test "segments that only touch don't cross" {
  expect crosses(at(0, 0), at(4, 4), at(0, 4), at(4, 0))
  expect not crosses(at(0, 0), at(4, 4), at(0, 4), at(2, 2))
  expect not crosses(at(0, 0), at(4, 4), at(1, 1), at(5, 5))
}

test "the circle test is exact to a millimeter at any size" {
  radius = each(5, 1_000_000, 9_999_999_999)
  (a, b, c) = (at(radius, 0), at(0, radius), at(-radius, 0))
  expect at(0, 1 - radius).is_in_circle(a, b, c)
  expect not at(0, -radius).is_in_circle(a, b, c)
  expect not at(0, -1 - radius).is_in_circle(a, b, c)
}

test "the circle test agrees with the distance from the center" {
  (x, y) = (each(-6..7), each(-6..7))
  expect at(x, y).is_in_circle(at(3, 4), at(-5, 0), at(4, -3)) == (x * x + y * y < 25)
}
