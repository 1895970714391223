import ./geometry { Coordinate }

test "any coordinate is printed in a form that reads back exactly" (millimeters: Coordinate) {
  expect read_millimeters(meters(millimeters)) == millimeters
}

test cubic_meters {
  999                           => "0.999"
  1_000                         => "1.000"
  2_666_666_666_666_666_666_666 => "2666666666666666666.666"
}

expect meters(-1_234_005) == "-1234.005"

test "half a millimeter is rounded to the even one" {
  expect ["0.0005", "0.0015", "2300.0025", "-0.0035"].filter_map(text => read_millimeters(text))
    == [0, 2, 2_300_002, -4]
}
