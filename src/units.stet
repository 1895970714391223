// People read and write meters. The program counts in millimeters.
import ./geometry { Point }

pub type Meters = Decimal(3)

// Reads a number of meters, and rounds it to the nearest millimeter.
pub fn read_millimeters(text: Str) -> Int? {
  Meters.from_float(try text.trim().to_float(), :half_even)?.units
}

pub fn meters(millimeters: Int) -> Text { thousandths(millimeters) }

pub fn cubic_meters(liters: i128) -> Text { thousandths(liters) }

// Rounds half up, to three places.
pub fn square_meters(square_millimeters: i128) -> Text {
  thousandths((square_millimeters + 500) / 1000)
}

// A point as the three cells x, y and z of a CSV row.
pub fn point_cells(point: Point) -> Text { "{meters(point.x)},{meters(point.y)},{meters(point.z)}" }

// Where a point is, with no comma, so that it fits in one cell.
pub fn spot_text(point: Point) -> Text { "({meters(point.x)} {meters(point.y)})" }

fn thousandths(count: i128) -> Text {
  sign = if count < 0 { "-" } else { "" }
  "{sign}{count.abs() / 1000}.{Int(count.abs() % 1000).zero_pad(3)}"
}

expect meters(2_300_050) == "2300.050" and meters(-7) == "-0.007" and meters(0) == "0.000"
expect square_meters(1_499) == "0.001" and square_meters(1_500) == "0.002"
expect read_millimeters(" 7401234.567") == 7_401_234_567 and read_millimeters("-0.0126") == -13
expect read_millimeters("nan") is none and read_millimeters("1e99") is none
