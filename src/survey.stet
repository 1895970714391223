// Measured points, from a CSV file whose header names the columns x, y and z.
import csv
import ./geometry { Coordinate, Height, Point }
import ./units { read_millimeters }

// `lines` has the line of the file that each point is on.
pub data Survey { points: List<Point>, lines: List<Int> }

pub data SurveyError { line: Int, message: Text }

pub spec fn has_one_height_per_spot(survey: [Point]) -> Bool {
  every a in survey {
    every b in survey {
      if a.x == b.x and a.y == b.y { a.z == b.z }
    }
  }
}

const line_breaks = ascii_set("\r\n")

// Other columns are ignored, so it does no harm if their text isn't UTF-8.
pub fn parse(file: [u8]) -> Survey {
  claim if succeeds { has_one_height_per_spot(result.points) }

  read_rows(file.utf8_lossy()) catch csv.ParseError(e) {
    fail SurveyError { line: e.line, message: "{e.kind.message()}" }
  }
}

fn read_rows(text: Str) -> Survey {
  claim if succeeds { has_one_height_per_spot(result.points) }

  // `named_reader` would refuse a name that's repeated among the other columns.
  var reader = csv.reader(text, ',')
  names: List<Text> = if next_row(edit reader) {
    reader.row.map(name => name.trim().lower_ascii())
  } else {
    []
  }

  x = column(names, "x", reader.line)
  y = column(names, "y", reader.line)
  z = column(names, "z", reader.line)

  var survey = Survey { points: [], lines: [] }
  while next_row(edit reader) {
    if reader.row.size != names.size {
      fail csv.ParseError { line: reader.line, kind: :wrong_cell_count }
    }

    survey.points.push(Point {
      x: coordinate(reader, x),
      y: coordinate(reader, y),
      z: height(reader, z),
    })

    survey.lines.push(reader.line)
  }

  refuse_conflicts(survey)
  survey
}

// CSV lets a quoted cell hold line breaks, but two ditto marks would then swallow the shots between
// them. The first such cell opens on its row's first line, whatever goes wrong on a later one.
fn next_row(edit reader: csv.Reader) -> Bool {
  has_row = reader.next() catch e {
    if e.line > reader.line { fail runaway_cell(reader) }
    fail e
  }

  if has_row and reader.row.any(cell => cell.find_in(line_breaks) is not none) {
    fail runaway_cell(reader)
  }

  has_row
}

fn runaway_cell(reader: csv.Reader) -> SurveyError {
  SurveyError { line: reader.line, message: "a quoted cell runs past the end of its line" }
}

// Two heights for one spot are likely a mistyped coordinate, so neither is chosen.
fn refuse_conflicts(survey: Survey) {
  claim succeeds == has_one_height_per_spot(survey.points)

  if find_conflict(survey.points) is some((first, second)) {
    message = "line {survey.lines[first]} gives another height for the same spot"
    fail SurveyError { line: survey.lines[second], message }
  }
}

// The positions of the first two points that give different heights for one spot.
pub fn find_conflict(points: [Point]) -> (Int, Int)? {
  claim (result is none) == has_one_height_per_spot(points)

  var firsts = Map<(Int, Int), Int>()
  for at, point in points {
    invariant every spot, first in firsts { points.get(first)?.spot() == spot }
    invariant every done in points[..at] {
      firsts.get(done.spot()) is some(first) and points[first].z == done.z
    }

    first = firsts.get_or_insert(point.spot(), at)
    if points[first].z != point.z { return (first, at) }
  }

  none
}

data Column { name: Text, at: Size }

fn column(names: [Text], name: Text, line: Int) -> Column {
  at = names.find(name)
    else fail SurveyError { line, message: "the header has no column named {name}" }
  if names[at + 1..].has(name) {
    fail SurveyError { line, message: "two columns are named {name}" }
  }

  Column { name, at }
}

fn coordinate(reader: csv.Reader, column: Column) -> Coordinate {
  number = read_millimeters(reader.row[column.at]) else fail bad_number(reader, column, "10,000 km")
  Coordinate.of(number) else fail bad_number(reader, column, "10,000 km")
}

fn height(reader: csv.Reader, column: Column) -> Height {
  number = read_millimeters(reader.row[column.at]) else fail bad_number(reader, column, "10 km")
  Height.of(number) else fail bad_number(reader, column, "10 km")
}

fn bad_number(reader: csv.Reader, column: Column, limit: Str) -> SurveyError {
  message = "{column.name} must be a number of meters, within {limit} of 0"
  SurveyError { line: reader.line, message }
}
