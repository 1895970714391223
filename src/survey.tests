import random
import ./samples { at }

test "columns are found by name, whatever else a spreadsheet adds" {
  survey =
    parse("\u{feff}Name, Z ,X,Y\r\n\"a, b\",2300.25,560000,7400000.0004\r\n\r\nc,-1, 2,3\r\n")
  expect survey.points == [at(560_000_000, 7_400_000_000, 2_300_250), at(2000, 3000, -1000)]
  expect survey.lines == [2, 4]
}

test "a name in Latin-1 does no harm" {
  expect parse(concat(["x,y,z,name\n1,2,3,se", [0xf1], "al"])).points == [at(1000, 2000, 3000)]
}

test "other columns may share a name" {
  expect parse("x,sd,y,sd,z,SD\n1,0.01,2,0.01,3,0.02").points == [at(1000, 2000, 3000)]
}

const runs_past = "a quoted cell runs past the end of its line"

fn quoted(cell: Str) -> Text { "\"{cell.replace("\"", "\"\"")}\"" }

test "other columns change nothing, unless they hold a line break" (
  others: List<(u8, Text, Text)>,
) {
  var names: List<Text> = ["x", "y", "z"], cells: List<Text> = ["1", "2", "3"]
  for (place, name, cell) in others {
    if name.trim().lower_ascii() is "x" | "y" | "z" { continue }
    column = Int(place) % (names.size + 1)
    names.insert(column, quoted(name))
    cells.insert(column, quoted(cell))
  }

  rows = [names.join(","), cells.join(",")]
  if rows.find_where(row => row.has('\n') or row.has('\r')) is some(broken) {
    expect parse(rows.join("\n")) fails SurveyError { line: broken + 1, message: runs_past }
  } else {
    expect parse(rows.join("\n")).points == [at(1000, 2000, 3000)]
  }
}

test "a survey may be empty, but needs its header" {
  expect parse("x,y,z").points.is_empty()
  expect parse(each("", "1,2,3")) fails SurveyError {
    line: 1,
    message: "the header has no column named x",
  }

  expect parse("x,y,z,Z\n1,2,3,4") fails SurveyError { line: 1, message: "two columns are named z" }
}

test "a bad row is refused by its line" {
  row = each("1,2", "1,2,3,5", "1,2,", "1,2,inf", "1,2,10000.001", "-10000000.001,2,3")
  expect parse("x,y,z\n10000000,-10000000,10000\n{row}") fails SurveyError { line: 3, .. }
}

test "a survey may repeat a point, but not with another height" {
  expect parse("x,y,z\n9,5,1\n9,5,1").points.size == 2
  expect parse("x,y,z\n9,5,1\n7,7,0\n9,5,2") fails SurveyError {
    line: 4,
    message: "line 2 gives another height for the same spot",
  }
}

// Each line has a shot, between two notes that a person might have typed.
test "every line's shot is read, or the first line that can't be is named" (seed: u64) {
  var rng = random.new(seed)
  ending = each("\n", "\r\n", "\n\n")
  sound: List<Text> = ["", "salt", "\"\"", "\"a, b\"", "\"5\"\" pipe\""]
  unsound: List<Text> = ["\"", "\"wet", "dry\"", "\"\"\"", "\"a\rb\""]
  var text = "", shots = List<Point>(), first_unsound: Int? = none
  for row in 0..1 + rng.below(6) {
    (first, last) = (rng.below(30), rng.below(30))

    // A line with two stray quotes could be one long cell, so there's one at most.
    before = unsound.get(first) else sound[first % sound.size]
    after = if first >= unsound.size and last < unsound.size { unsound[last] } else { "" }
    if min(first, last) < unsound.size { first_unsound = first_unsound else text.count("\n") + 1 }

    text.add("{before},{if row == 0 { "x,y,z" } else { "{row},0,0" }},{after}{ending}")
    if row > 0 { shots.push(at(1000 * row, 0)) }
  }

  survey = parse(text) catch e {
    expect e.line == first_unsound
    return
  }

  expect survey.points == shots and first_unsound is none
}
