// These tests run the real main on a simulated machine.
import crc
import server/scenarios {
  CommandResult, check_all_or_nothing, check_concurrent, read_file, read_file_bytes, run_command,
  write_file,
}
import ./samples
import ./surface { Surface }
import ./surface_file

fn square_file() -> List<u8> {
  surface_file.encode(Surface(samples.square())) catch _ { panic("the square is sound") }
}

// A pond of 30 m by 10 m, whose banks are 1 m high.
const outline_csv = "x,y,z\n0,0,1\n30,0,1\n30,10,1\n0,10,1\n"

fn refused(message: Str) -> CommandResult {
  CommandResult { exit_code: 1, stderr: "brine: {message}\n" }
}

fn refused_as_outside(survey: Str, line: Int) -> CommandResult {
  refused(
    "{survey}: line {line}: the point is outside the pond\n"
      + "brine: {survey}: to leave such points out, add --skip-outside"
  )
}

fn refused_as_input(out: Str) -> CommandResult {
  refused("{out}: it's an input, so choose another name for --out")
}

// Starts with a square meter as square.bps, and the outline as outline.csv.
fn with_tool(scene: fn()) {
  scenarios.run(
    main,
    autostart: false,
    files: [("square.bps", square_file()), ("outline.csv", outline_csv)],
    scene,
  )
}

// Two hollows, 1 m and 0.7 m deep, with a sill between them that's 0.4 m below the banks.
const survey_csv = "x,y,z\n10,5,0\n15,5,0.6\n20,5,0.3\n"

// Starts with the outline as pond.bps, and the survey as survey.csv.
fn with_pond(scene: fn()) {
  with_tool(() => {
    write_file("survey.csv", survey_csv)
    expect run_command("new outline.csv -o pond.bps").exit_code == 0
    scene()
  })
}

// Rows that a test can add to the hectare's floor. One is 3 cm from the dike, and one exactly on
// it.
const beside_dike = "50.03,20,0.1"
const on_dike = "50,50,2"

// Starts with a hectare as empty.bps, its floor with any extra rows as floor.bps, and a line across
// its middle as dike.csv. The floor has a hollow on each side of that line.
fn with_floor(extra_rows: Str, scene: fn()) {
  with_tool(() => {
    write_file("rim.csv", "x,y,z\n0,0,2\n100,0,2\n100,100,2\n0,100,2\n")
    write_file("floor.csv", "x,y,z\n25,48,0\n76,53,0.2\n{extra_rows}")
    write_file("dike.csv", "x,y,z\n50,0,2\n50,100,2\n")
    expect run_command("new rim.csv -o empty.bps").exit_code == 0
    expect run_command("patch empty.bps floor.csv -o floor.bps").exit_code == 0
    scene()
  })
}

// The same, with the dike marked as pond.bps.
fn with_dike(extra_rows: Str, scene: fn()) {
  with_floor(extra_rows, () => {
    expect run_command("bank floor.bps dike.csv -o pond.bps").exit_code == 0
    scene()
  })
}

test "a floor with no dike has one pool" with scenarios {
  with_floor(beside_dike, () => {
    expect run_command("patch empty.bps floor.csv -o floor.bps --step 1").stdout.lines()[1..] == [
      "0.000,0.000,0.000,0,",
      "1.000,2283.491,4485.208,1,pool forms at (25.000 48.000) above 0.000",
      "2.000,9404.048,10000.000,1,brim at (0.000 0.000)",
    ]
  })
}

test "check describes a sound surface" with scenarios {
  with_tool(() => {
    expect run_command("check square.bps") == CommandResult {
      stdout: "ok: 4 points, 2 triangles, 4 rim edges, 0 inner bank edges, 1.000 m2\n",
    }
  })
}

test "check names each broken link, and dump shows it" with scenarios {
  var file = square_file()
  file[148] = 4
  file.truncate(file.size - 4)
  file.put_le32(crc.crc32(0, file))
  complaints = """
    brine: bad.bps: triangle 0, side 2: its neighbor doesn't link back
    brine: bad.bps: triangle 1, side 0: its neighbor doesn't link back

    """
  listing = """
    point,x,y,z
    0,0.000,0.000,0.000
    1,1.000,0.000,0.000
    2,1.000,1.000,0.000
    3,0.000,1.000,0.000

    triangle,a,b,c,ab,bc,ca
    0,0,1,2,rim bank 0,rim bank 1,1:1
    1,0,2,3,0:2,rim bank 2,rim bank 3

    bank,start,end
    0,0,1
    1,1,2
    2,2,3
    3,3,0

    """
  with_tool(() => {
    write_file("bad.bps", file)
    expect run_command("check bad.bps") == CommandResult { exit_code: 1, stderr: complaints }
    expect run_command("dump bad.bps") == CommandResult { stdout: listing }
  })
}

test "a missing file or a wrong command exits with 2" with scenarios {
  with_tool(() => {
    expect run_command("check x")
      == CommandResult { exit_code: 2, stderr: "brine: \"x\": no such file or folder\n" }
    expect run_command("drain").exit_code == 2
  })
}

test "new makes a surface that check accepts" with scenarios {
  summary = "4 points, 2 triangles, 4 rim edges, 0 inner bank edges, 300.000 m2\n"
  with_tool(() => {
    expect run_command("new outline.csv -o pond.bps")
      == CommandResult { stderr: "wrote pond.bps: {summary}" }
    expect run_command("check pond.bps") == CommandResult { stdout: "ok: {summary}" }
  })
}

test "new says what's wrong with an outline, and writes nothing" with scenarios {
  (rows, message) = each(
    ("0,0,1\n9,0,1", "an outline needs at least 3 corners"),
    ("0,0,1\n9,9,1\n9,0,1\n0,9,1", "the edges that start on lines 2 and 4 touch or cross"),
    ("\n0,0,1\n9,9,1\n\n9,0,1\n0,9,1", "the edges that start on lines 3 and 6 touch or cross"),
    ("0,0,1\n9,north,1", "line 3: y must be a number of meters, within 10,000 km of 0"),
  )
  with_tool(() => {
    write_file("bad.csv", "x,y,z\n{rows}")
    expect run_command("new bad.csv -o pond.bps") == refused("bad.csv: {message}")
    expect read_file_bytes("pond.bps") is none
  })
}

test "an input is never overwritten" with scenarios {
  with_tool(() => {
    expect run_command("new outline.csv -o ./outline.csv") == refused_as_input("./outline.csv")
    expect read_file("outline.csv") == outline_csv
  })
}

test "patch writes the revised surface, and leaves the old one" with scenarios {
  summary = "7 points, 8 triangles, 4 rim edges, 0 inner bank edges, 300.000 m2\n"
  with_pond(() => {
    before = read_file_bytes("pond.bps")
    result = run_command("patch pond.bps survey.csv -o may.bps")
    expect result.exit_code == 0
    expect result.stderr == "wrote may.bps: {summary}points: 3 added, 0 remeasured, 0 skipped\n"
    expect run_command("check may.bps") == CommandResult { stdout: "ok: {summary}" }
    expect run_command("patch pond.bps survey.csv -o pond.bps") == refused_as_input("pond.bps")
    expect read_file_bytes("pond.bps") == before
  })
}

test "a point outside the pond stops a patch, unless it may be skipped" with scenarios {
  with_pond(() => {
    write_file("s.csv", "x,y,z\n5,5,0\n31,5,0\n0,0,1.1\n")
    expect run_command("patch pond.bps s.csv -o may.bps") == refused_as_outside("s.csv", line: 3)
    expect read_file_bytes("may.bps") is none

    result = run_command("patch pond.bps s.csv -o may.bps --skip-outside")
    expect result.exit_code == 0
    expect result.stderr.lines()[1..] == [
      "skipped s.csv: line 3: the point is outside the pond",
      "points: 1 added, 1 remeasured, 1 skipped",
    ]
  })
}

test "two heights for one spot stop a patch" with scenarios {
  with_pond(() => {
    write_file("s.csv", "x,y,z\n5,5,0\n5,5,0.1\n")
    expect run_command("patch pond.bps s.csv -o may.bps")
      == refused("s.csv: line 3: line 2 gives another height for the same spot")
  })
}

test "whatever fails, the output is the old file or the new one" with scenarios {
  with_pond(() => check_all_or_nothing("patch pond.bps survey.csv -o square.bps"))
}

test "two commands at once act as if one ran after the other" with scenarios {
  other = each("check square.bps", "new outline.csv -o square.bps")
  with_pond(() => check_concurrent("patch pond.bps survey.csv -o square.bps", other))
}

test "patch prints the table that volumes does" with scenarios {
  table = """
    level_m,volume_m3,area_m2,pools,notes
    0.000,0.000,0.000,0,
    0.250,0.477,5.729,1,pool forms at (10.000 5.000) above 0.000
    0.500,4.409,31.760,2,pool forms at (20.000 5.000) above 0.300
    0.750,20.309,110.395,1,pool at (20.000 5.000) joins (10.000 5.000) above 0.600
    1.000,69.167,300.000,1,brim at (0.000 0.000)

    """
  with_pond(() => {
    expect run_command("patch pond.bps survey.csv -o may.bps --step 0.25").stdout == table
    expect run_command("volumes may.bps --step 0.25") == CommandResult { stdout: table }
    expect run_command("patch pond.bps survey.csv -o may.bps --step 0.25 --to 0.5").stdout.lines()
      == table.lines()[..4]
  })
}

test "a table can go above the brim, and says so" with scenarios {
  table = """
    level_m,volume_m3,area_m2,pools,notes
    0.000,0.000,0.000,0,brim at (0.000 0.000)
    0.010,0.010,1.000,1,pool forms at (0.000 0.000) above 0.000; above the brim
    0.015,0.015,1.000,1,above the brim

    """
  with_tool(() => {
    expect run_command("volumes square.bps --to 0.015") == CommandResult { stdout: table }
  })
}

test "a row names the three deepest pools that form or join, and counts the rest" with scenarios {
  rows = List.filled_by(9, at => "{10 + at},5,0.{if at % 2 == 0 { at / 2 } else { 9 }}")
  with_pond(() => {
    write_file("s.csv", "x,y,z\n{rows.join("\n")}")
    lines = run_command("patch pond.bps s.csv -o may.bps --step 0.5").stdout.lines()
    expect lines[2].ends_with("pool forms at (14.000 5.000) above 0.200; 2 more pools form")
    expect lines[3].contains("(16.000 5.000) joins (10.000 5.000) above 0.900; 1 more join; brim")
  })
}

test "a step or a level that's out of range is refused" with scenarios {
  option = each("--step 0", "--step -1", "--step 0.0001", "--to 10000.001")
  with_tool(() => {
    expect run_command("volumes square.bps {option}").exit_code == 2
  })
}

test "pools lists each pool at a level" with scenarios {
  header = "pool,volume_m3,area_m2,deepest_x,deepest_y,deepest_z\n"
  with_pond(() => {
    expect run_command("patch pond.bps survey.csv -o may.bps").exit_code == 0
    expect run_command("pools may.bps -1") == CommandResult { stdout: header }
    expect run_command("pools may.bps 0.5") == CommandResult {
      stdout: "{header}1,3.819,22.917,10.000,5.000,0.000\n2,0.590,8.844,20.000,5.000,0.300\n",
    }

    expect run_command("pools may.bps 1").stderr == ""
    expect run_command("pools may.bps 2").stderr == "note: the pond overflows above 1.000\n"
  })
}

test "a dike keeps two pools apart until a survey finds a notch in it" with scenarios {
  with_pond(() => {
    write_file("dike.csv", "x,y,z\n15,0,1\n15,10,1\n")
    write_file("floor.csv", "x,y,z\n14,5,0\n16,5,0\n")
    write_file("notch.csv", "x,y,z\n15.001,5,0.5\n")
    expect run_command("bank pond.bps dike.csv -o a.bps") == CommandResult {
      stderr: "wrote a.bps: 6 points, 4 triangles, 6 rim edges, 1 inner bank edge, 300.000 m2\n",
    }

    expect run_command("patch a.bps floor.csv -o b.bps").stdout
      .ends_with(",2,brim at (0.000 0.000)\n")
    expect run_command("patch b.bps notch.csv -o c.bps").stdout
      .contains("pool at (16.000 5.000) joins (14.000 5.000) above 0.500")
    expect run_command("check c.bps").stdout.contains("2 inner bank edges")
  })
}

test "bank says what's wrong with a line" with scenarios {
  (rows, message) = each(
    ("5,5,1", "a bank needs at least 2 points"),
    ("5,5,1\n5,5,1", "a bank needs at least 2 points"),
    ("5,5,1\n5,11,1", "line 3: the point is outside the pond"),
    ("5,5,1\n\n5,11,1", "line 4: the point is outside the pond"),
  )
  with_pond(() => {
    write_file("bad.csv", "x,y,z\n{rows}")
    expect run_command("bank pond.bps bad.csv -o a.bps") == refused("bad.csv: {message}")
  })
}

test "each point that's skipped is named by its own line" with scenarios {
  with_pond(() => {
    write_file("s.csv", "x,y,z\n\n31,5,0\n5,5,0\n\n-1,5,0\n")
    expect run_command("patch pond.bps s.csv -o may.bps --skip-outside").stderr.lines()[1..] == [
      "skipped s.csv: line 3: the point is outside the pond",
      "skipped s.csv: line 6: the point is outside the pond",
      "points: 1 added, 0 remeasured, 2 skipped",
    ]
  })
}

test "every command refuses a damaged surface, and leaves the output alone" with scenarios {
  command = each(
    "check bad.bps",
    "dump bad.bps",
    "volumes bad.bps",
    "pools bad.bps 1",
    "bank bad.bps outline.csv -o square.bps",
    "patch bad.bps outline.csv -o square.bps --skip-outside",
    "patch bad.bps outline.csv -o square.bps --replace 5",
    "patch bad.bps outline.csv -o square.bps --snap 0.05",
  )
  var file = square_file()
  file[40] ^= 1
  with_tool(() => {
    write_file("bad.bps", file)
    expect run_command(command) == refused("bad.bps: the checksum doesn't match")
    expect read_file_bytes("square.bps") == square_file()
  })
}

test "a crest point 50 mm off the rim is on it, and one 51 mm off isn't" with scenarios {
  notes = "pool forms at (25.000 48.000) above 0.000; pool forms at (50.030 20.000) above 0.100"
  with_dike(beside_dike, () => {
    write_file("crest.csv", "x,y,z\n30,0.05,1.5\n70,0.051,1.2\n")
    write_file("outer.csv", "x,y,z\n20,100.05,1.2\n")
    write_file("far.csv", "x,y,z\n20,100.051,1.2\n")
    expect run_command("patch pond.bps crest.csv -o crest.bps --step 1").stdout.lines()[1..] == [
      "0.000,0.000,0.000,0,",
      "1.000,1313.134,3481.565,2,{notes}",
      "1.500,3818.596,6651.812,2,brim at (30.000 0.050)",
    ]
    expect run_command("patch pond.bps outer.csv -o outer.bps --step 1").stdout.lines()[1..] == [
      "0.000,0.000,0.000,0,",
      "1.000,1350.375,3551.442,2,{notes}",
      "1.200,2177.227,4739.987,2,brim at (20.000 100.050)",
    ]
    expect run_command("check outer.bps") == CommandResult {
      stdout: "ok: 10 points, 11 triangles, 7 rim edges, 1 inner bank edge, 10001.250 m2\n",
    }

    expect run_command("patch pond.bps far.csv -o far.bps")
      == refused_as_outside("far.csv", line: 2)
  })
}

test "a notch that's measured 3 cm off a dike joins its pools" with scenarios {
  with_dike(beside_dike, () => {
    write_file("notch.csv", "x,y,z\n49.97,70,0.5\n")
    expect run_command("patch pond.bps notch.csv -o notch.bps --step 1").stdout.lines()[1..] == [
      "0.000,0.000,0.000,0,",
      "1.000,1846.504,4259.286,1,pool forms at (25.000 48.000) above 0.000",
      "2.000,8881.324,10000.000,1,brim at (0.000 0.000)",
    ]
  })
}

test "bank names an old point that disagrees with its line, and leaves it out" with scenarios {
  with_floor(beside_dike, () => {
    expect run_command("bank floor.bps dike.csv -o pond.bps") == CommandResult {
      stderr: "wrote pond.bps: 9 points, 10 triangles, 6 rim edges, 1 inner bank edge, 10000.000 m2\n"
        + "note: old point (50.030 20.000) is 1.900 m below the new bank\n",
    }
  })
}

test "bank names an old point that's exactly on its line, and keeps its height" with scenarios {
  with_pond(() => {
    write_file("dike.csv", "x,y,z\n10,0,1\n10,10,1\n")
    expect run_command("patch pond.bps survey.csv -o a.bps").exit_code == 0
    expect run_command("bank a.bps dike.csv -o b.bps").stderr.lines()[1..]
      == ["note: old point (10.000 5.000) is 1.000 m below the new bank"]
    expect run_command("dump b.bps").stdout.contains(",10.000,5.000,0.000\n")
  })
}

test "bank names the ten greatest differences, and counts the rest" with scenarios {
  (count, rest) = each(
    (10, List<Text>()),
    (11, ["note: 1 more old point disagrees with the new bank"]),
    (25, ["note: 15 more old points disagree with the new bank"]),
  )
  rows = List.filled_by(count - 1, at => "{2 + at},5.02,0.3")
  named: List<Text> = ["note: old point (28.000 4.990) is 0.201 m above the new bank"]
    + List.filled_by(9, at => "note: old point ({2 + at}.000 5.020) is 0.200 m below the new bank")

  with_pond(() => {
    write_file("s.csv", "x,y,z\n28,4.99,0.701\n{rows.join("\n")}")
    write_file("toe.csv", "x,y,z\n1,5,0.5\n29,5,0.5\n")
    expect run_command("patch pond.bps s.csv -o a.bps").exit_code == 0
    result = run_command("bank a.bps toe.csv -o b.bps")
    expect result.exit_code == 0
      and result.stderr.lines()[1..].join("\n") == (named + rest).join("\n")
  })
}

test "a bank that's refused names no old points" with scenarios {
  with_floor(beside_dike, () => {
    write_file("long.csv", "x,y,z\n50,0,2\n50,100,2\n50,101,2\n")
    expect run_command("bank floor.bps long.csv -o pond.bps")
      == refused("long.csv: line 4: the point is outside the pond")
    expect run_command("bank floor.bps dike.csv -o floor.bps") == refused_as_input("floor.bps")
  })
}

test "a line from floor to notch to floor opens a notch that's walled in" with scenarios {
  with_pond(() => {
    write_file("dike.csv", "x,y,z\n15,0,1\n15,10,1\n")
    write_file("s.csv", "x,y,z\n10,5,0\n20,5,0\n15,4.9,1\n14.97,5,0.5\n15,5.1,1\n")
    write_file("channel.csv", "x,y,z\n10,5,0\n14.97,5,0.5\n20,5,0\n")
    expect run_command("bank pond.bps dike.csv -o a.bps").exit_code == 0
    expect run_command("patch a.bps s.csv -o walled.bps").stdout
      .ends_with(",2,brim at (0.000 0.000)\n")
    expect run_command("bank walled.bps channel.csv -o open.bps").exit_code == 0
    expect run_command("volumes open.bps").stdout
      .contains("pool at (20.000 5.000) joins (10.000 5.000) above 0.500")
  })
}

// Three close points that were rounded onto a straight bank can make a sliver of a triangle.
test "a notch in the rim lowers the brim, though a sliver lies in between" with scenarios {
  with_pond(() => {
    write_file("crest.csv", "x,y,z\n15,5,0\n10,0,1\n10.05,-0.001,1\n10.1,0,1\n")
    write_file("notch.csv", "x,y,z\n10.02,0.001,0.5\n")
    expect run_command("patch pond.bps crest.csv -o a.bps").exit_code == 0
    expect run_command("patch a.bps notch.csv -o b.bps").stdout
      .ends_with("brim at (10.020 0.001)\n")
  })
}

test "a notch in a dike joins its pools, though a sliver lies in between" with scenarios {
  with_pond(() => {
    write_file("dike.csv", "x,y,z\n15,0,1\n15,10,1\n")
    write_file("floor.csv", "x,y,z\n10,5,0\n15.1,5,0\n15,4.95,1\n15.001,5,1\n15,5.05,1\n")
    write_file("notch.csv", "x,y,z\n14.999,4.97,0.5\n")
    expect run_command("bank pond.bps dike.csv -o a.bps").exit_code == 0
    expect run_command("patch a.bps floor.csv -o b.bps").exit_code == 0
    expect run_command("patch b.bps notch.csv -o c.bps").stdout
      .contains("pool at (15.100 5.000) joins (10.000 5.000) above 0.500")
  })
}

// Starts with May's floor as may.bps, and June's survey as june.csv. A bank runs from the floor up
// to the rim.
fn with_may(scene: fn()) {
  with_tool(() => {
    write_file("rim.csv", "x,y,z\n0,0,2\n100,0,2\n100,80,2\n0,80,2\n")
    write_file("dike.csv", "x,y,z\n10,10,0\n50,12,0.05\n50,25,2\n50,80,2\n")
    write_file(
      "may.csv",
      "x,y,z\n30,40,0\n20,62,0.1\n53,50,0.1\n80,30,0.05\n84,35,0.02\n20,0,1.5\n",
    )
    write_file(
      "june.csv",
      "x,y,z\n36,48,0.3\n20,72.001,0.35\n46,52,0.32\n80,30,0.25\n"
        + "22,3,1.8\n14,13,0.4\n12,18,0.3\n45,28,0.33\n",
    )
    expect run_command("new rim.csv -o empty.bps").exit_code == 0
    expect run_command("bank empty.bps dike.csv -o pond.bps").exit_code == 0
    expect run_command("patch pond.bps may.csv -o may.bps --step 0.5").stdout.lines()[1..] == [
      "0.000,0.000,0.000,0,",
      "0.500,654.593,2370.113,1,pool forms at (10.000 10.000) above 0.000",
      "1.000,2345.184,4379.785,1,",
      "1.500,5021.911,6314.652,1,brim at (20.000 0.000)",
    ]
    scene()
  })
}

test "a survey replaces the old floor within its reach, and says what it did" with scenarios {
  summary = "19 points, 30 triangles, 6 rim edges, 3 inner bank edges, 8000.000 m2"
  table = """
    level_m,volume_m3,area_m2,pools,notes
    0.050,0.000,0.000,0,
    0.500,540.228,2707.740,1,pool forms at (50.000 12.000) above 0.050
    1.000,2360.040,4568.527,1,
    1.500,5105.775,6411.433,1,brim at (20.000 0.000)

    """
  messages = """
    wrote june.bps: {summary}
    points: 7 added, 1 remeasured, 0 skipped
    old points: 2 retired, 1 raised, 2 left on the floor
    note: bank point (10.000 10.000) is raised by 0.300 m

    """
  with_may(() => {
    expect run_command("patch may.bps june.csv -o june.bps --replace 10 --step 0.5")
      == CommandResult { stdout: table, stderr: messages }
    expect run_command("check june.bps") == CommandResult { stdout: "ok: {summary}\n" }
    expect run_command("volumes june.bps --step 0.5") == CommandResult { stdout: table }
    expect run_command("patch may.bps june.csv -o plain.bps").stderr.lines()[1..]
      == ["points: 7 added, 1 remeasured, 0 skipped"]
  })
}

test "a wide reach replaces all of the old floor" with scenarios {
  with_may(() => {
    result = run_command("patch may.bps june.csv -o wide.bps --replace 60 --step 0.5")
    expect result.stdout.lines()[1..] == [
      "0.250,0.000,0.000,0,",
      "0.500,351.834,2181.493,1,pool forms at (50.000 12.000) above 0.250",
      "1.000,1834.534,3815.042,1,",
      "1.500,4232.610,5842.995,1,brim at (20.000 0.000)",
    ]
    expect result.stderr.lines()[2..] == [
      "old points: 4 retired, 2 raised, 0 left on the floor",
      "note: bank point (10.000 10.000) is raised by 0.300 m",
      "note: bank point (50.000 12.000) is raised by 0.200 m",
    ]
  })
}

test "a survey of a crest replaces nothing, and says so" with scenarios {
  with_may(() => {
    write_file("crest.csv", "x,y,z\n50.02,47,1.9\n")
    result = run_command("patch may.bps crest.csv -o crest.bps --replace 10 --step 0.5")
    expect result.stdout.lines()[1..] == [
      "0.000,0.000,0.000,0,",
      "0.500,616.800,2212.792,1,pool forms at (10.000 10.000) above 0.000",
      "1.000,2208.496,4163.375,1,",
      "1.500,4789.557,6170.251,1,brim at (20.000 0.000)",
    ]
    expect result.stderr.lines()[2..] == ["old points: 0 retired, 0 raised, 5 left on the floor"]
    expect run_command("patch may.bps crest.csv -o plain.bps").exit_code == 0
    expect read_file_bytes("crest.bps") == read_file_bytes("plain.bps")
  })
}

test "a reach has to be more than 0, with at most 3 decimals" with scenarios {
  reach = each("0", "-1", "0.0001", "1.0005", "far", "")
  with_pond(() => {
    result = run_command("patch pond.bps survey.csv -o none.bps --replace {reach}")
    expect result.exit_code == 2 and result.stdout == "" and read_file_bytes("none.bps") is none
    expect run_command("patch pond.bps survey.csv -o a.bps --replace 0.001").exit_code == 0
  })
}

test "patch names the ten greatest rises, and counts the rest" with scenarios {
  (count, rest) = each(
    (10, List<Text>()),
    (11, ["note: 1 more bank point is raised"]),
    (25, ["note: 15 more bank points are raised"]),
  )
  rows = List.filled_by(count - 2, at => "{25 - at},5,0.1")
  named: List<Text> = [
    "old points: 0 retired, {count} raised, 0 left on the floor",
    "note: bank point (26.000 6.000) is raised by 0.300 m",
    "note: bank point (26.000 7.000) is raised by 0.300 m",
  ] + List.filled_by(8, at => "note: bank point ({28 - count + at}.000 5.000) is raised by 0.200 m")

  with_pond(() => {
    write_file("toe.csv", "x,y,z\n26,7,0\n26,6,0\n{rows.join("\n")}")
    write_file("s.csv", "x,y,z\n15,8,0.3\n")
    expect run_command("bank pond.bps toe.csv -o a.bps").exit_code == 0
    result = run_command("patch a.bps s.csv -o b.bps --replace 30")
    expect result.stderr.lines()[2..].join("\n") == (named + rest).join("\n")
  })
}

test "a patch that's refused says nothing of the old points" with scenarios {
  with_may(() => {
    write_file("s.csv", "x,y,z\n12,18,0.3\n101,5,0\n")
    expect run_command("patch may.bps s.csv -o a.bps --replace 10")
      == refused_as_outside("s.csv", line: 3)
    expect run_command("patch may.bps june.csv -o may.bps --replace 10")
      == refused_as_input("may.bps")
  })
}

// Starts with May's stakes as may.bps, and June's shots at them as june.csv. The rim has a notch at
// (20, 0), and two of the floor's stakes are 6 cm apart.
fn with_stakes(scene: fn()) {
  with_tool(() => {
    write_file("rim.csv", "x,y,z\n0,0,2\n100,0,2.02\n100,80,2.01\n0,80,2\n")
    write_file("may.csv", "x,y,z\n30,42,0\n70,35,0.1\n70.06,35,0.15\n20,0,1.5\n")
    write_file(
      "june.csv",
      "x,y,z\n-0.012,-0.009,2.1\n20.011,0.014,2.05\n30.03,42.04,0.2\n55,64,0.3\n",
    )
    expect run_command("new rim.csv -o empty.bps").exit_code == 0
    expect run_command("patch empty.bps may.csv -o may.bps --step 0.5").stdout.lines()[1..] == [
      "0.000,0.000,0.000,0,",
      "0.500,260.030,1220.978,1,pool forms at (30.000 42.000) above 0.000",
      "1.000,1315.830,3093.780,1,",
      "1.500,3445.365,5515.915,1,brim at (20.000 0.000)",
    ]
    scene()
  })
}

test "shots land on a corner, a repaired notch and the floor, and are counted" with scenarios {
  summary = "9 points, 11 triangles, 5 rim edges, 0 inner bank edges, 8000.000 m2"
  table = """
    level_m,volume_m3,area_m2,pools,notes
    0.100,0.000,0.000,0,
    0.500,288.804,1408.302,1,pool forms at (70.000 35.000) above 0.100
    1.000,1423.795,3191.231,1,
    1.500,3539.608,5331.593,1,
    2.000,6814.960,7829.389,1,brim at (0.000 80.000)

    """
  messages = """
    wrote june.bps: {summary}
    points: 1 added, 3 remeasured, 0 skipped
    shots: 3 snapped

    """
  with_stakes(() => {
    expect run_command("patch may.bps june.csv -o june.bps --snap 0.05 --step 0.5")
      == CommandResult { stdout: table, stderr: messages }
    expect run_command("check june.bps") == CommandResult { stdout: "ok: {summary}\n" }
    expect run_command("patch may.bps june.csv -o plain.bps --step 0.5")
      == refused_as_outside("june.csv", line: 2)
  })
}

test "a shot that's 1 mm too far is added, and one between two stakes goes west" with scenarios {
  with_stakes(() => {
    write_file("edges.csv", "x,y,z\n30.051,42,-0.05\n70.03,35,-0.1\n")
    result = run_command("patch may.bps edges.csv -o edges.bps --snap 0.05 --step 0.5")
    expect result.exit_code == 0
      and result.stdout.lines()[1..] == [
        "-0.100,0.000,0.000,0,",
        "0.000,6.097,157.209,1,pool forms at (70.000 35.000) above -0.100",
        "0.500,384.250,1437.820,1,",
        "1.000,1532.056,3241.925,1,",
        "1.500,3714.696,5577.155,1,brim at (20.000 0.000)",
      ]
    expect result.stderr.lines()[1..]
      == ["points: 1 added, 1 remeasured, 0 skipped", "shots: 1 snapped"]
  })
}

test "--replace takes a snapped point as if the survey had listed its spot" with scenarios {
  with_stakes(() => {
    result = run_command("patch may.bps june.csv -o new.bps --snap 0.05 --replace 35 --step 0.5")
    expect result.exit_code == 0
      and result.stdout.lines()[1..] == [
        "0.200,0.000,0.000,0,",
        "0.500,82.673,675.037,1,pool forms at (30.000 42.000) above 0.200",
        "1.000,842.260,2461.623,1,",
        "1.500,2642.610,4838.090,1,",
        "2.000,5778.663,7804.437,1,brim at (0.000 80.000)",
      ]
    expect result.stderr.lines()[1..] == [
      "points: 1 added, 3 remeasured, 0 skipped",
      "shots: 3 snapped",
      "old points: 2 retired, 0 raised, 0 left on the floor",
    ]

    write_file("exact.csv", "x,y,z\n0,0,2.1\n20,0,2.05\n30,42,0.2\n55,64,0.3\n")
    expect run_command("patch may.bps exact.csv -o exact.bps --replace 35").exit_code == 0
    expect read_file_bytes("new.bps") == read_file_bytes("exact.bps")
  })
}

test "a distance has to be more than 0 and at most 1, with at most 3 decimals" with scenarios {
  distance = each("1.001", "0", "-0.05", "0.0001", "0.0505", "near", "")
  with_stakes(() => {
    result = run_command("patch may.bps june.csv -o none.bps --step 0.5 --snap {distance}")
    expect result.exit_code == 2 and result.stdout == "" and read_file_bytes("none.bps") is none
    expect run_command("patch may.bps may.csv -o a.bps --snap {each("0.001", "1")}").exit_code == 0
  })
}

test "only the shots that moved are counted as snapped, even if there are none" with scenarios {
  (rows, counts, snapped) = each(
    ("", "0 added, 0 remeasured, 0 skipped", 0),
    ("30,42,0.2\n50,50,0\n50.01,50,0.1\n-0.051,0,2", "2 added, 1 remeasured, 1 skipped", 0),
    ("30,42,0.2\n30.01,42,0.2\n30.01,42,0.2\n-0.05,0,2", "0 added, 4 remeasured, 0 skipped", 3),
  )
  with_stakes(() => {
    write_file("s.csv", "x,y,z\n{rows}")
    expect run_command("patch may.bps s.csv -o a.bps --snap 0.05 --skip-outside").stderr
      .ends_with("points: {counts}\nshots: {snapped} snapped\n")
  })
}

test "a shot lands on a floor point across a dike, which stays as it was" with scenarios {
  with_dike(beside_dike, () => {
    write_file("near.csv", "x,y,z\n49.99,20,0.3\n")
    write_file("exact.csv", "x,y,z\n50.03,20,0.3\n")
    expect run_command("patch pond.bps near.csv -o near.bps --snap 0.05").exit_code == 0
    expect run_command("patch pond.bps exact.csv -o exact.bps").exit_code == 0
    expect read_file_bytes("near.bps") == read_file_bytes("exact.bps")
  })
}

test "two heights for one stake stop a patch, and both lines are named" with scenarios {
  first = each("30,42,0.2", "29.98,42,0.2")
  with_stakes(() => {
    write_file("s.csv", "x,y,z\n{first}\n\n55,64,0.3\n30.01,42,0.201\n")
    expect run_command("patch may.bps s.csv -o a.bps --snap 0.05") == refused(
      "s.csv: line 5: line 2 gives another height for the old point at (30.000 42.000)\n"
        + "brine: s.csv: leave one of them out, or give --snap a shorter distance"
    )
    expect read_file_bytes("a.bps") is none
  })
}

test "a patch that's refused says nothing of its snapped shots" with scenarios {
  with_stakes(() => {
    write_file("s.csv", "x,y,z\n30.01,42,0.2\n101,5,0\n")
    expect run_command("patch may.bps s.csv -o a.bps --snap 0.05")
      == refused_as_outside("s.csv", line: 3)
    expect run_command("patch may.bps june.csv -o may.bps --snap 0.05")
      == refused_as_input("may.bps")
  })
}

test "a crest shot joins its dike beside an old point that it was marked through" with scenarios {
  with_dike(on_dike, () => {
    write_file("crest.csv", "x,y,z\n50.03,50,1.9\n")
    result = run_command("patch pond.bps crest.csv -o crest.bps --replace 30 --step 0.5")
    expect result.stderr.lines()[2..] == ["old points: 0 retired, 0 raised, 2 left on the floor"]
    expect result.stdout.lines()[1..] == [
      "0.000,0.000,0.000,0,",
      "0.500,66.180,453.469,2,pool forms at (25.000 48.000) above 0.000; pool forms at (76.000 53.000) above 0.200",
      "1.000,683.986,2252.446,2,",
      "1.500,2553.320,5459.584,2,",
      "2.000,6375.767,10000.000,2,brim at (0.000 0.000)",
    ]
  })
}

test "marking a resurveyed dike again adds no bank, and hides no later notch" with scenarios {
  with_dike("", () => {
    write_file("crest.csv", "x,y,z\n50.03,50,1.95\n")
    write_file("notch.csv", "x,y,z\n50.03,70,0.5\n")
    expect run_command("patch pond.bps crest.csv -o crest.bps").exit_code == 0
    expect run_command("bank crest.bps dike.csv -o again.bps") == CommandResult {
      stderr: "wrote again.bps: 9 points, 10 triangles, 6 rim edges, 2 inner bank edges, 10000.000 m2\n",
    }

    expect run_command("patch again.bps notch.csv -o notch.bps --step 1").stdout.lines()[2]
      == "1.000,1023.459,3037.907,1,pool forms at (25.000 48.000) above 0.000"
  })
}

test "a dike with an old point and a crest shot can be marked again" with scenarios {
  with_dike(on_dike, () => {
    write_file("crest.csv", "x,y,z\n50.03,50,1.9\n")
    write_file("notch.csv", "x,y,z\n50.03,70,0.5\n")
    expect run_command("patch pond.bps crest.csv -o crest.bps --replace 30").exit_code == 0
    expect run_command("bank crest.bps dike.csv -o again.bps").exit_code == 0
    expect run_command("check again.bps").stdout
      == "ok: 10 points, 12 triangles, 6 rim edges, 3 inner bank edges, 10000.000 m2\n"
    expect run_command("patch again.bps notch.csv -o notch.bps --step 0.5").stdout.lines()[1..] == [
      "0.000,0.000,0.000,0,",
      "0.500,108.099,756.903,2,pool forms at (25.000 48.000) above 0.000; pool forms at (76.000 53.000) above 0.200",
      "1.000,1022.945,3037.852,1,pool at (76.000 53.000) joins (25.000 48.000) above 0.500",
      "1.500,3281.318,6131.007,1,",
      "2.000,7288.108,10000.000,1,brim at (0.000 0.000)",
    ]
  })
}

test "a line along a bent rim or dike takes its heights, and names old points" with scenarios {
  (rows, note) = each(
    ("0,0,2.5\n40,0.02,2.5", "(30.000 0.030) is 0.600 m below"),
    ("50,100,2.5\n50.02,10,2.5", "(49.970 50.000) is 0.600 m below"),
  )
  with_dike("", () => {
    write_file("crest.csv", "x,y,z\n30,0.03,1.9\n49.97,50,1.9\n50.04,70,2.5\n")
    write_file("line.csv", "x,y,z\n{rows}")
    expect run_command("patch pond.bps crest.csv -o crest.bps").exit_code == 0
    result = run_command("bank crest.bps line.csv -o again.bps")
    expect result.exit_code == 0
      and result.stderr.lines()[1..] == ["note: old point {note} the new bank"]
    expect run_command("patch crest.bps line.csv -o patched.bps").exit_code == 0
    expect read_file_bytes("again.bps") == read_file_bytes("patched.bps")
  })
}

test "ditto marks in a column of notes stop every command, which names their line" with scenarios {
  command = each("patch pond.bps", "bank pond.bps", "new")
  with_dike("", () => {
    write_file("ditto.csv", "x,y,z,note\n25,48,0,salt\n30,30,0.1,\"\n76,53,-0.5,\"\n")
    expect run_command("{command} ditto.csv -o ditto.bps")
      == refused("ditto.csv: line 3: a quoted cell runs past the end of its line")
    expect read_file_bytes("ditto.bps") is none
  })
}

test "a three-cornered pond goes from its outline to its pools" with scenarios {
  listing = """
    point,x,y,z
    0,0.000,0.000,1.000
    1,90.000,0.000,1.002
    2,30.000,70.000,1.200

    triangle,a,b,c,ab,bc,ca
    0,2,0,1,rim bank 0,rim bank 1,rim bank 2

    bank,start,end
    0,2,0
    1,0,1
    2,1,2

    """
  low_table = """
    level_m,volume_m3,area_m2,pools,notes
    -0.600,0.000,0.000,0,
    -0.300,6.176,61.763,1,pool forms at (25.000 20.000) above -0.600
    0.000,59.705,370.582,2,pool forms at (56.000 17.000) above -0.250
    0.050,80.609,467.826,2,

    """
  high_table = """
    level_m,volume_m3,area_m2,pools,notes
    -0.600,0.000,0.000,0,
    -0.500,0.229,6.863,1,pool forms at (25.000 20.000) above -0.600
    0.000,59.705,370.582,2,pool forms at (56.000 17.000) above -0.250
    0.500,533.087,1572.214,1,pool at (56.000 17.000) joins (25.000 20.000) above 0.100
    1.000,1661.918,2972.335,1,brim at (0.000 0.000)
    1.250,2437.653,3150.000,1,above the brim

    """
  header = "pool,volume_m3,area_m2,deepest_x,deepest_y,deepest_z\n"
  with_tool(() => {
    write_file(
      "rim.csv",
      "Name,Z,X,Y\nsouthwest,1,0,0\n\"southeast, by the pump\",1.0015,90,0\n"
        + "north,1.2,30,70\nsouthwest,1,0,0\n",
    )
    write_file("may.csv", "x,y,z\n25,20,-0.6\n80,60,0.4\n41,18,0.1\n56,17,-0.25\n")
    made = run_command("new rim.csv -o empty.bps")
    expect made.exit_code == 0 and made.stdout == ""
    expect run_command("dump empty.bps") == CommandResult { stdout: listing }

    patched = run_command("patch empty.bps may.csv -o may.bps --skip-outside --step 0.3 --to 0.05")
    expect patched.exit_code == 0 and patched.stdout == low_table
    expect patched.stderr.lines()[1] == "skipped may.csv: line 3: the point is outside the pond"

    saved = read_file_bytes("may.bps")
    expect run_command("patch may.bps may.csv -o may.bps --skip-outside")
      == refused_as_input("may.bps")
    expect read_file_bytes("may.bps") == saved

    expect run_command("volumes may.bps --step 0.5 --to 1.25")
      == CommandResult { stdout: high_table }
    expect run_command("pools may.bps -0.25")
      == CommandResult { stdout: "{header}1,9.808,84.067,25.000,20.000,-0.600\n" }
    expect run_command("pools may.bps 0.1") == CommandResult {
      stdout: "{header}1,78.462,336.267,25.000,20.000,-0.600\n2,28.247,242.116,56.000,17.000,-0.250\n",
    }

    expect run_command("pools may.bps 1.1") == CommandResult {
      stdout: "{header}1,1966.624,3105.887,25.000,20.000,-0.600\n",
      stderr: "note: the pond overflows above 1.000\n",
    }
  })
}
