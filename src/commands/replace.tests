// Runs `patch --replace`.
import server/scenarios { CommandResult, read_file_bytes, run_command, write_file }
import /src/main { refused_as_input, refused_as_outside, with_pond, with_tool }

// Starts with May's floor as may.bps, and June's survey as june.csv. A bank runs from the floor up
// to the rim.
fn with_may(scene: fn()) {
  with_tool(() => {
    write_file("rim.csv", "x,y,z\n0,0,2\n100,0,2\n100,80,2\n0,80,2\n")
    write_file("dike.csv", "x,y,z\n10,10,0\n50,12,0.05\n50,25,2\n50,80,2\n")
    write_file(
      "may.csv",
      "x,y,z\n30,40,0\n20,62,0.1\n53,50,0.1\n80,30,0.05\n84,35,0.02\n20,0,1.5\n",
    )
    write_file(
      "june.csv",
      "x,y,z\n36,48,0.3\n20,72.001,0.35\n46,52,0.32\n80,30,0.25\n"
        + "22,3,1.8\n14,13,0.4\n12,18,0.3\n45,28,0.33\n",
    )
    expect run_command("new rim.csv -o empty.bps").exit_code == 0
    expect run_command("bank empty.bps dike.csv -o pond.bps").exit_code == 0
    expect run_command("patch pond.bps may.csv -o may.bps --step 0.5").stdout.lines()[1..] == [
      "0.000,0.000,0.000,0,",
      "0.500,654.593,2370.113,1,pool forms at (10.000 10.000) above 0.000",
      "1.000,2345.184,4379.785,1,",
      "1.500,5021.911,6314.652,1,brim at (20.000 0.000)",
    ]
    scene()
  })
}

test "a survey replaces the old floor within its reach, and says what it did" with scenarios {
  summary = "19 points, 30 triangles, 6 rim edges, 3 inner bank edges, 8000.000 m2"
  table = """
    level_m,volume_m3,area_m2,pools,notes
    0.050,0.000,0.000,0,
    0.500,540.228,2707.740,1,pool forms at (50.000 12.000) above 0.050
    1.000,2360.040,4568.527,1,
    1.500,5105.775,6411.433,1,brim at (20.000 0.000)

    """
  messages = """
    wrote june.bps: {summary}
    points: 7 added, 1 remeasured, 0 skipped
    old points: 2 retired, 1 raised, 2 left on the floor
    note: bank point (10.000 10.000) is raised by 0.300 m

    """
  with_may(() => {
    expect run_command("patch may.bps june.csv -o june.bps --replace 10 --step 0.5")
      == CommandResult { stdout: table, stderr: messages }
    expect run_command("check june.bps") == CommandResult { stdout: "ok: {summary}\n" }
    expect run_command("volumes june.bps --step 0.5") == CommandResult { stdout: table }
    expect run_command("patch may.bps june.csv -o plain.bps").stderr.lines()[1..]
      == ["points: 7 added, 1 remeasured, 0 skipped"]
  })
}

test "a wide reach replaces all of the old floor" with scenarios {
  with_may(() => {
    result = run_command("patch may.bps june.csv -o wide.bps --replace 60 --step 0.5")
    expect result.stdout.lines()[1..] == [
      "0.250,0.000,0.000,0,",
      "0.500,351.834,2181.493,1,pool forms at (50.000 12.000) above 0.250",
      "1.000,1834.534,3815.042,1,",
      "1.500,4232.610,5842.995,1,brim at (20.000 0.000)",
    ]
    expect result.stderr.lines()[2..] == [
      "old points: 4 retired, 2 raised, 0 left on the floor",
      "note: bank point (10.000 10.000) is raised by 0.300 m",
      "note: bank point (50.000 12.000) is raised by 0.200 m",
    ]
  })
}

test "a survey of a crest replaces nothing, and says so" with scenarios {
  with_may(() => {
    write_file("crest.csv", "x,y,z\n50.02,47,1.9\n")
    result = run_command("patch may.bps crest.csv -o crest.bps --replace 10 --step 0.5")
    expect result.stdout.lines()[1..] == [
      "0.000,0.000,0.000,0,",
      "0.500,616.800,2212.792,1,pool forms at (10.000 10.000) above 0.000",
      "1.000,2208.496,4163.375,1,",
      "1.500,4789.557,6170.251,1,brim at (20.000 0.000)",
    ]
    expect result.stderr.lines()[2..] == ["old points: 0 retired, 0 raised, 5 left on the floor"]
    expect run_command("patch may.bps crest.csv -o plain.bps").exit_code == 0
    expect read_file_bytes("crest.bps") == read_file_bytes("plain.bps")
  })
}

test "patch names the ten greatest rises, and counts the rest" with scenarios {
  (count, rest) = each(
    (10, List<Text>()),
    (11, ["note: 1 more bank point is raised"]),
    (25, ["note: 15 more bank points are raised"]),
  )
  rows = List.filled_by(count - 2, at => "{25 - at},5,0.1")
  named: List<Text> = [
    "old points: 0 retired, {count} raised, 0 left on the floor",
    "note: bank point (26.000 6.000) is raised by 0.300 m",
    "note: bank point (26.000 7.000) is raised by 0.300 m",
  ] + List.filled_by(8, at => "note: bank point ({28 - count + at}.000 5.000) is raised by 0.200 m")

  with_pond(() => {
    write_file("toe.csv", "x,y,z\n26,7,0\n26,6,0\n{rows.join("\n")}")
    write_file("s.csv", "x,y,z\n15,8,0.3\n")
    expect run_command("bank pond.bps toe.csv -o a.bps").exit_code == 0
    result = run_command("patch a.bps s.csv -o b.bps --replace 30")
    expect result.stderr.lines()[2..].join("\n") == (named + rest).join("\n")
  })
}

test "a reach has to be more than 0, with at most 3 decimals" with scenarios {
  reach = each("0", "-1", "0.0001", "1.0005", "far", "")
  with_pond(() => {
    result = run_command("patch pond.bps survey.csv -o none.bps --replace {reach}")
    expect result.exit_code == 2 and result.stdout == "" and read_file_bytes("none.bps") is none
    expect run_command("patch pond.bps survey.csv -o a.bps --replace 0.001").exit_code == 0
  })
}

test "a patch that's refused says nothing of the old points" with scenarios {
  with_may(() => {
    write_file("s.csv", "x,y,z\n12,18,0.3\n101,5,0\n")
    expect run_command("patch may.bps s.csv -o a.bps --replace 10")
      == refused_as_outside("s.csv", line: 3)
    expect run_command("patch may.bps june.csv -o may.bps --replace 10")
      == refused_as_input("may.bps")
  })
}
