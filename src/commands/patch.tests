// Runs `patch`, without `--replace` or `--snap`.
import server/scenarios { CommandResult, read_file_bytes, run_command, write_file }
import /src/main {
  beside_dike, refused, refused_as_input, refused_as_outside, with_floor, with_pond,
}

test "patch writes the revised surface, and leaves the old one" with scenarios {
  summary = "7 points, 8 triangles, 4 rim edges, 0 inner bank edges, 300.000 m2\n"
  with_pond(() => {
    before = read_file_bytes("pond.bps")
    result = run_command("patch pond.bps survey.csv -o may.bps")
    expect result.exit_code == 0
    expect result.stderr == "wrote may.bps: {summary}points: 3 added, 0 remeasured, 0 skipped\n"
    expect run_command("check may.bps") == CommandResult { stdout: "ok: {summary}" }
    expect run_command("patch pond.bps survey.csv -o pond.bps") == refused_as_input("pond.bps")
    expect read_file_bytes("pond.bps") == before
  })
}

test "a floor with no dike has one pool" with scenarios {
  with_floor(beside_dike, () => {
    expect run_command("patch empty.bps floor.csv -o floor.bps --step 1").stdout.lines()[1..] == [
      "0.000,0.000,0.000,0,",
      "1.000,2283.491,4485.208,1,pool forms at (25.000 48.000) above 0.000",
      "2.000,9404.048,10000.000,1,brim at (0.000 0.000)",
    ]
  })
}

test "a point outside the pond stops a patch, unless it may be skipped" with scenarios {
  with_pond(() => {
    write_file("s.csv", "x,y,z\n5,5,0\n31,5,0\n0,0,1.1\n")
    expect run_command("patch pond.bps s.csv -o may.bps") == refused_as_outside("s.csv", line: 3)
    expect read_file_bytes("may.bps") is none

    result = run_command("patch pond.bps s.csv -o may.bps --skip-outside")
    expect result.exit_code == 0
    expect result.stderr.lines()[1..] == [
      "skipped s.csv: line 3: the point is outside the pond",
      "points: 1 added, 1 remeasured, 1 skipped",
    ]
  })
}

test "each point that's skipped is named by its own line" with scenarios {
  with_pond(() => {
    write_file("s.csv", "x,y,z\n\n31,5,0\n5,5,0\n\n-1,5,0\n")
    expect run_command("patch pond.bps s.csv -o may.bps --skip-outside").stderr.lines()[1..] == [
      "skipped s.csv: line 3: the point is outside the pond",
      "skipped s.csv: line 6: the point is outside the pond",
      "points: 1 added, 0 remeasured, 2 skipped",
    ]
  })
}

test "two heights for one spot stop a patch" with scenarios {
  with_pond(() => {
    write_file("s.csv", "x,y,z\n5,5,0\n5,5,0.1\n")
    expect run_command("patch pond.bps s.csv -o may.bps")
      == refused("s.csv: line 3: line 2 gives another height for the same spot")
  })
}
