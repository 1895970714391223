// Runs `patch --snap`.
import server/scenarios { CommandResult, read_file_bytes, run_command, write_file }
import /src/main {
  beside_dike, refused, refused_as_input, refused_as_outside, with_dike, with_tool,
}

// Starts with May's stakes as may.bps, and June's shots at them as june.csv. The rim has a notch at
// (20, 0), and two of the floor's stakes are 6 cm apart.
fn with_stakes(scene: fn()) {
  with_tool(() => {
    write_file("rim.csv", "x,y,z\n0,0,2\n100,0,2.02\n100,80,2.01\n0,80,2\n")
    write_file("may.csv", "x,y,z\n30,42,0\n70,35,0.1\n70.06,35,0.15\n20,0,1.5\n")
    write_file(
      "june.csv",
      "x,y,z\n-0.012,-0.009,2.1\n20.011,0.014,2.05\n30.03,42.04,0.2\n55,64,0.3\n",
    )
    expect run_command("new rim.csv -o empty.bps").exit_code == 0
    expect run_command("patch empty.bps may.csv -o may.bps --step 0.5").stdout.lines()[1..] == [
      "0.000,0.000,0.000,0,",
      "0.500,260.030,1220.978,1,pool forms at (30.000 42.000) above 0.000",
      "1.000,1315.830,3093.780,1,",
      "1.500,3445.365,5515.915,1,brim at (20.000 0.000)",
    ]
    scene()
  })
}

test "shots land on a corner, a repaired notch and the floor, and are counted" with scenarios {
  summary = "9 points, 11 triangles, 5 rim edges, 0 inner bank edges, 8000.000 m2"
  table = """
    level_m,volume_m3,area_m2,pools,notes
    0.100,0.000,0.000,0,
    0.500,288.804,1408.302,1,pool forms at (70.000 35.000) above 0.100
    1.000,1423.795,3191.231,1,
    1.500,3539.608,5331.593,1,
    2.000,6814.960,7829.389,1,brim at (0.000 80.000)

    """
  messages = """
    wrote june.bps: {summary}
    points: 1 added, 3 remeasured, 0 skipped
    shots: 3 snapped

    """
  with_stakes(() => {
    expect run_command("patch may.bps june.csv -o june.bps --snap 0.05 --step 0.5")
      == CommandResult { stdout: table, stderr: messages }
    expect run_command("check june.bps") == CommandResult { stdout: "ok: {summary}\n" }
    expect run_command("patch may.bps june.csv -o plain.bps --step 0.5")
      == refused_as_outside("june.csv", line: 2)
  })
}

test "a shot that's 1 mm too far is added, and one between two stakes goes west" with scenarios {
  with_stakes(() => {
    write_file("edges.csv", "x,y,z\n30.051,42,-0.05\n70.03,35,-0.1\n")
    result = run_command("patch may.bps edges.csv -o edges.bps --snap 0.05 --step 0.5")
    expect result.exit_code == 0
      and result.stdout.lines()[1..] == [
        "-0.100,0.000,0.000,0,",
        "0.000,6.097,157.209,1,pool forms at (70.000 35.000) above -0.100",
        "0.500,384.250,1437.820,1,",
        "1.000,1532.056,3241.925,1,",
        "1.500,3714.696,5577.155,1,brim at (20.000 0.000)",
      ]
    expect result.stderr.lines()[1..]
      == ["points: 1 added, 1 remeasured, 0 skipped", "shots: 1 snapped"]
  })
}

test "a shot lands on a floor point across a dike, which stays as it was" with scenarios {
  with_dike(beside_dike, () => {
    write_file("near.csv", "x,y,z\n49.99,20,0.3\n")
    write_file("exact.csv", "x,y,z\n50.03,20,0.3\n")
    expect run_command("patch pond.bps near.csv -o near.bps --snap 0.05").exit_code == 0
    expect run_command("patch pond.bps exact.csv -o exact.bps").exit_code == 0
    expect read_file_bytes("near.bps") == read_file_bytes("exact.bps")
  })
}

test "only the shots that moved are counted as snapped, even if there are none" with scenarios {
  (rows, counts, snapped) = each(
    ("", "0 added, 0 remeasured, 0 skipped", 0),
    ("30,42,0.2\n50,50,0\n50.01,50,0.1\n-0.051,0,2", "2 added, 1 remeasured, 1 skipped", 0),
    ("30,42,0.2\n30.01,42,0.2\n30.01,42,0.2\n-0.05,0,2", "0 added, 4 remeasured, 0 skipped", 3),
  )
  with_stakes(() => {
    write_file("s.csv", "x,y,z\n{rows}")
    expect run_command("patch may.bps s.csv -o a.bps --snap 0.05 --skip-outside").stderr
      .ends_with("points: {counts}\nshots: {snapped} snapped\n")
  })
}

test "--replace takes a snapped point as if the survey had listed its spot" with scenarios {
  with_stakes(() => {
    result = run_command("patch may.bps june.csv -o new.bps --snap 0.05 --replace 35 --step 0.5")
    expect result.exit_code == 0
      and result.stdout.lines()[1..] == [
        "0.200,0.000,0.000,0,",
        "0.500,82.673,675.037,1,pool forms at (30.000 42.000) above 0.200",
        "1.000,842.260,2461.623,1,",
        "1.500,2642.610,4838.090,1,",
        "2.000,5778.663,7804.437,1,brim at (0.000 80.000)",
      ]
    expect result.stderr.lines()[1..] == [
      "points: 1 added, 3 remeasured, 0 skipped",
      "shots: 3 snapped",
      "old points: 2 retired, 0 raised, 0 left on the floor",
    ]

    write_file("exact.csv", "x,y,z\n0,0,2.1\n20,0,2.05\n30,42,0.2\n55,64,0.3\n")
    expect run_command("patch may.bps exact.csv -o exact.bps --replace 35").exit_code == 0
    expect read_file_bytes("new.bps") == read_file_bytes("exact.bps")
  })
}

test "a distance has to be more than 0 and at most 1, with at most 3 decimals" with scenarios {
  distance = each("1.001", "0", "-0.05", "0.0001", "0.0505", "near", "")
  with_stakes(() => {
    result = run_command("patch may.bps june.csv -o none.bps --step 0.5 --snap {distance}")
    expect result.exit_code == 2 and result.stdout == "" and read_file_bytes("none.bps") is none
    expect run_command("patch may.bps may.csv -o a.bps --snap {each("0.001", "1")}").exit_code == 0
  })
}

test "two heights for one stake stop a patch, and both lines are named" with scenarios {
  first = each("30,42,0.2", "29.98,42,0.2")
  with_stakes(() => {
    write_file("s.csv", "x,y,z\n{first}\n\n55,64,0.3\n30.01,42,0.201\n")
    expect run_command("patch may.bps s.csv -o a.bps --snap 0.05") == refused(
      "s.csv: line 5: line 2 gives another height for the old point at (30.000 42.000)\n"
        + "brine: s.csv: leave one of them out, or give --snap a shorter distance"
    )
    expect read_file_bytes("a.bps") is none
  })
}

test "a patch that's refused says nothing of its snapped shots" with scenarios {
  with_stakes(() => {
    write_file("s.csv", "x,y,z\n30.01,42,0.2\n101,5,0\n")
    expect run_command("patch may.bps s.csv -o a.bps --snap 0.05")
      == refused_as_outside("s.csv", line: 3)
    expect run_command("patch may.bps june.csv -o may.bps --snap 0.05")
      == refused_as_input("may.bps")
  })
}
