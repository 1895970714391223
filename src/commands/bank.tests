// Runs `bank`: what it refuses, the old points that it names, and marking a stretch again.
import server/scenarios { CommandResult, read_file_bytes, run_command, write_file }
import /src/main {
  beside_dike, on_dike, refused, refused_as_input, with_dike, with_floor, with_pond,
}

test "bank says what's wrong with a line" with scenarios {
  (rows, message) = each(
    ("5,5,1", "a bank needs at least 2 points"),
    ("5,5,1\n5,5,1", "a bank needs at least 2 points"),
    ("5,5,1\n5,11,1", "line 3: the point is outside the pond"),
    ("5,5,1\n\n5,11,1", "line 4: the point is outside the pond"),
  )
  with_pond(() => {
    write_file("bad.csv", "x,y,z\n{rows}")
    expect run_command("bank pond.bps bad.csv -o a.bps") == refused("bad.csv: {message}")
  })
}

test "a bank that's refused names no old points" with scenarios {
  with_floor(beside_dike, () => {
    write_file("long.csv", "x,y,z\n50,0,2\n50,100,2\n50,101,2\n")
    expect run_command("bank floor.bps long.csv -o pond.bps")
      == refused("long.csv: line 4: the point is outside the pond")
    expect run_command("bank floor.bps dike.csv -o floor.bps") == refused_as_input("floor.bps")
  })
}

test "bank names an old point that disagrees with its line, and leaves it out" with scenarios {
  with_floor(beside_dike, () => {
    expect run_command("bank floor.bps dike.csv -o pond.bps") == CommandResult {
      stderr: "wrote pond.bps: 9 points, 10 triangles, 6 rim edges, 1 inner bank edge, 10000.000 m2\n"
        + "note: old point (50.030 20.000) is 1.900 m below the new bank\n",
    }
  })
}

test "bank names an old point that's exactly on its line, and keeps its height" with scenarios {
  with_pond(() => {
    write_file("dike.csv", "x,y,z\n10,0,1\n10,10,1\n")
    expect run_command("patch pond.bps survey.csv -o a.bps").exit_code == 0
    expect run_command("bank a.bps dike.csv -o b.bps").stderr.lines()[1..]
      == ["note: old point (10.000 5.000) is 1.000 m below the new bank"]
    expect run_command("dump b.bps").stdout.contains(",10.000,5.000,0.000\n")
  })
}

test "bank names the ten greatest differences, and counts the rest" with scenarios {
  (count, rest) = each(
    (10, List<Text>()),
    (11, ["note: 1 more old point disagrees with the new bank"]),
    (25, ["note: 15 more old points disagree with the new bank"]),
  )
  rows = List.filled_by(count - 1, at => "{2 + at},5.02,0.3")
  named: List<Text> = ["note: old point (28.000 4.990) is 0.201 m above the new bank"]
    + List.filled_by(9, at => "note: old point ({2 + at}.000 5.020) is 0.200 m below the new bank")

  with_pond(() => {
    write_file("s.csv", "x,y,z\n28,4.99,0.701\n{rows.join("\n")}")
    write_file("toe.csv", "x,y,z\n1,5,0.5\n29,5,0.5\n")
    expect run_command("patch pond.bps s.csv -o a.bps").exit_code == 0
    result = run_command("bank a.bps toe.csv -o b.bps")
    expect result.exit_code == 0
      and result.stderr.lines()[1..].join("\n") == (named + rest).join("\n")
  })
}

test "marking a resurveyed dike again adds no bank, and hides no later notch" with scenarios {
  with_dike("", () => {
    write_file("crest.csv", "x,y,z\n50.03,50,1.95\n")
    write_file("notch.csv", "x,y,z\n50.03,70,0.5\n")
    expect run_command("patch pond.bps crest.csv -o crest.bps").exit_code == 0
    expect run_command("bank crest.bps dike.csv -o again.bps") == CommandResult {
      stderr: "wrote again.bps: 9 points, 10 triangles, 6 rim edges, 2 inner bank edges, 10000.000 m2\n",
    }

    expect run_command("patch again.bps notch.csv -o notch.bps --step 1").stdout.lines()[2]
      == "1.000,1023.459,3037.907,1,pool forms at (25.000 48.000) above 0.000"
  })
}

test "a dike with an old point and a crest shot can be marked again" with scenarios {
  with_dike(on_dike, () => {
    write_file("crest.csv", "x,y,z\n50.03,50,1.9\n")
    write_file("notch.csv", "x,y,z\n50.03,70,0.5\n")
    expect run_command("patch pond.bps crest.csv -o crest.bps --replace 30").exit_code == 0
    expect run_command("bank crest.bps dike.csv -o again.bps").exit_code == 0
    expect run_command("check again.bps").stdout
      == "ok: 10 points, 12 triangles, 6 rim edges, 3 inner bank edges, 10000.000 m2\n"
    expect run_command("patch again.bps notch.csv -o notch.bps --step 0.5").stdout.lines()[1..] == [
      "0.000,0.000,0.000,0,",
      "0.500,108.099,756.903,2,pool forms at (25.000 48.000) above 0.000; pool forms at (76.000 53.000) above 0.200",
      "1.000,1022.945,3037.852,1,pool at (76.000 53.000) joins (25.000 48.000) above 0.500",
      "1.500,3281.318,6131.007,1,",
      "2.000,7288.108,10000.000,1,brim at (0.000 0.000)",
    ]
  })
}

test "a line along a bent rim or dike takes its heights, and names old points" with scenarios {
  (rows, note) = each(
    ("0,0,2.5\n40,0.02,2.5", "(30.000 0.030) is 0.600 m below"),
    ("50,100,2.5\n50.02,10,2.5", "(49.970 50.000) is 0.600 m below"),
  )
  with_dike("", () => {
    write_file("crest.csv", "x,y,z\n30,0.03,1.9\n49.97,50,1.9\n50.04,70,2.5\n")
    write_file("line.csv", "x,y,z\n{rows}")
    expect run_command("patch pond.bps crest.csv -o crest.bps").exit_code == 0
    result = run_command("bank crest.bps line.csv -o again.bps")
    expect result.exit_code == 0
      and result.stderr.lines()[1..] == ["note: old point {note} the new bank"]
    expect run_command("patch crest.bps line.csv -o patched.bps").exit_code == 0
    expect read_file_bytes("again.bps") == read_file_bytes("patched.bps")
  })
}
