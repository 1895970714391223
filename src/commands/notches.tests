// Shots on or beside a bank, and what they do to the brim and the pools.
import server/scenarios { CommandResult, run_command, write_file }
import /src/main { beside_dike, on_dike, refused_as_outside, with_dike, with_pond }

test "a crest point 50 mm off the rim is on it, and one 51 mm off isn't" with scenarios {
  notes = "pool forms at (25.000 48.000) above 0.000; pool forms at (50.030 20.000) above 0.100"
  with_dike(beside_dike, () => {
    write_file("crest.csv", "x,y,z\n30,0.05,1.5\n70,0.051,1.2\n")
    write_file("outer.csv", "x,y,z\n20,100.05,1.2\n")
    write_file("far.csv", "x,y,z\n20,100.051,1.2\n")
    expect run_command("patch pond.bps crest.csv -o crest.bps --step 1").stdout.lines()[1..] == [
      "0.000,0.000,0.000,0,",
      "1.000,1313.134,3481.565,2,{notes}",
      "1.500,3818.596,6651.812,2,brim at (30.000 0.050)",
    ]
    expect run_command("patch pond.bps outer.csv -o outer.bps --step 1").stdout.lines()[1..] == [
      "0.000,0.000,0.000,0,",
      "1.000,1350.375,3551.442,2,{notes}",
      "1.200,2177.227,4739.987,2,brim at (20.000 100.050)",
    ]
    expect run_command("check outer.bps") == CommandResult {
      stdout: "ok: 10 points, 11 triangles, 7 rim edges, 1 inner bank edge, 10001.250 m2\n",
    }

    expect run_command("patch pond.bps far.csv -o far.bps")
      == refused_as_outside("far.csv", line: 2)
  })
}

// Three close points that were rounded onto a straight bank can make a sliver of a triangle.
test "a notch in the rim lowers the brim, though a sliver lies in between" with scenarios {
  with_pond(() => {
    write_file("crest.csv", "x,y,z\n15,5,0\n10,0,1\n10.05,-0.001,1\n10.1,0,1\n")
    write_file("notch.csv", "x,y,z\n10.02,0.001,0.5\n")
    expect run_command("patch pond.bps crest.csv -o a.bps").exit_code == 0
    expect run_command("patch a.bps notch.csv -o b.bps").stdout
      .ends_with("brim at (10.020 0.001)\n")
  })
}

test "a dike keeps two pools apart until a survey finds a notch in it" with scenarios {
  with_pond(() => {
    write_file("dike.csv", "x,y,z\n15,0,1\n15,10,1\n")
    write_file("floor.csv", "x,y,z\n14,5,0\n16,5,0\n")
    write_file("notch.csv", "x,y,z\n15.001,5,0.5\n")
    expect run_command("bank pond.bps dike.csv -o a.bps") == CommandResult {
      stderr: "wrote a.bps: 6 points, 4 triangles, 6 rim edges, 1 inner bank edge, 300.000 m2\n",
    }

    expect run_command("patch a.bps floor.csv -o b.bps").stdout
      .ends_with(",2,brim at (0.000 0.000)\n")
    expect run_command("patch b.bps notch.csv -o c.bps").stdout
      .contains("pool at (16.000 5.000) joins (14.000 5.000) above 0.500")
    expect run_command("check c.bps").stdout.contains("2 inner bank edges")
  })
}

test "a notch that's measured 3 cm off a dike joins its pools" with scenarios {
  with_dike(beside_dike, () => {
    write_file("notch.csv", "x,y,z\n49.97,70,0.5\n")
    expect run_command("patch pond.bps notch.csv -o notch.bps --step 1").stdout.lines()[1..] == [
      "0.000,0.000,0.000,0,",
      "1.000,1846.504,4259.286,1,pool forms at (25.000 48.000) above 0.000",
      "2.000,8881.324,10000.000,1,brim at (0.000 0.000)",
    ]
  })
}

test "a notch in a dike joins its pools, though a sliver lies in between" with scenarios {
  with_pond(() => {
    write_file("dike.csv", "x,y,z\n15,0,1\n15,10,1\n")
    write_file("floor.csv", "x,y,z\n10,5,0\n15.1,5,0\n15,4.95,1\n15.001,5,1\n15,5.05,1\n")
    write_file("notch.csv", "x,y,z\n14.999,4.97,0.5\n")
    expect run_command("bank pond.bps dike.csv -o a.bps").exit_code == 0
    expect run_command("patch a.bps floor.csv -o b.bps").exit_code == 0
    expect run_command("patch b.bps notch.csv -o c.bps").stdout
      .contains("pool at (15.100 5.000) joins (10.000 5.000) above 0.500")
  })
}

test "a crest shot joins its dike beside an old point that it was marked through" with scenarios {
  with_dike(on_dike, () => {
    write_file("crest.csv", "x,y,z\n50.03,50,1.9\n")
    result = run_command("patch pond.bps crest.csv -o crest.bps --replace 30 --step 0.5")
    expect result.stderr.lines()[2..] == ["old points: 0 retired, 0 raised, 2 left on the floor"]
    expect result.stdout.lines()[1..] == [
      "0.000,0.000,0.000,0,",
      "0.500,66.180,453.469,2,pool forms at (25.000 48.000) above 0.000; pool forms at (76.000 53.000) above 0.200",
      "1.000,683.986,2252.446,2,",
      "1.500,2553.320,5459.584,2,",
      "2.000,6375.767,10000.000,2,brim at (0.000 0.000)",
    ]
  })
}

test "a line from floor to notch to floor opens a notch that's walled in" with scenarios {
  with_pond(() => {
    write_file("dike.csv", "x,y,z\n15,0,1\n15,10,1\n")
    write_file("s.csv", "x,y,z\n10,5,0\n20,5,0\n15,4.9,1\n14.97,5,0.5\n15,5.1,1\n")
    write_file("channel.csv", "x,y,z\n10,5,0\n14.97,5,0.5\n20,5,0\n")
    expect run_command("bank pond.bps dike.csv -o a.bps").exit_code == 0
    expect run_command("patch a.bps s.csv -o walled.bps").stdout
      .ends_with(",2,brim at (0.000 0.000)\n")
    expect run_command("bank walled.bps channel.csv -o open.bps").exit_code == 0
    expect run_command("volumes open.bps").stdout
      .contains("pool at (20.000 5.000) joins (10.000 5.000) above 0.500")
  })
}
