// The table of volumes, and `pools`.
import server/scenarios { CommandResult, run_command, write_file }
import /src/main { with_pond, with_tool }

test "patch prints the table that volumes does" with scenarios {
  table = """
    level_m,volume_m3,area_m2,pools,notes
    0.000,0.000,0.000,0,
    0.250,0.477,5.729,1,pool forms at (10.000 5.000) above 0.000
    0.500,4.409,31.760,2,pool forms at (20.000 5.000) above 0.300
    0.750,20.309,110.395,1,pool at (20.000 5.000) joins (10.000 5.000) above 0.600
    1.000,69.167,300.000,1,brim at (0.000 0.000)

    """
  with_pond(() => {
    expect run_command("patch pond.bps survey.csv -o may.bps --step 0.25").stdout == table
    expect run_command("volumes may.bps --step 0.25") == CommandResult { stdout: table }
    expect run_command("patch pond.bps survey.csv -o may.bps --step 0.25 --to 0.5").stdout.lines()
      == table.lines()[..4]
  })
}

test "a table can go above the brim, and says so" with scenarios {
  table = """
    level_m,volume_m3,area_m2,pools,notes
    0.000,0.000,0.000,0,brim at (0.000 0.000)
    0.010,0.010,1.000,1,pool forms at (0.000 0.000) above 0.000; above the brim
    0.015,0.015,1.000,1,above the brim

    """
  with_tool(() => {
    expect run_command("volumes square.bps --to 0.015") == CommandResult { stdout: table }
  })
}

test "a row names the three deepest pools that form or join, and counts the rest" with scenarios {
  rows = List.filled_by(9, at => "{10 + at},5,0.{if at % 2 == 0 { at / 2 } else { 9 }}")
  with_pond(() => {
    write_file("s.csv", "x,y,z\n{rows.join("\n")}")
    lines = run_command("patch pond.bps s.csv -o may.bps --step 0.5").stdout.lines()
    expect lines[2].ends_with("pool forms at (14.000 5.000) above 0.200; 2 more pools form")
    expect lines[3].contains("(16.000 5.000) joins (10.000 5.000) above 0.900; 1 more join; brim")
  })
}

test "a step or a level that's out of range is refused" with scenarios {
  option = each("--step 0", "--step -1", "--step 0.0001", "--to 10000.001")
  with_tool(() => {
    expect run_command("volumes square.bps {option}").exit_code == 2
  })
}

test "pools lists each pool at a level" with scenarios {
  header = "pool,volume_m3,area_m2,deepest_x,deepest_y,deepest_z\n"
  with_pond(() => {
    expect run_command("patch pond.bps survey.csv -o may.bps").exit_code == 0
    expect run_command("pools may.bps -1") == CommandResult { stdout: header }
    expect run_command("pools may.bps 0.5") == CommandResult {
      stdout: "{header}1,3.819,22.917,10.000,5.000,0.000\n2,0.590,8.844,20.000,5.000,0.300\n",
    }

    expect run_command("pools may.bps 1").stderr == ""
    expect run_command("pools may.bps 2").stderr == "note: the pond overflows above 1.000\n"
  })
}
