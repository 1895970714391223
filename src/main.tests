// These tests run the real main on a simulated machine. This file has the ones that span commands,
// and the helpers that they share with those in commands/, which has a file for each topic.
import server/scenarios {
  CommandResult, check_all_or_nothing, check_concurrent, read_file, read_file_bytes, run_command,
  write_file,
}
import ./samples
import ./surface { Surface }
import ./surface_file

pub fn square_file() -> List<u8> {
  surface_file.encode(Surface(samples.square())) catch _ { panic("the square is sound") }
}

// A pond of 30 m by 10 m, whose banks are 1 m high.
const outline_csv = "x,y,z\n0,0,1\n30,0,1\n30,10,1\n0,10,1\n"

pub fn refused(message: Str) -> CommandResult {
  CommandResult { exit_code: 1, stderr: "brine: {message}\n" }
}

pub fn refused_as_outside(survey: Str, line: Int) -> CommandResult {
  refused(
    "{survey}: line {line}: the point is outside the pond\n"
      + "brine: {survey}: to leave such points out, add --skip-outside"
  )
}

pub fn refused_as_input(out: Str) -> CommandResult {
  refused("{out}: it's an input, so choose another name for --out")
}

// Starts with a square meter as square.bps, and the outline as outline.csv.
pub fn with_tool(scene: fn()) {
  scenarios.run(
    main,
    autostart: false,
    files: [("square.bps", square_file()), ("outline.csv", outline_csv)],
    scene,
  )
}

// Two hollows, 1 m and 0.7 m deep, with a sill between them that's 0.4 m below the banks.
const survey_csv = "x,y,z\n10,5,0\n15,5,0.6\n20,5,0.3\n"

// Starts with the outline as pond.bps, and the survey as survey.csv.
pub fn with_pond(scene: fn()) {
  with_tool(() => {
    write_file("survey.csv", survey_csv)
    expect run_command("new outline.csv -o pond.bps").exit_code == 0
    scene()
  })
}

// Rows that a test can add to the hectare's floor. One is 3 cm from the dike, and one exactly on
// it.
pub const beside_dike = "50.03,20,0.1"
pub const on_dike = "50,50,2"

// Starts with a hectare as empty.bps, its floor with any extra rows as floor.bps, and a line across
// its middle as dike.csv. The floor has a hollow on each side of that line.
pub fn with_floor(extra_rows: Str, scene: fn()) {
  with_tool(() => {
    write_file("rim.csv", "x,y,z\n0,0,2\n100,0,2\n100,100,2\n0,100,2\n")
    write_file("floor.csv", "x,y,z\n25,48,0\n76,53,0.2\n{extra_rows}")
    write_file("dike.csv", "x,y,z\n50,0,2\n50,100,2\n")
    expect run_command("new rim.csv -o empty.bps").exit_code == 0
    expect run_command("patch empty.bps floor.csv -o floor.bps").exit_code == 0
    scene()
  })
}

// The same, with the dike marked as pond.bps.
pub fn with_dike(extra_rows: Str, scene: fn()) {
  with_floor(extra_rows, () => {
    expect run_command("bank floor.bps dike.csv -o pond.bps").exit_code == 0
    scene()
  })
}

test "a three-cornered pond goes from its outline to its pools" with scenarios {
  listing = """
    point,x,y,z
    0,0.000,0.000,1.000
    1,90.000,0.000,1.002
    2,30.000,70.000,1.200

    triangle,a,b,c,ab,bc,ca
    0,2,0,1,rim bank 0,rim bank 1,rim bank 2

    bank,start,end
    0,2,0
    1,0,1
    2,1,2

    """
  low_table = """
    level_m,volume_m3,area_m2,pools,notes
    -0.600,0.000,0.000,0,
    -0.300,6.176,61.763,1,pool forms at (25.000 20.000) above -0.600
    0.000,59.705,370.582,2,pool forms at (56.000 17.000) above -0.250
    0.050,80.609,467.826,2,

    """
  high_table = """
    level_m,volume_m3,area_m2,pools,notes
    -0.600,0.000,0.000,0,
    -0.500,0.229,6.863,1,pool forms at (25.000 20.000) above -0.600
    0.000,59.705,370.582,2,pool forms at (56.000 17.000) above -0.250
    0.500,533.087,1572.214,1,pool at (56.000 17.000) joins (25.000 20.000) above 0.100
    1.000,1661.918,2972.335,1,brim at (0.000 0.000)
    1.250,2437.653,3150.000,1,above the brim

    """
  header = "pool,volume_m3,area_m2,deepest_x,deepest_y,deepest_z\n"
  with_tool(() => {
    write_file(
      "rim.csv",
      "Name,Z,X,Y\nsouthwest,1,0,0\n\"southeast, by the pump\",1.0015,90,0\n"
        + "north,1.2,30,70\nsouthwest,1,0,0\n",
    )
    write_file("may.csv", "x,y,z\n25,20,-0.6\n80,60,0.4\n41,18,0.1\n56,17,-0.25\n")
    made = run_command("new rim.csv -o empty.bps")
    expect made.exit_code == 0 and made.stdout == ""
    expect run_command("dump empty.bps") == CommandResult { stdout: listing }

    patched = run_command("patch empty.bps may.csv -o may.bps --skip-outside --step 0.3 --to 0.05")
    expect patched.exit_code == 0 and patched.stdout == low_table
    expect patched.stderr.lines()[1] == "skipped may.csv: line 3: the point is outside the pond"

    saved = read_file_bytes("may.bps")
    expect run_command("patch may.bps may.csv -o may.bps --skip-outside")
      == refused_as_input("may.bps")
    expect read_file_bytes("may.bps") == saved

    expect run_command("volumes may.bps --step 0.5 --to 1.25")
      == CommandResult { stdout: high_table }
    expect run_command("pools may.bps -0.25")
      == CommandResult { stdout: "{header}1,9.808,84.067,25.000,20.000,-0.600\n" }
    expect run_command("pools may.bps 0.1") == CommandResult {
      stdout: "{header}1,78.462,336.267,25.000,20.000,-0.600\n2,28.247,242.116,56.000,17.000,-0.250\n",
    }

    expect run_command("pools may.bps 1.1") == CommandResult {
      stdout: "{header}1,1966.624,3105.887,25.000,20.000,-0.600\n",
      stderr: "note: the pond overflows above 1.000\n",
    }
  })
}

test "a missing file or a wrong command exits with 2" with scenarios {
  with_tool(() => {
    expect run_command("check x")
      == CommandResult { exit_code: 2, stderr: "brine: \"x\": no such file or folder\n" }
    expect run_command("drain").exit_code == 2
  })
}

test "every command refuses a damaged surface, and leaves the output alone" with scenarios {
  command = each(
    "check bad.bps",
    "dump bad.bps",
    "volumes bad.bps",
    "pools bad.bps 1",
    "bank bad.bps outline.csv -o square.bps",
    "patch bad.bps outline.csv -o square.bps --skip-outside",
    "patch bad.bps outline.csv -o square.bps --replace 5",
    "patch bad.bps outline.csv -o square.bps --snap 0.05",
  )
  var file = square_file()
  file[40] ^= 1
  with_tool(() => {
    write_file("bad.bps", file)
    expect run_command(command) == refused("bad.bps: the checksum doesn't match")
    expect read_file_bytes("square.bps") == square_file()
  })
}

test "ditto marks in a column of notes stop every command, which names their line" with scenarios {
  command = each("patch pond.bps", "bank pond.bps", "new")
  with_dike("", () => {
    write_file("ditto.csv", "x,y,z,note\n25,48,0,salt\n30,30,0.1,\"\n76,53,-0.5,\"\n")
    expect run_command("{command} ditto.csv -o ditto.bps")
      == refused("ditto.csv: line 3: a quoted cell runs past the end of its line")
    expect read_file_bytes("ditto.bps") is none
  })
}

test "an input is never overwritten" with scenarios {
  with_tool(() => {
    expect run_command("new outline.csv -o ./outline.csv") == refused_as_input("./outline.csv")
    expect read_file("outline.csv") == outline_csv
  })
}

test "whatever fails, the output is the old file or the new one" with scenarios {
  with_pond(() => check_all_or_nothing("patch pond.bps survey.csv -o square.bps"))
}

test "two commands at once act as if one ran after the other" with scenarios {
  other = each("check square.bps", "new outline.csv -o square.bps")
  with_pond(() => check_concurrent("patch pond.bps survey.csv -o square.bps", other))
}
