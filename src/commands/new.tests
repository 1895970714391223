// Runs `new`.
import server/scenarios { CommandResult, read_file_bytes, run_command, write_file }
import /src/main { refused, with_tool }

test "new makes a surface that check accepts" with scenarios {
  summary = "4 points, 2 triangles, 4 rim edges, 0 inner bank edges, 300.000 m2\n"
  with_tool(() => {
    expect run_command("new outline.csv -o pond.bps")
      == CommandResult { stderr: "wrote pond.bps: {summary}" }
    expect run_command("check pond.bps") == CommandResult { stdout: "ok: {summary}" }
  })
}

test "new says what's wrong with an outline, and writes nothing" with scenarios {
  (rows, message) = each(
    ("0,0,1\n9,0,1", "an outline needs at least 3 corners"),
    ("0,0,1\n9,9,1\n9,0,1\n0,9,1", "the edges that start on lines 2 and 4 touch or cross"),
    ("\n0,0,1\n9,9,1\n\n9,0,1\n0,9,1", "the edges that start on lines 3 and 6 touch or cross"),
    ("0,0,1\n9,north,1", "line 3: y must be a number of meters, within 10,000 km of 0"),
  )
  with_tool(() => {
    write_file("bad.csv", "x,y,z\n{rows}")
    expect run_command("new bad.csv -o pond.bps") == refused("bad.csv: {message}")
    expect read_file_bytes("pond.bps") is none
  })
}
