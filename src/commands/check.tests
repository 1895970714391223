// Runs `check` and `dump`.
import crc
import server/scenarios { CommandResult, run_command, write_file }
import /src/main { square_file, with_tool }

test "check describes a sound surface" with scenarios {
  with_tool(() => {
    expect run_command("check square.bps") == CommandResult {
      stdout: "ok: 4 points, 2 triangles, 4 rim edges, 0 inner bank edges, 1.000 m2\n",
    }
  })
}

test "check names each broken link, and dump shows it" with scenarios {
  var file = square_file()
  file[148] = 4
  file.truncate(file.size - 4)
  file.put_le32(crc.crc32(0, file))
  complaints = """
    brine: bad.bps: triangle 0, side 2: its neighbor doesn't link back
    brine: bad.bps: triangle 1, side 0: its neighbor doesn't link back

    """
  listing = """
    point,x,y,z
    0,0.000,0.000,0.000
    1,1.000,0.000,0.000
    2,1.000,1.000,0.000
    3,0.000,1.000,0.000

    triangle,a,b,c,ab,bc,ca
    0,0,1,2,rim bank 0,rim bank 1,1:1
    1,0,2,3,0:2,rim bank 2,rim bank 3

    bank,start,end
    0,0,1
    1,1,2
    2,2,3
    3,3,0

    """
  with_tool(() => {
    write_file("bad.bps", file)
    expect run_command("check bad.bps") == CommandResult { exit_code: 1, stderr: complaints }
    expect run_command("dump bad.bps") == CommandResult { stdout: listing }
  })
}
