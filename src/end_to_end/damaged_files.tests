// A damaged packed file is refused, and gives no wrong total.
import server/scenarios { CommandResult, read_file_bytes, run_command, write_file }
import ../main { pack_pit, refused, with_packed_pit, with_tool }

const not_packed = "this isn't a packed ore model"
const cut_short = "the packed file is cut short"

// What's said when the top bit of this byte of pit.ore is flipped.
fn complaint(at: Int, band_start: Int) -> Text {
  match at {
    0..=6 => not_packed
    7 => "the packed file has version 129, and only 1 to 3 can be read"
    8..=14 => cut_short
    else => if at < band_start {
      "the packed file's header is damaged"
    } else {
      "the packed file is damaged in benches 1 to 4"
    }
  }
}

test "no command answers from a file that's changed at any byte, or cut anywhere" with scenarios {
  (command, heading) = each(
    ("bench bad.ore 3", ""),
    ("report bad.ore", ""),
    ("boxes bad.ore", "x,y,z,x_cells,y_cells,z_cells,rock,metal\n"),
    ("unpack bad.ore", "x,y,z,rock,metal\n"),
  )

  with_packed_pit(() => {
    file = read_file_bytes("pit.ore") else panic("it was just saved")
    band_start = 20 + Int(file.load_le64(8))
    for at in 0..file.size {
      write_file("bad.ore", file[..at])
      expect run_command(command) == refused(if at < 7 { not_packed } else { cut_short })

      var changed = copy file
      changed[at] ^= 0x80
      write_file("bad.ore", changed)
      stdout = if at >= band_start { heading } else { "" }
      expect run_command(command) == CommandResult { ..refused(complaint(at, band_start)), stdout }
    }

    write_file("bad.ore", file + [0])
    expect run_command(command) == refused("the packed file has extra bytes at its end")
  })
}

test "a bench needs only its own band, and may be empty or below zero" with scenarios {
  with_tool(() => {
    write_file("pit.csv", "x,y,z,rock,metal\n0,0,-3,skarn,777\n0,0,6,skarn,888\n")
    expect run_command(pack_pit).exit_code == 0
    expect run_command("bench pit.ore 6").stdout.contains("all        1    888")

    var file = read_file_bytes("pit.ore") else panic("it was just saved")
    file[file.size - 1] ^= 1
    write_file("pit.ore", file)
    damaged = refused("the packed file is damaged in benches 5 to 6")
    expect run_command("bench pit.ore 6") == damaged
    expect run_command("report pit.ore") == damaged
    expect run_command("bench pit.ore -3").stdout.contains("all        1    777")
    expect run_command("bench pit.ore 4").stdout.contains("all        0      0")
  })
}
