// Saving the programs with `--out`, and the files that it refuses to replace.
import file_details
import server/scenarios { CommandResult, check_all_or_nothing }
import ./helpers { command_line, lampcal, printed, refused, with_files }

fn not_programs(name: Str) -> CommandResult {
  refused(2, "lampcal: {name} isn't a file of programs, so --out won't replace it")
}

test "--out holds the programs, and a refused run leaves it alone" with scenarios {
  with_files(() => {
    expect lampcal("town.lamps --out programs", "2027-01-08") == CommandResult {}
    scenarios.write_file("bats.lamps", "calendar bats layer 1\n02:00 to 04:00 at 5%")
    expect lampcal("town.lamps bats.lamps --out programs", "2027-01-09").exit_code == 1
    expect scenarios.read_file("programs") == lampcal("town.lamps", "2027-01-08").stdout
  })
}

test "two runs can save to one --out at the same time" with scenarios {
  with_files(() => {
    scenarios.write_file("programs", "")
    scenarios.check_concurrent(
      command_line("town.lamps --out programs", "2027-01-08"),
      command_line("town.lamps --out programs", "2027-01-09"),
    )
  })
}

test "whatever fails, --out holds the old programs or all the new ones" with scenarios {
  with_files(() => {
    scenarios.write_file("programs", "program old")
    check_all_or_nothing(command_line("town.lamps --out programs", "2027-01-08", "2027-01-09"))
  })
}

test "--out can't replace an input" with scenarios {
  input = each("town.lamps", "second.lamps", "./third.lamps", "./town.clocks")
  with_files(() => {
    scenarios.write_file("second.lamps", "groups pond")
    scenarios.write_file("third.lamps", "groups quay")
    before = scenarios.read_file(input.trim_prefix("./")) else panic("no such input")
    run = lampcal("town.lamps second.lamps third.lamps --out {input}", "2027-01-08")
    expect run.exit_code == 2 and run.stderr.contains("--out is one of the inputs")
    expect scenarios.read_file(input.trim_prefix("./")) == before
    expect lampcal("town.lamps second.lamps third.lamps", "2027-01-08").exit_code == 0
  })
}

test "--out is refused as an input before any mistake" with scenarios {
  with_files("groups park\ncalendar base layer top\n", () => {
    expect lampcal("town.lamps --out ./town.clocks", "2027-07-01")
      == refused(2, "lampcal: --out is one of the inputs (see --help)")
  })
}

test "--out without its name doesn't replace the first calendar" with scenarios {
  with_files("groups park\ncalendar base layer 1\n  12:00 to 12:00 at 50%\n", () => {
    scenarios.write_file("bats.lamps", "calendar bats layer 2\n  02:00 to 04:00 at 5%\n")
    expect lampcal("--out bats.lamps town.lamps", "2027-07-01") == not_programs("bats.lamps")
    expect lampcal("bats.lamps town.lamps", "2027-07-01") == printed("""
      program park Thu 2027-07-01
        2027-07-01T12:00+01:00 50%
        2027-07-02T02:00+01:00 5%
        2027-07-02T04:00+01:00 50%
        2027-07-02T12:00+01:00 end
      """)
  })
}

test "--out replaces a file that's empty or begins as programs do" with scenarios {
  contents = each(concat([""]), concat(["program "]), concat(["program x\n", [0xff]]))
  with_files(() => {
    scenarios.write_file("saved", contents)
    expect lampcal("town.lamps --out saved", "2027-01-08") == CommandResult {}
    expect scenarios.read_file("saved") == lampcal("town.lamps", "2027-01-08").stdout
  })
}

test "--out leaves any other file alone, and says so before any mistake" with scenarios {
  text = each(
    "offset +00:00",
    "\n",
    "program",
    "program\tx",
    "programs x",
    "Program x",
    " program x",
    "\u{feff}program x",
    "# program x\nprogram x",
  )
  with_files(() => {
    scenarios.write_file("saved", text)
    scenarios.write_file("bad.lamps", "calendar")
    for files in ["town.lamps", "town.lamps bad.lamps"] {
      expect lampcal("{files} --out saved", "2027-01-08") == not_programs("saved")
      expect scenarios.read_file("saved") == text
    }
  })
}

test "--out leaves alone a file that it could write but can't read" with scenarios {
  text = each("", "program x")
  with_files(() => {
    scenarios.write_file("saved", text)
    scenarios.main_host().edit_disk(disk => {
      with Fs, Disk, FileInfo, FileControl = edit disk {
        file_details.chmod("saved", 0o200) catch e { panic("{e}") }
      }
    })

    expect lampcal("town.lamps --out saved", "2027-01-08")
      == refused(2, "lampcal: \"saved\": access is denied")
    expect scenarios.read_file("saved") == text
  })
}
