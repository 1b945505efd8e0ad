// The command: reads the files, and then writes either all of the programs or what's wrong.
import cli
import io
import time { Date }
import ./calendar_file
import ./clock_file
import ./clocks { Clocks }
import ./listing { add_programs }
import ./schedule { Problems, Schedule }
import ./source { Mistake, Source }

// Compiles dimming calendars into a program for each group of lamps and each night.
data Options {
  calendars: Files,
  clocks: cli.File,  // the file of clock changes
  first: Night,      // the first night, by its evening's date
  last: Night,       // the last night, which is included
  out: cli.File?,    // save the programs here, in place of printing them
} where not last.is_before(first), "--to is before --from"

type Files = List<cli.File> where it.size > 0

type Night = Date
  where it.year < 9999 or it.month < 12 or it.day < 31, "would end in the year 10000"

Options is cli.Cli {
  calendars as "CALENDARS", clocks as "--clocks FILE", first as "--from DATE", last as "--to DATE"
}

type NoGroups {}
type OutIsInput {}

fn check_out(options: Options) {
  out = options.out else return
  for file in options.calendars + [options.clocks] {
    if io.is_same_file(file.path(), out.path()) { fail OutIsInput {} }
  }
}

fn read_source(file: cli.File) -> Source {
  Source { name: file.text(), text: io.read_text(file.path()) }
}

fn compile(options: Options) -> (Schedule, Clocks) {
  check_out(options)
  town = calendar_file.parse(options.calendars.map(file => read_source(file)))
  if town.groups.is_empty() { fail NoGroups {} }
  clocks = clock_file.parse(read_source(options.clocks))
  (Schedule.of(town, options.first.through(options.last)), clocks)
}

fn write_programs(schedule: Schedule, clocks: Clocks, out: Path?) {
  io.save_or_print(out, add => add_programs(schedule, clocks, add))
}

fn report_errors(messages: [Text]) -> u8 {
  for message in messages { io.print_error(message) }
  1
}

fn main() -> u8 {
  // No program is written unless all of them compile.
  claim before io.save_or_print(_, _) { compile returned _ }

  options = cli.read<Options>("lampcal") catch e { return cli.report(e) }
  (schedule, clocks) = compile(options) catch e {
    return match e {
      Mistake(mistake) => report_errors([mistake.text()])
      NoGroups(_) => report_errors(["error: no calendar file has a `groups` line"])
      Problems(problems) => report_errors(problems.sightings.map(sighting => sighting.text()))
      OutIsInput(_) => cli.report(cli.invalid("lampcal", "--out is one of the inputs"))
      io.Error(reason) => io.report(2, "lampcal: {reason}")
    }
  }

  write_programs(schedule, clocks, options.out?.path()) catch e {
    return io.report(3, "lampcal: couldn't write all the programs: {e}")
  }

  0
}
