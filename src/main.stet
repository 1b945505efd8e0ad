// The command: reads the files, and then writes either all of the programs or what's wrong.
part out_guard

import cli
import file_details
import io
import time { Date }
import ./almanac { Almanac, Sunless, is_sunless }
import ./calendar_file
import ./clock_file
import ./coverage { Uncovered }
import ./listing { add_programs, program_opening }
import ./problems { Problems }
import ./schedule { Schedule }
import ./source { Mistake, Source }

// Compiles dimming calendars into a program for each group of lamps and each night.
data Options {
  calendars: Files,
  clocks: cli.File,  // the file of clock changes
  first: Night,      // the first night, by its evening's date
  last: Night,       // the last night, which is included
  out: cli.File?,    // save the programs here, in place of printing them
} where not last.is_before(first), "--to is before --from"

type Files = List<cli.File> where it.size > 0

type Night = Date
  where it.year < 9999 or it.month < 12 or it.day < 31, "would end in the year 10000"

Options is cli.Cli {
  calendars as "CALENDARS", clocks as "--clocks FILE", first as "--from DATE", last as "--to DATE"
}

type NoGroups {}

fn main() -> u8 {
  // No program is written unless all of them compile.
  claim before io.save_or_print(_, _) { compile returned _ }
  claim never uses files except [files.read, io.save_or_print]
  claim never uses Stdout except [io.save_or_print, cli.read, cli.report]

  // What's written is what was compiled, and it never replaces an input.
  claim before add_programs(schedule, _) {
    any compile(_) returned compiled { identical(compiled, schedule) }
  }

  claim before io.save_or_print(out, _) {
    any cli.read<Options>(_, _, _, _, _) returned options {
      compile(options) returned _
        and out == options.out?.path()
        and if out is some(path) { spares_inputs(options, path) }
    }
  }

  // Nor does it replace any other file that holds something other than programs.
  claim before io.save_or_print(out, _) {
    if out is some(path) { risks_only_programs(path) }
  }

  // It only reports success once all the programs have been written.
  claim after check_out(_) failed _ { result != 0 }
  claim after compile(_) failed _ { result != 0 }
  claim after compile(_) returned _ {
    result != 0 or add_programs returned _ and io.save_or_print returned _
  }

  // A night that isn't covered is reported.
  claim after compile(_) failed Uncovered(uncovered) {
    result == 1 and io.print_error(uncovered.text()) called
  }

  // So is a night on which the sun doesn't set and then rise.
  claim after compile(_) failed Sunless(sunless) {
    result == 1 and io.print_error(sunless.text()) called
  }

  // Every conflict and gap is reported.
  claim after Schedule.of(_, _, _) failed problems {
    result == 1 and every sighting in problems.sightings { io.print_error(sighting.text()) called }
  }

  options = cli.read<Options>("lampcal", reject_repeats: true) catch e { return cli.report(e) }
  schedule = {
    check_out(options)
    compile(options)
  } catch e {
    return match e {
      OutIsInput(_) => cli.report(cli.invalid("lampcal", "--out is one of the inputs"))
      OutIsNotPrograms(out) =>
        io.report(2, "lampcal: {out.name} isn't a file of programs, so --out won't replace it")
      Mistake(mistake) => report_errors([mistake.text()])
      NoGroups(_) => report_errors(["error: no calendar file has a `groups` line"])
      Uncovered(uncovered) => report_errors([uncovered.text()])
      Sunless(sunless) => report_errors([sunless.text()])
      Problems(problems) => report_errors(problems.sightings.map(sighting => sighting.text()))
      io.Error(reason) => io.report(2, "lampcal: {reason}")
    }
  }

  write_programs(schedule, options.out?.path()) catch e {
    return io.report(3, "lampcal: couldn't write all the programs: {e}")
  }

  0
}

fn compile(options: Options) -> Schedule {
  // The schedule is for the nights asked for, and for all the files named.
  claim if succeeds { result.nights == options.first.through(options.last) }
  claim if succeeds {
    any calendar_file.parse(sources) returned town {
      identical(town, result.town)
        and sources.size == options.calendars.size
        and every at, file in options.calendars { is_read_from(sources[at], file) }
    }
  }

  claim if succeeds {
    any clock_file.parse(source) returned file {
      file.clocks == result.almanac.clocks and is_read_from(source, options.clocks)
    }
  }

  // The clock file covers every one of its nights.
  claim if succeeds {
    any clock_file.parse(source) returned _ {
      is_read_from(source, options.clocks)
        and source.lines() returns lines
        and every night in result.nights { clock_file.accounts_for(lines, night) }
    }
  }

  // A night is only refused if it's the first of those asked for that the file doesn't cover.
  claim if fails Uncovered(uncovered) {
    any clock_file.parse(source) returned file {
      is_read_from(source, options.clocks)
        and options.first.through(options.last).first_where(night => not file.coverage.has(night))
          == uncovered.night
    }
  }

  // Every night that needs a sunset and a sunrise has its own, and only the first without is
  // refused.
  claim if succeeds { result.almanac.serves(result.town, result.nights) }
  claim if fails Sunless(sunless) {
    any calendar_file.parse(_) returned town {
      any clock_file.parse(_) returned file {
        options.first.through(options.last)
            .first_where(night => is_sunless(town, file.clocks, night))
          == sunless.night
      }
    }
  }

  town = calendar_file.parse(read_sources(options.calendars))
  if town.groups.is_empty() { fail NoGroups {} }
  file = clock_file.parse(read_source(options.clocks))
  nights = options.first.through(options.last)
  file.coverage.check(options.clocks.text(), nights)
  almanac = Almanac.of(town, file.clocks, nights)
  Schedule.of(town, almanac, nights)
}

spec fn is_read_from(source: Source, file: cli.File) -> Bool {
  any io.read_text(path) returned text { path == file.path() and text == source.text }
}

fn read_source(file: cli.File) -> Source {
  Source { name: file.text(), text: io.read_text(file.path()) }
}

fn read_sources(files: [cli.File]) -> List<Source> {
  claim if succeeds {
    result.size == files.size and every at, file in files { is_read_from(result[at], file) }
  }

  var sources = List<Source>()
  for file in files { sources.push(read_source(file)) }

  sources
}

fn write_programs(schedule: Schedule, out: Path?) {
  io.save_or_print(out, add => add_programs(schedule, add))
}

fn report_errors(messages: [Text]) -> u8 {
  claim every message in messages { io.print_error(message) called }

  for message in messages { io.print_error(message) }
  1
}
