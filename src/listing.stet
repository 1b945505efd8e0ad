// Writes programs as text.
import time { Date }
import ./clocks { Clocks, Instant, Offset }
import ./dates { format_night }
import ./night { date_of, format_time, minutes_per_day }
import ./program { Program }
import ./schedule { Schedule }

pub fn add_programs<E>(schedule: Schedule, add: fn([u8]) fails E) {
  spec groups = schedule.town.groups

  // Every group and night gets one program, night by night and in the order of the groups.
  claim if succeeds {
    format_program.calls.size == schedule.nights.size * groups.size
  }

  claim before format_program(group, night, _, _) {
    done = format_program.calls.size
    done < schedule.nights.size * groups.size
      and night == schedule.nights[done / groups.size]
      and group == groups[done % groups.size]
  }

  // It's made from just the calendars that name them both, and laid on that night by its clocks.
  // It's then delayed by the group's own amount, and left as it is if the group has none.
  claim before format_program(group, night, program, used) {
    used == schedule.almanac.clocks
      and any Program.of(plan, _, _) returned _ {
        plan.is_made_from(schedule.almanac.lay(schedule.town.rules_for(group, night), night))
          and program == match schedule.town.delays.get(group) {
            some(delay) => Program.of(plan, night, used).delayed(delay)
            none => Program.of(plan, night, used)
          }
      }
  }

  clocks = schedule.almanac.clocks
  for done, night in schedule.nights {
    invariant format_program.calls.size == done * groups.size

    for at, plan in schedule.plans_on(night) {
      invariant format_program.calls.size == done * groups.size + at

      group = schedule.town.groups[at]
      var program = Program.of(plan, night, clocks)
      if schedule.town.delays.get(group) is some(delay) { program = program.delayed(delay) }
      add(format_program(group, night, program, clocks))
    }
  }
}

// out_guard.stet knows a file of programs by this. If it changed, `--out` would refuse to replace
// the files that earlier runs wrote.
pub const program_opening = "program "

fn format_program(group: Str, night: Date, program: Program, clocks: Clocks) -> Text {
  var text = "{program_opening}{group} {format_night(night)}\n"
  for period in program.periods {
    text.add("  {format_instant(period.start, clocks)} {period.level}%\n")
  }

  text.add("  {format_instant(program.end, clocks)} end\n")
  text
}

// The offset tells apart the two showings of a repeated time.
fn format_instant(at: Instant, clocks: Clocks) -> Text {
  offset = clocks.offset_at(at)
  reading = at + offset
  date = date_of(reading) else panic("nights and clock changes end within the year 9999")
  "{date}T{format_time(reading.floor_mod(minutes_per_day))}{format_offset(offset)}"
}

fn format_offset(offset: Offset) -> Text {
  "{if offset < 0 { "-" } else { "+" }}{format_time(offset.abs())}"
}

expect format_instant(0, Clocks.new(0)) == "1970-01-01T00:00+00:00"
expect format_instant(0, Clocks.new(345)) == "1970-01-01T05:45+05:45"
expect format_instant(0, Clocks.new(-30)) == "1969-12-31T23:30-00:30"
