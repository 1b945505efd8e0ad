// The tests in this folder run the real main on a simulated machine, with a file for each subject.
import server/scenarios { CommandResult, run_command }
import ../main

const town_lamps: [u8] = embed "../../examples/town.lamps"
pub const park_lamps: [u8] = embed "../../examples/park.lamps"
pub const uk_clocks: [u8] = embed "../../examples/uk.clocks"

pub const one_calendar = """
  groups park
  calendar base layer 1
    12:00 to 18:00 at 0%
    18:00 to 07:00 at 80%
    07:00 to 12:00 at 0%
  """

// Runs the scene on a machine that has these two files, as town.lamps and town.clocks.
pub fn with_files(calendars: [u8] = town_lamps, clocks: [u8] = uk_clocks, scene: fn()) {
  scenarios.run(main.main, autostart: false, () => {
    scenarios.write_file("town.lamps", calendars)
    scenarios.write_file("town.clocks", clocks)
    scene()
  })
}

// Without `to`, it asks for just one night.
pub fn command_line(arguments: Str, from: Str, to: Str? = none) -> Text {
  "{arguments} --clocks town.clocks --from {from} --to {to else from}"
}

pub fn lampcal(arguments: Str, from: Str, to: Str? = none) -> CommandResult {
  run_command(command_line(arguments, from, to))
}

pub fn printed(text: Str) -> CommandResult { CommandResult { stdout: "{text}\n" } }

pub fn refused(exit_code: u8, text: Str) -> CommandResult {
  CommandResult { exit_code, stderr: "{text}\n" }
}

pub fn uncovered(covered: Str, night: Str) -> CommandResult {
  refused(1, """
    error: town.clocks covers the nights {covered}, not {night}
      list every clock change up to the nights you want, and give the nights in a `covers` line
    """)
}
