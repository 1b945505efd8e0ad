// Keeps `--out` from destroying a calendar or a clock file. It looks only as the run begins, and it
// takes any file that begins as programs do for programs.
part of main

type OutIsInput {}
type OutIsNotPrograms { name: Text }

fn check_out(options: Options) {
  claim if succeeds and options.out is some(out) { spares_inputs(options, out.path()) }
  claim if succeeds and options.out is some(out) { risks_only_programs(out.path()) }

  out = options.out else return
  for file in options.calendars {
    if io.is_same_file(file.path(), out.path()) { fail OutIsInput {} }
  }

  if io.is_same_file(options.clocks.path(), out.path()) { fail OutIsInput {} }
  if not may_write(out.path()) { fail OutIsNotPrograms { name: out.text() } }
}

// An ordinary file may only be replaced if it's empty or holds programs.
fn may_write(out: Path) -> Bool {
  claim if succeeds and result { risks_only_programs(out) }

  if io.stat(out)?.kind != :file or is_stream(out) { return true }
  file = io.open(out)

  // Reading the opening gives none for any file that's too short, so an empty one needs its own
  // read. Its size wouldn't do, since some files, such as those in /proc, give 0 and aren't empty.
  is_empty = file.read_exact(0, 1) is none
  is_empty or file.read_exact(0, program_opening.size) == program_opening.bytes
}

// Programs are printed to these, and replace nothing, even if the shell has sent them to a file.
const stream_names = [
  "/dev/stdout", "/dev/stderr", "/dev/fd/1", "/dev/fd/2", "/proc/self/fd/1", "/proc/self/fd/2",
]

fn is_stream(out: Path) -> Bool {
  if stream_names.has(out.display()) { return true }

  // Anything that can't be read as a link is checked as an ordinary file, which is the safe side.
  target = file_details.link_target(out) catch _ { return false }
  stream_names.has(target.utf8_lossy())
}

// The system has said that `out` is none of the files that the command reads.
spec fn spares_inputs(options: Options, out: Path) -> Bool {
  io.is_same_file(options.clocks.path(), out) returned false
    and every file in options.calendars { io.is_same_file(file.path(), out) returned false }
}

spec fn names_stream(out: Path) -> Bool {
  stream_names.has(out.display()) or any file_details.link_target(path) returned target {
    path == out and stream_names.has(target.utf8_lossy())
  }
}

// The system has said that `out` is no ordinary file, or it's been read, and found to be empty or
// to begin as programs do.
spec fn risks_only_programs(out: Path) -> Bool {
  names_stream(out)
    or (any io.stat(path) returned stat { path == out and stat?.kind != :file })
    or every contents: List<u8> {
      if io.holds(out.display(), contents) {
        contents.is_empty() or contents.starts_with("program ")
      }
    }
}
