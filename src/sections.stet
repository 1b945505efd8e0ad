// Splits each file into its top and its calendars, and notes what they mention. Nothing here
// reports a mistake.
part of calendar_file

// The lines that go at the top of a file, where `groups` can't be mistaken for `for`.
type TopKind = groups | location | delay
data TopLine { kind: TopKind, line: Line }

// A file that can't be split has no lines, and keeps its mistake until it's that file's turn.
data Sections { top: List<TopLine> = [], below: List<Line> = [], mistake: Mistake? = none }

// The top ends at the first line of any other kind.
fn Sections.of(source: Source) -> Sections {
  lines = source.lines() catch Mistake(mistake) { return Sections { mistake } }
  var sections = Sections {}
  for line in take lines {
    if sections.below.is_empty() and TopKind.from_name(keyword(line)) is some(kind) {
      sections.top.push(TopLine { kind, line })
    } else {
      sections.below.push(line)
    }
  }

  sections
}

// What the files set out to declare. A misplaced or damaged line counts too, so that it's the
// mistake, and not some line that relies on it. If the files have no mistake, this is just what
// they do declare.
data Mentions {
  groups: Set<Text> = Set(),
  has_location: Bool = false,
  may_lack_groups: Bool = false,  // A mistake at the top of some file may be hiding one.
}

fn Mentions.of(files: [Sections]) -> Mentions {
  // Such a mistake stops the reading before any calendar, so nothing more would be used.
  if files.any(file => file.may_hide_group()) { return Mentions { may_lack_groups: true } }
  var mentions = Mentions {}
  for file in files {
    for entry in file.top { mentions.add(entry.line) }
    for line in file.below { mentions.add(line) }
  }

  mentions
}

fn Mentions.add(edit self, line: Line) {
  if keyword(line) == "location" { @has_location = true }
  text = line.without_strays()
  if text.words().first() != "groups" { return }
  for item in split_list(Line { ..line, text }) {
    @groups.add(item)
    for word in item.char_list().split_where(breaks_name) { @groups.add(Text.from_chars(word)) }
  }
}

// A `groups` line is damaged, or may be hidden by a comment, or by a stray character in the line
// that seems to end the top.
fn Sections.may_hide_group(self) -> Bool {
  @mistake is not none
    or @top.any(entry => entry.kind == :groups and not lists_only_names(entry.line))
    or @below.first() is some(line) and line.has_stray() and keyword(line) != "calendar"
}

fn lists_only_names(line: Line) -> Bool {
  not line.has_stray() and split_list(line).all(item => item != "" and is_one_word(item))
}
