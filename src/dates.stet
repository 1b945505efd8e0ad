// Ways of naming nights. A night goes by its evening's date alone.
import time { Date }

pub type Weekday = Int where 1 <= it <= 7  // Monday is 1.
pub data DayOfYear { month: time.Month, day: time.Day }
DayOfYear is Ordered

// Each range includes both ends. Those that repeat may wrap around, as `fri to mon` does.
pub type Nights =
  | weekly(first: Weekday, last: Weekday)
  | yearly(first: DayOfYear, last: DayOfYear)
  | once(first: Date, last: Date)

pub table NightsError | message: Str {
  unknown             | "expected nights such as fri, 24 dec or 2027-12-24, or two of one kind joined by `to`"
  backward            | "the range ends before it starts"
}

const weekday_names = ["Monday", "Tuesday", "Wednesday", "Thursday", "Friday", "Saturday", "Sunday"]
const leap_year = 2000

// Going forward from a range's first night, you get to this one no later than to its last.
pub spec fn Nights.includes(self, night: Date) -> Bool {
  match self {
    :weekly(first, last) => (night.weekday() - first).floor_mod(7) <= (last - first).floor_mod(7)
    :yearly(first, last) =>
      steps_in_year(first, night.month, night.day) <= steps_in_year(first, last.month, last.day)
    :once(first, last) => first.day_number() <= night.day_number() <= last.day_number()
  }
}

// Counts forward to a day of the year as if every month had 31 days, which keeps their order.
spec fn steps_in_year(from: DayOfYear, month: Int, day: Int) -> Int {
  ((month - from.month) * 31 + day - from.day).floor_mod(12 * 31)
}

pub fn Nights.has(self, night: Date) -> Bool {
  claim result == @includes(night)

  match self {
    :weekly(first, last) => is_in_cycle(night.weekday(), first, last)
    :yearly(first, last) =>
      is_in_cycle(DayOfYear { month: night.month, day: night.day }, first, last)
    :once(first, last) => not night.is_before(first) and not night.is_after(last)
  }
}

fn is_in_cycle<T: Ordered>(value: T, first: T, last: T) -> Bool {
  if first <= last { first <= value and value <= last } else { first <= value or value <= last }
}

// Reads one night, or a range such as `1 nov to 29 feb`.
pub fn parse_nights(words: [Str]) -> Nights {
  to = words.find("to") else return parse_range(words, words)
  parse_range(words[..to], words[to + 1..])
}

fn parse_range(from: [Str], to: [Str]) -> Nights {
  if parse_weekday(from) is some(first) and parse_weekday(to) is some(last) {
    return :weekly(first, last)
  }

  if parse_day_of_year(from) is some(first) and parse_day_of_year(to) is some(last) {
    return :yearly(first, last)
  }

  first = parse_dated_night(from) else fail NightsError.unknown
  last = parse_dated_night(to) else fail NightsError.unknown
  if last.is_before(first) { fail NightsError.backward }
  :once(first, last)
}

pub fn is_weekday(text: Str) -> Bool { parse_weekday([text]) is not none }

fn parse_weekday(words: [Str]) -> Weekday? {
  [word] = words else return none
  Weekday.of(try parse_name(word, weekday_names))
}

fn parse_day_of_year(words: [Str]) -> DayOfYear? {
  [day, month] = words else return none
  date = try Date.of(leap_year, try parse_name(month, time.month_names), try day.parse_digits(10))
  DayOfYear { month: date.month, day: date.day }
}

fn parse_dated_night(words: [Str]) -> Date? {
  [word] = words else return none
  Date.parse(word)
}

// Finds a name, whole or by its first three letters, and returns its position counting from 1.
fn parse_name(word: Str, names: [Str]) -> Int? {
  index = try names.find_where(name => {
    word.equals_no_case_ascii(name) or word.equals_no_case_ascii(name[..3])
  })

  index + 1
}

// Writes a night as in "Fri 2027-01-08".
pub fn format_night(night: Date) -> Text { "{weekday_names[night.weekday() - 1][..3]} {night}" }
