// Where each rule's hours fall on each night, worked out once so that many pairs can be compared.
import time { Date }
import ./almanac { Almanac }
import ./calendar { Calendar }
import ./hours { Hours }
import ./night { Span }

pub type Timetable = Map<Hours, List<Span?>>

pub spec fn is_timetable_of(timetable: Timetable, almanac: Almanac, nights: [Date]) -> Bool {
  every hours, spans in timetable {
    spans.size == nights.size
      and every at, night in nights { spans[at] == almanac.span_on(hours, night) }
  }
}

spec fn overlap_on(almanac: Almanac, a: Hours, b: Hours, night: Date) -> Bool {
  almanac.span_on(a, night) is some(first)
    and almanac.span_on(b, night) is some(second)
    and first.start < second.end
    and second.start < first.end
}

// It's empty if no rule follows the sun, since every night is then the same.
pub fn timetable_for(calendars: [Calendar], almanac: Almanac, nights: [Date]) -> Timetable {
  claim is_timetable_of(result, almanac, nights)

  var timetable: Timetable = Map()
  if not calendars.any(calendar => calendar.follows_sun()) { return timetable }
  for calendar in calendars {
    for rule in calendar.rules {
      if timetable.has(rule.hours) { continue }
      timetable[rule.hours] =
        nights.map(night => rule.hours.span(almanac.sky(night), almanac.clocks))
    }
  }

  timetable
}

// Returns the first wanted night on which two rules' hours overlap.
pub fn first_overlap(
  timetable: Timetable,
  almanac: ProofOnly<Almanac>,
  nights: [Date],
  a: Hours,
  b: Hours,
  is_wanted: fn(Date) -> Bool,
) -> Date? {
  proved require is_timetable_of(timetable, almanac, nights)
  claim result == nights.first_where(night => overlap_on(almanac, a, b, night) and is_wanted(night))

  these = timetable.get(a) else panic(missing)
  those = timetable.get(b) else panic(missing)
  for at, night in nights {
    first = these[at] else continue
    second = those[at] else continue
    if first.overlap(second) is not none and is_wanted(night) { return night }
  }

  none
}

const missing = "if one rule follows the sun, the timetable has them all"
