// What the clocks and the sun do on each night, which is all that decides where a rule falls in it.
import time { Date }
import ./calendar { Town, WrittenRule }
import ./clocks { Clocks }
import ./dates { format_night }
import ./hours { Hours, Sky }
import ./layers { Rule, covers, disagree, disagree_over }
import ./night { Span, minutes_per_day, noon, reading_in_night }
import ./sun { Darkness, Location }

// Only has skies for the nights on which some rule follows the sun.
pub type Almanac { pub readonly clocks: Clocks, skies: Map<Date, Sky> }

// A rule follows the sun on a night in which it doesn't set and then rise.
pub data Sunless { night: Date }

// Some group has a rule with a sun time on this night.
pub spec fn needs_sun(town: Town, night: Date) -> Bool {
  any group in town.groups {
    any rule in town.rules_for(group, night) { rule.hours.follows_sun() }
  }
}

pub spec fn is_sunless(town: Town, clocks: Clocks, night: Date) -> Bool {
  needs_sun(town, night)
    and town.location is some(location)
    and darkness_in(night, location, clocks) is none
}

// Each night that needs the sun has its own sunset and sunrise, at the town's location.
pub spec fn Almanac.serves(self, town: Town, nights: [Date]) -> Bool {
  every night in nights {
    if needs_sun(town, night) {
      @sky(night) is some(sky)
        and sky.night == night
        and town.location is some(location)
        and darkness_in(night, location, @clocks) == sky.darkness
    }
  }
}

pub fn Almanac.of(town: Town, take clocks: Clocks, nights: [Date]) -> Almanac {
  claim if succeeds { result.clocks == clocks and result.serves(town, nights) }
  claim if fails Sunless(refusal) {
    nights.first_where(night => is_sunless(town, clocks, night)) == refusal.night
  }

  followers = town.calendars.filter(calendar => {
    calendar.follows_sun() and town.groups.any(group => calendar.has_group(group))
  })

  var skies = Map<Date, Sky>()
  for done, night in nights {
    invariant every past in nights[..done] {
      if needs_sun(town, past) { skies.has(past) }
    }

    invariant every date, sky in skies {
      sky.night == date
        and town.location is some(place)
        and darkness_in(date, place, clocks) == sky.darkness
    }

    proof followers_need_sun(town, night)
    prove needs_sun(town, night) == followers.any(calendar => calendar.has_night(night))
    if not followers.any(calendar => calendar.has_night(night)) { continue }
    location = town.location else panic("a rule that follows the sun is refused without a location")
    darkness = darkness_in(night, location, clocks) else fail Sunless { night }
    skies[night] = Sky { night, darkness }
  }

  Almanac { clocks, skies }
}

proof fn followers_need_sun(town: Town, night: Date) {
  claim needs_sun(town, night) == any calendar in town.calendars {
    calendar.follows_sun()
      and calendar.names_night(night)
      and any group in town.groups { calendar.names_group(group) }
  }
}

fn darkness_in(night: Date, location: Location, clocks: Clocks) -> Darkness? {
  location.darkness(
    clocks.reaches(reading_in_night(night, 0)),
    clocks.reaches(reading_in_night(night, minutes_per_day)),
  )
}

pub fn Almanac.sky(self, night: Date) -> Sky? { @skies.get(night) }

// The rules as they fall under this sky, without those that do nothing.
pub spec fn Almanac.lay_under(self, rules: [WrittenRule], sky: Sky?) -> [Rule] {
  rules.filter_map(rule => rule.under(sky, @clocks))
}

pub spec fn Almanac.lay(self, rules: [WrittenRule], night: Date) -> [Rule] {
  @lay_under(rules, @sky(night))
}

pub spec fn Almanac.span_on(self, hours: Hours, night: Date) -> Span? {
  hours.span(@sky(night), @clocks)
}

pub spec fn Almanac.covers_on(self, hours: Hours, night: Date, at: Int) -> Bool {
  @span_on(hours, night) is some(span) and covers(span, at)
}

pub spec fn Almanac.disagree_on(self, a: WrittenRule, b: WrittenRule, night: Date) -> Bool {
  a.under(@sky(night), @clocks) is some(first)
    and b.under(@sky(night), @clocks) is some(second)
    and disagree(first, second)
}

pub spec fn Almanac.disagree_during(
  self,
  a: WrittenRule,
  b: WrittenRule,
  night: Date,
  span: Span,
) -> Bool {
  a.under(@sky(night), @clocks) is some(first)
    and b.under(@sky(night), @clocks) is some(second)
    and disagree_over(first, second, span)
}

// Returns the time over which two rules disagree on a night, if they do.
pub fn Almanac.clash(self, a: WrittenRule, b: WrittenRule, night: Date) -> Span? {
  claim (result is not none) == @disagree_on(a, b, night)
  claim if result is some(span) { @disagree_during(a, b, night, span) }

  sky = @sky(night)
  (try a.under(sky, @clocks)).clash(try b.under(sky, @clocks))
}

// Returns the written times that a gap in these rules lies between. Where several rules end or
// start at its edge, the first one gives the time.
pub fn Almanac.edges_of(self, gap: Span, rules: [WrittenRule], sky: Sky?) -> Hours {
  claim result.span(sky, @clocks) == gap

  before = rules.first_where(rule => rule.hours.span(sky, @clocks)?.end == gap.start)
  after = rules.first_where(rule => rule.hours.span(sky, @clocks)?.start == gap.end)
  Hours {
    start: if gap.start == 0 { :fixed(noon) } else { before?.hours.end else panic(no_edge) },
    end: if gap.end == minutes_per_day {
      :fixed(noon)
    } else {
      after?.hours.start else panic(no_edge)
    },
  }
}

const no_edge = "a gap reaches a rule or noon at each end"

pub Sunless is Shown {
  fn text(self) -> Text {
    """
      error: the sun doesn't set and then rise on the night of {format_night(@night)}
        give such nights fixed times, and use `except` in the calendars that follow the sun
      """
  }
}
