// The terms and lemmas that only the proofs in conflicts.stet use.
part of conflicts

spec fn are_real_conflicts(found: Found, town: Town, almanac: Almanac, nights: [Date]) -> Bool {
  every key, conflict in found {
    conflict.names(key.0, key.1)
      and conflict.is_real(town, almanac, nights)
      and conflict.keeps_order_of(town)
  }
}

spec fn are_nights_of(own: [Date], calendar: Calendar, nights: [Date]) -> Bool {
  (every night in own { nights.has(night) and calendar.names_night(night) })
    and every night in nights {
      if calendar.names_night(night) { own.has(night) }
    }
}

// The positions, in order, of the group's calendars that have any nights.
spec fn are_in_use(
  in_use: [Size],
  calendars: [Calendar],
  nights_of: [List<Date>],
  group: Str,
) -> Bool {
  nights_of.size == calendars.size
    and is_rising(in_use)
    and (every index in in_use {
      index < calendars.size and calendars[index].names_group(group)
    })
    and every index, calendar in calendars {
      if calendar.names_group(group) and nights_of[index].size > 0 { in_use.has(index) }
    }
}

spec fn is_rising(positions: [Int]) -> Bool {
  every j in 0..positions.size {
    every i in 0..j { positions[i] < positions[j] }
  }
}

proof fn filter_gives_those_in_use(
  town: Town,
  by_group: [GroupCalendars],
  nights_of: [List<Date>],
  at: Int,
) {
  require are_by_group(by_group, town) and nights_of.size == town.calendars.size
  require 0 <= at < town.groups.size
  claim are_in_use(
    by_group[at].filter(index => not nights_of[index].is_empty()),
    town.calendars,
    nights_of,
    town.groups[at],
  )

  filters_keep_order(town.calendars, nights_of, town.groups[at], town.calendars.size)
}

proof fn filters_keep_order(
  calendars: [Calendar],
  nights_of: [List<Date>],
  group: Str,
  count: Int,
) {
  require 0 <= count <= calendars.size and nights_of.size == calendars.size
  claim is_rising(
    range_list(0, count)
      .filter(index => calendars[index].names_group(group))
      .filter(index => not nights_of[index].is_empty())
  )

  if count > 0 { filters_keep_order(calendars, nights_of, group, count - 1) }
}

spec fn has_pairs(
  found: Found,
  these: [WrittenRule],
  those: [WrittenRule],
  almanac: Almanac,
  night: Date,
) -> Bool {
  every a in these {
    every b in those {
      if almanac.disagree_on(a, b, night) { found.has((a, b)) or found.has((b, a)) }
    }
  }
}

spec fn is_shared(night: Date, a: Calendar, b: Calendar, nights: [Date]) -> Bool {
  nights.has(night) and a.names_night(night) and b.names_night(night)
}

// On each night that the calendars share, all their conflicts have been found.
spec fn is_compared(
  found: Found,
  a: Calendar,
  b: Calendar,
  almanac: Almanac,
  nights: [Date],
) -> Bool {
  every night in nights {
    if a.names_night(night) and b.names_night(night) {
      has_pairs(found, a.rules, b.rules, almanac, night)
    }
  }
}

spec fn is_searched(
  found: Found,
  calendars: [Calendar],
  almanac: Almanac,
  nights: [Date],
  group: Str,
) -> Bool {
  every a in calendars {
    every b in calendars {
      if a.names_group(group) and b.names_group(group) { is_compared(found, a, b, almanac, nights) }
    }
  }
}

spec fn gives_rules(town: Town, index: Size, group: Str, night: Date) -> Bool {
  if index < town.calendars.size and town.calendars[index].names_night(night) {
    every rule in town.calendars[index].rules { town.rules_for(group, night).has(rule) }
  }
}

proof fn calendar_gives_rules(town: Town, index: Size, group: Str, night: Date) {
  require index < town.calendars.size and town.calendars[index].names_group(group)
  claim gives_rules(town, index, group, night)
}

proof fn searched_is_named(
  found: Found,
  town: Town,
  almanac: Almanac,
  nights: [Date],
  group: Str,
  night: Date,
) {
  require are_real_conflicts(found, town, almanac, nights)
    and is_searched(found, town.calendars, almanac, nights, group)
  require nights.has(night)
  claim name_all(found.values(), town.rules_for(group, night), almanac, night)

  rules = town.rules_for(group, night)
  prove every rule in rules {
    any calendar in town.calendars {
      calendar.names_group(group) and calendar.names_night(night) and calendar.rules.has(rule)
    }
  }

  pairs_are_named(found, town, almanac, nights, rules, night)
}

proof fn pairs_are_named(
  found: Found,
  town: Town,
  almanac: Almanac,
  nights: [Date],
  rules: [WrittenRule],
  night: Date,
) {
  require are_real_conflicts(found, town, almanac, nights)
    and has_pairs(found, rules, rules, almanac, night)
  claim name_all(found.values(), rules, almanac, night)
}

proof fn stays_compared(
  before: Found,
  after: Found,
  a: Calendar,
  b: Calendar,
  almanac: Almanac,
  nights: [Date],
) {
  require is_compared(before, a, b, almanac, nights)
  require every key, _ in before { after.has(key) }
  claim is_compared(after, a, b, almanac, nights)
}
