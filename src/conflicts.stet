// Names the rules that disagree, anywhere in a town. It goes by pairs of calendars, since one pair
// may meet for every group on every night, and is still only one error.
part proofs/conflicts

import time { Date }
import ./almanac { Almanac }
import ./calendar { Calendar, Town, WrittenRule }
import ./recipes { GroupCalendars, are_by_group }
import ./sighting { Sighting }
import ./timetable { Timetable, first_overlap, is_timetable_of, timetable_for }

type Found = Map<(WrittenRule, WrittenRule), Sighting>

// All that's searched, and what's worked out about it just once.
type Scope {
  town: read Town,
  almanac: read Almanac,
  nights: [Date],
  nights_of: List<List<Date>>,  // Each calendar's own nights.
  timetable: Timetable,
}
  claim @nights_of.size == @town.calendars.size
  claim every index, own in @nights_of { are_nights_of(own, @town.calendars[index], @nights) }
  claim is_timetable_of(@timetable, @almanac, @nights)

// Each pair of these rules that disagree on this night is among the conflicts, one way round or the
// other.
pub spec fn name_all(
  conflicts: [Sighting],
  rules: [WrittenRule],
  almanac: Almanac,
  night: Date,
) -> Bool {
  every a in rules {
    every b in rules {
      if almanac.disagree_on(a, b, night) {
        any conflict in conflicts { conflict.names(a, b) or conflict.names(b, a) }
      }
    }
  }
}

pub fn find_conflicts(
  town: Town,
  almanac: Almanac,
  by_group: [GroupCalendars],
  nights: [Date],
) -> List<Sighting> {
  proved require are_by_group(by_group, town)
  claim every conflict in result {
    conflict.is_real(town, almanac, nights) and conflict.keeps_order_of(town)
  }

  claim every night in nights {
    every group in town.groups {
      name_all(result, town.rules_for(group, night), almanac, night)
    }
  }

  calendars = town.calendars
  scope = Scope {
    town,
    almanac,
    nights,
    nights_of: calendars.map(calendar => nights_for(calendar, nights)),
    timetable: timetable_for(calendars, almanac, nights),
  }

  // The latest group so far that has each calendar. Two calendars with the same one were compared
  // by then.
  var last_group = List<Int?>.filled(calendars.size, none), found: Found = Map()
  for at, group in town.groups {
    invariant every past in town.groups[..at] {
      is_searched(found, calendars, almanac, nights, past)
    }

    invariant every index, last in last_group {
      if last is some(past) {
        0 <= past < at and calendars[index].names_group(town.groups[past])
      }
    }

    in_use = by_group[at].filter(index => not scope.nights_of[index].is_empty())
    proof filter_gives_those_in_use(town, by_group, scope.nights_of, at)
    scope.search(edit found, group, in_use, last_group)
    for index in in_use { last_group[index] = at }
  }

  prove every night in nights {
    every group in town.groups {
      name_all(found.values(), town.rules_for(group, night), almanac, night)
    }
  } by {
    searched_is_named(found, town, almanac, nights, group, night)
  }

  found.values()
}

fn nights_for(calendar: Calendar, nights: [Date]) -> List<Date> {
  claim are_nights_of(result, calendar, nights)

  nights.filter(night => calendar.has_night(night))
}

// Compares each pair of one group's calendars that share a night, unless they've been compared.
fn Scope.search(self, edit found: Found, group: Text, in_use: [Size], last_group: [Int?]) {
  spec calendars = @town.calendars
  proved require last_group.size == calendars.size
  proved require are_in_use(in_use, calendars, @nights_of, group) and @town.groups.has(group)
  proved require are_real_conflicts(found, @town, @almanac, @nights)
  proved require every a in in_use {
    every b in in_use {
      if last_group[a] is not none and last_group[a] == last_group[b] {
        is_compared(found, calendars[a], calendars[b], @almanac, @nights)
      }
    }
  }

  claim are_real_conflicts(found, @town, @almanac, @nights)
    and is_searched(found, calendars, @almanac, @nights, group)
  claim every key, _ in old found { found.has(key) }

  spec at_first = found
  for done, later in in_use {
    invariant every key, _ in old found { found.has(key) }
    invariant every a in in_use[..done] {
      every b in in_use[..done] {
        is_compared(found, calendars[a], calendars[b], @almanac, @nights)
      }
    }

    spec before = found
    for at, earlier in in_use[..done + 1] {
      invariant are_real_conflicts(found, @town, @almanac, @nights)
      invariant every key, _ in before { found.has(key) }
      invariant every a in in_use[..at] {
        is_compared(found, calendars[a], calendars[later], @almanac, @nights)
      }

      spec so_far = found
      prove if last_group[later] is not none and last_group[later] == last_group[earlier] {
        is_compared(found, calendars[earlier], calendars[later], @almanac, @nights)
      } by {
        stays_compared(at_first, found, calendars[earlier], calendars[later], @almanac, @nights)
      }

      if last_group[later] is not none and last_group[later] == last_group[earlier] { continue }
      @compare(edit found, group, earlier, later)
      prove are_real_conflicts(found, @town, @almanac, @nights) by {
        prove every night in @nights {
          gives_rules(@town, earlier, group, night) and gives_rules(@town, later, group, night)
        } by {
          calendar_gives_rules(@town, earlier, group, night)

          // A new conflict has a rule from each calendar.
          calendar_gives_rules(@town, later, group, night)
        }
      }

      prove every a in in_use[..at] {
        is_compared(found, calendars[a], calendars[later], @almanac, @nights)
      } by {
        stays_compared(so_far, found, calendars[a], calendars[later], @almanac, @nights)
      }
    }
  }
}

// Looks through the shorter list, which for most pairs has just one night.
fn Scope.first_shared_night(self, a: Size, b: Size) -> Date? {
  spec calendars = @town.calendars
  proved require a < calendars.size and b < calendars.size
  claim match result {
    some(night) => is_shared(night, calendars[a], calendars[b], @nights)
    none => every night in @nights { not is_shared(night, calendars[a], calendars[b], @nights) }
  }

  (rarer, other) = if @nights_of[a].size <= @nights_of[b].size { (a, b) } else { (b, a) }
  @nights_of[rarer].first_where(night => @town.calendars[other].has_night(night))
}

// Adds the conflicts between two calendars, or within one if they're the same.
fn Scope.compare(self, edit found: Found, group: Str, earlier: Size, later: Size) {
  spec calendars = @town.calendars
  proved require earlier <= later < calendars.size
  claim is_compared(found, calendars[earlier], calendars[later], @almanac, @nights)
  claim every key, _ in old found { found.has(key) }
  claim every key, conflict in found {
    (old found).get(key) == conflict
      or conflict.problem is :conflict(first, second, span)
        and key == (first, second)
        and is_shared(conflict.night, calendars[earlier], calendars[later], @nights)
        and conflict.group == group
        and calendars[earlier].rules.has(first)
        and calendars[later].rules.has(second)
        and @almanac.disagree_during(first, second, conflict.night, span)
        and @town.has_in_order(first, second)
  }

  first_night = @first_shared_night(earlier, later) else return
  rules = @town.calendars[earlier].rules
  for done, second in @town.calendars[later].rules {
    invariant every night in @nights {
      if is_shared(night, calendars[earlier], calendars[later], @nights) {
        has_pairs(
          found,
          if earlier == later { rules[..done] } else { rules },
          calendars[later].rules[..done],
          @almanac,
          night,
        )
      }
    }

    spec before = found
    for at, first in rules[..if earlier == later { done } else { rules.size }] {
      invariant every key, _ in before { found.has(key) }
      invariant every night in @nights {
        every past in rules[..at] {
          if is_shared(night, calendars[earlier], calendars[later], @nights)
              and @almanac.disagree_on(past, second, night) {
            found.has((past, second))
          }
        }
      }

      if first.layer != second.layer or first.level == second.level { continue }

      // Fixed times disagree on every night or on none, but sun times may only meet on some.
      night = if first.hours.follows_sun() or second.hours.follows_sun() {
        first_overlap(
          @timetable,
          proof_only(@almanac),
          @nights,
          first.hours,
          second.hours,
          shared => {
            @town.calendars[earlier].has_night(shared) and @town.calendars[later].has_night(shared)
          },
        ) else continue
      } else {
        first_night
      }

      span = @almanac.clash(first, second, night) else continue
      _ = found.get_or_insert_by((first, second), () => {
        Sighting { problem: :conflict(first, second, span), night, group }
      })
    }
  }
}
