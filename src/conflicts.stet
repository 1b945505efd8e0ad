// Names the rules that disagree, anywhere in a town. It goes by pairs of calendars, since one pair
// may meet for every group on every night, and is still only one error.
part proofs/conflicts

import time { Date }
import ./almanac { Almanac }
import ./calendar { Calendar, Town, WrittenRule }
import ./sighting { Sighting }
import ./timetable { Timetable, first_overlap, is_timetable_of, timetable_for }

type Found = Map<(WrittenRule, WrittenRule), Sighting>

// Each pair of these rules that disagree on this night is among the conflicts, one way round or the
// other.
pub spec fn name_all(
  conflicts: [Sighting],
  rules: [WrittenRule],
  almanac: Almanac,
  night: Date,
) -> Bool {
  every a in rules {
    every b in rules {
      if almanac.disagree_on(a, b, night) {
        any conflict in conflicts { conflict.names(a, b) or conflict.names(b, a) }
      }
    }
  }
}

pub fn find_conflicts(town: Town, almanac: Almanac, nights: [Date]) -> List<Sighting> {
  claim every conflict in result {
    conflict.is_real(town, almanac, nights) and conflict.keeps_order_of(town)
  }

  claim every night in nights {
    every group in town.groups {
      name_all(result, town.rules_for(group, night), almanac, night)
    }
  }

  calendars = town.calendars
  nights_of = calendars.map(calendar => nights_for(calendar, nights))
  timetable = timetable_for(calendars, almanac, nights)

  // The latest group so far that has each calendar. Two calendars with the same one were compared
  // by then.
  var last_group = List<Int?>.filled(calendars.size, none), found: Found = Map()
  for at, group in town.groups {
    invariant every past in town.groups[..at] {
      is_searched(found, calendars, almanac, nights, past)
    }

    invariant every index, last in last_group {
      if last is some(past) {
        0 <= past < at and calendars[index].names_group(town.groups[past])
      }
    }

    stack = calendars_in_use(calendars, nights_of, group)
    search(edit found, town, almanac, timetable, nights, nights_of, stack, last_group, group)
    for index in stack { last_group[index] = at }
  }

  prove every night in nights {
    every group in town.groups {
      name_all(found.values(), town.rules_for(group, night), almanac, night)
    }
  } by {
    searched_is_named(found, town, almanac, nights, group, night)
  }

  found.values()
}

fn nights_for(calendar: Calendar, nights: [Date]) -> List<Date> {
  claim are_nights_of(result, calendar, nights)

  nights.filter(night => calendar.has_night(night))
}

// Returns the positions of a group's calendars, leaving out those that have no nights.
fn calendars_in_use(calendars: [Calendar], nights_of: [List<Date>], group: Str) -> List<Size> {
  proved require nights_of.size == calendars.size
  claim is_stack_of(result, calendars, nights_of, group)

  var stack = List<Size>()
  for index, calendar in calendars {
    if not nights_of[index].is_empty() and calendar.has_group(group) { stack.push(index) }
  }

  stack
}

// Compares each pair of one group's calendars that share a night, unless they've been compared.
fn search(
  edit found: Found,
  town: Town,
  almanac: Almanac,
  timetable: Timetable,
  nights: [Date],
  nights_of: [List<Date>],
  stack: [Size],
  last_group: [Int?],
  group: Text,
) {
  spec calendars = town.calendars
  proved require nights_of.size == calendars.size and last_group.size == calendars.size
  proved require every index, own in nights_of { are_nights_of(own, calendars[index], nights) }
  proved require is_timetable_of(timetable, almanac, nights)
  proved require is_stack_of(stack, calendars, nights_of, group) and town.groups.has(group)
  proved require are_real(found, town, almanac, nights)
  proved require every a in stack {
    every b in stack {
      if last_group[a] is not none and last_group[a] == last_group[b] {
        is_compared(found, calendars[a], calendars[b], almanac, nights)
      }
    }
  }

  claim are_real(found, town, almanac, nights)
    and is_searched(found, calendars, almanac, nights, group)
  claim every key, _ in old found { found.has(key) }

  spec at_first = found
  for done, later in stack {
    invariant every key, _ in old found { found.has(key) }
    invariant every a in stack[..done] {
      every b in stack[..done] {
        is_compared(found, calendars[a], calendars[b], almanac, nights)
      }
    }

    spec before = found
    for at, earlier in stack[..done + 1] {
      invariant are_real(found, town, almanac, nights)
      invariant every key, _ in before { found.has(key) }
      invariant every a in stack[..at] {
        is_compared(found, calendars[a], calendars[later], almanac, nights)
      }

      spec so_far = found
      prove if last_group[later] is not none and last_group[later] == last_group[earlier] {
        is_compared(found, calendars[earlier], calendars[later], almanac, nights)
      } by {
        stays_compared(at_first, found, calendars[earlier], calendars[later], almanac, nights)
      }

      if last_group[later] is not none and last_group[later] == last_group[earlier] { continue }
      compare(edit found, town, almanac, timetable, nights, nights_of, earlier, later, group)
      prove are_real(found, town, almanac, nights) by {
        prove every night in nights {
          gives_rules(town, earlier, group, night) and gives_rules(town, later, group, night)
        } by {
          calendar_gives_rules(town, earlier, group, night)

          // A new conflict has a rule from each calendar.
          calendar_gives_rules(town, later, group, night)
        }
      }

      prove every a in stack[..at] {
        is_compared(found, calendars[a], calendars[later], almanac, nights)
      } by {
        stays_compared(so_far, found, calendars[a], calendars[later], almanac, nights)
      }
    }
  }
}

// Looks through the shorter list, which for most pairs has just one night.
fn first_shared_night(
  calendars: [Calendar],
  nights: ProofOnly<List<Date>>,
  nights_of: [List<Date>],
  a: Size,
  b: Size,
) -> Date? {
  proved require nights_of.size == calendars.size and a < calendars.size and b < calendars.size
  proved require every index, own in nights_of { are_nights_of(own, calendars[index], nights) }
  claim match result {
    some(night) => is_shared(night, calendars[a], calendars[b], nights)
    none => every night in nights { not is_shared(night, calendars[a], calendars[b], nights) }
  }

  (rarer, other) = if nights_of[a].size <= nights_of[b].size { (a, b) } else { (b, a) }
  nights_of[rarer].first_where(night => calendars[other].has_night(night))
}

// Adds the conflicts between two calendars, or within one if they're the same.
fn compare(
  edit found: Found,
  town: Town,
  almanac: Almanac,
  timetable: Timetable,
  nights: [Date],
  nights_of: [List<Date>],
  earlier: Size,
  later: Size,
  group: Str,
) {
  spec calendars = town.calendars
  proved require earlier <= later < calendars.size and nights_of.size == calendars.size
  proved require every index, own in nights_of { are_nights_of(own, calendars[index], nights) }
  proved require is_timetable_of(timetable, almanac, nights)
  claim is_compared(found, calendars[earlier], calendars[later], almanac, nights)
  claim every key, _ in old found { found.has(key) }
  claim every key, conflict in found {
    (old found).get(key) == conflict
      or conflict.problem is :conflict(first, second, span)
        and key == (first, second)
        and is_shared(conflict.night, calendars[earlier], calendars[later], nights)
        and conflict.group == group
        and calendars[earlier].rules.has(first)
        and calendars[later].rules.has(second)
        and almanac.disagree_during(first, second, conflict.night, span)
        and town.has_in_order(first, second)
  }

  first_night =
    first_shared_night(town.calendars, proof_only(nights), nights_of, earlier, later) else return
  rules = town.calendars[earlier].rules
  for done, second in town.calendars[later].rules {
    invariant every night in nights {
      if is_shared(night, calendars[earlier], calendars[later], nights) {
        has_pairs(
          found,
          if earlier == later { rules[..done] } else { rules },
          calendars[later].rules[..done],
          almanac,
          night,
        )
      }
    }

    spec before = found
    for at, first in rules[..if earlier == later { done } else { rules.size }] {
      invariant every key, _ in before { found.has(key) }
      invariant every night in nights {
        every past in rules[..at] {
          if is_shared(night, calendars[earlier], calendars[later], nights)
              and almanac.disagree_on(past, second, night) {
            found.has((past, second))
          }
        }
      }

      if first.layer != second.layer or first.level == second.level { continue }

      // Fixed times disagree on every night or on none, but sun times may only meet on some.
      night = if first.hours.follows_sun() or second.hours.follows_sun() {
        first_overlap(timetable, proof_only(almanac), nights, first.hours, second.hours, shared => {
          town.calendars[earlier].has_night(shared) and town.calendars[later].has_night(shared)
        }) else continue
      } else {
        first_night
      }

      span = almanac.clash(first, second, night) else continue
      _ = found.get_or_insert_by((first, second), () => {
        Sighting { problem: :conflict(first, second, span), night, group }
      })
    }
  }
}
