// Calendars, and which of them apply to a group on a night.
import time { Date }
import ./clocks { Clocks }
import ./dates { Nights }
import ./hours { Hours, Sky }
import ./layers { Level, Rule }
import ./program { Delay }
import ./sun { Location }

// `citation` says where the rule was written and quotes it, for messages.
pub data WrittenRule { layer: Int, hours: Hours, level: Level, citation: Text }

// Returns the rule as it falls on a night with this sky, or none if it does nothing then.
pub fn WrittenRule.under(self, sky: Sky?, clocks: Clocks) -> Rule? {
  claim result?.span == @hours.span(sky, clocks)
  claim if result is some(rule) { rule.layer == @layer and rule.level == @level }

  Rule { layer: @layer, span: try @hours.span(sky, clocks), level: @level }
}

// An empty `groups`, `on` or `during` means that the calendar has no such line, and so no such
// limit.
pub data Calendar {
  groups: Set<Text> = Set(),
  on: List<Nights> = [],
  during: List<Nights> = [],
  except: List<Nights> = [],
  rules: List<WrittenRule> = [],
}

// All that the calendar files say, in the order that it was read.
pub data Town {
  groups: List<Text>,
  location: Location?,
  delays: Map<Text, Delay>,  // Only of the groups that have one.
  calendars: List<Calendar>,
}

pub spec fn Calendar.names_group(self, group: Str) -> Bool {
  @groups.size == 0 or @groups.has(group)
}

pub spec fn Calendar.names_night(self, night: Date) -> Bool {
  (@on.size == 0 or any nights in @on { nights.includes(night) })
    and (@during.size == 0 or any nights in @during { nights.includes(night) })
    and every nights in @except { not nights.includes(night) }
}

// The rules of just those calendars that name both the group and the night, as they were written.
pub spec fn Town.rules_for(self, group: Str, night: Date) -> [WrittenRule] {
  @calendars
    .filter(calendar => calendar.names_group(group) and calendar.names_night(night))
    .flat_map(calendar => calendar.rules)
}

// The first rule is in an earlier calendar than the second, or above it in the same one.
pub spec fn Town.has_in_order(self, first: WrittenRule, second: WrittenRule) -> Bool {
  any later, calendar in @calendars {
    any at, rule in calendar.rules {
      rule == second
        and (calendar.rules[..at].has(first)
          or any earlier in 0..later { @calendars[earlier].rules.has(first) })
    }
  }
}

pub fn Calendar.has_group(self, group: Str) -> Bool {
  claim result == @names_group(group)

  @groups.is_empty() or @groups.has(group)
}

pub fn Calendar.has_night(self, night: Date) -> Bool {
  claim result == @names_night(night)

  (@on.is_empty() or any_has(@on, night))
    and (@during.is_empty() or any_has(@during, night))
    and not any_has(@except, night)
}

pub fn Calendar.follows_sun(self) -> Bool { @rules.any(rule => rule.hours.follows_sun()) }

fn any_has(list: [Nights], night: Date) -> Bool { list.any(nights => nights.has(night)) }
