// All the reasons why a town can't be scheduled, in the order that they're reported.
import time { Date }
import ./almanac { Almanac }
import ./calendar { Town, WrittenRule }
import ./conflicts { find_conflicts }
import ./gaps { Gaps, are_noted, are_real_gaps }
import ./layers { is_covered }
import ./night { minutes_per_day }
import ./recipes { GroupCalendars, are_by_group }
import ./sighting { Sighting }

pub data Problems { sightings: List<Sighting> }

// Each pair of a group's rules that disagree is named. Each minute that has none lies between the
// written times of one of the group's gaps.
pub spec fn Problems.cover(
  self,
  group: Str,
  rules: [WrittenRule],
  almanac: Almanac,
  night: Date,
) -> Bool {
  (every a in rules {
    every b in rules {
      if almanac.disagree_on(a, b, night) { @name(a, b) or @name(b, a) }
    }
  })
    and every at in 0..minutes_per_day {
      is_covered(almanac.lay(rules, night), at) or any sighting in @sightings {
        sighting.group == group
          and sighting.problem is :gap(gap)
          and almanac.covers_on(gap.edges, night, at)
      }
    }
}

// Each conflict names its two rules in the order that they were read.
pub spec fn Problems.keep_order_of(self, town: Town) -> Bool {
  every sighting in @sightings { sighting.keeps_order_of(town) }
}

pub spec fn Problems.name(self, first: WrittenRule, second: WrittenRule) -> Bool {
  any sighting in @sightings { sighting.names(first, second) }
}

// Lists the problems night by night, with each night's conflicts before its gaps.
pub fn Problems.of(
  town: Town,
  almanac: Almanac,
  by_group: [GroupCalendars],
  nights: [Date],
  gaps: Gaps,
) -> Problems {
  proved require are_by_group(by_group, town)
  proved require are_real_gaps(gaps, town, almanac, nights)
  proved require every night in nights {
    every group in town.groups { are_noted(gaps, town, almanac, group, night) }
  }

  claim every sighting in result.sightings { sighting.is_real(town, almanac, nights) }
  claim result.keep_order_of(town)
  claim every night in nights {
    every group in town.groups {
      result.cover(group, town.rules_for(group, night), almanac, night)
    }
  }

  sightings = find_conflicts(town, almanac, by_group, nights) + gaps.values()
  Problems { sightings: sightings.sorted_by(sighting => sighting.night.day_number()) }
}
