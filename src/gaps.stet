// Names the times that no rule covers, by the written times that they lie between.
import time { Date }
import ./almanac { Almanac }
import ./calendar { Town }
import ./hours { Hours }
import ./layers { are_gaps_of, is_covered }
import ./night { Span, minutes_per_day }
import ./recipes { Recipe }
import ./sighting { Gap, Sighting }

// A gap is reported once for each group, although it may move.
pub type Gaps = Map<(Text, Hours), Sighting>

// Each minute that has no rule lies between the written times of one of the group's gaps.
pub spec fn are_noted(gaps: Gaps, town: Town, almanac: Almanac, group: Text, night: Date) -> Bool {
  every at in 0..minutes_per_day {
    is_covered(almanac.lay(town.rules_for(group, night), night), at) or any edges: Hours {
      almanac.covers_on(edges, night, at) and gaps.has((group, edges))
    }
  }
}

pub spec fn are_real_gaps(gaps: Gaps, town: Town, almanac: Almanac, nights: [Date]) -> Bool {
  every key, sighting in gaps {
    sighting.group == key.0
      and sighting.problem is :gap(gap)
      and gap.edges == key.1
      and sighting.is_real(town, almanac, nights)
  }
}

// Gives each uncovered span of a recipe its written times.
pub fn gaps_at(recipe: Recipe, spans: [Span], town: Town, almanac: Almanac) -> List<Gap> {
  claim result.map(gap => gap.span) == spans
  claim every gap in result { gap.edges.span(recipe.sky, almanac.clocks) == gap.span }

  if spans.is_empty() { return [] }
  rules = recipe.stack.flat_map(index => town.calendars[index].rules)
  spans.map(span => Gap { span, edges: almanac.edges_of(span, rules, recipe.sky) })
}

// A gap that the group already has keeps its first night.
pub fn note_gaps(edit gaps: Gaps, found: [Gap], night: Date, group: Str) {
  claim every gap in found { gaps.has((group, gap.edges)) }
  claim every key, _ in old gaps { gaps.has(key) }
  claim every key, sighting in gaps {
    (old gaps).get(key) == sighting
      or key.0 == group and any gap in found {
        key.1 == gap.edges and sighting == Sighting { problem: :gap(gap), night, group }
      }
  }

  for gap in found {
    _ = gaps.get_or_insert_by((group, gap.edges), () => Sighting {
      problem: :gap(gap),
      night,
      group,
    })
  }
}

pub proof fn gaps_are_noted(
  gaps: Gaps,
  found: [Gap],
  town: Town,
  almanac: Almanac,
  group: Text,
  night: Date,
) {
  require are_gaps_of(found.map(gap => gap.span), almanac.lay(town.rules_for(group, night), night))
  require every gap in found {
    gaps.has((group, gap.edges)) and almanac.span_on(gap.edges, night) == gap.span
  }

  claim are_noted(gaps, town, almanac, group, night)
}
