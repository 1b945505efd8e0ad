// The terms and lemmas that only the proofs in schedule.stet use.
part of schedule

proof fn gaps_are_noted(
  gaps: Gaps,
  found: [Gap],
  town: Town,
  almanac: Almanac,
  group: Text,
  night: Date,
) {
  require are_gaps_of(found.map(gap => gap.span), almanac.lay(town.rules_for(group, night), night))
  require every gap in found {
    gaps.has((group, gap.edges)) and almanac.span_on(gap.edges, night) == gap.span
  }

  claim are_noted(gaps, town, almanac, group, night)
}

spec fn are_right(plans: Map<Recipe, Plan>, town: Town, almanac: Almanac) -> Bool {
  every recipe, plan in plans { plan.is_made_from(rules_of(town, almanac, recipe)) }
}

spec fn Findings.has_seen(self, town: Town, almanac: Almanac, group: Text, night: Date) -> Bool {
  @plans.has(recipe_for(town, almanac, group, night))
    or @refused.has(recipe_for(town, almanac, group, night))
      and are_noted(@gaps, town, almanac, group, night)
}

spec fn are_noted(gaps: Gaps, town: Town, almanac: Almanac, group: Text, night: Date) -> Bool {
  every at in 0..minutes_per_day {
    is_covered(almanac.lay(town.rules_for(group, night), night), at) or any edges: Hours {
      almanac.covers_on(edges, night, at) and gaps.has((group, edges))
    }
  }
}

spec fn are_real(gaps: Gaps, town: Town, almanac: Almanac, nights: [Date]) -> Bool {
  every key, sighting in gaps {
    sighting.group == key.0
      and sighting.problem is :gap(gap)
      and gap.edges == key.1
      and sighting.is_real(town, almanac, nights)
  }
}

spec fn Findings.are_true(self, town: Town, almanac: Almanac, nights: [Date]) -> Bool {
  are_right(@plans, town, almanac)
    and are_real(@gaps, town, almanac, nights)
    and every recipe, gaps in @refused {
      not can_be_planned(rules_of(town, almanac, recipe))
        and are_gaps_of(gaps.map(gap => gap.span), rules_of(town, almanac, recipe))
        and (every gap in gaps { gap.edges.span(recipe.sky, almanac.clocks) == gap.span })
        and any night in nights {
          any group in town.groups { recipe == recipe_for(town, almanac, group, night) }
        }
    }
}

proof fn findings_decide(findings: Findings, town: Town, almanac: Almanac, nights: [Date]) {
  require findings.are_true(town, almanac, nights)
  require every night in nights {
    every group in town.groups { findings.has_seen(town, almanac, group, night) }
  }

  claim findings.refused.is_empty() == every night in nights {
    every group in town.groups {
      can_be_planned(almanac.lay(town.rules_for(group, night), night))
    }
  }

  claim every night in nights {
    every group in town.groups { are_noted(findings.gaps, town, almanac, group, night) }
  }

  prove every night in nights {
    every group in town.groups {
      rules_of(town, almanac, recipe_for(town, almanac, group, night))
        == almanac.lay(town.rules_for(group, night), night)
    }
  } by {
    recipe_gives_the_rules(town, almanac, group, night)
  }
}
