// The terms and lemmas that only the proofs in schedule.stet use.
part of schedule

spec fn are_right(plans: Map<Recipe, Plan>, town: Town, almanac: Almanac) -> Bool {
  every recipe, plan in plans { plan.is_made_from(rules_of(town, almanac, recipe)) }
}

spec fn Findings.has_seen(self, town: Town, almanac: Almanac, group: Text, night: Date) -> Bool {
  @plans.has(recipe_for(town, almanac, group, night))
    or @refused.has(recipe_for(town, almanac, group, night))
      and are_noted(@gaps, town, almanac, group, night)
}

spec fn Findings.are_true(self, town: Town, almanac: Almanac, nights: [Date]) -> Bool {
  are_right(@plans, town, almanac)
    and are_real_gaps(@gaps, town, almanac, nights)
    and every recipe, gaps in @refused {
      not can_be_planned(rules_of(town, almanac, recipe))
        and are_gaps_of(gaps.map(gap => gap.span), rules_of(town, almanac, recipe))
        and (every gap in gaps { gap.edges.span(recipe.sky, almanac.clocks) == gap.span })
        and any night in nights {
          any group in town.groups { recipe == recipe_for(town, almanac, group, night) }
        }
    }
}

proof fn findings_decide(findings: Findings, town: Town, almanac: Almanac, nights: [Date]) {
  require findings.are_true(town, almanac, nights)
  require every night in nights {
    every group in town.groups { findings.has_seen(town, almanac, group, night) }
  }

  claim findings.refused.is_empty() == every night in nights {
    every group in town.groups {
      can_be_planned(almanac.lay(town.rules_for(group, night), night))
    }
  }

  claim every night in nights {
    every group in town.groups { are_noted(findings.gaps, town, almanac, group, night) }
  }

  prove every night in nights {
    every group in town.groups {
      rules_of(town, almanac, recipe_for(town, almanac, group, night))
        == almanac.lay(town.rules_for(group, night), night)
    }
  } by {
    recipe_gives_the_rules(town, almanac, group, night)
  }
}
