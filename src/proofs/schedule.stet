// The terms and lemmas that only the proofs in schedule.stet use.
part of schedule

// The positions of the calendars that name a group, and of those that also name a night.
spec fn stack_of_group(calendars: [Calendar], group: Str) -> [Int] {
  range_list(0, calendars.size).filter(index => calendars[index].names_group(group))
}

spec fn stack_for(town: Town, group: Str, night: Date) -> [Int] {
  claim every index in result { 0 <= index < town.calendars.size }

  stack_of_group(town.calendars, group).filter(index => town.calendars[index].names_night(night))
}

spec fn rules_in(town: Town, stack: [Int]) -> [WrittenRule] {
  stack.flat_map(index => if 0 <= index < town.calendars.size {
    town.calendars[index].rules
  } else {
    []
  })
}

proof fn stack_holds_the_rules(town: Town, group: Str, night: Date) {
  claim rules_in(town, stack_for(town, group, night)) == town.rules_for(group, night)

  first_calendars_hold_the_rules(town, group, night, town.calendars.size)
}

proof fn first_calendars_hold_the_rules(town: Town, group: Str, night: Date, count: Int) {
  require 0 <= count <= town.calendars.size
  claim rules_in(
    town,
    range_list(0, count)
      .filter(index => town.calendars[index].names_group(group))
      .filter(index => town.calendars[index].names_night(night)),
  )
    == town.calendars[..count]
      .filter(calendar => calendar.names_group(group) and calendar.names_night(night))
      .flat_map(calendar => calendar.rules)

  if count > 0 {
    first_calendars_hold_the_rules(town, group, night, count - 1)
  }
}

spec fn recipe_for(town: Town, almanac: Almanac, group: Str, night: Date) -> Recipe {
  stack = stack_for(town, group, night)
  follows_sun = any index in stack { town.calendars[index].follows_sun() }
  Recipe { stack, sky: if follows_sun { almanac.sky(night) } else { none } }
}

spec fn rules_of(town: Town, almanac: Almanac, recipe: Recipe) -> [Rule] {
  almanac.lay_under(rules_in(town, recipe.stack), recipe.sky)
}

proof fn recipe_gives_the_rules(town: Town, almanac: Almanac, group: Str, night: Date) {
  claim rules_of(town, almanac, recipe_for(town, almanac, group, night))
    == almanac.lay(town.rules_for(group, night), night)

  stack_holds_the_rules(town, group, night)
  stack = stack_for(town, group, night)
  if not any index in stack { town.calendars[index].follows_sun() } {
    fixed_rules_ignore_the_sky(almanac, rules_in(town, stack), almanac.sky(night))
  }
}

proof fn fixed_rules_ignore_the_sky(almanac: Almanac, rules: [WrittenRule], sky: Sky?) {
  require every rule in rules { not rule.hours.follows_sun() }
  claim almanac.lay_under(rules, sky) == almanac.lay_under(rules, none)

  if rules.size > 0 {
    fixed_rules_ignore_the_sky(almanac, rules[..rules.size - 1], sky)
  }
}

proof fn gaps_are_noted(
  gaps: Gaps,
  found: [Gap],
  town: Town,
  almanac: Almanac,
  group: Text,
  night: Date,
) {
  require are_gaps_of(found.map(gap => gap.span), almanac.lay(town.rules_for(group, night), night))
  require every gap in found {
    gaps.has((group, gap.edges)) and almanac.span_on(gap.edges, night) == gap.span
  }

  claim are_noted(gaps, town, almanac, group, night)
}

spec fn are_right(plans: Map<Recipe, Plan>, town: Town, almanac: Almanac) -> Bool {
  every recipe, plan in plans { plan.is_made_from(rules_of(town, almanac, recipe)) }
}

spec fn are_by_group(by_group: [Stack], town: Town) -> Bool {
  by_group.size == town.groups.size
    and every at, group in town.groups { by_group[at] == stack_of_group(town.calendars, group) }
}

spec fn Findings.has_seen(self, town: Town, almanac: Almanac, group: Text, night: Date) -> Bool {
  @plans.has(recipe_for(town, almanac, group, night))
    or @refused.has(recipe_for(town, almanac, group, night))
      and are_noted(@gaps, town, almanac, group, night)
}

spec fn are_noted(gaps: Gaps, town: Town, almanac: Almanac, group: Text, night: Date) -> Bool {
  every at in 0..minutes_per_day {
    is_covered(almanac.lay(town.rules_for(group, night), night), at) or any edges: Hours {
      almanac.covers_on(edges, night, at) and gaps.has((group, edges))
    }
  }
}

spec fn are_real(gaps: Gaps, town: Town, almanac: Almanac, nights: [Date]) -> Bool {
  every key, sighting in gaps {
    sighting.group == key.0
      and sighting.problem is :gap(gap)
      and gap.edges == key.1
      and sighting.is_real(town, almanac, nights)
  }
}

spec fn Findings.are_true(self, town: Town, almanac: Almanac, nights: [Date]) -> Bool {
  are_right(@plans, town, almanac)
    and are_real(@gaps, town, almanac, nights)
    and every recipe, gaps in @refused {
      not can_be_planned(rules_of(town, almanac, recipe))
        and are_gaps_of(gaps.map(gap => gap.span), rules_of(town, almanac, recipe))
        and (every gap in gaps { gap.edges.span(recipe.sky, almanac.clocks) == gap.span })
        and any night in nights {
          any group in town.groups { recipe == recipe_for(town, almanac, group, night) }
        }
    }
}

proof fn findings_decide(findings: Findings, town: Town, almanac: Almanac, nights: [Date]) {
  require findings.are_true(town, almanac, nights)
  require every night in nights {
    every group in town.groups { findings.has_seen(town, almanac, group, night) }
  }

  claim findings.refused.is_empty() == every night in nights {
    every group in town.groups {
      can_be_planned(almanac.lay(town.rules_for(group, night), night))
    }
  }

  claim every night in nights {
    every group in town.groups { are_noted(findings.gaps, town, almanac, group, night) }
  }

  prove every night in nights {
    every group in town.groups {
      rules_of(town, almanac, recipe_for(town, almanac, group, night))
        == almanac.lay(town.rules_for(group, night), night)
    }
  } by {
    recipe_gives_the_rules(town, almanac, group, night)
  }
}
