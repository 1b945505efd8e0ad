// The terms and lemmas that only the proofs in schedule.stet use.
part of schedule

// The positions of the calendars that name a group, and of those that also name a night.
spec fn stack_of_group(calendars: [Calendar], group: Str) -> [Int] {
  range_list(0, calendars.size).filter(index => calendars[index].names_group(group))
}

spec fn stack_for(town: Town, group: Str, night: Date) -> [Int] {
  claim every index in result { 0 <= index < town.calendars.size }

  stack_of_group(town.calendars, group).filter(index => town.calendars[index].names_night(night))
}

spec fn rules_in(town: Town, stack: [Int]) -> [Rule] {
  stack.flat_map(index => if 0 <= index < town.calendars.size {
    town.calendars[index].rules
  } else {
    []
  })
}

proof fn stack_holds_the_rules(town: Town, group: Str, night: Date) {
  claim rules_in(town, stack_for(town, group, night)) == town.rules_for(group, night)

  first_calendars_hold_the_rules(town, group, night, town.calendars.size)
}

proof fn first_calendars_hold_the_rules(town: Town, group: Str, night: Date, count: Int) {
  require 0 <= count <= town.calendars.size
  claim rules_in(
    town,
    range_list(0, count)
      .filter(index => town.calendars[index].names_group(group))
      .filter(index => town.calendars[index].names_night(night)),
  )
    == town.calendars[..count]
      .filter(calendar => calendar.names_group(group) and calendar.names_night(night))
      .flat_map(calendar => calendar.rules)

  if count > 0 {
    first_calendars_hold_the_rules(town, group, night, count - 1)
  }
}

spec fn are_right(plans: Map<Stack, Plan>, town: Town) -> Bool {
  every stack, plan in plans { plan.is_made_from(rules_in(town, stack)) }
}

spec fn are_by_group(by_group: [Stack], town: Town) -> Bool {
  by_group.size == town.groups.size
    and every at, group in town.groups { by_group[at] == stack_of_group(town.calendars, group) }
}

spec fn Findings.has_seen(self, town: Town, group: Text, night: Date) -> Bool {
  @plans.has(stack_for(town, group, night)) or any refusal in @refused {
    refusal.0 == group and refusal.1 == stack_for(town, group, night)
  }
}

spec fn Sighting.is_keyed(self, key: ProblemKey) -> Bool {
  match key {
    :conflict(first, second) => @problem is :conflict(a, b, _) and a == first and b == second
    :gap(group, span) => @group == group and @problem == :gap(span)
  }
}

spec fn are_noted(sightings: Map<ProblemKey, Sighting>, group: Text, rules: [Rule]) -> Bool {
  (every second in 0..rules.size {
    every first in 0..second {
      if disagree(rules[first], rules[second]) {
        sightings.has(:conflict(rules[first], rules[second]))
      }
    }
  })
    and every at in 0..minutes_per_day {
      is_covered(rules, at)
        or any span: Span { covers(span, at) and sightings.has(:gap(group, span)) }
    }
}

spec fn Findings.are_true(self, town: Town, nights: [Date]) -> Bool {
  are_right(@plans, town)
    and (every key, sighting in @sightings {
      sighting.is_keyed(key) and sighting.is_real(town, nights)
    })
    and every refusal in @refused {
      not can_be_planned(rules_in(town, refusal.1))
        and are_noted(@sightings, refusal.0, rules_in(town, refusal.1))
    }
}

proof fn findings_decide(findings: Findings, town: Town, nights: [Date]) {
  require findings.are_true(town, nights)
  require every night in nights {
    every group in town.groups { findings.has_seen(town, group, night) }
  }

  claim findings.refused.is_empty() == every night in nights {
    every group in town.groups { can_be_planned(town.rules_for(group, night)) }
  }

  claim every night in nights {
    every group in town.groups {
      are_noted(findings.sightings, group, town.rules_for(group, night))
    }
  }

  prove every night in nights {
    every group in town.groups {
      rules_in(town, stack_for(town, group, night)) == town.rules_for(group, night)
    }
  } by {
    stack_holds_the_rules(town, group, night)
  }
}

proof fn noted_is_reported(
  sightings: Map<ProblemKey, Sighting>,
  problems: Problems,
  group: Text,
  rules: [Rule],
) {
  require are_noted(sightings, group, rules)
  require every key, sighting in sightings {
    sighting.is_keyed(key) and problems.sightings.has(sighting)
  }

  claim problems.cover(group, rules)
}
