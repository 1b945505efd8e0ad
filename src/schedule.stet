// Works out a plan for each group on each night of a range, or all the reasons why it can't.
part proofs/schedule

import time { Date }
import ./calendar { Calendar, Town }
import ./dates { format_night }
import ./layers {
  Faults, Plan, Rule, are_conflicts_of, are_gaps_of, can_be_planned, covers, disagree,
  disagree_over, is_covered, is_gap_of,
}
import ./night { Span, minutes_per_day }

// The positions of the calendars that apply to a group on a night. Most groups and nights share a
// few of these, so each is only planned once.
type Stack = List<Size>

// Only exists if every group has a plan for every night.
pub type Schedule {
  pub readonly town: Town,
  pub readonly nights: List<Date>,
  by_group: List<Stack>,  // Each group's calendars, whatever their nights.
  plans: Map<Stack, Plan>,
}
  claim are_by_group(@by_group, @town) and are_right(@plans, @town)
  claim every night in @nights {
    every group in @town.groups { @plans.has(stack_for(@town, group, night)) }
  }

pub type Problem = conflict(first: Rule, second: Rule, span: Span) | gap(span: Span)

// A problem, with the first night and group that have it.
pub data Sighting { problem: Problem, night: Date, group: Text }

pub data Problems { sightings: List<Sighting> }

// Two rules are reported together once, and a gap once for each group.
type ProblemKey = conflict(first: Rule, second: Rule) | gap(group: Text, span: Span)

// The sighting's group really has this problem on its night.
pub spec fn Sighting.is_real(self, town: Town, nights: [Date]) -> Bool {
  town.groups.has(@group) and nights.has(@night) and @problem.is_in(town.rules_for(@group, @night))
}

pub spec fn Problem.is_in(self, rules: [Rule]) -> Bool {
  match self {
    :conflict(first, second, span) =>
      rules.has(first) and rules.has(second) and disagree_over(first, second, span)
    :gap(span) => is_gap_of(span, rules)
  }
}

// Each pair of a group's rules that disagree is named, and so is each minute that has none.
pub spec fn Problems.cover(self, group: Str, rules: [Rule]) -> Bool {
  (every second in 0..rules.size {
    every first in 0..second {
      if disagree(rules[first], rules[second]) {
        any sighting in @sightings {
          sighting.problem is :conflict(a, b, _) and a == rules[first] and b == rules[second]
        }
      }
    }
  })
    and every at in 0..minutes_per_day {
      is_covered(rules, at) or any sighting in @sightings {
        sighting.group == group and sighting.problem is :gap(span) and covers(span, at)
      }
    }
}

// What's been found so far about one town.
type Findings {
  plans: Map<Stack, Plan> = Map(),
  refused: Set<(Text, Stack)> = Set(),
  sightings: Map<ProblemKey, Sighting> = Map(),
}

pub fn Schedule.of(take town: Town, take nights: List<Date>) -> Schedule {
  claim succeeds == every night in nights {
    every group in town.groups { can_be_planned(town.rules_for(group, night)) }
  }

  claim if fails Problems(problems) {
    (every sighting in problems.sightings { sighting.is_real(town, nights) })
      and every night in nights {
        every group in town.groups { problems.cover(group, town.rules_for(group, night)) }
      }
  }

  claim if succeeds { identical(result.town, town) and result.nights == nights }

  var findings = Findings {}
  by_group = calendars_by_group(town)
  for done, night in nights {
    invariant findings.are_true(town, nights)
    invariant every past in nights[..done] {
      every group in town.groups { findings.has_seen(town, group, past) }
    }

    for at, stack in stacks_on(town, by_group, night) {
      invariant findings.are_true(town, nights)
      invariant every past in nights[..done] {
        every group in town.groups { findings.has_seen(town, group, past) }
      }

      invariant every group in town.groups[..at] { findings.has_seen(town, group, night) }

      findings.add(town, proof_only(nights), night, town.groups[at], stack)
    }
  }

  proof findings_decide(findings, town, nights)
  if not findings.refused.is_empty() {
    problems = Problems { sightings: findings.sightings.values() }
    prove every night in nights {
      every group in town.groups { problems.cover(group, town.rules_for(group, night)) }
    } by {
      noted_is_reported(findings.sightings, problems, group, town.rules_for(group, night))
    }

    fail problems
  }

  Schedule { town, nights, by_group, plans: take findings.plans }
}

fn Findings.add(
  edit self,
  town: Town,
  nights: ProofOnly<List<Date>>,
  night: Date,
  group: Text,
  stack: Stack,
) {
  proved require @are_true(town, nights) and stack == stack_for(town, group, night)
  proved require nights.has(night) and town.groups.has(group)
  claim @are_true(town, nights) and @has_seen(town, group, night)
  claim every other, _ in old @plans { @plans.has(other) }
  claim every other in old @refused { @refused.has(other) }

  if @plans.has(stack) or @refused.has((group, copy stack)) { return }
  rules = stack.flat_map(index => town.calendars[index].rules)
  prove rules == rules_in(town, stack)
  proof stack_holds_the_rules(town, group, night)
  plan = Plan.of(rules) catch faults {
    @refused.add((group, copy stack))
    note_faults(edit @sightings, faults, rules, night, group)
    return
  }

  @plans[stack] = plan
}

// Returns each group's plan for one of the nights, in the order that the groups were declared.
pub fn Schedule.plans_on(self, night: Date) -> List<read Plan> {
  proved require @nights.has(night)
  claim never panics
  claim result.size == @town.groups.size
  claim every at, group in @town.groups { result[at].is_made_from(@town.rules_for(group, night)) }

  prove every group in @town.groups {
    rules_in(@town, stack_for(@town, group, night)) == @town.rules_for(group, night)
  } by {
    stack_holds_the_rules(@town, group, night)
  }

  var plans = List<read Plan>()
  for stack in stacks_on(@town, @by_group, night) {
    plans.push(@plans.get(stack) else panic("Schedule.of planned every stack"))
  }

  plans
}

// Returns each group's stack for one night.
fn stacks_on(town: Town, by_group: [Stack], night: Date) -> List<Stack> {
  proved require are_by_group(by_group, town)
  claim result.size == town.groups.size
  claim every at, group in town.groups { result[at] == stack_for(town, group, night) }

  is_tonight = town.calendars.map(calendar => calendar.has_night(night))
  prove every at, group in town.groups {
    by_group[at].filter(index => is_tonight[index]) == stack_for(town, group, night)
  } by {
    filter_same(
      stack_of_group(town.calendars, group),
      index => is_tonight[index],
      index => town.calendars[index].names_night(night),
    )
  }

  by_group.map(stack => stack.filter(index => is_tonight[index]))
}

fn calendars_by_group(town: Town) -> List<Stack> {
  claim are_by_group(result, town)

  town.groups.map(group => calendars_for(town, group))
}

fn calendars_for(town: Town, group: Str) -> Stack {
  claim result == stack_of_group(town.calendars, group)

  var stack: Stack = []
  for index, calendar in town.calendars {
    if calendar.has_group(group) { stack.push(index) }
  }

  stack
}

fn note_faults(
  edit sightings: Map<ProblemKey, Sighting>,
  faults: Faults,
  rules: [Rule],
  night: Date,
  group: Str,
) {
  proved require are_conflicts_of(faults.conflicts, rules) and are_gaps_of(faults.gaps, rules)
  claim are_noted(sightings, group, rules)
  claim every key, _ in old sightings { sightings.has(key) }
  claim every key, sighting in sightings {
    (old sightings).get(key) == sighting
      or sighting.is_keyed(key)
        and sighting.group == group
        and sighting.night == night
        and sighting.problem.is_in(rules)
  }

  for conflict in faults.conflicts {
    first = rules[conflict.first]
    second = rules[conflict.second]
    _ = sightings.get_or_insert_by(:conflict(first, second), () => {
      Sighting { problem: :conflict(first, second, conflict.span), night, group }
    })
  }

  for span in faults.gaps {
    _ = sightings.get_or_insert(:gap(group, span), Sighting { problem: :gap(span), night, group })
  }
}

pub Sighting is Shown {
  fn text(self) -> Text {
    occasion = "for {@group} on the night of {format_night(@night)}"
    match @problem {
      :conflict(first, second, span) => """
        error: two rules on layer {first.layer} disagree from {span} {occasion}
          {first.origin}: {first.span} at {first.level}%
          {second.origin}: {second.span} at {second.level}%
        """
      :gap(span) => "error: no rule covers {span} {occasion}"
    }
  }
}
