// Works out a plan for each group on each night of a range, or all the reasons why it can't.
part proofs/schedule

import time { Date }
import ./calendar { Calendar, Town }
import ./dates { format_night }
import ./layers { Faults, Plan, Rule, can_be_planned }
import ./night { Span }

// The positions of the calendars that apply to a group on a night. Most groups and nights share a
// few of these, so each is only planned once.
type Stack = List<Size>

// Only exists if every group has a plan for every night.
pub type Schedule {
  pub readonly town: Town,
  pub readonly nights: List<Date>,
  by_group: List<Stack>,  // Each group's calendars, whatever their nights.
  plans: Map<Stack, Plan>,
}
  claim are_by_group(@by_group, @town) and are_right(@plans, @town)
  claim every night in @nights {
    every group in @town.groups { @plans.has(stack_for(@town, group, night)) }
  }

pub type Problem = conflict(first: Rule, second: Rule, span: Span) | gap(span: Span)

// A problem, with the first night and group that have it.
pub data Sighting { problem: Problem, night: Date, group: Text }

pub data Problems { sightings: List<Sighting> }

// Two rules are reported together once, and a gap once for each group.
type ProblemKey = conflict(first: Text, second: Text) | gap(group: Text, span: Span)

// What's been found so far about one town.
type Findings {
  plans: Map<Stack, Plan> = Map(),
  refused: Set<(Text, Stack)> = Set(),
  sightings: Map<ProblemKey, Sighting> = Map(),
}

pub fn Schedule.of(take town: Town, take nights: List<Date>) -> Schedule {
  claim if succeeds { identical(result.town, town) and result.nights == nights }

  var findings = Findings {}
  by_group = calendars_by_group(town)
  for done, night in nights {
    invariant are_right(findings.plans, town)
    invariant every past in nights[..done] {
      every group in town.groups { findings.has_seen(town, group, past) }
    }

    for at, stack in stacks_on(town, by_group, night) {
      invariant are_right(findings.plans, town)
      invariant every past in nights[..done] {
        every group in town.groups { findings.has_seen(town, group, past) }
      }

      invariant every group in town.groups[..at] { findings.has_seen(town, group, night) }

      findings.add(town, night, town.groups[at], stack)
    }
  }

  if not findings.refused.is_empty() { fail Problems { sightings: findings.sightings.values() } }
  Schedule { town, nights, by_group, plans: take findings.plans }
}

fn Findings.add(edit self, town: Town, night: Date, group: Text, stack: Stack) {
  proved require are_right(@plans, town) and stack == stack_for(town, group, night)
  claim are_right(@plans, town)
  claim @has_seen(town, group, night)
  claim every other, _ in old @plans { @plans.has(other) }
  claim every other in old @refused { @refused.has(other) }

  if @plans.has(stack) or @refused.has((group, copy stack)) { return }
  rules = stack.flat_map(index => town.calendars[index].rules)
  prove rules == rules_in(town, stack)
  plan = Plan.of(rules) catch faults {
    @refused.add((group, copy stack))
    note_faults(edit @sightings, faults, rules, night, group)
    return
  }

  @plans[stack] = plan
}

// Returns each group's plan for one of the nights, in the order that the groups were declared.
pub fn Schedule.plans_on(self, night: Date) -> List<read Plan> {
  proved require @nights.has(night)
  claim never panics
  claim result.size == @town.groups.size
  claim every at, group in @town.groups { result[at].is_made_from(@town.rules_for(group, night)) }

  prove every group in @town.groups {
    rules_in(@town, stack_for(@town, group, night)) == @town.rules_for(group, night)
  } by {
    stack_holds_the_rules(@town, group, night)
  }

  var plans = List<read Plan>()
  for stack in stacks_on(@town, @by_group, night) {
    plans.push(@plans.get(stack) else panic("Schedule.of planned every stack"))
  }

  plans
}

// Returns each group's stack for one night.
fn stacks_on(town: Town, by_group: [Stack], night: Date) -> List<Stack> {
  proved require are_by_group(by_group, town)
  claim result.size == town.groups.size
  claim every at, group in town.groups { result[at] == stack_for(town, group, night) }

  is_tonight = town.calendars.map(calendar => calendar.has_night(night))
  prove every at, group in town.groups {
    by_group[at].filter(index => is_tonight[index]) == stack_for(town, group, night)
  } by {
    filter_same(
      stack_of_group(town.calendars, group),
      index => is_tonight[index],
      index => town.calendars[index].names_night(night),
    )
  }

  by_group.map(stack => stack.filter(index => is_tonight[index]))
}

fn calendars_by_group(town: Town) -> List<Stack> {
  claim are_by_group(result, town)

  town.groups.map(group => calendars_for(town, group))
}

fn calendars_for(town: Town, group: Str) -> Stack {
  claim result == stack_of_group(town.calendars, group)

  var stack: Stack = []
  for index, calendar in town.calendars {
    if calendar.has_group(group) { stack.push(index) }
  }

  stack
}

fn note_faults(
  edit sightings: Map<ProblemKey, Sighting>,
  faults: Faults,
  rules: [Rule],
  night: Date,
  group: Str,
) {
  for conflict in faults.conflicts {
    first = rules[conflict.first]
    second = rules[conflict.second]
    _ = sightings.get_or_insert_by(:conflict(first.origin, second.origin), () => {
      Sighting { problem: :conflict(first, second, conflict.span), night, group }
    })
  }

  for span in faults.gaps {
    _ = sightings.get_or_insert(:gap(group, span), Sighting { problem: :gap(span), night, group })
  }
}

pub Sighting is Shown {
  fn text(self) -> Text {
    occasion = "for {@group} on the night of {format_night(@night)}"
    match @problem {
      :conflict(first, second, span) => """
        error: two rules on layer {first.layer} disagree from {span} {occasion}
          {first.origin}: {first.span} at {first.level}%
          {second.origin}: {second.span} at {second.level}%
        """
      :gap(span) => "error: no rule covers {span} {occasion}"
    }
  }
}
