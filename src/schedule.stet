// Works out a plan for each group on each night of a range, or all the reasons why it can't.
part proofs/schedule

import time { Date }
import ./calendar { Calendar, Town }
import ./conflicts { Conflict, find_conflicts, name_all }
import ./dates { format_night }
import ./layers {
  Plan, Rule, are_gaps_of, can_be_planned, covers, disagree, disagree_over, is_covered, is_gap_of,
}
import ./night { Span, minutes_per_day }

// The positions of the calendars that apply to a group on a night. Most groups and nights share a
// few of these, so each is only planned once.
type Stack = List<Size>

// Only exists if every group has a plan for every night.
pub type Schedule {
  pub readonly town: Town,
  pub readonly nights: List<Date>,
  by_group: List<Stack>,  // Each group's calendars, whatever their nights.
  plans: Map<Stack, Plan>,
}
  claim are_by_group(@by_group, @town) and are_right(@plans, @town)
  claim every night in @nights {
    every group in @town.groups { @plans.has(stack_for(@town, group, night)) }
  }

pub type Problem = conflict(first: Rule, second: Rule, span: Span) | gap(span: Span)

// A problem, with the first night and group that have it.
pub data Sighting { problem: Problem, night: Date, group: Text }

pub data Problems { sightings: List<Sighting> }

// The sighting's group really has this problem on its night.
pub spec fn Sighting.is_real(self, town: Town, nights: [Date]) -> Bool {
  town.groups.has(@group) and nights.has(@night) and @problem.is_in(town.rules_for(@group, @night))
}

pub spec fn Problem.is_in(self, rules: [Rule]) -> Bool {
  match self {
    :conflict(first, second, span) =>
      rules.has(first) and rules.has(second) and disagree_over(first, second, span)
    :gap(span) => is_gap_of(span, rules)
  }
}

// Each pair of a group's rules that disagree is named, and so is each minute that has none.
pub spec fn Problems.cover(self, group: Str, rules: [Rule]) -> Bool {
  (every a in rules {
    every b in rules {
      if disagree(a, b) { @name(a, b) or @name(b, a) }
    }
  })
    and every at in 0..minutes_per_day {
      is_covered(rules, at) or any sighting in @sightings {
        sighting.group == group and sighting.problem is :gap(span) and covers(span, at)
      }
    }
}

// Each conflict names its two rules in the order that they were read.
pub spec fn Problems.keep_order_of(self, town: Town) -> Bool {
  every sighting in @sightings {
    if sighting.problem is :conflict(first, second, _) { town.has_in_order(first, second) }
  }
}

pub spec fn Problems.name(self, first: Rule, second: Rule) -> Bool {
  any sighting in @sightings {
    sighting.problem is :conflict(a, b, _) and a == first and b == second
  }
}

// What's been found so far about one town.
type Findings {
  plans: Map<Stack, Plan> = Map(),
  refused: Map<Stack, List<Span>> = Map(),  // Each with its gaps, if it has any.
  gaps: Gaps = Map(),
}

// A gap is reported once for each group.
type Gaps = Map<(Text, Span), Sighting>

pub fn Schedule.of(take town: Town, take nights: List<Date>) -> Schedule {
  claim succeeds == every night in nights {
    every group in town.groups { can_be_planned(town.rules_for(group, night)) }
  }

  claim if fails Problems(problems) {
    (every sighting in problems.sightings { sighting.is_real(town, nights) })
      and every night in nights {
        every group in town.groups { problems.cover(group, town.rules_for(group, night)) }
      }
  }

  claim if fails Problems(problems) { problems.keep_order_of(town) }

  claim if succeeds { identical(result.town, town) and result.nights == nights }

  var findings = Findings {}
  by_group = calendars_by_group(town)
  for done, night in nights {
    invariant findings.are_true(town, nights)
    invariant every past in nights[..done] {
      every group in town.groups { findings.has_seen(town, group, past) }
    }

    for at, stack in stacks_on(town, by_group, night) {
      invariant findings.are_true(town, nights)
      invariant every past in nights[..done] {
        every group in town.groups { findings.has_seen(town, group, past) }
      }

      invariant every group in town.groups[..at] { findings.has_seen(town, group, night) }

      findings.add(town, proof_only(nights), night, town.groups[at], stack)
    }
  }

  proof findings_decide(findings, town, nights)
  if not findings.refused.is_empty() { fail Problems.of(town, nights, findings.gaps) }
  Schedule { town, nights, by_group, plans: take findings.plans }
}

fn Findings.add(
  edit self,
  town: Town,
  nights: ProofOnly<List<Date>>,
  night: Date,
  group: Text,
  stack: Stack,
) {
  proved require @are_true(town, nights) and stack == stack_for(town, group, night)
  proved require nights.has(night) and town.groups.has(group)
  claim @are_true(town, nights) and @has_seen(town, group, night)
  claim every other, _ in old @plans { @plans.has(other) }
  claim every other, _ in old @refused { @refused.has(other) }
  claim every key, _ in old @gaps { @gaps.has(key) }

  if @plans.has(stack) { return }
  proof stack_holds_the_rules(town, group, night)
  if not @refused.has(stack) { @plan(town, stack) }
  if @refused.get(stack) is some(spans) { note_gaps(edit @gaps, spans, night, group) }
}

fn Findings.plan(edit self, town: Town, stack: Stack) {
  claim @plans.has(stack) or @refused.has(stack)

  rules = stack.flat_map(index => town.calendars[index].rules)
  prove rules == rules_in(town, stack)
  plan = Plan.of(rules) catch refusal {
    @refused[stack] = refusal.gaps
    return
  }

  @plans[stack] = plan
}

// Returns each group's plan for one of the nights, in the order that the groups were declared.
pub fn Schedule.plans_on(self, night: Date) -> List<read Plan> {
  proved require @nights.has(night)
  claim never panics
  claim result.size == @town.groups.size
  claim every at, group in @town.groups { result[at].is_made_from(@town.rules_for(group, night)) }

  prove every group in @town.groups {
    rules_in(@town, stack_for(@town, group, night)) == @town.rules_for(group, night)
  } by {
    stack_holds_the_rules(@town, group, night)
  }

  var plans = List<read Plan>()
  for stack in stacks_on(@town, @by_group, night) {
    plans.push(@plans.get(stack) else panic("Schedule.of planned every stack"))
  }

  plans
}

// Returns each group's stack for one night.
fn stacks_on(town: Town, by_group: [Stack], night: Date) -> List<Stack> {
  proved require are_by_group(by_group, town)
  claim result.size == town.groups.size
  claim every at, group in town.groups { result[at] == stack_for(town, group, night) }

  is_tonight = town.calendars.map(calendar => calendar.has_night(night))
  prove every at, group in town.groups {
    by_group[at].filter(index => is_tonight[index]) == stack_for(town, group, night)
  } by {
    filter_same(
      stack_of_group(town.calendars, group),
      index => is_tonight[index],
      index => town.calendars[index].names_night(night),
    )
  }

  by_group.map(stack => stack.filter(index => is_tonight[index]))
}

fn calendars_by_group(town: Town) -> List<Stack> {
  claim are_by_group(result, town)

  town.groups.map(group => calendars_for(town, group))
}

fn calendars_for(town: Town, group: Str) -> Stack {
  claim result == stack_of_group(town.calendars, group)

  var stack: Stack = []
  for index, calendar in town.calendars {
    if calendar.has_group(group) { stack.push(index) }
  }

  stack
}

fn note_gaps(edit gaps: Gaps, spans: [Span], night: Date, group: Str) {
  claim every span in spans { gaps.has((group, span)) }
  claim every key, _ in old gaps { gaps.has(key) }
  claim every key, sighting in gaps {
    (old gaps).get(key) == sighting
      or key.0 == group
        and spans.has(key.1)
        and sighting == Sighting { problem: :gap(key.1), night, group }
  }

  for span in spans {
    _ = gaps.get_or_insert_by((group, span), () => Sighting { problem: :gap(span), night, group })
  }
}

// Lists the problems night by night, with each night's conflicts before its gaps.
fn Problems.of(town: Town, nights: [Date], gaps: Gaps) -> Problems {
  proved require are_real(gaps, town, nights)
  proved require every night in nights {
    every group in town.groups { are_noted(gaps, group, town.rules_for(group, night)) }
  }

  claim every sighting in result.sightings { sighting.is_real(town, nights) }
  claim result.keep_order_of(town)
  claim every night in nights {
    every group in town.groups { result.cover(group, town.rules_for(group, night)) }
  }

  sightings = find_conflicts(town, nights).map(sighting_of) + gaps.values()
  Problems { sightings: sightings.sorted_by(sighting => sighting.night.day_number()) }
}

fn sighting_of(conflict: Conflict) -> Sighting {
  Sighting {
    problem: :conflict(conflict.first, conflict.second, conflict.span),
    night: conflict.night,
    group: conflict.group,
  }
}

pub Sighting is Shown {
  fn text(self) -> Text {
    occasion = "for {@group} on the night of {format_night(@night)}"
    match @problem {
      :conflict(first, second, span) => """
        error: two rules on layer {first.layer} disagree from {span} {occasion}
          {first.origin}: {first.span} at {first.level}%
          {second.origin}: {second.span} at {second.level}%
        """
      :gap(span) => "error: no rule covers {span} {occasion}"
    }
  }
}
