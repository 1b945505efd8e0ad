// Works out a plan for each group on each night of a range, or all the reasons why it can't.
import time { Date }
import ./calendar { Town }
import ./dates { format_night }
import ./layers { Faults, Plan, Rule }
import ./night { Span }

// The positions of the calendars that apply to a group on a night. Most groups and nights share a
// few of these, so each is only planned once.
type Stack = List<Size>

// Only exists if every group has a plan for every night.
pub type Schedule { town: Town, nights: List<Date>, plans: Map<Stack, Plan> }

pub type Problem = conflict(first: Rule, second: Rule, span: Span) | gap(span: Span)

// A problem, with the first night and group that have it.
pub data Sighting { problem: Problem, night: Date, group: Text }

pub data Problems { sightings: List<Sighting> }

// Two rules are reported together once, and a gap once for each group.
type ProblemKey = conflict(first: Text, second: Text) | gap(group: Text, span: Span)

pub fn Schedule.of(take town: Town, take nights: List<Date>) -> Schedule {
  var plans = Map<Stack, Plan>(), refused = Set<(Text, Stack)>()
  var sightings = Map<ProblemKey, Sighting>()
  each_stack(town, nights, (night, group, stack) => {
    if plans.has(stack) or refused.has((group, copy stack)) { return }
    rules = stack.flat_map(index => town.calendars[index].rules)
    plan = Plan.of(rules) catch faults {
      refused.add((group, copy stack))
      note_faults(edit sightings, faults, rules, night, group)
      return
    }

    plans[stack] = plan
  })

  if not refused.is_empty() { fail Problems { sightings: sightings.values() } }
  Schedule { town, nights, plans }
}

// Goes night by night, and through the groups in the order that they were declared.
pub fn Schedule.each_plan<E>(self, handle: fn(Date, Str, Plan) fails E) {
  each_stack(@town, @nights, (night, group, stack) => {
    handle(night, group, @plans.get(stack) else panic("Schedule.of planned every stack"))
  })
}

fn each_stack<E>(town: Town, nights: [Date], handle: fn(Date, Str, Stack) fails E) {
  stacks_by_group = town.groups.map(group => calendars_for(town, group))
  for night in nights {
    is_tonight = town.calendars.map(calendar => calendar.has_night(night))
    for at, group in town.groups {
      handle(night, group, stacks_by_group[at].filter(index => is_tonight[index]))
    }
  }
}

fn calendars_for(town: Town, group: Str) -> Stack {
  var stack: Stack = []
  for index, calendar in town.calendars {
    if calendar.has_group(group) { stack.push(index) }
  }

  stack
}

fn note_faults(
  edit sightings: Map<ProblemKey, Sighting>,
  faults: Faults,
  rules: [Rule],
  night: Date,
  group: Str,
) {
  for conflict in faults.conflicts {
    first = rules[conflict.first]
    second = rules[conflict.second]
    _ = sightings.get_or_insert_by(:conflict(first.origin, second.origin), () => {
      Sighting { problem: :conflict(first, second, conflict.span), night, group }
    })
  }

  for span in faults.gaps {
    _ = sightings.get_or_insert(:gap(group, span), Sighting { problem: :gap(span), night, group })
  }
}

pub Sighting is Shown {
  fn text(self) -> Text {
    occasion = "for {@group} on the night of {format_night(@night)}"
    match @problem {
      :conflict(first, second, span) => """
        error: two rules on layer {first.layer} disagree from {span} {occasion}
          {first.origin}: {first.span} at {first.level}%
          {second.origin}: {second.span} at {second.level}%
        """
      :gap(span) => "error: no rule covers {span} {occasion}"
    }
  }
}
