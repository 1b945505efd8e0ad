// A conflict or a gap, and the words in which it's reported.
import time { Date }
import ./almanac { Almanac }
import ./calendar { Town, WrittenRule }
import ./dates { format_night }
import ./hours { Hours }
import ./layers { is_gap_of }
import ./night { Span }

// In a conflict, two rules give one layer different levels throughout `span`.
pub type Problem = conflict(first: WrittenRule, second: WrittenRule, span: Span) | gap(Gap)

// A part of a night that no rule covers, and the written times that it lies between.
pub data Gap { span: Span, edges: Hours }

// A problem, with the first night and group that have it.
pub data Sighting { problem: Problem, night: Date, group: Text }

// The sighting's group really has this problem on its night.
pub spec fn Sighting.is_real(self, town: Town, almanac: Almanac, nights: [Date]) -> Bool {
  town.groups.has(@group)
    and nights.has(@night)
    and @problem.is_in(town.rules_for(@group, @night), almanac, @night)
}

pub spec fn Problem.is_in(self, rules: [WrittenRule], almanac: Almanac, night: Date) -> Bool {
  match self {
    :conflict(first, second, span) =>
      rules.has(first) and rules.has(second) and almanac.disagree_during(first, second, night, span)
    :gap(gap) => is_gap_of(gap.span, almanac.lay(rules, night))
      and almanac.span_on(gap.edges, night) == gap.span
  }
}

pub spec fn Sighting.names(self, first: WrittenRule, second: WrittenRule) -> Bool {
  @problem is :conflict(a, b, _) and a == first and b == second
}

// A conflict names its two rules in the order that they were read.
pub spec fn Sighting.keeps_order_of(self, town: Town) -> Bool {
  if @problem is :conflict(first, second, _) { town.has_in_order(first, second) }
}

pub Sighting is Shown {
  fn text(self) -> Text {
    occasion = "for {@group} on the night of {format_night(@night)}"
    match @problem {
      :conflict(first, second, span) => """
        error: two rules on layer {first.layer} disagree from {span} {occasion}
          {first.citation}
          {second.citation}
        """
      :gap(gap) => "error: no rule covers {gap.span} {occasion}"
    }
  }
}
