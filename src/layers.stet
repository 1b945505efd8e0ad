// Stacks the rules that apply to one group on one night. Everything here is on the clock's face,
// and knows nothing of clock changes.
import ./night { NightTime, Span, minutes_per_day }

// A brightness in percent.
pub type Level = Int where 0 <= it <= 100

// A rule as it falls on one night.
pub data Rule { layer: Int, span: Span, level: Level }

pub data Stretch { span: Span, level: Level }

// The brightness through a whole night.
pub type Plan { pub readonly stretches: List<Stretch> }
  claim fills_up_to(@stretches, minutes_per_day)

// The stretches run from noon to `end`, and each starts where the one before it ends.
pub spec fn fills_up_to(stretches: [Stretch], end: Int) -> Bool {
  if stretches.size == 0 { return end == 0 }
  stretches[0].span.start == 0
    and stretches[stretches.size - 1].span.end == end
    and every i in 1..stretches.size { stretches[i - 1].span.end == stretches[i].span.start }
}

// The rules don't make a plan. A gap is a part of the night that no rule covers, and if there are
// none, then two rules disagree.
pub data Refusal { gaps: List<Span> }

pub spec fn covers(span: Span, at: Int) -> Bool { span.start <= at < span.end }

pub spec fn is_covered(rules: [Rule], at: Int) -> Bool {
  any rule in rules { covers(rule.span, at) }
}

// The rule covers this minute, and no higher layer does.
pub spec fn is_on_top(rules: [Rule], rule: Rule, at: Int) -> Bool {
  covers(rule.span, at) and every other in rules {
    if covers(other.span, at) { other.layer <= rule.layer }
  }
}

// Each minute of the stretch has the level of whichever rule is on top then.
pub spec fn follows(rules: [Rule], stretch: Stretch) -> Bool {
  every at in stretch.span.start..stretch.span.end {
    every rule in rules {
      if is_on_top(rules, rule, at) { stretch.level == rule.level }
    }
  }
}

pub spec fn disagree(a: Rule, b: Rule) -> Bool {
  a.layer == b.layer
    and a.level != b.level
    and a.span.start < b.span.end
    and b.span.start < a.span.end
}

// The rules disagree, and the span is all the time that they share.
pub spec fn disagree_over(a: Rule, b: Rule, span: Span) -> Bool {
  disagree(a, b)
    and span.start == max(a.span.start, b.span.start)
    and span.end == min(a.span.end, b.span.end)
}

// Returns the time over which two rules disagree, if they do.
pub fn Rule.clash(self, other: Rule) -> Span? {
  claim (result is not none) == disagree(self, other)
  claim if result is some(span) { disagree_over(self, other, span) }

  if @layer == other.layer and @level != other.level { @span.overlap(other.span) } else { none }
}

// No rule covers any of the span, which reaches a rule or noon at each end.
pub spec fn is_gap_of(span: Span, rules: [Rule]) -> Bool {
  (every at in span.start..span.end { not is_covered(rules, at) })
    and (span.start == 0 or is_covered(rules, span.start - 1))
    and (span.end == minutes_per_day or is_covered(rules, span.end))
}

// Every minute without a rule is in one of the gaps.
pub spec fn are_gaps_of(gaps: [Span], rules: [Rule]) -> Bool {
  (every gap in gaps { is_gap_of(gap, rules) }) and every at in 0..minutes_per_day {
    is_covered(rules, at) or any gap in gaps { covers(gap, at) }
  }
}

// No two rules disagree, and every minute has one.
pub spec fn can_be_planned(rules: [Rule]) -> Bool {
  (every a in rules {
    every b in rules { not disagree(a, b) }
  }) and every at in 0..minutes_per_day { is_covered(rules, at) }
}

pub spec fn Plan.is_made_from(self, rules: [Rule]) -> Bool {
  can_be_planned(rules) and every stretch in @stretches { follows(rules, stretch) }
}

pub fn Plan.of(rules: [Rule]) -> Plan {
  claim succeeds == can_be_planned(rules)
  claim if succeeds { result.is_made_from(rules) }
  claim if fails Refusal(refusal) { are_gaps_of(refusal.gaps, rules) }

  is_conflicted = has_conflict(rules)
  var stretches = List<Stretch>(), gaps = List<Span>(), start: NightTime = 0
  while start < minutes_per_day {
    invariant if gaps.is_empty() { fills_up_to(stretches, start) }

    // There's a gap just if some minute so far has no rule.
    invariant gaps.is_empty() == every at in 0..start { is_covered(rules, at) }
    invariant start == 0
      or start == minutes_per_day
      or is_covered(rules, start - 1)
      or is_covered(rules, start)

    // No minute so far has been passed over without a rule or a gap.
    invariant every at in 0..start {
      is_covered(rules, at) or any gap in gaps { covers(gap, at) }
    }

    // Without a conflict, it doesn't matter which of the top layer's rules gives the level.
    invariant if not is_conflicted {
      every stretch in stretches { follows(rules, stretch) }
    }

    // With a conflict, only the gaps matter, so it can pass over all the edges within a rule.
    passed = if is_conflicted { last_end(rules, start) } else { none }
    span = Span { start, end: passed else next_edge(rules, start) }
    match top_rule(rules, start) {
      some(rule) => stretches.push(Stretch { span, level: rule.level })
      none => gaps.push(span)
    }

    start = span.end
  }

  if is_conflicted or not gaps.is_empty() { fail Refusal { gaps } }
  Plan { stretches }
}

fn has_conflict(rules: [Rule]) -> Bool {
  claim result == any a in rules {
    any b in rules { disagree(a, b) }
  }

  for done, rule in rules {
    if rules[..done].any(earlier => earlier.clash(rule) is not none) { return true }
  }

  false
}

fn top_rule(rules: [Rule], at: NightTime) -> read Rule? {
  claim (result is not none) == is_covered(rules, at)
  claim if result is some(rule) { rules.has(rule) and is_on_top(rules, rule, at) }

  var top: read Rule? = none
  for rule in rules {
    if rule.span.has(at) and (top is not some(best) or rule.layer > best.layer) { top = rule }
  }

  top
}

// Returns the latest end of the rules that cover this minute, if any do.
fn last_end(rules: [Rule], at: NightTime) -> NightTime? {
  claim if result is some(end) {
    any rule in rules { covers(rule.span, at) and rule.span.end == end }
  }

  var latest: NightTime? = none
  for rule in rules {
    if rule.span.has(at) and (latest is not some(end) or rule.span.end > end) {
      latest = rule.span.end
    }
  }

  latest
}

// Returns the first time after `at` when a rule starts or ends, or else the end of the night.
fn next_edge(rules: [Rule], at: NightTime) -> NightTime {
  require at < minutes_per_day
  claim at < result
  claim result == minutes_per_day
    or any rule in rules { result == rule.span.start or result == rule.span.end }
  claim every rule in rules {
    not (at < rule.span.start < result or at < rule.span.end < result)
  }

  var edge: NightTime = minutes_per_day
  for rule in rules {
    if at < rule.span.start < edge { edge = rule.span.start }
    if at < rule.span.end < edge { edge = rule.span.end }
  }

  edge
}
