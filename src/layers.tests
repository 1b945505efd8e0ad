// Times here are hours after noon.
fn hours(start: Int, end: Int) -> Span { Span { start: start * 60, end: end * 60 } }

fn rule(layer: Int, start: Int, end: Int, level: Level) -> Rule {
  Rule { layer, span: hours(start, end), level }
}

fn levels(rules: [Rule]) -> List<(Int, Int)> {
  Plan.of(rules).stretches.map(stretch => (stretch.span.start / 60, Int(stretch.level)))
}

test "a higher layer wins only for the hours that it covers, in whichever order they come" {
  base = rule(1, 0, 24, 30)
  festival = rule(2, 11, 14, 100)
  expect levels([base, festival]) == [(0, 30), (11, 100), (14, 30)]
  expect levels([festival, base]) == [(0, 30), (11, 100), (14, 30)]
}

test "a higher layer may be dimmer" {
  expect levels([rule(1, 0, 24, 80), rule(2, 0, 6, 0)]) == [(0, 0), (6, 80)]
}

test "rules on one layer may touch, or overlap if they agree" {
  expect levels([rule(1, 0, 12, 80), rule(1, 12, 24, 20)]) == [(0, 80), (12, 20)]
  expect levels([rule(1, 0, 14, 80), rule(1, 12, 24, 80)]) == [(0, 80), (12, 80), (14, 80)]
}

test "rules on one layer that disagree are refused, even under a higher layer" {
  rules = [rule(1, 0, 14, 80), rule(2, 0, 24, 50), rule(1, 12, 24, 20)]
  expect Plan.of(rules) fails Refusal { gaps: [] }
  expect rules[0].clash(rules[2]) == hours(12, 14)
  expect rules[0].clash(rules[1]) is none and rules[1].clash(rules[2]) is none
}

test "hours without a rule are refused" {
  expect Plan.of([rule(1, 5, 19, 80)]) fails Refusal { gaps: [hours(0, 5), hours(19, 24)] }
  expect Plan.of([]) fails Refusal { gaps: [hours(0, 24)] }
}

test "the gaps are found among rules that disagree" {
  rules = [rule(1, 2, 8, 80), rule(1, 2, 4, 20), rule(2, 6, 10, 50), rule(1, 11, 20, 20)]
  expect Plan.of(rules) fails Refusal { gaps: [hours(0, 2), hours(10, 11), hours(20, 24)] }
}
