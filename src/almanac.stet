// What the clocks and the sun do on each night, which is all that decides where a rule falls in it.
import time { Date }
import ./calendar { WrittenRule }
import ./clocks { Clocks }
import ./hours { Sky }
import ./layers { Rule, disagree, disagree_over }
import ./night { Span }

pub data Almanac { clocks: Clocks, skies: Map<Date, Sky> }

pub fn Almanac.sky(self, night: Date) -> Sky? { @skies.get(night) }

// The rules as they fall under this sky, without those that do nothing.
pub spec fn Almanac.lay_under(self, rules: [WrittenRule], sky: Sky?) -> [Rule] {
  rules.filter_map(rule => rule.under(sky, @clocks))
}

pub spec fn Almanac.lay(self, rules: [WrittenRule], night: Date) -> [Rule] {
  @lay_under(rules, @sky(night))
}

pub spec fn Almanac.disagree_on(self, a: WrittenRule, b: WrittenRule, night: Date) -> Bool {
  a.under(@sky(night), @clocks) is some(first)
    and b.under(@sky(night), @clocks) is some(second)
    and disagree(first, second)
}

pub spec fn Almanac.disagree_during(
  self,
  a: WrittenRule,
  b: WrittenRule,
  night: Date,
  span: Span,
) -> Bool {
  a.under(@sky(night), @clocks) is some(first)
    and b.under(@sky(night), @clocks) is some(second)
    and disagree_over(first, second, span)
}

// Returns the time over which two rules disagree on a night, if they do.
pub fn Almanac.clash(self, a: WrittenRule, b: WrittenRule, night: Date) -> Span? {
  claim (result is not none) == @disagree_on(a, b, night)
  claim if result is some(span) { @disagree_during(a, b, night, span) }

  sky = @sky(night)
  (try a.under(sky, @clocks)).clash(try b.under(sky, @clocks))
}
