// Picks out the calendars that apply to each group on each night.
part proofs/recipes

import time { Date }
import ./almanac { Almanac }
import ./calendar { Calendar, Town, WrittenRule }
import ./hours { Sky }
import ./layers { Rule }

// The positions in the town's list of the calendars that name a group, whatever their nights.
pub type GroupCalendars = List<Size>

// The positions of those that apply on one night.
pub type Stack = List<Size>

// All that a plan depends on. Most groups and nights share a few of these, so each is only planned
// once. It has no sky unless one of the calendars follows the sun.
pub data Recipe { stack: Stack, sky: Sky? }

spec fn calendars_naming(calendars: [Calendar], group: Str) -> [Int] {
  range_list(0, calendars.size).filter(index => calendars[index].names_group(group))
}

spec fn stack_for(town: Town, group: Str, night: Date) -> [Int] {
  claim every index in result { 0 <= index < town.calendars.size }

  calendars_naming(town.calendars, group).filter(index => town.calendars[index].names_night(night))
}

spec fn rules_in(town: Town, stack: [Int]) -> [WrittenRule] {
  stack.flat_map(index => if 0 <= index < town.calendars.size {
    town.calendars[index].rules
  } else {
    []
  })
}

pub spec fn recipe_for(town: Town, almanac: Almanac, group: Str, night: Date) -> Recipe {
  stack = stack_for(town, group, night)
  follows_sun = any index in stack { town.calendars[index].follows_sun() }
  Recipe { stack, sky: if follows_sun { almanac.sky(night) } else { none } }
}

pub spec fn rules_of(town: Town, almanac: Almanac, recipe: Recipe) -> [Rule] {
  almanac.lay_under(rules_in(town, recipe.stack), recipe.sky)
}

pub spec fn are_by_group(by_group: [GroupCalendars], town: Town) -> Bool {
  by_group.size == town.groups.size
    and every at, group in town.groups { by_group[at] == calendars_naming(town.calendars, group) }
}

// Returns each group's recipe for one night.
pub fn recipes_on(
  town: Town,
  almanac: Almanac,
  by_group: [GroupCalendars],
  night: Date,
) -> List<Recipe> {
  proved require are_by_group(by_group, town)
  claim result.size == town.groups.size
  claim every at, group in town.groups { result[at] == recipe_for(town, almanac, group, night) }

  sky = almanac.sky(night)
  var recipes = List<Recipe>()
  for stack in take stacks_on(town, by_group, night) {
    has_sky = sky is not none and stack.any(index => town.calendars[index].follows_sun())
    recipes.push(Recipe { stack, sky: if has_sky { sky } else { none } })
  }

  recipes
}

// Returns each group's stack for one night.
fn stacks_on(town: Town, by_group: [GroupCalendars], night: Date) -> List<Stack> {
  proved require are_by_group(by_group, town)
  claim result.size == town.groups.size
  claim every at, group in town.groups { result[at] == stack_for(town, group, night) }

  is_tonight = town.calendars.map(calendar => calendar.has_night(night))
  prove every at, group in town.groups {
    by_group[at].filter(index => is_tonight[index]) == stack_for(town, group, night)
  } by {
    filter_same(
      calendars_naming(town.calendars, group),
      index => is_tonight[index],
      index => town.calendars[index].names_night(night),
    )
  }

  by_group.map(own => own.filter(index => is_tonight[index]))
}

pub fn calendars_by_group(town: Town) -> List<GroupCalendars> {
  claim are_by_group(result, town)

  town.groups.map(group => calendars_for(town, group))
}

fn calendars_for(town: Town, group: Str) -> GroupCalendars {
  claim result == calendars_naming(town.calendars, group)

  var own: GroupCalendars = []
  for index, calendar in town.calendars {
    if calendar.has_group(group) { own.push(index) }
  }

  own
}

pub fn Recipe.rules(self, town: Town, almanac: Almanac) -> List<Rule> {
  claim result == rules_of(town, almanac, self)

  var rules = List<Rule>()
  for done, index in @stack {
    invariant rules == almanac.lay_under(rules_in(town, @stack[..done]), @sky)

    for at, written in town.calendars[index].rules {
      invariant rules
        == almanac.lay_under(rules_in(town, @stack[..done]), @sky)
          + almanac.lay_under(town.calendars[index].rules[..at], @sky)

      if written.under(@sky, almanac.clocks) is some(rule) { rules.push(rule) }
    }
  }

  rules
}
