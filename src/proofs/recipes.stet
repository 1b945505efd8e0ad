// Why a recipe gives just the rules of the calendars that name its group and its night.
part of recipes

pub proof fn recipe_gives_the_rules(town: Town, almanac: Almanac, group: Str, night: Date) {
  claim rules_of(town, almanac, recipe_for(town, almanac, group, night))
    == almanac.lay(town.rules_for(group, night), night)

  stack_holds_the_rules(town, group, night)
  stack = stack_for(town, group, night)
  if not any index in stack { town.calendars[index].follows_sun() } {
    fixed_rules_ignore_the_sky(almanac, rules_in(town, stack), almanac.sky(night))
  }
}

proof fn fixed_rules_ignore_the_sky(almanac: Almanac, rules: [WrittenRule], sky: Sky?) {
  require every rule in rules { not rule.hours.follows_sun() }
  claim almanac.lay_under(rules, sky) == almanac.lay_under(rules, none)

  if rules.size > 0 {
    fixed_rules_ignore_the_sky(almanac, rules[..rules.size - 1], sky)
  }
}

proof fn stack_holds_the_rules(town: Town, group: Str, night: Date) {
  claim rules_in(town, stack_for(town, group, night)) == town.rules_for(group, night)

  first_calendars_hold_the_rules(town, group, night, town.calendars.size)
}

proof fn first_calendars_hold_the_rules(town: Town, group: Str, night: Date, count: Int) {
  require 0 <= count <= town.calendars.size
  claim rules_in(
    town,
    range_list(0, count)
      .filter(index => town.calendars[index].names_group(group))
      .filter(index => town.calendars[index].names_night(night)),
  )
    == town.calendars[..count]
      .filter(calendar => calendar.names_group(group) and calendar.names_night(night))
      .flat_map(calendar => calendar.rules)

  if count > 0 {
    first_calendars_hold_the_rules(town, group, night, count - 1)
  }
}
