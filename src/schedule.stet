// Works out a plan for each group on each night of a range, or fails with the town's Problems.
part proofs/schedule

import time { Date }
import ./almanac { Almanac }
import ./calendar { Town }
import ./gaps { Gaps, are_noted, are_real_gaps, gaps_are_noted, gaps_at, note_gaps }
import ./layers { Plan, are_gaps_of, can_be_planned }
import ./problems { Problems }
import ./recipes {
  GroupCalendars, Recipe, are_by_group, calendars_by_group, recipe_for, recipe_gives_the_rules,
  recipes_on, rules_of,
}
import ./sighting { Gap }

// Only exists if every group has a plan for every night.
pub type Schedule {
  pub readonly town: Town,
  pub readonly almanac: Almanac,
  pub readonly nights: List<Date>,
  by_group: List<GroupCalendars>,
  plans: Map<Recipe, Plan>,
}
  claim are_by_group(@by_group, @town) and are_right(@plans, @town, @almanac)
  claim every night in @nights {
    every group in @town.groups { @plans.has(recipe_for(@town, @almanac, group, night)) }
  }

// What's been found so far about one town.
type Findings {
  plans: Map<Recipe, Plan> = Map(),
  refused: Map<Recipe, List<Gap>> = Map(),  // Each with its gaps, if it has any.
  gaps: Gaps = Map(),
}

pub fn Schedule.of(take town: Town, take almanac: Almanac, take nights: List<Date>) -> Schedule {
  claim succeeds == every night in nights {
    every group in town.groups {
      can_be_planned(almanac.lay(town.rules_for(group, night), night))
    }
  }

  claim if fails Problems(problems) {
    (every sighting in problems.sightings { sighting.is_real(town, almanac, nights) })
      and every night in nights {
        every group in town.groups {
          problems.cover(group, town.rules_for(group, night), almanac, night)
        }
      }
  }

  claim if fails Problems(problems) { problems.keep_order_of(town) }

  claim if succeeds {
    identical(result.town, town) and identical(result.almanac, almanac) and result.nights == nights
  }

  var findings = Findings {}
  by_group = calendars_by_group(town)
  for done, night in nights {
    invariant findings.are_true(town, almanac, nights)
    invariant every past in nights[..done] {
      every group in town.groups { findings.has_seen(town, almanac, group, past) }
    }

    for at, recipe in recipes_on(town, almanac, by_group, night) {
      invariant findings.are_true(town, almanac, nights)
      invariant every past in nights[..done] {
        every group in town.groups { findings.has_seen(town, almanac, group, past) }
      }

      invariant every group in town.groups[..at] { findings.has_seen(town, almanac, group, night) }

      findings.add(town, almanac, proof_only(nights), night, town.groups[at], recipe)
    }
  }

  proof findings_decide(findings, town, almanac, nights)
  if not findings.refused.is_empty() {
    fail Problems.of(town, almanac, by_group, nights, findings.gaps)
  }

  Schedule { town, almanac, nights, by_group, plans: take findings.plans }
}

fn Findings.add(
  edit self,
  town: Town,
  almanac: Almanac,
  nights: ProofOnly<List<Date>>,
  night: Date,
  group: Text,
  recipe: Recipe,
) {
  proved require @are_true(town, almanac, nights)
    and recipe == recipe_for(town, almanac, group, night)
  proved require nights.has(night) and town.groups.has(group)
  claim @are_true(town, almanac, nights) and @has_seen(town, almanac, group, night)
  claim every other, _ in old @plans { @plans.has(other) }
  claim every other, _ in old @refused { @refused.has(other) }
  claim every key, _ in old @gaps { @gaps.has(key) }

  if @plans.has(recipe) { return }
  proof recipe_gives_the_rules(town, almanac, group, night)
  if not @refused.has(recipe) { @plan(town, almanac, recipe) }
  if @refused.get(recipe) is some(found) {
    // The recipe's gaps are this night's, which is slow to find without a step.
    prove are_gaps_of(found.map(gap => gap.span), rules_of(town, almanac, recipe))
    prove rules_of(town, almanac, recipe) == almanac.lay(town.rules_for(group, night), night)
    note_gaps(edit @gaps, found, night, group)
    proof gaps_are_noted(@gaps, found, town, almanac, group, night)
  }
}

fn Findings.plan(edit self, town: Town, almanac: Almanac, recipe: Recipe) {
  claim @plans.has(recipe) or @refused.has(recipe)

  plan = Plan.of(recipe.rules(town, almanac)) catch refusal {
    @refused[recipe] = gaps_at(recipe, refusal.gaps, town, almanac)
    return
  }

  @plans[recipe] = plan
}

// Returns each group's plan for one of the nights, in the order that the groups were declared.
pub fn Schedule.plans_on(self, night: Date) -> List<read Plan> {
  proved require @nights.has(night)
  claim never panics
  claim result.size == @town.groups.size
  claim every at, group in @town.groups {
    result[at].is_made_from(@almanac.lay(@town.rules_for(group, night), night))
  }

  prove every group in @town.groups {
    rules_of(@town, @almanac, recipe_for(@town, @almanac, group, night))
      == @almanac.lay(@town.rules_for(group, night), night)
  } by {
    recipe_gives_the_rules(@town, @almanac, group, night)
  }

  var plans = List<read Plan>()
  for recipe in recipes_on(@town, @almanac, @by_group, night) {
    plans.push(@plans.get(recipe) else panic("Schedule.of planned every recipe"))
  }

  plans
}
