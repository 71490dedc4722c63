// Collects the distinct runs that a settings file asks for.
import json { Tree }
import ./combinations { Combination, is_combination }
import ./defaults { Defaults }
import ./exclusions { ListedValue, Rule }
import ./expansion { Combinations }
import ./identities { Identity }
import ./places { Place }
import ./settings { Settings }
import ./warnings { IdleRules, UnseenValues, Warning }

// What the settings expand to. The tallies behind its warnings are local to `expand`.
pub type Study {
  // Each run is under the identity that these defaults give it.
  pub readonly defaults: Defaults,
  // Each run's JSON, as the first of its combinations spelled it, in the order of expansion.
  pub readonly runs: Map<Identity, Text> = Map(),
  // The parameters that have a default, and that no combination sets, excluded or not.
  pub readonly never_set: List<Place>,
  pub readonly excluded_count: Int = 0,
  pub readonly duplicate_count: Int = 0,
  pub readonly warnings: List<Warning> = [],
}

pub fn expand(settings: Settings) -> Study {
  claim identical(result.defaults, settings.defaults)

  // Each run is one of the template's combinations, and no rule matches it.
  claim every identity, spelled in result.runs {
    any found: Combination {
      is_combination(settings.template, found)
        and not is_excluded(found.run, settings.rules)
        and identity == settings.defaults.identity(found.run)
        and spelled == found.run.json()
    }
  }

  // However the picks are made, their run is in the study unless a rule matches it.
  claim every wanted: Combination {
    if is_combination(settings.template, wanted) {
      any found: Combination {
        is_combination(settings.template, found)
          and found.picks == wanted.picks
          and (is_excluded(found.run, settings.rules)
            or result.runs.has(settings.defaults.identity(found.run)))
      }
    }
  }

  // A rule's value gets a warning unless some combination has it, excluded or not.
  claim every rule in settings.rules {
    every value: ListedValue {
      if rule.lists(value) and not result.warnings.has(:absent_value(rule.place, value)) {
        any found: Combination {
          is_combination(settings.template, found) and value.is_in(found.run)
        }
      }
    }
  }

  // Such a warning is true: that rule lists the value, and however the picks are made, their run
  // doesn't have it.
  claim every place: Place, value: ListedValue {
    if result.warnings.has(:absent_value(place, value)) {
      (any rule in settings.rules { rule.place == place and rule.lists(value) })
        and every wanted: Combination {
          if is_combination(settings.template, wanted) {
            any found: Combination {
              is_combination(settings.template, found)
                and found.picks == wanted.picks
                and not value.is_in(found.run)
            }
          }
        }
    }
  }

  var study = Study { defaults: settings.defaults, never_set: settings.defaults.by_place.keys() }
  var all = Combinations(settings.template)
  var unseen = UnseenValues(settings.rules), idle = IdleRules(settings.rules)
  while all.next() is some(combination) {
    // The study has just the runs given so far that no rule matches.
    invariant every identity, spelled in study.runs {
      any found in all.given {
        not is_excluded(found.run, settings.rules)
          and identity == settings.defaults.identity(found.run)
          and spelled == found.run.json()
      }
    }

    invariant every found in all.given {
      is_excluded(found.run, settings.rules)
        or study.runs.has(settings.defaults.identity(found.run))
    }

    invariant every value: ListedValue {
      if settings.rules.any(rule => rule.lists(value)) {
        unseen.has(value) == every found in all.given { not value.is_in(found.run) }
      }
    }

    if study.offer(combination, settings.rules) is :excluded { idle.cross_off(combination) }
    unseen.cross_off(combination)
  }

  study.warnings =
    warnings.missing_dollars(settings.template) + warnings.collect(settings.rules, unseen, idle)
  prove every place: Place, value: ListedValue {
    if study.warnings.has(:absent_value(place, value)) {
      every found in all.given { not value.is_in(found.run) }
    }
  }

  study
}

spec fn is_excluded(run: Tree, rules: [Rule]) -> Bool { rules.any(rule => rule.matches(run)) }

type Verdict = included | excluded

fn Study.offer(edit self, combination: Tree, rules: [Rule]) -> Verdict {
  // The combination joins the study exactly when no rule matches it, and nothing else comes or
  // goes.
  claim every other: Identity {
    @runs.has(other)
      == ((old @runs).has(other)
        or (other == @defaults.identity(combination)
          and not rules.any(rule => rule.matches(combination))))
  }

  claim every identity, spelled in @runs {
    spelled == ((old @runs).get(identity) else combination.json())
  }

  @never_set.retain(place => place.value_in(combination) is none)
  if rules.any(rule => rule.matches(combination)) {
    @excluded_count += 1
    return :excluded
  }

  identity = @defaults.identity(combination)
  if @runs.has(identity) { @duplicate_count += 1 } else { @runs[identity] = combination.json() }
  :included
}
