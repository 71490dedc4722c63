// Collects the distinct runs that a settings file asks for.
import json { Tree }
import ./exclusions { Rule }
import ./expansion { Combinations }
import ./settings { Settings }
import ./values { Identity }

pub type Study {
  // Each run's JSON, as the first of its combinations spelled it, in the order of expansion.
  pub readonly runs: Map<Identity, Text> = Map(),
  pub readonly excluded_count: Int = 0,
  pub readonly duplicate_count: Int = 0,
  // The rules that have matched nothing, which is often a slip.
  pub readonly idle_rules: List<Rule>,
}

pub fn expand(settings: Settings) -> Study {
  var study = Study { idle_rules: settings.rules }
  for combination in Combinations(settings.template) { study.offer(combination, settings.rules) }
  study
}

fn Study.offer(edit self, combination: Tree, rules: [Rule]) {
  // The combination joins the study exactly when no rule matches it, and nothing else comes or
  // goes.
  claim every other: Identity {
    @runs.has(other)
      == ((old @runs).has(other)
        or (other == values.identity(combination)
          and not rules.any(rule => rule.matches(combination))))
  }

  if rules.any(rule => rule.matches(combination)) {
    @excluded_count += 1
    @idle_rules.retain(rule => not rule.matches(combination))
    return
  }

  identity = values.identity(combination)
  if @runs.has(identity) { @duplicate_count += 1 } else { @runs[identity] = combination.json() }
}
