import ./values
import ./defaults { Defaults }
import ./identities { Identity }
import ./places { Place }

// The runs that a study would ask for, if it expanded to these JSON texts.
pub fn wanting(sources: [Text]) -> Map<Identity, Text> {
  Map.of(sources.map(source => values.parse(source)), run => (identities.identity(run), run.json()))
}

pub fn declaring(source: Str) -> Defaults {
  defaults.read(values.parse(source), Place.top().member("$defaults"))
}
