import ./values
import ./identities { Identity }

// The runs that a study would ask for, if it expanded to these JSON texts.
pub fn wanting(sources: [Text]) -> Map<Identity, Text> {
  Map.of(sources.map(source => values.parse(source)), run => (identities.identity(run), run.json()))
}
