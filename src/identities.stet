import json

// Two values have the same identity exactly when they're equal, whatever the order of their keys
// and the spelling of their numbers. Nothing is rounded.
pub type Identity = distinct Text

pub fn identity(value: json.Tree) -> Identity {
  Identity(json.normalize(value.json()) catch e { panic("a tree isn't valid JSON: {e}") })
}
