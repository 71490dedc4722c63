// What's wrong with a file that the command refuses.
import json
import ./places { Place }

// Something in a file that its author has to correct.
pub data Mistake { message: Text }

pub fn mistake(place: Place, reason: Str) -> Mistake {
  Mistake { message: if place.name.is_empty() { "{reason}" } else { "{place.name}: {reason}" } }
}

pub fn json_mistake(error: json.Error) -> Mistake { Mistake { message: error.public_message() } }
