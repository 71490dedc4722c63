// What's wrong with a file that the command refuses.
import json
import ./places { Place }

// Something that the user has to correct, as found by code that doesn't know which file it's in.
pub data Mistake { message: Text }

pub fn mistake(place: Place, reason: Str) -> Mistake {
  Mistake { message: if place.name.is_empty() { "{reason}" } else { "{place.name}: {reason}" } }
}

pub fn json_mistake(error: json.Error) -> Mistake { Mistake { message: error.public_message() } }

// A file that needs correcting. Each Mistake becomes one of these before it reaches main.
pub data BadFile { file: File, message: Text }

pub type File = settings | in_folder(name: Text)
