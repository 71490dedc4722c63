// Names the parts of nested settings. Messages, exclusions and the table all use these names.
import json { Tree }

type Step = member(Text) | item(Int)

// The way from the top of the settings to one value. Different places have different names, such
// as `galaxies[0].mass` and `rates["H.alpha"]`. The top's name is empty.
pub type Place { pub readonly name: Text, steps: List<Step> }

pub fn Place.top() -> Place { Place { name: "", steps: [] } }

pub fn Place.member(self, key: Str) -> Place {
  name = if needs_quotes(key) {
    "{@name}[{json.quote(key)}]"
  } else if @name.is_empty() {
    "{key}"
  } else {
    "{@name}.{key}"
  }

  Place { name, steps: @steps + [:member(key)] }
}

pub fn Place.item(self, index: Int) -> Place {
  Place { name: "{@name}[{index}]", steps: @steps + [:item(index)] }
}

fn needs_quotes(key: Str) -> Bool {
  key.is_empty() or key.bytes.any(byte => byte < ' ' or byte is '.' | '[' | ']' | '"')
}

// Returns the value at this place, or none if the settings have nothing there.
pub fn Place.value_in(self, settings: Tree) -> Tree? { follow(@steps, settings) }

fn follow(steps: [Step], value: Tree) -> Tree? {
  [step, ..] = steps else return value
  match step {
    :member(key) => follow(steps[1..], try value.get(key))
    :item(index) => {
      :list(items) = value else return none
      follow(steps[1..], try items.get(index))
    }
  }
}
