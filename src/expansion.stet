// Expands a template into its combinations.
import json { Tree }
import ./odometers { Odometer }
import ./templates { Member, Template }

// Gives the complete settings of every combination. The last variation changes fastest. Linked
// variations must have equal lengths, and no run may get a key twice.
pub type Combinations { template: read Template, odometer: Odometer, is_done: Bool }

pub fn Combinations.new(template: Template) -> Combinations {
  Combinations { template, odometer: Odometer(), is_done: false }
}

pub Combinations is Iterator {
  fn next(edit self) -> Tree? {
    if @is_done { return none }
    run = fill_in(@template, edit @odometer)
    @is_done = not @odometer.advance()
    run
  }
}

fn fill_in(template: Template, edit odometer: Odometer) -> Tree {
  match template {
    :fixed(value) => value
    :list(items) => :list(items.map(item => fill_in(item, edit odometer)))
    :object(members) => {
      var object = json.from_members([])
      add_members(edit object, members, edit odometer)
      object
    }
    :vary(variation) => {
      position = odometer.pick(variation.values.size, variation.link)
      fill_in(variation.values[position], edit odometer)
    }
  }
}

fn add_members(edit object: Tree, members: [Member], edit odometer: Odometer) {
  for member in members {
    match member {
      :parameter(key, value) => _ = object.put(key, fill_in(value, edit odometer))
      :choice(choice) => {
        chosen = choice.alternatives[odometer.pick(choice.alternatives.size, link: none)]
        _ = object.put(choice.key, :text(chosen.name))
        add_members(edit object, chosen.members, edit odometer)
      }
    }
  }
}
