// What the marks in a settings file mean. settings.parse is proved to read them this way.
import json { Tree }
import ./templates { Choice, Member, Template, Variation }

// The template has just what's written: each value in its place, and each mark as a variation or a
// choice.
pub spec fn stands_for(written: Tree, template: Template) -> Bool {
  match template {
    :fixed(value) => written is not :list(_) | :object(_) and identical(value, written)
    :list(templates) => written is :list(items) and stand_for(items, templates)
    :object(members) => stands_for_members(written, members)
    :vary(variation) => stands_for_variation(written, variation)
  }
}

pub spec fn stand_for(items: [Tree], templates: [Template]) -> Bool {
  items.size == templates.size
    and every index, template in templates { stands_for(items[index], template) }
}

spec fn stands_for_variation(written: Tree, variation: Variation) -> Bool {
  written.member_named("$vary") is some(:list(items))
    and has_only_keys(written, ["$vary", "$link"])
    and stand_for(items, variation.values)
    and match variation.link {
      some(link) => written.member_named("$link") == :text(link)
      none => written.member_named("$link") is none
    }
}

pub spec fn stands_for_members(written: Tree, members: [Member]) -> Bool {
  written is :object(fields)
    and fields.names.size == members.size
    and every index, member in members {
      stands_for_member(fields.names[index], fields.values[index], member)
    }
}

pub spec fn stands_for_member(key: Text, written: Tree, member: Member) -> Bool {
  not key.starts_with("$") and match member {
    :parameter(name, value) => name == key and stands_for(written, value)
    :choice(choice) => choice.key == key
      and written.member_named("$choose") is some(options)
      and has_only_keys(written, ["$choose"])
      and stands_for_alternatives(options, choice)
  }
}

pub spec fn stands_for_alternatives(written: Tree, choice: Choice) -> Bool {
  written is :object(fields)
    and fields.names.size == choice.alternatives.size
    and every index, alternative in choice.alternatives {
      alternative.name == fields.names[index]
        and stands_for_members(fields.values[index], alternative.members)
    }
}

// A mark has no other key beside it, which would go unread.
pub spec fn has_only_keys(written: Tree, keys: [Str]) -> Bool {
  :object(fields) = written else return true
  every name in fields.names { keys.has(name) }
}

// Returns a key that starts with $, from any depth. No run has one.
pub fn mark_inside(value: Tree) -> Text? {
  match value {
    :list(items) => items.filter_map(item => mark_inside(item)).first()
    :object(fields) => fields.names.first_where(key => key.starts_with("$"))
      else fields.values.filter_map(inner => mark_inside(inner)).first()
    else => none
  }
}
