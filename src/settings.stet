// Reads a settings file. README.md describes the format.
import json { Tree }
import ./defaults { Defaults }
import ./exclusions { Rule }
import ./marks {
  has_only_keys, stand_for, stands_for, stands_for_alternatives, stands_for_member,
  stands_for_members,
}
import ./mistakes { Mistake, mistake }
import ./places { Place }
import ./templates {
  Alternative, Choice, LinkedList, Member, Template, Variation, can_bring, can_set, has_no_clash,
  has_no_clash_inside, keys_are_apart, linked_lists, linked_lists_in, linked_lists_of,
}
import ./values

pub type Settings {
  pub readonly template: Template,
  pub readonly rules: List<Rule>,
  pub readonly defaults: Defaults,
}
  claim are_well_linked(linked_lists(@template))
  claim has_no_clash(@template)

// Each link has two or more lists, all of one length.
spec fn are_well_linked(lists: [LinkedList]) -> Bool {
  every list in lists {
    lists.count(other => other.link == list.link) > 1
      and every other in lists { other.link != list.link or other.size == list.size }
  }
}

pub fn parse(source: Str) -> Settings {
  // The template stands for all that's written, apart from the rules and the defaults.
  claim if succeeds {
    result.template is :object(members) and any values.parse(parsed) returned written {
      parsed == source and any rest: Tree {
        stands_for_members(rest, members) and every key: Text {
          key == "$exclude"
            or key == "$defaults"
            or rest.member_named(key) == written.member_named(key)
        }
      }
    }
  }

  claim if succeeds {
    any values.parse(parsed) returned written {
      parsed == source and match written.member_named("$defaults") {
        some(declared) => result.defaults.stands_for(declared)
        none => result.defaults.by_place.is_empty()
      }
    }
  }

  var top = values.parse(source), links = List<LinkUse>()
  written_rules = top.remove("$exclude") else :list([])
  written_defaults = top.remove("$defaults") else json.from_members([])
  template = Template.object(read_members(top, Place.top(), edit links))
  check_links(links)
  place = Place.top().member("$exclude")
  rules = exclusions.read_rules(written_rules, place, template.possible_places())
  Settings {
    template,
    rules,
    defaults: defaults.read(written_defaults, Place.top().member("$defaults")),
  }
}

// A list of values that has a link.
type LinkUse { link: Text, place: Place, size: Size }

spec fn noted(links: [LinkUse]) -> [LinkedList] {
  links.map(list => LinkedList { link: list.link, size: list.size })
}

fn check_links(lists: [LinkUse]) {
  claim succeeds == every list in lists {
    lists.count(other => other.link == list.link) > 1
      and every other in lists { other.link != list.link or other.size == list.size }
  }

  for list in lists {
    link = json.quote(list.link)

    // A misspelled link would otherwise vary by itself, and use up numbers for unwanted runs.
    if lists.count(other => other.link == list.link) <= 1 {
      fail mistake(list.place, "no other list has the link {link}")
    }

    if lists.first_where(other => other.link == list.link and other.size != list.size)
        is some(odd) {
      fail Mistake {
        message: "lists with the link {link} must have equal lengths, but "
          + "{list.place.name} has {list.size} and {odd.place.name} has {odd.size}",
      }
    }
  }
}

fn read_template(value: Tree, place: Place, edit links: List<LinkUse>) -> Template {
  claim if succeeds { has_no_clash(result) }
  claim if succeeds { stands_for(value, result) }
  claim if succeeds { noted(links) == noted(old links) + linked_lists(result) }

  match value {
    :object(_) if value.get("$vary") is some(options) => {
      check_keys(value, place, ["$vary", "$link"])
      :vary(read_variation(options, read_link(value, place), place, edit links))
    }
    :object(_) => :object(read_members(value, place, edit links))
    :list(items) => :list(read_items(items, place, edit links))
    else => :fixed(value)
  }
}

fn read_items(items: [Tree], place: Place, edit links: List<LinkUse>) -> List<Template> {
  claim if succeeds {
    every item in result { has_no_clash(item) }
  }

  claim if succeeds { stand_for(items, result) }
  claim if succeeds {
    noted(links) == noted(old links) + result.flat_map(item => linked_lists(item))
  }

  var read = List<Template>()
  for index, item in items {
    read.push(read_template(item, place.item(index), edit links))
  }

  read
}

fn read_link(marked: Tree, place: Place) -> Text? {
  :text(name) = try marked.get("$link") else fail mistake(place, "$link needs a name in quotes")
  name
}

fn read_variation(
  options: Tree,
  link: Text?,
  place: Place,
  edit links: List<LinkUse>,
) -> Variation {
  claim if succeeds {
    every value in result.values { has_no_clash(value) }
  }

  claim if succeeds {
    result.link == link and options is :list(items) and stand_for(items, result.values)
  }

  claim if succeeds {
    noted(links) == noted(old links) + linked_lists(:vary(result))
  }

  :list(items) = options else fail mistake(place, "$vary needs a list of values")
  if items.is_empty() { fail mistake(place, "$vary needs at least one value") }
  if link is some(name) { links.push(LinkUse { link: name, place, size: items.size }) }
  Variation { values: read_items(items, place.member("$vary"), edit links), link }
}

fn read_members(object: Tree, place: Place, edit links: List<LinkUse>) -> List<Member> {
  claim if succeeds {
    keys_are_apart(result) and every member in result { has_no_clash_inside(member) }
  }

  claim if succeeds { stands_for_members(object, result) }
  claim if succeeds {
    noted(links) == noted(old links) + result.flat_map(member => linked_lists_of(member))
  }

  :object(fields) = object else fail mistake(place, "must be an object of parameters")
  var members = List<Member>()
  for index, key in fields.names {
    value = fields.values[index]
    inner = place.member(key)
    if key.starts_with("$") { fail mistake(inner, advice_on_stray_mark(key)) }
    if value.get("$choose") is some(options) {
      check_keys(value, inner, ["$choose"])
      members.push(:choice(read_choice(key, options, inner, edit links)))
    } else {
      members.push(:parameter(key, read_template(value, inner, edit links)))
    }
  }

  check_no_clash(members, place)
  members
}

table advice_on_stray_mark(key: Str) -> Str {
  "$vary" or "$choose"      => "this mark has to be the value of a key"
  "$link"                   => "this mark has to be beside $vary"
  "$exclude" or "$defaults" => "this mark has to be at the top of the file"
  else                      => "unknown mark: expected $vary, $link or $choose"
}

fn read_choice(key: Str, options: Tree, place: Place, edit links: List<LinkUse>) -> Choice {
  claim if succeeds { has_no_clash_inside(:choice(result)) }
  claim if succeeds {
    result.key == key and stands_for_alternatives(options, result)
  }

  claim if succeeds {
    noted(links) == noted(old links) + linked_lists_of(:choice(result))
  }

  :object(fields) = options else fail mistake(place, "$choose needs an object of alternatives")
  if fields.names.is_empty() {
    fail mistake(place, "$choose needs at least one alternative")
  }

  var alternatives = List<Alternative>()
  for index, name in fields.names {
    invariant noted(links)
      == noted(old links) + alternatives.flat_map(done => linked_lists_in(done))

    inner = place.member("$choose").member(name)
    if name.starts_with("$") {
      fail mistake(inner, "an alternative's name can't start with $")
    }

    members = read_members(fields.values[index], inner, edit links)
    alternatives.push(Alternative { name, members })
  }

  Choice { key, alternatives }
}

// Refuses any key but the allowed ones, the first of which is the mark itself.
fn check_keys(marked: Tree, place: Place, allowed: [Str]) {
  claim succeeds == has_only_keys(marked, allowed)

  if marked is :object(fields)
      and fields.names.first_where(key => not allowed.has(key)) is some(extra) {
    fail mistake(place, "{json.quote(extra)} can't be beside {allowed[0]}")
  }
}

// An alternative's parameters go beside its name, where they must not replace anything.
fn check_no_clash(members: [Member], place: Place) {
  claim if succeeds { keys_are_apart(members) }

  keys = possible_keys(members)
  var seen = Set<Text>()
  for index, key in keys {
    invariant has_no_repeats(keys[..index]) and every at in 0..index { seen.has(keys[at]) }

    if seen.has(key) {
      fail mistake(place.member(key), "an alternative brings this parameter, but it's already set")
    }

    seen.add(key)
  }
}

// Lists the keys that the members can give a run. One is listed twice if a run could get it twice.
fn possible_keys(members: [Member]) -> List<Text> {
  claim every key: Text {
    result.has(key) == any member in members { can_set(member, key) }
  }

  claim if has_no_repeats(result) { keys_are_apart(members) }

  var keys = List<Text>()
  for member in members { keys.append(keys_of(member)) }
  keys
}

fn keys_of(member: Member) -> List<Text> {
  claim every key: Text { result.has(key) == can_set(member, key) }
  claim if member is :choice(choice) and has_no_repeats(result) {
    not can_bring(choice, choice.key)
  }

  match member {
    :parameter(key, _) => [key]
    :choice(choice) => {
      var brought = Set<Text>()
      for index, alternative in choice.alternatives {
        invariant every key: Text {
          brought.has(key) == any at in 0..index {
            any inner in choice.alternatives[at].members { can_set(inner, key) }
          }
        }

        brought.extend(possible_keys(alternative.members))
      }

      [choice.key] + brought.keys()
    }
  }
}

spec fn has_no_repeats(keys: [Text]) -> Bool {
  every later in 0..keys.size {
    every earlier in 0..later { keys[earlier] != keys[later] }
  }
}
