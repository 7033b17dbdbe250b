// Helpers that build and vary the tests' configs. They use none of the server's code.
import json { Tree }

// Nobody here is away or has rules, and only Kim has a quota.
pub const ann_bob_and_kim = `
  {
    "owners": [
      {"address": "ann@x.test"},
      {"address": "bob@x.test"},
      {"address": "kim@x.test", "quota_bytes": 1000}
    ],
    "aliases": {"sales@x.test": "ann@x.test"}
  }
  `

// Ann is away and has rules, and Bob has a quota.
pub const ann_and_bob = `
  {
    "owners": [
      {"address": "ann@x.test", "away": {"text": "Away"},
       "rules": [{"subject": "go", "folder": "Lists/Go"},
                 {"subject": "sale", "folder": "Sales"}]},
      {"address": "bob@x.test", "quota_bytes": 1000}
    ]
  }
  `

// One owner's entry. `fields` is a JSON object with their other settings.
pub fn owner_entry(address: Str, fields: Str = "\{}") -> Tree {
  var entry = parsed(json.object().put("address", address).finish())
  overwrite(edit entry, fields)
  entry
}

pub fn config_of(entries: List<Tree>) -> Text { json.object().put("owners", entries).finish() }

// Gives the owner at x.test who has this name the fields of a JSON object, and keeps their others.
pub fn change_owner(config: Str, name: Str, fields: Str) -> Text {
  var tree = parsed(config)
  var entries = copy tree.list_at("owners") else panic("a config has owners")
  at = entries.find_where(it => it.get("address")?.as_text() == "{name}@x.test")
    else panic("the owner is in the config")
  overwrite(edit entries[at], fields)
  expect tree.put("owners", :list(entries))
  tree.json()
}

// Puts a JSON list in place of everyone's rules.
pub fn change_common_rules(config: Str, rules: Str) -> Text {
  var tree = parsed(config)
  expect tree.put("rules", parsed(rules))
  tree.json()
}

// The field that makes an owner away, as `change_owner` and `owner_entry` take it.
pub fn away_with(stand_in: Str, from: Text? = none, until: Text? = none) -> Text {
  var away = json.object().put("text", "Away").put("stand_in", stand_in)
  if from is some(time) { away = away.put("from", time) }
  if until is some(time) { away = away.put("until", time) }
  json.object().object("away", away).finish()
}

fn overwrite(edit object: Tree, fields: Str) {
  :object(changes) = parsed(fields) else panic("the fields are an object")
  for at, name in changes.names { expect object.put(name, changes.values[at]) }
}

fn parsed(text: Str) -> Tree { Tree.read_json(text) else panic("a test wrote bad JSON") }
