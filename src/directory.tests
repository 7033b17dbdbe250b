import ./spellings { every_spelling, Name }

fn directory_with(
  aliases: [(Str, Str)],
  owners: [Str] = ["Ann@x.test", "bob@x.test"],
) -> Directory {
  Directory.new(Config {
    owners: owners.map(text => OwnerConfig { address: text }),
    aliases: Map.of(aliases, ((alias, target)) => (copy alias, copy target)),
  })
}

fn Directory.owner_of(self, text: Str) -> Text {
  name = @resolve(Address.parse(text) else panic("it's an address")) else return "nobody"
  Text(@owner(name).name)
}

test "aliases, chains of them and tags lead to their owner" {
  directory = directory_with([
    ("postmaster", "Help@y.test"),
    ("help@y.test", "sales+help@x.test"),
    ("sales@x.test", "ann@x.test"),
  ])
  text = each("ann@x.test", "ANN+a@x.test", "sales+b@x.test", "help@y.test", "Postmaster")
  expect directory.owner_of(text) == "ann@x.test"
  expect directory.owner_of("bob+ann@x.test") == "bob@x.test"
  expect directory.owner_of(each("ann@y.test", "ann", "anna@x.test", "+ann@x.test")) == "nobody"
}

test "an alias with a tag wins over the address without it" {
  directory = directory_with([("ann+work@x.test", "bob@x.test"), ("w@x.test", "ann+work@x.test")])
  expect directory.owner_of(each("ann+work@x.test", "w@x.test")) == "bob@x.test"
  expect directory.owner_of("ann+home@x.test") == "ann@x.test"
}

test "every mix of spellings leads to the owner, in the config and in an envelope" {
  ann = Name { local: "ann", domain: "x.test" }
  sales = Name { local: "sales", domain: "x.test" }
  for spelling in every_spelling() {
    listed = spellings.Spelling { ..spelling, has_tag: false }
    directory =
      directory_with([(sales.spelled(listed), ann.spelled(spelling))], [ann.spelled(listed)])
    for written in every_spelling() {
      expect [ann, sales].all(name => directory.owner_of(name.spelled(written)) == "ann@x.test")
    }
  }
}

const few_names: [Str; 9] = ["ann", "bob", "a", "b", "ann+work", "ann+home", "a+1", "b+1", "cy"]

// Spreads each owner's name back along the aliases, where the server follows them forward.
fn plain_owners(aliases: [(Str, Str)]) -> Map<Text, Text> {
  var found = Map<Text, Text>()
  for name in ["ann", "bob"] { found[name] = "{name}@x.test" }
  for _ in few_names {
    for name in few_names {
      next = if aliases.first_where(it => it.0 == name) is some(it) {
        it.1
      } else {
        name.cut('+').0
      }

      if found.get(next) is some(owner) { found[name] = owner }
    }
  }

  found
}

test "any three aliases are accepted exactly if each reaches an owner, and then lead there" {
  aliases = [("a", each(few_names)), ("b", each(few_names)), ("ann+work", each(few_names))]
  listed = aliases.map(it => ("{it.0}@x.test", "{it.1}@x.test"))
  pairs = listed.map(it => (it.0[..], it.1[..]))
  expected = plain_owners(aliases)
  if aliases.all(it => expected.has(it.0)) {
    directory = directory_with(pairs)
    for name in few_names {
      expect directory.owner_of("{name}@x.test") == (expected.get(name) else "nobody")
    }
  } else {
    expect directory_with(pairs) fails Mistake { problem: :leads_nowhere | :goes_in_circles, .. }
  }
}

test "a mistake in the aliases is refused" {
  expect directory_with([("a", "b"), ("b", "a")]) fails Mistake { problem: :goes_in_circles, .. }
  expect directory_with([("a", "a+tag")]) fails Mistake { problem: :goes_in_circles, .. }
  expect directory_with([("a", "cy@x.test")]) fails Mistake { problem: :leads_nowhere, .. }
  expect directory_with([("a b", "ann@x.test")]) fails Mistake { problem: :not_an_address, .. }
  expect directory_with([("BOB@x.test", "ann@x.test")]) fails Mistake { problem: :listed_twice, .. }
  expect directory_with([("a", "ann@x.test"), ("A", "bob@x.test")]) fails Mistake {
    problem: :listed_twice,
    ..,
  }
}

test "a mistake in the owners is refused" {
  expect directory_with([], ["a@x.test", "A@x.test"]) fails Mistake { problem: :listed_twice, .. }
  expect directory_with(
    [],
    [each("ann", "..", "a/b@x.test", ".a@x.test", `"a b"@x.test`)],
  ) fails Mistake { problem: :unfit_for_owner, .. }
}

// Ann is away from second 10 until second 20. `stand_in` is JSON.
fn directory_where_ann_names(stand_in: Str) -> Directory {
  Directory.new(
    json.decode<Config>(
      `
        {"owners": [
          {"address": "Ann@x.test", "away": {"text": "", "stand_in": STAND_IN,
            "from": "1970-01-01T00:00:10Z", "until": "1970-01-01T00:00:20Z"}},
          {"address": "bob@x.test", "away": {"text": "", "stand_in": "ann@x.test"}}
        ],
        "aliases": {"desk": "bob@x.test", "ann+desk@x.test": "desk", "bob+ann@x.test": "ann@x.test"}}
        `.replace("STAND_IN", stand_in)
    )
  )
}

fn Directory.stand_in_for(self, name: Str, second: Int) -> Text {
  Text(@stand_in(OwnerName(name), Moment.from_seconds(second)) else return "nobody")
}

test "a stand-in is whoever their address leads to, and only for the time away" {
  directory = directory_where_ann_names(each(`"BOB+a@x.test."`, `"desk"`, `"ann+desk@x.test"`))
  expect [9, 10, 19, 20].map(second => directory.stand_in_for("ann@x.test", second))
    == ["nobody", "bob@x.test", "bob@x.test", "nobody"]
  expect directory.stand_in_for("bob@x.test", 10) == "ann@x.test"
}

expect directory_where_ann_names(" null ").stand_in_for("ann@x.test", 10) == "nobody"

test "a mistake in a stand-in is refused, with the owner's address" {
  (written, problem) = each(
    (`""`, Problem.bad_stand_in),
    (`"Bob <bob@x.test>"`, Problem.bad_stand_in),
    ("7", Problem.bad_stand_in),
    (`["bob@x.test"]`, Problem.bad_stand_in),
    (`"bob"`, Problem.unknown_stand_in),
    (`"null"`, Problem.unknown_stand_in),
    (`"ann@x.test"`, Problem.own_stand_in),
    (`"bob+ann@x.test"`, Problem.own_stand_in),
  )
  expect directory_where_ann_names(written) fails Mistake(e)
    and e == Mistake { address: "ann@x.test", problem }
}
