fn directory_with(
  aliases: [(Str, Str)],
  owners: [Str] = ["Ann@x.test", "bob@x.test"],
) -> Directory {
  Directory.new(Config {
    owners: owners.map(text => OwnerConfig { address: text }),
    aliases: Map.of(aliases, ((alias, target)) => (copy alias, copy target)),
  })
}

fn Directory.owner_of(self, text: Str) -> Text {
  name = @resolve(read_address(text)) else return "nobody"
  Text(@owner(name).name)
}

test "aliases, chains of them and tags lead to their owner" {
  directory = directory_with([
    ("postmaster", "Help@y.test"),
    ("help@y.test", "sales+help@x.test"),
    ("sales@x.test", "ann@x.test"),
  ])
  text = each("ann@x.test", "ANN+a@x.test", "sales+b@x.test", "help@y.test", "Postmaster")
  expect directory.owner_of(text) == "ann@x.test"
  expect directory.owner_of("bob+ann@x.test") == "bob@x.test"
  expect directory.owner_of(each("ann@y.test", "ann", "anna@x.test", "+ann@x.test")) == "nobody"
}

test "an alias with a tag wins over the address without it" {
  directory = directory_with([("ann+work@x.test", "bob@x.test"), ("w@x.test", "ann+work@x.test")])
  expect directory.owner_of(each("ann+work@x.test", "w@x.test")) == "bob@x.test"
  expect directory.owner_of("ann+home@x.test") == "ann@x.test"
}

test "a mistake in the aliases is refused" {
  expect directory_with([("a", "b"), ("b", "a")]) fails Mistake { problem: :goes_in_circles, .. }
  expect directory_with([("a", "a+tag")]) fails Mistake { problem: :goes_in_circles, .. }
  expect directory_with([("a", "cy@x.test")]) fails Mistake { problem: :leads_nowhere, .. }
  expect directory_with([("a b", "ann@x.test")]) fails Mistake { problem: :not_an_address, .. }
  expect directory_with([("BOB@x.test", "ann@x.test")]) fails Mistake { problem: :listed_twice, .. }
  expect directory_with([("a", "ann@x.test"), ("A", "bob@x.test")]) fails Mistake {
    problem: :listed_twice,
    ..,
  }
}

test "a mistake in the owners is refused" {
  expect directory_with([], ["a@x.test", "A@x.test"]) fails Mistake { problem: :listed_twice, .. }
  expect directory_with(
    [],
    [each("ann", "..", "a/b@x.test", ".a@x.test", `"a b"@x.test`)],
  ) fails Mistake { problem: :unfit_for_owner, .. }
}
