import server/scenarios
import ./scenes { refusal_to_start }

with scenarios

// ## Deciding

// Where Ann's copy goes. The rules have ' for ".
fn place_for(
  anns: Str,
  fields: Str = "",
  to: [Str] = ["ann@x.test"],
  everyones: Str = "",
) -> Place {
  text = """
    \{'owners': [\{'address': 'bob@x.test', 'rules': [\{'folder': 'Bob'}]},
        \{'address': 'ann@x.test', 'rules': [{anns}]}],
      'aliases': \{'sales@x.test': 'ann@x.test', 'orders@x.test': 'sales@x.test'},
      'rules': [{everyones}]}
    """
  settings = json.decode<Config>(text.replace("'", `"`))
  directory = Directory(settings)
  recipients = to.map(written => {
    address = Address.parse(written) else panic("it's an address")
    Recipient { address, owner: directory.resolve(address) else panic("it has an owner") }
  })

  Rulebook(settings, directory)
    .decide(OwnerName("ann@x.test"), recipients, Header.read(fields)).place
}

fn holds(conditions: Str, fields: Str = "", to: [Str] = ["ann@x.test"]) -> Bool {
  place_for("\{{conditions}, 'folder': 'A'}", fields, to) == :folder("A")
}

test "`to` is any of the owner's recipients, as it was before aliases" {
  expect holds("'to': 'Sales@X.test'", to: [
    "ann@x.test",
    each("sales@x.test", `"SALES+a"@x.test.`),
  ])
  expect not holds("'to': 'sales@x.test'", "To: sales@x.test", ["ann@x.test", "orders@x.test"])
  expect not holds("'to': 'ann@x.test'", to: ["sales@x.test"])
  expect ["ann+A@x.test", "ann@x.test", "ann+ab@x.test", "ann+a+b@x.test"].map(
    address => holds("'to': 'ann+a@x.test'", to: [address])
  ) == [true, false, false, false]

  bobs_mail = `{'to': 'bob@x.test', 'folder': 'A'}`
  expect place_for("", to: ["ann@x.test", "bob@x.test"], everyones: bobs_mail) is :inbox
}

test "`from` is an author's address, or exactly their domain" {
  from = "From: a@z.test\nFrom: b@z.test, Kim <kim+work@Y.test>"
  for author in ["KIM@y.test", "kim+work@y.test", "@y.TEST", "@y.test.", "a@z.test"] {
    expect holds("'from': '{author}'", from)
  }

  for author in ["kim+home@y.test", "im@y.test", "@test", "@mail.y.test", "kim@z.test"] {
    expect not holds("'from': '{author}'", from)
  }
}

table Gap   | plain: Str   | in_json: Str | encoded: Str {
  nothing   | ""           | ""           | ""
  space     | " "          | " "          | "_"
  tab       | "\t"         | `\t`         | "=09"
  run       | " \t  "      | ` \t  `      | "_=09=20_"
  fold      | "\n\t"       | "  "         | "_?=\n =?utf-8?q?_"
  long_fold | " \n \n    " | `\t\t`       | "?=\n\t=?utf-8?q?=09"
}

test "`subject` asks where the gaps between words are, and not what's in them" {
  (wanted, sent, is_encoded) = (each(Gap.all), each(Gap.all), each(true, false))
  field = if is_encoded {
    "Subject: =?utf-8?q?a{sent.encoded}B{sent.encoded}c?="
  } else {
    "Subject: a{sent.plain}B{sent.plain}c"
  }

  gap = wanted.in_json
  expect holds("'subject': 'A{gap}b{gap}c'", field) == ((wanted is :nothing) == (sent is :nothing))

  // A gap at either end of the rule has to be there too.
  for part in ["{gap}b", "b{gap}"] {
    expect holds("'subject': '{part}'", field) == (wanted is :nothing or sent is not :nothing)
  }

  for part in ["{gap}a", "c{gap}"] {
    expect holds("'subject': '{part}'", field) == (wanted is :nothing)
  }
}

test "a rule matches only if all its conditions hold" {
  (to, from, list) = (each("sales", "ann"), each("kim", "zed"), each("go.test", "ago.test"))
  (subject, spam) = (each("Your BILL", "Hi"), each("no", "yes"))
  expect holds(
    "'to': 'sales@x.test', 'from': 'kim@y.test', 'list': 'Go.test', 'subject': 'r b', 'spam': false",
    "From: {from}@y.test\nList-Id: <{list}>\nSubject: a\nSubject: {subject}\nX-Spam: {spam}\n",
    ["{to}@x.test"],
  ) == ([to, from, list, subject, spam] == ["sales", "kim", "go.test", "Your BILL", "no"])
}

test "the first match decides, with the owner's rules before everyone's" {
  anns = `{'subject': 'a', 'folder': 'InBox'}, {'subject': 'b', 'folder': 'B'}`
  everyones = `{'subject': 'c', 'folder': 'C'}, {'subject': 'd', 'folder': 'Inbox/D'}`
  expect ["dcba", "dcb", "dc", "d", "e"].map(
    it => place_for(anns, "Subject: {it}", everyones: everyones)
  ) == [:inbox, :folder("B"), :folder("C"), :folder("Inbox/D"), :inbox]
}

// ## Mistakes

// Returns what the server says as it refuses to start with these rules, which have ' for ".
fn complaint(bobs: Str, everyones: Str = "") -> Text {
  settings = """
    \{'owners': [\{'address': 'ann@x.test'}, \{'address': 'Bob@x.test', 'rules': [{bobs}]}],
      'aliases': \{'sales@x.test': 'ann@x.test', 'bob+old@x.test': 'ann@x.test'},
      'rules': [{everyones}]}
    """
  refusal_to_start(settings.replace("'", `"`))
}

test "a bad rule stops the server, which says which one it is and why" {
  (rule, reason) = each(
    (`{'folder': '../ann'}`, "needs a `folder`"),
    (`{'folder': 'A//B'}`, "needs a `folder`"),
    (`{'folder': ''}`, "needs a `folder`"),
    (`{'spam': true}`, "folder"),
    (`{'folder': 'A', 'subjet': 'a'}`, "unknown field, subjet"),
    (`{'folder': 'A', 'spam': 'yes'}`, "spam"),
    (`{'folder': 'A', 'subject': null}`, "subject"),
    (`{'folder': 'A', 'notice': 'no'}`, "notice"),
    (`'A'`, "can't be read"),
    (`{'subject': '', 'folder': 'A'}`, "empty `subject`"),
    (`{'from': 'kim@', 'folder': 'A'}`, "`from`"),
    (`{'from': '', 'folder': 'A'}`, "`from`"),
    (`{'from': '@', 'folder': 'A'}`, "`from`"),
    (`{'from': '@.y.test', 'folder': 'A'}`, "`from`"),
    (`{'from': 'y.test', 'folder': 'A'}`, "`from`"),
    (`{'list': '', 'folder': 'A'}`, "`list`"),
    (`{'list': '<go.test>', 'folder': 'A'}`, "`list`"),
    (`{'to': '', 'folder': 'A'}`, "isn't an address"),
    (`{'to': '@x.test', 'folder': 'A'}`, "isn't an address"),
    (`{'to': 'cy@x.test', 'folder': 'A'}`, "leads to no owner"),
  )
  (said, place) = if each(true, false) {
    (complaint(rule), `rule 1 for "bob@x.test" `)
  } else {
    (complaint("", `{'to': 'sales+eu@x.test', 'folder': 'A'}, ` + rule), "rule 2 for everyone ")
  }

  expect said.contains(place) and said.contains(reason)
}

test "an owner's rule can't name someone else's address" {
  address = each("sales@x.test", "ann+bob@x.test", "bob+old@x.test")
  expect complaint("\{'to': 'bob+a@x.test', 'folder': 'A'}, \{'to': '{address}', 'folder': 'A'}")
    .contains("rule 2 for \"bob@x.test\" has a `to` that leads to someone else")
}
