import server/scenarios { run_command }
import ./main
import ./scenes { arguments }

with scenarios

// ## Mistakes

// Returns what the server says as it refuses to start with these rules, which have ' for ".
fn complaint(bobs: Str, everyones: Str = "") -> Text {
  settings = """
    \{'owners': [\{'address': 'ann@x.test'}, \{'address': 'Bob@x.test', 'rules': [{bobs}]}],
      'aliases': \{'sales@x.test': 'ann@x.test', 'bob+old@x.test': 'ann@x.test'},
      'rules': [{everyones}]}
    """
  var said = ""
  text = settings.replace("'", `"`)
  scenarios.run(main.main, autostart: false, files: [("config.json", text)], () => {
    outcome = run_command(arguments.join(" "))
    expect outcome.exit_code == 2
    said = outcome.stderr
  })

  said
}

test "a bad rule stops the server, which says which one it is and why" {
  (rule, reason) = each(
    (`{'folder': '../ann'}`, "needs a `folder`"),
    (`{'folder': 'A//B'}`, "needs a `folder`"),
    (`{'folder': ''}`, "needs a `folder`"),
    (`{'spam': true}`, "folder"),
    (`{'folder': 'A', 'subjet': 'a'}`, "unknown field, subjet"),
    (`{'folder': 'A', 'spam': 'yes'}`, "spam"),
    (`{'folder': 'A', 'subject': null}`, "subject"),
    (`'A'`, "can't be read"),
    (`{'subject': '', 'folder': 'A'}`, "empty `subject`"),
    (`{'from': 'kim@', 'folder': 'A'}`, "`from`"),
    (`{'from': '', 'folder': 'A'}`, "`from`"),
    (`{'from': '@', 'folder': 'A'}`, "`from`"),
    (`{'from': '@.y.test', 'folder': 'A'}`, "`from`"),
    (`{'from': 'y.test', 'folder': 'A'}`, "`from`"),
    (`{'list': '', 'folder': 'A'}`, "`list`"),
    (`{'list': '<go.test>', 'folder': 'A'}`, "`list`"),
    (`{'to': '', 'folder': 'A'}`, "isn't an address"),
    (`{'to': '@x.test', 'folder': 'A'}`, "isn't an address"),
    (`{'to': 'cy@x.test', 'folder': 'A'}`, "leads to no owner"),
  )
  (said, place) = if each(true, false) {
    (complaint(rule), `rule 1 for "bob@x.test" `)
  } else {
    (complaint("", `{'to': 'sales+eu@x.test', 'folder': 'A'}, ` + rule), "rule 2 for everyone ")
  }

  expect said.contains(place) and said.contains(reason)
}

test "an owner's rule can't name someone else's address" {
  address = each("sales@x.test", "ann+bob@x.test", "bob+old@x.test")
  expect complaint("\{'to': 'bob+a@x.test', 'folder': 'A'}, \{'to': '{address}', 'folder': 'A'}")
    .contains("rule 2 for \"bob@x.test\" has a `to` that leads to someone else")
}
