// These tests run the real main, and look at what reaches the stand-ins of owners who are away.
import server/scenarios { run_command }
import ./main
import ./scenes { arguments }

with scenarios

const owners = `
  {
    "owners": [
      {"address": "ann@x.test", "quota_bytes": 5000,
       "away": {"text": "Away", "stand_in": "desk@x.test"},
       "rules": [{"subject": "bill", "folder": "Bills"}]},
      {"address": "bob@x.test", "quota_bytes": 1000, "file_by_tag": true,
       "rules": [{"from": "kim@y.test", "folder": "Kim"}]},
      {"address": "cy@x.test", "away": {"text": "Away", "stand_in": "ann@x.test"}},
      {"address": "dee@x.test",
       "away": {"text": "Away", "until": "2020-01-01T00:00:00Z", "stand_in": "bob@x.test"}}
    ],
    "aliases": {"sales@x.test": "ann@x.test", "desk@x.test": "bob@x.test"},
    "rules": [{"to": "sales@x.test", "folder": "Sales"}]
  }
  `

// The config with another stand-in for Ann or Dee, in place of the one at `was`.
fn with_stand_in(was: Str, address: Str) -> Text {
  owners.replace("\"stand_in\": \"{was}\"", "\"stand_in\": \"{address}\"")
}

// ## Starting

test "a bad stand-in stops the server, which names the owner, even if their time away is over" {
  (owner, was, address, reason) = each(
    ("ann", "desk@x.test", "", "isn't an address"),
    ("ann", "desk@x.test", "nobody@x.test", "leads to no owner"),
    ("ann", "desk@x.test", "sales@x.test", "leads back to that owner"),
    ("ann", "desk@x.test", "ANN+me@x.test", "leads back to that owner"),
    ("dee", "bob@x.test", "nobody@x.test", "leads to no owner"),
  )
  text = with_stand_in(was, address)
  scenarios.run(main.main, autostart: false, files: [("config.json", text)], () => {
    outcome = run_command(arguments.join(" "))
    expect outcome.exit_code == 2
    expect outcome.stderr.contains("\"{owner}@x.test\" has a `stand_in` that {reason}")
  })
}
