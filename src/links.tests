// These tests run the real main, with links in place of mailboxes and their parts.
import file_details
import io
import server/scenarios { checkpoint, kill, main_host, move_clock, start, wait, write_file }
import ./main
import ./scenes { arguments, codes, files_in, inbox, paths_in, places, post }

with scenarios

const owners = `
  {
    "owners": [
      {"address": "ann@x.test", "away": {"text": "Away", "stand_in": "bob@x.test"}},
      {"address": "bob@x.test", "quota_bytes": 30000000},
      {"address": "eve@x.test", "quota_bytes": 1000}
    ]
  }
  `

fn with_server(scenario: fn()) {
  scenarios.run(main.main, settings: arguments, files: [("config.json", owners)], scenario)
}

fn mail(to: [Str]) -> Text {
  codes(post("zed@y.test", to, "From: zed@y.test\nTo: ann@x.test\n\nHi\n"))
}

// Puts a link in place of whatever is at `path`.
fn link(path: Path, target: Path) {
  main_host().run_function(() => {
    io.remove_tree(path, durable: false)
    file_details.make_symlink(target, path)
  })
}

fn sweep_after(time: Duration) {
  kill()
  move_clock(time)
  start([])
  wait(1s)
}

// ## The sweep for old drafts

test "old mail and notices stay if tmp/ is a link to new/, and an old draft elsewhere goes" {
  with_server(() => {
    expect mail(["ann@x.test"]) == "250"
    link("mail/bob@x.test/tmp", "new")
    link("outbox/tmp", "new")
    write_file(paths_in("mail/bob@x.test/new")[0].replace("bob@x.test/new", "ann@x.test/tmp"), "x")

    sweep_after(37h)
    expect places() == ["ann/new", "bob/new"] and files_in("outbox/new").size == 1
  })
}

test "old mail stays if new/ is a link to tmp/" {
  with_server(() => {
    expect mail(["bob@x.test"]) == "250"
    main_host().run_function(() => io.rename("mail/bob@x.test/new", "mail/bob@x.test/tmp"))
    link("mail/bob@x.test/new", "tmp")

    sweep_after(37h)
    expect places() == ["bob/tmp"]
  })
}
