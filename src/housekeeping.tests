import server/scenarios { day, kill, move_clock, start, stored_rows, wait, write_file }
import ./scenes { codes, make_link, paths_in, post, set_mode, with_server }

with scenarios

const owners = `{"owners": [{"address": "ann@x.test", "away": {"text": "Away"}}]}`

test "a notice is forgotten after a year" {
  with_server(owners, () => {
    for sender in ["old@y.test", "new@y.test"] {
      expect codes(post(sender, ["ann@x.test"], "To: ann@x.test\n")) == "250"
      move_clock(day * 200)
    }

    wait(day, jumps: 2)
    expect stored_rows("notices") is [row] and row.key.contains("new@y.test")
  })
}

test "only this server's old drafts are removed" {
  with_server(owners, () => {
    kill()
    now = Clock.now().seconds()
    kept = ["mail/ann@x.test/tmp/{now}.R1.lmtpd,S=1", "mail/ann@x.test/tmp/1.other,S=1"]
    for path in kept { write_file(path, "x") }
    for folder in ["mail/ann@x.test", "outbox"] { write_file("{folder}/tmp/1.R1.lmtpd,S=1", "x") }

    start([])
    wait(1s)
    expect (paths_in("mail") + paths_in("outbox")).sorted() == kept.sorted()
  })
}

test "old drafts are removed from folders too, past any that's broken, and not through a link" {
  with_server(owners, () => {
    kept = [".A/tmp", ".B/tmp/1.R1.lmtpd,S=1", "other/tmp/1.R1.lmtpd,S=1"].map(
      it => "mail/ann@x.test/{it}"
    )
    for path in kept { write_file(path, "x") }
    write_file("mail/ann@x.test/.Lists.Go/tmp/1.R1.lmtpd,S=1", "x")
    set_mode("mail/ann@x.test/.B/tmp", 0)
    make_link("mail/ann@x.test/.C", "other")

    kill()
    start([])
    wait(1s)
    expect paths_in("mail").sorted() == kept
  })
}
