// What the sweep for old drafts removes, and what it must leave.
import server/scenarios { kill, move_clock, start, wait, write_file }
import ./scenes {
  letter, mail, make_folder, make_link, move_path, notices, paths_in, places, set_mode, with_server,
}

with scenarios

const owners = `
  {"owners": [
    {"address": "ann@x.test", "away": {"text": "Away", "stand_in": "bob@x.test"}},
    {"address": "bob@x.test", "quota_bytes": 30000000}
  ]}
  `

const old_name = "1.R1.lmtpd,S=1"

fn sweep_after(time: Duration) {
  kill()
  move_clock(time)
  start([])
  wait(1s)
}

// ## Drafts

test "only this server's old drafts are removed" {
  with_server(owners, () => {
    kill()
    now = Clock.now().seconds()
    kept = ["mail/ann@x.test/tmp/{now}.R1.lmtpd,S=1", "mail/ann@x.test/tmp/1.other,S=1"]
    for path in kept { write_file(path, "x") }
    for folder in ["mail/ann@x.test", "outbox"] { write_file("{folder}/tmp/1.R1.lmtpd,S=1", "x") }

    start([])
    wait(1s)
    expect (paths_in("mail") + paths_in("outbox")).sorted() == kept.sorted()
  })
}

test "old drafts are removed from folders too, past any that's broken, and not through a link" {
  with_server(owners, () => {
    kept = [".A/tmp", ".B/tmp/1.R1.lmtpd,S=1", "other/tmp/1.R1.lmtpd,S=1"].map(
      it => "mail/ann@x.test/{it}"
    )
    for path in kept { write_file(path, "x") }
    write_file("mail/ann@x.test/.Lists.Go/tmp/1.R1.lmtpd,S=1", "x")
    set_mode("mail/ann@x.test/.B/tmp", 0)
    make_link("mail/ann@x.test/.C", "other")

    kill()
    start([])
    wait(1s)
    expect paths_in("mail").sorted() == kept
  })
}

// ## Links

test "old mail and notices stay if tmp/ is a link to new/, and an old draft elsewhere goes" {
  with_server(owners, () => {
    expect mail(letter()) == "250"
    make_link("mail/bob@x.test/tmp", "new")
    make_link("outbox/tmp", "new")
    write_file(paths_in("mail/bob@x.test/new")[0].replace("bob@x.test/new", "ann@x.test/tmp"), "x")

    sweep_after(37h)
    expect places() == ["ann/new", "bob/new"] and notices().size == 1
  })
}

test "old mail stays if new/ is a link to tmp/" {
  with_server(owners, () => {
    expect mail(letter(), ["bob@x.test"]) == "250"
    move_path("mail/bob@x.test/new", "mail/bob@x.test/tmp")
    make_link("mail/bob@x.test/new", "tmp")

    sweep_after(37h)
    expect places() == ["bob/tmp"]
  })
}

const maildirs: List<Path> = [
  "mail/ann@x.test", "mail/ann@x.test/.A", "mail/ann@x.test/.B", "mail/bob@x.test", "outbox",
]

fn fill_maildirs() {
  for folder in maildirs {
    for part in ["new", "cur", "tmp", "store"] { write_file("{folder}/{part}/{old_name}", "x") }
  }
}

// The sweep has to remove every Maildir's draft, except at or below `linked`, and nothing else.
fn expect_sweep_to_spare(linked: Path) {
  before = paths_in("mail") + paths_in("outbox")
  sweep_after(0s)
  after = paths_in("mail") + paths_in("outbox")
  expect before.filter(path => not after.has(path)).sorted()
    == maildirs
      .filter(folder => not folder.display().starts_with(linked.display()))
      .map(folder => "{folder}/tmp/{old_name}")
      .sorted()
}

test "whichever part of a Maildir is a link, and wherever it leads, only the others are swept" {
  (folder, part) = (each(maildirs), each("new", "cur", "tmp"))
  target: Path = each("new", "cur", "tmp", "store", "gone", "../new", "/here/mail/bob@x.test/new")
  with_server(owners, () => {
    fill_maildirs()
    make_link("{folder}/{part}", target)
    expect_sweep_to_spare(folder)
  })
}

test "a mailbox or a folder that's a link isn't swept" {
  folder: Path = each("mail/ann@x.test", "mail/ann@x.test/.A")
  target: Path = each("moved", "../moved", "/here/mail/moved")
  with_server(owners, () => {
    fill_maildirs()
    move_path(folder, "mail/moved")
    make_link(folder, target)
    expect_sweep_to_spare(folder)
  })
}

test "mail that a reader moved through a link into another Maildir's tmp/ stays" {
  with_server(owners, () => {
    write_file("mail/ann@x.test/tmp/{old_name}:2,{each("", "S")}", "x")
    sweep_after(0s)
    expect places() == ["ann/tmp"]
  })
}

test "--mail, --outbox and --data may be links, and are still swept" {
  moves: List<(Path, Path)> = [("mail", "real/mail"), ("outbox", "real/outbox"), ("data", "record")]
  with_server(owners, () => {
    kill()
    make_folder("real")
    for (path, target) in moves {
      move_path(path, target)
      make_link(path, target)
    }

    for folder in ["mail/ann@x.test", "outbox"] { write_file("real/{folder}/tmp/{old_name}", "x") }
    start([])
    wait(1s)
    expect mail(letter()) == "250"
    expect paths_in("real").map(path => copy path.cut_last('/').0).sorted()
      == ["real/mail/ann@x.test/new", "real/mail/bob@x.test/new", "real/outbox/new"]
  })
}
