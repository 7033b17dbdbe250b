// These tests run the real main, with links in place of mailboxes and their parts.
import io
import tasks
import server/scenarios {
  checkpoint, kill, main_host, move_clock, set_disk_fault, start, wait, write_file,
}
import ./scenes {
  inbox, letter, mail, make_folder, make_link, move_path, notices, paths_in, places, remove_path,
  with_server,
}

with scenarios

const owners = `
  {
    "owners": [
      {"address": "ann@x.test", "away": {"text": "Away", "stand_in": "bob@x.test"}},
      {"address": "bob@x.test", "quota_bytes": 30000000, "file_by_tag": true},
      {"address": "eve@x.test", "quota_bytes": 1000}
    ],
    "rules": [{"subject": "bill", "folder": "Bills"}]
  }
  `

fn sweep_after(time: Duration) {
  kill()
  move_clock(time)
  start([])
  wait(1s)
}

// ## The sweep for old drafts

test "old mail and notices stay if tmp/ is a link to new/, and an old draft elsewhere goes" {
  with_server(owners, () => {
    expect mail(letter()) == "250"
    make_link("mail/bob@x.test/tmp", "new")
    make_link("outbox/tmp", "new")
    write_file(paths_in("mail/bob@x.test/new")[0].replace("bob@x.test/new", "ann@x.test/tmp"), "x")

    sweep_after(37h)
    expect places() == ["ann/new", "bob/new"] and notices().size == 1
  })
}

test "old mail stays if new/ is a link to tmp/" {
  with_server(owners, () => {
    expect mail(letter(), ["bob@x.test"]) == "250"
    move_path("mail/bob@x.test/new", "mail/bob@x.test/tmp")
    make_link("mail/bob@x.test/new", "tmp")

    sweep_after(37h)
    expect places() == ["bob/tmp"]
  })
}

const maildirs: List<Path> = [
  "mail/ann@x.test", "mail/ann@x.test/.A", "mail/ann@x.test/.B", "mail/bob@x.test", "outbox",
]

const old_name = "1.R1.lmtpd,S=1"

fn fill_maildirs() {
  for folder in maildirs {
    for part in ["new", "cur", "tmp", "store"] { write_file("{folder}/{part}/{old_name}", "x") }
  }
}

// The sweep has to remove every Maildir's draft, except at or below `linked`, and nothing else.
fn expect_sweep_to_spare(linked: Path) {
  before = paths_in("mail") + paths_in("outbox")
  sweep_after(0s)
  after = paths_in("mail") + paths_in("outbox")
  expect before.filter(path => not after.has(path)).sorted()
    == maildirs
      .filter(folder => not folder.display().starts_with(linked.display()))
      .map(folder => "{folder}/tmp/{old_name}")
      .sorted()
}

test "whichever part of a Maildir is a link, and wherever it leads, only the others are swept" {
  (folder, part) = (each(maildirs), each("new", "cur", "tmp"))
  target: Path = each("new", "cur", "tmp", "store", "gone", "../new", "/here/mail/bob@x.test/new")
  with_server(owners, () => {
    fill_maildirs()
    make_link("{folder}/{part}", target)
    expect_sweep_to_spare(folder)
  })
}

test "a mailbox or a folder that's a link isn't swept" {
  folder: Path = each("mail/ann@x.test", "mail/ann@x.test/.A")
  target: Path = each("moved", "../moved", "/here/mail/moved")
  with_server(owners, () => {
    fill_maildirs()
    move_path(folder, "mail/moved")
    make_link(folder, target)
    expect_sweep_to_spare(folder)
  })
}

test "mail that a reader moved through a link into another Maildir's tmp/ stays" {
  with_server(owners, () => {
    write_file("mail/ann@x.test/tmp/{old_name}:2,{each("", "S")}", "x")
    sweep_after(0s)
    expect places() == ["ann/tmp"]
  })
}

// ## Deliveries

fn everything_in(folder: Path) -> List<Text> {
  main_host().run_function(() => io.walk(folder, _ => true).map(entry => copy entry.name))
}

test "a mailbox that's a link to another gets neither its own mail nor a stand-in's copy" {
  target: Path = each("eve@x.test", "/here/mail/eve@x.test")
  with_server(owners, () => {
    make_folder("mail/eve@x.test/new")
    make_link("mail/bob@x.test", target)
    since = checkpoint()
    expect mail(letter(), ["bob@x.test", "eve@x.test"]) == "451 250"
    expect since.was_logged(`can't deliver to "bob@x.test"`)
    expect inbox("eve") is [own] and own.contains("Delivered-To: eve@x.test\n")

    expect mail(letter()) == "250" and places() == ["ann/new", "eve/new"]
    expect since.was_logged(`the mail of "ann@x.test" to the stand-in "bob@x.test"`)
  })
}

test "a linked new/, cur/ or tmp/ gets 451 until the link is removed" {
  (owner, part) = (each("bob@x.test", "ann@x.test"), each("new", "cur", "tmp"))
  with_server(owners, () => {
    make_folder("mail/{owner}/store")
    make_link("mail/{owner}/{part}", "store")
    expect mail(letter(), [owner]) == "451" and places().is_empty()

    remove_path("mail/{owner}/{part}")
    expect mail(letter(), [owner]) == "250"
  })
}

test "--mail, --outbox and --data may be links, and are still swept" {
  moves: List<(Path, Path)> = [("mail", "real/mail"), ("outbox", "real/outbox"), ("data", "record")]
  with_server(owners, () => {
    kill()
    make_folder("real")
    for (path, target) in moves {
      move_path(path, target)
      make_link(path, target)
    }

    for folder in ["mail/ann@x.test", "outbox"] { write_file("real/{folder}/tmp/{old_name}", "x") }
    start([])
    wait(1s)
    expect mail(letter()) == "250"
    expect paths_in("real").map(path => copy path.cut_last('/').0).sorted()
      == ["real/mail/ann@x.test/new", "real/mail/bob@x.test/new", "real/outbox/new"]
  })
}

// Ann has no quota, Bob has room, and Eve's mailbox is full.
test "wherever a mailbox's link is and leads, its mail gets 451 and nothing is written" {
  (owner, part) = (each("ann", "bob", "eve"), each("", "new", "cur", "tmp"))
  target: Path = each(
    "new",
    "tmp",
    "store",
    ".Bills/new",
    ".",
    "gone",
    "../store",
    "/here/mail/store",
    "/here/outbox",
  )
  with_server(owners, () => {
    mailbox: Path = "mail/{owner}@x.test"
    for name in ["new", "tmp", "store"] { make_folder("{mailbox}/{name}") }
    write_file("{mailbox}/.Bills/new/1.a.b", "x".repeat(1_000))
    make_folder("mail/store")
    make_link(if part.is_empty() { mailbox } else { "{mailbox}/{part}" }, target)

    before = everything_in("mail")
    for (tag, fields) in [("", ""), ("+bills", ""), ("", "Subject: bill\n")] {
      since = checkpoint()
      expect mail(letter(fields), ["{owner}{tag}@x.test"]) == "451"
      expect since.was_logged("can't deliver to \"{owner}@x.test\"")
    }

    expect everything_in("mail") == before and everything_in("outbox").is_empty()
  })
}

// Syncs take a second each, so this tries a link after each of those before the move.
test "a link that's made during a delivery doesn't get the mail" {
  (fields, seconds) = if each(true, false) {
    ("", each(0..2))
  } else {
    ("Subject: bill\n", each(0..4))
  }

  with_server(owners, () => {
    expect mail(letter(fields), ["eve@x.test"]) == "250"
    before = places()
    set_disk_fault(:slow(1s))
    (reply, _) = tasks.all(
      () => mail(letter(fields), ["bob@x.test"]),
      () => {
        wait(1s * seconds + 500ms)
        make_link("mail/bob@x.test", "eve@x.test")
      },
    )
    expect reply == "451" and places() == before
  })
}

test "nothing is written through a link that's made while the mailbox is measured" {
  with_server(owners, () => {
    make_folder("mail/bob@x.test/store")
    write_file("mail/bob@x.test/cur/1.a.b", "")
    set_disk_fault(:stalled("mail/bob@x.test/cur/1.a.b"))
    (reply, _) = tasks.all(
      () => mail(letter(), ["bob@x.test"]),
      () => {
        wait(1s)
        make_link("mail/bob@x.test/tmp", "store")
        set_disk_fault(:ok)
      },
    )
    expect reply == "451"
      and everything_in("mail/bob@x.test") == ["cur", "cur/1.a.b", "store", "tmp"]
  })
}
