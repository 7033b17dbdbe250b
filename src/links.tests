// Deliveries with links in place of Maildirs and their parts. sweep.tests has the sweep's.
import io
import tasks
import server/scenarios { checkpoint, main_host, set_disk_fault, wait, write_file }
import ./configs { ann_and_bob }
import ./scenes {
  files_in, inbox, letter, mail, make_folder, make_link, notices, paths_in, places, remove_path,
  with_server,
}

with scenarios

const owners = `
  {
    "owners": [
      {"address": "ann@x.test", "away": {"text": "Away", "stand_in": "bob@x.test"}},
      {"address": "bob@x.test", "quota_bytes": 30000000, "file_by_tag": true},
      {"address": "eve@x.test", "quota_bytes": 1000}
    ],
    "rules": [{"subject": "bill", "folder": "Bills"}]
  }
  `

fn everything_in(folder: Path) -> List<Text> {
  main_host().run_function(() => io.walk(folder, _ => true).map(entry => copy entry.name))
}

// ## Mailboxes

test "a mailbox that's a link to another gets neither its own mail nor a stand-in's copy" {
  target: Path = each("eve@x.test", "/here/mail/eve@x.test")
  with_server(owners, () => {
    make_folder("mail/eve@x.test/new")
    make_link("mail/bob@x.test", target)
    since = checkpoint()
    expect mail(letter(), ["bob@x.test", "eve@x.test"]) == "451 250"
    expect since.was_logged(`can't deliver to "bob@x.test"`)
    expect inbox("eve") is [own] and own.contains("Delivered-To: eve@x.test\n")

    expect mail(letter()) == "250" and places() == ["ann/new", "eve/new"]
    expect since.was_logged(`the mail of "ann@x.test" to the stand-in "bob@x.test"`)
  })
}

test "a linked new/, cur/ or tmp/ gets 451 until the link is removed" {
  (owner, part) = (each("bob@x.test", "ann@x.test"), each("new", "cur", "tmp"))
  with_server(owners, () => {
    make_folder("mail/{owner}/store")
    make_link("mail/{owner}/{part}", "store")
    expect mail(letter(), [owner]) == "451" and places().is_empty()

    remove_path("mail/{owner}/{part}")
    expect mail(letter(), [owner]) == "250"
  })
}

// Ann has no quota, Bob has room, and Eve's mailbox is full.
test "wherever a mailbox's link is and leads, its mail gets 451 and nothing is written" {
  (owner, part) = (each("ann", "bob", "eve"), each("", "new", "cur", "tmp"))
  target: Path = each(
    "new",
    "tmp",
    "store",
    ".Bills/new",
    ".",
    "gone",
    "../store",
    "/here/mail/store",
    "/here/outbox",
  )
  with_server(owners, () => {
    mailbox: Path = "mail/{owner}@x.test"
    for name in ["new", "tmp", "store"] { make_folder("{mailbox}/{name}") }
    write_file("{mailbox}/.Bills/new/1.a.b", "x".repeat(1_000))
    make_folder("mail/store")
    make_link(if part.is_empty() { mailbox } else { "{mailbox}/{part}" }, target)

    before = everything_in("mail")
    for (tag, fields) in [("", ""), ("+bills", ""), ("", "Subject: bill\n")] {
      since = checkpoint()
      expect mail(letter(fields), ["{owner}{tag}@x.test"]) == "451"
      expect since.was_logged("can't deliver to \"{owner}@x.test\"")
    }

    expect everything_in("mail") == before and everything_in("outbox").is_empty()
  })
}

// Syncs take a second each, so this tries a link after each of those before the move.
test "a link that's made during a delivery doesn't get the mail" {
  (fields, seconds) = if each(true, false) {
    ("", each(0..2))
  } else {
    ("Subject: bill\n", each(0..4))
  }

  with_server(owners, () => {
    expect mail(letter(fields), ["eve@x.test"]) == "250"
    before = places()
    set_disk_fault(:slow(1s))
    (reply, _) = tasks.all(
      () => mail(letter(fields), ["bob@x.test"]),
      () => {
        wait(1s * seconds + 500ms)
        make_link("mail/bob@x.test", "eve@x.test")
      },
    )
    expect reply == "451" and places() == before
  })
}

test "nothing is written through a link that's made while the mailbox is measured" {
  with_server(owners, () => {
    make_folder("mail/bob@x.test/store")
    write_file("mail/bob@x.test/cur/1.a.b", "")
    set_disk_fault(:stalled("mail/bob@x.test/cur/1.a.b"))
    (reply, _) = tasks.all(
      () => mail(letter(), ["bob@x.test"]),
      () => {
        wait(1s)
        make_link("mail/bob@x.test/tmp", "store")
        set_disk_fault(:ok)
      },
    )
    expect reply == "451"
      and everything_in("mail/bob@x.test") == ["cur", "cur/1.a.b", "store", "tmp"]
  })
}

// ## The outbox

test "the outbox takes a notice through a linked new/ that stays inside it" {
  target: Path = each("store", "../outbox/store")
  with_server(ann_and_bob, () => {
    make_folder("outbox/store")
    make_link("outbox/new", target)
    expect mail(letter()) == "250"
    expect files_in("outbox/store") is [notice] and notice.contains("To: zed@y.test\n")
  })
}

test "a link that leads out of the outbox gets no notice, and starts no quiet period" {
  with_server(ann_and_bob, () => {
    make_folder("elsewhere")
    make_link("outbox/new", "../elsewhere")
    since = checkpoint()
    expect mail(letter()) == "250" and places() == ["ann/new"]
    expect paths_in("outbox").is_empty() and paths_in("elsewhere").is_empty()
    expect since.was_logged(`can't write "ann@x.test"'s away notice`)

    remove_path("outbox/new")
    expect mail(letter()) == "250" and notices().size == 1
  })
}
