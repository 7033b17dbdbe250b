// Which folder a copy ends up in on the disk. filing.tests has the rules' conditions and mistakes.
import tasks
import server/scenarios {
  checkpoint, main_host, power_loss, set_disk_fault, start, wait, write_file,
}
import ./configs { ann_and_bob, change_owner }
import ./scenes {
  files_in, inbox, letter, mail, make_folder, make_link, names_at, notices, places, remove_path,
  set_mode, with_server,
}

with scenarios

const owners = `
  {
    "owners": [
      {"address": "ann@x.test", "file_by_tag": true, "away": {"text": "Away"}, "rules": [
        {"from": "@bank.test", "folder": "inbox"},
        {"to": "sales@x.test", "spam": false, "folder": "Sales", "notice": false},
        {"list": "go.lists.test", "folder": "Lists/Go"},
        {"from": "kim@y.test", "subject": "März bill", "folder": "Bills"},
        {"subject": "big bill", "folder": "Bills"},
        {"subject": "tax \t due ", "folder": "Tax"}
      ]},
      {"address": "bob@x.test", "quota_bytes": 1000}
    ],
    "aliases": {"sales@x.test": "ann@x.test", "orders@x.test": "sales@x.test"},
    "rules": [{"spam": true, "folder": "Junk"}]
  }
  `

const spam = letter("X-Spam: Yes\n")

fn has_folder(path: Str) -> Bool { main_host().edit_disk(disk => disk.is_folder("mail/{path}")) }

// ## Rules

test "spam is filed for everyone whose own rules don't take it, and gets no notice" {
  (from, anns) = each(
    ("zed@y.test", "ann/.Junk/new"),
    ("Bank <info@BANK.test>", "ann/new"),
    ("info@mail.bank.test", "ann/.Junk/new"),
  )
  with_server(owners, () => {
    marks = "X-Spam-Flag: NO\nX-Spam-Status: Yes, score=9\n"
    expect mail(letter(marks, from), ["sales@x.test", "bob@x.test"]) == "250 250"
    expect places() == [anns, "bob/.Junk/new"] and notices().is_empty()
  })
}

test "mail that the gateway found clean is in the inbox, and gets a notice" {
  with_server(owners, () => {
    expect mail(letter("X-Spam-Status: No, tests=BAYES_00\n")) == "250"
    expect places() == ["ann/new"] and notices().size == 1
  })
}

test "a list's folder is made when it's first needed, as a whole Maildir" {
  with_server(owners, () => {
    expect mail(letter("List-Id: \"go.lists.test\" <ago.lists.test>\n")) == "250"
    expect places() == ["ann/new"] and not has_folder("ann@x.test/.Lists.Go")

    expect mail(letter("List-Id: Go talk <GO.lists.test>\n")) == "250"
    expect places() == ["ann/.Lists.Go/new", "ann/new"]
    expect ["tmp", "cur"].all(part => has_folder("ann@x.test/.Lists.Go/{part}"))
  })
}

test "a rule's folder is spelled exactly, and the level above it isn't made" {
  with_server(ann_and_bob, () => {
    for part in ["new", "cur", "tmp"] { make_folder("mail/ann@x.test/.sales/{part}") }
    expect mail(letter("Subject: sale\n")) == "250" and places() == ["ann/.Sales/new"]
    expect mail(letter("Subject: go\n")) == "250"
    expect places() == ["ann/.Lists.Go/new", "ann/.Sales/new"]
    expect names_at("mail/ann@x.test") == [".Lists.Go", ".Sales", ".sales", "cur", "new", "tmp"]
  })
}

test "a rule reads the author's address and the decoded subject, and filed mail gets a notice" {
  (from, place) =
    each(("Kim <kim+work@y.test>", "ann/.Bills/new"), (`"kim@y.test" <zed@y.test>`, "ann/new"))
  with_server(owners, () => {
    expect mail(letter("Subject: Your =?iso-8859-1?q?M=E4rz_BILL?=\n", from)) == "250"
    expect places() == [place] and notices().size == 1
  })
}

test "a subject matches however it's folded, and is stored as it came" {
  (subject, place) = each(
    ("big\n\tbill", "ann/.Bills/new"),
    ("big\n    bill", "ann/.Bills/new"),
    ("=?utf-8?q?big=09_bill?=", "ann/.Bills/new"),
    ("Tax due now", "ann/.Tax/new"),
    ("bigbill", "ann/new"),
    ("tax dues", "ann/new"),
  )
  with_server(owners, () => {
    message = letter("Subject: {subject}\n")
    expect mail(message) == "250" and places() == [place]
    expect files_in("mail")[0].ends_with(message)
  })
}

test "a rule with no conditions takes all its owner's mail, and nobody else's" {
  with_server(change_owner(owners, "bob", `{"rules": [{"folder": "All mail"}]}`), () => {
    for message in [letter(), spam] {
      expect mail(message, ["bob@x.test", "ann@x.test"]) == "250 250"
    }

    expect places() == ["ann/.Junk/new", "ann/new", "bob/.All mail/new", "bob/.All mail/new"]
  })
}

test "filed mail counts toward the quota, and makes no folder if it doesn't fit" {
  // Bob's trace headers take 160 bytes.
  with_server(owners, () => {
    expect mail("X-Spam: Yes\n\n{"x".repeat(1_001 - 174)}\n", ["bob@x.test"]) == "552"
    expect not has_folder("bob@x.test/.Junk")

    expect mail("X-Spam: Yes\n\n{"x".repeat(600 - 174)}\n", ["bob@x.test"]) == "250"
    expect files_in("mail/bob@x.test/.Junk/new") is [filed] and filed.size == 600
    expect mail("{"x".repeat(401 - 161)}\n", ["bob@x.test"]) == "452"
    expect mail("{"x".repeat(400 - 161)}\n", ["bob@x.test"]) == "250"
    expect inbox("bob") is [kept] and kept.size == 400
  })
}

test "messages that arrive at once all go in the folder that they race to make" {
  with_server(owners, () => {
    replies = simulate(only: [], () => {
      tasks.map_index(3, i => mail(spam, connection: "gateway-{i}"))
    })

    expect replies == ["250", "250", "250"] and places() == List.filled<Text>(3, "ann/.Junk/new")
  })
}

// ## Tags

test "a tag picks a folder only for an owner who files by tag" {
  with_server(owners, () => {
    make_folder("mail/ann@x.test/.Shop")
    make_folder("mail/ann@x.test/.Sent")
    make_folder("mail/bob@x.test/.Shop")
    expect mail(letter(), ["ann+none@x.test", "ann+SHOP@x.test", "bob+shop@x.test"])
      == "250 250 250"
    expect places() == ["ann/.Shop/new", "bob/new"] and notices().size == 1
  })
}

test "a tag makes no folder, and picks neither a special one nor a link or a file" {
  tags = ["sent", "none", ".", "./bob", "..", "shop+a", "shop/", "", "link", "file", "junk"]
  with_server(owners, () => {
    make_folder("mail/ann@x.test/.Shop")
    make_folder("mail/ann@x.test/.Sent")
    write_file("mail/ann@x.test/.File", "")
    make_link("mail/ann@x.test/.Link", ".Shop")

    for tag in tags { expect mail(letter(), ["ann+{tag}@x.test"]) == "250" }
    expect places() == List.filled<Text>(tags.size, "ann/new")
    expect names_at("mail/ann@x.test") == [".File", ".Link", ".Sent", ".Shop", "cur", "new", "tmp"]
  })
}

test "a rule comes before a tag, and someone else's tag doesn't count" {
  with_server(owners, () => {
    make_folder("mail/ann@x.test/.Shop")
    expect mail(spam, ["ann+shop@x.test"]) == "250"
    expect mail(letter(from: "info@bank.test"), ["ann+shop@x.test"]) == "250"
    expect mail(letter(), ["bob+shop@x.test", "ann@x.test"]) == "250 250"
    expect mail(letter(), ["orders+shop@x.test"]) == "250"
    expect places() == ["ann/.Junk/new", "ann/.Shop/new", "ann/new", "ann/new", "bob/new"]
  })
}

test "a tag doesn't bring back a folder that's removed during the delivery" {
  with_server(owners, () => {
    make_folder("mail/ann@x.test/.Shop")
    since = checkpoint()
    set_disk_fault(:slow(2s))
    (reply, _) = tasks.all(
      () => mail(letter(), ["ann+shop@x.test"]),
      () => {
        wait(1s)
        remove_path("mail/ann@x.test/.Shop")
      },
    )
    expect reply == "250" and places() == ["ann/new"] and since.was_logged("folder Shop")
    expect names_at("mail/ann@x.test") == ["cur", "new", "tmp"]
  })
}

// ## Notices

test "a rule that forbids a notice starts no quiet period" {
  with_server(owners, () => {
    expect mail(letter(), ["ann@x.test", "bob@x.test", "SALES+eu@x.test"]) == "250 250 250"
    expect places() == ["ann/.Sales/new", "bob/new"] and notices().is_empty()
    expect files_in("mail/ann@x.test") is [filed] and filed.contains("X-Original-To: ann@x.test\n")

    expect mail(letter(), ["orders@x.test"]) == "250"
    expect inbox("ann").size == 1 and notices().size == 1
  })
}

test "a rule forbids a notice even if its folder is broken" {
  with_server(owners, () => {
    write_file("mail/ann@x.test/.Sales", "not a folder")
    expect mail(letter(), ["sales@x.test"]) == "250"
    expect places() == ["ann/new"] and notices().is_empty()
  })
}

test "only the rule that decides can forbid a notice, and only for its own copy" {
  (from, count) = each(("zed@y.test", 1), ("info@bank.test", 2))
  with_server(change_owner(owners, "bob", `{"away": {"text": "Bob is away"}}`), () => {
    expect mail(letter("Cc: bob@x.test\n", from), ["sales@x.test", "bob@x.test"]) == "250 250"
    expect notices().size == count and notices().any(it => it.contains("Bob is away"))
  })
}

// ## Broken folders

type Obstacle = file | link_to_bob | link_within | broken_link | read_only_folder

fn Obstacle.put(self, path: Path) {
  match self {
    :file => write_file(path.display(), "not a folder")
    :link_to_bob => make_link(path, "/here/mail/bob@x.test")
    :link_within => make_link(path, "shared")
    :broken_link => make_link(path, "gone")
    :read_only_folder => {
      make_folder(path)
      set_mode(path, 0o500)
    }
  }
}

test "whatever is in the way of a folder, that's logged and the copy is in the inbox" {
  (part, obstacle) = (each("", "new", "cur", "tmp"), each(Obstacle.all))
  with_server(owners, () => {
    make_folder("mail/bob@x.test")
    if part.is_empty() {
      make_folder("mail/ann@x.test/shared")
      obstacle.put("mail/ann@x.test/.Junk")
    } else {
      make_folder("mail/ann@x.test/.Junk/shared")
      obstacle.put("mail/ann@x.test/.Junk/{part}")
    }

    since = checkpoint()
    expect mail(spam) == "250"
    if part == "cur" and obstacle is :read_only_folder {
      expect places() == ["ann/.Junk/new"]  // A delivery writes nothing in cur/.
    } else {
      expect places() == ["ann/new"] and since.was_logged("folder Junk")
    }

    expect names_at("mail/bob@x.test").is_empty()
  })
}

test "a folder whose new/ is on another disk can't be written in" {
  with_server(owners, () => {
    make_folder("mail/ann@x.test/.Junk/new")
    main_host().edit_disk(disk => disk.mount("mail/ann@x.test/.Junk/new"))
    since = checkpoint()
    expect mail(spam) == "250" and places() == ["ann/new"] and since.was_logged("folder Junk")
  })
}

test "a broken mailbox gets the same reply, whether or not its mail is filed" {
  with_server(owners, () => {
    write_file("mail/ann@x.test/{each("new", "cur", "tmp")}", "not a folder")
    expect mail(letter()) == "451" and mail(spam) == "451" and places().is_empty()
  })
}

// Syncs take a second each, so this tries a hang before each of them but the first.
test "a folder whose disk hangs gives 451, and the inbox isn't tried" {
  seconds = each(0..5)
  with_server(owners, () => {
    write_file("mail/ann@x.test/.Junk/index", "")
    since = checkpoint()
    set_disk_fault(:slow(1s))
    (reply, _) = tasks.all(
      () => mail(spam),
      () => {
        wait(1s * seconds + 500ms)
        set_disk_fault(:stalled("mail/ann@x.test/.Junk"), optional: true)
        wait(5s)
        expect mail(letter(), ["bob@x.test"], "other") == "250"
      },
    )
    set_disk_fault(:ok)
    expect inbox("ann").is_empty() and not since.was_logged("folder Junk")
    expect reply == "451"
  })
}

test "a disk that fails at the last step gives 451, and the inbox isn't tried" {
  with_server(owners, () => {
    expect mail(spam) == "250"
    since = checkpoint()
    set_disk_fault(:error_after(4))  // The mailbox and the folder take two syncs each.
    expect mail(spam) == "451"
    expect places() == ["ann/.Junk/new"] and not since.was_logged("folder Junk")
  })
}

// This runs many times, with a crash, a power loss, a full disk or a failed sync at each step.
test "whatever fails, confirmed mail is kept whole, and never in both the folder and the inbox" {
  with_server(owners, () => {
    reply = simulate(() => mail(spam))
    expect mail("X-Spam: Yes\n\nLater\n") == "250"
    power_loss()
    start([])

    filed = files_in("mail/ann@x.test/.Junk/new")
    expect filed.count(message => message.ends_with("Later\n")) == 1
    copies = (filed + inbox("ann")).filter(message => not message.ends_with("Later\n"))
    expect copies.size <= 1 and copies.all(message => message.ends_with(spam))
    if reply == "250" { expect copies.size == 1 }
  })
}
