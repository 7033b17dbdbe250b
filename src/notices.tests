import json
import tasks
import server/scenarios {
  day, kill, move_clock, wait, wait_for, power_loss, remove_file, send_sigterm, set_disk_fault,
  start, write_file,
}
import ./config { Config }
import ./configs { ann_and_bob }
import ./scenes { codes, files_in, inbox, letter, mail, notices, post, with_server }
import ./spellings { every_signing, every_spelling, Name }

with scenarios

// A scene begins on 1 March 2027.
const owners = `
  {
    "owners": [
      {"address": "ann@x.test", "away": {"text": "Ann is away."}},
      {"address": "bob@x.test", "away": {"text": "Bob is away.", "quiet_days": 1,
        "from": "2027-03-10T00:00:00+01:00", "until": "2027-03-20T00:00:00+01:00"}},
      {"address": "kim@x.test", "away": {"text": "Kim is away."}, "quota_bytes": 400},
      {"address": "lee@x.test"}
    ],
    "aliases": {"sales@x.test": "ann@x.test", "boss@x.test": "lee@x.test"}
  }
  `

// Delivers a letter, and returns how many notices that added to the outbox.
fn notices_for(sender: Str, recipients: [Str], header: Str = "") -> Int {
  before = notices().size
  expect codes(post(sender, recipients, letter(header, to: recipients)))
    == recipients.map(_ => "250").join(" ")
  notices().size - before
}

test "an owner who is away gets the mail, and its sender gets one notice" {
  with_server(owners, () => {
    expect notices_for("zed@y.test", ["sales+a@x.test", "lee@x.test", "ann@x.test"]) == 1
    expect inbox("ann").size == 1
    expect files_in("outbox") is [notice]
      and notice.contains("From: ann@x.test\n")
      and notice.contains("To: zed@y.test\n")
      and notice.contains("Ann is away.")
  })
}

test "each owner has a quiet period for each sender" {
  with_server(owners, () => {
    expect notices_for("zed@y.test", ["ann@x.test"]) == 1
    expect notices_for("yan@y.test", ["ann@x.test"]) == 1
    expect notices_for("zed@y.test", ["sales@x.test", "kim@x.test"]) == 1

    move_clock(day * 7 - 1h)
    expect notices_for("zed@y.test", ["ann@x.test"]) == 0
    move_clock(1h)
    expect notices_for("zed@y.test", ["ann@x.test"]) == 1
    move_clock(day * -30)
    expect notices_for("zed@y.test", ["ann@x.test"]) == 0
  })
}

test "a sender is known under their other spellings" {
  with_server(owners, () => {
    expect notices_for("zed@y.test", ["ann@x.test"]) == 1
    for sender in ["ZED@Y.test", `"zed"@y.test`, "zed+a@y.test", "prvs=0123abcd=zed@y.test"] {
      expect notices_for(sender, ["ann@x.test"]) == 0
    }

    expect notices_for("lee@x.test", ["ann@x.test"]) == 1
    expect notices_for("boss@x.test", ["ann@x.test"]) == 0
  })
}

test "every mix of spellings and signatures gives a sender the same key" {
  directory = Directory(json.decode<Config>(owners))
  (name, key) = each(
    (Name { local: "zed", domain: "y.test" }, "zed@y.test"),
    (Name { local: "a=b", domain: "y.test" }, "a=b@y.test"),
    (Name { local: "+15550100", domain: "y.test" }, "+15550100@y.test"),
    (Name { local: "lee", domain: "x.test" }, "lee@x.test"),
    (Name { local: "boss", domain: "x.test" }, "lee@x.test"),
  )
  for spelling in every_spelling() {
    for signatures in every_signing() {
      sender = Address.parse(name.spelled(spelling, signatures)) else panic("it's an address")
      expect sender_key(directory, sender) == key
    }
  }
}

test "a signature hides neither an alias nor the owner's own address" {
  with_server(owners, () => {
    expect notices_for("prvs=0123abcd=boss@x.test", ["ann@x.test"]) == 1
    for sender in ["lee@x.test", "SRS0=ab=XY=x.test=boss@relay.test", "prvs=1=sales@x.test"] {
      expect notices_for(sender, ["ann@x.test"]) == 0
    }
  })
}

test "a sender whose gateway signs with btv1 gets one notice, and a robot there gets none" {
  with_server(owners, () => {
    expect notices_for("btv1==489a1b2c3d4==zed@y.test", ["ann@x.test"]) == 1
    expect notices_for("btv1==490ffb2c3d4==zed@y.test", ["ann@x.test"]) == 0
    expect notices_for("btv1==490ffb2c3d4==noreply@y.test", ["ann@x.test"]) == 0
  })
}

fn notices_for_each(names: [Str]) -> List<Int> {
  names.map(name => notices_for("{name}@y.test", ["ann@x.test"]))
}

test "a sender whose hash comes after their name gets one notice, and a robot there gets none" {
  with_server(owners, () => {
    expect notices_for_each(["prvs=zed=0123abcd"]) == [1]
    expect notices()[0].contains("To: prvs=zed=0123abcd@y.test\n")
    expect notices_for_each([
      "prvs=zed=0124ffff", "prvs=Zed+a/0126ABCDEF", "prvs=0127abcd=zed", "zed",
      "prvs=noreply=0125abcd",
    ]) == [0, 0, 0, 0, 0]
    expect notices_for("SRS0=h=TT=y.test=prvs=zed=0128abcd@f.test", ["ann@x.test"]) == 0
    expect notices_for_each(["prvs=kim=0124ffff"]) == [1]
  })
}

test "the name comes last if the first part is a hash, or the last part isn't" {
  with_server(owners, () => {
    expect notices_for_each(["prvs=0123abcdef=12345678", "12345678"]) == [1, 0]
    expect notices_for_each(["prvs=12ab=lee", "lee"]) == [1, 0]
    expect notices_for_each(["prvs=max=0123abc", "max", "0123abc"]) == [1, 1, 0]
  })
}

test "a mailbox that forwards with SRS in its tag isn't taken for the sender" {
  (name, domain) = each(("old", "z.test"), ("lee", "x.test"))
  with_server(owners, () => {
    expect notices_for("zed@y.test", ["ann@x.test"]) == 1
    expect ["zed", "noreply", "yan", "wen"].map(writer => {
      notices_for("{name}+SRS=ab=XY=y.test={writer}@{domain}", ["ann@x.test"])
    }) == [0, 0, 1, 1]
  })
}

test "notices go out only during the time away, at the owner's own pace" {
  with_server(owners, () => {
    expect notices_for("zed@y.test", ["bob@x.test"]) == 0
    move_clock(day * 9)
    expect notices_for("zed@y.test", ["bob@x.test"]) == 1
    move_clock(day)
    expect notices_for("zed@y.test", ["bob@x.test"]) == 1
    move_clock(day * 9)
    expect notices_for("zed@y.test", ["bob@x.test"]) == 0
  })
}

test "automatic mail is delivered with no notice, and starts no quiet period" {
  with_server(owners, () => {
    for sender in ["", "mailer-daemon@y.test"] { expect notices_for(sender, ["ann@x.test"]) == 0 }
    expect notices_for("zed@y.test", ["ann@x.test"], "Auto-Submitted: auto-replied\n") == 0
    expect notices_for("zed@y.test", ["ann@x.test"], "List-Id: <cats.y.test>\n") == 0
    expect inbox("ann").size == 4
    expect notices_for("zed@y.test", ["ann@x.test"]) == 1
  })
}

test "there's no notice for one's own mail, a blind copy or mail that was refused" {
  with_server(owners, () => {
    expect notices_for("sales@x.test", ["ann@x.test"]) == 0
    expect mail(letter(to: ["lee@x.test"])) == "250"
    expect mail(letter(to: ["kim@x.test"], body: "x".repeat(400)), ["kim@x.test"]) == "552"
    expect notices().is_empty()
  })
}

test "the owner may be named in To, Cc, Bcc or their Resent- forms, and nowhere else" {
  with_server(owners, () => {
    for field in ["Reply-To", "Delivered-To", "Resent-From", "X-Original-To", "Subject"] {
      expect mail("{field}: ann@x.test\n") == "250"
    }

    expect notices().is_empty()
    for sent, field in ["To", "cc", "BCC", "Resent-To", "Resent-Cc", "Resent-Bcc"] {
      header = "{field}: lee@x.test\n{field}: yan@y.test, Ann <Sales+a@x.test>\n"
      expect codes(post("zed{sent}@y.test", ["ann@x.test"], header)) == "250"
      expect notices().size == sent + 1
    }
  })
}

test "a sender of 254 bytes gets a notice, and a longer one doesn't" {
  (last_label, size, count) = each((10, 254, 1), (11, 255, 0))
  sender = "z".repeat(60) + "@" + "{"y".repeat(60)}.".repeat(3) + "t".repeat(last_label)
  expect sender.size == size
  with_server(ann_and_bob, () => { expect notices_for(sender, ["ann@x.test"]) == count })
}

test "a broken outbox neither stops the mail nor starts a quiet period" {
  with_server(owners, () => {
    write_file("outbox/tmp", "not a folder")
    expect notices_for("zed@y.test", ["ann@x.test"]) == 0
    remove_file("outbox/tmp")
    expect notices_for("zed@y.test", ["ann@x.test"]) == 1
  })
}

test "an outbox whose disk has hung doesn't stop the mail" {
  with_server(owners, () => {
    set_disk_fault(:stalled("outbox"))
    for _ in 0..2 { expect notices_for("zed@y.test", ["ann@x.test"]) == 0 }

    set_disk_fault(:ok)
    expect notices_for("zed@y.test", ["ann@x.test"]) == 1
  })
}

test "an outbox that hangs once a notice is drafted doesn't stop the mail" {
  with_server(owners, () => {
    set_disk_fault(:slow(2s))
    _ = tasks.all(
      () => mail(letter()),
      () => {
        wait_for(1m, () => not files_in("outbox/tmp").is_empty())
        set_disk_fault(:stalled("outbox"))
        wait(5s)
        expect mail("Hello\n", ["lee@x.test"], "other") == "250"
        set_disk_fault(:ok)
      },
    )
  })
}

// Syncs take a second each, so this tries a hang after every one. Only one of the two messages gets
// a notice, and the other's draft has to be removed.
test "whenever a mailbox or the outbox hangs, other mail gets through and no notice repeats" {
  owner = each("ann@x.test", "kim@x.test")  // Only Kim's copies take turns.
  folder = if each(true, false) { "mail/{owner}" } else { "outbox" }
  seconds = each(0..24)
  with_server(owners, () => {
    write_file("mail/{owner}/index", "")
    set_disk_fault(:slow(1s))
    _ = tasks.all(
      () => tasks.map_index(2, i => mail("To: {owner}\n", [owner], "gateway-{i}")),
      () => {
        wait(1s * seconds + 500ms)
        set_disk_fault(:stalled(folder), optional: true)
        wait(5s)
        expect mail("Hello\n", ["lee@x.test"], "other") == "250"
        set_disk_fault(:ok)
      },
    )
    expect notices().size == 1 and files_in("outbox/tmp").is_empty()
  })
}

test "a quiet period outlasts a restart" {
  with_server(owners, () => {
    expect notices_for("zed@y.test", ["ann@x.test"]) == 1
    match each(0..3) {
      0 => send_sigterm()
      1 => kill()
      else => power_loss()
    }

    start([])
    expect notices_for("zed@y.test", ["ann@x.test"]) == 0 and notices().size == 1
  })
}

fn post_at_once(count: Int) -> List<Text> {
  tasks.map_index(count, i => mail(letter(), connection: "gateway-{i}"))
}

test "messages that arrive at once get one notice between them" {
  with_server(owners, () => {
    expect simulate(only: [], () => post_at_once(3)) == ["250", "250", "250"]
    expect notices().size == 1 and files_in("outbox/tmp").is_empty()
  })
}

test "spellings of one sender that arrive at once get one notice from each owner" {
  with_server(owners, () => {
    move_clock(day * 9)
    both = ["sales@x.test", "bob@x.test"]
    senders = ["Lee+a@x.test", "prvs=1=boss@x.test", "SRS0=ab=XY=x.test=lee@relay.test"]
    replies = simulate(only: [], () => {
      tasks.map_index(3, i => codes(post(senders[i], both, letter(to: both), "gateway-{i}")))
    })

    expect replies.all(it => it == "250 250")
    expect ["Ann", "Bob"].map(name => notices().count(it => it.contains("{name} is away.")))
      == [1, 1]
  })
}

test "whatever fails, a sender who tries again never gets two notices, or half of one" {
  with_server(owners, () => {
    _ = simulate(() => post_at_once(1))
    published = notices().size
    power_loss()
    start([])

    // Another program may have sent a notice that the power failure then took back.
    expect published + notices_for("zed@y.test", ["ann@x.test"]) <= 1
    expect notices().all(notice => notice.contains("Ann is away."))
  })
}
