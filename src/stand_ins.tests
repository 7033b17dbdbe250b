// These tests run the real main, and look at what reaches the stand-ins of owners who are away.
import tasks
import server/scenarios {
  checkpoint, move_clock, power_loss, remove_file, send_sigterm, set_disk_fault, start, wait,
  write_file,
}
import ./configs { away_with, change_common_rules, change_owner, config_of, owner_entry }
import ./scenes {
  codes, files_in, hang_mailboxes, inbox, letter, mail, make_folder, notices, places, post,
  refusal_to_start, with_server,
}

with scenarios

const owners = `
  {
    "owners": [
      {"address": "ann@x.test", "quota_bytes": 5000,
       "away": {"text": "Away", "stand_in": "desk@x.test"},
       "rules": [{"subject": "bill", "folder": "Bills"}]},
      {"address": "bob@x.test", "quota_bytes": 1000, "file_by_tag": true,
       "rules": [{"from": "kim@y.test", "folder": "Kim"}]},
      {"address": "cy@x.test", "away": {"text": "Away", "stand_in": "ann@x.test"}},
      {"address": "dee@x.test",
       "away": {"text": "Away", "until": "2020-01-01T00:00:00Z", "stand_in": "bob@x.test"}}
    ],
    "aliases": {"sales@x.test": "ann@x.test", "desk@x.test": "bob@x.test"},
    "rules": [{"to": "sales@x.test", "folder": "Sales"}]
  }
  `

const long_ago = "2020-01-01T00:00:00Z"
const far_ahead = "2090-01-01T00:00:00Z"

// Bob stands in for both Ann and Dee.
fn dee_is_away_too() -> Text {
  change_owner(owners, "dee", away_with("bob@x.test", until: far_ahead))
}

// The owner of each notice in the outbox, in order.
fn notice_authors() -> List<Text> {
  notices()
    .flat_map(notice => notice.lines().filter_map(it => it.strip_prefix("From: ").map(a => copy a)))
    .sorted()
}

fn left_out(owner: Str, stand_in: Str, reason: Str) -> Text {
  "the mail of \"{owner}@x.test\" to the stand-in \"{stand_in}@x.test\": {reason}"
}

// ## Starting

test "a bad stand-in stops the server, which names the owner, even if their time away is over" {
  (owner, away, reason) = each(
    ("ann", away_with(""), "isn't an address"),
    ("ann", away_with("nobody@x.test"), "leads to no owner"),
    ("ann", away_with("sales@x.test"), "leads back to that owner"),
    ("ann", away_with("ANN+me@x.test"), "leads back to that owner"),
    ("dee", away_with("nobody@x.test", until: long_ago), "leads to no owner"),
  )
  expect refusal_to_start(change_owner(owners, owner, away))
    .contains("\"{owner}@x.test\" has a `stand_in` that {reason}")
}

test "two owners may stand in for each other, and a tag only says who the stand-in is" {
  with_server(change_owner(owners, "ann", away_with("cy+ann@x.test")), () => {
    expect mail(letter()) == "250" and places() == ["ann/new", "cy/new"]
  })
}

// ## What's copied

test "the stand-in gets each message under their own name, whether or not it gets a notice" {
  with_server(owners, () => {
    expect mail(letter(), ["sales@x.test"]) == "250"
    expect places() == ["ann/.Sales/new", "bob/new"] and notice_authors() == ["ann@x.test"]
    expect inbox("bob") is [bobs]
      and bobs.contains("\nDelivered-To: bob@x.test\nX-Original-To: sales@x.test\n")
      and files_in("mail/ann@x.test") == [bobs.replace("bob@", "ann@")]

    expect mail(letter(), ["sales@x.test"]) == "250"
    expect places() == ["ann/.Sales/new", "ann/.Sales/new", "bob/new", "bob/new"]
    expect notice_authors() == ["ann@x.test"]
  })
}

test "automatic mail is copied" {
  (sender, fields) = each(("", ""), ("zed@y.test", "List-Id: <go.lists.test>\n"))
  with_server(owners, () => {
    expect codes(post(sender, ["ann@x.test"], letter(fields))) == "250"
    expect places() == ["ann/new", "bob/new"] and notices().is_empty()
  })
}

test "spam isn't copied, even where nobody has rules" {
  no_rules = `
    {"owners": [{"address": "ann@x.test", "away": {"text": "Away", "stand_in": "bob@x.test"}},
      {"address": "bob@x.test"}]}
    `
  mark = each("X-Spam-Flag: YES\n", "X-Spam: yes\n", "X-Spam-Status: Yes, score=9\n")
  with_server(each(owners, no_rules), () => {
    expect mail(letter(mark)) == "250" and places() == ["ann/new"] and notices().is_empty()
  })
}

test "nothing is copied after the time away, or before it" {
  away = each(away_with("bob@x.test", until: long_ago), away_with("bob@x.test", from: far_ahead))
  with_server(change_owner(owners, "dee", away), () => {
    expect mail(letter(), ["dee@x.test"]) == "250" and places() == ["dee/new"]
  })
}

test "a stand-in who is away too sends no notice, and the copy goes no further" {
  with_server(owners, () => {
    expect mail(letter(to: ["cy@x.test", "ann@x.test"]), ["cy@x.test"]) == "250"
    expect places() == ["ann/new", "cy/new"] and notice_authors() == ["cy@x.test"]

    expect mail(letter()) == "250" and notice_authors() == ["ann@x.test", "cy@x.test"]
  })
}

test "mail that the owner's own mailbox refuses isn't copied until it's sent again" {
  with_server(owners, () => {
    write_file("mail/ann@x.test/cur/1.a.b", "x".repeat(5_000))
    expect mail(letter()) == "452" and places().is_empty()

    remove_file("mail/ann@x.test/cur/1.a.b")
    expect mail(letter()) == "250" and places() == ["ann/new", "bob/new"]
  })
}

// ## Filing

test "the copy is filed by the stand-in's rules, and not by the owner's rules or tags" {
  (from, to, bobs) =
    each(("kim@y.test", "ann@x.test", "bob/.Kim/new"), ("zed@y.test", "ann+shop@x.test", "bob/new"))
  with_server(owners, () => {
    make_folder("mail/bob@x.test/.Shop")
    expect mail(letter("Subject: bill\n", from), [to]) == "250"
    expect places() == ["ann/.Bills/new", bobs]
  })
}

test "the stand-in's rules read the header, even if no recipient has any" {
  with_server(change_common_rules(owners, "[]"), () => {
    expect mail(letter("Subject: bill\n"), ["cy@x.test"]) == "250"
    expect places() == ["ann/.Bills/new", "cy/new"]
  })
}

test "everyone's rules file the copy, but no `to` holds of it" {
  rules = `
    [{"to": "desk@x.test", "folder": "Desk"}, {"to": "bob@x.test", "folder": "Bob"},
     {"from": "@y.test", "folder": "Y", "notice": false}]
    `
  with_server(change_common_rules(owners, rules), () => {
    expect mail(letter()) == "250"
    expect places() == ["ann/.Y/new", "bob/.Y/new"] and notices().is_empty()
  })
}

// ## One copy each

test "a stand-in who is a recipient too gets only their own copy, with its notice and stand-in" {
  to = if each(true, false) { ["cy@x.test", "sales@x.test"] } else { ["sales@x.test", "cy@x.test"] }
  with_server(owners, () => {
    expect mail(letter(to: ["cy@x.test", "ann@x.test"]), to) == "250 250"
    expect places() == ["ann/.Sales/new", "bob/new", "cy/new"]
    expect inbox("bob")[0].contains("X-Original-To: sales@x.test\n")
    expect notice_authors() == ["ann@x.test", "cy@x.test"]
  })
}

test "a stand-in for two owners gets one copy, for the first whose own was stored" {
  (used, replies, original) = each((0, "250 250 250", "ann+a"), (5_000, "452 250 452", "dee"))
  with_server(dee_is_away_too(), () => {
    write_file("mail/ann@x.test/cur/1.a.b", "x".repeat(used))
    expect mail(letter(), ["ann+a@x.test", "dee@x.test", "ann@x.test"]) == replies
    expect inbox("bob") is [bobs] and bobs.contains("X-Original-To: {original}@x.test\n")
  })
}

// ## Copies that are left out

test "a copy that doesn't fit or can't be written is logged, and changes no reply or notice" {
  (body, in_the_way, reason) = each(
    ("x".repeat(2_000), "bob@x.test/index", "it's larger than the whole quota"),
    ("Hi", "bob@x.test/cur/1.a.b", "the mailbox is full"),
    ("Hi", "bob@x.test", "it couldn't be written"),
  )
  with_server(owners, () => {
    write_file("mail/{in_the_way}", "x".repeat(900))
    since = checkpoint()
    expect mail(letter(body: body)) == "250"
    expect places() == ["ann/new"] and notice_authors() == ["ann@x.test"]
    expect since.was_logged(left_out("ann", "bob", reason))
  })
}

test "each owner's missing copy is logged, even if the stand-in has a reply of their own" {
  with_server(dee_is_away_too(), () => {
    write_file("mail/bob@x.test/cur/1.a.b", "x".repeat(900))
    since = checkpoint()
    expect mail(letter(), ["ann@x.test", "dee@x.test", "bob@x.test"]) == "250 250 452"
    expect ["ann", "dee"].all(
      owner => since.was_logged(left_out(owner, "bob", "the mailbox is full"))
    )
  })
}

// ## Hangs, races and crashes

test "a stand-in's mailbox that hangs delays the reply, and changes nothing else" {
  with_server(owners, () => {
    write_file("mail/bob@x.test/index", "")
    set_disk_fault(:stalled("mail/bob@x.test"))
    since = checkpoint()
    (replies, _) = tasks.all(
      () => mail(letter(), ["ann@x.test", "dee@x.test"]),
      () => {
        wait(1s)
        expect places() == ["ann/new", "dee/new"]
        expect mail(letter(), ["dee@x.test"], "other") == "250"
      },
    )
    expect replies == "250 250" and notice_authors() == ["ann@x.test"]
    expect since.was_logged(left_out("ann", "bob", "it couldn't be written"))
  })
}

// The message is for some owners who are away, and then for some whose mailboxes hang. So do those
// of all the stand-ins but the last.
test "however many mailboxes hang, a stand-in whose own is sound gets their copy in time" {
  set_time_limit(120s)
  (away_count, stuck_count) = each((20, 0), (20, 9), (20, 100), (500, 500), (1_000, 0))
  last = away_count - 1
  away = List.filled_by(away_count, i => "away{i}@x.test")
  stuck = List.filled_by(stuck_count, i => "stuck{i}@x.test")
  hung = stuck + away[..last].map(it => "for-{it}")
  entries = away.map(it => owner_entry(it, away_with("for-{it}")))
    + (hung + ["for-away{last}@x.test"]).map(it => owner_entry(it, `{"quota_bytes": 1000}`))
  with_server(config_of(entries), () => {
    hang_mailboxes(hung)
    since = checkpoint()
    recipients = away + stuck
    expect mail(letter(), recipients.map(it => it[..]))
      == (away.map(_ => "250") + stuck.map(_ => "451")).join(" ")
    expect checkpoint().at - since.at < 600_000 and inbox("for-away{last}").size == 1
    for i in 0..last {
      expect since.was_logged(left_out("away{i}", "for-away{i}", ""))
    }
  })
}

test "the time that counts is when the message arrived, however long the disk takes" {
  in_an_hour = "2027-03-01T10:00:00Z"
  (away, expected) = each(
    (away_with("bob@x.test", until: in_an_hour), 1),
    (away_with("bob@x.test", from: in_an_hour), 0),
  )
  with_server(change_owner(owners, "dee", away), () => {
    set_disk_fault(:slow(2s))
    (reply, _) = tasks.all(
      () => mail(letter(), ["dee@x.test"]),
      () => {
        wait(1s)
        move_clock(2h)
      },
    )
    expect reply == "250" and inbox("bob").size == expected
  })
}

test "copies and the stand-in's own mail can't share the same free space" {
  message = letter(body: "x".repeat(200))  // Bob has room for two.
  with_server(owners, () => {
    since = checkpoint()
    replies = simulate(only: [], () => {
      to = ["ann@x.test", "bob@x.test", "ann@x.test"]
      tasks.map_index(3, i => mail(message, [to[i]], "gateway-{i}"))
    })

    expect replies[0] == "250" and replies[2] == "250" and inbox("bob").size == 2
    expect since.was_logged(left_out("ann", "bob", "the mailbox is full")) == (replies[1] == "250")
  })
}

test "two owners who stand in for each other don't wait for each other's mailbox" {
  with_server(change_owner(owners, "bob", away_with("ann@x.test")), () => {
    to = ["ann@x.test", "bob@x.test"]
    replies =
      simulate(only: [], () => tasks.map_index(2, i => mail("Hi\n", [to[i]], "gateway-{i}")))
    expect replies == ["250", "250"] and places() == ["ann/new", "ann/new", "bob/new", "bob/new"]
  })
}

test "a shutdown waits for the stand-in's copy" {
  with_server(owners, () => {
    set_disk_fault(:slow(2s))  // Both copies take 22 s, and a scene kills the server after 30.
    (replies, _) = tasks.all(
      () => mail("Hi\n"),
      () => {
        wait(100ms)
        send_sigterm()
      },
    )
    expect replies == "250 421" and places() == ["ann/new", "bob/new"]
  })
}

// This runs many times, with a crash, a power loss, a full disk or a failed sync at each step.
test "whatever fails, the stand-in has confirmed mail whole, or the log says why not" {
  with_server(owners, () => {
    since = checkpoint()
    reply = simulate(() => mail("Hi\n"))
    expect mail("Later\n", ["dee@x.test"]) == "250"
    power_loss()
    start([])

    copies = inbox("bob")
    expect copies.size <= inbox("ann").size <= 1 and copies.all(it => it.ends_with("\nHi\n"))
    if reply == "250" {
      expect copies.size == 1 or since.was_logged(left_out("ann", "bob", ""))
    }
  })
}
