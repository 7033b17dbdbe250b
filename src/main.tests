// These tests run the real main on a simulated network, disk and clock.
import tasks
import server/scenarios {
  checkpoint, close, power_loss, read_file, remove_file, send_sigterm, set_disk_fault, start, wait,
  write_bytes, write_file,
}
import ./configs { config_of, owner_entry }
import ./scenes {
  codes, files_in, hang_mailboxes, inbox, letter, make_link, paths_in, post, refusal_to_start, send,
  transaction, with_server,
}

with scenarios

const owners = `
  {
    "owners": [
      {"address": "ann@x.test"},
      {"address": "bob@x.test"},
      {"address": "kim@x.test", "quota_bytes": 1000}
    ],
    "aliases": {"sales@x.test": "ann@x.test"}
  }
  `

// ## Starting

fn with_away(fields: Str) -> Text {
  `{"owners": [{"address": "a@x.test", "away": {"text": "", ` + fields + "}}]}"
}

test "a bad config stops the server, which says why" {
  (text, reason) = each(
    (`{"owners": [], "aliases": {"a@x.test": "b@x.test"}}`, "leads to no owner"),
    (`{"owners": [], "alias": {}}`, "alias"),
    (`{"owners": [{"address": "a@x.test", "quota_bytes": -1}]}`, "quota_bytes"),
    (with_away(`"quiet_days": 0`), "quiet_days"),
    (with_away(`"subject": "a\nBcc: b"`), "must be one line"),
    (with_away(`"from": "2027-02-01T00:00:00Z", "until": "2027-01-01T00:00:00Z"`), "is away until"),
  )
  expect refusal_to_start(text).contains(reason)
}

// ## Connections

test "a client is greeted, and may pipeline its commands" {
  with_server(owners, () => {
    expect send("a", "") == "220 mx.test LMTP ready\r\n"
    expect send("a", "LHLO gateway.test\r\n").starts_with("250-mx.test\r\n250-PIPELINING\r\n")
    expect codes(send("a", "NOOP\r\nEHLO a\r\nVRFY ann\r\nWHAT\r\nRSET\r\n"))
      == "250 500 252 500 250"

    reply = write_bytes("a", "QUIT\r\nNOOP\r\n", 1s)
    expect reply.bytes() == "221 2.0.0 Bye\r\n" and reply.is_closed()
  })
}

test "a client that begins in another protocol is cut off" {
  with_server(owners, () => {
    reply = write_bytes("a", "SET key\r\nLHLO a\r\n", 1s)
    expect codes(reply.bytes().utf8_lossy()) == "220 500" and reply.is_closed()
  })
}

test "a line that's too long closes the connection" {
  with_server(owners, () => {
    reply = write_bytes("a", "NOOP {"x".repeat(5_000)}\r\nNOOP\r\n", 1s)
    expect codes(reply.bytes().utf8_lossy()) == "220 500" and reply.is_closed()
  })
}

test "a silent client is told that it timed out" {
  with_server(owners, () => {
    expect codes(send("a", "LHLO a\r\n")) == "220 250"
    wait(5m)
    expect send("a", "") == "421 4.4.2 Timed out\r\n"
  })
}

test "a shutdown doesn't wait for an idle client" {
  with_server(owners, () => {
    expect codes(send("a", "LHLO a\r\n")) == "220 250"
    since = checkpoint()
    send_sigterm()
    expect since.exit_codes() == [0]
    expect checkpoint().at - since.at < 3_000
    expect codes(send("a", "")) == "421"
  })
}

// ## Envelopes

test "each recipient is accepted or refused by itself" {
  with_server(owners, () => {
    expect codes(send("a", "LHLO a\r\nMAIL FROM:<>\r\n")) == "220 250 250"
    expect send("a", "RCPT TO:<cy@x.test>\r\n") == "550 5.1.1 No such user here\r\n"
    expect codes(send("a", "RCPT TO:<Sales+a@x.test>\r\nRCPT TO:<>\r\nRCPT TO:<bob@x.test>\r\n"))
      == "250 501 250"
  })
}

test "commands have to come in order, and RSET or LHLO starts again" {
  with_server(owners, () => {
    expect codes(send("a", "MAIL FROM:<>\r\nLHLO a\r\nRCPT TO:<ann@x.test>\r\n"))
      == "220 503 250 503"
    expect codes(send("a", "MAIL FROM:<>\r\nMAIL FROM:<>\r\n")) == "250 503"
    expect codes(send("a", "{each("RSET", "LHLO b")}\r\nRCPT TO:<ann@x.test>\r\nMAIL FROM:<>\r\n"))
      == "250 503 250"
  })
}

test "an unknown parameter with angle brackets isn't blamed on the address" {
  with_server(owners, () => {
    expect codes(send("a", "LHLO a\r\n")) == "220 250"
    for (command, reply) in [
      ("MAIL FROM:<a@y.test> AUTH=<>", "555 5.5.4 Unknown parameter"),
      ("MAIL FROM:<> AUTH=<>", "555 5.5.4 Unknown parameter"),
      (`MAIL FROM:<"a> b"@y.test> SIZE=9`, "250 2.1.0 Sender OK"),
      ("RCPT TO:<bob@x.test> X=<a>", "555 5.5.4 Unknown parameter"),
      ("RCPT TO:<bob@x.test>", "250 2.1.5 Recipient OK"),
    ] {
      expect send("a", "{command}\r\n") == "{reply}\r\n"
    }
  })
}

test "a declared size and the number of recipients are limited" {
  with_server(owners, () => {
    expect send("a", "LHLO a\r\n").contains("250-SIZE 52428800\r\n")
    expect codes(send("a", "MAIL FROM:<> SIZE=52428801\r\nMAIL FROM:<> SIZE=52428800\r\n"))
      == "552 250"
    expect codes(send("a", "RCPT TO:<ann@x.test>\r\n".repeat(1_001)))
      == "250 ".repeat(1_000) + "452"
  })
}

// ## Delivery

test "a message is stored with its trace headers, and without the added dots" {
  with_server(owners, () => {
    expect post("Zed@y.test", ["Sales+eu@x.test"], "Subject: Hi\n\n..hidden\n")
      == "250 2.0.0 <Sales+eu@x.test> Delivered"
    expect inbox("ann") == [
      """
        Return-Path: <Zed@y.test>
        Delivered-To: ann@x.test
        X-Original-To: Sales+eu@x.test
        Received: from gateway.test by mx.test with LMTP;
        \tMon, 01 Mar 2027 09:00:00 +0000
        Subject: Hi

        .hidden

        """,
    ]
    expect files_in("mail").size == 1
  })
}

test "every accepted recipient gets a reply in order, and each owner gets one copy" {
  with_server(owners, () => {
    recipients = ["sales@x.test", "nobody@x.test", "bob@x.test", "ann+a@x.test", "bob@x.test"]
    expect post("", recipients, letter()).lines() == [
      "250 2.0.0 <sales@x.test> Delivered",
      "250 2.0.0 <bob@x.test> Delivered",
      "250 2.0.0 <ann+a@x.test> Delivered",
      "250 2.0.0 <bob@x.test> Delivered",
    ]
    expect inbox("ann").size == 1
    expect inbox("bob") is [message] and not message.contains("sales")
  })
}

test "DATA needs a recipient, and the next message starts with none" {
  with_server(owners, () => {
    expect codes(
      send("a", "LHLO a\r\nDATA\r\nMAIL FROM:<>\r\nRCPT TO:<cy@x.test>\r\nDATA\r\nRSET\r\n")
    ) == "220 250 503 250 550 503 250"
    both = transaction("", ["ann@x.test"], letter()) + transaction("", ["bob@x.test"], letter())
    expect codes(send("a", both)) == "250 250 354 250 250 250 354 250"
    expect inbox("ann").size == 1 and inbox("bob").size == 1
  })
}

test "a message that's too large is refused once for each recipient" {
  with_server(owners, flags: ["--max-message-bytes", "10"], () => {
    expect codes(post("", ["ann@x.test", "sales@x.test", "bob@x.test"], letter())) == "552 552 552"
    expect files_in("mail").is_empty()
    expect codes(post("", ["ann@x.test"], "123456789\n")) == "250"
  })
}

test "a message that's cut off isn't stored" {
  with_server(owners, () => {
    unfinished = transaction("", ["ann@x.test"], letter()).trim_suffix(".\r\n")
    expect codes(send("a", "LHLO a\r\n{unfinished}")) == "220 250 250 250 354"
    close("a")
    wait(1m)
    expect files_in("mail").is_empty()
  })
}

test "a broken mailbox doesn't stop the others" {
  with_server(owners, () => {
    write_file("mail/ann@x.test", "not a folder")
    expect codes(post("", ["ann@x.test", "bob@x.test", "sales@x.test"], letter())) == "451 250 451"
    expect inbox("bob").size == 1
  })
}

test "a bad disk asks the gateway to try again, and leaves nothing behind" {
  with_server(owners, () => {
    expect codes(post("", ["ann@x.test"], letter())) == "250"
    set_disk_fault(each(:full, :error))
    expect codes(post("", ["ann@x.test", "bob@x.test"], letter())) == "451 451"
    expect files_in("mail").size == 1

    set_disk_fault(:ok)
    expect codes(post("", ["ann@x.test", "bob@x.test"], letter())) == "250 250"
  })
}

test "a mailbox whose disk hangs doesn't cost the others their copies or their replies" {
  with_server(owners, () => {
    write_file("mail/kim@x.test/index", "")
    set_disk_fault(:stalled("mail/kim@x.test"))
    (replies, _) = tasks.all(
      () => post("", ["kim@x.test", "ann@x.test"], letter()),
      () => {
        wait(1s)
        expect inbox("ann").size == 1
        expect codes(post("", ["bob@x.test"], letter(), "other")) == "250"
      },
    )
    expect codes(replies) == "451 250"

    set_disk_fault(:ok)
    expect codes(post("", ["kim@x.test"], letter())) == "250" and inbox("kim").size == 1
  })
}

test "however many mailboxes hang, every reply comes before the gateway gives up" {
  addresses = List.filled_by(60, i => "user{i}@x.test")
  with_server(config_of(addresses.map(it => owner_entry(it))), () => {
    set_disk_fault(:stalled("mail"))
    since = checkpoint()
    expect codes(post("", addresses.map(address => address[..]), letter()))
      == addresses.map(_ => "451").join(" ")
    expect checkpoint().at - since.at < 600_000
  })
}

// Sends a letter to a crowd in which those marked true have a mailbox that hangs.
fn post_to_crowd(hangs: [Bool], check: fn(Text)) {
  addresses = List.filled_by(hangs.size, i => "user{i}@x.test")
  with_server(config_of(addresses.map(it => owner_entry(it, `{"quota_bytes": 1000}`))), () => {
    var hung = List<Text>()
    for i, address in addresses {
      if hangs[i] { hung.push(address) }
    }

    hang_mailboxes(hung)
    check(codes(post("", addresses.map(address => address[..]), letter())))
  })
}

test "forty mailboxes that hang don't cost the next owner their copy" {
  post_to_crowd(List.filled(40, true) + [false], replies => {
    expect replies == "451 ".repeat(40) + "250" and inbox("user40").size == 1
  })
}

test "however many mailboxes hang, and wherever they are, every other owner gets their copy" {
  set_time_limit(120s)
  (count, healthy_every) = each((9, 9), (40, 40), (100, 2), (100, 9), (100, 50), (1_000, 250))
  hangs = List.filled_by(count, i => (i + 1) % healthy_every != 0)
  post_to_crowd(hangs, replies => {
    expect replies == hangs.map(it => if it { "451" } else { "250" }).join(" ")
    expect paths_in("mail").count(path => path.contains("/new/")) == hangs.count(it => not it)
  })
}

test "a shutdown waits for a delivery that has begun" {
  with_server(owners, () => {
    set_disk_fault(:slow(3s))
    (replies, _) = tasks.all(
      () => post("", ["ann@x.test"], letter()),
      () => {
        wait(100ms)
        send_sigterm()
      },
    )
    expect codes(replies) == "250 421" and inbox("ann").size == 1
  })
}

// This runs many times, with a crash, a power loss, a full disk or a failed sync at each step.
test "whatever fails, confirmed mail is kept, and nobody sees half a message" {
  with_server(owners, () => {
    replies = simulate(() => post("", ["ann@x.test", "bob@x.test", "sales@x.test"], letter()))
    expect codes(post("", ["bob@x.test"], "Later\n")) == "250"
    power_loss()
    start([])

    expect inbox("bob").count(message => message.ends_with("Later\n")) == 1
    for name in ["ann", "bob"] {
      copies = inbox(name).filter(message => not message.ends_with("Later\n"))
      expect copies.size <= 1 and copies.all(message => message.ends_with(letter()))
      if replies.contains("<{name}@x.test> Delivered") { expect copies.size == 1 }
    }
  })
}

// ## Quotas

// A message that takes `size` bytes in Kim's mailbox, with 150 of trace headers.
fn message_of(size: Int) -> Text { "x".repeat(size - 151) + "\n" }

fn post_to_kim(size: Int, connection: Str = "gateway") -> Text {
  codes(post("", ["kim@x.test"], message_of(size), connection))
}

test "a mailbox can be filled to the last byte, and no further" {
  with_server(owners, () => {
    expect post_to_kim(1_001) == "552"
    expect post_to_kim(600) == "250"
    expect post_to_kim(401) == "452"
    expect post_to_kim(400) == "250"
    expect inbox("kim").sum(message => message.size) == 1_000
  })
}

test "a full mailbox doesn't stop the others, and takes mail again once there's room" {
  with_server(owners, () => {
    expect post_to_kim(1_000) == "250"
    expect post("", ["ann@x.test", "kim@x.test", "bob@x.test", "kim+a@x.test"], letter()).lines()
      == [
        "250 2.0.0 <ann@x.test> Delivered",
        "452 4.2.2 <kim@x.test> Mailbox is full",
        "250 2.0.0 <bob@x.test> Delivered",
        "452 4.2.2 <kim+a@x.test> Mailbox is full",
      ]
    expect inbox("ann").size == 1 and inbox("bob").size == 1 and inbox("kim").size == 1

    for path in paths_in("mail/kim@x.test/new") { remove_file(path) }
    expect post_to_kim(1_000) == "250"
  })
}

test "each owner's reply follows their own mailbox, wherever they are in the envelope" {
  mixed = `
    {"owners": [
      {"address": "tiny@x.test", "quota_bytes": 10},
      {"address": "full@x.test", "quota_bytes": 1000},
      {"address": "roomy@x.test", "quota_bytes": 2000},
      {"address": "broken@x.test"}
    ]}
    `
  with_server(mixed, () => {
    for name in ["full", "roomy"] { write_file("mail/{name}@x.test/cur/1.a.b", "x".repeat(900)) }
    write_file("mail/broken@x.test", "not a folder")

    var order: List<(Str, Str)> = [
      ("tiny@x.test", "552"),
      ("full@x.test", "452"),
      ("roomy@x.test", "250"),
      ("broken@x.test", "451"),
    ]
    for _ in 0..4 {
      expect codes(post("", order.map(it => it.0), letter())) == order.map(it => it.1).join(" ")
      order.push(order.remove(0))
    }

    expect ["tiny", "full", "roomy", "broken"].map(name => inbox(name).size) == [0, 0, 4, 0]
  })
}

test "two addresses of one owner are charged once" {
  with_server(owners, () => {
    expect codes(post("", ["kim@x.test", "kim+a@x.test"], message_of(1_000))) == "250 250"
  })
}

test "mail that was read or filed counts, and a reader's other files don't" {
  with_server(owners, () => {
    write_file("mail/kim@x.test/cur/1.a.b:2,S", "x".repeat(100))
    write_file("mail/kim@x.test/.Sent/cur/2.a.b,S=200:2,S", "x".repeat(200))
    for name in ["index", ".flags", "tmp/3.a.b"] { write_file("mail/kim@x.test/{name}", letter()) }
    expect post_to_kim(701) == "452"
    expect post_to_kim(700) == "250"
  })
}

test "a subfolder that links to someone else's mail neither counts nor stops the mail" {
  with_server(owners, () => {
    write_file("mail/ann@x.test/.Team/cur/1.a.b", "x".repeat(900))
    write_file("mail/kim@x.test/.Team/index", "")
    make_link("mail/kim@x.test/.Team/cur", "../../ann@x.test/.Team/cur")
    expect post_to_kim(1_000) == "250"
  })
}

// Sends Kim a message, and moves one of her files while the server waits for the disk at `slow`.
fn post_to_kim_during_move(size: Int, slow: Str, from: Str, to: Str) -> Text {
  set_disk_fault(:stalled("mail/kim@x.test/{slow}"))
  (reply, _) = tasks.all(
    () => post_to_kim(size),
    () => {
      wait(1s)
      contents = read_file("mail/kim@x.test/{from}") else panic("the test wrote it")
      remove_file("mail/kim@x.test/{from}")
      write_file("mail/kim@x.test/{to}", contents)
      set_disk_fault(:ok)
    },
  )
  reply
}

test "a message that's taken out of the trash during a delivery still counts" {
  with_server(owners, () => {
    write_file("mail/kim@x.test/.Sent/cur/1.a.b:2,S", "")
    write_file("mail/kim@x.test/.Trash/cur/2.a.b:2,S", "x".repeat(900))
    expect post_to_kim_during_move(
      900,
      ".Sent/cur/1.a.b:2,S",
      ".Trash/cur/2.a.b:2,S",
      "cur/2.a.b:2,S",
    ) == "452"
  })
}

test "wherever and whenever a reader moves a message, it counts exactly once" {
  folders = ["new", "cur", ".Sent/cur", ".Trash/cur"]
  (slow, from, to) = (each(folders), each(folders), each(folders))
  (size, reply) = each((400, "250"), (401, "452"))
  with_server(owners, () => {
    for folder in folders { write_file("mail/kim@x.test/{folder}/1.a.b", "") }
    write_file("mail/kim@x.test/{from}/2.a.b", "x".repeat(600))
    expect post_to_kim_during_move(size, "{slow}/1.a.b", "{from}/2.a.b", "{to}/2.a.b:2,S") == reply
  })
}

test "a mailbox that never stops changing is taken at its largest" {
  (size, expected) = each((400, "250"), (401, "452"))
  with_server(owners, () => {
    // Each measuring stops at both of these, and then finds the third file at a new size.
    stops = ["mail/kim@x.test/cur/1.a.b", "mail/kim@x.test/cur/2.a.b"]
    for path in stops { write_file(path, "") }
    write_file("mail/kim@x.test/cur/3.a.b", "")
    set_disk_fault(:stalled(stops[0]))
    (reply, _) = tasks.all(
      () => post_to_kim(size),
      () => {
        for used in [100, 600, 200, 300] {
          wait(1s)
          write_file("mail/kim@x.test/cur/3.a.b", "x".repeat(used))
          set_disk_fault(:stalled(stops[1]))
          wait(1s)
          set_disk_fault(:stalled(stops[0]), optional: true)
        }
      },
    )
    expect reply == expected
  })
}

test "messages that arrive at once can't share the same free space" {
  with_server(owners, () => {
    replies = simulate(only: [], () => tasks.map_index(4, i => post_to_kim(400, "gateway-{i}")))
    expect replies.sorted() == ["250", "250", "452", "452"]
    expect inbox("kim").size == 2
  })
}

test "whatever fails, retries don't take a mailbox over its quota" {
  with_server(owners, () => {
    simulate(() => { _ = tasks.map_index(2, i => post_to_kim(600, "gateway-{i}")) })
    _ = post_to_kim(600)
    expect inbox("kim").size == 1
  })
}

// Gives Kim 500 bytes, in enough files that their sizes are shared.
fn write_many_for_kim() {
  for i in 0..10 {
    write_file("mail/kim@x.test/cur/{i}.a.b", "x".repeat(20))
    write_file("mail/kim@x.test/.Sent/cur/{i}.a.b", "x".repeat(30))
  }
}

// Each change leaves 100 bytes more or less, while the first message is being written.
test "a message that waits behind another sees what a reader has done" {
  (change, room) = each(("add", 200), ("replace", 200), ("remove", 400), ("rewrite", 200))
  (excess, expected) = each((0, "250"), (1, "452"))
  with_server(owners, () => {
    write_many_for_kim()
    set_disk_fault(:slow(1s))
    (first, second, _) = tasks.all(
      () => post_to_kim(200),
      () => {
        wait(if change == "rewrite" { 2500ms } else { 500ms })  // A rewrite has to come first.
        post_to_kim(room + excess, "other")
      },
      () => {
        wait(1500ms)
        cur = "mail/kim@x.test/cur"
        match change {
          "add" => write_file("{cur}/10.a.b", "x".repeat(100))
          "replace" => {
            remove_file("{cur}/0.a.b")
            write_file("{cur}/0.a.b:2,S", "x".repeat(120))
          }
          "remove" => {
            for i in 0..5 { remove_file("{cur}/{i}.a.b") }
          }
          else => write_file("{cur}/0.a.b", "x".repeat(120))
        }
      },
    )
    expect first == "250" and second == expected
  })
}

test "messages that share the sizes of a mailbox's files can't share its free space" {
  with_server(owners, () => {
    write_many_for_kim()
    replies = simulate(only: [], () => tasks.map_index(4, i => post_to_kim(250, "gateway-{i}")))
    expect replies.sorted() == ["250", "250", "452", "452"]
  })
}

fn lookups() -> Int { Fs.stat_path.calls.size + FileInfo.stat.calls.size }

// Work takes no time in a scene, so this counts what makes a large mailbox slow.
fn lookups_for(messages: Int, files: Int, folder: Str, ending: Str) -> Int {
  var count = 0
  with_server(owners, () => {
    for i in 0..files { write_file("mail/kim@x.test/{folder}/{i}.a.b{ending}", "") }
    wait(1s)
    set_disk_fault(:slow(1s))
    before = lookups()
    expect tasks.map_index(messages, i => post_to_kim(160, "gateway-{i}")).all(it => it == "250")
    count = lookups() - before
  })

  count
}

test "a file is looked up once for a message, twice for a crowd, and never if its name has its size" {
  (messages, ending, least, most) = each((1, ":2,S", 1, 1), (6, ":2,S", 1, 2), (6, ",S=0", 0, 0))
  folder = each("new", "cur", ".Sent/cur")
  added = lookups_for(messages, 110, folder, ending) - lookups_for(messages, 10, folder, ending)
  expect 100 * least <= added <= 100 * most
}
