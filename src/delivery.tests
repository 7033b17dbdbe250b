// What becomes of a message's copies, on a sound disk and on one that fails or hangs.
import tasks
import server/scenarios {
  checkpoint, power_loss, send_sigterm, set_disk_fault, start, wait, write_file,
}
import ./configs { ann_bob_and_kim, config_of, owner_entry }
import ./scenes { codes, files_in, hang_mailboxes, inbox, letter, paths_in, post, with_server }

with scenarios

// ## Copies

test "a message is stored with its trace headers, and without the added dots" {
  with_server(ann_bob_and_kim, () => {
    expect post("Zed@y.test", ["Sales+eu@x.test"], "Subject: Hi\n\n..hidden\n")
      == "250 2.0.0 <Sales+eu@x.test> Delivered"
    expect inbox("ann") == [
      """
        Return-Path: <Zed@y.test>
        Delivered-To: ann@x.test
        X-Original-To: Sales+eu@x.test
        Received: from gateway.test by mx.test with LMTP;
        \tMon, 01 Mar 2027 09:00:00 +0000
        Subject: Hi

        .hidden

        """,
    ]
    expect files_in("mail").size == 1
  })
}

test "every accepted recipient gets a reply in order, and each owner gets one copy" {
  with_server(ann_bob_and_kim, () => {
    recipients = ["sales@x.test", "nobody@x.test", "bob@x.test", "ann+a@x.test", "bob@x.test"]
    expect post("", recipients, letter()).lines() == [
      "250 2.0.0 <sales@x.test> Delivered",
      "250 2.0.0 <bob@x.test> Delivered",
      "250 2.0.0 <ann+a@x.test> Delivered",
      "250 2.0.0 <bob@x.test> Delivered",
    ]
    expect inbox("ann").size == 1
    expect inbox("bob") is [message] and not message.contains("sales")
  })
}

// ## Failures, hangs and crashes

test "a broken mailbox doesn't stop the others" {
  with_server(ann_bob_and_kim, () => {
    write_file("mail/ann@x.test", "not a folder")
    expect codes(post("", ["ann@x.test", "bob@x.test", "sales@x.test"], letter())) == "451 250 451"
    expect inbox("bob").size == 1
  })
}

test "a bad disk asks the gateway to try again, and leaves nothing behind" {
  with_server(ann_bob_and_kim, () => {
    expect codes(post("", ["ann@x.test"], letter())) == "250"
    set_disk_fault(each(:full, :error))
    expect codes(post("", ["ann@x.test", "bob@x.test"], letter())) == "451 451"
    expect files_in("mail").size == 1

    set_disk_fault(:ok)
    expect codes(post("", ["ann@x.test", "bob@x.test"], letter())) == "250 250"
  })
}

test "a mailbox whose disk hangs doesn't cost the others their copies or their replies" {
  with_server(ann_bob_and_kim, () => {
    write_file("mail/kim@x.test/index", "")
    set_disk_fault(:stalled("mail/kim@x.test"))
    (replies, _) = tasks.all(
      () => post("", ["kim@x.test", "ann@x.test"], letter()),
      () => {
        wait(1s)
        expect inbox("ann").size == 1
        expect codes(post("", ["bob@x.test"], letter(), "other")) == "250"
      },
    )
    expect codes(replies) == "451 250"

    set_disk_fault(:ok)
    expect codes(post("", ["kim@x.test"], letter())) == "250" and inbox("kim").size == 1
  })
}

test "however many mailboxes hang, every reply comes before the gateway gives up" {
  addresses = List.filled_by(60, i => "user{i}@x.test")
  with_server(config_of(addresses.map(it => owner_entry(it))), () => {
    set_disk_fault(:stalled("mail"))
    since = checkpoint()
    expect codes(post("", addresses.map(address => address[..]), letter()))
      == addresses.map(_ => "451").join(" ")
    expect checkpoint().at - since.at < 600_000
  })
}

// Sends a letter to a crowd in which those marked true have a mailbox that hangs.
fn post_to_crowd(hangs: [Bool], check: fn(Text)) {
  addresses = List.filled_by(hangs.size, i => "user{i}@x.test")
  with_server(config_of(addresses.map(it => owner_entry(it, `{"quota_bytes": 1000}`))), () => {
    var hung = List<Text>()
    for i, address in addresses {
      if hangs[i] { hung.push(address) }
    }

    hang_mailboxes(hung)
    check(codes(post("", addresses.map(address => address[..]), letter())))
  })
}

test "forty mailboxes that hang don't cost the next owner their copy" {
  post_to_crowd(List.filled(40, true) + [false], replies => {
    expect replies == "451 ".repeat(40) + "250" and inbox("user40").size == 1
  })
}

test "however many mailboxes hang, and wherever they are, every other owner gets their copy" {
  set_time_limit(120s)
  (count, healthy_every) = each((9, 9), (40, 40), (100, 2), (100, 9), (100, 50), (1_000, 250))
  hangs = List.filled_by(count, i => (i + 1) % healthy_every != 0)
  post_to_crowd(hangs, replies => {
    expect replies == hangs.map(it => if it { "451" } else { "250" }).join(" ")
    expect paths_in("mail").count(path => path.contains("/new/")) == hangs.count(it => not it)
  })
}

test "a shutdown waits for a delivery that has begun" {
  with_server(ann_bob_and_kim, () => {
    set_disk_fault(:slow(3s))
    (replies, _) = tasks.all(
      () => post("", ["ann@x.test"], letter()),
      () => {
        wait(100ms)
        send_sigterm()
      },
    )
    expect codes(replies) == "250 421" and inbox("ann").size == 1
  })
}

// This runs many times, with a crash, a power loss, a full disk or a failed sync at each step.
test "whatever fails, confirmed mail is kept, and nobody sees half a message" {
  with_server(ann_bob_and_kim, () => {
    replies = simulate(() => post("", ["ann@x.test", "bob@x.test", "sales@x.test"], letter()))
    expect codes(post("", ["bob@x.test"], "Later\n")) == "250"
    power_loss()
    start([])

    expect inbox("bob").count(message => message.ends_with("Later\n")) == 1
    for name in ["ann", "bob"] {
      copies = inbox(name).filter(message => not message.ends_with("Later\n"))
      expect copies.size <= 1 and copies.all(message => message.ends_with(letter()))
      if replies.contains("<{name}@x.test> Delivered") { expect copies.size == 1 }
    }
  })
}
