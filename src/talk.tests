// What a client is told, from the greeting to the end of a message.
import server/scenarios { checkpoint, close, send_sigterm, wait, write_bytes }
import ./configs { ann_and_bob, ann_bob_and_kim }
import ./scenes {
  codes, files_in, inbox, letter, notices, paths_in, post, send, transaction, with_server,
}

with scenarios

// ## Connections

test "a client is greeted, and may pipeline its commands" {
  with_server(ann_bob_and_kim, () => {
    expect send("a", "") == "220 mx.test LMTP ready\r\n"
    expect send("a", "LHLO gateway.test\r\n").starts_with("250-mx.test\r\n250-PIPELINING\r\n")
    expect codes(send("a", "NOOP\r\nEHLO a\r\nVRFY ann\r\nWHAT\r\nRSET\r\n"))
      == "250 500 252 500 250"

    reply = write_bytes("a", "QUIT\r\nNOOP\r\n", 1s)
    expect reply.bytes() == "221 2.0.0 Bye\r\n" and reply.is_closed()
  })
}

test "a client that begins in another protocol is cut off" {
  with_server(ann_bob_and_kim, () => {
    reply = write_bytes("a", "SET key\r\nLHLO a\r\n", 1s)
    expect codes(reply.bytes().utf8_lossy()) == "220 500" and reply.is_closed()
  })
}

test "a line that's too long closes the connection" {
  with_server(ann_bob_and_kim, () => {
    reply = write_bytes("a", "NOOP {"x".repeat(5_000)}\r\nNOOP\r\n", 1s)
    expect codes(reply.bytes().utf8_lossy()) == "220 500" and reply.is_closed()
  })
}

test "a silent client is told that it timed out" {
  with_server(ann_bob_and_kim, () => {
    expect codes(send("a", "LHLO a\r\n")) == "220 250"
    wait(5m)
    expect send("a", "") == "421 4.4.2 Timed out\r\n"
  })
}

test "a shutdown doesn't wait for an idle client" {
  with_server(ann_bob_and_kim, () => {
    expect codes(send("a", "LHLO a\r\n")) == "220 250"
    since = checkpoint()
    send_sigterm()
    expect since.exit_codes() == [0]
    expect checkpoint().at - since.at < 3_000
    expect codes(send("a", "")) == "421"
  })
}

// ## Envelopes

test "each recipient is accepted or refused by itself" {
  with_server(ann_bob_and_kim, () => {
    expect codes(send("a", "LHLO a\r\nMAIL FROM:<>\r\n")) == "220 250 250"
    expect send("a", "RCPT TO:<cy@x.test>\r\n") == "550 5.1.1 No such user here\r\n"
    expect codes(send("a", "RCPT TO:<Sales+a@x.test>\r\nRCPT TO:<>\r\nRCPT TO:<bob@x.test>\r\n"))
      == "250 501 250"
  })
}

test "commands have to come in order, and RSET or LHLO starts again" {
  with_server(ann_bob_and_kim, () => {
    expect codes(send("a", "MAIL FROM:<>\r\nLHLO a\r\nRCPT TO:<ann@x.test>\r\n"))
      == "220 503 250 503"
    expect codes(send("a", "MAIL FROM:<>\r\nMAIL FROM:<>\r\n")) == "250 503"
    expect codes(send("a", "{each("RSET", "LHLO b")}\r\nRCPT TO:<ann@x.test>\r\nMAIL FROM:<>\r\n"))
      == "250 503 250"
  })
}

test "an unknown parameter with angle brackets isn't blamed on the address" {
  with_server(ann_bob_and_kim, () => {
    expect codes(send("a", "LHLO a\r\n")) == "220 250"
    for (command, reply) in [
      ("MAIL FROM:<a@y.test> AUTH=<>", "555 5.5.4 Unknown parameter"),
      ("MAIL FROM:<> AUTH=<>", "555 5.5.4 Unknown parameter"),
      (`MAIL FROM:<"a> b"@y.test> SIZE=9`, "250 2.1.0 Sender OK"),
      ("RCPT TO:<bob@x.test> X=<a>", "555 5.5.4 Unknown parameter"),
      ("RCPT TO:<bob@x.test>", "250 2.1.5 Recipient OK"),
    ] {
      expect send("a", "{command}\r\n") == "{reply}\r\n"
    }
  })
}

test "a declared size and the number of recipients are limited" {
  with_server(ann_bob_and_kim, () => {
    expect send("a", "LHLO a\r\n").contains("250-SIZE 52428800\r\n")
    expect codes(send("a", "MAIL FROM:<> SIZE=52428801\r\nMAIL FROM:<> SIZE=52428800\r\n"))
      == "552 250"
    expect codes(send("a", "RCPT TO:<ann@x.test>\r\n".repeat(1_001)))
      == "250 ".repeat(1_000) + "452"
  })
}

// ## Messages

test "DATA needs a recipient, and the next message starts with none" {
  with_server(ann_bob_and_kim, () => {
    expect codes(
      send("a", "LHLO a\r\nDATA\r\nMAIL FROM:<>\r\nRCPT TO:<cy@x.test>\r\nDATA\r\nRSET\r\n")
    ) == "220 250 503 250 550 503 250"
    both = transaction("", ["ann@x.test"], letter()) + transaction("", ["bob@x.test"], letter())
    expect codes(send("a", both)) == "250 250 354 250 250 250 354 250"
    expect inbox("ann").size == 1 and inbox("bob").size == 1
  })
}

test "LF alone ends a command but not a message's line, and the defaults fill in the rest" {
  with_server(ann_and_bob, flags: [], () => {
    expect send("a", "") == "220 localhost LMTP ready\r\n"
    commands = "LHLO gateway.test\nMAIL FROM:<zed@y.test>\nRCPT TO:<ann@x.test>\nDATA\n"
    expect codes(send("a", commands)) == "250 250 250 354"
    expect codes(send("a", "To: ann@x.test\r\n\r\nHi\n.\nthere\r\n.\r\n")) == "250"

    expect inbox("ann") is [stored]
      and stored.ends_with("Hi\n.\nthere\n")
      and paths_in("mail")[0].ends_with(",S={stored.size}")
    expect notices() is [notice] and notice.contains("\nSubject: Auto: I'm away\n")
  })
}

test "a message that's too large is refused once for each recipient" {
  with_server(ann_bob_and_kim, flags: ["--max-message-bytes", "10"], () => {
    expect codes(post("", ["ann@x.test", "sales@x.test", "bob@x.test"], letter())) == "552 552 552"
    expect files_in("mail").is_empty()
    expect codes(post("", ["ann@x.test"], "123456789\n")) == "250"
  })
}

test "a message that's cut off isn't stored" {
  with_server(ann_bob_and_kim, () => {
    unfinished = transaction("", ["ann@x.test"], letter()).trim_suffix(".\r\n")
    expect codes(send("a", "LHLO a\r\n{unfinished}")) == "220 250 250 250 354"
    close("a")
    wait(1m)
    expect files_in("mail").is_empty()
  })
}
