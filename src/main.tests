// These tests run the real main on a simulated network, disk and clock.
import server/scenarios { checkpoint, run_command, send_sigterm, wait, write_bytes }
import ./scenes { arguments, codes, send }

with scenarios

const owners = """
  \{
    "owners": [\{"address": "ann@x.test"}, \{"address": "bob@x.test"}],
    "aliases": \{"sales@x.test": "ann@x.test"}
  }
  """

fn with_server(scenario: fn()) {
  scenarios.run(main, settings: arguments, files: [("config.json", owners)], scenario)
}

// ## Starting

test "a bad config stops the server, which says why" {
  (text, reason) = each(
    (`{"owners": [], "aliases": {"a@x.test": "b@x.test"}}`, "leads to no owner"),
    (`{"owners": [], "alias": {}}`, "alias"),
  )
  scenarios.run(main, autostart: false, files: [("config.json", text)], () => {
    outcome = run_command(arguments.join(" "))
    expect outcome.exit_code == 2 and outcome.stderr.contains(reason)
  })
}

// ## Connections

test "a client is greeted, and may pipeline its commands" {
  with_server(() => {
    expect send("a", "") == "220 mx.test LMTP ready\r\n"
    expect send("a", "LHLO gateway.test\r\n").starts_with("250-mx.test\r\n250-PIPELINING\r\n")
    expect codes(send("a", "NOOP\r\nEHLO a\r\nVRFY ann\r\nWHAT\r\nRSET\r\n"))
      == "250 500 252 500 250"

    reply = write_bytes("a", "QUIT\r\nNOOP\r\n", 1s)
    expect reply.bytes() == "221 2.0.0 Bye\r\n" and reply.is_closed()
  })
}

test "a client that begins in another protocol is cut off" {
  with_server(() => {
    reply = write_bytes("a", "SET key\r\nLHLO a\r\n", 1s)
    expect codes(reply.bytes().utf8_lossy()) == "220 500" and reply.is_closed()
  })
}

test "a line that's too long closes the connection" {
  with_server(() => {
    reply = write_bytes("a", "NOOP {"x".repeat(5_000)}\r\nNOOP\r\n", 1s)
    expect codes(reply.bytes().utf8_lossy()) == "220 500" and reply.is_closed()
  })
}

test "a silent client is told that it timed out" {
  with_server(() => {
    expect codes(send("a", "LHLO a\r\n")) == "220 250"
    wait(5m)
    expect send("a", "") == "421 4.4.2 Timed out\r\n"
  })
}

test "a shutdown doesn't wait for an idle client" {
  with_server(() => {
    expect codes(send("a", "LHLO a\r\n")) == "220 250"
    since = checkpoint()
    send_sigterm()
    expect since.exit_codes() == [0]
    expect checkpoint().at - since.at < 3_000
    expect codes(send("a", "")) == "421"
  })
}

// ## Envelopes

test "each recipient is accepted or refused by itself" {
  with_server(() => {
    expect codes(send("a", "LHLO a\r\nMAIL FROM:<>\r\n")) == "220 250 250"
    expect send("a", "RCPT TO:<cy@x.test>\r\n") == "550 5.1.1 No such user here\r\n"
    expect codes(send("a", "RCPT TO:<Sales+a@x.test>\r\nRCPT TO:<>\r\nRCPT TO:<bob@x.test>\r\n"))
      == "250 501 250"
  })
}

test "commands have to come in order, and RSET or LHLO starts again" {
  with_server(() => {
    expect codes(send("a", "MAIL FROM:<>\r\nLHLO a\r\nRCPT TO:<ann@x.test>\r\n"))
      == "220 503 250 503"
    expect codes(send("a", "MAIL FROM:<>\r\nMAIL FROM:<>\r\n")) == "250 503"
    expect codes(send("a", "{each("RSET", "LHLO b")}\r\nRCPT TO:<ann@x.test>\r\nMAIL FROM:<>\r\n"))
      == "250 503 250"
  })
}

test "a declared size and the number of recipients are limited" {
  with_server(() => {
    expect send("a", "LHLO a\r\n").contains("250-SIZE 52428800\r\n")
    expect codes(send("a", "MAIL FROM:<> SIZE=52428801\r\nMAIL FROM:<> SIZE=52428800\r\n"))
      == "552 250"
    expect codes(send("a", "RCPT TO:<ann@x.test>\r\n".repeat(1_001)))
      == "250 ".repeat(1_000) + "452"
  })
}
