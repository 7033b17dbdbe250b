// These tests run the real main on a simulated network, disk and clock.
import server/scenarios { checkpoint, send_sigterm, wait, write_bytes }

with scenarios

fn with_server(scenario: fn()) {
  scenarios.run(main, settings: ["--listen", "127.0.0.1:8090", "--hostname", "mx.test"], scenario)
}

// Sends text on the named connection, which stays open, and returns what arrives within a second.
fn send(connection: Str, text: Str) -> Text {
  write_bytes(connection, text, 1s).bytes().utf8_lossy()
}

// Returns the code of each reply, from its last line.
fn codes(replies: Str) -> Text {
  replies.lines().filter(line => line.get(3) == ' ').map(line => line.first_bytes(3)).join(" ")
}

// ## Connections

test "a client is greeted, and may pipeline its commands" {
  with_server(() => {
    expect send("a", "") == "220 mx.test LMTP ready\r\n"
    expect send("a", "LHLO gateway.test\r\n").starts_with("250-mx.test\r\n250-PIPELINING\r\n")
    expect codes(send("a", "NOOP\r\nEHLO a\r\nVRFY ann\r\nWHAT\r\nRSET\r\n"))
      == "250 500 252 500 250"

    reply = write_bytes("a", "QUIT\r\nNOOP\r\n", 1s)
    expect reply.bytes() == "221 2.0.0 Bye\r\n" and reply.is_closed()
  })
}

test "a client that begins in another protocol is cut off" {
  with_server(() => {
    reply = write_bytes("a", "SET key\r\nLHLO a\r\n", 1s)
    expect codes(reply.bytes().utf8_lossy()) == "220 500" and reply.is_closed()
  })
}

test "a line that's too long closes the connection" {
  with_server(() => {
    reply = write_bytes("a", "NOOP {"x".repeat(5_000)}\r\nNOOP\r\n", 1s)
    expect codes(reply.bytes().utf8_lossy()) == "220 500" and reply.is_closed()
  })
}

test "a silent client is told that it timed out" {
  with_server(() => {
    expect codes(send("a", "LHLO a\r\n")) == "220 250"
    wait(5m)
    expect send("a", "") == "421 4.4.2 Timed out\r\n"
  })
}

test "a shutdown doesn't wait for an idle client" {
  with_server(() => {
    expect codes(send("a", "LHLO a\r\n")) == "220 250"
    since = checkpoint()
    send_sigterm()
    expect since.exit_codes() == [0]
    expect checkpoint().at - since.at < 3_000
    expect codes(send("a", "")) == "421"
  })
}
