// The server's one-line replies, with their enhanced status codes (RFC 3463).

pub table Reply   | code: Int | status: Str | words: Str {
  ok              | 250       | "2.0.0"     | "OK"
  cannot_verify   | 252       | "2.5.0"     | "Try RCPT instead"
  goodbye         | 221       | "2.0.0"     | "Bye"
  too_busy        | 421       | "4.3.2"     | "Too many connections, try again later"
  shutting_down   | 421       | "4.3.2"     | "Shutting down, try again later"
  timed_out       | 421       | "4.4.2"     | "Timed out"
  unknown_command | 500       | "5.5.2"     | "Unknown command"
  line_too_long   | 500       | "5.5.2"     | "Line too long"
  not_smtp        | 500       | "5.5.1"     | "This is LMTP, so use LHLO"
  bad_arguments   | 501       | "5.5.4"     | "Bad arguments"
  not_implemented | 502       | "5.5.1"     | "Not implemented"
}

pub fn Reply.line(self) -> Text { "{@code} {@status} {@words}\r\n" }

test "a reply's two codes agree on whether it's a success" {
  reply = each(Reply.all)
  expect reply.status.starts_with("{reply.code / 100}.")
}
