// The server's one-line replies, with their enhanced status codes (RFC 3463).
import ./address { Address }

pub table Reply       | code: Int | status: Str | words: Str {
  goodbye             | 221       | "2.0.0"     | "Bye"
  ok                  | 250       | "2.0.0"     | "OK"
  sender_ok           | 250       | "2.1.0"     | "Sender OK"
  recipient_ok        | 250       | "2.1.5"     | "Recipient OK"
  delivered           | 250       | "2.0.0"     | "Delivered"
  cannot_verify       | 252       | "2.5.0"     | "Try RCPT instead"
  too_busy            | 421       | "4.3.2"     | "Too many connections, try again later"
  shutting_down       | 421       | "4.3.2"     | "Shutting down, try again later"
  timed_out           | 421       | "4.4.2"     | "Timed out"
  not_saved           | 451       | "4.3.0"     | "Can't save the message, try again later"
  mailbox_full        | 452       | "4.2.2"     | "Mailbox is full"
  too_many_recipients | 452       | "4.5.3"     | "Too many recipients"
  unknown_command     | 500       | "5.5.2"     | "Unknown command"
  line_too_long       | 500       | "5.5.2"     | "Line too long"
  not_smtp            | 500       | "5.5.1"     | "This is LMTP, so use LHLO"
  bad_arguments       | 501       | "5.5.4"     | "Bad arguments"
  bad_sender          | 501       | "5.1.7"     | "Bad sender address"
  bad_recipient       | 501       | "5.1.3"     | "Bad recipient address"
  not_implemented     | 502       | "5.5.1"     | "Not implemented"
  hello_first         | 503       | "5.5.1"     | "Send LHLO first"
  mail_first          | 503       | "5.5.1"     | "Send MAIL first"
  no_recipients       | 503       | "5.5.1"     | "No valid recipients"
  already_begun       | 503       | "5.5.1"     | "A message has already been begun"
  no_such_user        | 550       | "5.1.1"     | "No such user here"
  larger_than_quota   | 552       | "5.2.3"     | "Message is larger than the mailbox"
  message_too_large   | 552       | "5.3.4"     | "Message is too large"
  unknown_parameter   | 555       | "5.5.4"     | "Unknown parameter"
}

pub fn Reply.line(self) -> Text { "{@code} {@status} {@words}\r\n" }

pub fn Reply.line_about(self, recipient: Address) -> Text {
  "{@code} {@status} <{recipient.text}> {@words}\r\n"
}

test "a reply's two codes agree on whether it's a success" {
  reply = each(Reply.all)
  expect reply.status.starts_with("{reply.code / 100}.")
}
