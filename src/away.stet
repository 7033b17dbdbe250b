// An owner's time away, and the notice that says so (RFC 3834).
import json { Json, RawJson }
import smtp
import ./automatic { PersonalMail }

pub const max_quiet_days = 365

pub type QuietDays = Int where 1 <= it <= max_quiet_days

pub type Subject = Text where it.bytes.all(byte => byte >= ' ' and byte != 0x7f), "must be one line"

pub data Away is Json {
  text: Text,
  subject: Subject = "Auto: I'm away",
  from: Moment? = none,
  until: Moment? = none,
  quiet_days: QuietDays = 7,
  stand_in: RawJson? = none,  // directory.stet reads it, so that any mistake can name the owner.
}

pub fn Away.covers(self, now: Moment) -> Bool {
  claim result
    == not ((@from is some(first) and now < first) or (@until is some(back) and now >= back))

  now >= (@from else now) and (if @until is some(end) { now < end } else { true })
}

pub fn Away.ends_before_it_begins(self) -> Bool {
  @from is some(start) and @until is some(end) and end <= start
}

// Returns the notice as it goes in the outbox, or none if the sender's address isn't safe to write
// to. It repeats none of the message's words, so that a forged sender can't be sent spam this way.
pub fn Away.notice(self, owner: smtp.Address, mail: PersonalMail, now: Moment, id: Str) -> Text? {
  claim (result is none) == (smtp.Address.parse_envelope(mail.sender.tidy_text()) is none)

  to = try smtp.Address.parse_envelope(mail.sender.tidy_text())
  var notice = smtp.Mail {
    sender: smtp.Mailbox { name: "", address: owner },
    to: [smtp.Mailbox { name: "", address: to }],
    subject: @subject,
    text: @text,
    headers: [
      smtp.Header { name: "Auto-Submitted", value: "auto-replied" },
      smtp.Header { name: "X-Auto-Response-Suppress", value: "All" },
    ],
  }

  if mail.message_id is some(original) and can_be_cited(original) {
    for name in ["In-Reply-To", "References"] {
      notice.headers.push(smtp.Header { name, value: "<{original}>" })
    }
  }

  // With no return path, the notice can't cause a bounce.
  var text = "Return-Path: <>\r\n"
  notice.write(now, id, edit text) catch e { panic("each of its parts was checked: {e}") }
  text.replace("\r\n", "\n")
}

// These are the ids that smtp can write in a header just as they are.
fn can_be_cited(id: Str) -> Bool {
  id.size <= 898 and not id.contains("=?") and id.bytes.all(byte => '!' <= byte <= '~')
}
