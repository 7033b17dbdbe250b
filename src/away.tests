import extra/mime
import ./address { Address }
import ./automatic
import ./spellings { every_signing, every_spelling, Name }

const away = Away { text: "Back on Monday.\nZoë", subject: "Auto: À bientôt" }

fn notice_for(sender: Str, header: Str) -> Text? {
  mail = try automatic.personal_mail(Address.parse(sender), "{header}\n\nBuy pills\n")
  owner = smtp.Address.parse("ann@x.test") else panic("it's an address")
  away.notice(owner, mail, Moment.epoch(), "12345678")
}

test "the time away includes its start and not its end" {
  trip = Away { text: "", from: Moment.from_seconds(10), until: Moment.from_seconds(20) }
  expect [9, 10, 19, 20].map(at => trip.covers(Moment.from_seconds(at)))
    == [false, true, true, false]
  expect away.covers(Moment.from_seconds(each(-1, 0, 99_999_999_999)))
}

test "a notice goes to the envelope's sender, in the message's thread" {
  header = "From: other@y.test\nReply-To: victim@y.test\nSubject: pills\nMessage-ID: <1@y.test>"
  notice = notice_for("Zed@y.test", header) else panic("there's a notice")
  expect notice.starts_with("Return-Path: <>\n")
  expect not notice.contains(each("pills", "victim", "other", "\r"))

  (parsed, _) = mime.parse(notice, mime.Limits {})
  fields = ["From", "To", "Subject", "In-Reply-To", "Auto-Submitted"]
  expect fields.filter_map(name => parsed.headers.get_text(name))
    == ["ann@x.test", "Zed@y.test", "Auto: À bientôt", "<1@y.test>", "auto-replied"]
  expect parsed.text_lossy().lines() == ["Back on Monday.", "Zoë"]
}

test "a notice is never answered by another, even if it's sent with a return path" {
  notice = notice_for("zed@y.test", "Subject: Hi") else panic("there's a notice")
  expect automatic.personal_mail(Address.parse("ann@x.test"), notice) is none
}

test "an odd message id doesn't stop the notice" {
  id = each("", "é@y.test", "=?a?=@y.test", "a\u{1}@y.test", "a".repeat(each(898, 899)))
  expect notice_for("zed@y.test", "Message-ID: <{id}>") is not none
}

test "no message id makes it panic" (id: Text) {
  _ = notice_for("zed@y.test", "Message-ID: <{id}>")
}

// A relay might take these for a route to another host.
expect notice_for(each("a%z.test@y.test", "z.test!a@y.test"), "Subject: Hi") is none

expect notice_for(each(`"a\%z.test"@y.test`, `"a\@z.test"@y.test.`), "Subject: Hi") is none

// Without their backslashes, these would be other people's addresses.
expect notice_for(each(`"a\\b"@y.test`, `"\"a\""@y.test`), "Subject: Hi") is none

test "a sender is written to however they're spelled, with their tag and signatures" {
  for spelling in every_spelling() {
    for signatures in every_signing() {
      zed = Name { local: "zed", domain: "y.test" }
      notice = notice_for(zed.spelled(spelling, signatures), "Subject: Hi")
      plain = spellings.Spelling { ..spelling, has_final_dot: false, quoting: :bare }
      expect notice is some(text)
        and text.replace(`"`, "").words().has(zed.spelled(plain, signatures))
    }
  }
}
