import ./spellings { every_signing, every_spelling, Name }

fn is_personal(sender: Str, header: Str = "Subject: Hi") -> Bool {
  personal_mail(Address.parse(sender), "To: ann@x.test\n{header}\n\nHello\n") is not none
}

test "bounces and robots' addresses are automatic" {
  expect not is_personal(each("", "root", "MAILER-DAEMON@y.test", `"mailer-daemon"@y.test`))
  name = each(
    "no_reply",
    "noreply+1",
    "shop-noreply",
    "owner-cats",
    "cats-request",
    "cats-bounces+a=x.test",
    "bounce-123",
  )
  expect not is_personal("{name}@y.test")
  expect not is_personal("a1b2@y.test", "From: Shop <{name}@y.test>")
}

test "a robot whose name is written with dots is automatic" {
  expect not is_personal("{each("no.reply", "do.not.reply", "noreply.shop", "bounce.12")}@y.test")
}

test "every robot's name is known, alone or as part of a name" {
  robot = each(
    "mailer-daemon",
    "postmaster",
    "listserv",
    "majordomo",
    "bounce",
    "bounces",
    "noreply",
    "no-reply",
    "donotreply",
    "do-not-reply",
    "do_not_reply",
  )
  joint = each("-", "_", ".")
  joined = robot.replace("-", joint)
  for name in [
    copy joined,
    "{joined}{joint}eu",
    "shop{joint}{joined}",
    "{robot}-eu",
    "shop_{robot}",
    "{robot}+a",
  ] {
    expect not is_personal("{name}@y.test")
    expect not is_personal("zed@y.test", "From: zed@y.test, {name}@y.test")
  }

  for name in ["a{robot}", "{robot}a", "zed+{robot}", "zed{joint}a{robot.replace("-", "")}"] {
    expect is_personal("{name}@y.test", "From: {name}@y.test")
  }
}

test "no mix of spellings and signatures hides a robot, or makes a person one" {
  local = each("zed", "noreply", "mailer-daemon", "owner-cats", "cats-owner", "cats-request")
  for spelling in every_spelling() {
    for signatures in every_signing() {
      address = Name { local, domain: "y.test" }.spelled(spelling, signatures)
      expect is_personal(address) == (local == "zed")
      expect is_personal("zed@y.test", "From: <{address}>") == (local == "zed")
    }
  }
}

test "an author who can't be read may be a robot" {
  author = each("", "Mail Delivery System <>", "noreply@bücher.test", "a@y.test, <noreply@y.test")
  expect not is_personal("zed@y.test", "{each("", "From: zed@y.test\n")}From: {author}")
}

test "a person's name may be written in any way" {
  name = each("Zoë", `"Zed, noreply"`, "=?utf-8?q?Zo=C3=AB?=", "=?unknown?x?Zed?=", "Z. (a) Ed")
  expect is_personal("zed@y.test", "From: {name} <zed@y.test>")
  latin1 = concat(["From: Zo", [0xeb], " <zed@y.test>\n"])
  expect personal_mail(Address.parse("zed@y.test"), latin1) is not none
}

expect is_personal(each("zed@y.test", "bouncer@y.test", "downer@y.test", "+15550100@y.test"))

test "a header can mark a message as automatic" {
  header = each(
    "Auto-Submitted: auto-replied",
    "AUTO-SUBMITTED:\n\tAuto-Generated (no)",
    "Auto-Submitted : auto-notified; owner-email=a",
    "Auto-Submitted:",
    "Auto-Submitted: no\nAuto-Submitted: auto-replied",
    "Precedence: Bulk",
    "Precedence: (from a list) list",
    "List-Id: <cats.y.test>",
    "List-Unsubscribe: <mailto:a@y.test>",
    "X-Auto-Response-Suppress: DR,OOF",
    "X-Autoreply: yes",
    "X-Spam-Flag: YES",
    "X-Spam-Flag: maybe, yes",
    "X-Spam: Yes",
    "X-Spam-Status: Yes, score=9",
    "X-Spam-Status: No\nX-Spam-Status:\n\tYes,score=9",
    "Content-Type: Multipart/Report; report-type=delivery-status",
    "Content-Type: multipart / report",
    "Content-Type: text/plain\nContent-Type: multipart/report",
    "Precedence: junk",
    "Precedence: auto_reply",
    "X-Precedence: bulk",
    "X-Auto-Response-Suppress: All",
    "X-Auto-Response-Suppress: RN; AutoReply",
    "X-Autorespond:",
    "X-Failed-Recipients: yan@y.test",
    "Mailing-List: contact cats-help@y.test",
  )
  for mark in [copy header, header.lower_ascii(), header.upper_ascii()] {
    expect not is_personal("zed@y.test", mark)

    // The mark may also come first, or in a message with no body.
    expect personal_mail(Address.parse("zed@y.test"), "{mark}\nTo: ann@x.test\n") is none
    expect personal_mail(Address.parse("zed@y.test"), "To: ann@x.test\n{mark}\n") is none
  }
}

test "headers that only look like marks don't count, and nor does the body" {
  header = each(
    "Auto-Submitted: No (a (real) person)",
    "Precedence: first-class",
    "X-Auto-Response-Suppress: DR, RN",
    "X-Spam-Flag: NO",
    "X-Spam: yesterday",
    "X-Spam-Status: No, tests=BAYES_00, yes",
    "X-Spam-Report: Yes",
    "Subject: Auto-Submitted: auto-replied",
    "Subject: Hi\n\nAuto-Submitted: auto-replied",
  )
  expect is_personal("zed@y.test", header)
}

test "a header that can't all be read is taken to be automatic" {
  expect not is_personal("zed@y.test", "stray line\nPrecedence: bulk\nanother stray line")
  expect not is_personal("zed@y.test", "X-Filler: {"x".repeat(262_144)}")
}

test "a header of the largest size is read to its end" {
  (last, is_marked) = each(("Precedence: junk", true), ("Precedence: high", false))
  filler = "x".repeat(262_144 - "To: ann@x.test\nX: \n{last}\n".size)
  expect is_personal("zed@y.test", "X: {filler}\n{last}") == not is_marked
  expect not is_personal("zed@y.test", "X: {filler}x\n{last}")
}

test "a mark is found whatever comes before it" (before: Text) {
  if not "\n{before}\n".contains("\n\n") {
    expect not is_personal("zed@y.test", "{before}\nAuto-Submitted: auto-replied")
  }
}

test "the addressees and the message's id are read" {
  header = "To: Ann <a@x.test>,\n Team: b@x.test;\nCc: c@x.test\nMessage-Id: <1@y.test>\n"
  mail = personal_mail(Address.parse("zed@y.test"), header) else panic("it's personal")
  expect mail.addressees.map(it => it.key()) == ["a@x.test", "b@x.test", "c@x.test"]
  expect mail.message_id == "1@y.test"
}
