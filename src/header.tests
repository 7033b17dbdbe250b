import ./automatic

fn header_of(fields: Str) -> Header { Header.read("{fields}\n\nX-Spam: Yes\nSubject: body\n") }

test "every address in every From is an author, and a display name isn't" {
  authors =
    header_of(`From: "ann@x.test" <Kim+a@Y.test.>, "bob@x.test"` + "\nfrom: z@z.test").authors
  expect authors == Set.of<Text>(["kim+a@y.test", "kim@y.test", "@y.test", "z@z.test", "@z.test"])
}

test "a list's id is what's in its own angle brackets" {
  before = each("", "Go talk ", `"a <b.test>" `, "(a <b.test>) ", "I <3 Go :( ", "Go\n\t")
  expect header_of("List-Id: {before}<GO.test>").lists.keys() == ["go.test"]
  expect header_of("List-Id: <a.test> (was <b.test>)\nLIST-ID: <c.test>").lists.keys()
    == ["a.test", "c.test"]
}

expect header_of("List-Id: {each("", "go.test", "<go.test", "go.test>")}").lists.is_empty()

test "subjects are unfolded and decoded, and only A to Z lose their case" {
  fields = "Subject: Your\n =?iso-8859-1?q?M=E4rz_?=\n =?utf-8?b?QklMTA==?=\nSubject: ÄB"
  expect header_of(fields).subjects == ["your märz bill", "Äb"]
}

test "spam has yes as the first word of any of its three fields" {
  name = each("X-Spam-Flag", "x-spam", "X-SPAM-STATUS")
  for value in ["yes", " YES", " Yes, score=9", "\n\tYes;9", " Yes (9)"] {
    expect header_of("{name}: no\n{name}:{value}\n{name}: no").is_spam
  }

  for value in ["", "No, yes", "yesterday", "No, tests=BAYES_00"] {
    expect not header_of("{name}: {value}\nX-Spam-Level: yes").is_spam
  }
}

test "the header is read as far as its first unreadable line" {
  stray = each("stray line", "two words: a", ": a", "é: a", "\r")
  header = header_of("Subject : a\n b\n{stray}\nX-Spam: Yes\nContent-Type: text/plain")
  expect header == Header { subjects: ["a b"] }
  expect header_of("X-Spam: Yes\n{stray}").is_spam
  expect header_of("{each("stray", " indented", "")}\nX-Spam: Yes") == Header {}
}

test "the header is read to 256 KiB, less a word that's cut in two" {
  filler = "X: {"x".repeat(262_144 - "X: \nX-Spam: yes".size)}"
  expect header_of("{filler}\nX-Spam: yes").is_spam
  expect header_of("{filler}\nX-Spam: yes and more").is_spam
  expect not header_of("{filler}\nX-Spam: yesterday").is_spam
  expect not header_of("{filler}x\nX-Spam: yes").is_spam
  expect header_of("X-Spam: yes\n{filler}{filler}").is_spam
}

test "what a rule takes for spam never gets a notice" (before: List<u8>, after: List<u8>) {
  message = concat(["A: ", before, "\nX-Spam: Yes", each("", " ", "\n", "\nstray"), after])
  if Header.read(message).is_spam {
    expect automatic.personal_mail(Address.parse("zed@y.test"), message) is none
  }
}

test "a doubtful X-Spam-Flag stops a notice, but isn't spam" {
  message = "X-Spam-Flag: maybe, yes\n"
  expect not Header.read(message).is_spam
  expect automatic.personal_mail(Address.parse("zed@y.test"), message) is none
}
