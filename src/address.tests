fn parsed(text: Str) -> Address { Address.parse(text) else panic("{text} is an address") }

test "every spelling of an address has one key" {
  text = each("ann@x.test", "ANN@X.Test", `"ann"@x.test`, `"a\nn"@x.test`, "ann@x.test.")
  expect parsed(text).key() == "ann@x.test"
  expect parsed(text).text == text
}

expect parsed(`"a@b \"c\\"@x.test`).local == `a@b "c\`
expect parsed("Postmaster").key() == "postmaster"
expect parsed("ann@[192.0.2.1]").domain == "[192.0.2.1]"

expect parsed(each("Ann+shop@x.test", "ann+@x.test", "ann+a+b@x.test")).untagged_key()
  == "ann@x.test"

expect parsed("+15550100{each("", "+a")}@x.test").untagged_key() == "+15550100@x.test"

expect parsed(each("ann+a@x.test", "prvs=1234=Ann+a@x.test")).unsigned().key() == "ann+a@x.test"
expect parsed("SRS0=a+b=XY=y.test{each("", ".")}=zed@x.test").unsigned().key() == "zed@y.test"

test "only a hash after a name is taken off the end, and only if no hash comes first" {
  hashes = ["01234567", "89abcdefA", "BCDEF01234"]
  parts = hashes[..] + ["zed", "0123abc", "0123456789a", "0123abcg", "+1234567"]
  (first, sign, last) = (each(parts), each("=", "/"), each(parts))
  signed = "prvs={first}{sign}{last}"
  expected = match (hashes.has(first), sign, hashes.has(last)) {
    (false, "=", true) | (_, "/", true) => first
    (_, "=", _) => last
    else => signed[..]
  }

  expect parsed("{signed}@y.test").unsigned().local == expected.lower_ascii()
}

expect parsed("prvs=a/b=c{each("=", "/")}0123abcd@y.test").unsigned().local == "a/b=c"
expect parsed("{each("prvs=", "msprvs1=zed")}=0123abcd@y.test").unsigned().local == "0123abcd"

test "a name that only begins like a signature is left alone" {
  text = each(
    "prvs=ann@x.test",
    "prvs=0123abcd@x.test",
    "prvs=/0123abcd@x.test",
    "srs0@x.test",
    "srs0+ann@x.test",
    "srs2=a=b=y.test=zed@x.test",
    "btv1=a=b=c=zed@x.test",
    "bounces+srs=ab=xy@x.test",
    "annsrs=a=b=y.test=zed@x.test",
  )
  expect parsed(text).unsigned().key() == text
}

test "what isn't an address is refused" {
  expect Address.parse(each("", "@x.test", "ann@", "ann@.", "a@b@x.test", "a b@x.test")) is none
  expect Address.parse(each(`""@x.test`, `"ann@x.test`, `"a"b@x.test`, "zoë@x.test")) is none
  expect Address.parse("\"a\r\nBcc: b\"@x.test") is none
  expect Address.parse("{"a".repeat(506)}@x.test") is none
}

test "any text is either refused or kept as it was written" (text: Text) {
  if Address.parse(each(text, "\"{text}", "{text}@x.test")) is some(address) {
    expect address.text.contains(text) and not address.local.is_empty()
  }
}
