expect parse("lhlo gateway.test ") == :hello("gateway.test")
expect parse("LHLO [IPv6:::1]") == :hello("[IPv6:::1]")
expect parse(each("LHLO", "LHLO a b", "LHLO a\rb", "QUIT now")) == :invalid(:bad_arguments)
expect parse(each("", " QUIT", "QUITE")) == :unknown

test "MAIL takes a sender or none, a size and a body type" {
  expect parse("MAIL FROM:<>") == :mail(none, none)
  expect parse("mail from: <a@x.test> size=12 BODY=8BITMIME")
    == :mail(Address.parse("a@x.test"), 12)
  expect parse("MAIL FROM:<a b>") == :invalid(:bad_sender)
  expect parse("MAIL FROM:<> {each("SMTPUTF8", "BODY=BINARYMIME")}") == :invalid(:unknown_parameter)
  expect parse("MAIL {each("", "FROM:a@x.test", "TO:<>", "FROM:<>x", "FROM:<> SIZE=-1", "FROMé")}")
    == :invalid(:bad_arguments)
}

test "RCPT takes one address" {
  expect parse("RCPT TO:<@a.test,@b.test:ann@x.test>") is :recipient(routed)
    and routed.text == "ann@x.test"
  expect parse(`RCPT TO:<"a> b"@x.test>`) is :recipient(quoted) and quoted.local == "a> b"
  expect parse("RCPT TO:<{each("", "@x.test", "a@b@c")}>") == :invalid(:bad_recipient)
  expect parse("RCPT TO:<a@x.test> NOTIFY=NEVER") == :invalid(:unknown_parameter)
}

test "after any good path, an unknown parameter is called that, whatever is in it" (
  picks: List<u8>,
) {
  pieces = ["<", ">", "> ", `"`, `\`, " ", ":", "@", "a@x.test"]
  value = picks.map(pick => pieces[pick % pieces.size]).join("")
  for path in [
    "a@x.test",
    `"a> b"@x.test`,
    `"a\"> b"@x.test`,
    `"a\\"@x.test`,
    `@r.test:"> "@x.test`,
  ] {
    expect parse("MAIL FROM:<{path}> SIZE=9") is :mail(some(_), some(9))
    expect parse("RCPT TO:<{path}>") is :recipient(_)
    for command in ["MAIL FROM:<>", "MAIL FROM:<{path}> SIZE=9", "RCPT TO:<{path}>"] {
      expect parse("{command} X={value}") == :invalid(:unknown_parameter)
    }
  }
}

expect parse("MAIL FROM:<{each("a>b@x.test", `"a@x.test`, "a@x.test>")}> SIZE=9")
  == :invalid(:bad_sender)

test "no line makes the parser panic" (rest: List<u8>) {
  _ = parse(concat([each("", "MAIL ", "MAIL FROM:<", "MAIL FROM:<> SIZE=", "RCPT TO:<\""), rest]))
}
