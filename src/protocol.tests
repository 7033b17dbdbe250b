expect parse("lhlo gateway.test ") == :hello("gateway.test")
expect parse("LHLO [IPv6:::1]") == :hello("[IPv6:::1]")
expect parse(each("LHLO", "LHLO a b", "LHLO a\rb", "QUIT now")) == :invalid(:bad_arguments)
expect parse(each("", " QUIT", "QUITE")) == :unknown

test "MAIL takes a sender or none, a size and a body type" {
  expect parse("MAIL FROM:<>") == :mail(none, none)
  expect parse("mail from: <a@x.test> size=12 BODY=8BITMIME")
    == :mail(Address.parse("a@x.test"), 12)
  expect parse("MAIL FROM:<a b>") == :invalid(:bad_sender)
  expect parse("MAIL FROM:<> {each("SMTPUTF8", "BODY=BINARYMIME")}") == :invalid(:unknown_parameter)
  expect parse("MAIL {each("", "FROM:a@x.test", "TO:<>", "FROM:<>x", "FROM:<> SIZE=-1", "FROMé")}")
    == :invalid(:bad_arguments)
}

test "RCPT takes one address" {
  expect parse("RCPT TO:<@a.test,@b.test:ann@x.test>") is :recipient(routed)
    and routed.text == "ann@x.test"
  expect parse(`RCPT TO:<"a> b"@x.test>`) is :recipient(quoted) and quoted.local == "a> b"
  expect parse("RCPT TO:<{each("", "@x.test", "a@b@c")}>") == :invalid(:bad_recipient)
  expect parse("RCPT TO:<a@x.test> NOTIFY=NEVER") == :invalid(:unknown_parameter)
}

test "no line makes the parser panic" (rest: List<u8>) {
  _ = parse(concat([each("", "MAIL ", "MAIL FROM:<", "MAIL FROM:<> SIZE=", "RCPT TO:<\""), rest]))
}
