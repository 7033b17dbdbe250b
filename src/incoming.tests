// Returns the message, and the bytes that follow it.
fn decode(wire: Str, max_size: Size = 1_000, piece_size: Int = 1_000) -> (Text?, Text) {
  var incoming = Incoming(max_size), used = 0
  for piece in wire.bytes.chunks(piece_size) { used += incoming.add(piece) }

  (incoming.finish().map(content => content.utf8_lossy()), copy wire[used..])
}

expect decode(".\r\nQUIT\r\n") == (some(""), "QUIT\r\n")
expect decode("a\r\n\r\n..b\r\n..\r\n.\r\n") == (some("a\n\n.b\n.\n"), "")

test "a dot beside a bare CR or LF doesn't end the message" {
  trick = each("a\n.\nb", "a\n.\r\nb", "a\r\n.\nb", "a\r.\r\nb", "a\r\n.\rb")
  expect decode("{trick}\r\n.\r\nQUIT") is (some(message), "QUIT") and message.ends_with("b\n")
}

test "a message that's too large is read to its end" {
  expect decode("abc\r\n.\r\nQUIT", max_size: 4) == (some("abc\n"), "QUIT")
  expect decode("abcd\r\n.\r\nQUIT", max_size: 4) == (none, "QUIT")
}

table Piece | wire: Str {
  letter    | "a"
  dot       | "."
  cr        | "\r"
  lf        | "\n"
  line_end  | "\r\n"
}

// RFC 5321, 4.5.2, a line at a time.
fn plain_decode(wire: Str) -> (Text?, Text) {
  var message = "", rest = wire
  loop {
    (line, after) = rest.cut_text("\r\n")
    rest = after else panic("the message has an end")
    if line == "." { return (message, copy rest) }
    message.add("{line.trim_prefix(".")}\n")
  }
}

test "it agrees with a plain decoder, however the bytes arrive" (pieces: List<Piece>) {
  wire = pieces.map(piece => piece.wire).join("") + "\r\n.\r\nQUIT"
  expect decode(wire, wire.size, each(1, 2, 3, 1_000)) == plain_decode(wire)
}
