// Parses the lines that a client sends into commands (RFC 2033, RFC 5321).
import ./address { Address, HostName }
import ./replies { Reply }

pub type Command =
  | hello(client: HostName)
  | mail(sender: Address?, size: Int?)
  | recipient(Address)
  | data
  | reset
  | no_op
  | verify
  | quit
  | invalid(Fault)
  | unknown

// Why a command is refused whatever the session's state.
pub table Fault     | reply: Reply {
  bad_arguments     | :bad_arguments
  bad_sender        | :bad_sender
  bad_recipient     | :bad_recipient
  unknown_parameter | :unknown_parameter
  not_smtp          | :not_smtp
  not_implemented   | :not_implemented
}

pub fn parse(line: [u8]) -> Command {
  (verb, rest) = (line.utf8() else return :unknown).trim_end().cut(' ')
  argument = (rest else "").trim_start()
  match verb.upper_ascii() {
    "LHLO" => :hello(HostName.of(argument) else return :invalid(:bad_arguments))
    "MAIL" => parse_mail(argument)
    "RCPT" => parse_recipient(argument)
    "DATA" => without_argument(:data, argument)
    "RSET" => without_argument(:reset, argument)
    "QUIT" => without_argument(:quit, argument)
    "NOOP" => :no_op
    "VRFY" => if argument.is_empty() { :invalid(:bad_arguments) } else { :verify }
    "HELO" | "EHLO" => :invalid(:not_smtp)
    "AUTH" | "BDAT" | "EXPN" | "HELP" | "STARTTLS" => :invalid(:not_implemented)
    else => :unknown
  }
}

fn without_argument(take command: Command, argument: Str) -> Command {
  if argument.is_empty() { command } else { :invalid(:bad_arguments) }
}

fn parse_mail(argument: Str) -> Command {
  (path, parameters) = cut_path(argument, "FROM:") else return :invalid(:bad_arguments)
  sender = parse_path(path)
  if sender is none and not path.is_empty() { return :invalid(:bad_sender) }

  var size: Int? = none
  for parameter in parameters.upper_ascii().words() {
    match parameter.cut('=') {
      ("SIZE", some(digits)) => size = digits.parse_digits(10) else return :invalid(:bad_arguments)
      ("BODY", some("7BIT" | "8BITMIME")) => {}
      else => return :invalid(:unknown_parameter)
    }
  }

  :mail(sender, size)
}

fn parse_recipient(argument: Str) -> Command {
  (path, parameters) = cut_path(argument, "TO:") else return :invalid(:bad_arguments)
  if not parameters.is_empty() { return :invalid(:unknown_parameter) }
  :recipient(parse_path(path) else return :invalid(:bad_recipient))
}

// Splits `FROM:<path> parameters` into the path and the parameters.
fn cut_path(argument: Str, keyword: Str) -> (Str, Str)? {
  if not argument.first_bytes(keyword.size).equals_no_case_ascii(keyword) { return none }
  rest = try argument[keyword.size..].trim_start().strip_prefix("<")
  end = try path_end(rest)
  (path, parameters) = (rest[..end], rest[end + 1..])
  if parameters.is_empty() or parameters.starts_with(" ") { (path, parameters) } else { none }
}

// A quoted name may have a `>` in it, and so may a parameter. So a path ends at the first one that
// leaves it good, and a bad path at the last.
fn path_end(text: Str) -> Int? {
  for at in 0..text.size {
    if text.bytes[at..].starts_with("> ") and (at == 0 or parse_path(text[..at]) is not none) {
      return at
    }
  }

  text.find_last('>')
}

// A path may begin with a route, as in @relay.test:ann@x.test, which is ignored (RFC 5321,
// 4.1.1.3).
fn parse_path(path: Str) -> Address? {
  Address.parse(if path.starts_with("@") { try path.cut(':').1 } else { path })
}
