// Parses the lines that a client sends into commands (RFC 2033, RFC 5321).
import ./address { HostName }
import ./replies { Reply }

pub type Command =
  | hello(client: HostName)
  | reset
  | no_op
  | verify
  | quit
  | invalid(Reply)  // a command that's refused whatever the session's state
  | unknown

pub fn parse(line: [u8]) -> Command {
  (verb, rest) = (line.utf8() else return :unknown).trim_end().cut(' ')
  argument = (rest else "").trim_start()
  match verb.upper_ascii() {
    "LHLO" => :hello(HostName.of(argument) else return :invalid(:bad_arguments))
    "RSET" => without_argument(:reset, argument)
    "QUIT" => without_argument(:quit, argument)
    "NOOP" => :no_op
    "VRFY" => if argument.is_empty() { :invalid(:bad_arguments) } else { :verify }
    "HELO" | "EHLO" => :invalid(:not_smtp)
    "AUTH" | "BDAT" | "EXPN" | "HELP" | "STARTTLS" => :invalid(:not_implemented)
    else => :unknown
  }
}

fn without_argument(take command: Command, argument: Str) -> Command {
  if argument.is_empty() { command } else { :invalid(:bad_arguments) }
}

expect parse("lhlo gateway.test ") == :hello("gateway.test")
expect parse("LHLO [IPv6:::1]") == :hello("[IPv6:::1]")
expect parse(each("LHLO", "LHLO a b", "LHLO a\rb", "QUIT now")) == :invalid(:bad_arguments)
expect parse(each("", " QUIT", "QUITE")) == :unknown
