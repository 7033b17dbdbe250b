// Reads the fields of a message's header. There are two readers, which differ on a header
// that's too large or has a line that isn't a field:
// - `read_sound_part` keeps what comes before the trouble. It's for rules and stand-ins, since the
//   mail has to go somewhere.
// - `read_all` gives up if any of the header would be left out. It's for away notices, since a mark
//   of automatic mail may be in the rest. It doesn't stop at a stray line that mime can read past.
// So whatever a rule takes for spam gets no notice either.
import extra/mime
import ./signs { blanked, marks_spam, open_comments }

// Reading a header takes many times its size in memory, and no person's is this large.
const max_header_size = 256 << 10

const name_bytes = ascii_set_where(c => c is '!'..='~' and c != ':')

pub const blanks = ascii_set(" \t")

pub fn read_all(message: [u8]) -> mime.Headers? {
  end = if message.find_bytes("\n\n") is some(at) { at + 1 } else { message.size }
  if end > max_header_size { return none }
  headers = mime.Headers.parse(message[..min(end + 1, message.size)])
  if headers.raw.size >= end { headers } else { none }
}

pub fn read_sound_part(message: [u8]) -> mime.Headers {
  mime.Headers.parse(readable_fields(within_limit(message)))
}

// A word that the limit cuts in two is left out, or "yesterday" could be read as "yes".
fn within_limit(message: [u8]) -> [u8] {
  claim result.size <= 256 * 1_024 and message.starts_with(result)

  if message.size <= max_header_size { return message }
  message[..message[..max_header_size + 1].find_last_where(byte => byte.is_space()) else 0]
}

// The lines before the first one that's neither a field nor an indented part of one. mime would
// often add that line to the field before it, and carry on.
fn readable_fields(message: [u8]) -> [u8] {
  var end = 0
  while end < message.size {
    line = message[end..].cut('\n').0
    name_size = line.skip(0, name_bytes)
    begins_field = name_size > 0 and line.get(line.skip(name_size, blanks)) == ':'
    is_indented = line.skip(0, blanks) > 0
    if not (begins_field or (is_indented and end > 0)) { return message[..end] }
    end += line.size + 1
  }

  message
}

// Whether a field is the gateway's verdict that the message is spam, as in "Yes, score=9".
pub fn is_spam_mark(field: Str, value: [u8]) -> Bool {
  claim result == marks_spam(field, value)

  if field.lower_ascii() is not ("x-spam-flag" | "x-spam" | "x-spam-status") { return false }
  plain = without_comments(value.lower_ascii())
  plain.words().list() is ["yes", ..]
}

// Puts spaces in place of a value's separators and its comments, which may be nested.
pub fn without_comments(value: [u8]) -> List<u8> {
  claim result == blanked(value)

  var plain = List<u8>(), depth = 0
  for at, byte in value {
    invariant plain == blanked(value[..at]) and depth == open_comments(value[..at])

    if byte == '(' { depth += 1 }
    plain.push(if depth > 0 or byte is ',' | ';' { ' ' } else { byte })
    if byte == ')' and depth > 0 { depth -= 1 }
  }

  plain
}
