// What the rules' conditions read in a message's header. It's read once for all the owners.
import extra/mime
import ./address { Address }
import ./automatic

const max_size = 256 << 10

const name_bytes = ascii_set_where(c => c is '!'..='~' and c != ':')

const blanks = ascii_set(" \t")

// The texts have A to Z in lower case.
pub data Header {
  authors: Set<Text> = Set(),  // each From address's key, its key without a tag, and its @domain
  lists: Set<Text> = Set(),
  subjects: List<Text> = [],
  is_spam: Bool = false,
}

pub fn Header.read(message: [u8]) -> Header {
  headers = mime.Headers.parse(readable_fields(within_limit(message)))
  Header {
    authors: authors_in(headers),
    lists: Set.of(headers.get_all("List-Id").filter_map(value => list_id(value))),
    subjects: headers.get_all("Subject").map(value => subject_key(mime.decode_header_text(value))),
    is_spam: headers.fields().any(it => automatic.is_spam_mark(it.name, it.unfolded_value())),
  }
}

// How a Subject and a rule's part of one are both spelled, with one space for each run of blanks.
pub fn subject_key(text: Str) -> Text {
  var key = ""
  for at, word in text.lower_ascii().split_in(blanks) {
    if at > 0 and not key.ends_with(" ") { key.push(' ') }
    key.add(word)
  }

  key
}

// A word that the limit cuts in two is left out, or "yesterday" could be read as "yes".
fn within_limit(message: [u8]) -> [u8] {
  claim result.size <= 256 * 1_024 and message.starts_with(result)

  if message.size <= max_size { return message }
  message[..message[..max_size + 1].find_last_where(byte => byte.is_space()) else 0]
}

// The lines before the first one that's neither a field nor an indented part of one. mime would
// often add that line to the field before it, and carry on.
fn readable_fields(message: [u8]) -> [u8] {
  var end = 0
  while end < message.size {
    line = message[end..].cut('\n').0
    name_size = line.skip(0, name_bytes)
    begins_field = name_size > 0 and line.get(line.skip(name_size, blanks)) == ':'
    is_indented = line.skip(0, blanks) > 0
    if not (begins_field or (is_indented and end > 0)) { return message[..end] }
    end += line.size + 1
  }

  message
}

fn authors_in(headers: mime.Headers) -> Set<Text> {
  var names = Set<Text>()
  for value in headers.get_all("From") {
    for mailbox in mime.parse_mailboxes_lossy(value) {
      author = Address.parse(mailbox.address) else continue
      if author.domain.is_empty() { continue }  // It may be a name in quotes, with an @ in it.
      names.extend([author.key(), author.untagged_key(), "@{author.domain}"])
    }
  }

  names
}

// A description comes before the id, and may have brackets of its own. A comment may follow it.
fn list_id(value: [u8]) -> Text? {
  start = if value.ends_with(">") { try value.find_last('<') } else { 0 }
  (try mime.parse_message_ids(value[start..]).last()).lower_ascii()
}
