// What the rules' conditions and the stand-ins need from a message's header. Away notices read it
// for themselves, and fields.stet says why.
import extra/mime
import ./address { Address }
import ./fields { blanks, is_spam_mark }

// The texts have A to Z in lower case.
pub data Header {
  authors: Set<Text> = Set(),  // each From address's key, its key without a tag, and its @domain
  lists: Set<Text> = Set(),
  subjects: List<Text> = [],
  is_spam: Bool = false,
}

pub fn Header.read(message: [u8]) -> Header {
  headers = fields.read_sound_part(message)
  Header {
    authors: authors_in(headers),
    lists: Set.of(headers.get_all("List-Id").filter_map(value => list_id(value))),
    subjects: headers.get_all("Subject").map(value => subject_key(mime.decode_header_text(value))),
    is_spam: headers.fields().any(it => is_spam_mark(it.name, it.unfolded_value())),
  }
}

// How a Subject and a rule's part of one are both spelled, with one space for each run of blanks.
pub fn subject_key(text: Str) -> Text {
  var key = ""
  for at, word in text.lower_ascii().split_in(blanks) {
    if at > 0 and not key.ends_with(" ") { key.push(' ') }
    key.add(word)
  }

  key
}

fn authors_in(headers: mime.Headers) -> Set<Text> {
  var names = Set<Text>()
  for value in headers.get_all("From") {
    for mailbox in mime.parse_mailboxes_lossy(value) {
      author = Address.parse(mailbox.address) else continue
      if author.domain.is_empty() { continue }  // It may be a name in quotes, with an @ in it.
      names.extend([author.key(), author.untagged_key(), "@{author.domain}"])
    }
  }

  names
}

// A description comes before the id, and may have brackets of its own. A comment may follow it.
fn list_id(value: [u8]) -> Text? {
  start = if value.ends_with(">") { try value.find_last('<') } else { 0 }
  (try mime.parse_message_ids(value[start..]).last()).lower_ascii()
}
