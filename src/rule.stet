// One rule for filing mail: its conditions, and what becomes of the mail that meets them.
import json
import ./address { Address }
import ./config { RuleConfig }
import ./folder { FolderName }
import ./header { Header, subject_key }

// The conditions are spelled as they're compared, with A to Z in lower case.
pub data Rule {
  folder: FolderName,
  to: Text?,    // an address's key
  from: Text?,  // an address's key, or @domain
  list: Text?,
  subject: Text?,
  spam: Bool?,
  allows_notice: Bool,
}

pub type Flaw =
  | unreadable(json.Error)
  | unknown_field(Text)
  | bad_folder
  | bad_to
  | to_nobody
  | to_someone_else
  | bad_from
  | bad_list
  | empty_subject

pub fn Flaw.words(self) -> LogLine {
  match self {
    :unreadable(e) => "can't be read: {e}"
    :unknown_field(name) => "has an unknown field, {name}"
    :bad_folder =>
      "needs a `folder` of 1 to 200 ASCII letters, digits, spaces, - and _, with / between levels"
    :bad_to => "has a `to` that isn't an address"
    :to_nobody => "has a `to` that leads to no owner"
    :to_someone_else => "has a `to` that leads to someone else"
    :bad_from => "has a `from` that isn't name@domain or @domain"
    :bad_list => "has a `list` that's empty, or has spaces or angle brackets"
    :empty_subject => "has an empty `subject`"
  }
}

pub fn Rule.new(entry: RuleConfig) -> Rule fails Flaw {
  claim if succeeds { result.says(entry) }

  if entry.subject == "" { fail Flaw.empty_subject }
  Rule {
    folder: FolderName.of(entry.folder) else fail Flaw.bad_folder,
    to: if entry.to is some(text) { recipient_key(text) else fail Flaw.bad_to } else { none },
    from: if entry.from is some(text) { author_key(text) else fail Flaw.bad_from } else { none },
    list: if entry.list is some(text) { list_key(text) else fail Flaw.bad_list } else { none },
    subject: entry.subject.map(text => subject_key(text)),
    spam: entry.spam,
    allows_notice: entry.notice,
  }
}

// It has this entry's folder, and exactly its conditions.
pub spec fn Rule.says(self, entry: RuleConfig) -> Bool {
  @folder == entry.folder
    and @allows_notice == entry.notice
    and @spam == entry.spam
    and (@to is none) == (entry.to is none)
    and (@from is none) == (entry.from is none)
    and (@list is none) == (entry.list is none)
    and (@subject is none) == (entry.subject is none)
}

fn recipient_key(text: Str) -> Text? { (try Address.parse(text)).key() }

fn author_key(text: Str) -> Text? {
  is_domain = text.starts_with("@")
  address = try Address.parse(if is_domain { "anyone{text}" } else { copy text })
  if address.domain.split('.').any(label => label.is_empty()) { return none }
  if is_domain { "@{address.domain}" } else { address.key() }
}

fn list_key(text: Str) -> Text? {
  if text.is_empty() or text.bytes.any(byte => byte <= ' ' or byte is '<' | '>') { return none }
  text.lower_ascii()
}

// `addresses` are the accepted recipients that lead to the owner whose copy this is.
pub fn Rule.matches(self, addresses: [Address], header: Header) -> Bool {
  if @spam is some(is_spam) and is_spam != header.is_spam { return false }
  if @from is some(author) and not header.authors.has(author) { return false }
  if @list is some(id) and not header.lists.has(id) { return false }
  if @to is some(key) and not addresses.any(it => it.key() == key or it.untagged_key() == key) {
    return false
  }

  if @subject is some(part) { header.subjects.any(it => it.contains(part)) } else { true }
}
