// The names of the folders in a mailbox, such as Lists/Go.

const level_bytes = ascii_set_where(c => c is 'a'..='z' | 'A'..='Z' | '0'..='9' | ' ' | '-' | '_')

pub type FolderName = Text where is_folder_name(it)

pub fn is_folder_name(name: Str) -> Bool {
  1 <= name.size <= 200
    and name.bytes.all(byte => level_bytes.has(byte) or byte == '/')
    and not (name.starts_with("/") or name.ends_with("/") or name.contains("//"))
}

pub fn is_inbox(name: Str) -> Bool { name.lower_ascii() == "inbox" }

// Returns the folder that the first fitting tag names, or none for the inbox. Tags are in lower
// case, and `existing` has the folders' names on the disk, such as .Shop.
pub fn picked_by_tag(tags: [Text], existing: [Text]) -> FolderName? {
  claim if result is some(name) {
    any it in existing { it.size > 0 and it.bytes[1..] == name.bytes }
  }

  for tag in tags {
    if tag.has('/') or tag is "sent" | "drafts" | "trash" or not is_folder_name(tag) { continue }
    if is_inbox(tag) { return none }
    wanted = ".{tag}"
    if existing.filter(name => name.equals_no_case_ascii(wanted)).min() is some(name) {
      return FolderName.of(name[1..])
    }
  }

  none
}
