// The names of the folders in a mailbox, such as Lists/Go.

const level_bytes = ascii_set_where(c => c is 'a'..='z' | 'A'..='Z' | '0'..='9' | ' ' | '-' | '_')

pub type FolderName = Text where is_folder_name(it)

pub fn is_folder_name(name: Str) -> Bool {
  1 <= name.size <= 200
    and name.bytes.all(byte => level_bytes.has(byte) or byte == '/')
    and not (name.starts_with("/") or name.ends_with("/") or name.contains("//"))
}

pub fn is_inbox(name: Str) -> Bool { name.lower_ascii() == "inbox" }

expect is_folder_name(each("A", "Lists/Go", "All mail", "a-b_c/0/9", "x".repeat(200)))
expect not is_folder_name(each("", "/", "/A", "A/", "A//B", "..", "A.B", "März", "x".repeat(201)))
