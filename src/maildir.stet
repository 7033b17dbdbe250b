// How a Maildir is laid out, in the words that the other modules use too:
// - A Maildir is a directory with three parts: tmp/, new/ and cur/.
// - A mailbox is an owner's Maildir. Its own parts are their inbox.
// - A folder is a further Maildir in a mailbox, such as .Sent.
// - The outbox is a Maildir that's nobody's mailbox.
import cores
import io
import tasks
import ./folder { FolderName }

const max_disk_time = 2m

// A message is written in tmp/ and then moved to new/, so nobody sees half of one. A mail reader
// later moves it to cur/.
pub type Part = tmp | cur | new

// new/ is written out because a Path won't follow a link at an interpolated name up through `..`,
// and the outbox's new/ may be a link such as ../outbox/store.
pub fn part_of(maildir: Path, part: Part) -> Path {
  if part is :new { "{maildir}/new" } else { "{maildir}/{part.name}" }
}

pub fn file_in(maildir: Path, part: Part, name: Str) -> Path { "{part_of(maildir, part)}/{name}" }

// Lists/Go is the Maildir .Lists.Go, as in Maildir++.
pub fn folder_path(mailbox: Path, name: FolderName) -> Path {
  "{mailbox}/.{name.replace("/", ".")}"
}

// The names of a Maildir's folders as they are on the disk, such as .Lists.Go.
pub fn folder_names(maildir: Path) -> List<Text> fails io.Error {
  var found = List<Text>()
  for name in names_in(maildir) {
    if name.starts_with(".") and is_directory("{maildir}/{name}") { found.push(name) }
  }

  found
}

pub fn folders_of(maildir: Path) -> List<Path> fails io.Error {
  folder_names(maildir).map(name => "{maildir}/{name}")
}

// A link isn't followed. It's another name for a folder, or leads to someone else's files.
pub fn is_directory(path: Path) -> Bool fails io.Error { io.stat_no_follow(path)?.kind == :folder }

// A Maildir that has had no mail yet isn't there, and counts as empty.
pub fn names_in(directory: Path) -> List<Text> fails io.Error {
  io.list_names(directory) catch e {
    if e.reason is not :missing { fail e }
    []
  }
}

// Runs work on one Maildir so that, if its disk hangs, the other tasks carry on and this one fails.
pub inline fn unless_hung<R: Owned>(
  work: concurrent fn() -> R fails io.Error | cores.Interrupted,
) -> R {
  tasks.limit_waits(max_disk_time, () => cores.without_blocking(work))
}
