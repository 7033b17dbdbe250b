// How a Maildir is laid out, in the words that the other modules use too:
// - A Maildir is a directory with three parts: tmp/, new/ and cur/.
// - A mailbox is an owner's Maildir. Its own parts are their inbox.
// - A folder is a further Maildir in a mailbox, such as .Sent.
// - The outbox is a Maildir that's nobody's mailbox.
import codec
import cores
import file_details
import io
import tasks
import ./folder { FolderName }

const max_draft_age = 36h  // the usual one for a Maildir

const max_disk_time = 2m

// A message is written in tmp/ and then moved to new/, so nobody sees half of one. A mail reader
// later moves it to cur/.
pub type Part = tmp | cur | new

// new/ is written out because a Path won't follow a link at an interpolated name up through `..`,
// and the outbox's new/ may be a link such as ../outbox/store.
pub fn part_of(maildir: Path, part: Part) -> Path {
  if part is :new { "{maildir}/new" } else { "{maildir}/{part.name}" }
}

pub fn file_in(maildir: Path, part: Part, name: Str) -> Path { "{part_of(maildir, part)}/{name}" }

// Lists/Go is the Maildir .Lists.Go, as in Maildir++.
pub fn folder_path(mailbox: Path, name: FolderName) -> Path {
  "{mailbox}/.{name.replace("/", ".")}"
}

// The names of a Maildir's folders as they are on the disk, such as .Lists.Go.
pub fn folder_names(maildir: Path) -> List<Text> fails io.Error {
  var found = List<Text>()
  for name in names_in(maildir) {
    if name.starts_with(".") and is_directory("{maildir}/{name}") { found.push(name) }
  }

  found
}

pub fn folders_of(maildir: Path) -> List<Path> fails io.Error {
  folder_names(maildir).map(name => "{maildir}/{name}")
}

// A link isn't followed. It's another name for a folder, or leads to someone else's files.
pub fn is_directory(path: Path) -> Bool fails io.Error { io.stat_no_follow(path)?.kind == :folder }

// A Maildir that has had no mail yet isn't there, and counts as empty.
pub fn names_in(directory: Path) -> List<Text> fails io.Error {
  io.list_names(directory) catch e {
    if e.reason is not :missing { fail e }
    []
  }
}

// Runs work on one Maildir so that, if its disk hangs, the other tasks carry on and this one fails.
pub inline fn unless_hung<R: Owned>(
  work: concurrent fn() -> R fails io.Error | cores.Interrupted,
) -> R {
  tasks.limit_waits(max_disk_time, () => cores.without_blocking(work))
}

// A message in tmp/. Dropping it removes the file, unless it has been published.
pub unique type Draft { file: Path, destination: Path } cleanup discard(file)

// It's written in this Maildir's tmp/, and will be moved to the same one's new/.
pub spec fn Draft.is_in(self, maildir: Path) -> Bool {
  any name: Text {
    @file == file_in(maildir, :tmp, name) and @destination == file_in(maildir, :new, name)
  }
}

// Each level is synced even if it's there, since whoever made it may have failed or crashed before
// its own sync. new/ is made last, so its sync covers tmp/ and cur/ too.
pub fn create(maildir: Path) fails io.Error {
  io.make_folders(maildir)
  for part in Part.all {
    io.make_folders(part_of(maildir, part), durable: part is :new)
  }
}

// Writes a message made of `head` and `body`, and creates the Maildir if it isn't there.
pub fn stage(maildir: Path, head: [u8], body: [u8]) -> Draft fails io.Error {
  claim if succeeds {
    result.is_in(maildir) and io.stage_with(at: result.file) returned _
  }

  create(maildir)
  write_draft(maildir, head, body)
}

// Like `stage`, in one of a mailbox's folders. Unless `may_make` is true, this fails if the
// folder isn't there, even if a reader removes it halfway through.
pub fn stage_in(mailbox: Path, name: FolderName, may_make: Bool, head: [u8], body: [u8]) -> Draft
    fails io.Error {
  claim if succeeds {
    result.is_in(folder_path(mailbox, name)) and io.stage_with(at: result.file) returned _
  }

  // Nothing is made but the mailbox, the folder's three parts and, if allowed, the folder.
  claim before create(made) { made == mailbox }
  claim before make_real_directory(made) {
    (may_make and made == folder_path(mailbox, name))
      or any part in [Part.tmp, :cur, :new] { made == part_of(folder_path(mailbox, name), part) }
  }

  claim never uses io.make_folders except [create]
  claim never uses file_details.make_folder except [make_real_directory]

  create(mailbox)
  folder = folder_path(mailbox, name)
  if may_make { make_real_directory(folder) } else { check_real_directory(folder) }
  for part in Part.all { make_real_directory(part_of(folder, part)) }

  // As in `create`, both levels are synced even if they were there.
  io.sync_parent(folder)
  io.sync_parent(part_of(folder, :new))
  write_draft(folder, head, body)
}

// This never makes the directory above.
fn make_real_directory(path: Path) fails io.Error {
  file_details.make_folder(path, 0o700, durable: false) catch e {
    if e.reason is not :exists { fail e }
    check_real_directory(path)
  }
}

// Even a link that stays in the mailbox is refused, since a quota wouldn't count what's behind it.
fn check_real_directory(path: Path) fails io.Error {
  if not is_directory(path) { fail io.Error { path: path.display(), reason: :not_folder } }
}

// The disk has said that neither the mailbox nor its own new/, cur/ or tmp/ is a link.
pub spec fn showed_no_links(mailbox: Path) -> Bool {
  was_no_link(mailbox)
    and every part in [Part.tmp, :cur, :new] { was_no_link(part_of(mailbox, part)) }
}

spec fn was_no_link(path: Path) -> Bool {
  any io.stat_no_follow(asked) returned stat { asked == path and stat?.kind != :link }
}

pub fn refuse_links(mailbox: Path) fails io.Error {
  claim if succeeds { showed_no_links(mailbox) }

  refuse_link(mailbox)
  refuse_linked_parts(mailbox)
}

// Fails if a Maildir's own new/, cur/ or tmp/ is a link, wherever it leads.
fn refuse_linked_parts(maildir: Path) fails io.Error {
  for part in Part.all { refuse_link(part_of(maildir, part)) }
}

fn refuse_link(path: Path) fails io.Error {
  if io.stat_no_follow(path)?.kind == :link {
    fail io.Error { path: path.display(), reason: :link }
  }
}

fn write_draft(maildir: Path, head: [u8], body: [u8]) -> Draft fails io.Error {
  // Readers take a message's size from S=, as Dovecot and Courier do.
  name = "{Clock.now().seconds()}.R{codec.hex(Random.bytes(16))}.lmtpd,S={head.size + body.size}"
  draft = Draft { file: file_in(maildir, :tmp, name), destination: file_in(maildir, :new, name) }
  io.stage_with(draft.destination, at: draft.file, durable: false, add => {
    add(head)
    add(body)
  })

  draft
}

// When this returns, the message is in new/ and survives a power failure.
pub fn publish(take draft: Draft) fails io.Error | cores.Interrupted {
  claim if succeeds { io.rename(draft.file, draft.destination, true) returned _ }

  unless_hung(() => io.rename(draft.file, draft.destination)) catch e {
    // It may have moved without being synced. The caller reports a failure, so take it back.
    discard(draft.destination)
    fail e
  }

  draft.cancel_cleanup()
}

// A draft may be dropped anywhere, so this can't count on its caller to guard against a hang.
fn discard(file: Path) {
  unless_hung(() => io.remove(file, durable: false)) catch e {
    Log.line("can't remove an unfinished message: {e}")
  }
}

// Removes the drafts that a crash left in tmp/, and in each folder's. Other programs' files are
// left alone. So is a Maildir with a link, since what looks like its tmp/ may hold its mail.
pub fn remove_abandoned_drafts(mailbox: Path, may_be_link: Bool, now: Moment) fails io.Error {
  if not may_be_link { refuse_link(mailbox) }
  refuse_linked_parts(mailbox)
  sweep_tmp(mailbox, now)
  for folder in folders_of(mailbox) {
    {
      refuse_linked_parts(folder)
      if is_directory(part_of(folder, :tmp)) { sweep_tmp(folder, now) }
    } catch e {
      Log.line("can't remove a folder's abandoned drafts: {e}")
    }
  }
}

fn sweep_tmp(maildir: Path, now: Moment) fails io.Error {
  for name in names_in(part_of(maildir, :tmp)) {
    // A colon begins a reader's flags, so that's mail, which a link elsewhere may have led here.
    if name.contains(".lmtpd,S=")
        and not name.has(':')
        and name.cut('.').0.parse_digits(10) is some(written)
        and written < (now - max_draft_age).seconds() {
      discard(file_in(maildir, :tmp, name))
    }
  }
}
