// Writes a message as a draft in a Maildir's tmp/, and then publishes it in new/.
import codec
import cores
import file_details
import io
import ./folder { FolderName }
import ./maildir { file_in, folder_path, is_directory, Part, part_of, unless_hung }

// A message in tmp/. Dropping it removes the file, unless it has been published.
pub unique type Draft { file: Path, destination: Path } cleanup discard(file)

// It's written in this Maildir's tmp/, and will be moved to the same one's new/.
pub spec fn Draft.is_in(self, maildir: Path) -> Bool {
  any name: Text {
    @file == file_in(maildir, :tmp, name) and @destination == file_in(maildir, :new, name)
  }
}

// Each level is synced even if it's there, since whoever made it may have failed or crashed before
// its own sync. new/ is made last, so its sync covers tmp/ and cur/ too.
pub fn create(maildir: Path) fails io.Error {
  io.make_folders(maildir)
  for part in Part.all {
    io.make_folders(part_of(maildir, part), durable: part is :new)
  }
}

// Writes a message made of `head` and `body`, and creates the Maildir if it isn't there.
pub fn stage(maildir: Path, head: [u8], body: [u8]) -> Draft fails io.Error {
  claim if succeeds {
    result.is_in(maildir) and io.stage_with(at: result.file) returned _
  }

  create(maildir)
  write_draft(maildir, head, body)
}

// Like `stage`, in one of a mailbox's folders. Unless `may_make` is true, this fails if the
// folder isn't there, even if a reader removes it halfway through.
pub fn stage_in(mailbox: Path, name: FolderName, may_make: Bool, head: [u8], body: [u8]) -> Draft
    fails io.Error {
  claim if succeeds {
    result.is_in(folder_path(mailbox, name)) and io.stage_with(at: result.file) returned _
  }

  // Nothing is made but the mailbox, the folder's three parts and, if allowed, the folder.
  claim before create(made) { made == mailbox }
  claim before make_real_directory(made) {
    (may_make and made == folder_path(mailbox, name))
      or any part in [Part.tmp, :cur, :new] { made == part_of(folder_path(mailbox, name), part) }
  }

  claim never uses io.make_folders except [create]
  claim never uses file_details.make_folder except [make_real_directory]

  create(mailbox)
  folder = folder_path(mailbox, name)
  if may_make { make_real_directory(folder) } else { check_real_directory(folder) }
  for part in Part.all { make_real_directory(part_of(folder, part)) }

  // As in `create`, both levels are synced even if they were there.
  io.sync_parent(folder)
  io.sync_parent(part_of(folder, :new))
  write_draft(folder, head, body)
}

// This never makes the directory above.
fn make_real_directory(path: Path) fails io.Error {
  file_details.make_folder(path, 0o700, durable: false) catch e {
    if e.reason is not :exists { fail e }
    check_real_directory(path)
  }
}

// Even a link that stays in the mailbox is refused, since a quota wouldn't count what's behind it.
fn check_real_directory(path: Path) fails io.Error {
  if not is_directory(path) { fail io.Error { path: path.display(), reason: :not_folder } }
}

fn write_draft(maildir: Path, head: [u8], body: [u8]) -> Draft fails io.Error {
  // Readers take a message's size from S=, as Dovecot and Courier do.
  name = "{Clock.now().seconds()}.R{codec.hex(Random.bytes(16))}.lmtpd,S={head.size + body.size}"
  draft = Draft { file: file_in(maildir, :tmp, name), destination: file_in(maildir, :new, name) }
  io.stage_with(draft.destination, at: draft.file, durable: false, add => {
    add(head)
    add(body)
  })

  draft
}

// The second since 1970 at which `write_draft` gave a file this name, or none if it didn't. A colon
// begins a reader's flags, so that's mail, which a link elsewhere may have led into tmp/.
pub fn written_at(name: Str) -> Int? {
  if name.contains(".lmtpd,S=") and not name.has(':') {
    name.cut('.').0.parse_digits(10)
  } else {
    none
  }
}

// When this returns, the message is in new/ and survives a power failure.
pub fn publish(take draft: Draft) fails io.Error | cores.Interrupted {
  claim if succeeds { io.rename(draft.file, draft.destination, true) returned _ }

  unless_hung(() => io.rename(draft.file, draft.destination)) catch e {
    // It may have moved without being synced. The caller reports a failure, so take it back.
    discard(draft.destination)
    fail e
  }

  draft.cancel_cleanup()
}

// A draft may be dropped anywhere, so this can't count on its caller to guard against a hang.
pub fn discard(file: Path) {
  unless_hung(() => io.remove(file, durable: false)) catch e {
    Log.line("can't remove an unfinished message: {e}")
  }
}
