// Writes a message as a draft in a Maildir's tmp/, and then publishes it in new/.
import codec
import cores
import file_details
import io
import ./folder { FolderName }
import ./maildir { file_in, folder_path, is_directory, Part, part_of, unless_hung }

// A message in tmp/. Dropping it removes the file, unless it has been published.
pub unique type Draft { file: Path, destination: Path } cleanup discard(file)

// Where in a Maildir a message goes: in its own parts, or in those of one of its folders.
pub type Target = top | folder(FolderName, IfMissing)

// What to do if the folder isn't there, even if a reader removes it halfway through.
pub type IfMissing = make | give_up

// It's written in the target's tmp/, and will be moved to the same one's new/.
pub spec fn Draft.is_at(self, maildir: Path, target: Target) -> Bool {
  home = if target is :folder(named, _) { folder_path(maildir, named) } else { maildir }
  any name: Text {
    @file == file_in(home, :tmp, name) and @destination == file_in(home, :new, name)
  }
}

// Each level is synced even if it's there, since whoever made it may have failed or crashed before
// its own sync. new/ is made last, so its sync covers tmp/ and cur/ too.
fn create(maildir: Path) fails io.Error {
  io.make_folders(maildir)
  for part in Part.all {
    io.make_folders(part_of(maildir, part), durable: part is :new)
  }
}

// Writes a message made of `head` and `body`, and creates the Maildir if it isn't there.
pub fn stage(maildir: Path, target: Target, head: [u8], body: [u8]) -> Draft fails io.Error {
  claim if succeeds {
    result.is_at(maildir, target) and io.stage_with(at: result.file) returned _
  }

  // Nothing is made but the Maildir, the target's three parts and, if allowed, its folder.
  claim before create(made) { made == maildir }
  claim before make_real_directory(made) {
    target is :folder(name, if_missing)
      and ((if_missing is :make and made == folder_path(maildir, name))
        or any part in [Part.tmp, :cur, :new] { made == part_of(folder_path(maildir, name), part) })
  }

  claim never uses io.make_folders except [create]
  claim never uses file_details.make_folder except [make_real_directory]

  create(maildir)
  :folder(name, if_missing) = target else return write_draft(maildir, head, body)
  folder = folder_path(maildir, name)
  prepare_folder(folder, if_missing)
  write_draft(folder, head, body)
}

fn prepare_folder(folder: Path, if_missing: IfMissing) fails io.Error {
  match if_missing {
    :make => make_real_directory(folder)
    :give_up => check_real_directory(folder)
  }

  for part in Part.all { make_real_directory(part_of(folder, part)) }

  // As in `create`, both levels are synced even if they were there.
  io.sync_parent(folder)
  io.sync_parent(part_of(folder, :new))
}

// This never makes the directory above.
fn make_real_directory(path: Path) fails io.Error {
  file_details.make_folder(path, 0o700, durable: false) catch e {
    if e.reason is not :exists { fail e }
    check_real_directory(path)
  }
}

// Even a link that stays in the mailbox is refused, since a quota wouldn't count what's behind it.
fn check_real_directory(path: Path) fails io.Error {
  if not is_directory(path) { fail io.Error { path: path.display(), reason: :not_folder } }
}

fn write_draft(maildir: Path, head: [u8], body: [u8]) -> Draft fails io.Error {
  // Readers take a message's size from S=, as Dovecot and Courier do.
  name = "{Clock.now().seconds()}.R{codec.hex(Random.bytes(16))}.lmtpd,S={head.size + body.size}"
  draft = Draft { file: file_in(maildir, :tmp, name), destination: file_in(maildir, :new, name) }
  io.stage_with(draft.destination, at: draft.file, durable: false, add => {
    add(head)
    add(body)
  })

  draft
}

// The second since 1970 at which `write_draft` gave a file this name, or none if it didn't. A colon
// begins a reader's flags, so that's mail, which a link elsewhere may have led into tmp/.
pub fn written_at(name: Str) -> Int? {
  if name.contains(".lmtpd,S=") and not name.has(':') {
    name.cut('.').0.parse_digits(10)
  } else {
    none
  }
}

// When this returns, the message is in new/ and survives a power failure.
pub fn publish(take draft: Draft) fails io.Error | cores.Interrupted {
  claim if succeeds { io.rename(draft.file, draft.destination, true) returned _ }

  unless_hung(() => io.rename(draft.file, draft.destination)) catch e {
    // It may have moved without being synced. The caller reports a failure, so take it back.
    discard(draft.destination)
    fail e
  }

  draft.cancel_cleanup()
}

// A draft may be dropped anywhere, so this can't count on its caller to guard against a hang.
pub fn discard(file: Path) {
  unless_hung(() => io.remove(file, durable: false)) catch e {
    Log.line("can't remove an unfinished message: {e}")
  }
}
