// Maildir folders. A message is written in tmp/ and then moved to new/, so nobody sees half of one.
// A mail reader later moves it to cur/.
import codec
import cores
import file_details
import io
import tasks
import ./folder { FolderName }
import ./known_sizes { Sizes, Ticket }

const max_draft_age = 36h  // the usual one for a Maildir

const max_disk_time = 2m

const max_measurings = 4  // Whichever one a move spoils, that leaves two good ones in a row.

// For more files than this it pays to open their folder, where each lookup is several times faster.
const max_lookups_by_path = 4

// Runs work on one Maildir so that, if its disk hangs, the other tasks carry on and this one fails.
pub inline fn unless_hung<R: Owned>(
  work: concurrent fn() -> R fails io.Error | cores.Interrupted,
) -> R {
  tasks.limit_waits(max_disk_time, () => cores.without_blocking(work))
}

// A message in tmp/. Dropping it removes the file, unless it has been published.
pub unique type Draft { file: Path, destination: Path } cleanup discard(file)

// It's written in this Maildir's tmp/, and will be moved to the same one's new/.
pub spec fn Draft.is_in(self, folder: Path) -> Bool {
  any name: Text {
    @file == in_tmp(folder, name) and @destination == in_new(folder, name)
  }
}

fn part_of(folder: Path, part: Str) -> Path { "{folder}/{part}" }

fn in_tmp(folder: Path, name: Str) -> Path { "{folder}/tmp/{name}" }

fn in_new(folder: Path, name: Str) -> Path { "{folder}/new/{name}" }

// Each level is synced even if it's there, since whoever made it may have failed or crashed before
// its own sync. The last one covers tmp/ and cur/ too.
pub fn create(folder: Path) fails io.Error {
  io.make_folders(folder)
  for part in ["tmp", "cur"] { io.make_folders("{folder}/{part}", durable: false) }
  io.make_folders("{folder}/new")
}

// Writes a message made of `head` and `body`, and creates the Maildir if it isn't there.
pub fn stage(folder: Path, head: [u8], body: [u8]) -> Draft fails io.Error {
  claim if succeeds {
    result.is_in(folder) and io.stage_with(at: result.file) returned _
  }

  create(folder)
  write_draft(folder, head, body)
}

// Lists/Go is the Maildir .Lists.Go, as in Maildir++.
pub fn subfolder(mailbox: Path, name: FolderName) -> Path { "{mailbox}/.{name.replace("/", ".")}" }

// The names of a mailbox's subfolders as they are on the disk, such as .Lists.Go.
pub fn subfolder_names(mailbox: Path) -> List<Text> fails io.Error {
  var found = List<Text>()
  for name in names_in(mailbox) {
    if name.starts_with(".") and is_folder("{mailbox}/{name}") { found.push(name) }
  }

  found
}

// Like `stage`, in one of a mailbox's subfolders. Unless `may_make` is true, this fails if the
// subfolder isn't there, even if a reader removes it halfway through.
pub fn stage_in(mailbox: Path, name: FolderName, may_make: Bool, head: [u8], body: [u8]) -> Draft
    fails io.Error {
  claim if succeeds {
    result.is_in(subfolder(mailbox, name)) and io.stage_with(at: result.file) returned _
  }

  // Nothing is made but the mailbox, the subfolder's three parts and, if allowed, the subfolder.
  claim before create(made) { made == mailbox }
  claim before make_real_folder(made) {
    (may_make and made == subfolder(mailbox, name))
      or any part in ["tmp", "cur", "new"] { made == part_of(subfolder(mailbox, name), part) }
  }

  claim never uses io.make_folders except [create]
  claim never uses file_details.make_folder except [make_real_folder]

  create(mailbox)
  folder = subfolder(mailbox, name)
  if may_make { make_real_folder(folder) } else { check_real_folder(folder) }
  for part in ["tmp", "cur", "new"] { make_real_folder(part_of(folder, part)) }

  // As in `create`, both levels are synced even if they were there.
  io.sync_parent(folder)
  io.sync_parent("{folder}/new")
  write_draft(folder, head, body)
}

// This never makes the folder above.
fn make_real_folder(path: Path) fails io.Error {
  file_details.make_folder(path, 0o700, durable: false) catch e {
    if e.reason is not :exists { fail e }
    check_real_folder(path)
  }
}

// Even a link that stays in the mailbox is refused, since a quota wouldn't count what's behind it.
fn check_real_folder(path: Path) fails io.Error {
  if not is_folder(path) { fail io.Error { path: path.display(), reason: :not_folder } }
}

// The disk has said that neither the mailbox nor its own new/, cur/ or tmp/ is a link.
pub spec fn showed_no_links(mailbox: Path) -> Bool {
  was_no_link(mailbox)
    and every part in ["tmp", "cur", "new"] { was_no_link(part_of(mailbox, part)) }
}

spec fn was_no_link(path: Path) -> Bool {
  any io.stat_no_follow(asked) returned stat { asked == path and stat?.kind != :link }
}

pub fn refuse_links(mailbox: Path) fails io.Error {
  claim if succeeds { showed_no_links(mailbox) }

  refuse_link(mailbox)
  refuse_linked_parts(mailbox)
}

// Fails if a Maildir's own new/, cur/ or tmp/ is a link, wherever it leads.
fn refuse_linked_parts(folder: Path) fails io.Error {
  for part in ["tmp", "cur", "new"] { refuse_link(part_of(folder, part)) }
}

fn refuse_link(path: Path) fails io.Error {
  if io.stat_no_follow(path)?.kind == :link {
    fail io.Error { path: path.display(), reason: :link }
  }
}

fn write_draft(folder: Path, head: [u8], body: [u8]) -> Draft fails io.Error {
  // Readers take a message's size from S=, as Dovecot and Courier do.
  name = "{Clock.now().seconds()}.R{codec.hex(Random.bytes(16))}.lmtpd,S={head.size + body.size}"
  draft = Draft { file: in_tmp(folder, name), destination: in_new(folder, name) }
  io.stage_with(draft.destination, at: draft.file, durable: false, add => {
    add(head)
    add(body)
  })

  draft
}

// When this returns, the message is in new/ and survives a power failure.
pub fn publish(take draft: Draft) fails io.Error | cores.Interrupted {
  claim if succeeds { io.rename(draft.file, draft.destination, true) returned _ }

  unless_hung(() => io.rename(draft.file, draft.destination)) catch e {
    // It may have moved without being synced. The caller reports a failure, so take it back.
    discard(draft.destination)
    fail e
  }

  draft.cancel_cleanup()
}

// A draft may be dropped anywhere, so this can't count on its caller to guard against a hang.
fn discard(file: Path) {
  unless_hung(() => io.remove(file, durable: false)) catch e {
    Log.line("can't remove an unfinished message: {e}")
  }
}

// Removes the drafts that a crash left in tmp/, and in each subfolder's. Other programs' files are
// left alone. So is a Maildir with a link, since what looks like its tmp/ may hold its mail.
pub fn remove_abandoned_drafts(mailbox: Path, may_be_link: Bool, now: Moment) fails io.Error {
  if not may_be_link { refuse_link(mailbox) }
  refuse_linked_parts(mailbox)
  sweep_tmp(mailbox, now)
  for name in subfolder_names(mailbox) {
    {
      refuse_linked_parts("{mailbox}/{name}")
      if is_folder("{mailbox}/{name}/tmp") { sweep_tmp("{mailbox}/{name}", now) }
    } catch e {
      Log.line("can't remove a folder's abandoned drafts: {e}")
    }
  }
}

fn sweep_tmp(folder: Path, now: Moment) fails io.Error {
  for name in names_in("{folder}/tmp") {
    // A colon begins a reader's flags, so that's mail, which a link elsewhere may have led here.
    if name.contains(".lmtpd,S=")
        and not name.has(':')
        and name.cut('.').0.parse_digits(10) is some(written)
        and written < (now - max_draft_age).seconds() {
      discard(in_tmp(folder, name))
    }
  }
}

// The size of all the messages in a Maildir and in its subfolders, such as .Sent. It's measured
// each time, since mail readers add and remove messages without telling this server.
pub fn used_bytes(folder: Path, ticket: Ticket) -> i128 fails io.Error {
  claim if succeeds { result >= 0 }

  var known = ticket.take_known()
  total = measure_until_steady(folder, edit known.sizes)
  ticket.pass_on(known)
  total
}

// A message that a reader moves or flags meanwhile may be missed or counted twice, and a Maildir
// has no lock. So it's measured until two totals in a row agree, or else the largest is taken.
fn measure_until_steady(folder: Path, edit sizes: Sizes) -> i128 fails io.Error {
  var last = measure(folder, edit sizes), largest = last
  for _ in 1..max_measurings {
    total = measure(folder, edit sizes)
    if total == last { return total }
    last = total
    largest = max(largest, total)
  }

  largest
}

fn measure(folder: Path, edit sizes: Sizes) -> i128 fails io.Error {
  claim if succeeds { result >= 0 }

  var total: i128 = 0
  for part in message_folders(folder) {
    edit known = sizes.get_or_insert(part.display(), Map())
    var unknown = List<Text>()
    for name in names_in(part) {
      match size_in_name(name) else known.get(name) {
        some(size) => total += size
        none => unknown.push(name)
      }
    }

    if unknown.size > max_lookups_by_path {
      total += look_up_many(part, unknown, edit known)
    } else {
      for name in unknown {
        total += message_size(io.stat_no_follow("{part}/{name}")) else 0
      }
    }
  }

  total
}

// Returns the total size of these files, and adds each one's to `known`.
fn look_up_many(folder: Path, names: [Text], edit known: Map<Text, Size>) -> i128 fails io.Error {
  opened = io.Folder.open_to_read(folder) catch io.Error { reason: :missing, .. } { return 0 }
  var total: i128 = 0
  for name in names {
    size = message_size(opened.stat(name)) else continue
    known[name] = size
    total += size
  }

  total
}

// The new/ and cur/ of a Maildir and of each of its subfolders.
fn message_folders(folder: Path) -> List<Path> fails io.Error {
  var found: List<Path> = ["{folder}/new", "{folder}/cur"]
  for name in subfolder_names(folder) {
    for part in ["new", "cur"] {
      path: Path = "{folder}/{name}/{part}"
      if is_folder(path) { found.push(path) }
    }
  }

  found
}

// A link isn't followed. It's another name for a subfolder, or leads to someone else's files.
fn is_folder(path: Path) -> Bool fails io.Error { io.stat_no_follow(path)?.kind == :folder }

fn size_in_name(name: Str) -> Size? {
  fields = try name.cut(':').0.cut_text(",S=").1
  Size.of(try fields.cut(',').0.parse_digits(10))
}

// A link or a folder isn't a message, and a file that a reader has just removed takes no space.
fn message_size(found: io.Stat?) -> Size? {
  if found is some(stat) and stat.kind == :file { Size(stat.size) } else { none }
}

// A mailbox that has had no mail yet has no folders.
fn names_in(folder: Path) -> List<Text> fails io.Error {
  io.list_names(folder) catch e {
    if e.reason is not :missing { fail e }
    []
  }
}

expect size_in_name(each("1.a.b,S=120", "1.a.b,S=120,W=124:2,S", "1.a.b,S=120:2,")) == 120
expect size_in_name(each("1.a.b", "1.a.b:2,S", "1.a.b,S=", "1.a.b,S=-1")) is none
