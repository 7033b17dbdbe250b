// Removes the drafts that a crash left in tmp/. Other programs' files are left alone. So is a
// Maildir with a link, since what looks like its tmp/ may hold its mail.
import io
import tasks
import ./drafts
import ./links
import ./maildir { file_in, folders_of, is_directory, names_in, part_of, unless_hung }
import ./site { Site }

const max_draft_age = 36h  // the usual one for a Maildir

pub fn run(site: Site) {
  for mailbox in site.mailboxes() { sweep_unless_linked(mailbox, links.refuse_in_mailbox) }

  // Unlike a mailbox, the outbox itself may be a link.
  sweep_unless_linked(site.outbox, links.refuse_in_parts)
}

fn sweep_unless_linked(maildir: Path, refuse_links: concurrent fn(Path) fails io.Error) {
  if tasks.is_canceled() { return }
  unless_hung(() => {
    now = Clock.now()
    refuse_links(maildir)
    sweep_tmp(maildir, now)
    for folder in folders_of(maildir) { sweep_folder(folder, now) }
  }) catch e {
    Log.line("can't remove abandoned drafts: {e}")
  }
}

// A folder that's broken doesn't keep the next one from being swept.
fn sweep_folder(folder: Path, now: Moment) {
  {
    links.refuse_in_parts(folder)
    if is_directory(part_of(folder, :tmp)) { sweep_tmp(folder, now) }
  } catch e {
    Log.line("can't remove a folder's abandoned drafts: {e}")
  }
}

fn sweep_tmp(maildir: Path, now: Moment) fails io.Error {
  for name in names_in(part_of(maildir, :tmp)) {
    if drafts.written_at(name) is some(seconds) and seconds < (now - max_draft_age).seconds() {
      drafts.discard(file_in(maildir, :tmp, name))
    }
  }
}
