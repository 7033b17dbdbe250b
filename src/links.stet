// Refuses a Maildir that has a link, wherever the link leads. Mail could otherwise end up in
// someone else's mailbox, or be taken for a draft.
import io
import ./maildir { Part, part_of }

// The disk has said that neither the mailbox nor its own new/, cur/ or tmp/ is a link.
pub spec fn showed_none(mailbox: Path) -> Bool {
  was_no_link(mailbox)
    and every part in [Part.tmp, :cur, :new] { was_no_link(part_of(mailbox, part)) }
}

spec fn was_no_link(path: Path) -> Bool {
  any io.stat_no_follow(asked) returned stat { asked == path and stat?.kind != :link }
}

// Fails if the mailbox is a link, or its own new/, cur/ or tmp/ is.
pub fn refuse_in_mailbox(mailbox: Path) fails io.Error {
  claim if succeeds { showed_none(mailbox) }

  refuse(mailbox)
  refuse_in_parts(mailbox)
}

// Fails if a Maildir's own new/, cur/ or tmp/ is a link.
pub fn refuse_in_parts(maildir: Path) fails io.Error {
  for part in Part.all { refuse(part_of(maildir, part)) }
}

fn refuse(path: Path) fails io.Error {
  if io.stat_no_follow(path)?.kind == :link {
    fail io.Error { path: path.display(), reason: :link }
  }
}
