// Writes a copy in the folder that was chosen for it, or in the inbox if that folder is broken.
import io
import tasks
import ./drafts { Target }
import ./filing { Place }
import ./folder
import ./links
import ./maildir

// With `unwritable`, no copy is left in the target, so another may be tried.
type Attempt = published | unwritable(io.Error)

pub fn place_copy(mailbox: Path, place: Place, head: [u8], message: [u8]) {
  // It's published once. The only second try is in the inbox, after a folder's new/ refused it.
  claim if succeeds { drafts.publish returned _ }
  claim drafts.publish.calls.size <= 1 or (drafts.publish.calls.size == 2 and was_refused())
  claim before drafts.publish(_) { not (drafts.publish returned _) }
  claim try_to_publish(target: :top).calls.size <= 1

  // A folder is tried only first, and may be made only if a rule names it. A rule's folder is
  // passed over only if it's broken.
  claim before try_to_publish(_, target, _, _) {
    match target {
      :folder(name, :make) =>
        place is :folder(named) and named == name and try_to_publish never called
      :folder(_, :give_up) => place is :by_tag(_) and try_to_publish never called
      :top => if place is :folder(_) { was_folder_unwritable() }
    }
  }

  // A broken folder doesn't cost the copy, since the inbox is tried next.
  claim if was_folder_unwritable() { try_to_publish(target: :top) called }

  target = target_for(mailbox, place)
  :unwritable(e) = try_to_publish(mailbox, target, head, message) else return
  :folder(name, _) = target else fail e

  Log.line("can't file in the folder {name} of {mailbox}, so the inbox is used: {e}")
  if try_to_publish(mailbox, :top, head, message) is :unwritable(in_inbox) { fail in_inbox }
}

spec fn was_folder_unwritable() -> Bool {
  any try_to_publish(_, target, _, _) returned :unwritable(_) { target is :folder(_, _) }
}

spec fn was_refused() -> Bool {
  drafts.publish failed io.Error { reason: :denied | :cross_device, .. }
}

// A rule's folder is made when it's first needed, but a tag only picks one that's there.
fn target_for(mailbox: Path, place: Place) -> Target {
  match place {
    :inbox => :top
    :folder(name) => :folder(name, :make)
    :by_tag(tags) => {
      existing = maildir.folder_names(mailbox) catch e {
        if is_hang(e) { fail e }
        Log.line("can't list the folders of {mailbox}, so the inbox is used: {e}")
        return :top
      }

      :folder(folder.picked_by_tag(tags, existing) else return :top, :give_up)
    }
  }
}

fn try_to_publish(mailbox: Path, target: Target, head: [u8], message: [u8]) -> Attempt {
  claim if succeeds and result is :published { drafts.publish returned _ }
  claim if succeeds and result is :unwritable(_) { drafts.stage failed _ or was_refused() }

  // It gives up on the copy only for a hang, a link in the mailbox or a failure at the last step.
  claim if fails {
    is_hang returned true
      or links.refuse_in_mailbox(mailbox) failed _
      or (drafts.publish failed _ and not was_refused())
  }

  // What's published is the draft that was just written, at this target in this mailbox.
  claim before drafts.stage(given_mailbox, given_target, _, _) {
    given_mailbox == mailbox and given_target == target
  }

  claim before drafts.publish(draft) {
    draft.is_at(mailbox, target) and any drafts.stage returned staged { identical(draft, staged) }
  }

  draft = drafts.stage(mailbox, target, head, message) catch e {
    if is_hang(e) { fail e }
    return :unwritable(e)
  }

  links.refuse_in_mailbox(mailbox)  // One may have been made while the draft was written.
  drafts.publish(draft) catch io.Error(e) {
    // Only these say that new/ refused the file. After others it may be there, or have been read.
    if e.reason is not (:denied | :cross_device) { fail e }
    return :unwritable(e)
  }

  :published
}

fn is_hang(e: io.Error) -> Bool { e.reason is :busy or tasks.is_canceled() }
