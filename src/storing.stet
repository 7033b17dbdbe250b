// Stores one owner's copy of a message, if it fits in their quota.
import cores
import io
import tasks
import time
import server/slots
import ./directory { Owner, OwnerName }
import ./drafts
import ./envelope { Envelope, Recipient }
import ./filing { Place }
import ./folder { FolderName }
import ./known_sizes { Ticket }
import ./links
import ./maildir
import ./measuring
import ./outcomes { Outcome }
import ./quota
import ./site { Site }

const max_wait_for_mailbox = 30s

pub spec fn became_of_copy(owner: OwnerName, outcome: Outcome) -> Bool {
  any deliver_copy(_, _, recipient, _) returned ended {
    recipient.owner == owner and ended == outcome
  }
}

pub fn deliver_copy(
  site: Site,
  envelope: Envelope,
  recipient: Recipient,
  message: [u8],
  place: Place,
) -> Outcome {
  claim never fails
  claim if result is :stored { drafts.publish returned _ }

  // The copy is tried once, in its owner's folder and against its owner's quota.
  claim store_if_it_fits.calls.size <= 1
  claim before store_if_it_fits(folder, limit, _, body, given_place) {
    folder == site.mailbox(recipient.owner)
      and limit == site.directory.owner(recipient.owner).quota
      and body == message
      and given_place == place
  }

  // The outcome is that attempt's, unless the attempt failed, ran out of time or never had its
  // turn.
  claim (any store_if_it_fits returned ended { ended == result })
    or (result is :not_saved and (in_turn failed _ or in_turn returned none))

  owner = site.directory.owner(recipient.owner)
  head = trace_headers(site, envelope, recipient, Clock.now())
  mailbox = site.mailbox(owner.name)
  ticket = Ticket(mailbox)
  outcome = in_turn(owner, () => {
    maildir.unless_hung(() => store_if_it_fits(mailbox, owner.quota, head, message, place, ticket))
  }) catch e {
    Log.line("can't deliver to {owner.name}: {e}")
    return :not_saved
  }

  outcome else {
    Log.line("can't deliver to {owner.name}: the mailbox stayed busy")
    return :not_saved
  }
}

// Deliveries to a mailbox with a quota take turns, or two could both count on the same free space.
// Returns none if the turn didn't come in time.
fn in_turn(owner: Owner, store: fn() -> Outcome fails io.Error | cores.Interrupted) -> Outcome? {
  if owner.quota is none { return store() }
  slots.run_when_free("mailbox {owner.name}", () => 1, max_wait_for_mailbox, store)
}

fn store_if_it_fits(
  mailbox: Path,
  limit: Size?,
  head: [u8],
  message: [u8],
  place: Place,
  ticket: Ticket,
) -> Outcome {
  // Mail counts as stored only if it was published.
  claim if succeeds and result is :stored { drafts.publish returned _ }

  // It's published once. The only second try is in the inbox, after a folder's new/ refused it.
  claim store_in_folder.calls.size <= 1
  claim drafts.publish.calls.size <= 1 or (drafts.publish.calls.size == 2 and was_refused())
  claim before drafts.publish(_) { not (drafts.publish returned _) }

  // A rule's folder is passed over only if it's broken, and no other folder may be made.
  claim before drafts.stage(_) {
    if place is :folder(_) { store_in_folder returned false }
  }

  claim before drafts.stage_in(_, name, may_make, _, _) {
    if may_make { place is :folder(named) and named == name } else { place is :by_tag(_) }
  }

  // It's written only if it fits beside what was just measured, and refused only if it doesn't.
  claim before drafts.stage(folder, first, rest) {
    folder == mailbox
      and first == head
      and rest == message
      and if limit is some(bytes) {
        any measuring.used_bytes(measured) returned used {
          measured == mailbox and used + head.size + message.size <= bytes
        }
      }
  }

  claim before drafts.stage_in(folder, _, _, first, rest) {
    folder == mailbox
      and first == head
      and rest == message
      and if limit is some(bytes) {
        any measuring.used_bytes(measured) returned used {
          measured == mailbox and used + head.size + message.size <= bytes
        }
      }
  }

  claim if succeeds and result is not :stored {
    limit is some(bytes) and any measuring.used_bytes(measured) returned used {
      measured == mailbox and used + head.size + message.size > bytes
    }
  }

  // A refusal publishes nothing, and is for good only if the copy is over the whole quota.
  claim if succeeds and result is not :stored and limit is some(bytes) {
    drafts.publish never called
      and if head.size + message.size > bytes {
        result is :larger_than_quota
      } else {
        result is :mailbox_full
      }
  }

  // What's published is the draft that was just written, in this mailbox or one of its folders.
  claim before drafts.publish(draft) {
    (draft.is_in(mailbox) and any drafts.stage returned staged { identical(draft, staged) })
      or any drafts.stage_in(_, name, _, _, _) returned staged {
        draft.is_in(maildir.folder_path(mailbox, name)) and identical(draft, staged)
      }
  }

  // A mailbox with a link is neither written in nor called full.
  claim before drafts.create(made) { links.showed_none(made) }
  claim if succeeds { links.showed_none(mailbox) }

  // A link may be made at any time, so they're looked for again after each slow step.
  links.refuse_in_mailbox(mailbox)
  if limit is some(bytes) {
    used = measuring.used_bytes(mailbox, ticket)
    links.refuse_in_mailbox(mailbox)
    if quota.refusal(bytes, used, head.size + message.size) is some(outcome) { return outcome }
  }

  is_filed = match place {
    :inbox => false
    :folder(name) => store_in_folder(mailbox, name, true, head, message)
    :by_tag(tags) => tagged_folder(mailbox, tags) is some(name)
      and store_in_folder(mailbox, name, false, head, message)
  }

  if not is_filed {
    draft = drafts.stage(mailbox, head, message)
    links.refuse_in_mailbox(mailbox)
    drafts.publish(draft)
  }

  :stored
}

spec fn was_refused() -> Bool {
  drafts.publish failed io.Error { reason: :denied | :cross_device, .. }
}

fn tagged_folder(mailbox: Path, tags: [Text]) -> FolderName? {
  existing = maildir.folder_names(mailbox) catch e {
    if is_hang(e) { fail e }
    Log.line("can't list the folders of {mailbox}, so the inbox is used: {e}")
    return none
  }

  folder.picked_by_tag(tags, existing)
}

// Returns false if the folder can't be made or written in. No copy is left there.
fn store_in_folder(
  mailbox: Path,
  name: FolderName,
  may_make: Bool,
  head: [u8],
  message: [u8],
) -> Bool {
  claim if succeeds and result { drafts.publish returned _ }
  claim if succeeds and not result { drafts.stage_in failed _ or was_refused() }

  // A broken folder doesn't cost the copy. Only a hang does, or a broken mailbox, or a failure at
  // the last step.
  claim if fails {
    is_hang returned true
      or links.refuse_in_mailbox(mailbox) failed _
      or (drafts.publish failed _ and not was_refused())
  }

  draft = drafts.stage_in(mailbox, name, may_make, head, message) catch e {
    if is_hang(e) { fail e }
    log_broken_folder(mailbox, name, e)
    return false
  }

  links.refuse_in_mailbox(mailbox)
  drafts.publish(draft) catch io.Error(e) {
    // Only these say that new/ refused the file. After others it may be there, or have been read.
    if e.reason is not (:denied | :cross_device) { fail e }
    log_broken_folder(mailbox, name, e)
    return false
  }

  true
}

fn is_hang(e: io.Error) -> Bool { e.reason is :busy or tasks.is_canceled() }

fn log_broken_folder(mailbox: Path, name: FolderName, e: io.Error) {
  Log.line("can't file in the folder {name} of {mailbox}, so the inbox is used: {e}")
}

// The headers that go above the message (RFC 5321, 4.4). They name no other recipient, since some
// may be blind copies.
fn trace_headers(site: Site, envelope: Envelope, recipient: Recipient, now: Moment) -> Text {
  """
    Return-Path: <{envelope.sender?.text else ""}>
    Delivered-To: {recipient.owner}
    X-Original-To: {recipient.address.text}
    Received: from {envelope.client} by {site.hostname} with LMTP;
    \t{time.format_http(now).trim_suffix("GMT")}+0000

    """
}
