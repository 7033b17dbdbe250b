// Puts a message in its recipients' mailboxes.
import cores
import io
import semaphore
import tasks
import time
import server/slots
import ./directory { Owner, OwnerName }
import ./drafts
import ./envelope { Envelope, Recipient }
import ./filing { Place }
import ./folder { FolderName }
import ./header { Header }
import ./known_sizes { Ticket }
import ./links
import ./maildir
import ./outcomes { Outcome, Receipt }
import ./quota
import ./site { Site }
import ./measuring

// How many of a message's copies are written at once, so that their syncs overlap. More are only
// if they'd otherwise start too late.
pub const max_copies_at_once = 8

// Every copy has started by then, which leaves it time to wait for its mailbox and for the disk.
const latest_start = 6m

const max_wait_for_mailbox = 30s

shared port Writers = semaphore.Semaphore

// Returns a receipt for each owner. Whatever happens to one copy, the others are still tried.
pub fn deliver(site: Site, envelope: Envelope, message: [u8]) -> List<Receipt> {
  claim every recipient in envelope.recipients {
    any it in result { it.owner == recipient.owner }
  }

  claim every i in 0..result.size {
    every j in 0..i { result[i].owner != result[j].owner }
  }

  // A receipt says what became of its own owner's copy.
  claim every it in result { became_of_copy(it.owner, it.outcome) }

  // There are no more attempts than receipts, and no receipt for anyone else.
  claim succeeds and deliver_copy.calls.size == result.size
  claim every it in result {
    any recipient in envelope.recipients { recipient.owner == it.owner }
  }

  claim before deliver_copy(given_site, _, recipient, body) {
    identical(given_site, site) and envelope.recipients.has(recipient) and body == message
  }

  // Each copy goes where the rules say for its own owner, and that settles its notice too.
  claim before decide_and_deliver(_, given_envelope, recipient, given_header, _) {
    given_envelope == envelope
      and if site.rulebook.has_rules_for(recipient.owner) {
        identical(given_header, Header.read(message))
      }
  }

  claim every it in result {
    any decide_and_deliver(_, _, recipient, _, _) returned ended {
      recipient.owner == it.owner and ended.1 == it.allows_notice
    }
  }

  claim never uses files except [deliver_copy]

  recipients = outcomes.one_for_each_owner(envelope.recipients)
  deliver_to_each(site, envelope, recipients, header_for(site, recipients, message), message)
}

// Tries one copy for each of `recipients`. Only those in the envelope count for `to` and for tags.
pub fn deliver_to_each(
  site: Site,
  envelope: Envelope,
  recipients: [Recipient],
  header: Header,
  message: [u8],
) -> List<Receipt> {
  claim result.size == recipients.size
  claim every i, it in recipients { result[i].owner == it.owner }
  claim every it in result { became_of_copy(it.owner, it.outcome) }
  claim succeeds and deliver_copy.calls.size == recipients.size
  claim before deliver_copy(given_site, _, recipient, body) {
    identical(given_site, site) and recipients.has(recipient) and body == message
  }

  claim before decide_and_deliver(_, given_envelope, _, given_header, _) {
    given_envelope == envelope and identical(given_header, header)
  }

  // The stand-ins' copies have only the time that the recipients' own have left them.
  last_start = min(latest_start, tasks.deadline_left() / 3 * 2)
  with Writers = semaphore.Semaphore.new(max_copies_at_once) {
    tasks.map_index(recipients.size, at => {
      // Mailboxes that hang may hold every permit, so a copy goes ahead without one when its time
      // comes. Those times are spread out, or a disk that's only slow would be swamped.
      patience = last_start * at / recipients.size
      recipient = recipients[at]
      (outcome, allows_notice) = semaphore.with_permit(
        Writers,
        patience,
        () => decide_and_deliver(site, envelope, recipient, header, message),
      ) catch _ {
        decide_and_deliver(site, envelope, recipient, header, message)
      }

      Receipt { owner: recipient.owner, outcome, allows_notice }
    })
  }
}

// Where nobody has rules, the header needn't be read.
fn header_for(site: Site, recipients: [Recipient], message: [u8]) -> Header {
  has_rules = recipients.any(it => site.rulebook.has_rules_for(it.owner))
  if has_rules { Header.read(message) } else { Header {} }
}

pub spec fn became_of_copy(owner: OwnerName, outcome: Outcome) -> Bool {
  any deliver_copy(_, _, recipient, _) returned ended {
    recipient.owner == owner and ended == outcome
  }
}

// Each owner's rules are tried in their own turn, so that other clients are served in between.
// Also returns whether the rules allow an away notice.
fn decide_and_deliver(
  site: Site,
  envelope: Envelope,
  recipient: Recipient,
  header: Header,
  message: [u8],
) -> (Outcome, Bool) {
  spec decided = site.rulebook.decide(recipient.owner, envelope.recipients, header)
  claim before deliver_copy(_, _, _, _, place) { place == decided.place }
  claim result.1 == decided.allows_notice

  decision = site.rulebook.decide(recipient.owner, envelope.recipients, header)
  outcome = deliver_copy(site, envelope, recipient, message, decision.place)
  (outcome, decision.allows_notice)
}

fn deliver_copy(
  site: Site,
  envelope: Envelope,
  recipient: Recipient,
  message: [u8],
  place: Place,
) -> Outcome {
  claim never fails
  claim if result is :stored { drafts.publish returned _ }

  // The copy is tried once, in its owner's folder and against its owner's quota.
  claim store_if_it_fits.calls.size <= 1
  claim before store_if_it_fits(folder, limit, _, body, given_place) {
    folder == site.mailbox(recipient.owner)
      and limit == site.directory.owner(recipient.owner).quota
      and body == message
      and given_place == place
  }

  // The outcome is that attempt's, unless the attempt failed, ran out of time or never had its
  // turn.
  claim (any store_if_it_fits returned ended { ended == result })
    or (result is :not_saved and (in_turn failed _ or in_turn returned none))

  owner = site.directory.owner(recipient.owner)
  head = trace_headers(site, envelope, recipient, Clock.now())
  mailbox = site.mailbox(owner.name)
  ticket = Ticket(mailbox)
  outcome = in_turn(owner, () => {
    maildir.unless_hung(() => store_if_it_fits(mailbox, owner.quota, head, message, place, ticket))
  }) catch e {
    Log.line("can't deliver to {owner.name}: {e}")
    return :not_saved
  }

  outcome else {
    Log.line("can't deliver to {owner.name}: the mailbox stayed busy")
    return :not_saved
  }
}

// Deliveries to a mailbox with a quota take turns, or two could both count on the same free space.
// Returns none if the turn didn't come in time.
fn in_turn(owner: Owner, store: fn() -> Outcome fails io.Error | cores.Interrupted) -> Outcome? {
  if owner.quota is none { return store() }
  slots.run_when_free("mailbox {owner.name}", () => 1, max_wait_for_mailbox, store)
}

fn store_if_it_fits(
  mailbox: Path,
  limit: Size?,
  head: [u8],
  message: [u8],
  place: Place,
  ticket: Ticket,
) -> Outcome {
  // Mail counts as stored only if it was published.
  claim if succeeds and result is :stored { drafts.publish returned _ }

  // It's published once. The only second try is in the inbox, after a folder's new/ refused it.
  claim store_in_folder.calls.size <= 1
  claim drafts.publish.calls.size <= 1 or (drafts.publish.calls.size == 2 and was_refused())
  claim before drafts.publish(_) { not (drafts.publish returned _) }

  // A rule's folder is passed over only if it's broken, and no other folder may be made.
  claim before drafts.stage(_) {
    if place is :folder(_) { store_in_folder returned false }
  }

  claim before drafts.stage_in(_, name, may_make, _, _) {
    if may_make { place is :folder(named) and named == name } else { place is :by_tag(_) }
  }

  // It's written only if it fits beside what was just measured, and refused only if it doesn't.
  claim before drafts.stage(folder, first, rest) {
    folder == mailbox
      and first == head
      and rest == message
      and if limit is some(bytes) {
        any measuring.used_bytes(measured) returned used {
          measured == mailbox and used + head.size + message.size <= bytes
        }
      }
  }

  claim before drafts.stage_in(folder, _, _, first, rest) {
    folder == mailbox
      and first == head
      and rest == message
      and if limit is some(bytes) {
        any measuring.used_bytes(measured) returned used {
          measured == mailbox and used + head.size + message.size <= bytes
        }
      }
  }

  claim if succeeds and result is not :stored {
    limit is some(bytes) and any measuring.used_bytes(measured) returned used {
      measured == mailbox and used + head.size + message.size > bytes
    }
  }

  // A refusal publishes nothing, and is for good only if the copy is over the whole quota.
  claim if succeeds and result is not :stored and limit is some(bytes) {
    drafts.publish never called
      and if head.size + message.size > bytes {
        result is :larger_than_quota
      } else {
        result is :mailbox_full
      }
  }

  // What's published is the draft that was just written, in this mailbox or one of its folders.
  claim before drafts.publish(draft) {
    (draft.is_in(mailbox) and any drafts.stage returned staged { identical(draft, staged) })
      or any drafts.stage_in(_, name, _, _, _) returned staged {
        draft.is_in(maildir.folder_path(mailbox, name)) and identical(draft, staged)
      }
  }

  // A mailbox with a link is neither written in nor called full.
  claim before drafts.create(made) { links.showed_none(made) }
  claim if succeeds { links.showed_none(mailbox) }

  // A link may be made at any time, so they're looked for again after each slow step.
  links.refuse_in_mailbox(mailbox)
  if limit is some(bytes) {
    used = measuring.used_bytes(mailbox, ticket)
    links.refuse_in_mailbox(mailbox)
    if quota.refusal(bytes, used, head.size + message.size) is some(outcome) { return outcome }
  }

  is_filed = match place {
    :inbox => false
    :folder(name) => store_in_folder(mailbox, name, true, head, message)
    :by_tag(tags) => tagged_folder(mailbox, tags) is some(name)
      and store_in_folder(mailbox, name, false, head, message)
  }

  if not is_filed {
    draft = drafts.stage(mailbox, head, message)
    links.refuse_in_mailbox(mailbox)
    drafts.publish(draft)
  }

  :stored
}

spec fn was_refused() -> Bool {
  drafts.publish failed io.Error { reason: :denied | :cross_device, .. }
}

fn tagged_folder(mailbox: Path, tags: [Text]) -> FolderName? {
  existing = maildir.folder_names(mailbox) catch e {
    if is_hang(e) { fail e }
    Log.line("can't list the folders of {mailbox}, so the inbox is used: {e}")
    return none
  }

  folder.picked_by_tag(tags, existing)
}

// Returns false if the folder can't be made or written in. No copy is left there.
fn store_in_folder(
  mailbox: Path,
  name: FolderName,
  may_make: Bool,
  head: [u8],
  message: [u8],
) -> Bool {
  claim if succeeds and result { drafts.publish returned _ }
  claim if succeeds and not result { drafts.stage_in failed _ or was_refused() }

  // A broken folder doesn't cost the copy. Only a hang does, or a broken mailbox, or a failure at
  // the last step.
  claim if fails {
    is_hang returned true
      or links.refuse_in_mailbox(mailbox) failed _
      or (drafts.publish failed _ and not was_refused())
  }

  draft = drafts.stage_in(mailbox, name, may_make, head, message) catch e {
    if is_hang(e) { fail e }
    log_broken_folder(mailbox, name, e)
    return false
  }

  links.refuse_in_mailbox(mailbox)
  drafts.publish(draft) catch io.Error(e) {
    // Only these say that new/ refused the file. After others it may be there, or have been read.
    if e.reason is not (:denied | :cross_device) { fail e }
    log_broken_folder(mailbox, name, e)
    return false
  }

  true
}

fn is_hang(e: io.Error) -> Bool { e.reason is :busy or tasks.is_canceled() }

fn log_broken_folder(mailbox: Path, name: FolderName, e: io.Error) {
  Log.line("can't file in the folder {name} of {mailbox}, so the inbox is used: {e}")
}

// The headers that go above the message (RFC 5321, 4.4). They name no other recipient, since some
// may be blind copies.
fn trace_headers(site: Site, envelope: Envelope, recipient: Recipient, now: Moment) -> Text {
  """
    Return-Path: <{envelope.sender?.text else ""}>
    Delivered-To: {recipient.owner}
    X-Original-To: {recipient.address.text}
    Received: from {envelope.client} by {site.hostname} with LMTP;
    \t{time.format_http(now).trim_suffix("GMT")}+0000

    """
}
