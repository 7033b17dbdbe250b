// Stores one owner's copy of a message, if it fits in their quota.
import cores
import io
import time
import server/slots
import ./directory { Owner, OwnerName }
import ./drafts
import ./envelope { Envelope, Recipient }
import ./filing { Place }
import ./known_sizes { Ticket }
import ./links
import ./maildir
import ./measuring
import ./outcomes { Outcome }
import ./placing
import ./quota
import ./site { Site }

const max_wait_for_mailbox = 30s

pub spec fn became_of_copy(owner: OwnerName, outcome: Outcome) -> Bool {
  any deliver_copy(_, _, recipient, _) returned ended {
    recipient.owner == owner and ended == outcome
  }
}

pub fn deliver_copy(
  site: Site,
  envelope: Envelope,
  recipient: Recipient,
  message: [u8],
  place: Place,
) -> Outcome {
  claim never fails
  claim if result is :stored { drafts.publish returned _ }

  // The copy is tried once, in its owner's mailbox and against its owner's quota.
  claim store_if_it_fits.calls.size <= 1
  claim before store_if_it_fits(given_mailbox, limit, _, body, given_place) {
    given_mailbox == site.mailbox(recipient.owner)
      and limit == site.directory.owner(recipient.owner).quota
      and body == message
      and given_place == place
  }

  // The outcome is that attempt's, unless the attempt failed, ran out of time or never had its
  // turn.
  claim (any store_if_it_fits returned ended { ended == result })
    or (result is :not_saved and (in_turn failed _ or in_turn returned none))

  owner = site.directory.owner(recipient.owner)
  head = trace_headers(site, envelope, recipient, Clock.now())
  mailbox = site.mailbox(owner.name)
  ticket = Ticket(mailbox)
  outcome = in_turn(owner, () => {
    maildir.unless_hung(() => store_if_it_fits(mailbox, owner.quota, head, message, place, ticket))
  }) catch e {
    Log.line("can't deliver to {owner.name}: {e}")
    return :not_saved
  }

  outcome else {
    Log.line("can't deliver to {owner.name}: the mailbox stayed busy")
    return :not_saved
  }
}

// Deliveries to a mailbox with a quota take turns, or two could both count on the same free space.
// Returns none if the turn didn't come in time.
fn in_turn(owner: Owner, store: fn() -> Outcome fails io.Error | cores.Interrupted) -> Outcome? {
  if owner.quota is none { return store() }
  slots.run_when_free("mailbox {owner.name}", () => 1, max_wait_for_mailbox, store)
}

fn store_if_it_fits(
  mailbox: Path,
  limit: Size?,
  head: [u8],
  message: [u8],
  place: Place,
  ticket: Ticket,
) -> Outcome {
  spec size = head.size + message.size

  // Mail counts as stored only if it was published, and it's placed once, as it was given.
  claim if succeeds and result is :stored { drafts.publish returned _ }
  claim placing.place_copy.calls.size <= 1
  claim before placing.place_copy(_, given_place, _, _) { given_place == place }

  // It's written only if it fits beside what was just measured.
  claim before drafts.stage(given_mailbox, _, first, rest) {
    given_mailbox == mailbox
      and first == head
      and rest == message
      and if limit is some(bytes) {
        any measuring.used_bytes(measured) returned used {
          measured == mailbox and used + size <= bytes
        }
      }
  }

  // It's refused only if it doesn't fit. That publishes nothing, and is for good only if the copy
  // is over the whole quota.
  claim if succeeds and result is not :stored {
    limit is some(bytes)
      and (any measuring.used_bytes(measured) returned used {
        measured == mailbox and used + size > bytes
      })
      and drafts.publish never called
      and if size > bytes { result is :larger_than_quota } else { result is :mailbox_full }
  }

  // A mailbox with a link is neither written in nor called full.
  claim before drafts.create(made) { links.showed_none(made) }
  claim if succeeds { links.showed_none(mailbox) }

  // A link may be made at any time, so they're looked for again after each slow step.
  links.refuse_in_mailbox(mailbox)
  if limit is some(bytes) {
    used = measuring.used_bytes(mailbox, ticket)
    links.refuse_in_mailbox(mailbox)
    if quota.refusal(bytes, used, head.size + message.size) is some(outcome) { return outcome }
  }

  placing.place_copy(mailbox, place, head, message)
  :stored
}

// The headers that go above the message (RFC 5321, 4.4). They name no other recipient, since some
// may be blind copies.
fn trace_headers(site: Site, envelope: Envelope, recipient: Recipient, now: Moment) -> Text {
  """
    Return-Path: <{envelope.sender?.text else ""}>
    Delivered-To: {recipient.owner}
    X-Original-To: {recipient.address.text}
    Received: from {envelope.client} by {site.hostname} with LMTP;
    \t{time.format_http(now).trim_suffix("GMT")}+0000

    """
}
