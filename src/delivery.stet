// Puts a message in its recipients' mailboxes.
import tasks
import time
import ./envelope { Envelope, Recipient }
import ./maildir
import ./outcomes { Outcome, Receipt }
import ./site { Site }

// How many of a message's copies are written at once, so that their syncs overlap.
pub const max_copies_at_once = 8

// Returns a receipt for each owner. Whatever happens to one copy, the others are still tried.
pub fn deliver(site: Site, envelope: Envelope, message: [u8]) -> List<Receipt> {
  recipients = outcomes.one_for_each_owner(envelope.recipients)
  tasks.map(recipients, max_tasks: max_copies_at_once, recipient => {
    Receipt { owner: recipient.owner, outcome: deliver_copy(site, envelope, recipient, message) }
  })
}

fn deliver_copy(site: Site, envelope: Envelope, recipient: Recipient, message: [u8]) -> Outcome {
  head = trace_headers(site, envelope, recipient, Clock.now())
  maildir.publish(maildir.stage(site.mailbox(recipient.owner), head, message)) catch e {
    Log.line("can't deliver to {recipient.owner}: {e}")
    return :not_saved
  }

  :stored
}

// The headers that go above the message (RFC 5321, 4.4). They name no other recipient, since some
// may be blind copies.
fn trace_headers(site: Site, envelope: Envelope, recipient: Recipient, now: Moment) -> Text {
  """
    Return-Path: <{envelope.sender?.text else ""}>
    Delivered-To: {recipient.owner}
    X-Original-To: {recipient.address.text}
    Received: from {envelope.client} by {site.hostname} with LMTP;
    \t{time.format_http(now).trim_suffix("GMT")}+0000

    """
}
