// Schedules all of a message's copies, and decides where each one goes. storing.stet stores each.
import semaphore
import tasks
import ./envelope { Envelope, Recipient }
import ./header { Header }
import ./message { Message }
import ./outcomes { Receipt }
import ./site { Site }
import ./storing { became_of_copy, deliver_copy }

// How many of a message's copies are written at once, so that their syncs overlap. More are only
// if they'd otherwise start too late.
pub const max_copies_at_once = 8

// Every copy has started by then, which leaves it time to wait for its mailbox and for the disk.
const latest_start = 6m

shared port Writers = semaphore.Semaphore

// Returns a receipt for each owner. Whatever happens to one copy, the others are still tried.
pub fn deliver(site: Site, envelope: Envelope, edit message: Message) -> List<Receipt> {
  claim every recipient in envelope.recipients {
    any it in result { it.owner == recipient.owner }
  }

  claim every i in 0..result.size {
    every j in 0..i { result[i].owner != result[j].owner }
  }

  // A receipt says what became of its own owner's copy.
  claim every it in result { became_of_copy(it.owner, it.outcome) }

  // There are no more attempts than receipts, and no receipt for anyone else.
  claim succeeds and deliver_copy.calls.size == result.size
  claim every it in result {
    any recipient in envelope.recipients { recipient.owner == it.owner }
  }

  claim before deliver_copy(given_site, _, recipient, body) {
    identical(given_site, site) and envelope.recipients.has(recipient) and body == old message.bytes
  }

  // Each copy goes where the rules say for its own owner, and that settles its notice too.
  claim before decide_and_deliver(_, given_envelope, _, given) {
    given_envelope == envelope and given.bytes == old message.bytes
  }

  claim every it in result {
    any decide_and_deliver returned receipt { receipt == it }
  }

  claim message.bytes == old message.bytes
  claim never uses files except [deliver_copy]

  deliver_to_each(site, envelope, outcomes.one_for_each_owner(envelope.recipients), edit message)
}

// Tries one copy for each of `recipients`. Only those in the envelope count for `to` and for tags.
pub fn deliver_to_each(
  site: Site,
  envelope: Envelope,
  recipients: [Recipient],
  edit message: Message,
) -> List<Receipt> {
  claim result.size == recipients.size
  claim every i, it in recipients { result[i].owner == it.owner }
  claim every it in result { became_of_copy(it.owner, it.outcome) }
  claim succeeds and deliver_copy.calls.size == recipients.size
  claim before deliver_copy(given_site, _, recipient, body) {
    identical(given_site, site) and recipients.has(recipient) and body == old message.bytes
  }

  claim before decide_and_deliver(_, given_envelope, recipient, given) {
    given_envelope == envelope
      and given.bytes == old message.bytes
      and is_ready_for(site, recipient, given)
  }

  claim message.bytes == old message.bytes

  if recipients.any(it => site.rulebook.has_rules_for(it.owner)) { message.read_header() }

  // The stand-ins' copies have only the time that the recipients' own have left them.
  last_start = min(latest_start, tasks.deadline_left() / 3 * 2)
  with Writers = semaphore.Semaphore.new(max_copies_at_once) {
    tasks.map_index(recipients.size, at => {
      // The copies' times are spread out, or a disk that's only slow would be swamped.
      patience = last_start * at / recipients.size
      deliver_when_permitted(site, envelope, recipients[at], message, patience)
    })
  }
}

// Mailboxes that hang may hold every permit, so a copy goes ahead without one when its time comes.
fn deliver_when_permitted(
  site: Site,
  envelope: Envelope,
  recipient: Recipient,
  message: Message,
  patience: Duration,
) -> Receipt {
  claim result.owner == recipient.owner

  semaphore.with_permit(
    Writers,
    patience,
    () => decide_and_deliver(site, envelope, recipient, message),
  ) catch _ {
    decide_and_deliver(site, envelope, recipient, message)
  }
}

// The header has been read if this owner's rules need it.
spec fn is_ready_for(site: Site, recipient: Recipient, message: Message) -> Bool {
  message.header is not none or not site.rulebook.has_rules_for(recipient.owner)
}

// Each owner's rules are tried in their own turn, so that other clients are served in between.
fn decide_and_deliver(
  site: Site,
  envelope: Envelope,
  recipient: Recipient,
  message: Message,
) -> Receipt {
  spec decided =
    site.rulebook.decide(recipient.owner, envelope.recipients, Header.read(message.bytes))
  claim before deliver_copy(_, _, _, _, place) {
    if is_ready_for(site, recipient, message) { place == decided.place }
  }

  claim if is_ready_for(site, recipient, message) { result.allows_notice == decided.allows_notice }
  claim result.owner == recipient.owner

  decision = match message.header {
    some(header) => site.rulebook.decide(recipient.owner, envelope.recipients, header)
    none => site.rulebook.decide_without_rules(recipient.owner, envelope.recipients)
  }

  outcome = deliver_copy(site, envelope, recipient, message.bytes, decision.place)
  Receipt { owner: recipient.owner, outcome, allows_notice: decision.allows_notice }
}
