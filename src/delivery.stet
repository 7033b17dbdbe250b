// Schedules all of a message's copies, and decides where each one goes. storing.stet stores each.
import semaphore
import tasks
import ./envelope { Envelope, Recipient }
import ./header { Header }
import ./outcomes { Receipt }
import ./site { Site }
import ./storing { became_of_copy, deliver_copy }

// How many of a message's copies are written at once, so that their syncs overlap. More are only
// if they'd otherwise start too late.
pub const max_copies_at_once = 8

// Every copy has started by then, which leaves it time to wait for its mailbox and for the disk.
const latest_start = 6m

shared port Writers = semaphore.Semaphore

// Returns a receipt for each owner. Whatever happens to one copy, the others are still tried.
pub fn deliver(site: Site, envelope: Envelope, message: [u8]) -> List<Receipt> {
  claim every recipient in envelope.recipients {
    any it in result { it.owner == recipient.owner }
  }

  claim every i in 0..result.size {
    every j in 0..i { result[i].owner != result[j].owner }
  }

  // A receipt says what became of its own owner's copy.
  claim every it in result { became_of_copy(it.owner, it.outcome) }

  // There are no more attempts than receipts, and no receipt for anyone else.
  claim succeeds and deliver_copy.calls.size == result.size
  claim every it in result {
    any recipient in envelope.recipients { recipient.owner == it.owner }
  }

  claim before deliver_copy(given_site, _, recipient, body) {
    identical(given_site, site) and envelope.recipients.has(recipient) and body == message
  }

  // Each copy goes where the rules say for its own owner, and that settles its notice too.
  claim before decide_and_deliver(_, given_envelope, recipient, given_header, _) {
    given_envelope == envelope
      and if site.rulebook.has_rules_for(recipient.owner) {
        identical(given_header, Header.read(message))
      }
  }

  claim every it in result {
    any decide_and_deliver returned receipt { receipt == it }
  }

  claim never uses files except [deliver_copy]

  recipients = outcomes.one_for_each_owner(envelope.recipients)
  deliver_to_each(site, envelope, recipients, header_for(site, recipients, message), message)
}

// Tries one copy for each of `recipients`. Only those in the envelope count for `to` and for tags.
pub fn deliver_to_each(
  site: Site,
  envelope: Envelope,
  recipients: [Recipient],
  header: Header,
  message: [u8],
) -> List<Receipt> {
  claim result.size == recipients.size
  claim every i, it in recipients { result[i].owner == it.owner }
  claim every it in result { became_of_copy(it.owner, it.outcome) }
  claim succeeds and deliver_copy.calls.size == recipients.size
  claim before deliver_copy(given_site, _, recipient, body) {
    identical(given_site, site) and recipients.has(recipient) and body == message
  }

  claim before decide_and_deliver(_, given_envelope, _, given_header, _) {
    given_envelope == envelope and identical(given_header, header)
  }

  // The stand-ins' copies have only the time that the recipients' own have left them.
  last_start = min(latest_start, tasks.deadline_left() / 3 * 2)
  with Writers = semaphore.Semaphore.new(max_copies_at_once) {
    tasks.map_index(recipients.size, at => {
      // Mailboxes that hang may hold every permit, so a copy goes ahead without one when its time
      // comes. Those times are spread out, or a disk that's only slow would be swamped.
      patience = last_start * at / recipients.size
      recipient = recipients[at]
      semaphore.with_permit(
        Writers,
        patience,
        () => decide_and_deliver(site, envelope, recipient, header, message),
      ) catch _ {
        decide_and_deliver(site, envelope, recipient, header, message)
      }
    })
  }
}

// Where nobody has rules, the header needn't be read.
fn header_for(site: Site, recipients: [Recipient], message: [u8]) -> Header {
  has_rules = recipients.any(it => site.rulebook.has_rules_for(it.owner))
  if has_rules { Header.read(message) } else { Header {} }
}

// Each owner's rules are tried in their own turn, so that other clients are served in between.
fn decide_and_deliver(
  site: Site,
  envelope: Envelope,
  recipient: Recipient,
  header: Header,
  message: [u8],
) -> Receipt {
  spec decided = site.rulebook.decide(recipient.owner, envelope.recipients, header)
  claim before deliver_copy(_, _, _, _, place) { place == decided.place }
  claim result.owner == recipient.owner and result.allows_notice == decided.allows_notice

  decision = site.rulebook.decide(recipient.owner, envelope.recipients, header)
  outcome = deliver_copy(site, envelope, recipient, message, decision.place)
  Receipt { owner: recipient.owner, outcome, allows_notice: decision.allows_notice }
}
