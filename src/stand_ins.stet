// Copies the mail of owners who are away to their stand-ins.
import ./delivery
import ./directory { Directory, OwnerName }
import ./envelope { Envelope, Recipient }
import ./header { Header }
import ./outcomes { Outcome, Receipt }
import ./site { Site }

// An owner who is away, and their stand-in with the address that the owner was written to at.
data Handover { away_owner: OwnerName, to: Recipient }

// `receipts` are for the recipients' own copies. Nothing is returned, so no reply or notice can
// depend on a stand-in's copy.
pub fn hand_over(
  site: Site,
  envelope: Envelope,
  message: [u8],
  receipts: [Receipt],
  arrived: Moment,
) {
  due = handovers(site.directory, envelope.recipients, receipts, arrived)
  if due.is_empty() { return }

  header = Header.read(message)
  if header.is_spam { return }

  // Nobody gets two copies, so a stand-in who is a recipient too has only their own.
  needed = outcomes.one_for_each_owner(due.map(it => copy it.to))
    .filter(stand_in => not receipts.any(it => it.owner == stand_in.owner))
  copied = delivery.deliver_to_each(site, envelope, needed, header, message)
  log_missing(due, receipts + copied)
}

fn handovers(
  directory: Directory,
  recipients: [Recipient],
  receipts: [Receipt],
  arrived: Moment,
) -> List<Handover> {
  var due = List<Handover>()
  for receipt in receipts {
    if receipt.outcome is :stored and directory.stand_in(receipt.owner, arrived) is some(stand_in) {
      first = recipients.first_where(it => it.owner == receipt.owner)
        else panic("only a recipient has a receipt")
      due.push(Handover { away_owner: receipt.owner, to: Recipient { ..first, owner: stand_in } })
    }
  }

  due
}

fn log_missing(due: [Handover], receipts: [Receipt]) {
  for handover in due {
    receipt = receipts.first_where(it => it.owner == handover.to.owner)
      else panic("every stand-in has a receipt")
    if receipt.outcome is not :stored {
      log_left_out(handover.away_owner, handover.to.owner, receipt.outcome)
    }
  }
}

fn log_left_out(owner: OwnerName, stand_in: OwnerName, outcome: Outcome) {
  Log.line("can't copy the mail of {owner} to the stand-in {stand_in}: {reason(outcome)}")
}

table reason(outcome: Outcome) -> Literal {
  :mailbox_full      => "the mailbox is full"
  :larger_than_quota => "it's larger than the whole quota"
  else               => "it couldn't be written"
}
