// Copies the mail of owners who are away to their stand-ins.
import ./delivery
import ./directory { Directory, OwnerName }
import ./envelope { Envelope, Recipient }
import ./header { Header }
import ./message { Message }
import ./outcomes { Outcome, Receipt }
import ./site { Site }
import ./storing

// An owner who is away, and their stand-in with the address that the owner was written to at.
data Handover { away_owner: OwnerName, to: Recipient }

// `receipts` are for the recipients' own copies. Nothing is returned, so no reply or notice can
// depend on a stand-in's copy.
pub fn hand_over(
  site: Site,
  envelope: Envelope,
  edit message: Message,
  receipts: [Receipt],
  arrived: Moment,
) {
  claim never fails

  // What's copied is this message, unless it's spam, and the rules see its own envelope.
  claim before delivery.deliver_to_each(given_site, given_envelope, _, given) {
    identical(given_site, site)
      and given_envelope == envelope
      and given.bytes == old message.bytes
      and not Header.read(given.bytes).is_spam
  }

  // A copy is only for the stand-in of an owner who got it while away, under that owner's address.
  claim before delivery.deliver_to_each(_, _, copies, _) {
    every to in copies {
      any it in receipts {
        stand_in_for(site.directory, it, arrived) == to.owner
          and envelope.recipients.has(Recipient { address: to.address, owner: it.owner })
      }
    }
  }

  // Nobody is tried twice, whether as a stand-in or as a recipient.
  claim delivery.deliver_to_each.calls.size <= 1
  claim before delivery.deliver_to_each(_, _, copies, _) {
    every i, to in copies {
      (every it in receipts { it.owner != to.owner })
        and every j in 0..i { copies[j].owner != to.owner }
    }
  }

  // Each of those stand-ins has the message, unless it's spam or the log names them both.
  claim every it in receipts {
    if stand_in_for(site.directory, it, arrived) is some(stand_in) {
      Header.read(old message.bytes).is_spam
        or (any own in receipts { own.owner == stand_in and own.outcome is :stored })
        or storing.became_of_copy(stand_in, :stored)
        or log_left_out(it.owner, stand_in) called
    }
  }

  claim never uses files except [delivery.deliver_to_each]

  due = handovers(site.directory, envelope.recipients, receipts, arrived)
  if due.is_empty() or message.is_spam() { return }

  // Nobody gets two copies, so a stand-in who is a recipient too has only their own.
  needed = outcomes.one_for_each_owner(due.map(it => copy it.to))
    .filter(stand_in => not receipts.any(it => it.owner == stand_in.owner))
  copied = delivery.deliver_to_each(site, envelope, needed, edit message)
  log_missing(due, receipts + copied)
}

spec fn stand_in_for(directory: Directory, receipt: Receipt, arrived: Moment) -> OwnerName? {
  if receipt.outcome is :stored { directory.stand_in(receipt.owner, arrived) } else { none }
}

fn handovers(
  directory: Directory,
  recipients: [Recipient],
  receipts: [Receipt],
  arrived: Moment,
) -> List<Handover> {
  claim every handover in result {
    recipients.has(Recipient { address: handover.to.address, owner: handover.away_owner })
      and any it in receipts {
        it.owner == handover.away_owner
          and stand_in_for(directory, it, arrived) == handover.to.owner
      }
  }

  claim every it in receipts {
    if stand_in_for(directory, it, arrived) is some(stand_in) {
      any handover in result {
        handover.away_owner == it.owner and handover.to.owner == stand_in
      }
    }
  }

  var due = List<Handover>()
  for receipt in receipts {
    if receipt.outcome is :stored and directory.stand_in(receipt.owner, arrived) is some(stand_in) {
      first = recipients.first_where(it => it.owner == receipt.owner)
        else panic("only a recipient has a receipt")
      due.push(Handover { away_owner: receipt.owner, to: Recipient { ..first, owner: stand_in } })
    }
  }

  due
}

fn log_missing(due: [Handover], receipts: [Receipt]) {
  claim every handover in due {
    (any it in receipts { it.owner == handover.to.owner and it.outcome is :stored })
      or log_left_out(handover.away_owner, handover.to.owner) called
  }

  for handover in due {
    receipt = receipts.first_where(it => it.owner == handover.to.owner)
      else panic("every stand-in has a receipt")
    if receipt.outcome is not :stored {
      log_left_out(handover.away_owner, handover.to.owner, receipt.outcome)
    }
  }
}

fn log_left_out(owner: OwnerName, stand_in: OwnerName, outcome: Outcome) {
  claim Log.line called

  Log.line("can't copy the mail of {owner} to the stand-in {stand_in}: {reason(outcome)}")
}

table reason(outcome: Outcome) -> Literal {
  :mailbox_full      => "the mailbox is full"
  :larger_than_quota => "it's larger than the whole quota"
  else               => "it couldn't be written"
}
