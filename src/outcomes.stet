// Goes from the accepted recipients to the copies that are needed, and from what became of those
// copies back to one reply for each recipient.
import ./directory { OwnerName }
import ./envelope { Recipient }
import ./replies { Reply }

pub table Outcome   | reply: Reply {
  stored            | :delivered
  mailbox_full      | :mailbox_full
  larger_than_quota | :larger_than_quota
  not_saved         | :not_saved
  too_large         | :message_too_large
}

// The gateway drops its own copy when it sees a 250, so only stored mail gets one.
claim every outcome: Outcome { (outcome.reply.code < 400) == (outcome is :stored) }

// What became of one owner's copy, and whether the rule that filed it allows an away notice.
pub data Receipt { owner: OwnerName, outcome: Outcome, allows_notice: Bool = true }

// Returns the first recipient of each owner.
pub fn one_for_each_owner(recipients: [Recipient]) -> List<Recipient> {
  // Everyone who was written to is chosen exactly once, and nobody else is.
  claim every recipient in recipients {
    any it in result { it.owner == recipient.owner }
  }

  claim every i in 0..result.size {
    every j in 0..i { result[i].owner != result[j].owner }
  }

  claim every it in result { recipients.has(it) }

  var chosen = List<Recipient>()
  for recipient in recipients {
    if not chosen.any(other => other.owner == recipient.owner) { chosen.push(recipient) }
  }

  chosen
}

pub fn final_replies(recipients: [Recipient], receipts: [Receipt]) -> List<Text> {
  // The replies match the recipients in number and order, and each is about that owner's copy.
  claim result.size == recipients.size
  claim every i, recipient in recipients {
    any receipt in receipts {
      receipt.owner == recipient.owner
        and result[i] == receipt.outcome.reply.line_about(recipient.address)
    }
  }

  recipients.map(recipient => {
    receipt = receipts.first_where(it => it.owner == recipient.owner)
      else panic("every owner has a receipt")
    receipt.outcome.reply.line_about(recipient.address)
  })
}
