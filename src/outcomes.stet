// Goes from the accepted recipients to the copies that are needed, and from what became of those
// copies back to one reply for each recipient.
import ./directory { OwnerName }
import ./envelope { Recipient }
import ./replies { Reply }

pub table Outcome   | reply: Reply {
  stored            | :delivered
  mailbox_full      | :mailbox_full
  larger_than_quota | :larger_than_quota
  not_saved         | :not_saved
  too_large         | :message_too_large
}

// What became of one owner's copy.
pub data Receipt { owner: OwnerName, outcome: Outcome }

// Returns the first recipient of each owner.
pub fn one_for_each_owner(recipients: [Recipient]) -> List<Recipient> {
  var chosen = List<Recipient>()
  for recipient in recipients {
    if not chosen.any(other => other.owner == recipient.owner) { chosen.push(recipient) }
  }

  chosen
}

pub fn final_replies(recipients: [Recipient], receipts: [Receipt]) -> List<Text> {
  recipients.map(recipient => {
    receipt = receipts.first_where(it => it.owner == recipient.owner)
      else panic("every owner has a receipt")
    receipt.outcome.reply.line_about(recipient.address)
  })
}
