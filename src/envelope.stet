// Who a message is from and who it's for, as the gateway gave them.
import ./address { Address, HostName }
import ./directory { OwnerName }

pub data Recipient { address: Address, owner: OwnerName }

pub data Envelope {
  client: HostName,
  sender: Address?,                  // none for a bounce
  recipients: List<Recipient> = [],  // the accepted ones, in order, with any repeats
}
