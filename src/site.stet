// What the operator has set up. It's read once, as the server starts.
import ./address { HostName }
import ./directory { Directory, OwnerName }
import ./filing { Rulebook }

// A message is held in memory while it's delivered.
pub type MessageLimit = Int where 1 <= it <= 1 << 30

pub data Site {
  hostname: HostName,
  max_message_bytes: MessageLimit,
  directory: Directory,
  rulebook: Rulebook,
  mail_folder: Path,
  outbox: Path,
}

pub fn Site.mailbox(self, owner: OwnerName) -> Path { "{@mail_folder}/{owner}" }

pub fn Site.mailboxes(self) -> List<Path> { @directory.owner_names().map(owner => @mailbox(owner)) }
