// Tells mail that a person wrote from mail that a program sent (RFC 3834, RFC 5230). When in doubt,
// it's automatic, since a missing away notice does less harm than a mail loop.
import extra/mime
import ./address { Address }
import ./fields { is_spam_mark, without_comments }
import ./signs { belongs_to_robot, marks_automatic }

const robot_names: [Str; 10] = [
  "mailer-daemon", "postmaster", "listserv", "majordomo", "bounce", "bounces", "noreply",
  "no-reply", "donotreply", "do-not-reply",
]

// A message that a person wrote. Only `personal_mail` can make one.
pub type PersonalMail {
  pub readonly sender: Address,
  pub readonly addressees: List<Address>,  // those that its header names
  pub readonly message_id: Text?,
}
  claim not belongs_to_robot(@sender, @sender.unsigned())

// Returns none if the message is automatic.
pub fn personal_mail(sender: Address?, message: [u8]) -> PersonalMail? {
  // A bounce has no sender.
  claim if result is some(mail) { sender == mail.sender }

  // It's personal exactly when it has none of the signs of automatic mail.
  claim (result is not none)
    == (sender is some(address)
      and not belongs_to_robot(address, address.unsigned())
      and fields.read_all(message) is some(header)
      and header.content_type() != "multipart/report"
      and (every field in header.fields() {
        not marks_automatic(field.name, field.unfolded_value())
      })
      and every value in header.get_all("From") { names_only_people(value) })

  from = try sender
  headers = try fields.read_all(message)
  if is_robot(from) or is_marked_automatic(headers) { return none }
  if not headers.get_all("From").all(value => names_only_people(value)) { return none }

  PersonalMail {
    sender: from,
    addressees: addresses_in(headers, ["To", "Cc", "Bcc", "Resent-To", "Resent-Cc", "Resent-Bcc"]),
    message_id: mime.parse_message_ids(headers.get("Message-ID") else []).first(),
  }
}

fn is_robot(sender: Address) -> Bool {
  claim result == belongs_to_robot(sender, sender.unsigned())

  name = sender.unsigned().local.cut('+').0.replace("_", "-").replace(".", "-")
  sender.domain.is_empty()
    or robot_names.any(
      robot => name == robot or name.starts_with("{robot}-") or name.ends_with("-{robot}")
    )
    or name.starts_with("owner-")
    or name.ends_with("-owner")
    or name.ends_with("-request")
}

// An author who can't be read may be a robot, as in a bounce's "Mail Delivery System <>".
fn names_only_people(from: [u8]) -> Bool {
  claim result
    == (mime.parse_mailboxes_strict(from) returns named
      and named.size > 0
      and every author in named {
        Address.parse(author.address) is some(it) and not belongs_to_robot(it, it.unsigned())
      })

  authors = mime.parse_mailboxes_strict(from) catch _ { return false }
  not authors.is_empty()
    and authors.all(author => Address.parse(author.address) is some(it) and not is_robot(it))
}

fn is_marked_automatic(headers: mime.Headers) -> Bool {
  headers.content_type() == "multipart/report"
    or headers.fields().any(field => is_mark(field.name, field.unfolded_value()))
}

fn is_mark(field: Str, value: [u8]) -> Bool {
  claim result == marks_automatic(field, value)

  if is_spam_mark(field, value) { return true }

  name = field.lower_ascii()
  plain = without_comments(value.lower_ascii())
  words = plain.words().list()
  match name {
    "auto-submitted" => words is not ["no"]
    "precedence" | "x-precedence" =>
      words.any(word => word is "bulk" | "list" | "junk" | "auto_reply")
    "x-auto-response-suppress" => words.any(word => word is "all" | "oof" | "autoreply")
    // Spam begins with "yes". A later one is too doubtful to file mail by, but stops a notice.
    "x-spam-flag" => words.any(word => word == "yes")
    "content-type" => words is ["multipart/report", ..]  // `content_type` reads only the first.
    "x-autoreply" | "x-autorespond" | "x-failed-recipients" | "mailing-list" => true
    else => name.starts_with("list-")
  }
}

fn addresses_in(headers: mime.Headers, names: [Str]) -> List<Address> {
  names
    .flat_map(name => headers.get_all(name))
    .flat_map(value => mime.parse_mailboxes_lossy(value))
    .filter_map(mailbox => Address.parse(mailbox.address))
}
