// Decides which of a message's owners owe its sender an away notice, and puts those in the outbox.
import codec
import tasks
import server/rules
import server/saved_state
import ./address { Address }
import ./automatic { PersonalMail }
import ./away { Away }
import ./delivery
import ./directory { Directory, Owner }
import ./history { database, History }
import ./maildir
import ./outcomes { Receipt }
import ./site { Site }

// A notice that fails is logged, and changes nothing about the delivery.
pub fn answer(site: Site, sender: Address?, message: [u8], receipts: [Receipt]) {
  // A bounce is never answered, and nor is anything else that was found to be automatic.
  claim if sender is none { send_if_due never called }
  claim before send_if_due(_, _, _, answered, _) {
    automatic.personal_mail(sender, message) == answered
  }

  // The quiet period is looked up by the sender's key, and is as long as the config says.
  claim before send_if_due(outbox, owner, away, answered, key) {
    outbox == site.outbox
      and identical(owner, site.directory.owner(owner.name))
      and owner.away == away
      and key == sender_key(site.directory, answered.sender)
  }

  now = Clock.now()
  absent = receipts
    .filter(receipt => receipt.outcome is :stored)
    .map(receipt => site.directory.owner(receipt.owner))
    .filter(owner => owner.away is some(away) and away.covers(now))
  if absent.is_empty() { return }

  mail = automatic.personal_mail(sender, message) else return
  addressed = Set.of(mail.addressees.filter_map(address => site.directory.resolve(address)))
  from = sender_key(site.directory, mail.sender)
  _ = tasks.map(absent, max_tasks: delivery.max_copies_at_once, owner => {
    // Mail whose header doesn't name the owner came through a list, or is a blind copy.
    if owner.away is some(away) and addressed.has(owner.name) and from != Text(owner.name) {
      send_if_due(site.outbox, owner, away, mail, from) catch e {
        Log.line("can't write {owner.name}'s away notice: {e}")
      }
    }
  })
}

// One key for all the addresses that are known to be one sender's.
fn sender_key(directory: Directory, sender: Address) -> Text {
  unsigned = sender.unsigned()
  owner = directory.resolve(sender) else directory.resolve(unsigned)
  if owner is some(name) { Text(name) } else { unsigned.untagged_key() }
}

fn send_if_due(outbox: Path, owner: Owner, away: Away, mail: PersonalMail, from: Str) {
  // A notice is published only once the store has saved the start of its quiet period.
  claim before maildir.publish(_) {
    saved_state.Database<History>.change<Bool>(_, _) returned true and History.record returned true
  }

  // That period is this owner's, for this sender, and it lets one notice out.
  claim before History.record(_, recorded, _, days) {
    recorded.0 == Text(owner.name) and recorded.1 == from and days == away.quiet_days
  }

  claim maildir.publish.calls.size <= 1
  claim never uses saved_state.Tx.rollback
  claim never uses saved_state.Tx.dry_run

  // What's published in the outbox is this owner's notice about this message.
  claim before maildir.stage(folder, head, rest) {
    folder == outbox
      and rest.size == 0
      and any Away.notice(used, author, answered, _, _) returned some(notice) {
        used == away
          and identical(author, owner.address)
          and answered == mail
          and head == notice.bytes
      }
  }

  claim before maildir.publish(published) {
    any maildir.stage returned staged { identical(published, staged) }
  }

  pair: history.Pair = (Text(owner.name), copy from)
  if not database.state().is_due(pair, Clock.now(), away.quiet_days) { return }

  // The notice is written before it's recorded, so a full outbox doesn't start a quiet period. It's
  // published last, so a crash can lose it but can't repeat it.
  text = away.notice(owner.address, mail, Clock.now(), codec.hex(Random.bytes(16))) else return
  draft = maildir.unless_hung(() => maildir.stage(outbox, text, []))
  is_due =
    database.change(rules.no_caller(), (state, tx) => state.record(pair, tx.now, away.quiet_days))
  if is_due { maildir.publish(draft) }
}
