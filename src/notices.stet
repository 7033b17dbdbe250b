// Decides which of a message's owners owe its sender an away notice, and puts those in the outbox.
import codec
import tasks
import server/rules
import server/saved_state
import ./address { Address }
import ./automatic { PersonalMail }
import ./away { Away }
import ./delivery
import ./directory { Directory, Owner, OwnerName }
import ./drafts
import ./history { database, History }
import ./maildir
import ./outcomes { Receipt }
import ./site { Site }

pub fn answer(site: Site, sender: Address?, message: [u8], receipts: [Receipt]) {
  // A bounce is never answered, and nor is any other automatic mail.
  claim if sender is none { send_if_due never called }
  claim before send_if_due(_, _, _, answered, _) {
    automatic.personal_mail(sender, message) == answered
  }

  // A notice is tried only for an owner who should answer, and under the sender's one key.
  claim before answer_for(given_site, owner, answered, key) {
    identical(given_site, site)
      and key == sender_key(site.directory, answered.sender)
      and any Clock.now returned time {
        any it in receipts {
          it.owner == owner and should_answer(site.directory, it, answered, key, time)
        }
      }
  }

  // And it's tried for every such owner.
  claim if automatic.personal_mail(sender, message) is some(personal) {
    key = sender_key(site.directory, personal.sender)
    any Clock.now returned time {
      every it in receipts {
        not should_answer(site.directory, it, personal, key, time)
          or answer_for(name: it.owner) called
      }
    }
  }

  // Most mail has no owner who is away, and then its header needn't be read.
  now = Clock.now()
  if not receipts.any(it => arrived_while_away(site.directory, it, now)) { return }

  mail = automatic.personal_mail(sender, message) else return
  from = sender_key(site.directory, mail.sender)
  answer_for_each(site, answering_owners(site.directory, receipts, mail, from, now), mail, from)
}

// The owner got the mail, is away, is named in its header and didn't send it, and the rule that
// filed it doesn't forbid a notice.
spec fn should_answer(
  directory: Directory,
  receipt: Receipt,
  mail: PersonalMail,
  from: Str,
  now: Moment,
) -> Bool {
  receipt.outcome is :stored
    and receipt.allows_notice
    and directory.away(receipt.owner) is some(away)
    and away.covers(now)
    and (any address in mail.addressees { directory.resolve(address) == receipt.owner })
    and from != Text(receipt.owner)
}

fn arrived_while_away(directory: Directory, receipt: Receipt, now: Moment) -> Bool {
  receipt.outcome is :stored
    and directory.owner(receipt.owner).away is some(away)
    and away.covers(now)
}

fn answering_owners(
  directory: Directory,
  receipts: [Receipt],
  mail: PersonalMail,
  from: Str,
  now: Moment,
) -> List<OwnerName> {
  claim every name in result {
    any it in receipts {
      it.owner == name and should_answer(directory, it, mail, from, now)
    }
  }

  claim every it in receipts {
    if should_answer(directory, it, mail, from, now) { result.has(it.owner) }
  }

  // Mail whose header doesn't name the owner came through a list, or is a blind copy.
  addressed = Set.of(mail.addressees.filter_map(address => directory.resolve(address)))
  var names = List<OwnerName>()
  for it in receipts {
    if arrived_while_away(directory, it, now)
        and it.allows_notice
        and addressed.has(it.owner)
        and from != Text(it.owner) {
      names.push(it.owner)
    }
  }

  names
}

fn answer_for_each(site: Site, names: [OwnerName], mail: PersonalMail, from: Str) {
  claim every it in names { answer_for(name: it) called }

  _ = tasks.map(names, max_tasks: delivery.max_copies_at_once, name => {
    answer_for(site, name, mail, from)
  })
}

// A notice that fails is logged, and changes nothing about the delivery or the other notices.
fn answer_for(site: Site, name: OwnerName, mail: PersonalMail, from: Str) {
  claim never fails

  // The notice and its quiet period are the ones that the config gives this owner.
  claim send_if_due called
  claim before send_if_due(outbox, author, settings, answered, key) {
    outbox == site.outbox
      and identical(author, site.directory.owner(name))
      and author.name == name
      and author.away == settings
      and answered == mail
      and key == from
  }

  owner = site.directory.owner(name)
  away = owner.away else panic("only an owner who is away answers")
  send_if_due(site.outbox, owner, away, mail, from) catch e {
    Log.line("can't write {name}'s away notice: {e}")
  }
}

// One key for all the addresses that are known to be one sender's.
fn sender_key(directory: Directory, sender: Address) -> Text {
  unsigned = sender.unsigned()
  if directory.resolve(unsigned) is some(name) { Text(name) } else { unsigned.untagged_key() }
}

fn send_if_due(outbox: Path, owner: Owner, away: Away, mail: PersonalMail, from: Str) {
  // A notice is published only once the store has saved the start of its quiet period.
  claim before drafts.publish(_) {
    saved_state.Database<History>.change<Bool>(_, _) returned true and History.record returned true
  }

  // That period is this owner's, for this sender, and it lets one notice out.
  claim before History.record(_, recorded, _, days) {
    recorded.0 == Text(owner.name) and recorded.1 == from and days == away.quiet_days
  }

  claim drafts.publish.calls.size <= 1
  claim never uses saved_state.Tx.rollback
  claim never uses saved_state.Tx.dry_run

  // What's published in the outbox is this owner's notice about this message.
  claim before drafts.stage(given_outbox, target, head, rest) {
    given_outbox == outbox
      and target is :top
      and rest.size == 0
      and any Away.notice(used, author, answered, _, _) returned some(notice) {
        used == away
          and identical(author, owner.address)
          and answered == mail
          and head == notice.bytes
      }
  }

  claim before drafts.publish(published) {
    any drafts.stage returned staged { identical(published, staged) }
  }

  // A notice is published unless the record says that none is due, the sender's address isn't safe
  // to write to, or the disk or the store fails.
  claim if succeeds {
    drafts.publish returned _
      or (any History.is_due(_, _, time, _) returned false {
        any Clock.now returned told { told == time }
      })
      or History.record returned false
      or Away.notice returned none
  }

  claim before History.is_due(_, asked, _, days) {
    asked.0 == Text(owner.name) and asked.1 == from and days == away.quiet_days
  }

  claim if fails {
    maildir.unless_hung failed _ or saved_state.Database.change failed _ or drafts.publish failed _
  }

  pair: history.Pair = (Text(owner.name), copy from)
  if not database.state().is_due(pair, Clock.now(), away.quiet_days) { return }

  // The notice is written before it's recorded, so a full outbox doesn't start a quiet period. It's
  // published last, so a crash can lose it but can't repeat it.
  text = away.notice(owner.address, mail, Clock.now(), codec.hex(Random.bytes(16))) else return
  draft = maildir.unless_hung(() => drafts.stage(outbox, :top, text, []))
  is_due = database.change(rules.no_caller(), (state, tx) => {
    claim before History.record(_, _, time, _) { time == old tx.now }

    state.record(pair, tx.now, away.quiet_days)
  })

  if is_due { drafts.publish(draft) }
}
