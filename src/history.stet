// Who has been sent whose away notice, and when. It's saved, so a quiet period outlasts a restart.
import server/saved_state
import server/store
import ./away { QuietDays }

const day = 24h
const micros_in_a_day = 86_400_000_000  // for the claims, so that they don't rely on `day`

// Each owner has a share, so that forged senders who write to one can't silence the others.
const max_senders_per_owner = 100_000

// An owner's name, and a sender's key.
pub type Pair = (Text, Text)

data LastNotice { sent: Moment }

pub type History { notices: store.Table<Pair, LastNotice> = store.Table() }

pub History is store.Tables

pub History is saved_state.Stored {
  fn rules(before: History, after: History, edit tx: saved_state.Tx) {
    // The claims below believe the time that they're given. This ties it to the store's own clock.
    is_timely = after.notices.all_changes(
      before.notices,
      (_, earlier, later) => match (earlier, later) {
        (_, some(notice)) => notice.sent == tx.now
        (some(notice), none) => tx.now - notice.sent >= 24h * 365
        (none, none) => true
      },
    )
    kept = tx.keeps_rule("a notice is dated as it's saved, and kept for a year", is_timely)
    proved require kept
  }
}

pub const database = saved_state.Database<History>.new()

pub fn History.last_sent(self, pair: Pair) -> Moment? { @notices.get(pair)?.sent }

// A sender who has had a notice is owed another exactly when the quiet period has passed. A new one
// is owed one at once, unless the owner's share is used up.
spec fn History.owes(self, pair: Pair, now: Moment, quiet_days: Int) -> Bool {
  match @last_sent(pair) {
    some(sent) => now.micros() - sent.micros() >= quiet_days * micros_in_a_day
    none => @notices.count_in(:under(pair.0)) < 100_000
  }
}

// A clock that has been set back makes the quiet period longer, and never shorter.
pub fn History.is_due(self, pair: Pair, now: Moment, quiet_days: QuietDays) -> Bool {
  claim result == @owes(pair, now, quiet_days)

  match @last_sent(pair) {
    some(sent) => now - sent >= day * quiet_days
    none => @notices.count_under(pair.0) < max_senders_per_owner
  }
}

// Starts a quiet period if a notice is due, and returns whether it was.
pub fn History.record(edit self, pair: Pair, now: Moment, quiet_days: QuietDays) -> Bool {
  claim result == (old self).owes(pair, now, quiet_days)
  claim if result { @last_sent(pair) == now } else { identical(self, old self) }
  claim every other: Pair {
    other == pair or @last_sent(other) == (old self).last_sent(other)
  }

  if not @is_due(pair, now, quiet_days) { return false }
  @notices.put(pair, LastNotice { sent: now })
  true
}

// A notice is remembered for the longest quiet period, since an owner may lengthen theirs.
fn LastNotice.is_expired(self, now: Moment) -> Bool { now - @sent >= day * away.max_quiet_days }

pub fn History.expired_pairs(self, now: Moment) -> List<Pair> {
  var pairs = List<Pair>()
  for row in @notices.all() {
    if row.value().is_expired(now) { pairs.push(row.key()) }
  }

  pairs
}

pub fn History.forget_if_expired(edit self, pair: Pair, now: Moment) {
  // Nothing is forgotten while any quiet period could still be running.
  claim every other: Pair {
    @last_sent(other) == (old self).last_sent(other)
      or ((old self).last_sent(other) is some(sent)
        and now.micros() - sent.micros() >= 365 * micros_in_a_day)
  }

  if @notices.get(pair) is some(notice) and notice.is_expired(now) { @notices.remove(pair) }
}
