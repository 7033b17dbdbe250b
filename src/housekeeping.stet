// Clears away what's no longer needed, when the server starts and then once a day.
import tasks
import server/rules
import ./history { database }
import ./site { Site }
import ./sweep

const rows_per_change = 5_000  // Other changes wait for each of these.

pub fn run(site: Site) {
  loop {
    forget_old_notices() catch e { Log.line("can't forget old away notices: {e}") }
    sweep.run(site)
    if tasks.sleep(24h) is not :woke { return }
  }
}

fn forget_old_notices() {
  expired = database.state().expired_pairs(Clock.now())
  for pairs in expired.chunks(rows_per_change) {
    database.change(rules.no_caller(), (state, tx) => {
      for pair in pairs { state.forget_if_expired(pair, tx.now) }
    })
  }
}
