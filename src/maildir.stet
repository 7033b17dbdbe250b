// Maildir folders. A message is written in tmp/ and then moved to new/, so nobody sees half of one.
// A mail reader later moves it to cur/.
import codec
import io

// A message in tmp/. Dropping it removes the file, unless it has been published.
pub unique type Draft { file: Path, destination: Path } cleanup discard(file)

// Each level is synced even if it's there, since whoever made it may have failed or crashed before
// its own sync. The last one covers tmp/ and cur/ too.
pub fn create(folder: Path) fails io.Error {
  io.make_folders(folder)
  for part in ["tmp", "cur"] { io.make_folders("{folder}/{part}", durable: false) }
  io.make_folders("{folder}/new")
}

// Writes a message made of `head` and `body`, and creates the Maildir if it isn't there.
pub fn stage(folder: Path, head: [u8], body: [u8]) -> Draft fails io.Error {
  create(folder)

  // Readers take a message's size from S=, as Dovecot and Courier do.
  name = "{Clock.now().seconds()}.R{codec.hex(Random.bytes(16))}.lmtpd,S={head.size + body.size}"
  draft = Draft { file: "{folder}/tmp/{name}", destination: "{folder}/new/{name}" }
  io.stage_with(draft.destination, at: draft.file, durable: false, add => {
    add(head)
    add(body)
  })

  draft
}

// When this returns, the message is in new/ and survives a power failure.
pub fn publish(take draft: Draft) fails io.Error {
  io.rename(draft.file, draft.destination) catch e {
    // It may have moved without being synced. The caller reports a failure, so take it back.
    discard(draft.destination)
    fail e
  }

  draft.cancel_cleanup()
}

fn discard(file: Path) {
  io.remove(file, durable: false) catch e {
    if e.reason is not :missing { Log.line("can't remove an unfinished message: {e}") }
  }
}
