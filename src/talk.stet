// Handles one connection: it reads each command, and sends the reply.
import net
import tasks
import server/listener
import ./delivery
import ./envelope { Envelope }
import ./incoming { Incoming }
import ./message { Message }
import ./notices
import ./outcomes { Receipt }
import ./protocol
import ./replies { Reply }
import ./session { Session }
import ./site { Site }
import ./stand_ins

const max_line_size = 4_096  // RFC 5321 asks for 512 bytes, and more for each extension.

// A gateway waits ten minutes for the final replies. Copies have to be given up before then, or
// those that were stored would go unconfirmed.
const max_reply_time = 10m
const max_delivery_time = 9m

pub fn options(site: Site) -> listener.Options {
  listener.Options {
    idle_timeout: 5m,  // RFC 5321, 4.5.3.2.7
    request_read_timeout: 10m,
    shutdown_timeout: 10s,
    files_per_connection: 3 * delivery.max_copies_at_once,  // A move opens a file and two folders.

    // A list doubles as it grows, and each of up to 1,000 copies has a task.
    memory_per_connection: 2 * site.max_message_bytes + (4 << 20),
  }
}

pub fn handle_connection(edit connection: listener.Connection, site: Site) {
  var session = Session()
  connection.send("220 {site.hostname} LMTP ready\r\n")
  loop {
    connection.mark_idle()  // A shutdown doesn't wait for a connection that is between commands.
    command = protocol.parse(connection.read_line(max_line_size))
    match session.step(command, site) {
      :reply(reply) => connection.send(reply.line())
      :list_extensions => connection.send(extensions(site))
      :receive(envelope) => receive(edit connection, site, envelope)
      :close(reply) => return connection.send(reply.line())
    }
  }
}

fn extensions(site: Site) -> Text {
  "250-{site.hostname}\r\n250-PIPELINING\r\n250-8BITMIME\r\n250-SIZE {site.max_message_bytes}\r\n"
    + "250 ENHANCEDSTATUSCODES\r\n"
}

fn receive(edit connection: listener.Connection, site: Site, envelope: Envelope) {
  // The message that was read is delivered once, to this envelope's recipients.
  claim delivery.deliver.calls.size <= 1
  claim before delivery.deliver(given_site, given_envelope, sent) {
    identical(given_site, site) and given_envelope == envelope and was_read(sent.bytes)
  }

  // Before any of them is confirmed, the owners who were away have handed it to their stand-ins.
  claim before outcomes.final_replies(_, _) {
    read_message returned none or stand_ins.hand_over returned _
  }

  claim stand_ins.hand_over.calls.size <= 1
  claim before stand_ins.hand_over(given_site, given_envelope, sent, given, arrived) {
    identical(given_site, site)
      and given_envelope == envelope
      and was_read(sent.bytes)
      and were_issued(given)
      and any Clock.now returned time { time == arrived }
  }

  // The replies are made from that delivery's receipts, unless the message was too large.
  claim before outcomes.final_replies(recipients, given) {
    recipients == envelope.recipients
      and (were_issued(given)
        or (read_message returned none and every it in given { it.outcome is :too_large }))
  }

  // They're sent as they are, and nothing else is but the 354.
  claim listener.Connection.send.calls.size <= 2
  claim if succeeds {
    any outcomes.final_replies returned lines {
      any listener.Connection.send(_, sent) returned _ { sent == lines.join("") }
    }
  }

  // Away notices are weighed against the same sender, message and receipts.
  claim if succeeds { notices.answer called or read_message returned none }
  claim before notices.answer(given_site, sender, body, given) {
    identical(given_site, site)
      and sender == envelope.sender
      and was_read(body)
      and were_issued(given)
  }

  connection.send("354 Send the message, and then a line with just a dot\r\n")
  message = read_message(edit connection, site.max_message_bytes)

  // A shutdown waits for this, since the gateway would send a copy again if it had no reply.
  tasks.uncanceled(max_reply_time, () => {
    receipts = match message {
      some(content) => tasks.limit_waits(max_delivery_time, () => store(site, envelope, content))
      none => envelope.recipients.map(it => Receipt { owner: it.owner, outcome: :too_large })
    }

    connection.send(outcomes.final_replies(envelope.recipients, receipts).join(""))
    connection.flush()

    // Notices come after the replies, so that a slow outbox doesn't hold those up.
    if message is some(content) { notices.answer(site, envelope.sender, content, receipts) }
  })
}

// The stand-ins' copies come last, so that they can't hold up a recipient's own.
fn store(site: Site, envelope: Envelope, content: [u8]) -> List<Receipt> {
  arrived = Clock.now()
  var message = Message(content)
  receipts = delivery.deliver(site, envelope, edit message)
  stand_ins.hand_over(site, envelope, edit message, receipts, arrived)
  receipts
}

spec fn was_read(message: [u8]) -> Bool {
  any read_message returned some(content) { content == message }
}

spec fn were_issued(receipts: [Receipt]) -> Bool {
  any delivery.deliver returned issued { issued == receipts }
}

// Returns none if the message is over the limit.
fn read_message(edit connection: listener.Connection, max_size: Size) -> List<u8>? {
  var incoming = Incoming(max_size)
  loop {
    connection.skip(incoming.add(connection.buffered()))
    if incoming.has_ended() { return incoming.finish() }
    connection.fill_buffer()
  }
}

// The listener calls this whenever a connection ends, unless handle_connection returned normally.
pub fn send_goodbye(socket: net.Conn, reason: listener.EndReason) {
  reply: Reply = match reason {
    :full => :too_busy
    :draining => :shutting_down
    :idle => :timed_out
    :too_long => :line_too_long
    :stopped(_) | :closed | :aborted => return
  }

  _ = Net.write(socket, reply.line())
}
