// Handles one connection: it reads each command, and sends the reply.
import net
import server/listener
import ./protocol
import ./replies { Reply }
import ./session { Session }
import ./site { Site }

const max_line_size = 4_096  // RFC 5321 asks for 512 bytes, and more for each extension.

pub const options: listener.Options = listener.Options {
  idle_timeout: 5m,  // RFC 5321, 4.5.3.2.7
  request_read_timeout: 10m,
  shutdown_timeout: 10s,
}

pub fn handle_connection(edit connection: listener.Connection, site: Site) {
  var session = Session()
  connection.send("220 {site.hostname} LMTP ready\r\n")
  loop {
    connection.mark_idle()  // A shutdown doesn't wait for a connection that is between commands.
    command = protocol.parse(connection.read_line(max_line_size))
    match session.step(command, site) {
      :reply(reply) => connection.send(reply.line())
      :list_extensions => connection.send(extensions(site))
      :close(reply) => return connection.send(reply.line())
    }
  }
}

fn extensions(site: Site) -> Text {
  "250-{site.hostname}\r\n250-PIPELINING\r\n250-8BITMIME\r\n250-SIZE {site.max_message_bytes}\r\n"
    + "250 ENHANCEDSTATUSCODES\r\n"
}

// The listener calls this whenever a connection ends, unless handle_connection returned normally.
pub fn send_goodbye(socket: net.Conn, reason: listener.EndReason) {
  reply: Reply = match reason {
    :full => :too_busy
    :draining => :shutting_down
    :idle => :timed_out
    :too_long => :line_too_long
    :stopped(_) | :closed | :aborted => return
  }

  _ = Net.write(socket, reply.line())
}
