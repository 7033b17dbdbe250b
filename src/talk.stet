// Handles one connection: it reads each command, and sends the reply.
import net
import server/listener
import ./address { HostName }
import ./protocol
import ./replies { Reply }

const max_line_size = 4_096  // RFC 5321 asks for 512 bytes, and more for each extension.

pub const options: listener.Options = listener.Options {
  idle_timeout: 5m,  // RFC 5321, 4.5.3.2.7
  request_read_timeout: 10m,
  shutdown_timeout: 10s,
}

pub fn handle_connection(edit connection: listener.Connection, hostname: HostName) {
  var is_greeted = false
  connection.send("220 {hostname} LMTP ready\r\n")
  loop {
    connection.mark_idle()  // A shutdown doesn't wait for a connection that is between commands.
    match protocol.parse(connection.read_line(max_line_size)) {
      :hello(_) => {
        is_greeted = true
        connection.send("250-{hostname}\r\n250-PIPELINING\r\n250 ENHANCEDSTATUSCODES\r\n")
      }
      :reset | :no_op => connection.send(Reply.ok.line())
      :verify => connection.send(Reply.cannot_verify.line())
      :invalid(reply) => connection.send(reply.line())
      :quit => return connection.send(Reply.goodbye.line())
      :unknown => {
        connection.send(Reply.unknown_command.line())

        // The client may be speaking another protocol, so its later lines mustn't run as commands.
        if not is_greeted { return }
      }
    }
  }
}

// The listener calls this whenever a connection ends, unless handle_connection returned normally.
pub fn send_goodbye(socket: net.Conn, reason: listener.EndReason) {
  reply: Reply = match reason {
    :full => :too_busy
    :draining => :shutting_down
    :idle => :timed_out
    :too_long => :line_too_long
    :stopped(_) | :closed | :aborted => return
  }

  _ = Net.write(socket, reply.line())
}
