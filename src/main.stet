// lmtpd --listen HOST:PORT [--hostname NAME]
//
// An LMTP server that puts mail into its owners' mailboxes.
import cli
import net
import system
import tasks
import server/listener
import ./address { HostName }
import ./talk

data Options is cli.Cli {
  listen: net.Address,               // where the gateway connects
  hostname: HostName = "localhost",  // what this server calls itself
}

// The exit code is 2 for a bad option, and 1 for any other failure.
fn main() {
  system.private_file_modes()  // so that this machine's other users can't read the mail
  Options { listen, hostname } = cli.read<Options>("lmtpd")
  has_listened = listener.serve(
    listen.host,
    listen.port,
    talk.options,
    port => Console.line("listening on {listen.line_with_port(port)}"),
    connection => talk.handle_connection(edit connection, hostname),
    talk.send_goodbye,
  )
  if not has_listened { tasks.quit(1) }
}
