// Helpers for the tests that run the real main on a simulated network, disk and clock.
import file_details
import io
import server/scenarios {
  close, main_host, run_command, set_disk_fault, write_bytes, write_bytes_until, write_file,
}
import ./main

// ## Running the server

const required_flags: [Str; 5] = [
  "--listen=127.0.0.1:8090", "--config=config.json", "--mail=mail", "--outbox=outbox",
  "--data=data",
]

// A scene begins at 09:00 UTC on 1 March 2027.
pub fn with_server(config: Str, flags: [Str] = ["--hostname=mx.test"], scenario: fn()) {
  settings = required_flags[..] + flags
  scenarios.run(main.main, settings: settings, files: [("config.json", config)], scenario)
}

// Expects the server to stop at once with exit code 2, and returns what it says.
pub fn refusal_to_start(config: Str, flags: [Str] = []) -> Text {
  var said = ""
  scenarios.run(main.main, autostart: false, files: [("config.json", config)], () => {
    outcome = run_command((required_flags[..] + flags).join(" "))
    expect outcome.exit_code == 2
    said = outcome.stderr
  })

  said
}

// ## Sending mail

// Sends text on the named connection, which stays open, and returns what arrives within a second.
pub fn send(connection: Str, text: Str) -> Text {
  write_bytes(connection, text, 1s).bytes().utf8_lossy()
}

// Returns the code of each reply, from its last line.
pub fn codes(replies: Str) -> Text {
  replies.lines().filter(line => line.get(3) == ' ').map(line => line.first_bytes(3)).join(" ")
}

// The commands that send a message, whose lines may end with LF alone.
pub fn transaction(sender: Str, recipients: [Str], message: Str) -> Text {
  "MAIL FROM:<{sender}>\r\n"
    + recipients.map(address => "RCPT TO:<{address}>\r\n").join("")
    + "DATA\r\n{message.replace("\n", "\r\n")}.\r\n"
}

// Sends one message on a new connection, and returns the replies to its final dot.
pub fn post(sender: Str, recipients: [Str], message: Str, connection: Str = "gateway") -> Text {
  commands = "LHLO gateway.test\r\n{transaction(sender, recipients, message)}QUIT\r\n"
  replies = write_bytes_until(connection, commands, 11m, reply => reply.is_closed())
  close(connection)
  after_data = replies.bytes().utf8_lossy().lines().map(line => copy line)
  start = after_data.find_where(line => line.starts_with("354 ")) else return ""
  after_data[start + 1..].filter(line => not line.starts_with("221 ")).join("\n")
}

// Posts a message from Zed, and returns the codes of the final replies.
pub fn mail(message: Str, to: [Str] = ["ann@x.test"], connection: Str = "gateway") -> Text {
  codes(post("zed@y.test", to, message, connection))
}

// Posts a message that takes `size` bytes in Kim's mailbox, with 150 of trace headers.
pub fn post_to_kim(size: Int, connection: Str = "gateway") -> Text {
  codes(post("", ["kim@x.test"], "x".repeat(size - 151) + "\n", connection))
}

// A short personal message. Each of the further `fields` ends with a newline.
pub fn letter(
  fields: Str = "",
  from: Str = "zed@y.test",
  to: [Str] = ["ann@x.test"],
  body: Str = "Hi",
) -> Text {
  "From: {from}\nTo: {to.join(", ")}\n{fields}\n{body}\n"
}

// ## Reading the disk

// The paths of the files below a folder.
pub fn paths_in(folder: Str) -> List<Text> {
  main_host().edit_disk(disk => disk.files.keys().filter(path => path.starts_with("{folder}/")))
}

// The contents of the files below a folder.
pub fn files_in(folder: Str) -> List<Text> {
  paths_in(folder).map(path => main_host().read_file(path) else panic("it was just listed"))
}

// The names of what's directly in a folder.
pub fn names_at(folder: Path) -> List<Text> {
  main_host().run_function(() => io.list_names(folder))
}

// The new messages of the owner at x.test who has this name.
pub fn inbox(name: Str) -> List<Text> { files_in("mail/{name}@x.test/new") }

// The away notices that are ready to be sent.
pub fn notices() -> List<Text> { files_in("outbox/new") }

// Where each of this server's files is, such as "ann/new" or "bob/.Junk/new", in order.
pub fn places() -> List<Text> {
  paths_in("mail")
    .filter(path => path.contains(".lmtpd,"))
    .map(path => path.cut_last('/').0.trim_prefix("mail/").replace("@x.test", ""))
    .sorted()
}

// ## Changing the disk

// This makes the folders above it too.
pub fn make_folder(path: Path) { main_host().run_function(() => io.make_folders(path)) }

// Puts a link in place of whatever is at `path`.
pub fn make_link(path: Path, target: Path) {
  remove_path(path)
  main_host().run_function(() => file_details.make_symlink(target, path))
}

pub fn set_mode(path: Path, mode: u16) {
  main_host().run_function(() => file_details.chmod(path, mode))
}

pub fn move_path(from: Path, to: Path) { main_host().run_function(() => io.rename(from, to)) }

// Removes a file, a link or a whole folder, without waiting for a slow disk.
pub fn remove_path(path: Path) {
  main_host().run_function(() => io.remove_tree(path, durable: false))
}

// Makes these owners' mailboxes hang, if they have quotas. A scene stalls only one path, so the
// mailboxes all get a hard link to one file, which has to be measured.
pub fn hang_mailboxes(addresses: [Text]) {
  write_file("stuck", "")
  for address in addresses {
    make_folder("mail/{address}/cur")
    main_host().run_function(() => file_details.make_hard_link("stuck", "mail/{address}/cur/1.a.b"))
  }

  set_disk_fault(:stalled("stuck"))
}
