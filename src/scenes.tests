// Helpers for the tests that run the real main on a simulated network, disk and clock.
import server/scenarios { write_bytes }

pub const arguments: [Str; 6] = [
  "--listen", "127.0.0.1:8090", "--config", "config.json", "--hostname", "mx.test",
]

// Sends text on the named connection, which stays open, and returns what arrives within a second.
pub fn send(connection: Str, text: Str) -> Text {
  write_bytes(connection, text, 1s).bytes().utf8_lossy()
}

// Returns the code of each reply, from its last line.
pub fn codes(replies: Str) -> Text {
  replies.lines().filter(line => line.get(3) == ' ').map(line => line.first_bytes(3)).join(" ")
}
