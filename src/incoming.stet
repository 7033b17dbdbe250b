// Decodes the text that follows DATA, in whatever pieces it arrives. It removes the dot that a
// client adds to a line that begins with one, and ends lines with LF, as a Maildir's files do.
//
// Only CR LF ends a line. If a bare LF did, the gateway and this server could disagree about where
// a message ends, and its sender could smuggle commands in it.

type Position = line_start | after_dot | after_dot_cr | in_line | after_cr | ended

pub type Incoming {
  max_size: Size,
  content: List<u8> = [],
  is_too_large: Bool = false,
  position: Position = :line_start,
}
  // However much a client sends, no more than the limit is kept.
  claim @content.size <= @max_size

pub fn Incoming.new(max_size: Size) -> Incoming { Incoming { max_size } }

pub fn Incoming.has_ended(self) -> Bool { @position is :ended }

// Returns how many of the bytes belong to the message. The rest are the next commands.
pub fn Incoming.add(edit self, bytes: [u8]) -> Size {
  for at, byte in bytes {
    if @has_ended() { return at }
    @position = match (@position, byte) {
      (:line_start, '.') => :after_dot
      (:after_dot, '\r') => :after_dot_cr
      (:after_dot_cr, '\n') => :ended
      (:after_cr, '\n') => {
        @keep('\n')
        :line_start
      }
      else => {
        if @position is :after_cr | :after_dot_cr { @keep('\r') }
        if byte != '\r' { @keep(byte) }
        if byte == '\r' { :after_cr } else { :in_line }
      }
    }
  }

  bytes.size
}

fn Incoming.keep(edit self, byte: u8) {
  if @content.size < @max_size { @content.push(byte) } else { @is_too_large = true }
}

// Returns none if the message was over the limit.
pub fn Incoming.finish(take self) -> List<u8>? {
  require @has_ended()

  if @is_too_large { none } else { take @content }
}
