// A message that has arrived. Its header is read only if a rule or a stand-in needs it, and then
// once for all the copies.
import ./header { Header }

pub type Message {
  pub readonly bytes: [u8],
  pub readonly header: Header? = none,  // none until it has been read
}
  claim if @header is some(known) { identical(known, Header.read(@bytes)) }

pub fn Message.new(bytes: [u8]) -> Message { Message { bytes } }

pub fn Message.read_header(edit self) {
  claim @header is not none and @bytes == old @bytes

  if @header is none { @header = Header.read(@bytes) }
}

pub fn Message.is_spam(edit self) -> Bool {
  @read_header()
  @header?.is_spam == true
}
