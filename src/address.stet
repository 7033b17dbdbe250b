// Mail addresses. One address has many spellings, so rules compare keys and never the text.

const max_size = 512  // RFC 5321 asks for 256, but lists and forwarders go past that.

const atom_bytes = ascii_set_where(c => c is '!'..='~' and not `()<>[]:;@\,"`.has(c))

const host_name_bytes =
  ascii_set_where(c => c is 'a'..='z' | 'A'..='Z' | '0'..='9' | '-' | '.' | '_' | ':' | '[' | ']')

// A domain or an address in brackets. It's safe to put in a reply or a header.
pub type HostName = Text
  where 1 <= it.size <= 255 and it.bytes.all(b => host_name_bytes.has(b)), "must be a host's name"

pub type Address {
  pub readonly text: Text,    // as it was written
  pub readonly local: Text,   // in lower case, without quotes
  pub readonly domain: Text,  // in lower case, and empty for a bare name such as "postmaster"
}
  // An address can't break out of the header that it's written in.
  claim every byte in @text.bytes { ' ' <= byte <= '~' }

pub fn Address.parse(text: Str) -> Address? {
  if text.size > max_size or not text.bytes.all(byte => ' ' <= byte <= '~') { return none }
  (local, rest) = try if text.starts_with(`"`) { cut_quoted(text) } else { cut_atoms(text) }
  if local.is_empty() { return none }
  if rest.is_empty() {
    return Address { text, local: local.lower_ascii(), domain: "" }
  }

  domain = try HostName.of((try rest.strip_prefix("@")).trim_suffix("."))
  Address { text, local: local.lower_ascii(), domain: domain.lower_ascii() }
}

// Returns an unquoted local part, and what follows it.
fn cut_atoms(text: Str) -> (Text, Str) {
  end = text.skip(0, atom_bytes)
  (copy text[..end], text[end..])
}

// Returns what's inside the quotes that `text` begins with, and what follows them.
fn cut_quoted(text: Str) -> (Text, Str)? {
  var local = "", is_escaped = false
  for at in 1..text.size {
    byte = text[at]
    if not is_escaped and byte == '"' { return (local, text[at + 1..]) }
    is_escaped = not is_escaped and byte == '\\'
    if not is_escaped { local.push(byte) }
  }

  none
}

// The text without a final dot or needless backslashes, which a relay may refuse. Its case is kept.
pub fn Address.tidy_text(self) -> Text {
  text = if @domain.is_empty() { @text[..] } else { @text.trim_suffix(".") }
  if @local.has('\\') or @local.has('"') { copy text } else { text.replace("\\", "") }
}

// The same for every spelling of this address.
pub fn Address.key(self) -> Text { joined(@local, @domain) }

// The key without a tag, so ann+shop@example.org gives ann@example.org.
pub fn Address.untagged_key(self) -> Text { joined(untagged(@local), @domain) }

// All that follows the plus sign, so ann+shop+eu@example.org gives shop+eu.
pub fn Address.tag(self) -> Str? { @local.strip_prefix("{untagged(@local)}+") }

// Whose address this is, behind the signatures that servers put in a sender's address, which change
// from day to day. Each server on the way may add one. The text stays as it was written.
pub fn Address.unsigned(self) -> Address {
  var address = copy self
  while inside_signature(address.local, address.domain) is some((local, domain)) {
    address = Address { text: @text, local, domain }
  }

  address
}

// Returns the local part and the domain inside one signature, which is one of these:
// - BATV's prvs=HASH=ann, its older prvs=ann=HASH and prvs=ann/HASH, or btv1==HASH==ann
// - a forwarder's SRS0=HASH=DAY=example.org=ann, or MAILBOX+SRS=HASH=DAY=example.org=ann
// - a later forwarder's SRS1=HASH=FIRST==HASH=DAY=example.org=ann
// Plus or minus may stand for the sign after SRS0 or SRS1.
fn inside_signature(local: Str, domain: Str) -> (Text, Text)? {
  if name_before_hash(local) is some(name) { return (copy name, copy domain) }

  is_forwarded = local.starts_with("srs") and local.get(4) is some('+' | '-')
  signed = if is_forwarded { "{local[..4]}={local[5..]}" } else { copy local }
  parts = signed.split('=').list()
  match parts {
    ["prvs" | "msprvs1", _, _, ..] => (parts[2..].join("="), copy domain)
    ["btv1", "", _, "", _, ..] => (parts[4..].join("="), copy domain)
    [first, _, _, origin, _, ..] if first == "srs0" or first.ends_with("+srs") =>
      (parts[4..].join("="), copy origin.trim_suffix("."))
    ["srs1", _, forwarder, _, ..] => ("srs0" + parts[3..].join("="), copy forwarder)
    else => none
  }
}

// The name in one of BATV's older forms. If both ends look like a hash, it's the newer form.
fn name_before_hash(local: Str) -> Str? {
  signed = try local.strip_prefix("prvs=")
  end = try signed.bytes.find_last_where(byte => byte is '=' | '/')
  if end > 0 and is_hash(signed[end + 1..]) and not is_hash(signed.cut('=').0) {
    signed[..end]
  } else {
    none
  }
}

fn is_hash(text: Str) -> Bool { 8 <= text.size <= 10 and text.parse_digits(16) is not none }

// A plus sign that begins a name, as in a phone number, doesn't begin a tag.
fn untagged(local: Str) -> Str {
  // The whole tag is cut off, and nothing else is.
  claim result == local or (result.size > 0 and local.bytes.starts_with(result.bytes + ['+']))
  claim every at in 1..result.size { result[at] != '+' }

  start = if local.starts_with("+") { 1 } else { 0 }
  local[..start + local[start..].find_or_end('+')]
}

fn joined(local: Str, domain: Str) -> Text {
  if domain.is_empty() { copy local } else { "{local}@{domain}" }
}
