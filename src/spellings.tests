// Writes an address in the many ways that mean the same. It uses none of the server's code.

pub data Name { local: Text, domain: Text }

pub fn Name.plain(self) -> Text { "{@local}@{@domain}" }

pub type Quoting = bare | quoted | escaped

pub type Signature =
  | batv
  | old_batv
  | old_batv_with_slash
  | microsoft_batv
  | barracuda_batv
  | srs0
  | srs0_with_plus
  | srs0_with_minus
  | srs1
  | srs_in_a_strangers_tag
  | srs_in_an_owners_tag

pub type Signatures = List<Signature> where it.size <= 2

pub data Spelling { is_upper: Bool, has_tag: Bool, has_final_dot: Bool, quoting: Quoting }

pub fn every_spelling() -> List<Spelling> {
  Quoting.all.flat_map(quoting => {
    List.filled_by(8, n => {
      Spelling { is_upper: n % 2 == 1, has_tag: n / 2 % 2 == 1, has_final_dot: n >= 4, quoting }
    })
  })
}

// No signature, each one alone, and each one around each other.
pub fn every_signing() -> List<List<Signature>> {
  var signings: List<List<Signature>> = [[]]
  for inner in Signature.all {
    signings.push([inner])
    for outer in Signature.all { signings.push([inner, outer]) }
  }

  signings
}

// A forwarder's hash is in base64, so it may have a plus sign that isn't a tag's.
fn Name.signed(self, signature: Signature) -> Name {
  forwarded = "a+b/=XY={@domain}={@local}"
  match signature {
    :batv => Name { local: "prvs=0123abcd={@local}", domain: @domain }
    :old_batv => Name { local: "prvs={@local}=0124ffff", domain: @domain }
    :old_batv_with_slash => Name { local: "prvs={@local}/0126ABCDEF", domain: @domain }
    :microsoft_batv => Name { local: "msprvs1=19AbC={@local}", domain: @domain }
    :barracuda_batv => Name { local: "btv1==489a1b2c3d4=={@local}", domain: @domain }
    :srs0 => Name { local: "SRS0={forwarded}", domain: "relay.test" }
    :srs0_with_plus => Name { local: "SRS0+{forwarded}", domain: "relay.test" }
    :srs0_with_minus => Name { local: "SRS0-{forwarded}", domain: "relay.test" }
    :srs1 => Name { local: "SRS1=c+d=relay.test=={forwarded}", domain: "second.test" }
    :srs_in_a_strangers_tag => Name { local: "bounces+SRS={forwarded}", domain: "relay.test" }
    :srs_in_an_owners_tag => Name { local: "bob+SRS={forwarded}", domain: "x.test" }
  }
}

// The first signature is the innermost.
pub fn Name.spelled(self, spelling: Spelling, signatures: [Signature] = []) -> Text {
  var name = Name { local: @local + if spelling.has_tag { "+a=b" } else { "" }, domain: @domain }
  for signature in signatures { name = name.signed(signature) }

  local = match spelling.quoting {
    :bare => copy name.local
    :quoted => "\"{name.local}\""
    :escaped => "\"\\{name.local}\""
  }

  text = "{local}@{name.domain}{if spelling.has_final_dot { "." } else { "" }}"
  if spelling.is_upper { text.upper_ascii() } else { text }
}
