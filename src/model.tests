// Draws a config and a run of conversations, and compares the real server's replies, mailboxes and
// outbox with a plain model of the rules. The model never parses anything and uses none of the
// server's code. It knows who is meant because each address and header is drawn as a value.
import server/scenarios {
  checkpoint, close, kill, move_clock, power_loss, remove_file, start, write_file,
}
import ./scenes { codes, files_in, make_folder, notices, paths_in, send, with_server }
import ./spellings { Name, Signatures, Spelling }

with scenarios

// ## The config

type Person = ann | bob | kim

type Alias = sales | help | ann_at_work

// An address at x.test.
type Local = owner(Person) | alias(Alias) | unlisted

fn Local.address(self) -> Name {
  local = match self {
    :owner(person) => person.name
    :alias(:ann_at_work) => "ann+work"
    :alias(alias) => alias.name
    :unlisted => "cy"
  }

  Name { local, domain: "x.test" }
}

// A short letter takes about 300 bytes.
table Quota | bytes: Int? {
  unlimited | none
  roomy     | 3_000
  tight     | 700
}

// A trip is from 23 hours after the scene begins until a week later.
type Absence = always | on_a_trip | at_home

table Pace | quiet_days: Int {
  weekly   | 7
  daily    | 1
}

// Every mailbox begins with .News and .Sent, and a rule may make the others.
table Folder | written: Str | path: Str {
  inbox      | "Inbox"      | "new"
  junk       | "Junk"       | ".Junk/new"
  shop       | "Shop"       | ".Shop/new"
  go         | "Shop/Go"    | ".Shop.Go/new"
  news       | "News"       | ".News/new"
  sent       | "Sent"       | ".Sent/new"
}

// A tag that may name a folder.
table Label | folder: Folder {
  shop      | :shop
  news      | :news
  sent      | :sent
}

table Sign | json: Str {
  spam     | "'spam': true"
  not_spam | "'spam': false"
  bank     | "'from': '@Bank.test'"
  list     | "'list': 'GO.test'"
  news     | "'subject': 'EW'"
}

data Rule { to: (Local, Label?)?, sign: Sign?, folder: Folder, is_silent: Bool }

type Rules = List<Rule> where it.size <= 3

data Settings {
  quota: Quota,
  absence: Absence,
  pace: Pace,
  stand_in: (Local, Label?)?,
  rules: Rules,
  files_by_tag: Bool,
}

// An alias stands for an owner, or for the alias before it, so none goes in circles.
data Target { person: Person, is_chained: Bool, has_tag: Bool }

data Setup { owners: [Settings; 3], aliases: [Target; 3], rules: Rules }

fn Setup.target(self, alias: Alias) -> Local {
  at = Int(alias)
  if @aliases[at].is_chained and at > 0 {
    :alias(Alias.all[at - 1])
  } else {
    :owner(@aliases[at].person)
  }
}

fn Setup.owner(self, local: Local, has_tag: Bool = false) -> Person? {
  match local {
    :owner(person) => person
    :alias(:ann_at_work) if has_tag => Person.ann  // With a longer tag, it's no longer the alias.
    :alias(alias) => @owner(@target(alias))
    :unlisted => none
  }
}

// An owner's rules, or with none everyone's, less those whose `to` would stop the server.
fn Setup.rules_of(self, person: Person?) -> List<Rule> {
  drawn = if person is some(it) { @owners[Int(it)].rules } else { @rules }
  drawn.filter(rule => {
    (local, label) = rule.to else return true
    @owner(local, label is not none) is some(owner) and (person is none or person == owner)
  })
}

// An owner's stand-in as it's written and who that is, or none if it would stop the server.
fn Setup.stand_in_of(self, person: Person) -> (Name, Person)? {
  (local, label) = try @owners[Int(person)].stand_in
  other = try @owner(local, label is not none)
  if other == person { none } else { (local.labeled(label), other) }
}

fn Local.labeled(self, label: Label?) -> Name {
  name = @address()
  if label is some(it) { Name { ..name, local: "{name.local}+{it.name}" } } else { name }
}

fn Rule.json(self) -> Text {
  var fields: List<Text> = ["'folder': '{@folder.written}'"]
  if @to is some((local, label)) { fields.push("'to': '{local.labeled(label).plain()}'") }
  if @sign is some(sign) { fields.push(sign.json) }
  if @is_silent { fields.push("'notice': false") }
  "\{{fields.join(", ")}}"
}

fn Setup.rules_json(self, person: Person?) -> Text {
  "'rules': [{@rules_of(person).map(rule => rule.json()).join(", ")}]"
}

fn Settings.json(self, person: Person, rules: Str, stand_in: Name?) -> Text {
  quota = if @quota.bytes is some(bytes) { ", 'quota_bytes': {bytes}" } else { "" }
  notice = "'text': '{person.name} is away', 'quiet_days': {@pace.quiet_days}"
    + if stand_in is some(name) { ", 'stand_in': '{name.plain()}'" } else { "" }
  away = match @absence {
    :always => ", 'away': \{{notice}}"
    :on_a_trip =>
      ", 'away': \{{notice}, 'from': '2027-03-02T08:00:00Z', 'until': '2027-03-09T08:00:00Z'}"
    :at_home => ""
  }

  "\{'address': '{person.name}@x.test'{quota}{away}, {rules}, 'file_by_tag': {@files_by_tag}}"
}

fn Setup.json(self) -> Text {
  owners = Person.all.map(person => {
    @owners[Int(person)].json(person, @rules_json(person), @stand_in_of(person)?.0)
  })

  aliases = Alias.all.reversed().map(alias => {
    tag = if @aliases[Int(alias)].has_tag { "+via" } else { "" }
    "'{Local.alias(alias).address().plain()}': '{@target(alias).address().local}{tag}@x.test'"
  })

  "\{'owners': [{owners.join(",")}], 'aliases': \{{aliases.join(",")}}, {@rules_json(none)}}".replace(
    "'",
    `"`,
  )
}

// ## The mail

// A spelling's own tag comes after the label, and then the whole tag names no folder.
data Recipient { local: Local, label: Label?, spelling: Spelling }

fn Recipient.text(self) -> Text { @local.labeled(@label).spelled(@spelling) }

fn Recipient.has_tag(self) -> Bool { @label is not none or @spelling.has_tag }

// Whether a rule's `to` holds of this recipient. The alias ann+work is Ann's address with a tag.
fn Recipient.is_covered_by(self, local: Local, label: Label?) -> Bool {
  if label is not none or local is :alias(:ann_at_work) {
    @local == local and @label == label and not @spelling.has_tag
  } else {
    @local == local or (local is :owner(:ann) and @local is :alias(:ann_at_work))
  }
}

fn Recipient.named_folder(self) -> Folder? {
  if @spelling.has_tag or @local is :alias(:ann_at_work) { none } else { @label?.folder }
}

type Writer = zed | yan | local(Local) | robot | nobody

data Sender { writer: Writer, spelling: Spelling, signatures: Signatures }

fn Sender.text(self) -> Text {
  name = match @writer {
    :zed => Name { local: "zed", domain: "y.test" }
    :yan => Name { local: "zed", domain: "yan.test" }
    :local(local) => local.address()
    :robot => Name { local: "listserv", domain: "y.test" }
    :nobody => return ""
  }

  name.spelled(@spelling, @signatures)
}

table Kind    | field: Str           | padding: Int {
  short       | "Subject: Hi"        | 0
  by_a_person | "Auto-Submitted: no" | 0
  long        | "Subject: News"      | 900
  bulk        | "Precedence: junk"   | 0
  spam        | "X-Spam: Yes, 9"     | 0
  from_a_list | "List-Id: <go.test>" | 0
  from_a_bank | "From: a@bank.test"  | 0
}

// The header names each recipient, except those that lead to the owner who gets a blind copy.
data Letter { kind: Kind, blind: Person? }

type Command = hello | mail(Sender) | recipient(Recipient) | data(Letter) | reset

fn Sign.is_in(self, kind: Kind) -> Bool {
  match self {
    :spam => kind is :spam
    :not_spam => kind is not :spam
    :bank => kind is :from_a_bank
    :list => kind is :from_a_list
    :news => kind is :long
  }
}

// ## The model

data Line {
  is_greeted: Bool = false,
  sender: Sender? = none,
  accepted: List<(Recipient, Person)> = [],
}

data Notice { owner: Person, sender: Writer, hour: Int, summary: Text }

data Model {
  setup: Setup,
  hour: Int = 0,
  letters: Int = 0,
  lines: Map<Text, Line> = Map(),  // the open connections
  broken: Set<Person> = Set(),
  blocked: Set<Person> = Set(),  // those with a plain file in place of .Junk
  made: Set<(Person, Folder)> = Set(),
  copies: List<(Person, Text, Folder)> = [],
  notices: List<Notice> = [],
  left_out: List<(Person, Person)> = [],  // owners and their stand-ins, for the latest message
}

const any_date = "Day, 00 Mon 0000 00:00:00 +0000"

fn Model.write(edit self, letter: Letter, line: Line) -> Text {
  @letters += 1
  named = line.accepted.filter(it => some(it.1) != letter.blind).map(it => it.0.text())
  "Message-ID: <{@letters}@y.test>\nTo: {named.join(", ")}\n{letter.kind.field}\n\n"
    + "{"x".repeat(letter.kind.padding)}\n"
}

// Returns the folder, and whether there may be a notice.
fn Model.choose(self, owner: Person, line: Line, letter: Letter) -> (Folder, Bool) {
  mine = line.accepted.filter(it => it.1 == owner).map(it => it.0)
  for rule in @setup.rules_of(owner) + @setup.rules_of(none) {
    if rule.sign is some(sign) and not sign.is_in(letter.kind) { continue }
    if rule.to is some((local, label)) and not mine.any(it => it.is_covered_by(local, label)) {
      continue
    }

    return (rule.folder, not rule.is_silent)
  }

  if @setup.owners[Int(owner)].files_by_tag {
    for folder in mine.filter_map(it => it.named_folder()) {
      if folder is :news or (folder is :shop and @made.has((owner, folder))) {
        return (folder, true)
      }
    }
  }

  (:inbox, true)
}

// Returns the code of the owner's reply.
fn Model.store(edit self, owner: Person, message: Str, chosen: Folder) -> Int {
  if @broken.has(owner) { return 451 }
  if @setup.owners[Int(owner)].quota.bytes is some(limit) {
    if message.size > limit { return 552 }
    if @copies.filter(it => it.0 == owner).sum(it => it.1.size) + message.size > limit {
      return 452
    }
  }

  folder = if chosen is :junk and @blocked.has(owner) { Folder.inbox } else { chosen }
  @made.add((owner, folder))
  @copies.push((owner, copy message, folder))
  250
}

fn Model.is_away(self, owner: Person) -> Bool {
  match @setup.owners[Int(owner)].absence {
    :always => true
    :on_a_trip => 23 <= @hour < 191
    :at_home => false
  }
}

fn Model.answer(edit self, owner: Person, from: Sender, letter: Letter) {
  settings = @setup.owners[Int(owner)]
  if not @is_away(owner) { return }

  if from.writer is :robot | :nobody
      or letter.kind is :bulk | :spam | :from_a_list
      or letter.blind == owner {
    return
  }

  var sender = from.writer
  if from.writer is :local(local) and @setup.owner(local, from.spelling.has_tag) is some(person) {
    if person == owner { return }
    sender = :local(:owner(person))
  }

  quiet_since = @hour - 24 * settings.pace.quiet_days
  if @notices.any(it => it.owner == owner and it.sender == sender and it.hour > quiet_since) {
    return
  }

  to = Sender {
    ..from,
    spelling: Spelling { ..from.spelling, has_final_dot: false, quoting: :bare },
  }

  summary = "{owner.name}@x.test | {to.text()} | <{@letters}@y.test> | {owner.name} is away"
  @notices.push(Notice { owner, sender, hour: @hour, summary })
}

fn head_for(owner: Person, sender: Sender, recipient: Recipient) -> Text {
  "Return-Path: <{sender.text()}>\nDelivered-To: {owner.name}@x.test\n"
    + "X-Original-To: {recipient.text()}\n"
    + "Received: from gateway.test by mx.test with LMTP;\n\t{any_date}\n"
}

// Returns the code and the address of each final reply.
fn Model.deliver(edit self, line: Line, letter: Letter, message: Str) -> List<Text> {
  sender = line.sender else panic("a recipient was accepted")
  var outcomes = Map<Person, Int>()
  for (recipient, owner) in line.accepted {
    if outcomes.has(owner) { continue }
    (folder, may_answer) = @choose(owner, line, letter)
    outcomes[owner] = @store(owner, head_for(owner, sender, recipient) + message, folder)
    if outcomes[owner] == 250 and may_answer { @answer(owner, sender, letter) }
  }

  @left_out = []
  var tried = copy outcomes  // Nobody gets a second copy.
  for (recipient, owner) in line.accepted {
    if outcomes[owner] != 250 or not @is_away(owner) or letter.kind is :spam { continue }
    (_, stand_in) = @setup.stand_in_of(owner) else continue
    if not tried.has(stand_in) {
      (folder, _) = @choose(stand_in, Line {}, letter)  // None of the addresses are theirs.
      tried[stand_in] = @store(stand_in, head_for(stand_in, sender, recipient) + message, folder)
    }

    if tried[stand_in] != 250 { @left_out.push_unique((owner, stand_in)) }
  }

  line.accepted.map(it => "{outcomes[it.1]} <{it.0.text()}>")
}

// ## Running both

// Gives a command to the server and the model, and compares their replies.
fn Model.say(edit self, connection: Str, command: Command) {
  if not @lines.has(connection) { expect codes(send(connection, "")) == "220" }
  var line = @lines.get(connection) else Line {}
  match command {
    :hello => {
      expect codes(send(connection, "LHLO gateway.test\r\n")) == "250"
      line = Line { is_greeted: true }
    }
    :reset => {
      expect codes(send(connection, "RSET\r\n")) == "250"
      line = Line { is_greeted: line.is_greeted }
    }
    :mail(sender) => {
      code = if line.is_greeted and line.sender is none { "250" } else { "503" }
      expect codes(send(connection, "MAIL FROM:<{sender.text()}>\r\n")) == code
      if code == "250" { line.sender = sender }
    }
    :recipient(recipient) => {
      owner = @setup.owner(recipient.local, recipient.has_tag())
      code = if line.sender is none { "503" } else if owner is none { "550" } else { "250" }
      expect codes(send(connection, "RCPT TO:<{recipient.text()}>\r\n")) == code
      if code == "250" and owner is some(person) { line.accepted.push((recipient, person)) }
    }
    :data(_) if line.accepted.is_empty() => expect codes(send(connection, "DATA\r\n")) == "503"
    :data(letter) => {
      expect codes(send(connection, "DATA\r\n")) == "354"
      message = @write(letter, line)
      since = checkpoint()
      replies = send(connection, "{message.replace("\n", "\r\n")}.\r\n")
      expect replies.lines().map(code_and_address) == @deliver(line, letter, message)
      expect since.log_lines().filter_map(it => owners_in_complaint(it)) == @left_out
      expect codes(send(connection, "NOOP\r\n")) == "250"  // This waits for the notices.
      line = Line { is_greeted: true }
    }
  }

  @lines[connection] = line
}

fn code_and_address(reply: Str) -> Text {
  words = reply.words().list()
  "{words[0]} {words[2]}"
}

// The owner and the stand-in, if this line of the log is about a copy that was left out.
fn owners_in_complaint(line: Str) -> (Person, Person)? {
  (before, after) = line.cut_text("stand-in")
  rest = try after
  owner = try Person.all.first_where(it => before.contains("{it.name}@x.test"))
  (owner, try Person.all.first_where(it => rest.contains("{it.name}@x.test")))
}

fn undated(message: Str) -> Text {
  message.split('\n')
    .map(line => if line.starts_with("\t") { "\t{any_date}" } else { copy line })
    .join("\n")
}

fn summary_of(notice: Str) -> Text {
  (header, body) = notice.cut_text("\n\n")
  unfolded = header.replace("\n ", " ").replace(`"`, "")
  fields = ["From: ", "To: ", "In-Reply-To: "].flat_map(
    name => unfolded.lines().filter_map(line => line.strip_prefix(name))
  )
  "{fields.join(" | ")} | {(body else "").trim()}"
}

fn Model.compare_files(self) {
  for person in Person.all {
    for folder in Folder.all {
      expect files_in("mail/{person.name}@x.test/{folder.path}").map(it => undated(it)).sorted()
        == @copies.filter(it => it.0 == person and it.2 == folder).map(it => copy it.1).sorted()
    }
  }

  expect notices().map(it => summary_of(it)).sorted()
    == @notices.map(it => copy it.summary).sorted()

  // There's nothing else but the files that stand in the way of broken mailboxes and folders.
  expect paths_in("mail").size == @copies.size + @broken.size + @blocked.size
  expect paths_in("outbox").size == @notices.size
}

fn Model.empty_mailbox(edit self, person: Person) {
  for path in paths_in("mail/{person.name}@x.test") { remove_file(path) }
  @copies.retain(it => it.0 != person)
  @broken.swap_remove(person)
  @blocked.swap_remove(person)
}

table Pause     | hours: Int {
  almost_a_day  | 22
  a_day         | 24
  almost_a_week | 166
  a_week        | 168
  set_back      | -48
}

type Event = pause(Pause) | tidy(Person) | crash | power_cut

type Gateway = first | second

type Recipients = List<Recipient> where 1 <= it.size <= 5

// One message, with perhaps a stray command from either gateway before one of its own commands.
data Visit {
  event: Event?,
  gateway: Gateway,
  sender: Sender,
  recipients: Recipients,
  letter: Letter,
  stray: (u8, Gateway, Command)?,
}

fn Model.undergo(edit self, event: Event) {
  match event {
    :pause(pause) => {
      move_clock(1h * pause.hours)
      @hour += pause.hours
    }
    :tidy(person) => @empty_mailbox(person)
    :crash | :power_cut => {
      if event is :crash { kill() } else { power_loss() }
      for connection, _ in @lines { close(connection) }
      @lines.clear()
      start([])
    }
  }
}

fn Model.visit(edit self, visit: Visit) {
  if visit.event is some(event) { @undergo(event) }

  var commands = List<Command>()
  if @lines.get(visit.gateway.name)?.is_greeted != true { commands.push(:hello) }
  commands.push(:mail(visit.sender))
  for recipient in visit.recipients { commands.push(:recipient(recipient)) }
  commands.push(:data(visit.letter))

  for at, command in commands {
    if visit.stray is some((place, gateway, stray)) and place % commands.size == at {
      @say(gateway.name, stray)
    }

    @say(visit.gateway.name, command)
  }
}

type Visits = List<Visit> where it.size <= 24

test "the server agrees with a plain model" (
  setup: Setup,
  broken: Person?,
  blocked: Person?,
  visits: Visits,
) {
  set_time_limit(120s)
  with_server(setup.json(), () => {
    var model = Model { setup }
    if broken is some(person) {
      write_file("mail/{person.name}@x.test/cur", "not a folder")
      model.broken.add(person)
    }

    if blocked is some(person) {
      write_file("mail/{person.name}@x.test/.Junk", "not a folder")
      model.blocked.add(person)
    }

    for person in Person.all {
      for name in [".News", ".Sent"] { make_folder("mail/{person.name}@x.test/{name}") }
    }

    for visit in visits {
      model.visit(visit)
      model.compare_files()
    }
  })
}
