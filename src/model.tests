// Draws a config and a run of conversations, and compares the real server's replies, mailboxes and
// outbox with a plain model of the rules. The model never parses anything and uses none of the
// server's code. It knows who is meant because each address and header is drawn as a value.
import server/scenarios { close, kill, move_clock, power_loss, remove_file, start, write_file }
import ./main
import ./scenes { arguments, codes, files_in, inbox, paths_in, send }
import ./spellings { Name, Signatures, Spelling }

with scenarios

// ## The config

type Person = ann | bob | kim

type Alias = sales | help | ann_at_work

// An address at x.test.
type Local = owner(Person) | alias(Alias) | unlisted

fn Local.address(self) -> Name {
  local = match self {
    :owner(person) => person.name
    :alias(:ann_at_work) => "ann+work"
    :alias(alias) => alias.name
    :unlisted => "cy"
  }

  Name { local, domain: "x.test" }
}

// A short letter takes about 300 bytes.
table Quota | bytes: Int? {
  unlimited | none
  roomy     | 3_000
  tight     | 700
}

// A trip is from 23 hours after the scene begins until a week later.
type Absence = always | on_a_trip | at_home

table Pace | quiet_days: Int {
  weekly   | 7
  daily    | 1
}

data Settings { quota: Quota, absence: Absence, pace: Pace }

// An alias stands for an owner, or for the alias before it, so none goes in circles.
data Target { person: Person, is_chained: Bool, has_tag: Bool }

data Setup { owners: [Settings; 3], aliases: [Target; 3] }

fn Setup.target(self, alias: Alias) -> Local {
  at = Int(alias)
  if @aliases[at].is_chained and at > 0 {
    :alias(Alias.all[at - 1])
  } else {
    :owner(@aliases[at].person)
  }
}

fn Setup.owner(self, local: Local, has_tag: Bool = false) -> Person? {
  match local {
    :owner(person) => person
    :alias(:ann_at_work) if has_tag => Person.ann  // With a longer tag, it's no longer the alias.
    :alias(alias) => @owner(@target(alias))
    :unlisted => none
  }
}

fn Settings.json(self, person: Person) -> Text {
  quota = if @quota.bytes is some(bytes) { ", 'quota_bytes': {bytes}" } else { "" }
  notice = "'text': '{person.name} is away', 'quiet_days': {@pace.quiet_days}"
  away = match @absence {
    :always => ", 'away': \{{notice}}"
    :on_a_trip =>
      ", 'away': \{{notice}, 'from': '2027-03-02T08:00:00Z', 'until': '2027-03-09T08:00:00Z'}"
    :at_home => ""
  }

  "\{'address': '{person.name}@x.test'{quota}{away}}"
}

fn Setup.json(self) -> Text {
  owners = Person.all.map(person => @owners[Int(person)].json(person))
  aliases = Alias.all.reversed().map(alias => {
    tag = if @aliases[Int(alias)].has_tag { "+via" } else { "" }
    "'{Local.alias(alias).address().plain()}': '{@target(alias).address().local}{tag}@x.test'"
  })

  "\{'owners': [{owners.join(",")}], 'aliases': \{{aliases.join(",")}}}".replace("'", `"`)
}

// ## The mail

data Recipient { local: Local, spelling: Spelling }

fn Recipient.text(self) -> Text { @local.address().spelled(@spelling) }

type Writer = zed | yan | local(Local) | robot | nobody

data Sender { writer: Writer, spelling: Spelling, signatures: Signatures }

fn Sender.text(self) -> Text {
  name = match @writer {
    :zed => Name { local: "zed", domain: "y.test" }
    :yan => Name { local: "zed", domain: "yan.test" }
    :local(local) => local.address()
    :robot => Name { local: "listserv", domain: "y.test" }
    :nobody => return ""
  }

  name.spelled(@spelling, @signatures)
}

table Kind    | field: Str           | padding: Int {
  short       | "Subject: Hi"        | 0
  by_a_person | "Auto-Submitted: no" | 0
  long        | "Subject: News"      | 900
  bulk        | "Precedence: junk"   | 0
}

// The header names each recipient, except those that lead to the owner who gets a blind copy.
data Letter { kind: Kind, blind: Person? }

type Command = hello | mail(Sender) | recipient(Recipient) | data(Letter) | reset

// ## The model

data Line {
  is_greeted: Bool = false,
  sender: Sender? = none,
  accepted: List<(Recipient, Person)> = [],
}

data Notice { owner: Person, sender: Writer, hour: Int, summary: Text }

data Model {
  setup: Setup,
  hour: Int = 0,
  letters: Int = 0,
  lines: Map<Text, Line> = Map(),  // the open connections
  broken: Set<Person> = Set(),
  copies: List<(Person, Text)> = [],
  notices: List<Notice> = [],
}

const any_date = "Day, 00 Mon 0000 00:00:00 +0000"

fn Model.write(edit self, letter: Letter, line: Line) -> Text {
  @letters += 1
  named = line.accepted.filter(it => some(it.1) != letter.blind).map(it => it.0.text())
  "Message-ID: <{@letters}@y.test>\nTo: {named.join(", ")}\n{letter.kind.field}\n\n"
    + "{"x".repeat(letter.kind.padding)}\n"
}

// Returns the code of the owner's reply.
fn Model.store(edit self, owner: Person, message: Str) -> Int {
  if @broken.has(owner) { return 451 }
  if @setup.owners[Int(owner)].quota.bytes is some(limit) {
    if message.size > limit { return 552 }
    if @copies.filter(it => it.0 == owner).sum(it => it.1.size) + message.size > limit {
      return 452
    }
  }

  @copies.push((owner, copy message))
  250
}

fn Model.answer(edit self, owner: Person, from: Sender, letter: Letter) {
  settings = @setup.owners[Int(owner)]
  if settings.absence is :at_home or (settings.absence is :on_a_trip and not 23 <= @hour < 191) {
    return
  }

  if from.writer is :robot | :nobody or letter.kind is :bulk or letter.blind == owner { return }

  var sender = from.writer
  if from.writer is :local(local) and @setup.owner(local, from.spelling.has_tag) is some(person) {
    if person == owner { return }
    sender = :local(:owner(person))
  }

  quiet_since = @hour - 24 * settings.pace.quiet_days
  if @notices.any(it => it.owner == owner and it.sender == sender and it.hour > quiet_since) {
    return
  }

  to = Sender {
    ..from,
    spelling: Spelling { ..from.spelling, has_final_dot: false, quoting: :bare },
  }

  summary = "{owner.name}@x.test | {to.text()} | <{@letters}@y.test> | {owner.name} is away"
  @notices.push(Notice { owner, sender, hour: @hour, summary })
}

// Returns the code and the address of each final reply.
fn Model.deliver(edit self, line: Line, letter: Letter, message: Str) -> List<Text> {
  sender = line.sender else panic("a recipient was accepted")
  var outcomes = Map<Person, Int>()
  for (recipient, owner) in line.accepted {
    if outcomes.has(owner) { continue }
    head = "Return-Path: <{sender.text()}>\nDelivered-To: {owner.name}@x.test\n"
      + "X-Original-To: {recipient.text()}\n"
      + "Received: from gateway.test by mx.test with LMTP;\n\t{any_date}\n"
    outcomes[owner] = @store(owner, head + message)
    if outcomes[owner] == 250 { @answer(owner, sender, letter) }
  }

  line.accepted.map(it => "{outcomes[it.1]} <{it.0.text()}>")
}

// ## Running both

// Gives a command to the server and the model, and compares their replies.
fn Model.say(edit self, connection: Str, command: Command) {
  if not @lines.has(connection) { expect codes(send(connection, "")) == "220" }
  var line = @lines.get(connection) else Line {}
  match command {
    :hello => {
      expect codes(send(connection, "LHLO gateway.test\r\n")) == "250"
      line = Line { is_greeted: true }
    }
    :reset => {
      expect codes(send(connection, "RSET\r\n")) == "250"
      line = Line { is_greeted: line.is_greeted }
    }
    :mail(sender) => {
      code = if line.is_greeted and line.sender is none { "250" } else { "503" }
      expect codes(send(connection, "MAIL FROM:<{sender.text()}>\r\n")) == code
      if code == "250" { line.sender = sender }
    }
    :recipient(recipient) => {
      owner = @setup.owner(recipient.local, recipient.spelling.has_tag)
      code = if line.sender is none { "503" } else if owner is none { "550" } else { "250" }
      expect codes(send(connection, "RCPT TO:<{recipient.text()}>\r\n")) == code
      if code == "250" and owner is some(person) { line.accepted.push((recipient, person)) }
    }
    :data(_) if line.accepted.is_empty() => expect codes(send(connection, "DATA\r\n")) == "503"
    :data(letter) => {
      expect codes(send(connection, "DATA\r\n")) == "354"
      message = @write(letter, line)
      replies = send(connection, "{message.replace("\n", "\r\n")}.\r\n")
      expect replies.lines().map(code_and_address) == @deliver(line, letter, message)
      expect codes(send(connection, "NOOP\r\n")) == "250"  // This waits for the notices.
      line = Line { is_greeted: true }
    }
  }

  @lines[connection] = line
}

fn code_and_address(reply: Str) -> Text {
  words = reply.words().list()
  "{words[0]} {words[2]}"
}

fn undated(message: Str) -> Text {
  message.split('\n')
    .map(line => if line.starts_with("\t") { "\t{any_date}" } else { copy line })
    .join("\n")
}

fn summary_of(notice: Str) -> Text {
  (header, body) = notice.cut_text("\n\n")
  unfolded = header.replace("\n ", " ").replace(`"`, "")
  fields = ["From: ", "To: ", "In-Reply-To: "].flat_map(
    name => unfolded.lines().filter_map(line => line.strip_prefix(name))
  )
  "{fields.join(" | ")} | {(body else "").trim()}"
}

fn Model.compare_files(self) {
  for person in Person.all {
    expect inbox(person.name).map(it => undated(it)).sorted()
      == @copies.filter(it => it.0 == person).map(it => copy it.1).sorted()
  }

  expect files_in("outbox/new").map(it => summary_of(it)).sorted()
    == @notices.map(it => copy it.summary).sorted()

  // There's nothing else but the files that stand in the way of broken mailboxes.
  expect paths_in("mail").size == @copies.size + @broken.size
  expect paths_in("outbox").size == @notices.size
}

fn Model.empty_mailbox(edit self, person: Person) {
  for path in paths_in("mail/{person.name}@x.test") { remove_file(path) }
  @copies.retain(it => it.0 != person)
  @broken.swap_remove(person)
}

table Pause     | hours: Int {
  almost_a_day  | 22
  a_day         | 24
  almost_a_week | 166
  a_week        | 168
  set_back      | -48
}

type Event = pause(Pause) | tidy(Person) | crash | power_cut

type Gateway = first | second

type Recipients = List<Recipient> where 1 <= it.size <= 5

// One message, with perhaps a stray command from either gateway before one of its own commands.
data Visit {
  event: Event?,
  gateway: Gateway,
  sender: Sender,
  recipients: Recipients,
  letter: Letter,
  stray: (u8, Gateway, Command)?,
}

fn Model.undergo(edit self, event: Event) {
  match event {
    :pause(pause) => {
      move_clock(1h * pause.hours)
      @hour += pause.hours
    }
    :tidy(person) => @empty_mailbox(person)
    :crash | :power_cut => {
      if event is :crash { kill() } else { power_loss() }
      for connection, _ in @lines { close(connection) }
      @lines.clear()
      start([])
    }
  }
}

fn Model.visit(edit self, visit: Visit) {
  if visit.event is some(event) { @undergo(event) }

  var commands = List<Command>()
  if @lines.get(visit.gateway.name)?.is_greeted != true { commands.push(:hello) }
  commands.push(:mail(visit.sender))
  for recipient in visit.recipients { commands.push(:recipient(recipient)) }
  commands.push(:data(visit.letter))

  for at, command in commands {
    if visit.stray is some((place, gateway, stray)) and place % commands.size == at {
      @say(gateway.name, stray)
    }

    @say(visit.gateway.name, command)
  }
}

type Visits = List<Visit> where it.size <= 24

test "the server agrees with a plain model" (setup: Setup, broken: Person?, visits: Visits) {
  set_time_limit(120s)
  scenarios.run(main.main, settings: arguments, files: [("config.json", setup.json())], () => {
    var model = Model { setup }
    if broken is some(person) {
      write_file("mail/{person.name}@x.test/cur", "not a folder")
      model.broken.add(person)
    }

    for visit in visits {
      model.visit(visit)
      model.compare_files()
    }
  })
}
