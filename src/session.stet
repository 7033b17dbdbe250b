// What each command does to a connection's state. Nothing here waits.
import ./address { Address, HostName }
import ./envelope { Envelope, Recipient }
import ./protocol { Command }
import ./replies { Reply }
import ./site { Site }

const max_recipients = 1_000  // RFC 5321 asks for at least 100.

pub type Session { client: HostName? = none, envelope: Envelope? = none }

pub fn Session.new() -> Session { Session {} }

// What the connection has to do next.
pub type Step = reply(Reply) | list_extensions | receive(Envelope) | close(Reply)

spec fn Session.accepted(self) -> [Recipient] {
  if @envelope is some(envelope) { envelope.recipients } else { [] }
}

pub fn Session.step(edit self, command: Command, site: Site) -> Step {
  // The recipients are exactly those that the client was told were accepted, in that order.
  claim if result is :reply(:recipient_ok) {
    command is :recipient(address)
      and site.directory.resolve(address) is some(owner)
      and @accepted() == old @accepted() + [Recipient { address, owner }]
  } else if result is :receive(envelope) {
    envelope.recipients == old @accepted() and envelope.recipients.size > 0 and @accepted() == []
  } else if command is :hello(_) | :reset {
    @accepted() == []
  } else {
    @accepted() == old @accepted()
  }

  // During a message, any address that leads to an owner is accepted, up to the limit.
  claim if command is :recipient(address)
      and old @envelope is some(begun)
      and begun.recipients.size < 1_000
      and site.directory.resolve(address) is not none {
    result is :reply(:recipient_ok)
  }

  // The sender is the one from the MAIL that was accepted, so a bounce stays a bounce.
  claim if @envelope is some(envelope) {
    if result is :reply(:sender_ok) {
      command is :mail(sender, _) and envelope.sender == sender
    } else {
      old @envelope is some(begun) and envelope.sender == begun.sender
    }
  }

  claim if result is :receive(envelope) { old @envelope == envelope }

  match command {
    :hello(client) => {
      self = Session { client }
      :list_extensions
    }
    :mail(sender, size) => :reply(@begin(sender, size, site))
    :recipient(address) => :reply(@add_recipient(address, site))
    :data => @begin_data()
    :reset => {
      @envelope = none
      :reply(:ok)
    }
    :no_op => :reply(:ok)
    :verify => :reply(:cannot_verify)
    :quit => :close(:goodbye)
    :invalid(fault) => :reply(fault.reply)

    // Before LHLO, the client may be speaking another protocol, so its later lines mustn't run.
    :unknown => if @client is none { :close(:unknown_command) } else { :reply(:unknown_command) }
  }
}

fn Session.begin(edit self, sender: Address?, size: Int?, site: Site) -> Reply {
  client = @client else return :hello_first
  if @envelope is not none { return :already_begun }
  if size is some(bytes) and bytes > site.max_message_bytes { return :message_too_large }
  @envelope = Envelope { client, sender }
  :sender_ok
}

fn Session.add_recipient(edit self, address: Address, site: Site) -> Reply {
  edit envelope = @envelope else return :mail_first
  owner = site.directory.resolve(address) else return :no_such_user
  if envelope.recipients.size >= max_recipients { return :too_many_recipients }
  envelope.recipients.push(Recipient { address, owner })
  :recipient_ok
}

fn Session.begin_data(edit self) -> Step {
  envelope = @envelope else return :reply(:mail_first)
  if envelope.recipients.is_empty() { return :reply(:no_recipients) }
  @envelope = none
  :receive(envelope)
}
