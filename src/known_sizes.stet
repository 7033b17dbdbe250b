// The sizes that have been looked up in a mailbox, which is slow for a large one. Deliveries that
// wait for the same mailbox share them. Each gets only those that were looked up after it began, so
// it sees whatever a reader had done by then.

// By the path of a new/ or a cur/, and then by name.
pub type Sizes = Map<Text, Map<Text, Size>>

// All these were looked up after `last_ticket` was given out.
pub data Known { last_ticket: Int, sizes: Sizes = Map() }

// A delivery holds one from before it waits for its turn.
pub unique type Ticket { mailbox: Text, number: Int } cleanup Waiting.leave(mailbox, number)

pub fn Ticket.new(mailbox: Path) -> Ticket { Waiting.join(mailbox.display()) }

pub fn Ticket.take_known(self) -> Known { Waiting.take_known(@mailbox, @number) }

pub fn Ticket.pass_on(self, take known: Known) { Waiting.pass_on(@mailbox, known) }

locked port Waiting = Queues { join, leave, take_known, pass_on }

default Waiting = Queues {}

type Queues { last_ticket: Int = 0, by_mailbox: Map<Text, Queue> = Map() }

data Queue { tickets: Set<Int> = Set(), known: Known? = none }

fn Queues.join(edit self, mailbox: Str) -> Ticket {
  @last_ticket += 1
  @by_mailbox.get_or_insert(mailbox, Queue {}).tickets.add(@last_ticket)
  Ticket { mailbox, number: @last_ticket }
}

// Nothing is kept once the last delivery has left.
fn Queues.leave(edit self, mailbox: Str, ticket: Int) {
  edit queue = @by_mailbox.get(mailbox) else return
  queue.tickets.swap_remove(ticket)
  if queue.tickets.is_empty() { _ = @by_mailbox.swap_remove(mailbox) }
}

fn Queues.take_known(edit self, mailbox: Str, ticket: Int) -> Known {
  if edit @by_mailbox.get(mailbox) is some(queue) {
    if queue.known.take() is some(known) and ticket <= known.last_ticket { return known }
  }

  Known { last_ticket: @last_ticket }
}

fn Queues.pass_on(edit self, mailbox: Str, take known: Known) {
  if edit @by_mailbox.get(mailbox) is some(queue) { queue.known = known }
}
