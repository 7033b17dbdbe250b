type Step = join(Bool) | leave(u8) | measure(u8)

// Each measuring records the step that it was made at, and its mailbox.
test "a delivery gets only its own mailbox's sizes, and none from before it began" (
  steps: List<Step>,
) {
  var waiting = List<(Ticket, Int)>()
  for now, step in steps {
    match step {
      :join(is_anns) => waiting.push((Ticket(if is_anns { "ann" } else { "bob" }), now))
      _ if waiting.is_empty() => {}
      :leave(at) => _ = waiting.remove(at % waiting.size)
      :measure(at) => {
        (ticket, began) = waiting[at % waiting.size]
        var known = ticket.take_known()
        for mailbox, sizes in known.sizes {
          expect mailbox == ticket.mailbox and sizes.all((_, made) => made > began)
        }

        known.sizes.get_or_insert(ticket.mailbox, Map())["{now}"] = now
        ticket.pass_on(known)
      }
    }
  }
}

test "nothing is kept once the last delivery has left" {
  var queues = Queues {}
  (first, second) = (queues.join("ann").number, queues.join("ann").number)
  queues.pass_on("ann", queues.take_known("ann", first))
  queues.leave("ann", first)
  expect queues.by_mailbox.size == 1
  queues.leave("ann", second)
  expect queues.by_mailbox.is_empty()
}
