# Final Mail Delivery Agent
An LMTP server (RFC 2033) that sits behind a mail gateway. It takes one message for many recipients, resolves aliases and tagged addresses, stores a copy in each owner's Maildir if it fits, and answers separately for each recipient. For owners who are away, it writes notices to an outbox.

## Running it
Save this as config.json:

```json
{
  "owners": [
    {"address": "ann@example.org", "quota_bytes": 1000000000,
     "away": {"text": "I'm away, and will write when I'm back."}},
    {"address": "bob@example.org", "quota_bytes": 100}
  ],
  "aliases": {"sales@example.org": "ann@example.org", "postmaster": "sales@example.org"}
}
```

Build and start the server:

```sh
stet build
tmp/main --listen 127.0.0.1:2424 --config config.json --mail mail --outbox outbox --data data
```

Then send it a message, from bash in another terminal:

```sh
exec 3<> /dev/tcp/127.0.0.1/2424
printf '%s\r\n' 'LHLO gateway' 'MAIL FROM:<zed@example.net>' 'RCPT TO:<sales@example.org>' \
  'RCPT TO:<bob@example.org>' 'RCPT TO:<ann+shop@example.org>' DATA \
  'To: sales@example.org' '' 'Hello' . QUIT >&3
cat <&3
```

The final replies are below. Ann has one copy in mail/ann@example.org/new, and her notice to Zed is in outbox/new.

```text
250 2.0.0 <sales@example.org> Delivered
552 5.2.3 <bob@example.org> Message is larger than the mailbox
250 2.0.0 <ann+shop@example.org> Delivered
```

- **There's no sign-in or TLS,** so listen only where nobody but the gateway can connect.
- **The outbox is a Maildir** for another program to empty. It should send each file in new/ to the address in To, with an empty envelope sender, and then remove it.
- **Files are private** to the user who runs the server, so run mail readers as that user. `--data` holds the record of who has had a notice.
- `--hostname` sets the name in greetings and headers. `--max-message-bytes` is 50 MiB by default, and a message may have 1,000 recipients.
- Each connection is allowed twice the message limit in memory, and the server takes only as many as fit. On a small machine, lower the limit.
- A mailbox with a quota is measured at each delivery, which takes about 0.2 s for 200,000 messages.

## The config
It's read at startup, so restart the server after a change.

| Field | Meaning |
|-|-|
| `owners[].address` | The owner's own address. In lower case, it names their Maildir. |
| `owners[].quota_bytes` | The most that their mail may take. With none, there's no limit. |
| `owners[].away.text`, `subject` | What the notice says. The subject is "Auto: I'm away" by default. |
| `owners[].away.from`, `until` | Optional times, such as `2027-07-01T00:00:00+02:00`. |
| `owners[].away.quiet_days` | From 1 to 365, and 7 by default. |
| `aliases` | Each leads to one owner or to another alias. A `+tag` on any address is ignored, unless the address is listed with that tag. |

A notice is due if the message was stored, isn't automatic, names one of the owner's addresses in To, Cc or Bcc (or their Resent- forms), and its sender has had no notice from that owner within the quiet period. NOTES.md has the finer rules, and the open questions.

## What's proved
- A message's recipients are exactly those that RCPT accepted, in order.
- The list of final replies matches the recipients in number and order, and each reply comes from the outcome recorded for that recipient's owner. Each owner has exactly one outcome, and only "stored" gives a 250.
- An attempt to store a copy publishes at most one file, and reports "stored" only after a durable move has succeeded. An error in it becomes that copy's outcome, and isn't passed on to the others.
- A copy is written only if it fits beside the mailbox's measured size, and is refused for space only if it doesn't.
- A bounce never gets a notice, and nor does anything else that was found to be automatic.
- The record of notices allows a sender another exactly when the quiet period has passed, and forgets nothing within a year. A notice is published only after the store has confirmed a change.

## What's only tested
That's everything else, including the code that joins those parts and sends the replies: parsing, resolving aliases, measuring a mailbox, taking turns at it, recognizing automatic mail, and knowing a sender under another spelling. Simulations crash the server, cut the power, fill or hang the disk and race clients, and check that confirmed mail is kept whole, that quotas hold and that no notice is repeated. test/run.py drives the built server at its largest sizes.

## The code
In src/, **talk** handles a connection, with **protocol**, **session** and **incoming** for commands, their order and the message's text. **directory** resolves addresses. **delivery** stores the copies, with **outcomes**, **quota** and **maildir**. **notices** writes away notices, with **automatic**, **away** and **history**.
