# Final Mail Delivery Agent
An LMTP server (RFC 2033) that sits behind a mail gateway. It takes one message for many recipients, resolves aliases and tagged addresses, stores a copy in each owner's Maildir if it fits, in the folder that rules choose, and answers separately for each recipient. For owners who are away, it writes notices to an outbox, and can copy their mail to a stand-in.

## Running it
Save this as config.json:

```json
{
  "owners": [
    {"address": "ann@example.org", "quota_bytes": 1000000000,
     "away": {"text": "I'm away, and will write when I'm back."}},
    {"address": "bob@example.org", "quota_bytes": 100}
  ],
  "aliases": {"sales@example.org": "ann@example.org", "postmaster": "sales@example.org"}
}
```

Build and start the server:

```sh
stet build
tmp/main --listen 127.0.0.1:2424 --config config.json --mail mail --outbox outbox --data data
```

Then send it a message, from bash in another terminal:

```sh
exec 3<> /dev/tcp/127.0.0.1/2424
printf '%s\r\n' 'LHLO gateway' 'MAIL FROM:<zed@example.net>' 'RCPT TO:<sales@example.org>' \
  'RCPT TO:<bob@example.org>' 'RCPT TO:<ann+shop@example.org>' DATA \
  'To: sales@example.org' '' 'Hello' . QUIT >&3
cat <&3
```

The final replies are below. Ann has one copy in mail/ann@example.org/new, and her notice to Zed is in outbox/new.

```text
250 2.0.0 <sales@example.org> Delivered
552 5.2.3 <bob@example.org> Message is larger than the mailbox
250 2.0.0 <ann+shop@example.org> Delivered
```

- **There's no sign-in or TLS,** so listen only where nobody but the gateway can connect.
- **The outbox is a Maildir** for another program to empty. It should send each file in new/ to the address in To, with an empty envelope sender, and then remove it.
- **Files are private** to the user who runs the server, so run mail readers as that user. `--data` holds the record of who has had a notice.
- **A mailbox can't be a link,** and nor can its new/, cur/ or tmp/. Its mail gets 451 until the link is removed. `--mail`, `--outbox` and `--data` themselves may be links.
- `--hostname` sets the name in greetings and headers. `--max-message-bytes` is 50 MiB by default, and a message may have 1,000 recipients.
- Each connection is allowed twice the message limit in memory, and the server takes only as many as fit. On a small machine, lower the limit.
- A mailbox with a quota is measured at each delivery. For 200,000 messages, that took 0.4 s with `,S=` in their names and 1.9 s without, on a machine where Python adds up their sizes in 0.6 s.
- Deliveries to such a mailbox take turns, and those that wait together share the sizes that were looked up. So 20 at once took 8 s with `,S=` and 10 s without. One that waits 30 s gets 451, which at that size happens past about 80 at once, with either kind of name.

## The config
It's read at startup, so restart the server after a change.

| Field | Meaning |
|-|-|
| `owners[].address` | The owner's own address. In lower case, it names their Maildir. |
| `owners[].quota_bytes` | The most that their mail may take. With none, there's no limit. |
| `owners[].away.text`, `subject` | What the notice says. The subject is "Auto: I'm away" by default. |
| `owners[].away.from`, `until` | Optional times, such as `2027-07-01T00:00:00+02:00`. |
| `owners[].away.quiet_days` | From 1 to 365, and 7 by default. |
| `owners[].away.stand_in` | An optional address of another owner, who gets a copy of their mail meanwhile. See below. |
| `owners[].rules`, `rules` | The owner's own rules for filing mail, and everyone's. See below. |
| `owners[].file_by_tag` | If true, a tag may pick a folder. It's false by default. |
| `aliases` | Each leads to one owner or to another alias. A tag is everything from the first `+`. It doesn't change the owner, unless the address is listed with that whole tag. |

A notice is due if the message was stored, isn't automatic or spam, wasn't filed by a rule that forbids one, names one of the owner's addresses in To, Cc or Bcc (or their Resent- forms), and its sender has had no notice from that owner within the quiet period. NOTES.md has the finer rules and limits.

A sender is known behind BATV and SRS signatures. In BATV's older `prvs=NAME=HASH` and `prvs=NAME/HASH`, a hash is 8 to 10 hexadecimal digits. If what follows `prvs=` begins with a hash and `=`, or doesn't end with a hash, it's read as the usual `prvs=HASH=NAME`. An address can't always show which part is the name:
- Someone whose name looks like a hash, as in `prvs=12345678=HASH`, or whose hash doesn't, is taken for the hash. They get a notice for each one.
- `prvs=12ab=12345678` is taken for 12ab, even if the sender is 12345678.
- Someone whom an earlier version recorded under their hash may get one more notice.

## Copying mail to a stand-in
```json
{
  "owners": [
    {"address": "ann@example.org",
     "away": {"text": "Bob is reading my mail.", "until": "2027-07-15T00:00:00Z",
              "stand_in": "bob@example.org"}},
    {"address": "bob@example.org"}
  ]
}
```

While Ann is away, each message that's stored for her is also stored for Bob, unless it's spam. **The stand-in sees private mail too,** including blind copies and password resets. No rule can keep a message from them, and the notice doesn't tell senders unless its text says so.

- Bob's copy has his address in Delivered-To and Ann's X-Original-To. It counts toward his quota, and is filed by his rules and then everyone's. Ann's addresses aren't his, for `to` or for tags.
- It gets no notice from Bob, and goes no further if he's away too. So two owners may stand in for each other.
- Bob gets one copy, even if he stands in for several of the recipients. If he's a recipient himself, he gets just his own.
- If it doesn't fit or can't be written, it's left out and no reply changes. The log then has a line such as `can't copy the mail of "ann@example.org" to the stand-in "bob@example.org": the mailbox is full`.
- The final replies wait for the stand-ins' copies. A message for 1,000 owners with a stand-in each takes about 2 s.

A `stand_in` that isn't an address, leads to no owner or leads back to its own owner stops the server at startup, with exit code 2.

## Filing mail into folders
```json
{
  "owners": [
    {"address": "ann@example.org", "file_by_tag": true, "rules": [
      {"from": "@bank.example", "folder": "INBOX"},
      {"to": "sales@example.org", "spam": false, "folder": "Sales", "notice": false},
      {"list": "go.lists.example", "folder": "Lists/Go"},
      {"from": "kim@example.net", "subject": "bill", "folder": "Bills"}
    ]},
    {"address": "bob@example.org"}
  ],
  "aliases": {"sales@example.org": "ann@example.org"},
  "rules": [{"spam": true, "folder": "Junk"}]
}
```

Here everyone's spam goes to Junk, except that Ann's first rule keeps her bank's mail in her inbox. Her sales mail goes to mail/ann@example.org/.Sales/new, and gets no away notice.

A rule matches if all its conditions hold. The first match decides, trying the owner's rules before everyone's. The case of A to Z is ignored.

| Field | Meaning |
|-|-|
| `folder` | Required. It has 1 to 200 ASCII letters, digits, spaces, hyphens and underscores, with `/` between levels. `Lists/Go` is the Maildir `.Lists.Go`, and is made when it's first needed. `INBOX`, in any case, is the inbox. |
| `to` | One of the recipients that were accepted for this owner, before aliases are followed. Without a tag, it covers every tag. |
| `from` | An address in From, compared in the same way, or `@domain` for exactly that domain. |
| `list` | What's inside List-Id's angle brackets. |
| `subject` | A part of the unfolded, decoded Subject. In both, each run of spaces and tabs counts as one space. A space at either end of the rule still counts. |
| `spam` | True or false. Mail is spam if the first word of X-Spam-Flag, X-Spam or X-Spam-Status is "yes". |
| `notice` | If false, the mail that this rule decides gets no away notice, and starts no quiet period. |

If no rule matches and the owner has `file_by_tag`, the first of their recipients whose whole tag names an existing top-level folder picks it. So mail to ann+shop@example.org goes to Shop, if Ann has made that. A tag never makes a folder, and never picks Sent, Drafts or Trash. All other mail goes to the inbox.

A mistake in a rule stops the server at startup, with exit code 2 and a sentence such as ``rule 2 for "ann@example.org" has a `to` that leads to no owner``.

The limits of rules:
- They only choose a folder. They can't forward, refuse or drop mail, and have no wildcards.
- They read the header as far as its first unreadable line, and 256 KiB at most. If a field is repeated, any one may match.
- They believe the header. A sender can forge From, or put a spam mark out of their sight, so have the gateway check From and add its marks at the top.
- `Ä` and `ä` differ, and `from` sees only ASCII addresses.
- If a folder can't be made or written in, as when it or its new/, cur/ or tmp/ is a link or a plain file, that's logged and the inbox is used. A disk that hangs, or fails at the last step, gives 451.
- There may be any number. An ordinary message for 1,000 owners with 100 rules each takes 1 or 2 s, nearly all of it on the disk. If those are all `subject` rules, a header with 10,000 Subjects takes about 30 s.

## What's proved
The numbers are those of the rules in NOTES.md. Each part says what's proved, and then what's only tested. These gaps apply to all of them:
- The proofs are about calls that don't panic, and take Stet's libraries at their word.
- **Reading and writing text is only tested.** That's commands, addresses, the message and its header, and the wording of replies, added headers, notices and the log.
- **What a path leads to on the disk is only tested.** Where a proof says "the owner's mailbox", it means that path.
- **Nothing about how long things take is proved.** That a hung mailbox doesn't cost the others their copies is only tested. A hang while renaming a message, or in a write under `--data`, stops the whole server until it ends.

**Replies (1, 3).** During a message, RCPT accepts any address that leads to an owner, up to 1,000. Unless the connection fails, each accepted recipient gets one final reply, in order. It tells what became of that owner's own copy, or that the message was too large. An error in one copy isn't passed on to the others.
- The loop that reads commands and answers them is only tested.

**Copies (2, 4, 5).** Each owner who is a recipient is tried once, and gets at most one copy. They get a 250 only after it has been moved into new/, in their mailbox or one of its folders, and the move has been synced. It's written only if it fits in their quota beside the mailbox's measured size, and is refused for space only if it doesn't.
- Writing the file's bytes, and making a new mailbox or folder survive a power failure, are only tested.
- So are measuring a mailbox, sharing its files' sizes and taking turns at it. A reader who moves many messages meanwhile can spoil the measurement.
- A 451 doesn't prove that there's no copy, since one may run out of time just as it's stored.

**Links (13, 14).** A copy is stored, or refused for space, only after the disk has said during that delivery that neither the mailbox nor its own new/, cur/ or tmp/ is a link.
- Refusing a link that's made partway through a delivery is only tested. So is everything about the sweep for old drafts.

**Filing (8, 9, 10).** The first rule that matches, of the owner's own and then everyone's, gives the folder and says whether a notice is allowed. Nobody else's rules count. Filing changes neither the copy nor its quota. The inbox is used instead only if the rule's folder couldn't be made or written in, and never as well. The only folder that a delivery may make in a mailbox is the deciding rule's, with its new/, cur/ and tmp/.
- Reading a condition's value from the config, refusing a bad rule and which folder a tag picks are only tested. So are telling a hang from a broken folder, refusing a folder that's a link, and that a folder's path stays inside the mailbox.

**Aliases (4).** In any config that's accepted, an owner's address leads to that owner, and an alias to the same owner as the address that it stands for. An address that isn't listed leads where it would without its tag, or else nowhere.
- That all the spellings of an address count as one, and that every sound config is accepted, are only tested.

**Automatic mail (6).** A notice never answers a bounce, mail whose header marks it as automatic or spam, or mail whose sender or From has a robot's name or no domain. src/signs.stet lists the marks and the names. Other mail counts as personal, if its header and its From can be read.
- Seeing a name behind a signature such as SRS is only tested. The lists miss some robots, such as root@.

**Quiet periods (7).** A notice reaches the outbox only after the start of a quiet period has been saved, for that owner and that sender. Another is allowed exactly when the owner's `quiet_days` have passed, and nothing is forgotten within a year.
- That all of a sender's addresses count as one sender is only tested.

**Notices that are due.** Unless the final replies can't be sent, a notice is tried for exactly those owners who got a personal message, are away, are named in its header, didn't send it and have no deciding rule that forbids one. A first-time sender is due one, unless the owner already has 100,000 on record. One that's due is put in the outbox, unless the sender's address isn't safe to write to, or the disk or the record fails.
- That the notice is addressed to the sender is only tested.

**Stand-ins (4, 11, 12).** By the time an away owner's mail is confirmed, their stand-in has it too, unless it was seen to be spam or the missed copy was reported to the log. Nobody else gets a copy but the recipients, nothing is copied for an owner who isn't away, and mail that was seen to be spam is never copied. Nobody gets two copies from one transaction. A stand-in's copy is filed by their rules and has to fit in their quota. Replies and notices come only from the recipients' own copies.
- **That a stand-in who has room really gets the copy is only tested.** The proof would be met by logging it as missed. That the clock is read just as the message arrives is only tested too.
- A spam mark isn't seen after an unreadable header line or past 256 KiB, so such spam is copied.
- A report may not reach the log, which is standard error. If that's a pipe that isn't being read, up to 1 MB of lines wait, and are lost if the server is killed. Later ones are dropped, and a line says how many when logging resumes.

## What's tested
- src/model.tests draws whole configs and conversations, with rules, tags, stand-ins, two gateways, stray commands, a broken mailbox or folder, restarts and changes of the clock. It compares every reply, folder and notice, and each logged copy that a stand-in missed, with a plain model.
- Senders and robots are tried in every mix of case, quotes, final dot, tag and up to two signatures, and senders through an alias too. Each robot's name, mark and addressee field has a test.
- Simulations crash the server, cut the power, fill or hang the disk and race clients, and check that confirmed mail is kept whole, that quotas hold and that no notice is repeated.
- A mailbox or the outbox is hung after each sync of a delivery, and up to 996 of a message's mailboxes at once. A mailbox is measured with links and strays in it, and while a reader moves a message.
- A folder and each of its parts is replaced by a file, three kinds of link and a read-only folder. Filing is also hung, raced, and put through crashes and power cuts.
- Links of many kinds are put in place of a mailbox, a folder and every new/, cur/ and tmp/, to see what the sweep removes. A mailbox's links are also made before and during a delivery.
- The lookups of a mailbox's files are counted, and a reader changes those files while deliveries wait.
- Stand-ins' copies are raced, and put through crashes, power cuts and a shutdown, with up to 999 of their mailboxes hung.
- test/run.py drives the built server at its largest sizes, with 100,000 rules, with 1,000 stand-ins and with 20 clients at once for a mailbox of 200,000 messages.

A scene can't hang the removal of a draft, so that was only tried by hand.

## The code
In src/, **talk** handles a connection, with **protocol**, **session** and **incoming** for commands, their order and the message's text. **directory** resolves addresses. **filing** chooses a folder, with **rule**, **header** and **folder**. **delivery** stores the copies, with **outcomes**, **quota**, **maildir** and **known_sizes**. **stand_ins** decides who else gets one. **notices** writes away notices, with **automatic**, **away** and **history**. **signs** is only for claims.
