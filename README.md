# Final Mail Delivery Agent
This server sits behind a mail gateway and puts each message into the right mailboxes. It speaks LMTP (RFC 2033), so it takes one message for many recipients and answers separately for each. One full mailbox never keeps the message from the others.

It follows aliases and tagged addresses, stores one copy in each owner's Maildir if that fits in their quota, and files it in the folder that their rules choose. For an owner who is away, it writes a notice to the sender, and can copy the mail to a stand-in.

## Running it
Save this as config.json:

```json
{
  "owners": [
    {"address": "ann@example.org", "quota_bytes": 1000000000,
     "away": {"text": "I'm away, and will write when I'm back."}},
    {"address": "bob@example.org", "quota_bytes": 100}
  ],
  "aliases": {"sales@example.org": "ann@example.org", "postmaster": "sales@example.org"}
}
```

Build and start the server:

```sh
stet build
tmp/main --listen 127.0.0.1:2424 --config config.json --mail mail --outbox outbox --data data
```

Then send it a message, from bash in another terminal:

```sh
exec 3<> /dev/tcp/127.0.0.1/2424
printf '%s\r\n' 'LHLO gateway' 'MAIL FROM:<zed@example.net>' 'RCPT TO:<sales@example.org>' \
  'RCPT TO:<bob@example.org>' 'RCPT TO:<ann+shop@example.org>' DATA \
  'To: sales@example.org' '' 'Hello' . QUIT >&3
cat <&3
```

The last replies before the goodbye are these, one for each recipient:

```text
250 2.0.0 <sales@example.org> Delivered
552 5.2.3 <bob@example.org> Message is larger than the mailbox
250 2.0.0 <ann+shop@example.org> Delivered
```

Both of Ann's addresses led to one copy, which is in mail/ann@example.org/new. Her notice to Zed is in outbox/new. Bob's quota is too small for the message.

### Before you use it for real mail
- **There's no sign-in or TLS,** so listen only where nobody but the gateway can connect.
- **Another program has to empty the outbox,** which is a Maildir. It should send each file in new/ to the address in To, with an empty envelope sender, and then remove the file.
- **Files are private** to the user who runs the server, so run mail readers as that user.
- **A mailbox can't be a link,** and nor can its own new/, cur/ or tmp/. Wherever the link leads, and even if the mailbox is full, its mail gets 451 and a line in the log until the link is removed. `--mail`, `--outbox` and `--data` themselves may be links.

`--hostname` sets the name in greetings and headers, and is "localhost" by default. `--max-message-bytes` is 50 MiB by default, and may be up to 1 GiB. The log goes to standard error.

### The warnings at the first start
`--data` holds the record of who has had an away notice. It has no mail, so if it's lost, senders may only get a second notice. The first start prints two warnings about it, and neither stops the server.
- One says that there's no store yet, and suggests `DATA_THERE=1`. Set that environment variable from the second start on. The server then refuses to start if the record is missing, as after a mistyped path.
- The other says that no backup is known, and comes at every start until `BACKUP_SENT` is set. Set it to `none` if the record needs no backup, or else to the folder where Stet's backup tool writes its receipt.

### Exit codes
| Code | Meaning |
|-|-|
| 0 | The server was told to stop, as by SIGTERM, and has shut down. |
| 1 | It failed for a reason that isn't below, such as a port that's in use. |
| 2 | An option or the config has a mistake, which it names, or `DATA_THERE` is set and the record is missing. |
| 3 | Another server is using `--data`. |
| 4 | The record in `--data` is damaged. |
| 101, 102, 143 | Stet ended it after a bug, for lack of memory, or because a shutdown interrupted a write to the record. |

## The config
The server reads its config as it starts, so restart it after a change. NOTES.md has the finer rules for everything below.

| Field | Meaning |
|-|-|
| `owners[].address` | The owner's own address. In lower case, it names their Maildir. |
| `owners[].quota_bytes` | The most that their mail may take. With none, there's no limit. |
| `owners[].away.text`, `subject` | What the notice says. The subject is "Auto: I'm away" by default. |
| `owners[].away.from`, `until` | Optional times, such as `2027-07-01T00:00:00+02:00`. |
| `owners[].away.quiet_days` | From 1 to 365, and 7 by default. |
| `owners[].away.stand_in` | An optional address of another owner, who gets a copy of their mail meanwhile. See below. |
| `owners[].rules`, `rules` | The owner's own rules for filing mail, and everyone's. See below. |
| `owners[].file_by_tag` | If true, a tag may pick a folder. It's false by default. |
| `aliases` | Each leads to one owner or to another alias. A tag is everything from the first `+`. It doesn't change the owner, unless the address is listed with that whole tag. |

## Filing mail into folders
Rules choose a folder for each copy. They can't forward, refuse or drop mail, and have no wildcards.

```json
{
  "owners": [
    {"address": "ann@example.org", "file_by_tag": true, "rules": [
      {"from": "@bank.example", "folder": "INBOX"},
      {"to": "sales@example.org", "spam": false, "folder": "Sales", "notice": false},
      {"list": "go.lists.example", "folder": "Lists/Go"},
      {"from": "kim@example.net", "subject": "bill", "folder": "Bills"}
    ]},
    {"address": "bob@example.org"}
  ],
  "aliases": {"sales@example.org": "ann@example.org"},
  "rules": [{"spam": true, "folder": "Junk"}]
}
```

Here everyone's spam goes to Junk, except that Ann's first rule keeps her bank's mail in her inbox. Her sales mail goes to mail/ann@example.org/.Sales/new, and gets no away notice.

A rule matches if all its conditions hold, so one with none matches everything. The first match decides, trying the owner's rules before everyone's. The case of A to Z is ignored.

| Field | Meaning |
|-|-|
| `folder` | Required. It has 1 to 200 ASCII letters, digits, spaces, hyphens and underscores, with `/` between levels. `Lists/Go` is the Maildir `.Lists.Go`, and is made when it's first needed. `INBOX`, in any case, is the inbox. |
| `to` | One of the recipients that were accepted for this owner, before aliases are followed. Without a tag, it covers every tag. |
| `from` | An address in From, compared in the same way, or `@domain` for exactly that domain. |
| `list` | What's inside List-Id's angle brackets. |
| `subject` | A part of the unfolded, decoded Subject. In both, each run of spaces and tabs counts as one space. A space at either end of the rule still counts. |
| `spam` | True or false. Mail is spam if the first word of X-Spam-Flag, X-Spam or X-Spam-Status is "yes". |
| `notice` | If false, the mail that this rule decides gets no away notice, and starts no quiet period. |

If no rule matches and the owner has `file_by_tag`, the first of their recipients whose whole tag names an existing top-level folder picks it. So mail to ann+shop@example.org goes to Shop, if Ann has made that. A tag never makes a folder, and never picks Sent, Drafts or Trash. All other mail goes to the inbox.

If a folder can't be made or written in, as when it or its new/, cur/ or tmp/ is a link or a plain file, that's logged and the inbox is used. A disk that hangs, or fails at the last step, gives 451 instead.

A mistake in a rule stops the server as it starts, with a sentence such as ``rule 2 for "ann@example.org" has a `to` that leads to no owner``.

## Away notices
An owner who is away answers a message if all of these hold:
- The message was stored for them, and wasn't filed by a rule that forbids a notice.
- It isn't automatic or spam, and isn't their own.
- It names one of their addresses in To, Cc or Bcc, or in their Resent- forms.
- Its sender has had no notice from them within the quiet period. A sender is known behind the signatures that BATV and SRS put in an address.

## Copying mail to a stand-in
```json
{
  "owners": [
    {"address": "ann@example.org",
     "away": {"text": "Bob is reading my mail.", "until": "2027-07-15T00:00:00Z",
              "stand_in": "bob@example.org"}},
    {"address": "bob@example.org"}
  ]
}
```

While Ann is away, each message that's stored for her is also stored for Bob, whether or not it gets a notice, unless it's spam. **The stand-in sees private mail too,** including blind copies and password resets. No rule can keep a message from them, and the notice doesn't tell senders unless its text says so.

- Bob's copy has his address in Delivered-To and Ann's X-Original-To. It counts toward his quota, and is filed by his rules and then everyone's. No `to` holds of it, and no tag picks its folder.
- It gets no notice from Bob, and goes no further if he's away too. So two owners may stand in for each other.
- Bob gets one copy, even if he stands in for several of the recipients. If he's a recipient himself, he gets just his own.
- If it doesn't fit or can't be written, it's left out for good and no reply changes. The log then has a line such as `can't copy the mail of "ann@example.org" to the stand-in "bob@example.org": the mailbox is full`.

A `stand_in` that isn't an address, leads to no owner or leads back to its own owner stops the server as it starts, even if the time away is over.

## Limits
- **After a crash, mail may arrive twice,** but is never lost. An away notice may be lost, but is never repeated. The same goes for a disk that fails or runs out of time at the last step, so a copy that got 451 may still have been stored.
- **One hung disk can stop everyone's mail,** if it hangs in the system call that renames a message or in a write under `--data`. Stet makes those calls on the main thread.
- **A quota can be passed** while a mail reader moves many messages, since a Maildir has no lock.
- **Rules believe the header.** A sender can forge From, so have the gateway check it.
- **Spam can escape the rules and reach a stand-in,** since they see the header only as far as its first unreadable line, and 256 KiB at most. Have the gateway add its marks at the top.
- **A stand-in's missed copy may not reach the log.** If standard error is a pipe that isn't being read, up to 1 MB of lines wait, and are lost if the server is killed. Later ones are dropped, and a line says how many when logging resumes.

### Sizes and speed
- A message may have 1,000 recipients. Each connection is allowed twice the message limit in memory, and the server takes only as many as fit, so lower that limit on a small machine.
- A mailbox with a quota is measured at each delivery. For 200,000 messages, that took 0.4 s with their sizes (`,S=`) in their names and 1.9 s without, on a machine where Python adds up their sizes in 0.6 s.
- Deliveries to such a mailbox take turns, so 20 at once took 8 s with `,S=` and 10 s without. Past about 80 at once, the rest wait too long and get 451.
- There may be any number of rules. An ordinary message for 1,000 owners with 100 rules each takes 1 or 2 s, nearly all of it on the disk. If those are all `subject` rules, a header with 10,000 Subjects takes about 30 s.
- A message for 1,000 owners with a stand-in each takes about 2 s.

## What's proved
`stet prove` checks the claims in the code for every input. Each paragraph below says what's proved, and the points under it say what's only tested. These gaps apply to all of them:
- The proofs are about calls that return without a panic, and take Stet's libraries at their word.
- **Reading and writing text is only tested.** That's commands, addresses, the message and its header, and the wording of replies, added headers, notices and the log.
- **What a path leads to on the disk is only tested.** Where a proof says "the owner's mailbox", it means that path.
- **Nothing about how long things take is proved.** That a hung mailbox doesn't cost the others their copies is only tested.

**Replies.** During a message, RCPT accepts any address that leads to an owner, up to 1,000. Unless the connection fails, each accepted recipient gets one final reply, in order. It tells what became of that owner's own copy, or that the message was too large. An error in one copy isn't passed on to the others.
- The loop that reads commands and answers them is only tested.

**Copies.** Each owner who is a recipient is tried once, and gets at most one copy. They get a 250 only after it has been moved into new/, in their mailbox or one of its folders, and the move has been synced. It's written only if it fits in their quota beside the mailbox's measured size, and is refused for space only if it doesn't.
- Writing the file's bytes, and making a new mailbox or folder survive a power failure, are only tested.
- So are measuring a mailbox, sharing its files' sizes and taking turns at it.

**Links.** A copy is stored, or refused for space, only after the disk has said during that delivery that neither the mailbox nor its own new/, cur/ or tmp/ is a link.
- Refusing a link that's made partway through a delivery is only tested. So is everything about the sweep for old drafts.

**Filing.** The first rule that matches, of the owner's own and then everyone's, gives the folder and says whether a notice is allowed. Nobody else's rules count. Filing changes neither the copy nor its quota. The inbox is used instead only if the rule's folder couldn't be made or written in, and never as well. The only folder that a delivery may make in a mailbox is the deciding rule's.
- Reading a condition's value from the config, refusing a bad rule and which folder a tag picks are only tested. So are telling a hang from a broken folder, refusing a folder that's a link, and that a folder's path stays inside the mailbox.

**Aliases.** In any config that's accepted, an owner's address leads to that owner, and an alias to the same owner as the address that it stands for. An address that isn't listed leads where it would without its tag, or else nowhere.
- That all the spellings of an address count as one, and that every sound config is accepted, are only tested.

**Automatic mail.** A notice never answers a bounce, mail whose header marks it as automatic or spam, or mail whose sender or From has a robot's name or no domain. src/signs.stet lists the marks and the names. Other mail counts as personal, if its header and its From can be read.
- Seeing a name behind a signature such as SRS is only tested.

**Quiet periods.** A notice reaches the outbox only after the start of a quiet period has been saved, for that owner and that sender. Another is allowed exactly when the owner's `quiet_days` have passed, and nothing is forgotten within a year.
- That all of a sender's addresses count as one sender is only tested.

**Notices that are due.** Unless the final replies can't be sent, a notice is tried for exactly those owners who got a personal message, are away, are named in its header, didn't send it and have no deciding rule that forbids one. A first-time sender is due one, unless the owner already has 100,000 on record. One that's due is put in the outbox, unless the sender's address isn't safe to write to, or the disk or the record fails.
- That the notice is addressed to the sender is only tested.

**Stand-ins.** By the time an away owner's mail is confirmed, their stand-in has it too, unless it was seen to be spam or the missed copy was reported to the log. Nobody else gets a copy but the recipients, nothing is copied for an owner who isn't away, and mail that was seen to be spam is never copied. Nobody gets two copies from one transaction. A stand-in's copy is filed by their rules and has to fit in their quota. Replies and notices come only from the recipients' own copies.
- **That a stand-in who has room really gets the copy is only tested.** The proof would be met by logging it as missed. That the clock is read just as the message arrives is only tested too.

## What's tested
`stet test --scripts` runs the tests. Most are scenes, which run the real server on a simulated network, disk and clock.
- src/model.tests draws whole configs and conversations, with rules, tags, stand-ins, two gateways, stray commands, a broken mailbox or folder, restarts and changes of the clock. It compares every reply, folder and notice, and each logged copy that a stand-in missed, with a plain model.
- Senders and robots are tried in every mix of case, quotes, final dot, tag and up to two signatures, and senders through an alias too. Each robot's name, mark and addressee field has a test.
- Simulations crash the server, cut the power, fill or hang the disk and race clients, and check that confirmed mail is kept whole, that quotas hold and that no notice is repeated.
- A mailbox or the outbox is hung after each sync of a delivery, and up to 996 of a message's mailboxes at once.
- A folder and each of its parts is replaced by a file, three kinds of link and a read-only folder. Filing is also hung, raced, and put through crashes and power cuts.
- Links of many kinds are put in place of a mailbox, a folder and every new/, cur/ and tmp/, to see what the sweep removes. A mailbox's links are also made before and during a delivery.
- A mailbox is measured with links and strays in it. The lookups of its files are counted, and a reader changes those files while deliveries wait.
- A reader moves one message while a measurement waits for the disk. A scene can make it wait only in a new/ or cur/ with up to four files that lack `,S=`. So a move between larger ones is tested, but not a move while their own files are being looked up.
- Stand-ins' copies are raced, and put through crashes, power cuts and a shutdown, with up to 999 of their mailboxes hung.
- test/run.py drives the built server at its largest sizes, with 100,000 rules, with 1,000 stand-ins and with 20 clients at once for a mailbox of 200,000 messages. It also checks the files' permissions, and the exit codes for a port or data that's in use.

Power cuts are only simulated. A scene can't hang the removal of a draft, so that was only tried by hand.

## The code
The code is in src/. Tests are beside it, and each file of them is named for the module that it's mostly about, such as sweep.tests.

| Job | Modules |
|-|-|
| Starting | **main** reads the options and **config** into a **site**. **housekeeping** does the daily chores. |
| Talking to the gateway | **talk** handles a connection. **protocol** parses commands, **session** keeps their order and builds the **envelope**, **incoming** decodes the text and **replies** has the answers. |
| Addresses | **address** parses one, and **directory** finds its owner. |
| The header | **fields** has its two readers. **header** is what rules and stand-ins need from it, and a **message** holds that once it's read. |
| Choosing a folder | **filing** tries each **rule**, and **folder** checks folders' names and matches tags to them. |
| Delivering | **delivery** schedules a message's copies. **storing** weighs each against its **quota**, and **placing** puts it in a folder or the inbox. **outcomes** turns the results into replies, and **stand_ins** decides who else gets a copy. |
| Maildirs | **maildir** has their layout and the words for it. **drafts** writes messages, **links** refuses links, **sweep** removes old drafts, and **measuring** adds up a mailbox, with **known_sizes**. |
| Away notices | **notices** decides who answers. **automatic** tells robots from people, **away** writes the notice and **history** records it. |

**signs** is only for claims. The tests share the helpers in scenes.tests, configs.tests and spellings.tests.
