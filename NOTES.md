# Notes

## Open questions about the spec
- **May an alias name several people?** Not here. LMTP has one reply for the alias, so if one member were full, either that member would lose the mail or the others would get it again at each retry. Expand groups at the gateway.
- **Is a full mailbox a temporary failure?** Here it is (452), so the gateway keeps the mail while the owner makes room. Only a message that's larger than the whole quota is refused for good (552).
- **How long is the quiet period?** Seven days, as RFC 3834 suggests, unless an owner's settings say otherwise.
- **What if a crash forces a choice?** Mail may then arrive twice, but is never lost. An away notice may be lost, but is never repeated. The same goes for a disk that fails at the last step: a copy may be stored and still get 451, and a notice may start its quiet period and never reach the outbox.
- **Must rule 3 hold if a disk hangs at the very worst moment?** Today it doesn't. If it hangs in the system call that renames a message, or in a write under `--data`, the whole server waits. Stet makes those calls on the main thread, and the rename could be moved off it only by giving up the file limits in package.stet.
- **Where does a tag begin, if a listed address has a plus sign?** At the first plus sign, as in Postfix. So if ann@ and ann+kid@ are two owners, mail to ann+kid+shop@ goes to Ann. The alternative is that the longest listed address wins.
- **Is it one message if the gateway sends it in two transactions?** Not here, so an owner with an address in each gets two copies. Have the gateway keep a message's recipients together. The alternative is to drop a repeated Message-ID, which can lose mail.
- **May a flood of senders silence an owner's notices?** Here 100,000 do, for up to a year, though the other owners aren't affected. The alternative is to forget a sender once the quiet period is over, so that lengthening it later wouldn't cover them.
- **Which robots and signatures should be known?** No list has them all. These still get a notice if their header has no mark: root@, noreply2@, a robot that's named only in Sender, and mail with a sender whose header says `Return-Path: <>`. The old BATV forms prvs=NAME=HASH and prvs=NAME/HASH get one for each hash.
- **Should a quiet period follow a sender who becomes an alias?** Here it doesn't. If a new config changes which owner an address leads to, that address counts as another sender, and may get a second notice.
- **Is someone who writes through a forwarder the same sender?** Here they are, since a notice to the forwarder's SRS address reaches the same person.

## Rules that must always hold
1. Every accepted recipient gets exactly one final reply, in the order they were accepted, and it's about that recipient's own mailbox.
2. Mail that was confirmed is in the mailbox, whole, even after a power failure. Nobody sees half a message.
3. Someone else's full or broken mailbox never keeps my mail from me.
4. I get one copy of a message, however many of my addresses it was sent to.
5. A delivery never takes my mailbox over its quota, and mail that fits isn't refused as too much.
6. My away notice never answers automatic mail.
7. Nobody gets my away notice twice within the quiet period.

## Other rules
### The protocol
- The mailbox is weighed when the message has arrived, so RCPT accepts an owner whose mailbox is full.
- A recipient that's given twice is accepted twice, and gets two final replies and one copy.
- Addresses are ASCII, of up to 512 bytes. Case, quotes, a source route and a domain's final dot make no difference.
- A command may end with LF alone, but in a message only CR LF ends a line. A bare CR or LF is stored as it came.
- An unknown command before LHLO closes the connection, and so does a command of over 4,096 bytes.
- A client may be silent for 5 minutes, and may take 10 to send a message.
- A message's copies are written 8 at a time. If that falls behind, as when mailboxes hang, the rest start anyway, spread over 6 minutes.
- A copy gets 451 if it waits 30 seconds for other deliveries to its mailbox, takes 2 minutes on the disk, or isn't stored 9 minutes after the message arrived.
- A shutdown waits for a delivery that has begun, and for its replies.

### Mailboxes
- A copy begins with Return-Path, Delivered-To, X-Original-To and Received, which count toward the quota. X-Original-To has the first address that led to the owner, with its tag.
- A quota counts the files in new/ and cur/, and in those of subfolders such as .Sent. A size in a file's name (`,S=`) is trusted, and links aren't followed.
- A mailbox is measured until two totals in a row agree, or else the largest of four counts. So one move by a mail reader can't change the answer, though a run of them still could.
- A mailbox that's a link to somewhere else gets 451, and so does one whose own new/, cur/ or tmp/ is.
- A draft that a crash left in tmp/ is removed once it's 36 hours old, at the next start or daily sweep.

### Away notices
- A message counts as automatic if it has no sender, a sender with no domain, a robot's name as its sender or in From (such as mailer-daemon, noreply, owner-x or x-request, even with dots or underscores for hyphens, or behind a signature), or a mark in its header (such as Auto-Submitted, Precedence: bulk, List-Id or X-Spam-Flag). src/automatic.stet has the whole lists. So does one whose header is over 256 KiB or can't all be read, or whose From has no address or one that can't be read.
- There's no notice for the owner's own mail, or for a sender whose address a relay could take for a route, as with `%` or `!`, or refuse, as one of over 254 bytes.
- A notice goes to the envelope's sender (less a final dot or needless backslashes), comes from the owner's own address and not from an alias, and quotes nothing but the message's id.
- Addresses are one sender if they differ only in a tag or in signatures (prvs, msprvs1, btv1, SRS0, SRS1 or a +SRS tag), or if they lead to the same owner here once the signatures are off. A forwarder's own name doesn't count, even if it's an owner's or a robot's.
- A quiet period runs from the last notice, even into the owner's next time away. Setting the clock back lengthens it.
- A notice is remembered for a year. An owner who has answered 100,000 senders in that time answers no new ones until some are forgotten.
- A notice that can't be written is logged, and isn't tried again until the sender's next message. If only its move into new/ failed, that's after the quiet period.
- A connection's next command waits for the last message's notices, which is minutes if the outbox hangs.
