# Notes

## Rules that must always hold
1. Every accepted recipient gets exactly one final reply, in the order they were accepted, and it's about that recipient's own mailbox.
2. Mail that was confirmed is in the mailbox, whole, even after a power failure or a sweep for old drafts. Nobody sees half a message.
3. Someone else's full or broken mailbox never keeps my mail from me.
4. I get one copy of a message, however many of my addresses it was sent to. No rule or broken folder loses it or doubles it.
5. A delivery never takes my mailbox over its quota, and mail that fits isn't refused as too much.
6. My away notice never answers automatic mail.
7. Nobody gets my away notice twice within the quiet period, whichever of the known signatures their address has.
8. No rule, link or sender can put my mail outside my own mailbox, and nothing that a sender writes can make a folder that no rule names.
9. The first rule that matches decides, and nobody else's own rules affect my mail.
10. Once mail that reached me while I was away is confirmed, my stand-in has it too, unless it's spam or the log says why not.
11. My mail is copied only to the stand-in that I named, and only while I'm away.

## Other rules
README.md has the main ones, and the limits that matter most.

### The protocol
- The mailbox is weighed when the message has arrived, so RCPT accepts an owner whose mailbox is full.
- A recipient that's given twice is accepted twice, and gets two final replies.
- Each transaction is a message of its own. If the gateway splits a message's recipients over two, an owner with an address in each gets two copies. So does a stand-in who gets one by each, as when the gateway tries again for an away owner whose mailbox was full.
- A tag begins at the first plus sign, even if a listed address has one. So if ann@ and ann+kid@ are two owners, mail to ann+kid+shop@ goes to Ann.
- Addresses are ASCII, of up to 512 bytes. Case, quotes, a source route and a domain's final dot make no difference.
- A command may end with LF alone, but in a message only CR LF ends a line. A bare CR or LF is stored as it came.
- An unknown command before LHLO closes the connection, and so does a command of over 4,096 bytes.
- A client may be silent for 5 minutes, and may take 10 to send a message.
- A message's copies are written 8 at a time. If that falls behind, as when mailboxes hang, the rest start anyway, spread over 6 minutes.
- A copy gets 451 if it waits 30 seconds for other deliveries to its mailbox, takes 2 minutes on the disk, or isn't stored 9 minutes after the message arrived.
- A shutdown waits for a delivery that has begun, and for its replies.

### Mailboxes
- A copy's name ends with `,S=` and its size in bytes.
- A copy begins with Return-Path, Delivered-To, X-Original-To and Received, which count toward the quota. X-Original-To has the first address that led to the owner, with its tag.
- A full mailbox gets 452, so the gateway keeps the mail. Only a message that's larger than the whole quota is refused for good, with 552.
- A quota counts the files in new/ and cur/, and in those of folders such as .Sent. A size in a file's name (`,S=`) is trusted, and links aren't followed.
- A mailbox is measured until two totals in a row agree, or else the largest of four counts, so one move by a mail reader can't change the answer. One with a folder that can't be read can't be measured, and gets 451.
- Whatever a reader did before a message's delivery began counts for it. So do files that are added, moved or removed while it waits for its turn, but one that's resized under the same name meanwhile may count at its old size.
- A draft that a crash left in tmp/, or in a folder's tmp/, is removed once it's 36 hours old, at the next start or daily sweep. A file with a reader's flags (`:2,`) isn't a draft, but mail that someone moves into a real tmp/ under the name that this server gave it can't be told from one.

### Links
- Nothing is written through a mailbox's link, unless it's made just as a copy is being written. The draft and its directories may then be made behind it, but the draft is removed and the copy gets 451.
- The outbox takes notices through a linked new/, cur/ or tmp/ that stays inside it. With one that leads out of it, notices can't be written. A link at cur/ or tmp/ counts as leading out if it goes up through `..`, even if it comes back.
- The sweep removes nothing from a mailbox that's a link, or from a mailbox, folder or outbox whose own new/, cur/ or tmp/ is one, and logs that. Such a mailbox's folders are left alone too.

### Filing
- A header line is unreadable if it's neither a field nor an indented continuation of one. A word that the limit of 256 KiB cuts in two isn't seen. If a field is repeated, any one may match.
- Spaces, commas, semicolons and comments come between the words of a spam mark.
- `Ä` and `ä` differ, so a `subject` of "änderung" misses "Änderung".
- `from` reads each address in From as it's written, with any signature, and skips those that aren't ASCII. `list` reads the last pair of angle brackets that isn't in a comment.
- A tag picks only a real folder whose name a rule could give, and never a link. It's the tag of an accepted recipient, even one that's listed with that tag, and never that of an alias's target. The tag `+inbox` picks the inbox, so later tags aren't tried.
- A tag can pick a folder such as Sent Items or Sent Messages, so a sender can put mail among the owner's sent mail.
- A rule's folder is spelled exactly, so `Sales` isn't `.sales`. `Lists/Go` doesn't make `Lists`. A folder that lacks new/, cur/ or tmp/ is given them.
- The server doesn't start if a rule has a missing or bad folder, an unknown field, an empty or malformed condition, or a `to` that leads to no owner or, in an owner's rule, to someone else. A null is malformed, and so are a `from` with no domain and a `list` with spaces or angle brackets.

### Away notices
- A message counts as automatic if it has no sender, a sender with no domain, a robot's name as its sender or in From (such as mailer-daemon, noreply, owner-x or x-request, even with dots or underscores for hyphens, or behind a signature), or a mark in its header (such as Auto-Submitted, Precedence: bulk, List-Id or a "yes" anywhere in X-Spam-Flag). src/automatic.stet has the whole lists.
- So does a message whose From has no address or one that can't be read, or whose header is over 256 KiB or can't be read to its end. Unlike a rule, this reading can get past a stray line in the middle of a header.
- These robots get a notice if their header has no mark: root@, noreply2@, one that's named only in Sender, and mail with a sender whose header says `Return-Path: <>`.
- A rule with `"notice": false` forbids a notice even if its folder is broken.
- There's no notice for a sender whose address a relay could take for a route, as with `%` or `!`, or refuse, as one of over 254 bytes.
- A notice goes to the envelope's sender (less a final dot or needless backslashes), comes from the owner's own address and not from an alias, and quotes nothing but the message's id.
- Addresses are one sender if they differ only in a tag or in signatures (prvs, msprvs1, btv1, SRS0, SRS1 or a +SRS tag), or if they lead to the same owner here once the signatures are off. So someone who writes through a forwarder is the same sender. The forwarder's own name doesn't count, even if it's an owner's or a robot's. A forged SRS sender can use up the notice of the person that it names.
- In BATV's older `prvs=NAME=HASH` and `prvs=NAME/HASH`, a hash is 8 to 10 hexadecimal digits. If what follows `prvs=` begins with a hash and `=`, or doesn't end with a hash, it's read as the usual `prvs=HASH=NAME`. So someone whose name looks like a hash, or whose hash doesn't, is taken for the hash and gets a notice for each one. `prvs=12ab=12345678` is taken for 12ab, even if the sender is 12345678.
- A sender may get one more notice if a new config changes which owner their address leads to, or if an earlier version recorded them under their BATV hash.
- A quiet period runs from the last notice, even into the owner's next time away. Setting the clock back lengthens it.
- A notice is remembered for a year. An owner who has answered 100,000 senders in that time answers no new ones until some are forgotten, and nothing is logged about that.
- A notice that can't be written is logged, and isn't tried again until the sender's next message. If only its move into new/ failed, that's after the quiet period.
- A connection's next command waits for the last message's notices, which is minutes if the outbox hangs.

### Stand-ins
- Whether an owner is away is judged when the message has arrived.
- The copy of someone who stands in for several of a message's owners has the X-Original-To of the first whose own was stored.
- A stand-in who is a recipient too keeps their own X-Original-To, notice and stand-in. If their copy is refused, that's logged as a missed copy too, and their own reply tells the gateway.
- Stand-ins' copies are written after all the recipients' own, in what's left of the 9 minutes, and all start within two thirds of that. The final replies wait for them, which is minutes if a stand-in's mailbox hangs.
- A `stand_in` of null means none. An alias or a tag there only says who it is.
