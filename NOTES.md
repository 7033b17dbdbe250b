# Notes

## Rules that must always hold
1. Every accepted recipient gets exactly one final reply, in the order they were accepted, and it's about that recipient's own mailbox.
2. Mail that was confirmed is in the mailbox, whole, even after a power failure. Nobody sees half a message.
3. Someone else's full or broken mailbox never keeps my mail from me.
4. I get one copy of a message, however many of my addresses it was sent to.
5. A delivery never takes my mailbox over its quota, and mail that fits isn't refused as too much.
6. My away notice never answers automatic mail.
7. Nobody gets my away notice twice within the quiet period, whichever of the known signatures their address has.
8. Filing only chooses where in my own mailbox my copy goes. No rule or broken folder loses it or doubles it.
9. Nothing that a sender writes can make a folder that no rule names, or put mail outside my mailbox.
10. The first rule that matches decides, and nobody else's own rules affect my mail.
11. Once mail that reached me while I was away is confirmed, my stand-in has it too, unless it's spam or the log says why not.
12. My mail is copied only to the stand-in that I named, and only while I'm away.
13. Clearing away old drafts never removes mail that was confirmed.
14. No link puts my mail in someone else's mailbox.

## Other rules
### The protocol
- The mailbox is weighed when the message has arrived, so RCPT accepts an owner whose mailbox is full.
- A recipient that's given twice is accepted twice, and gets two final replies and one copy.
- Each transaction is a message of its own. If the gateway splits a message's recipients over two, an owner with an address in each gets two copies. So does a stand-in who gets one by each, as when the gateway tries again for an away owner whose mailbox was full.
- An alias names one owner, so expand groups at the gateway.
- A tag begins at the first plus sign, even if a listed address has one. So if ann@ and ann+kid@ are two owners, mail to ann+kid+shop@ goes to Ann.
- Addresses are ASCII, of up to 512 bytes. Case, quotes, a source route and a domain's final dot make no difference.
- A command may end with LF alone, but in a message only CR LF ends a line. A bare CR or LF is stored as it came.
- An unknown command before LHLO closes the connection, and so does a command of over 4,096 bytes.
- A client may be silent for 5 minutes, and may take 10 to send a message.
- A message's copies are written 8 at a time. If that falls behind, as when mailboxes hang, the rest start anyway, spread over 6 minutes.
- A copy gets 451 if it waits 30 seconds for other deliveries to its mailbox, takes 2 minutes on the disk, or isn't stored 9 minutes after the message arrived.
- A shutdown waits for a delivery that has begun, and for its replies.

### Mailboxes
- A copy begins with Return-Path, Delivered-To, X-Original-To and Received, which count toward the quota. X-Original-To has the first address that led to the owner, with its tag.
- A full mailbox gets 452, so the gateway keeps the mail. Only a message that's larger than the whole quota is refused for good, with 552.
- A quota counts the files in new/ and cur/, and in those of subfolders such as .Sent. A size in a file's name (`,S=`) is trusted, and links aren't followed.
- A mailbox is measured until two totals in a row agree, or else the largest of four counts. So one move by a mail reader can't change the answer, though a run of them still could.
- Whatever a reader did before a message's delivery began counts for it. So do files that are added, moved or removed while it waits for its turn, but one that's resized under the same name meanwhile may count at its old size.
- A mailbox that's a link gets 451, and so does one whose own new/, cur/ or tmp/ is, wherever the link leads and even if the mailbox is full. That's logged, and nothing is written through the link. `--mail`, `--outbox` and `--data` themselves may be links.
- A draft that a crash left in tmp/, or in a folder's tmp/, is removed once it's 36 hours old, at the next start or daily sweep. A file with a reader's flags (`:2,`) isn't a draft.
- The sweep removes nothing from a mailbox that's a link, or from a mailbox, folder or outbox whose own new/, cur/ or tmp/ is one, and logs that. Such a mailbox's folders are left alone too.

### Filing
- A rule matches if all its conditions hold, so one with none matches everything. The owner's rules are tried first, then everyone's, then tags, and what's left goes to the inbox.
- A header line is unreadable if it's neither a field nor an indented continuation of one. Conditions see nothing from there on, and nothing past 256 KiB, not even a word that the limit cuts in two.
- Mail is spam if the first word of any X-Spam-Flag, X-Spam or X-Spam-Status is "yes". Spaces, commas, semicolons and comments come between words.
- `from` reads each address in From as it's written, with any signature, and skips those that aren't ASCII. `list` reads the last pair of angle brackets that isn't in a comment.
- A tag picks only a real folder whose name a rule could give, and never a link. It's the tag of an accepted recipient, even one that's listed with that tag, and never that of an alias's target. The tag `+inbox` picks the inbox, so later tags aren't tried.
- A rule's folder is spelled exactly, so `Sales` isn't `.sales`. `Lists/Go` doesn't make `Lists`. A folder that lacks new/, cur/ or tmp/ is given them.
- If a folder can't be made or written in, that's logged and the copy goes to the inbox. A disk that hangs, or fails at the last step, gives 451.
- A mailbox that gets 451 for its own new/, cur/ or tmp/ gets it for filed mail too. So does one with a quota and a folder that can't be read, since it can't be measured.
- The server doesn't start if a rule has a missing or bad folder, an unknown field, an empty or malformed condition, or a `to` that leads to no owner or, in an owner's rule, to someone else. A null is malformed, and so are a `from` with no domain and a `list` with spaces or angle brackets.

### Away notices
- A message counts as automatic if it has no sender, a sender with no domain, a robot's name as its sender or in From (such as mailer-daemon, noreply, owner-x or x-request, even with dots or underscores for hyphens, or behind a signature), or a mark in its header (such as Auto-Submitted, Precedence: bulk, List-Id or X-Spam-Flag). src/automatic.stet has the whole lists. So does spam, with or without rules, and a message whose header is over 256 KiB or can't all be read, or whose From has no address or one that can't be read.
- Mail that's decided by a rule with `"notice": false` gets no notice from that owner and starts no quiet period, even if its folder is broken.
- There's no notice for the owner's own mail, or for a sender whose address a relay could take for a route, as with `%` or `!`, or refuse, as one of over 254 bytes.
- A notice goes to the envelope's sender (less a final dot or needless backslashes), comes from the owner's own address and not from an alias, and quotes nothing but the message's id.
- Addresses are one sender if they differ only in a tag or in signatures (prvs, msprvs1, btv1, SRS0, SRS1 or a +SRS tag), or if they lead to the same owner here once the signatures are off. So someone who writes through a forwarder is the same sender. The forwarder's own name doesn't count, even if it's an owner's or a robot's.
- A quiet period is seven days unless the owner's settings say otherwise. It runs from the last notice, even into the owner's next time away. Setting the clock back lengthens it.
- A notice is remembered for a year. An owner who has answered 100,000 senders in that time answers no new ones until some are forgotten.
- A notice that can't be written is logged, and isn't tried again until the sender's next message. If only its move into new/ failed, that's after the quiet period.
- The outbox still takes notices through a linked new/, cur/ or tmp/ that stays inside it, and only its sweep is skipped.
- A connection's next command waits for the last message's notices, which is minutes if the outbox hangs.

### Stand-ins
- While an owner is away, each message that's stored for them is also stored for their `stand_in`, whether or not it gets a notice. Spam is never copied, with or without rules. The time that counts is when the message has arrived.
- The stand-in's copy has their own address in Delivered-To and the away owner's X-Original-To, and counts toward the stand-in's quota.
- It's filed by the stand-in's rules and then everyone's. No `to` holds of it, and no tag picks its folder.
- It gets no notice from the stand-in, and goes no further if they're away too.
- If it doesn't fit or can't be written, that's logged with both owners' names. It isn't tried again, has no reply of its own and changes no reply.
- Someone who stands in for several of a message's owners gets one copy, with the X-Original-To of the first whose own was stored.
- A stand-in who is a recipient too gets only their own copy, with their own X-Original-To, notice and stand-in. If that's refused, it's logged as above, and their own reply tells the gateway.
- Stand-ins' copies are written after all the recipients' own, in what's left of the 9 minutes, and all start within two thirds of that. The final replies wait for them, which is minutes if a stand-in's mailbox hangs.
- The server doesn't start if a `stand_in` isn't an address, leads to no owner or leads back to its own owner, even if the time away is over. A null means no stand-in. An alias or a tag there only says who it is, and two owners may stand in for each other.

### Limits
- After a crash, mail may arrive twice, but is never lost. An away notice may be lost, but is never repeated. The same goes for a disk that fails at the last step: a copy may be stored and still get 451, and a notice may start its quiet period and never reach the outbox.
- Rule 3 doesn't cover a disk that hangs in the system call that renames a message, or in a write under `--data`. The whole server then waits, since Stet makes those calls on the main thread.
- These robots get a notice if their header has no mark: root@, noreply2@, one that's named only in Sender, and mail with a sender whose header says `Return-Path: <>`.
- A forged SRS sender can use up the notice of the person that it names. Nothing is logged when an owner's 100,000 senders are used up.
- A tag can pick a folder such as Sent Items or Sent Messages, since only Sent, Drafts and Trash are kept from it.
- Mail that someone moves into the real tmp/ of a Maildir with no links, and leaves under the name that this server gave it, can't be told from a draft.
- If a link is made just as a copy is being written, the draft and its folders may be made behind it. The draft is then removed, and the copy gets 451.
- If a new config changes which owner an address leads to, that address counts as another sender, and may get a second notice.
