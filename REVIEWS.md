# Reviews
The three bugs below have since been fixed, and so have the old BATV form and the folded Subject. The owner has left the other points as they are, as limits that NOTES.md and README.md state.

## 2027-01-06, of 05fc6df
Two bugs were found, both on the built server. Neither is new with stand-ins.

### 1. A mailbox that's a link to another one is followed, so mail goes to the wrong owner
**Input.** This config, and then `mkdir -p mail/eve@x.test/new; ln -s eve@x.test mail/bob@x.test`. An absolute link does the same.

```json
{"owners": [
  {"address": "ann@x.test", "away": {"text": "Away", "stand_in": "bob@x.test"}},
  {"address": "bob@x.test"},
  {"address": "eve@x.test", "quota_bytes": 1000}
]}
```

**The right answer** is a 451 for Bob, and nothing of his in Eve's mailbox. NOTES.md says: "A mailbox that's a link to somewhere else gets 451, and so does one whose own new/, cur/ or tmp/ is."

**What it did,** with nothing in the log:

| Sent to | Replies | What was stored |
|-|-|-|
| bob@x.test | 250 | Bob's mail is in Eve's inbox. |
| bob@x.test and eve@x.test | 250, 250 | Eve has two copies, against rule 4. |
| ann@x.test | 250 | Eve has Ann's mail, though Ann named Bob, against rule 12. |
| bob@x.test, with a body of 2,000 bytes | 250 | Eve's mailbox holds 2,189 bytes, against rule 5. Her own next message gets 452. |

A link in place of new/, cur/ or tmp/ is followed too, if it stays in the mailbox. With `ln -s store mail/bob@x.test/new`, mail gets 250 and is in store/. With new/ linked to .Old/new, each message counts twice, so a quota of 1,000 bytes gave 452 after three messages where five fit. Links out of `--mail`, and `new -> ../eve@x.test/new`, did get 451.

It takes someone who can write under `--mail`, such as an operator who links a leaver's mailbox to a colleague's. A sender can't cause it.

### 2. A large mailbox that another program wrote takes 9 s a delivery, and then mail gets 451
**Input.** Bob has `"quota_bytes": 10000000000`, and 200,000 files in cur/ with plain Maildir names such as `171.M1P2.host:2,S`. They have no `,S=`, which is optional, as after a move from another delivery agent. Send him one short message, and then 20 at once.

**The right answer** is a 250 for each, within seconds. README.md says that measuring "takes about 0.25 s for 200,000 messages", and says nothing of their names. Python adds up the same files' sizes in 0.9 s.

**What it did.** The one message took 9.5 s. Of the 20, four got 250, and 16 got 451 with "the mailbox stayed busy" in the log. Nothing is lost, since the gateway tries again. With `,S=100` in the names, one message took 0.4 s, and all 20 got 250.

### For the owner to decide
README.md or NOTES.md names each of these gaps. Each was tried, and could hurt a user.
- **Spam can reach a stand-in.** With a line `junk` or `X-Ä: 1` above `X-Spam-Flag: YES`, or 300 KB of fields, the message misses the spam rule and is copied. It gets no notice. That matters if the gateway adds its mark at the bottom.
- **A stand-in's missed copy may never be logged** (rule 11). With standard error on a pipe that nobody read, 865 of 12,000 such lines were dropped, and the count came only with the next line that was logged. After `kill -9`, only 638 of 2,000 had been written, which the documents didn't mention. All that mail had its 250.
- **A quota can be passed while a reader moves many messages** (rule 5). As 2,000 messages were moved back and forth between a folder and the inbox of a mailbox that was exactly full, 76 of 290 deliveries got 250.
- **Some robots get a notice** (rule 6): root@, noreply2@, a noreply@ that's only in Sender, and mail with a sender whose header has `Return-Path: <>`.
- **The old BATV form hides who a sender is** (rules 6 and 7). prvs=zed=0123abcd@ and prvs=zed=0124ffff@ each got a notice, and so did prvs=noreply=0123abcd@. Then prvs=kim=0124ffff@, another person with Zed's hash, got none.
- **A stand-in can get a message twice** (rule 4). Mail to Ann and Bob got 452 and 250, as Ann's mailbox was full. The gateway's later try for Ann gave Bob a second copy.

### What else was tried, and was right
- Most of the ticket's cases, the end of a time away, and mistakes in the config: misspelled or repeated keys, odd `stand_in`s and dates, and a file cut short. A config of 200,000 owners starts in 3 s.
- About 100 odd From, To, List-Id, Subject and spam fields, in over a dozen charsets. Odd senders, ids and notice texts. Spam and a notice inside another message, and a notice sent back in.
- Messages at ten size limits up to 70 MB, for 20 owners and their stand-ins. 140 hostile headers of 250 KB, none of which took a second. 1,000 owners with stand-ins and 100 rules, where 26,000 Subjects took 26 s and held up nobody else.
- Bare CRs and LFs, a client that leaves halfway, and 60 clients at once for two owners with quotas who stand in for each other. Six kills while busy, and a shutdown during a long delivery.
- Strays, pipes and names that aren't UTF-8 in a mailbox. `--mail`, `--outbox` and `--data` linked, replaced and removed while in use, and a record of notices that was cut short.

A disk that hangs and a power cut weren't tried.

## 2027-01-06, of 84642e1
This review looked where the one above didn't, on the built server. The code hasn't changed since, so those two bugs stand. One more was found, a worse result of a link inside a mailbox. It needs an unlikely setup, and a sender can't cause it.

### 1. If a mailbox's tmp/ is a link to its new/, confirmed mail is deleted after 36 hours
**Input.** The config `{"owners": [{"address": "bob@x.test"}]}`, and then `mkdir -p mail/bob@x.test/new; ln -s new mail/bob@x.test/tmp`. Send Bob a message, and stop the server. In place of waiting, take 37 hours off the time that begins the file's name. Start the server again.

**The right answer** is a 451, since NOTES.md says that for a mailbox "whose own new/, cur/ or tmp/ is" a link. And mail that did get a 250 has to stay in the mailbox (rule 2).

**What it did.** The message got 250 and was in new/. A second after the restart it was gone, with nothing in the log. An old message that was in new/ before the link was made went too, so refusing new mail isn't enough. Without the link, the message stayed. A tmp/ that led to another owner's new/ was refused and logged, and nothing there was deleted.

### For the owner to decide
README.md or NOTES.md gives the rule behind each of these. Each was tried, and could hurt a user.
- **One owner's tagged mail can go to another.** With the owners ann@ and ann+kid@, mail to ann+kid+shop@ got 250 and was in Ann's inbox.
- **A sender can plant mail among an owner's sent mail.** A tag never picks Sent, but with `file_by_tag`, mail to `"ann+sent items"@x.test` was put in her folder Sent Items. It was the same for Sent Messages. Some mail readers use those names.
- **A stranger can use up someone else's notice.** Mail from SRS0=a=b=y.test=kim@evil.test got Ann's notice, addressed to evil.test. Then kim@y.test's first message got none.
- **A flood of senders silently ends an owner's notices to new ones.** 100,000 made-up senders took about 90 s. The next new sender got no notice, even after a restart, and nothing was logged. By NOTES.md that lasts a year. Another owner still answered.
- **A `subject` rule can miss ordinary mail.** "änderung" missed the Subject "Änderung". "big bill" missed a Subject that was folded between those words with a tab.
- **One hung rename stops everyone's mail** (rule 3). While the move into a stand-in's new/ was held for 200 s, another client's message for someone else waited 195 s.

### What else was tried, and was right
- **A failing disk,** by strace. About 500 runs each failed a call of a delivery with a quota, a rule, a stand-in and a notice, with EIO, ENOSPC, EDQUOT, EACCES or ESTALE. Every 250 had one whole copy, every miss was logged, no quota was passed and no notice was repeated. Mail went on while writes under `--data` failed, and notices came back afterward.
- **A hanging disk,** at 13 other points in a mailbox, a stand-in's mailbox, the outbox and `--data`. Other clients weren't held up, and the replies came within 2 minutes. A hang just after the move left a copy with a 451, as NOTES.md allows.
- **Time limits, in real time:** silence before LHLO, between commands and within a message, messages that took just under and over 10 minutes, and a time away that began or ended while a message was arriving.
- **Input built from a known answer:** 2,500 drawn headers with quoted, encoded and folded From, Cc, List-Id and Subject, 600 bodies sent 1 to 3 bytes at a time, and 1,000 drawn notices read back by Python. Also 21 odd addresses for owners.
- **Load:** 100 clients at once with 1,000 recipients each, limits of 256 and 1,024 open files, 60 clients with one sender for 50 away owners, and 200 messages pipelined on a half-closed connection. 1,600 RCPTs with unknown ones among them, a message of 1 GiB and one a byte larger, 20,000 rules for everyone, and 1,000 tags against 5,000 folders.
- **Files:** `--mail`, `--outbox` and `--data` inside each other, a second server on the same `--data`, a config behind links or with a byte order mark, and each file under `--data` removed, emptied or given a wrong byte.

A power cut wasn't tried, though a trace shows the file and its folders synced around the move. Nor was the end of a quiet period on a real clock.
