# Notes

## Open questions about the spec
- **May an alias name several people?** Not here. LMTP has one reply for the alias, so if one member were full, either that member would lose the mail or the others would get it again at each retry. Expand groups at the gateway.
- **Is a full mailbox a temporary failure?** Here it is (452), so the gateway keeps the mail while the owner makes room. Only a message that's larger than the whole quota is refused for good (552).
- **How long is the quiet period?** Seven days, as RFC 3834 suggests, unless an owner's settings say otherwise.
- **What if a crash forces a choice?** Mail may then arrive twice, but is never lost. An away notice may be lost, but is never repeated.

## Rules that must always hold
1. Every accepted recipient gets exactly one final reply, in the order they were accepted, and it's about that recipient's own mailbox.
2. Mail that was confirmed is in the mailbox, whole, even after a power failure. Nobody sees half a message.
3. Someone else's full or broken mailbox never keeps my mail from me.
4. I get one copy of a message, however many of my addresses it was sent to.
5. A delivery never takes my mailbox over its quota, and mail that fits isn't refused as too much.
6. My away notice never answers automatic mail.
7. Nobody gets my away notice twice within the quiet period.
