# Notes

## Open questions about the spec
- **May two independent chains begin at the same founder?** Here they may, since a founder is an end of a chain and not an intermediate member. So a community with one founder works, but a founder alone can raise anyone to the top level through three accounts. A founder who begins all of a member's chains is shown as a place where that member's support narrows.
- **Does "gives notice" mean a grace period?** Here it means a message. A level falls at once, so that those whom an abuser let in can't go on hosting after the abuser is suspended. Only an expiry, which can be foreseen, is announced ahead.
- **The spec gives no levels, features or times.** Those in README.md are our choices.
- **Who names founders and suspends members?** Here an operator does, whose account comes from the server's settings. Being an operator gives no trust, and being a founder gives no power to suspend.

## Rules that must always hold
1. My level is what my independent chains from the founders earn, no more and no less. Two chains that pass through the same member never both count.
2. A circle of accounts that vouch for one another gains nothing without support from outside it.
3. A vouch that has expired or been withdrawn, or whose sponsor is suspended, supports nobody from that moment on.
4. Whatever happens to my sponsors, my account is never deleted.
5. When my level falls, or my support newly narrows to one person, I'm told, and shown who that is.
6. Nobody else gives, renews or withdraws my vouches, and only an operator suspends someone or names a founder.
7. Only I read my notices, and only I and the operators are shown my chains.

## Other rules
