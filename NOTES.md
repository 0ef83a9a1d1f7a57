# Notes

## Open questions about the spec
- **May two independent chains begin at the same founder?** Here they may, since a founder is an end of a chain and not an intermediate member. So a community with one founder works, but a founder alone can raise anyone to the top level through three accounts. A founder who begins all of a member's chains is shown as a place where that member's support narrows.
- **Does "gives notice" mean a grace period?** Here it means a message. A level falls at once, so that those whom an abuser let in can't go on hosting after the abuser is suspended. Only an expiry, which can be foreseen, is announced ahead.
- **The spec gives no levels, features or times.** Those in README.md are our choices.
- **Who names founders and suspends members?** Here an operator does, whose account comes from the server's settings. Being an operator gives no trust, and being a founder gives no power to suspend.
- **Who counts as "affected"?** Here it's whoever loses a vouch of their own, a level, or a way around one person. A loss upstream that takes four chains to three brings no notice. The alternative is to tell everyone whose count falls, which costs more searches and more notices.
- **Must every passing change bring a notice?** Changes that come during a review are reviewed together, so a level that's gained and lost within one brings none. And a member with over 20 bottlenecks isn't told if one replaces another in that time. Reviewing each change alone would close both gaps, but the reviews could then fall behind without limit.
- **Should the community's size, or sign-ups, be limited?** Here anyone may join, at 600 an hour from an address. One vouch lets someone attach a ring of any size. It gains no more than that one chain, but slows every read and review until an operator suspends its way in. Many accounts together can also still crowd out others' reads, and 100 that have support can push a real sponsor's notice out of an inbox. Sign-up by invitation would limit all three.
- **Will members call from the shared computer's own address?** The limits on sign-ups and wrong passwords go by address. So someone who keeps guessing at a name shuts out its owner at that address, even an operator or the shared computer's account. Here those have to sign in from another address. The alternative is a key for each that needs no login.
- **Should names such as `root` and `admin` be reserved?** Here they aren't, since the service doesn't know the shared computer's accounts.

## Rules that must always hold
1. My level is what my independent chains from the founders earn, no more and no less. Two chains that pass through the same member never both count.
2. A circle of accounts that vouch for one another gains nothing without support from outside it.
3. A vouch that has expired or been withdrawn, or whose sponsor is suspended, supports nobody from that moment on.
4. Whatever happens to my sponsors, my account is never deleted.
5. When my level has fallen since the last review, or my support newly narrows to one person, I'm told, apart from the gap above for over 20 bottlenecks. The notice names the nearest 20, and `GET /me` names them all.
6. Nobody else gives, renews or withdraws my vouches, and only an operator suspends someone or names a founder.
7. Only I read my notices, and only I and the operators are shown my chains or why I'm suspended. No reply to another member depends on my notices or on that reason.
8. While I'm suspended, I can't give or renew a vouch, or use an operator's powers.
9. No account without support can push the notice about a real sponsor out of my inbox.

## Other rules
- A chain begins at the last founder in it, so founders who vouch for one another add no chains.
- Anyone who isn't suspended may vouch for anyone else. A vouch that carries no support today is kept, and counts once its sponsor has some.
- A suspended member can still sign in, read and withdraw vouches. Their vouches go on ageing, and those that are left count again when they're reinstated. A suspended founder begins no chains.
- A suspended member gets no `support_weakened` notice until they're reinstated. It then compares with what they had before the suspension, and doesn't name a loss that came during it.
- Suspending someone again changes the reason, keeps the date and sends no more notices.
- An operator can suspend another operator, who then loses their powers, but not themselves.
- A gain in support brings no notice.
- Changes that are reviewed together bring one `support_weakened` notice, or none if they cancel out, and its `nearest_loss` is then the closest of the losses and not always the one that mattered. It's never traced through a founder, or through someone who was already suspended.
- For a member with over 20 bottlenecks, "newly narrows" means that they have more than before.
- A notice's id is unique only within its inbox.
- Nobody can delete or rename an account, even their own, so a name never passes to another person.
