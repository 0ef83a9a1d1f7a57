# Notes

## Open questions about the spec
None.

## Rules that must always hold
1. My level is what my independent chains from the founders earn, no more and no less. Two chains that pass through the same member never both count.
2. A circle of accounts that vouch for one another gains nothing without support from outside it.
3. A vouch that has expired or been withdrawn, or whose sponsor is suspended, supports nobody from that moment on.
4. Whatever happens to my sponsors, my account is never deleted.
5. When my level has fallen since the last review, or my support newly narrows to one person, I'm told, apart from the gap below for over 20 bottlenecks. The notice names the nearest 20, and `GET /me` names them all.
6. Nobody else gives, renews or withdraws my vouches, and only an operator suspends someone or names a founder.
7. Only I read my notices, and only I and the operators are shown my chains or why I'm suspended. No reply to another member depends on my notices or on that reason.
8. While I'm suspended, I can't give or renew a vouch, or use an operator's powers.
9. No account without support, suspended or not, can push the notice about a real sponsor out of my inbox, apart from README.md's limit for support that no review has seen yet.
10. Nobody joins under a reserved name, and reserving a name takes nothing from an account that has it.
11. Nobody who guesses passwords or keys can keep an operator who has a key from suspending them.
12. A key never does more than its operator's login could, and the computer's key changes nothing and sees only levels and features.
13. No reply, log or stored file shows a key.
14. A preview shows exactly the changes of level that opening that incident at that moment would make.
15. An incident suspends all of its members or none, and its closing never frees someone whom something else still holds.
16. Nothing ends a suspension without an operator, except an incident's `until`, and never early.
17. Every change to who is a founder or is suspended is in the record, under whoever made it, even after a crash. No entry is changed or dropped.
18. A listed vouch has a `suspension` exactly when the person at its other end is suspended at that moment.
19. That suspension's `since` and `until` are that person's own, and never promise an end while something with no end holds them.
20. Beside a vouch, only an operator who isn't suspended gets a suspension's `reason`.
21. If the server starts, every key that it was given signs in.
22. If I or my sponsor ever had support, I'm warned before that vouch expires, unless it expires before a review has seen that support.

## Other rules
- Two independent chains may begin at the same founder, so a founder alone can raise anyone to `trusted` through three accounts. A founder who begins all of a member's chains is shown as a place where that member's support narrows.
- A chain begins at the last founder in it, so founders who vouch for one another add no chains.
- Anyone who isn't suspended may vouch for anyone else. A vouch that carries no support today is kept, and counts once its sponsor has some.
- A suspended member can still sign in, read and withdraw vouches. Their vouches go on ageing, and those that are left count again when they're reinstated. A suspended founder begins no chains.
- A suspended member gets no `support_weakened` notice until they're reinstated. It then compares with what they had before the suspension, and doesn't name a loss that came during it.
- A member has at most one single suspension. Suspending them singly again replaces its reason, which is then the most recently given, keeps the date and sends no more notices. That adds an entry to the record, unless the reason is the same and no incident that holds them was opened since.
- A reinstatement that leaves an incident holding nobody is one `reinstated` entry. That incident gets no `incident_closed`, even if it's deleted or its `until` comes.
- In the record, `suspended` and `incident_opened` have a `reason`, and `incident_opened` and `incident_closed` have an `incident`. An opening names all of its members, even those who were already suspended.
- An incident outlasts the suspension of the operator who opened it, and any operator may close it. Its `until` is still shown once it's closed.
- An incident's notices go to those whom its members vouched for as it opened or closed, even if they're sent later. A notice's `at` is when it was sent.
- A member gets 403 from `/members/:name/vouches` and `/members/:name/sponsors` even for their own name.
- Being an operator gives no trust, and being a founder gives no power to suspend.
- An operator can suspend another operator, who then loses their powers, but not themselves.
- A notice is a message, and gives no grace period. Only an expiry is announced ahead.
- A loss upstream brings notice only if it costs a level, or a way around one person, so four chains becoming three brings none. Nor does a gain in support.
- Changes that come during a review are reviewed together. They bring one `support_weakened` notice, or none if they cancel out, as when a level is gained and lost. Its `nearest_loss` is then the closest of the losses and not always the one that mattered. It's never traced through a founder, or through someone who was already suspended.
- For a member with over 20 bottlenecks, "newly narrows" means that they have more than before. So they aren't told if one replaces another between two reviews.
- A sponsor who has lost their support counts as a stranger in later notices, even if they had some once. A notice that was sent while they had it stays one about a real sponsor.
- If gains and losses come between the same two reviews, their order isn't known, so an account counts as having had support if any order would have given it some.
- An account that never had support gets no notice of the expiry of a vouch that it gave, or that it got from another such account, however much memory is free.
- Data from before support was remembered shows that a sponsor once had some by their `support_weakened` notice. That doesn't clash with rule 7, since it only stands for a level that every member could see.
- A notice's id is unique only within its inbox.
- Nobody can delete or rename an account, even their own, so a name never passes to another person.
- Joining under a reserved name gets `name_reserved` even if an account has it. The warning at each start also names an operator who has one.
- `RESERVED_NAMES` is matched exactly, as logins are, so `Git` doesn't reserve `git`. Spaces around a name are ignored.
- `OPERATOR_NAME` finds an existing account whatever its case. That brings the warning even if the password is unchanged or isn't set, and a suspended operator gets the one for operators.
- An empty `OPERATOR_KEYS` or `COMPUTER_KEY` counts as unset.
- In a key, white space is Unicode's. A mark that changes the direction of text, or a byte that isn't UTF-8, counts as a control character.
- A suspended operator's key doesn't stop the server from starting. Like their login, it still reads levels and their own chains.
- A start that's refused because a key isn't for an operator has already opened the data, and added any new `OPERATOR_NAME`. Its message gives the pair's number and not the name, which could be a misplaced key.
- A route that needs no signing in ignores a key.
