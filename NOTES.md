# Notes

## Open questions about the spec
None.

## Rules that must always hold
1. My level is what my independent chains from the founders earn, no more and no less. Two chains that pass through the same member never both count, so a circle of accounts gains nothing without support from outside it.
2. A vouch that has expired or been withdrawn, or whose sponsor is suspended, supports nobody from that moment on.
3. My account is never deleted or renamed, whatever happens to my sponsors, so my name never passes to another person.
4. When my level has fallen since the last review, or my support newly narrows to one person, I'm told, apart from README.md's limit for over 20 such people.
5. If I or my sponsor ever had support, I'm warned before that vouch expires, unless it expires before a review has seen that support.
6. No account without support, suspended or not, can push the notice about a real sponsor out of my inbox, apart from README.md's limit for support that no review has seen yet.
7. Nobody else gives, renews or withdraws my vouches. While I'm suspended, I can't give or renew one, or use an operator's powers.
8. Only an operator changes who is a founder or is suspended. The one exception is an incident's `until`, which never ends a suspension early.
9. Every such change is in the record, under whoever made it, even after a crash. No entry is changed or dropped.
10. An incident suspends all of its members or none, and its closing never frees someone whom something else still holds.
11. A preview shows exactly the changes of level that opening that incident at that moment would make.
12. Only I read my notices. Only I and the operators who aren't suspended are shown my chains or why I'm suspended, even beside a vouch. No reply to another member depends on my notices or on that reason.
13. A listed vouch has a `suspension` exactly when the person at its other end is suspended at that moment. Its `since` and `until` are that person's own, and never promise an end while something with no end holds them.
14. Nobody joins under a reserved name, and reserving a name takes nothing from an account that has it.
15. If the server starts, every key that it was given signs in, whoever guesses passwords or keys. So a guesser can't keep an operator who has a key from suspending them.
16. A key never does more than its operator's login could, and the computer's key changes nothing and sees only levels and features.
17. No reply, log or stored file shows a key.

## Other rules

### Chains and vouches
- A chain begins at the last founder in it, so founders who vouch for one another add no chains. A founder who begins all of a member's chains is in their `narrows_to`.
- Anyone who isn't suspended may vouch for anyone else. A vouch that carries no support today is kept, and counts once its sponsor has some.
- Being an operator gives no trust, and being a founder gives no power to suspend.

### Suspensions and the record
- A suspended member can still sign in, read and withdraw vouches. Vouches to and from them stay in the lists, and count again when they're reinstated. A suspended founder begins no chains.
- An operator can suspend another operator, but not themselves. An incident outlasts the suspension of the operator who opened it, and any operator may close it.
- A member's `suspension` has `since`, when their unbroken suspension began, and the most recently given `reason` among what still holds them. It doesn't say who else is in their incident.
- The reply to `PUT /vouches/:name` shows the member's `suspension` as the lists do. A member's own suspension isn't shown beside their vouches.
- A member has at most one single suspension. Suspending them singly again replaces its reason, which is then the most recently given. That adds an entry to the record, unless the reason is the same and no incident that holds them was opened since.
- An incident closes within five seconds after its `until`, or after the next start if the server was down. Its `until` is still shown once it's closed.
- A reinstatement takes the member out of every incident's `holds`. An incident that then holds nobody is closed, and gets no `incident_closed`, even if it's deleted or its `until` comes.
- An entry has `at`, `operator`, `action` and `members`. The actions are `founder_named`, `founder_retired`, `suspended`, `reinstated`, `incident_opened` and `incident_closed`. `suspended` and `incident_opened` have a `reason`, and the last two have an `incident`.
- An opening names all of its members, even those who were already suspended. A closing names those whom it still held, and has no `operator` if it came by itself.

### Notices
- A notice gives no grace period. Its `at` is when it was sent, and its id is unique only within its inbox.
- `member_suspended` and `member_reinstated` come only when someone really becomes suspended or is reinstated. They go to those whom that member vouched for at the time, and never overtake earlier news of that account. An incident sends those about its first 10 members at once, and the next review begins by sending the rest.
- A suspended member gets no `support_weakened` until they're reinstated. It then compares with what they had before the suspension, and doesn't name a loss that came during it.
- A gain brings no `support_weakened`. Nor does a loss that costs neither a level nor a way around one person, as when four chains become three. If support narrows to over 20 people, "newly narrows" means to more than before.
- Changes that come during a review are reviewed together. They bring one `support_weakened`, or none if they cancel out. Its `nearest_loss` is the closest of the losses, and not always the one that mattered. It's never traced through a founder, or through someone who was already suspended.
- If gains and losses come between the same two reviews, an account counts as having had support if any order of them would have given it some.
- If support first comes during a vouch's last 14 days, `vouch_expiring` is sent then.
- When an inbox has no room for a notice, the oldest of its 100 goes, but the latest notice about each person goes last.
- A sponsor who has lost their support counts as a stranger in later notices, while earlier ones stay about a real sponsor. A suspension takes support at once, though its own `member_suspended` goes by what they had before.
- If a review finds that a stranger has gained support, or had some in between, the earlier notices about them get room for 100 of their own. So do those about sponsors who have just been reinstated, until a review has looked at them.

### Keys and settings
- A key gets 403 `not_allowed` on a route that it doesn't open, and an unknown key gets 401. A route that needs no signing in ignores a key.
- An operator may have several keys. While they're suspended, their key is refused wherever their login is, but still reads levels and their own chains, and doesn't stop a start.
- The computer is no member, so it isn't listed and can't be suspended.
- A key stops the start if it's given twice, has over 31 KiB, or contains white space, a control character or a colon. White space is Unicode's, and is ignored around a name or a key. A mark that changes the direction of text, or a byte that isn't UTF-8, counts as a control character. An empty setting counts as unset.
- A key also stops the start if its name isn't an operator's. By then the start has opened the data and added any new `OPERATOR_NAME`, who counts. Each refusal names the setting, and this one gives the pair's number and not its name, which could be a misplaced key.
- `OPERATOR_NAME` finds an existing account whatever its case, and brings one warning even if the password is unchanged or isn't set. For an operator, suspended or not, it says that `OPERATOR_PASSWORD` wasn't used, and for anyone else that no operator was added.
- `RESERVED_NAMES` matches whole names exactly, so `Git` doesn't reserve `git`, and ignores spaces around them. Joining under one gets 409 `name_reserved`, even if an account has it. `OPERATOR_NAME` may be one, and each start then warns of it too.

### Requests
- An operator's write that repeats an `idempotency-key` header within a day gets its first reply, and isn't run again. Giving, renewing and withdrawing a vouch ignore that header, so a repeated withdrawal gets 404.
- The five routes that show a level, including `POST /previews`, serve two of an account's requests at a time. Its others wait their turn, and get 429 after 20 s. An operator's key shares their account's two, and the computer's key has two of its own.
- A member gets 403 from `/members/:name/vouches` and `/members/:name/sponsors`, even for their own name.

### Older data
- A suspension from before there were incidents is a single one, and isn't in the record.
- In data from before support was remembered, "ever had support" goes by a member's present support, what they had when they were suspended, and any `support_weakened` notice. That doesn't clash with rule 12, since the notice only stands for a level that every member could see.
