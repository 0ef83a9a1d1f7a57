# Reviews

## 2027-01-08, of b4de2d1

Two bugs, both against rule 9 in NOTES.md. No wrong level, chain, suspension or permission was found.

### Bugs

**1. A suspended ring can erase the notice about a real sponsor.**
- Input: Fay is a founder, and vouches for Sam and Gate. Sam vouches for Vic. Gate vouches for `r0` to `r99`, who each vouch for Vic. After the review, an operator suspends `r0` to `r99` as one incident, as README.md advises. After the next review, Sam withdraws his vouch, and Vic's `/me/notices` has `vouch_withdrawn` from Sam. Then each of the 100 suspended accounts calls `DELETE /vouches/vic`.
- Right answer: Sam's notice stays. Rule 9 says that no account without support can push it out, and these are `suspended` with a `chain_count` of 0. README.md's Limits only allows this to "100 that have support".
- What it did: Sam's notice is gone, and the ring's 100 are there. The same happens if Fay has also withdrawn from Gate and the server has restarted, so that nothing leads to the ring. If just Gate is suspended, and not the ring, Sam's notice stays.

**2. Strangers can erase the notice about a sponsor whose support is newer than the last review.**
- Input: a founder begins a line of 9,800 members, so that a review takes seconds. Sam, and 100 accounts that never had support, vouch for Vic. The founder vouches for Sam, and half a second later Vic's `/me` shows the chain founder, Sam, Vic. Sam withdraws at once, and Vic gets `vouch_withdrawn` from Sam. Once the reviews are over, the 100 withdraw.
- Right answer: Sam's notice stays, by rule 9. He had support when he withdrew, and the 100 never had any.
- What it did: Sam's notice is gone. This needs the notice to come within a review of the sponsor's gaining support, so it's rare.

In both, Vic's `support_weakened` notice survives, and names Sam's withdrawal.

### For the owner to decide

Each of these was seen on the built server. README.md or NOTES.md allows it, but it could hurt a user.
- **Anyone who joins can tell who shares an incident.** A newcomer vouched for two of its members, and got the same `since` and `until` for both, to the millisecond. Vouching and withdrawing works on any name in `GET /members`.
- **A `support_weakened` notice can be out of date when it's sent.** A vouch was withdrawn and given again during a review. The notice came 1.4 s after that and said `newcomer`, while `/me` said `vouched`, and nothing later corrects it. In the largest network the gap could be a minute.
- **A member with over 20 bottlenecks isn't told of a new one that replaces another.** Their nearest changed between two reviews, and no `support_weakened` came.
- **One fooled member is enough to erase a real sponsor's notice,** by vouching for 100 accounts that then flood the inbox.
- **A founder alone can make an account `trusted`,** with two helper accounts and a vouch of their own. So one stolen founder's login unlocks hosting.
- **A repeated `idempotency-key` shows a suspension that has ended.** `PUT /vouches/:name` still gave it after the incident had closed.
- **A guesser at the same address keeps a member from logging in.** The right password got 429.
- **The largest network can't be previewed.** With 10,000 members who each vouch for 100, a preview of one name got 504 after 30 s.
- **Many accounts can slow the shared computer.** In that network, while 60 accounts read `/members`, its read of one level took up to 6.5 s. A suspension still took 0.01 s.

One more isn't written down: **accounts with no support can use up the server's memory,** by renewing one vouch under ever new idempotency keys. With `STET_MEMORY=96M`, eight of them did so in 50 s, with 180,000 requests. Joining and logging in then got 503. Keys, suspensions, withdrawals and notices went on working. The limit is the server library's, of 100,000 keys a day for each account.

### Also tried, with nothing wrong
- 3,000 random steps on 12 small communities, with kills between steps, against a separate model. It compared levels, chain counts, `narrows_to`, previews, suspensions, the four lists of vouches in pages, and who got which notice.
- Odd names, reasons, keys and `until`s, another list's cursor, another caller's idempotency key, and an `OPERATOR_NAME` that a member has.
- Data from before there were incidents, a data file cut short, and a second server on the same data. The first opened, and the others were refused.
- With 10,000 accounts: one long line, a member with 3,000 sponsors, and full inboxes with `REVIEW_BATCH_SIZE=10000`. Twenty incidents of 200 with one `until` closed within 3 s, also when it passed while the server was down.

A vouch's expiry and its reminder were only read in the code, since they take months on the built server.

## 2027-01-08, second review, of a0ac508

The code is the same, so the bugs above still stand. This review looked at expiry, passwords and sessions, and a full store. It ran the built server with that process's date moved forward.

One bug, which is a worse form of bug 1 above and may share its cure.

### Bug

**3. A suspended ring erases the only warning that a real vouch is about to expire, without sending a request.**
- Input: on day 0, the founder Fay vouches for Sam and Gate, and Sam vouches for Vic. On day 1, Gate vouches for `r0` to `r99`, who each vouch for Vic. After the review, an operator suspends those 100 as one incident, and they never call again. Fay renews her vouch for Sam on day 21. On day 166, Vic's `/me/notices` has `vouch_expiring` for Sam's vouch, which is Vic's only chain. Read it again on day 167.
- Right answer: Sam's notice stays. Rule 9 says that no account without support can push it out, and the ring has had none for 166 days.
- What it did: Sam's notice is gone, 13 days before his vouch ends. Vic has 100 `vouch_expiring`, all about the ring's vouches, which count for nothing. So refusing a suspended member's withdrawals wouldn't be enough to mend bug 1.

### For the owner to decide

Each was seen on the built server.
- **Strangers' vouches can fill the memory months later, and then nobody can renew.** With `STET_MEMORY=128M`, 3,000 accounts with no support each vouched for 100 of the others. That took 59 MB, and all worked. On day 166 their reminders filled the store, and it stayed full.
  - The founder's renewal got 507 each time that it was tried, from then until day 183. Her vouches expired, and every real member fell to `newcomer`.
  - Real members' reminders only came after a restart, and every incident for 200 of the ring got 507. A single suspension, its notices and reads of levels still worked.
  - No route removes notices or accounts, and a restart didn't make room. Raising `STET_MEMORY` did, and the data then came to 144 MB. README.md doesn't say how much memory to allow.
- **A stolen or forgotten password can't be put right.** Someone with Ann's password changed it while she was suspended as "stolen". Once she was reinstated, they had her level, and her own password got 401. An operator can only leave the account suspended, and its name is lost for good.
- **A new `OPERATOR_PASSWORD` is ignored without a word.** After a restart with a new one, the old password and its sessions still worked, the new one got 401, and the log said nothing. An operator who changes a leaked password that way is still exposed. `PUT /me/password` is the way, but README.md doesn't warn of this.
- **A suspension with an end can cost others their level after it's over.** A founder was held from day 170 to day 184, and her renewal got 403. Her vouch expired meanwhile, so its member was still a `newcomer` once she was back.
- **Anyone can join as `sshd` or `sudo`,** and gets `shell`, unless `RESERVED_NAMES` lists them.
- **An expired vouch counts toward the 100 until its job removes it.** Just after a start with 500,000 overdue, a sponsor with an empty `/me/vouches` was told "Withdraw a vouch first". That backlog cleared in 90 s.

### Also tried, with nothing wrong
- 3,360 random steps on 24 small communities, with jumps of 1 to 166 days and restarts, against a separate model. It compared levels, `narrows_to`, the vouches given and every notice, including 1,162 `vouch_expired`, and checked that each `nearest_loss` was a loss of that step.
- A reminder and an expiry on a running server, which came on time. Also 1,200 renewals and withdrawals that raced their expiry, and the date set back by 180 days.
- 500,000 vouches that came due at once. Levels were right from the first read, and an incident that was due closed in 0.1 s.
- A session's 30 days, odd passwords, 16 joins under one name at once, password changes that raced logins and each other, and repeats of those under one `idempotency-key`. Guessing under other spellings of a name was limited as one name.
- `HEAD` and encoded paths on other people's routes, and `until`s at a leap second and past the year 9999.
- One account that read on 9,000 connections, or kept hanging up. Others' reads, logins and a suspension took under 0.1 s.
- A data file that couldn't grow. Writes got 507, even a suspension, and a restart had just the acknowledged ones. A disk that's really full, where the store has a reserve, wasn't tried.
