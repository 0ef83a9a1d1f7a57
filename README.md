# Vouched community accounts

A membership service for a shared server. Trust flows from founders through members' vouches, and a member's level depends on how many *independent* chains of vouches reach them. Chains are independent if they share no intermediate member. So a ring of new accounts gains nothing by vouching for itself, and gets only one chain by fooling one ordinary member.

| Level | Who has it | Features |
|-|-|-|
| `suspended` | Whoever an operator suspends | None |
| `newcomer` | No chains | `shell` |
| `vouched` | 1 chain | Also `web_page` |
| `established` | 2 chains | Also `outbound_network` |
| `trusted` | 3 or more | Also `host_services` |
| `founder` | Whoever an operator names | All |

A vouch lasts 180 days unless it's renewed. The service only says who may use what. The shared computer reads `GET /members` with a key of its own, and enforces that.

## Running it

    stet build
    OPERATOR_NAME=op OPERATOR_PASSWORD='choose a long one' tmp/main

It listens on `HOST` and `PORT` (127.0.0.1:8080), and keeps its data in the folder `DATA` (data/). To add another operator, restart it with a name that nobody has.

If `OPERATOR_NAME` already has an account, the server starts, leaves that account alone and logs one warning:
- For an operator, `OPERATOR_PASSWORD` wasn't used, and the old password still works. **To replace a leaked password, call `PUT /me/password`,** which also ends its sessions. Once the operator exists, both settings can be left out.
- For anyone else, `OPERATOR_NAME` added no operator.

Here the operator makes Fay a founder, and Fay vouches for Ann and then withdraws:

    api() { curl -s -X "$2" "127.0.0.1:8080$3" -H "Authorization: Bearer $1"; echo; }
    token() { curl -s "127.0.0.1:8080$1" --json "$2" | sed 's/.*"token":"\([^"]*\)".*/\1/'; }
    op=$(token /login '{"name": "op", "password": "choose a long one"}')
    fay=$(token /join '{"name": "fay", "password": "a password for fay"}')
    ann=$(token /join '{"name": "ann", "password": "a password for ann"}')

    api $op PUT /founders/fay
    api $fay PUT /vouches/ann
    api $ann GET /me
    # {"name":"ann","level":"vouched","features":["shell","web_page"],
    #  "chain_count":1,"chains":[["fay","ann"]],"narrows_to":["fay"]}
    api $fay DELETE /vouches/ann
    api $ann GET /me/notices

`narrows_to` lists each person without whom the member would have no chain at all, nearest first.

## Keys

Wrong passwords are limited by name and address, so a guesser can hold up the login of anyone at the same address. Operators and the shared computer can send a key instead, as a bearer token. It needs no login, and no guessing gets it refused. Both settings are optional:

| Setting | Holds | Opens |
|-|-|-|
| `OPERATOR_KEYS` | `name:key` pairs, separated by commas | Every route for operators, and `GET /members` and `/members/:name`, as that operator |
| `COMPUTER_KEY` | The shared computer's key | `GET /members` and `/members/:name` |

    umask 077
    openssl rand -hex 32 > op.key
    openssl rand -hex 32 > computer.key
    OPERATOR_NAME=op OPERATOR_PASSWORD='choose a long one' \
      OPERATOR_KEYS="op:$(cat op.key)" COMPUTER_KEY="$(cat computer.key)" tmp/main

Other users of a shared computer can see a command's arguments, so this gives curl the key on its input:

    with_key() { sed 's/^/Authorization: Bearer /' "$1" | curl -s -H @- "${@:2}"; echo; }
    with_key op.key -X PUT 127.0.0.1:8080/suspensions/ann --json '{"reason": "guesses passwords"}'
    with_key computer.key 127.0.0.1:8080/members/ann
    # {"name":"ann","level":"suspended","features":[]}

- On any other route that needs signing in, a key gets 403 `not_allowed`. An unknown key gets 401.
- While an operator is suspended, their key is refused wherever their login would be.
- The computer is no member, so it isn't listed and can't be suspended.
- A key doesn't expire, and a new password doesn't end it. To end it, restart the server without it. An operator may have several.
- The server refuses to start, and names the setting, if a key has fewer than 32 characters, is given twice, or is for a name that isn't an operator's. An operator whom that start adds counts.
- It also refuses a key that contains white space, a control character or a colon, or that has over 31 KiB, which wouldn't fit in a request's headers. So pairs need a comma between them, even on separate lines. White space around a name or a key is ignored, and no message shows a key.

## Handling a ring

Say that Fay, a founder, vouches for Ann, Bob and Cat. Each of them was fooled into vouching for one of `r1` to `r4`, who vouch for one another and so are all `trusted`. Ann and Bob also vouch for Dan, who has done nothing wrong.

**1. Trace it.** Start from one account, and follow its sponsors and vouches until no new names turn up.

    with_key op.key 127.0.0.1:8080/members/r1/sponsors   # ann, r2, r3 and r4
    with_key op.key 127.0.0.1:8080/members/ann/vouches   # dan and r1

**2. Preview the suspension.** That lists everyone whose level would change, and the features that they'd lose. It changes nothing and tells nobody. Here, suspending the fooled members would cost Dan two levels, and suspending the ring touches nobody else.

    with_key op.key 127.0.0.1:8080/previews --json '{"members": ["ann", "bob", "cat"]}'
    # {"changes":[…,{"name":"dan","level":"established","new_level":"newcomer",
    #  "loses":["web_page","outbound_network"]},…]}
    with_key op.key 127.0.0.1:8080/previews --json '{"members": ["r1", "r2", "r3", "r4"]}'

**3. Open an incident,** which suspends them all at once. Each of them is shown its `reason`, but not who else is in it, though they may guess that from the `since` beside their vouches. To have it close by itself, add a future time, as in `"until": "2030-01-31T09:00:00Z"`. It then closes within five seconds after that time, or after the next start if the server was down.

    with_key op.key 127.0.0.1:8080/incidents --json '{"members": ["r1", "r2", "r3", "r4"], "reason": "ring"}'
    # {"id":1,"operator":"op","opened_at":"…","reason":"ring",
    #  "members":["r1","r2","r3","r4"],"holds":["r1","r2","r3","r4"]}
    with_key op.key 127.0.0.1:8080/suspensions

**4. Undo it,** for one member or for all, and see who did what.

    with_key op.key -X DELETE 127.0.0.1:8080/suspensions/r4
    with_key op.key -X DELETE 127.0.0.1:8080/incidents/1
    with_key op.key 127.0.0.1:8080/actions

- A member is suspended while anything holds them: any incident, or a single suspension by `PUT /suspensions/:name`. Closing an incident reinstates only those whom nothing else holds.
- `DELETE /suspensions/:name` reinstates a member outright, and takes them out of every incident's `holds`. An incident that holds nobody is closed.
- A member's `suspension` has `since`, when their unbroken suspension began, and the most recently given `reason` among what still holds them. If everything that holds them has an `until`, it has the latest.
- Each request that changes a founder or a suspension adds one entry to the record, for good. It has `at`, `operator`, `action` and `members`, and `reason` and `incident` where they apply. The actions are `founder_named`, `founder_retired`, `suspended`, `reinstated`, `incident_opened` and `incident_closed`. A closing names those whom the incident still held, and has no `operator` if it came by itself.

Data from before there were incidents opens with its suspensions as single ones, and an empty record. The older program can't open it after that, so take a backup first.

## A suspension beside a vouch

A vouch to or from a suspended member stays in the lists, but doesn't count. It has a `suspension` while the person at its other end is suspended:

| In | That person is its |
|-|-|
| `GET /me/sponsors`, `GET /members/:name/sponsors` | `sponsor` |
| `GET /me/vouches`, `GET /members/:name/vouches`, the reply to `PUT /vouches/:name` | `member` |

    api $ann GET /me/sponsors
    # {"items":[{"sponsor":"fay","member":"ann","expires_at":"…",
    #  "suspension":{"since":"…","until":"2030-01-31T09:00:00.000Z"}}],"next":null}

- It's that person's suspension as `GET /suspensions` gives it at that moment. With no `until`, it lasts until an operator ends it.
- Only an operator who isn't suspended gets its `reason`. Other members aren't told why someone is suspended.
- If that person isn't suspended, the field is left out, even in a suspended member's own lists.

## Reserved names

A name is also a login on the shared computer. So joining as `root`, `admin`, `nobody`, `www-data`, `daemon` or `postmaster` gets 409 `name_reserved`. List the computer's other logins in the optional setting `RESERVED_NAMES`, as in `RESERVED_NAMES=git,backup`. Only whole names match, and `OPERATOR_NAME` may be one of them.

An account that already has a reserved name stays as it is, and each start logs a warning that names it. The shared computer still has to keep that account apart from its own login.

## Routes

| Route | Who | What it does |
|-|-|-|
| `POST /join`, `POST /login` | Anyone | Takes `name` and `password`, and returns a `token` that lasts 30 days. A name is 1 to 32 of `a-z`, `0-9`, `_` and `-`, and begins with a letter |
| `POST /logout` | Members | Ends the session |
| `PUT /me/password` | Members | Takes `old_password` and `password`, ends every session and returns a new `token` |
| `PUT /vouches/:name` | Members | Gives or renews a vouch. A member may vouch for 100 others |
| `DELETE /vouches/:name` | Members | Withdraws it |
| `GET /me` | Members | Your level, your chains and where they narrow |
| `GET /me/vouches`, `GET /me/sponsors` | Members | The vouches that you've given and received, when they expire, and any `suspension` at the other end |
| `GET /me/notices` | Members | Your notices, newest first |
| `GET /members`, `GET /members/:name` | Members | Levels and features |
| `GET /members/:name/support` | That member, operators | The same as their `/me` |
| `PUT`, `DELETE /founders/:name` | Operators | Names or retires a founder |
| `PUT`, `DELETE /suspensions/:name` | Operators | Suspends a member, with a `reason` of up to 1,000 bytes, or reinstates them |
| `GET /suspensions` | Operators | The suspended members by name, each with their `suspension` and the `incidents` that hold them |
| `GET /members/:name/vouches`, `/members/:name/sponsors` | Operators | The same as that member's own two lists |
| `POST /previews` | Operators | Takes `members`, 1 to 200 different names other than your own, and returns all the `changes` that suspending them would make |
| `POST /incidents` | Operators | Takes such `members`, a `reason` and optionally `until`, and suspends them all |
| `GET /incidents`, `GET /incidents/:id` | Operators | All incidents, newest first, or one |
| `DELETE /incidents/:id` | Operators | Closes it |
| `GET /actions` | Operators | The record of what operators did, newest first |
| `GET /healthz` | Anyone | Says whether the server is up |

A list is `{"items": […], "next": …}`. Pass `next` as `?from=` for the following page, and `?limit=` for up to 100 items. An error is `{"error": CODE, "message": …}`.

An operator's write that repeats an `idempotency-key` header within a day gets its first reply, and isn't run again. Giving, renewing and withdrawing a vouch ignore that header, so each request runs, and a repeated withdrawal gets 404.

The five routes that show a level, including `POST /previews`, serve two of an account's requests at a time. Its others wait their turn, and get 429 after 20 s. An operator's key shares their account's two, and the computer's key has two of its own.

## Notices

| `type` | Goes to |
|-|-|
| `vouch_expiring`, 14 days ahead, and `vouch_expired` | The sponsor and the member, if the sponsor has ever had support. Otherwise just the member, if they ever have |
| `vouch_withdrawn` | The member |
| `member_suspended`, `member_reinstated`, `founder_retired` | That member, and those whom they vouch for |
| `support_weakened` | Everyone, however far downstream, whose level has fallen or whose support newly narrows to someone. It has `previous_level`, `level`, the nearest 20 of `narrows_to`, and the `nearest_loss` upstream |

If such support first comes during a vouch's last 14 days, `vouch_expiring` is sent then. For data from before this rule, "ever" goes by a member's present support, what they had when they were suspended, and any `support_weakened` notice. The older program can't open the data afterward, so take a backup first.

Levels change at once. `support_weakened` follows from a background review, which survives a restart. It saves `REVIEW_BATCH_SIZE` (1,000) steps in each change, and other writers wait for a change, so lower that if they wait too long.

`member_suspended` and `member_reinstated` come only when someone really becomes suspended or is reinstated. An incident sends those about its first 10 such members at once. The next review begins by sending the rest, so they wait for a review that's under way. News of a member never overtakes earlier news of their account.

Of each type, an inbox keeps 100 notices about the member and the vouches that they gave, 100 about sponsors who had support, and 100 about sponsors who had none. When one of those is full, the oldest makes room, but the latest notice about each person goes last.

A sponsor has no support from the moment that they're suspended, though the `member_suspended` about one who had some counts as about a sponsor who had support. Otherwise, an inbox goes by the last review. If a later review finds that a sponsor has gained support, or had some in between, the earlier notices about them stop competing with those about strangers, and such notices get room for 100 of their own. So do those about sponsors who have just been reinstated, until a review has looked at them.

**Support that was only just gained or lost isn't known until a review has run,** which usually takes under a second, and about a minute in the largest network. Until then:
- Accounts that have just been cut off, but aren't suspended themselves, still count as having support. So to stop a ring at once, suspend the ring, and not only its way in.
- A sponsor who has just gained support still counts as having none, so 100 strangers who all act in that time can push out a notice about them.
- An account that has just gained its first support still counts as never having had any, so a vouch that expires in that time may bring no notice.

## Limits

Ordinary members have no keys, so on a shared address a guesser can still hold up a member's login. The sessions that the member already has go on working, and an operator can suspend the guesser.

Anyone may join, without an invitation, at 600 an hour from an address. So one vouch lets someone attach a ring of any size. The ring gains no more than that one chain, but it slows every read of a level, and every review and so its `support_weakened` notices, until an operator suspends its way in. The times for 10,000 accounts are at the end of this page. Many accounts that read at once can also crowd out others' reads, and 100 that have support, or that gain it after their notices, can push a real sponsor's notice out of an inbox.

A preview works out everyone's level twice, and like any request gets 504 after 30 s. It took 0.2 s for 2,000 members who each vouch for 20, 5 s for 10,000 who vouch for 20, and 7 s for 5,000 who vouch for 100, but ran out of time for 10,000 who vouch for 100. Opening an incident needs no preview, and doesn't go through the network.

## Memory

All of the data is kept in memory, and `STET_MEMORY` sets the limit, which is otherwise the machine's. **Anyone may join, so strangers can still fill any memory,** with accounts, vouches and the notices of withdrawals. The limit on joining lets one address add 600 accounts and 60,000 vouches an hour, which is about 15 MB. So watch the server's memory, and suspend a ring while there's room.

These were measured with names of 32 characters:

| Data | Takes about |
|-|-|
| The server with none | 14 MB |
| An account, with one session | 1 KB |
| A vouch, or a notice | 0.25 KB |
| 3,000 strangers who each vouch for 100 of the others, through the reminders, an incident for 200 and the expiries | 80 MB, which fits in `STET_MEMORY=128M` |
| What fills `STET_MEMORY=128M` | 8,000 accounts and 365,000 vouches, or 4,000 accounts and 365,000 notices |

Set the limit to twice what the data takes. A member with support who vouches for 100 can collect 400 notices of expiries, so allow 256 KB for each member, and 128M for the server and for strangers. That's 384M for 1,000 members, and 3G for 10,000.

The memory is full at three quarters of the limit, which each start logs:
- Giving or renewing a vouch gets 507, joining gets 503, and a large incident may get 507. Reminders and other notices may be held up. Vouches go on expiring, so **members lose their levels if it stays full.**
- Reads, withdrawals, single suspensions and logins go on working at first. As it fills further, logging in gets 503, and a suspension gets 507. Keys still read.
- If the data alone nearly fills the limit, the server refuses to start, and says how much it needs.

To recover, restart with a larger `STET_MEMORY`. A restart alone frees very little, and no route removes accounts or notices. Then suspend the accounts that filled it, so that they give no more vouches. Theirs are removed as they expire. Members whose renewals were refused have to send them again.

## What's proved and what's tested

The proofs say which changes can never be saved, and which answers follow from the saved data. They trust the server library's sign-in and store, and the clock. src/community.stet says what a chain, a level and a bottleneck are.

Unless a proof below covers them, these are only tested:
- That a request saves what it asked for. For example, that a withdrawal removes the vouch, that an incident gets the `until` that was given, and that a single suspension goes on holding a member after their incident closes.
- That an answer is worked out from the latest data, and which members or vouches are on a page.
- Each route's path and JSON, and which of a member's reasons for suspension is shown.

**Proved of every route and job:**
- None deletes or renames an account, disables its login, or sets its password without the old one.
- None gives a member the operator's role.
- None makes an account under a reserved name, unless it acts for an operator. Which names are reserved is only tested.
- Only its sponsor gives, renews or withdraws a vouch, and its expiry is always set 180 days ahead. A suspended member gives and renews none. A new vouch is always for another member who has an account.
- Only an operator who isn't suspended changes who is a founder or is suspended, whether by their login or by a key. The one exception is that an incident may close by itself once its `until` has come. That `until` never changes.
- Every change to who is a founder, or to what holds a member, is saved together with an entry in the record. The entry has that action, that member, the time and whoever made the change. A change adds at most one entry, and none is changed or dropped. That an entry names nobody else, and that a request which changes nothing adds none, are only tested.
- An incident that's opened holds all of its members, never just some.
- A notice belongs to the member whose inbox it's in, and is read only for them. That it goes to the right inbox is only tested.

**Proved of each answer** from `GET /members`, `/members/:name`, `/members/:name/support` and `/me`, as of the time that it's served:
- The level is exactly what the member's independent chains earn. An expired or withdrawn vouch, or a suspended sponsor, is in no chain, and no other vouch is overlooked.
- The features are the ones in the table above for that level.
- The chains that are shown are real and independent, and no larger set exists.
- `narrows_to` has everyone who is in all of the member's chains, and nobody else. Its order is only tested.
- Chains and `narrows_to` go only to that member and to operators who aren't suspended. The suspension that's shown with them is that member's.
- Accounts with no support from outside their circle are newcomers at most. A member whose support narrows to someone who isn't a founder is only `vouched`.

**Proved of the four lists of vouches:** a vouch has a `suspension` exactly when the person at its other end is suspended. Its `since` is that person's. If everything that holds them has an `until`, it shows the latest, and otherwise none. In `/me/vouches` and `/me/sponsors`, only an operator who isn't suspended is shown that person's `reason`. The reply to `PUT /vouches/:name` is only tested.

**Proved of previews and incidents:**
- Opening an incident suspends just its members, and changes no vouch and no other founder. Which requests are refused is only tested.
- A preview lists exactly those whose level would change if the incident were opened at that moment, with their true levels and the features that they'd lose. That it lists each name once and in order is only tested.
- Closing an incident never frees a member whom something else still holds. That it frees the others, and that it closes on time, are only tested.

**Proved of keys:** an operator's key signs in with an operator's account and that account's role, and the computer's key with no role. So what's said of operators above holds for their keys. That a wrong key is refused, whose a right one is, and which routes it opens are only tested.

**Proved of `support_weakened`:** its `level` is the one that the member had when the review began. Everyone in its `narrows_to` was in all of their chains then, and no such person is left out unless it names 20. Either may have changed by the time that the notice is sent.

That a member does get the notice is mostly only tested. It's proved that comparing their earlier level with a lower one makes a notice, with the earlier one as its `previous_level`. It's only tested that a review runs after each change, remembers and compares the level of everyone who isn't suspended, sees that support has newly narrowed, and delivers the notice.

**Checked on every call:**
- The search for chains isn't proved. The proofs above rest on a proved check of each of its answers, so if it ever went wrong, a request would get a 500 and not a wrong count, and a review would be tried again. That it never does is only tested.
- The limit of 100 vouches.
- A route can admit callers by their role only through `access.Operator`, which refuses a suspended operator. The compiler enforces the first part, and a test tries every route for the second.

**Only tested:**
- Against a slow model that tries every chain, both directly and on a simulated server with expiries and crashes: who is told that their support has weakened. A review sees new bottlenecks by an unproved dominator tree.
- Against a model on a simulated server: who is told of each vouch's expiry, and that they're warned once, even if their support comes late.
- Against the slow model on a simulated server: whom each incident holds, the record's entries, and each member's two lists of vouches.
- On a simulated server with crashes and disk faults: that an incident's notices arrive exactly once, even between batches.
- On a simulated server: the other notices, `nearest_loss`, and that a suspension's notices arrive exactly once despite crashes and disk faults, even between a review's batches.
- On a simulated server, for every route that it serves: which ones each key opens, that the computer's key changes nothing, and that a suspended operator's key gets the same replies as their login. Also which keys stop a start, that any other signs in, and that no key is logged or saved.
- On a simulated server: that a start adds its operator or warns that it didn't, and logs no password.
- On generated floods of guesses, and on the built server by test/guessing.py: that a right key is never refused. Run by hand with 10,000 connections guessing and signing up, a suspension and a read by key took at most 0.05 s.
- On generated floods and histories, and on a simulated server: which notices a full inbox keeps, and that accounts with no support don't push out a real sponsor's.
- By running a scene with and without the secret: that another member's replies don't depend on someone's notices, or on the reason for their suspension, and that the computer's don't depend on that reason or on who a member's sponsor is. That doesn't compare how long a reply takes.
- On the built server, by test/crowding.py: that one account's reads don't crowd out another's or the computer's, and that a stranger's vouch doesn't cost a whole review.
- On the built server, by test/incident.py, with 2,000 members: that suspensions and the computer's reads are answered during a preview of 200, and that an incident for 200 who each vouch for 100 brings each notice once, though the server is killed as it answers. Opening or closing it took 0.01 s. With 100 such incidents open, a page of 100 vouches that are all stopped took 0.05 s.
- On the built server, by slow/memory.py, which is run by hand: that 3,000 strangers' vouches come due and expire within `STET_MEMORY=128M`, and that 200,000 renewals under new idempotency keys fit in 96M. It uses a build in which a vouch lasts minutes.
- On the built server, by test/large.py. Each read of a level goes through the whole network. Run by hand with 10,000 members who each vouch for 100, one member's level took 0.15 s, their 100 chains 0.3 s, a page of 100 members 0.5 s, and a review 24 s. With all of them behind one member, a page took 1 s and a review 40 s, or 66 s if it told everyone. A review's time grows with the members times the vouches.
