# Vouched community accounts

This is a membership service for a shared computer, such as a public shell server. Anyone may join, and riskier features unlock as other members vouch for them. The service only says who may use what. The shared computer reads `GET /members` and enforces it.

Trust flows from founders along chains of vouches, and a member's level depends on how many *independent* chains reach them. Chains are independent if they share no intermediate member. So a ring of new accounts gains nothing by vouching for itself, and gets only one chain by fooling one ordinary member.

| Level | Who has it | Features |
|-|-|-|
| `suspended` | Whoever an operator suspends | None |
| `newcomer` | A member with no chains | `shell` |
| `vouched` | A member with 1 chain | Also `web_page` |
| `established` | A member with 2 chains | Also `outbound_network` |
| `trusted` | A member with 3 or more | Also `host_services` |
| `founder` | Whoever an operator names | All |

A founder, or a member with a chain, *has support*. Whoever gives a vouch is its *sponsor*, and it lasts 180 days unless they renew it. *Operators* run the service: they name founders and suspend members.

## Running it

The examples run in order, in one bash session. First build the server, and start it with an operator called `op`:

    stet build
    OPERATOR_NAME=op OPERATOR_PASSWORD='choose a long one' tmp/main &
    until curl -s 127.0.0.1:8080/healthz; do sleep 1; done

    api() { curl -s -X "$2" "127.0.0.1:8080$3" -H "Authorization: Bearer $1" ${4:+--json "$4"}; echo; }
    token() { api "" POST "$1" "{\"name\": \"$2\", \"password\": \"choose a long one\"}" |
      sed 's/.*"token":"\([^"]*\)".*/\1/'; }

The operator makes Fay a founder, and Fay vouches for Ann. In Ann's profile, `narrows_to` lists each person without whom she would have no chain at all, nearest first.

    op=$(token /login op) fay=$(token /join fay) ann=$(token /join ann)
    api $op PUT /founders/fay
    api $fay PUT /vouches/ann
    api $ann GET /me
    # {"name":"ann","level":"vouched","features":["shell","web_page"],
    #  "chain_count":1,"chains":[["fay","ann"]],"narrows_to":["fay"]}

If Fay is suspended, Ann keeps her account but loses her chain. She sees the suspension beside Fay's vouch, and gets notices. Reinstating Fay undoes the loss.

    api $op PUT /suspensions/fay '{"reason": "spam"}'
    api $ann GET /me/sponsors
    # {"items":[{"sponsor":"fay","member":"ann","expires_at":"…","suspension":{"since":"…"}}],"next":null}
    sleep 1; api $ann GET /me/notices   # support_weakened, and before it member_suspended
    api $op DELETE /suspensions/fay

### Handling a ring

Here Ann, Bob and Cat are each fooled into vouching for one of `r1` to `r4`, who vouch for one another and so become `trusted`. Ann and Bob also vouch for Dan, who has done nothing wrong.

    vouch() { for member in "${@:2}"; do api "${!1}" PUT /vouches/$member > /dev/null; done; }
    for name in bob cat dan r1 r2 r3 r4; do declare $name=$(token /join $name); done
    vouch fay bob cat; vouch ann dan r1; vouch bob dan r2; vouch cat r3
    vouch r1 r2 r3 r4; vouch r2 r1 r3 r4; vouch r3 r1 r2 r4; vouch r4 r1 r2 r3

The operator traces the ring, by following sponsors and vouches until no new names turn up.

    api $op GET /members/r1/sponsors   # ann, r2, r3 and r4
    api $op GET /members/ann/vouches   # dan and r1

A preview lists everyone whose level a suspension would change. It changes nothing and tells nobody. Suspending the fooled members would cost Dan two levels, while suspending the ring touches nobody else.

    api $op POST /previews '{"members": ["ann", "bob", "cat"]}'
    # {"changes":[…,{"name":"dan","level":"established","new_level":"newcomer",
    #  "loses":["web_page","outbound_network"]},…]}
    api $op POST /previews '{"members": ["r1", "r2", "r3", "r4"]}'

An *incident* suspends them all at once. The operator can undo it for one member or for all, and the *record* says who did what.

    api $op POST /incidents '{"members": ["r1", "r2", "r3", "r4"], "reason": "ring"}'
    api $op DELETE /suspensions/r4
    api $op DELETE /incidents/1
    api $op GET /actions

### Keys

A guesser can hold up the logins of anyone at the same address. So operators and the shared computer can send a key as their bearer token instead, which no guessing gets refused. Other users of a computer can see a command's arguments, so this gives curl the key on its input.

    kill $!; wait
    umask 077; mkdir -p run
    openssl rand -hex 32 > run/op.key
    openssl rand -hex 32 > run/computer.key
    OPERATOR_KEYS="op:$(cat run/op.key)" COMPUTER_KEY="$(cat run/computer.key)" tmp/main &
    until curl -s 127.0.0.1:8080/healthz; do sleep 1; done

    with_key() { sed 's/^/Authorization: Bearer /' "$1" | curl -s -H @- "${@:2}"; echo; }
    with_key run/op.key -X PUT 127.0.0.1:8080/suspensions/ann --json '{"reason": "guesses passwords"}'
    with_key run/computer.key 127.0.0.1:8080/members/ann
    # {"name":"ann","level":"suspended","features":[]}
    kill $!

## Settings

| Variable | Default | What it sets |
|-|-|-|
| `HOST`, `PORT` | 127.0.0.1, 8080 | Where the server listens |
| `DATA` | data | The folder for its data. Back it up before an upgrade, since an older program may not open it afterward |
| `OPERATOR_NAME`, `OPERATOR_PASSWORD` | None | An operator to add at this start |
| `OPERATOR_KEYS` | None | `name:key` pairs, separated by commas. Each key acts as that operator |
| `COMPUTER_KEY` | None | The shared computer's key |
| `RESERVED_NAMES` | None | The shared computer's own logins, as in `git,backup`, which nobody may join under. `root`, `admin`, `nobody`, `www-data`, `daemon` and `postmaster` are always reserved |
| `STET_MEMORY` | The machine's | The limit on memory, where all of the data is kept. Allow 128M, and 256 KB more for each member. That's 384M for 1,000 members, and 3G for 10,000 |
| `REVIEW_BATCH_SIZE` | 1,000 | How many steps a review saves at a time, up to 10,000. Lower it if other writes wait too long |

If `OPERATOR_NAME` already has an account, the server leaves it alone and logs a warning. So **replace a leaked password with `PUT /me/password`,** and not with the setting.

A key needs at least 32 characters, or the server won't start. It doesn't expire, and a new password doesn't end it. To end it, restart the server without it.

## Routes

| Route | Who | What it does |
|-|-|-|
| `POST /join`, `POST /login` | Anyone | Takes `name` and `password`, and returns a `token` that lasts 30 days. A name is 1 to 32 of `a-z`, `0-9`, `_` and `-`, and begins with a letter |
| `POST /logout` | Members | Ends the session |
| `PUT /me/password` | Members | Takes `old_password` and `password`, ends every session and returns a new `token` |
| `PUT`, `DELETE /vouches/:name` | Members | Gives or renews a vouch, or withdraws it. A member may vouch for 100 others |
| `GET /me` | Members | Shows your level, your chains, where they narrow, and any suspension |
| `GET /me/vouches`, `/me/sponsors` | Members | Lists the vouches that you've given or received |
| `GET /me/notices` | Members | Lists your notices, newest first |
| `GET /members`, `/members/:name` | Members, any key | Shows levels and features |
| `GET /members/:name/support` | That member, operators | Shows their `/me` |
| `GET /members/:name/vouches`, `/members/:name/sponsors` | Operators | Shows their two lists |
| `PUT`, `DELETE /founders/:name` | Operators | Names or retires a founder |
| `PUT`, `DELETE /suspensions/:name` | Operators | Suspends one member, with a `reason` of up to 1,000 bytes, or reinstates them whatever holds them |
| `GET /suspensions` | Operators | Lists the suspended members by name, with the `incidents` that hold them |
| `POST /previews` | Operators | Takes `members`, 1 to 200 different names other than your own, and returns the `changes` that suspending them would make |
| `POST /incidents` | Operators | Takes such `members` and a `reason`, and suspends them all. With a future `until`, such as `"2030-01-31T09:00:00Z"`, it closes by itself |
| `GET /incidents`, `/incidents/:id` | Operators | Shows all incidents, newest first, or one. Its `holds` are the members whom it still holds |
| `DELETE /incidents/:id` | Operators | Closes it, which reinstates those whom nothing else holds |
| `GET /actions` | Operators | Lists the record, newest first |
| `GET /healthz` | Anyone | Says whether the server is up |

An operator's key opens the routes for operators. A list is `{"items": […], "next": …}`. Pass `next` as `?from=` for the following page, and `?limit=` for 1 to 100 items in place of 50. An error is `{"error": CODE, "message": …}`.

## Notices

| `type` | Who gets it |
|-|-|
| `vouch_expiring`, 14 days ahead, and `vouch_expired` | The sponsor and the member, if the sponsor has ever had support. Otherwise just the member, if they ever have |
| `vouch_withdrawn` | The member |
| `member_suspended`, `member_reinstated`, `founder_retired` | That member, and those whom they vouch for |
| `support_weakened` | Everyone, however far downstream, whose level has fallen or whose support newly narrows to someone. It has `previous_level`, `level`, the nearest 20 of `narrows_to`, and the `nearest_loss` upstream |

Levels change at once, but `support_weakened` comes from a *review* of the whole network, which runs in the background after each change. Of each type, an inbox keeps 100 notices about the member and the vouches that they gave, 100 about sponsors who had support, and 100 about *strangers*, who had none. [NOTES.md](NOTES.md) has the finer rules for notices, suspensions and keys.

## Limits

**Accounts and vouches**
- A stolen or forgotten password can't be put right. An operator can only leave the account suspended, and its name is lost for good.
- Members have no keys, so a guesser at the same address can hold up a member's login. Their sessions go on working.
- A founder alone can make an account `trusted`, with two helper accounts and a vouch of their own. So one stolen founder's login unlocks hosting.
- A vouch can expire while its sponsor is suspended and can't renew it.
- An expired vouch counts toward the 100 until it's removed, which can take a while after the server has been down.
- Anyone who vouches for two suspended members can guess from their `since` that they share an incident.
- An account that had its name before it was reserved keeps it. Each start warns of it, and the shared computer has to keep it apart from its own login.

**Notices**
- A `support_weakened` notice can be out of date when it arrives, and nothing corrects it. `GET /me` is always current.
- A member whose support narrows to over 20 people isn't told if one of them replaces another.
- Notices go by the support that the last review saw. Until the next one, a ring that's cut off but not suspended still counts as supported, so suspend the ring and not only its way in. A sponsor who has just gained support still counts as a stranger, so 100 others can push out a notice about them, and a vouch that expires in that time may bring no notice.
- 100 accounts that have support, or that gain it after their notices, can push a real sponsor's notice out of an inbox. One fooled member is enough to give it to them.

**Size**
- Anyone may join, at 600 accounts an hour from an address. One vouch can attach a ring of any size, which slows every review and every read of a level until it's suspended. Many accounts that read at once can also crowd out the rest.
- **Strangers can fill any memory,** at about 15 MB an hour from an address. The server takes 14 MB, an account 1 KB, and a vouch or a notice 0.25 KB. So 8,000 accounts and 365,000 vouches fill 128M. Watch the memory, and suspend a ring while there's room.
- The memory is full at three quarters of its limit. Vouching then gets 507, joining gets 503, a large incident may get 507, and notices may be held up. Vouches go on expiring, so **members lose their levels if it stays full.** As it fills further, logins and single suspensions fail too, though keys still read. If the data alone nearly fills the limit, the server won't start.
- No route removes accounts or notices. To recover, restart with a larger `STET_MEMORY`, suspend the accounts that filled it, and have members send their refused renewals again.

## Timings

Each read of a level goes through the whole network, and a review's time grows with the members times the vouches. A review of a small community takes under a second. These were measured on the built server:

| Community | Job | Time |
|-|-|-|
| 10,000 members who each vouch for 100 | Reading one level, 100 chains, or a page of 100 members | 0.15 s, 0.3 s, 0.5 s |
| | A review | 24 s |
| | A preview | It gets 504 after 30 s. An incident needs no preview |
| The same, all behind one member | Reading a page | 1 s |
| | A review | 40 s, or 66 s if it tells everyone |
| 5,000 who vouch for 100, or 10,000 who vouch for 20 | A preview | 7 s, 5 s |
| 2,000 who vouch for 20 | A preview | 0.2 s |
| | Opening or closing an incident for 200 | 0.01 s, or up to 0.16 s with full inboxes |
| | Reading 100 vouches, with 100 incidents holding each one's other end | 0.05 s |
| 10,000 connections that guess and sign up | A suspension and a read by key | At most 0.05 s |

## What's proved and what's tested

`stet prove` checks the proofs, and `stet test --scripts` runs the tests. The proofs trust the clock, and the server library's sign-in and store. src/community.stet says what a chain, a level and a bottleneck are.

### Proved

**Of every route and job:**
- None deletes or renames an account, disables its login, sets its password without the old one, or gives a member the operator's role.
- None makes an account under a reserved name, unless it acts for an operator.
- Only its sponsor gives, renews or withdraws a vouch, and its expiry is always set 180 days ahead. A suspended member gives and renews none. A new vouch is for another member who has an account.
- Only an operator who isn't suspended changes who is a founder or is suspended. The one exception is that an incident may close by itself once its `until` has come, and that `until` never changes.
- Each such change is saved with an entry in the record, which has the action, the member, the time and whoever made it. A change adds at most one entry, and none is changed or dropped.
- An incident begins by holding all of its members.
- A notice belongs to the member whose inbox it's in, and is read only for them.

**Of each level that `/me` and the routes under `/members` show:**
- It's exactly what the member's independent chains earn at that time, and it comes with the features in the table above. An expired or withdrawn vouch, or a suspended sponsor, is in no chain.
- The chains that are shown are real and independent, and no larger set exists. `narrows_to` has everyone who is in all of the member's chains, and nobody else.
- Chains and `narrows_to` go only to that member and to operators who aren't suspended. The suspension that's shown with them is that member's.
- Accounts with no support from outside their circle are newcomers at most. A member whose support narrows to someone who isn't a founder is only `vouched`.

**Of the rest:**
- In the four lists, a vouch has a `suspension` exactly when the person at its other end is suspended. It has that person's `since`, and their latest `until` just if everything that holds them has one. In a member's own lists, only an operator who isn't suspended gets that person's `reason`.
- Opening an incident suspends just its members, and changes no vouch and no other founder. Closing one never frees a member whom something else holds.
- A preview lists exactly those whose level that incident would change, with their true levels and the features that they'd lose.
- An operator's key signs in with an operator's account and role, so what's said of operators holds for their keys. The computer's key has no role.
- A `support_weakened` notice has the level that its member had when the review began. Everyone in its `narrows_to` was in all of their chains then, and no such person is left out unless it names 20. Comparing an earlier level with a lower one always makes a notice, with the earlier one as its `previous_level`.

### Checked on every call

- The search for chains isn't proved, but a proved check confirms each answer. If the search went wrong, a request would get 500 and a review would be tried again.
- The limit of 100 vouches is checked at every change.
- A route for operators refuses one who is suspended. The compiler allows only one way to admit a caller by their role, and a test tries it on every route.

### Only tested

Most tests run the real server on a simulated network, disk and clock, some with crashes and some against a slow model. The scripts in test/ run the built server. So does slow/memory.py, which is run by hand.

- **Requests.** Tests check each route's path, JSON and refusals, that it saves what was asked for, and that it answers from the latest data. They also check what is on a page, the order of `narrows_to` and of a preview, which names are reserved, and that the search for chains never fails its check.
- **Suspensions.** Tests check whom an incident holds, that it keeps the `until` that was given, and that it closes on time and frees the rest. They check that a single suspension outlasts an incident, which reason is shown, and the suspension in the reply to `PUT /vouches/:name`. They also check that an entry in the record names nobody else, and that a request which changes nothing adds none.
- **Notices.** Who gets each notice is only tested. That includes running a review after each change, comparing everyone's level, seeing that support has newly narrowed, and finding the `nearest_loss`. Tests also check that a notice comes exactly once despite crashes, and which ones a full inbox keeps.
- **Keys and settings.** Tests check which keys stop a start, whose each key is and which routes it opens, that a wrong one is refused, and that no flood of guesses gets a right one refused. They check that the computer's key changes nothing, that no key or password is logged and no key saved, and that a start adds its operator or warns.
- **Privacy.** Tests check that another member's replies don't depend on someone's notices or on why they're suspended, and that the computer's don't depend on that reason or on who a sponsor is. They don't compare how long a reply takes.
- **Load.** The scripts check the largest incident, that one account's reads don't crowd out another's, and that a stranger's vouch doesn't cost a whole review. They also check that 3,000 strangers' 300,000 vouches expire within 128M, and that 200,000 renewals fit in 96M.
