# Vouched community accounts

A membership service for a shared server. Trust flows from founders through members' vouches, and a member's level depends on how many *independent* chains of vouches reach them. Chains are independent if they share no intermediate member. So a ring of new accounts gains nothing by vouching for itself, and gets only one chain by fooling one ordinary member.

| Level | Who has it | Features |
|-|-|-|
| `suspended` | Whoever an operator suspends | None |
| `newcomer` | No chains | `shell` |
| `vouched` | 1 chain | Also `web_page` |
| `established` | 2 chains | Also `outbound_network` |
| `trusted` | 3 or more | Also `host_services` |
| `founder` | Whoever an operator names | All |

A vouch lasts 180 days unless it's renewed. The service only says who may use what. The shared computer signs in with an account of its own, reads `GET /members` and enforces that. Anyone can pick any free name, so it has to keep members apart from its system accounts, such as `root`.

## Running it

    stet build
    OPERATOR_NAME=op OPERATOR_PASSWORD='choose a long one' tmp/main

It listens on `HOST` and `PORT` (127.0.0.1:8080), and keeps its data in the folder `DATA` (data/). To add another operator, restart it with a name that nobody has.

Here the operator makes Fay a founder, and Fay vouches for Ann and then withdraws:

    api() { curl -s -X "$2" "127.0.0.1:8080$3" -H "Authorization: Bearer $1"; echo; }
    token() { curl -s "127.0.0.1:8080$1" --json "$2" | sed 's/.*"token":"\([^"]*\)".*/\1/'; }
    op=$(token /login '{"name": "op", "password": "choose a long one"}')
    fay=$(token /join '{"name": "fay", "password": "a password for fay"}')
    ann=$(token /join '{"name": "ann", "password": "a password for ann"}')

    api $op PUT /founders/fay
    api $fay PUT /vouches/ann
    api $ann GET /me
    # {"name":"ann","level":"vouched","features":["shell","web_page"],
    #  "chain_count":1,"chains":[["fay","ann"]],"narrows_to":["fay"]}
    api $fay DELETE /vouches/ann
    api $ann GET /me/notices

`narrows_to` lists each person without whom the member would have no chain at all, nearest first.

## Routes

| Route | Who | What it does |
|-|-|-|
| `POST /join`, `POST /login` | Anyone | Takes `name` and `password`, and returns a `token` that lasts 30 days. A name is 1 to 32 of `a-z`, `0-9`, `_` and `-`, and begins with a letter |
| `POST /logout` | Members | Ends the session |
| `PUT /me/password` | Members | Takes `old_password` and `password`, ends every session and returns a new `token` |
| `PUT /vouches/:name` | Members | Gives or renews a vouch. A member may vouch for 100 others |
| `DELETE /vouches/:name` | Members | Withdraws it |
| `GET /me` | Members | Your level, your chains and where they narrow |
| `GET /me/vouches`, `GET /me/sponsors` | Members | The vouches that you've given and received, and when they expire |
| `GET /me/notices` | Members | Your notices, newest first |
| `GET /members`, `GET /members/:name` | Members | Levels and features |
| `GET /members/:name/support` | That member, operators | The same as their `/me` |
| `PUT`, `DELETE /founders/:name` | Operators | Names or retires a founder |
| `PUT`, `DELETE /suspensions/:name` | Operators | Suspends a member, with a `reason` of up to 1,000 bytes, or reinstates them |
| `GET /healthz` | Anyone | Says whether the server is up |

A list is `{"items": […], "next": …}`. Pass `next` as `?from=` for the following page, and `?limit=` for up to 100 items. An error is `{"error": CODE, "message": …}`.

## Notices

| `type` | Goes to |
|-|-|
| `vouch_expiring`, 14 days ahead, and `vouch_expired` | The sponsor and the member |
| `vouch_withdrawn` | The member |
| `member_suspended`, `member_reinstated`, `founder_retired` | That member, and those whom they vouch for |
| `support_weakened` | Everyone, however far downstream, whose level has fallen or whose support newly narrows to someone. It has `previous_level`, `level`, the nearest 20 of `narrows_to`, and the `nearest_loss` upstream |

Levels change at once. `support_weakened` follows from a background review, which survives a restart. It saves `REVIEW_BATCH_SIZE` (1,000) steps in each change, and other writers wait for a change, so lower that if they wait too long. An inbox keeps the latest 100 notices of each type.

## What's proved and what's tested

**Proved,** trusting the server library's sign-in and store:
- No route or job deletes an account or disables its login.
- Only its sponsor gives, renews or withdraws a vouch, and its expiry is always set 180 days ahead.
- Only an operator changes who is a founder or is suspended.
- A count of chains unlocks hosting just when it's three or more, and always leaves a shell. The suspended level unlocks nothing.
- A stored notice is shown only to the member whom it was saved for. Saving it for the right member is only tested.

**Checked on every call,** by a check that's proved: in the network that the search is given, the chains that it finds are real and independent, and no larger set exists, unless it stopped at the three that the top level needs. That proof includes the rule about rings: a circle with no outside supporter has no chains. If the check ever failed, the request would get a 500 and not a wrong count.

**Only tested:**
- Against a slow model that tries every chain: building that network from the live vouches and unsuspended members, the level that a member ends up with, where support narrows, and who is told that it has weakened.
- On a simulated server: the other notices, who may see chains, what a suspended member may do, and that a suspension's notices arrive exactly once despite crashes and disk faults.
- On the built server, by test/large.py. Each read of a level goes through the whole network. With 10,000 members who each vouch for 100, one member's level took 0.1 s, their 100 chains 0.4 s, a page of 100 members 1 s, and a suspension 2 ms.
