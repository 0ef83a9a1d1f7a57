#!/usr/bin/env python3
"""Previews, opens and closes the largest incident on the built server, and prints the times.

For other sizes, set PROGRAM and PORT and run `incident.py MEMBERS VOUCHES_EACH` in an empty folder.
"""
import sys
import time
from concurrent.futures import ThreadPoolExecutor
from datetime import datetime, timedelta, timezone

from helpers.server import (
    COMPUTER_KEY, OPERATOR_KEY, call, give_vouches, join_all, join_as, name, restart, run, timed)

SIZE, VOUCHES_EACH = map(int, sys.argv[1:] or [2000, 20])
RING = range(SIZE - 400, SIZE - 200)  # They cut off the last 200, and the rest keep long chains.
NAMES = [name(number) for number in RING]
LARGEST = {"members": NAMES, "reason": "x" * 1000}


def vouched_by(number):
    return range(number + 1, min(number + 1 + (100 if number in RING else VOUCHES_EACH), SIZE))


def all_items(path, token):
    items, cursor = [], ""
    while cursor is not None:
        page = call("GET", f"{path}?limit=100&from={cursor}", token)
        items, cursor = items + page["items"], page["next"]
    return items


def level_of(member):
    return call("GET", f"/members/{member}", COMPUTER_KEY)["level"]


def levels():
    return {member["name"]: member["level"] for member in all_items("/members", COMPUTER_KEY)}


def preview_beside_other_requests():
    join_as("pest")
    with ThreadPoolExecutor(1) as pool:
        preview = pool.submit(timed, "POST", "/previews", OPERATOR_KEY, {"members": NAMES})
        rounds = 0
        while not preview.done():
            call("PUT", "/suspensions/pest", OPERATOR_KEY, {"reason": f"{rounds}"}, 204)
            assert level_of("pest") == "suspended"
            rounds += 1
    print(f"suspensions and reads meanwhile: {rounds}")
    reply, seconds = preview.result()
    assert rounds >= 3 and (seconds < 10 or SIZE > 2000)
    return [(change["name"], change["level"], change["new_level"]) for change in reply["changes"]]


def check_notices(tokens, kind):
    """Each member hears once of themselves, if they're in the ring, and of each sponsor who is."""
    began = time.monotonic()
    for number in reversed(range(RING.start - 1, SIZE)):
        expected = [name(each) for each in RING if each == number or number in vouched_by(each)]
        while True:
            inbox = all_items("/me/notices", tokens[number])
            told = sorted(notice["member"] for notice in inbox if notice["type"] == kind)
            if len(told) >= len(expected) or time.monotonic() > began + 300:
                break
            time.sleep(0.1)
        assert told == expected, (number, told)
    print(f"every {kind} was read after {time.monotonic() - began:.3f} s")


def check_closing_on_time():
    """By now the inboxes are full, which makes each notice cost the most."""
    until = datetime.now(timezone.utc) + timedelta(seconds=3)
    incident = {"members": NAMES, "reason": "x", "until": until.isoformat()}
    timed("POST", "/incidents", OPERATOR_KEY, incident, 201)
    while call("GET", "/incidents/2", OPERATOR_KEY)["holds"]:
        assert datetime.now(timezone.utc) < until + timedelta(seconds=5)
        time.sleep(0.05)
    late = (datetime.now(timezone.utc) - until).total_seconds()
    print(f"it closed by itself after {late:.3f} s")
    assert late >= 0


def check_full_pages():
    for _ in range(100):
        call("POST", "/incidents", OPERATOR_KEY, LARGEST, 201)
    for path in ["/incidents", "/actions", "/suspensions"]:
        page, _ = timed("GET", f"{path}?limit=100", OPERATOR_KEY)
        assert len(page["items"]) == 100


def check_full_lists_of_vouches(tokens):
    """By now 100 incidents hold each member of the ring, so each suspension costs the most."""
    whole = call("GET", "/suspensions", OPERATOR_KEY)["items"][0]["suspension"]
    for number, kind in [(RING[0], "vouches"), (RING[-1], "sponsors")]:
        for path, token, expected in [
            (f"/members/{name(number)}/{kind}", OPERATOR_KEY, whole),
            (f"/me/{kind}", tokens[number], {"since": whole["since"]}),
        ]:
            page, seconds = timed("GET", f"{path}?limit=100", token)
            assert [vouch["suspension"] for vouch in page["items"]] == [expected] * 100
            assert seconds < 2

    renewal, _ = timed("PUT", f"/vouches/{NAMES[0]}", tokens[RING[0] - 1])
    assert renewal["suspension"] == {"since": whole["since"]}


def check():
    tokens = join_all(SIZE)
    give_vouches(tokens, vouched_by)
    timed("PUT", f"/founders/{name(0)}", OPERATOR_KEY, status=204)
    foreseen = preview_beside_other_requests()

    before = levels()
    opened, _ = timed("POST", "/incidents", OPERATOR_KEY, LARGEST, 201)
    restart()
    assert opened["holds"] == NAMES and call("GET", "/incidents/1", OPERATOR_KEY) == opened
    check_notices(tokens, "member_suspended")
    changes = [(who, before[who], level) for who, level in levels().items() if level != before[who]]
    assert changes == foreseen and len(changes) == 400
    assert [each["name"] for each in all_items("/suspensions", OPERATOR_KEY)] == NAMES + ["pest"]

    timed("DELETE", "/incidents/1", OPERATOR_KEY, status=204)
    restart()
    check_notices(tokens, "member_reinstated")
    check_closing_on_time()
    assert levels() == before
    check_full_pages()
    check_full_lists_of_vouches(tokens)


run(check)
