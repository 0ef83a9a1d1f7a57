#!/usr/bin/env python3
"""Runs the built server on a large community, suspends its one gateway, and prints the times.

Each member vouches for the next few, so chains are long and every search crosses the whole network.
For other sizes, set PROGRAM and PORT and run `large.py MEMBERS VOUCHES_EACH` in an empty folder.
"""
import sys
import time

from helpers.server import (
    COMPUTER_KEY, OPERATOR, OPERATOR_KEY, call, give_vouches, join, join_all, name, restart, run,
    timed, wait_for_notice)

SIZE, VOUCHES_EACH = map(int, sys.argv[1:] or [300, 100])


def vouched_by(number):
    return range(number + 1, min(number + 1 + VOUCHES_EACH, SIZE))


def wait_for_review(operator, witness):
    """Returns once a review that began after this call has been saved."""
    def prompt():
        call("PUT", f"/founders/{name(witness)}", operator, status=204)
        time.sleep(0.2)
        call("DELETE", f"/founders/{name(witness)}", operator, status=204)

    wait_for_notice(join(witness), "newcomer", prompt)


def check():
    operator = call("POST", "/login", body=OPERATOR)["token"]
    tokens = join_all(SIZE)
    give_vouches(tokens, vouched_by)

    if VOUCHES_EACH == 100:
        call("PUT", "/vouches/op", tokens[0], status=409)

    last = tokens[-1]
    timed("PUT", f"/founders/{name(0)}", operator, None, 204)
    timed("PUT", f"/vouches/{name(1)}", tokens[0])
    support, _ = timed("GET", "/me", last)
    assert support["chain_count"] == VOUCHES_EACH and support["narrows_to"][-1] == name(0)
    assert timed("GET", f"/members/{name(SIZE - 1)}", last)[0]["level"] == support["level"]
    assert timed("GET", f"/members/{name(SIZE - 1)}/support", OPERATOR_KEY)[0] == support

    cursor = ""
    for _ in range(SIZE // 100 - 1):
        cursor = call("GET", f"/members?limit=100&from={cursor}", last)["next"]
    page, _ = timed("GET", f"/members?limit=100&from={cursor}", last)
    assert timed("GET", f"/members?limit=100&from={cursor}", COMPUTER_KEY)[0] == page

    wait_for_review(operator, SIZE)
    timed("PUT", f"/suspensions/{name(0)}", operator, {"reason": "x" * 1000}, 204)
    began = time.monotonic()
    restart()
    assert wait_for_notice(last, "newcomer")["previous_level"] == support["level"]
    print(f"a restart and the last notice: {time.monotonic() - began:.3f} s")
    for token in tokens[1:]:
        wait_for_notice(token, "newcomer")


run(check)
