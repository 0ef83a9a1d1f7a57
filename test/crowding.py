#!/usr/bin/env python3
"""Checks that an account which nobody trusts can't take the built server's time from the others.

Each check compares two measurements of the same server, so the machine's speed doesn't matter.
"""
import os
import sys
import time

from helpers.server import OPERATOR, call, cpu_ticks, join_all, name, run

LINE = 1500  # Each of these members vouches for the next, which makes a review costly.


def wait_until_idle():
    for _ in range(1000):
        before = cpu_ticks()
        time.sleep(0.3)
        if cpu_ticks() == before:
            return before
    raise AssertionError("the server is never idle")


def cost_of(*requests):
    """The CPU time that it takes to serve these five times, along with the reviews that follow."""
    began = wait_until_idle()
    for method, path, token in requests * 5:
        call(method, path, token, status=200 if method == "PUT" else 204)
        wait_until_idle()
    return cpu_ticks() - began


def check_needless_reviews(founder, pest):
    path = "/vouches/op"
    real = cost_of(("PUT", path, founder), ("DELETE", path, founder))
    needless = cost_of(("PUT", path, pest), ("DELETE", path, pest))
    print(f"CPU ticks for a founder's vouches: {real}, and for a stranger's: {needless}")
    assert needless * 3 < real


def check():
    operator = call("POST", "/login", body=OPERATOR)["token"]
    *line, pest = join_all(LINE + 1)
    for number, token in enumerate(line[:-1]):
        call("PUT", f"/vouches/{name(number + 1)}", token)
    call("PUT", f"/founders/{name(0)}", operator, status=204)
    check_needless_reviews(line[0], pest)


if not os.path.exists("/proc/self/stat"):
    with open(os.environ["SKIP_FILE"], "w") as skip:
        skip.write("it reads the server's CPU time from /proc")
    sys.exit()

run(check)
