#!/usr/bin/env python3
"""Checks that an account which nobody trusts can't take the built server's time from the others.

Each check compares two measurements of the same server, so the machine's speed doesn't matter.
"""
import os
import sys
import time
from concurrent.futures import ThreadPoolExecutor

from helpers.server import (
    COMPUTER_KEY, OPERATOR, call, connect, cpu_ticks, give_vouches, join_all, join_as, name, run,
    wait_until_idle)

LINE = 1500  # Each of these members vouches for the next, which makes a review costly.


def cost_of(*requests):
    """The CPU time that it takes to serve these five times, along with the reviews that follow."""
    began = wait_until_idle()
    for method, path, token in requests * 5:
        call(method, path, token, status=200 if method == "PUT" else 204)
        wait_until_idle()
    return cpu_ticks() - began


def check_needless_reviews(founder, pest):
    path = "/vouches/op"
    real = cost_of(("PUT", path, founder), ("DELETE", path, founder))
    needless = cost_of(("PUT", path, pest), ("DELETE", path, pest))
    print(f"CPU ticks for a founder's vouches: {real}, and for a stranger's: {needless}")
    assert needless * 3 < real


def check_flood_of_reads(member, pest):
    """The pest asks for a costly page on 64 connections, and the member on one. Nobody is refused."""
    cursor = ""
    for _ in range(LINE // 100 - 1):
        cursor = call("GET", f"/members?limit=100&from={cursor}", member)["next"]
    end = time.monotonic() + 5

    def count_pages(token):
        count, connection = 0, connect()
        while time.monotonic() < end:
            call("GET", f"/members?limit=100&from={cursor}", token, connection=connection)
            count += time.monotonic() < end
        return count

    with ThreadPoolExecutor(65) as pool:
        served, *flood = pool.map(count_pages, [member] + [pest] * 64)
    print(f"pages for the member: {served}, and for the pest: {sum(flood)}")
    assert sum(flood) < served * 5


def check():
    operator = call("POST", "/login", body=OPERATOR)["token"]
    *line, pest = join_all(LINE + 1)
    give_vouches(line[:-1], lambda number: [number + 1])
    call("PUT", f"/founders/{name(0)}", operator, status=204)
    check_needless_reviews(line[0], pest)
    call("PUT", f"/suspensions/{name(LINE)}", operator, {"reason": "floods"}, status=204)
    check_flood_of_reads(line[0], pest)

    # The computer's key has two reads of its own, whatever an account is called.
    namesake = join_as("computer")
    check_flood_of_reads(COMPUTER_KEY, namesake)
    check_flood_of_reads(namesake, COMPUTER_KEY)


if not os.path.exists("/proc/self/stat"):
    with open(os.environ["SKIP_FILE"], "w") as skip:
        skip.write("it reads the server's CPU time from /proc")
    sys.exit()

run(check)
