#!/usr/bin/env python3
"""Checks that the keys work on the built server during a flood of guesses from their own address.

The scenes use fast password hashes, so only this shows that real ones don't hold a key up.
"""
import itertools
import json
import pathlib
import secrets
import threading
import time

from helpers.server import COMPUTER_KEY, OPERATOR_KEY, call, connect, join, name, run

CONNECTIONS = 4  # for each kind of guess
SECONDS = 20


def login(who):
    body = json.dumps({"name": who, "password": secrets.token_hex(8)})
    return "POST", "/login", body, {"content-type": "application/json"}


def wrong_key(size):
    return "GET", "/members", None, {"authorization": f"Bearer {secrets.token_hex(size // 2)}"}


GUESSES = [
    lambda: login("op"), lambda: login(f"x{secrets.token_hex(4)}"),
    lambda: wrong_key(8), lambda: wrong_key(32)]


def guess_forever(guess, statuses):
    connection = connect()
    while True:
        try:
            connection.request(*guess())
            reply = connection.getresponse()
            reply.read()
            statuses.add(reply.status)
        except OSError:
            connection.close()
        time.sleep(0.005)


def check():
    join(0)
    statuses = set()
    for guess, _ in itertools.product(GUESSES, range(CONNECTIONS)):
        threading.Thread(target=guess_forever, args=(guess, statuses), daemon=True).start()

    end, slowest = time.monotonic() + SECONDS, 0
    while (began := time.monotonic()) < end:
        call("PUT", f"/suspensions/{name(0)}", OPERATOR_KEY, {"reason": "guesses"}, status=204)
        assert call("GET", f"/members/{name(0)}", COMPUTER_KEY)["level"] == "suspended"
        call("DELETE", f"/suspensions/{name(0)}", OPERATOR_KEY, status=204)
        slowest = max(slowest, time.monotonic() - began)
        time.sleep(0.2)

    print(f"the slowest three calls by key: {slowest:.3f} s, and the guesses got {sorted(statuses)}")
    assert statuses == {401, 429}
    for file in pathlib.Path().rglob("*"):
        if file.is_file():
            assert not any(key.encode() in file.read_bytes() for key in [OPERATOR_KEY, COMPUTER_KEY])


run(check)
