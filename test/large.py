#!/usr/bin/env python3
"""Runs the built server on a large community, suspends its one gateway, and prints the times.

Each member vouches for the next few, so chains are long and every search crosses the whole network.
For other sizes, set PROGRAM and PORT and run `large.py MEMBERS VOUCHES_EACH` in an empty folder.
"""
import http.client
import json
import os
import subprocess
import sys
import time
from concurrent.futures import ThreadPoolExecutor

SIZE, VOUCHES_EACH = map(int, sys.argv[1:] or [300, 100])
SIGN_UPS_PER_START = 500  # The server allows an address 600 an hour, and counts them in memory.
OPERATOR = {"name": "op", "password": "the operator's password"}


def start():
    settings = {"OPERATOR_NAME": OPERATOR["name"], "OPERATOR_PASSWORD": OPERATOR["password"]}
    process = subprocess.Popen(
        [os.environ["PROGRAM"]], env=os.environ | settings,
        stdout=subprocess.PIPE, stderr=open("server.log", "a"))
    assert process.stdout.readline(), "the server didn't start"
    return process


def restart():
    global server
    server.kill()
    server.wait()
    server = start()


def connect():
    return http.client.HTTPConnection("127.0.0.1", int(os.environ["PORT"]), timeout=60)


def call(method, path, token=None, body=None, status=200, connection=None):
    headers = {"content-type": "application/json"} if body else {}
    if token:
        headers["authorization"] = f"Bearer {token}"
    connection = connection or connect()
    connection.request(method, path, body and json.dumps(body), headers)
    reply = connection.getresponse()
    text = reply.read()
    assert reply.status == status, (method, path, reply.status, text)
    return json.loads(text) if text else None


def timed(method, path, *rest):
    began = time.monotonic()
    reply = call(method, path, *rest)
    print(f"{method} {path[:40]}: {time.monotonic() - began:.3f} s", flush=True)
    return reply


def name(number):
    return f"m{number:031}"


def join(number):
    body = {"name": name(number), "password": "a long password"}
    return call("POST", "/join", body=body, status=201)["token"]


def vouch_for_next(number, token):
    connection = connect()
    for member in range(number + 1, min(number + 1 + VOUCHES_EACH, SIZE)):
        call("PUT", f"/vouches/{name(member)}", token, connection=connection)


def wait_for_notice(token, level, prompt=lambda: None):
    deadline = time.monotonic() + 600
    while time.monotonic() < deadline:
        for notice in call("GET", "/me/notices", token)["items"]:
            if notice.get("level") == level:
                return notice
        prompt()
        time.sleep(0.2)
    raise AssertionError("no notice came")


def wait_for_review(operator, witness):
    """Returns once a review that began after this call has been saved."""
    def prompt():
        call("PUT", f"/founders/{name(witness)}", operator, status=204)
        time.sleep(0.2)
        call("DELETE", f"/founders/{name(witness)}", operator, status=204)

    wait_for_notice(join(witness), "newcomer", prompt)


def check():
    operator = call("POST", "/login", body=OPERATOR)["token"]
    tokens = []
    with ThreadPoolExecutor(16) as pool:
        for first in range(0, SIZE, SIGN_UPS_PER_START):
            tokens += pool.map(join, range(first, min(first + SIGN_UPS_PER_START, SIZE)))
            restart()
        list(pool.map(vouch_for_next, range(SIZE), tokens))

    if VOUCHES_EACH == 100:
        call("PUT", "/vouches/op", tokens[0], status=409)

    last = tokens[-1]
    timed("PUT", f"/founders/{name(0)}", operator, None, 204)
    timed("PUT", f"/vouches/{name(1)}", tokens[0])
    support = timed("GET", "/me", last)
    assert support["chain_count"] == VOUCHES_EACH and support["narrows_to"][-1] == name(0)
    assert timed("GET", f"/members/{name(SIZE - 1)}", last)["level"] == support["level"]

    cursor = ""
    for _ in range(SIZE // 100 - 1):
        cursor = call("GET", f"/members?limit=100&from={cursor}", last)["next"]
    timed("GET", f"/members?limit=100&from={cursor}", last)

    wait_for_review(operator, SIZE)
    timed("PUT", f"/suspensions/{name(0)}", operator, {"reason": "x" * 1000}, 204)
    began = time.monotonic()
    restart()
    assert wait_for_notice(last, "newcomer")["previous_level"] == support["level"]
    print(f"a restart and the last notice: {time.monotonic() - began:.3f} s")
    for token in tokens[1:]:
        wait_for_notice(token, "newcomer")


server = start()
try:
    check()
finally:
    server.kill()
    server.wait()
