#!/usr/bin/env python3
"""Checks on the built server that accounts with no support don't fill a small memory.

Run it from the project's top, with a free port in PORT. It takes about a quarter of an hour. A
server's date can't be moved, so it builds a copy in which a vouch lasts minutes and not months.
"""
import os
import re
import shutil
import subprocess
import sys
import tempfile
import time
from concurrent.futures import ThreadPoolExecutor

sys.path.insert(0, os.path.abspath("test"))
from helpers import server
from helpers.server import (
    OPERATOR_KEY, call, connect, give_vouches, join, join_all, log_in, name, run)

STRANGERS, LIFETIME, WARNING = 3000, 400, 200  # The times are in seconds.


def build(folder):
    for part in ["src", "saved"]:
        shutil.copytree(part, f"{folder}/{part}")
    shutil.copy("package.stet", folder)
    with open("src/state.stet") as original, open(f"{folder}/src/state.stet", "w") as copy:
        text = original.read()
        for constant, seconds in [("vouch_lifetime", LIFETIME), ("expiry_warning", WARNING)]:
            text, count = re.subn(f"const {constant} = .*", f"const {constant} = {seconds}s", text)
            assert count == 1
        copy.write(text)
    subprocess.run(["stet", "build"], cwd=folder, check=True)
    return f"{folder}/tmp/main"


def report(stage):
    with open(f"/proc/{server.server.pid}/status") as status:
        sizes = re.findall(r"(VmHWM|VmRSS):\s*(\d+)", status.read())
    print(stage, *(f"{kind} {int(size) // 1024} MB" for kind, size in sizes), flush=True)


def notice_types(token):
    return [notice["type"] for notice in call("GET", "/me/notices", token)["items"]]


def resume_at(moment):
    """Keeps the server down until then, so that everything comes due at once."""
    server.server.kill()
    time.sleep(max(moment - time.time(), 0))
    server.restart()
    server.wait_until_idle(seconds=3, ticks=2)


def next_hundred(number):
    return [(number + step) % STRANGERS for step in range(1, 101)]


def check_reminders():
    tokens = join_all(STRANGERS + 2)
    fay, ann = STRANGERS, STRANGERS + 1
    call("PUT", f"/founders/{name(fay)}", OPERATOR_KEY, status=204)
    give_vouches(tokens[:STRANGERS], next_hundred)
    call("PUT", f"/vouches/{name(ann)}", tokens[fay])
    given = time.time()
    report("with the vouches:")

    resume_at(given + LIFETIME - WARNING)
    report("after the reminders:")
    assert notice_types(tokens[fay]) == notice_types(log_in(ann)) == ["vouch_expiring"]
    call("PUT", f"/vouches/{name(ann)}", tokens[fay])
    incident = {"members": [name(number) for number in range(200)], "reason": "ring"}
    call("POST", "/incidents", OPERATOR_KEY, incident, 201)
    time.sleep(10)
    report("after the incident:")

    resume_at(given + LIFETIME)
    report("after the expiries:")
    assert call("GET", "/me", log_in(ann))["level"] == "vouched"
    call("PUT", f"/vouches/{name(ann)}", tokens[fay])


def check_renewals():
    tokens = join_all(9)

    def renew(token):
        connection = connect()
        for key in range(25_000):
            headers = {"authorization": f"Bearer {token}", "idempotency-key": f"{key}"}
            connection.request("PUT", f"/vouches/{name(8)}", headers=headers)
            reply = connection.getresponse()
            assert reply.read() and reply.status == 200

    with ThreadPoolExecutor(8) as pool:
        list(pool.map(renew, tokens[:8]))
    report("after 200,000 renewals:")
    join(9)
    log_in(0)


with tempfile.TemporaryDirectory() as folder:
    os.environ["PROGRAM"] = build(folder)
    os.chdir(folder)
    for check, memory in [(check_reminders, "128M"), (check_renewals, "96M")]:
        os.environ |= {"STET_MEMORY": memory, "DATA": check.__name__}
        run(check)
