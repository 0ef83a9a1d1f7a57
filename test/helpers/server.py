"""Runs the built server for a script, and calls it."""
import http.client
import json
import os
import secrets
import subprocess
import time
from concurrent.futures import ThreadPoolExecutor

SIGN_UPS_PER_START = 500  # The server allows an address 600 an hour, and counts them in memory.
OPERATOR = {"name": "op", "password": "the operator's password"}
PASSWORD = "a long password"  # Every member has this one.
OPERATOR_KEY, COMPUTER_KEY = secrets.token_hex(16), secrets.token_hex(16)


def start():
    settings = {
        "OPERATOR_NAME": OPERATOR["name"], "OPERATOR_PASSWORD": OPERATOR["password"],
        "OPERATOR_KEYS": f"{OPERATOR['name']}:{OPERATOR_KEY}", "COMPUTER_KEY": COMPUTER_KEY}
    process = subprocess.Popen(
        [os.environ["PROGRAM"]], env=os.environ | settings,
        stdout=subprocess.PIPE, stderr=open("server.log", "a"))
    assert process.stdout.readline(), "the server didn't start"
    return process


def restart():
    global server
    server.kill()
    server.wait()
    server = start()


def cpu_ticks():
    """The CPU time that the server has used, by Linux's count."""
    with open(f"/proc/{server.pid}/stat") as stat:
        user, system = stat.read().rsplit(")", 1)[1].split()[11:13]
    return int(user) + int(system)


def wait_until_idle(seconds=0.3, ticks=0):
    """Waits until the server uses at most `ticks` of CPU in `seconds`, and returns its total."""
    for _ in range(1000):
        before = cpu_ticks()
        time.sleep(seconds)
        if (after := cpu_ticks()) - before <= ticks:
            return after
    raise AssertionError("the server is never idle")


def connect():
    return http.client.HTTPConnection("127.0.0.1", int(os.environ["PORT"]), timeout=60)


def call(method, path, token=None, body=None, status=200, connection=None):
    headers = {"content-type": "application/json"} if body else {}
    if token:
        headers["authorization"] = f"Bearer {token}"
    connection = connection or connect()
    connection.request(method, path, body and json.dumps(body), headers)
    reply = connection.getresponse()
    text = reply.read()
    assert reply.status == status, (method, path, reply.status, text)
    return json.loads(text) if text else None


def timed(method, path, token, body=None, status=200):
    """Makes the call and prints how long it took. Returns the reply and the seconds."""
    began = time.monotonic()
    reply = call(method, path, token, body, status)
    seconds = time.monotonic() - began
    print(f"{method} {path[:40]}: {seconds:.3f} s", flush=True)
    return reply, seconds


def name(number):
    return f"m{number:031}"


def join_as(who):
    return call("POST", "/join", body={"name": who, "password": PASSWORD}, status=201)["token"]


def join(number):
    return join_as(name(number))


def log_in(number):
    return call("POST", "/login", body={"name": name(number), "password": PASSWORD})["token"]


def wait_for_notice(token, level, prompt=lambda: None):
    deadline = time.monotonic() + 600
    while time.monotonic() < deadline:
        for notice in call("GET", "/me/notices", token)["items"]:
            if notice.get("level") == level:
                return notice
        prompt()
        time.sleep(0.2)
    raise AssertionError("no notice came")


def join_all(count):
    tokens = []
    with ThreadPoolExecutor(16) as pool:
        for first in range(0, count, SIGN_UPS_PER_START):
            tokens += pool.map(join, range(first, min(first + SIGN_UPS_PER_START, count)))
            restart()
    return tokens


def give_vouches(tokens, vouched_by):
    """Has the member with each token vouch for the numbers that `vouched_by` gives for their own."""
    def give(number, token):
        connection = connect()
        for member in vouched_by(number):
            call("PUT", f"/vouches/{name(member)}", token, connection=connection)

    with ThreadPoolExecutor(16) as pool:
        list(pool.map(give, range(len(tokens)), tokens))


def run(check):
    global server
    server = start()
    try:
        check()
    finally:
        server.kill()
        server.wait()
