"""Runs the built server for a script, and calls it."""
import http.client
import json
import os
import secrets
import subprocess
import time
from concurrent.futures import ThreadPoolExecutor

SIGN_UPS_PER_START = 500  # The server allows an address 600 an hour, and counts them in memory.
OPERATOR = {"name": "op", "password": "the operator's password"}
OPERATOR_KEY, COMPUTER_KEY = secrets.token_hex(16), secrets.token_hex(16)


def start():
    settings = {
        "OPERATOR_NAME": OPERATOR["name"], "OPERATOR_PASSWORD": OPERATOR["password"],
        "OPERATOR_KEYS": f"{OPERATOR['name']}:{OPERATOR_KEY}", "COMPUTER_KEY": COMPUTER_KEY}
    process = subprocess.Popen(
        [os.environ["PROGRAM"]], env=os.environ | settings,
        stdout=subprocess.PIPE, stderr=open("server.log", "a"))
    assert process.stdout.readline(), "the server didn't start"
    return process


def restart():
    global server
    server.kill()
    server.wait()
    server = start()


def cpu_ticks():
    """The CPU time that the server has used, by Linux's count."""
    with open(f"/proc/{server.pid}/stat") as stat:
        user, system = stat.read().rsplit(")", 1)[1].split()[11:13]
    return int(user) + int(system)


def connect():
    return http.client.HTTPConnection("127.0.0.1", int(os.environ["PORT"]), timeout=60)


def call(method, path, token=None, body=None, status=200, connection=None):
    headers = {"content-type": "application/json"} if body else {}
    if token:
        headers["authorization"] = f"Bearer {token}"
    connection = connection or connect()
    connection.request(method, path, body and json.dumps(body), headers)
    reply = connection.getresponse()
    text = reply.read()
    assert reply.status == status, (method, path, reply.status, text)
    return json.loads(text) if text else None


def name(number):
    return f"m{number:031}"


def join(number):
    body = {"name": name(number), "password": "a long password"}
    return call("POST", "/join", body=body, status=201)["token"]


def wait_for_notice(token, level, prompt=lambda: None):
    deadline = time.monotonic() + 600
    while time.monotonic() < deadline:
        for notice in call("GET", "/me/notices", token)["items"]:
            if notice.get("level") == level:
                return notice
        prompt()
        time.sleep(0.2)
    raise AssertionError("no notice came")


def join_all(count):
    tokens = []
    with ThreadPoolExecutor(16) as pool:
        for first in range(0, count, SIGN_UPS_PER_START):
            tokens += pool.map(join, range(first, min(first + SIGN_UPS_PER_START, count)))
            restart()
    return tokens


def run(check):
    global server
    server = start()
    try:
        check()
    finally:
        server.kill()
        server.wait()
