#!/usr/bin/env python3
"""Runs the built server for a village of 4,000 subscribers, and kills it in the middle of a round."""
import json
import os
import subprocess
import time
import urllib.request
import uuid

URL = os.environ["URL"]
EMAIL, PASSWORD = "secretary@example.com", "a-long-enough-password"
STREETS, DOORS, EARLIER_ISSUES = 40, 100, 40
client = urllib.request.build_opener(urllib.request.ProxyHandler({}), urllib.request.HTTPCookieProcessor())


def start():
    settings = {**os.environ, "ADMIN_EMAIL": EMAIL, "ADMIN_PASSWORD": PASSWORD}
    server = subprocess.Popen([os.environ["PROGRAM"]], env=settings)
    for _ in range(300):
        try:
            client.open(f"{URL}/healthz", timeout=5).close()
            return server
        except OSError:
            time.sleep(0.1)
    server.kill()
    raise SystemExit("The server didn't start.")


def call(name, **arguments):
    headers = {"content-type": "application/json", "origin": URL, "idempotency-key": uuid.uuid4().hex}
    request = urllib.request.Request(f"{URL}/_calls/{name}", json.dumps(arguments).encode(), headers)
    with client.open(request, timeout=30) as reply:
        return json.loads(reply.read() or "null")


def open_round(title):
    return call("rounds/open", issue={"title": title, "due": "2999-01-01"})


def houses(numbers):
    return [{"number": number} for number in numbers]


def fill_village():
    lines = [f"{door} Street {street}, Mrs Ash" for street in range(STREETS) for door in range(1, DOORS + 1)]
    assert call("importing/add_list", text="\n".join(lines)) == STREETS * DOORS
    for issue in range(EARLIER_ISSUES):
        call("rounds/close", id=open_round(f"No. {issue}"))

    round_id = open_round("Spring")
    walk = {"side": "odd", "from": {"number": 3}, "to": {"number": 41}, "exceptions": houses([17])}
    doors = houses(number for number in range(3, 42, 2) if number != 17)
    for street in call("board/current")["streets"]:
        shown = {"houses": doors, "last_serial": street["last_serial"]}
        call("reports/add", round_id=round_id, street_id=street["id"], walk=walk, shown=shown, remark="")
        call("claims/add", round_id=round_id, street_id=street["id"], houses=houses([2, 4, 6]))


def check_village():
    statuses = [door["status"] for street in call("board/current")["streets"] for door in street["doors"]]
    counts = [statuses.count(status) for status in ("delivered", "claimed", "missed")]
    assert counts == [STREETS * 19, STREETS * 3, STREETS * 78], counts
    assert [issue["missed"] for issue in call("rounds/closed")] == [STREETS * DOORS] * EARLIER_ISSUES
    assert len(call("households/list")) == STREETS * DOORS


for stage in (fill_village, check_village):
    server = start()
    try:
        call("account/sign_in", email=EMAIL, password=PASSWORD)
        stage()
    finally:
        server.kill()
        server.wait()
