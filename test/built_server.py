"""Starts the built server and calls it, for the scripts in this folder."""
import contextlib
import json
import os
import subprocess
import time
import urllib.request
import uuid

URL = os.environ["URL"]
PASSWORD = "a-long-enough-password"
client = urllib.request.build_opener(urllib.request.ProxyHandler({}), urllib.request.HTTPCookieProcessor())


@contextlib.contextmanager
def running(secretary="secretary@example.com"):
    """Signs in as the secretary, and kills the server at the end."""
    settings = {**os.environ, "ADMIN_EMAIL": secretary, "ADMIN_PASSWORD": PASSWORD}
    server = subprocess.Popen([os.environ["PROGRAM"]], env=settings)
    try:
        wait_until_healthy()
        sign_in(secretary)
        yield
    finally:
        server.kill()
        server.wait()


def wait_until_healthy():
    for _ in range(300):
        try:
            return client.open(f"{URL}/healthz", timeout=5).close()
        except OSError:
            time.sleep(0.1)
    raise SystemExit("The server didn't start.")


def sign_in(email):
    call("account/sign_in", email=email, password=PASSWORD)


def call(route, **arguments):
    headers = {"content-type": "application/json", "origin": URL, "idempotency-key": uuid.uuid4().hex}
    request = urllib.request.Request(f"{URL}/_calls/{route}", json.dumps(arguments).encode(), headers)
    with client.open(request, timeout=30) as reply:
        return json.loads(reply.read() or "null")


def houses(numbers):
    return [{"number": number} for number in numbers]
