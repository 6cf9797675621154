"""Starts the built program, and calls it. The scripts beside this file share it."""
import contextlib
import json
import os
import secrets
import subprocess
import time
import urllib.error
import urllib.request

TOKEN = secrets.token_hex(16)


def call(method, path, body=None, expect=(200, 201, 204)):
    request = urllib.request.Request(
        os.environ["URL"] + path,
        method=method,
        data=None if body is None else json.dumps(body, ensure_ascii=False).encode(),
        headers={"authorization": f"Bearer {TOKEN}", "content-type": "application/json"},
    )
    try:
        reply = urllib.request.urlopen(request, timeout=150)
    except urllib.error.HTTPError as refusal:
        reply = refusal
    text = reply.read()
    assert reply.status in expect, (method, path, reply.status, text[:300])
    return json.loads(text) if text else None


@contextlib.contextmanager
def running():
    with open("server.log", "w") as log:
        server = subprocess.Popen([os.environ["PROGRAM"]], env={**os.environ, "ADMIN_TOKEN": TOKEN}, stderr=log)
    try:
        deadline = time.monotonic() + 60
        while True:
            try:
                call("GET", "/moves")
                break
            except OSError:
                assert server.poll() is None and time.monotonic() < deadline, "it didn't start"
                time.sleep(0.1)
        yield
    except BaseException:
        with open("server.log") as log:
            print("".join(log.readlines()[-20:]))
        raise
    finally:
        server.terminate()
        server.wait()
