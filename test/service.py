"""Starts the built program, and calls it. The scripts beside this file share it."""
import contextlib
import json
import os
import secrets
import subprocess
import time
import urllib.error
import urllib.request

TOKEN = secrets.token_hex(16)


def port_of(copy):
    return int(os.environ["PORT"]) + copy


def send(method, path, body=None, headers={}, copy=0):
    """Returns the reply, whatever its status. Each copy of the program has a number."""
    request = urllib.request.Request(
        f"http://127.0.0.1:{port_of(copy)}{path}",
        method=method,
        data=None if body is None else json.dumps(body, ensure_ascii=False).encode(),
        headers={"authorization": f"Bearer {TOKEN}", "content-type": "application/json", **headers},
    )
    try:
        return urllib.request.urlopen(request, timeout=150)
    except urllib.error.HTTPError as refusal:
        return refusal


def call(method, path, body=None, expect=(200, 201, 204), **options):
    reply = send(method, path, body, **options)
    text = reply.read()
    assert reply.status in expect, (method, path, reply.status, text[:300])
    return json.loads(text) if text else None


@contextlib.contextmanager
def running(copy=0):
    settings = {**os.environ, "ADMIN_TOKEN": TOKEN, "PORT": str(port_of(copy))}
    with open(f"server{copy}.log", "w") as log:
        server = subprocess.Popen([os.environ["PROGRAM"]], env=settings, stderr=log)
    try:
        deadline = time.monotonic() + 60
        while True:
            try:
                call("GET", "/moves", copy=copy)
                break
            except OSError:
                assert server.poll() is None and time.monotonic() < deadline, "it didn't start"
                time.sleep(0.1)
        yield
    except BaseException:
        with open(f"server{copy}.log") as log:
            print("".join(log.readlines()[-20:]))
        raise
    finally:
        server.terminate()
        server.wait()
