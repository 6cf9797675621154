#!/usr/bin/env python3
"""Races writes that have the same tag, through two copies of the built program on one database."""
import sys
from concurrent.futures import ThreadPoolExecutor

sys.dont_write_bytecode = True
from service import call, running, send

WRITERS, ROUNDS = 8, 15


def move(number):
    return {"name": "race", "clearance": number}


def survey(number):
    return {"rooms": [{"name": "lounge", "east_west": 4000, "north_south": 4000, "height": 2400}],
            "openings": [{"name": "front door", "kind": "door", "from": "lounge", "to": "truck",
                          "travel": "north_south", "width": 700 + number, "height": 1975}]}


def item(number):
    return {"name": f"chair {number}", "size": {"width": 850, "depth": 880, "height": 720},
            "from": {"room": "lounge", "width_runs": "east_west"}}


def race(path, bodies):
    [tag] = {send("GET", path, copy=copy).headers["etag"] for copy in [0, 1]}
    assert tag, f"{path} has no ETag"
    call("PUT", path, bodies[0], [412], headers={"if-match": ""})  # A scene's client can't send this.
    with ThreadPoolExecutor(WRITERS) as pool:
        statuses = list(pool.map(lambda n: send("PUT", path, bodies[n], {"if-match": tag}, n % 2).status, range(WRITERS)))
    assert statuses.count(412) == WRITERS - 1 and min(statuses) < 300, (path, statuses)

    # What's saved is the winner's, so sending that again changes nothing.
    saved = call("GET", path)
    call("PUT", path, bodies[statuses.index(min(statuses))])
    assert call("GET", path) == saved


def race_retries(path, body, key):
    """A retry gets the first answer and never 412, even if it overtakes the write that it repeats."""
    headers = {"if-match": send("GET", path).headers["etag"], "idempotency-key": key}
    with ThreadPoolExecutor(WRITERS) as pool:
        list(pool.map(lambda n: call("PUT", path, body, headers=headers, copy=n % 2), range(WRITERS)))


with running(0), running(1):
    path = "/moves/%d" % call("POST", "/moves", move(0))["id"]
    call("PUT", f"{path}/homes/old", survey(0))
    item_id = call("POST", f"{path}/items", item(0))["id"]
    for first in range(1, ROUNDS * WRITERS, WRITERS):
        for suffix, body in [("", move), ("/homes/old", survey), (f"/items/{item_id}", item)]:
            race(path + suffix, [body(first + n) for n in range(WRITERS)])
            race_retries(path + suffix, body(0), f"{first}{suffix}")
