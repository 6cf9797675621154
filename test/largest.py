#!/usr/bin/env python3
"""Sends the largest move that the limits allow, laid out to make the planner do the most work."""
import sys
import time
from concurrent.futures import ThreadPoolExecutor

sys.dont_write_bytecode = True
from service import call, running, send

ROOMS, OPENINGS, ITEMS, PARTS = 100, 300, 500, 10


def name(kind, number):
    return f"{kind} {number} ".ljust(100, "\N{COUCH AND LAMP}")


def opening(number, kind, start, end, side):
    return {"name": name("opening", number), "kind": kind, "from": start, "to": end,
            "travel": "east_west", "width": side, "height": side}


def home():
    """A chain of rooms. It ends at a window, which a piece only passes with half of its parts off."""
    places = [name("room", number) for number in range(ROOMS)]
    rooms = [{"name": place, "east_west": 100_000, "north_south": 100_000, "height": 100_000, "no_turning": False}
             for place in places]
    places.append("truck")
    openings = [opening(0, "window", places[ROOMS - 1], "truck", 970)]
    for number in range(1, OPENINGS):
        at = number % (ROOMS - 1)
        openings.append(opening(number, "door", places[at], places[at + 1], 100_000))
    return {"rooms": rooms, "openings": openings}


def item(number):
    spot = {"room": name("room", 0), "width_runs": "east_west"}
    size = {"width": 1000 + number, "depth": 1000, "height": 1000}
    parts = [{"name": name("part", part), "size": {"width": 100, "depth": 100, "height": 100},
              "saves": {"depth": 10, "height": 10}} for part in range(PARTS)]
    return {"name": name("item", number), "size": size, "parts": parts, "from": spot, "to": spot}


def home_with_a_bend(start, end):
    """The chain's window now leads on to a low, narrow hall, which a long load only enters by a pivot.

    So every search, with or without a hoist, tries each pivot in the chain before it ends.
    """
    chain = [name("room", number) for number in range(1, ROOMS - 2)]
    yard, hall = name("room", ROOMS - 2), name("room", ROOMS - 1)
    rooms = home()["rooms"]
    rooms[-1].update(east_west=1600, height=1100)
    openings = [opening(0, "door", start, chain[0], 100_000), opening(1, "window", chain[-1], yard, 970),
                opening(2, "door", yard, hall, 1900), {**opening(3, "door", hall, end, 1100), "travel": "north_south"}]
    for number in range(len(openings), OPENINGS):
        at = number % (len(chain) - 1)
        openings.append(opening(number, "door", chain[at], chain[at + 1], 100_000))
    return {"rooms": rooms, "openings": openings}


def long_item(number):
    listed = item(number)
    for box in [listed, *listed["parts"]]:
        box["size"]["width"] = 2000 + number

    # The piece is only that size once it's strapped.
    squash = {side: 100_000 - length for side, length in listed["size"].items()}
    return {**listed, "size": dict.fromkeys(squash, 100_000), "squash": squash}


def save_unchanged(path, body):
    """Saves it again under its own tag, which a wrong one doesn't do."""
    call("PUT", path, body, [412], headers={"if-match": '"stale"'})
    call("PUT", path, body, headers={"if-match": send("GET", path).headers["etag"]})


def timed(path):
    began = time.monotonic()
    reply = call("GET", path)
    print(f"GET {path}: {time.monotonic() - began:.2f} s")
    return reply


with running():
    move = "/moves/%d" % call("POST", "/moves", {"name": "largest", "clearance": 20})["id"]
    survey = home()
    for which in ["old", "new"]:
        call("PUT", f"{move}/homes/{which}", survey)
    assert timed(f"{move}/homes/new") == survey
    save_unchanged(f"{move}/homes/new", survey)
    for key in ["rooms", "openings"]:
        extra = {**survey[key][0], "name": "one too many"}
        assert call("PUT", f"{move}/homes/old", {**survey, key: survey[key] + [extra]}, [400])["field"] == key

    for number in range(ITEMS - 1):
        call("POST", f"{move}/items", item(number))

    # Four surveyors race for the last place on the list.
    with ThreadPoolExecutor(4) as pool:
        replies = list(pool.map(lambda _: call("POST", f"{move}/items", item(ITEMS), [201, 409]), range(4)))
    assert [reply.get("code") for reply in replies].count("too_many_items") == 3, replies

    # A full list is reported before a saving that's larger than its part.
    slip = item(ITEMS)
    slip["parts"][-1]["saves"]["height"] = 101
    assert call("POST", f"{move}/items", slip, [409])["code"] == "too_many_items"

    first = timed(f"{move}/items")["items"][0]
    assert call("PUT", f"{move}/items/{first['id']}", slip, [400])["field"] == f"parts[{PARTS - 1}].saves.height"
    save_unchanged(f"{move}/items/{first['id']}", item(0))
    routes = timed(f"{move}/items/{first['id']}/routes")

    # Others are still served while the report is worked out.
    with ThreadPoolExecutor(1) as pool:
        pending, longest_wait = pool.submit(timed, f"{move}/report"), 0
        while not pending.done():
            began = time.monotonic()
            call("GET", move)
            longest_wait = max(longest_wait, time.monotonic() - began)
            time.sleep(0.05)
    report = pending.result()
    print(f"the longest wait beside it: {longest_wait:.2f} s")
    assert longest_wait < 5

    for leg in ["way_out", "way_in"]:
        assert [len(load["steps"]) for load in routes[leg]["loads"]] == [ROOMS] * 6
        assert all(line[leg]["remove"] == [name("part", part) for part in range(5)] for line in report["items"])
    totals = {"carry": 0, "dismantle": ITEMS, "hoist": ITEMS, "no_way": 0, "unplaced": 0, "pivot": 0}
    assert report["old_home"] == report["new_home"] == totals
    call("DELETE", move)

    move = "/moves/%d" % call("POST", "/moves", {"name": "largest with pivots", "clearance": 20})["id"]
    call("PUT", f"{move}/homes/old", home_with_a_bend(name("room", 0), "truck"))
    call("PUT", f"{move}/homes/new", home_with_a_bend("truck", name("room", 0)))
    for number in range(ITEMS):
        call("POST", f"{move}/items", long_item(number))

    report = timed(f"{move}/report")
    assert report["old_home"] == report["new_home"] == {**totals, "pivot": ITEMS}
    for leg in ["way_out", "way_in"]:
        assert all(line[leg]["pivot_at"] == [name("opening", 2)] for line in report["items"])

    # Every opening in the chain is a window now, so that a route takes the most hoists.
    glazed = {**survey, "openings": [{**way, "kind": "window"} for way in survey["openings"]]}
    call("PUT", f"{move}/homes/old", glazed)
    body = timed(f"{move}/items/{report['items'][0]['id']}/routes")["way_out"]["loads"][0]
    assert sum(step["say"].startswith("Hoist") for step in body["steps"]) == ROOMS
    call("DELETE", move)
