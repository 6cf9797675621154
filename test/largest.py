#!/usr/bin/env python3
"""Sends the largest move that the limits allow, laid out to make the planner do the most work."""
import sys
import time
from concurrent.futures import ThreadPoolExecutor

sys.dont_write_bytecode = True
from service import call, running, send

ROOMS, OPENINGS, ITEMS, PARTS = 100, 300, 500, 10
LEGS = ["way_out", "way_in"]
ALL_DISMANTLED_AND_HOISTED = {"carry": 0, "dismantle": ITEMS, "hoist": ITEMS, "no_way": 0, "unplaced": 0, "pivot": 0}


def name(kind, number):
    return f"{kind} {number} ".ljust(100, "\N{COUCH AND LAMP}")


def opening(number, kind, start, end, side):
    return {"name": name("opening", number), "kind": kind, "from": start, "to": end,
            "travel": "east_west", "width": side, "height": side}


def home():
    """A chain of rooms. It ends at a window, which a piece only passes with half of its parts off."""
    places = [name("room", number) for number in range(ROOMS)]
    rooms = [{"name": place, "east_west": 100_000, "north_south": 100_000, "height": 100_000, "no_turning": False}
             for place in places]
    places.append("truck")
    openings = [opening(0, "window", places[ROOMS - 1], "truck", 970)]
    for number in range(1, OPENINGS):
        at = number % (ROOMS - 1)
        openings.append(opening(number, "door", places[at], places[at + 1], 100_000))
    return {"rooms": rooms, "openings": openings}


def item(number):
    spot = {"room": name("room", 0), "width_runs": "east_west"}
    size = {"width": 1000 + number, "depth": 1000, "height": 1000}
    parts = [{"name": name("part", part), "size": {"width": 100, "depth": 100, "height": 100},
              "saves": {"depth": 10, "height": 10}} for part in range(PARTS)]
    return {"name": name("item", number), "size": size, "parts": parts, "from": spot, "to": spot}


def home_with_a_bend(start, end):
    """The chain's window now leads on to a low, narrow hall, which a long load only enters by a pivot.

    So every search, with or without a hoist, tries each pivot in the chain before it ends.
    """
    chain = [name("room", number) for number in range(1, ROOMS - 2)]
    yard, hall = name("room", ROOMS - 2), name("room", ROOMS - 1)
    rooms = home()["rooms"]
    rooms[-1].update(east_west=1600, height=1100)
    openings = [opening(0, "door", start, chain[0], 100_000), opening(1, "window", chain[-1], yard, 970),
                opening(2, "door", yard, hall, 1900), {**opening(3, "door", hall, end, 1100), "travel": "north_south"}]
    for number in range(len(openings), OPENINGS):
        at = number % (len(chain) - 1)
        openings.append(opening(number, "door", chain[at], chain[at + 1], 100_000))
    return {"rooms": rooms, "openings": openings}


def long_item(number):
    listed = item(number)
    for box in [listed, *listed["parts"]]:
        box["size"]["width"] = 2000 + number

    # The piece is only that size once it's strapped.
    squash = {side: 100_000 - length for side, length in listed["size"].items()}
    return {**listed, "size": dict.fromkeys(squash, 100_000), "squash": squash}


def save_unchanged(path, body):
    """Saves it again under its own tag, which a wrong one doesn't do."""
    call("PUT", path, body, [412], headers={"if-match": '"stale"'})
    call("PUT", path, body, headers={"if-match": send("GET", path).headers["etag"]})


def timed(path):
    began = time.monotonic()
    reply = call("GET", path)
    print(f"GET {path}: {time.monotonic() - began:.2f} s")
    return reply


def open_move(title, old_home, new_home):
    move = "/moves/%d" % call("POST", "/moves", {"name": title, "clearance": 20})["id"]
    call("PUT", f"{move}/homes/old", old_home)
    call("PUT", f"{move}/homes/new", new_home)
    return move


def first_item_of(move):
    return f"{move}/items/%d" % timed(f"{move}/items")["items"][0]["id"]


def check_largest_survey(move):
    """It reads back and is saved by its tag, but not with one more room or opening."""
    survey = home()
    assert timed(f"{move}/homes/new") == survey
    save_unchanged(f"{move}/homes/new", survey)
    for key in ["rooms", "openings"]:
        extra = {**survey[key][0], "name": "one too many"}
        assert call("PUT", f"{move}/homes/old", {**survey, key: survey[key] + [extra]}, [400])["field"] == key


def fill_list(move):
    """Four surveyors race for its last place, and just one of them gets it."""
    for number in range(ITEMS - 1):
        call("POST", f"{move}/items", item(number))
    with ThreadPoolExecutor(4) as pool:
        replies = list(pool.map(lambda _: call("POST", f"{move}/items", item(ITEMS), [201, 409]), range(4)))
    assert [reply.get("code") for reply in replies].count("too_many_items") == 3, replies


def check_full_list(move):
    """Its 409 comes before a saving that's larger than its part, and doesn't stop an item being replaced."""
    first_item, slip = first_item_of(move), item(ITEMS)
    slip["parts"][-1]["saves"]["height"] = 101
    assert call("POST", f"{move}/items", slip, [409])["code"] == "too_many_items"
    assert call("PUT", first_item, slip, [400])["field"] == f"parts[{PARTS - 1}].saves.height"
    save_unchanged(first_item, item(0))


def report_while_serving(move):
    """Returns the report. Others have to be served while it's worked out."""
    with ThreadPoolExecutor(1) as pool:
        pending, longest_wait = pool.submit(timed, f"{move}/report"), 0
        while not pending.done():
            began = time.monotonic()
            call("GET", move)
            longest_wait = max(longest_wait, time.monotonic() - began)
            time.sleep(0.05)
    print(f"the longest wait beside it: {longest_wait:.2f} s")
    assert longest_wait < 5
    return pending.result()


def check_most_dismantling(move):
    """Every item has half of its parts taken off, and crosses every room to be hoisted."""
    routes, report = timed(f"{first_item_of(move)}/routes"), report_while_serving(move)
    for leg in LEGS:
        assert [len(load["steps"]) for load in routes[leg]["loads"]] == [ROOMS] * 6
        assert all(line[leg]["remove"] == [name("part", part) for part in range(5)] for line in report["items"])
    assert report["old_home"] == report["new_home"] == ALL_DISMANTLED_AND_HOISTED


def check_most_pivoting(move):
    """This is the hardest report, since every search tries every pivot."""
    report = timed(f"{move}/report")
    assert report["old_home"] == report["new_home"] == {**ALL_DISMANTLED_AND_HOISTED, "pivot": ITEMS}
    for leg in LEGS:
        assert all(line[leg]["pivot_at"] == [name("opening", 2)] for line in report["items"])


def check_most_hoisting(move):
    """Makes every opening in the old home's chain a window, so that a route takes the most hoists."""
    survey = home()
    call("PUT", f"{move}/homes/old", {**survey, "openings": [{**way, "kind": "window"} for way in survey["openings"]]})
    body = timed(f"{first_item_of(move)}/routes")["way_out"]["loads"][0]
    assert sum(step["say"].startswith("Hoist") for step in body["steps"]) == ROOMS


def check_move_along_a_chain():
    move = open_move("largest", home(), home())
    check_largest_survey(move)
    fill_list(move)
    check_full_list(move)
    check_most_dismantling(move)
    call("DELETE", move)


def check_move_around_a_bend():
    start = name("room", 0)
    move = open_move("largest with pivots", home_with_a_bend(start, "truck"), home_with_a_bend("truck", start))
    for number in range(ITEMS):
        call("POST", f"{move}/items", long_item(number))
    check_most_pivoting(move)
    check_most_hoisting(move)
    call("DELETE", move)


with running():
    check_move_along_a_chain()
    check_move_around_a_bend()
