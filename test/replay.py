#!/usr/bin/env python3
"""Follows the routes that the built program gives for random homes, as a crew would.

It knows only the JSON that went in and came out, so it covers what the proofs leave out: saving
the measurements, reading them back, and writing down each step.
"""
import math
import random
import sys
from collections import Counter

sys.dont_write_bytecode = True
from service import call, running

rng = random.Random(1)
DIRECTIONS = ["east_west", "north_south"]
DIMENSIONS = ["width", "depth", "height"]
SPANS = {"east_west": "east_west", "north_south": "north_south", "vertical": "height"}


def length(least, most):
    return rng.randrange(least, most + 1, 10)


def random_home():
    rooms = [{"name": f"room {n}", "east_west": length(1000, 4000), "north_south": length(1000, 4000),
              "height": length(2100, 2800)} for n in range(6)]
    places = ["truck"] + [room["name"] for room in rooms]
    links = [(rng.choice(["door", "hall", "stairs"]), places[n], rng.choice(places[:n])) for n in range(1, 7)]
    links += [("window", place, "truck") for place in rng.sample(places[1:], 3)]
    openings = [{"name": f"{kind} {n}", "kind": kind, "from": start, "to": end, "travel": rng.choice(DIRECTIONS),
                 "width": length(650, 1100), "height": length(1200, 2100)}
                for n, (kind, start, end) in enumerate(links)]
    rng.shuffle(rooms)
    return {"rooms": rooms, "openings": openings}


def random_item():
    size = {"width": length(700, 2200), "depth": length(500, 1000), "height": length(600, 1900)}
    parts = [{"name": f"part {n}", "size": {side: length(50, size[side]) for side in DIMENSIONS},
              "saves": {rng.choice(DIMENSIONS): length(50, 160)}} for n in range(rng.randrange(4))]
    spots = {end: {"room": f"room {rng.randrange(6)}", "width_runs": rng.choice(DIRECTIONS)} for end in ["from", "to"]}
    return {"name": "piece", "size": size, "keep_upright": rng.random() < 0.2, "parts": parts, **spots}


def standing(spot):
    level = ["width", "depth"] if spot["width_runs"] == "east_west" else ["depth", "width"]
    return spot["room"], dict(zip(SPANS, level + ["height"]))


def follow(home, clearance, load, place, held, keep_upright):
    """Checks each step. Returns where the load ends up, how it's held, and whether it was hoisted."""
    rooms = {room["name"]: room for room in home["rooms"]}
    openings = {opening["name"]: opening for opening in home["openings"]}
    size, was_hoisted = load["size"], False

    def check_position():
        assert sorted(held.values()) == sorted(DIMENSIONS)
        assert not keep_upright or held["vertical"] == "height"
        assert place == "truck" or all(size[held[axis]] + clearance <= rooms[place][SPANS[axis]] for axis in SPANS)

    check_position()
    for step in load["steps"]:
        if step["action"] == "turn":
            first, second = [axis for axis in SPANS if axis != step["about"]]
            assert step["room"] == place and step["held"] == {**held, first: held[second], second: held[first]}
            diagonal = math.hypot(size[held[first]], size[held[second]])
            assert diagonal + clearance <= min(rooms[place][SPANS[first]], rooms[place][SPANS[second]])
            held = step["held"]
        else:
            opening = openings[step["through"]]
            assert step["from"] == place and {place, step["to"]} == {opening["from"], opening["to"]}
            assert step["held"] == held
            [across] = [held[axis] for axis in DIRECTIONS if axis != opening["travel"]]
            assert step["spare_width"] == opening["width"] - size[across] >= clearance
            assert step["spare_height"] == opening["height"] - size[held["vertical"]] >= clearance
            place, was_hoisted = step["to"], was_hoisted or opening["kind"] == "window"
        check_position()
    return place, held, was_hoisted


def check_leg(home, clearance, item, leg, directions):
    if directions["verdict"] in ["stuck", "too_big_for_room"]:
        assert directions["loads"] == directions["remove"] == []
        return

    removed = [part for part in item["parts"] if part["name"] in directions["remove"]]
    body = {side: item["size"][side] - sum(part["saves"].get(side, 0) for part in removed) for side in DIMENSIONS}
    expected = [(item["name"], body)] + [(part["name"], part["size"]) for part in removed]
    assert [(load["name"], load["size"]) for load in directions["loads"]] == expected

    needs_hoist = False
    for index, load in enumerate(directions["loads"]):
        start = standing(item["from"]) if leg == "way_out" else ("truck", load["steps"][0]["held"])
        place, held, was_hoisted = follow(home, clearance, load, *start, item["keep_upright"] and index == 0)
        assert place == "truck" if leg == "way_out" else (place, held) == standing(item["to"])
        needs_hoist |= was_hoisted
    work = ["dismantle"] * bool(removed) + ["hoist"] * needs_hoist
    assert directions["verdict"] == ("_and_".join(work) or "carry")


with running():
    verdicts = Counter()
    for _ in range(25):
        clearance = rng.choice([0, 20, 50])
        move = "/moves/%d" % call("POST", "/moves", {"name": "random", "clearance": clearance})["id"]
        homes = {"way_out": random_home(), "way_in": random_home()}
        call("PUT", f"{move}/homes/old", homes["way_out"])
        call("PUT", f"{move}/homes/new", homes["way_in"])
        items = [random_item() for _ in range(20)]
        for item in items:
            call("POST", f"{move}/items", item)

        for item, line in zip(items, call("GET", f"{move}/report")["items"], strict=True):
            routes = call("GET", f"{move}/items/{line['id']}/routes")
            for leg, home in homes.items():
                assert line[leg] == {key: routes[leg][key] for key in ["verdict", "remove"]}
                check_leg(home, clearance, item, leg, routes[leg])
                verdicts[line[leg]["verdict"]] += 1

    print(dict(verdicts))
    assert len(verdicts) == 6, "the random homes should reach every verdict"
