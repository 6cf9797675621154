#!/usr/bin/env python3
"""Follows the routes that the built program gives for random homes, as a crew would.

It knows only the JSON that went in and came out, so it covers what the proofs leave out: saving
the measurements, reading them back, and writing the replies. A plain model says which verdict is
due, which parts have to come off, and how few windows, pivots and steps each route can take.
"""
import math
import random
import re
import sys
from collections import Counter
from itertools import product

sys.dont_write_bytecode = True
import model
from service import call, running

rng = random.Random(1)
sayings, pivots_made, hoists_made = Counter(), Counter(), Counter()
DIRECTIONS = ["east_west", "north_south"]
DIMENSIONS = ["width", "depth", "height"]
SPANS = {"east_west": "east_west", "north_south": "north_south", "vertical": "height"}
POINTS_UP = {"upright": "height", "on its back": "depth", "on its end": "width"}
ENDS = {"way_out": "from", "way_in": "to"}
HEADINGS = {"carry": ["carry"], "dismantle": ["dismantle", "dismantle_and_hoist"],
            "hoist": ["hoist", "dismantle_and_hoist"], "no_way": ["stuck", "too_big_for_room"],
            "unplaced": ["unplaced"]}

BEST_FIRST = ["carry", "dismantle", "hoist", "dismantle_and_hoist", "stuck"]


def length(least, most):
    return rng.randrange(least, most + 1, 10)


def random_home():
    rooms = [{"name": f"room {n}", "east_west": length(1000, 4000), "north_south": length(1000, 4000),
              "height": length(2100, 2800)} for n in range(6)]
    places = ["truck"] + [room["name"] for room in rooms]
    links = [(rng.choice(["door", "hall", "stairs"]), places[n], rng.choice(places[:n])) for n in range(1, 7)]
    links += [("window", place, "truck") for place in rng.sample(places[1:], 3)]
    openings = [{"name": f"{kind} {n}", "kind": kind, "from": start, "to": end, "travel": rng.choice(DIRECTIONS),
                 "width": length(650, 1100), "height": length(1200, 2100)}
                for n, (kind, start, end) in enumerate(links)]
    rng.shuffle(rooms)
    return {"rooms": rooms, "openings": openings}


def random_item():
    size = {"width": length(700, 2200), "depth": length(500, 1000), "height": length(600, 1900)}
    parts = [{"name": f"part {n}", "size": {side: length(50, size[side]) for side in DIMENSIONS},
              "saves": {rng.choice(DIMENSIONS): length(50, 160)}} for n in range(rng.randrange(4))]
    for part in parts:  # One that saves more than its own size would be refused.
        part["size"].update({side: max(part["size"][side], saved) for side, saved in part["saves"].items()})
    spots = {end: {"room": f"room {rng.randrange(6)}", "width_runs": rng.choice(DIRECTIONS)} for end in ["from", "to"]}
    return {"name": "piece", "size": size, "keep_upright": rng.random() < 0.2, "parts": parts, **spots}


def narrow(homes, items):
    """Makes most rooms into narrow halls or small landings, and the items long and thin, so that many pivot."""
    for home in homes:
        for room in home["rooms"][2:]:
            room[rng.choice(DIRECTIONS)] = length(800, 1300)
    for item in items:
        item["size"] = {"width": length(1200, 2100), "depth": length(250, 500), "height": length(400, 900)}
        item["parts"] = [{"name": "end", "size": {**item["size"], "width": 300}, "saves": {"width": length(50, 300)}}]


def mark(home):
    for room in home["rooms"]:
        room["no_turning"] = rng.random() < 1 / 3


def glaze(home):
    """Puts the rooms in a row. Each opening leads one or two places nearer to the truck, and half are windows."""
    places = ["truck"] + [room["name"] for room in home["rooms"]]
    home["openings"] = [{"name": f"way {at} {before}", "kind": rng.choice(["door", "window"]), "from": places[at],
                         "to": places[before], "travel": rng.choice(DIRECTIONS), "width": length(650, 1500),
                         "height": length(1500, 2100)}
                        for at in range(1, len(places)) for before in range(max(at - 2, 0), at)]


def soften(item):
    """Gives the item a squash in one to three dimensions, which leaves something with every part off."""
    bare = model.body(item, item["parts"])
    sides = rng.sample(DIMENSIONS, rng.randint(1, 3))
    return {**item, "squash": {side: rng.randrange(min(bare[side], 300)) for side in sides}}


def tighten(home, clearance, items, end):
    """Makes some of the home's lengths an exact fit for an item, or a millimeter either side of one."""
    for room in home["rooms"]:
        here = [item for item in items if item.get(end, {}).get("room") == room["name"]]
        if here:
            item, axis = rng.choice(here), rng.choice(list(SPANS))
            needed = item["size"][standing(item[end])[1][axis]]
            room[SPANS[axis]] = needed + rng.choice([0, clearance]) + rng.choice([-1, 0, 1])
    for opening in home["openings"]:
        item = rng.choice(items)
        size = model.body(item, [part for part in item["parts"] if rng.random() < 0.5])
        opening["width"] = min(size.values()) + clearance + rng.choice([-1, 0, 1])


def standing(spot):
    place, held = model.standing(spot)
    return place, dict(zip(SPANS, held))


def held_as(known):
    """Two of the axes settle the third."""
    [axis], [side] = set(SPANS) - set(known), set(DIMENSIONS) - set(known.values())
    return {**known, axis: side}


def understood(say, openings, held):
    """Returns what a crew would do who heard only this sentence, with the load held as it is now."""
    if words := re.fullmatch(r"In (.+), (?:swing it a quarter turn|tip it until it's (.+)), "
                             r"with its (\w+) running east-west\.", say):
        room, way_up, east_west = words.groups()
        after = held_as({"east_west": east_west, "vertical": POINTS_UP[way_up] if way_up else held["vertical"]})
        [about] = [axis for axis in SPANS if after[axis] == held[axis]]
        assert (about != "vertical") == bool(way_up), say
        return {"action": "turn", "room": room, "about": about, "held": after}

    if words := re.fullmatch(r"Pivot it through (.+) to (.+): (swing|tip) it in (.+) as it (goes in|comes out)\. "
                             r"In the opening it's (.+), with its (\w+) across\. "
                             r"It ends up (.+), with its (\w+) running east-west\.", say):
        through, to, motion, room, moment, lies, across, way_up, east_west = words.groups()
        [crossing] = [axis for axis in DIRECTIONS if axis != openings[through]["travel"]]
        after = held_as({"east_west": east_west, "vertical": POINTS_UP[way_up]})
        assert (moment == "comes out") == (room == to), say
        assert held_as({crossing: across, "vertical": POINTS_UP[lies]}) == (held if room == to else after), say
        about = "vertical" if motion == "swing" else crossing
        return {"action": "pivot", "through": through, "to": to, "room": room, "about": about, "held": after}

    verb, way_up, through, to, across = re.fullmatch(
        r"(Carry|Hoist) it (.+) through (.+) to (.+), with its (\w+) across the opening\.", say).groups()
    assert (verb == "Hoist") == (openings[through]["kind"] == "window"), say
    [axis] = [axis for axis in DIRECTIONS if axis != openings[through]["travel"]]
    after = held_as({axis: across, "vertical": POINTS_UP[way_up]})
    return {"action": "pass", "through": through, "to": to, "held": after}


def turned(held, about):
    first, second = [axis for axis in SPANS if axis != about]
    return {**held, first: held[second], second: held[first]}


def check_pivot(rooms, opening, clearance, size, step, lying):
    """Moves the load around the bend a degree at a time, and measures what's spare, without the planner's rule.

    Points are measured from the outside of the bend: x from the turning room's far wall, and y from the floor
    or from the side of the opening. The load keeps a corner on each of those.
    """
    along = opening["travel"]
    [crosswise] = set(SPANS) - {along, step["about"]}
    long, thick = size[lying[along]], size[lying[crosswise]]
    depth, breadth = (rooms[step["room"]][SPANS[axis]] for axis in [along, crosswise])
    mouth = min([opening["height" if crosswise == "vertical" else "width"]]
                + [rooms[side][SPANS[crosswise]] for side in {step["from"], step["to"]} - {"truck"}])
    side_wall = breadth if crosswise == "vertical" else mouth + (breadth - mouth) / 2
    for degrees in range(91):
        cos, sin = math.cos(math.radians(degrees)), math.sin(math.radians(degrees))
        for back in [long * n / 50 for n in range(51)]:  # These points are on the face that's inside the bend.
            x, y = back * cos + thick * sin, (long - back) * sin + thick * cos
            assert max(depth - x, mouth - y) >= clearance - 1e-6 and side_wall - y >= clearance - 1e-6, step


def follow(home, clearance, own_room, load, place, held, keep_upright):
    """Checks each step. Returns where the load ends up, how it's held, and how often it was hoisted."""
    rooms = {room["name"]: room for room in home["rooms"]}
    openings = {opening["name"]: opening for opening in home["openings"]}
    size, hoists = load["size"], 0

    def check_position():
        assert sorted(held.values()) == sorted(DIMENSIONS)
        assert not keep_upright or held["vertical"] == "height"
        slack = 0 if place == own_room else clearance
        assert place == "truck" or all(size[held[axis]] + slack <= rooms[place][SPANS[axis]] for axis in SPANS)

    check_position()
    for step in load["steps"]:
        heard = understood(step["say"], openings, held)
        assert heard == {key: step[key] for key in heard}, step
        sayings[step["action"], step.get("about"), *step["held"].values()] += 1
        assert step["action"] == "pass" or not rooms[step["room"]].get("no_turning"), step
        if step["action"] == "turn":
            first, second = [axis for axis in SPANS if axis != step["about"]]
            assert step["room"] == place and step["held"] == turned(held, step["about"])
            diagonal = math.hypot(size[held[first]], size[held[second]])
            assert diagonal + clearance <= min(rooms[place][SPANS[first]], rooms[place][SPANS[second]])
            held = step["held"]
        else:
            opening = openings[step["through"]]
            assert step["from"] == place and {place, step["to"]} == {opening["from"], opening["to"]}
            lying = held
            if step["action"] == "pivot":
                assert opening["kind"] != "window" and step["room"] in {place, step["to"]} - {"truck"}
                lying, held = held if step["room"] == step["to"] else step["held"], turned(held, step["about"])
                check_pivot(rooms, opening, clearance, size, step, lying)
                pivots_made[step["about"], step["room"] == place] += 1
            assert step["held"] == held
            [across] = [lying[axis] for axis in DIRECTIONS if axis != opening["travel"]]
            assert step["spare_width"] == opening["width"] - size[across] >= clearance
            assert step["spare_height"] == opening["height"] - size[lying["vertical"]] >= clearance
            place, hoists = step["to"], hoists + (opening["kind"] == "window")
        check_position()
    return place, held, hoists


def check_leg(home, clearance, item, leg, directions):
    spot = item.get(ENDS[leg])
    verdict, removed, routes = model.answer(home, clearance, item, spot)
    assert directions["verdict"] == verdict, (directions, verdict, home, clearance, item)
    assert directions["remove"] == [part["name"] for part in removed]
    pivoted = {step["through"] for load in directions["loads"] for step in load["steps"] if step["action"] == "pivot"}
    assert directions["pivot_at"] == [opening["name"] for opening in home["openings"] if opening["name"] in pivoted]
    if not routes:
        assert directions["loads"] == []
        return

    expected = [(item["name"], model.body(item, removed))] + [(part["name"], part["size"]) for part in removed]
    assert [(load["name"], load["size"]) for load in directions["loads"]] == expected

    needs_hoist = False
    for index, load in enumerate(directions["loads"]):
        first = load["steps"][0]
        at_truck = turned(first["held"], first["about"]) if first["action"] == "pivot" else first["held"]
        start = standing(spot) if leg == "way_out" else ("truck", at_truck)
        place, held, hoists = follow(home, clearance, spot["room"], load, *start, item["keep_upright"] and index == 0)
        assert place == "truck" if leg == "way_out" else (place, held) == standing(spot)
        pivot_count = sum(step["action"] == "pivot" for step in load["steps"])
        assert (hoists, pivot_count, len(load["steps"])) == routes[index]
        needs_hoist |= hoists > 0
        hoists_made[hoists] += 1
    work = ["dismantle"] * bool(removed) + ["hoist"] * needs_hoist
    assert directions["verdict"] == ("_and_".join(work) or "carry")


def check_move(clearance, homes, items):
    """Returns each item's two verdicts, in order."""
    move = "/moves/%d" % call("POST", "/moves", {"name": "random", "clearance": clearance})["id"]
    call("PUT", f"{move}/homes/old", homes["way_out"])
    call("PUT", f"{move}/homes/new", homes["way_in"])
    for item in items:
        call("POST", f"{move}/items", item)

    report = call("GET", f"{move}/report")
    for item, line in zip(items, report["items"], strict=True):
        routes = call("GET", f"{move}/items/{line['id']}/routes")
        assert routes["squash"] == {side: item.get("squash", {}).get(side, 0) for side in DIMENSIONS}
        for leg, home in homes.items():
            assert line[leg] == {key: routes[leg][key] for key in ["verdict", "remove", "pivot_at"]}
            check_leg(home, clearance, item, leg, routes[leg])

    for leg, totals in [("way_out", report["old_home"]), ("way_in", report["new_home"])]:
        assert totals.pop("pivot") == sum(line[leg]["pivot_at"] != [] for line in report["items"])
        assert totals == {heading: sum(line[leg]["verdict"] in counted for line in report["items"])
                          for heading, counted in HEADINGS.items()}
    return [line[leg]["verdict"] for line in report["items"] for leg in homes]


with running():
    verdicts = Counter()
    for is_tight in [False] * 25 + [True] * 25:
        clearance = rng.choice([0, 20, 50])
        homes = {"way_out": random_home(), "way_in": random_home()}
        items = [random_item() for _ in range(20)]
        if is_tight:
            del rng.choice(items)["to"]
            for leg, home in homes.items():
                tighten(home, clearance, items, ENDS[leg])
        verdicts.update(check_move(clearance, homes, items))

    for _ in range(25):
        clearance = rng.choice([0, 20, 50])
        homes = {"way_out": random_home(), "way_in": random_home()}
        items = [random_item() for _ in range(20)]
        narrow(homes.values(), items)
        verdicts.update(check_move(clearance, homes, items))

    # Each item is listed twice, first without a squash and then with one.
    helped = Counter()
    for kind in ["plain", "tight", "narrow"] * 5:
        clearance = rng.choice([0, 20, 50])
        homes = {"way_out": random_home(), "way_in": random_home()}
        items = [random_item() for _ in range(20)]
        if kind == "narrow":
            narrow(homes.values(), items)
        soft = [soften(item) for item in items]
        if kind == "tight":
            for leg, home in homes.items():
                tighten(home, clearance, soft, ENDS[leg])
        for before, after in zip(check_move(clearance, homes, items), check_move(clearance, homes, soft), strict=True):
            if after != before:
                assert BEST_FIRST.index(after) < BEST_FIRST.index(before), (before, after)
                helped[before] += 1
    assert len(helped) == 4, "straps should spare some item each verdict that's worse than carry"

    for kind, change in list(product(["plain", "narrow"], [mark, glaze])) * 6:
        homes = {"way_out": random_home(), "way_in": random_home()}
        items = [random_item() for _ in range(20)]
        if kind == "narrow":
            narrow(homes.values(), items)
        for home in homes.values():
            change(home)
        verdicts.update(check_move(rng.choice([0, 20, 50]), homes, items))
    assert hoists_made[2] >= 20, "some loads should have to be hoisted twice"

    print(dict(verdicts), dict(pivots_made), dict(hoists_made))
    assert len(verdicts) == 7 and min(verdicts.values()) >= 20, "the random homes should reach every verdict"
    assert sum(action != "pivot" for action, *_ in sayings) == 6 * 4, \
        "they should reach each pose by a pass, and by a turn about each axis"
    assert len(pivots_made) == 3 * 2, "they should pivot about each axis, both into a turning room and out of one"
