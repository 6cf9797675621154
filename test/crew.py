"""Follows a load's route by its sentences alone, as a crew would, and measures each step."""
import math
import re

import model
from model import DIMENSIONS

DIRECTIONS = ["east_west", "north_south"]
SPANS = {"east_west": "east_west", "north_south": "north_south", "vertical": "height"}
POINTS_UP = {"upright": "height", "on its back": "depth", "on its end": "width"}


def standing(spot):
    place, held = model.standing(spot)
    return place, dict(zip(SPANS, held))


def held_as(known):
    """Two of the axes settle the third."""
    [axis], [side] = set(SPANS) - set(known), set(DIMENSIONS) - set(known.values())
    return {**known, axis: side}


def understood(say, openings, held):
    """Returns what a crew would do who heard only this sentence, with the load held as it is now."""
    if words := re.fullmatch(r"In (.+), (?:swing it a quarter turn|tip it until it's (.+)), "
                             r"with its (\w+) running east-west\.", say):
        room, way_up, east_west = words.groups()
        after = held_as({"east_west": east_west, "vertical": POINTS_UP[way_up] if way_up else held["vertical"]})
        [about] = [axis for axis in SPANS if after[axis] == held[axis]]
        assert (about != "vertical") == bool(way_up), say
        return {"action": "turn", "room": room, "about": about, "held": after}

    if words := re.fullmatch(r"Pivot it through (.+) to (.+): (swing|tip) it in (.+) as it (goes in|comes out)\. "
                             r"In the opening it's (.+), with its (\w+) across\. "
                             r"It ends up (.+), with its (\w+) running east-west\.", say):
        through, to, motion, room, moment, lies, across, way_up, east_west = words.groups()
        [crossing] = [axis for axis in DIRECTIONS if axis != openings[through]["travel"]]
        after = held_as({"east_west": east_west, "vertical": POINTS_UP[way_up]})
        assert (moment == "comes out") == (room == to), say
        assert held_as({crossing: across, "vertical": POINTS_UP[lies]}) == (held if room == to else after), say
        about = "vertical" if motion == "swing" else crossing
        return {"action": "pivot", "through": through, "to": to, "room": room, "about": about, "held": after}

    verb, way_up, through, to, across = re.fullmatch(
        r"(Carry|Hoist) it (.+) through (.+) to (.+), with its (\w+) across the opening\.", say).groups()
    assert (verb == "Hoist") == (openings[through]["kind"] == "window"), say
    [axis] = [axis for axis in DIRECTIONS if axis != openings[through]["travel"]]
    after = held_as({axis: across, "vertical": POINTS_UP[way_up]})
    return {"action": "pass", "through": through, "to": to, "held": after}


def turned(held, about):
    first, second = [axis for axis in SPANS if axis != about]
    return {**held, first: held[second], second: held[first]}


def check_pivot(rooms, opening, clearance, size, step, lying):
    """Moves the load around the bend a degree at a time, and measures what's spare, without the planner's rule.

    Points are measured from the outside of the bend: x from the turning room's far wall, and y from the floor
    or from the side of the opening. The load keeps a corner on each of those.
    """
    along = opening["travel"]
    [crosswise] = set(SPANS) - {along, step["about"]}
    long, thick = size[lying[along]], size[lying[crosswise]]
    depth, breadth = (rooms[step["room"]][SPANS[axis]] for axis in [along, crosswise])
    mouth = min([opening["height" if crosswise == "vertical" else "width"]]
                + [rooms[side][SPANS[crosswise]] for side in {step["from"], step["to"]} - {"truck"}])
    side_wall = breadth if crosswise == "vertical" else mouth + (breadth - mouth) / 2
    for degrees in range(91):
        cos, sin = math.cos(math.radians(degrees)), math.sin(math.radians(degrees))
        for back in [long * n / 50 for n in range(51)]:  # These points are on the face that's inside the bend.
            x, y = back * cos + thick * sin, (long - back) * sin + thick * cos
            assert max(depth - x, mouth - y) >= clearance - 1e-6 and side_wall - y >= clearance - 1e-6, step


def follow(home, clearance, own_room, load, place, held, keep_upright):
    """Checks each step. Returns where the load ends up, how it's held, and how often it was hoisted."""
    rooms = {room["name"]: room for room in home["rooms"]}
    openings = {opening["name"]: opening for opening in home["openings"]}
    size, hoists = load["size"], 0

    def check_position():
        assert sorted(held.values()) == sorted(DIMENSIONS)
        assert not keep_upright or held["vertical"] == "height"
        slack = 0 if place == own_room else clearance
        assert place == "truck" or all(size[held[axis]] + slack <= rooms[place][SPANS[axis]] for axis in SPANS)

    check_position()
    for step in load["steps"]:
        heard = understood(step["say"], openings, held)
        assert heard == {key: step[key] for key in heard}, step
        assert step["action"] == "pass" or not rooms[step["room"]].get("no_turning"), step
        if step["action"] == "turn":
            first, second = [axis for axis in SPANS if axis != step["about"]]
            assert step["room"] == place and step["held"] == turned(held, step["about"])
            diagonal = math.hypot(size[held[first]], size[held[second]])
            assert diagonal + clearance <= min(rooms[place][SPANS[first]], rooms[place][SPANS[second]])
            held = step["held"]
        else:
            opening = openings[step["through"]]
            assert step["from"] == place and {place, step["to"]} == {opening["from"], opening["to"]}
            lying = held
            if step["action"] == "pivot":
                assert opening["kind"] != "window" and step["room"] in {place, step["to"]} - {"truck"}
                lying, held = held if step["room"] == step["to"] else step["held"], turned(held, step["about"])
                check_pivot(rooms, opening, clearance, size, step, lying)
            assert step["held"] == held
            [across] = [lying[axis] for axis in DIRECTIONS if axis != opening["travel"]]
            assert step["spare_width"] == opening["width"] - size[across] >= clearance
            assert step["spare_height"] == opening["height"] - size[lying["vertical"]] >= clearance
            place, hoists = step["to"], hoists + (opening["kind"] == "window")
        check_position()
    return place, held, hoists
