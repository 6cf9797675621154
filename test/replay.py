#!/usr/bin/env python3
"""Follows the routes that the built program gives for random homes, as a crew would.

It knows only the JSON that went in and came out, so it covers what the proofs leave out: saving
the measurements, reading them back, and writing the replies. A plain model says which verdict is
due, which parts have to come off, and how few windows, pivots and steps each route can take.
"""
import random
import sys
from collections import Counter

sys.dont_write_bytecode = True
import model
from crew import follow, standing, turned
from drawing import ENDS, glaze, mark, narrow, random_move, soften, tighten, unplace
from model import DIMENSIONS
from service import call, running

# The checks of the answers have to hold for any seed. But whether the moves reach all that
# `check_reach` asks for depends on it, so a change to how they're drawn may call for another.
SEED = 1

# Each kind of move is the changes that are made to an ordinary one.
FIRM_MOVES = ([[]] * 25 + [[unplace, tighten]] * 25 + [[narrow]] * 25
              + [[mark], [narrow, mark], [narrow, glaze]] * 6 + [[glaze]] * 12)
SOFT_MOVES = [[soften], [soften, tighten], [narrow, soften]] * 5

HEADINGS = {"carry": ["carry"], "dismantle": ["dismantle", "dismantle_and_hoist"],
            "hoist": ["hoist", "dismantle_and_hoist"], "no_way": ["stuck", "too_big_for_room"],
            "unplaced": ["unplaced"]}
BEST_FIRST = ["carry", "dismantle", "hoist", "dismantle_and_hoist", "stuck"]


def check_leg(home, clearance, item, leg, directions):
    spot = item.get(ENDS[leg])
    verdict, removed, routes = model.answer(home, clearance, item, spot)
    assert directions["verdict"] == verdict, (directions, verdict, home, clearance, item)
    assert directions["remove"] == [part["name"] for part in removed]
    pivoted = {step["through"] for load in directions["loads"] for step in load["steps"] if step["action"] == "pivot"}
    assert directions["pivot_at"] == [opening["name"] for opening in home["openings"] if opening["name"] in pivoted]
    if not routes:
        assert directions["loads"] == []
        return

    expected = [(item["name"], model.body(item, removed))] + [(part["name"], part["size"]) for part in removed]
    assert [(load["name"], load["size"]) for load in directions["loads"]] == expected

    needs_hoist = False
    for index, load in enumerate(directions["loads"]):
        first = load["steps"][0]
        at_truck = turned(first["held"], first["about"]) if first["action"] == "pivot" else first["held"]
        start = standing(spot) if leg == "way_out" else ("truck", at_truck)
        place, held, hoists = follow(home, clearance, spot["room"], load, *start, item["keep_upright"] and index == 0)
        assert place == "truck" if leg == "way_out" else (place, held) == standing(spot)
        pivot_count = sum(step["action"] == "pivot" for step in load["steps"])
        assert (hoists, pivot_count, len(load["steps"])) == routes[index]
        needs_hoist |= hoists > 0
    work = ["dismantle"] * bool(removed) + ["hoist"] * needs_hoist
    assert directions["verdict"] == ("_and_".join(work) or "carry")


def check_move(move):
    """Returns the directions for each leg of each item, in order."""
    path = "/moves/%d" % call("POST", "/moves", {"name": "random", "clearance": move.clearance})["id"]
    call("PUT", f"{path}/homes/old", move.homes["way_out"])
    call("PUT", f"{path}/homes/new", move.homes["way_in"])
    for item in move.items:
        call("POST", f"{path}/items", item)

    report, legs = call("GET", f"{path}/report"), []
    for item, line in zip(move.items, report["items"], strict=True):
        routes = call("GET", f"{path}/items/{line['id']}/routes")
        assert routes["squash"] == {side: item.get("squash", {}).get(side, 0) for side in DIMENSIONS}
        for leg, home in move.homes.items():
            assert line[leg] == {key: routes[leg][key] for key in ["verdict", "remove", "pivot_at"]}
            check_leg(home, move.clearance, item, leg, routes[leg])
            legs.append(routes[leg])

    for leg, totals in [("way_out", report["old_home"]), ("way_in", report["new_home"])]:
        assert totals.pop("pivot") == sum(line[leg]["pivot_at"] != [] for line in report["items"])
        assert totals == {heading: sum(line[leg]["verdict"] in counted for line in report["items"])
                          for heading, counted in HEADINGS.items()}
    return legs


def check_soft_move(move):
    """Plans it without its squashes and then with them, and returns each leg's two sets of directions."""
    pairs = list(zip(check_move(move.without_squashes()), check_move(move), strict=True))
    for before, after in pairs:
        if after["verdict"] != before["verdict"]:
            assert BEST_FIRST.index(after["verdict"]) < BEST_FIRST.index(before["verdict"]), (before, after)
    return pairs


def check_reach(firm_legs, soft_pairs):
    """A failure here isn't a wrong answer. It means that the moves which were drawn leave something untried."""
    loads = [load for leg in firm_legs + [leg for pair in soft_pairs for leg in pair] for load in leg["loads"]]
    steps = [step for load in loads for step in load["steps"]]
    verdicts = Counter(leg["verdict"] for leg in firm_legs)
    helped = {before["verdict"] for before, after in soft_pairs if after["verdict"] != before["verdict"]}
    hoists = Counter(sum(step["say"].startswith("Hoist") for step in load["steps"]) for load in loads)
    poses = {(step.get("about"), *step["held"].values()) for step in steps if step["action"] != "pivot"}
    pivots = Counter((step["about"], step["room"] == step["from"]) for step in steps if step["action"] == "pivot")

    print(dict(verdicts), dict(pivots), dict(hoists))
    assert len(verdicts) == 7 and min(verdicts.values()) >= 20, "the random homes should reach every verdict"
    assert len(helped) == 4, "straps should spare some item each verdict that's worse than carry"
    assert hoists[2] >= 20, "some loads should have to be hoisted twice"
    assert len(poses) == 6 * 4, "they should reach each pose by a pass, and by a turn about each axis"
    assert len(pivots) == 3 * 2, "they should pivot about each axis, both into a turning room and out of one"


def main():
    rng = random.Random(SEED)
    with running():
        firm_legs = [leg for changes in FIRM_MOVES for leg in check_move(random_move(rng, changes))]
        soft_pairs = [pair for changes in SOFT_MOVES for pair in check_soft_move(random_move(rng, changes))]
    check_reach(firm_legs, soft_pairs)


main()
