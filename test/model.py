"""A slow, plain planner that works from the JSON of a survey and an item, as NOTES.md words it.

It shares nothing with the program. A position is a place's name, and which dimension runs along
each axis. It only searches outward, since the way in is the way out backward.
"""
from itertools import combinations

DIMENSIONS = ["width", "depth", "height"]


def standing(spot):
    level = ("width", "depth") if spot["width_runs"] == "east_west" else ("depth", "width")
    return spot["room"], level + ("height",)


def free_spans(home, clearance, place):
    [room] = [room for room in home["rooms"] if room["name"] == place]
    return [room[span] - clearance for span in ["east_west", "north_south", "height"]]


def fits(home, clearance, size, place, held):
    return place == "truck" or all(size[side] <= span for side, span in zip(held, free_spans(home, clearance, place)))


def neighbors(home, clearance, size, has_hoist, place, held):
    spans = free_spans(home, clearance, place)
    for first, second in combinations(range(3), 2):
        free = min(spans[first], spans[second])
        if free > 0 and size[held[first]] ** 2 + size[held[second]] ** 2 <= free ** 2:
            turned = list(held)
            turned[first], turned[second] = held[second], held[first]
            yield place, tuple(turned)

    for opening in home["openings"]:
        across = held[1 if opening["travel"] == "east_west" else 0]
        if size[across] + clearance > opening["width"] or size[held[2]] + clearance > opening["height"]:
            continue
        if has_hoist or opening["kind"] != "window":
            for near, far in [("from", "to"), ("to", "from")]:
                if opening[near] == place:
                    yield opening[far], held


def fewest_steps(home, clearance, spot, size, keep_upright, has_hoist):
    """Returns None if there's no route."""
    seen, edge, steps = set(), {standing(spot)}, 0
    while True:
        edge = {(place, held) for place, held in edge - seen
                if fits(home, 0 if place == spot["room"] else clearance, size, place, held)
                and (held[2] == "height" or not keep_upright)}
        if not edge:
            return None
        if any(place == "truck" for place, _ in edge):
            return steps
        seen |= edge
        edge = {after for at in edge for after in neighbors(home, clearance, size, has_hoist, *at)}
        steps += 1


def easiest(home, clearance, spot, size, keep_upright, may_hoist):
    """Returns whether a load is hoisted and how many steps it takes, or None if it can't go."""
    for has_hoist in [False, True] if may_hoist else [False]:
        if steps := fewest_steps(home, clearance, spot, size, keep_upright, has_hoist):
            return has_hoist, steps
    return None


def body(item, removed):
    kept = [part for part in item["parts"] if part not in removed]
    return {side: max([item["size"][side] - sum(part["saves"].get(side, 0) for part in removed)]
                      + [part["size"][side] for part in kept]) for side in DIMENSIONS}


def answer(home, clearance, item, spot):
    """Returns the verdict, the parts to remove, and what `easiest` says of the body and of each of those."""
    if spot is None:
        return "unplaced", [], []
    if not fits(home, 0, item["size"], *standing(spot)):
        return "too_big_for_room", [], []

    for may_hoist in [False, True]:
        # Counting up in binary tries the choices in order of preference, beginning with the intact piece.
        for choice in range(2 ** len(item["parts"])):
            removed = [part for index, part in enumerate(item["parts"]) if choice >> index & 1]
            loads = [(body(item, removed), item["keep_upright"])] + [(part["size"], False) for part in removed]
            routes = [easiest(home, clearance, spot, *load, may_hoist) for load in loads]
            if None not in routes:
                work = ["dismantle"] * bool(removed) + ["hoist"] * may_hoist
                return "_and_".join(work) or "carry", removed, routes
    return "stuck", [], []
