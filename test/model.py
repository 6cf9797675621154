"""A slow, plain planner that works from the JSON of a survey and an item, as README.md and NOTES.md word it.

It shares nothing with the program. A position is a place's name, and which dimension runs along
each axis. It only searches outward, since the way in is the way out backward.
"""
from fractions import Fraction
from itertools import combinations

DIMENSIONS = ["width", "depth", "height"]


def standing(spot):
    level = ("width", "depth") if spot["width_runs"] == "east_west" else ("depth", "width")
    return spot["room"], level + ("height",)


def free_spans(home, clearance, place):
    [room] = [room for room in home["rooms"] if room["name"] == place]
    return [room[span] - clearance for span in ["east_west", "north_south", "height"]]


def is_marked(home, place):
    return any(room["name"] == place and room.get("no_turning") for room in home["rooms"])


def fits(home, clearance, size, place, held):
    return place == "truck" or all(size[side] <= span for side, span in zip(held, free_spans(home, clearance, place)))


def swapped(held, first, second):
    turned = list(held)
    turned[first], turned[second] = held[second], held[first]
    return tuple(turned)


def passes(opening, clearance, size, held):
    across = held[1 if opening["travel"] == "east_west" else 0]
    return size[across] + clearance <= opening["width"] and size[held[2]] + clearance <= opening["height"]


def pivots(home, clearance, size, opening, straight_side, turning_room, held, along, crosswise):
    """`held` is how the load is held in the opening. Its lengths on the last two axes change places."""
    if opening["kind"] == "window" or turning_room == "truck" or not passes(opening, clearance, size, held):
        return False
    if is_marked(home, turning_room):
        return False
    length, thickness = size[held[along]], size[held[crosswise]]
    reach, sweep = (free_spans(home, clearance, turning_room)[axis] for axis in [along, crosswise])
    gap = min([opening["height" if crosswise == 2 else "width"] - clearance]
              + [free_spans(home, clearance, side)[crosswise] for side in {straight_side, turning_room} - {"truck"}])
    return (thickness <= gap and thickness <= reach
            and length + 2 * thickness <= max(gap, reach) + Fraction("1.8") * min(gap, reach)
            and length ** 2 + thickness ** 2 <= (sweep if crosswise == 2 else Fraction(sweep + gap, 2)) ** 2)


def neighbors(home, clearance, size, has_hoist, place, held):
    """Yields each position that's a step away, and whether that step is a hoist, and whether it's a pivot."""
    spans = free_spans(home, clearance, place)
    for first, second in combinations(range(3), 2):
        free = min(spans[first], spans[second])
        if not is_marked(home, place) and free > 0 and size[held[first]] ** 2 + size[held[second]] ** 2 <= free ** 2:
            yield (place, swapped(held, first, second)), False, False

    for opening in home["openings"]:
        if place not in [opening["from"], opening["to"]]:
            continue
        [beyond] = {opening["from"], opening["to"]} - {place}
        if passes(opening, clearance, size, held) and (has_hoist or opening["kind"] != "window"):
            yield (beyond, held), opening["kind"] == "window", False
        along = 0 if opening["travel"] == "east_west" else 1
        for crosswise in [1 - along, 2]:
            turned = swapped(held, along, crosswise)
            if (pivots(home, clearance, size, opening, place, beyond, held, along, crosswise)
                    or pivots(home, clearance, size, opening, beyond, place, turned, along, crosswise)):
                yield (beyond, turned), False, True


def best_route(home, clearance, spot, size, keep_upright, has_hoist):
    """Returns the fewest windows, then pivots and then steps, or None if there's no route."""
    seen, edge = set(), [(0, 0, 0, standing(spot))]
    while edge:
        edge.sort()
        windows, pivot_count, steps, (place, held) = edge.pop(0)
        if ((place, held) in seen or not fits(home, 0 if place == spot["room"] else clearance, size, place, held)
                or (keep_upright and held[2] != "height")):
            continue
        if place == "truck":
            return windows, pivot_count, steps
        seen.add((place, held))
        edge += [(windows + is_hoist, pivot_count + is_pivot, steps + 1, after)
                 for after, is_hoist, is_pivot in neighbors(home, clearance, size, has_hoist, place, held)]
    return None


def body(item, removed):
    """The squash adds to the savings, but a part that's still on doesn't squash."""
    kept = [part for part in item["parts"] if part not in removed]
    savings = [item.get("squash", {})] + [part["saves"] for part in removed]
    return {side: max([item["size"][side] - sum(saves.get(side, 0) for saves in savings)]
                      + [part["size"][side] for part in kept]) for side in DIMENSIONS}


def answer(home, clearance, item, spot):
    """Returns the verdict, the parts to remove, and what `best_route` says of the body and of each of those."""
    if spot is None:
        return "unplaced", [], []
    if not fits(home, 0, item["size"], *standing(spot)):
        return "too_big_for_room", [], []

    for may_hoist in [False, True]:
        # Counting up in binary tries the choices in order of preference, beginning with the intact piece.
        for choice in range(2 ** len(item["parts"])):
            removed = [part for index, part in enumerate(item["parts"]) if choice >> index & 1]
            loads = [(body(item, removed), item["keep_upright"])] + [(part["size"], False) for part in removed]
            routes = [best_route(home, clearance, spot, *load, may_hoist) for load in loads]
            if None not in routes:
                work = ["dismantle"] * bool(removed) + ["hoist"] * may_hoist
                return "_and_".join(work) or "carry", removed, routes
    return "stuck", [], []
