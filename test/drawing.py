"""Draws random moves, as the JSON that a surveyor would send."""
from dataclasses import dataclass, replace

import model
from crew import DIRECTIONS, SPANS, standing
from model import DIMENSIONS

ENDS = {"way_out": "from", "way_in": "to"}


@dataclass
class Move:
    clearance: int
    homes: dict  # Each leg's survey.
    items: list

    def without_squashes(self):
        return replace(self, items=[{key: item[key] for key in item if key != "squash"} for item in self.items])


def length(rng, least, most):
    return rng.randrange(least, most + 1, 10)


def random_home(rng):
    rooms = [{"name": f"room {n}", "east_west": length(rng, 1000, 4000),
              "north_south": length(rng, 1000, 4000), "height": length(rng, 2100, 2800)} for n in range(6)]
    places = ["truck"] + [room["name"] for room in rooms]
    links = [(rng.choice(["door", "hall", "stairs"]), places[n], rng.choice(places[:n])) for n in range(1, 7)]
    links += [("window", place, "truck") for place in rng.sample(places[1:], 3)]
    openings = [{"name": f"{kind} {n}", "kind": kind, "from": start, "to": end, "travel": rng.choice(DIRECTIONS),
                 "width": length(rng, 650, 1100), "height": length(rng, 1200, 2100)}
                for n, (kind, start, end) in enumerate(links)]
    rng.shuffle(rooms)
    return {"rooms": rooms, "openings": openings}


def random_item(rng):
    size = {"width": length(rng, 700, 2200), "depth": length(rng, 500, 1000), "height": length(rng, 600, 1900)}
    parts = [{"name": f"part {n}", "size": {side: length(rng, 50, size[side]) for side in DIMENSIONS},
              "saves": {rng.choice(DIMENSIONS): length(rng, 50, 160)}} for n in range(rng.randrange(4))]
    for part in parts:  # One that saves more than its own size would be refused.
        part["size"].update({side: max(part["size"][side], saved) for side, saved in part["saves"].items()})
    spots = {end: {"room": f"room {rng.randrange(6)}", "width_runs": rng.choice(DIRECTIONS)} for end in ["from", "to"]}
    return {"name": "piece", "size": size, "keep_upright": rng.random() < 0.2, "parts": parts, **spots}


def random_move(rng, changes):
    """Draws an ordinary move, and then makes each of these changes to it, in order."""
    move = Move(rng.choice([0, 20, 50]), {leg: random_home(rng) for leg in ENDS}, [random_item(rng) for _ in range(20)])
    for change in changes:
        change(rng, move)
    return move


# The changes

def unplace(rng, move):
    """Leaves one item with no room in the new home."""
    del rng.choice(move.items)["to"]


def narrow(rng, move):
    """Makes most rooms into narrow halls or small landings, and the items long and thin, so that many pivot."""
    for home in move.homes.values():
        for room in home["rooms"][2:]:
            room[rng.choice(DIRECTIONS)] = length(rng, 800, 1300)
    for item in move.items:
        item["size"] = {"width": length(rng, 1200, 2100), "depth": length(rng, 250, 500),
                        "height": length(rng, 400, 900)}
        item["parts"] = [{"name": "end", "size": {**item["size"], "width": 300},
                          "saves": {"width": length(rng, 50, 300)}}]


def mark(rng, move):
    """Marks a third of the rooms `no_turning`."""
    for home in move.homes.values():
        for room in home["rooms"]:
            room["no_turning"] = rng.random() < 1 / 3


def glaze(rng, move):
    """Puts the rooms in a row. Each opening leads one or two places nearer to the truck, and half are windows."""
    for home in move.homes.values():
        places = ["truck"] + [room["name"] for room in home["rooms"]]
        home["openings"] = [{"name": f"way {at} {before}", "kind": rng.choice(["door", "window"]), "from": places[at],
                             "to": places[before], "travel": rng.choice(DIRECTIONS), "width": length(rng, 650, 1500),
                             "height": length(rng, 1500, 2100)}
                            for at in range(1, len(places)) for before in range(max(at - 2, 0), at)]


def soften(rng, move):
    """Gives each item a squash in one to three dimensions, which leaves something with every part off."""
    for item in move.items:
        bare = model.body(item, item["parts"])
        sides = rng.sample(DIMENSIONS, rng.randint(1, 3))
        item["squash"] = {side: rng.randrange(min(bare[side], 300)) for side in sides}


def tighten(rng, move):
    """Makes some of each home's lengths an exact fit for an item, or a millimeter either side of one."""
    for leg, home in move.homes.items():
        end = ENDS[leg]
        for room in home["rooms"]:
            here = [item for item in move.items if item.get(end, {}).get("room") == room["name"]]
            if here:
                item, axis = rng.choice(here), rng.choice(list(SPANS))
                needed = item["size"][standing(item[end])[1][axis]]
                room[SPANS[axis]] = needed + rng.choice([0, move.clearance]) + rng.choice([-1, 0, 1])
        for opening in home["openings"]:
            item = rng.choice(move.items)
            size = model.body(item, [part for part in item["parts"] if rng.random() < 0.5])
            opening["width"] = min(size.values()) + move.clearance + rng.choice([-1, 0, 1])
