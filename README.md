# Will the Sofa Fit

An HTTP service for a moving company. A surveyor measures two homes and lists the furniture, and the
service finds each piece a way out of the old home and into the new one, turning it where there's
room. Crews get routes step by step, and the office learns what needs dismantling or a hoist before
it quotes. It's written in Stet, and keeps its data in Postgres 14 or later.

## Running it
Build it with `stet build`, and give it a database, whose tables it creates itself:

    export ADMIN_TOKEN=$(openssl rand -hex 16)
    DATABASE_URL=postgres://user:password@localhost/sofa tmp/main

It listens on 127.0.0.1:8080, unless HOST or PORT is set. In a shell that has the same ADMIN_TOKEN:

    api() { path=$1; shift; curl -s "127.0.0.1:8080$path" -H "Authorization: Bearer $ADMIN_TOKEN" "$@"; echo; }

    api /moves --json '{"name": "Okafor", "clearance": 20}'

    api /moves/1/homes/old -X PUT --json '{
      "rooms": [
        {"name": "lounge", "east_west": 4000, "north_south": 4000, "height": 2400},
        {"name": "corridor", "east_west": 1000, "north_south": 5000, "height": 2300}],
      "openings": [
        {"name": "lounge door", "kind": "door", "from": "lounge", "to": "corridor",
         "travel": "east_west", "width": 800, "height": 2000},
        {"name": "front door", "kind": "door", "from": "corridor", "to": "truck",
         "travel": "north_south", "width": 920, "height": 1900}]}'

    api /moves/1/homes/new -X PUT --json '{
      "rooms": [{"name": "parlor", "east_west": 3000, "north_south": 3000, "height": 2300}],
      "openings": [
        {"name": "stairs", "kind": "stairs", "from": "truck", "to": "parlor",
         "travel": "north_south", "width": 700, "height": 1700}]}'

    api /moves/1/items --json '{
      "name": "sofa", "size": {"width": 1900, "depth": 900, "height": 750},
      "parts": [{"name": "legs", "size": {"width": 200, "depth": 200, "height": 100}, "saves": {"height": 100}}],
      "from": {"room": "lounge", "width_runs": "north_south"},
      "to": {"room": "parlor", "width_runs": "east_west"}}'

    api /moves/1/report
    api /moves/1/items/1/routes

The report says that the sofa can be carried out, but needs its legs off to go in. Each step of a
route gives the opening or the turn, how the piece is `held`, what's spare, and a sentence to `say`:

> In lounge, tip it until it's on its end, with its depth running east-west.
> Carry it on its end through lounge door to corridor, with its height across the opening.
> In corridor, tip it until it's upright, with its depth running east-west.
> Carry it upright through front door to truck, with its depth across the opening.

## Surveying
Every length is in whole millimeters. Pick one of the home's walls to call north.
- **A room** is the clear box of any space where a piece can be set down, such as a bedroom, a
  corridor, a landing or a yard.
- **An opening** is a `door`, a `hall`, a flight of `stairs` or a `window`, between two rooms or a
  room and the `truck`. Give its tightest width and height, and the direction of `travel` through it.
  - A `hall` is a straight passage, which may be shorter than the piece. If a small lobby lies
    between two doors that are in line, add a hall from one side to the other.
  - Stairs that turn are two flights, with the landing as a room. Take their height at right angles
    to the slope.
  - A `window` takes a hoist, so list one only where a hoist could be set up.
- **An item** is a box. It stands upright in its room, and `width_runs` says which way. Set
  `keep_upright` if it mustn't be tipped. `to` can be left out until the new home is surveyed.
- **A part** has its own box, measured as it sits on the piece, and what taking it off `saves`.
  Savings add up, so list things that only help together, such as four legs or two doors, as one
  part. List first the parts that are easiest to take off.

## Routes
Send a token as `Authorization: Bearer …`. A `crew` reads, a `surveyor` also measures, and the
`office` may do everything. ADMIN_TOKEN is the office's first token.

| Route | Who | What it does |
|-|-|-|
| `POST /accounts`, `GET /accounts`, `DELETE /accounts/:id` | office | Keeps accounts, each with a `name` and a `role` |
| `POST /accounts/:id/token` | office | Issues a token, and ends the account's last one |
| `POST /moves`, `PUT` or `DELETE /moves/:id` | office | Keeps moves, each with a `name` and a `clearance` |
| `PUT /moves/:id/homes/old` or `/new` | surveyor | Replaces that home's survey |
| `POST /moves/:id/items`, `PUT` or `DELETE /moves/:id/items/:id` | surveyor | Keeps the list of furniture |
| `GET` of `/moves`, a move, a home, its items or an item | crew | Reads them back |
| `GET /moves/:id/items/:id/routes` | crew | The steps out and in, for the piece and each part that comes off |
| `GET /moves/:id/report` | crew | Each item's verdicts and parts to remove, with totals for each home |

A verdict is `carry`, `dismantle`, `hoist`, `dismantle_and_hoist`, `stuck` (there's no way at all),
`too_big_for_room`, or `unplaced` (it has no room in the new home yet). A list gives 100 rows and a
`next`, to send as `?after=`. To retry a write safely, send an `idempotency-key` header.

## What's proved, and what's tested
These are proved of every plan that the planner returns, for boxes and quarter turns as above:
- The piece fits each opening and room on its route the way it's held, with the clearance to spare.
- It's turned only where it clears the walls, floor and ceiling at every angle of the swing.
- Its route has no gaps, and joins the truck to where it stands. If it has to stay upright, it does.
- Dismantling is proposed only if no route by doors, halls and stairs exists for the intact piece.
- A hoist is called for just when a route passes a window, and only if no choice of parts and routes
  would do without. A piece is `stuck` only if none would do even with a hoist.
- Each part that comes off has a route of its own, and what's left is smaller by just those parts.

These are only tested:
- That planning always finishes, that routes are the shortest, that no part comes off needlessly,
  and that nothing is hoisted that could be carried when something else needs the hoist. Tests have
  examples, and compare thousands of small homes with a plain model.
- Saving the measurements, handing them to the planner, and writing its plans as JSON. A script
  replays the built program's answers for a thousand random trips.
- Roles, refusals of bad input, retries, writes that race, and that answers follow each change.
- The largest move that the limits allow. At its hardest, its report takes about 15 seconds, while
  other requests are still served.
