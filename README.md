# Will the Sofa Fit

This is an HTTP service for a moving company. A surveyor measures two homes and lists the furniture,
and the service finds each piece a way out of the old home and into the new one, turning it where
there's room. Crews get routes step by step, and the office learns what needs dismantling, a hoist or
padding before it quotes. It's written in Stet, and keeps its data in Postgres 14 or later.

## Planning a first move
Start the service from the top of this project. `stet run` builds it and starts a database for it,
and server.log says if either fails:

    export ADMIN_TOKEN=$(openssl rand -hex 16)
    stet run 2> server.log &
    until curl -sf 127.0.0.1:8080/healthz; do sleep 1; done; echo

In the same shell, open a move, survey its two homes, list a sofa, and ask for the report and the
sofa's routes. On a new database, the move and the sofa each get the id 1.

    api() { path=$1; shift; curl -s "127.0.0.1:8080$path" -H "Authorization: Bearer $ADMIN_TOKEN" "$@"; echo; }

    api /moves --json '{"name": "Okafor", "clearance": 20}'

    api /moves/1/homes/old -X PUT --json '{
      "rooms": [
        {"name": "lounge", "east_west": 4000, "north_south": 4000, "height": 2400},
        {"name": "corridor", "east_west": 1000, "north_south": 5000, "height": 2300}],
      "openings": [
        {"name": "lounge door", "kind": "door", "from": "lounge", "to": "corridor",
         "travel": "east_west", "width": 800, "height": 2000},
        {"name": "front door", "kind": "door", "from": "corridor", "to": "truck",
         "travel": "north_south", "width": 920, "height": 1900}]}'

    api /moves/1/homes/new -X PUT --json '{
      "rooms": [{"name": "parlor", "east_west": 3000, "north_south": 3000, "height": 2300}],
      "openings": [
        {"name": "stairs", "kind": "stairs", "from": "truck", "to": "parlor",
         "travel": "north_south", "width": 700, "height": 1700}]}'

    api /moves/1/items --json '{
      "name": "sofa", "size": {"width": 1900, "depth": 900, "height": 750},
      "parts": [{"name": "legs", "size": {"width": 200, "depth": 200, "height": 100}, "saves": {"height": 100}}],
      "from": {"room": "lounge", "width_runs": "north_south"},
      "to": {"room": "parlor", "width_runs": "east_west"}}'

    api /moves/1/report
    api /moves/1/items/1/routes

The report says that the sofa can be carried out, but needs its legs off to go in. Each step of a
route gives the opening or the turn, how the piece is `held`, what's spare, and a sentence to `say`.
These are the sentences for the way out:

> In lounge, tip it until it's on its end, with its depth running east-west.
> Carry it on its end through lounge door to corridor, with its height across the opening.
> In corridor, tip it until it's upright, with its depth running east-west.
> Carry it upright through front door to truck, with its depth across the opening.

Stop the service with `kill %1` when you're done.

## Surveying
Every length is in whole millimeters. Pick one of the home's walls to call north.
- **A move** is one customer's job, and has a `clearance`. That's the slack in all, and not on each
  side, so with 20 mm, a 780 mm piece passes an 800 mm door and a 781 mm piece doesn't.
- **A room** is the clear box of any space where a piece can be set down, such as a bedroom, a
  corridor, a landing or a yard.
  - Set `"no_turning": true` where nothing may be turned, however large the room is. No load is then
    swung or tipped there, even a loose part, or a piece that stands there. It may still lie straight
    there while it [pivots](#pivots) in the next room. The mark is false if it's left out.
- **An opening** is a `door`, a `hall`, a flight of `stairs` or a `window`, between two rooms or a
  room and the `truck`. Give its tightest width and height, and the direction of `travel` through it.
  - A `hall` is a straight passage, which may be shorter than the piece. If a small lobby lies
    between two doors that are in line, add a hall from one side to the other.
  - Stairs that turn are two flights, with the landing as a room. Take their height at right angles
    to the slope.
  - List a flight between two small landings as a room, with stairs at each end, so that a long
    piece can lie there between pivots. **Mark every flight that you list as a room `no_turning`,**
    or a crew may be told to turn a piece halfway down it.
  - A `window` takes a hoist, so list one only where a hoist could be set up. Each load passes as
    few as it can. That may still be several, which its route shows and the report doesn't.
- **An item** is a box. It stands upright in its room, and `width_runs` says which way. Set
  `keep_upright` if it mustn't be tipped. `to` can be left out until the new home is surveyed.
  Its own room is `from` in the old home and `to` in the new one. There it only has to fit, however
  it's held, and so does each part that comes off it. That's so even if its route leaves that room and
  comes back. It needs the clearance there just around the swing of a turn or a pivot.
- **A part** has its own box, measured as it sits on the piece, and what taking it off `saves`.
  What's left is never taken to be smaller than a part that's still on it. List first the parts that
  are easiest to take off.
  - Savings add up, so list things that only help together, such as four legs or two doors, as one
    part. Measure things that are listed as one part together, side by side: a pair of 150 mm arms
    is 300 mm wide.
  - A part can't save more than its own width, depth or height, and an item that says so gets 400.
  - That check has a limit. Two doors that hang side by side still save twice if they're listed
    apart, since the listing can't show that.
- **A squash** is how much smaller a soft piece gets when it's strapped, as in
  `"squash": {"height": 40}`. It has any of `width`, `depth` and `height`. Still list the piece's full
  `size`, since it has to stand in its room unstrapped.
  - List only what the piece gives without harm. Folding or bending isn't planned.
  - It adds to the savings of any parts that come off, and together they have to leave something of
    the piece.
  - A part doesn't squash, so the piece is never strapped smaller than a part that's still on it. If
    a sofa's arms are listed at its full depth, a squash in depth only helps once they're off.
  - **A part's `saves` is what it saves from the piece as it's strapped.** Say that a sofa is 880 high,
    and squashes by 80 because its cushions give. It's 800 strapped, and so is its bare frame, so the
    cushions save nothing: list them with `"saves": {}`. If you put 80 there too, it's sent through a
    740 door at 720, and jams. Feet don't give, so they do save their full height.
  - The service can't check that, since a listing can't show what gives. So also look over any item
    that's already listed with both a squash and a padded part.

## Verdicts and routes
Each item gets one verdict for its way out of the old home, and one for its way into the new one.

| Verdict | What it means |
|-|-|
| `carry` | The piece can be carried intact, by doors, halls and stairs. |
| `dismantle` | It can be carried once the parts in `remove` are off. |
| `hoist` | It can't be carried even in parts, but it can be hoisted through a window intact. |
| `dismantle_and_hoist` | It needs both a hoist and the parts in `remove` off. |
| `stuck` | No route keeps the clearance. |
| `too_big_for_room` | It couldn't stand in its room whole and at its full size. |
| `unplaced` | It has no room in the new home yet. |

Of the first four, it gets the earliest that would do. So parts come off before a hoist is used, even
where a hoist could lift the piece intact.

A *load* is the piece, or what's left of it, or a part that has come off, and each load has a route of
its own. Once the verdict and the parts are chosen, that route passes the fewest windows, then has the
fewest pivots, and then the fewest steps. No part comes off just to save a pivot or a second hoist.

### Pivots
Where a hall or a landing is too small to turn a piece in, it may be turned while it's partly in a
door, a hall or stairs, though never a window. That's one step, whose `action` is `pivot`. It's a
swing about the vertical axis, or a tip about the level axis that crosses the opening:

> Pivot it through lounge door to hall: swing it in hall as it comes out. In the opening it's upright,
> with its depth across. It ends up upright, with its depth running east-west.

The step has a pass's fields, and also `about` and `room`, where the load is turned. `held` is how it
ends up, and the spare lengths are for how it's held in the opening. Pivoting counts as carrying, but
a load takes any number of passes and turns to save a pivot, and any number of pivots to save a
hoist. NOTES.md says when there's room for one.

In the routes and the report, `pivot_at` lists the openings to pad, which are those where any of the
item's loads pivots. A home's `pivot` total counts the items that have any, and they still count
under their verdicts.

### Straps
An item that has a `squash` is strapped before its first step, and stays so until after its last. That
goes for both homes, even where it would fit without. Its routes give the `squash` beside `clearance`,
so that the crew knows to bring straps. The first load's `size` and spare lengths are for the piece as
it's strapped, and a loose part goes at its listed size. Strapping isn't dismantling, so a piece that
only needs straps gets `carry`, and the report doesn't mention its straps.

## Limits
- Each piece is planned as if the home were empty. Two sofas that each fill a den both get `carry`, and
  the order of loading is up to the crew.
- A room with no way to the truck is accepted, and its pieces are `stuck`. So if something small is
  stuck, look for a door that was left out of the survey.
- Between equally good routes, a tight door may be chosen over a wide one.
- The rule for pivots is cautious, so a crew may manage a turn that it refuses.
- Stairs are taken as level, so a pivot onto a landing makes no allowance for their slope.

NOTES.md gives the limits on lengths, names and lists.

## Requests
Send a token as `Authorization: Bearer …`. A `crew` reads, a `surveyor` also measures, and the
`office` may do everything. The service is one company's, so everyone who is signed in can read every
move.

| Request | Who | What it does |
|-|-|-|
| `POST /accounts`, `GET /accounts`, `DELETE /accounts/:id` | office | Keeps accounts, each with a `name` and a `role` |
| `POST /accounts/:id/token` | office | Issues a token, and ends the account's last one. The admin's account gets 409 |
| `POST /moves`, `PUT` or `DELETE /moves/:id` | office | Keeps moves, each with a `name` and a `clearance` |
| `PUT /moves/:id/homes/old` or `/new` | surveyor | Replaces that home's survey |
| `POST /moves/:id/items`, `PUT` or `DELETE /moves/:id/items/:id` | surveyor | Keeps the list of furniture |
| `GET` of `/moves`, a move, a home, its items or an item | crew | Reads them back |
| `GET /moves/:id/items/:id/routes` | crew | Gives the steps out and in, for the piece and each part that comes off |
| `GET /moves/:id/report` | crew | Gives each item's verdicts, parts to remove and openings to pad, with totals for each home |

A list gives 100 rows and a `next`, to send as `?after=`. To retry a write safely, send an
`idempotency-key` header. An item or a move that was read needs its `id` taken out before it's saved,
or it gets 400.

### Saving safely
Reading one survey, item or move gives an `ETag`, which changes just when that reply's body does.
Send it as `If-Match` with a PUT or a DELETE of the same thing:

    tag=$(api /moves/1/homes/old -o survey.json -w '%header{etag}')
    # Edit survey.json, and then:
    api /moves/1/homes/old -X PUT -H "If-Match: $tag" --json @survey.json

If it has changed since you read it, you get 412 with the `code` `changed_since_read`, and nothing is
saved. Read it again, and make your change to that copy. A save doesn't return the new tag, so read
again before the next one too. If a write was saved, a retry with the same `idempotency-key` still
gets its first answer, and not 412.

**A write without `If-Match` isn't checked,** and overwrites whatever is there, even a colleague's
correction. So does one with `If-Match: *`. A home's first survey has to be saved without, since it
has no tag yet. And a move's tag covers just its name and clearance, though deleting it also deletes
its surveys and items.

## Running it for a company
Build it with `stet build`, and start tmp/main with these environment variables:
- DATABASE_URL names its database, as in `postgres://user:password@localhost/sofa`. It creates the
  tables itself, and any number of copies can share them.
- ADMIN_TOKEN is the token of the office's first account, `admin`, and has at least 16 bytes. To
  replace it, change that setting and restart.
- HOST and PORT say where it listens, which is 127.0.0.1:8080 if they aren't set.

**Restoring a backup brings back any token that has been ended since,** so end those again.

### Upgrading from a version before `no_turning`
**Stop every copy of the earlier version before you start this one.** A copy that's already running
isn't stopped for you, and it spoils what it saves: a survey loses its `no_turning` marks, and an item
may keep the squash of the one that it replaced. It also ignores `If-Match`.

Once this version has started on a database, those versions refuse to start on it. So take a backup
first, if you may want to go back. Flights that were saved before there were marks have none, so go
back and mark those.

## What's proved, and what's tested
The proofs run from the surveys, items and clearance that a request reads to the routes or the report
that it answers with.

They take these things for granted, so every rule below has the same limits:
- Savings and squashes are as listed, and add up. Nothing checks that they don't overlap, as when the
  padding that squashes is on a part that comes off.
- No part squashes, even while it's on. So straps are no help in a dimension that a part fills, until
  that part is off.
- Stairs are level. Nothing is proved about leaning a piece to the slope, even one that's kept upright.
- The only routes are those made of passes, quarter turns and cautious pivots, in which the load fits
  wholly in each room. A crew may find a way that isn't one of those.

**Proved of each route**
- The planner gets every room, opening and item just as it was read. The way out uses the old home,
  and the way in uses the new one.
- The route has no gaps, and joins the truck to where the piece stands.
- Each load fits each opening and room the way it's held, with the clearance to spare everywhere but
  in its own room.
- The piece is planned at its full size, less its squash and the savings of the parts that come off,
  but never smaller than a part that stays on.
- A piece that's kept upright is never tipped. A part that has come off it may be.
- A load is turned only where the swing keeps the clearance at every angle, even in its own room.
  There, only the length along the turn's axis may be snug.
- Nothing is turned in a room that's marked `no_turning`, and no pivot has one as its turning room.
- A pivot keeps the clearance at every angle, from the frame that it turns around and from the wall
  or ceiling that it turns toward. This assumes that the crew keeps to the outside of the bend, and
  swings toward the side with more room. It also assumes that the opening and the rooms line up, so
  that the narrowest of them is clear all the way through. A survey can't show that.
- Standing close to its own walls costs a load no route, so long as it fits between them each way
  that it's held, and doesn't swing toward them. A pivot swings crosswise in the rooms on both sides.
- Each load passes the fewest windows that it can, so it's hoisted only if it can't be carried all the
  way. Among those routes, it has the fewest pivots, and then the fewest steps. That's for the parts
  that were chosen to come off, and taking off others might save a window or a pivot.

**Proved of each verdict**
- It's the least work that would do, in this order: `carry`, `dismantle`, `hoist`,
  `dismantle_and_hoist`. So dismantling is proposed only if the intact piece, as it's strapped, has no
  route by doors, halls and stairs. And a hoisted piece stays intact if it can.
- It calls for a hoist just when a route passes a window.
- A piece is `stuck` only if no choice of parts and routes would do, even with a hoist.
- A piece is `too_big_for_room` just when it couldn't stand in its room whole and unstrapped, with its
  width running as listed, even with no clearance.
- Adding a squash, or making one larger, never makes a verdict worse. `stuck` is worse than any of the
  four above.
- A part comes off only if leaving it on would leave no way, call for a hoist where none is needed, or
  take off a part that's listed later.

**Proved of the replies**
- Each part that comes off is named in `remove`, and has a route of its own.
- `pivot_at` names just the openings where a load pivots, once each, in the survey's order.
- The routes give the item's `squash` as it was read.
- Each step's names, `held`, `about` and spare lengths are those of the planned step, and its `say`
  puts them in words. No two ways to make the same pass, turn or pivot get the same sentence.
- The report has a line for each item that was read, and each home's totals count it under its
  verdict. `dismantle_and_hoist` counts under both, and `no_way` is `stuck` or `too_big_for_room`.
- A request plans from what it has just read, and never from an earlier answer.

**Proved of requests**
- Only `GET /healthz` is open to a caller who hasn't signed in.
- The checks of a survey's names and openings, and of an item's parts and squash, refuse just what
  breaks a rule.
- No item is added or replaced with a part that saves more than its own size. An item that was saved
  before that check may still have one.

**Only tested**

The proofs say nothing about a request that fails or runs out of time, or about what a SQL statement
does. So these are only tested:
- That a request reads just what was last saved for its move, and that its reply is written
  correctly as JSON. A test makes random changes to two moves, and compares the answers after each.
  A script checks the built program's answers for five thousand random trips against a plain model,
  follows each route by its sentences alone, and measures each pivot a degree at a time.
- Which of two equally good routes is given, and that the report and the routes choose the same one,
  and so name the same openings to pad. Some tests spell out a route's steps.
- That planning always ends in an answer. It's compared with plain models, on thousands of homes.
- That a survey is checked before it's saved, and so is an item for anything but a saving that's
  larger than its part.
- That an item which was saved before there were squashes has none, and that a room which was saved
  before there were marks has none.
- That a version from before `no_turning` doesn't start once this one has.
- Which error and `field` a refusal gives, the limits on sizes, and retries.
- That a survey is saved whole even if the server fails, and that callers who race never see or
  save a mixture.
- That a tag changes just when its reply does, and that a write with a stale one changes nothing. A
  script races eight writers through two copies of the service.
- Who a token belongs to, and what each role may do. That test finds each kind of request by itself.
- That a long list comes in pages, and that a report still has every item.
- That a token stops working when it's ended, even for a write that's under way.
- The largest move that the limits allow. Its report takes about 8 seconds when every search has to
  try every pivot, and is allowed 60. Other requests are still served during a large report.

The database checks at each commit that an item's rooms are in the surveys.
