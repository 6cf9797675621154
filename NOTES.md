# Notes

## Rules that must always hold
1. A crew is never sent through an opening, or into a room, that the piece doesn't fit the way it's
   held. That goes for each part that's still on it, too. It keeps the move's clearance in every
   opening, and in every room but its own.
2. A piece is only turned or tipped where there's room for the whole swing, with the clearance
   around it, even in its own room. A pivot keeps the clearance at every angle too. Nothing is turned
   in a room that's marked `no_turning`.
3. A route has no gaps, and joins the truck to the piece as it stands in its room. Each part that
   comes off has a route of its own.
4. Nobody is told to dismantle a piece that could be carried intact. Nobody is quoted for a hoist, or
   told that a piece can't be moved, if there's a way without. A way counts even if it takes pivots,
   or the piece stands close to its own walls.
5. No load is hoisted more often than it has to be. Nor is it pivoted more often than it has to be,
   unless that saves it a hoist.
6. Adding a squash never makes an item's verdict worse.
7. No item is added or replaced with a part that saves more than its own size.
8. Routes and reports always follow the latest measurements, and crews can't change those.
9. A write with a tag in `If-Match` never overwrites a change that its sender hadn't read, even when
   callers race. `*` isn't a tag, and a move's tag covers just its name and clearance.
10. A token that has been replaced, or whose account has been deleted, changes nothing more, even by
    a request that had already begun.
11. No version from before `no_turning` starts on a database that a later one has started on.

## Other rules

### Planning
- The two homes are planned separately. A piece that was dismantled to get out may be shown going in
  intact, and at the truck it can be turned any way.
- Where there's a choice, parts that are listed later stay on, even if that takes more of the earlier
  ones off.
- Any piece may lean with the slope of stairs, even one that's kept upright, and that isn't counted as
  a turn.
- A quarter turn lies wholly in one room, unless it's a pivot, which may be made in either direction.
  On a pivot's straight side, which may be the truck, the load is held as in the opening. In its
  turning room, which is never the truck, it's turned. It has to fit all three as it's held there.
- In the opening, a load's length lies along the travel, and its thickness lies crosswise, which is
  across the opening for a swing and upward for a tip. Reach is the turning room's size along the
  travel, sweep is its size crosswise, and gap is the least crosswise size of the opening and the
  rooms on either side. With the clearance off each of those three, and no rounding, a pivot needs:
  - a thickness of at most the gap, and at most the reach;
  - a length plus twice the thickness of at most the larger of those two plus 1.8 times the smaller;
  - a diagonal of length and thickness of at most the sweep for a tip, or half of (sweep + gap) for
    a swing.

### What's accepted
- A length is 1 to 100,000 mm, a clearance is 0 to 1,000 mm, and a name is 1 to 100 characters. A home
  has at most 100 rooms and 300 openings, a move 500 items, and an item 10 parts.
- Each number in a squash is 0 to 100,000 mm, and is 0 if it's left out. An item and its routes always
  give all three.
- Names of rooms, of openings, and of one item's parts have to be unique, and are matched exactly.
  No room may be called `truck`.
- A name can't have a NUL character, which Postgres can't store. Its 400 needn't name a field.
- An item's rooms have to be in the surveys, and a survey that leaves out a room in use gets 409.
- A part can't be larger than its piece. If the parts' savings leave nothing of the piece, the 400's
  `field` is `parts`, and if they only do so with the squash, it's `squash`.
- The 400 for a saving that's larger than its part has the first such saving as its `field`, by part
  and then by width, depth and height. Any other error comes first, including a full list's 409.
- An item that was saved before savings were checked is read and planned with them as listed. It has
  to pass the check when it's next replaced.

### Other requests
- Undoing a change brings the old tag back. A weak tag, or an empty `If-Match`, matches nothing.
- A 412 comes after the 404 for a move or an item that isn't there, and after the 400 for a body whose
  fields can't be read. It comes before the other checks of a survey or an item.
- The admin's account can't be deleted.
- `/healthz` says only that the service is running, and not that its database is.
