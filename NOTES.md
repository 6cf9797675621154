# Notes

## Open questions about the spec
- Should deleting a move be refused if its surveys or items have changed since it was read? A move's
  tag mustn't change when something else does, so it covers just the name and the clearance. A DELETE
  that matches it still takes the surveys and items, as they are by then.
- Should `If-Match: *` be refused? As in HTTP, it matches whatever is saved, so it guards nothing but
  that the thing exists. It's taken as asking to overwrite, and so is outside rule 15.

## Rules that must always hold
1. A crew is never sent through an opening, or into a room, that the piece doesn't fit the way it's
   held. That goes for each part that's still on it, too. It keeps the move's clearance in every
   opening, and in every room but its own.
2. A piece is only turned or tipped where there's room for the whole swing, with the clearance
   around it, even in its own room. A pivot, which is a quarter turn made partly in an opening,
   keeps the clearance at every angle too.
3. A route has no gaps. It joins the truck to the piece as it stands in its room.
4. Nobody is told to dismantle a piece that could be carried intact.
5. Nobody is quoted for a hoist, or told that a piece can't be moved, if there's a way without.
6. A part that comes off isn't left behind. It has a route of its own.
7. Routes and reports always follow the latest measurements, and crews can't change those.
8. A token that has been replaced, or whose account has been deleted, changes nothing more, even by
   a request that had already begun.
9. Nobody is told to dismantle or hoist a piece, or that it's stuck, just because it stands close to
   its own walls.
10. No item is added or replaced with a part that saves more than its own size.
11. No load is pivoted more often than it has to be, unless that saves it a hoist.
12. Nobody is told to dismantle or hoist a piece, or that it's stuck, if pivots would get it there
    intact.
13. An item that doesn't squash gets the verdicts and steps that it would if nothing could squash.
14. Adding a squash never makes an item's verdict worse.
15. A write with a tag in `If-Match` never overwrites a change that its sender hadn't read, even when
    callers race.
16. Nothing is turned in a room that's marked `no_turning`.
17. No load is hoisted more often than it has to be.
18. No version from before `no_turning` starts on a database that a later one has started on.

## Other rules
- The service is one company's. Everyone who is signed in can read every move.
- A hoist isn't a route, so parts come off before a hoist is used, even where a hoist could lift the
  piece intact.
- The clearance is the slack in all, not on each side. With 20 mm, a 780 mm piece passes an 800 mm
  door and a 781 mm piece doesn't.
- A piece has to fit wholly inside each room that it enters.
- In its own room, a piece needs no clearance however it's held, even if its route leaves that room
  and comes back. Nor does what's left of it, or a loose part. The swing of a turn or a pivot still
  needs it there.
- A quarter turn lies wholly in one room, unless it's a pivot. That's one step through a door, a hall
  or stairs, in either direction, and never through a window. It's a swing about the vertical axis,
  or a tip about the level axis that crosses the opening. What's kept upright may only swing.
- In a room that's marked `no_turning`, no load makes a quarter turn, even a loose part, or a piece
  whose own room it is. It's never a pivot's turning room, but may be its straight side. Verdicts and
  parts follow from the routes that are left.
- On a pivot's straight side, which may be the truck, the load is held as in the opening. In its
  turning room, which is never the truck, it's turned. It has to fit all three as it's held there.
- In the opening, a load's length lies along the travel, and its thickness lies crosswise, which is
  across the opening for a swing and upward for a tip. Reach is the turning room's size along the
  travel, sweep is its size crosswise, and gap is the least crosswise size of the opening and the
  rooms on either side. With the clearance off each of those three, and no rounding, a pivot needs:
  - a thickness of at most the gap, and at most the reach;
  - a length plus twice the thickness of at most the larger of those two plus 1.8 times the smaller;
  - a diagonal of length and thickness of at most the sweep for a tip, or half of (sweep + gap) for
    a swing.
- Pivoting is carrying, so it comes before dismantling or a hoist. Once the verdict and the parts are
  chosen, each load passes the fewest windows, and then gets the fewest pivots and then the fewest
  steps. So nothing is hoisted just to save a pivot, and no part comes off just to save a pivot or a
  second hoist.
- Stairs have no pitch. Any piece may lean with the slope, even one that's kept upright, and that
  isn't counted as a turn.
- A piece that couldn't stand whole and at its full size in its room is `too_big_for_room`, even if it
  would go in as parts or strapped.
- A piece with a `squash` is strapped from before its first step until after its last, in both homes,
  even where it would fit without. It's still intact, so straps alone leave its verdict at `carry`.
- The squash adds to the savings of the parts that come off, which are measured from the piece as
  it's strapped. A part doesn't squash, whether it's loose or still on, so by rule 1 a strapped piece
  is never smaller than a part that's still on it.
- The two homes are planned separately. A piece that was dismantled to get out may be shown going in
  intact, and at the truck it can be turned any way.
- A hoisted piece stays intact if it can. Whatever can be carried is still carried.
- No part comes off that could stay on. Where there's a choice, parts that are listed later stay on,
  even if that takes more of the earlier ones off.
- A loose part may be tipped, even if its piece has to stay upright.
- A part can't be larger than its piece, and the parts together must leave something of it.
- The squash and all the parts' savings together must leave something too, or the item gets 400 with
  `field` `squash`. If the savings alone leave nothing, the `field` is `parts`.
- Each number in a squash is 0 to 100,000 mm, and is 0 if it's left out or the item was saved before
  there were squashes. An item and its routes always give all three.
- A saving that's larger than its part gets 400, whose `field` is the first such saving, by part and
  then by width, depth and height. Any other error comes first, including a full list's 409.
- An item that was saved before savings were checked is read and planned with them as listed. It has
  to pass the check when it's next replaced.
- Names of rooms, of openings, and of one item's parts have to be unique, and are matched exactly.
  No room may be called `truck`.
- An item's rooms have to be in the surveys, and a survey that leaves out a room in use gets 409.
- A tag depends on the reply's body alone. So a save that changes nothing keeps it, and undoing a
  change brings the old one back. A weak tag, or an empty `If-Match`, matches nothing.
- A 412 comes after the 404 for a move or an item that isn't there, and after the 400 for a body whose
  fields can't be read. It comes before the other checks of a survey or an item.
- Deleting a move deletes its surveys and items. The admin's account can't be deleted.
- A length is 1 to 100,000 mm, a clearance is 0 to 1,000 mm, and a name is 1 to 100 characters. A home
  has at most 100 rooms and 300 openings, a move 500 items, and an item 10 parts.
- A name can't have a NUL character, which Postgres can't store. Its 400 needn't name a field.
- `/healthz` says only that the service is running, and not that its database is.
