# Notes

## Open questions about the spec
None.

## Rules that must always hold
1. A crew is never sent through an opening, or into a room, that the piece doesn't fit the way it's
   held. That goes for each part that's still on it, too. It keeps the move's clearance in every
   opening, and in every room but its own.
2. A piece is only turned or tipped where there's room for the whole swing, with the clearance
   around it, even in its own room.
3. A route has no gaps. It joins the truck to the piece as it stands in its room.
4. Nobody is told to dismantle a piece that could be carried intact.
5. Nobody is quoted for a hoist, or told that a piece can't be moved, if there's a way without.
6. A part that comes off isn't left behind. It has a route of its own.
7. Routes and reports always follow the latest measurements, and crews can't change those.
8. A token that has been replaced, or whose account has been deleted, changes nothing more, even by
   a request that had already begun.
9. Nobody is told to dismantle or hoist a piece, or that it's stuck, just because it stands close to
   its own walls.
10. No item is added or replaced with a part that saves more than its own size.

## Other rules
- The service is one company's. Everyone who is signed in can read every move.
- A hoist isn't a route, so parts come off before a hoist is used, even where a hoist could lift the
  piece intact.
- The clearance is the slack in all, not on each side. With 20 mm, a 780 mm piece passes an 800 mm
  door and a 781 mm piece doesn't.
- A piece has to fit wholly inside each room that it enters.
- In its own room, a piece needs no clearance however it's held, even if its route leaves that room
  and comes back. Nor does what's left of it, or a loose part.
- A quarter turn lies wholly in one room, so hooking a piece around a door frame is never counted on.
- Stairs have no pitch. Any piece may lean with the slope, even one that's kept upright, and that
  isn't counted as a turn.
- A piece that couldn't stand whole in its room is `too_big_for_room`, even if it would go in as parts.
- The two homes are planned separately. A piece that was dismantled to get out may be shown going in
  intact, and at the truck it can be turned any way.
- A hoisted piece stays intact if it can. Whatever can be carried is still carried.
- No part comes off that could stay on. Where there's a choice, parts that are listed later stay on,
  even if that takes more of the earlier ones off.
- A loose part may be tipped, even if its piece has to stay upright.
- A part can't be larger than its piece, and the parts together must leave something of it.
- A saving that's larger than its part gets 400, whose `field` is the first such saving, by part and
  then by width, depth and height. Any other error comes first, including a full list's 409.
- An item that was saved before savings were checked is read and planned with them as listed. It has
  to pass the check when it's next replaced.
- Names of rooms, of openings, and of one item's parts have to be unique, and are matched exactly.
  No room may be called `truck`.
- An item's rooms have to be in the surveys, and a survey that leaves out a room in use gets 409.
- Deleting a move deletes its surveys and items. The admin's account can't be deleted.
- A length is 1 to 100,000 mm, a clearance is 0 to 1,000 mm, and a name is 1 to 100 characters. A home
  has at most 100 rooms and 300 openings, a move 500 items, and an item 10 parts.
- A name can't have a NUL character, which Postgres can't store. Its 400 needn't name a field.
- `/healthz` says only that the service is running, and not that its database is.
