# Notes

## Open questions about the spec
1. **Is a hoist a "route"?** The spec's routes follow "doors, halls and stairs", so a hoist isn't
   counted as one. Taking parts off is tried before a hoist, even where a hoist could lift the
   piece intact.
2. **Is the clearance for each side, or in all?** In all. With 20 mm, a 780 mm piece passes an
   800 mm door and a 781 mm piece doesn't. For 20 mm on each side, ask for 40.
3. **What is "room" to turn?** A whole quarter turn has to fit inside one room's clear space. Crews
   can sometimes hook a sofa around a door frame, but the survey doesn't say where in a wall a door
   is, so that's never counted on. Such a piece may be quoted for work that it turns out not to need.
4. **How are stairs measured?** A flight is an opening, with its headroom taken at right angles to
   the slope. Leaning a piece to the slope isn't counted as a turn, so the surveyor has to allow for
   a tight top or bottom step in that headroom.

## Rules that must always hold
1. A crew is never sent through an opening, or into a room, that the piece doesn't fit the way it's
   held, with the move's clearance to spare.
2. A piece is only turned or tipped where there's room for the whole swing.
3. A route has no gaps. It joins the truck to the piece as it stands in its room.
4. Nobody is told to dismantle a piece that could be carried intact.
5. Nobody is quoted for a hoist, or told that a piece can't be moved, if there's a way without.
6. A part that comes off isn't left behind. It has a route of its own.
7. Routes and reports always follow the latest measurements, and crews can't change those.
