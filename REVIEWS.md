# Reviews

## 2027-01-09, after squashes were added (e01a1ca)
**No bug was found.** All of this was tried on the running service, over HTTP:
- Squashes at each edge, and ones that are null, fractional, misspelled, repeated or put on a part.
  Also 24 odd names, such as `NULL`, SQL, combining marks and half a surrogate pair, and odd ids and
  `after` values.
- 9,000 random trips against test/model.py, with many exact fits and ties, loops of rooms, parts as
  large as their piece, and the largest squash allowed. Verdicts, parts, and counts of pivots and
  steps all agreed.
- A stranger, a crew, a surveyor and ended tokens, and an item reached through another move.
- Retries: eight at once, with another body, from another account, and after a later change.
- Sixteen callers adding items or saving surveys at once, and reads that race replacements.
- An upgrade from the build before squashes with 301 saved items, and then a restart. Replies were
  the same but for a `squash` of zeros, and a retry across the upgrade added nothing twice.
- The hardest report in test/largest.py, from `stet build`. It took 7 s alone, and at most 25 s with
  twelve at once, while small requests took 0.02 s. Deleting its move partway did no harm. (The
  development build of `stet run` takes 31 s, and there one of the twelve got 504.)

The database wasn't stopped during a write.

### For the owner to decide
Each of these follows a ticket or NOTES.md, but could hurt a user. The worst come first. The
clearance is 20, and sizes are width x depth x height. Unless a case says otherwise, the piece stands
in a 4000 x 4000 x 2400 lounge, with a door to the truck that's 740 wide and 1975 high.

1. **A squash still counts once the padding has come off.** A sofa of 2100 x 920 x 880 has a squash
   of 80 in height, and cushions of 1800 x 200 x 450 that save 80 of height. It gets `dismantle`, and
   is sent through the door at 720. If it's the cushions that give, the bare frame is 800, and jams.
   The ticket says that the two add up, but nothing warns a surveyor of this. Should README.md say
   to list only what the piece gives with its parts off?
2. **Savings that overlap count twice.** A wardrobe of 1200 x 760 x 2000, kept upright, has two doors
   side by side that each save 25 of depth. It's sent through a door of 740 by 2100 at 710, though
   it's 735, which leaves 5 mm. README.md does warn of this.
3. **Listing a part can cancel a squash.** The ticket's armchair, 850 x 880 x 760 with a squash of 40
   in height, gets `carry`. List its back too, as 850 x 150 x 760 saving 100 of depth, and it gets
   `dismantle`, since a part that's still on doesn't squash. With a back that's 750 deep it gets
   `stuck`. Backs and arms often run a piece's full height or depth, and the reply doesn't say that
   the squash was set aside. The ticket says both that a part has no squash, and to plan "with the
   piece that much smaller". Should straps squash a part that's still on?
4. **A load that needs one hoist may be given two.** The lounge's only way out is a window to a yard.
   From there, two wide doors lead through a garage to the truck, and a `window` leads over the
   wall. The armchair is hoisted through both windows, to save a step. A second hoist is also chosen
   to save a pivot, though NOTES.md says that nothing is hoisted just for that. The report says only
   `hoist`, so the office would quote for one. Should the fewest hoists come first?
5. **Keeping a piece upright doesn't cover its loose parts, or stairs.** A wardrobe of
   1500 x 900 x 2100 is kept upright, and its mirror door of 1500 x 200 x 2100 saves 200 of depth and
   of height. The crew is told to tip the mirror twice, and a part can't be marked to stay upright.
   And a fridge of 600 x 600 x 1800 is carried "upright" on stairs that are 1900 high at right angles
   to the slope, where it may have to lean.
6. **The report doesn't show straps.** The armchair is plain `carry`, as the ticket asks, so the
   office can't see there that the quote depends on them. The routes also strap a piece that would
   fit without.
