# Reviews

## 2027-01-09, after squashes were added (e01a1ca)
**No bug was found.** All of this was tried on the running service, over HTTP:
- Squashes at each edge, and ones that are null, fractional, misspelled, repeated or put on a part.
  Also 24 odd names, such as `NULL`, SQL, combining marks and half a surrogate pair, and odd ids and
  `after` values.
- 9,000 random trips against test/model.py, with many exact fits and ties, loops of rooms, parts as
  large as their piece, and the largest squash allowed. Verdicts, parts, and counts of pivots and
  steps all agreed.
- A stranger, a crew, a surveyor and ended tokens, and an item reached through another move.
- Retries: eight at once, with another body, from another account, and after a later change.
- Sixteen callers adding items or saving surveys at once, and reads that race replacements.
- An upgrade from the build before squashes with 301 saved items, and then a restart. Replies were
  the same but for a `squash` of zeros, and a retry across the upgrade added nothing twice.
- The hardest report in test/largest.py, from `stet build`. It took 7 s alone, and at most 25 s with
  twelve at once, while small requests took 0.02 s. Deleting its move partway did no harm. (The
  development build of `stet run` takes 31 s, and there one of the twelve got 504.)

The database wasn't stopped during a write.

### For the owner to decide
Each of these follows a ticket or NOTES.md, but could hurt a user. The worst come first. The
clearance is 20, and sizes are width x depth x height. Unless a case says otherwise, the piece stands
in a 4000 x 4000 x 2400 lounge, with a door to the truck that's 740 wide and 1975 high.

1. **A squash still counts once the padding has come off.** A sofa of 2100 x 920 x 880 has a squash
   of 80 in height, and cushions of 1800 x 200 x 450 that save 80 of height. It gets `dismantle`, and
   is sent through the door at 720. If it's the cushions that give, the bare frame is 800, and jams.
   The ticket says that the two add up, but nothing warns a surveyor of this. Should README.md say
   to list only what the piece gives with its parts off?
2. **Savings that overlap count twice.** A wardrobe of 1200 x 760 x 2000, kept upright, has two doors
   side by side that each save 25 of depth. It's sent through a door of 740 by 2100 at 710, though
   it's 735, which leaves 5 mm. README.md does warn of this.
3. **Listing a part can cancel a squash.** The ticket's armchair, 850 x 880 x 760 with a squash of 40
   in height, gets `carry`. List its back too, as 850 x 150 x 760 saving 100 of depth, and it gets
   `dismantle`, since a part that's still on doesn't squash. With a back that's 750 deep it gets
   `stuck`. Backs and arms often run a piece's full height or depth, and the reply doesn't say that
   the squash was set aside. The ticket says both that a part has no squash, and to plan "with the
   piece that much smaller". Should straps squash a part that's still on?
4. **A load that needs one hoist may be given two.** The lounge's only way out is a window to a yard.
   From there, two wide doors lead through a garage to the truck, and a `window` leads over the
   wall. The armchair is hoisted through both windows, to save a step. A second hoist is also chosen
   to save a pivot, though NOTES.md says that nothing is hoisted just for that. The report says only
   `hoist`, so the office would quote for one. Should the fewest hoists come first?
5. **Keeping a piece upright doesn't cover its loose parts, or stairs.** A wardrobe of
   1500 x 900 x 2100 is kept upright, and its mirror door of 1500 x 200 x 2100 saves 200 of depth and
   of height. The crew is told to tip the mirror twice, and a part can't be marked to stay upright.
   And a fridge of 600 x 600 x 1800 is carried "upright" on stairs that are 1900 high at right angles
   to the slope, where it may have to lean.
6. **The report doesn't show straps.** The armchair is plain `carry`, as the ticket asks, so the
   office can't see there that the quote depends on them. The routes also strap a piece that would
   fit without.

## 2027-01-09, a second look at the same code (c62f775)
**No bug was found,** though gap 1 below gives wrong answers if an older build shares the database.
This review looked where the last one didn't, over HTTP and with the program from `stet build`:
- A failing database, with twelve writers on two copies. A proxy cut 1,700 connections, 391 of them
  just after a commit, and also refused them all for 3 s and stalled for 12 s. The copies were killed
  six times. None of 2,346 accepted items was lost or doubled, and no survey was mixed. Each 503 whose
  item had been saved said that it might have been. Postgres itself wasn't crashed.
- Three copies that start at once on an empty database. Tokens that are ended on another copy, 32 new
  tokens at once for one account, a changed ADMIN_TOKEN, and retries after a deletion.
- An upgrade straight from the first build (ef2b388), a rollback, and a restore from `pg_dump`.
- Paging past a deleted row, bodies that aren't UTF-8, the largest survey with its names escaped
  (1.3 MB), and README.md's example as it's written.
- Very large replies: routes of 11 loads with 299 steps each (13 MB), and a report with 99 pivots for
  each of 500 items (65 MB). Each took under a second.
- Another move's routes and report took at most 0.03 s beside twelve of the hardest reports, and
  abandoned reports stop. No write was refused with 32 surveyors on separate moves. With a million
  items saved, each request that was tried took under 0.02 s.
- 6,000 random items in homes of up to 12 rooms. The report and the routes always agreed, even on
  `pivot_at`. Turning north by a quarter, and shuffling and reversing the openings, changed no verdict
  or `remove`. More room or less clearance never made a verdict worse.

### For the owner to decide
These are besides the six above, and have the same defaults. The worst come first.

1. **The build before squashes still runs on this database, and leaves a stale squash.** It keeps
   serving through an upgrade, and also starts after one, as in a rollback. Add the ticket's armchair
   with its squash of 40. Through the old build (4110a3a), replace it with an oak chest of the same
   850 x 880 x 760 and no squash. Today's build reads the chest back with the squash, and gives it
   `carry` where it should be `stuck`. Replace it the same way with a table top of 850 x 880 x 30, and
   the whole move's report gets 400 with `field` `squash`, naming no item. It isn't listed as a bug,
   since only the old build makes that write. Should that build be kept from starting, and README.md
   say to stop it before an upgrade?
2. **A survey that's saved from a stale copy undoes a correction.** Two surveyors read a survey. One
   corrects the door from 740 to 700, and the other then adds a room. Both get 204, and the door is
   740 again, so routes go by the wrong width. There's no version to send, and `If-Match` is ignored.
   Should the second save be refused?
3. **Each piece is planned as if the home were empty.** Two sofas of 2100 x 920 x 820 both go to a den
   of 2200 x 1000, whose door is 1000 by 2000 with travel east-west. Both get `carry`, though only one
   can stand there. README.md doesn't say that other furniture is left out, or that the order of
   loading is up to the crew. Should it?
4. **A flight that's listed as a room counts as level floor.** README.md tells surveyors to list one
   so. Take a flight of 1000 x 3500 x 2000, with stairs 720 wide at its top and 620 at its bottom, and
   landings too small to turn in. A fridge of 700 x 600 x 1800, kept upright, gets `carry`, by "In
   flight, swing it a quarter turn". Should a survey be able to mark a room where nothing is turned?
5. **A restore brings ended tokens back.** Take a backup, delete an office account, and restore. Its
   token works again, and deleted a move. README.md says nothing of backups. Should it say to end
   those tokens again?
6. **The route or parts that are chosen can be far more work than another choice.**
   - A cabinet of 720 x 600 x 1900 is sent through the 740 door with 20 to spare, though a patio door
     of 1800 by 2100 is also one step. The one that's listed first wins.
   - The pivot ticket's chest is sent over three flights of stairs, to save its one pivot.
   - A unit of 2000 x 810 x 1900, kept upright, has nine parts that each save 10 of depth, and then
     one that saves 90. All nine come off, where the last alone would do.
7. **A survey with no opening to the truck is accepted.** Even a 300 mm stool is then `stuck`, and
   nothing tells the office that a door was left out.
