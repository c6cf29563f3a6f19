# Reviews

## 2027-01-08, after retitling (7d4ec64)

**No bug found.**

Tried, on the built server:
- About 300,000 random steps: stale edits, whole layouts, pins and undos, on all three screens. None got
  a 5xx, overlapped tiles, left a gap or lost a tile. Over half were in sessions that checked that a
  fresh layout is saved as sent, and that an undo straight after an edit is exact. The rest checked that
  the history lists each change of tile, title or size, that a set order lasts, and that a title moves
  nothing.
- Odd titles (empty, NUL, 200 and 201 emoji, half a surrogate pair), repeated and unknown fields, and
  huge numbers.
- A stranger, a viewer and an editor on a dashboard's routes, and the last owner stepping down.
- An `idempotency-key` repeated after a restart, and with another body, user or dashboard.
- Four callers at once while the server was killed, which lost no acknowledged edit. A second server on
  a link to the data, and a journal cut short, were both refused.
- 200 tiles with the longest ids and titles, moved, reversed, retitled, removed and undone. Each request
  took at most 0.12 s.

### For the owner to decide

Each of these follows README.md or NOTES.md as written, but could hurt a user. Steps are on wide unless
they say otherwise, and [2] is the revision that a step makes.

1. **Should a later retitle stop an undo from going back exactly?** It stands like any other change, so
   mending a typo changes where an undo puts tiles. That sits badly with "changing a title never changes
   any tile's place, or an order that was set".
   - Add a and b, each 6 by 2 [1]. On narrow, move a to (0, 2), under b [2]. Remove b [3]. Retitle a [4].
     Undo 3. Narrow has a above b, so the order that was set is lost. Without the retitle, b is above a.
   - Add a, b and c, each 12 by 1 [1]. Pin c [2]. Resize a to 12 by 3 [3]. Retitle b [4]. Undo 3. Rows 0
     and 1 are empty, and a and b are at rows 3 and 4, under the pin. Without the retitle, they're back
     at rows 0 and 1.

   Nothing is listed in `skipped` either time.
2. **Should an undo give back a title when it can't give back the place?** This is open in NOTES.md.
   Add a to d, each 6 by 2 [1]. In one edit, retitle d to "Oops" and move it to (0, 0) [2]. Move d to
   (6, 0) [3]. Undo 2. d is skipped as `changed_since` and stays "Oops". The history doesn't show titles,
   so to learn the old one, someone has to undo the later move first.
3. **Should an undo call a tile `missing` when it's there?** From the same four tiles, remove a [2].
   Undo 2 [3], undo 3 [4], and undo 2 again [5], so a is back. Undo 3. a stays, and is skipped as
   `missing`, since the removal in 4 still stands. Undoing 5 does remove it.
4. **Should a screen with no `manual` tile always follow wide?** From the same four tiles, on narrow, move
   a to (0, 7) and remove it, in one edit. Wide reads c, b, d, but narrow reads b, c, d, since a screen
   isn't wrapped again by an edit that moved a tile there.

## 2027-01-08, a second look (d621882)

**No bug found.**

Tried, on the built server, where the review above hadn't looked:
- Undos while later changes stand, in about 550,000 random steps. Each tile that was taken back got its
  size, its `manual` and its column on wide. An undo that was all skipped moved nothing, and automatic
  tiles always had wide's size.
- README.md's rule for a tile that takes a new place, on narrow, in 96,000 adds, resets and wide moves.
- 19,000 stale edits, each sent once as an action and once as a whole layout. Only a drag within one
  column had the history name the wrong tile.
- Data saved by three earlier versions (3c44a13, acd897d and ca7b846), with 300 dashboards each. Layouts,
  histories and a kept reply were the same after the upgrade, and edits and undos went on from there.
- 20,000 requests on 200 tiles, many of them hand-moved, including unpins. The slowest took 0.21 s. Also
  a history of 30,000 changes, and a repeat of a reply of 0.8 MB.
- Running out of room for the data, by a limit on file size, which gave 507 and lost nothing. A kill
  after 3,000 large edits, and then 25 exact undos.
- Paging through 1,000 dashboards, the limit on those, odd names and paths, two owners stepping down or
  demoting each other at once, a logout across a restart, and README.md's example.

Not tried: the limit of 1,000 members, since sign-ups from one address stop at 600.

### For the owner to decide

Each of these follows README.md or NOTES.md as written, but could hurt a user. Steps are on wide unless
they say otherwise. "The four tiles" are a to d, each 6 by 2, added in revision 1.

1. **Should an undo say so when a tile can't get back?** Add a and b, each 12 by 2 [1]. Move b to (0, 0)
   [2]. Resize a to 12 by 3 [3]. Undo 2. Nothing changes on any screen, and b is still above a. But nothing
   is skipped, and the history lists b as `moved`. b asks for row 2, a no longer fits above that, and so b
   rises again. A user would expect a above b.
2. **Should undoing a move on wide give back the order that the move released?** Add a and b, each 6 by 2
   [1]. On narrow, move b to (0, 2), under a [2]. Move a to (6, 2) [3], which puts b first on narrow.
   Resize b to 6 by 3 [4]. Undo 3. a is first on wide again, but narrow keeps b above a, which is neither
   the wide order nor the one that was set. Without the resize, a is above b.
3. **Should a wrong guess cost an editor the order that they set?** From the four tiles, on narrow, send
   a whole layout with b dragged under c [2]. The history has c as `moved`, and c is `manual`, not b. Move
   b to (0, 0) on wide [3]. Narrow reads b, a, c, d. Had the drag been an action, it would still read
   a, c, b, d. The settled answer on guesses weighs only their effect on stale layouts.
4. **Should a resize at the right edge count as a move, in a whole layout?** Add a, b and c, each 6 by 2
   [1]. Move c to (6, 0) [2]. From revision 1, send a whole layout in which b is widened to 8, so that it's
   at (4, 0), with a at (0, 2) and c at (0, 4). b's new column makes it a sure move, which pushes c down
   to row 2. The same resize as an action leaves c at (6, 0).
5. **Should a whole layout's new tile be skipped twice?** Add a [1], and then z [2]. From revision 1, send
   a whole layout that adds its own z. `skipped` has z as both `id_taken` and `missing`. On a full
   dashboard it has both `full` and `missing`. An `add` action with a position gets only the first reason.
