# Reviews

## 2027-01-08, after retitling (7d4ec64)

**No bug found.**

Tried, on the built server:
- About 300,000 random steps: stale edits, whole layouts, pins and undos, on all three screens. None got
  a 5xx, overlapped tiles, left a gap or lost a tile. Over half were in sessions that checked that a
  fresh layout is saved as sent, and that an undo straight after an edit is exact. The rest checked that
  the history lists each change of tile, title or size, that a set order lasts, and that a title moves
  nothing.
- Odd titles (empty, NUL, 200 and 201 emoji, half a surrogate pair), repeated and unknown fields, and
  huge numbers.
- A stranger, a viewer and an editor on a dashboard's routes, and the last owner stepping down.
- An `idempotency-key` repeated after a restart, and with another body, user or dashboard.
- Four callers at once while the server was killed, which lost no acknowledged edit. A second server on
  a link to the data, and a journal cut short, were both refused.
- 200 tiles with the longest ids and titles, moved, reversed, retitled, removed and undone. Each request
  took at most 0.12 s.

### For the owner to decide

Each of these follows README.md or NOTES.md as written, but could hurt a user. Steps are on wide unless
they say otherwise, and [2] is the revision that a step makes.

1. **Should a later retitle stop an undo from going back exactly?** It stands like any other change, so
   mending a typo changes where an undo puts tiles. That sits badly with "changing a title never changes
   any tile's place, or an order that was set".
   - Add a and b, each 6 by 2 [1]. On narrow, move a to (0, 2), under b [2]. Remove b [3]. Retitle a [4].
     Undo 3. Narrow has a above b, so the order that was set is lost. Without the retitle, b is above a.
   - Add a, b and c, each 12 by 1 [1]. Pin c [2]. Resize a to 12 by 3 [3]. Retitle b [4]. Undo 3. Rows 0
     and 1 are empty, and a and b are at rows 3 and 4, under the pin. Without the retitle, they're back
     at rows 0 and 1.

   Nothing is listed in `skipped` either time.
2. **Should an undo give back a title when it can't give back the place?** This is open in NOTES.md.
   Add a to d, each 6 by 2 [1]. In one edit, retitle d to "Oops" and move it to (0, 0) [2]. Move d to
   (6, 0) [3]. Undo 2. d is skipped as `changed_since` and stays "Oops". The history doesn't show titles,
   so to learn the old one, someone has to undo the later move first.
3. **Should an undo call a tile `missing` when it's there?** From the same four tiles, remove a [2].
   Undo 2 [3], undo 3 [4], and undo 2 again [5], so a is back. Undo 3. a stays, and is skipped as
   `missing`, since the removal in 4 still stands. Undoing 5 does remove it.
4. **Should a screen with no `manual` tile always follow wide?** From the same four tiles, on narrow, move
   a to (0, 7) and remove it, in one edit. Wide reads c, b, d, but narrow reads b, c, d, since a screen
   isn't wrapped again by an edit that moved a tile there.
