# Notes

README.md explains the terms that are used here.

## Rules that must always hold
1. Tiles never overlap or extend past the grid.
2. Every live tile appears exactly once at every screen width.
3. A pinned tile never moves, and only an owner can pin or unpin it.
4. A tile that was merely pushed aside never overrides someone's deliberate move. Nor does a whole
   layout that only resizes a tile, as the action would, ever count as a sure move of it.
5. What was adjusted by hand at one width isn't undone by an edit at another, and an order that was
   set there isn't reversed by any number of them. README.md has the exceptions.
6. An edit or a whole layout, however stale, changes only the titles that its editor changed. A new
   title never changes any tile's place, size or `manual`, or a set order, on any screen. Nor does it
   change where an undo puts tiles, unless it has a tile skipped.
7. An undo never overrides a later change that stands. That tile stays added or removed, keeps the
   title, column or size that it was given, and, if it was moved on wide, goes no lower there.
8. An undo that puts a tile back also gives back its order, on wide and as it was set by hand, within
   README.md's limits and rule 7.
9. Only a dashboard's members see it, and only its editors and owners change it.
10. An edit that was acknowledged is never lost.

The rules about edits hold through an undo too, except for the changes that it takes back.

## Other rules

### Merging edits
- Every accepted edit makes a revision, even if all of it was skipped. One from a revision that
  doesn't exist yet gets 409, and one with any malformed part is refused whole.
- A step that's skipped leaves no trace: the rest of its edit goes as it would without it.
- A move is replayed at the column and row that it named, whatever has changed around it since. Of two
  deliberate moves, the one that arrives later wins.
- A deliberate move holds its place against every edit from a copy that didn't show it. An editor who
  has seen the tile may push it down like any other. It always rises if the tiles above it go, even if
  they were pushed away.
- Moves and resizes of one tile merge. If together they'd pass the right edge, the tile shifts left.
- A removal beats a move, a resize or a retitle, in either order.
- A stale edit never touches a tile that someone else added since, even under an id that it knows.
- A tile that another is dropped onto goes up, if the move has left room there, and otherwise down.
- Tiles rise straight up and never through another, so a gap above a pin may stay open.

### Whole layouts
- Once it's merged, a guess counts as a move. So if two stale layouts both seem to move one tile up or
  down, the first wins even if it was a wrong guess, and the second editor is told.
- A tile that was resized and also changed rows always gets its size. But it may have been pushed, so
  it goes around any move that its editor hadn't seen.
- A tile's `title` may be left out, but a null one gets 400.

### Pins
- A pin fixes a tile where it is when the request arrives.
- A tile that's dropped onto a pinned one, or grows into one, goes to the first free place below.
- A hand-moved tile that has gone under a pinned one to find room stays under it, even after an unpin.

### The narrower screens
- An automatic tile has its size on wide, or else the screen's width if that's less.
- An edit wraps its own narrower screen if it resets a tile. That happens just before the edit's next
  move or resize, or else at its end. It also does if it adds or removes a tile, with no move or resize
  that takes effect. Either wrap may lower a move that the editor hadn't seen, but that tile keeps its
  column and its order.
- A tile that's added on a narrower screen gets that size on the others, and goes at the wide one's
  bottom. Adding it at a position counts as a move, and so sets the order.
- Resizing a tile there keeps only its size. Moving it there gives it an *anchor*, which is the place
  where it landed. If it rises from its anchor, short of the top row, it returns when the gap fills,
  which a tile from other columns may do.
- A move or a resize on that screen, or any new pin, sets each anchor to where its tile then is. One
  that's skipped doesn't, and nor does a whole layout that moves nothing.
- A move on wide that leaves wide as it was gives its tile no new place, and releases no pair.
- If a wrap would reverse a set pair, the screen is wrapped with each hand-moved tile going back toward
  its anchor. A tile whose turn comes on the wrong side of a hand-moved one then stands beside it. Only
  if it's too wide for that does it leave the wide order, or take the top row from it.
- In a wrap, each tile in turn takes a column that suits both rules about order, if there is one.
  There's no search, so the rule for a single edit can give way though moving several tiles aside at
  once would have kept it.

### The history
- It lists every step that wasn't skipped, even a move to where the tile already was, or a retitle to
  the title that it had. A new tile in a whole layout is just `added`. Tiles and changes are both sorted
  as text.

### What an undo takes back
- An undo makes a revision even if all of it was skipped.
- Undos cancel from the newest back, so a change stands again once its undoing is undone.
- A tile is taken back whole or not at all, even if the revision both retitled it and moved, resized or
  reset it.
- A tile that has returned is still the same tile, and one that was added under its id isn't. So if one
  edit removed a tile and added another with its id, and the new one has been removed since, the id is
  skipped as `missing` and the old one still returns. If both are skipped, the id is listed once, with
  the first reason that applies to either.
- An undo removes tiles before it brings any back, and those return in the order of their ids until
  the dashboard is full.
- To a stale edit, a tile that returns or whose reset is taken back counts as moved, on each screen
  where it doesn't follow wide.

### Where an undo puts tiles
- An undo goes by what the history lists. So a later guess on wide, or a later move that left wide as it
  was, has given its tile "another place", and that tile's pairs aren't given back. But a later add at a
  position isn't a move that stands. Its tile is pushed down like any other, and it doesn't stop pairs
  from being given back.
- On wide, a tile keeps its old order even if that takes it and its neighbors under a pin or a later
  move, and leaves the rows above that empty.
- A tile whose resize is taken back doesn't return to its old row. It does get its old column, if the
  resize had shifted it, unless it follows wide.
- A hand-moved tile that's put back on a narrower screen gets back its order among the tiles that
  haven't been given another place since, even pinned ones, as far as their own order allows. Its
  released pairs may then override that order. Among the rest it goes by its old row, under any
  hand-moved tile in that row.
- A tile that stops being hand-moved takes a new place, as after a reset. Putting back a hand adjustment
  sets that screen's anchors, as a move does.
- The released pairs that are given back are those of the tile that was removed or moved, and not any
  that the revision released by pushing another tile past a pin. A hand-moved tile that's set under it,
  and has risen to the top row of its old columns, goes back toward its anchor.

### Members and repeated requests
- An owner can add any user by name, without their consent. Accounts can't be deleted.
- Someone who isn't a member gets 404, and a member without the right gets 403.
- Once someone is removed from any dashboard, a repeat of an earlier write of theirs isn't done again,
  but gets 409 in place of its reply. A whole layout for a dashboard that they can't see gets 404.
- Deleting a dashboard doesn't withhold its stored replies. Someone who repeats their own edit within a
  day may still get its first reply.

### Limits
- A dashboard has at most 200 tiles and 1,000 members, and one user may have created 1,000 dashboards.
- An edit has 1 to 200 actions. A tile is at most 100 rows high, and a row number in a request is at
  most 1,000,000,000.
- A title or a dashboard's name has at most 200 characters. A tile's id is 1 to 64 letters, digits, `-`
  or `_`.
