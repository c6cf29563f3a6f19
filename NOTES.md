# Notes

## Open questions about the spec
- **Does a pin prevent a tile's old order on wide, if there's no room for the tile above it?** Today it
  doesn't. The tile goes under the pin, and takes along the neighbors that belong under it, which can
  leave the rows above the pin empty. The same goes for a tile whose later move stands.
- **Has a later guess on wide given its tile "another place", to an undo?** Today it has, and so has a
  move that left wide as it was, since the history lists both as `moved`. So that tile's pair with a
  hand-moved one that returns isn't given back.

The owner has settled these:
- **Does an editor send actions, or the layout that they ended with?** The service takes both. A
  layout can't always show who moved what: a swap of two stacked tiles looks the same whichever was
  dragged. So there, a move that changes only a tile's row is a guess, and gives way to any move that
  its editor hadn't seen. Once merged, a guess counts as a move. So if two stale layouts both seem to
  move one tile up or down, the first wins even if it was a wrong guess, and the second editor is
  told. Actions have no such doubt.
- **How long does a deliberate move hold its place?** Against every edit from a copy that didn't
  show it. An editor who has seen a tile may push it down like any other. It always rises if
  the tiles above it go, even if they were pushed away.
- **Which of two deliberate moves wins?** The one that arrives later.
- **Which screen widths are there?** Wide (12 columns), medium (6) and narrow (2). The wide layout
  leads, and the others follow it.
- **Is a pin for one width?** No. It holds the tile at every width.
- **What is a team?** The members of one dashboard, each an owner, an editor or a viewer.
- **Does the order that was set by hand last across several edits?** Yes, until the next move or
  resize on that screen. README.md has the rule and its exceptions.
- **May an edit of a narrower screen wrap it again, if that lowers a move that its editor hadn't
  seen?** Yes. A reset does, and so does adding or removing a tile with no move or resize. The moved
  tile keeps its column and its order.
- **How much may one account store?** Sign-up is open, and there's no quota in bytes. The service is
  for a network whose users are trusted.
- **Does deleting a dashboard also withhold its stored replies?** No. Someone who repeats their own
  edit within a day may still get its first reply.
- **How hard should a wrap look for columns that keep both rules about order?** There's no search.
  Each tile in turn takes a column that suits both, if there is one. So the rule for a single edit can
  give way, though moving several tiles aside at once would have kept it.
- **Does a later add at a position hold its row against an undo?** No. The history has it as just
  `added`, so a tile that's put back on wide pushes it down like any other.
- **If one edit removed a tile and added another with its id, are they undone as one?** No, they're
  two tiles. So if the new one has been removed since, the id is skipped as `missing` and the old one
  still returns. If both are skipped, the id is listed once, with the first reason that applies to either.
- **Does a later retitle hold against an undo?** Yes, whichever screen it named. An undo of the tile's
  add, or of an earlier retitle, skips the tile as `changed_since`.
- **If one revision both retitled a tile and moved, resized or reset it, may an undo take back just
  one of those?** No, a tile is taken back whole or not at all.
- **Does undoing a revision that only retitled put every screen back exactly?** No, it changes only
  titles, even if no later change stands.

## Rules that must always hold
1. Tiles never overlap or extend past the grid.
2. A pinned tile never moves, and only an owner can pin or unpin it.
3. A tile that was merely pushed aside never overrides someone's deliberate move.
4. Every live tile appears exactly once at every screen width.
5. What I adjusted by hand at one width isn't undone by an edit at another. An order that I set
   there isn't reversed by any number of edits at other widths. README.md has the exceptions.
6. Only a dashboard's members see it, and only its editors and owners change it.
7. An edit that was acknowledged is never lost.
8. An undo never overrides a later change that stands. That tile stays added or removed, keeps the
   title, column or size that it was given, and, if it was moved on wide, goes no lower there.
9. Changing a title never changes any tile's place, size or `manual`, or an order that was set, on any
   screen.
10. However stale an edit or a whole layout is, it changes only the titles that its editor changed.
11. An undo that puts a tile back also gives back its order, on wide and as it was set by hand, within
    README.md's limits and rule 8.
12. A later retitle never changes where an undo puts tiles, unless it has a tile skipped.
13. A whole layout that only resizes a tile, as the action would, never counts as a sure move of it.

Rules 1 to 7 and 9 hold through an undo, except for the changes that it takes back.

## Other rules
- Moves and resizes of one tile merge. If together they'd pass the right edge, the tile shifts left.
- A move is replayed at the column and row that it named, whatever has changed around it since.
- In a whole layout, a tile that was resized and also changed rows always gets its size. But it may
  have been pushed, so it goes around any move that its editor hadn't seen.
- A tile's `title` may be left out of a whole layout, but a null one gets 400.
- A tile that's dropped onto a pinned one, or grows into one, goes to the first free place below.
- A tile that another is dropped onto goes up, if the move has left room there, and otherwise down.
- Tiles rise straight up and never through another, so a gap above a pin may stay open.
- A removal beats a move, a resize or a retitle, in either order. A pinned tile has to be unpinned first.
- A pin fixes a tile where it is when the request arrives.
- A stale edit never touches a tile that someone else added since, even under an id that it knows.
- Every accepted edit makes a revision, even if all of it was skipped. One from a revision that
  doesn't exist yet gets 409, and one with any malformed part is refused whole.
- When the wide layout changes, the narrower ones wrap their tiles in its reading order, at its sizes
  or the screen's width. A screen on which that same edit moved or resized a tile isn't wrapped again,
  except for a reset. That wraps it just before the edit's next move or resize, or else at its end.
- A step that's skipped leaves no trace: the rest of its edit goes as it would without it.
- Resizing a tile on a narrower screen keeps only its size. Moving it there anchors it. If it rises
  from its anchor, short of the top row, it returns when the gap fills, which a tile from other
  columns may do. A move or a resize on that screen, or any new pin, sets each anchor to where its
  tile then is. One that's skipped doesn't, and nor does a whole layout that moves nothing.
- Adding a tile at a position counts as a move, so on a narrower screen it sets the order.
- A move on wide that leaves wide as it was gives its tile no new place, and releases no pair.
- If wrapping a screen would reverse an order that's set, it's wrapped with each hand-moved tile going
  back toward its anchor. A tile whose turn comes on the wrong side of a hand-moved one then stands
  beside it. Only if it's too wide for that does it leave the wide order, or take the top row from it.
- A hand-moved tile that has gone under a pinned one to find room stays under it, even after an unpin.
- A tile that's added on a narrower screen gets that size on the others, and goes at the wide one's
  bottom.
- The history lists every step that wasn't skipped, even a move to where the tile already was, or a
  retitle to the title that it had. A new tile in a whole layout is just `added`. Tiles and changes are
  both sorted as text.
- Undos cancel from the newest back, so a change stands again once its undoing is undone.
- To an undo, a tile that has returned is still the same tile, and one that was added under its id isn't.
- An undo removes tiles before it brings any back, and those return in the order of their ids until
  the dashboard is full. It makes a revision even if all of it was skipped.
- A tile whose resize is taken back doesn't return to its old row. It does get its old column, if the
  resize had shifted it, unless it follows wide.
- A hand-moved tile that's put back on a narrower screen gets back its order among the tiles that
  haven't been given another place since, even pinned ones, as far as their own order allows. Its
  released pairs may then override that order, as README.md says. Among the rest it goes by its old row,
  under any hand-moved tile in that row. A tile that stops being hand-moved takes a new place, as after
  a reset. Putting back a hand adjustment sets that screen's anchors, as a move does.
- The pairs that an undo gives back are those of the tile that was removed or moved, and not any that
  the slip released by pushing another tile past a pin. A hand-moved tile that's set under it, and has
  risen to the top row of its old columns, goes back toward its anchor.
- A later add at a position isn't a move that stands, so it doesn't stop pairs from being given back.
- To a stale edit, a tile that returns or whose reset is taken back counts as moved, on each screen
  where it doesn't follow wide.
- An owner can add any user by name, without their consent. Accounts can't be deleted.
- Someone who isn't a member gets 404, and a member without the right gets 403.
- Once someone is removed from any dashboard, a repeat of an earlier write of theirs isn't done again,
  but gets 409 in place of its reply. A whole layout for a dashboard that they can't see gets 404.
- Limits: 200 tiles, 200 actions in an edit, a height of 100 rows, a row number of 1,000,000,000 in a
  request, 200 characters in a title or a dashboard's name, 1,000 members, and 1,000 dashboards that
  one user created. A tile's id is 1 to 64 letters, digits, `-` or `_`.
