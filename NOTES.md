# Notes

## Open questions about the spec
- **Should the order that was set by hand last across several edits?** Today it's kept edit by edit,
  so a tile can get past a hand-moved one by way of another column. Add a and c (3 by 1) and b and d
  (3 by 2) in the order a, b, c, d. On medium, move c to column 0, row 1, above d. On wide, make a 3
  high, and then 1 again. Wide is as it was, but on medium c is at row 3, under d. The alternative is
  to store which tiles were on each side at the time of the move.
- **Should an edit of a narrower screen wrap it again, if that lowers a move that its editor hadn't
  seen?** Today a reset does, and so does adding or removing a tile with no move or resize, as on
  wide. The moved tile keeps its column and order, but not its row. Add a (6 by 1), b and c (3 by 1),
  d (6 by 1) and e (3 by 2). On medium, one editor moves c to column 3, row 3, and a stale one removes
  b. Then d is at row 3, and c at row 4. The alternative is to only close the gaps, which leaves that
  screen out of the wide order.
- **How much may one account store?** Anyone may sign up, and the limits below allow each some 200 MB
  of tiles, in memory. A reply to a request with an `idempotency-key`, which may be 0.8 MB, is also
  kept for a day. Once half of memory is used, anyone's repeat of an edit may get 409 in place of its
  reply. The alternative is a quota in bytes, or sign-up by invitation.
- **Should deleting a dashboard also withhold its stored replies?** Today someone who repeats their
  own actions within a day still gets the first reply. The alternative is the 409 that a removed member
  gets, but that would cover all of the members' other dashboards too.

The owner has settled these:
- **Does an editor send actions, or the layout that they ended with?** The service takes both. A
  layout can't always show who moved what: a swap of two stacked tiles looks the same whichever was
  dragged. So there, a move that changes only a tile's row is a guess, and gives way to any move that
  its editor hadn't seen. Once merged, a guess counts as a move. So if two stale layouts both seem to
  move one tile up or down, the first wins even if it was a wrong guess, and the second editor is
  told. Actions have no such doubt.
- **How long does a deliberate move hold its place?** Against every edit from a copy that didn't
  show it. An editor who has seen a tile may push it down like any other. It always rises if
  the tiles above it go, even if they were pushed away.
- **Which of two deliberate moves wins?** The one that arrives later.
- **Which screen widths are there?** Wide (12 columns), medium (6) and narrow (2). The wide layout
  leads, and the others follow it.
- **Is a pin for one width?** No. It holds the tile at every width.
- **What is a team?** The members of one dashboard, each an owner, an editor or a viewer.

## Rules that must always hold
1. Tiles never overlap or extend past the grid.
2. A pinned tile never moves, and only an owner can pin or unpin it.
3. A tile that was merely pushed aside never overrides someone's deliberate move.
4. Every live tile appears exactly once at every screen width.
5. What I adjusted by hand at one width isn't undone by an edit at another, and nor is the order
   that I set there. README.md has the exceptions.
6. Only a dashboard's members see it, and only its editors and owners change it.
7. An edit that was acknowledged is never lost.

## Other rules
- Moves and resizes of one tile merge. If together they'd pass the right edge, the tile shifts left.
- A move is replayed at the column and row that it named, whatever has changed around it since.
- In a whole layout, a tile that was resized and also changed rows always gets its size. But it may
  have been pushed, so it goes around any move that its editor hadn't seen.
- A tile that's dropped onto a pinned one, or grows into one, goes to the first free place below.
- A tile that another is dropped onto goes up, if the move has left room there, and otherwise down.
- Tiles rise straight up and never through another, so a gap above a pin may stay open.
- A removal beats a move or a resize, in either order. A pinned tile has to be unpinned first.
- A pin fixes a tile where it is when the request arrives.
- A stale edit never touches a tile that someone else added since, even under an id that it knows.
- Every accepted edit makes a revision, even if all of it was skipped. One from a revision that
  doesn't exist yet gets 409, and one with any malformed part is refused whole.
- When the wide layout changes, the narrower ones wrap their tiles in its reading order, at its sizes
  or the screen's width. A screen on which that same edit moved or resized a tile isn't wrapped again,
  except for a reset. That wraps it just before the edit's next move or resize, or else at its end.
- A step that's skipped leaves no trace: the rest of its edit goes as it would without it.
- Resizing a tile on a narrower screen keeps only its size. Moving it there anchors it. If it rises
  from its anchor, short of the top row, it returns when the gap fills, which a tile from other
  columns may do. A move or a resize on that screen, or any new pin, sets each anchor to where its
  tile then is. One that's skipped doesn't, and nor does a whole layout that moves nothing.
- A hand-moved tile that has gone under a pinned one to find room stays under it, even after an unpin.
- A tile that's added on a narrower screen gets that size on the others, and goes at the wide one's
  bottom.
- An owner can add any user by name, without their consent. Accounts can't be deleted.
- Someone who isn't a member gets 404, and a member without the right gets 403.
- Once someone is removed from any dashboard, a repeat of an earlier write of theirs isn't done again,
  but gets 409 in place of its reply. A whole layout for a dashboard that they can't see gets 404.
- Limits: 200 tiles, 200 actions in an edit, a height of 100 rows, a row number of 1,000,000,000 in a
  request, 200 characters in a title or a dashboard's name, 1,000 members, and 1,000 dashboards that
  one user created. A tile's id is 1 to 64 letters, digits, `-` or `_`.
