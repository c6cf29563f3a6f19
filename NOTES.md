# Notes

## Open questions about the spec
- **Does an editor send actions, or the layout that they ended with?** The service takes both. A
  layout can't always show who moved what: a swap of two stacked tiles looks the same whichever was
  dragged. So there, a move that changes only a tile's row gives way to any move that its editor
  hadn't seen.
- **How long does a deliberate move hold its place?** Against every edit from a copy that didn't
  show it. An editor who has seen a tile may push it down like any other.
- **Which of two deliberate moves wins?** The one that arrives later.
- **Which screen widths are there?** Wide (12 columns), medium (6) and narrow (2). The wide layout
  leads, and the others follow it.
- **Is a pin for one width?** No. It holds the tile at every width.
- **What is a team?** The members of one dashboard, each an owner, an editor or a viewer.

## Rules that must always hold
1. Tiles never overlap or extend past the grid.
2. A pinned tile never moves, and only an owner can pin or unpin it.
3. A tile that was merely pushed aside never overrides someone's deliberate move.
4. Every live tile appears exactly once at every screen width.
5. What I adjusted by hand at one width isn't undone by an edit at another.
6. Only a dashboard's members see it, and only its editors and owners change it.
7. An edit that was acknowledged is never lost.
