# Team Dashboard Layout

An HTTP service that merges rearrangements of a shared dashboard. Editors work on stale copies. The
service replays what they did on purpose, pushes other tiles down, lets tiles rise into gaps, and
keeps three layouts in step: `wide` (12 columns), `medium` (6) and `narrow` (2).

## Running it

    stet build
    tmp/main

It listens on 127.0.0.1:8080 and saves to data/. `HOST`, `PORT` and `DATA` change those.

```sh
url=127.0.0.1:8080
token=$(curl -s $url/join --json '{"name": "ann", "password": "a long password"}' | sed 's/.*"token":"\([^"]*\)".*/\1/')
api() { path=$1; shift; curl -s -H "Authorization: Bearer $token" "$url$path" "$@"; echo; }
id=$(api /dashboards --json '{"name": "Ops"}' | sed 's/.*"id":"\([^"]*\)".*/\1/')

# Revision 1 has cpu and errors side by side, and disk under cpu.
api /dashboards/$id/edits --json '{"base": 0, "actions": [
  {"type": "add", "id": "cpu", "title": "CPU", "w": 6, "h": 2},
  {"type": "add", "id": "errors", "title": "Errors", "w": 6, "h": 2},
  {"type": "add", "id": "disk", "title": "Disk", "w": 6, "h": 2}]}'

# One editor moves disk to the top right.
api /dashboards/$id/edits --json '{"base": 1, "actions": [{"type": "move", "id": "disk", "x": 6, "y": 0}]}'

# Another, still on revision 1, drags errors to the top left, which pushes cpu and disk down in their
# copy. The merge moves errors, and leaves disk at the top right.
api /dashboards/$id/layouts --json '{"base": 1,
  "before": [{"id": "cpu", "x": 0, "y": 0, "w": 6, "h": 2},
             {"id": "errors", "x": 6, "y": 0, "w": 6, "h": 2},
             {"id": "disk", "x": 0, "y": 2, "w": 6, "h": 2}],
  "after":  [{"id": "errors", "x": 0, "y": 0, "w": 6, "h": 2},
             {"id": "cpu", "x": 0, "y": 2, "w": 6, "h": 2},
             {"id": "disk", "x": 0, "y": 4, "w": 6, "h": 2}]}'

api /dashboards/$id/pins/errors -X PUT
```

## Routes

| Route | Who | Body, or what it does |
|-|-|-|
| `POST /join`, `POST /login` | anyone | `{name, password}`. The reply has a `token` |
| `POST /logout` | a user | Ends the session |
| `POST /dashboards` | a user | `{name}`. They own it, and it's empty at revision 0 |
| `GET /dashboards?limit=&from=` | a user | Their dashboards. Pass the reply's `next` as `from` |
| `GET /dashboards/:id` | a member | The dashboard, as below |
| `DELETE /dashboards/:id` | an owner | Deletes it |
| `POST /dashboards/:id/edits` | an editor or owner | `{base, screen, actions}` |
| `POST /dashboards/:id/layouts` | an editor or owner | `{base, screen, before, after}` |
| `PUT`, `DELETE /dashboards/:id/pins/:tile` | an owner | Pins or unpins a tile, and returns the dashboard |
| `GET /dashboards/:id/members` | a member | Each member's `id`, `name` and `role` |
| `POST /dashboards/:id/members` | an owner | `{name, role}`, as `owner`, `editor` or `viewer` |
| `DELETE /dashboards/:id/members/:user` | an owner, or that member | Removes the member with that id |
| `GET /healthz` | anyone | Whether the server is up |

A dashboard is `{id, name, revision, layouts: {wide, medium, narrow}}`. Each layout is
`{columns, tiles}`, and each tile is `{id, title, x, y, w, h, pinned, manual}`. `manual` marks one that
was adjusted by hand on that narrower screen. An error is `{error, message}`. Send an
`idempotency-key` header to make an edit safe to retry.

### Edits

`base` is the revision that the editor's copy was of, however old. `screen` is `wide` by default.

| Action's `type` | Fields | |
|-|-|-|
| `add` | `id`, `w`, `h`, and optionally `title`, `x` and `y` | With no position, it goes at the bottom |
| `move` | `id`, `x`, `y` | |
| `resize` | `id`, `w`, `h` | |
| `remove` | `id` | Removes it from every screen |
| `reset` | `id` | Has it follow the wide layout again, on this narrower screen |

A client that doesn't track actions can send the layout that it was given as `before`, and the one
that it ended with as `after`. Tiles that are in only one of them are added or removed. A new column
or size is deliberate. For a tile that only changed rows, the service looks for a few moves that
explain the layout. Those are *guesses*, and give way to moves that the editor hadn't seen.

Either way, the reply is the merged dashboard, and `skipped`, a list of `{tile, reason}` for what
couldn't be replayed. The reason is `missing`, `pinned`, `moved_by_other` (for a guess), `id_taken` or
`full`. NOTES.md has the finer rules and the limits.

### Order on the narrower screens

Medium and narrow follow the wide order, which is top to bottom and then left to right. But a tile
that was moved by hand on one of them keeps its column, its size and its place among the others
there, through edits at other widths, unpins, and resets of other tiles. What was above it stays
above and what was below stays below, wherever the two share a column both before and after. It may
go lower to stay so, and gaps still close. There are two exceptions:

- Any tile may pass a pinned one to find room.
- A tile that an edit adds, resets on that screen, or deliberately moves on wide takes a new place,
  unless it's hand-moved there. **It goes just after the last tile that's ahead of it on wide, or
  just before the first automatic tile that's behind it on wide, whichever comes first.** A hand-moved
  tile in the top row stays there. A guess doesn't give a tile a new place, since the tile may only
  have been pushed.

## What's proved, and what's only tested

Proved, of every board that the code can make (src/board.stet):
- No tiles overlap or extend past the grid, and each screen's layout has each tile exactly once.
- No operation on a board changes a pinned tile, on any screen, but for unpinning that tile.
- A step that deliberately moves or resizes unpinned tiles gives them the column and size that were
  asked for, if those fit. It leaves the other screens alone, and other tiles in their columns.
- That step never pushes down a tile whose move the editor hadn't seen, or changes its column or
  size, unless it deliberately changes that tile or puts another on its cells. A guessed move
  doesn't count as deliberate here.
- On a narrower screen, that step marks a tile that it resizes, and anchors one that it moves. When
  the screen follows the wide one, a marked tile keeps its size. An anchored one also keeps its
  column, and stays in the top row if it's there.
- When a screen follows the wide one, no tile changes sides of an anchored one, unless one of the two
  is pinned, or the other isn't anchored and was named as taking a new place. The gaps that close
  after a removal or an unpin take no tile past another.

It's also proved that a dashboard's name and tiles are only read for its members, and by the checks
below.

Checked on every change, before it's saved: only editors and owners change a layout, only owners
change pins and members (though anyone may leave), and each dashboard keeps an owner.

Only tested:
- Turning requests into steps, numbering revisions, deciding what's skipped, and writing replies.
- That marks and anchors outlast pinning and unpinning.
- Telling moves from displacement in a whole layout, and that replaying them gives that layout.
- Which tiles an edit names as taking a new place, and so that a whole edit keeps the hand order.
- Which rows moved and pushed tiles end up in, that automatic tiles follow the wide order, and that no
  gap is left.
- That an acknowledged edit outlasts crashes and disk faults, and that edits at the same time merge.
- The largest requests, which take up to about 0.2 s each (test/largest.stet).
