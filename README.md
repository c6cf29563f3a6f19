# Team Dashboard Layout

An HTTP service that merges rearrangements of a shared dashboard. Editors work on stale copies. The
service replays what they did on purpose, pushes other tiles down, lets tiles rise into gaps, and
keeps three layouts in step: `wide` (12 columns), `medium` (6) and `narrow` (2).

## Running it

    stet build
    tmp/main

It listens on 127.0.0.1:8080 and saves to data/. `HOST`, `PORT` and `DATA` change those.

**Only set `HOST` to a network whose users you trust.** Anyone who can reach the service may sign up,
and there's no quota in bytes. One account can fill some 20 GB of memory, and several times that of
disk, with 1,000 dashboards of 200 tiles. Each takes up to about 20 MB, since its history keeps 50
earlier boards. Each reply to a request with an `idempotency-key`, which may be 0.8 MB, is also kept for
a day, however many there are. Once half of memory is used, anyone's repeat of an edit may get 409 in
place of its reply, and at three quarters, writes get 507.

```sh
url=127.0.0.1:8080
token=$(curl -s $url/join --json '{"name": "ann", "password": "a long password"}' | sed 's/.*"token":"\([^"]*\)".*/\1/')
api() { path=$1; shift; curl -s -H "Authorization: Bearer $token" "$url$path" "$@"; echo; }
id=$(api /dashboards --json '{"name": "Ops"}' | sed 's/.*"id":"\([^"]*\)".*/\1/')

# Revision 1 has cpu and errors side by side, and disk under cpu.
api /dashboards/$id/edits --json '{"base": 0, "actions": [
  {"type": "add", "id": "cpu", "title": "CPU", "w": 6, "h": 2},
  {"type": "add", "id": "errors", "title": "Errors", "w": 6, "h": 2},
  {"type": "add", "id": "disk", "title": "Disk", "w": 6, "h": 2}]}'

# One editor moves disk to the top right.
api /dashboards/$id/edits --json '{"base": 1, "actions": [{"type": "move", "id": "disk", "x": 6, "y": 0}]}'

# Another, still on revision 1, drags errors to the top left, which pushes cpu and disk down in their
# copy. The merge moves errors, and leaves disk at the top right.
api /dashboards/$id/layouts --json '{"base": 1,
  "before": [{"id": "cpu", "x": 0, "y": 0, "w": 6, "h": 2},
             {"id": "errors", "x": 6, "y": 0, "w": 6, "h": 2},
             {"id": "disk", "x": 0, "y": 2, "w": 6, "h": 2}],
  "after":  [{"id": "errors", "x": 0, "y": 0, "w": 6, "h": 2},
             {"id": "cpu", "x": 0, "y": 2, "w": 6, "h": 2},
             {"id": "disk", "x": 0, "y": 4, "w": 6, "h": 2}]}'

api /dashboards/$id/pins/errors -X PUT
```

## Routes

| Route | Who | Body, or what it does |
|-|-|-|
| `POST /join`, `POST /login` | anyone | `{name, password}`. The reply has a `token` |
| `POST /logout` | a user | Ends the session |
| `POST /dashboards` | a user | `{name}`. They own it, and it's empty at revision 0 |
| `GET /dashboards?limit=&from=` | a user | Their dashboards. Pass the reply's `next` as `from` |
| `GET /dashboards/:id` | a member | The dashboard, as below |
| `DELETE /dashboards/:id` | an owner | Deletes it |
| `POST /dashboards/:id/edits` | an editor or owner | `{base, screen, actions}` |
| `POST /dashboards/:id/layouts` | an editor or owner | `{base, screen, before, after}` |
| `GET /dashboards/:id/history` | a member | Who changed what, in the latest 50 revisions |
| `POST /dashboards/:id/undo` | an editor or owner | `{revision}`. Takes back anyone's edit or undo |
| `PUT`, `DELETE /dashboards/:id/pins/:tile` | an owner | Pins or unpins a tile, and returns the dashboard |
| `GET /dashboards/:id/members` | a member | Each member's `id`, `name` and `role` |
| `POST /dashboards/:id/members` | an owner | `{name, role}`, as `owner`, `editor` or `viewer` |
| `DELETE /dashboards/:id/members/:user` | an owner, or that member | Removes the member with that id |
| `GET /healthz` | anyone | Whether the server is up |

A dashboard is `{id, name, revision, layouts: {wide, medium, narrow}}`. Each layout is
`{columns, tiles}`, and each tile is `{id, title, x, y, w, h, pinned, manual}`. `manual` marks one that
was adjusted by hand on that narrower screen. An error is `{error, message}`. Send an
`idempotency-key` header to make an edit or an undo safe to retry.

### Edits

`base` is the revision that the editor's copy was of, however old. `screen` is `wide` by default.

| Action's `type` | Fields | |
|-|-|-|
| `add` | `id`, `w`, `h`, and optionally `title`, `x` and `y` | With no position, it goes at the bottom |
| `move` | `id`, `x`, `y` | |
| `resize` | `id`, `w`, `h` | |
| `retitle` | `id`, `title` | Applies to every screen. The title may be empty |
| `remove` | `id` | Removes it from every screen |
| `reset` | `id` | Has it follow the wide layout again, on this narrower screen |

A retitle moves nothing, and merges with anyone's move or resize of that tile. Of two, the later to
arrive wins.

A client that doesn't track actions can send the layout that it was given as `before`, and the one
that it ended with as `after`. Tiles that are in only one of them are added or removed. A new column
or size is deliberate. But if a tile was widened, and shifted left just as far as the right edge
requires, its new column is part of the resize and isn't a move.

For a tile that kept its column or was only shifted, the service looks for a few moves that explain the
layout. Those are *guesses*, and give way to moves that the editor hadn't seen. **A guess can be wrong,
and on a narrower screen it then marks the wrong tile as hand-moved:** the one that was pushed, and not
the one that was dragged. Actions have no such doubt.

A tile needs only `id`, `x`, `y`, `w` and `h`. Without `pinned`, it counts as pinned if the dashboard now
has it pinned at that place. A layout can't change a tile's pin. It retitles a tile if `before` and
`after` both give its `title`, and the two differ.

Either way, the reply is the merged dashboard, and `skipped`, a list of `{tile, reason}` for what
couldn't be replayed. The reason is `missing`, `pinned`, `moved_by_other` (for a guess), `id_taken` or
`full`. A whole layout lists each tile once, and a new one that's refused as `id_taken` or `full`.
NOTES.md has the finer rules and the limits.

### Order on the narrower screens

Medium and narrow follow the wide order, which is top to bottom and then left to right. But a tile
that was moved by hand on one of them keeps its column, its size and its place among the others
there, through edits at other widths, restarts, pins, unpins, and resets of other tiles. It may go
lower to do so, and gaps still close.

- **The order that's set lasts.** An edit sets the order on a narrower screen when one of its moves
  or resizes there takes effect. That's the order that the edit leaves, and it lasts until the next
  such edit of that screen. Take a hand-moved tile, and any other that shared a column with it then.
  Whenever the two share a column again, the one that was above is above. They may stand side by side.
  In data from before orders were saved, each screen's order counts as set as it stands.
- **Nor does a single edit swap any other tile with a hand-moved one,** if the two share a column both
  before and after it. If that conflicts with the order that's set, that order wins. Likewise, a
  hand-moved tile that has only risen to the top row leaves it if that order needs it to.

There are two exceptions:

- Any tile may pass a pinned one to find room.
- A tile that an edit adds, resets on that screen, or deliberately moves on wide takes a new place,
  unless it's hand-moved there. **It goes just after the last tile that's ahead of it on wide, or
  just before the first automatic tile that's behind it on wide, whichever comes first.** A hand-moved
  tile in the top row stays there. A guess doesn't give a tile a new place, since the tile may only
  have been pushed.

A pair is released for good once either tile is removed or takes a new place, or once one has passed
the other while that was pinned. Only an undo can give it back.

### History

The reply is `{history}`, newest first, and each entry is `{revision, by, at, screen, undoes, changes}`.
`by` is a user's name, and `at` is in Unix seconds. `screen` is null for a pin or an unpin, and `undoes`
is null except in an undo. Data from before there was a history starts with an empty one.

`changes` is a sorted list of `{tile, change}` for what took effect: `added`, `removed`, `moved`,
`resized`, `reset`, `retitled`, `pinned` or `unpinned`. Pushed tiles and skipped steps aren't listed. A
merged guess is `moved`, and an add at a position is just `added`.

### Undo

An undo makes a revision, and has an edit's reply. Its entry has the undone revision's number and
screen, and the changes that it took back, with `added` and `removed` swapped. A revision that doesn't
exist yet gets 409, any other that's not in the history 410, and a pin or an unpin 422.

A later change and its undoing cancel out, if both came after that revision. Every other later change
*stands*, including an undo's, a pin and an unpin. **If nothing but retitles stands, and no tile is
skipped, every screen goes back exactly as it was,** including `manual` and the order that was set. The
later titles stay. Otherwise, or if that revision did nothing but retitle, only its own changes are
taken back:

- A tile that it added is removed. One that it removed returns with its title, on every screen. One
  that it moved, resized or reset is put back on that screen. One that it retitled gets the title that
  it had before that revision.
- On wide, the tile asks for its old place or size, and pushes others as usual. But it goes below any
  pinned tile in its way, and any whose later move stands.
- **A tile that gets its place on wide back gets its order there too.** Take each tile that shared a
  column with it before that revision, and shares one now. The one that was above is above again. Among
  the other tiles, it goes by its old row.
  - That leaves out tiles that are pinned, or whose later move on wide stands. If there's no room above
    one of those, the tile goes below it, and so do the tiles that belong under it.
  - It gives way where the other tiles' own order prevents it. If a tile was between two that have
    since traded places, it gets back its side of just one.
- On a narrower screen, it gets back what was adjusted by hand there, or else follows wide. The other
  tiles keep their set order.
- **Taking back a removal, or a move on wide, gives back the set pairs that it released** on each
  narrower screen. They then last like any others.
  - That leaves out a pair if either tile is pinned, or has been given another place since.
  - It gives way where the other tiles' set order prevents it, which includes their order with a pin.
  - It doesn't apply to a screen on which a later move or resize stands. There, only a hand-moved tile
    that's put back brings its order with it, as far as the other tiles' own order allows.

**Edits that are undone oldest first may not give the first layout back,** since each undo has to work
around the later edits that still stand. To get it back, undo the newest first.

A tile that can't be taken back is left alone. It's in `skipped` once, sorted by tile, with the first
reason that applies:

1. `missing`: a later removal of it stands, even if another tile has its id.
2. `pinned`.
3. `id_taken`, then `full`, for one that would return.
4. `changed_since`: a later move, resize or reset of it stands on that screen, or for an added tile on any.
   Those don't count if the revision only retitled it. For a tile that the revision added or retitled,
   a later retitle that stands counts too, on any screen.

To a stale edit, an undo is like any edit. A tile that returns is newly added, and a move that's taken
back is a deliberate move, unless the tile now follows wide.

## What's proved, and what's only tested

Below, a *sure* move is an action, or in a whole layout a tile that's new or changed columns, other
than by a resize's shift. Any other is a guess, and so is the place of a resized tile that left its row.
An editor *may change* a tile unless it's pinned, or was added or brought back since their copy.

The proofs are about calls that return, and trust Stet's store and its JSON. They tell what an editor
had seen from each tile's record of when it was added and last moved. An add and a sure move are proved
to set that record. That a merged guess sets it, and that it stays right afterward, is only tested.

Proved of every board (src/board.stet, src/view.stet):
- No tiles overlap or extend past the grid.
- No two tiles whose order is set are the wrong way round.
- A dashboard's view has each tile exactly once on each screen, with that tile's own place, `title`,
  `pinned` and `manual`. The view that's made for an edit, an undo or a pin is of the stored board.

Proved of every edit, however long and however stale (src/merge.stet):
- It makes one revision, pins and unpins nothing, and changes no pinned tile on any screen.
- A tile goes just if the edit removes it, and it was unpinned and in the editor's copy. Any new tile
  is one that the edit adds. An id that it adds is there afterward, unless the edit removes it too, or
  reports the dashboard as full.
- A tile that the editor may change ends with the title of their last retitle of it, if there is one.
  Every other keeps its title. A new tile has the title that it was added with, or that of its last
  retitle. That the retitle wins there is only tested.
- If it only retitles, it changes no place, size, `manual` or set order on any screen.
- A tile that the editor may change ends with the column or size of their last move or resize of it,
  as far as that fits, unless they then reset that id or add it. On a narrower screen it's marked as
  `manual`. Of a guess, this covers only a new size.
- A tile whose move the editor hadn't seen keeps its column and size, unless the edit surely moves,
  resizes, resets or removes that very tile. Nor does it end up lower, unless one of the edit's sure
  moves or resizes puts a tile on the cells that it has at that point. A guess's size counts there
  only for a tile that someone else has moved since. On a narrower screen, the proof about its row
  stops at edits that may wrap the screen again: those that reset a tile, or that add or remove one
  with no move or resize that takes effect.
- On every other screen, and on its own if it asks to place no tile there, it keeps what was done by
  hand, but for the tiles that it resets or removes. A resized tile keeps its size. A hand-moved one
  also keeps its column. An edit of a narrower screen changes no column or size on wide, and takes no
  tile lower there.
- If one of its moves or resizes takes effect on a narrower screen, that screen's order is set as the
  edit leaves it. On any other, no pair is added, and each stays set unless a tile of it is removed, is
  reset there, is surely moved on wide while not hand-moved there, or ends up past the other while one
  is pinned. So an order lasts through any number of edits.
- On a screen where it asks to place no tile, no tile changes sides of a hand-moved one, outside the
  two exceptions. That proof stops at an edit that widens either of two tiles which have a set order
  and stood side by side. A hand-moved tile keeps the top row, unless it's the lower of two such tiles.

Pinning and unpinning are proved to change just that one pin, to move no tile that's left pinned, and
to keep what was done by hand, and its order, in the same way. A pin moves nothing.

Proved of every undo (src/undo.stet), given the revision's changes, the board before it, and the later
changes that stand. Recording and finding those is only tested, and so is telling whether a revision
only retitled.
- It makes one revision, and pins, unpins and changes no pinned tile. If it goes back exactly, that rests
  on a check, on every call, that the earlier board has the same pinned tiles.
- If the revision only retitled, the undo changes no place, size, `manual` or set order on any screen.
- Any other revision goes back exactly, if nothing stands but retitles of tiles that it neither added nor
  retitled. Each screen then has the earlier board's tiles, places, adjustments by hand and set order.
  A tile whose retitle stands keeps its title, and any other gets its earlier one.

If any other change stands, or if the revision only retitled, the proofs limit what an undo may change.
They don't say that it takes anything back.
- A tile goes only if that revision added it, and no move, resize, reset or retitle of it stands. One
  comes only if that revision removed it and no removal of it stands, and then it has its old title and
  is newly added.
- Any other tile keeps its column and size on wide, and what was adjusted by hand on a narrower screen,
  unless that revision changed it there and no later move, resize or reset of it stands there. If its
  move on wide stands, it goes no lower there.
- A tile that stays keeps its title, unless that revision retitled it and no later retitle of it stands.
  If its title changes, it's to the one that it had before that revision.
- Two tiles keep their set order, if that revision at most retitled them and neither is pinned.

Proved of every request (src/edits.stet, src/intent.stet):
- The edit that's merged has the `base` and `screen` that were sent, and a step for each action.
- A whole layout asks to add just the tiles that are only in `after`, and to remove just those that are
  only in `before`. It never resets a tile, resizes one whose size is the same in both, or surely moves
  one that's in its old column, or the one that a resize action would shift it to. It retitles a tile
  only to its title in `after`, and only if `before` gives it another.

Proved of every route, and also checked on every change before it's saved (src/state.stet):
- Only editors and owners change a layout. Only owners change pins, change members (though anyone
  may leave) or delete a dashboard.
- A pinned tile stays as it is until it's unpinned.
- A stored board is only ever changed to one with the next revision number, or deleted with its
  dashboard.

It's also proved that a dashboard's name, tiles and history are only read for its members, and by those
checks.

Checked on every change, but not proved: each dashboard keeps an owner, each revision is recorded under
its author's name, a history goes with its dashboard, and the limits on members and dashboards.

Only tested:
- Which rows moved and pushed tiles end up in, where a tile that takes a new place goes, that
  automatic tiles follow the wide order, and that no gap is left.
- That a wrap always finds a layout which keeps the set order. That after a tile is widened, the rule
  for a single edit gives way only in a conflict, and the top row only to a tile that's set above.
- That a whole edit does release the pairs of a tile that takes a new place.
- That the set order outlasts a restart, and that data from before orders were saved still opens.
- That a whole layout's moves, resizes and retitles are all found, which moves are guessed, and that
  replaying them gives that layout, with or without `pinned`. A narrower one that only removes tiles is
  wrapped again instead.
- That the rest of an edit goes as it would without its retitles, and that a whole layout which only
  changes titles moves nothing.
- That valid requests are accepted and malformed ones refused, what `skipped` lists, that a skipped
  step leaves no trace, and that the routes store the merged board and send its view.
- What the history lists, and which changes stand. That while one stands, an undo does take back all
  that it can, where those tiles end up, and that the set order of any other pair is kept. What an
  undo's `skipped` lists, and which of its tiles a stale edit sees as moved.
- That a tile which is put back gets its order on wide and its released pairs, and that those give way
  only as described. That a later retitle doesn't change where an undo puts tiles, when other changes
  stand too.
- That the replies to an outsider or a former member don't depend on the dashboard.
- That an acknowledged edit, undo or pin outlasts crashes and disk faults, and that edits or undos at
  the same time merge.
- The largest requests, which take up to about 0.2 s each (test/largest.stet).

src/sessions.tests also checks whole edits against a plain model, in random sessions of stale editors
who send several actions or a whole layout. src/order_model.tests follows the set order through such
sessions, and src/undo_model.tests has its own history, to check undos against.

`stet test` notes that the access test made no edit with `x`, `y` or one kind of action. Its own tries
at those are ones that the API refuses, so a scene in src/main.tests sends every kind of action as
every kind of caller.
