# Team Dashboard Layout

This is an HTTP service for teams that share a dashboard of rectangular tiles, as in a cloud console.
The console's front end calls it to store each dashboard's layout, and to merge what several people do
to it at once.

Editors move, resize, add and remove tiles in their own copies, which may be out of date. Each such
action pushes other tiles aside. The service replays only what an editor did on purpose, so a tile that
they merely pushed never overrides a colleague's move. It also closes gaps, keeps the layouts for three
screen widths in step, lets owners pin tiles in place, and can undo one edit without losing the others.

## Running it

Build the server and start it:

    stet build
    tmp/main

It listens on 127.0.0.1:8080 and saves its data in data/. The variables `HOST`, `PORT` and `DATA` change
those.

Then run this in another terminal. It needs curl 7.82 or later, and a server on which nobody has signed
up as ann yet.

```sh
url=127.0.0.1:8080
token=$(curl -s $url/join --json '{"name": "ann", "password": "a long password"}' |
  sed 's/.*"token":"\([^"]*\)".*/\1/')
post() { curl -s -H "Authorization: Bearer $token" "$url$1" --json "$2"; echo; }
id=$(post /dashboards '{"name": "Ops"}' | sed 's/.*"id":"\([^"]*\)".*/\1/')

# This cuts a reply down to its revision, and each tile's column and row on the wide screen.
show() {
  sed -E -e 's/.*"revision":([0-9]+).*"wide":[^[]*\[([^]]*)\].*/revision \1:\2/' \
    -e 's/\{"id":"([a-z]+)"[^}]*"x":([0-9]+),"y":([0-9]+)[^}]*\},?/  \1 (\2, \3)/g'
}

# Add three tiles.
post /dashboards/$id/edits '{"base": 0, "actions": [
  {"type": "add", "id": "cpu", "title": "CPU", "w": 6, "h": 2},
  {"type": "add", "id": "errors", "title": "Errors", "w": 6, "h": 2},
  {"type": "add", "id": "disk", "title": "Disk", "w": 6, "h": 2}]}' | show

# One editor moves disk to the top right.
post /dashboards/$id/edits '{"base": 1, "actions": [
  {"type": "move", "id": "disk", "x": 6, "y": 0}]}' | show

# Another, still on revision 1, drags errors to the top left, and sends their whole layout.
post /dashboards/$id/layouts '{"base": 1,
  "before": [{"id": "cpu", "x": 0, "y": 0, "w": 6, "h": 2},
             {"id": "errors", "x": 6, "y": 0, "w": 6, "h": 2},
             {"id": "disk", "x": 0, "y": 2, "w": 6, "h": 2}],
  "after":  [{"id": "errors", "x": 0, "y": 0, "w": 6, "h": 2},
             {"id": "cpu", "x": 0, "y": 2, "w": 6, "h": 2},
             {"id": "disk", "x": 0, "y": 4, "w": 6, "h": 2}]}' | show

# Undo the move of disk.
post /dashboards/$id/undo '{"revision": 2}' | show
```

You should see this:

```text
revision 1:  cpu (0, 0)  errors (6, 0)  disk (0, 2)
revision 2:  cpu (0, 0)  errors (6, 2)  disk (6, 0)
revision 3:  cpu (0, 2)  errors (0, 0)  disk (6, 0)
revision 4:  cpu (0, 2)  errors (0, 0)  disk (0, 4)
```

Revision 3 is the merge. The second editor's layout had disk on the left, but they had only pushed it
there, so it stays at the top right. Revision 4 puts disk back under cpu, and keeps the later move of
errors.

**Only set `HOST` to a network whose users you trust.** Anyone who can reach the service may sign up,
and there's no quota in bytes. A dashboard of 200 tiles takes up to about 20 MB, since its history keeps
50 earlier versions. So one account's 1,000 dashboards can fill some 20 GB of memory, and several times
that of disk. Each reply to a request with an `idempotency-key`, which may be 0.8 MB, is also kept for a
day, however many there are. Once half of memory is used, anyone's repeat of an edit may get 409 in
place of its reply, and at three quarters, writes get 507.

## The routes and their rules

This section gives the main rules. NOTES.md has the finer ones, and the limits on sizes.

### Terms

- A dashboard has a layout for each of three **screens**. `wide` has 12 columns, and the **narrower**
  ones, `medium` and `narrow`, have 6 and 2. Columns and rows count from 0, at the top left.
- Each change makes a numbered **revision**. An edit is **stale** if its editor's copy was of an
  earlier revision than the latest.
- A dashboard's team are its **members**, each of whom is an owner, an editor or a viewer.
- A **pinned** tile stays as it is on every screen, until an owner unpins it.
- A step that can't be carried out is **skipped**, and the rest of its request still goes through.
- To **wrap** a narrower screen is to lay it out again in the **wide order**, as words are wrapped onto
  lines. That order goes from top to bottom, and then from left to right.
- A tile on a narrower screen is **automatic**, and follows wide, until someone moves or resizes it
  there. It's then `manual`. If they moved it, it's also **hand-moved**.

### Routes

A caller who has signed in sends their token as `Authorization: Bearer TOKEN`.

| Route | Who may call it | What it does |
|-|-|-|
| `POST /join`, `POST /login` | Anyone | Signs up or logs in with `{name, password}`, and returns a `token` |
| `POST /logout` | A user | Ends that token's session |
| `POST /dashboards` | A user | Creates a dashboard from `{name}`. They own it, and it's empty at revision 0 |
| `GET /dashboards?limit=&from=` | A user | Lists their dashboards. Pass the reply's `next` as `from` |
| `GET /dashboards/:id` | A member | Returns the dashboard |
| `DELETE /dashboards/:id` | An owner | Deletes it |
| `POST /dashboards/:id/edits` | An editor or owner | Merges `{base, screen, actions}` |
| `POST /dashboards/:id/layouts` | An editor or owner | Merges `{base, screen, before, after}` |
| `GET /dashboards/:id/history` | A member | Says who changed what, in the latest 50 revisions |
| `POST /dashboards/:id/undo` | An editor or owner | Takes back `{revision}`, which may be anyone's edit or undo |
| `PUT`, `DELETE /dashboards/:id/pins/:tile` | An owner | Pins or unpins a tile, and returns the dashboard |
| `GET /dashboards/:id/members` | A member | Lists each member's `id`, `name` and `role` |
| `POST /dashboards/:id/members` | An owner | Gives a user a role, from `{name, role}` |
| `DELETE /dashboards/:id/members/:user` | An owner, or that member | Removes the member with that id |
| `GET /healthz` | Anyone | Says whether the server is up |

A dashboard is `{id, name, revision, layouts: {wide, medium, narrow}}`. Each layout is
`{columns, tiles}`, and each tile is `{id, title, x, y, w, h, pinned, manual}`. A role is `owner`,
`editor` or `viewer`, and an error is `{error, message}`. Send an `idempotency-key` header to make an
edit or an undo safe to retry.

### Edits

An edit gives `base`, the revision that the editor's copy was of, however old that is. Its `screen` is
`wide` by default. It then lists the editor's actions:

| Action's `type` | Fields | What it does |
|-|-|-|
| `add` | `id`, `w`, `h`, and optionally `title`, `x` and `y` | Adds a tile, at the bottom if it has no position |
| `move` | `id`, `x`, `y` | Moves the tile on this screen |
| `resize` | `id`, `w`, `h` | Resizes it on this screen |
| `retitle` | `id`, `title` | Changes its title on every screen. The title may be empty |
| `remove` | `id` | Removes it from every screen |
| `reset` | `id` | Makes it automatic again, on this narrower screen |

A retitle moves nothing, and merges with anyone's move or resize of that tile. Of two retitles, the
later to arrive wins.

The reply is the merged dashboard, along with `skipped`, which is a list of `{tile, reason}`. The reason
is `missing`, `pinned`, `id_taken` or `full`.

### Whole layouts

A client that doesn't track actions can send the layout that it was given as `before`, and the one that
it ended with as `after`. The service works out the steps between them, and replies as it does to an
edit. It lists each skipped tile once, and a new one that's refused as `id_taken` or `full`.

- A tile that's in only one of the two is added or removed.
- A new size is deliberate. So is a new column, which is called a **sure** move, as a `move` action and
  a new tile's position are. But if a tile was widened, and shifted left just as far as the right edge
  requires, its new column is part of the resize and isn't a move.
- A tile that changed only its row may have been dragged or pushed. So the service looks for a few
  moves that explain the layout, and those are **guesses**. A guess gives way to any move that the
  editor hadn't seen. If that move was of the same tile, the guess is skipped as `moved_by_other`.
- A tile is retitled if `before` and `after` both give its `title`, and the two differ.

A tile needs only `id`, `x`, `y`, `w` and `h`. Without `pinned`, it counts as pinned if the dashboard now
has it pinned at that place. A layout can't change a tile's pin.

Whole layouts have two limits that actions don't:

- **A guess can be wrong.** On a narrower screen, it then marks the tile that was pushed as hand-moved,
  and not the one that was dragged.
- **`before` has to list every tile of the editor's copy.** If it leaves one out and `after` has that
  id, the id is reported as `id_taken`, but the existing tile is still moved.

### Order on the narrower screens

When wide changes, medium and narrow are wrapped. But a hand-moved tile keeps its column, its size and
its place among the others, through edits at other widths, restarts, pins, unpins, and resets of other
tiles. It may go lower to do so, and gaps still close.

An edit **sets the order** of a narrower screen when one of its moves or resizes there takes effect. In
the layout that it leaves, each hand-moved tile makes a **set pair** with every other tile that shares a
column with it. Together those pairs are the screen's **set order**. In data from before orders were
saved, each screen's order counts as set just as it is. There are two rules about order:

- **The set order lasts** until another edit sets it. The tiles of a pair may end up side by side, but
  whenever they share a column again, the one that was above is above.
- **A single edit doesn't swap any other tile with a hand-moved one either,** if the two share a column
  both before and after it. If that conflicts with the set order, the set order wins. Likewise, a
  hand-moved tile that has only risen to the top row leaves it if the set order needs it to.

Both rules have two exceptions:

- Any tile may pass a pinned one to find room.
- A tile that an edit adds, resets on that screen, or surely moves on wide **takes a new place**, unless
  it's hand-moved there. It goes just after the last tile that's ahead of it on wide, or just before the
  first automatic tile that's behind it on wide, whichever comes first. A hand-moved tile in the top row
  stays there. A guess doesn't give a tile a new place, since the tile may only have been pushed.

A pair is **released** once either tile is removed or takes a new place, or once one has passed the
other while that was pinned. Only an undo can give it back.

### History

The reply is `{history}`, newest first, and each entry is `{revision, by, at, screen, undoes, changes}`.
`by` is a user's name, and `at` is in Unix seconds. `screen` is null for a pin or an unpin, and `undoes`
is null except in an undo. Data from before there was a history starts with an empty one.

`changes` is a sorted list of `{tile, change}` for what took effect. A change is `added`, `removed`,
`moved`, `resized`, `reset`, `retitled`, `pinned` or `unpinned`. Pushed tiles and skipped steps aren't
listed. A merged guess is `moved`, and an add at a position is just `added`.

### Undo

An undo makes a revision, and has an edit's reply. Its entry has the undone revision's number and
screen, and the changes that it took back, with `added` and `removed` swapped. A revision that doesn't
exist yet gets 409, any other that's not in the history gets 410, and a pin or an unpin gets 422.

What an undo does depends on what has happened since that revision. A later change and its undoing
cancel out, if both came after it. Every other later change **stands**, including an undo's, a pin and
an unpin.

**If nothing but retitles stands, and no tile is skipped, every screen goes back exactly as it was,**
including `manual` and the set order. The later titles stay. Otherwise, or if the revision did nothing
but retitle, only its own changes are taken back:

- A tile that it added is removed. One that it removed returns with its title, on every screen. One
  that it moved, resized or reset is put back on that screen. One that it retitled gets the title that
  it had before that revision.
- On wide, the tile asks for its old place or size, and pushes others as usual. But it goes below any
  pinned tile in its way, and any whose later move stands.
- **A tile that gets its place on wide back gets its order there too.** Take each tile that shared a
  column with it before that revision, and shares one now. The one that was above is above again. Among
  the other tiles, it goes by its old row.
  - That leaves out tiles that are pinned, or whose later move on wide stands. If there's no room above
    one of those, the tile goes below it, and so do the tiles that belong under it.
  - It gives way where the other tiles' own order prevents it. If a tile was between two that have
    since traded places, it gets back its side of just one.
- On a narrower screen, the tile gets back what was adjusted by hand there, or else follows wide. The
  other tiles keep their set order.
- **Taking back a removal, or a move on wide, gives back the set pairs that it released** on each
  narrower screen. They then last like any others.
  - That leaves out a pair if either tile is pinned, or has been given another place since. A move or a
    reset on that screen does that, and so does a move on wide of a tile that wasn't hand-moved there.
  - It gives way where the other tiles' set order prevents it, which includes their order with a pin.
  - It doesn't apply to a screen on which a later move or resize stands. There, only a hand-moved tile
    that's put back brings its order with it, as far as the other tiles' own order allows.

**Edits that are undone oldest first may not give the first layout back,** since each undo has to work
around the later edits that still stand. To get it back, undo the newest first.

A tile that can't be taken back is left alone. `skipped` lists it once, sorted by tile, with the first
reason that applies:

1. It's `missing` if a later removal of it stands, even if it has since returned or another tile has
   its id.
2. It's `pinned` if it's pinned now.
3. A tile that would return may be `id_taken`, or else `full`.
4. It's `changed_since` if a later move, resize or reset of it stands on that screen, or for an added
   tile on any screen. Those don't count if the revision only retitled it. For a tile that the revision
   added or retitled, a later retitle that stands counts too, on any screen.

To a stale edit, an undo is like any edit. A tile that returns is newly added, and a move that's taken
back is a deliberate move, unless the tile now follows wide.

## What's proved, and what's only tested

`stet prove` proves the claims in src/, which have the exact terms, and `stet test --scripts` runs the
tests. The proofs are about calls that return, and they trust Stet's store and its JSON. The numbers
here are those of the rules in NOTES.md.

**1 and 2. Tiles never overlap or leave the grid, and each is on every screen once.** This is proved of
every dashboard, and so is that a view shows it as it is. An edit is proved to add only its own tiles,
and to remove just those that it names and *may change*, which are the unpinned ones in its editor's
copy. That gaps close, and which rows tiles end up in, is only tested.

**3. A pinned tile never moves, and only an owner pins it.** This is proved of every route, and also
checked before each change is saved. For an undo that goes back exactly, the proof rests on a check, on
every call, that the earlier revision had the same pins.

**4. A pushed tile never overrides a move.** It's proved that an edit gives each tile that it may change
the column or size of its last move or resize, as far as that fits, unless it then resets or adds that
id. A tile whose move the editor hadn't seen keeps its column and size unless the edit surely moves,
resizes, resets or removes that very tile, and it goes no lower unless the edit surely moves or resizes
another onto its cells. It's also proved that a whole layout never takes a push, or a resize's shift,
for a sure move. The proofs stop here:
- Of a guess, they cover only a new size. Which moves are guessed, that all of a layout's changes are
  found, and that replaying them gives that layout, is only tested.
- On a narrower screen, the proof about the row leaves out an edit that may wrap that screen. That's one
  with a reset, or one that adds or removes a tile with no move or resize that takes effect.
- They tell what an editor had seen from each tile's record of when it was added and last moved. An add
  and a sure move are proved to set that record. That a guess sets it, and that it stays right, is only
  tested.

**5. What was adjusted by hand lasts.** It's proved that no set pair is ever reversed. Edits at other
widths, pins and unpins are proved to keep each adjustment, and to release a pair only as described
above. They're proved to keep the rule for a single edit too, but that proof stops at an edit that
widens either tile of a set pair that was side by side. It's only tested that the rule then gives way
just in a conflict, that a wrap always finds a layout, and that the order outlasts a restart. Only tests
show that automatic tiles follow the wide order, where a tile that takes a new place goes, and that its
pairs are released.

**6. A title changes nothing else.** It's proved that an edit changes just the titles that it names, and
that a whole layout names only those that differ. An edit that only retitles, and its undo, are proved
to change no place, size, `manual` or set order. It's only tested that a retitle makes no difference to
the rest of its edit or to an undo, that a whole layout of new titles moves nothing, and that a new
tile's retitle wins over the title that it was added with.

**7. An undo never overrides a change that stands.** This is proved, given the revision's changes, the
dashboard before it and the later changes that stand. Recording and finding those is only tested, and
so is telling whether a revision only retitled.

**8. An undo gives back a tile's order.** On the same terms, it's proved that every screen goes back
exactly if nothing stands but retitles that skip no tile. If anything else stands, the proofs only limit
what an undo may change, and keep the set pairs of unpinned tiles that the revision at most retitled.
That it then takes anything back, where those tiles go, which pairs return or stay, and which tiles a
stale edit sees as moved, is only tested.

**9. Only members see a dashboard, and only editors and owners change it.** This is proved of every
route, and so is that only owners delete it or change its members, though anyone may leave. That the
replies to an outsider or a former member give nothing away is only tested. `stet test` notes that its
access test made no edit with `x`, `y` or one kind of action, so another test in src/main.tests sends
every kind of action as every kind of caller.

**10. An acknowledged edit is never lost.** It's proved that the edit which is merged is the one that
was sent, and that a stored dashboard only ever changes to its next revision, until it's deleted. That
the routes store the result and send it, that it outlasts crashes and disk faults, that requests at the
same time merge, and that data from before orders were saved still opens, is only tested.

Some rules are checked on every change, but not proved. Each dashboard keeps an owner, each revision is
recorded under its author's name, a history goes with its dashboard, and the limits on members and
dashboards hold.

The rest is only tested: which requests are refused, what `skipped` and the history list, and that a
skipped step leaves no trace. The tests in src/scenes/ call the real server. Those in src/sessions.tests,
src/order_model.tests and src/undo_model.tests check random sessions against plain models, and
test/largest.stet sends the largest requests, which take up to about 0.2 s each.
