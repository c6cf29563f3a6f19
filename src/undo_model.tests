// Plays drawn sessions of edits, pins and undos, beside a plain model from README.md's words. The
// model keeps its own history, and works out for itself which changes stand.
import random
import ./board { Board, Screen, Tile, TileId }
import ./helpers {
  added, drawn_step, expect_order_kept, expect_tidy, is_above, is_hand_moved,
  has_same_places_and_records, leads_down, has_same_places, has_same_places_and_titles, moved,
  order_on, picture, resized, stacked,
}
import ./history { Kind }
import ./merge { Step }
import ./timeline { Timeline }

// A tile's id, and the revision that first added it.
data Key { id: Text, first: Int }

// A revision, and the tiles that there were before it.
data Past { screen: Screen?, undoes: Int = 0, deeds: Set<(Key, Kind)>, live: Set<Key> }

data Model {
  line: Timeline = Timeline {},
  past: Map<Int, Past> = Map(),
  added_in: Map<Key, Int> = Map(),  // When each live tile was added or brought back.
}

fn Model.live(self) -> Set<Key> { Set.of(@added_in.keys()) }

fn Model.key(self, id: Str) -> Key? {
  @added_in.keys().first_where(key => key.id == id).map(key => copy key)
}

fn tile_in(board: Board, id: Str) -> Tile { board.tiles[board.find(id) else panic("it's gone")] }

fn Model.record(edit self, take past: Past) {
  revision = @line.board.revision
  listed = history.listed(@line.entries[revision - 1].effects)
  expect Set.of(listed.map(one => (Text(one.tile), one.change)))
    == Set.of(past.deeds.map(((key, kind)) => (copy key.id, kind)))
  for screen in Screen.all {
    expect_tidy(@line.board, screen, Set.of(@live().map(key => copy key.id)))
  }

  @past[revision] = past
}

// Without a `base`, the edit is from the latest revision.
fn Model.send(edit self, steps: List<Step>, screen: Screen = :wide, base: Size? = none) {
  revision = @line.board.revision + 1
  var past = Past { screen, deeds: Set(), live: @live() }
  for step in steps {
    (id, kind) = match step {
      :add(new) => (Text(new.id), Kind.added)
      :remove(id) => (Text(id), Kind.removed)
      :reset(id) => (Text(id), Kind.reset)
      :retitle(id, _) => (Text(id), Kind.retitled)
      :place(wanted) =>
        (Text(wanted[0].0), if wanted[0].1.extent is none { Kind.moved } else { Kind.resized })
    }

    if (@key(id) is none) != (kind is :added) { continue }
    key = @key(id) else Key { id, first: revision }
    if kind is :added { @added_in[key] = revision }
    if (base else revision) < @added_in[key] < revision or @is_pinned(key) { continue }
    if kind is :removed { _ = @added_in.swap_remove(key) }
    past.deeds.add((key, kind))
  }

  @line.send(steps, screen, base)
  @record(past)
}

fn Model.is_pinned(self, key: Key) -> Bool {
  @added_in.has(key) and @line.board.tiles.any(tile => tile.id == key.id and tile.is_pinned)
}

fn Model.toggle_pin(edit self, key: Key) {
  @line.toggle_pin(key.id)
  kind: Kind = if @is_pinned(key) { :pinned } else { :unpinned }
  @record(Past { screen: none, deeds: Set.of([(key, kind)]), live: @live() })
}

fn swapped(kind: Kind) -> Kind {
  if kind is :added { :removed } else if kind is :removed { :added } else { kind }
}

fn Model.is_undone(self, revision: Int, key: Key, kind: Kind) -> Bool {
  @past.any((number, past) => {
    past.undoes == revision
      and past.deeds.has((key, swapped(kind)))
      and not @is_undone(number, key, swapped(kind))
  })
}

data Later { key: Key, kind: Kind, screen: Screen? }

fn Model.standing(self, revision: Int) -> List<Later> {
  var standing = List<Later>()
  for number, past in @past {
    for (key, kind) in past.deeds {
      if past.undoes <= revision < number and not @is_undone(number, key, kind) {
        standing.push(Later { key, kind, screen: past.screen })
      }
    }
  }

  standing
}

fn Model.undo(edit self, revision: Size) {
  (undone, later, before) = (copy @past[revision], @standing(revision), copy @line.board)
  left = copy (@past.get(revision + 1)?.live else @live())
  (came, went) = (left.difference(undone.live), undone.live.difference(left))
  var past = Past { screen: undone.screen, undoes: revision, deeds: Set(), live: @live() }
  var reasons = Map<Text, Int>()
  keys = Set.of(undone.deeds.map(((key, _)) => copy key)).keys()
  for key in keys.sorted_by(one => went.has(one)) {
    has_more_than_title =
      undone.deeds.any(((other, kind)) => other == key and kind is not :retitled)
    applies = [
      later.any(one => one.key == key and one.kind is :removed),
      @is_pinned(key),
      went.has(key) and @key(key.id) is not none,
      later.any(one => {
        one.key == key and match one.kind {
          :moved | :resized | :reset =>
            came.has(key) or (one.screen == undone.screen and has_more_than_title)
          :retitled => came.has(key) or undone.deeds.has((key, :retitled))
          else => false
        }
      }),
    ]

    if applies.find(true) is some(first) {
      reasons[key.id] = min(first, reasons.get(key.id) else first)
      continue
    }

    if came.has(key) { _ = @added_in.swap_remove(key) }
    if went.has(key) { @added_in[key] = before.revision + 1 }
    for kind in Kind.all {
      if undone.deeds.has((key, kind)) { past.deeds.add((key, swapped(kind))) }
    }
  }

  names = ["missing", "pinned", "id_taken", "changed_since"]
  expect @line.undo(revision)
    == reasons.map((id, first) => "{id} {names[first]}").sorted().join(", ")
  (earlier, after) = (@line.earlier[revision - 1], @line.board)
  is_exact = later.all(one => one.kind is :retitled) and reasons.is_empty()
  if Set.of(undone.deeds.map(((_, kind)) => kind)) == Set.of([Kind.retitled]) {
    expect has_same_places_and_records(after, before)
  } else if is_exact {
    expect if later.is_empty() {
      has_same_places_and_titles(after, earlier)
    } else {
      has_same_places(after, earlier)
    }
  } else {
    @expect_order_on_wide(revision, past, later)
  }

  for key in @live() {
    is_restored = [Kind.added, :retitled].any(kind => past.deeds.has((key, kind)))
    expect tile_in(after, key.id).title
      == tile_in(if is_restored { earlier } else { before }, key.id).title
    if is_restored {
      expect not later.any(one => one.key == key and one.kind is :retitled)
    }
  }

  for screen in Screen.all {
    put_back = Set.of(past.deeds.filter_map(((key, kind)) => {
      if kind is not :retitled
          and @added_in.has(key)
          and (screen == undone.screen or went.has(key)) {
        some(copy key.id)
      } else {
        none
      }
    }))

    for key in @live() {
      now = tile_in(after, key.id)
      was = tile_in(if put_back.has(key.id) { earlier } else { before }, key.id)
      expect_as_adjusted(was, now, screen)
      if later.has(Later { key, kind: :moved, screen: :wide }) {
        expect now.wide.rect.y <= tile_in(before, key.id).wide.rect.y
      }

      is_moved = put_back.has(key.id)
        and [Kind.added, :moved, :reset].any(kind => past.deeds.has((key, kind)))
      expect now.on(screen).moved_in
        == if screen is not :wide and not is_hand_moved(now, screen) {
          0
        } else if is_moved {
          after.revision
        } else {
          tile_in(before, key.id).on(screen).moved_in
        }
    }

    if screen is not :wide and not is_exact {
      given_back = @released(revision, past, later, screen)
      expect_given_back(before, after, screen, put_back, given_back)
      expect_others_in_order(before, after, screen, past, put_back, given_back)
    }
  }

  @record(past)
}

// Whether an undo gave the tile its place on wide back.
fn Past.has_placed(self, key: Key) -> Bool {
  @deeds.has((key, :added)) or (@screen == :wide and @deeds.has((key, :moved)))
}

// The other tiles keep their order. One that gets its place back has its old order too, except
// where a chain of tiles that are in order leads the other way.
fn Model.expect_order_on_wide(self, revision: Size, past: Past, later: [Later]) {
  after = @line.board
  (earlier, before) = (@line.earlier[revision - 1], @line.earlier[after.revision - 1])
  keys = @live().keys().filter(key => {
    not @is_pinned(key) and not later.has(Later { key, kind: :moved, screen: :wide })
  })

  var in_order = Set<(Text, Text)>(), reversed = List<(Text, Text)>()
  for a in keys {
    for b in keys.filter(key => key != a) {
      is_placed = past.has_placed(a) or past.has_placed(b)
      if is_placed and not @past[revision].live.has_all(Set.of([a, b])) { continue }
      then = if is_placed { earlier } else { before }
      if is_above(tile_in(then, a.id), tile_in(then, b.id), :wide) != true { continue }
      if is_above(tile_in(after, a.id), tile_in(after, b.id), :wide) else continue {
        in_order.add((a.id, b.id))
      } else {
        expect is_placed
        reversed.push((a.id, b.id))
      }
    }
  }

  for (upper, lower) in reversed { expect leads_down(in_order, lower, upper) }
}

// The pairs that an undo has to give back on a narrower screen.
fn Model.released(
  self,
  revision: Size,
  past: Past,
  later: [Later],
  screen: Screen,
) -> Set<(Text, Text)> {
  if later.any(one => one.screen == screen and one.kind is :moved | :resized) { return Set() }

  (undone, earlier) = (@past[revision], @line.earlier[revision - 1])
  lasting = later + undone.deeds.difference(past.deeds)
    .map(((key, kind)) => Later { key, kind, screen: undone.screen })
  var in_place = Set<Text>(), taken_back = Set<Text>()
  for key in @live().intersection(undone.live) {
    follows_wide = not is_hand_moved(tile_in(earlier, key.id), screen)
    has_other_place = lasting.any(one => {
      one.key == key
        and one.kind is :moved | :reset
        and (one.screen == screen or (one.screen == :wide and follows_wide))
    })

    if not (has_other_place or @is_pinned(key)) { in_place.add(key.id) }
    if past.deeds.has((key, :added)) or (past.has_placed(key) and follows_wide) {
      taken_back.add(key.id)
    }
  }

  Set.of(order_on(earlier, screen).filter(((upper, lower)) => {
    in_place.has(upper) and in_place.has(lower) and (taken_back.has(upper) or taken_back.has(lower))
  }))
}

// Each of those is set again, unless a chain of set pairs leads the other way. Other pairs only
// come back along with a hand-moved tile.
fn expect_given_back(
  before: Board,
  after: Board,
  screen: Screen,
  put_back: Set<Text>,
  released: Set<(Text, Text)>,
) {
  (was_set, is_set) = (Set.of(order_on(before, screen)), Set.of(order_on(after, screen)))
  for (upper, lower) in released.difference(is_set) { expect leads_down(is_set, lower, upper) }
  expect was_set.union(released).has_all(is_set)
    or put_back.any(id => is_hand_moved(tile_in(after, id), screen))
}

fn expect_as_adjusted(was: Tile, now: Tile, screen: Screen) {
  (from, to) = (was.on(screen), now.on(screen))
  expect is_hand_moved(now, screen) == is_hand_moved(was, screen)
  if was.is_pinned or now.is_pinned {
    expect now == was
  } else if screen is :wide or is_hand_moved(was, screen) {
    expect to.rect.at_row(0) == from.rect.at_row(0)
  } else {
    size = if from.adjustment is :sized { from.rect } else { now.wide.rect }
    expect to.adjustment == from.adjustment
    expect to.rect.w == min(size.w, screen.columns) and to.rect.h == size.h
  }
}

fn expect_others_in_order(
  before: Board,
  after: Board,
  screen: Screen,
  past: Past,
  put_back: Set<Text>,
  given_back: Set<(Text, Text)>,
) {
  var free = copy put_back
  for (key, kind) in past.deeds {
    is_newcomer = after.find(key.id) is some(i) and not is_hand_moved(after.tiles[i], screen)
    if kind is :removed or (past.screen == :wide and kind is :moved and is_newcomer) {
      free.add(key.id)
    }
  }

  (was_set, is_set) = (Set.of(order_on(before, screen)), Set.of(order_on(after, screen)))
  for (upper, lower) in was_set.union(is_set) {
    if free.has(upper) or free.has(lower) { continue }
    has_passed_pin = (tile_in(after, upper).is_pinned or tile_in(after, lower).is_pinned)
      and stacked(after, screen).has((lower, upper))
    expect was_set.has((upper, lower)) and is_set.has((upper, lower)) != has_passed_pin
  }

  if put_back.is_empty() {
    expect_order_kept(before, after, screen, free, is_set, given_back)
  }
}

// One more retitle doesn't change where an undo puts tiles, unless it has a tile skipped.
fn expect_no_part_for_title(line: Timeline, revision: Size, id: TileId) {
  var plain = copy line, retitled = copy line
  retitled.send([:retitle(id, "mended")])
  _ = (plain.undo(revision), retitled.undo(revision))
  if plain.entries.last()?.effects == retitled.entries.last()?.effects {
    expect has_same_places(plain.board, retitled.board)
  }
}

fn play(seed: Int, retitles: Bool = false) {
  var rng = random.new(seed), model = Model {}
  tile_count = rng.below(7) + 3
  model.send(List.filled_by(tile_count, i => added("t{i}", rng.below(6) + 1, rng.below(2) + 1)))
  for _ in 0..40 {
    latest = model.line.board.revision
    match rng.below(16) {
      0 => model.toggle_pin(model.key("t{rng.below(2)}") else continue)
      1..=7 => {
        revision = max(latest - rng.below([2, 4, 12][rng.below(3)]), 1)
        if model.past[revision].screen is not none and (revision > 1 or latest > 5) {
          if retitles {
            expect_no_part_for_title(model.line, revision, "t{rng.below(tile_count)}")
          }

          model.undo(revision)
        }
      }
      else => {
        screen = Screen.all[rng.below(3)]
        steps = List.filled_by(rng.below(4) + 1, i => if retitles and rng.below(3) == 0 {
          Step.retitle("t{rng.below(tile_count)}", "{latest}.{i}")
        } else {
          drawn_step(edit rng, screen, tile_count)
        })

        model.send(steps, screen, max(latest - rng.below(3), 1))
      }
    }
  }
}

test "an undo takes back its own changes, and overrides none that stands" (seed: u32) { play(seed) }

test "it does so among retitles too" (seed: u32) { play(seed, retitles: true) }

// Drawn sessions seldom reach the two cases that follow.

test "a set pair with a pin doesn't hold up one that's given back, if the wrap releases it" {
  var model = Model {}
  model.send([added("a", 6, 2), added("b", 1, 2), added("c", 3, 2), added("d", 5)])
  model.send([moved("a", 0, 6)], :narrow)
  model.send([moved("d", 1, 5), added("e", 4, 2)], :narrow)
  model.toggle_pin(Key { id: "a", first: 1 })
  expect picture(model.line.board, :narrow) == "b./b./cc/cc/dd/aa/aa/ee/ee"

  // This pushes c past the pin and sets it there, so c over d over a would be a circle.
  model.send([moved("e", 1, 2), :remove("d")], :narrow)
  model.send([resized("e", 2, 2)], :medium)
  expect order_on(model.line.board, :narrow).has(("a", "c"))

  model.undo(5)
  expect picture(model.line.board, :narrow) == "b./b./cc/cc/dd/aa/aa/ee/ee"
  expect order_on(model.line.board, :narrow).has(("c", "d"))
}

test "a tile goes back toward its anchor from the top row, and ends up beside the one that returns" {
  var model = Model {}
  model.send([
    added("a", 3, 2),
    added("b", 1, 2),
    added("c", 3),
    added("d", 6, 2),
    added("e", 1),
    added("f", 1, 2),
    added("g", 6, 2),
  ])
  model.send([moved("c", 1, 8)], :narrow)
  model.send([moved("a", 1, 2)], :narrow)
  model.toggle_pin(Key { id: "b", first: 1 })
  model.send([resized("a", 6, 3)])
  model.toggle_pin(Key { id: "b", first: 1 })
  model.send([moved("e", 1, 2)], :narrow)
  expect picture(model.line.board, :narrow) == "bf/bf/.e/aa/aa/dd/dd/cc/gg/gg"

  // Once f has a new place, e rises to the top row.
  model.send([resized("a", 2, 2), moved("f", 0, 5)])
  model.send([moved("g", 6, 8)])
  expect picture(model.line.board, :narrow) == "be/b./aa/aa/dd/dd/cc/f./f./gg/gg"

  model.undo(8)
  expect picture(model.line.board, :narrow) == "fb/fb/.e/aa/aa/dd/dd/cc/gg/gg"
  expect order_on(model.line.board, :narrow).has(("f", "e"))
}
