import ./grid { Column, Rect }
import ./helpers {
  added, cells, expect_order_kept, expect_tidy, has_same_places_and_records, moved, picture,
  resized,
}
import ./order_model { OrderModel }
import ./timeline { Timeline, four_tiles }
import ./view { placements }

fn guessed(id: TileId, x: Column, y: Size) -> Step {
  :place([(id, Change { position: Position { x, y }, is_guess: true })])
}

// At revision 2, medium is aaabbb/cccfff/eeeddd, and f was moved there by hand.
fn six_tiles() -> Timeline {
  var line = Timeline {}
  line.send(["a", "b", "c", "d", "e", "f"].map(id => added(id, 3)))
  line.send([moved("f", 3, 1)], :medium)
  line
}

// Moves and resizes.

test "a move pushes tiles down, and others rise into its gap" {
  var line = four_tiles()
  line.send([moved("b", 0, 0)])
  expect line.skipped() == ""
  expect picture(line.board) == "bbbbbbdddddd/aaaaaa....../cccccc......"
    and line.board.revision == 2
}

test "a tile that was pushed in a stale copy stays where someone else moved it" {
  var line = four_tiles()
  line.send([moved("a", 6, 0)])
  line.send([moved("d", 0, 0)], base: 1)  // In this copy, that pushed a down.
  expect picture(line.board) == "ddddddaaaaaa/ccccccbbbbbb"
}

test "a pushed tile goes around a move that the editor hadn't seen, but pushes one that they had" {
  var stale = four_tiles()
  stale.send([moved("b", 0, 1)])
  var fresh = copy stale
  stale.send([moved("d", 0, 0)], base: 1)
  fresh.send([moved("d", 0, 0)])
  expect picture(stale.board) == "dddddd....../bbbbbb....../aaaaaa....../cccccc......"
  expect picture(fresh.board) == "dddddd....../aaaaaa....../bbbbbb....../cccccc......"
}

test "an editor's later step pushes their own earlier move" {
  var line = four_tiles()
  line.send([moved("b", 0, 1), moved("d", 0, 0)])
  expect picture(line.board) == "dddddd....../aaaaaa....../bbbbbb....../cccccc......"
}

test "of two moves of a tile, or to a place, the later wins" {
  var line = four_tiles()
  line.send([moved("a", 6, 0)])
  line.send([moved("a", 0, 1)], base: 1)
  expect picture(line.board) == "ccccccbbbbbb/aaaaaadddddd"
  line.send([moved("d", 0, 1)], base: 1)
  expect picture(line.board) == "ccccccbbbbbb/dddddd....../aaaaaa......"
}

test "a move and a resize of one tile both count, in either order" {
  var line = four_tiles(), steps = [moved("a", 6, 0), resized("a", 8, 1)]
  if each(false, true) { steps.reverse() }
  for step in steps {
    line.send([step], base: 1)
    expect line.skipped() == ""
  }

  expect line.board.tiles[0].wide.rect.x == 4 and line.board.tiles[0].wide.rect.w == 8
}

test "a guessed move counts, unless the tile has a move that the editor hadn't seen" {
  var line = four_tiles()
  line.send([guessed("d", 6, 0)])
  expect line.skipped() == ""
  line.send([moved("a", 6, 2)], base: 1)
  line.send([guessed("a", 0, 1)], base: 1)
  expect line.skipped() == "a moved_by_other"
  expect picture(line.board) == "ccccccdddddd/......bbbbbb/......aaaaaa"
}

test "a guessed move goes under a tile that someone else has put there" {
  var line = four_tiles()
  line.send([moved("b", 0, 0)])
  line.send([guessed("c", 0, 0)], base: 1)
  expect line.skipped() == ""
  expect picture(line.board) == "bbbbbbdddddd/cccccc....../aaaaaa......"
}

// Steps that are skipped.

test "a stale step doesn't bring back a removed tile, or touch a new one with its id" {
  var line = four_tiles()
  line.send([:remove("a")])
  line.send([moved("a", 6, 0), :remove("a"), :remove("b")], base: 1)
  expect line.skipped() == "a missing, a missing"
  line.send([added("a", 6)])
  line.send([moved("a", 0, 0), :remove("a")], base: 1)
  expect line.skipped() == "a missing, a missing"
  expect picture(line.board) == "ccccccdddddd/aaaaaa......"
}

test "a stale retitle misses a tile that was added under its id, but not the edit's own" {
  var line = four_tiles()
  line.send([:remove("a"), added("a", 6)])
  line.send([:retitle("a", "X"), added("e", 6), :retitle("e", "E")], base: 1)
  expect line.skipped() == "a missing"
  expect line.board.tiles.map(tile => "{tile.id}{tile.title}") == ["b", "c", "d", "a", "eE"]
}

test "when two editors add the same id, the second one's steps leave the first's tile alone" {
  var line = four_tiles()
  line.send([added("e", 6)])
  line.send([added("e", 2), moved("e", 0, 0)], base: 1)
  expect line.skipped() == "e id_taken, e missing"
}

test "a dashboard has at most 200 tiles" {
  var line = Timeline {}
  line.send(List.filled_by(201, i => added("t{i}", 1)))
  expect line.skipped() == "t200 full"
}

test "a pinned tile can't be moved, resized, removed or pushed, even from before it was pinned" {
  var line = four_tiles()
  line.toggle_pin("c")
  steps = [moved("c", 6, 0), resized("c", 1, 1), :remove("c"), moved("b", 0, 0), :remove("b")]
  line.send(steps, base: 1)
  expect line.skipped() == "c pinned, c pinned, c pinned"
  expect picture(line.board) == "......dddddd/cccccc....../aaaaaa......"
  line.toggle_pin("c")
  expect picture(line.board) == "ccccccdddddd/aaaaaa......"
}

// Following the wide layout.

test "narrower screens follow the wide layout's order and sizes" {
  var line = four_tiles()
  line.send([resized("a", 3, 2), resized("b", 1, 1), moved("d", 0, 0)])
  expect picture(line.board) == "ddddddb...../aaa........./aaa........./cccccc......"
  expect picture(line.board, :medium) == "dddddd/baaa../.aaa../cccccc"
  expect picture(line.board, :narrow) == "dd/b./aa/aa/cc"
}

test "on a narrower screen, tiles flow around a pinned one, which follows again once it's unpinned" {
  var line = four_tiles()
  line.toggle_pin("b")
  line.send([moved("d", 0, 0), resized("d", 6, 2)])
  expect picture(line.board, :narrow) == "../bb/dd/dd/aa/cc"
  line.toggle_pin("b")
  expect picture(line.board, :narrow) == "dd/dd/bb/aa/cc"
}

test "a tile that's resized on a narrower screen keeps that size, and follows the wide order" {
  var line = four_tiles()
  line.send([resized("d", 1, 2)], :narrow)
  line.send([moved("d", 0, 0), resized("d", 12, 1)], base: 1)
  expect picture(line.board, :narrow) == "d./d./aa/bb/cc"
  expect picture(line.board, :medium) == "dddddd/aaaaaa/bbbbbb/cccccc"
}

test "a tile that was only pushed on a narrower screen still follows the wide one" {
  var line = four_tiles()
  line.send([moved("d", 0, 0)], :narrow)
  expect placements(line.board, :narrow).map(tile => tile.manual) == [false, false, false, true]
  line.send([moved("c", 0, 0), added("e", 12)])
  expect picture(line.board, :narrow) == "dd/cc/bb/aa/ee"
}

test "a move that's skipped doesn't stop its screen from following the wide one" {
  var line = four_tiles()
  line.toggle_pin("d")
  line.send([:remove("a"), each(moved("gone", 0, 0), resized("d", 1, 1))], :narrow, base: 1)
  expect picture(line.board) == "ccccccbbbbbb/......dddddd"
    and picture(line.board, :narrow) == "cc/bb/../dd"
}

test "a tile that's removed and added again as it was follows the wide order" {
  var line = four_tiles()
  line.send([moved("d", 0, 0)])
  again = NewTile {
    id: "d",
    title: "",
    extent: Extent { w: 6, h: 1 },
    position: Position { x: 0, y: 0 },
  }

  line.send([:remove("d"), :add(again)])
  expect line.skipped() == ""
  expect picture(line.board) == "ddddddbbbbbb/aaaaaa....../cccccc......"
  expect picture(line.board, :narrow) == "dd/bb/aa/cc"
}

test "a move that follows a reset in one edit is made on the screen as it was reset" {
  var line = four_tiles()
  line.send([moved("d", 0, 0)], :narrow)
  line.send([:reset("d"), moved("c", 0, 1)], :narrow)
  expect picture(line.board, :narrow) == "aa/cc/bb/dd"
}

test "a retitle doesn't wrap a screen again" {
  var line = Timeline {}
  line.send(["a", "b", "c"].map(id => added(id, 3)))
  line.send([moved("b", 0, 0)], :medium)  // A wrap would fill the right half.
  line.send([:retitle("a", "CPU")], each(Screen.all))
  expect line.skipped() == ""
  expect picture(line.board, :medium) == "bbb.../aaa.../ccc..."
}

// Hand-moved tiles.

test "a hand-moved tile rises into a gap, and returns when the gap fills" {
  var line = four_tiles()
  line.send([moved("a", 0, 2)], :narrow)
  line.send([:remove("b")])
  expect picture(line.board, :narrow) == "cc/aa/dd"
  line.send([resized("c", 6, 2)])
  expect picture(line.board, :narrow) == "cc/cc/aa/dd"

  // The gap may also be filled by a tile that was in other columns.
  line = six_tiles()
  line.send([moved("f", 3, 2)], :medium)
  expect picture(line.board, :medium) == "aaabbb/cccddd/eeefff"
  line.send([:remove("d")])
  expect picture(line.board, :medium) == "aaabbb/ccceee/...fff"
}

// An unchanged layout is sent as `:place([])`.
test "an edit that moves nothing doesn't stop a hand-moved tile from returning" {
  var line = six_tiles()
  line.send([moved("f", 3, 2)], :medium)
  line.send([:remove("d"), :remove("e")])
  expect picture(line.board, :medium) == "aaabbb/cccfff"
  idle: List<Step> = each([], [:place([])], [moved("d", 0, 0)], [guessed("f", 3, 0)])
  line.send(idle, :medium, base: 2)
  line.send([resized("a", 3, 2)])
  expect picture(line.board, :medium) == "aaabbb/aaaccc/...fff"
}

test "tiles that were beside a hand-moved one go around it, and don't push it down" {
  var line = six_tiles()
  line.send([:remove("d"), guessed("e", 3, 0), resized("a", 3, 3)])
  expect picture(line.board) == "aaaeeeccc.../aaabbb....../aaafff......"
  expect picture(line.board, :medium) == "aaaeee/aaafff/aaaccc/bbb..."
}

test "a move on wide takes a tile past a hand-moved one, but a guess or a skipped step doesn't" {
  for (step, narrow) in [
    (moved("c", 0, 0), "cc/bb/aa/dd"),
    (guessed("c", 0, 0), "bb/aa/cc/dd"),
    (added("c", 6), "bb/aa/cc/dd"),
  ] {
    var line = four_tiles()
    line.send([moved("a", 0, 1)], :narrow)
    line.send([step, moved("a", 0, 1)])
    expect picture(line.board) == "ccccccbbbbbb/aaaaaadddddd"
      and picture(line.board, :narrow) == narrow
  }
}

test "a move that leaves wide as it was releases no pair, though its edit also retitles" {
  var line = four_tiles()
  line.send([moved("d", 0, 0)], :narrow)
  var model = OrderModel(line.board)
  steps: List<Step> = [moved("a", 0, 0), :retitle("b", "X")]
  _ = model.merge(edit line.board, Edit { base: 2, screen: :wide, steps })
  expect helpers.order_on(line.board, :narrow).has(("d", "a"))
}

test "a pin on the place that a hand-moved tile rose from doesn't send that tile under it" {
  var line = four_tiles()
  line.send([moved("a", 0, 2)], :narrow)
  line.send([:remove("b")])
  line.toggle_pin("d")
  line.send([added("e", 12)])
  expect picture(line.board, :narrow) == "cc/aa/dd/ee"
}

test "an unpinned tile stays on its side of a hand-moved one" {
  var line = four_tiles()
  line.send([moved("a", 0, 1)], :narrow)
  line.toggle_pin("c")
  line.send([resized("b", 6, 2)])
  expect picture(line.board, :narrow) == "bb/bb/cc/aa/dd"
  line.toggle_pin("c")
  expect picture(line.board, :narrow) == "bb/bb/cc/aa/dd"
}

test "no tile passes a pin for want of the room that a hand-moved tile has risen from" {
  var line = four_tiles()
  line.send([resized("b", 6, 3)])
  line.send([moved("a", 0, 3)], :narrow)
  line.toggle_pin("d")
  line.send([resized("b", 6, 1)])
  expect picture(line.board, :narrow) == "bb/aa/cc/../../dd"
  line.send([resized("c", 6, 3)])
  expect picture(line.board, :narrow) == "bb/aa/cc/cc/cc/dd"
}

// What follows plays random sessions of stale editors, and checks the rules cell by cell, with none
// of the code's geometry.

type Key = Int where 0 <= it <= 5
type Small = Int where 0 <= it <= 7
type Deed = add | move | guess | resize | remove | reset | pin | unpin
data Turn { deed: Deed, key: Key, screen: Screen, age: Small, x: Small, y: Small }

fn Turn.step(self, id: TileId) -> Step {
  match @deed {
    :add => added(id, @x + 1, @y % 3 + 1)
    :move => moved(id, @x % @screen.columns, @y)
    :guess => guessed(id, @x % @screen.columns, @y)
    :resize => resized(id, @x % @screen.columns + 1, @y % 3 + 1)
    :remove => :remove(id)
    :reset | :pin | :unpin => if @screen is :wide { :place([]) } else { :reset(id) }
  }
}

// The cells that a turn deliberately asks for.
fn Turn.aim(self, was: Rect) -> Set<(Int, Int)> {
  columns = @screen.columns
  w = @x % columns + 1
  match @deed {
    :move => cells(Rect { ..was, x: min(@x % columns, columns - was.w), y: @y })
    :resize => cells(Rect { x: min(was.x, columns - w), y: was.y, w, h: @y % 3 + 1 })
    else => Set()
  }
}

test "the rules hold through any session" (turns: List<Turn>) {
  var line = Timeline {}, live = Set<Text>()
  var last_move = Map<(Text, Screen), Int>()
  for key in 0..4 {
    line.send([added("t{key}", 3 * key + 2, key % 2 + 1)], base: 0)
    live.add("t{key}")
  }

  for turn in turns {
    (before, id, base) = (copy line.board, "t{turn.key}", max(line.board.revision - turn.age, 0))
    var is_applied = false
    if turn.deed is :pin | :unpin {
      if line.board.find(id) is some(index) { line.set_pinned(index, turn.deed is :pin) }
    } else {
      line.send([turn.step(id)], turn.screen, base)
      is_applied = line.skips.is_empty()
    }

    if is_applied and turn.deed is :add { live.add(id) }
    if is_applied and turn.deed is :remove { _ = live.swap_remove(id) }
    for screen in Screen.all { expect_tidy(line.board, screen, live) }

    aim = if before.find(id) is some(i) {
      turn.aim(before.tiles[i].on(turn.screen).rect)
    } else {
      Set()
    }

    for was in before.tiles {
      now = line.board.tiles[line.board.find(was.id) else continue]
      for screen in Screen.all {
        (from, to) = (was.on(screen).rect, now.on(screen).rect)
        if was.is_pinned and now.is_pinned { expect to == from }

        moved_in = last_move.get((was.id, screen)) else continue
        if was.id == id
            and screen == turn.screen
            and turn.deed is :move | :guess | :resize | :reset {
          if turn.deed is not :guess or moved_in <= base { continue }
        }

        expect to.x == from.x and to.w == from.w and to.h == from.h
        is_pushing_here = screen == turn.screen and turn.deed is :move | :guess | :resize
        if is_pushing_here and moved_in > base and not aim.has_any(cells(from)) {
          expect to.y <= from.y
        }
      }
    }

    if not is_applied { continue }
    if turn.deed is :move | :guess { last_move[(id, turn.screen)] = line.board.revision }
    if turn.deed is :reset and turn.screen is not :wide {
      _ = last_move.swap_remove((id, turn.screen))
    }

    if turn.deed is :remove { last_move.retain(((tile, _), _) => tile != id) }
  }
}

// What follows plays sessions on a dashboard that was rearranged by hand, and checks that its order
// lasts. An edit takes its screen and its age from its first turn.

type Few = List<Turn> where it.size <= 3
data Round { first: Turn, more: Few }

fn rearranged_by_hand() -> Timeline {
  var line = Timeline {}
  line.send(List.filled_by(5, key => added("t{key}", [6, 3, 1, 3, 6][key], 2)), base: 0)
  line.send([moved("t1", 3, 4)], :medium)
  line.send([moved("t0", 0, 4)], :narrow)
  line
}

test "only a move or a resize on a screen changes the order that was set by hand there" (
  rounds: List<Round>,
) {
  var board = rearranged_by_hand().board
  var model = OrderModel(board)
  for Round { first, more } in rounds {
    before = copy board
    var turns = List<Turn>()
    if first.deed is :pin | :unpin {
      model.set_pinned(edit board, board.find("t{first.key}") else continue, first.deed is :pin)
    } else {
      turns = ([first] + more).map(turn => Turn { ..turn, screen: first.screen })
      steps = turns.map(turn => turn.step("t{turn.key}"))
      base = max(board.revision - first.age, 0)
      _ = model.merge(edit board, Edit { base, screen: first.screen, steps })
    }

    for screen in [Screen.medium, :narrow] {
      expect_tidy(board, screen, Set.of(board.tiles.map(tile => Text(tile.id))))
      if turns.any(turn => turn.screen == screen and turn.deed is :move | :guess | :resize) {
        continue
      }

      exempting = turns.filter(turn => match turn.deed {
        :move => turn.screen is :wide
        :reset | :pin | :unpin => turn.screen == screen
        else => false
      })

      exempt = Set.of(exempting.map(turn => "t{turn.key}"))
      expect_order_kept(before, board, screen, exempt, model.pairs[screen])
    }
  }
}

test "a step that's skipped leaves no trace" (rounds: List<Round>) {
  var line = rearranged_by_hand()
  for Round { first, more } in rounds {
    if first.deed is :pin | :unpin {
      line.set_pinned(line.board.find("t{first.key}") else continue, first.deed is :pin)
      continue
    }

    // It sends ever more of the edit to the same board, to see which steps are skipped.
    (before, base) = (copy line, max(line.board.revision - first.age, 0))
    var sent = List<Step>(), replayed = List<Step>()
    for turn in [first] + more {
      step = Turn { ..turn, screen: first.screen }.step("t{turn.key}")
      sent.push(step)
      line = copy before
      line.send(sent, first.screen, base)
      if replayed.size + line.skips.size < sent.size { replayed.push(step) }
    }

    var expected = copy before
    expected.send(replayed, first.screen, base)
    expect expected.skipped() == ""
    expect line.board == expected.board
  }
}

test "an edit does the same to every screen with or without its retitles" (rounds: List<Round>) {
  var line = rearranged_by_hand(), twin = rearranged_by_hand()
  for Round { first, more } in rounds {
    if first.deed is :pin | :unpin and line.board.find("t{first.key}") is some(index) {
      line.set_pinned(index, first.deed is :pin)
      twin.set_pinned(index, first.deed is :pin)
    }

    base = max(line.board.revision - first.age, 0)
    var steps = more.map(turn => Turn { ..turn, screen: first.screen }.step("t{turn.key}"))
    twin.send(steps, first.screen, base)
    steps.insert(first.x % (steps.size + 1), :retitle("t{first.key}", "{line.board.revision}"))
    line.send(steps, first.screen, base)
    expect has_same_places_and_records(line.board, twin.board)
  }
}

// Returns a screen's ids in reading order.
fn ids_on(board: Board, screen: Screen) -> List<Text> {
  placements(board, screen).sorted_by(tile => (tile.y, tile.x)).map(tile => Text(tile.id))
}

// README.md's rule, for a screen that's one stack. `rank` gives each tile's place in the wide
// order.
fn restacked(
  stack: [Text],
  by_hand: Set<Text>,
  newcomer: Text?,
  rank: Map<Text, Int>,
) -> List<Text> {
  var ids = List<Text>()
  for run in stack.filter(id => id != newcomer).chunks_by(id => by_hand.has(id)) {
    ids.append(if by_hand.has(run[0]) { copy run } else { run.sorted_by(id => rank[id]) })
  }

  new = newcomer else return ids
  after_last = (ids.find_last_where(id => rank[id] < rank[new]) else -1) + 1
  before_first = ids.find_where(id => not by_hand.has(id) and rank[id] > rank[new]) else ids.size
  top = if stack.first() is some(id) and by_hand.has(id) { 1 } else { 0 }
  ids.insert(max(min(after_last, before_first), top), new)
  ids
}

test "a stack follows the wide order wherever the hand order lets it" (turns: List<Turn>) {
  var line = four_tiles(), by_hand = Set<Text>()
  for turn in turns {
    id: TileId = ["a", "b", "c", "d", "e", "f"][turn.key]
    (step, screen) = match turn.deed {
      :add => (added(id, turn.x + 2, turn.y % 3 + 1), Screen.wide)
      :move => (moved(id, turn.x, turn.y), Screen.wide)
      :resize => (resized(id, turn.x + 2, turn.y % 3 + 1), Screen.wide)
      :remove => (Step.remove(id), Screen.wide)
      :reset => (Step.reset(id), Screen.narrow)
      :guess | :pin | :unpin => (moved(id, 0, turn.y), Screen.narrow)
    }

    before = copy line.board
    line.send([step], screen)
    if not line.skips.is_empty() { continue }
    if turn.deed is :remove | :reset { _ = by_hand.swap_remove(id) }
    if screen is :narrow and turn.deed is not :reset {
      by_hand.add(id)
    } else if screen is :narrow or placements(line.board, :wide) != placements(before, :wide) {
      wide = ids_on(line.board, :wide)
      stack = ids_on(before, :narrow).filter(each => wide.has(each))
      is_newcomer = turn.deed is :add | :move | :reset and not by_hand.has(id)
      rank = Map.of_pairs(List.filled_by(wide.size, i => (copy wide[i], Int(i))))
      newcomer: Text? = if is_newcomer { id } else { none }
      expect ids_on(line.board, :narrow) == restacked(stack, by_hand, newcomer, rank)
    }
  }
}
