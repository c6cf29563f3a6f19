import ./board { TileId, max_tiles }
import ./grid { Height }
import ./helpers {
  added, has_same_places_and_records, has_same_places_and_titles, moved, order_on, picture, resized,
  rows,
}
import ./merge { Step }
import ./timeline { Timeline, four_tiles }

// At revision 1, with a tile on top of the next on every screen.
fn stack_of(ids: [TileId], h: Height = 2) -> Timeline {
  var line = Timeline {}
  line.send(ids.map(id => added(id, 12, h)))
  line
}

// At revision 2, narrow is a0 b1 d2* c3.
fn with_hand_move() -> Timeline {
  var line = four_tiles()
  line.send([moved("d", 0, 2)], :narrow)
  line
}

fn titles(line: Timeline) -> Text {
  line.board.tiles.map(tile => "{tile.id}{tile.title}").join(" ")
}

// Going back exactly.

test "with nothing standing, every screen goes back, with the order that was set" {
  var line = four_tiles(3)
  line.send([moved("d", 0, 1)], :medium)
  line.send([resized("a", 3, 2)])  // Now c is set under d, and stands beside it.
  steps: List<Step> = [moved("b", 0, 0), :reset("d"), :remove("c"), added("c", 1)]
  line.send(copy steps[..each(1..5)], :medium)
  expect line.undo(4) == "" and has_same_places_and_titles(line.board, line.earlier[3])
  expect line.undo(5) == "" and has_same_places_and_titles(line.board, line.earlier[4])
  expect line.undo(4) == ""
    and line.undo(3) == ""
    and has_same_places_and_titles(line.board, line.earlier[2])
}

test "tiles go back above a pin, though one of them has been retitled" {
  var line = stack_of(["a", "b", "c"], 1)
  line.toggle_pin("c")
  for step in [resized("a", 12, 3), :retitle("b", "X")] { line.send([step]) }
  expect line.undo(3) == "" and rows(line.board) == "a0 b1 c2" and titles(line) == "a bX c"
}

test "the order that was set comes back, though a tile has been retitled" {
  var line = Timeline {}
  line.send([added("a", 6, 2), added("b", 6, 2)])
  line.send([moved("a", 0, 2)], :narrow)
  for step in [Step.remove("b"), :retitle("a", "X")] { line.send([step]) }
  expect line.undo(3) == "" and rows(line.board, :narrow) == "b0 a2*" and titles(line) == "aX b"
}

// What's taken back while later changes stand, and what's skipped.

test "with a later change standing, only the revision's own changes are taken back" {
  var line = four_tiles()
  line.send([added("e", 6), :remove("a"), moved("d", 0, 0), resized("b", 12, 1)])
  line.send([resized("c", 3, 1)])
  expect line.undo(2) == "" and picture(line.board) == "aaaaaabbbbbb/ccc...dddddd"
  expect rows(line.board, :narrow) == "a0 b1 c2 d3"
}

test "a tile that can't be taken back is skipped once, with the first reason" {
  var line = four_tiles()
  line.send(
    [added("e", 6), :remove("a"), resized("b", 5, 1)] + ["d", "c", "b"].map(id => moved(id, 0, 0))
  )
  line.send([:remove("b"), added("b", 1), added("a", 1), moved("c", 6, 0), resized("d", 1, 1)])
  line.send([:reset("e")], :narrow)
  for id in ["a", "b", "c"] { line.toggle_pin(id) }
  expect line.undo(2) == "a id_taken, b missing, c pinned, d changed_since, e changed_since"
  expect has_same_places_and_titles(line.board, line.earlier[7]) and line.entries[7].effects == []
}

test "a tile that has returned is the same tile, and one that only had its id isn't" {
  var line = four_tiles()
  for step in [resized("a", 3, 1), :remove("a"), added("a", 1), :remove("a")] { line.send([step]) }
  expect line.undo(3) == "" and line.undo(3) == "a id_taken" and line.undo(4) == "a missing"

  // Its removal and its return cancel out.
  expect line.undo(2) == "" and picture(line.board) == "aaaaaabbbbbb/ccccccdddddd"
  line.send([:remove("a")])
  expect line.undo(3) == "a missing"
}

test "a tile that's back counts as missing, while a removal of it stands" {
  var line = four_tiles(h: 2)
  line.send([:remove("a")])
  for revision in [2, 3, 2] { expect line.undo(revision) == "" }
  expect line.undo(3) == "a missing" and line.board.find("a") is not none
  expect line.undo(5) == "" and line.board.find("a") is none
}

test "a tile that was replaced returns once the one with its id has gone" {
  var line = four_tiles()
  line.send([:remove("a"), added("a", 1), added("x", 1), :remove("x")])
  line.send([resized("d", 3, 1)])
  var changed = copy line
  expect line.undo(2) == "" and picture(line.board) == "aaaaaabbbbbb/ccccccddd..."
  changed.send([resized("a", 2, 1)])
  expect changed.undo(2) == "a id_taken"
}

test "tiles return until the dashboard is full, into the room that the undo has made" {
  var line = four_tiles()
  line.send([:remove("b"), :remove("a"), added("e", 1)])
  line.send(List.filled_by(max_tiles - 3, i => added("t{i}", 1)))
  expect line.undo(2) == "b full" and line.board.find("a") is not none
}

// Titles.

test "a retitle is taken back after a move, a resize or a reset, and nothing else changes" {
  var line = four_tiles(3)
  line.send([:retitle("d", "X")], :medium)
  line.send([each(moved("d", 0, 0), resized("d", 1, 2), Step.reset("d"))], :medium)
  expect line.undo(2) == "" and titles(line) == "a b c d"
  expect has_same_places_and_records(line.board, line.earlier[3])
}

test "a later retitle on any screen holds against an undo, until it's undone" {
  var line = four_tiles()
  line.send([:retitle("a", "X"), added("e", 6), moved("d", 0, 0)])
  line.send(["a", "d", "e"].map(id => Step.retitle(id, "Y")), each(Screen.all))
  var canceled = copy line
  expect line.undo(2) == "a changed_since, e changed_since" and titles(line) == "aY b c dY eY"
  expect picture(line.board) == "aaaaaabbbbbb/ccccccdddddd/eeeeee......"
  expect canceled.undo(3) == "" and canceled.undo(2) == "" and titles(canceled) == "a b c d"
}

test "a tile that one revision moved and retitled is taken back whole, or not at all" {
  var line = four_tiles()
  line.send(["a", "b", "c"].flat_map(id => [resized(id, 3, 1), Step.retitle(id, "X")]))
  line.send([resized("a", 2, 1), :retitle("b", "Y")])
  expect line.undo(2) == "a changed_since, b changed_since" and titles(line) == "aX bY c d"
  expect picture(line.board) == "aa....bbb.../ccccccdddddd"
}

test "a removed tile returns with the title that it had before that revision" {
  var line = four_tiles()
  line.send(["a", "b"].map(id => Step.retitle(id, "X")))
  line.send([:retitle("a", "Y"), :remove("a"), added("a", 1), :retitle("a", "Z")])
  line.toggle_pin("b")
  expect line.undo(2) == "a missing, b pinned" and titles(line) == "bX c d aZ"
  expect line.undo(3) == "" and titles(line) == "bX c d aX"
}

test "undoing a retitle moves no tile, though later moves canceled out and left them elsewhere" {
  var line = Timeline {}
  line.send(["a", "b", "c"].map(id => added(id, 12)))
  for step in [Step.retitle("a", "X"), moved("a", 0, 3), moved("b", 0, 0)] { line.send([step]) }
  expect line.undo(3) == "" and line.undo(4) == "" and rows(line.board) == "b0 a1 c2"
  expect line.undo(2) == "" and titles(line) == "a b c" and rows(line.board) == "b0 a1 c2"
}

// Where tiles go on wide.

test "a later move doesn't rise into the place of a tile that's about to return" {
  var line = four_tiles()
  line.send([:remove("a"), added("e", 6), moved("e", 0, 0)])
  line.send([moved("d", 0, 1)])
  expect line.undo(2) == "" and picture(line.board) == "aaaaaabbbbbb/dddddd....../cccccc......"
}

test "a later move isn't pushed down by a tile that grows back, unless it was undone" {
  var line = four_tiles()
  for step in [resized("a", 6, 2), resized("a", 6, 1), moved("d", 0, 1), resized("b", 3, 1)] {
    line.send([step])
  }

  var canceled = copy line
  expect line.undo(3) == "" and rows(line.board) == "d0 b0 a1 c3"
  canceled.send([moved("c", 0, 1)])
  expect canceled.undo(6) == "" and canceled.undo(4) == "" and canceled.undo(3) == ""
  expect rows(canceled.board) == "a0 b0 d1 c2"
}

test "a stack stays in order when several of its tiles get their sizes back" {
  var line = Timeline {}
  line.send(["a", "b", "c", "d"].map(id => added(id, 12, 2)))
  w = each(6, 12)
  line.send([resized("a", w, 1), resized("c", w, 1)])
  line.send([resized("d", 12, 1)])
  expect line.undo(2) == "" and rows(line.board) == "a0 b2 c4 d6"
}

test "tiles that trade heights again stay above a pin" {
  var line = Timeline {}
  line.send(["a", "b", "c"].map(id => added(id, 12, 2)))
  line.send([resized("a", 12, 1), resized("b", 12, 3)])
  line.toggle_pin("c")
  expect line.undo(2) == "" and rows(line.board) == "a0 b2 c4"
}

test "a tile goes back under its neighbor, though that has grown" {
  var line = stack_of(["a", "b"])
  for step in [moved("b", 0, 0), resized("a", 12, 3)] { line.send([step]) }
  expect line.undo(2) == "" and rows(line.board, each(Screen.all)) == "a0 b3"
}

test "a tile goes back between its neighbors, though their rows have changed" {
  (slip, later, expected) = each(
    (Step.remove("b"), resized("a", 12, 3), "a0 b3 c5"),
    (moved("b", 0, 6), Step.remove("a"), "b0 c2"),
  )
  var line = stack_of(["a", "b", "c"])
  for step in [slip, later] { line.send([step]) }
  expect line.undo(2) == "" and rows(line.board) == expected
}

test "among the tiles that weren't its neighbors, it goes by its old row" {
  (h, expected) = each((3, "a0 e0 b3"), (4, "a0 b3 e5"))
  var line = Timeline {}
  line.send([added("a", 6, 2), added("b", 12, 2)])
  line.send([:remove("b")])
  line.send([added("e", 6, h), resized("a", 6, 3)])
  expect line.undo(2) == "" and rows(line.board) == expected
}

test "it goes back above a tile that the same undo widens" {
  var line = Timeline {}
  line.send([added("z", 6), added("a", 6), added("b", 12), added("c", 12)])
  line.send([:remove("z"), :remove("b"), resized("c", 6, 1)])
  line.send([resized("a", 6, 2)])
  expect line.undo(2) == "" and rows(line.board) == "z0 a0 b2 c3"
}

test "its neighbor only passes a pin if there's no room for both above that" {
  (h, expected) = each((2, "b0 c2 p6"), (5, "b0 p6 c8"))
  var line = stack_of(["a", "b", "c", "p"])
  line.toggle_pin("p")
  line.send([:remove("b")])
  line.send([:remove("a"), resized("c", 12, h)])
  expect line.undo(3) == "" and rows(line.board) == expected
}

test "its neighbor follows it under a pin that's in its way" {
  var line = Timeline {}
  line.send([added("a", 12, 2), added("b", 12), added("p", 12)])
  line.send([:remove("a")])
  line.toggle_pin("p")
  expect line.undo(2) == "" and rows(line.board) == "p1 a2 b4"
}

test "its neighbors follow it under a later move that's in its way" {
  var line = Timeline {}
  line.send([added("a", 12, 2)] + ["b", "c", "d"].map(id => added(id, 12)))
  line.send([:remove("a")])
  line.send([moved("d", 0, 1)])
  expect line.undo(2) == "" and rows(line.board) == "d0 a1 b3 c4"
}

test "if two neighbors have traded places, it gives way to just one of them" {
  var line = Timeline {}
  line.send([added("a", 6), added("c", 6), added("d", 12)])
  line.send([added("b", 12), moved("b", 0, 1), moved("c", 6, 2)])
  line.send([:remove("b")])

  // Now a and c stand side by side, so c pushes a down as it widens.
  line.send([resized("c", 12, 1), resized("a", 6, 3)])
  expect rows(line.board) == "c0 a1 d4"
  expect line.undo(3) == "" and rows(line.board) == "c0 a1 b4 d5"
}

// What was adjusted by hand on a narrower screen.

test "a hand-moved tile gets back its place among the others, though their rows have changed" {
  var line = with_hand_move()
  line.send([each(Step.remove("d"), Step.reset("d"), moved("d", 0, 0))], :narrow)
  line.send([resized("a", 6, 5)])
  expect line.undo(3) == "" and rows(line.board, :narrow) == "a0 b5 d6* c7"
}

test "it goes back between tiles that return with it" {
  var line = with_hand_move()
  line.send(["a", "b", "c", "d"].map(id => Step.remove(id)))
  line.send([added("e", 6)])
  expect line.undo(3) == "" and rows(line.board, :narrow) == "a0 b1 d2* c3 e4"
}

test "the other tiles keep an order that was set since" {
  var line = with_hand_move()
  line.send([:remove("d")])
  line.send([moved("c", 0, 0)], :narrow)
  expect line.undo(3) == "" and rows(line.board, :narrow) == "c0* a1 b2 d3*"
}

test "the top row stays with a later move, but not with a tile that only rose into it" {
  var line = with_hand_move()
  line.send([moved("c", 0, 0), moved("d", 0, 0)], :narrow)
  line.send([:remove("d")])
  (step, expected) = each((moved("c", 0, 0), "c0* d1* a2 b3"), (Step.reset("b"), "d0* c1* a2 b3"))
  line.send([step], :narrow)
  expect line.undo(4) == "" and rows(line.board, :narrow) == expected
}

test "a size that was set by hand goes or comes back, and the tile keeps its order" {
  var line = with_hand_move()
  for h in [2, 3] { line.send([resized("c", 2, h)], :narrow) }
  line.send([added("e", 6)])
  expect line.undo(4) == "" and rows(line.board, :narrow) == "a0 b1 d2* c3* e5"
  expect line.undo(3) == "" and rows(line.board, :narrow) == "a0 b1 d2* c3 e4"
}

test "a pair that stands side by side outlasts an undo, and returns with its tile" {
  var line = four_tiles(3)
  line.send([moved("d", 0, 1)], :medium)
  line.send([resized("b", 3, 1)], :medium)
  line.send([resized("a", 3, 2)])
  line.send([:remove(each("b", "d"))])
  line.send([moved("a", 0, 0)], :narrow)
  expect line.undo(5) == ""
  line.send([resized("a", 3, 1)])
  expect picture(line.board, :medium) == "aaabbb/dddccc"
}

test "a tile that ends up on its own side of a pin keeps that order" {
  var line = Timeline {}
  line.send([added("a", 3), added("b", 3), added("p", 12)])
  line.send([moved("a", 0, 0), moved("p", 0, 1)], :medium)
  line.toggle_pin("p")
  line.send([:remove("a")])
  line.send([resized("b", 2, 1)])
  expect line.undo(4) == "" and picture(line.board, :medium) == "aaabb./pppppp"
  expect order_on(line.board, :medium).sorted() == [("a", "p"), ("b", "p")]
}

test "a title that can't be taken back doesn't cost a hand-moved tile its order" {
  var line = with_hand_move()
  line.send([:remove("d"), :retitle("b", "X")])
  line.send([resized("a", 6, 5), :retitle("b", "Y")])
  expect line.undo(3) == "b changed_since" and rows(line.board, :narrow) == "a0 b5 d6* c7"
  expect order_on(line.board, :narrow).has(("b", "d"))
}

// The pairs that a removal or a move on wide released.

test "undoing a move on wide gives back the order that it released" {
  var line = Timeline {}
  line.send([added("a", 6, 2), added("b", 6, 2)])
  line.send([moved("b", 0, 2)], :narrow)
  for step in [moved("a", 6, 2), resized("b", 6, 3)] { line.send([step]) }
  expect line.undo(3) == "" and picture(line.board) == "aaaaaabbbbbb/aaaaaabbbbbb/......bbbbbb"
  expect rows(line.board, :narrow) == "a0 b2*"
}

test "a hand-moved tile that rose to the top row goes back under the tile that returns" {
  var line = four_tiles(3)
  line.send([moved("d", 3, 1)], :medium)
  line.send([:remove("b"), :remove("c")])
  line.send([added("e", 12)])
  expect picture(line.board, :medium) == "aaaddd/eeeeee"
  expect line.undo(3) == "" and picture(line.board, :medium) == "aaabbb/cccddd/eeeeee"
}

test "the order comes back even if wide stays as it is" {
  var line = stack_of(["a", "b", "c"], 1)
  line.send([moved("c", 0, 1)], :narrow)
  for step in [moved("a", 0, 3), :remove("b"), moved("c", 0, 1)] { line.send([step]) }
  expect rows(line.board) == "a0 c1" and rows(line.board, :narrow) == "c0* a1"
  expect line.undo(3) == ""
    and rows(line.board) == "a0 c1"
    and rows(line.board, :narrow) == "a0 c1*"
}

test "a pair isn't given back after a later move or resize there, a reset or a pin" {
  var line = stack_of(["a", "b", "c"], 1)
  line.send([moved("a", 0, 2)], :narrow)
  line.send([:remove("c")])
  match each(0..4) {
    0 => line.send([moved("b", 0, 0)], :narrow)
    1 => line.send([resized("b", 2, 1)], :narrow)
    2 => line.send([:reset("a")], :narrow)
    else => line.toggle_pin("a")
  }

  expect line.undo(3) == "" and not order_on(line.board, :narrow).has(("c", "a"))
  expect rows(line.board, :narrow).ends_with("c2")
}

test "a later move on wide gives its tile another place, even if it was already there" {
  (is_moved, expected) = each((false, "b0 c5 a7*"), (true, "b0 a5* c7"))
  var line = stack_of(["a", "b", "c"])
  later = [resized("b", 12, 5), moved("c", 0, 5)]
  line.send([moved("a", 0, 4)], :narrow)
  line.send([:remove("a")])
  line.send(copy later[..if is_moved { 2 } else { 1 }])
  expect rows(line.board) == "b0 c5"
  expect line.undo(3) == "" and rows(line.board, :narrow) == expected
}

test "a pair comes back though its other tile was skipped, if that hasn't changed places" {
  var line = stack_of(["a", "b", "c"], 1)
  line.send([moved("a", 0, 2)], :narrow)
  line.send([:remove("c"), resized("a", 12, 2)])
  line.send([resized("a", 12, 3)])
  expect line.undo(3) == "a changed_since" and rows(line.board, :narrow) == "b0 c1 a2*"
}

// What a stale edit makes of an undo.

test "to a stale edit, a tile that has returned is new, even once an earlier edit is undone" {
  var line = four_tiles()
  line.send([moved("d", 0, 0)])
  line.send([:remove("d")])
  expect line.undo(3) == "" and line.undo(2) == ""
  line.send([:remove("d")], base: each(1, 2, 3))
  expect picture(line.board) == "aaaaaabbbbbb/ccccccdddddd"
}

test "to a stale edit, a move that's taken back is a move, unless the tile now follows wide" {
  (screen, expected) = each((Screen.wide, "d0 c1 a2"), (Screen.medium, "d0* a1 c2"))
  var line = Timeline {}
  line.send(["a", "c", "d"].map(id => added(id, 12)))
  line.send([moved("c", 0, 0)], screen)
  expect line.undo(2) == ""
  line.send([moved("d", 0, 0)], screen, base: 2)
  expect rows(line.board, screen) == expected
}
