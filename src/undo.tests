import ./helpers { added, looks_the_same, moved, picture, resized, rows }
import ./merge { Step }
import ./timeline { Timeline }

// At revision 1, with the usual width: aaaaaabbbbbb/ccccccdddddd
fn four_tiles(w: Int = 6) -> Timeline {
  var line = Timeline {}
  line.send(["a", "b", "c", "d"].map(id => added(id, w)))
  line
}

test "with nothing standing, every screen goes back, with the order that was set" {
  var line = four_tiles(3)
  line.send([moved("d", 0, 1)], :medium)
  line.send([resized("a", 3, 2)])  // Now c is set under d, and stands beside it.
  steps: List<Step> = [moved("b", 0, 0), :reset("d"), :remove("c"), added("c", 1)]
  line.send(copy steps[..each(1..5)], :medium)
  expect line.undo(4) == "" and looks_the_same(line.board, line.earlier[3])
  expect line.undo(5) == "" and looks_the_same(line.board, line.earlier[4])
  expect line.undo(4) == "" and line.undo(3) == "" and looks_the_same(line.board, line.earlier[2])
}

test "to a stale edit, a tile that has returned is new, even once an earlier edit is undone" {
  var line = four_tiles()
  line.send([moved("d", 0, 0)])
  line.send([:remove("d")])
  expect line.undo(3) == "" and line.undo(2) == ""
  line.send([:remove("d")], base: each(1, 2, 3))
  expect picture(line.board) == "aaaaaabbbbbb/ccccccdddddd"
}

test "to a stale edit, a move that's taken back is a move, unless the tile now follows wide" {
  (screen, expected) = each((Screen.wide, "d0 c1 a2"), (Screen.medium, "d0* a1 c2"))
  var line = Timeline {}
  line.send(["a", "c", "d"].map(id => added(id, 12)))
  line.send([moved("c", 0, 0)], screen)
  expect line.undo(2) == ""
  line.send([moved("d", 0, 0)], screen, base: 2)
  expect rows(line.board, screen) == expected
}
