import ./board { Board, Screen }
import ./helpers { moved, rect, resized, seen_on }
import ./merge { Edit }

// Reads a picture such as "aab/cc.", where each letter is a tile, and a capital is a pinned one.
fn copy_of(picture: Str) -> List<Seen> {
  var tiles = List<Seen>()
  for y, row in picture.split('/').list() {
    for x, letter in row.bytes {
      if letter == '.' { continue }
      id = "{Char(letter.lower_ascii())}"
      if tiles.find_where(tile => tile.id == id) is some(i) {
        corner = tiles[i].rect
        tiles[i].rect = rect(corner.x, corner.y, x - corner.x + 1, y - corner.y + 1)
      } else {
        tiles.push(Seen { id, title: "", rect: rect(x, y, 1, 1), is_pinned: letter is 'A'..='Z' })
      }
    }
  }

  tiles
}

// Says in words what was found to be deliberate.
fn found(before: Str, after: Str, screen: Screen = :wide) -> Text {
  var words = List<Text>()
  for step in steps_between(copy_of(before), copy_of(after), screen) {
    match step {
      :add(tile) => words.push("add {tile.id}")
      :remove(id) => words.push("remove {id}")
      :reset(id) => words.push("reset {id}")
      :retitle(id, _) => words.push("retitle {id}")
      :place(changes) => for (id, change) in changes {
        if change.position is not none {
          words.push(if change.is_guess { "guess {id}" } else { "move {id}" })
        }

        if change.extent is not none { words.push("resize {id}") }
      }
    }
  }

  words.join(", ")
}

test "tiles that were pushed or rose aren't moves" {
  expect found("ab/cd", "ab/cd") == ""
  expect found("ab/cd", "bd/a./c.") == "move b"
  expect found("ab/cd", "aa/cb/.d") == "resize a"
  expect found("a/b/c", "n/a/b/c") == "add n, move n"
  expect found("a/b/c", "b/c") == "remove a"
  expect found("a/b/c", "./b/c") == "remove a"
  expect found("an/P./b.", "n./P./a./b.") == "move n"
}

test "a tile that was dragged along a stack is the one move" {
  expect found("a/b/c/d/e", "b/c/d/e/a") == "guess a"
  expect found("a/b/c/d/e", "e/a/b/c/d") == "guess e"
  expect found("a/b/c/d/e/f", "b/c/a/f/d/e") == "guess a, guess f"
  expect found("./P/a", "a/P") == "guess a"
}

test "of two tiles that traded places, the one that went up is taken to have moved" {
  expect found("a/b", "b/a") == "guess b"
}

test "a pushed tile that was also resized has only its size taken" {
  expect found("a.n/b../c..", "n../a../bb./c..") == "move n, resize b"
}

test "only the shift that the right edge requires is part of a resize" {
  expect found("ab", "bb/a.", :narrow) == "resize b"
  expect found("....aa", "...aaa", :medium) == "resize a"
  expect found("....aa", "..aaa.", :medium) == "move a, resize a"
  expect found("aa....", "...aaa", :medium) == "move a, resize a"
  expect found("....aa", "...aaa", :wide) == "move a, resize a"
  expect found(".a/.b/.c", ".b/.c/aa", :narrow) == "guess a, resize a"
}

test "a tile is retitled just if both layouts give its title, and the two differ" {
  titles: List<Title?> = [none, "", "A"]
  (from, to) = (each(0..3), each(0..3))
  tile = Seen { id: "a", rect: rect(0, 0, 1, 1) }
  expected: List<Step> = match (from, to) {
    (1, 2) => [:place([]), :retitle("a", "A")]
    (2, 1) => [:place([]), :retitle("a", "")]
    else => [:place([])]
  }

  expect steps_between(
    [Seen { ..tile, title: titles[from] }],
    [Seen { ..tile, title: titles[to] }],
    :wide,
  ) == expected
}

// Returns the wide layout once someone has made `unseen`, and a stale copy's `after` is merged.
fn merged_with(unseen: Step, before: Str, after: Str) -> Set<Seen> {
  var board = Board()
  _ = merge.merge(edit board, Edit {
    base: 0,
    screen: :wide,
    steps: steps_between([], copy_of(before), :wide),
  })

  for i, tile in copy_of(before) { merge.set_pinned(edit board, i, tile.is_pinned) }

  base = board.revision
  for steps in [[unseen], steps_between(copy_of(before), copy_of(after), :wide)] {
    _ = merge.merge(edit board, Edit { base, screen: :wide, steps })
  }

  Set.of(seen_on(board, :wide))
}

test "a resized tile doesn't displace an unseen move from a row that it was dragged out of" {
  expect merged_with(moved("a", 0, 2), "a/a/b/c", "c/c/a/a/b") == Set.of(copy_of("c/c/a/a/b"))
}

test "a resized tile doesn't displace an unseen move from a row that it was pushed out of" {
  expect merged_with(moved("h", 1, 0), "a.nh/PP", "n..h/PP/aa") == Set.of(copy_of("nh/PP/aa"))
}

type Small = Int where 0 <= it <= 5
type Key = Int where 0 <= it <= 9
data Drop { key: Key, x: Small, y: Small, w: Small, h: Small }

fn drop(edit board: Board, screen: Screen, drops: [Drop]) {
  for given in drops {
    (id, position) = ("t{given.key}", Position { x: given.x % screen.columns, y: given.y })
    extent = Extent { w: given.w % screen.columns + 1, h: given.h % 3 + 1 }
    steps: List<Step> = [
      :add(NewTile { id, title: "", extent }),
      :place([(id, Change { position, extent })]),
    ]
    _ = merge.merge(edit board, Edit { base: board.revision, screen, steps })
  }
}

test "with nobody else editing, the replay gives just the editor's layout" (
  screen: Screen,
  history: List<Drop>,
  pins: List<Key>,
  removed: List<Key>,
  drops: List<Drop>,
) {
  var board = Board()
  drop(edit board, screen, history)
  for key in pins.first_items(2) {
    if board.find("t{key}") is some(index) { merge.set_pinned(edit board, index, true) }
  }

  var edited = copy board
  steps: List<Step> = removed.first_items(2).map(key => Step.remove("t{key}"))
  _ = merge.merge(edit edited, Edit { base: edited.revision, screen, steps })
  drop(edit edited, screen, drops)

  inferred = steps_between(seen_on(board, screen), seen_on(edited, screen), screen)
  expect merge.merge(edit board, Edit { base: board.revision, screen, steps: inferred }).skipped
    == []
  expect Set.of(seen_on(board, screen)) == Set.of(seen_on(edited, screen))
}

test "a layout that only resizes a tile, as the action would, surely moves nothing" (
  screen: Screen,
  history: List<Drop>,
  pin: Key,
  h: Small,
) {
  var board = Board()
  drop(edit board, screen, history)
  if board.find("t{pin}") is some(index) { merge.set_pinned(edit board, index, true) }
  for tile in board.tiles {
    for w in 1..=screen.columns {
      var edited = copy board
      _ = merge.merge(edit edited, Edit {
        base: board.revision,
        screen,
        steps: [resized(tile.id, w, h + 1)],
      })

      [:place(changes)] = steps_between(seen_on(board, screen), seen_on(edited, screen), screen)
        else panic("no tile came or went")
      expect changes.all(((_, change)) => change.certain_part().position is none)
    }
  }
}

test "a layout that only changes titles moves nothing, even if it has gaps and pins" (
  screen: Screen,
  history: List<Drop>,
  pin: Key,
  gap: Key,
) {
  var board = Board()
  drop(edit board, screen, history)
  before = seen_on(board, screen)
    .filter(tile => tile.id != "t{gap}")
    .map(tile => Seen { ..tile, is_pinned: tile.id == "t{pin}" })
  steps = steps_between(before, before.map(tile => Seen { ..tile, title: "X" }), screen)
  expect steps == [Step.place([])] + before.map(tile => Step.retitle(tile.id, "X"))
}
