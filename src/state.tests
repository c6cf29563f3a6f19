// These tests break each rule in `State.rules` on purpose. The routes never do, so nothing else
// would notice if a rule were weakened or removed.

fn is_allowed(before: State, user: Str, change: fn(edit State)) -> Bool {
  var after = copy before, tx = saved_state.fake_tx(user, Moment.epoch())
  change(edit after)
  saved_state.run_rules(before, after, edit tx)
  tx.broken_rule is none
}

fn create(edit state: State, user: Str, id: Str) {
  state.dashboards.insert(id, Private(id, Dashboard { name: "Ops", creator: user }))
  state.boards.insert(id, Private(id, Board()))
  state.seats.insert((id, user), :owner)
}

// Ann owns "ops", Bo edits it and Cy views it.
fn team() -> State {
  var state = State {}
  create(edit state, "ann", "ops")
  state.seats.insert(("ops", "bo"), :editor)
  state.seats.insert(("ops", "cy"), :viewer)
  state
}

test "only an owner deletes a dashboard" {
  expect is_allowed(team(), "ann", state => state.remove_dashboard("ops"))
  expect not is_allowed(
    team(),
    each("bo", "cy", "eve", ""),
    state => state.dashboards.remove("ops"),
  )
}

test "only an owner changes who is a member" {
  expect is_allowed(team(), "ann", state => state.seats.put(("ops", "eve"), :editor))
  user = each("bo", "cy", "eve", "")
  expect not is_allowed(team(), user, state => state.seats.put(("ops", user), :owner))
}

test "a user creates at most 1,000 dashboards" {
  expect is_allowed(
    State {},
    "ann",
    state => for i in 0..1_000 { create(edit state, "ann", "{i}") },
  )
  expect not is_allowed(
    State {},
    "ann",
    state => for i in 0..1_001 { create(edit state, "ann", "{i}") },
  )
}

test "a member may leave, but can't remove another or the last owner" {
  expect is_allowed(team(), "cy", state => state.seats.remove(("ops", "cy")))
  expect not is_allowed(team(), "cy", state => state.seats.remove(("ops", "bo")))
  expect not is_allowed(team(), "ann", state => state.seats.remove(("ops", "ann")))
}

fn add_viewers(edit state: State, count: Int) {
  for i in 0..count { state.seats.insert(("ops", "{i}"), :viewer) }
}

test "a dashboard has at most 1,000 members" {
  expect is_allowed(team(), "ann", state => add_viewers(edit state, 997))
  expect not is_allowed(team(), "ann", state => add_viewers(edit state, 998))
}

// Has the rules judge the next revision of "ops", which starts as `board`.
fn may_edit(user: Str, board: Board, change: fn(edit Board)) -> Bool {
  var before = team(), edited = copy board
  before.boards.put("ops", Private("ops", board))
  edited.start_revision()
  change(edit edited)
  is_allowed(before, user, state => save(edit state, edited, user))
}

fn save(edit state: State, board: Board, by: Str) {
  state.boards.put("ops", Private("ops", board))
  state.record(
    "ops",
    Entry { revision: board.revision, by, at: Moment.epoch(), screen: :wide, effects: [] },
    Board(),
  )
}

test "only an editor or an owner changes a layout" {
  expect may_edit(each("ann", "bo"), Board(), board => board.add("a", "", 1, 1))
  expect not may_edit(each("cy", "eve", ""), Board(), board => board.add("a", "", 1, 1))
}

test "only an owner changes what's pinned" {
  var free = Board()
  free.add("a", "", 1, 1)
  var pinned = copy free
  pinned.pin(0)
  expect may_edit("ann", free, board => board.pin(0))
    and may_edit("ann", pinned, board => board.unpin(0))
  expect not may_edit("bo", free, board => board.pin(0))
  expect not may_edit("bo", pinned, board => board.unpin(0))
  expect may_edit("bo", pinned, board => board.add("b", "", 1, 1))
}

// Returns a board at revision 0 with one pinned tile.
fn with_pinned(id: Str, w: Int) -> Board {
  var board = Board()
  board.add(id, "", w, 1)
  board.pin(0)
  board
}

fn may_replace(was: Board, take now: Board) -> Bool {
  now.start_revision()
  may_edit("ann", was, board => board = copy now)
}

test "not even an owner changes or removes a pinned tile without unpinning it" {
  expect may_replace(with_pinned("a", 1), with_pinned("a", 1))
  expect not may_replace(
    with_pinned("a", 1),
    each(with_pinned("a", 2), with_pinned("b", 1), Board()),
  )
}

test "a board isn't replaced by an older one, or removed without its dashboard" {
  var first = Board()
  first.start_revision()
  expect not may_edit("ann", first, board => board = Board())
  expect not may_edit("ann", first, board => board.start_revision())
  expect not may_edit("ann", first, board => {
    board = copy first
    board.add("a", "", 1, 1)
  })

  expect may_edit("ann", first, board => board = copy first)
  expect not is_allowed(team(), "ann", state => state.boards.remove("ops"))
}

test "a revision is recorded under its author's name, until its dashboard is deleted" {
  var board = Board(), edited = team()
  board.start_revision()
  expect not is_allowed(team(), "bo", state => state.boards.put("ops", Private("ops", board)))
  expect not is_allowed(team(), "bo", state => save(edit state, board, "ann"))

  save(edit edited, board, "bo")
  expect is_allowed(edited, "ann", state => state.remove_dashboard("ops"))
  expect not is_allowed(edited, "ann", state => {
    state.remove_dashboard("ops")
    if each(false, true) {
      state.entries = copy edited.entries
    } else {
      state.earlier_boards = copy edited.earlier_boards
    }
  })
}
