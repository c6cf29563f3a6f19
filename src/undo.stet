// Takes back one revision, and keeps what has been done since.
import ./board { Board, Screen }
import ./history { Effect, Standing }
import ./merge { Outcome }

// A revision to take back.
pub data Undo {
  screen: Screen,
  effects: List<Effect>,
  earlier: Board,  // The board that it was made from.
  later: Standing,
}

// With no later change standing, every screen goes back exactly as it was.
pub fn go_back(edit board: Board, given: Undo) -> Outcome {
  moves = given.effects.filter(effect => effect.kind is :moved | :reset)
  board.go_back_to(given.earlier, given.screen, Set.of(moves.map(effect => copy effect.tile)))
  Outcome { effects: given.effects.map(effect => effect.undone()), skipped: [] }
}
