// A plain model of the order that's set by hand, from README.md's words. It follows a whole
// session, and knows tiles only by their ids and cells.
import random
import ./board { Board, Screen }
import ./grid { Rect }
import ./helpers {
  added, drawn_step, expect_order_kept, expect_tidy, is_hand_moved, order_on, stacked,
}
import ./merge { Edit, Skipped }
import ./view { placements }

// Each narrower screen's pairs of tiles whose order is set, with the upper one first.
pub data OrderModel { pairs: Map<Screen, Set<(Text, Text)>> }

// Takes each screen's order as it stands.
pub fn OrderModel.new(board: Board) -> OrderModel {
  OrderModel { pairs: Map.of([Screen.medium, :narrow], screen => (screen, stacked(board, screen))) }
}

// What an edit's steps came to, leaving out those that were skipped.
data Effect { is_rearranged: Bool = false, moved: Set<Text> = Set(), reset: Set<Text> = Set() }

// It sends ever more of the edit to the same board, to see what each step skips.
fn effect_of(before: Board, given: Edit) -> Effect {
  var effect = Effect {}, skips: Size = 0
  for i, step in given.steps {
    var board = copy before
    skipped = merge.merge(edit board, Edit { ..given, steps: copy given.steps[..i + 1] }).skipped
    reasons = Map.of(skipped[skips..], skip => (Text(skip.tile), skip.reason))
    skips = skipped.size
    match step {
      :add(new) => if reasons.is_empty() and new.position is not none {
        effect.is_rearranged = true
      }
      :remove(_) | :retitle(_, _) => {}
      :reset(id) => if reasons.is_empty() { effect.reset.add(id) }
      :place(wanted) => for (id, change) in wanted {
        reason = reasons.get(id)
        if reason is none or (reason == :moved_by_other and change.extent is not none) {
          effect.is_rearranged = true
          if change.position is not none and not change.is_guess { effect.moved.add(id) }
        }
      }
    }
  }

  effect
}

fn places_on_wide(board: Board) -> Map<Text, Rect> {
  Map.of(placements(board, :wide), tile => (Text(tile.id), tile.rect()))
}

// Merges an edit, and checks what it does to the order.
pub fn OrderModel.merge(edit self, edit board: Board, given: Edit) -> List<Skipped> {
  (before, effect) = (copy board, effect_of(board, given))
  skipped = merge.merge(edit board, given).skipped
  for screen, edit pairs in @pairs {
    if screen == given.screen and effect.is_rearranged {
      pairs = stacked(board, screen)
      continue
    }

    is_wide_changed = places_on_wide(board) != places_on_wide(before)
      or board.tiles.any(tile => tile.added_in == board.revision)
    var newcomers = Set<Text>()
    if screen == given.screen { newcomers = effect.reset }
    if given.screen is :wide and is_wide_changed { newcomers = effect.moved }
    follow(edit pairs, before, board, screen, newcomers)
  }

  skipped
}

pub fn OrderModel.set_pinned(edit self, edit board: Board, index: Size, is_pinned: Bool) {
  before = copy board
  merge.set_pinned(edit board, index, is_pinned)
  for screen, edit pairs in @pairs { follow(edit pairs, before, board, screen, Set()) }
}

// Releases the pairs that the exceptions cover, and expects that no other has been reversed.
fn follow(
  edit pairs: Set<(Text, Text)>,
  before: Board,
  after: Board,
  screen: Screen,
  newcomers: Set<Text>,
) {
  var staying = Set<Text>(), pinned = Set<Text>()
  for tile in after.tiles {
    takes_new_place = newcomers.has(tile.id) and not is_hand_moved(tile, screen)
    if tile.added_in <= before.revision and not takes_new_place { staying.add(tile.id) }
    if tile.is_pinned { pinned.add(tile.id) }
  }

  pairs.retain(((upper, lower)) => staying.has(upper) and staying.has(lower))
  for (upper, lower) in stacked(after, screen) {
    if pinned.has(upper) or pinned.has(lower) { _ = pairs.swap_remove((lower, upper)) }
    expect not pairs.has((lower, upper))
  }

  expect Set.of(order_on(after, screen)) == pairs
  expect_order_kept(before, after, screen, newcomers, pairs)
}

// A session begins with a few edits of the narrower screens, and then mostly leaves them alone, so
// that their order has a long time to last.
fn play(seed: Int) {
  var rng = random.new(seed), board = Board(), model = OrderModel(Board())
  tile_count = rng.below(7) + 4
  first = List.filled_by(tile_count, key => added("t{key}", rng.below(4) + 1, rng.below(2) + 1))
  _ = model.merge(edit board, Edit { base: 0, screen: :wide, steps: first })
  for turn in 0..40 {
    if rng.below(8) == 0 {
      index = board.find("t{rng.below(2)}") else continue
      model.set_pinned(edit board, index, not board.tiles[index].is_pinned)
    } else {
      is_by_hand = turn < 6 or rng.below(10) == 0
      screen: Screen = if is_by_hand { [Screen.medium, :narrow][turn % 2] } else { :wide }
      steps = List.filled_by(rng.below(3) + 1, _ => drawn_step(edit rng, screen, tile_count))
      _ = model.merge(edit board, Edit {
        base: max(board.revision - rng.below(3), 1),
        screen,
        steps,
      })
    }

    live = Set.of(board.tiles.map(tile => Text(tile.id)))
    for screen in Screen.all { expect_tidy(board, screen, live) }
  }
}

test "an order that's set by hand lasts through any number of other edits" (seed: u32) {
  play(seed)
}
