import random
import ./board { Board }
import ./frame { Placed }
import ./helpers { board_of, random_board, random_font, tiny_font, with_random_gaps, symbols_in }
import ./rules

// Returns the word's snags, after comparing them with the plain rule.
fn checked_snags(board: Board, font: Font, word: Str) -> List<List<Snag>> {
  stencils = stencil.stencils(font, Set.of(word.char_list()))
  seams = Seams.new(font, stencils, symbols_in(word), board.width)
  strip = Strip.new(board, 0, font.height, stencil.widest(font))
  snags = seams.snags(stencils, strip, 0, board.width, (_, _) => true)
  for i, seam in seams.all {
    for j, joint in seam.joints {
      (before, after) = (stencils[joint.first], stencils[joint.second])
      for left in before.width + joint.gap..=board.width - after.width {
        first = Placed { shape: before.shape, left: left - joint.gap - before.width, top: 0 }
        second = Placed { shape: after.shape, left, top: 0 }
        is_snagged = snags[i].any(snag => snag.left == left and snag.costs[j] > 0)
        expect is_snagged == not rules.read_as_neighbors(board, font, first, second)
      }
    }
  }

  snags
}

test "a joint costs the repairs that would close its gap" {
  (row, repairs) = each(("..xx...", 0), ("..xxx..", 1), (".xxx...", 1), (".xxxxx.", 2))
  [snags] = checked_snags(board_of("{row} {row} {row}"), tiny_font(), "OO") else panic("one seam")
  expect snags.sum(snag => snag.costs.sum()) == repairs * cost.unreadable
}

test "joints are snagged just where the plain rule says" (seed: u64) {
  var rng = random.new(seed)
  font =
    with_random_gaps(edit rng, random_font(edit rng, "AABCD", 1 + rng.below(12), 1 + rng.below(12)))
  board = random_board(edit rng, 1 + rng.below(30), font.height, rng.below(100))
  _ = checked_snags(board, font, "AABA")
}
