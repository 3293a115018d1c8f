import random
import ./audit
import ./board { Board }
import ./frame { Layout }
import ./helpers { board_of, message_of, small_board, tiny_font, two_fonts }
import ./message { Message, Symbol }
import ./model
import ./plan { Outcome, Plan }

// Returns how many letters each phase has, or nothing if the message is refused.
fn phase_sizes(typed: Str, limit: PhaseCount, rows: Str) -> List<Int> {
  plan = Plan.new(board_of(rows), [tiny_font()], message_of(typed, limit)) catch _ { return [] }
  layout = plan.best_layout() else return []
  layout.phases.map(letters => letters.size)
}

// This board has room for two lines of one I.
const two_lines = ". . . . . . ."

test "phases are added only when they're needed, and allowed" {
  expect phase_sizes("I|I", 3, two_lines) == [2]
  expect phase_sizes("I|I", 3, ". . . . x x x") == [1, 1]
  expect phase_sizes("I|I", 1, ". . . . x x x") == []
  expect phase_sizes("I I", 3, ". . . . x x x") == []
}

test "a double bar ends a phase, even if there's room for more" {
  expect phase_sizes("I||I", 3, two_lines) == [1, 1]
  expect phase_sizes("I||I|I", 2, two_lines) == [1, 2]
  expect phase_sizes("I||I|I|I", 2, two_lines) == []
}

test "a phrase isn't divided, even if that would save a phase" {
  expect phase_sizes("I|I I|I", 3, two_lines) == [1, 2, 1]
  expect phase_sizes("I|I I|I", 2, two_lines) == []
}

test "equal costs go to the most phrases in the first phase, and then in the second" {
  expect phase_sizes("I|I|I", 3, two_lines) == [2, 1]
  expect phase_sizes("I|I|I|I|I", 3, two_lines) == [2, 2, 1]
  expect phase_sizes("I I|I|I|I", 3, two_lines) == [2, 2, 1]
}

test "equal costs go to fewer phases" {
  // Each word fills a line, and the lower line has a dead lamp in so many of its letters. A line
  // that's centered by itself misses them.
  (dead_count, phase_count) = each((10, 1), (11, 2))
  word = "O".repeat(11)
  var worn = Board.healthy(43, 7)
  for i in 0..dead_count { worn.rows[6][4 * i] = :dead }
  outcome = Plan.new(worn, [tiny_font()], message_of("{word}|{word}", 2)).outcome()
  expect outcome.cost == 100
  expect outcome.layout.map(layout => layout.phases.size) == phase_count
}

// Lays out the symbols in one frame.
fn best_frame(board: Board, font: Font, symbols: List<Symbol>) -> Outcome? {
  Plan.new(board, [font], Message { symbols, phase_limit: 1 }).outcome() catch _ { none }
}

// The plain version searches afresh for each frame of each division, in each font.
fn plain_outcome(board: Board, fonts: [Font], message: Message) -> Outcome? {
  var best: Outcome? = none
  for index, font in fonts {
    for division in model.all_divisions(message) {
      frames = division.filter_map(symbols => best_frame(board, font, symbols))
      if frames.size < division.size { continue }
      total = 60 * index + 100 * (frames.size - 1) + frames.sum(found => found.cost)
      if best is some(kept) and kept.cost <= total { continue }
      phases = frames.filter_map(found => found.layout.map(layout => copy layout.phases[0]))
      layout = if phases.size == frames.size { some(Layout { font: index, phases }) } else { none }
      best = Outcome { cost: total, layout }
    }
  }

  best
}

// Returns how many phases were shown.
fn expect_best_division(seed: u64) -> Int {
  var rng = random.new(seed)
  fonts = two_fonts(edit rng, second_width: 2)
  board = small_board(edit rng, 20)
  limit = [1, 2, 3, 3, 3][rng.below(5)]
  var typed = "A"
  for _ in 0..rng.below(6) {
    mark = [" ", "~", "|", "|", "|", "||"][rng.below(6)]
    typed.add(if mark == "||" and typed.count("||") == limit - 1 { "|" } else { mark })
    typed.add(["A", "B", "C", "AB"][rng.below(4)])
  }

  message = message_of(typed, limit)
  found = some(Plan.new(board, fonts, message).outcome()) catch _ { none }
  expect found == plain_outcome(board, fonts, message)

  // The checks pass this answer, and no refusal of a message that can be shown.
  refused = Outcome { cost: cost.unreadable, layout: none }
  expect audit.outcome_holds(board, fonts, message, found else refused)
  layout = found?.layout else return 0
  expect not audit.outcome_holds(board, fonts, message, refused)
  layout.phases.size
}

test "the font and the phases are the best of all, with ties settled in order" (seed: u64) {
  set_time_limit(120s)
  _ = expect_best_division(seed)
}

test "the random divisions have plenty of refusals, and of each number of phases" {
  set_time_limit(120s)
  counts = List.filled_by(300, seed => expect_best_division(u64(seed)))
  for phases in 0..=3 { expect counts.count(count => count == phases) >= 15 }
}
