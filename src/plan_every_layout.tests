// Compares a plan with trying every layout, on small random boards.
import random
import ./board { Board }
import ./font { Font }
import ./frame { Placed }
import ./helpers {
  message_of, random_board, random_font, wide_font, with_dead_columns, with_random_columns,
  with_random_gaps,
}
import ./message { Message }
import ./model
import ./penalty
import ./plan { Plan }
import ./refusal
import ./rules

data Case { board: Board, font: Font, message: Message }

fn small_case(seed: u64) -> Case {
  var rng = random.new(seed)
  font = random_font(edit rng, "AABC", 3, 2 + rng.below(2))
  board = random_board(edit rng, 3 + rng.below(7), 2 + rng.below(6), rng.below(30))
  message = message_of(["A", "AB", "BAA", "A B", "AB C", "C BA", "B C B"][rng.below(7)])
  Case { board, font, message }
}

// Wider gaps need a larger board, so the messages are shorter.
fn case_with_random_gaps(seed: u64) -> Case {
  var rng = random.new(seed)
  font = with_random_gaps(edit rng, random_font(edit rng, "AABC", 3, 2 + rng.below(2)))
  board = random_board(edit rng, 3 + rng.below(12), 2 + rng.below(8), rng.below(30))
  Case { board, font, message: message_of(["A", "AB", "B C", "BC A"][rng.below(4)]) }
}

// The letters are wide enough to lose a column and still read as intended.
fn case_with_dead_columns(seed: u64) -> Case {
  var rng = random.new(seed)
  font = random_font(edit rng, "AABBC", 6, 4 + rng.below(3))
  var board = random_board(edit rng, 10 + rng.below(8), font.height, rng.below(8))
  start = rng.below(board.width - 3)
  end = start + 1 + rng.below(3)
  for edit row in board.rows { row[start..end].fill(:dead) }
  Case { board, font, message: message_of(["AB", "ABA", "BA C"][rng.below(3)]) }
}

fn case_with_cut_letters(seed: u64) -> Case {
  var rng = random.new(seed)
  font = wide_font(edit rng, "AABC")
  board = with_dead_columns(edit rng, random_board(edit rng, 9 + rng.below(14), font.height, 3))
  Case { board, font, message: message_of(["A", "B", "AB"][rng.below(3)]) }
}

fn case_with_marks(seed: u64) -> Case {
  var rng = random.new(seed)
  font = random_font(edit rng, "AABC", 2, 2)
  board = random_board(edit rng, 3 + rng.below(7), 2 + rng.below(7), rng.below(20))
  typed = ["A~B", "A|B", "AB|C", "A~B C", "A B~C", "A|B C", "A B|C", "B|C~A"][rng.below(8)]
  Case { board, font, message: message_of(typed) }
}

fn case_with_columns(seed: u64) -> Case {
  var rng = random.new(seed)
  font = with_random_gaps(edit rng, random_font(edit rng, "AABC", 4, 2 + rng.below(2)))
  whole = random_board(edit rng, 5 + rng.below(10), 2 + rng.below(7), rng.below(30))
  message = message_of(["A", "B", "AB", "B C", "A|B"][rng.below(5)])
  Case { board: with_random_columns(edit rng, whole), font, message }
}

fn follows_rules(board: Board, font: Font, letters: [Placed]) -> Bool {
  letters.all(letter => rules.reads_as_intended(board, font, letter))
    and letters.all(letter => rules.reads_as_one(board, font, letter))
    and letters.all(letter => rules.is_mostly_right(board, font, letter))
    and letters.all(letter => rules.stays_whole(board, font, letter))
    and rules.keeps_words(board, font, letters)
    and rules.adds_no_character(board, font, letters)
}

// Returns whether the message was shown.
fn expect_best_of_all_layouts(case: Case) -> Bool {
  Case { board, font, message } = case
  healthy = Board.healthy(board.width, board.height())
  allowed = model.all_layouts(board, font, message.symbols)
  can_be_read = allowed.any(letters => follows_rules(board, font, letters))
  expect refusal.is_justified(board, font, message) == not can_be_read
  layouts = allowed.filter(letters => follows_rules(healthy, font, letters))
  plan = Plan.new(board, [font], message) catch _ {
    expect layouts.is_empty() and not can_be_read
    return false
  }

  expect plan.least_cost() == layouts.map(letters => penalty.price(board, font, letters)).min()
  expect (plan.best_layout() is not none) == can_be_read
  best = plan.best_layout() else return false
  [letters] = best.phases else panic("there's one phase")
  expect layouts.has(letters) and penalty.price(board, font, letters) == plan.least_cost()
  _ = rules.checked_frame(board, font, letters, message.symbols)
  true
}

test "the search finds the best of all layouts, and refuses only if none is readable" (seed: u64) {
  set_time_limit(120s)
  _ = expect_best_of_all_layouts(small_case(seed))
}

test "the search finds the best of all layouts, whatever the font's gaps are" (seed: u64) {
  set_time_limit(120s)
  _ = expect_best_of_all_layouts(case_with_random_gaps(seed))
}

test "the search finds the best of all layouts where dead columns could split a word" (seed: u64) {
  set_time_limit(120s)
  _ = expect_best_of_all_layouts(case_with_dead_columns(seed))
}

test "the search finds the best of all layouts where dead columns could cut a letter" (seed: u64) {
  set_time_limit(120s)
  _ = expect_best_of_all_layouts(case_with_cut_letters(seed))
}

test "the search finds the best of all layouts with ties and phrases" (seed: u64) {
  set_time_limit(120s)
  _ = expect_best_of_all_layouts(case_with_marks(seed))
}

test "the search finds the best of all layouts in some of the board's columns" (seed: u64) {
  set_time_limit(120s)
  _ = expect_best_of_all_layouts(case_with_columns(seed))
}

test "plenty of the small random cases are shown, and plenty are refused" {
  set_time_limit(120s)
  has_random_gaps = each(false, true)
  cases = List.filled_by(100, seed => {
    if has_random_gaps { case_with_random_gaps(u64(seed)) } else { small_case(u64(seed)) }
  })

  expect 25 <= cases.count(expect_best_of_all_layouts) <= 75
}

test "plenty of the random cases with columns are shown, and plenty are refused" {
  set_time_limit(120s)
  cases = List.filled_by(100, seed => case_with_columns(u64(seed)))
  expect 25 <= cases.count(expect_best_of_all_layouts) <= 75
}

test "in plenty of the cases with wide letters, only a cut rules out some layout" {
  set_time_limit(120s)
  cases = List.filled_by(100, seed => case_with_cut_letters(u64(seed)))
  expect 25 <= cases.count(expect_best_of_all_layouts) <= 75
  expect 15 <= cases.count(case => {
    Case { board, font, message } = case
    model.all_layouts(board, font, message.symbols).any(letters => {
      letter = letters[0]
      rules.reads_as_intended(board, font, letter)
        and rules.is_mostly_right(board, font, letter)
        and not rules.stays_whole(board, font, letter)
    })
  })
}
