// The proof that the second search misses nothing. It follows any readable layout through the
// search, and shows that each of its lines and letters is reached.
part of refusal

// There's a true survey for each row that a line could be at.
spec fn are_true_of(surveys: [Survey], board: Board, font: Font) -> Bool {
  surveys.size > board.rows.size - font.height
    and every top, survey in surveys { is_true_of(survey, board, font, top) }
}

// The letters are a readable frame of the first symbols.
spec fn is_first_frame(board: Board, font: Font, letters: [Placed], symbols: [Symbol]) -> Bool {
  0 < letters.size <= symbols.size and is_readable(board, font, letters, symbols[..letters.size])
}

// The font has each letter that the first phases show.
proof fn is_in_font(
  board: Board,
  font: Font,
  phases: [List<Placed>],
  message: Message,
  count: Int,
  i: Int,
) {
  require shows_message(board, font, phases, message)
  require 0 <= count <= phases.size, 0 <= i < start_of(phases, count), i < message.symbols.size
  claim any shape in font.shapes { shape.letter == message.symbols[i].letter }
  decreases count

  start = start_of(phases, count - 1)
  if i < start { is_in_font(board, font, phases, message, count - 1, i) }
}

// Each line of the layout that's above `top` has freed a row that's no lower than the layout needs.
spec fn has_lines_above(font: Font, letters: [Placed], free_rows: [Int?], top: Int) -> Bool {
  every i, letter in letters {
    if letter.top < top and gap_before(font, letters, i + 1) is none {
      i + 1 < free_rows.size
        and free_rows[i + 1] is some(row)
        and row <= letter.top + font.height + font.line_gap.least
    }
  }
}

spec fn has_line_starts(font: Font, letters: [Placed], top: Int, may_start: [Bool]) -> Bool {
  every i, letter in letters {
    if letter.top == top and gap_before(font, letters, i) is none { may_start.get(i) == true }
  }
}

spec fn has_line_ends(font: Font, letters: [Placed], top: Int, may_end: [Bool]) -> Bool {
  every i, letter in letters {
    if i < may_end.size and letter.top == top and gap_before(font, letters, i + 1) is none {
      may_end[i]
    }
  }
}

// If letter i is on this line, it has been reached.
spec fn reaches(letters: [Placed], i: Int, top: Int, reached: Reached) -> Bool {
  letter = letters.get(i) else return true
  letter.top != top or is_reached(reached, letter)
}

spec fn is_reached(reached: Reached, letter: Placed) -> Bool {
  reached.get(letter.shape) is some(lefts) and lefts.get(letter.left) == true
}

spec fn is_next(
  font: Font,
  survey: Survey,
  symbol: Symbol,
  may_start: Bool,
  before: Reached,
  letter: Placed,
) -> Bool {
  is_unchallenged(font, survey, letter, symbol.letter)
    and ((may_start and survey.has_phantom_before.get(letter.left) != true)
      or any previous: Placed {
        is_reached(before, previous) and is_after(font, survey, symbol, previous, letter)
      })
}

spec fn is_after(
  font: Font,
  survey: Survey,
  symbol: Symbol,
  previous: Placed,
  letter: Placed,
) -> Bool {
  gap = if symbol.starts_word { font.word_gap } else { font.letter_gap }
  previous.top == letter.top
    and gap.least <= letter.left - right_of(font, previous) <= gap.most
    and is_open(survey, right_of(font, previous), letter.left)
    and (symbol.starts_word or not survey.bad_neighbors.has((previous, letter)))
}

spec fn has_margin_after(survey: Survey, right: Int) -> Bool {
  survey.has_phantom_after.get(right) != true
}

spec fn is_open(survey: Survey, start: Int, end: Int) -> Bool {
  survey.phantom_ends.get(start) is some(phantom_end) and end < phantom_end
}

spec fn is_unchallenged(font: Font, survey: Survey, placed: Placed, letter: Char) -> Bool {
  font.shapes.get(placed.shape) is some(shape)
    and shape.letter == letter
    and survey.is_misread.get(placed.shape) is some(columns)
    and columns.get(placed.left) != true
}

// A true survey has nothing against a letter of a readable layout, or the space around it.
proof fn passes_survey(
  board: Board,
  font: Font,
  letters: [Placed],
  symbols: [Symbol],
  survey: Survey,
  i: Int,
  may_start: Bool,
  before: Reached,
) {
  require is_readable(board, font, letters, symbols), 0 <= i < letters.size
  require is_true_of(survey, board, font, letters[i].top)
  require may_start or gap_before(font, letters, i) is not none
  require symbols[i].mark is some(:phrase | :phase)
    or reaches(letters, i - 1, letters[i].top, before)
  claim is_next(font, survey, symbols[i], may_start, before, letters[i])
  claim gap_before(font, letters, i + 1) is not none
    or has_margin_after(survey, right_of(font, letters[i]))
}
