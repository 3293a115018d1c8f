// Checks a refusal, by a second search that asks only which places can be reached. It knows nothing
// of penalties, which makes it small enough to prove.
part proofs/refusal

import parallel
import ./band { Kit }
import ./board { Board }
import ./font { Font, Gap }
import ./frame { Placed }
import ./readable { Symbol, gap_before, is_readable, right_of, symbols_of }
import ./survey { Survey, is_true_of }

// A search that refuses a message that could be shown has a bug.
pub fn confirm(board: Board, fonts: [Font], words: [Text]) {
  claim every font in fonts { readable.cannot_show(board, font, words) }

  if not fonts.all(font => is_justified(board, font, words)) {
    panic("a message that has a readable layout was about to be refused")
  }
}

// Whether it's certain that no allowed layout of the words is readable in this font.
pub fn is_justified(board: Board, font: Font, words: [Text]) -> Bool {
  claim if result { readable.cannot_show(board, font, words) }

  symbols = spell_out(words)
  if symbols.is_empty() { return false }
  if symbols.any(symbol => font.shapes.all(shape => shape.letter != symbol.letter)) { return true }
  kit = Kit.new(font, Set.of(symbols.map(symbol => symbol.letter)))
  top_count = max(board.height() - font.height + 1, 0)
  surveys = parallel.filled_by(top_count, top => Survey.new(board, font, kit, top))

  // Item i is the first row that's free for another line, once i symbols have been placed.
  var free_rows = List<Int?>.filled(symbols.size + 1, none)
  free_rows[0] = 0
  for top, survey in surveys {
    invariant free_rows.size == symbols.size + 1 and free_rows[0] == 0
    invariant every i in 1..free_rows.size {
      if free_rows[i] is some(row) { row <= top + font.height + font.line_gap.least }
    }

    invariant every letters: List<Placed> {
      if is_readable(board, font, letters, symbols) {
        has_lines_above(font, letters, free_rows, top)
      }
    }

    may_start = List.filled_by(
      symbols.size,
      i => symbols[i].starts_word and free_rows[i] is some(row) and row <= top,
    )
    may_end = line_ends(board, font, symbols, survey, top, may_start)

    free_row = top + font.height + font.line_gap.least
    free_rows = List.filled_by(free_rows.size, i => {
      if free_rows[i] is none and i > 0 and may_end[i - 1] { some(free_row) } else { free_rows[i] }
    })
  }

  prove every letters: List<Placed> {
    if is_readable(board, font, letters, symbols) {
      letters[symbols.size - 1].top < top_count
        and gap_before(font, letters, symbols.size) is none
        and free_rows[symbols.size] is not none
    }
  }

  free_rows[symbols.size] is none
}

fn spell_out(words: [Text]) -> List<Symbol> {
  claim result == symbols_of(words)

  words.flat_map(word => spell_out_word(word.char_list()))
}

fn spell_out_word(chars: [Char]) -> List<Symbol> {
  claim result == readable.symbols_of_word(chars)

  List.filled_by(chars.size, i => Symbol { letter: chars[i], starts_word: i == 0 })
}

// Given the symbols that a line in these rows may start with, returns those that it may end with.
fn line_ends(
  board: Board,
  font: Font,
  symbols: [Symbol],
  survey: Survey,
  top: Int,
  may_start: [Bool],
) -> List<Bool> {
  proved require is_true_of(survey, board, font, top)
  claim result.size == symbols.size
  claim every letters: List<Placed> {
    if is_readable(board, font, letters, symbols)
        and has_line_starts(font, letters, top, may_start) {
      has_line_ends(font, letters, top, result)
    }
  }

  var may_end = List<Bool>(), rights = List.filled(board.width + 1, false)
  for i, symbol in symbols {
    invariant may_end.size == i and rights.size == board.width + 1
    invariant every letters: List<Placed> {
      if is_readable(board, font, letters, symbols)
          and has_line_starts(font, letters, top, may_start) {
        has_line_ends(font, letters, top, may_end) and reaches(font, letters, i - 1, top, rights)
      }
    }

    spec before = rights
    if may_start[i] or rights.has(true) {
      lefts = left_edges(font, survey, symbol, may_start[i], rights)
      rights = right_edges(font, survey, symbol.letter, lefts)
    }

    // The survey rules out only what's truly bad, so it lets a readable layout's letter through.
    prove every letters: List<Placed> {
      if is_readable(board, font, letters, symbols)
          and has_line_starts(font, letters, top, may_start)
          and letters[i].top == top {
        is_left_edge(font, survey, symbol, may_start[i], before, letters[i].left)
          and is_unchallenged(font, survey, letters[i], symbol.letter)
          and (gap_before(font, letters, i + 1) is not none
            or has_margin_after(survey, right_of(font, letters[i])))
      }
    } by {
      passes_survey(board, font, letters, symbols, survey, i, may_start[i], before)
    }

    // So if a readable layout has this letter on this line, the search has reached its right edge.
    prove every letters: List<Placed> {
      if is_readable(board, font, letters, symbols)
          and has_line_starts(font, letters, top, may_start) {
        reaches(font, letters, i, top, rights)
      }
    }

    may_end.push(may_end_line(survey, rights))
  }

  may_end
}

// Returns whether a symbol may begin at each column: after a margin if it may start a line, or
// after a gap from one of the right edges of the symbol before it.
fn left_edges(
  font: Font,
  survey: Survey,
  symbol: Symbol,
  may_start: Bool,
  rights: [Bool],
) -> List<Bool> {
  claim result.size == rights.size
  claim every left in 0..rights.size {
    if is_left_edge(font, survey, symbol, may_start, rights, left) { result[left] }
  }

  gap = if symbol.starts_word { font.word_gap } else { font.letter_gap }
  List.filled_by(rights.size, left => {
    (may_start and survey.may_start_line(left)) or follows_gap(survey, gap, rights, left)
  })
}

fn follows_gap(survey: Survey, gap: Gap, rights: [Bool], left: Int) -> Bool {
  claim if is_after_gap(survey, gap, rights, left) { result }

  for right in max(left - gap.most, 0)..left - gap.least + 1 {
    if rights[right] and survey.may_be_clear(right, left) { return true }
  }

  false
}

// Returns whether some shape of a letter may end at each column.
fn right_edges(font: Font, survey: Survey, letter: Char, lefts: [Bool]) -> List<Bool> {
  claim result.size == lefts.size
  claim every placed: Placed {
    if is_unchallenged(font, survey, placed, letter)
        and lefts.get(placed.left) == true
        and right_of(font, placed) < lefts.size {
      result.get(right_of(font, placed)) == true
    }
  }

  var rights = List.filled(lefts.size, false)
  for index, shape in font.shapes {
    if shape.letter != letter { continue }
    rights = List.filled_by(rights.size, right => {
      left = right - shape.width
      rights[right] or (left >= 0 and lefts[left] and survey.may_be_legible(index, left))
    })
  }

  rights
}

fn may_end_line(survey: Survey, rights: [Bool]) -> Bool {
  claim if any right in 0..rights.size { rights[right] and has_margin_after(survey, right) } {
    result
  }

  for right, is_reached in rights {
    if is_reached and survey.may_end_line(right) { return true }
  }

  false
}
