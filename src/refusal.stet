// Checks a refusal, by a second search that asks only which places can be reached. It knows nothing
// of penalties, which makes it small enough to prove.
part proofs/refusal

import parallel
import ./band { Kit }
import ./board { Board }
import ./font { Font, Gap }
import ./frame { Placed }
import ./message { Message, Symbol }
import ./readable { gap_before, is_phase, is_readable, right_of, shows_message, start_of }
import ./survey { Survey, is_true_of }

// Whether a symbol may be at each place on a line, by shape and left column.
type Reached = List<List<Bool>>

// Confirms a refusal that blames the fonts, and not the faults. That takes two checks, since rule 5
// is about the board as it is and rule 11 about a healthy one, and nothing proves that either
// follows from the other.
pub fn confirm_hopeless(board: Board, fonts: [Font], message: Message) {
  claim every font in fonts { readable.cannot_show(board, font, message) }
  claim every font in fonts {
    readable.cannot_show(readable.if_healthy(board), font, message)
  }

  confirm(board, fonts, message)
  healthy = board.if_healthy()
  if healthy != board { confirm(healthy, fonts, message) }
}

// A search that refuses a message that could be shown has a bug.
fn confirm(board: Board, fonts: [Font], message: Message) {
  claim every font in fonts { readable.cannot_show(board, font, message) }

  if not fonts.all(font => is_justified(board, font, message)) {
    panic("a message that has a readable layout was about to be refused")
  }
}

// Whether it's certain that no allowed choice of phases and layouts is readable in this font.
pub fn is_justified(board: Board, font: Font, message: Message) -> Bool {
  claim if result { readable.cannot_show(board, font, message) }

  symbols = message.symbols
  if symbols.is_empty() { return false }
  if symbols.find_where(symbol => font.shapes.all(shape => shape.letter != symbol.letter))
      is some(i) {
    prove every phases: List<List<Placed>> { not shows_message(board, font, phases, message) } by {
      if shows_message(board, font, phases, message) {
        is_in_font(board, font, phases, message, phases.size, i)
      }
    }

    return true
  }

  kit = Kit.new(font, symbols, board.width)
  top_count = max(board.height() - font.height + 1, 0)
  surveys = parallel.filled_by(top_count, top => Survey.new(board, font, kit, top))

  var may_show = List.filled_by(symbols.size + 1, i => i == 0)
  for count in 0..message.phase_limit {
    invariant every phases: List<List<Placed>> {
      if shows_message(board, font, phases, message) {
        count < phases.size and may_show.get(start_of(phases, count)) == true
      }
    }

    may_show = add_phase(board, font, symbols, surveys, may_show)
    if may_show[symbols.size] { return false }
  }

  true
}

// Given how many symbols some phases may show, returns how many they may show with one phase more.
fn add_phase(
  board: Board,
  font: Font,
  symbols: [Symbol],
  surveys: [Survey],
  before: [Bool],
) -> List<Bool> {
  proved require are_true_of(surveys, board, font)
  claim result.size == symbols.size + 1
  claim every first: Int, letters: List<Placed> {
    if before.get(first) == true and is_phase(board, font, letters, symbols, first) {
      result[first + letters.size]
    }
  }

  var after = List.filled(symbols.size + 1, false)
  for start, symbol in symbols {
    invariant after.size == symbols.size + 1
    invariant every first: Int, letters: List<Placed> {
      if first < start
          and before.get(first) == true
          and is_phase(board, font, letters, symbols, first) {
        after[first + letters.size]
      }
    }

    if not before[start] or (start > 0 and symbol.mark is none | some(:tie)) { continue }
    may_end = frame_ends(board, font, symbols[start..], surveys)
    after = List.filled_by(after.size, end => after[end] or (end > start and may_end[end - start]))
  }

  after
}

// Item i is whether one frame may show just the first i symbols.
fn frame_ends(board: Board, font: Font, symbols: [Symbol], surveys: [Survey]) -> List<Bool> {
  proved require are_true_of(surveys, board, font)
  claim result.size == symbols.size + 1
  claim every letters: List<Placed> {
    if is_first_frame(board, font, letters, symbols) { result[letters.size] }
  }

  // Item i is the first row that's free for another line, once i symbols have been placed.
  var free_rows = List<Int?>.filled(symbols.size + 1, none)
  free_rows[0] = 0
  for top, survey in surveys {
    invariant free_rows.size == symbols.size + 1 and free_rows[0] == 0
    invariant every i in 1..free_rows.size {
      if free_rows[i] is some(row) { row <= top + font.height + font.line_gap.least }
    }

    invariant every letters: List<Placed> {
      if is_first_frame(board, font, letters, symbols) {
        has_lines_above(font, letters, free_rows, top)
      }
    }

    may_start = List.filled_by(
      symbols.size,
      i => (i == 0 or may_break_before(symbols[i])) and free_rows[i] is some(row) and row <= top,
    )
    may_end = line_ends(board, font, symbols, survey, top, may_start)

    free_row = top + font.height + font.line_gap.least
    free_rows = List.filled_by(free_rows.size, i => {
      if free_rows[i] is none and i > 0 and may_end[i - 1] { some(free_row) } else { free_rows[i] }
    })
  }

  free_rows.map(row => row is not none)
}

// Whether a frame that has earlier symbols may begin a new line with this one.
fn may_break_before(symbol: Symbol) -> Bool {
  symbol.starts_word and symbol.mark is none | some(:phrase)
}

// Given the symbols that a line in these rows may start with, returns those that it may end with.
fn line_ends(
  board: Board,
  font: Font,
  symbols: [Symbol],
  survey: Survey,
  top: Int,
  may_start: [Bool],
) -> List<Bool> {
  proved require is_true_of(survey, board, font, top)
  claim result.size == symbols.size
  claim every letters: List<Placed> {
    if is_first_frame(board, font, letters, symbols)
        and has_line_starts(font, letters, top, may_start) {
      has_line_ends(font, letters, top, result)
    }
  }

  var may_end = List<Bool>(), reached = Reached()
  for i, symbol in symbols {
    invariant may_end.size == i
    invariant every letters: List<Placed> {
      if is_first_frame(board, font, letters, symbols)
          and has_line_starts(font, letters, top, may_start) {
        has_line_ends(font, letters, top, may_end) and reaches(letters, i - 1, top, reached)
      }
    }

    // No line runs on into another phrase.
    if symbol.mark is some(:phrase | :phase) { reached.clear() }
    spec before = reached
    if may_start[i] or reached.any(lefts => lefts.has(true)) {
      reached = advance(board, font, survey, symbol, may_start[i], reached, top)
    }

    // The survey rules out only what's truly bad, so it lets a readable layout's letter through.
    prove every letters: List<Placed> {
      if is_first_frame(board, font, letters, symbols)
          and has_line_starts(font, letters, top, may_start)
          and i < letters.size
          and letters[i].top == top {
        is_next(font, survey, symbol, may_start[i], before, letters[i])
          and (gap_before(font, letters, i + 1) is not none
            or has_margin_after(survey, right_of(font, letters[i])))
      }
    } by {
      passes_survey(board, font, letters, symbols[..letters.size], survey, i, may_start[i], before)
    }

    // So if a readable layout has this letter on this line, the search has reached it.
    prove every letters: List<Placed> {
      if is_first_frame(board, font, letters, symbols)
          and has_line_starts(font, letters, top, may_start) {
        reaches(letters, i, top, reached)
      }
    }

    may_end.push(may_end_line(font, survey, reached))
  }

  may_end
}

// Returns where a symbol may be, given where the one before it may be.
fn advance(
  board: Board,
  font: Font,
  survey: Survey,
  symbol: Symbol,
  may_start: Bool,
  before: Reached,
  top: Int,
) -> Reached {
  claim every letter: Placed {
    if letter.top == top
        and board.columns.first <= letter.left
        and right_of(font, letter) <= board.columns.end
        and is_next(font, survey, symbol, may_start, before, letter) {
      is_reached(result, letter)
    }
  }

  List.filled_by(font.shapes.size, shape => {
    if font.shapes[shape].letter != symbol.letter { return List<Bool>() }
    left_edges(board, font, survey, symbol, may_start, before, shape, top)
  })
}

// Returns whether one of a symbol's shapes may be at each column: after a margin if the symbol may
// start a line, or after a gap from the symbol before it.
fn left_edges(
  board: Board,
  font: Font,
  survey: Survey,
  symbol: Symbol,
  may_start: Bool,
  before: Reached,
  shape: Size,
  top: Int,
) -> List<Bool> {
  claim every letter: Placed {
    if letter.shape == shape
        and letter.top == top
        and board.columns.first <= letter.left
        and right_of(font, letter) <= board.columns.end
        and is_next(font, survey, symbol, may_start, before, letter) {
      result.get(letter.left) == true
    }
  }

  count = max(board.columns.end - font.shapes[shape].width + 1, 0)
  var lefts = List.filled_by(count, left => may_start and survey.may_start_line(left))
  for last, last_lefts in before {
    invariant lefts.size == count
    invariant every left in 0..count {
      if may_start and survey.has_phantom_before.get(left) != true { lefts[left] }
    }

    invariant every previous: Placed, letter: Placed {
      if letter.shape == shape
          and letter.top == top
          and 0 <= letter.left < count
          and previous.shape < last
          and is_reached(before, previous)
          and is_after(font, survey, symbol, previous, letter) {
        lefts[letter.left]
      }
    }

    if last_lefts.is_empty() { continue }
    lefts = List.filled_by(count, left => {
      lefts[left] or follows(font, survey, symbol, last, last_lefts, Placed { shape, left, top })
    })
  }

  List.filled_by(count, left => {
    board.columns.first <= left and lefts[left] and survey.may_read_well(shape, left)
  })
}

// Whether a letter may come after a gap from one shape, which may be at any of these columns.
fn follows(
  font: Font,
  survey: Survey,
  symbol: Symbol,
  shape: Size,
  lefts: [Bool],
  letter: Placed,
) -> Bool {
  claim every previous: Placed {
    if previous.shape == shape
        and lefts.get(previous.left) == true
        and is_after(font, survey, symbol, previous, letter) {
      result
    }
  }

  gap = if symbol.starts_word { font.word_gap } else { font.letter_gap }
  width = font.shapes[shape].width
  for left in max(letter.left - gap.most - width, 0)..letter.left - gap.least - width + 1 {
    if lefts[left]
        and survey.may_be_clear(left + width, letter.left)
        and (symbol.starts_word
          or survey.may_be_neighbors(Placed { shape, left, top: letter.top }, letter)) {
      return true
    }
  }

  false
}

fn may_end_line(font: Font, survey: Survey, reached: Reached) -> Bool {
  claim every letter: Placed {
    if is_reached(reached, letter) and has_margin_after(survey, right_of(font, letter)) { result }
  }

  for shape, lefts in reached {
    for left, is_there in lefts {
      if is_there and survey.may_end_line(left + font.shapes[shape].width) { return true }
    }
  }

  false
}
