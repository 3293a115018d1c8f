// What the rules in NOTES.md mean, in terms that claims can use. Nothing here is run, and nothing
// here calls the code that it judges.
import ./board { Board, Lamp }
import ./font { Font, Shape }
import ./frame { Placed }

// Every letter is one of the font's shapes, and its whole box is on the board.
pub spec fn fits(board: Board, font: Font, letters: [Placed]) -> Bool {
  every letter in letters {
    letter.shape < font.shapes.size
      and 0 <= letter.left
      and right_of(font, letter) <= board.width
      and 0 <= letter.top <= board.rows.size - font.height
  }
}

// The first column after the letter.
pub spec fn right_of(font: Font, letter: Placed) -> Int {
  shape = font.shapes.get(letter.shape) else return letter.left
  letter.left + shape.width
}

// Rule 2: the words.

// One character of a message.
pub data Symbol { letter: Char, starts_word: Bool }

pub spec fn symbols_of(words: [Text]) -> [Symbol] {
  words.flat_map(word => symbols_of_word(word.chars.remaining()))
}

pub spec fn symbols_of_word(chars: [Char]) -> [Symbol] {
  range_list(0, chars.size).map(i => Symbol { letter: chars[i], starts_word: i == 0 })
}

// There's a letter for each symbol, in order, and each is where the font allows after the last.
pub spec fn spells(font: Font, letters: [Placed], symbols: [Symbol]) -> Bool {
  letters.size == symbols.size and every i, letter in letters {
    font.shapes.get(letter.shape) is some(shape)
      and shape.letter == symbols[i].letter
      and if i == 0 {
        symbols[i].starts_word
      } else {
        may_follow(font, letters[i - 1], letter, symbols[i].starts_word)
      }
  }
}

// Only a word may begin a new line.
pub spec fn may_follow(font: Font, previous: Placed, letter: Placed, starts_word: Bool) -> Bool {
  if letter.top != previous.top {
    return starts_word and letter.top - (previous.top + font.height) >= font.line_gap.least
  }

  gap = if starts_word { font.word_gap } else { font.letter_gap }
  gap.least <= letter.left - right_of(font, previous) <= gap.most
}

// The second letter is wholly below the first, or to its right on the same line, and they don't
// touch.
pub spec fn is_read_before(font: Font, first: Placed, second: Placed) -> Bool {
  second.top > first.top + font.height
    or (second.top == first.top and second.left > right_of(font, first))
}

// The dark columns before letter i, or none if it begins a line.
pub spec fn gap_before(font: Font, letters: [Placed], i: Int) -> Int? {
  if not (0 < i < letters.size) or letters[i - 1].top != letters[i].top { return none }
  letters[i].left - right_of(font, letters[i - 1])
}

// Rule 3: stuck-on lamps add no character.

// No mark is in any gap of a line, or within a usual word gap of either of its ends.
pub spec fn adds_no_character(board: Board, font: Font, letters: [Placed]) -> Bool {
  every i in 0..letters.size { is_clear_around(board, font, letters, i) }
}

pub spec fn is_clear_around(board: Board, font: Font, letters: [Placed], i: Int) -> Bool {
  letter = letters.get(i) else return true
  (margin, right) = (font.word_gap.usual, right_of(font, letter))
  start = if gap_before(font, letters, i) is some(gap) {
    letter.left - gap
  } else {
    max(letter.left - margin, 0)
  }

  ends_line = gap_before(font, letters, i + 1) is none
  is_clear(board, font, start, letter.left, letter.top)
    and (not ends_line
      or is_clear(board, font, right, min(right + margin, board.width), letter.top))
}

// No mark is wholly within the columns `start..end` of a line.
pub spec fn is_clear(board: Board, font: Font, start: Int, end: Int, top: Int) -> Bool {
  every left in start..end {
    not shows_stroke(board, font, left, top) and every shape in font.shapes {
      left + shape.width > end or not shows_shape(board, shape, left, top)
    }
  }
}

// At least half of a line's rows are stuck on in this column.
pub spec fn shows_stroke(board: Board, font: Font, x: Int, top: Int) -> Bool {
  2 * range_list(0, font.height).count(y => lamp_at(board, x, top + y) is :stuck_on) >= font.height
}

// At least half of the lamps that the shape would light are stuck on.
pub spec fn shows_shape(board: Board, shape: Shape, left: Int, top: Int) -> Bool {
  stuck_on = range_list(0, shape.rows.size)
    .sum(y => { stuck_on_in_row(board, shape.rows[y], left, top + y) })

  2 * stuck_on >= shape.rows.sum(row => row.count(is_lit => is_lit))
}

pub spec fn stuck_on_in_row(board: Board, row: [Bool], left: Int, y: Int) -> Int {
  range_list(0, row.size).count(x => row[x] and lamp_at(board, left + x, y) is :stuck_on)
}

// There's no light beyond the board's edges.
pub spec fn lamp_at(board: Board, x: Int, y: Int) -> Lamp {
  if 0 <= y < board.rows.size and 0 <= x < board.rows[y].size { board.rows[y][x] } else { :dead }
}

pub spec fn pixel(rows: [List<Bool>], x: Int, y: Int) -> Bool {
  0 <= y < rows.size and 0 <= x < rows[y].size and rows[y][x]
}

// Whatever the font's gaps are, a layout that spells a message is read in the message's order.
pub proof fn keeps_reading_order(font: Font, letters: [Placed], symbols: [Symbol]) {
  require spells(font, letters, symbols)
  claim every j in 0..letters.size {
    every i in 0..j { is_read_before(font, letters[i], letters[j]) }
  }

  if letters.size > 1 {
    last = letters.size - 1
    keeps_reading_order(font, letters[..last], symbols[..last])
    prove is_read_before(font, letters[last - 1], letters[last])
  }
}

// Adding a character to the last word adds one symbol to the message.
pub proof fn grows_by_a_symbol(before: [Text], after: [Text], letter: Char) {
  require after.size == before.size > 0
  require after[..after.size - 1] == before[..before.size - 1]
  require after[after.size - 1] == "{before[before.size - 1]}{letter}"
  claim symbols_of(after)
    == symbols_of(before) + [Symbol { letter, starts_word: before[before.size - 1].size == 0 }]

  last = before.size - 1
  chars = before[last].chars.remaining()
  utf8_push(before[last].bytes, Int(letter))
  prove utf8_chars(after[last]) == utf8_chars(before[last]) + [Int(letter)]
  prove after[last].chars.remaining() == chars + [letter]
  prove (chars.size == 0) == (before[last].size == 0)
  prove symbols_of_word(chars + [letter])
    == symbols_of_word(chars) + [Symbol { letter, starts_word: chars.size == 0 }]
  prove symbols_of(before) == symbols_of(before[..last]) + symbols_of_word(chars)
  prove symbols_of(after) == symbols_of(after[..last]) + symbols_of_word(chars + [letter])
}
