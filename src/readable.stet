// What the rules in NOTES.md mean, in terms that claims can use. Nothing here is run, and nothing
// here calls the code that it judges.
//
// A rule's check has the same name as its definition, and is under the same heading in rules.stet.
// These four are checked elsewhere:
//
//     Rule  Definition                 Check
//     4     frame.shows                frame.draw, which is proved to keep it
//     5     cannot_show                refusal.is_justified
//     6     audit.are_true             audit.repairs_hold
//     11    cannot_show, if_healthy    refusal.confirm_hopeless
part proofs/readable

import ./board { Board, Lamp }
import ./font { Font, Shape }
import ./frame { Frame, Placed }
import ./message { Message, Symbol }

// All the rules of one frame.

// An allowed layout of one frame, that keeps rules 1 to 3, 7, 8, 10 and 12.
pub spec fn is_readable(board: Board, font: Font, letters: [Placed], symbols: [Symbol]) -> Bool {
  fits(board, font, letters)
    and spells(font, letters, symbols)
    and keeps_phrases(letters, symbols)
    and keeps_words(board, font, letters, symbols)
    and (every letter in letters { stays_whole(board, font, letter) })
    and adds_no_character(board, font, letters)
    and (every letter in letters { reads_as_intended(board, font, letter) })
    and (every letter in letters { reads_as_one(board, font, letter) })
    and every letter in letters { is_mostly_right(board, font, letter) }
}

// Rule 1: each letter is closer to its own shape than to any rival.

// The rivals are a blank, and every shape of every other letter, wherever the two share a column.
pub spec fn reads_as_intended(board: Board, font: Font, letter: Placed) -> Bool {
  own = font.shapes.get(letter.shape) else return false
  lead_over(board, font, letter, [], own.width, letter.left) > 0 and every rival in font.shapes {
    rival.letter == own.letter or beats(board, font, letter, rival)
  }
}

pub spec fn beats(board: Board, font: Font, letter: Placed, rival: Shape) -> Bool {
  every left in letter.left - rival.width + 1..right_of(font, letter) {
    lead_over(board, font, letter, rival.rows, rival.width, left) > 0
  }
}

// By how many pixels the letter is closer to its own shape than to a picture at `left`, over all
// the columns that either of them covers.
pub spec fn lead_over(
  board: Board,
  font: Font,
  letter: Placed,
  rows: [List<Bool>],
  width: Int,
  left: Int,
) -> Int {
  own = font.shapes.get(letter.shape) else return 0
  (first, end) = (min(letter.left, left), max(right_of(font, letter), left + width))
  range_list(0, font.height).sum(y => differences(board, font, letter, rows, left, y, first, end))
    - range_list(0, font.height)
      .sum(y => differences(board, font, letter, own.rows, letter.left, y, first, end))
}

// In how many of the columns `first..end` the letter's row y differs from a picture at `left`.
pub spec fn differences(
  board: Board,
  font: Font,
  letter: Placed,
  rows: [List<Bool>],
  left: Int,
  y: Int,
  first: Int,
  end: Int,
) -> Int {
  range_list(first, end)
    .count(x => is_lit_alone(board, font, letter, x, letter.top + y) != pixel(rows, x - left, y))
}

// Whether a lamp is lit when this is the only letter on the board. So beside a letter, stuck-on
// lamps count toward a rival that reaches them, and the letter's neighbors don't.
pub spec fn is_lit_alone(board: Board, font: Font, letter: Placed, x: Int, y: Int) -> Bool {
  lamp = lamp_at(board, x, y)
  lamp is :stuck_on or (lamp is :working and frame.is_drawn_at(font, letter, x, y))
}

// Within its box, the letter looks just as it would alone.
pub spec fn shows_as_if_alone(seen: Frame, board: Board, font: Font, letter: Placed) -> Bool {
  every y in letter.top..letter.top + font.height {
    every x in letter.left..right_of(font, letter) {
      pixel(seen, x, y) == is_lit_alone(board, font, letter, x, y)
    }
  }
}

// The harm, in terms of the frame alone: within the letter's box, neither a blank nor any other
// letter that fits there looks as likely.
pub spec fn is_told_apart(seen: Frame, font: Font, letter: Placed) -> Bool {
  own = font.shapes.get(letter.shape) else return false
  own_distance = distance(seen, font, letter, own.rows, letter.left)
  own_distance < distance(seen, font, letter, [], letter.left) and every rival in font.shapes {
    rival.letter == own.letter
      or every left in letter.left..right_of(font, letter) - rival.width + 1 {
        own_distance < distance(seen, font, letter, rival.rows, left)
      }
  }
}

// How many of the frame's pixels in the letter's box differ from a picture at `left`.
pub spec fn distance(
  seen: Frame,
  font: Font,
  letter: Placed,
  rows: [List<Bool>],
  left: Int,
) -> Int {
  range_list(0, font.height).sum(y => {
    range_list(letter.left, right_of(font, letter))
      .count(x => pixel(seen, x, letter.top + y) != pixel(rows, x - left, y))
  })
}

// Rule 2: the words are spelled in order, and dead lamps split none of them.

// There's a letter for each symbol, in order, and each is where the font allows after the last.
pub spec fn spells(font: Font, letters: [Placed], symbols: [Symbol]) -> Bool {
  letters.size == symbols.size and every i, letter in letters {
    font.shapes.get(letter.shape) is some(shape)
      and shape.letter == symbols[i].letter
      and if i == 0 {
        symbols[i].starts_word
      } else {
        may_follow(font, letters[i - 1], letter, symbols[i].starts_word)
      }
  }
}

// Only a word may begin a new line.
pub spec fn may_follow(font: Font, previous: Placed, letter: Placed, starts_word: Bool) -> Bool {
  if letter.top != previous.top {
    return starts_word and letter.top - (previous.top + font.height) >= font.line_gap.least
  }

  gap = if starts_word { font.word_gap } else { font.letter_gap }
  gap.least <= letter.left - right_of(font, previous) <= gap.most
}

// The second letter is wholly below the first, or to its right on the same line, and they don't
// touch.
pub spec fn is_read_before(font: Font, first: Placed, second: Placed) -> Bool {
  second.top > first.top + font.height
    or (second.top == first.top and second.left > right_of(font, first))
}

// The dark columns before letter i, or none if it begins a line.
pub spec fn gap_before(font: Font, letters: [Placed], i: Int) -> Int? {
  if not (0 < i < letters.size) or letters[i - 1].top != letters[i].top { return none }
  letters[i].left - right_of(font, letters[i - 1])
}

// The faults spoil no two neighbors in a word.
pub spec fn keeps_words(board: Board, font: Font, letters: [Placed], symbols: [Symbol]) -> Bool {
  every i in 1..min(letters.size, symbols.size) {
    symbols[i].starts_word or read_as_neighbors(board, font, letters[i - 1], letters[i])
  }
}

// They look neither like two words, nor like one letter (rule 7).
pub spec fn read_as_neighbors(board: Board, font: Font, first: Placed, second: Placed) -> Bool {
  seen_gap(board, font, first, second) < font.word_gap.least
    and read_as_two(board, font, first, second)
}

// The columns after the first letter's last lit lamp, and before the second one's first.
pub spec fn seen_gap(board: Board, font: Font, first: Placed, second: Placed) -> Int {
  (before, after) = (lit_columns(board, font, first), lit_columns(board, font, second))
  last_lit = first.left + (before.find_last(true) else -1)
  first_lit = second.left + (after.find(true) else after.size)
  first_lit - last_lit - 1
}

// Whether each of a letter's columns has a lit lamp, which is one of its shape's that isn't dead.
pub spec fn lit_columns(board: Board, font: Font, letter: Placed) -> [Bool] {
  own = font.shapes.get(letter.shape) else return []
  range_list(0, own.width).map(x => {
    any y in 0..font.height {
      pixel(own.rows, x, y) and lamp_at(board, letter.left + x, letter.top + y) is not :dead
    }
  })
}

// The harm: as drivers see them, no gap within a word is as wide as one between words.
pub spec fn shows_word_breaks(
  board: Board,
  font: Font,
  letters: [Placed],
  symbols: [Symbol],
) -> Bool {
  every between in 1..min(letters.size, symbols.size) {
    every within in 1..min(letters.size, symbols.size) {
      if symbols[between].starts_word
          and not symbols[within].starts_word
          and letters[between - 1].top == letters[between].top {
        seen_gap(board, font, letters[within - 1], letters[within])
          < seen_gap(board, font, letters[between - 1], letters[between])
      }
    }
  }
}

// Between a letter's lit lamps, each run of columns that has none is narrower than the least word
// gap, unless the shape itself has all of that run.
pub spec fn stays_whole(board: Board, font: Font, letter: Placed) -> Bool {
  lit = lit_columns(board, font, letter)
  every before in 0..lit.size {
    every after in before + 1..lit.size {
      if lit[before] and lit[after] and (every x in before + 1..after { not lit[x] }) {
        after - before - 1 < font.word_gap.least
          or every x in before + 1..after { not is_drawn_in(font, letter, x) }
      }
    }
  }
}

// Whether the letter's shape lights any lamp in its column x.
pub spec fn is_drawn_in(font: Font, letter: Placed, x: Int) -> Bool {
  own = font.shapes.get(letter.shape) else return false
  any y in 0..font.height { pixel(own.rows, x, y) }
}

// The harm, in terms of the frame alone: where drivers see some of a letter on both sides of a dark
// stretch that could be a word gap, none of the letter is missing from it.
pub spec fn shows_in_one_piece(seen: Frame, font: Font, letter: Placed) -> Bool {
  width = right_of(font, letter) - letter.left
  every before in 0..width {
    every after in before + font.word_gap.least + 1..width {
      if is_seen_in(seen, font, letter, before)
          and is_seen_in(seen, font, letter, after)
          and (every x in before + 1..after { not is_seen_in(seen, font, letter, x) }) {
        every x in before + 1..after { not is_drawn_in(font, letter, x) }
      }
    }
  }
}

// Whether the frame shows any of the lamps that the letter's shape has in its column x.
pub spec fn is_seen_in(seen: Frame, font: Font, letter: Placed, x: Int) -> Bool {
  own = font.shapes.get(letter.shape) else return false
  any y in 0..font.height {
    pixel(own.rows, x, y) and pixel(seen, letter.left + x, letter.top + y)
  }
}

// Rule 3: stuck-on lamps add no character.

// A phantom is any of the font's shapes, or a bare stroke, that has at least half of its lamps
// stuck on. None is in any gap of a line, or within a usual word gap of either of its ends.
pub spec fn adds_no_character(board: Board, font: Font, letters: [Placed]) -> Bool {
  every i in 0..letters.size { is_clear_around(board, font, letters, i) }
}

pub spec fn is_clear_around(board: Board, font: Font, letters: [Placed], i: Int) -> Bool {
  letter = letters.get(i) else return true
  has_clear_start = if gap_before(font, letters, i) is some(gap) {
    is_clear(board, font, letter.left - gap, letter.left, letter.top)
  } else {
    is_clear_before(board, font, letter.left, letter.top)
  }

  ends_line = gap_before(font, letters, i + 1) is none
  has_clear_start
    and (not ends_line or is_clear_after(board, font, right_of(font, letter), letter.top))
}

// No phantom, however wide, has its last column in the margin before a line that starts at `left`.
pub spec fn is_clear_before(board: Board, font: Font, left: Int, top: Int) -> Bool {
  every x in max(left - font.word_gap.usual, 0)..left { not ends_phantom(board, font, x, top) }
}

// No phantom has its first column in the margin after a line that ends at `right`.
pub spec fn is_clear_after(board: Board, font: Font, right: Int, top: Int) -> Bool {
  every x in right..min(right + font.word_gap.usual, board.width) {
    not starts_phantom(board, font, x, top)
  }
}

pub spec fn starts_phantom(board: Board, font: Font, x: Int, top: Int) -> Bool {
  shows_stroke(board, font, x, top)
    or any shape in font.shapes { shows_shape(board, shape, x, top) }
}

pub spec fn ends_phantom(board: Board, font: Font, x: Int, top: Int) -> Bool {
  shows_stroke(board, font, x, top)
    or any shape in font.shapes { shows_shape(board, shape, x + 1 - shape.width, top) }
}

// No phantom is wholly within the columns `start..end` of a line.
pub spec fn is_clear(board: Board, font: Font, start: Int, end: Int, top: Int) -> Bool {
  every left in start..end {
    not shows_stroke(board, font, left, top) and every shape in font.shapes {
      left + shape.width > end or not shows_shape(board, shape, left, top)
    }
  }
}

// At least half of a line's rows are stuck on in this column.
pub spec fn shows_stroke(board: Board, font: Font, x: Int, top: Int) -> Bool {
  2 * range_list(0, font.height).count(y => lamp_at(board, x, top + y) is :stuck_on) >= font.height
}

// At least half of the lamps that the shape would light are stuck on.
pub spec fn shows_shape(board: Board, shape: Shape, left: Int, top: Int) -> Bool {
  stuck_on = range_list(0, shape.rows.size)
    .sum(y => { stuck_on_in_row(board, shape.rows[y], left, top + y) })

  2 * stuck_on >= shape.rows.sum(row => row.count(is_lit => is_lit))
}

pub spec fn stuck_on_in_row(board: Board, row: [Bool], left: Int, y: Int) -> Int {
  range_list(0, row.size).count(x => row[x] and lamp_at(board, left + x, y) is :stuck_on)
}

// Rule 5: a message is refused only if it can't be shown.

// What a refusal has to mean, of each font.
pub spec fn cannot_show(board: Board, font: Font, message: Message) -> Bool {
  every phases: List<List<Placed>> { not shows_message(board, font, phases, message) }
}

// Rule 7: one letter doesn't look like two, nor two like one.

pub spec fn reads_as_one(board: Board, font: Font, letter: Placed) -> Bool {
  every first: Placed, second: Placed {
    if splits(font, letter, first, second) { lead_over_two(board, font, letter, first, second) > 0 }
  }
}

// Two shapes are an allowed letter gap apart, and each shares a column with the letter.
pub spec fn splits(font: Font, letter: Placed, first: Placed, second: Placed) -> Bool {
  overlaps(font, first, letter)
    and overlaps(font, second, letter)
    and may_follow(font, first, second, false)
}

// Two neighbors are closer to their own shapes than to any one that shares a column with both.
pub spec fn read_as_two(board: Board, font: Font, first: Placed, second: Placed) -> Bool {
  every rival: Placed {
    if overlaps(font, rival, first) and overlaps(font, rival, second) {
      lead_over_one(board, font, first, second, rival) > 0
    }
  }
}

// The rival is any of the font's shapes, in the letter's rows, and the two share a column.
pub spec fn overlaps(font: Font, rival: Placed, letter: Placed) -> Bool {
  rival.shape < font.shapes.size
    and rival.top == letter.top
    and rival.left < right_of(font, letter)
    and letter.left < right_of(font, rival)
}

pub spec fn lead_over_two(
  board: Board,
  font: Font,
  letter: Placed,
  first: Placed,
  second: Placed,
) -> Int {
  (start, end) = (min(letter.left, first.left), max(right_of(font, letter), right_of(font, second)))
  group_lead(board, font, [letter], [first, second], letter.top, start, end)
}

pub spec fn lead_over_one(
  board: Board,
  font: Font,
  first: Placed,
  second: Placed,
  rival: Placed,
) -> Int {
  (start, end) = (min(first.left, rival.left), max(right_of(font, second), right_of(font, rival)))
  group_lead(board, font, [first, second], [rival], first.top, start, end)
}

// By how many pixels the columns `start..end` of a line are closer to some letters than to some
// rivals, when those letters are the only ones on the board.
pub spec fn group_lead(
  board: Board,
  font: Font,
  letters: [Placed],
  rivals: [Placed],
  top: Int,
  start: Int,
  end: Int,
) -> Int {
  range_list(start, end).sum(x => column_lead(board, font, letters, rivals, top, x))
}

pub spec fn column_lead(
  board: Board,
  font: Font,
  letters: [Placed],
  rivals: [Placed],
  top: Int,
  x: Int,
) -> Int {
  range_list(0, font.height).sum(y => pixel_lead(board, font, letters, rivals, x, top + y))
}

pub spec fn pixel_lead(
  board: Board,
  font: Font,
  letters: [Placed],
  rivals: [Placed],
  x: Int,
  y: Int,
) -> Int {
  lamp = lamp_at(board, x, y)
  is_own = any letter in letters { frame.is_drawn_at(font, letter, x, y) }
  is_rivals = any rival in rivals { frame.is_drawn_at(font, rival, x, y) }
  is_lit = lamp is :stuck_on or (lamp is :working and is_own)
  Int(is_lit != is_rivals) - Int(is_lit != is_own)
}

// Rule 8: tied words are on one line, and each phrase begins a new one. No frame runs past a `||`.

pub spec fn keeps_phrases(letters: [Placed], symbols: [Symbol]) -> Bool {
  every i in 1..min(letters.size, symbols.size) {
    match symbols[i].mark {
      none => true
      some(:tie) => letters[i].top == letters[i - 1].top
      some(:phrase) => letters[i].top != letters[i - 1].top
      some(:phase) => false
    }
  }
}

// Rule 9: the phases take the symbols in turn, and there aren't too many.

pub spec fn shows_message(
  board: Board,
  font: Font,
  phases: [List<Placed>],
  message: Message,
) -> Bool {
  phases.size <= message.phase_limit
    and start_of(phases, phases.size) == message.symbols.size
    and every k, letters in phases {
      is_phase(board, font, letters, message.symbols, start_of(phases, k))
    }
}

// How many letters the phases before this one have.
pub spec fn start_of(phases: [List<Placed>], phase: Int) -> Int {
  claim result >= 0

  if not (0 < phase <= phases.size) { return 0 }
  start_of(phases, phase - 1) + phases[phase - 1].size
}

// A phase begins with a phrase, and is a readable frame of the symbols from there on.
pub spec fn is_phase(
  board: Board,
  font: Font,
  letters: [Placed],
  symbols: [Symbol],
  start: Int,
) -> Bool {
  0 <= start < start + letters.size <= symbols.size
    and (start == 0 or symbols[start].mark is some(:phrase | :phase))
    and is_readable(board, font, letters, symbols[start..start + letters.size])
}

// The letters that the phases draw, one phase after another.
pub spec fn seen_in_turn(font: Font, phases: [List<Placed>]) -> [Char?] {
  last = phases.last() else return []
  seen_in_turn(font, phases[..phases.size - 1])
    + last.map(letter => font.shapes.get(letter.shape)?.letter)
}

// Rule 10: each letter is on the board, and in the message's columns.

// Every letter is one of the font's shapes, and its whole box is in those columns.
pub spec fn fits(board: Board, font: Font, letters: [Placed]) -> Bool {
  every letter in letters {
    letter.shape < font.shapes.size
      and 0 <= board.columns.first <= letter.left
      and right_of(font, letter) <= board.columns.end <= board.width
      and 0 <= letter.top <= board.rows.size - font.height
  }
}

// Rule 11: a refusal blames the faults if a healthy board would show the message.

// The same board and columns, with every lamp working.
pub spec fn if_healthy(board: Board) -> Board {
  Board { ..board, rows: board.rows.map(row => row.map(_ => Lamp.working)) }
}

// Rule 12: a letter has fewer than half as many wrong lamps as its shape lights.

pub spec fn is_mostly_right(board: Board, font: Font, letter: Placed) -> Bool {
  own = font.shapes.get(letter.shape) else return false
  wrong = range_list(0, font.height).sum(y => wrong_in_row(board, own, letter, y, own.width))
  2 * wrong < lit_count(own.rows)
}

// In the first columns of the letter's row y, the dead lamps that its shape lights, and the
// stuck-on ones that it leaves dark.
pub spec fn wrong_in_row(board: Board, own: Shape, letter: Placed, y: Int, width: Int) -> Int {
  range_list(letter.left, letter.left + width).count(x => {
    lamp = lamp_at(board, x, letter.top + y)
    if pixel(own.rows, x - letter.left, y) { lamp is :dead } else { lamp is :stuck_on }
  })
}

pub spec fn lit_count(rows: [List<Bool>]) -> Int { rows.sum(row => row.count(is_lit => is_lit)) }

// The harm, in terms of the frame alone: the letter's box isn't even half as far from its shape as
// a blank is.
pub spec fn resembles_its_shape(seen: Frame, font: Font, letter: Placed) -> Bool {
  own = font.shapes.get(letter.shape) else return false
  2 * distance(seen, font, letter, own.rows, letter.left) < lit_count(own.rows)
}

// Terms that several rules use.

// The first column after the letter.
pub spec fn right_of(font: Font, letter: Placed) -> Int {
  shape = font.shapes.get(letter.shape) else return letter.left
  letter.left + shape.width
}

// There's no light beyond the board's edges.
pub spec fn lamp_at(board: Board, x: Int, y: Int) -> Lamp {
  if 0 <= y < board.rows.size and 0 <= x < board.rows[y].size { board.rows[y][x] } else { :dead }
}

pub spec fn pixel(rows: [List<Bool>], x: Int, y: Int) -> Bool {
  0 <= y < rows.size and 0 <= x < rows[y].size and rows[y][x]
}
