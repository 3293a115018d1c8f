import random
import ./helpers {
  board_of, kept_to, message_of, random_board, random_font, roomy_font, tiny_font, with_random_gaps,
  symbols_in,
}

fn at(letter: Char, left: Int, top: Int = 0) -> Placed {
  shape =
    tiny_font().shapes.find_where(shape => shape.letter == letter) else panic("no such letter")
  Placed { shape, left, top }
}

fn reads_on(rows: Str, letter: Placed) -> Bool {
  reads_as_intended(board_of(rows), tiny_font(), letter)
}

// Returns which of the two messages an I and a T spell. They never spell both.
fn read_words(font: Font, letters: [Placed]) -> Text? {
  spelled = ["IT", "I T"].filter(typed => spells(font, letters, symbols_in(typed)))
  expect spelled.size <= 1
  spelled.first().map(typed => "{typed}")
}

// Whether these phases show a message, on a board that has room for two lines of two words.
fn is_shown_by(phases: [List<Placed>], typed: Str, limit: message.PhaseCount = 2) -> Bool {
  shows_message(Board.healthy(9, 7), tiny_font(), phases, message_of(typed, limit))
}

// Whether the frame that has just these letters is closer to them than to the rivals.
fn is_closer(board: Board, font: Font, letters: [Placed], rivals: [Placed]) -> Bool {
  healthy = Board.healthy(board.width, board.height())
  seen = frame.draw(board, font, letters)
  pixels_apart(seen, frame.draw(healthy, font, letters))
    < pixels_apart(seen, frame.draw(healthy, font, rivals))
}

fn pixels_apart(a: Frame, b: Frame) -> Int {
  var count = 0
  for y, row in a {
    for x, is_lit in row { count += Int(is_lit != b[y][x]) }
  }

  count
}

fn sharing_a_column(font: Font, letter: Placed) -> List<Placed> {
  var found = List<Placed>()
  for shape, drawn in font.shapes {
    for left in letter.left - drawn.width + 1..letter.right(font) {
      found.push(Placed { shape, left, top: 0 })
    }
  }

  found
}

// Rule 1: each letter is closer to its own shape than to any rival.

test "a fault is harmless unless it favors another letter" {
  expect reads_on("x.. ... ...", at('O', 0))
  expect reads_on("... ..x ...", at('C', 0))
  expect not reads_on("... ..x ...", at('O', 0))
  expect not reads_on("... ..* ...", at('C', 0))
}

test "a letter is misread if it's as close to another as to its own shape" {
  // C and L differ in two lamps.
  expect not reads_on("..x ... ...", at('C', 0))
}

test "a letter is misread if it's no closer to its shape than to a blank" {
  expect reads_on(". . .", at('.', 0))
  expect not reads_on(". . x", at('.', 0))
}

test "a stuck-on lamp beside a narrow letter counts toward a wider one" {
  expect reads_on("... ... ...", at('I', 1))
  expect not reads_on("*.* ... ...", at('I', 1))
}

// Rule 2: the words are spelled in order.

test "there has to be just the right letter for each symbol" {
  expect not spells(tiny_font(), [at('I', 0), at('T', 2)], symbols_in(each("I", "II", "TT", "ITI")))
}

test "gaps decide where words begin" {
  font = tiny_font()
  expect read_words(font, [at('I', 0), at('T', each(2, 3))]) == "IT"
  expect read_words(font, [at('I', 0), at('T', each(4, 5))]) == "I T"
  expect read_words(font, [at('I', 3), at('T', 0, 4)]) == "I T"
  expect read_words(font, [at('I', 0), at('T', each(-4, 1, 6))]) is none
  expect read_words(font, [at('I', 0), at('T', 2, each(-4, 1, 3))]) is none
}

test "a gap is allowed from the font's least to its most, and not a lamp beyond" {
  font = roomy_font()
  expect read_words(font, [at('I', 0), at('T', 1 + each(2..=4))]) == "IT"
  expect read_words(font, [at('I', 0), at('T', 1 + each(6..=9))]) == "I T"
  expect read_words(font, [at('I', 0), at('T', 1 + each(1, 5, 10))]) is none
  expect read_words(font, [at('I', 0), at('T', 0, 3 + each(5, 6, 50))]) == "I T"
  expect read_words(font, [at('I', 0), at('T', 0, 3 + each(1..=4))]) is none
}

// Rule 3: stuck-on lamps add no character.

test "a stuck dot or stroke may not be in a line, or near its ends" {
  font = tiny_font()
  dot = board_of("......... ......... ....*....")
  expect not adds_no_character(dot, font, [at('I', 3), at('I', 5)])
  expect not adds_no_character(dot, font, [at('I', each(1, 7))])
  expect adds_no_character(dot, font, [at('I', each(0, 4, 8))])
  expect not adds_no_character(board_of(".*. .*. ..."), font, [at('I', 0), at('I', 2)])
  expect adds_no_character(board_of(".*. ... ..."), font, [at('I', 0), at('I', 2)])
}

test "a phantom counts as far as a usual word gap from either end of a line" {
  var board = Board.healthy(21, 3)
  column = each(0..21)
  board.rows[2][column] = :stuck_on
  expect adds_no_character(board, roomy_font(), [at('I', 10)]) != (1 <= (column - 10).abs() <= 8)
}

test "no stuck-on letter is closer to a line than another word could be" (seed: u64) {
  var rng = random.new(seed)
  font = with_random_gaps(edit rng, random_font(edit rng, "AB", 9, 1 + rng.below(7)))
  (letter, extra) = (Placed { shape: 0, left: 20, top: 0 }, font.shapes[1])
  for gap in 0..font.word_gap.least {
    for left in [letter.left - gap - extra.width, letter.right(font) + gap] {
      var board = Board.healthy(50, font.height)
      for y, row in extra.rows {
        for x, is_lit in row {
          if is_lit { board.rows[y][left + x] = :stuck_on }
        }
      }

      expect not adds_no_character(board, font, [letter])
    }
  }
}

// Rule 4: the frame is what drivers will see.

test "the frame has the letters and the faults" {
  seen = checked_frame(
    board_of("x....... ........ .......*"),
    tiny_font(),
    [at('O', 0)],
    symbols_in("O"),
  )
  expect frame.picture(seen) == ".##.....\n#.#.....\n###....#\n"
}

// Rule 7: one letter doesn't look like two, nor two like one.

test "letters merge or split just when whole frames say so" (seed: u64) {
  set_time_limit(120s)
  var rng = random.new(seed)
  font = with_random_gaps(edit rng, random_font(edit rng, "ABC", 7, 1 + rng.below(4)))
  board = random_board(edit rng, 30, font.height, rng.below(50))
  first = Placed { shape: 0, left: 6, top: 0 }
  second = Placed { shape: 1, left: first.right(font) + font.letter_gap.usual, top: 0 }
  near = sharing_a_column(font, first)
  across = sharing_a_column(font, second).filter(rival => near.has(rival))
  expect read_as_two(board, font, first, second)
    == across.all(rival => is_closer(board, font, [first, second], [rival]))
  expect reads_as_one(board, font, first) == near.all(a => {
    partners =
      near.filter(b => font.letter_gap.least <= b.left - a.right(font) <= font.letter_gap.most)
    partners.all(b => is_closer(board, font, [first], [a, b]))
  })
}

// Rules 8 and 9: ties, phrases and phases.

test "tied words have to share a line, and phrases may not" {
  (board, font) = (Board.healthy(5, 7), tiny_font())
  (is_one_line, second) = each((true, at('I', 4)), (false, at('I', 0, 4)))
  expect is_readable(board, font, [at('I', 0), second], symbols_in("I I"))
  expect is_readable(board, font, [at('I', 0), second], symbols_in("I~I")) == is_one_line
  expect is_readable(board, font, [at('I', 0), second], symbols_in("I|I")) != is_one_line
}

test "a phase begins only with a phrase, and there may not be too many" {
  phases: List<List<Placed>> = [[at('I', 0)], [at('T', 0)]]
  expect is_shown_by(phases, "I|T", each(2, 3))
  expect not is_shown_by(phases, "I|T", 1)
  expect not is_shown_by(phases, each("I T", "I~T", "IT"))
}

test "a double bar has to end a phase" {
  expect is_shown_by([[at('I', 0)], [at('T', 0)]], "I||T")
  expect not is_shown_by([[at('I', 0), each(at('T', 4), at('T', 0, 4))]], "I||T")
}

test "the phases have to show each word once, in order, and each by the rules" {
  (i, t) = (at('I', 0), at('T', 0))
  expect not is_shown_by([[i], [t]], each("T|I", "I", "I|T|I", "I|TI"))
  expect not is_shown_by([[i], [], [t]], "I|T", 3)
  expect not is_shown_by([], "I")
  expect not is_shown_by([[i], [at('T', 7)]], "I|T")
}

// Rule 10: each letter is on the board, and in the message's columns.

test "letters have to be on the board" {
  board = Board.healthy(4, 4)
  expect fits(board, tiny_font(), [at('O', each(0, 1), each(0, 1))])
  expect not fits(board, tiny_font(), [at('O', each(-1, 2))])
  expect not fits(board, tiny_font(), [at('O', 0, each(-1, 2))])
}

test "letters have to be wholly in the message's columns, in every phase" {
  board = kept_to(Board.healthy(9, 3), 2, 6)
  (inside, outside) = (at('O', each(2, 3)), at('O', each(1, 4)))
  expect shows_message(board, tiny_font(), [[inside], [inside]], message_of("O||O"))
  expect not shows_message(board, tiny_font(), [[inside], [outside]], message_of("O||O"))
  expect not shows_message(board, tiny_font(), [[outside], [inside]], message_of("O||O"))
}
