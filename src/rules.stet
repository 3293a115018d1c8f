// The rules that a frame has to follow, worked out a lamp at a time. The search has fast versions
// of its own. This module shares no code with those, so that it catches their mistakes.
//
// Each check has the name of its definition, which is under the same heading in readable.stet. The
// top of that file says where rules 4, 5, 6 and 11 are checked.
import parallel
import ./board { Board }
import ./font { Font, Shape }
import ./frame { Frame, Placed }
import ./message { Mark, Message, Symbol }
import ./readable {
  differences, gap_before, is_read_before, lamp_at, lead_after, lead_before, lead_over_one,
  lead_over_two, may_follow, overlaps, right_of, splits,
}

// All the rules of one frame.

// Returns the frame that shows these letters. A search that proposes bad ones has a bug.
pub fn checked_frame(board: Board, font: Font, letters: [Placed], symbols: [Symbol]) -> Frame {
  claim readable.fits(board, font, letters) and readable.spells(font, letters, symbols)
  claim every letter in letters { readable.reads_as_intended(board, font, letter) }
  claim every letter in letters { readable.reads_as_one(board, font, letter) }
  claim every letter in letters { readable.is_mostly_right(board, font, letter) }
  claim readable.keeps_words(board, font, letters, symbols)
  claim every letter in letters { readable.stays_whole(board, font, letter) }
  claim readable.keeps_phrases(letters, symbols)
  claim readable.adds_no_character(board, font, letters)
  claim frame.shows(result, board, font, letters)

  // Outside the message's columns, drivers see just the lamps that are stuck on.
  claim every y, row in result {
    every x, is_lit in row {
      if x < board.columns.first or x >= board.columns.end {
        is_lit == (lamp_at(board, x, y) is :stuck_on)
      }
    }
  }

  // What was judged is what drivers see, and there no letter can be mistaken for another.
  claim every letter in letters { readable.shows_as_if_alone(result, board, font, letter) }
  claim every letter in letters { readable.is_told_apart(result, font, letter) }
  claim every letter in letters { readable.resembles_its_shape(result, font, letter) }

  // Nor can letters be out of order or run together, or a gap in a word pass for one between words.
  claim every j in 0..letters.size {
    every i in 0..j { is_read_before(font, letters[i], letters[j]) }
  }

  claim every i, between in symbols {
    every j, within in symbols {
      if between.starts_word
          and not within.starts_word
          and gap_before(font, letters, i) is some(wide) {
        gap_before(font, letters, j) is some(narrow) and narrow < wide
      }
    }
  }

  // That holds between the lamps that light, too, and dead ones open no word gap inside a letter.
  claim readable.shows_word_breaks(board, font, letters, symbols)
  claim every letter in letters { readable.shows_in_one_piece(result, font, letter) }

  // All that comes before a phrase is wholly above all that comes from there on.
  claim every start in 1..letters.size {
    if symbols[start].mark == :phrase {
      every i in 0..start {
        every j in start..letters.size { letters[j].top > letters[i].top + font.height }
      }
    }
  }

  if not is_readable(board, font, letters, symbols) { panic("a layout breaks the rules") }
  seen = frame.draw(board, font, letters)

  // The letters are in reading order, so none reaches into another's box.
  proof readable.keeps_reading_order(font, letters, symbols)
  proof readable.neighbors_stay_out(seen, board, font, letters)
  prove every letter in letters { readable.is_told_apart(seen, font, letter) } by {
    readable.frame_tells_apart(seen, board, font, letter)
  }

  prove every letter in letters { readable.resembles_its_shape(seen, font, letter) } by {
    readable.frame_resembles(seen, board, font, letter)
  }

  prove every letter in letters { readable.shows_in_one_piece(seen, font, letter) } by {
    readable.frame_keeps_whole(seen, board, font, letter)
  }

  seen
}

// Whether the letters keep every rule of one frame.
pub fn is_readable(board: Board, font: Font, letters: [Placed], symbols: [Symbol]) -> Bool {
  claim if result { readable.is_readable(board, font, letters, symbols) }

  fits(board, font, letters)
    and spells(font, letters, symbols)
    and keeps_phrases(letters, symbols)
    and not parallel.map(letters, letter => reads_as_intended(board, font, letter)).has(false)
    and not parallel.map(letters, letter => reads_as_one(board, font, letter)).has(false)
    and letters.all(letter => is_mostly_right(board, font, letter))
    and letters.all(letter => stays_whole(board, font, letter))
    and keeps_words(board, font, letters)
    and adds_no_character(board, font, letters)
}

// Rule 1: each letter is closer to its own shape than to any rival.

// Whether the letter is closer to its own shape than to a blank, and than to every shape of every
// other letter, wherever the two share a column.
pub fn reads_as_intended(board: Board, font: Font, letter: Placed) -> Bool {
  claim result == readable.reads_as_intended(board, font, letter)

  own = font.shapes[letter.shape]
  if lead_over(board, font, letter, blank(own.width), letter.left) <= 0 { return false }
  for rival in font.shapes {
    if rival.letter != own.letter and not beats(board, font, letter, rival) { return false }
  }

  true
}

// Whether the letter is no closer to its own shape than to one rival: a blank, or another letter's
// shape that's `offset` columns to its right.
pub fn is_mistaken_for(
  board: Board,
  font: Font,
  letter: Placed,
  rival: Size?,
  offset: Int,
) -> Bool {
  claim if result { not readable.reads_as_intended(board, font, letter) }

  own = font.shapes[letter.shape]
  index = rival else return lead_over(board, font, letter, blank(own.width), letter.left) <= 0
  shape = font.shapes[index]
  shape.letter != own.letter
    and -shape.width < offset < own.width
    and lead_over(board, font, letter, shape, letter.left + offset) <= 0
}

fn blank(width: Size) -> Shape { Shape { letter: ' ', is_alternate: false, width, rows: [] } }

fn beats(board: Board, font: Font, letter: Placed, rival: Shape) -> Bool {
  claim result == readable.beats(board, font, letter, rival)

  for left in letter.left - rival.width + 1..letter.right(font) {
    if lead_over(board, font, letter, rival, left) <= 0 { return false }
  }

  true
}

// Returns by how many pixels the letter is closer to its own shape than to a rival at `left`.
// Beside the letter only stuck-on lamps count, and not its neighbors.
fn lead_over(board: Board, font: Font, letter: Placed, rival: Shape, left: Int) -> Int {
  claim result == readable.lead_over(board, font, letter, rival.rows, rival.width, left)

  own = font.shapes[letter.shape]
  (first, end) = (min(letter.left, left), max(letter.right(font), left + rival.width))
  var own_distance = 0, rival_distance = 0
  for y in 0..font.height {
    invariant own_distance == range_list(0, y)
      .sum(i => differences(board, font, letter, own.rows, letter.left, i, first, end))
    invariant rival_distance == range_list(0, y)
      .sum(i => differences(board, font, letter, rival.rows, left, i, first, end))

    spec own_above = own_distance
    spec rival_above = rival_distance
    for x in first..end {
      invariant own_distance
        == own_above + differences(board, font, letter, own.rows, letter.left, y, first, x)
      invariant rival_distance
        == rival_above + differences(board, font, letter, rival.rows, left, y, first, x)

      is_drawn = own.is_lit(x - letter.left, y)
      is_lit = board.lamp(x, letter.top + y).is_lit(is_drawn)
      if is_lit != is_drawn { own_distance += 1 }
      if is_lit != rival.is_lit(x - left, y) { rival_distance += 1 }
    }
  }

  rival_distance - own_distance
}

// Rule 2: the words are spelled in order, and dead lamps split none of them.

// Whether there's a letter for each symbol, with gaps that the font allows, and that begin each
// word.
pub fn spells(font: Font, letters: [Placed], symbols: [Symbol]) -> Bool {
  claim result == readable.spells(font, letters, symbols)

  if letters.size != symbols.size { return false }
  for i, letter in letters {
    is_start = if i == 0 { some(true) } else { starts_word(font, letters[i - 1], letter) }
    if font.shapes[letter.shape].letter != symbols[i].letter or is_start != symbols[i].starts_word {
      return false
    }
  }

  true
}

fn starts_word(font: Font, previous: Placed, letter: Placed) -> Bool? {
  claim may_follow(font, previous, letter, true) == (result == true)
  claim may_follow(font, previous, letter, false) == (result == false)

  if letter.top >= previous.top + font.height + font.line_gap.least { return true }
  if letter.top != previous.top { return none }
  gap = letter.left - previous.right(font)
  if font.word_gap.least <= gap <= font.word_gap.most { return true }
  if font.letter_gap.least <= gap <= font.letter_gap.most { return false }
  none
}

// Whether the faults spoil no two neighbors in a word.
pub fn keeps_words(board: Board, font: Font, letters: [Placed]) -> Bool {
  claim every symbols: List<Symbol> {
    if readable.spells(font, letters, symbols) {
      result == readable.keeps_words(board, font, letters, symbols)
    }
  }

  for i in 1..letters.size {
    if starts_word(font, letters[i - 1], letters[i]) == false
        and not read_as_neighbors(board, font, letters[i - 1], letters[i]) {
      return false
    }
  }

  true
}

// Whether two neighbors in a word look neither like two words, nor like one letter (rule 7).
pub fn read_as_neighbors(board: Board, font: Font, first: Placed, second: Placed) -> Bool {
  claim result == readable.read_as_neighbors(board, font, first, second)

  (before, after) = (lit_columns(board, font, first), lit_columns(board, font, second))
  last_lit = first.left + (before.find_last(true) else -1)
  first_lit = second.left + (after.find(true) else after.size)
  first_lit - last_lit <= font.word_gap.least and read_as_two(board, font, first, second)
}

// Whether dead lamps open no word gap inside the letter.
pub fn stays_whole(board: Board, font: Font, letter: Placed) -> Bool {
  claim result == readable.stays_whole(board, font, letter)

  lit = lit_columns(board, font, letter)
  drawn = drawn_columns(font, letter)
  for before in 0..lit.size {
    if not lit[before] { continue }
    run = lit[before + 1..].find(true) else continue
    if run >= font.word_gap.least and drawn[before + 1..before + 1 + run].has(true) { return false }
  }

  true
}

fn drawn_columns(font: Font, letter: Placed) -> List<Bool> {
  claim result.size == font.shapes[letter.shape].width
  claim every x, is_drawn in result { is_drawn == readable.is_drawn_in(font, letter, x) }

  own = font.shapes[letter.shape]
  List.filled_by(own.width, x => own.rows.any(row => row[x]))
}

fn lit_columns(board: Board, font: Font, letter: Placed) -> List<Bool> {
  claim result == readable.lit_columns(board, font, letter)

  own = font.shapes[letter.shape]
  List.filled_by(own.width, x => {
    for y in 0..font.height {
      if own.is_lit(x, y) and board.lamp(letter.left + x, letter.top + y).is_lit(true) {
        return true
      }
    }

    false
  })
}

// Rule 3: stuck-on lamps add no character.

// Whether no phantom is in a gap of any line, or reaches to within a usual word gap of either of
// its ends.
pub fn adds_no_character(board: Board, font: Font, letters: [Placed]) -> Bool {
  claim result == readable.adds_no_character(board, font, letters)

  for index in 0..letters.size {
    if not is_clear_around(board, font, letters, index) { return false }
  }

  true
}

// Looks at the space before a letter, and after it too if it ends a line.
fn is_clear_around(board: Board, font: Font, letters: [Placed], index: Size) -> Bool {
  claim result == readable.is_clear_around(board, font, letters, index)

  letter = letters[index]
  has_clear_start = match letters.get(index - 1) {
    some(previous) if previous.top == letter.top =>
      is_clear(board, font, previous.right(font), letter.left, letter.top)
    else => is_clear_before(board, font, letter.left, letter.top)
  }

  line_goes_on = letters.get(index + 1)?.top == letter.top
  has_clear_start and (line_goes_on or is_clear_after(board, font, letter.right(font), letter.top))
}

fn is_clear_before(board: Board, font: Font, left: Int, top: Int) -> Bool {
  claim result == readable.is_clear_before(board, font, left, top)

  for x in max(left - font.word_gap.usual, 0)..left {
    if ends_phantom(board, font, x, top) { return false }
  }

  true
}

fn is_clear_after(board: Board, font: Font, right: Int, top: Int) -> Bool {
  claim result == readable.is_clear_after(board, font, right, top)

  for x in right..min(right + font.word_gap.usual, board.width) {
    if starts_phantom(board, font, x, top) { return false }
  }

  true
}

// Whether this is the first column of some phantom.
pub fn starts_phantom(board: Board, font: Font, x: Int, top: Int) -> Bool {
  claim result == readable.starts_phantom(board, font, x, top)

  shows_stroke(board, font, x, top) or font.shapes.any(shape => shows_shape(board, shape, x, top))
}

// Whether this is the last column of some phantom.
pub fn ends_phantom(board: Board, font: Font, x: Int, top: Int) -> Bool {
  claim result == readable.ends_phantom(board, font, x, top)

  shows_stroke(board, font, x, top)
    or font.shapes.any(shape => shows_shape(board, shape, x + 1 - shape.width, top))
}

// Whether no phantom is wholly within the columns `start..end` of a line.
fn is_clear(board: Board, font: Font, start: Int, end: Int, top: Int) -> Bool {
  claim result == readable.is_clear(board, font, start, end, top)

  for left in start..end {
    if shows_stroke(board, font, left, top) { return false }
    for shape in font.shapes {
      if left + shape.width <= end and shows_shape(board, shape, left, top) { return false }
    }
  }

  true
}

// Whether the columns `left..end` begin with one phantom: a shape, or else a bare stroke.
pub fn holds_phantom(
  board: Board,
  font: Font,
  shape: Size?,
  left: Int,
  end: Int,
  top: Int,
) -> Bool {
  claim if result { not readable.is_clear(board, font, left, end, top) }

  if end <= left { return false }
  index = shape else return shows_stroke(board, font, left, top)
  left + font.shapes[index].width <= end and shows_shape(board, font.shapes[index], left, top)
}

fn shows_stroke(board: Board, font: Font, x: Int, top: Int) -> Bool {
  claim result == readable.shows_stroke(board, font, x, top)

  var stuck_on = 0
  for y in 0..font.height {
    if board.is_stuck_on(x, top + y) { stuck_on += 1 }
  }

  2 * stuck_on >= font.height
}

fn shows_shape(board: Board, shape: Shape, left: Int, top: Int) -> Bool {
  claim result == readable.shows_shape(board, shape, left, top)

  var lit = 0, stuck_on = 0
  for y, row in shape.rows {
    invariant lit == shape.rows[..y].sum(each => each.count(is_lit => is_lit))

    lit += row.count(is_lit => is_lit)
    spec above = stuck_on
    for x, is_lit in row {
      invariant stuck_on
        == above
          + range_list(0, x).count(i => row[i] and lamp_at(board, left + i, top + y) is :stuck_on)

      if is_lit and board.is_stuck_on(left + x, top + y) { stuck_on += 1 }
    }
  }

  2 * stuck_on >= lit
}

// Rule 7: one letter doesn't look like two, nor two like one.

// Whether the letter is closer to its own shape than to any two whose gap is inside it.
pub fn reads_as_one(board: Board, font: Font, letter: Placed) -> Bool {
  claim if result { readable.reads_as_one(board, font, letter) }

  for boundary in letter.left + 1..letter.right(font) - font.letter_gap.least {
    invariant every first: Placed, second: Placed {
      if splits(font, letter, first, second) and right_of(font, first) < boundary {
        lead_over_two(board, font, letter, first, second) > 0
      }
    }

    if not beats_two_at(board, font, letter, boundary) { return false }
  }

  true
}

// Whether the letter beats any two shapes of which the first ends just before the column
// `boundary`. Neither reaches the other's side of it, so it's enough to try the closest on each
// side.
fn beats_two_at(board: Board, font: Font, letter: Placed, boundary: Int) -> Bool {
  claim every first: Placed, second: Placed {
    if result and splits(font, letter, first, second) and right_of(font, first) == boundary {
      lead_over_two(board, font, letter, first, second) > 0
    }
  }

  prove every first: Placed, second: Placed {
    if splits(font, letter, first, second) and right_of(font, first) == boundary {
      lead_over_two(board, font, letter, first, second)
        == lead_before(board, font, letter, first, boundary)
          + lead_after(board, font, letter, second, boundary)
    }
  } by {
    readable.sides_add_up(board, font, letter, first, second)
  }

  before = least_lead_before(board, font, letter, boundary)
  for left in boundary + font.letter_gap.least
      ..min(boundary + font.letter_gap.most + 1, letter.right(font)) {
    invariant every second: Placed {
      if overlaps(font, second, letter) and boundary + font.letter_gap.least <= second.left < left {
        before + lead_after(board, font, letter, second, boundary) > 0
      }
    }

    if before + least_lead_after(board, font, letter, boundary, left) <= 0 { return false }
  }

  true
}

// Returns the letter's lead, in the columns before `boundary`, over the closest shape that ends
// there.
fn least_lead_before(board: Board, font: Font, letter: Placed, boundary: Int) -> Int {
  claim every first: Placed {
    if overlaps(font, first, letter) and right_of(font, first) == boundary {
      result <= lead_before(board, font, letter, first, boundary)
    }
  }

  leads = List.filled_by(font.shapes.size, shape => {
    first = Placed { shape, left: boundary - font.shapes[shape].width, top: letter.top }
    group_lead(board, font, [letter], [first], letter.top, min(letter.left, first.left), boundary)
  })

  leads.min() else panic("a font has letters")
}

// Returns the letter's lead, in the columns from `boundary` on, over the closest shape that's at
// `left`.
fn least_lead_after(board: Board, font: Font, letter: Placed, boundary: Int, left: Int) -> Int {
  claim every second: Placed {
    if overlaps(font, second, letter) and second.left == left {
      result <= lead_after(board, font, letter, second, boundary)
    }
  }

  leads = List.filled_by(font.shapes.size, shape => {
    second = Placed { shape, left, top: letter.top }
    end = max(letter.right(font), second.right(font))
    group_lead(board, font, [letter], [second], letter.top, boundary, end)
  })

  leads.min() else panic("a font has letters")
}

// Whether the letter is no closer to its own shape than to these two.
pub fn is_mistaken_for_two(
  board: Board,
  font: Font,
  letter: Placed,
  first: Placed,
  second: Placed,
) -> Bool {
  claim if result { not readable.reads_as_one(board, font, letter) }

  (start, end) = (min(letter.left, first.left), max(letter.right(font), second.right(font)))
  first.top == letter.top
    and starts_word(font, first, second) == false
    and letter.left < first.right(font)
    and second.left < letter.right(font)
    and group_lead(board, font, [letter], [first, second], letter.top, start, end) <= 0
}

// Whether two neighbors are closer to their own shapes than to any one that lies across their gap.
fn read_as_two(board: Board, font: Font, first: Placed, second: Placed) -> Bool {
  require first.top == second.top, first.right(font) <= second.left
  claim result == readable.read_as_two(board, font, first, second)

  for shape in 0..font.shapes.size {
    if not beat_shape(board, font, first, second, shape) { return false }
  }

  true
}

fn beat_shape(board: Board, font: Font, first: Placed, second: Placed, shape: Size) -> Bool {
  require first.top == second.top, first.right(font) <= second.left
  claim result == every rival: Placed {
    if rival.shape == shape and overlaps(font, rival, first) and overlaps(font, rival, second) {
      lead_over_one(board, font, first, second, rival) > 0
    }
  }

  for left in second.left - font.shapes[shape].width + 1..first.right(font) {
    invariant every tried: Placed {
      if tried.shape == shape and tried.left < left and overlaps(font, tried, second) {
        lead_over_one(board, font, first, second, tried) > 0
      }
    }

    rival = Placed { shape, left, top: first.top }
    (start, end) = (min(first.left, left), max(second.right(font), rival.right(font)))
    lead = group_lead(board, font, [first, second], [rival], first.top, start, end)
    if lead <= 0 { return false }
  }

  true
}

// Returns by how many pixels the columns `start..end` are closer to some letters than to some
// rivals. The message's other letters don't count.
fn group_lead(
  board: Board,
  font: Font,
  letters: [Placed],
  rivals: [Placed],
  top: Int,
  start: Int,
  end: Int,
) -> Int {
  claim result == readable.group_lead(board, font, letters, rivals, top, start, end)

  var lead = 0
  for x in start..end { lead += column_lead(board, font, letters, rivals, top, x) }
  lead
}

fn column_lead(
  board: Board,
  font: Font,
  letters: [Placed],
  rivals: [Placed],
  top: Int,
  x: Int,
) -> Int {
  claim result == readable.column_lead(board, font, letters, rivals, top, x)

  var lead = 0
  for y in 0..font.height {
    invariant lead
      == range_list(0, y).sum(i => readable.pixel_lead(board, font, letters, rivals, x, top + i))

    is_drawn = letters.any(letter => letter.lights(font, x, top + y))
    if is_drawn == rivals.any(rival => rival.lights(font, x, top + y)) { continue }
    lead += if board.lamp(x, top + y).is_lit(is_drawn) == is_drawn { 1 } else { -1 }
  }

  lead
}

// Rule 8: tied words are on one line, and each phrase begins a new one. No frame runs past a `||`.

// Whether the lines break at each phrase and at no tie, and no phase should have ended sooner.
fn keeps_phrases(letters: [Placed], symbols: [Symbol]) -> Bool {
  require letters.size == symbols.size
  claim result == readable.keeps_phrases(letters, symbols)

  for i in 1..letters.size {
    mark = symbols[i].mark else continue
    expected = if letters[i].top == letters[i - 1].top { Mark.tie } else { Mark.phrase }
    if mark != expected { return false }
  }

  true
}

// Rule 9: the phases take the symbols in turn, and there aren't too many.

// Whether each phase keeps the rules of a frame, and together they show the message.
pub fn shows_message(board: Board, font: Font, phases: [List<Placed>], message: Message) -> Bool {
  claim if result { readable.shows_message(board, font, phases, message) }

  // Whoever watches all the phases sees each letter once, in order.
  claim if result {
    readable.seen_in_turn(font, phases) == message.symbols.map(symbol => some(symbol.letter))
  }

  var start = 0
  for k, letters in phases {
    invariant start == readable.start_of(phases, k) and start <= message.symbols.size
    invariant readable.seen_in_turn(font, phases[..k])
      == message.symbols[..start].map(symbol => some(symbol.letter))

    end = start + letters.size
    if letters.is_empty() or end > message.symbols.size { return false }
    symbols = message.symbols[start..end]
    if start > 0 and symbols[0].mark is none | some(:tie) { return false }
    if not is_readable(board, font, letters, symbols) { return false }
    start = end
  }

  start == message.symbols.size and phases.size <= message.phase_limit
}

// Rule 10: each letter is on the board, and in the message's columns.

// Whether the letters are wholly on the board, and in the message's columns.
pub fn fits(board: Board, font: Font, letters: [Placed]) -> Bool {
  claim result == readable.fits(board, font, letters)

  letters.all(letter => {
    board.columns.first <= letter.left
      and letter.right(font) <= board.columns.end
      and 0 <= letter.top <= board.height() - font.height
  })
}

// Rule 12: a letter has fewer than half as many wrong lamps as its shape lights.

// Whether the letter has fewer than half as many wrong lamps as its shape lights.
pub fn is_mostly_right(board: Board, font: Font, letter: Placed) -> Bool {
  claim result == readable.is_mostly_right(board, font, letter)

  own = font.shapes[letter.shape]
  var wrong = 0
  for y in 0..font.height {
    invariant wrong
      == range_list(0, y).sum(i => readable.wrong_in_row(board, own, letter, i, own.width))

    spec above = wrong
    for x in 0..own.width {
      invariant wrong == above + readable.wrong_in_row(board, own, letter, y, x)

      is_drawn = own.is_lit(x, y)
      if board.lamp(letter.left + x, letter.top + y).is_lit(is_drawn) != is_drawn { wrong += 1 }
    }
  }

  2 * wrong < own.rows.sum(row => row.count(is_lit => is_lit))
}
