// Prices a layout a lamp at a time, by the table in README.md, to check the penalties that the
// search reports. It has its own copy of each weight and calls nothing of the search's, and has to
// stay so. Some of its parts are public for the tests' slow search.
import parallel
import ./board { Board }
import ./font { Font, Shape }
import ./frame { Layout, Placed }

const needed_repair = 1 << 32

// The best font comes first. Returns none if the layout's font isn't among them.
pub fn total(board: Board, fonts: [Font], layout: Layout) -> Int? {
  font = try fonts.get(layout.font)
  60 * layout.font
    + 100 * (layout.phases.size - 1)
    + layout.phases.sum(letters => price(board, font, letters))
}

pub fn price(board: Board, font: Font, letters: [Placed]) -> Int {
  tops = Set.of(letters.map(letter => letter.top)).keys()
  price_rows(board, font, tops)
    + tops.sum(top => price_line(board, font, letters.filter(letter => letter.top == top)))
}

pub fn price_rows(board: Board, font: Font, tops: [Int]) -> Int {
  spare = board.height() - tops.size * font.height
  gap = min(font.line_gap.usual, spare / max(tops.size - 1, 1))
  var total = 0, centered = (spare - gap * (tops.size - 1)) / 2
  for top in tops {
    total += 2 * (top - centered).abs()
    centered += font.height + gap
  }

  total
}

pub fn price_line(board: Board, font: Font, line: [Placed]) -> Int {
  (top, start, end) = (line[0].top, line[0].left, line[line.size - 1].right(font))
  var total = price_before(board, font, top, start) + price_after(board, font, top, end)
  var usual_width = 0
  total += parallel.map(line, letter => price_letter(board, font, letter)).sum()
  for index, letter in line {
    own = font.shapes[letter.shape]
    first = font.shapes.first_where(shape => shape.letter == own.letter)
    usual_width += (first else panic("its own shape is one")).width
    next = line.get(index + 1) else break
    width = next.left - letter.right(font)
    is_word_gap = width >= font.word_gap.least
    (usual, points) = if is_word_gap {
      (font.word_gap.usual, 1)
    } else {
      (font.letter_gap.usual, 3)
    }

    total += points * (width - usual).abs()
    total += price_gap(board, font, top, letter.right(font), next.left)
    if not is_word_gap { total += price_neighbors(board, font, letter, next) }
    usual_width += usual
  }

  room = board.columns.end - board.columns.first
  unused = max(room - usual_width, 0)
  total + (end - (board.columns.end - (unused + 1) / 2)).abs() + 20 * unused.pow(2) / room.pow(2)
}

pub fn price_letter(board: Board, font: Font, letter: Placed) -> Int {
  var total = if font.shapes[letter.shape].is_alternate { 4 } else { 0 }
  for y in letter.top - 1..=letter.top + font.height {
    for x in letter.left..letter.right(font) {
      if is_seen(board, font, letter, x, y) != letter.lights(font, x, y) { total += 10 }
    }
  }

  found = leads(board, font, letter)
  healthy_board = Board.healthy(font.shapes[letter.shape].width, font.height)
  healthy = leads(healthy_board, font, Placed { ..letter, left: 0, top: 0 })
  total
    + doubt(found)
    - doubt(healthy)
    + found.sum(price_repairs)
    + price_splitting(board, font, letter)
    + price_mostly_right(board, font, letter)
    + price_cutting(board, font, letter)
}

// Prices the repairs that a letter needs to be seen in one piece. From one lit column to the next,
// each repair is as far on as it can be: across less than a word gap, or else in the shape's next
// column.
fn price_cutting(board: Board, font: Font, letter: Placed) -> Int {
  own = font.shapes[letter.shape]
  drawn = List
    .filled_by(own.width, x => letter.left + x)
    .filter(x => own.rows.any(row => row[x - letter.left]))
  lit = drawn.filter(x => not is_dark(board, font, letter, x))
  var total = 0
  for i in 1..lit.size {
    var at = lit[i - 1]
    while at < lit[i] {
      ahead = drawn.filter(x => at < x <= lit[i])
      at = ahead.last_where(x => x - at <= font.word_gap.least) else ahead[0]
      if at < lit[i] { total += needed_repair }
    }
  }

  total
}

// Prices the repairs that a letter needs for its wrong lamps to be under half of its shape's.
fn price_mostly_right(board: Board, font: Font, letter: Placed) -> Int {
  var spare = 0
  for y in letter.top..letter.top + font.height {
    for x in letter.left..letter.right(font) {
      is_drawn = letter.lights(font, x, y)
      spare += Int(is_drawn) - 2 * Int(is_seen(board, font, letter, x, y) != is_drawn)
    }
  }

  price_repairs(spare)
}

// Prices the repairs that a letter needs to beat two shapes. Each shape that could be one of the
// two counts once at each place, with the partner that scores best.
fn price_splitting(board: Board, font: Font, letter: Placed) -> Int {
  own = font.shapes[letter.shape]
  own_score = score_alone(board, font, letter, own, letter.left)
  edges = List.filled_by(own.width - 1, i => letter.left + 1 + i)
  ending = edges.map(
    x => font.shapes.map(shape => score_alone(board, font, letter, shape, x - shape.width))
  )
  starting = edges.map(x => font.shapes.map(shape => score_alone(board, font, letter, shape, x)))
  var total = 0
  for i in 0..edges.size {
    var later = List<Int>(), earlier = List<Int>()
    for gap in font.letter_gap.least..=min(font.letter_gap.most, own.width) {
      if starting.get(i + gap) is some(scores) { later.extend(scores) }
      if ending.get(i - gap) is some(scores) { earlier.extend(scores) }
    }

    total += price_partnered(own_score, ending[i], later)
      + price_partnered(own_score, starting[i], earlier)
  }

  total
}

fn price_partnered(own_score: Int, scores: [Int], partners: [Int]) -> Int {
  best = partners.max() else return 0
  scores.sum(rival_score => price_repairs(own_score - rival_score - best))
}

fn doubt(leads: [Int]) -> Int {
  60 / max(leads.min() else panic("a blank is always a rival"), 1)
}

fn price_repairs(lead: Int) -> Int {
  if lead > 0 { 0 } else { needed_repair + price_repairs(lead + 2) }
}

// Whether a lamp is lit when this is the only letter on the board.
fn is_seen(board: Board, font: Font, letter: Placed, x: Int, y: Int) -> Bool {
  board.is_stuck_on(x, y) or (letter.lights(font, x, y) and board.rows[y][x] is :working)
}

// Returns by how many pixels the letter beats a blank, and each rival at each place.
fn leads(board: Board, font: Font, letter: Placed) -> List<Int> {
  own = font.shapes[letter.shape]
  own_score = score_alone(board, font, letter, own, letter.left)
  var found: List<Int> = [own_score]
  for rival in font.shapes {
    if rival.letter == own.letter { continue }
    for last_column in letter.left..letter.right(font) + rival.width - 1 {
      left = last_column + 1 - rival.width
      found.push(own_score - score_alone(board, font, letter, rival, left))
    }
  }

  found
}

// Returns a shape's score when this is the only letter on the board.
fn score_alone(board: Board, font: Font, letter: Placed, shape: Shape, left: Int) -> Int {
  score(shape, left, letter.top, (x, y) => is_seen(board, font, letter, x, y))
}

// Returns by how many pixels a picture is closer to the shape than to a blank.
fn score(shape: Shape, left: Int, top: Int, is_lit: fn(Int, Int) -> Bool) -> Int {
  var total = 0
  for y, row in shape.rows {
    for x, is_in_shape in row {
      if is_in_shape {
        total += if is_lit(left + x, top + y) { 1 } else { -1 }
      }
    }
  }

  total
}

pub fn price_neighbors(board: Board, font: Font, first: Placed, second: Placed) -> Int {
  price_merging(board, font, first, second) + price_parting(board, font, first, second)
}

// Prices the repairs that two letters need to beat each shape that shares a column with both.
fn price_merging(board: Board, font: Font, first: Placed, second: Placed) -> Int {
  own_score = [first, second].sum(
    letter => score_alone(board, font, letter, font.shapes[letter.shape], letter.left)
  )
  var total = 0
  for rival in font.shapes {
    for last_column in second.left..first.right(font) + rival.width - 1 {
      rival_score = score(rival, last_column + 1 - rival.width, first.top, (x, y) => {
        is_seen(board, font, if x < second.left { first } else { second }, x, y)
      })

      total += price_repairs(own_score - rival_score)
    }
  }

  total
}

// Prices the repairs that two letters need to be seen in one word. Either one's nearest column can
// be lit by one repair.
fn price_parting(board: Board, font: Font, first: Placed, second: Placed) -> Int {
  var start = first.right(font), end = second.left
  while start > first.left and is_dark(board, font, first, start - 1) { start -= 1 }
  while end < second.right(font) and is_dark(board, font, second, end) { end += 1 }
  after_one_repair = min(end - first.right(font), second.left - start)
  needed_repair * [end - start, after_one_repair].count(gap => gap >= font.word_gap.least)
}

// Whether all the lamps that a letter has in a column are dead.
fn is_dark(board: Board, font: Font, letter: Placed, x: Int) -> Bool {
  for y in letter.top..letter.top + font.height {
    if letter.lights(font, x, y) and board.rows[y][x] is not :dead { return false }
  }

  true
}

pub fn price_gap(board: Board, font: Font, top: Int, start: Int, end: Int) -> Int {
  var total = 0
  for x in start..end {
    total += price_column(board, font, top, x)
    for shape in font.shapes {
      if x + shape.width <= end { total += price_phantom(board, shape, x, top) }
    }
  }

  total
}

pub fn price_before(board: Board, font: Font, top: Int, start: Int) -> Int {
  var total = 0
  for x in max(start - font.word_gap.usual, 0)..start {
    total += price_column(board, font, top, x)
    total += font.shapes.sum(shape => price_phantom(board, shape, x + 1 - shape.width, top))
  }

  total
}

fn price_after(board: Board, font: Font, top: Int, end: Int) -> Int {
  var total = 0
  for x in end..min(end + font.word_gap.usual, board.width) {
    total += price_column(board, font, top, x)
    total += font.shapes.sum(shape => price_phantom(board, shape, x, top))
  }

  total
}

// Prices the stroke that a column with no letter may look like, and its stray lamps if it's one of
// the message's columns.
fn price_column(board: Board, font: Font, top: Int, x: Int) -> Int {
  rows = List.filled(font.height, List.filled(1, true))
  stroke = Shape { letter: '|', is_alternate: false, width: 1, rows }
  var total = price_phantom(board, stroke, x, top)
  if not board.columns.has(x) { return total }
  for y in top - 1..=top + font.height { total += 10 * Int(board.is_stuck_on(x, y)) }
  total
}

fn price_phantom(board: Board, phantom: Shape, left: Int, top: Int) -> Int {
  price_repairs(-score(phantom, left, top, (x, y) => board.is_stuck_on(x, y)))
}
