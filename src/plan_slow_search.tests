// Compares a plan's least cost with a slow search's, on boards that are too large for trying every
// layout. That takes the cheapest line for each run of words at each row, by penalty.stet's plain
// prices, and tries every way of stacking those.
import random
import ./board { Board }
import ./built_in
import ./font { Font }
import ./frame { Placed }
import ./helpers { random_board, random_font, with_random_gaps, message_of, with_random_columns }
import ./message { Symbol }
import ./penalty { price_before, price_gap, price_letter, price_line, price_neighbors, price_rows }
import ./plan { Plan }
import ./rules

// The prices in one line's rows. Each is worked out when it's first needed.
data Prices {
  board: Board,
  font: Font,
  top: Int,
  letters: Map<(Size, Int), Int?> = Map(),
  gaps: Map<(Int, Int), Int> = Map(),
  pairs: Map<(Placed, Placed), Int?> = Map(),
}

// Returns none for a shape that no repair could make readable, which is never used.
fn Prices.letter(edit self, shape: Size, left: Int) -> Int? {
  if @letters.get((shape, left)) is some(known) { return known }
  healthy = Board.healthy(@font.shapes[shape].width, @font.height)
  alone = Placed { shape, left: 0, top: 0 }
  is_usable =
    rules.reads_as_intended(healthy, @font, alone) and rules.reads_as_one(healthy, @font, alone)
  found = if is_usable {
    some(price_letter(@board, @font, Placed { shape, left, top: @top }))
  } else {
    none
  }

  @letters[(shape, left)] = found
  found
}

fn Prices.gap(edit self, start: Int, end: Int) -> Int {
  if @gaps.get((start, end)) is some(known) { return known }
  found = price_gap(@board, @font, @top, start, end)
  @gaps[(start, end)] = found
  found
}

// Returns none for two letters that no repair could tell from one.
fn Prices.pair(edit self, first: Placed, second: Placed) -> Int? {
  if @pairs.get((first, second)) is some(known) { return known }
  price = price_neighbors(@board, @font, first, second)
  is_usable = price == 0
    or rules.read_as_neighbors(Board.healthy(@board.width, @board.height()), @font, first, second)
  found = if is_usable { some(price) } else { none }
  @pairs[(first, second)] = found
  found
}

// Part of a line, and its price so far.
data Start { letters: List<Placed>, price: Int }

// Returns the cheapest way to add one more letter, for each of its shapes and places.
fn Prices.extend(edit self, starts: [Start], letter: Char, starts_word: Bool) -> List<Start> {
  font = copy @font
  (gap, points) = if starts_word { (font.word_gap, 1) } else { (font.letter_gap, 3) }
  var best = Map<Placed, Start>()
  for start in starts {
    for left in @board.columns.first..@board.columns.end {
      var before = start.price
      if start.letters.last() is some(last) {
        width = left - last.right(font)
        if width < gap.least or width > gap.most { continue }
        before += @gap(left - width, left) + points * (width - gap.usual).abs()
      } else {
        before += price_before(@board, font, @top, left)
      }

      for shape, drawn in font.shapes {
        if drawn.letter != letter or left + drawn.width > @board.columns.end { continue }
        placed = Placed { shape, left, top: @top }
        var price = before + (@letter(shape, left) else continue)
        if not starts_word and start.letters.last() is some(last) {
          price += @pair(last, placed) else continue
        }

        if best.get(placed) is some(known) and known.price <= price { continue }
        best[placed] = Start { letters: start.letters + [placed], price }
      }
    }
  }

  best.values()
}

// A line that ends before the symbol `end`, and its whole price.
data Line { end: Int, top: Int, price: Int }

fn may_break_at(symbols: [Symbol], i: Int) -> Bool {
  i == symbols.size or (symbols[i].starts_word and symbols[i].mark != :tie)
}

// Returns the cheapest lines that begin with each symbol.
fn cheapest_lines(board: Board, font: Font, symbols: [Symbol]) -> List<List<Line>> {
  var lines = List.filled(symbols.size, List<Line>())
  for top in 0..=board.height() - font.height {
    var prices = Prices { board, font, top }
    for first in 0..symbols.size {
      if not may_break_at(symbols, first) { continue }
      var starts: List<Start> = [Start { letters: [], price: 0 }]
      for last in first..symbols.size {
        if last > first and symbols[last].mark == :phrase { break }
        starts = prices.extend(starts, symbols[last].letter, symbols[last].starts_word)
        if not may_break_at(symbols, last + 1) { continue }
        price = starts.map(start => price_line(board, font, start.letters)).min() else break
        lines[first].push(Line { end: last + 1, top, price })
      }
    }
  }

  lines
}

fn least_stacked(board: Board, font: Font, lines: [List<Line>], above: [Line]) -> Int? {
  first = above.last()?.end else 0
  if first == lines.size {
    return above.sum(line => line.price) + price_rows(board, font, above.map(line => line.top))
  }

  free_row = above.last().map(line => line.top + font.height + font.line_gap.least) else 0
  lines[first]
    .filter(line => line.top >= free_row)
    .filter_map(line => least_stacked(board, font, lines, above + [line]))
    .min()
}

fn expect_least_penalty(board: Board, font: Font, typed: Str) {
  message = message_of(typed)
  found = some(Plan.new(board, [font], message).least_cost()) catch _ { none }
  expect found == least_stacked(board, font, cheapest_lines(board, font, message.symbols), [])
}

test "a plan matches the slow search with larger letters, and up to four lines" (seed: u64) {
  set_time_limit(120s)
  var rng = random.new(seed)
  font =
    with_random_gaps(edit rng, random_font(edit rng, "AABBCD", 2 + rng.below(7), 2 + rng.below(6)))
  board = random_board(edit rng, 12 + rng.below(20), 12 + rng.below(14), rng.below(30))
  expect_least_penalty(board, font, ["AB C", "A B C D", "ABC D BA", "D AB CA B"][rng.below(4)])
}

test "a plan matches the slow search with ties and phrases" (seed: u64) {
  set_time_limit(120s)
  var rng = random.new(seed)
  font =
    with_random_gaps(edit rng, random_font(edit rng, "AABBCD", 2 + rng.below(4), 2 + rng.below(4)))
  board = random_board(edit rng, 12 + rng.below(20), 12 + rng.below(14), rng.below(30))
  expect_least_penalty(board, font, ["AB~C D", "A B|C D", "A|B~C D|A", "D~A B|CA~B"][rng.below(4)])
}

test "a plan matches the slow search in some of the board's columns" (seed: u64) {
  set_time_limit(120s)
  var rng = random.new(seed)
  font =
    with_random_gaps(edit rng, random_font(edit rng, "AABBCD", 2 + rng.below(5), 2 + rng.below(4)))
  whole = random_board(edit rng, 16 + rng.below(16), 8 + rng.below(10), rng.below(30))
  board = with_random_columns(edit rng, whole)
  expect_least_penalty(board, font, ["AB C", "A B|C", "A~B CD", "DAB"][rng.below(4)])
}

test "a plan matches the slow search in each built-in font" {
  set_time_limit(120s)
  font = built_in.fonts()[each(0..3)]
  percent = each(3, 25)
  var rng = random.new(u64(percent))
  expect_least_penalty(random_board(edit rng, 26, 17, percent), font, "I-5 M 1")
}
