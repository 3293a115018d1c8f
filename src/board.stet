// The fault map, which says how large the board is and which of its lamps have failed.
import ./source

pub table Lamp | symbol: Char | state: Str {
  working      | '.'          | "working"
  dead         | 'x'          | "dead"
  stuck_on     | '*'          | "stuck on"
}

// Column 0 is on the left, and row 0 is at the top. A message may use only `columns`, though
// drivers see the lamps in all of them.
pub data Board { width: Size, rows: List<List<Lamp>>, columns: Columns } where columns.end <= width

// The columns `first..end` of every row.
pub data Columns { first: Size, end: Size } where first <= end

pub fn Columns.all(width: Size) -> Columns { Columns { first: 0, end: width } }

// Reads A-B, which are the first and last columns of a board that's so wide, counted from 1.
pub fn Columns.parse(typed: Str, width: Size) -> Columns? {
  claim (result is not none)
    == (numbers_in(typed.bytes) is some((first, last)) and 1 <= first <= last <= width)
  claim if result is some(columns) { are_typed_as(columns, typed) }

  (before, after) = typed.cut('-')
  (first, last) = (try before.to_u64(), try after?.to_u64())
  if not (1 <= first <= last and last <= u64(width)) { return none }
  Columns { first: Size(first - 1), end: Size(last) }
}

pub spec fn are_typed_as(columns: Columns, typed: Str) -> Bool {
  numbers_in(typed.bytes) is some((first, last))
    and first == columns.first + 1
    and last == columns.end
}

// Two whole numbers in plain digits, with one hyphen between.
spec fn numbers_in(typed: [u8]) -> (Int, Int)? {
  hyphen = try typed.find('-')
  (first, last) = (typed[..hyphen], typed[hyphen + 1..])
  if not (is_number(first) and is_number(last)) { return none }
  (value_of_digits(first, 10), value_of_digits(last, 10))
}

spec fn is_number(typed: [u8]) -> Bool {
  typed.size > 0 and every c in typed { '0' <= c <= '9' }
}

pub fn Columns.width(self) -> Size { @end - @first }

pub fn Columns.has(self, x: Int) -> Bool { @first <= x < @end }

pub data Spot { x: Int, y: Int }

// The columns `first..end` of row y.
pub data Stretch { y: Int, first: Int, end: Int }

pub fn Spot.stretch(self) -> Stretch { Stretch { y: @y, first: @x, end: @x + 1 } }

pub fn Lamp.is_lit(self, is_driven: Bool) -> Bool {
  match self {
    :working => is_driven
    :dead => false
    :stuck_on => true
  }
}

pub fn Board.healthy(width: Size, height: Size) -> Board {
  rows = List.filled(height, List.filled(width, Lamp.working))
  Board { width, rows, columns: Columns.all(width) }
}

// Returns the same board and columns, with every lamp working.
pub fn Board.if_healthy(self) -> Board {
  Board { ..self, rows: @rows.map(row => row.map(_ => Lamp.working)) }
}

pub fn Board.parse(file: Str) -> Board {
  claim if succeeds {
    result.columns.first == 0 and result.columns.end == result.width
  }

  claim if succeeds { result.rows.size == source.lines(file).size }
  claim if succeeds {
    every y, line in source.lines(file) { is_row(result.rows[y], line.text, result.width) }
  }

  lines = source.lines(file)
  first = lines.first() else fail source.error("the fault map has no lamps")
  width = first.text.char_count()
  Board { width, rows: lines.map(line => parse_row(line, width)), columns: Columns.all(width) }
}

fn parse_row(line: source.Line, width: Int) -> List<Lamp> {
  claim if succeeds { is_row(result, line.text, width) }

  row = line.text.char_list().map(symbol => {
    found = Lamp.all.first_where(lamp => lamp.symbol == symbol)
    found
      else fail line.error("'{symbol}' isn't a lamp: write . (working), x (dead) or * (stuck on)")
  })

  if row.size != width {
    fail line.error("this row is {row.size} wide, but the first is {width}")
  }

  row
}

// There's a lamp for each character, as README.md gives them.
spec fn is_row(lamps: [Lamp], text: Str, width: Int) -> Bool {
  lamps.size == width
    and text.chars.remaining() == lamps.map(lamp => match lamp {
      :working => Char('.')
      :dead => Char('x')
      :stuck_on => Char('*')
    })
}

pub fn Board.height(self) -> Size { @rows.size }

pub fn Board.faults_in_row(self, y: Int) -> List<Spot> {
  var faults = List<Spot>()
  for x, lamp in @rows[y] {
    if lamp is not :working { faults.push(Spot { x, y }) }
  }

  faults
}

pub fn Board.repair(edit self, spot: Spot) { @rows[spot.y][spot.x] = :working }

// Nothing lights up beyond the board's edges, so a place there counts as a dead lamp.
pub fn Board.lamp(self, x: Int, y: Int) -> Lamp {
  if 0 <= y < @rows.size and 0 <= x < @rows[y].size { @rows[y][x] } else { :dead }
}

pub fn Board.is_stuck_on(self, x: Int, y: Int) -> Bool { @lamp(x, y) is :stuck_on }
