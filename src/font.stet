// Bitmap fonts, and the file format that README.md describes.
import ./source

// One way to draw a letter. A letter's first shape is its usual one, and the rest are alternates.
pub data Shape { letter: Char, is_alternate: Bool, width: Size, rows: List<List<Bool>> }

// How many dark columns may be left between two letters, or between two words.
pub data Gap { least: Int, usual: Int, most: Int } where 1 <= least <= usual <= most

// How many dark rows to leave between two lines. There's no most.
pub data LineGap { least: Int, usual: Int } where 1 <= least <= usual

// Each shape reaches both sides of its box, so only dead lamps can make a gap look wider.
pub data Font {
  name: Text,
  height: Size,
  letter_gap: Gap,
  word_gap: Gap,
  line_gap: LineGap,
  shapes: List<Shape>,
}
  where letter_gap.most < word_gap.least and every shape in shapes {
    shape.rows.size == height
      and (every row in shape.rows { row.size == shape.width })
      and shape.rows.any(row => row.first() == true)
      and shape.rows.any(row => row.last() == true)
  }

// A shape is dark everywhere outside its own box.
pub fn Shape.is_lit(self, x: Int, y: Int) -> Bool {
  0 <= y < @rows.size and 0 <= x < @rows[y].size and @rows[y][x]
}

pub fn Font.parse(file: Str) -> Font {
  lines = source.lines(file)
  [name_line, letter_line, word_line, line_line, ..] =
    lines else fail source.error("a font begins with name, letter-gap, word-gap and line-gap lines")

  ["name", name] = name_line.text.words().list() else fail name_line.error("expected: name WORD")
  letter_gap = parse_gap(letter_line, "letter-gap")
  word_gap = parse_gap(word_line, "word-gap")
  if word_gap.least <= letter_gap.most {
    fail word_line.error("every word gap has to be wider than every letter gap")
  }

  [least, usual] =
    parse_sizes(line_line, "line-gap") else fail line_line.error("expected: line-gap LEAST USUAL")

  shapes = parse_sheets(lines[4..])
  first = shapes.first() else fail source.error("the font has no letters")
  line_gap = LineGap { least, usual }
  Font { name, height: first.rows.size, letter_gap, word_gap, line_gap, shapes }
}

fn parse_gap(line: source.Line, keyword: Str) -> Gap {
  [least, usual, most] =
    parse_sizes(line, keyword) else fail line.error("expected: {keyword} LEAST USUAL MOST")

  Gap { least, usual, most }
}

// Returns the numbers after the keyword, or no numbers if the line is about something else.
fn parse_sizes(line: source.Line, keyword: Str) -> List<Int> {
  words = line.text.words().list()
  if words.first() != keyword { return [] }
  sizes = words[1..].map(word => {
    if word.to_int() is some(size) and 1 <= size <= u16.max_value() { return size }
    fail line.error("a gap is a number from 1 to {u16.max_value()}")
  })

  if not sizes.is_sorted() {
    fail line.error("a gap's numbers go from the least to the most")
  }

  sizes
}

// A sheet is a line that names some letters, and below it their pictures, side by side.
fn parse_sheets(lines: [source.Line]) -> List<Shape> {
  var shapes = List<Shape>(), at = 0
  while at < lines.size {
    heading = lines[at]
    rest = lines[at + 1..]
    height = rest.find_where(line => line.text.starts_with("letters")) else rest.size
    letters = parse_heading(heading)
    if height == 0 { fail heading.error("these letters have no pictures") }
    if shapes.first() is some(first) and height != first.rows.size {
      fail heading.error("these letters are {height} high, but the first are {first.rows.size}")
    }

    for index, letter in letters {
      picture = parse_picture(rest[..height], index, letters.size)
      rows = trim_sides(picture) else fail heading.error("'{letter}' has no lit lamps")
      is_alternate = shapes.any(shape => shape.letter == letter)
      shapes.push(Shape { letter, is_alternate, width: rows[0].size, rows })
    }

    at += 1 + height
  }

  shapes
}

// Drops the dark columns at a picture's left and right. Returns none if it's all dark.
fn trim_sides(rows: [List<Bool>]) -> List<List<Bool>>? {
  first = try rows.filter_map(row => row.find(true)).min()
  last = try rows.filter_map(row => row.find_last_where(is_lit => is_lit)).max()
  rows.map(row => copy row[first..last + 1])
}

fn parse_heading(line: source.Line) -> List<Char> {
  words = line.text.words().list()
  ["letters", _, ..] = words else fail line.error("expected: letters A B C")
  words[1..].map(name => {
    [letter] = name.char_list() else fail line.error("'{name}' isn't a single character")
    letter
  })
}

// Reads one of the pictures that these lines have side by side.
fn parse_picture(lines: [source.Line], index: Int, picture_count: Int) -> List<List<Bool>> {
  var rows = List<List<Bool>>()
  for line in lines {
    parts = line.text.words().list()
    if parts.size != picture_count {
      fail line.error("expected a row of each of {picture_count} letters, but found {parts.size}")
    }

    part = parts[index].bytes
    if not part.all(symbol => symbol is '#' | '.') { fail line.error("draw letters with # and .") }
    if rows.first() is some(first) and part.size != first.size {
      fail line.error("letter {index + 1} is {part.size} wide here, but {first.size} above")
    }

    rows.push(part.map(symbol => symbol == '#'))
  }

  rows
}
