import random
import ./helpers { random_font, with_random_gaps }

const sample = """
  name tiny
  letter-gap 1 1 2
  word-gap 3 4 5
  line-gap 1 2

  letters L É
  #. ###
  ## #..

  // A second L.
  letters L
  #..
  ###
  """

test "a letter's later shapes are its alternates" {
  font = Font.parse(sample)
  expect font.name == "tiny" and font.height == 2
  expect font.letter_gap == Gap { least: 1, usual: 1, most: 2 }
  expect font.word_gap == Gap { least: 3, usual: 4, most: 5 }
  expect font.line_gap == LineGap { least: 1, usual: 2 }
  expect font.shapes.map(shape => (shape.letter, shape.is_alternate, shape.width))
    == [('L', false, 2), ('É', false, 3), ('L', true, 3)]
  expect font.shapes[0].rows == [[true, false], [true, true]]
}

// Puts the shapes on sheets of the given size, with so many dark columns to their left and right.
fn written(font: Font, per_sheet: Int, left: Size, right: Size) -> Text {
  var text = """
    name {font.name}
    letter-gap {font.letter_gap.least} {font.letter_gap.usual} {font.letter_gap.most}
    word-gap {font.word_gap.least} {font.word_gap.usual} {font.word_gap.most}
    line-gap {font.line_gap.least} {font.line_gap.usual}

    """

  for sheet in font.shapes.chunks(per_sheet) {
    text.add("letters {sheet.map(shape => "{shape.letter}").join(" ")}\n")
    for y in 0..font.height {
      for shape in sheet {
        text.add(".".repeat(left))
        for is_lit in shape.rows[y] {
          text.push(if is_lit { '#' } else { '.' })
        }

        text.add("{".".repeat(right)} ")
      }

      text.push('\n')
    }
  }

  text
}

test "a font that's written out reads back the same, however it's padded" (seed: u64) {
  var rng = random.new(seed)
  font = with_random_gaps(edit rng, random_font(edit rng, "AB#A./ÉB", 9, 1 + rng.below(9)))
  expect Font.parse(written(font, 1 + rng.below(8), each(0, 2), each(0, 1))) == font
}

// Returns the error that the sample has after one edit.
fn error_after(part: Str, replacement: Str) -> Text {
  _ = Font.parse(sample.replace_first(part, replacement)) catch e { return e.describe("f") }
  "no error"
}

test "bad settings are refused" {
  expect error_after(sample, "")
    == "f: a font begins with name, letter-gap, word-gap and line-gap lines"
  expect error_after("name tiny", "name") == "f:1: expected: name WORD"
  expect error_after("letter-gap", "gap") == "f:2: expected: letter-gap LEAST USUAL MOST"
  expect error_after("1 1 2", each("0 1 2", "1 1 65536", "1 1 x"))
    == "f:2: a gap is a number from 1 to 65535"
  expect error_after("1 1 2", "2 1 2") == "f:2: a gap's numbers go from the least to the most"
  expect error_after("3 4 5", "2 4 5")
    == "f:3: every word gap has to be wider than every letter gap"
  expect error_after("line-gap 1 2", "line-gap 1") == "f:4: expected: line-gap LEAST USUAL"
}

test "bad pictures are refused" {
  expect error_after(sample.cut_text("line-gap 1 2").1 else "", "") == "f: the font has no letters"
  expect error_after("letters L É", each("letters", "L É")) == "f:6: expected: letters A B C"
  expect error_after("L É", "L EE") == "f:6: 'EE' isn't a single character"
  expect error_after("#. ###\n## #..", "") == "f:6: these letters have no pictures"
  expect error_after("#. ###\n## #..", "#. ...\n## ...") == "f:6: 'É' has no lit lamps"
  expect error_after("## #..", "##") == "f:8: expected a row of each of 2 letters, but found 1"
  expect error_after("## #..", "## #o.") == "f:8: draw letters with # and ."
  expect error_after("## #..", "## #.") == "f:8: letter 2 is 2 wide here, but 3 above"
  expect error_after("#..\n###", "###") == "f:11: these letters are 1 high, but the first are 2"
}

test "a damaged font is read or refused, and never panics" (position: u16, symbol: Char?) {
  var symbols = sample.char_list()
  index = Int(position) % symbols.size
  if symbol is some(replacement) { symbols[index] = replacement } else { symbols.truncate(index) }
  font = Font.parse(symbols.map(c => "{c}").join("")) catch _ { return }
  for shape in font.shapes {
    expect shape.rows.size == font.height and shape.rows.all(row => row.size == shape.width)
  }
}
