// What drivers see when some letters are drawn on a board.
import ./board { Board }
import ./font { Font }

// A letter on the board: which of the font's shapes it has, and where its top left corner is.
pub data Placed { shape: Size, left: Int, top: Int }

// A whole message on the board: which of the fonts it's in, and each phase's letters in reading
// order.
pub data Layout { font: Size, phases: List<List<Placed>> }

// Whether each lamp is lit, by row and then by column.
pub type Frame = List<List<Bool>>

pub fn Placed.lights(self, font: Font, x: Int, y: Int) -> Bool {
  font.shapes[@shape].is_lit(x - @left, y - @top)
}

// Returns the first column after the letter.
pub fn Placed.right(self, font: Font) -> Int { @left + font.shapes[@shape].width }

pub fn draw(board: Board, font: Font, letters: [Placed]) -> Frame {
  claim shows(result, board, font, letters)

  var frame = Frame()
  for y, lamps in board.rows {
    near = letters.filter(letter => 0 <= y - letter.top < font.shapes[letter.shape].rows.size)
    frame.push(List.filled_by(lamps.size, x => {
      lamps[x].is_lit(near.any(letter => letter.lights(font, x, y)))
    }))
  }

  frame
}

// Rule 4: a dead lamp is dark, a stuck-on lamp is lit, and any other is lit just where a letter is.
pub spec fn shows(frame: Frame, board: Board, font: Font, letters: [Placed]) -> Bool {
  frame.size == board.rows.size
    and every y, lamps in board.rows { shows_row(frame[y], lamps, font, letters, y) }
}

spec fn shows_row(lit: [Bool], lamps: [board.Lamp], font: Font, letters: [Placed], y: Int) -> Bool {
  lit.size == lamps.size and every x, lamp in lamps {
    lit[x]
      == (lamp is :stuck_on
        or (lamp is :working and any letter in letters { is_drawn_at(font, letter, x, y) }))
  }
}

pub spec fn is_drawn_at(font: Font, letter: Placed, x: Int, y: Int) -> Bool {
  font.shapes.get(letter.shape) is some(shape)
    and shape.rows.get(y - letter.top) is some(row)
    and row.get(x - letter.left) == true
}

pub fn picture(frame: Frame) -> Text {
  claim result.bytes == pictured(frame)

  var text = ""
  for y, row in frame {
    invariant text.bytes == pictured(frame[..y])

    for is_lit in row {
      text.push(if is_lit { '#' } else { '.' })
    }

    text.push('\n')
  }

  text
}

// A line for each row, with # for a lamp that's lit and . for one that's dark.
pub spec fn pictured(frame: [List<Bool>]) -> [u8] {
  frame.flat_map(row => pictured_row(row) + ['\n'])
}

spec fn pictured_row(row: [Bool]) -> [u8] {
  row.map(is_lit => if is_lit { u8('#') } else { u8('.') })
}
