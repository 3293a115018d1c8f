// A slow model of the search, which tries every allowed layout. It calls nothing of the search's.
import ./board { Board }
import ./font { Font }
import ./frame { Placed }
import ./message { Symbol }

// Returns every allowed way to put the words on the board.
pub fn all_layouts(board: Board, font: Font, symbols: [Symbol]) -> List<List<Placed>> {
  var layouts: List<List<Placed>> = [[]]
  for symbol in symbols {
    layouts = layouts.flat_map(letters => {
      next = places(board, font, symbol.letter)
        .filter(place => may_follow(font, letters.last(), place, symbol))
      next.map(place => letters + [place])
    })
  }

  layouts
}

fn places(board: Board, font: Font, letter: Char) -> List<Placed> {
  var found = List<Placed>()
  for shape, drawn in font.shapes {
    if drawn.letter != letter { continue }
    for top in 0..=board.height() - font.height {
      for left in 0..=board.width - drawn.width { found.push(Placed { shape, left, top }) }
    }
  }

  found
}

fn may_follow(font: Font, last: Placed?, next: Placed, symbol: Symbol) -> Bool {
  previous = last else return true
  if next.top - previous.top - font.height >= font.line_gap.least {
    return symbol.starts_word and symbol.mark != :tie
  }

  if symbol.mark == :phrase { return false }
  gap = if symbol.starts_word { font.word_gap } else { font.letter_gap }
  next.top == previous.top and gap.least <= next.left - previous.right(font) <= gap.most
}
