// A slow model of the search, which tries every allowed layout. It calls nothing of the search's.
import ./board { Board }
import ./font { Font }
import ./frame { Placed }
import ./message { Message, Symbol }

// Returns every allowed way to put the words in the message's columns.
pub fn all_layouts(board: Board, font: Font, symbols: [Symbol]) -> List<List<Placed>> {
  var layouts: List<List<Placed>> = [[]]
  for symbol in symbols {
    layouts = layouts.flat_map(letters => {
      next = places(board, font, symbol.letter)
        .filter(place => may_follow(font, letters.last(), place, symbol))
      next.map(place => letters + [place])
    })
  }

  layouts
}

fn places(board: Board, font: Font, letter: Char) -> List<Placed> {
  var found = List<Placed>()
  for shape, drawn in font.shapes {
    if drawn.letter != letter { continue }
    for top in 0..=board.height() - font.height {
      for left in board.columns.first..=board.columns.end - drawn.width {
        found.push(Placed { shape, left, top })
      }
    }
  }

  found
}

fn may_follow(font: Font, last: Placed?, next: Placed, symbol: Symbol) -> Bool {
  previous = last else return true
  if next.top - previous.top - font.height >= font.line_gap.least {
    return symbol.starts_word and symbol.mark != :tie
  }

  if symbol.mark == :phrase { return false }
  gap = if symbol.starts_word { font.word_gap } else { font.letter_gap }
  next.top == previous.top and gap.least <= next.left - previous.right(font) <= gap.most
}

// Returns every allowed way to divide a message among phases. Those with fewer phases come first,
// then those with more in the first phase, and then in the second.
pub fn all_divisions(message: Message) -> List<List<List<Symbol>>> {
  var divisions = List<List<List<Symbol>>>()
  for count in 1..=message.phase_limit { divisions.append(divided(message.symbols, count)) }
  divisions
}

fn divided(symbols: [Symbol], count: Int) -> List<List<List<Symbol>>> {
  if count == 1 {
    return if has_phase_mark(symbols[1..]) { [] } else { [[copy symbols]] }
  }

  var divisions = List<List<List<Symbol>>>()
  for end in reverse 1..symbols.size {
    if symbols[end].mark is none | some(:tie) or has_phase_mark(symbols[1..end]) { continue }
    for rest in divided(symbols[end..], count - 1) {
      var phases: List<List<Symbol>> = [copy symbols[..end]]
      phases.append(rest)
      divisions.push(phases)
    }
  }

  divisions
}

fn has_phase_mark(symbols: [Symbol]) -> Bool { symbols.any(symbol => symbol.mark == :phase) }
