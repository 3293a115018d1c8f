import ./board { Board }
import ./font { Font }

// A font that's small enough to reason about by hand.
pub fn tiny_font() -> Font {
  Font.parse("""
    name tiny
    letter-gap 1 1 2
    word-gap 3 3 4
    line-gap 1 2
    letters C   O   I T   L   L  .
            ### ### # ### #.. #. .
            #.. #.# # .#. #.. #. .
            ### ### # .#. ### ## #
    """) catch e {
    panic("{e.message}")
  }
}

// Takes the rows with a space between them.
pub fn board_of(rows: Str) -> Board {
  Board.parse(rows.replace(" ", "\n")) catch e { panic("{e.message}") }
}

pub fn healthy_board(width: Size, height: Size) -> Board {
  Board { width, rows: List.filled(height, List.filled(width, board.Lamp.working)) }
}

pub fn words_of(message: Str) -> List<Text> { message.words().map(word => "{word}") }
