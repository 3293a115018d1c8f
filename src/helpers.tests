import random
import ./board { Board, Columns }
import ./font { Font, Gap, LineGap }
import ./frame { Placed }
import ./message { Message, Symbol }
import ./plan { Plan }
import ./rules

// A font that's small enough to reason about by hand.
pub fn tiny_font() -> Font {
  Font.parse("""
    name tiny
    letter-gap 1 1 2
    word-gap 3 3 4
    line-gap 1 2
    letters C   O   I T   L   L  .
            ### ### # ### #.. #. .
            #.. #.# # .#. #.. #. .
            ### ### # .#. ### ## #
    """) catch e {
    panic("{e.message}")
  }
}

// The same letters, but no two of its gaps' numbers are alike, so one can't stand in for another.
pub fn roomy_font() -> Font {
  Font {
    ..tiny_font(),
    letter_gap: Gap { least: 2, usual: 3, most: 4 },
    word_gap: Gap { least: 6, usual: 8, most: 9 },
    line_gap: LineGap { least: 5, usual: 7 },
  }
}

// Takes the rows with a space between them.
pub fn board_of(rows: Str) -> Board {
  Board.parse(rows.replace(" ", "\n")) catch e { panic("{e.message}") }
}

// Keeps a message to the columns `first..end`.
pub fn kept_to(board: Board, first: Size, end: Size) -> Board {
  Board { ..board, columns: Columns { first, end } }
}

pub fn message_of(typed: Str, phases: message.PhaseCount? = none) -> Message {
  Message.parse(typed.words().map(word => "{word}"), phases) catch e { panic("{e.describe()}") }
}

pub fn symbols_in(typed: Str) -> List<Symbol> { message_of(typed).symbols }

// A message is hopeless if it couldn't be shown even on a healthy board.
pub type Verdict = shown | refused_for_faults | hopeless

pub fn verdict(board: Board, font: Font, typed: Str) -> Verdict {
  plan = Plan.new(board, [font], message_of(typed)) catch _ { return :hopeless }
  if plan.best_layout() is none { :refused_for_faults } else { :shown }
}

// Checks letters of the tiny font, and returns their frame with a space after each row.
pub fn flat_frame(board: Board, letters: [Placed], typed: Str) -> Text {
  seen = rules.checked_frame(board, tiny_font(), letters, symbols_in(typed))
  frame.picture(seen).replace("\n", " ")
}

// Makes a board on which about this many lamps in 100 have failed.
pub fn random_board(edit rng: random.Rng, width: Size, height: Size, percent: Int) -> Board {
  var made = Board.healthy(width, height)
  for edit row in made.rows {
    for edit lamp in row {
      if rng.below(100) < percent {
        lamp = if rng.below(2) == 0 { :dead } else { :stuck_on }
      }
    }
  }

  made
}

// Makes a board of up to 13 by 10, on which up to about this many lamps in 100 have failed.
pub fn small_board(edit rng: random.Rng, percent_limit: Int) -> Board {
  random_board(edit rng, 4 + rng.below(10), 3 + rng.below(8), rng.below(percent_limit))
}

// Keeps a message out of up to a third of the board on each side.
pub fn with_random_columns(edit rng: random.Rng, board: Board) -> Board {
  most = board.width / 3
  kept_to(board, rng.below(most + 1), board.width - rng.below(most + 1))
}

// Makes a board that shows some letters when others are drawn.
pub fn disguising(width: Size, font: Font, drawn: [Placed], seen: [Placed]) -> Board {
  var made = Board.healthy(width, font.height)
  for y in 0..font.height {
    for x in 0..width {
      is_lit = seen.any(letter => letter.lights(font, x, y))
      if is_lit != drawn.any(letter => letter.lights(font, x, y)) {
        made.rows[y][x] = if is_lit { :stuck_on } else { :dead }
      }
    }
  }

  made
}

// Makes a font with a random shape for each letter. The shapes may be alike, or even the same.
pub fn random_font(edit rng: random.Rng, letters: Str, max_width: Size, height: Size) -> Font {
  var shapes = List<font.Shape>()
  for letter in letters.chars {
    width = 1 + rng.below(max_width)
    var rows = List.filled(height, List.filled(width, false))
    for edit row in rows {
      for edit is_lit in row { is_lit = rng.below(3) > 0 }
    }

    for side in [0, width - 1] {
      if not rows.any(row => row[side]) { rows[rng.below(height)][side] = true }
    }

    is_alternate = shapes.any(shape => shape.letter == letter)
    shapes.push(font.Shape { letter, is_alternate, width, rows })
  }

  Font { ..tiny_font(), name: "random", height, shapes }
}

// Makes two fonts of A, B and C, with letters up to these widths. The second is the lower one.
pub fn two_fonts(
  edit rng: random.Rng,
  first_width: Size = 3,
  second_width: Size = 3,
) -> List<Font> {
  [random_font(edit rng, "AABC", first_width, 3), random_font(edit rng, "ABBC", second_width, 2)]
}

// Makes a font whose letters have room for a word gap inside them. Some have dark columns of their
// own.
pub fn wide_font(edit rng: random.Rng, letters: Str) -> Font {
  made = random_font(edit rng, letters, 12, 2 + rng.below(2))
  var shapes = copy made.shapes
  for edit shape in shapes {
    for x in 1..shape.width - 1 {
      if rng.below(4) > 0 { continue }
      for edit row in shape.rows { row[x] = false }
    }
  }

  least = 2 + rng.below(2)
  Font {
    ..made,
    shapes,
    letter_gap: Gap { least: 1, usual: 1, most: 1 },
    word_gap: Gap { least, usual: least, most: least },
  }
}

// Kills one or two runs of up to five columns.
pub fn with_dead_columns(edit rng: random.Rng, take board: Board) -> Board {
  for _ in 0..1 + rng.below(2) {
    start = rng.below(board.width)
    end = min(start + 1 + rng.below(5), board.width)
    for edit row in board.rows { row[start..end].fill(:dead) }
  }

  board
}

pub fn with_random_gaps(edit rng: random.Rng, font: Font) -> Font {
  letter_gap = random_gap(edit rng, 1)
  word_gap = random_gap(edit rng, letter_gap.most + 1)
  least = 1 + rng.below(3)
  Font { ..font, letter_gap, word_gap, line_gap: LineGap { least, usual: least + rng.below(3) } }
}

fn random_gap(edit rng: random.Rng, floor: Int) -> Gap {
  least = floor + rng.below(2)
  usual = least + rng.below(2)
  Gap { least, usual, most: usual + rng.below(2) }
}
