// Lemmas about the rules.
part of readable

// Whatever the font's gaps are, a layout that spells a message is read in the message's order.
pub proof fn keeps_reading_order(font: Font, letters: [Placed], symbols: [Symbol]) {
  require spells(font, letters, symbols)
  claim every j in 0..letters.size {
    every i in 0..j { is_read_before(font, letters[i], letters[j]) }
  }

  if letters.size > 1 {
    last = letters.size - 1
    keeps_reading_order(font, letters[..last], symbols[..last])
  }
}

// No letter reaches into another's box.
pub proof fn neighbors_stay_out(seen: Frame, board: Board, font: Font, letters: [Placed]) {
  require frame.shows(seen, board, font, letters)
  require every j in 0..letters.size {
    every i in 0..j { is_read_before(font, letters[i], letters[j]) }
  }

  claim every letter in letters { shows_as_if_alone(seen, board, font, letter) }
}

pub proof fn frame_tells_apart(seen: Frame, board: Board, font: Font, letter: Placed) {
  require reads_as_intended(board, font, letter), shows_as_if_alone(seen, board, font, letter)
  claim is_told_apart(seen, font, letter)

  own = font.shapes[letter.shape]
  lead_in_frame(seen, board, font, letter, [], own.width, letter.left)
  prove every rival in font.shapes {
    rival.letter == own.letter
      or every left in letter.left..right_of(font, letter) - rival.width + 1 {
        distance(seen, font, letter, own.rows, letter.left)
          < distance(seen, font, letter, rival.rows, left)
      }
  } by {
    prove every left in letter.left..right_of(font, letter) - rival.width + 1 {
      lead_over(board, font, letter, rival.rows, rival.width, left)
        == distance(seen, font, letter, rival.rows, left)
          - distance(seen, font, letter, own.rows, letter.left)
    } by {
      lead_in_frame(seen, board, font, letter, rival.rows, rival.width, left)
    }
  }
}

pub proof fn frame_resembles(seen: Frame, board: Board, font: Font, letter: Placed) {
  require is_mostly_right(board, font, letter), shows_as_if_alone(seen, board, font, letter)
  claim resembles_its_shape(seen, font, letter)

  own = font.shapes[letter.shape]
  prove every y in 0..font.height {
    wrong_in_row(board, own, letter, y, own.width)
      == range_list(letter.left, right_of(font, letter))
        .count(x => pixel(seen, x, letter.top + y) != pixel(own.rows, x - letter.left, y))
  }
}

pub proof fn frame_keeps_whole(seen: Frame, board: Board, font: Font, letter: Placed) {
  require stays_whole(board, font, letter), shows_as_if_alone(seen, board, font, letter)
  claim shows_in_one_piece(seen, font, letter)

  prove every x, is_lit in lit_columns(board, font, letter) {
    is_lit == is_seen_in(seen, font, letter, x)
  }
}

proof fn lead_in_frame(
  seen: Frame,
  board: Board,
  font: Font,
  letter: Placed,
  rows: [List<Bool>],
  width: Int,
  left: Int,
) {
  require letter.shape < font.shapes.size, shows_as_if_alone(seen, board, font, letter)
  require letter.left <= left, left + width <= right_of(font, letter)
  claim lead_over(board, font, letter, rows, width, left)
    == distance(seen, font, letter, rows, left)
      - distance(seen, font, letter, font.shapes[letter.shape].rows, letter.left)

  distance_in_frame(seen, board, font, letter, rows, left)
  distance_in_frame(seen, board, font, letter, font.shapes[letter.shape].rows, letter.left)
}

proof fn distance_in_frame(
  seen: Frame,
  board: Board,
  font: Font,
  letter: Placed,
  rows: [List<Bool>],
  left: Int,
) {
  require shows_as_if_alone(seen, board, font, letter)
  claim distance(seen, font, letter, rows, left) == range_list(0, font.height)
    .sum(y => differences(board, font, letter, rows, left, y, letter.left, right_of(font, letter)))

  prove every y in 0..font.height {
    differences(board, font, letter, rows, left, y, letter.left, right_of(font, letter))
      == range_list(letter.left, right_of(font, letter))
        .count(x => pixel(seen, x, letter.top + y) != pixel(rows, x - left, y))
  }
}

// A letter's lead over two shapes is its lead over each, on that one's side of a boundary between
// them.
pub proof fn sides_add_up(board: Board, font: Font, letter: Placed, first: Placed, second: Placed) {
  require splits(font, letter, first, second)
  claim lead_over_two(board, font, letter, first, second)
    == lead_before(board, font, letter, first, right_of(font, first))
      + lead_after(board, font, letter, second, right_of(font, first))

  (start, end) = (min(letter.left, first.left), max(right_of(font, letter), right_of(font, second)))
  boundary = right_of(font, first)
  leads_agree(board, font, [letter], [first, second], [first], letter.top, start, boundary)
  leads_agree(board, font, [letter], [first, second], [second], letter.top, boundary, end)
}

pub spec fn lead_before(
  board: Board,
  font: Font,
  letter: Placed,
  first: Placed,
  boundary: Int,
) -> Int {
  group_lead(board, font, [letter], [first], letter.top, min(letter.left, first.left), boundary)
}

pub spec fn lead_after(
  board: Board,
  font: Font,
  letter: Placed,
  second: Placed,
  boundary: Int,
) -> Int {
  end = max(right_of(font, letter), right_of(font, second))
  group_lead(board, font, [letter], [second], letter.top, boundary, end)
}

// Two groups of rivals that are drawn alike in some columns are equally close there.
proof fn leads_agree(
  board: Board,
  font: Font,
  letters: [Placed],
  rivals: [Placed],
  others: [Placed],
  top: Int,
  start: Int,
  end: Int,
) {
  require every x in start..end {
    every y in top..top + font.height {
      (any rival in rivals { frame.is_drawn_at(font, rival, x, y) })
        == (any other in others { frame.is_drawn_at(font, other, x, y) })
    }
  }

  claim group_lead(board, font, letters, rivals, top, start, end)
    == group_lead(board, font, letters, others, top, start, end)

  prove every x in start..end {
    column_lead(board, font, letters, rivals, top, x)
      == column_lead(board, font, letters, others, top, x)
  }
}
