import random
import ./built_in
import ./frame { Placed }
import ./helpers {
  board_of, disguising, random_board, random_font, tiny_font, wide_font, with_dead_columns,
}
import ./rules

fn readings(stencil: Stencil, font: Font, board: Board, top: Int) -> List<Reading> {
  var found = List<Reading>()
  strip = Strip.new(board, top, font.height, widest(font))
  stencil.slide(strip, 0, board.width - stencil.width + 1, cost.impossible, (_, reading) => {
    found.push(reading)
  })

  found
}

test "an O becomes a C where a dead lamp opens its right side" {
  [o] = stencils(tiny_font(), Set.of(['O'])) else panic("there's one O")
  expect readings(o, tiny_font(), board_of("...*. ..x.. ....."), 0) == [
    Reading { lead: -1, closest: 0, shortfall: 1, darkened: 1, hidden: 0 },
    Reading { lead: 1, closest: 0, shortfall: 0, darkened: 0, hidden: 1 },
    Reading { lead: 1, closest: 0, shortfall: 0, darkened: 1, hidden: 1 },
  ]
}

fn expect_plain_answers(font: Font, letters: Str, board: Board, top: Int) {
  for stencil in stencils(font, Set.of(letters.char_list())) {
    found = readings(stencil, font, board, top)
    expect found.size == max(board.width - stencil.width + 1, 0)
    for left, reading in found {
      letter = Placed { shape: stencil.shape, left, top }
      is_legible = rules.is_legible(board, font, letter)
      expect (reading.lead > 0) == is_legible and (reading.shortfall == 0) == is_legible
      expect (reading.split is none) == rules.reads_as_one(board, font, letter)
      expect (reading.excess == 0) == rules.is_mostly_right(board, font, letter)
      expect (reading.cuts == 0) == rules.stays_whole(board, font, letter)
    }
  }
}

// The largest of these windows take seven words.
test "packed letters are legible just where the plain rule says" (seed: u64) {
  var rng = random.new(seed)
  font = random_font(edit rng, "AABCD", 1 + rng.below(12), 1 + rng.below(12))
  board = random_board(edit rng, 1 + rng.below(16), font.height + 1, rng.below(100))
  expect_plain_answers(font, "AB", board, rng.below(2))
}

test "and where dead columns could cut them" (seed: u64) {
  var rng = random.new(seed)
  font = wide_font(edit rng, "AABC")
  board = with_dead_columns(edit rng, random_board(edit rng, 20, font.height, 10))
  expect_plain_answers(font, "AB", board, 0)
}

test "so are the built-in letters" {
  var rng = random.new(1)
  font = built_in.fonts()[each(0..3)]
  expect_plain_answers(font, "EIMO1.", random_board(edit rng, 30, 7, 15), 0)
}

test "no letter is legible if the faults make it exactly another, anywhere" (seed: u64) {
  var rng = random.new(seed)
  font = random_font(edit rng, "AB", 6, 1 + rng.below(7))
  [stencil] = stencils(font, Set.of(['A'])) else panic("there's one A")
  letter = Placed { shape: 0, left: 12, top: 0 }
  for left in 0..=24 {
    board = disguising(30, font, [letter], [Placed { shape: 1, left, top: 0 }])
    expect not rules.is_legible(board, font, letter)
    expect readings(stencil, font, board, 0)[12].lead <= 0
  }
}

test "every built-in shape is legible where all the lamps work" {
  for font in built_in.fonts() {
    for stencil in stencils(font, Set.of(font.shapes.map(shape => shape.letter))) {
      expect stencil.healthy_lead() > 0 and not stencil.is_drawn_like_two()
    }
  }
}

test "a mark shows once half of its lamps are stuck on" {
  strip = Strip.new(board_of(".** ..* ..."), 0, 3, 3)
  [dot, stroke, ..] = marks(tiny_font()) else panic("there are more marks than that")
  expect [0, 1, 2].map(left => stroke.shortfall(strip, left)) == [0, 0, 1]
  expect [0, 1, 2].map(left => dot.shortfall(strip, left)) == [0, 0, 0]
}
