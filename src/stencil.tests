import random
import ./built_in
import ./frame { Placed }
import ./helpers {
  board_of, disguising, random_board, random_font, tiny_font, wide_font, with_dead_columns,
}
import ./rules

// A reading, with the dead and the stuck-on lamps under the letter's strokes.
data Seen { darkened: Int, hidden: Int, reading: Reading }

fn slide_across(stencil: Stencil, font: Font, board: Board, top: Int) -> List<Seen> {
  var found = List<Seen>()
  strip = Strip.new(board, top, font.height, widest(font))
  stencil.slide(strip, 0, board.width - stencil.width + 1, (_, damage) => {
    reading = stencil.read(damage)
    found.push(Seen { darkened: damage.darkened, hidden: damage.hidden, reading })
  })

  found
}

fn readings(stencil: Stencil, font: Font, board: Board, top: Int) -> List<Reading> {
  slide_across(stencil, font, board, top).map(seen => seen.reading)
}

test "an O becomes a C where a dead lamp opens its right side" {
  [o] = stencils(tiny_font(), Set.of(['O'])) else panic("there's one O")
  as_o = Reading { lead: 1, closest: 0, split: none, shortfall: Shortfall {} }
  as_c = Reading { ..as_o, lead: -1, shortfall: Shortfall { to_read_as_intended: 1 } }
  expect slide_across(o, tiny_font(), board_of("...*. ..x.. ....."), 0) == [
    Seen { darkened: 1, hidden: 0, reading: as_c },
    Seen { darkened: 0, hidden: 1, reading: as_o },
    Seen { darkened: 1, hidden: 1, reading: as_o },
  ]
}

fn expect_plain_answers(font: Font, letters: Str, board: Board, top: Int) {
  for stencil in stencils(font, Set.of(letters.char_list())) {
    found = readings(stencil, font, board, top)
    expect found.size == max(board.width - stencil.width + 1, 0)
    for left, reading in found {
      letter = Placed { shape: stencil.shape, left, top }
      Reading { lead, split, shortfall, .. } = reading
      reads_as_intended = rules.reads_as_intended(board, font, letter)
      expect (lead > 0) == reads_as_intended
      expect (shortfall.to_read_as_intended == 0) == reads_as_intended
      expect (shortfall.to_stay_whole == 0) == rules.stays_whole(board, font, letter)
      expect (split is none) == rules.reads_as_one(board, font, letter)
      expect (shortfall.to_read_as_one == 0) == (split is none)
      expect (shortfall.to_be_mostly_right == 0) == rules.is_mostly_right(board, font, letter)
    }
  }
}

// The largest of these windows take seven words.
test "packed letters are misread just where the plain rules say" (seed: u64) {
  var rng = random.new(seed)
  font = random_font(edit rng, "AABCD", 1 + rng.below(12), 1 + rng.below(12))
  board = random_board(edit rng, 1 + rng.below(16), font.height + 1, rng.below(100))
  expect_plain_answers(font, "AB", board, rng.below(2))
}

test "packed letters match the plain rules where dead columns could cut them" (seed: u64) {
  var rng = random.new(seed)
  font = wide_font(edit rng, "AABC")
  board = with_dead_columns(edit rng, random_board(edit rng, 20, font.height, 10))
  expect_plain_answers(font, "AB", board, 0)
}

test "packed letters match the plain rules in the built-in fonts" {
  var rng = random.new(1)
  font = built_in.fonts()[each(0..3)]
  expect_plain_answers(font, "EIMO1.", random_board(edit rng, 30, 7, 15), 0)
}

test "a letter is misread if the faults make it exactly another, anywhere" (seed: u64) {
  var rng = random.new(seed)
  font = random_font(edit rng, "AB", 6, 1 + rng.below(7))
  [stencil] = stencils(font, Set.of(['A'])) else panic("there's one A")
  letter = Placed { shape: 0, left: 12, top: 0 }
  for left in 0..=24 {
    board = disguising(30, font, [letter], [Placed { shape: 1, left, top: 0 }])
    expect not rules.reads_as_intended(board, font, letter)
    expect readings(stencil, font, board, 0)[12].lead <= 0
  }
}

test "no built-in shape is misread on a healthy board" {
  for font in built_in.fonts() {
    for stencil in stencils(font, Set.of(font.shapes.map(shape => shape.letter))) {
      expect stencil.healthy_lead() > 0 and not stencil.is_drawn_like_two()
    }
  }
}

test "a phantom shows once half of its lamps are stuck on" {
  strip = Strip.new(board_of(".** ..* ..."), 0, 3, 3)
  [dot, stroke, ..] = phantoms(tiny_font()) else panic("there are more phantoms than that")
  expect [0, 1, 2].map(left => stroke.shortfall(strip, left)) == [0, 0, 1]
  expect [0, 1, 2].map(left => dot.shortfall(strip, left)) == [0, 0, 0]
}
