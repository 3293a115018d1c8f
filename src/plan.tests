// plan_every_layout.tests and plan_slow_search.tests compare a plan with slow models.
import random
import ./board { Columns }
import ./built_in
import ./frame { Placed }
import ./helpers {
  board_of, disguising, random_board, random_font, roomy_font, tiny_font, with_random_gaps,
  message_of, kept_to, with_random_columns, verdict,
}
import ./penalty
import ./rules

fn renamed(name: Str) -> Font { Font { ..tiny_font(), name } }

// Its H is the same as two I's that are one column apart.
fn barless_font() -> Font {
  rows = List.filled(3, List.filled_by(3, x => x != 1))
  h = font.Shape { letter: 'H', is_alternate: false, width: 3, rows }
  Font { ..tiny_font(), shapes: tiny_font().shapes + [h] }
}

fn obstacle_to(message: Str, rows: Str) -> Obstacle? {
  _ = Plan.new(board_of(rows), [barless_font()], message_of(message)) catch e {
    return e.obstacles[0]
  }

  none
}

// Takes the board's other columns away, as a technician had to.
fn cropped(board: Board) -> Board {
  Columns { first, end } = board.columns
  rows = board.rows.map(row => copy row[first..end])
  Board { width: end - first, rows, columns: Columns.all(end - first) }
}

// Choosing a font.

test "the first font is used unless a later one is much better" {
  slim = Font { ..renamed("slim"), shapes: tiny_font().shapes.filter(shape => shape.width < 3) }
  wide = Font { ..renamed("wide"), shapes: tiny_font().shapes.filter(shape => shape.width == 3) }
  font_on = each(("... ... ...", "wide"), ("... ... .*.", "wide"), (".** ... ...", "slim"))
  plan = Plan.new(board_of(font_on.0), [wide, slim], message_of("L"))
  expect plan.best_layout().map(layout => plan.fonts[layout.font].name) == font_on.1
}

test "a later font is used where the first would show LEFT LANE CL OSED" {
  var worn = Board.healthy(96, 7)
  for edit row in worn.rows { row[64..68].fill(:dead) }
  outcome = Plan.new(worn, built_in.fonts(), message_of("LEFT LANE CLOSED")).outcome()
  expect outcome.layout?.font == 1 and outcome.cost == 76
}

test "each font's obstacle is named" {
  [c, o, ..] = tiny_font().shapes else panic("the font begins with C and O")
  lacking = Font { ..tiny_font(), shapes: [c] }
  spaced = Font { ..tiny_font(), letter_gap: font.Gap { least: 2, usual: 2, most: 2 } }
  twins = Font { ..tiny_font(), shapes: [o, font.Shape { ..o, letter: '0' }] }
  _ = Plan.new(Board.healthy(7, 3), [lacking, spaced, twins], message_of("OO")) catch e {
    expect e.obstacles == [:missing_letter('O'), :too_long, :twin_letter('O')]
    return
  }

  panic("no font can show that")
}

test obstacle_to {
  "H", "..... ..... ....."   => :one_like_two
  "H", ".. .. .."            => :too_long
  "HX", "..... ..... ....."  => :missing_letter('X')
  "II", "... ... ..."        => :one_like_two
  "II", "x*. ... ..."        => :one_like_two
  "II", ".... .... ...."     => none
  "II", "xxxx xxxx xxxx"     => none
  "II", ".. .. .."           => :too_long
  "II II", "... ... ..."     => :too_long
  "IIX", "... ... ..."       => :missing_letter('X')
  "I I", ". . . . . . ."     => none
  "I~I", ". . . . . . ."     => :too_long
  "I~I", "..... ..... ....." => none
  "I|I", "..... ..... ....." => :too_long
  "H|I", "..... ..... ....." => :too_long
}

// What may be shown.

test "a T isn't shown where the faults make it an F that's a column to its right" {
  // STOP fits only one way, and its T is in columns 5 to 7.
  var worn = Board.healthy(17, 7)
  narrow = built_in.fonts()[1]
  expect verdict(worn, narrow, "STOP") == :shown
  worn.rows[0][5] = :dead
  worn.rows[0][8] = :stuck_on
  worn.rows[3][7] = :stuck_on
  expect verdict(worn, narrow, "STOP") == :refused_for_faults
}

test "two letters are never shown as exactly one, nor one as two" (seed: u64) {
  var rng = random.new(seed)
  font = with_random_gaps(edit rng, random_font(edit rng, "ABC", 3, 4 + rng.below(6)))
  gap = font.letter_gap.least + rng.below(font.letter_gap.most - font.letter_gap.least + 1)
  two: List<Placed> = [
    Placed { shape: 0, left: 0, top: 0 },
    Placed { shape: 1, left: font.shapes[0].width + gap, top: 0 },
  ]

  // The W is AB with one more lamp, which is in the gap.
  width = two[1].right(font)
  var rows = frame.draw(Board.healthy(width, font.height), font, two)
  rows[rng.below(font.height)][two[1].left - 1 - rng.below(gap)] = true
  joined = font.Shape { letter: 'W', is_alternate: false, width, rows }
  with_w = Font { ..font, shapes: font.shapes + [joined] }
  one: List<Placed> = [Placed { shape: 3, left: 0, top: 0 }]

  for (word, drawn, seen) in [("AB", two, one), ("W", one, two)] {
    plan = Plan.new(disguising(width, with_w, drawn, seen), [with_w], message_of(word)) catch _ {
      continue
    }

    expect plan.best_layout()?.phases != [drawn]
  }
}

test "a line keeps a usual word gap away from a stuck dot" {
  width = each(9, 10)
  var worn = Board.healthy(width, 3)

  // The I can't hide the dot, since every lamp above it is dead.
  column = if each(true, false) { 0 } else { width - 1 }
  for y, lamp in [board.Lamp.dead, :dead, :stuck_on] { worn.rows[y][column] = lamp }
  expect verdict(worn, roomy_font(), "I") == if width == 10 { :shown } else { :refused_for_faults }
}

test "a stuck-on character may not join a word, even if it reaches past the margin" {
  dash = font.Shape {
    letter: '-',
    is_alternate: false,
    width: 3,
    rows: [[false, false, false], [true, true, true], [false, false, false]],
  }

  with_dash = Font { ..tiny_font(), shapes: tiny_font().shapes + [dash] }
  rows = each("xxx..... ***..... xxx.....", ".....xxx .....*** .....xxx")
  expect verdict(board_of(rows), with_dash, "O") == :refused_for_faults
  expect verdict(board_of(rows.replace("*", "x")), with_dash, "O") == :shown
}

test "two lines need the least line gap between them" {
  expect verdict(Board.healthy(1, 11), roomy_font(), "I I") == :shown
  expect verdict(Board.healthy(1, 10), roomy_font(), "I I") == :hopeless
  expect verdict(board_of("x x . . . . . . . . ."), roomy_font(), "I I") == :refused_for_faults
}

test "on a real board with the built-in fonts, whatever is shown follows the rules" (seed: u64) {
  set_time_limit(120s)
  var rng = random.new(seed)
  board = random_board(edit rng, 60, 18, rng.below(20))
  message =
    message_of(["ROAD WORK AHEAD", "EXIT 1.5 MILES", "FOG", "I-90 SHUT 10:45"][rng.below(4)])
  fonts = built_in.fonts()
  plan = Plan.new(board, fonts, message)
  best = plan.best_layout() else return
  expect rules.shows_message(board, fonts[best.font], best.phases, message)
  expect penalty.total(board, fonts, best) == plan.least_cost()
}

// The message's columns.

test "stuck-on lamps outside the columns may not add a character, or spoil a letter" {
  (rows, message, end) = each(
    ("*.... *.... *....", "O", 4),
    ("....* ....* ....*", "O", 4),
    ("*.*.. ..... .....", "I", 2),
  )

  expect verdict(kept_to(board_of(rows), 1, end), tiny_font(), message) == :refused_for_faults
  expect verdict(kept_to(board_of(rows.replace("*", "x")), 1, end), tiny_font(), message) == :shown
}

test "a letter pays for the lead that lamps outside the columns take, but not for the lamps" {
  // An I is 3 lamps from a blank. It's 5 from an O, and two of those are stuck on.
  font = Font {
    ..tiny_font(),
    shapes: tiny_font().shapes.filter(shape => shape.letter is 'I' | 'O'),
  }

  worn = kept_to(board_of(each("**... ..... .....", "...** ..... .....")), 2, 3)
  expect Plan.new(worn, [font], message_of("I")).least_cost() == 60 / 1 - 60 / 3
}

test "with no lamp stuck on outside the columns, it's as if the board were that wide" (seed: u64) {
  set_time_limit(120s)
  var rng = random.new(seed)
  fonts = [random_font(edit rng, "AABC", 4, 4), random_font(edit rng, "ABBC", 3, 3)]
  whole = random_board(edit rng, 6 + rng.below(30), 3 + rng.below(12), rng.below(20))
  var board = with_random_columns(edit rng, whole)
  for edit row in board.rows {
    for x in 0..row.size {
      if row[x] is :stuck_on and not board.columns.has(x) { row[x] = :dead }
    }
  }

  message = message_of(["AB", "A BC B", "A~B|C", "AB||C A"][rng.below(4)], 2)
  var expected = Plan.new(cropped(board), fonts, message).outcome() catch reasons {
    _ = Plan.new(board, fonts, message) catch found {
      expect found == reasons
      return
    }

    panic("it has no more room than the narrow board")
  }

  if edit expected.layout is some(layout) {
    for edit letters in layout.phases {
      for edit letter in letters { letter.left += board.columns.first }
    }
  }

  expect Plan.new(board, fonts, message).outcome() == expected
}
