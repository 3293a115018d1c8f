import random
import ./helpers {
  board_of, flat_frame, kept_to, message_of, random_board, random_font, tiny_font,
  with_dead_columns,
}

fn page_for(message: Str, board: Board) -> Page {
  Page.new(board, [tiny_font()], 0, message_of(message))
}

// Returns the best layout's frame, with a space after each row.
fn lay_out(message: Str, board: Board) -> Text {
  [letters] = page_for(message, board).best_layout().phases else panic("there's one phase")
  flat_frame(board, letters, message)
}

fn least_cost(message: Str, board: Board) -> Cost { page_for(message, board).least_cost() }

test "lines are centered, with the usual gap if there's room" {
  expect lay_out("I I", Board.healthy(1, 10)) == ". # # # . . # # # . "
  expect lay_out("I I", Board.healthy(1, 7)) == "# # # . # # # "
}

test "lines move apart around dead rows" {
  expect lay_out("I I", board_of(". . . x x x . . . .")) == "# # # . . . # # # . "
}

test "the break moves to keep a letter off a fault" {
  expect lay_out("I I I", board_of("..... ..... ..... ..... x.... x.... x...."))
    == "#...# #...# #...# ..... ..#.. ..#.. ..#.. "
  expect lay_out("I I I", board_of("x.... x.... x.... ..... ..... ..... ....."))
    == "..#.. ..#.. ..#.. ..... #...# #...# #...# "
}

test "a tie or a phrase holds the break where it is, whatever the faults" {
  worn = board_of("..... ..... ..... ..... x.... ..... .....")
  expect lay_out("I I I", worn) == "#...# #...# #...# ..... ..#.. ..#.. ..#.. "
  expect least_cost(each("I I~I", "I|I I"), worn) >= cost.unreadable
  expect lay_out(each("I I~I", "I|I I"), Board.healthy(5, 7))
    == "..#.. ..#.. ..#.. ..... #...# #...# #...# "
}

test "a message that doesn't fit has no page, and one that's spoiled is only unreadable" {
  expect page_for("O", Board.healthy(2, 3)) fails :too_long
  expect page_for("O", Board.healthy(3, 2)) fails :too_long
  expect page_for("O O", Board.healthy(8, 6)) fails :too_long
  expect least_cost("O", board_of("... ..x ...")) == cost.unreadable + cost.wrong_lamp
}

test "lines are broken to fit the message's columns, centered in them and priced by them" {
  expect lay_out("I I", kept_to(Board.healthy(9, 7), 5, 8))
    == "......#.. ......#.. ......#.. ......... ......#.. ......#.. ......#.. "
  expect least_cost("I", kept_to(Board.healthy(9, 3), 5, 8)) == 20 * 2 * 2 / 9
  expect page_for("O", kept_to(Board.healthy(9, 3), 5, 7)) fails :too_long
}

test "a ceiling changes no cost that's under it, and brings none under it" (seed: u64) {
  set_time_limit(120s)
  var rng = random.new(seed)
  font = random_font(edit rng, "AABC", 7, 3 + rng.below(3))
  worn = with_dead_columns(edit rng, random_board(edit rng, 24, 7, rng.below(20)))
  (fonts, index, message) = ([font, font], each(0, 1), message_of("ABA"))
  page = Page.new(worn, fonts, index, message) catch _ { return }
  first = rng.below(20)
  stretch = Stretch { y: rng.below(7), first, end: first + 1 + rng.below(4) }
  var repaired = copy worn
  repaired.rows[stretch.y][first..stretch.end].fill(:working)

  exact = Page.new(repaired, fonts, index, message).least_cost()
  for ceiling in [exact / 2, exact, exact + 1, cost.unreadable] {
    found = page.cost_after_repair(repaired, stretch, :exact, ceiling)
    expect min(found, ceiling) == min(exact, ceiling)
  }
}
