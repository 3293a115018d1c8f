import random
import ./built_in
import ./helpers {
  board_of, kept_to, random_board, random_font, tiny_font, with_random_gaps, message_of,
  with_random_columns, verdict,
}

fn is_refusable(message: Str, rows: Str) -> Bool {
  is_justified(board_of(rows), tiny_font(), message_of(message))
}

test is_refusable {
  "O", "... ... ..."     => false
  "O", "... ..x ..."     => true
  "O", ".... ..x. ...."  => false
  "O", ".. .. .."        => true
  "O", "... ..."         => true
  "X", "... ... ..."     => true
  "I", "x. x. *."        => true
  "I I", ". . . . . . ." => false
  "II", ". . . . . . ."  => true
}

fn is_refusable_in(typed: Str, limit: message.PhaseCount, rows: Str) -> Bool {
  is_justified(board_of(rows), tiny_font(), message_of(typed, limit))
}

test is_refusable_in {
  "O|C", 1, "... ... ..."        => true
  "O|C", 2, "... ... ..."        => false
  "O C", 2, "... ... ..."        => true
  "O|C|O", 2, "... ... ..."      => true
  "O|C|O", 3, "... ... ..."      => false
  "C|O", 3, "... ..x ..."        => true
  "O|C", 3, "... ..x ..."        => true
  "I|I", 1, "..... ..... ....."  => true
  "I|I|I I", 2, ". . . . . . ."  => false
  "I|I I|I", 2, ". . . . . . ."  => true
  "I||I", 2, ". . ."             => false
  "I||I|I|I", 2, ". . . . . . ." => true
  "I|I~I", 3, ". . . . . . ."    => true
}

fn is_refusable_within(message: Str, first: Size, end: Size, rows: Str) -> Bool {
  is_justified(kept_to(board_of(rows), first, end), tiny_font(), message_of(message))
}

test is_refusable_within {
  "O", 1, 4, "..... ..... ....." => false
  "O", 1, 3, "..... ..... ....." => true
  "O", 3, 5, "..... ..... ....." => true
  "O", 1, 4, "..... ...x. ....." => true
  "O", 0, 4, "..... ...x. ....." => false
  "O", 1, 5, "..... ...x. ....." => false
  "O", 1, 4, "*.... *.... *...." => true
  "O", 1, 4, "....* ....* ....*" => true
  "I", 1, 2, "*.* ... ..."       => true
}

// Lamps fail one batch after another, so that the two searches are compared on both sides of the
// point where the message is lost.
fn expect_same_refusals(edit rng: random.Rng, font: Font, message: Str, take worn: Board) {
  loop {
    is_refused = verdict(worn, font, message) is not :shown
    expect is_justified(worn, font, message_of(message)) == is_refused
    if is_refused { return }
    for y, row in random_board(edit rng, worn.width, worn.height(), 6).rows {
      for x, lamp in row {
        if lamp is not :working { worn.rows[y][x] = lamp }
      }
    }
  }
}

test "the search refuses just when it has to, with the built-in fonts" (seed: u64) {
  set_time_limit(120s)
  var rng = random.new(seed)
  font = built_in.fonts()[rng.below(3)]
  message = ["ROAD WORK AHEAD", "EXIT 1.5 MILES", "FOG", "I-90 SHUT 10:45"][rng.below(4)]
  board = Board.healthy(30 + rng.below(40), 15 + rng.below(13))
  expect_same_refusals(edit rng, font, message, board)
}

test "the search refuses just when it has to, with random fonts and columns" (seed: u64) {
  set_time_limit(120s)
  var rng = random.new(seed)
  font =
    with_random_gaps(edit rng, random_font(edit rng, "AABBCD", 2 + rng.below(9), 2 + rng.below(9)))
  message = ["ABC", "A B C D", "AB CD A", "DAB C CAB"][rng.below(4)]
  board = Board.healthy(20 + rng.below(30), font.height + rng.below(25))
  expect_same_refusals(edit rng, font, message, board)
  expect_same_refusals(edit rng, font, message, with_random_columns(edit rng, board))
}
