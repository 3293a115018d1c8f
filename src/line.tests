import ./board { Board }
import ./helpers { board_of, flat_frame, symbols_in, tiny_font }

// Sets all of the words on one line, and returns the frame with a space after each row.
fn set_line(message: Str, rows: Str) -> Text {
  board = board_of(rows)
  setter = Setter.new(tiny_font(), symbols_in(message), board)
  letters = setter.place(Band.new(board, setter.kit, 0), 0, 0, message.words().count())
  flat_frame(board, letters, message)
}

test "on a healthy board a line is centered, with its usual shapes and gaps" {
  expect set_line("IL I", "........... ........... ...........")
    == ".#.#.....#. .#.#.....#. .#.###...#. "
}

test "a line moves to keep a letter from being misread" {
  expect set_line("O", "..... ...x. .....") == "###.. #.#.. ###.. "
}

test "a gap widens to step over a dead column" {
  expect set_line("OO", "...xx... ...xx... ...xx...") == "###..### #.#..#.# ###..### "
}

test "an alternate shape is used to fit, or to dodge a fault" {
  expect set_line("LI", ".... .... ....") == "#..# #..# ##.# "
  expect set_line("L", "... ... x..") == ".#. .#. .## "
}

test "a stuck-on column is hidden in a stroke" {
  expect set_line("T", "....*.. ....*.. ....*..") == "...###. ....#.. ....#.. "
}

test "only the runs of words that fit have costs" {
  setter = Setter.new(tiny_font(), symbols_in("I T OOO I"), Board.healthy(7, 3))
  costs = setter.line_costs(Band.new(Board.healthy(7, 3), setter.kit, 0))
  expect costs.map(runs => runs.size) == [2, 1, 0, 1]
  expect costs[0] == [20 * 6 * 6 / 49, 0]
}
