import ./helpers { board_of, symbols_in, tiny_font }

test "each of several phases has a heading, and the font and the penalty come once" {
  (c, i) = (Placed { shape: 0, left: 0, top: 0 }, Placed { shape: 2, left: 1, top: 0 })
  expect layout_sheet(board_of("x.. ... ..."), tiny_font(), [[c], [i]], symbols_in("C|I"), 7) == """
    Phase 1 of 2
    .##
    #..
    ###

    Row 1, column 1: C

    Phase 2 of 2
    .#.
    .#.
    .#.

    Row 1, column 2: I

    Font: tiny
    Penalty: 7

    """
}
