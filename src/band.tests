import random
import ./helpers { board_of, kept_to, random_board, random_font, symbols_in, tiny_font }

fn band_of(rows: Str, letter: Char, top: Int = 0) -> Band {
  worn = board_of(rows)
  Band.new(worn, Kit.new(tiny_font(), symbols_in("{letter}"), worn.width), top)
}

test "a letter pays for wrong lamps, but not for a stuck-on lamp that it hides" {
  // An O is one lamp from a C anyway, so it has no lead to lose.
  expect band_of("..... .*... ....x", 'O').letters == [[10, 0, 10]]
}

test "a letter pays for the lead that it loses" {
  // A T is 2 lamps from an I, and ties with it if one end of its bar is dead.
  expect band_of("x... .... ....", 'T').letters == [[10 + (60 / 1 - 60 / 2) + cost.unreadable, 0]]
}

test "a stuck-on lamp counts in the rows next to the band, and no further" {
  band = band_of("*.... .*... ..... ..... ..... ..*.x ...*.", 'I', 2)
  expect band.letters == [[0, 10, 10, 0, 0]]
  expect band.gaps[1] == [0, 10, 10, 0, 0]
}

test "a gap pays once for each stray lamp and each phantom in it" {
  dot = 10 + cost.unreadable
  expect band_of("*.... ..... ...*.", 'I').gaps
    == [[0, 0, 0, 0, 0, 0], [10, 0, 0, dot, 0], [10, 0, dot, dot], [10, dot, dot], [10 + dot, dot]]
}

test "a margin pays for stray lamps only in the message's columns, but for phantoms anywhere" {
  kit = Kit.new(tiny_font(), symbols_in("I"), 7)
  (rows, paid) = each(("*.*.*.* ....... .......", 10), ("....... ....... *.....*", cost.unreadable))

  margins = Band.new(kept_to(board_of(rows), 2, 5), kit, 0).margins
  expect margins.before[3] == paid and margins.after[4] == paid
}

test "a letter or a gap that's wider than the board has no costs" {
  band = band_of(".. .. ..", 'O')
  expect band.letters[0].is_empty() and band.gaps.size == 3
}

test "refreshing near a repair gives the same band as starting again" (seed: u64) {
  var rng = random.new(seed)
  kit = Kit.new(random_font(edit rng, "AABCD", 5, 3), symbols_in("AABA"), 20)
  var worn = random_board(edit rng, 20, 5, 50)
  band = Band.new(worn, kit, 1)
  spot = board.Spot { x: rng.below(20), y: rng.below(5) }
  worn.repair(spot)
  expect band.refreshed(worn, kit, 1, spot.x, spot.x + 1) == Band.new(worn, kit, 1)
}
