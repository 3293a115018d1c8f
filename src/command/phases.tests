// Ties, phrases and phases (rules 8 and 9).
import server/scenarios { CommandResult, run_command }
import ../main { bad_input, expect_on, expect_on_healthy, refused, refused_until, with_files }

test "two marks with no word between are bad input" with scenarios {
  expected = bad_input("the marks | and | have no word between them")
  expect_on_healthy(24, 15, "FOG '|' '|' ICE", expected)
}

test "the limit on phases has to be from 1 to 3, and enough for the marks" with scenarios {
  with_files(() => {
    expect run_command("hi.map HI --phases {each("0", "4", "-1", "two")}").exit_code == 2
    expect run_command("hi.map 'H||I' --phases 1")
      == bad_input("the || marks make 2 phases, but the limit is 1")
    expect run_command("hi.map 'H||I||H||I'")
      == bad_input("the || marks make 4 phases, but the limit is 3")
  })
}

test "tied words that are too long for a line don't fit" with scenarios {
  reasons = ["standard", "narrow", "small"].map(name => "font {name} doesn't fit the board")
  expect_on_healthy(22, 15, "EXIT '~' 14 --phases 2", refused(reasons.join("; ")))
}

test "a phrase begins a new line, and a tie is listed as a space" with scenarios {
  expect_on_healthy(72, 27, "'CRASH AT EXIT~5 | 20 MIN DELAY' --phases 2 -r 0", CommandResult {
    stdout: """
      ..............###..####...###...###..#...#......###..#####..............
      .............#...#.#...#.#...#.#...#.#...#.....#...#...#................
      .............#.....#...#.#...#.#.....#...#.....#...#...#................
      .............#.....####..#####..###..#####.....#####...#................
      .............#.....#.#...#...#.....#.#...#.....#...#...#................
      .............#...#.#..#..#...#.#...#.#...#.....#...#...#................
      ..............###..#...#.#...#..###..#...#.....#...#...#................
      ........................................................................
      ........................................................................
      ........................................................................
      ....................#####.#...#.###.#####.....#####.....................
      ....................#.....#...#..#....#.......#.........................
      ....................#......#.#...#....#.......####......................
      ....................####....#....#....#...........#.....................
      ....................#......#.#...#....#...........#.....................
      ....................#.....#...#..#....#.......#...#.....................
      ....................#####.#...#.###...#........###......................
      ........................................................................
      ........................................................................
      ........................................................................
      .....###...##......#...#.###.#...#.....####..#####.#......###..#...#....
      ....#...#.#..#.....##.##..#..#...#.....#...#.#.....#.....#...#.#...#....
      ........#.#..#.....#.#.#..#..##..#.....#...#.#.....#.....#...#..#.#.....
      .......#..#..#.....#.#.#..#..#.#.#.....#...#.####..#.....#####...#......
      ......#...#..#.....#...#..#..#..##.....#...#.#.....#.....#...#...#......
      .....#....#..#.....#...#..#..#...#.....#...#.#.....#.....#...#...#......
      ....#####..##......#...#.###.#...#.....####..#####.#####.#...#...#......

      Font: standard
      Row 1, column 14: CRASH AT
      Row 11, column 21: EXIT 5
      Row 21, column 5: 20 MIN DELAY
      Penalty: 8

      """,
  })
}

test "a message without marks has one phase, however many are allowed" with scenarios {
  with_files(() => {
    typed = each("hi.map HI", "hi.map HI HI HI")
    expect run_command("{typed} --phases 3") == run_command(typed)
  })
}

test "a message that outgrows a worn board takes two phases, not a smaller font" with scenarios {
  var rows: [Str; 27] = ["................................................"; 27]
  for y in 18..27 { rows[y] = "............xxxxxxxxxxxx........................" }
  expect_on(rows, "'BRIDGE CLOSED | USE EXIT~14' --phases 2 -r 0", CommandResult {
    stdout: """
      Phase 1 of 2
      ................................................
      ................................................
      ................................................
      .......####..####..###.####...###..#####........
      .......#...#.#...#..#..#...#.#...#.#............
      .......#...#.#...#..#..#...#.#.....#............
      .......####..####...#..#...#.#.###.####.........
      .......#...#.#.#....#..#...#.#...#.#............
      .......#...#.#..#...#..#...#.#...#.#............
      .......####..#...#.###.####...###..#####........
      ................................................
      .......###..#......###...###..#####.####........
      ......#...#.#.....#...#.#...#.#.....#...#.......
      ......#.....#.....#...#.#.....#.....#...#.......
      ......#.....#.....#...#..###..####..#...#.......
      ......#.....#.....#...#.....#.#.....#...#.......
      ......#...#.#.....#...#.#...#.#.....#...#.......
      .......###..#####..###...###..#####.####........
      ................................................
      ................................................
      ................................................
      ................................................
      ................................................
      ................................................
      ................................................
      ................................................
      ................................................

      Row 4, column 8: BRIDGE
      Row 12, column 7: CLOSED

      Phase 2 of 2
      ................................................
      ................................................
      ................................................
      ...............#...#..###..#####................
      ...............#...#.#...#.#....................
      ...............#...#.#.....#....................
      ...............#...#..###..####.................
      ...............#...#.....#.#....................
      ...............#...#.#...#.#....................
      ................###...###..#####................
      ................................................
      ......#####.#...#.###.#####......#.....#........
      ......#.....#...#..#....#.......##....##........
      ......#......#.#...#....#........#...#.#........
      ......####....#....#....#........#..#..#........
      ......#......#.#...#....#........#..#####.......
      ......#.....#...#..#....#........#.....#........
      ......#####.#...#.###...#.......###....#........
      ................................................
      ................................................
      ................................................
      ................................................
      ................................................
      ................................................
      ................................................
      ................................................
      ................................................

      Row 4, column 16: USE
      Row 12, column 7: EXIT 14

      Font: standard
      Penalty: 135

      """,
  })
}

test "all phases are in one font, which is paid for once" with scenarios {
  expect_on_healthy(26, 7, "FOG '|' 'ICE||DETOUR' --phases 3 -r 0", CommandResult {
    stdout: """
      Phase 1 of 3
      ......####..##...##.......
      ......#....#..#.#..#......
      ......#....#..#.#.........
      ......###..#..#.#.##......
      ......#....#..#.#..#......
      ......#....#..#.#..#......
      ......#.....##...###......

      Row 1, column 7: FOG

      Phase 2 of 3
      ......###..##..####.......
      .......#..#..#.#..........
      .......#..#....#..........
      .......#..#....###........
      .......#..#....#..........
      .......#..#..#.#..........
      ......###..##..####.......

      Row 1, column 7: ICE

      Phase 3 of 3
      ###..###.###..##..#.#.###.
      #..#.#....#..#..#.#.#.#..#
      #..#.#....#..#..#.#.#.#..#
      #..#.##...#..#..#.#.#.###.
      #..#.#....#..#..#.#.#.#.#.
      #..#.#....#..#..#.#.#.#..#
      ###..###..#...##..###.#..#

      Row 1, column 1: DETOUR

      Font: narrow
      Penalty: 277

      """,
  })
}

test "an escaped bar is drawn, and a tie goes to the fuller first phase" with scenarios {
  expect_on_healthy(13, 7, `'C\|O | LOT | C\|O' -f barred.font --phases 2 -r 0`, CommandResult {
    stdout: """
      Phase 1 of 2
      ..###.#.###..
      ..#...#.#.#..
      ..###.#.###..
      .............
      .#...###.###.
      .#...#.#..#..
      .###.###..#..

      Row 1, column 3: C|O
      Row 5, column 2: LOT

      Phase 2 of 2
      .............
      .............
      ..###.#.###..
      ..#...#.#.#..
      ..###.#.###..
      .............
      .............

      Row 3, column 3: C|O

      Font: barred
      Penalty: 102

      """,
  })
}

test "there's one repair list, with the lamps that any phase leaves stray" with scenarios {
  rows: List<Str> = [
    "...............*................................",
    "...............................x................",
    "................................................",
    "......*.........................................",
    "................................................",
    "................................................",
    "...............................................*",
  ]

  expect_on(rows, "'DETOUR || FOG' -r 5", CommandResult {
    stdout: """
      Phase 1 of 2
      ......####..#####.#####..###..#...#.####........
      ......#...#.#.......#...#...#.#...#.#...#.......
      ......#...#.#.......#...#...#.#...#.#...#.......
      ......#...#.####....#...#...#.#...#.####........
      ......#...#.#.......#...#...#.#...#.#.#.........
      ......#...#.#.......#...#...#.#...#.#..#........
      ......####..#####...#....###...###..#...#......#

      Row 1, column 7: DETOUR

      Phase 2 of 2
      ..............#####..###...###..................
      ..............#.....#...#.#...#.................
      ..............#.....#...#.#.....................
      ......#.......####..#...#.#.###.................
      ..............#.....#...#.#...#.................
      ..............#.....#...#.#...#.................
      ..............#......###...###.................#

      Row 1, column 15: FOG

      Font: standard
      Penalty: 110
      Lamps to repair, in this order:
      1. Row 2, column 32 (dead): lowers the penalty to 109
      2. Row 7, column 48 (stuck on): puts out a stray light
      3. Row 4, column 7 (stuck on): puts out a stray light

      """,
  })
}

test "if one phase can't be read, no phase is printed" with scenarios {
  rows: List<Str> = ["...............", "......x........", "..............."]
  expect_on(rows, "'LOT || COOL' -f barred.font -r 2", refused_until("Row 2, column 7 (dead)", 101))
}
