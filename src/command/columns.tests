// Keeping a message to some columns (rule 10).
import server/scenarios { CommandResult, run_command }
import ../main { bad_input, expect_on, expect_on_healthy, refused, with_files }

test "columns have to be two plain numbers, in order and on the board" with scenarios {
  typed = each(
    "31-61",
    "0-30",
    "31-30",
    "61-61",
    "31",
    "31-",
    "-60",
    "-",
    "",
    "1-2-3",
    "1--30",
    "-1-30",
    "+1-30",
    "1-+30",
    " 1-30",
    "1-30 ",
    "1 - 30",
    "1.0-30",
    "1-3_0",
    "1-0x1e",
    "1–30",
    "1-３0",
    "a-b",
    "1-18446744073709551615",
    "1-18446744073709551646",
  )

  expected = bad_input("--columns has to be A-B, where 1 <= A <= B <= 60")
  expect_on_healthy(60, 9, "FOG --columns '{typed}'", expected)
}

test "the board's whole width is the same as no columns" with scenarios {
  with_files(() => {
    (typed, width) = each(
      ("hi.map HI", 11),
      ("hi.map 'H||I'", 11),
      ("worn.map C -f mine.font", 3),
      ("burnt.map O -f mine.font", 3),
    )
    expect run_command("{typed} --columns 1-{width}") == run_command(typed)
  })
}

test "a message is centered in its columns, and the frame is still the whole board" with scenarios {
  expect_on_healthy(60, 9, "FOG --columns 31-60 --repairs 0", CommandResult {
    stdout: """
      ............................................................
      ....................................#####..###...###........
      ....................................#.....#...#.#...#.......
      ....................................#.....#...#.#...........
      ....................................####..#...#.#.###.......
      ....................................#.....#...#.#...#.......
      ....................................#.....#...#.#...#.......
      ....................................#......###...###........
      ............................................................

      Font: standard
      Row 2, column 37: FOG
      Penalty: 3

      """,
  })
}

test "lines are broken to fit the columns" with scenarios {
  expect_on_healthy(72, 17, "LEFT LANE --columns 1-36 --repairs 0", CommandResult {
    stdout: """
      ......#.....#####.#####.#####...........................................
      ......#.....#.....#.......#.............................................
      ......#.....#.....#.......#.............................................
      ......#.....####..####....#.............................................
      ......#.....#.....#.......#.............................................
      ......#.....#.....#.......#.............................................
      ......#####.#####.#.......#.............................................
      ........................................................................
      ........................................................................
      ........................................................................
      ......#......###..#...#.#####...........................................
      ......#.....#...#.#...#.#...............................................
      ......#.....#...#.##..#.#...............................................
      ......#.....#####.#.#.#.####............................................
      ......#.....#...#.#..##.#...............................................
      ......#.....#...#.#...#.#...............................................
      ......#####.#...#.#...#.#####...........................................

      Font: standard
      Row 1, column 7: LEFT
      Row 11, column 7: LANE
      Penalty: 4

      """,
  })
}

test "a word may fill its columns, in narrower shapes" with scenarios {
  expect_on_healthy(60, 9, "DETOUR --columns 16-44 --repairs 0", CommandResult {
    stdout: """
      ............................................................
      ...............###..####.###..###..#..#.###.................
      ...............#..#.#.....#..#...#.#..#.#..#................
      ...............#..#.#.....#..#...#.#..#.#..#................
      ...............#..#.###...#..#...#.#..#.###.................
      ...............#..#.#.....#..#...#.#..#.#.#.................
      ...............#..#.#.....#..#...#.#..#.#..#................
      ...............###..####..#...###...##..#..#................
      ............................................................

      Font: standard
      Row 2, column 16: DETOUR
      Penalty: 20

      """,
  })
}

test "a font that has no room in the columns doesn't fit the board" with scenarios {
  reasons = ["standard", "narrow", "small"].map(name => "font {name} doesn't fit the board")
  expect_on_healthy(60, 9, "DETOUR --columns 41-55", refused(reasons.join("; ")))
}

test "the same columns serve every phase" with scenarios {
  expect_on_healthy(60, 9, "SLOW '||' ICE --columns 21-50 --repairs 0", CommandResult {
    stdout: """
      Phase 1 of 2
      ............................................................
      ........................###..#......###..#...#..............
      .......................#...#.#.....#...#.#...#..............
      .......................#.....#.....#...#.#...#..............
      ........................###..#.....#...#.#.#.#..............
      ...........................#.#.....#...#.#.#.#..............
      .......................#...#.#.....#...#.#.#.#..............
      ........................###..#####..###...#.#...............
      ............................................................

      Row 2, column 24: SLOW

      Phase 2 of 2
      ............................................................
      ...........................###..###..#####..................
      ............................#..#...#.#......................
      ............................#..#.....#......................
      ............................#..#.....####...................
      ............................#..#.....#......................
      ............................#..#...#.#......................
      ...........................###..###..#####..................
      ............................................................

      Row 2, column 28: ICE

      Font: standard
      Penalty: 106

      """,
  })
}

test "a stuck column just outside the columns doesn't turn 5 into I 5" with scenarios {
  expect_on(
    ["*......"; 7],
    "5 --columns 3-7 -r 0",
    refused("no layout is readable with these faults"),
  )
}

test "a word is refused if its columns leave no room to avoid a stuck column" with scenarios {
  rows: [Str; 7] = [".............................*.............................."; 7]
  expected = refused("no layout is readable with these faults")
  expect_on(rows, "SLOW --columns 31-53 --repairs 0", expected)
}

test "the repair list counts columns from the board's left edge" with scenarios {
  var rows: [Str; 7] =
    ["........................................................................"; 7]
  rows[0] = "xxxx.......................................................x............"
  rows[1] = "xxxx...................................................................."
  rows[2] = "xxxx...................................................................."
  expect_on(rows, "'EXIT~5' --columns 25-72 --repairs 3", CommandResult {
    stdout: """
      ..................................#####.#...#.###.#####.....#####.......
      ..................................#.....#...#..#....#.......#...........
      ..................................#......#.#...#....#.......####........
      ..................................####....#....#....#...........#.......
      ..................................#......#.#...#....#...........#.......
      ..................................#.....#...#..#....#.......#...#.......
      ..................................#####.#...#.###...#........###........

      Font: standard
      Row 1, column 35: EXIT 5
      Penalty: 4
      Lamps to repair, in this order:
      1. Row 1, column 60 (dead): lowers the penalty to 2

      """,
  })
}

test "a stray light outside the columns is shown, but not listed" with scenarios {
  var rows: [Str; 9] = ["................................................................"; 9]
  rows[0] = "...............................................................*"
  rows[4] = "...*............................................................"
  expect_on(rows, "SLOW --columns 25-64 --repairs 3", CommandResult {
    stdout: """
      ...............................................................#
      .................................###..#......###..#...#.........
      ................................#...#.#.....#...#.#...#.........
      ................................#.....#.....#...#.#...#.........
      ...#.............................###..#.....#...#.#.#.#.........
      ....................................#.#.....#...#.#.#.#.........
      ................................#...#.#.....#...#.#.#.#.........
      .................................###..#####..###...#.#..........
      ................................................................

      Font: standard
      Row 2, column 33: SLOW
      Penalty: 3
      Lamps to repair, in this order:
      1. Row 1, column 64 (stuck on): puts out a stray light

      """,
  })
}
