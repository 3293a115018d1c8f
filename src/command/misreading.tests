// Faults that could make drivers misread a message.
import server/scenarios { CommandResult }
import ../main { expect_on, refused, refused_until }

// Rule 2, between two letters.

test "dead columns don't split CLOSED into CL OSED" with scenarios {
  expect_on(["........xxxx.........................."; 7], "CLOSED -r 0", CommandResult {
    stdout: """
      .............##.#....##...###.###.###.
      ............#...#...#..#.#....#...#..#
      ............#...#...#..#.#....#...#..#
      ............#...#...#..#..##..##..#..#
      ............#...#...#..#....#.#...#..#
      ............#...#...#..#....#.#...#..#
      .............##.###..##..###..###.###.

      Font: narrow
      Row 1, column 13: CLOSED
      Penalty: 78

      """,
  })
}

test "dead columns don't split EXIT 17 into EXIT 1 7" with scenarios {
  expect_on([".............................xxxx......."; 7], "EXIT 17 -r 0", CommandResult {
    stdout: """
      ......#####.#...#.###.#####.......#.####
      ......#.....#...#..#....#........##....#
      ......#......#.#...#....#.........#....#
      ......####....#....#....#.........#...#.
      ......#......#.#...#....#.........#...#.
      ......#.....#...#..#....#.........#..#..
      ......#####.#...#.###...#.........#..#..

      Font: standard
      Row 1, column 7: EXIT 17
      Penalty: 36

      """,
  })
}

test "a stray light doesn't join a split word" with scenarios {
  var rows: [Str; 7] = ["..xxxx......"; 7]
  rows[3] = "..xx*x......"
  expect_on(rows, "17 -r 1", refused_until("Row 1, column 6 (dead)", 24))
}

test "a gap in a word may look one column less than a word gap" with scenarios {
  expect_on(["..xxx...."; 7], "17 -r 0", CommandResult {
    stdout: """
      .#...####
      ##......#
      .#......#
      .#.....#.
      .#.....#.
      .#....#..
      ##....#..

      Font: standard
      Row 1, column 1: 17
      Penalty: 17

      """,
  })
}

// Rule 2, inside a letter.

test "dead columns in an M don't turn MERGE into I IERGE" with scenarios {
  rows: [Str; 7] = [".........xxxx..............................................."; 7]
  expect_on(rows, "MERGE LEFT -r 0", CommandResult {
    stdout: """
      .............#...#.####.###...##..####....#....####.####.###
      .............##.##.#....#..#.#..#.#.......#....#....#.....#.
      .............#.#.#.#....#..#.#....#.......#....#....#.....#.
      .............#.#.#.###..###..#.##.###.....#....###..###...#.
      .............#...#.#....#.#..#..#.#.......#....#....#.....#.
      .............#...#.#....#..#.#..#.#.......#....#....#.....#.
      .............#...#.####.#..#..###.####....####.####.#.....#.

      Font: narrow
      Row 1, column 14: MERGE LEFT
      Penalty: 67

      """,
  })
}

test "dead columns in an M don't turn RAMP into RAI IP" with scenarios {
  rows: [Str; 7] = ["............xxxx............................................"; 7]
  expect_on(rows, "RAMP CLOSED -r 1", refused_until("Row 3, column 13 (dead)", 52))
}

test "a stray light doesn't join a cut letter" with scenarios {
  rows: [Str; 5] = ["..xxx..", "..xxx..", "..xxx..", "..xxx..", "..x*x.."]
  expect_on(rows, "M -f wide.font -r 1", refused_until("Row 3, column 3 (dead)", 31))
}

test "a shape may have a gap of its own" with scenarios {
  expect_on(["..........."; 5], `'6"' -f gapped.font -r 0`, CommandResult {
    stdout: """
      ###.##...##
      #...##...##
      ###.##...##
      #.#........
      ###........

      Font: gapped
      Row 1, column 1: 6"
      Penalty: 0

      """,
  })
}

test "dead lamps may not widen a gap that a shape has of its own" with scenarios {
  expect_on(
    [".....x....."; 5],
    `'6"' -f gapped.font -r 0`,
    refused("no layout is readable with these faults"),
  )
}

// Rule 7: one letter doesn't look like two, nor two like one.

test "a stuck-on lamp doesn't turn LIT into UT" with scenarios {
  var rows: [Str; 5] = ["........."; 5]
  rows[4] = "...*....."
  expect_on(rows, "LIT -f slim.font -r 1", refused_until("Row 5, column 4 (stuck on)", 0))
}

test "a dead lamp doesn't turn BUS into BLIS" with scenarios {
  var rows: [Str; 5] = ["................"; 5]
  rows[0] = "...............x"
  rows[4] = "........x......."
  expect_on(rows, "BUS -f slim.font -r 0", CommandResult {
    stdout: """
      .###..#...#..##.
      .#..#.#...#.#...
      .###..#...#..##.
      .#..#.#...#....#
      .###..##.##.###.

      Font: slim
      Row 1, column 2: BUS
      Penalty: 29

      """,
  })
}

test "a dead lamp doesn't leave the H of HIT as close to II as to itself" with scenarios {
  var rows: [Str; 5] = [".........."; 5]
  rows[2] = "..x......."
  expect_on(rows, "HIT -f slim.font -r 1", refused_until("Row 3, column 3 (dead)", 0))
}

test "a font is no use if it draws one letter just like two" with scenarios {
  // With an eighth column, a wider gap would tell the two apostrophes from an inch mark.
  (message, row) = each((`'6"'`, "..........."), (`"6''"`, "......."))
  reason = "font inches can't tell one letter from two"
  expect_on([row; 5], "{message} -f inches.font", refused(reason))
}

// Rule 12: a letter has fewer than half as many wrong lamps as its shape lights.

test "a lit block doesn't pass for the 4 of 45 MPH" with scenarios {
  expect_on(
    [".***............................"; 7],
    "45 MPH --repairs 0",
    refused("no layout is readable with these faults"),
  )
}

test "a letter that lights 8 lamps may have 3 wrong" with scenarios {
  expect_on([".*..", ".**.", "....", "....", "...."], "L -f corner.font -r 0", CommandResult {
    stdout: """
      ##..
      ###.
      #...
      #...
      ####

      Font: corner
      Row 1, column 1: L
      Penalty: 33

      """,
  })
}

test "a letter that lights 8 lamps may not have 4 wrong, which is exactly half" with scenarios {
  expect_on(
    [".*..", ".**.", "....", "....", "...x"],
    "L -f corner.font -r 1",
    refused_until("Row 1, column 2 (stuck on)", 33),
  )
}
