// What the command reads, and what it rejects.
import server/scenarios { CommandResult, run_command }
import ../main { bad_input, expect_on, expect_on_healthy, with_files }

test "the command takes fonts from files, and words in one argument or several" with scenarios {
  with_files(() => {
    typed = each("two.map O C --font mine.font", "-f mine.font two.map ' O  C '")
    expect run_command(typed) == CommandResult {
      stdout: """
        ###
        #.#
        ###
        ...
        ###
        #..
        ###

        Font: mine
        Row 1, column 1: O
        Row 5, column 1: C
        Penalty: 0
        No single repair would improve this frame.

        """,
    }
  })
}

test "a font that lacks a letter is passed over, and the next one pays for being later"
    with scenarios {
  expect_on_healthy(11, 3, "COT --font mine.font --font spare.font", CommandResult {
    stdout: """
      ###.###.###
      #...#.#..#.
      ###.###..#.

      Font: spare
      Row 1, column 1: COT
      Penalty: 60
      No single repair would improve this frame.

      """,
  })
}

test "a word may look like an option if -- comes first" with scenarios {
  expect_on_healthy(41, 7, "--repairs 0 -- EXIT '->'", CommandResult {
    stdout: """
      ...#####.#...#.###.#####..........#......
      ...#.....#...#..#....#.............#.....
      ...#......#.#...#....#..............#....
      ...####....#....#....#.......####....#...
      ...#......#.#...#....#..............#....
      ...#.....#...#..#....#.............#.....
      ...#####.#...#.###...#............#......

      Font: standard
      Row 1, column 4: EXIT ->
      Penalty: 0

      """,
  })
}

test "files may have comments, blank lines and CR LF" with scenarios {
  lines: List<Str> = [
    "// Northbound\r", "\r", "x........\r", ".........\r", "// Bottom row\r", ".........\r", "",
  ]
  expect_on(lines, "HI --font cells.font --repairs 5", CommandResult {
    stdout: """
      .#.#.###.
      .###..#..
      .#.#.###.

      Font: cells
      Row 1, column 2: HI
      Penalty: 0
      No single repair would improve this frame.

      """,
  })
}

test "dark columns at a letter's sides don't widen the gaps" with scenarios {
  with_files(() => {
    expect run_command("blank.map II H -f padded.font").stdout.lines().first() == "..#.#..#.#.."
  })
}

test "bad input exits with 2" with scenarios {
  with_files(() => {
    expect run_command("hi.map HI --repairs many").exit_code == 2
    expect run_command("absent.map HI") == bad_input("absent.map: no such file or folder")
    expect run_command("ragged.map HI")
      == bad_input("ragged.map:2: this row is 1 wide, but the first is 2")
    expect run_command("hi.map HI -f two.map") == bad_input("two.map:1: expected: name WORD")
    expect run_command(each("hi.map", "hi.map ' '")) == bad_input("the message has no words")
  })
}

test "the line number of a mistake counts comments too" with scenarios {
  expected = bad_input("sign.map:3: this row is 4 wide, but the first is 5")
  expect_on(["// Northbound", ".....", "....", ""], "FOG", expected)
}
