// These tests run the real main on a simulated machine.
import server/scenarios { CommandResult, run_command }

// Its C is one lamp from its O.
const mine_font = """
  name mine
  letter-gap 1 1 2
  word-gap 3 3 4
  line-gap 1 1
  letters C   O
          ### ###
          #.. #.#
          ### ###
  """

// Every letter is drawn in a cell of one width, as in many bitmap fonts.
const padded_font = """
  name padded
  letter-gap 1 1 1
  word-gap 2 2 2
  line-gap 1 1
  letters I   H
          .#. #.#
          .#. ###
          .#. #.#
  """

// Its I is a bare stroke, so LI is one lamp from a U.
const slim_font = """
  name slim
  letter-gap 1 1 2
  word-gap 3 3 4
  line-gap 1 2
  letters L   I U     H    T   S    B
          #.. # #...# #..# ### .### ###.
          #.. # #...# #..# .#. #... #..#
          #.. # #...# #### .#. .##. ###.
          #.. # #...# #..# .#. ...# #..#
          ### # ##### #..# .#. ###. ###.
  """

// Its inch mark is the same as two apostrophes.
const inches_font = """
  name inches
  letter-gap 1 1 2
  word-gap 3 3 4
  line-gap 1 2
  letters 6   ' "
          ### # #.#
          #.. # #.#
          ### . ...
          #.# . ...
          ### . ...
  """

// It has letters that are typed like marks.
const barred_font = """
  name barred
  letter-gap 1 1 2
  word-gap 3 3 4
  line-gap 1 2
  letters C   O   L   T   | ~
          ### ### #.. ### # ...
          #.. #.# #.. .#. # ###
          ### ### ### .#. # ...
  """

// Its L lights 8 lamps.
const corner_font = """
  name corner
  letter-gap 1 1 1
  word-gap 3 3 3
  line-gap 1 1
  letters L    7
          #... ####
          #... ...#
          #... ..#.
          #... .#..
          #### .#..
  """

// Its M is wide enough to hold a word gap.
const wide_font = """
  name wide
  letter-gap 1 1 1
  word-gap 3 3 3
  line-gap 1 1
  letters M       O
          #.....# ####
          ##...## #..#
          #.#.#.# #..#
          #..#..# #..#
          #.....# ####
  """

// Its inch mark has a word gap of its own.
const gapped_font = """
  name gapped
  letter-gap 1 1 1
  word-gap 3 3 3
  line-gap 1 1
  letters 6   "
          ### ##...##
          #.. ##...##
          ### ##...##
          #.# .......
          ### .......
  """

// Its O and its 0 are the same.
const twins_font = """
  name twins
  letter-gap 1 1 1
  word-gap 2 2 2
  line-gap 1 1
  letters O 0
          # #
  """

fn with_files(scene: fn()) {
  files: List<(Str, Str)> = [
    (
      "hi.map",
      "x..........\n...........\n...........\n........*..\n...........\n...........\n...........\n",
    ),
    ("two.map", "...\n...\n...\n...\n...\n..x\n...\n"),
    ("worn.map", "*..\nxxx\n...\nx..\n...\nxxx\nxxx\n"),
    ("burnt.map", "xxx\nx.x\n...\n"),
    ("blank.map", "............\n............\n............\n"),
    ("ragged.map", "..\n.\n"),
    ("mine.font", mine_font),
    ("padded.font", padded_font),
    ("twins.font", twins_font),
    ("slim.font", slim_font),
    ("inches.font", inches_font),
    ("barred.font", barred_font),
    ("corner.font", corner_font),
    ("wide.font", wide_font),
    ("gapped.font", gapped_font),
  ]

  scenarios.run(main, autostart: false, files: files.map(x => (x.0, x.1.bytes)), scene)
}

test "the command prints the frame, and says where the lines are" with scenarios {
  with_files(() => {
    expect run_command("hi.map HI") == CommandResult {
      stdout: """
        .#...#.###.
        .#...#..#..
        .#...#..#..
        .#####..#..
        .#...#..#..
        .#...#..#..
        .#...#.###.

        Font: standard
        Row 1, column 2: HI
        Penalty: 0
        No single repair would improve this frame.

        """,
    }
  })
}

test "the command takes fonts from files, and words in one argument or several" with scenarios {
  with_files(() => {
    expect run_command(each("two.map O C --font mine.font", "-f mine.font two.map ' O  C '"))
      == CommandResult {
        stdout: """
          ###
          #.#
          ###
          ...
          ###
          #..
          ###

          Font: mine
          Row 1, column 1: O
          Row 5, column 1: C
          Penalty: 0
          No single repair would improve this frame.

          """,
      }
  })
}

test "dark columns at a letter's sides don't widen the gaps" with scenarios {
  with_files(() => {
    expect run_command("blank.map II H -f padded.font").stdout.lines().first() == "..#.#..#.#.."
  })
}

fn refused(reason: Str) -> CommandResult {
  CommandResult { exit_code: 1, stderr: "lamps: refused: {reason}\n" }
}

test "a refusal exits with 1, and prints no frame" with scenarios {
  with_files(() => {
    expect run_command("two.map C O -f mine.font -r 0")
      == refused("no layout is readable with these faults")
    expect run_command("two.map CO -f mine.font") == refused("font mine doesn't fit the board")
    expect run_command("hi.map O -f twins.font")
      == refused("font twins draws 'O' just like another letter")
    expect run_command("hi.map Hi")
      == refused("font standard has no 'i'; font narrow has no 'i'; font small has no 'i'")
  })
}

test "a refusal lists the repairs that would let the message be shown" with scenarios {
  with_files(() => {
    expect run_command("burnt.map O -f mine.font --repairs 3") == CommandResult {
      ..refused("no layout is readable with these faults"),
      stdout: """
        Lamps to repair, in this order:
        1. Row 2, column 3 (dead): helps, but isn't enough
        2. Row 1, column 1 (dead): makes the message readable, with penalty 30
        3. Row 1, column 2 (dead): lowers the penalty to 20

        """,
    }
  })
}

test "stray lights are listed after the lamps that matter" with scenarios {
  with_files(() => {
    expect run_command("worn.map C -f mine.font").stdout.ends_with("""
      Penalty: 10
      Lamps to repair, in this order:
      1. Row 4, column 1 (dead): lowers the penalty to 0
      2. Row 1, column 1 (stuck on): puts out a stray light

      """)
  })
}

fn bad_input(message: Str) -> CommandResult {
  CommandResult { exit_code: 2, stderr: "lamps: {message}\n" }
}

test "bad input exits with 2" with scenarios {
  with_files(() => {
    expect run_command("hi.map HI --repairs many").exit_code == 2
    expect run_command("absent.map HI") == bad_input("absent.map: no such file or folder")
    expect run_command("ragged.map HI")
      == bad_input("ragged.map:2: this row is 1 wide, but the first is 2")
    expect run_command("hi.map HI -f two.map") == bad_input("two.map:1: expected: name WORD")
    expect run_command(each("hi.map", "hi.map ' '")) == bad_input("the message has no words")
  })
}

// Runs the command on a board that has these rows.
fn expect_on(rows: [Str], arguments: Str, expected: CommandResult) {
  with_files(() => {
    scenarios.write_file("sign.map", rows.join("\n"))
    expect run_command("sign.map {arguments}") == expected
  })
}

test "dead columns don't split CLOSED into CL OSED" with scenarios {
  expect_on(["........xxxx.........................."; 7], "CLOSED -r 0", CommandResult {
    stdout: """
      .............##.#....##...###.###.###.
      ............#...#...#..#.#....#...#..#
      ............#...#...#..#.#....#...#..#
      ............#...#...#..#..##..##..#..#
      ............#...#...#..#....#.#...#..#
      ............#...#...#..#....#.#...#..#
      .............##.###..##..###..###.###.

      Font: narrow
      Row 1, column 13: CLOSED
      Penalty: 78

      """,
  })
}

test "dead columns don't split EXIT 17 into EXIT 1 7" with scenarios {
  expect_on([".............................xxxx......."; 7], "EXIT 17 -r 0", CommandResult {
    stdout: """
      ......#####.#...#.###.#####.......#.####
      ......#.....#...#..#....#........##....#
      ......#......#.#...#....#.........#....#
      ......####....#....#....#.........#...#.
      ......#......#.#...#....#.........#...#.
      ......#.....#...#..#....#.........#..#..
      ......#####.#...#.###...#.........#..#..

      Font: standard
      Row 1, column 7: EXIT 17
      Penalty: 36

      """,
  })
}

fn refused_until(lamp: Str, penalty: Int) -> CommandResult {
  CommandResult {
    ..refused("no layout is readable with these faults"),
    stdout: """
      Lamps to repair, in this order:
      1. {lamp}: makes the message readable, with penalty {penalty}

      """,
  }
}

test "a stray light doesn't join a split word" with scenarios {
  var rows: [Str; 7] = ["..xxxx......"; 7]
  rows[3] = "..xx*x......"
  expect_on(rows, "17 -r 1", refused_until("Row 1, column 6 (dead)", 24))
}

test "a gap in a word may look one column less than a word gap" with scenarios {
  expect_on(["..xxx...."; 7], "17 -r 0", CommandResult {
    stdout: """
      .#...####
      ##......#
      .#......#
      .#.....#.
      .#.....#.
      .#....#..
      ##....#..

      Font: standard
      Row 1, column 1: 17
      Penalty: 17

      """,
  })
}

test "a stuck-on lamp doesn't turn LIT into UT" with scenarios {
  var rows: [Str; 5] = ["........."; 5]
  rows[4] = "...*....."
  expect_on(rows, "LIT -f slim.font -r 1", refused_until("Row 5, column 4 (stuck on)", 0))
}

test "a dead lamp doesn't turn BUS into BLIS" with scenarios {
  var rows: [Str; 5] = ["................"; 5]
  rows[0] = "...............x"
  rows[4] = "........x......."
  expect_on(rows, "BUS -f slim.font -r 0", CommandResult {
    stdout: """
      .###..#...#..##.
      .#..#.#...#.#...
      .###..#...#..##.
      .#..#.#...#....#
      .###..##.##.###.

      Font: slim
      Row 1, column 2: BUS
      Penalty: 29

      """,
  })
}

test "a dead lamp doesn't leave the H of HIT as close to II as to itself" with scenarios {
  var rows: [Str; 5] = [".........."; 5]
  rows[2] = "..x......."
  expect_on(rows, "HIT -f slim.font -r 1", refused_until("Row 3, column 3 (dead)", 0))
}

test "a font is no use if it draws one letter just like two" with scenarios {
  // With an eighth column, a wider gap would tell the two apostrophes from an inch mark.
  (message, row) = each((`'6"'`, "..........."), (`"6''"`, "......."))
  reason = "font inches can't tell one letter from two"
  expect_on([row; 5], "{message} -f inches.font", refused(reason))
}

fn expect_on_healthy(width: Size, height: Size, arguments: Str, expected: CommandResult) {
  row = ".".repeat(width)
  expect_on(List.filled(height, row[..]), arguments, expected)
}

test "tied words that are too long for a line don't fit" with scenarios {
  reasons = ["standard", "narrow", "small"].map(name => "font {name} doesn't fit the board")
  expect_on_healthy(22, 15, "EXIT '~' 14 --phases 2", refused(reasons.join("; ")))
}

test "two marks with no word between are bad input" with scenarios {
  expected = bad_input("the marks | and | have no word between them")
  expect_on_healthy(24, 15, "FOG '|' '|' ICE", expected)
}

test "a phrase begins a new line, and a tie is listed as a space" with scenarios {
  expect_on_healthy(72, 27, "'CRASH AT EXIT~5 | 20 MIN DELAY' --phases 2 -r 0", CommandResult {
    stdout: """
      ..............###..####...###...###..#...#......###..#####..............
      .............#...#.#...#.#...#.#...#.#...#.....#...#...#................
      .............#.....#...#.#...#.#.....#...#.....#...#...#................
      .............#.....####..#####..###..#####.....#####...#................
      .............#.....#.#...#...#.....#.#...#.....#...#...#................
      .............#...#.#..#..#...#.#...#.#...#.....#...#...#................
      ..............###..#...#.#...#..###..#...#.....#...#...#................
      ........................................................................
      ........................................................................
      ........................................................................
      ....................#####.#...#.###.#####.....#####.....................
      ....................#.....#...#..#....#.......#.........................
      ....................#......#.#...#....#.......####......................
      ....................####....#....#....#...........#.....................
      ....................#......#.#...#....#...........#.....................
      ....................#.....#...#..#....#.......#...#.....................
      ....................#####.#...#.###...#........###......................
      ........................................................................
      ........................................................................
      ........................................................................
      .....###...##......#...#.###.#...#.....####..#####.#......###..#...#....
      ....#...#.#..#.....##.##..#..#...#.....#...#.#.....#.....#...#.#...#....
      ........#.#..#.....#.#.#..#..##..#.....#...#.#.....#.....#...#..#.#.....
      .......#..#..#.....#.#.#..#..#.#.#.....#...#.####..#.....#####...#......
      ......#...#..#.....#...#..#..#..##.....#...#.#.....#.....#...#...#......
      .....#....#..#.....#...#..#..#...#.....#...#.#.....#.....#...#...#......
      ....#####..##......#...#.###.#...#.....####..#####.#####.#...#...#......

      Font: standard
      Row 1, column 14: CRASH AT
      Row 11, column 21: EXIT 5
      Row 21, column 5: 20 MIN DELAY
      Penalty: 8

      """,
  })
}

test "the limit on phases has to be from 1 to 3, and enough for the marks" with scenarios {
  with_files(() => {
    expect run_command("hi.map HI --phases {each("0", "4", "-1", "two")}").exit_code == 2
    expect run_command("hi.map 'H||I' --phases 1")
      == bad_input("the || marks make 2 phases, but the limit is 1")
    expect run_command("hi.map 'H||I||H||I'")
      == bad_input("the || marks make 4 phases, but the limit is 3")
  })
}

test "a message without marks has one phase, however many are allowed" with scenarios {
  with_files(() => {
    typed = each("hi.map HI", "hi.map HI HI HI")
    expect run_command("{typed} --phases 3") == run_command(typed)
  })
}

test "a message that outgrows a worn board takes two phases, not a smaller font" with scenarios {
  var rows: [Str; 27] = ["................................................"; 27]
  for y in 18..27 { rows[y] = "............xxxxxxxxxxxx........................" }
  expect_on(rows, "'BRIDGE CLOSED | USE EXIT~14' --phases 2 -r 0", CommandResult {
    stdout: """
      Phase 1 of 2
      ................................................
      ................................................
      ................................................
      .......####..####..###.####...###..#####........
      .......#...#.#...#..#..#...#.#...#.#............
      .......#...#.#...#..#..#...#.#.....#............
      .......####..####...#..#...#.#.###.####.........
      .......#...#.#.#....#..#...#.#...#.#............
      .......#...#.#..#...#..#...#.#...#.#............
      .......####..#...#.###.####...###..#####........
      ................................................
      .......###..#......###...###..#####.####........
      ......#...#.#.....#...#.#...#.#.....#...#.......
      ......#.....#.....#...#.#.....#.....#...#.......
      ......#.....#.....#...#..###..####..#...#.......
      ......#.....#.....#...#.....#.#.....#...#.......
      ......#...#.#.....#...#.#...#.#.....#...#.......
      .......###..#####..###...###..#####.####........
      ................................................
      ................................................
      ................................................
      ................................................
      ................................................
      ................................................
      ................................................
      ................................................
      ................................................

      Row 4, column 8: BRIDGE
      Row 12, column 7: CLOSED

      Phase 2 of 2
      ................................................
      ................................................
      ................................................
      ...............#...#..###..#####................
      ...............#...#.#...#.#....................
      ...............#...#.#.....#....................
      ...............#...#..###..####.................
      ...............#...#.....#.#....................
      ...............#...#.#...#.#....................
      ................###...###..#####................
      ................................................
      ......#####.#...#.###.#####......#.....#........
      ......#.....#...#..#....#.......##....##........
      ......#......#.#...#....#........#...#.#........
      ......####....#....#....#........#..#..#........
      ......#......#.#...#....#........#..#####.......
      ......#.....#...#..#....#........#.....#........
      ......#####.#...#.###...#.......###....#........
      ................................................
      ................................................
      ................................................
      ................................................
      ................................................
      ................................................
      ................................................
      ................................................
      ................................................

      Row 4, column 16: USE
      Row 12, column 7: EXIT 14

      Font: standard
      Penalty: 135

      """,
  })
}

test "all phases are in one font, which is paid for once" with scenarios {
  expect_on_healthy(26, 7, "FOG '|' 'ICE||DETOUR' --phases 3 -r 0", CommandResult {
    stdout: """
      Phase 1 of 3
      ......####..##...##.......
      ......#....#..#.#..#......
      ......#....#..#.#.........
      ......###..#..#.#.##......
      ......#....#..#.#..#......
      ......#....#..#.#..#......
      ......#.....##...###......

      Row 1, column 7: FOG

      Phase 2 of 3
      ......###..##..####.......
      .......#..#..#.#..........
      .......#..#....#..........
      .......#..#....###........
      .......#..#....#..........
      .......#..#..#.#..........
      ......###..##..####.......

      Row 1, column 7: ICE

      Phase 3 of 3
      ###..###.###..##..#.#.###.
      #..#.#....#..#..#.#.#.#..#
      #..#.#....#..#..#.#.#.#..#
      #..#.##...#..#..#.#.#.###.
      #..#.#....#..#..#.#.#.#.#.
      #..#.#....#..#..#.#.#.#..#
      ###..###..#...##..###.#..#

      Row 1, column 1: DETOUR

      Font: narrow
      Penalty: 277

      """,
  })
}

test "an escaped bar is drawn, and a tie goes to the fuller first phase" with scenarios {
  expect_on_healthy(13, 7, `'C\|O | LOT | C\|O' -f barred.font --phases 2 -r 0`, CommandResult {
    stdout: """
      Phase 1 of 2
      ..###.#.###..
      ..#...#.#.#..
      ..###.#.###..
      .............
      .#...###.###.
      .#...#.#..#..
      .###.###..#..

      Row 1, column 3: C|O
      Row 5, column 2: LOT

      Phase 2 of 2
      .............
      .............
      ..###.#.###..
      ..#...#.#.#..
      ..###.#.###..
      .............
      .............

      Row 3, column 3: C|O

      Font: barred
      Penalty: 102

      """,
  })
}

test "there's one repair list, with the lamps that any phase leaves stray" with scenarios {
  rows: List<Str> = [
    "...............*................................",
    "...............................x................",
    "................................................",
    "......*.........................................",
    "................................................",
    "................................................",
    "...............................................*",
  ]

  expect_on(rows, "'DETOUR || FOG' -r 5", CommandResult {
    stdout: """
      Phase 1 of 2
      ......####..#####.#####..###..#...#.####........
      ......#...#.#.......#...#...#.#...#.#...#.......
      ......#...#.#.......#...#...#.#...#.#...#.......
      ......#...#.####....#...#...#.#...#.####........
      ......#...#.#.......#...#...#.#...#.#.#.........
      ......#...#.#.......#...#...#.#...#.#..#........
      ......####..#####...#....###...###..#...#......#

      Row 1, column 7: DETOUR

      Phase 2 of 2
      ..............#####..###...###..................
      ..............#.....#...#.#...#.................
      ..............#.....#...#.#.....................
      ......#.......####..#...#.#.###.................
      ..............#.....#...#.#...#.................
      ..............#.....#...#.#...#.................
      ..............#......###...###.................#

      Row 1, column 15: FOG

      Font: standard
      Penalty: 110
      Lamps to repair, in this order:
      1. Row 2, column 32 (dead): lowers the penalty to 109
      2. Row 7, column 48 (stuck on): puts out a stray light
      3. Row 4, column 7 (stuck on): puts out a stray light

      """,
  })
}

test "if one phase can't be read, no phase is printed" with scenarios {
  rows: List<Str> = ["...............", "......x........", "..............."]
  expect_on(rows, "'LOT || COOL' -f barred.font -r 2", refused_until("Row 2, column 7 (dead)", 101))
}

test "columns have to be two plain numbers, in order and on the board" with scenarios {
  typed = each(
    "31-61",
    "0-30",
    "31-30",
    "61-61",
    "31",
    "31-",
    "-60",
    "-",
    "",
    "1-2-3",
    "1--30",
    "-1-30",
    "+1-30",
    "1-+30",
    " 1-30",
    "1-30 ",
    "1 - 30",
    "1.0-30",
    "1-3_0",
    "1-0x1e",
    "1–30",
    "1-３0",
    "a-b",
    "1-18446744073709551615",
    "1-18446744073709551646",
  )

  expected = bad_input("--columns has to be A-B, where 1 <= A <= B <= 60")
  expect_on_healthy(60, 9, "FOG --columns '{typed}'", expected)
}

test "the board's whole width is the same as no columns" with scenarios {
  with_files(() => {
    (typed, width) = each(
      ("hi.map HI", 11),
      ("hi.map 'H||I'", 11),
      ("worn.map C -f mine.font", 3),
      ("burnt.map O -f mine.font", 3),
    )
    expect run_command("{typed} --columns 1-{width}") == run_command(typed)
  })
}

test "a stuck column just outside the columns doesn't turn 5 into I 5" with scenarios {
  expect_on(
    ["*......"; 7],
    "5 --columns 3-7 -r 0",
    refused("no layout is readable with these faults"),
  )
}

test "a message is centered in its columns, and the frame is still the whole board" with scenarios {
  expect_on_healthy(60, 9, "FOG --columns 31-60 --repairs 0", CommandResult {
    stdout: """
      ............................................................
      ....................................#####..###...###........
      ....................................#.....#...#.#...#.......
      ....................................#.....#...#.#...........
      ....................................####..#...#.#.###.......
      ....................................#.....#...#.#...#.......
      ....................................#.....#...#.#...#.......
      ....................................#......###...###........
      ............................................................

      Font: standard
      Row 2, column 37: FOG
      Penalty: 3

      """,
  })
}

test "lines are broken to fit the columns" with scenarios {
  expect_on_healthy(72, 17, "LEFT LANE --columns 1-36 --repairs 0", CommandResult {
    stdout: """
      ......#.....#####.#####.#####...........................................
      ......#.....#.....#.......#.............................................
      ......#.....#.....#.......#.............................................
      ......#.....####..####....#.............................................
      ......#.....#.....#.......#.............................................
      ......#.....#.....#.......#.............................................
      ......#####.#####.#.......#.............................................
      ........................................................................
      ........................................................................
      ........................................................................
      ......#......###..#...#.#####...........................................
      ......#.....#...#.#...#.#...............................................
      ......#.....#...#.##..#.#...............................................
      ......#.....#####.#.#.#.####............................................
      ......#.....#...#.#..##.#...............................................
      ......#.....#...#.#...#.#...............................................
      ......#####.#...#.#...#.#####...........................................

      Font: standard
      Row 1, column 7: LEFT
      Row 11, column 7: LANE
      Penalty: 4

      """,
  })
}

test "the repair list counts columns from the board's left edge" with scenarios {
  var rows: [Str; 7] =
    ["........................................................................"; 7]
  rows[0] = "xxxx.......................................................x............"
  rows[1] = "xxxx...................................................................."
  rows[2] = "xxxx...................................................................."
  expect_on(rows, "'EXIT~5' --columns 25-72 --repairs 3", CommandResult {
    stdout: """
      ..................................#####.#...#.###.#####.....#####.......
      ..................................#.....#...#..#....#.......#...........
      ..................................#......#.#...#....#.......####........
      ..................................####....#....#....#...........#.......
      ..................................#......#.#...#....#...........#.......
      ..................................#.....#...#..#....#.......#...#.......
      ..................................#####.#...#.###...#........###........

      Font: standard
      Row 1, column 35: EXIT 5
      Penalty: 4
      Lamps to repair, in this order:
      1. Row 1, column 60 (dead): lowers the penalty to 2

      """,
  })
}

test "a stray light outside the columns is shown, but not listed" with scenarios {
  var rows: [Str; 9] = ["................................................................"; 9]
  rows[0] = "...............................................................*"
  rows[4] = "...*............................................................"
  expect_on(rows, "SLOW --columns 25-64 --repairs 3", CommandResult {
    stdout: """
      ...............................................................#
      .................................###..#......###..#...#.........
      ................................#...#.#.....#...#.#...#.........
      ................................#.....#.....#...#.#...#.........
      ...#.............................###..#.....#...#.#.#.#.........
      ....................................#.#.....#...#.#.#.#.........
      ................................#...#.#.....#...#.#.#.#.........
      .................................###..#####..###...#.#..........
      ................................................................

      Font: standard
      Row 2, column 33: SLOW
      Penalty: 3
      Lamps to repair, in this order:
      1. Row 1, column 64 (stuck on): puts out a stray light

      """,
  })
}

test "the same columns serve every phase" with scenarios {
  expect_on_healthy(60, 9, "SLOW '||' ICE --columns 21-50 --repairs 0", CommandResult {
    stdout: """
      Phase 1 of 2
      ............................................................
      ........................###..#......###..#...#..............
      .......................#...#.#.....#...#.#...#..............
      .......................#.....#.....#...#.#...#..............
      ........................###..#.....#...#.#.#.#..............
      ...........................#.#.....#...#.#.#.#..............
      .......................#...#.#.....#...#.#.#.#..............
      ........................###..#####..###...#.#...............
      ............................................................

      Row 2, column 24: SLOW

      Phase 2 of 2
      ............................................................
      ...........................###..###..#####..................
      ............................#..#...#.#......................
      ............................#..#.....#......................
      ............................#..#.....####...................
      ............................#..#.....#......................
      ............................#..#...#.#......................
      ...........................###..###..#####..................
      ............................................................

      Row 2, column 28: ICE

      Font: standard
      Penalty: 106

      """,
  })
}

test "a word may fill its columns, in narrower shapes" with scenarios {
  expect_on_healthy(60, 9, "DETOUR --columns 16-44 --repairs 0", CommandResult {
    stdout: """
      ............................................................
      ...............###..####.###..###..#..#.###.................
      ...............#..#.#.....#..#...#.#..#.#..#................
      ...............#..#.#.....#..#...#.#..#.#..#................
      ...............#..#.###...#..#...#.#..#.###.................
      ...............#..#.#.....#..#...#.#..#.#.#.................
      ...............#..#.#.....#..#...#.#..#.#..#................
      ...............###..####..#...###...##..#..#................
      ............................................................

      Font: standard
      Row 2, column 16: DETOUR
      Penalty: 20

      """,
  })
}

test "a font that has no room in the columns doesn't fit the board" with scenarios {
  reasons = ["standard", "narrow", "small"].map(name => "font {name} doesn't fit the board")
  expect_on_healthy(60, 9, "DETOUR --columns 41-55", refused(reasons.join("; ")))
}

test "a lamp in the only row between two lines is charged to each" with scenarios {
  var rows: [Str; 15] = ["......................."; 15]
  rows[7] = "...........*..........."
  expect_on(rows, "SLOW DOWN --repairs 1", CommandResult {
    stdout: """
      .###..#......###..#...#
      #...#.#.....#...#.#...#
      #.....#.....#...#.#...#
      .###..#.....#...#.#.#.#
      ....#.#.....#...#.#.#.#
      #...#.#.....#...#.#.#.#
      .###..#####..###...#.#.
      ...........#...........
      ####...###..#...#.#...#
      #...#.#...#.#...#.#...#
      #...#.#...#.#...#.##..#
      #...#.#...#.#.#.#.#.#.#
      #...#.#...#.#.#.#.#..##
      #...#.#...#.#.#.#.#...#
      ####...###...#.#..#...#

      Font: standard
      Row 1, column 1: SLOW
      Row 9, column 1: DOWN
      Penalty: 20
      Lamps to repair, in this order:
      1. Row 8, column 12 (stuck on): lowers the penalty to 0

      """,
  })
}

test "a lit block doesn't pass for the 4 of 45 MPH" with scenarios {
  expect_on(
    [".***............................"; 7],
    "45 MPH --repairs 0",
    refused("no layout is readable with these faults"),
  )
}

test "a letter that lights 8 lamps may have 3 wrong" with scenarios {
  expect_on([".*..", ".**.", "....", "....", "...."], "L -f corner.font -r 0", CommandResult {
    stdout: """
      ##..
      ###.
      #...
      #...
      ####

      Font: corner
      Row 1, column 1: L
      Penalty: 33

      """,
  })
}

test "a letter that lights 8 lamps may not have 4 wrong, which is exactly half" with scenarios {
  expect_on(
    [".*..", ".**.", "....", "....", "...x"],
    "L -f corner.font -r 1",
    refused_until("Row 1, column 2 (stuck on)", 33),
  )
}

test "dead columns in an M don't turn MERGE into I IERGE" with scenarios {
  rows: [Str; 7] = [".........xxxx..............................................."; 7]
  expect_on(rows, "MERGE LEFT -r 0", CommandResult {
    stdout: """
      .............#...#.####.###...##..####....#....####.####.###
      .............##.##.#....#..#.#..#.#.......#....#....#.....#.
      .............#.#.#.#....#..#.#....#.......#....#....#.....#.
      .............#.#.#.###..###..#.##.###.....#....###..###...#.
      .............#...#.#....#.#..#..#.#.......#....#....#.....#.
      .............#...#.#....#..#.#..#.#.......#....#....#.....#.
      .............#...#.####.#..#..###.####....####.####.#.....#.

      Font: narrow
      Row 1, column 14: MERGE LEFT
      Penalty: 67

      """,
  })
}

test "dead columns in an M don't turn RAMP into RAI IP" with scenarios {
  rows: [Str; 7] = ["............xxxx............................................"; 7]
  expect_on(rows, "RAMP CLOSED -r 1", refused_until("Row 3, column 13 (dead)", 52))
}

test "a stray light doesn't join a cut letter" with scenarios {
  rows: [Str; 5] = ["..xxx..", "..xxx..", "..xxx..", "..xxx..", "..x*x.."]
  expect_on(rows, "M -f wide.font -r 1", refused_until("Row 3, column 3 (dead)", 31))
}

test "a shape may have a gap of its own" with scenarios {
  expect_on(["..........."; 5], `'6"' -f gapped.font -r 0`, CommandResult {
    stdout: """
      ###.##...##
      #...##...##
      ###.##...##
      #.#........
      ###........

      Font: gapped
      Row 1, column 1: 6"
      Penalty: 0

      """,
  })
}

test "dead lamps may not widen a gap that a shape has of its own" with scenarios {
  expect_on(
    [".....x....."; 5],
    `'6"' -f gapped.font -r 0`,
    refused("no layout is readable with these faults"),
  )
}
