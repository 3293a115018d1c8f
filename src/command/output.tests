// The frame, the repair list and refusals.
import server/scenarios { CommandResult, run_command }
import ../main { expect_on, expect_on_healthy, refused, with_files }

test "the command prints the frame, and says where the lines are" with scenarios {
  with_files(() => {
    expect run_command("hi.map HI") == CommandResult {
      stdout: """
        .#...#.###.
        .#...#..#..
        .#...#..#..
        .#####..#..
        .#...#..#..
        .#...#..#..
        .#...#.###.

        Font: standard
        Row 1, column 2: HI
        Penalty: 0
        No single repair would improve this frame.

        """,
    }
  })
}

test "a lamp in the only row between two lines is charged to each" with scenarios {
  var rows: [Str; 15] = ["......................."; 15]
  rows[7] = "...........*..........."
  expect_on(rows, "SLOW DOWN --repairs 1", CommandResult {
    stdout: """
      .###..#......###..#...#
      #...#.#.....#...#.#...#
      #.....#.....#...#.#...#
      .###..#.....#...#.#.#.#
      ....#.#.....#...#.#.#.#
      #...#.#.....#...#.#.#.#
      .###..#####..###...#.#.
      ...........#...........
      ####...###..#...#.#...#
      #...#.#...#.#...#.#...#
      #...#.#...#.#...#.##..#
      #...#.#...#.#.#.#.#.#.#
      #...#.#...#.#.#.#.#..##
      #...#.#...#.#.#.#.#...#
      ####...###...#.#..#...#

      Font: standard
      Row 1, column 1: SLOW
      Row 9, column 1: DOWN
      Penalty: 20
      Lamps to repair, in this order:
      1. Row 8, column 12 (stuck on): lowers the penalty to 0

      """,
  })
}

test "stray lights are listed after the lamps that matter" with scenarios {
  with_files(() => {
    expect run_command("worn.map C -f mine.font").stdout.ends_with("""
      Penalty: 10
      Lamps to repair, in this order:
      1. Row 4, column 1 (dead): lowers the penalty to 0
      2. Row 1, column 1 (stuck on): puts out a stray light

      """)
  })
}

test "a refusal exits with 1, and prints no frame" with scenarios {
  with_files(() => {
    expect run_command("two.map C O -f mine.font -r 0")
      == refused("no layout is readable with these faults")
    expect run_command("two.map CO -f mine.font") == refused("font mine doesn't fit the board")
    expect run_command("hi.map O -f twins.font")
      == refused("font twins draws 'O' just like another letter")
    expect run_command("hi.map Hi")
      == refused("font standard has no 'i'; font narrow has no 'i'; font small has no 'i'")
  })
}

test "a message's case is never changed to suit a font" with scenarios {
  reasons = ["standard", "narrow", "small"].map(name => "font {name} has no 'o'")
  expect_on_healthy(24, 7, "Fog", refused(reasons.join("; ")))
}

test "a font is no use if it draws a letter just like another" with scenarios {
  expect_on_healthy(
    3,
    3,
    "O --font zero.font",
    refused("font zero draws 'O' just like another letter"),
  )
}

test "a refusal lists the repairs that would let the message be shown" with scenarios {
  with_files(() => {
    expect run_command("burnt.map O -f mine.font --repairs 3") == CommandResult {
      ..refused("no layout is readable with these faults"),
      stdout: """
        Lamps to repair, in this order:
        1. Row 2, column 3 (dead): helps, but isn't enough
        2. Row 1, column 1 (dead): makes the message readable, with penalty 30
        3. Row 1, column 2 (dead): lowers the penalty to 20

        """,
    }
  })
}

test "a refusal's repairs that help equally are listed in reading order" with scenarios {
  expect_on(["xxx", "x.x", "..."], "O --font ring.font --repairs 3", CommandResult {
    ..refused("no layout is readable with these faults"),
    stdout: """
      Lamps to repair, in this order:
      1. Row 1, column 1 (dead): helps, but isn't enough
      2. Row 1, column 2 (dead): makes the message readable, with penalty 53
      3. Row 1, column 3 (dead): lowers the penalty to 28

      """,
  })
}
