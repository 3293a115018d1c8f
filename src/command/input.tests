// What the command reads, and what it rejects.
import server/scenarios { CommandResult, run_command }
import ../main { bad_input, with_files }

test "the command takes fonts from files, and words in one argument or several" with scenarios {
  with_files(() => {
    typed = each("two.map O C --font mine.font", "-f mine.font two.map ' O  C '")
    expect run_command(typed) == CommandResult {
      stdout: """
        ###
        #.#
        ###
        ...
        ###
        #..
        ###

        Font: mine
        Row 1, column 1: O
        Row 5, column 1: C
        Penalty: 0
        No single repair would improve this frame.

        """,
    }
  })
}

test "dark columns at a letter's sides don't widen the gaps" with scenarios {
  with_files(() => {
    expect run_command("blank.map II H -f padded.font").stdout.lines().first() == "..#.#..#.#.."
  })
}

test "bad input exits with 2" with scenarios {
  with_files(() => {
    expect run_command("hi.map HI --repairs many").exit_code == 2
    expect run_command("absent.map HI") == bad_input("absent.map: no such file or folder")
    expect run_command("ragged.map HI")
      == bad_input("ragged.map:2: this row is 1 wide, but the first is 2")
    expect run_command("hi.map HI -f two.map") == bad_input("two.map:1: expected: name WORD")
    expect run_command(each("hi.map", "hi.map ' '")) == bad_input("the message has no words")
  })
}
