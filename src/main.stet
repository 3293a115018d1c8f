// lamps MAP
import cli
import io
import system
import ./board { Board }
import ./built_in
import ./frame
import ./source

// Shows how a board with failed lamps looks.
data Options {
  map: cli.File,  // the fault map: . is a working lamp, x is dead and * is stuck on
}

Options is cli.Cli { map as "MAP" }

type BadInput { message: Text }

fn read_file<T: Owned>(file: cli.File, parse: fn(Str) -> T fails source.Error) -> T {
  text = io.read_text(file.path()) catch e { fail BadInput { message: "{e.unquoted()}" } }
  parse(text) catch e { fail BadInput { message: e.describe(file.text()) } }
}

fn report_error(exit_code: u8, message: Str) -> u8 {
  io.report(exit_code, "lamps: {system.unquoted_line(message)}")
}

fn main() -> u8 {
  options = cli.read<Options>("lamps") catch e { return cli.report(e) }
  board = read_file(options.map, Board.parse) catch e { return report_error(2, e.message) }
  Console.print(frame.picture(frame.draw(board, built_in.fonts()[0], [])).trim_end())
  0
}
