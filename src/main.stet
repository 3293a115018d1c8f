// Reads the command line and the files, and prints the result. Only this module uses ports.
import cli
import io
import system
import ./audit
import ./board { Board }
import ./built_in
import ./font { Font }
import ./frame
import ./plan { Plan }
import ./refusal
import ./repairs
import ./report
import ./rules
import ./source

// Lays out a message around a sign's failed lamps.
data Options {
  map: cli.File,          // the fault map: . is a working lamp, x is dead and * is stuck on
  message: List<Text>,    // the words to show
  fonts: List<cli.File>,  // a font to use in place of the built-in ones; repeat it, best first
  repairs: Size = 5,      // the most lamps to list for repair
}

Options is cli.Cli {
  map as "MAP", message as "WORD", fonts as "-f --font", repairs as "-r --repairs"
}

type Failure = refused(Text) | bad_input(Text) | lost_output(Text)

fn read_file<T: Owned>(file: cli.File, parse: fn(Str) -> T fails source.Error) -> T {
  text = io.read_text(file.path()) catch e { fail Failure.bad_input("{e.unquoted()}") }
  parse(text) catch e { fail Failure.bad_input(e.describe(file.text())) }
}

fn print(text: Str) {
  io.with_stdout(add => add(text)) catch e { fail Failure.lost_output("output was lost: {e}") }
}

fn run(options: Options) {
  claim before frame.picture(shown) {
    any rules.checked_frame(_, _, _, _) returned checked { checked == shown }
  }

  claim if fails Failure.refused(_) { frame.picture never called }
  claim before report.obstacles(_, _) { refusal.confirm returned _ }
  claim before report.repair_list(_) { audit.repairs_hold returned true }

  words = options.message.flat_map(argument => argument.words().map(word => "{word}"))
  if words.is_empty() { fail Failure.bad_input("the message has no words") }
  board = read_file(options.map, Board.parse)
  var fonts = options.fonts.map(file => read_file(file, Font.parse))
  if fonts.is_empty() { fonts = built_in.fonts() }

  plan = Plan.new(board, fonts, words) catch e {
    refusal.confirm(board, fonts, words)
    fail Failure.refused(report.obstacles(fonts, e))
  }

  outcome = plan.outcome()
  if not audit.outcome_holds(board, fonts, words, outcome) { panic("the search's answer is wrong") }
  if outcome.layout is some(layout) {
    print(report.layout_sheet(board, fonts[layout.font], layout.letters, words, outcome.cost))
  }

  if options.repairs > 0 {
    listed = repairs.most_worthwhile(plan, options.repairs)
    if not audit.repairs_hold(board, fonts, words, outcome, listed) { panic("a repair is wrong") }
    print(report.repair_list(listed))
  }

  if outcome.layout is none {
    fail Failure.refused("no layout is readable with these faults")
  }
}

fn report_error(exit_code: u8, message: Str) -> u8 {
  io.report(exit_code, "lamps: {system.unquoted_line(message)}")
}

fn main() -> u8 {
  options = cli.read<Options>("lamps") catch e { return cli.report(e) }
  run(options) catch failure {
    return match failure {
      :refused(reason) => report_error(1, "refused: {reason}")
      :bad_input(message) => report_error(2, message)
      :lost_output(message) => report_error(3, message)
    }
  }

  0
}
