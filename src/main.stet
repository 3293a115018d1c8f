// Reads the command line and the files, and prints the result. Only this module uses ports.
import cli
import io
import system
import ./audit
import ./board { Board, Columns }
import ./built_in
import ./font { Font }
import ./frame
import ./message { Message, PhaseCount }
import ./plan { Outcome, Plan }
import ./readable
import ./refusal
import ./repairs
import ./report
import ./source

// Lays out a message around a sign's failed lamps. These marks may stand between its words:
//   ~   ties two words, so that they stay on one line
//   |   ends a phrase, which has its own lines and is never divided between phases
//   ||  ends a phrase and its phase, which is one of the frames that the sign shows in turn
// The shell needs them quoted, as in 'BRIDGE OUT | USE EXIT~14'. \| and \~ are ordinary letters.
data Options {
  map: cli.File,          // the fault map: . is a working lamp, x is dead and * is stuck on
  words: List<Text>,      // the words to show, and any marks
  fonts: List<cli.File>,  // a font to use in place of the built-in ones; repeat it, best first
  columns: Text?,         // the first and last columns that the message may use, counted from 1
  phases: PhaseCount?,    // the most phases to use; by default, one more than there are || marks
  repairs: Size = 5,      // the most lamps to list for repair
}

Options is cli.Cli {
  map as "MAP",
  words as "WORD",
  fonts as "-f --font",
  columns as "--columns A-B",
  repairs as "-r --repairs"
}

type Failure = refused(Text) | bad_input(Text) | lost_output(Text)

// What the user asked for.
data Request { board: Board, fonts: List<Font>, message: Message }

fn read_text(file: cli.File) -> Text {
  io.read_text(file.path()) catch e { fail Failure.bad_input("{e.unquoted()}") }
}

fn read_board(file: cli.File, typed_columns: Text?) -> Board {
  claim if succeeds {
    is_board_in(file, result) and has_columns(result, typed_columns)
  }

  claim never (fails Failure.refused(_))

  whole = Board.parse(read_text(file)) catch source.Error(e) {
    fail Failure.bad_input(e.describe(file.text()))
  }

  typed = typed_columns else return whole
  columns = Columns.parse(typed, whole.width)
    else fail Failure.bad_input("--columns has to be A-B, where 1 <= A <= B <= {whole.width}")
  Board { ..whole, columns }
}

fn read_font(file: cli.File) -> Font {
  claim if succeeds { is_font_in(file, result) }
  claim never (fails Failure.refused(_))

  Font.parse(read_text(file)) catch source.Error(e) {
    fail Failure.bad_input(e.describe(file.text()))
  }
}

spec fn is_board_in(file: cli.File, board: Board) -> Bool {
  any io.read_text(path, _) returned text {
    path == file.path()
      and Board.parse(text) returns parsed
      and parsed.width == board.width
      and parsed.rows == board.rows
  }
}

spec fn has_columns(sign: Board, typed_columns: Text?) -> Bool {
  typed = typed_columns else return sign.columns.first == 0 and sign.columns.end == sign.width
  board.are_typed_as(sign.columns, typed)
}

spec fn is_font_in(file: cli.File, font: Font) -> Bool {
  any io.read_text(path, _) returned text {
    path == file.path() and Font.parse(text) returns parsed and parsed == font
  }
}

spec fn is_message_in(options: Options, asked: Message) -> Bool {
  any parts: List<Text> {
    parts == options.words.flat_map(argument => argument.bytes.word_list())
      and message.is_typed_as(asked, parts, options.phases)
  }
}

spec fn is_asked_for(request: Request, options: Options) -> Bool {
  is_message_in(options, request.message)
    and is_board_in(options.map, request.board)
    and has_columns(request.board, options.columns)
    and if options.fonts.is_empty() {
      request.fonts == built_in.fonts()
    } else {
      request.fonts.size == options.fonts.size
        and every i, file in options.fonts { is_font_in(file, request.fonts[i]) }
    }
}

fn split_words(arguments: [Text]) -> List<Text> {
  claim result == arguments.flat_map(argument => argument.bytes.word_list())

  var words = List<Text>()
  for argument in arguments {
    spec before = words
    for word in argument.words() {
      invariant words + _rest.remaining() == before + argument.bytes.word_list()

      words.push(word)
    }
  }

  words
}

fn read_request(options: Options) -> Request {
  claim if succeeds { is_asked_for(result, options) }
  claim never (fails Failure.refused(_))

  words = split_words(options.words)
  if words.is_empty() { fail Failure.bad_input("the message has no words") }
  message = Message.parse(words, options.phases) catch mistake {
    fail Failure.bad_input(mistake.describe())
  }

  board = read_board(options.map, options.columns)
  if options.fonts.is_empty() { return Request { board, fonts: built_in.fonts(), message } }
  var fonts = List<Font>()
  for i, file in options.fonts {
    invariant fonts.size == i and every k in 0..i { is_font_in(options.fonts[k], fonts[k]) }

    font = read_font(file)
    prove is_font_in(file, font)
    fonts.push(font)
  }

  Request { board, fonts, message }
}

fn print(text: Str) {
  claim if succeeds { io.printed() == text.bytes }
  claim if fails { fails Failure.lost_output(_) }

  io.with_stdout(add => add(text)) catch e { fail Failure.lost_output("output was lost: {e}") }
}

fn answer(request: Request, repair_limit: Size) {
  claim if fails Failure.refused(_) { frame.picture never called }
  claim if fails Failure.refused(_) {
    every font in request.fonts { readable.cannot_show(request.board, font, request.message) }
  }

  // Rule 11.
  claim if fails Failure.refused(reason) {
    reason == "no layout is readable with these faults" or every font in request.fonts {
      readable.cannot_show(readable.if_healthy(request.board), font, request.message)
    }
  }

  claim before print(text) {
    any Plan.outcome(_) returned outcome {
      audit.is_true(outcome, request.board, request.fonts, request.message)
        and (is_sheet_for(request, outcome, text) or is_repair_list_for(request, outcome, text))
    }
  }

  claim if succeeds {
    any Plan.outcome(_) returned outcome {
      any print(text) returned _ { is_sheet_for(request, outcome, text) }
    }
  }

  Request { board, fonts, message } = request
  plan = Plan.new(board, fonts, message) catch e {
    refusal.confirm_hopeless(board, fonts, message)
    fail Failure.refused(report.obstacles(fonts, e))
  }

  outcome = plan.outcome()
  if not audit.outcome_holds(board, fonts, message, outcome) {
    panic("the search's answer is wrong")
  }

  if outcome.layout is some(layout) {
    print(
      report.layout_sheet(board, fonts[layout.font], layout.phases, message.symbols, outcome.cost)
    )
  }

  if repair_limit > 0 {
    listed = repairs.most_worthwhile(plan, repair_limit)
    if not audit.repairs_hold(board, fonts, message, outcome, listed) { panic("a repair is wrong") }
    print(report.repair_list(listed))
  }

  if outcome.layout is none {
    fail Failure.refused("no layout is readable with these faults")
  }
}

spec fn is_sheet_for(request: Request, outcome: Outcome, text: Str) -> Bool {
  outcome.layout is some(layout)
    and request.fonts.get(layout.font) is some(font)
    and report.is_sheet(
      text.bytes, request.board, font, layout.phases, request.message.symbols, outcome.cost,
    )
}

spec fn is_repair_list_for(request: Request, outcome: Outcome, text: Str) -> Bool {
  any repairs.most_worthwhile(_, _) returned listed {
    text.bytes == report.itemized(listed)
      and audit.are_true(listed, outcome, request.board, request.fonts, request.message)
  }
}

fn run(options: Options) {
  claim before answer(request, limit) {
    is_asked_for(request, options) and limit == options.repairs
  }

  claim answer.calls.size <= 1
  claim if succeeds { answer returned _ }
  claim if fails Failure.refused(_) { answer failed Failure.refused(_) }

  answer(read_request(options), options.repairs)
}

fn report_error(exit_code: u8, message: Str) -> u8 {
  io.report(exit_code, "lamps: {system.unquoted_line(message)}")
}

fn main() -> u8 {
  claim before run(options) {
    any cli.read<Options>(_, _, _, _, _) returned given { identical(given, options) }
  }

  claim (result == 1) == (run failed Failure.refused(_))
  claim if result == 0 { run returned _ or cli.report called }
  claim never uses Stdout except [print, cli.read, cli.report]
  claim never uses print except [answer]
  claim never uses answer except [run]

  options = cli.read<Options>("lamps") catch e { return cli.report(e) }
  run(options) catch failure {
    return match failure {
      :refused(reason) => report_error(1, "refused: {reason}")
      :bad_input(message) => report_error(2, message)
      :lost_output(message) => report_error(3, message)
    }
  }

  0
}
