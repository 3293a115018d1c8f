// What fault maps and font files have in common: numbered lines, comments and errors.

pub data Line { number: Int, text: Str }

// There's no line number for a mistake in the file as a whole.
pub data Error { line_number: Int?, message: Text }

// Returns the lines that aren't blank or comments, without the space around them.
pub fn lines(file: Str) -> List<Line> {
  var kept = List<Line>()
  for index, line in file.trim_prefix("\u{feff}").lines() {
    text = line.trim()
    if not text.is_empty() and not text.starts_with("//") {
      kept.push(Line { number: index + 1, text })
    }
  }

  kept
}

pub fn Line.error(self, message: Str) -> Error { Error { line_number: @number, message } }

pub fn error(message: Str) -> Error { Error { line_number: none, message } }

pub fn Error.describe(self, file_name: Str) -> Text {
  if @line_number is some(number) { return "{file_name}:{number}: {@message}" }
  "{file_name}: {@message}"
}
