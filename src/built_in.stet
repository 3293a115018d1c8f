// The fonts that are used when the command line names none.
import ./font { Font }

const standard: [u8] = embed "../fonts/standard.font"
const narrow: [u8] = embed "../fonts/narrow.font"
const small: [u8] = embed "../fonts/small.font"

// The best comes first.
pub fn fonts() -> List<Font> { [parse(standard), parse(narrow), parse(small)] }

fn parse(file: [u8]) -> Font {
  Font.parse(file.utf8_lossy()) catch e { panic("{e.describe("a built-in font")}") }
}

test "each font has the same letters, and alternates for many of them" {
  expect fonts().map(font => font.name) == ["standard", "narrow", "small"]
  for font in fonts() {
    usual = font.shapes.filter(shape => not shape.is_alternate)
    expect usual.map(shape => "{shape.letter}").join("")
      == "ABCDEFGHIJKLMNOPQRSTUVWXYZ0123456789.:-/'&<>"
    expect font.shapes.size >= usual.size + 10
  }
}
