// Returns the symbols, with each mark by its name, or else the mistake.
fn reading(typed: Str) -> Text {
  parsed = Message.parse(typed.words().map(part => "{part}")) catch e { return e.describe() }
  parts = parsed.symbols.map(symbol => {
    before = if symbol.starts_word { symbol.mark.map(mark => "<{mark.name}>") else " " } else { "" }
    "{before}{symbol.letter}"
  })

  parts.join("").trim()
}

test "white space around a mark is optional" {
  expect reading("AT EXIT{each("~", " ~", "~ ", " ~ ")}5") == "AT EXIT<tie>5"
  expect reading("FOG{each("|", " |", "| ", " | ")}GO SLOW") == "FOG<phrase>GO SLOW"
  expect reading("A~B~É|C") == "A<tie>B<tie>É<phrase>C"
}

test "a backslash makes a mark a letter, and is otherwise itself" {
  expect reading(`C\|O \~ \|\~`) == "C|O ~ |~"
  expect reading(`\||\~~\|`) == "|<phrase>~<tie>|"
  expect reading(`A\B \\ \`) == `A\B \\ \`
  expect reading(`A\\|B`) == `A\|B`
  expect reading(`A\ |B`) == `A\<phrase>B`
}

test "a mark needs a word on each side" {
  expect reading(each("|", "| A", "|A")) == "the mark | has no word before it"
  expect reading(each("A~", "A ~", "A|B~")) == "the mark ~ has no word after it"
  expect reading(each("A~|B", "A ~ | B")) == "the marks ~ and | have no word between them"
  expect reading("A~~B") == "the marks ~ and ~ have no word between them"
  expect reading("A| |B") == "the marks | and | have no word between them"
}
