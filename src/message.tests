// Returns the symbols, with each mark by its name, or else the mistake.
fn reading(typed: Str) -> Text {
  parsed = Message.parse(typed.words().map(part => "{part}"), none) catch e { return e.describe() }
  parts = parsed.symbols.map(symbol => {
    before = if symbol.starts_word { symbol.mark.map(mark => "<{mark.name}>") else " " } else { "" }
    "{before}{symbol.letter}"
  })

  parts.join("").trim()
}

test "white space around a mark is optional" {
  expect reading("AT EXIT{each("~", " ~", "~ ", " ~ ")}5") == "AT EXIT<tie>5"
  expect reading("FOG{each("|", " |", "| ", " | ")}GO SLOW") == "FOG<phrase>GO SLOW"
  expect reading("FOG{each("||", " ||", "|| ", " || ")}ICE") == "FOG<phase>ICE"
  expect reading("A~B~É|C") == "A<tie>B<tie>É<phrase>C"
}

test "a backslash makes a mark a letter, and is otherwise itself" {
  expect reading(`C\|O \~ \|\~`) == "C|O ~ |~"
  expect reading(`\||\~~\|`) == "|<phrase>~<tie>|"
  expect reading(`\|||\|`) == "|<phase>|"
  expect reading(`A\B \\ \`) == `A\B \\ \`
  expect reading(`A\\|B`) == `A\|B`
  expect reading(`A\ |B`) == `A\<phrase>B`
}

test "a mark needs a word on each side" {
  expect reading(each("|", "| A", "|A")) == "the mark | has no word before it"
  expect reading(each("A~", "A ~", "A|B~")) == "the mark ~ has no word after it"
  expect reading(each("A~|B", "A ~ | B")) == "the marks ~ and | have no word between them"
  expect reading("A~~B") == "the marks ~ and ~ have no word between them"
  expect reading("A| |B") == "the marks | and | have no word between them"
}

test "only two bars that touch are one mark" {
  expect reading("A|||B") == "the marks || and | have no word between them"
  expect reading("A||||B") == "the marks || and || have no word between them"
  expect reading("||A") == "the mark || has no word before it"
  expect reading("A||") == "the mark || has no word after it"
}

fn limit_for(typed: Str, phases: PhaseCount?) -> Int? {
  Message.parse(["{typed}"], phases).phase_limit catch :too_many_phases(_, _) { none }
}

test limit_for {
  "A|B|C", none      => 1
  "A||B|C", none     => 2
  "A||B||C", none    => 3
  "A||B||C||D", none => none
  "A", 3             => 3
  "A||B", 1          => none
  "A||B", 2          => 2
  "A||B||C", 2       => none
  "A||B||C||D", 3    => none
}
