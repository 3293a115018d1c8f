// The words that the technician reads. Rows and columns count from 1 here.
import ./cost { Cost }
import ./font { Font }
import ./line { Obstacle }
import ./plan { Hopeless, Layout }
import ./rules

pub fn layout_summary(layout: Layout, penalty: Cost) -> Text {
  var text = "Font: {layout.font.name}\n"
  for line in layout.letters.chunks_by(letter => letter.top) {
    words = rules.read_words(layout.font, line) else panic("the layout has been checked")
    text.add("Row {line[0].top + 1}, column {line[0].left + 1}: {words.join(" ")}\n")
  }

  text + "Penalty: {penalty}\n"
}

pub fn obstacles(fonts: [Font], hopeless: Hopeless) -> Text {
  reasons =
    List.filled_by(fonts.size, i => "font {fonts[i].name} {describe(hopeless.obstacles[i])}")
  reasons.join("; ")
}

fn describe(obstacle: Obstacle) -> Text {
  match obstacle {
    :missing_letter(letter) => "has no '{letter}'"
    :too_long => "doesn't fit the board"
    :twin_letter(letter) => "draws '{letter}' just like another letter"
  }
}
