// The words that the technician reads. Rows and columns count from 1 here.
import ./cost { Cost }
import ./font { Font }
import ./frame { Placed }
import ./line { Obstacle }
import ./plan { Hopeless }
import ./repairs { Repair }
import ./rules

pub fn layout_summary(font: Font, letters: [Placed], penalty: Cost) -> Text {
  var text = "Font: {font.name}\n"
  for line in letters.chunks_by(letter => letter.top) {
    words = rules.read_words(font, line) else panic("the layout has been checked")
    text.add("Row {line[0].top + 1}, column {line[0].left + 1}: {words.join(" ")}\n")
  }

  text + "Penalty: {penalty}\n"
}

pub fn repair_list(repairs: [Repair]) -> Text {
  if repairs.is_empty() { return "No single repair would improve this frame.\n" }
  var text = "Lamps to repair, in this order:\n"
  for index, repair in repairs {
    lamp = "Row {repair.spot.y + 1}, column {repair.spot.x + 1} ({repair.fault.state})"
    text.add("{index + 1}. {lamp}: {benefit(repair)}\n")
  }

  text
}

fn benefit(repair: Repair) -> Text {
  if not cost.is_readable(repair.after.cost) { return "helps, but isn't enough" }
  if not cost.is_readable(repair.cost_before) {
    return "makes the message readable, with penalty {repair.after.cost}"
  }

  if repair.after.cost == repair.cost_before { return "puts out a stray light" }
  "lowers the penalty to {repair.after.cost}"
}

pub fn obstacles(fonts: [Font], hopeless: Hopeless) -> Text {
  reasons =
    List.filled_by(fonts.size, i => "font {fonts[i].name} {describe(hopeless.obstacles[i])}")
  reasons.join("; ")
}

fn describe(obstacle: Obstacle) -> Text {
  match obstacle {
    :missing_letter(letter) => "has no '{letter}'"
    :too_long => "doesn't fit the board"
    :twin_letter(letter) => "draws '{letter}' just like another letter"
  }
}
