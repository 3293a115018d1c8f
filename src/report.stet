// The words that the technician reads. Rows and columns count from 1 here.
import ./board { Board }
import ./cost { Cost }
import ./font { Font }
import ./frame { Frame, Placed }
import ./line { Obstacle }
import ./message { Symbol }
import ./plan { Hopeless }
import ./readable { gap_before }
import ./repairs { Repair }
import ./rules

// Returns each phase's frame and where its lines are, and the font and the penalty.
pub fn layout_sheet(
  board: Board,
  font: Font,
  phases: [List<Placed>],
  symbols: [Symbol],
  penalty: Cost,
) -> Text {
  claim is_sheet(result.bytes, board, font, phases, symbols, penalty)

  if phases is [letters] {
    seen = rules.checked_frame(board, font, letters, symbols)
    return "{frame.picture(seen)}\nFont: {font.name}\n{line_list(font, letters)}Penalty: {penalty}\n"
  }

  var text = "", start = 0
  spec var frames = List<Frame>()
  for k, letters in phases {
    invariant start == readable.start_of(phases, k) and frames.size == k
    invariant every j in 0..k { frame.shows(frames[j], board, font, phases[j]) }
    invariant text.bytes == phased(frames, font, phases, symbols)

    seen = rules.checked_frame(board, font, letters, symbols[start..start + letters.size])
    text.add("Phase {k + 1} of {phases.size}\n{frame.picture(seen)}\n{line_list(font, letters)}\n")
    start += letters.size
    spec frames = frames + [seen]
  }

  "{text}Font: {font.name}\nPenalty: {penalty}\n"
}

pub spec fn is_sheet(
  text: [u8],
  board: Board,
  font: Font,
  phases: [List<Placed>],
  symbols: [Symbol],
  penalty: Int,
) -> Bool {
  if phases is [letters] {
    return any seen: Frame {
      frame.shows(seen, board, font, letters)
        and text == frame.pictured(seen) + caption(font, letters, symbols, penalty)
    }
  }

  any seen: List<Frame> {
    seen.size == phases.size
      and (every k, letters in phases { frame.shows(seen[k], board, font, letters) })
      and text
        == phased(seen, font, phases, symbols) + "Font: {font.name}\nPenalty: {penalty}\n".bytes
  }
}

spec fn caption(font: Font, letters: [Placed], symbols: [Symbol], penalty: Int) -> [u8] {
  "\nFont: {font.name}\n".bytes
    + listed(font, letters, symbols, letters.size)
    + "Penalty: {penalty}\n".bytes
}

// A heading, a picture and a list of lines for each of the first phases, which have these frames.
spec fn phased(seen: [Frame], font: Font, phases: [List<Placed>], symbols: [Symbol]) -> [u8] {
  k = seen.size - 1
  letters = phases.get(k) else return []
  start = readable.start_of(phases, k)
  if start + letters.size > symbols.size { return [] }
  phased(seen[..k], font, phases, symbols)
    + "Phase {k + 1} of {phases.size}\n".bytes
    + frame.pictured(seen[k])
    + "\n".bytes
    + listed(font, letters, symbols[start..start + letters.size], letters.size)
    + "\n".bytes
}

// The first symbols of the message, broken where the letters are. Each line begins with the row and
// column of its first letter's top left corner.
spec fn listed(font: Font, letters: [Placed], symbols: [Symbol], count: Int) -> [u8] {
  i = count - 1
  if i < 0 or i >= letters.size or i >= symbols.size { return [] }
  start = if gap_before(font, letters, i) is none {
    "Row {letters[i].top + 1}, column {letters[i].left + 1}: ".bytes
  } else if symbols[i].starts_word {
    " ".bytes
  } else {
    "".bytes
  }

  end = if gap_before(font, letters, i + 1) is none { "\n".bytes } else { "".bytes }
  listed(font, letters, symbols, i) + start + "{symbols[i].letter}".bytes + end
}

fn line_list(font: Font, letters: [Placed]) -> Text {
  claim every symbols: List<Symbol> {
    if readable.spells(font, letters, symbols) {
      result.bytes == listed(font, letters, symbols, letters.size)
    }
  }

  var text = ""
  for i, letter in letters {
    invariant every symbols: List<Symbol> {
      if readable.spells(font, letters, symbols) { text.bytes == listed(font, letters, symbols, i) }
    }

    if letters.get(i - 1)?.top != letter.top {
      text.add("Row {letter.top + 1}, column {letter.left + 1}: ")
    } else if letter.left - letters[i - 1].right(font) >= font.word_gap.least {
      text.push(' ')
    }

    text.push_char(font.shapes[letter.shape].letter)
    if letters.get(i + 1)?.top != letter.top { text.push('\n') }
  }

  text
}

pub fn repair_list(repairs: [Repair]) -> Text {
  claim result.bytes == itemized(repairs)

  if repairs.is_empty() { return "No single repair would improve this frame.\n" }
  var text = "Lamps to repair, in this order:\n"
  for index, repair in repairs {
    invariant text.bytes == "Lamps to repair, in this order:\n".bytes + entries(repairs[..index])

    lamp = "Row {repair.spot.y + 1}, column {repair.spot.x + 1} ({repair.fault.state})"
    text.add("{index + 1}. {lamp}: {benefit(repair)}\n")
  }

  text
}

pub spec fn itemized(repairs: [Repair]) -> [u8] {
  if repairs.size == 0 { return "No single repair would improve this frame.\n".bytes }
  "Lamps to repair, in this order:\n".bytes + entries(repairs)
}

// A numbered line for each repair, with the lamp's place, its fault and what the repair does.
spec fn entries(repairs: [Repair]) -> [u8] {
  repair = repairs.last() else return []
  fault = match repair.fault {
    :working => "working".bytes
    :dead => "dead".bytes
    :stuck_on => "stuck on".bytes
  }

  entries(repairs[..repairs.size - 1])
    + "{repairs.size}. Row {repair.spot.y + 1}, column {repair.spot.x + 1} (".bytes
    + fault
    + "): ".bytes
    + promised(repair.cost_before, repair.after.cost)
    + "\n".bytes
}

spec fn promised(before: Int, after: Int) -> [u8] {
  match (before < cost.unreadable, after < cost.unreadable) {
    (_, false) => "helps, but isn't enough".bytes
    (false, true) => "makes the message readable, with penalty {after}".bytes
    (true, true) if after == before => "puts out a stray light".bytes
    (true, true) => "lowers the penalty to {after}".bytes
  }
}

fn benefit(repair: Repair) -> Text {
  claim result.bytes == promised(repair.cost_before, repair.after.cost)

  if not cost.is_readable(repair.after.cost) { return "helps, but isn't enough" }
  if not cost.is_readable(repair.cost_before) {
    return "makes the message readable, with penalty {repair.after.cost}"
  }

  if repair.after.cost == repair.cost_before { return "puts out a stray light" }
  "lowers the penalty to {repair.after.cost}"
}

pub fn obstacles(fonts: [Font], hopeless: Hopeless) -> Text {
  reasons =
    List.filled_by(fonts.size, i => "font {fonts[i].name} {describe(hopeless.obstacles[i])}")
  reasons.join("; ")
}

fn describe(obstacle: Obstacle) -> Text {
  match obstacle {
    :missing_letter(letter) => "has no '{letter}'"
    :too_long => "doesn't fit the board"
    :twin_letter(letter) => "draws '{letter}' just like another letter"
    :one_like_two => "can't tell one letter from two"
  }
}
