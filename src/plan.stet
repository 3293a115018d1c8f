// Chooses among the fonts.
import ./board { Board }
import ./cost { Cost }
import ./font { Font }
import ./frame { Placed }
import ./line { Setter }
import ./page { Page }

// The search's state for one message on one board, in each font that could show the message if
// every lamp worked.
pub type Plan { pub readonly board: Board, choices: List<Choice> }

data Choice { setter: Setter, page: Page, font_cost: Cost }

pub data Layout { font: Font, letters: List<Placed> }

// Why a font is no use, whatever is repaired.
pub type Obstacle = missing_letter(Char) | too_long | twin_letters

// No font is any use. There's an obstacle for each of them.
pub data Hopeless { obstacles: List<Obstacle> }

// The best font comes first.
pub fn Plan.new(board: Board, fonts: [Font], words: [Text]) -> Plan {
  require not words.is_empty(), words.all(word => not word.is_empty())

  var choices = List<Choice>(), obstacles = List<Obstacle>()
  for index, font in fonts {
    setter = setter_for(board, font, words) catch obstacle {
      obstacles.push(obstacle)
      continue
    }

    page = Page.new(board, setter)
    choices.push(Choice { setter, page, font_cost: cost.later_font * index })
  }

  if choices.is_empty() { fail Hopeless { obstacles } }
  Plan { board, choices }
}

fn setter_for(board: Board, font: Font, words: [Text]) -> Setter {
  for word in words {
    for letter in word.chars {
      if not font.has(letter) { fail Obstacle.missing_letter(letter) }
    }
  }

  setter = Setter.new(font, words, board.width)
  healthy_cost = Page.new(Board.healthy(board.width, board.height()), setter).least_cost(font)
  if healthy_cost == cost.impossible { fail Obstacle.too_long }
  if not cost.is_readable(healthy_cost) { fail Obstacle.twin_letters }
  setter
}

fn Choice.total(self, page: Page) -> Cost { @font_cost + page.least_cost(@setter.kit.font) }

pub fn Plan.least_cost(self) -> Cost {
  @choices.map(choice => choice.total(choice.page)).min() else panic("a plan has a font")
}

// Returns none if no allowed layout is readable.
pub fn Plan.best_layout(self) -> Layout? {
  best = @choices.min_by(choice => choice.total(choice.page)) else panic("a plan has a font")
  if not cost.is_readable(best.total(best.page)) { return none }
  Layout { font: best.setter.kit.font, letters: best.page.place(@board, best.setter) }
}
