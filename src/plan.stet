// Chooses among the fonts.
import ./board { Board }
import ./cost { Cost }
import ./font { Font }
import ./frame { Placed }
import ./line { Obstacle, Setter }
import ./page { Page }

// The search's state for one message on one board, in each font that could show the message if
// every lamp worked.
pub type Plan { pub readonly board: Board, choices: List<Choice> }

data Choice { setter: Setter, page: Page, font_cost: Cost }

pub data Layout { font: Font, letters: List<Placed> }

// No font is any use. There's an obstacle for each of them.
pub data Hopeless { obstacles: List<Obstacle> }

// The best font comes first.
pub fn Plan.new(board: Board, fonts: [Font], words: [Text]) -> Plan {
  require not words.is_empty(), words.all(word => not word.is_empty())

  var choices = List<Choice>(), obstacles = List<Obstacle>()
  for index, font in fonts {
    choices.push(Choice.new(board, font, words, cost.later_font * index)) catch obstacle {
      obstacles.push(obstacle)
    }
  }

  if choices.is_empty() { fail Hopeless { obstacles } }
  Plan { board, choices }
}

fn Choice.new(board: Board, font: Font, words: [Text], font_cost: Cost) -> Choice {
  setter = Setter.new(font, words, board.width)
  page = Page.new(board, setter)
  if page.least_cost(font) == cost.impossible { fail Obstacle.too_long }
  Choice { setter, page, font_cost }
}

fn Choice.total(self, page: Page) -> Cost { @font_cost + page.least_cost(@setter.kit.font) }

pub fn Plan.least_cost(self) -> Cost {
  @choices.map(choice => choice.total(choice.page)).min() else panic("a plan has a font")
}

// Returns none if no allowed layout is readable.
pub fn Plan.best_layout(self) -> Layout? {
  best = @choices.min_by(choice => choice.total(choice.page)) else panic("a plan has a font")
  if not cost.is_readable(best.total(best.page)) { return none }
  Layout { font: best.setter.kit.font, letters: best.page.place(@board, best.setter) }
}
