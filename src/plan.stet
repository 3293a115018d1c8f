// Chooses among the fonts, and finds which repair would help most.
import parallel
import ./board { Board, Spot }
import ./cost { Cost }
import ./font { Font }
import ./frame { Placed }
import ./line { Obstacle, Setter }
import ./page { Page }

// The search's state for one message on one board, in each font that could show the message if
// every lamp worked.
pub type Plan { pub readonly board: Board, choices: List<Choice> }

data Choice { page: Page, font_cost: Cost }

pub data Layout { font: Font, letters: List<Placed> }

// No font is any use. There's an obstacle for each of them.
pub data Hopeless { obstacles: List<Obstacle> }

// The best font comes first.
pub fn Plan.new(board: Board, fonts: [Font], words: [Text]) -> Plan {
  require not words.is_empty(), words.all(word => not word.is_empty())

  var choices = List<Choice>(), obstacles = List<Obstacle>()
  for index, font in fonts {
    choices.push(Choice.new(board, font, words, cost.later_font * index)) catch obstacle {
      obstacles.push(obstacle)
    }
  }

  if choices.is_empty() { fail Hopeless { obstacles } }
  Plan { board, choices }
}

fn Choice.new(board: Board, font: Font, words: [Text], font_cost: Cost) -> Choice {
  page = Page.new(board, Setter.new(font, words, board.width))
  if page.least_cost() == cost.impossible { fail Obstacle.too_long }
  Choice { page, font_cost }
}

fn Choice.total(self) -> Cost { @font_cost + @page.least_cost() }

pub fn Plan.least_cost(self) -> Cost {
  @choices.map(choice => choice.total()).min() else panic("a plan has a font")
}

// Returns none if no allowed layout is readable.
pub fn Plan.best_layout(self) -> Layout? {
  best = @choices.min_by(choice => choice.total()) else panic("a plan has a font")
  if not cost.is_readable(best.total()) { return none }
  Layout { font: best.page.font(), letters: best.page.place() }
}

pub fn Plan.repair(edit self, spot: Spot) {
  @board.repair(spot)
  for edit choice in @choices { choice.page.refresh(@board, spot.stretch()) }
}

// Returns the lamp whose repair lowers the least cost most, or none if no single repair lowers it.
pub fn Plan.best_repair(self) -> Spot? {
  var best: Spot? = none, least = @least_cost()
  for choice in @choices {
    for y in 0..@board.height() {
      faults = @board.faults_in_row(y)
      if faults.is_empty() or choice.font_cost >= least { continue }
      if choice.font_cost + choice.page.bound_after_repair(@board, y) >= least { continue }

      for index, total in parallel.map(faults, spot => choice.total_after_repair(@board, spot)) {
        if total < least { (best, least) = (faults[index], total) }
      }
    }
  }

  best
}

fn Choice.total_after_repair(self, board: Board, spot: Spot) -> Cost {
  var repaired = copy board
  repaired.repair(spot)
  @font_cost + @page.cost_after_repair(repaired, spot.stretch())
}
