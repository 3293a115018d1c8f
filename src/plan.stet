// Chooses among the fonts, and finds which repair would help most.
import parallel
import ./board { Board, Spot }
import ./cost { Cost, Counted }
import ./font { Font }
import ./frame { Layout }
import ./letter_cost { Estimate }
import ./line { Obstacle }
import ./message { Message }
import ./page { Page }

// The search's state for one message on one board, in each font that could show the message if
// every lamp worked.
pub type Plan { pub readonly board: Board, pub readonly fonts: List<Font>, pages: List<Page> }

// The least cost of any layout, and the layout that has it, if that's readable.
pub data Outcome { cost: Cost, layout: Layout? }

// No font is any use. There's an obstacle for each of them.
pub data Hopeless { obstacles: List<Obstacle> }

// The best font comes first.
pub fn Plan.new(board: Board, fonts: [Font], message: Message) -> Plan {
  require message.symbols.first()?.starts_word == true

  var pages = List<Page>(), obstacles = List<Obstacle>()
  for index in 0..fonts.size {
    pages.push(Page.new(board, fonts, index, message)) catch obstacle { obstacles.push(obstacle) }
  }

  if pages.is_empty() { fail Hopeless { obstacles } }
  Plan { board, fonts, pages }
}

pub fn Plan.least_cost(self) -> Cost {
  @pages.map(page => page.least_cost()).min() else panic("a plan has a font")
}

// Returns none if no allowed layout is readable.
pub fn Plan.best_layout(self) -> Layout? {
  best = @pages.min_by(page => page.least_cost()) else panic("a plan has a font")
  if cost.is_readable(best.least_cost()) { best.best_layout() } else { none }
}

// Returns the best layout if every lamp worked, in the first font that has one.
pub fn Plan.layout_if_healthy(self) -> Layout { @pages[0].layout_if_healthy() }

pub fn Plan.outcome(self) -> Outcome { Outcome { cost: @least_cost(), layout: @best_layout() } }

pub fn Plan.repair(edit self, spot: Spot) {
  @board.repair(spot)
  for edit page in @pages { page.refresh(@board, spot.stretch()) }
}

// Some neighboring faults of one row, and a cost that repairing any one of them can't beat in one
// of the fonts.
data Group { bound: Cost, page: Size, spots: List<Spot> }

// How many groups to split at a time. It's enough to keep several cores busy.
const batch_size = 8

// Takes the least cost, and returns the lamp whose repair lowers it most, or none if no single
// repair lowers it.
//
// Repairing a whole group gives a lower bound for repairing any one of its lamps. The most
// promising groups are halved until only single lamps are left, and a group is dropped as soon as
// it can't beat the best of those.
pub fn Plan.best_repair(self, cost_now: Counted) -> Spot? {
  var groups = Heap.of(@row_groups(cost_now), is_better), best: Group? = none
  loop {
    var halves = List<Group>()
    for _ in 0..batch_size {
      if groups.pop(is_better) is some(group) and group.may_win(cost_now, best) {
        halves.append(group.halves())
      }
    }

    if halves.is_empty() { return best.map(lamp => lamp.spots[0]) }
    priced =
      parallel.map(halves, half => Group { ..half, bound: @cost_after_repairing(half, cost_now) })
    for half in take priced {
      if not half.may_win(cost_now, best) { continue }
      if half.spots.size == 1 { best = half } else { groups.push(half, is_better) }
    }
  }
}

// A tie goes to the first lamp in reading order.
fn is_better(a: Group, b: Group) -> Bool {
  (a.bound, a.spots[0].y, a.spots[0].x) < (b.bound, b.spots[0].y, b.spots[0].x)
}

fn Group.may_win(self, cost_now: Cost, best: Group?) -> Bool {
  if best is some(lamp) { is_better(self, lamp) } else { @bound < cost_now }
}

// Returns a group for each row that has faults, in each font that might get below the cost.
fn Plan.row_groups(self, cost_to_beat: Cost) -> List<Group> {
  rows = List.filled_by(@board.height(), y => @board.faults_in_row(y)).filter(row => row.size > 0)
  var groups = List<Group>()
  for index, page in @pages {
    if page.font_cost() >= cost_to_beat { continue }
    groups.append(parallel.map(rows, spots => {
      Group { bound: page.bound_after_repair(spots[0].y), page: index, spots }
    }))
  }

  groups
}

// A group of one is its own only half.
fn Group.halves(self) -> List<Group> {
  @spots.chunks(@spots.size.ceil_div(2)).map(spots => Group { ..self, spots })
}

// The answer is exact only for a single lamp, and only if it's under the ceiling.
fn Plan.cost_after_repairing(self, group: Group, ceiling: Cost) -> Cost {
  var repaired = copy @board
  for spot in group.spots { repaired.repair(spot) }
  (first, last) = (group.spots[0], group.spots[group.spots.size - 1])
  stretch = board.Stretch { y: first.y, first: first.x, end: last.x + 1 }
  estimate: Estimate = if group.spots.size == 1 { :exact } else { :lower_bound }
  @pages[group.page].cost_after_repair(repaired, stretch, estimate, ceiling)
}
