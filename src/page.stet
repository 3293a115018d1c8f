// Breaks a message into lines and chooses their rows, by dynamic programming over the lines' costs.
import ./band { Band }
import ./board { Board }
import ./cost { Cost }
import ./font { Font }
import ./frame { Placed }
import ./line { Setter }

// What every line that fits would cost, at every row, in one font.
pub type Page {
  height: Size,
  costs: List<List<List<Cost>>>,  // [first][n][top] is for the words `first..=first + n`
  healthy: List<List<Cost>>,      // the same, in a band with no faults
}

// The rows that a stack of so many lines may take. Packed against the top of the board, line k
// would be at row `k * pitch`. Its drop is how far below that it is, and no line has less drop than
// the one above.
data Stack { line_count: Int, pitch: Int, max_drop: Int, centered_top: Int, centered_pitch: Int }

// Item [words][drop] is the least cost of putting that many words on the lines so far, with at most
// that drop. The inner list is empty if the lines can't hold just that many.
type Layer = List<List<Cost>>

pub fn Page.new(board: Board, setter: Setter) -> Page {
  font_height = setter.kit.font.height
  healthy = setter.line_costs(Band.new(Board.healthy(board.width, font_height), setter.kit, 0))
  top_count = max(board.height() - font_height + 1, 0)
  costs = healthy.map(runs => runs.map(cost => List.filled(top_count, cost)))
  var page = Page { height: board.height(), costs, healthy }
  for top in 0..top_count {
    (first, end) = band.rows_affecting(top, font_height, board.height())
    if board.rows[first..end].any(row => row.any(lamp => lamp is not :working)) {
      page.store(top, setter.line_costs(Band.new(board, setter.kit, top)))
    }
  }

  page
}

// Brings the page up to date after a change to one row of the board.
pub fn Page.refresh(edit self, board: Board, setter: Setter, row: Int) {
  for top in @tops_affected_by(row, setter.kit.font) {
    @store(top, setter.line_costs(Band.new(board, setter.kit, top)))
  }
}

// Returns a cost that no repair in this row can beat, by supposing that every band that the row
// affects has no faults at all.
pub fn Page.bound_after_repair(self, font: Font, row: Int) -> Cost {
  var page = copy self
  for top in @tops_affected_by(row, font) { page.store(top, @healthy) }
  page.least_cost(font)
}

fn Page.tops_affected_by(self, row: Int, font: Font) -> List<Int> {
  List.filled_by(max(@height - font.height + 1, 0), top => top).filter(top => {
    (first, end) = band.rows_affecting(top, font.height, @height)
    first <= row < end
  })
}

fn Page.store(edit self, top: Int, lines: [List<Cost>]) {
  for first, runs in lines {
    for n, cost in runs { @costs[first][n][top] = cost }
  }
}

// Returns the cost of the best layout, which is `cost.impossible` if the message doesn't fit.
pub fn Page.least_cost(self, font: Font) -> Cost {
  @best_stack(font).map(((_, total)) => total) else cost.impossible
}

// Returns the letters of the best layout. The message has to fit.
pub fn Page.place(self, board: Board, setter: Setter) -> List<Placed> {
  (stack, _) = @best_stack(setter.kit.font) else panic("the message fits")
  layers = @layers(stack)
  var lines = List<List<Placed>>(), end = @costs.size, drop = stack.max_drop
  for line in reverse 0..stack.line_count {
    (first, line_drop) = @retrace(stack, layers, line, end, drop)
    top = stack.top(line, line_drop)
    lines.push(setter.place(Band.new(board, setter.kit, top), top, first, end))
    (end, drop) = (first, line_drop)
  }

  lines.reversed().flat_map(letters => copy letters)
}

fn Page.best_stack(self, font: Font) -> (Stack, Cost)? {
  var best: (Stack, Cost)? = none
  for line_count in 1..=@costs.size {
    stack = Stack.new(font, @height, line_count) else break
    total = @layers(stack)[line_count][@costs.size].last() else continue
    if best is not some((_, least)) or total < least { best = (stack, total) }
  }

  best
}

// Returns a layer for no lines, and one after each line.
fn Page.layers(self, stack: Stack) -> List<Layer> {
  drop_count = stack.max_drop + 1
  var layers = List.filled(stack.line_count + 1, List.filled(@costs.size + 1, List<Cost>()))
  layers[0][0] = List.filled(drop_count, Cost(0))
  for line in 0..stack.line_count {
    layers.edit_two(line, line + 1, (above, layer) => @add_line(stack, line, above, edit layer))
  }

  layers
}

fn Page.add_line(self, stack: Stack, line: Int, above: Layer, edit layer: Layer) {
  (top, drop_count) = (stack.top(line, 0), stack.max_drop + 1)
  last_end = @costs.size - (stack.line_count - 1 - line)  // Each later line needs a word.
  for first, runs in @costs {
    if above[first].is_empty() { continue }
    for n, by_top in runs.first_items(max(last_end - first, 0)) {
      edit totals = layer[first + n + 1]
      totals.grow_to(drop_count, cost.impossible)
      cost.relax(edit totals, above[first], by_top[top..top + drop_count], 0)
    }
  }

  for edit totals in layer {
    var least: Cost = cost.impossible
    for drop in 0..totals.size {
      least = min(least, totals[drop] + stack.off_center(line, drop))
      totals[drop] = least
    }
  }
}

// Returns the first word and the drop of a line that accounts for an item of the layer after it.
fn Page.retrace(
  self,
  stack: Stack,
  layers: [Layer],
  line: Int,
  end: Int,
  max_drop: Int,
) -> (Int, Int) {
  for first in reverse 0..end {
    by_top = @costs[first].get(end - first - 1) else continue
    for drop, above in layers[line][first].first_items(max_drop + 1) {
      total = above + by_top[stack.top(line, drop)] + stack.off_center(line, drop)
      if total == layers[line + 1][end][max_drop] { return (first, drop) }
    }
  }

  panic("some line led here")
}

// Returns none if the board is too low for that many lines.
fn Stack.new(font: Font, board_height: Int, line_count: Int) -> Stack? {
  gap_count = line_count - 1
  spare_rows = board_height - line_count * font.height
  max_drop = spare_rows - gap_count * font.line_gap.least
  if max_drop < 0 { return none }
  gap = if gap_count == 0 { 0 } else { min(font.line_gap.usual, spare_rows / gap_count) }
  Stack {
    line_count,
    pitch: font.height + font.line_gap.least,
    max_drop,
    centered_top: (spare_rows - gap_count * gap) / 2,
    centered_pitch: font.height + gap,
  }
}

fn Stack.top(self, line: Int, drop: Int) -> Int { line * @pitch + drop }

fn Stack.off_center(self, line: Int, drop: Int) -> Int {
  cost.row_off_center * (@top(line, drop) - (@centered_top + line * @centered_pitch)).abs()
}
