// Breaks a message into lines and chooses their rows, by dynamic programming over the lines' costs.
import ./cost { Cost }
import ./font { Font }

// What every line that fits would cost, at every row, in one font.
pub type Lines {
  board_height: Size,
  costs: List<List<List<Cost>>>,  // [first][n][top] is for the words `first..=first + n`
}

// The part of those costs that's for some whole phrases. Its words count from the first of them.
pub type Passage { board_height: Size, costs: [List<List<Cost>>] }

// A line with the words `first..end`.
pub data Run { first: Int, end: Int, top: Int }

// The rows that a stack of so many lines may take. Packed against the top of the board, line k
// would be at row `k * pitch`. Its drop is how far below that it is, and no line has less drop than
// the one above.
data Stack { line_count: Int, pitch: Int, max_drop: Int, centered_top: Int, centered_pitch: Int }

// Item [words][drop] is the least cost of putting that many words on the lines so far, with at most
// that drop. The inner list is empty if the lines can't hold just that many.
type Layer = List<List<Cost>>

// Starts with the same costs at every row.
pub fn Lines.new(board_height: Size, top_count: Size, costs: [List<Cost>]) -> Lines {
  Lines { board_height, costs: costs.map(runs => runs.map(cost => List.filled(top_count, cost))) }
}

pub fn Lines.store(edit self, top: Int, lines: [List<Cost>]) {
  for first, runs in lines {
    for n, cost in runs { @costs[first][n][top] = cost }
  }
}

// Takes the words `first..end`.
pub fn Lines.passage(self, first: Int, end: Int) -> Passage {
  Passage { board_height: @board_height, costs: @costs[first..end] }
}

// Item n is the cost of the best frame for just the first n words. That's none if the board has no
// room for them, and `cost.impossible` if it has but no repairs would give a layout.
pub fn Passage.least_costs(self, font: Font) -> List<Cost?> {
  @best_stacks(font).map(best => best.map(((_, total)) => total))
}

// Returns the lines of the best layout, from the top down. The passage has to fit.
pub fn Passage.best_runs(self, font: Font) -> List<Run> {
  (stack, _) = @best_stacks(font)[@costs.size] else panic("the passage fits")
  layers = @layers(stack)
  var runs = List<Run>(), end = @costs.size, drop = stack.max_drop
  for line in reverse 0..stack.line_count {
    (first, line_drop) = @retrace(stack, layers, line, end, drop)
    runs.push(Run { first, end, top: stack.top(line, line_drop) })
    (end, drop) = (first, line_drop)
  }

  runs.reversed()
}

fn Passage.best_stacks(self, font: Font) -> List<(Stack, Cost)?> {
  var best = List<(Stack, Cost)?>.filled(@costs.size + 1, none)
  for line_count in 1..=@costs.size {
    stack = Stack.new(font, @board_height, line_count) else break
    for word_count, totals in @layers(stack)[line_count] {
      total = totals.last() else continue
      if best[word_count] is not some((_, least)) or total < least {
        best[word_count] = (stack, total)
      }
    }
  }

  best
}

// Returns a layer for no lines, and one after each line.
fn Passage.layers(self, stack: Stack) -> List<Layer> {
  drop_count = stack.max_drop + 1
  var layers = List.filled(stack.line_count + 1, List.filled(@costs.size + 1, List<Cost>()))
  layers[0][0] = List.filled(drop_count, Cost(0))
  for line in 0..stack.line_count {
    layers.edit_two(line, line + 1, (above, layer) => @add_line(stack, line, above, edit layer))
  }

  layers
}

fn Passage.add_line(self, stack: Stack, line: Int, above: Layer, edit layer: Layer) {
  (top, drop_count) = (stack.top(line, 0), stack.max_drop + 1)
  last_end = @costs.size - (stack.line_count - 1 - line)  // Each later line needs a word.
  for first, runs in @costs {
    if above[first].is_empty() { continue }
    for n, by_top in runs.first_items(max(last_end - first, 0)) {
      edit totals = layer[first + n + 1]
      totals.grow_to(drop_count, cost.impossible)
      cost.relax(edit totals, above[first], by_top[top..top + drop_count], 0)
    }
  }

  for edit totals in layer {
    var least: Cost = cost.impossible
    for drop in 0..totals.size {
      least = min(least, totals[drop] + stack.off_center(line, drop))
      totals[drop] = least
    }
  }
}

// Returns the first word and the drop of a line that accounts for an item of the layer after it.
fn Passage.retrace(
  self,
  stack: Stack,
  layers: [Layer],
  line: Int,
  end: Int,
  max_drop: Int,
) -> (Int, Int) {
  for first in reverse 0..end {
    by_top = @costs[first].get(end - first - 1) else continue
    for drop, above in layers[line][first].first_items(max_drop + 1) {
      total = above + by_top[stack.top(line, drop)] + stack.off_center(line, drop)
      if total == layers[line + 1][end][max_drop] { return (first, drop) }
    }
  }

  panic("some line led here")
}

// Returns none if the board is too low for that many lines.
fn Stack.new(font: Font, board_height: Int, line_count: Int) -> Stack? {
  gap_count = line_count - 1
  spare_rows = board_height - line_count * font.height
  max_drop = spare_rows - gap_count * font.line_gap.least
  if max_drop < 0 { return none }
  gap = if gap_count == 0 { 0 } else { min(font.line_gap.usual, spare_rows / gap_count) }
  Stack {
    line_count,
    pitch: font.height + font.line_gap.least,
    max_drop,
    centered_top: (spare_rows - gap_count * gap) / 2,
    centered_pitch: font.height + gap,
  }
}

fn Stack.top(self, line: Int, drop: Int) -> Int { line * @pitch + drop }

fn Stack.off_center(self, line: Int, drop: Int) -> Int {
  cost.row_off_center * (@top(line, drop) - (@centered_top + line * @centered_pitch)).abs()
}
