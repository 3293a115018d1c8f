// Sets a run of words on one line, by dynamic programming over the board's columns.
//
// A message is a series of steps: a letter, a gap, a letter and so on. Each step has a few moves,
// which are the letter's shapes or the gap's widths. After each step, the search knows the cheapest
// way to have reached each column.
import ./band { Band, Kit, Margins }
import ./cost { Cost }
import ./font { Font, Gap }
import ./frame { Placed }

// A move with no stencil is a gap.
data Move { stencil: Size?, width: Size, extra: Cost }
data Step { moves: List<Move>, least_width: Int, usual_width: Int }

// The steps of a word are `start..end`, and the step at `end` is the gap after it.
data Word { start: Size, end: Size }

// A message that's ready to be set in one font, on boards of one width.
pub type Setter { pub readonly kit: Kit, board_width: Size, steps: List<Step>, words: List<Word> }

// The least cost of reaching each column. Those before `first` can't be reached.
data Front { first: Int, costs: List<Cost> }

// Why a font is no use for a message, whatever is repaired.
pub type Obstacle = missing_letter(Char) | twin_letter(Char) | too_long

pub fn Setter.new(font: Font, message: [Text], board_width: Size) -> Setter {
  kit = Kit.new(font, Set.of(message.flat_map(word => word.char_list())))
  letter_gap = gap_step(font.letter_gap, cost.letter_gap_column, board_width)
  word_gap = gap_step(font.word_gap, cost.word_gap_column, board_width)
  var steps = List<Step>(), words = List<Word>()
  for word in message {
    start = steps.size
    for letter in word.chars {
      if steps.size > start { steps.push(letter_gap) }
      steps.push(letter_step(kit, letter))
    }

    words.push(Word { start, end: steps.size })
    steps.push(word_gap)
  }

  Setter { kit, board_width, steps, words }
}

fn gap_step(gap: Gap, column_cost: Int, board_width: Int) -> Step {
  var moves = List<Move>()
  for width in gap.least..=min(gap.most, board_width) {
    moves.push(Move { stencil: none, width, extra: column_cost * (width - gap.usual).abs() })
  }

  Step { moves, least_width: gap.least, usual_width: gap.usual }
}

// A shape that's the same as another letter's is left out, since no repair could make it legible.
fn letter_step(kit: Kit, letter: Char) -> Step {
  found = kit.font.shapes.first_where(shape => shape.letter == letter)
  usual = found else fail Obstacle.missing_letter(letter)
  var moves = List<Move>()
  for index, stencil in kit.stencils {
    shape = kit.font.shapes[stencil.shape]
    if shape.letter != letter or stencil.healthy_lead() == 0 { continue }
    extra = if shape.is_alternate { cost.alternate_shape } else { 0 }
    moves.push(Move { stencil: index, width: shape.width, extra })
  }

  least_width = moves.map(move => move.width).min() else fail Obstacle.twin_letter(letter)
  Step { moves, least_width, usual_width: usual.width }
}

// Item [first][n] is the least cost of a line with the words `first..=first + n`. Each inner list
// stops before the first line that's too long for the board.
pub fn Setter.line_costs(self, band: Band) -> List<List<Cost>> {
  Margins { before, after } = band.margins
  var lines = List<List<Cost>>(), next = Front { first: 0, costs: before }
  for first, word in @words {
    var front = Front { first: 0, costs: before }, costs = List<Cost>(), usual_width = 0
    for index in word.start..@steps.size - 1 {
      step = @steps[index]
      if front.first + step.least_width > @board_width { break }
      front.advance(step, band, edit next)
      swap(edit front, edit next)
      usual_width += step.usual_width
      if index + 1 == @words[first + costs.size].end {
        costs.push(front.finish(after, usual_width).0)
      }
    }

    lines.push(costs)
  }

  lines
}

// Returns the letters of the cheapest line with the words `first..end`, which have to fit.
pub fn Setter.place(self, band: Band, top: Int, first: Int, end: Int) -> List<Placed> {
  Margins { before, after } = band.margins
  steps = @steps[@words[first].start..@words[end - 1].end]
  var fronts: List<Front> = [Front { first: 0, costs: before }]
  for index, step in steps {
    var next = Front { first: 0, costs: before }
    fronts[index].advance(step, band, edit next)
    fronts.push(next)
  }

  // Walk back from the line's end, by moves that account for the cost of each column.
  var column = fronts[steps.size].finish(after, steps.sum(step => step.usual_width)).1
  var letters = List<Placed>()
  for index, step in reverse steps {
    front = fronts[index]
    move = step.moves.first_where(move => {
      left = column - move.width
      left >= front.first
        and front.costs[left] + move.costs(band)[left] + move.extra
          == fronts[index + 1].costs[column]
    }) else panic("some move reached this column")

    column -= move.width
    if move.stencil is some(stencil) {
      letters.push(Placed { shape: @kit.stencils[stencil].shape, left: column, top })
    }
  }

  letters.reversed()
}

fn Move.costs(self, band: Band) -> [Cost] {
  if @stencil is some(index) { band.letters[index] } else { band.gaps[@width] }
}

fn Front.advance(self, step: Step, band: Band, edit next: Front) {
  next.first = @first + step.least_width
  next.costs[next.first..].fill(cost.impossible)
  for move in step.moves {
    end = @costs.size - move.width
    if end <= @first { continue }
    costs = move.costs(band)[@first..]
    cost.relax(edit next.costs[@first + move.width..], @costs[@first..end], costs, move.extra)
  }
}

// Returns the cost of the best column for the line to end at, and that column. Centering is judged
// by the line's end alone, so that the search needn't remember where each way began.
fn Front.finish(self, after: [Cost], usual_width: Int) -> (Cost, Int) {
  board_width = @costs.size - 1
  centered_end = min((board_width + usual_width) / 2, board_width)
  emptiness = cost.emptiness(usual_width, board_width)
  var best: Cost = cost.impossible, best_end = @first
  for end in @first..@costs.size {
    total =
      @costs[end] + after[end] + emptiness + cost.column_off_center * (end - centered_end).abs()
    if total < best { (best, best_end) = (total, end) }
  }

  (best, best_end)
}
