// Sets a run of words on one line, by dynamic programming over the board's columns.
//
// A message is a series of steps: a letter, a gap, a letter and so on. Each step has a few moves,
// which are the letter's shapes or the gap's widths. After each step, the search knows the cheapest
// way to have reached each column. At a snag, that depends on which shape comes next, so there the
// search looks back past the gap to the letter before it.
import ./band { Band, Kit, Margins }
import ./board { Board, Columns }
import ./cost { Cost }
import ./font { Font, Gap }
import ./frame { Placed }
import ./message { Mark, Symbol }
import ./seam { Seam, Snag }

// A move with no stencil is a gap.
data Move { stencil: Size?, width: Size, extra: Cost }
data Step { moves: List<Move>, least_width: Int, usual_width: Int, seam: Size? = none }

// One of a seam's joints, and which move draws it in each of three steps.
data Link { joint: Size, first: Size, gap: Size, second: Size }

// The ways from one letter of a word to the next, in one band.
data Crossing {
  band: read Band,
  earlier: read Front,
  firsts: [Move],
  gaps: [Move],
  second_count: Size,
  links: [Link],
  snags: [Snag],
}

// The steps of a word are `start..end`, and the step at `end` is the gap after it. Words that are
// tied count as one, here and wherever lines are broken, though they have word gaps inside.
data Word { start: Size, end: Size, mark: Mark? }

// A message that's ready to be set in one font, in the same columns of boards of one width.
pub type Setter {
  pub readonly kit: Kit,
  columns: Columns,
  steps: List<Step>,
  words: List<Word>,
  links: List<List<Link>>,  // by seam
}

// The least cost of reaching each column. Those before `first` can't be reached. After a gap that
// has snags, each of the next letter's moves has costs of its own.
data Front { first: Int, costs: List<Cost>, by_next_move: List<List<Cost>> = [] }

// Why a font is no use for a message, whatever is repaired.
pub type Obstacle = missing_letter(Char) | twin_letter(Char) | too_long | one_like_two

pub fn Setter.new(font: Font, symbols: [Symbol], board: Board) -> Setter {
  kit = Kit.new(font, symbols, board.width)
  letter_gap = gap_step(font.letter_gap, cost.letter_gap_column, board.width)
  word_gap = gap_step(font.word_gap, cost.word_gap_column, board.width)
  var steps = List<Step>(), words = List<Word>()
  for i, symbol in symbols {
    if symbol.starts_word and symbol.mark != :tie {
      words.push(Word { start: steps.size, end: steps.size, mark: symbol.mark })
    }

    steps.push(letter_step(kit, symbol.letter))
    words[words.size - 1].end = steps.size
    if symbols.get(i + 1) is some(next) and not next.starts_word {
      steps.push(Step { ..letter_gap, seam: kit.seams.find(symbol.letter, next.letter) })
    } else {
      steps.push(word_gap)
    }
  }

  links = kit.seams.all.map(seam => links_of(kit, seam))
  Setter { kit, columns: board.columns, steps, words, links }
}

// Returns the mark before each word.
pub fn Setter.marks(self) -> List<Mark?> { @words.map(word => word.mark) }

fn links_of(kit: Kit, seam: Seam) -> List<Link> {
  (before, after) = (letter_step(kit, seam.letters.0), letter_step(kit, seam.letters.1))
  var links = List<Link>()
  for index, joint in seam.joints {
    first = before.moves.find_where(move => move.stencil == joint.first) else continue
    second = after.moves.find_where(move => move.stencil == joint.second) else continue
    links.push(Link { joint: index, first, gap: joint.gap - kit.font.letter_gap.least, second })
  }

  links
}

fn gap_step(gap: Gap, column_cost: Int, board_width: Int) -> Step {
  var moves = List<Move>()
  for width in gap.least..=min(gap.most, board_width) {
    moves.push(Move { stencil: none, width, extra: column_cost * (width - gap.usual).abs() })
  }

  Step { moves, least_width: gap.least, usual_width: gap.usual }
}

// A shape that's the same as another letter's is left out, since no repair could tell them apart.
fn letter_step(kit: Kit, letter: Char) -> Step {
  found = kit.font.shapes.first_where(shape => shape.letter == letter)
  usual = found else fail Obstacle.missing_letter(letter)
  var moves = List<Move>()
  for index, stencil in kit.stencils {
    shape = kit.font.shapes[stencil.shape]
    if shape.letter != letter or stencil.healthy_lead() == 0 { continue }
    extra = if shape.is_alternate { cost.alternate_shape } else { 0 }
    moves.push(Move { stencil: index, width: shape.width, extra })
  }

  least_width = moves.map(move => move.width).min() else fail Obstacle.twin_letter(letter)
  Step { moves, least_width, usual_width: usual.width }
}

// Item [first][n] is the least cost of a line with the words `first..=first + n`. Each inner list
// stops at the phrase's end, or before the first line that's too long for the columns.
pub fn Setter.line_costs(self, band: Band) -> List<List<Cost>> {
  Margins { before, after } = band.margins
  var lines = List<List<Cost>>(), next = Front { first: 0, costs: before }, earlier = copy next
  for first, word in @words {
    var front = Front { first: @columns.first, costs: before }
    var costs = List<Cost>()
    var usual_width = 0
    for index in word.start..@steps.size - 1 {
      step = @steps[index]
      if front.first + step.least_width > @columns.end { break }
      front.advance(step, band, edit next)
      if @crossing(index, band, earlier) is some(crossing) { crossing.charge_snags(edit next) }
      swap(edit earlier, edit front)
      swap(edit front, edit next)
      usual_width += step.usual_width
      if index + 1 == @words[first + costs.size].end {
        costs.push(front.finish(@columns, after, usual_width).0)
        if @words.get(first + costs.size)?.mark is not none { break }
      }
    }

    lines.push(costs)
  }

  lines
}

// Returns the letters of the cheapest line with the words `first..end`, which have to fit.
pub fn Setter.place(self, band: Band, top: Int, first: Int, end: Int) -> List<Placed> {
  Margins { before, after } = band.margins
  start = @words[first].start
  steps = @steps[start..@words[end - 1].end]
  var fronts: List<Front> = [Front { first: @columns.first, costs: before }]
  for index, step in steps {
    var next = Front { first: 0, costs: before }
    fronts[index].advance(step, band, edit next)
    if index > 0 and @crossing(start + index, band, fronts[index - 1]) is some(crossing) {
      crossing.charge_snags(edit next)
    }

    fronts.push(next)
  }

  // Walk back from the line's end, by moves that account for the cost of each column.
  var right = fronts[steps.size].finish(@columns, after, steps.sum(step => step.usual_width)).1
  var index = steps.size - 1, letters = List<Placed>()
  var choice = fronts[index].retrace(steps[index], band, fronts[index + 1], right)
  loop {
    move = steps[index].moves[choice]
    stencil = move.stencil else panic("every other step is a letter")
    left = right - move.width
    letters.push(Placed { shape: @kit.stencils[stencil].shape, left, top })
    if index == 0 { return letters.reversed() }

    index -= 2
    gaps = steps[index + 1]
    if @crossing(start + index + 1, band, fronts[index]) is some(crossing) {
      link = crossing.cheapest_link(choice, left)
      (right, choice) = (left - gaps.moves[link.gap].width, link.first)
    } else {
      right =
        left - gaps.moves[fronts[index + 1].retrace(gaps, band, fronts[index + 2], left)].width
      choice = fronts[index].retrace(steps[index], band, fronts[index + 1], right)
    }
  }
}

// Returns none unless the step is a gap within a word. `earlier` is the front before the last
// letter.
fn Setter.crossing(self, step: Int, band: Band, earlier: Front) -> Crossing? {
  seam = try @steps[step].seam
  Crossing {
    band,
    earlier,
    firsts: @steps[step - 1].moves,
    gaps: @steps[step].moves,
    second_count: @steps[step + 1].moves.size,
    links: @links[seam],
    snags: band.snags[seam],
  }
}

// Works out afresh what it costs to reach each snag, for each of the second letter's moves.
fn Crossing.charge_snags(self, edit front: Front) {
  snags = @snags[@snags.partition_point(snag => snag.left < front.first)..]
  if snags.is_empty() { return }
  for snag in snags { front.costs[snag.left] = cost.impossible }
  front.by_next_move.grow_to(@second_count, front.costs)
  for link in @links {
    edit costs = front.by_next_move[link.second]
    for snag in snags {
      costs[snag.left] = min(costs[snag.left], @cost_to(snag.left, link) + snag.costs[link.joint])
    }
  }
}

// Returns the best way for the second letter to make one of its moves from a column.
fn Crossing.cheapest_link(self, second: Size, left: Int) -> Link {
  found = @snags.first_where(snag => snag.left == left)
  links = @links.filter(link => link.second == second)
  links.min_by(link => @cost_to(left, link) + (found.map(snag => snag.costs[link.joint]) else 0))
    else panic("some link reached this column")
}

// Returns the least cost of reaching a column by a link's first letter and gap, apart from any
// snag.
inline fn Crossing.cost_to(self, column: Int, link: Link) -> Int {
  (letter, gap) = (@firsts[link.first], @gaps[link.gap])
  right = column - gap.width
  left = right - letter.width
  if left < @earlier.first { return cost.impossible }
  @earlier.costs_for(link.first)[left]
    + (letter.costs(@band)[left] + letter.extra)
    + (gap.costs(@band)[right] + gap.extra)
}

fn Move.costs(self, band: Band) -> [Cost] {
  if @stencil is some(index) { band.letters[index] } else { band.gaps[@width] }
}

fn Front.costs_for(self, move: Size) -> [Cost] {
  if @by_next_move.is_empty() { @costs } else { @by_next_move[move] }
}

fn Front.advance(self, step: Step, band: Band, edit next: Front) {
  next.first = @first + step.least_width
  next.costs[next.first..].fill(cost.impossible)
  next.by_next_move.clear()
  for index, move in step.moves {
    end = @costs.size - move.width
    if end <= @first { continue }
    (from, costs) = (@costs_for(index)[@first..end], move.costs(band)[@first..])
    cost.relax(edit next.costs[@first + move.width..], from, costs, move.extra)
  }
}

// Returns the first of the step's moves that accounts for the next front's cost at a column.
fn Front.retrace(self, step: Step, band: Band, next: Front, column: Int) -> Size {
  for index, move in step.moves {
    left = column - move.width
    if left >= @first
        and @costs_for(index)[left] + move.costs(band)[left] + move.extra == next.costs[column] {
      return index
    }
  }

  panic("some move reached this column")
}

// Returns the cost of the best column for the line to end at, and that column. Centering is judged
// by the line's end alone, so that the search needn't remember where each way began.
fn Front.finish(self, columns: Columns, after: [Cost], usual_width: Int) -> (Cost, Int) {
  centered_end = min(columns.first + (columns.width() + usual_width) / 2, columns.end)
  emptiness = cost.emptiness(usual_width, columns.width())
  var best: Cost = cost.impossible, best_end = @first
  for end in @first..=columns.end {
    total =
      @costs[end] + after[end] + emptiness + cost.column_off_center * (end - centered_end).abs()
    if total < best { (best, best_end) = (total, end) }
  }

  (best, best_end)
}
