// The search in one font. It keeps its bands, so that the effect of a repair is quick to find.
import parallel
import ./band { Band }
import ./board { Board, Stretch }
import ./cost { Cost }
import ./font { Font }
import ./frame { Layout }
import ./letter_cost { Estimate }
import ./line { Obstacle, Setter }
import ./message { Message }
import ./phasing { Division, Phasing }
import ./stack { Lines }

// There's a page only for a font that could show the message if every lamp worked.
pub type Page {
  font_index: Size,
  board_height: Size,
  setter: Setter,
  phasing: Phasing,
  bands: List<Band?>,  // by top row, or none for one that has never had a fault
  healthy_band: Band,
  healthy_costs: List<List<Cost>>,
  lines: Lines,
}

// Takes one of the fonts, of which the best comes first. Fails with an `Obstacle` if it's no use.
pub fn Page.new(board: Board, fonts: [Font], font_index: Size, message: Message) -> Page {
  (font, board_height) = (fonts[font_index], board.height())
  setter = Setter.new(font, message.symbols, board)
  phasing = Phasing { marks: setter.marks(), limit: message.phase_limit }
  top_count = max(board_height - font.height + 1, 0)

  // Obstacles are looked for on a healthy board, where no repairs can add up to `cost.impossible`.
  healthy_band = Band.new(Board.healthy(board.width, font.height), setter.kit, 0)
  healthy_costs = setter.line_costs(healthy_band)
  var lines = Lines.new(board_height, top_count, healthy_costs)
  healthy = phasing.best_division(lines, font) else fail Obstacle.too_long
  if healthy.cost == cost.impossible { fail Obstacle.one_like_two }

  bands = parallel.filled_by(top_count, top => {
    (first, end) = band.rows_affecting(top, font.height, board_height)
    has_fault = board.rows[first..end].any(row => row.any(lamp => lamp is not :working))
    if has_fault { some(Band.new(board, setter.kit, top)) } else { none }
  })

  for top, found in parallel.map(bands, kept => kept.map(band => setter.line_costs(band))) {
    if found is some(costs) { lines.store(top, costs) }
  }

  Page { font_index, board_height, setter, phasing, bands, healthy_band, healthy_costs, lines }
}

fn Page.font(self) -> read Font { @setter.kit.font }

// Each of the page's costs includes this one.
pub fn Page.font_cost(self) -> Cost { cost.later_font * @font_index }

// Returns the cost of the best layout, up to `cost.countless`.
pub fn Page.least_cost(self) -> Cost { @least_cost_of(@lines) }

fn Page.least_cost_of(self, lines: Lines) -> Cost {
  min(@font_cost() + @best_division(lines).cost, cost.countless)
}

fn Page.best_division(self, lines: Lines) -> Division {
  @phasing.best_division(lines, @font()) else panic("the message fits")
}

pub fn Page.best_layout(self) -> Layout { @layout_by(@lines, @bands) }

// Returns the layout that would be best if every lamp worked.
pub fn Page.layout_if_healthy(self) -> Layout {
  lines = Lines.new(@board_height, @bands.size, @healthy_costs)
  @layout_by(lines, List<Band?>.filled(@bands.size, none))
}

fn Page.layout_by(self, lines: Lines, bands: [Band?]) -> Layout {
  ends = @best_division(lines).ends
  phases = List.filled_by(ends.size, phase => {
    first = ends.get(phase - 1) else 0
    lines.passage(first, ends[phase]).best_runs(@font()).flat_map(run => {
      band = bands[run.top] else @healthy_band
      @setter.place(band, run.top, first + run.first, first + run.end)
    })
  })

  Layout { font: @font_index, phases }
}

// Brings the page up to date with a board on which a stretch has been repaired.
pub fn Page.refresh(edit self, repaired: Board, stretch: Stretch) {
  for top in @tops_affected_by(stretch.y) {
    if edit @bands[top] is some(band) {
      band = band.refreshed(repaired, @setter.kit, top, stretch.first, stretch.end)
      @lines.store(top, @setter.line_costs(band))
    }
  }
}

// Estimates what `least_cost` would be after that refresh. Of a cost that's `ceiling` or more, it
// says only that.
pub fn Page.cost_after_repair(
  self,
  repaired: Board,
  stretch: Stretch,
  estimate: Estimate,
  ceiling: Cost,
) -> Cost {
  Stretch { y, first, end } = stretch
  band_ceiling = max(ceiling - @font_cost(), 0)
  var lines = copy @lines
  for top in @tops_affected_by(y) {
    before = @bands[top] else continue
    band = before.refreshed(repaired, @setter.kit, top, first, end, estimate, band_ceiling)

    // A stuck-on lamp's repair changes a gap's cost, and a dead one's matters only under a letter.
    if band.gaps == before.gaps and band.letters == before.letters { continue }
    lines.store(top, @setter.line_costs(band))
  }

  @least_cost_of(lines)
}

// Returns a cost that no repair in this row can beat, by supposing that every band that the row
// affects has no faults at all.
pub fn Page.bound_after_repair(self, row: Int) -> Cost {
  var lines = copy @lines
  for top in @tops_affected_by(row) { lines.store(top, @healthy_costs) }
  @least_cost_of(lines)
}

fn Page.tops_affected_by(self, row: Int) -> List<Int> {
  List.filled_by(@bands.size, top => top).filter(top => {
    (first, end) = band.rows_affecting(top, @font().height, @board_height)
    first <= row < end
  })
}
