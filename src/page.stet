// The search in one font. It keeps its bands, so that the effect of a repair is quick to find.
import parallel
import ./band { Band, Pricing }
import ./board { Board, Stretch }
import ./cost { Cost }
import ./font { Font }
import ./frame { Placed }
import ./line { Obstacle, Setter }
import ./message { PhaseCount }
import ./phasing { Phasing }
import ./stack { Lines }

pub type Page {
  setter: Setter,
  phasing: Phasing,
  bands: List<Band?>,  // by top row, or none for one that has never had a fault
  healthy_band: Band,
  healthy_costs: List<List<Cost>>,
  lines: Lines,
}

pub fn Page.new(board: Board, take setter: Setter, phase_limit: PhaseCount) -> Page {
  font_height = setter.kit.font.height
  bands = parallel.filled_by(max(board.height() - font_height + 1, 0), top => {
    (first, end) = band.rows_affecting(top, font_height, board.height())
    has_fault = board.rows[first..end].any(row => row.any(lamp => lamp is not :working))
    if has_fault { some(Band.new(board, setter.kit, top)) } else { none }
  })

  healthy_band = Band.new(Board.healthy(board.width, font_height), setter.kit, 0)
  healthy_costs = setter.line_costs(healthy_band)
  var lines = Lines.new(board.height(), bands.size, healthy_costs)
  for top, found in parallel.map(bands, kept => kept.map(band => setter.line_costs(band))) {
    if found is some(costs) { lines.store(top, costs) }
  }

  phasing = Phasing { marks: setter.marks(), limit: phase_limit }
  Page { setter, phasing, bands, healthy_band, healthy_costs, lines }
}

fn Page.font(self) -> read Font { @setter.kit.font }

// Returns the cost of the best layout, which is `cost.impossible` if no repairs would give one. It
// may be if they're countless, too.
pub fn Page.least_cost(self) -> Cost { @least_cost_of(@lines) }

fn Page.least_cost_of(self, lines: Lines) -> Cost {
  @phasing.best_division(lines, @font())?.cost else cost.impossible
}

// Says why the message couldn't be shown even if every lamp worked, if that's so.
pub fn Page.obstacle(self, board_height: Size) -> Obstacle? {
  if @least_cost() < cost.impossible { return none }
  division = @phasing.best_division(@healthy_lines(board_height), @font()) else return :too_long
  if division.cost == cost.impossible { :one_like_two } else { none }
}

fn Page.healthy_lines(self, board_height: Size) -> Lines {
  Lines.new(board_height, @bands.size, @healthy_costs)
}

// Returns the letters of each phase of the best layout. The message has to fit.
pub fn Page.place(self) -> List<List<Placed>> { @place_by(@lines, @bands) }

// The same, if every lamp worked.
pub fn Page.place_if_healthy(self, board_height: Size) -> List<List<Placed>> {
  @place_by(@healthy_lines(board_height), List<Band?>.filled(@bands.size, none))
}

fn Page.place_by(self, lines: Lines, bands: [Band?]) -> List<List<Placed>> {
  division = @phasing.best_division(lines, @font()) else panic("the message fits")
  List.filled_by(division.ends.size, phase => {
    first = division.ends.get(phase - 1) else 0
    lines.passage(first, division.ends[phase]).best_runs(@font()).flat_map(run => {
      band = bands[run.top] else @healthy_band
      @setter.place(band, run.top, first + run.first, first + run.end)
    })
  })
}

// Brings the page up to date with a board on which a stretch has been repaired.
pub fn Page.refresh(edit self, repaired: Board, stretch: Stretch) {
  for top in @tops_affected_by(stretch.y, repaired) {
    if edit @bands[top] is some(band) {
      band = band.refreshed(repaired, @setter.kit, top, stretch.first, stretch.end)
      @lines.store(top, @setter.line_costs(band))
    }
  }
}

// Returns what `least_cost` would be after that refresh, but for what the pricing leaves out.
pub fn Page.cost_after_repair(self, repaired: Board, stretch: Stretch, pricing: Pricing) -> Cost {
  var lines = copy @lines
  for top in @tops_affected_by(stretch.y, repaired) {
    before = @bands[top] else continue
    band = before.refreshed(repaired, @setter.kit, top, stretch.first, stretch.end, pricing)

    // A stuck-on lamp's repair changes a gap's cost, and a dead one's matters only under a letter.
    if band.gaps == before.gaps and band.letters == before.letters { continue }
    lines.store(top, @setter.line_costs(band))
  }

  @least_cost_of(lines)
}

// Returns a cost that no repair in this row can beat, by supposing that every band that the row
// affects has no faults at all.
pub fn Page.bound_after_repair(self, board: Board, row: Int) -> Cost {
  var lines = copy @lines
  for top in @tops_affected_by(row, board) { lines.store(top, @healthy_costs) }
  @least_cost_of(lines)
}

fn Page.tops_affected_by(self, row: Int, board: Board) -> List<Int> {
  List.filled_by(@bands.size, top => top).filter(top => {
    (first, end) = band.rows_affecting(top, @font().height, board.height())
    first <= row < end
  })
}
