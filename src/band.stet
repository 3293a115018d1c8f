// A band is the rows that one line of text would take. This works out what each letter and each gap
// would cost at each of its columns.
import ./board { Board, Columns }
import ./cost { Cost }
import ./font { Font }
import ./letter_cost { Estimate }
import ./message { Symbol }
import ./seam { Seams, Snag }
import ./stencil { Phantom, Stencil, Strip }

// A font that's been packed, with stencils and seams for just the letters of one message.
pub data Kit {
  font: Font,
  widest: Size,
  stencils: List<Stencil>,
  seams: Seams,
  phantoms: List<Phantom>,
}

pub fn Kit.new(font: Font, symbols: [Symbol], board_width: Size) -> Kit {
  stencils = stencil.stencils(font, Set.of(symbols.map(symbol => symbol.letter)))
  seams = Seams.new(font, stencils, symbols, board_width)
  Kit { font, widest: stencil.widest(font), stencils, seams, phantoms: stencil.phantoms(font) }
}

// Each letter and each gap has a cost for each left column at which it fits on the board.
pub data Band {
  letters: List<List<Cost>>,  // by stencil
  gaps: List<List<Cost>>,     // by width, from 0 to the widest word gap that fits
  margins: Margins,
  snags: List<List<Snag>>,  // by seam, from left to right
}

// The cost of the space before a line that starts at each column, and after one that ends there.
pub data Margins { before: List<Cost>, after: List<Cost> }

// A phantom that shows in the columns `left..end`, which may overhang the board.
data Sighting { left: Int, end: Int, shortfall: Int }

// Returns the first row that affects a band, and the one after the last. A stuck-on lamp just above
// or below a line is nearly as distracting as one in it.
pub fn rows_affecting(top: Int, font_height: Int, board_height: Int) -> (Int, Int) {
  (max(top - 1, 0), min(top + font_height + 1, board_height))
}

pub fn Band.new(board: Board, kit: Kit, top: Int) -> Band {
  letters = kit.stencils.map(stencil => {
    List.filled(max(board.width - stencil.width + 1, 0), Cost(cost.impossible))
  })

  snags = List.filled(kit.seams.all.size, List<Snag>())
  blank = Band { letters, gaps: [], margins: Margins { before: [], after: [] }, snags }
  blank.refreshed(board, kit, top, 0, board.width)
}

// Returns the band as it is after repairs to the columns `first..end` of the board. Reading the
// letters is the slow part, so only those whose windows reach the change are read again.
// Whatever costs `ceiling` or more may be given any other cost that's at least that.
pub fn Band.refreshed(
  self,
  board: Board,
  kit: Kit,
  top: Int,
  first: Int,
  end: Int,
  estimate: Estimate = :exact,
  ceiling: Cost = cost.impossible,
) -> Band {
  strip = Strip.new(board, top, kit.font.height, kit.widest)
  strays = count_strays(board, top, kit.font.height)
  var letters = copy @letters
  for index, stencil in kit.stencils {
    edit costs = letters[index]
    reaching = stencil.lefts_reaching(first, end)
    (first_left, end_left) = (max(reaching.0, 0), min(reaching.1, costs.size))
    letter_cost.refresh(edit costs, stencil, strip, strays, first_left, end_left, estimate, ceiling)
  }

  sightings = find_phantoms(kit, strip, strays)
  Band {
    snags: @refreshed_snags(kit, strip, first, end, letters, ceiling),
    letters,
    gaps: gap_costs(kit.font.word_gap.most, strays, sightings),
    margins: margin_costs(kit.font.word_gap.usual, board.columns, strays, sightings),
  }
}

// Leaves out snags that only letters at or over the ceiling could run into.
fn Band.refreshed_snags(
  self,
  kit: Kit,
  strip: Strip,
  first: Int,
  end: Int,
  letters: [List<Cost>],
  ceiling: Cost,
) -> List<List<Snag>> {
  (first_left, end_left) = kit.seams.lefts_reaching(first, end)
  fresh = kit.seams.snags(kit.stencils, strip, first_left, end_left, (stencil, left) => {
    letters[stencil][left] < ceiling
  })

  is_open = List.filled_by(kit.seams.board_width, left => {
    letters.any(costs => left < costs.size and costs[left] < ceiling)
  })

  var all = List<List<Snag>>()
  for index, found in take fresh {
    var snags = @snags[index].filter(snag => snag.left < first_left and is_open[snag.left])
    snags.append(found)
    snags.append(@snags[index].filter(snag => snag.left >= end_left and is_open[snag.left]))
    all.push(snags)
  }

  all
}

// Item x is how many of the stuck-on lamps that affect the band are to the left of column x.
fn count_strays(board: Board, top: Int, height: Int) -> List<Int> {
  (first, end) = rows_affecting(top, height, board.height())
  var strays = List.filled(board.width + 1, 0)
  for row in board.rows[first..end] {
    for x, lamp in row { strays[x + 1] += Int(lamp is :stuck_on) }
  }

  for x in 1..strays.size { strays[x] += strays[x - 1] }
  strays
}

fn find_phantoms(kit: Kit, strip: Strip, strays: [Int]) -> List<Sighting> {
  board_width = strays.size - 1
  var found = List<Sighting>()
  for left in 1 - kit.widest..board_width {
    strays_in_reach = strays[min(left + kit.widest, board_width)] - strays[max(left, 0)]
    for phantom in kit.phantoms {
      if phantom.lit_count > 2 * strays_in_reach { break }
      shortfall = phantom.shortfall(strip, left)
      if shortfall > 0 {
        found.push(Sighting { left, end: left + phantom.width, shortfall })
      }
    }
  }

  found
}

// A gap pays for each stray lamp and each phantom that's wholly inside it.
fn gap_costs(most: Int, strays: [Int], sightings: [Sighting]) -> List<List<Cost>> {
  board_width = strays.size - 1
  widest_gap = min(most, board_width)
  var gaps = List.filled_by(widest_gap + 1, width => List.filled(board_width - width + 1, Cost(0)))

  // First count each phantom's repairs in the narrowest gap that holds it.
  for seen in sightings {
    width = seen.end - seen.left
    if width <= widest_gap and 0 <= seen.left and seen.end <= board_width {
      gaps[width][seen.left] += seen.shortfall
    }
  }

  // A gap also holds what's in the two that are a column narrower, whose overlap counts only once.
  for width in 2..=widest_gap {
    for left in 0..=board_width - width {
      overlap = gaps[width - 2][left + 1]
      gaps[width][left] += gaps[width - 1][left] + gaps[width - 1][left + 1] - overlap
    }
  }

  for width in 1..=widest_gap {
    for left, edit total in gaps[width] {
      total = cost.of_repairs(total) + cost.wrong_lamp * (strays[left + width] - strays[left])
    }
  }

  gaps
}

// A margin is so many columns wide, unless the board ends sooner. It pays for each phantom whose
// nearer side is in it, and for each of its stray lamps that's in the message's columns.
fn margin_costs(margin: Int, columns: Columns, strays: [Int], sightings: [Sighting]) -> Margins {
  board_width = strays.size - 1
  var by_last_column = List.filled(board_width, 0), by_first_column = copy by_last_column
  for seen in sightings {
    if seen.end <= board_width { by_last_column[seen.end - 1] += seen.shortfall }
    if seen.left >= 0 { by_first_column[seen.left] += seen.shortfall }
  }

  Margins {
    before: List.filled_by(board_width + 1, x => {
      margin_cost(max(x - margin, 0), x, columns, strays, by_last_column)
    }),
    after: List.filled_by(board_width + 1, x => {
      margin_cost(x, min(x + margin, board_width), columns, strays, by_first_column)
    }),
  }
}

fn margin_cost(first: Int, end: Int, columns: Columns, strays: [Int], shortfalls: [Int]) -> Cost {
  (left, right) = (first.clamp(columns.first, columns.end), end.clamp(columns.first, columns.end))
  cost.of_repairs(shortfalls[first..end].sum()) + cost.wrong_lamp * (strays[right] - strays[left])
}
