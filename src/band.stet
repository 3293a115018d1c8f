// A band is the rows that one line of text would take. This works out what each letter and each gap
// would cost at each of its columns.
import ./board { Board }
import ./cost { Cost }
import ./font { Font }
import ./stencil { Mark, Stencil, Strip }

// A font that's been packed, with stencils for just the letters of one message.
pub data Kit { font: Font, widest: Size, stencils: List<Stencil>, marks: List<Mark> }

pub fn Kit.new(font: Font, letters: Set<Char>) -> Kit {
  stencils = stencil.stencils(font, letters)
  Kit { font, widest: stencil.widest(font), stencils, marks: stencil.marks(font) }
}

// Each inner list has a cost for each left column at which the letter or the gap fits on the board.
pub data Band {
  letters: List<List<Cost>>,  // by stencil
  gaps: List<List<Cost>>,     // by width, from 0 to the widest word gap that fits
}

// Returns the first row that affects a band, and the one after the last. A stuck-on lamp just above
// or below a line is nearly as distracting as one in it.
pub fn rows_affecting(top: Int, font_height: Int, board_height: Int) -> (Int, Int) {
  (max(top - 1, 0), min(top + font_height + 1, board_height))
}

pub fn Band.new(board: Board, kit: Kit, top: Int) -> Band {
  letters =
    kit.stencils.map(stencil => List.filled(max(board.width - stencil.width + 1, 0), Cost(0)))
  var band = Band { letters, gaps: [] }
  band.refresh(board, kit, top, 0, board.width)
  band
}

// Brings the band up to date after a change to the columns `first..end` of the board. Reading the
// letters is the slow part, so only those whose windows reach the change are read again.
pub fn Band.refresh(edit self, board: Board, kit: Kit, top: Int, first: Int, end: Int) {
  strip = Strip.new(board, top, kit.font.height, kit.widest)
  strays = count_strays(board, top, kit.font.height)
  for index, stencil in kit.stencils {
    edit costs = @letters[index]
    (first_left, end_left) = stencil.lefts_reaching(first, end)
    stencil.slide(strip, max(first_left, 0), min(end_left, costs.size), (left, reading) => {
      wrong = reading.darkened + strays[left + stencil.width] - strays[left] - reading.hidden
      doubt = cost.lost_lead(reading.lead, stencil.healthy_lead())
      costs[left] = cost.wrong_lamp * wrong + doubt + cost.unreadable * reading.shortfall
    })
  }

  @gaps = gap_costs(kit, strip, strays)
}

// Item x is how many of the stuck-on lamps that affect the band are to the left of column x.
fn count_strays(board: Board, top: Int, height: Int) -> List<Int> {
  (first, end) = rows_affecting(top, height, board.height())
  var strays = List.filled(board.width + 1, 0)
  for row in board.rows[first..end] {
    for x, lamp in row { strays[x + 1] += Int(lamp is :stuck_on) }
  }

  for x in 1..strays.size { strays[x] += strays[x - 1] }
  strays
}

// A gap pays for each stray lamp and each false mark that's wholly inside it.
fn gap_costs(kit: Kit, strip: Strip, strays: [Int]) -> List<List<Cost>> {
  board_width = strays.size - 1
  widest_gap = min(kit.font.word_gap.most, board_width)
  var gaps = List.filled_by(widest_gap + 1, width => List.filled(board_width - width + 1, Cost(0)))

  // First charge each thing to the narrowest gap that holds it.
  for left in 0..board_width {
    gaps[1][left] = cost.wrong_lamp * (strays[left + 1] - strays[left])
    strays_in_reach = strays[min(left + kit.widest, board_width)] - strays[left]
    for mark in kit.marks {
      if mark.lit_count > 2 * strays_in_reach { break }
      if mark.width <= widest_gap and left + mark.width <= board_width {
        gaps[mark.width][left] += cost.unreadable * mark.shortfall(strip, left)
      }
    }
  }

  // A gap also holds what's in the two that are a column narrower, whose overlap counts only once.
  for width in 2..=widest_gap {
    for left in 0..=board_width - width {
      overlap = gaps[width - 2][left + 1]
      gaps[width][left] += gaps[width - 1][left] + gaps[width - 1][left + 1] - overlap
    }
  }

  gaps
}
