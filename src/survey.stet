// Finds where a line of text can't go, for the check on a refusal. The packed masks only point at
// suspects. Each is confirmed by the plain rules, so a bug in the masks can't rule out a good
// place.
import ./band { Kit }
import ./board { Board }
import ./font { Font }
import ./frame { Placed }
import ./readable { is_clear, is_clear_after, is_clear_before, reads_as_intended }
import ./rivals { Rival }
import ./rules
import ./stencil { Misreading, Strip }

// What's wrong with the rows that one line would take.
pub data Survey {
  is_misread: List<List<Bool>>,  // by shape and left column, for the message's letters
  bad_neighbors: Set<(Placed, Placed)>,  // letters that can't follow each other in a word
  phantom_ends: List<Int>,  // a gap that starts at column x and reaches item x holds a phantom
  has_phantom_before: List<Bool>,  // by the column where a line would start
  has_phantom_after: List<Bool>,  // by the first column after a line
}

pub fn Survey.new(board: Board, font: Font, kit: Kit, top: Int) -> Survey {
  claim is_true_of(result, board, font, top)

  strip = Strip.new(board, top, font.height, kit.widest)
  is_misread =
    List.filled_by(font.shapes.size, shape => misread_columns(board, font, kit, strip, shape, top))
  Survey {
    bad_neighbors: bad_neighbors(
      board,
      font,
      suspect_neighbors(board, kit, strip, is_misread, top),
    ),
    is_misread,
    phantom_ends: phantom_ends(board, font, kit, strip, top),
    has_phantom_before: phantoms_before(board, font, kit, strip, top),
    has_phantom_after: phantoms_after(board, font, kit, strip, top),
  }
}

pub fn Survey.may_read_well(self, shape: Size, left: Int) -> Bool {
  @is_misread[shape].get(left) != true
}

pub fn Survey.may_be_neighbors(self, first: Placed, second: Placed) -> Bool {
  not @bad_neighbors.has((first, second))
}

pub fn Survey.may_be_clear(self, start: Int, end: Int) -> Bool { end < @phantom_ends[start] }

pub fn Survey.may_start_line(self, left: Int) -> Bool { @has_phantom_before.get(left) != true }

pub fn Survey.may_end_line(self, right: Int) -> Bool { @has_phantom_after.get(right) != true }

// It rules out no letter or pair of letters that reads well, and no gap or margin that's clear.
pub spec fn is_true_of(survey: Survey, board: Board, font: Font, top: Int) -> Bool {
  survey.is_misread.size == font.shapes.size
    and survey.phantom_ends.size == board.width + 1
    and (every shape, columns in survey.is_misread {
      are_misread(columns, board, font, shape, top)
    })
    and are_bad_neighbors(survey.bad_neighbors, board, font)
    and (every start, end in survey.phantom_ends { is_past_clear(board, font, start, end, top) })
    and are_phantoms_before(survey.has_phantom_before, board, font, top)
    and are_phantoms_after(survey.has_phantom_after, board, font, top)
}

spec fn are_misread(columns: [Bool], board: Board, font: Font, shape: Int, top: Int) -> Bool {
  every letter: Placed {
    if letter.shape == shape and letter.top == top and columns.get(letter.left) == true {
      not reads_well(board, font, letter)
    }
  }
}

// It keeps each rule that's about one letter: 1, 2, 7 and 12.
spec fn reads_well(board: Board, font: Font, letter: Placed) -> Bool {
  reads_as_intended(board, font, letter)
    and readable.reads_as_one(board, font, letter)
    and readable.is_mostly_right(board, font, letter)
    and readable.stays_whole(board, font, letter)
}

spec fn are_bad_neighbors(pairs: Set<(Placed, Placed)>, board: Board, font: Font) -> Bool {
  every pair in pairs { not readable.read_as_neighbors(board, font, pair.0, pair.1) }
}

spec fn is_past_clear(board: Board, font: Font, start: Int, phantom_end: Int, top: Int) -> Bool {
  every end in phantom_end..board.width + 1 { not is_clear(board, font, start, end, top) }
}

spec fn are_phantoms_before(columns: [Bool], board: Board, font: Font, top: Int) -> Bool {
  every left, has_phantom in columns {
    not (has_phantom and is_clear_before(board, font, left, top))
  }
}

spec fn are_phantoms_after(columns: [Bool], board: Board, font: Font, top: Int) -> Bool {
  every right, has_phantom in columns {
    not (has_phantom and is_clear_after(board, font, right, top))
  }
}

fn misread_columns(
  board: Board,
  font: Font,
  kit: Kit,
  strip: Strip,
  shape: Size,
  top: Int,
) -> List<Bool> {
  claim are_misread(result, board, font, shape, top)

  found = kit.stencils.first_where(stencil => stencil.shape == shape) else return []
  suspects = found.misreadings(strip, board.width - found.width + 1)
  List.filled_by(suspects.size, left => {
    suspects[left] is some(misreading)
      and is_confirmed(board, font, Placed { shape, left, top }, misreading)
  })
}

// Whether the plain rules agree that the letter is misread in this way.
fn is_confirmed(board: Board, font: Font, letter: Placed, misreading: Misreading) -> Bool {
  claim if result { not reads_well(board, font, letter) }

  match misreading {
    :one(rival) => rules.is_mistaken_for(board, font, letter, rival.shape, rival.offset)
    :two(before, after) => beside(letter, before) is some(first)
      and beside(letter, after) is some(second)
      and rules.is_mistaken_for_two(board, font, letter, first, second)
    :not_mostly_right => not rules.is_mostly_right(board, font, letter)
    :cut => not rules.stays_whole(board, font, letter)
  }
}

fn beside(letter: Placed, rival: Rival) -> Placed? {
  Placed { shape: try rival.shape, left: letter.left + rival.offset, top: letter.top }
}

// Returns the letters of each snagged joint, unless one of them is ruled out already.
fn suspect_neighbors(
  board: Board,
  kit: Kit,
  strip: Strip,
  is_misread: [List<Bool>],
  top: Int,
) -> List<(Placed, Placed)> {
  var suspects = List<(Placed, Placed)>()
  for seam, snags in kit.seams.snags(kit.stencils, strip, 0, board.width, (_, _) => true) {
    for index, joint in kit.seams.all[seam].joints {
      (before, after) = (kit.stencils[joint.first], kit.stencils[joint.second])
      for snag in snags {
        first = Placed { shape: before.shape, left: snag.left - joint.gap - before.width, top }
        second = Placed { shape: after.shape, left: snag.left, top }
        if snag.costs[index] > 0
            and not is_misread[first.shape][first.left]
            and not is_misread[second.shape][second.left] {
          suspects.push((first, second))
        }
      }
    }
  }

  suspects
}

fn bad_neighbors(board: Board, font: Font, suspects: [(Placed, Placed)]) -> Set<(Placed, Placed)> {
  claim are_bad_neighbors(result, board, font)

  var found = Set<(Placed, Placed)>()
  for pair in suspects {
    if not rules.read_as_neighbors(board, font, pair.0, pair.1) { found.add(pair) }
  }

  found
}

fn phantom_ends(board: Board, font: Font, kit: Kit, strip: Strip, top: Int) -> List<Int> {
  claim result.size == board.width + 1
  claim every start, end in result { is_past_clear(board, font, start, end, top) }

  var ends = List.filled(board.width + 1, Int(board.width) + 1)
  for left in reverse 0..board.width {
    var nearest = ends[left + 1]

    // A phantom that's in a gap from the next column on is in one from this column too.
    prove is_past_clear(board, font, left, nearest, top)
    for phantom in kit.phantoms {
      end = left + phantom.width
      if end < nearest
          and phantom.shortfall(strip, left) > 0
          and rules.holds_phantom(board, font, phantom.shape, left, end, top) {
        nearest = end
      }
    }

    ends[left] = nearest
  }

  ends
}

fn phantoms_before(board: Board, font: Font, kit: Kit, strip: Strip, top: Int) -> List<Bool> {
  claim are_phantoms_before(result, board, font, top)

  ends = List.filled_by(board.width, x => {
    kit.phantoms.any(phantom => phantom.shortfall(strip, x + 1 - phantom.width) > 0)
      and rules.ends_phantom(board, font, x, top)
  })

  List.filled_by(board.width + 1, left => ends[max(left - font.word_gap.usual, 0)..left].has(true))
}

fn phantoms_after(board: Board, font: Font, kit: Kit, strip: Strip, top: Int) -> List<Bool> {
  claim are_phantoms_after(result, board, font, top)

  starts = List.filled_by(board.width, x => {
    kit.phantoms.any(phantom => phantom.shortfall(strip, x) > 0)
      and rules.starts_phantom(board, font, x, top)
  })

  List.filled_by(board.width + 1, right => {
    starts[right..min(right + font.word_gap.usual, board.width)].has(true)
  })
}
