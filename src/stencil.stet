// Slides packed letters across packed faults, to find how well each reads at each column.
import ./batch { repairs_to_lead }
import ./board { Board }
import ./font { Font, Shape }
import ./mask { Mask }
import ./rivals { Rival, Rivals, Wrong }
import ./split { Splits }

// The faults in the rows that a line of text would take. There are `padding` healthy columns on
// each side, where a wide rival may overhang the board.
pub type Strip { height: Size, padding: Size, pub readonly dead: Mask, pub readonly stuck_on: Mask }

// A shape, in a window that has room for the font's widest shape wherever the two share a column.
pub type Stencil {
  pub readonly shape: Size,
  pub readonly width: Size,
  height: Size,
  overhang: Int,  // how many columns the window has on each side of the shape
  lit: Mask,
  lit_count: Size,
  unlit: Mask,               // the rest of the shape's box
  drawn_columns: List<Int>,  // those of the shape's that have a lit lamp
  word_gap: Int,
  rivals: Rivals,
  splits: Splits?,
}

// What the faults do to a letter at one place. That's much quicker to find than its reading.
pub data Damage {
  wrong: Wrong,  // in its whole window
  wrong_in_box: Int,
  darkened: Int,            // dead lamps under its strokes
  hidden: Int,              // stuck-on lamps under its strokes
  to_be_mostly_right: Int,  // as in a `Shortfall`
}

// How a damaged letter compares with what it could be mistaken for.
pub data Reading {
  lead: Int,               // by how many pixels the letter beats its closest rival
  closest: Size,           // which of the stencil's rivals that is
  split: (Rival, Rival)?,  // two shapes, side by side, that are at least as close as its own
  shortfall: Shortfall,
}

// The repairs that it would take to keep each rule about a letter. Each rival counts its own.
pub data Shortfall {
  to_read_as_intended: Int = 0,  // rule 1
  to_stay_whole: Int = 0,        // rule 2
  to_read_as_one: Int = 0,       // rule 7
  to_be_mostly_right: Int = 0,   // rule 12
}

// One or two rivals are at least as close as a letter's own shape, dead lamps have cut it in two,
// or it has too many wrong lamps.
pub type Misreading = one(Rival) | two(Rival, Rival) | cut | not_mostly_right

// How many of a letter's lamps are dead, and how many columns at each of its sides that leaves
// dark.
pub data Wear { darkened: Int, dark_left: Int, dark_right: Int }

// A character that stuck-on lamps could seem to add to a line (rule 3). It's one of the font's
// shapes, or with no shape, a bare stroke.
pub type Phantom {
  pub readonly shape: Size?,
  pub readonly width: Size,
  pub readonly lit_count: Int,
  lit: Mask,
}

pub fn widest(font: Font) -> Size {
  font.shapes.map(shape => shape.width).max() else panic("a font has letters")
}

pub fn Strip.new(board: Board, top: Int, height: Size, padding: Size) -> Strip {
  var dead = mask.dark(board.width + 2 * padding, height), stuck_on = copy dead
  for y, row in board.rows[top..top + height] {
    for x, lamp in row {
      match lamp {
        :working => {}
        :dead => mask.set(edit dead, (padding + x) * height + y)
        :stuck_on => mask.set(edit stuck_on, (padding + x) * height + y)
      }
    }
  }

  Strip { height, padding, dead, stuck_on }
}

// Returns where a column of the board begins in the strip's masks.
pub inline fn Strip.first_bit(self, column: Int) -> Int { (@padding + column) * @height }

// Packs a shape with dark columns on each side.
pub fn pack(shape: Shape, padding: Int) -> Mask {
  height = shape.rows.size
  var packed = mask.dark(shape.width + 2 * padding, height)
  for y, row in shape.rows {
    for x, is_lit in row {
      if is_lit { mask.set(edit packed, (padding + x) * height + y) }
    }
  }

  packed
}

// Returns a stencil for each shape of each of these letters.
pub fn stencils(font: Font, letters: Set<Char>) -> List<Stencil> {
  padding = 2 * widest(font)
  packed = font.shapes.map(shape => pack(shape, padding))
  var made = List<Stencil>()
  for index, shape in font.shapes {
    if letters.has(shape.letter) { made.push(Stencil.new(font, index, packed, padding)) }
  }

  made
}

fn Stencil.new(font: Font, shape: Size, packed: [Mask], padding: Int) -> Stencil {
  own = font.shapes[shape]
  overhang = widest(font) - 1
  size = mask.words_for((own.width + 2 * overhang) * font.height)
  lit = mask.words_at(packed[shape], (padding - overhang) * font.height, size)
  inverse = Shape { ..own, rows: own.rows.map(row => row.map(is_lit => not is_lit)) }
  unlit = mask.words_at(pack(inverse, overhang), 0, size)

  // A blank differs in every lit lamp.
  var others: List<(Rival, Mask)> = [(Rival { shape: none, offset: 0 }, lit)]
  for index, rival in font.shapes {
    if rival.letter == own.letter { continue }
    for offset in 1 - rival.width..own.width {
      start = (padding - overhang - offset) * font.height
      others.push((Rival { shape: index, offset }, differences(lit, packed[index], start)))
    }
  }

  lit_count = mask.count(lit)
  splits = Splits.of(font, own.width, lit_count, (index, offset) => {
    differences(lit, packed[index], (padding - overhang - offset) * font.height)
  })

  Stencil {
    shape,
    width: own.width,
    height: font.height,
    overhang,
    lit,
    lit_count,
    unlit,
    drawn_columns: List.filled_by(own.width, x => x).filter(x => own.rows.any(row => row[x])),
    word_gap: font.word_gap.least,
    rivals: Rivals.new(others),
    splits,
  }
}

fn differences(window: Mask, packed: Mask, start: Int) -> Mask {
  List.filled_by(window.size, i => window[i] ^ mask.word_at(packed, start + 64 * i))
}

pub fn Stencil.is_drawn_like_two(self) -> Bool { @splits is some(splits) and splits.has_twin() }

// Returns the lead that the letter has where every lamp works.
pub fn Stencil.healthy_lead(self) -> Int { @rivals.healthy_lead() }

// Returns the first left column at which the window reaches any of the columns `first..end`, and
// the one after the last.
pub fn Stencil.lefts_reaching(self, first: Int, end: Int) -> (Int, Int) {
  (first - @overhang - @width + 1, end + @overhang)
}

// Finds the damage to the letter at each of the left columns `first..end`.
pub inline fn Stencil.slide(self, strip: Strip, first: Int, end: Int, visit: fn(Int, Damage)) {
  var wrong = copy @lit
  for left in first..end {
    start = strip.first_bit(left - @overhang)
    var darkened = 0, hidden = 0, strays_in_box = 0, wrong_count = 0
    for i, lit in @lit {
      dead = mask.word_at(strip.dead, start + 64 * i)
      stuck_on = mask.word_at(strip.stuck_on, start + 64 * i)
      wrong[i] = (lit & dead) | (~lit & stuck_on)
      darkened += (lit & dead).count_ones()
      hidden += (lit & stuck_on).count_ones()
      strays_in_box += (@unlit[i] & stuck_on).count_ones()
      wrong_count += wrong[i].count_ones()
    }

    wrong_in_box = darkened + strays_in_box
    visit(left, Damage {
      wrong: Wrong { lamps: wrong, count: wrong_count },
      wrong_in_box,
      darkened,
      hidden,
      to_be_mostly_right: repairs_to_lead(@lit_count - 2 * wrong_in_box),
    })
  }
}

// Compares the letter with its rivals, which is slow where many lamps are wrong.
pub inline fn Stencil.read(self, damage: Damage) -> Reading {
  contest = @rivals.compare(damage.wrong)
  split = if @splits is some(splits) {
    splits.find(damage.wrong, @lit_count - 2 * damage.darkened)
  } else {
    none
  }

  Reading {
    lead: contest.lead,
    closest: contest.closest,
    split: split.map(found => (found.first, found.second)),
    shortfall: Shortfall {
      to_read_as_intended: contest.shortfall,
      to_stay_whole: if damage.darkened == 0 { 0 } else { @repairs_to_join(damage.wrong.lamps) },
      to_read_as_one: split?.shortfall else 0,
      to_be_mostly_right: damage.to_be_mostly_right,
    },
  }
}

// Returns the fewest repairs that close each word gap which dead lamps have made inside the letter.
// Going from left to right, each is put off until the next column would be too far from a lit one.
fn Stencil.repairs_to_join(self, wrong: [u64]) -> Int {
  if @width < @word_gap + 2 { return 0 }
  var last_lit: Int? = none, previous = 0, needed = 0, pending = 0
  for x in @drawn_columns {
    if last_lit is some(last) and last < previous and x - last > @word_gap {
      pending += 1
      last_lit = previous
    }

    // Repairs count only once there's a lit lamp beyond them.
    start = (@overhang + x) * @height
    if mask.has_any_but(@lit, wrong, start, start + @height) { (last_lit, needed) = (x, pending) }
    previous = x
  }

  needed
}

pub inline fn Stencil.wear(self, strip: Strip, left: Int) -> Wear {
  start = strip.first_bit(left - @overhang)
  var first_bit = (@overhang + @width) * strip.height, end_bit = @overhang * strip.height
  var darkened = 0
  for i, lit in @lit {
    alive = lit & ~mask.word_at(strip.dead, start + 64 * i)
    darkened += (lit ^ alive).count_ones()
    if alive == 0 { continue }
    first_bit = min(first_bit, 64 * i + alive.trailing_zeros())
    end_bit = 64 * (i + 1) - alive.leading_zeros()
  }

  Wear {
    darkened,
    dark_left: first_bit / strip.height - @overhang,
    dark_right: @overhang + @width - end_bit.ceil_div(strip.height),
  }
}

// Returns a way to misread the letter, if there is one, for each of the columns `0..end`.
pub fn Stencil.misreadings(self, strip: Strip, end: Int) -> List<Misreading?> {
  var found = List<Misreading?>()
  @slide(strip, 0, end, (_, damage) => found.push(@misreading(damage)))
  found
}

fn Stencil.misreading(self, damage: Damage) -> Misreading? {
  // This comes first because it saves reading the letter.
  if damage.to_be_mostly_right > 0 { return :not_mostly_right }

  reading = @read(damage)
  if reading.shortfall.to_stay_whole > 0 { return :cut }
  if reading.lead <= 0 { return :one(@rivals.all[reading.closest]) }
  reading.split.map(((first, second)) => Misreading.two(first, second))
}

// Returns every shape of the font and a bare stroke, with the sparsest first.
pub fn phantoms(font: Font) -> List<Phantom> {
  rows = List.filled(font.height, List.filled(1, true))
  stroke = Shape { letter: '|', is_alternate: false, width: 1, rows }
  found = List.filled_by(font.shapes.size, index => Phantom.new(font.shapes[index], index))
  (found + [Phantom.new(stroke, none)]).sorted_by(phantom => phantom.lit_count)
}

fn Phantom.new(shape: Shape, index: Size?) -> Phantom {
  lit = mask.words_at(pack(shape, 0), 0, mask.words_for(shape.width * shape.rows.size))
  Phantom { shape: index, width: shape.width, lit_count: mask.count(lit), lit }
}

// Returns how many repairs it would take for a blank at this column to be closer than the phantom.
pub inline fn Phantom.shortfall(self, strip: Strip, left: Int) -> Int {
  start = strip.first_bit(left)
  var lead = @lit_count
  for i, lit in @lit {
    lead -= 2 * (lit & mask.word_at(strip.stuck_on, start + 64 * i)).count_ones()
  }

  repairs_to_lead(lead)
}
