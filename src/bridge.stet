// A bridge is a shape that lies across the gap between two letters, and shares a column with both.
//
// A picture's score is its lamps that are lit, less its lamps that are dark. The higher the score,
// the closer it is, so two letters' lead over a bridge is their score less the bridge's.
import ./batch { Batch }
import ./font { Font }
import ./mask { Mask }
import ./stencil { Strip }

// Every bridge over a gap of one width, in a window that has just enough room for them. All of the
// joints with that gap share them.
pub type Bridges {
  overhang: Int,     // how many columns the window has before the second letter
  covered: Mask,     // the lamps that some bridge lights
  lit: List<Batch>,  // with the fullest bridge first
}

// Two letters. `lit` has just the part of them that's in the bridges' window.
pub type Pair { lit: Mask, lit_count: Int, healthy_lead: Int, fullest_bridge: Int }

// A font's shapes, with enough padding to be put at any place in a window.
pub type PaddedFont { font: read Font, overhang: Int, padding: Int, packed: List<Mask> }

pub fn PaddedFont.new(font: Font) -> PaddedFont {
  widest = stencil.widest(font)
  packed = font.shapes.map(shape => stencil.pack(shape, 2 * widest))
  PaddedFont { font, overhang: widest - 1, padding: 2 * widest, packed }
}

// Returns none if no shape is wide enough to cross the gap.
pub fn PaddedFont.bridges(self, gap: Int) -> Bridges? {
  var windows = List<Mask>()
  for index, shape in @font.shapes {
    for left in 1 - shape.width..-gap { windows.push(@window(gap, index, left)) }
  }

  windows.sort_by_int(window => -mask.count(window))
  var covered = copy try windows.first()
  for window in windows {
    for i, word in window { covered[i] |= word }
  }

  Bridges { overhang: @overhang, covered, lit: batch.batches(windows) }
}

pub fn PaddedFont.pair(self, bridges: Bridges, first: Size, gap: Int, second: Size) -> Pair {
  var lit = @window(gap, first, -gap - @font.shapes[first].width)
  for i, word in @window(gap, second, 0) { lit[i] |= word }
  lit_count = mask.count(@packed[first]) + mask.count(@packed[second])
  leads = bridges.lit.map(some_bridges => some_bridges.compare(lit, lit_count).lead)
  Pair {
    lit,
    lit_count,
    healthy_lead: leads.min() else panic("there's a bridge"),
    fullest_bridge: bridges.lit[0].first_count(),
  }
}

// `left` counts from the second letter's first column.
fn PaddedFont.window(self, gap: Int, shape: Size, left: Int) -> Mask {
  size = mask.words_for((2 * @overhang - gap) * @font.height)
  mask.words_at(@packed[shape], (@padding - @overhang - left) * @font.height, size)
}

// Whether any stuck-on lamps could make a bridge as close, when so many of the letters' are dead.
pub inline fn Pair.may_merge(self, darkened: Int) -> Bool {
  @lit_count - 2 * darkened <= @fullest_bridge
}

// Whether the letters are drawn just like one, so that no repair could tell them from it.
pub fn Pair.has_twin(self) -> Bool { @healthy_lead == 0 }

// Returns the repairs that it would take to beat each bridge, added up. The second letter is at
// `left`, and `darkened` of the two letters' lamps are dead. `seen` is only room to work in.
pub inline fn Bridges.shortfall(
  self,
  pair: Pair,
  strip: Strip,
  left: Int,
  darkened: Int,
  edit seen: Mask,
) -> Int {
  seen.clear()
  start = strip.first_bit(left - @overhang)
  var wrong_count = darkened
  for i, lit in pair.lit {
    stuck_on = mask.word_at(strip.stuck_on, start + 64 * i)
    seen.push(stuck_on | (lit & ~mask.word_at(strip.dead, start + 64 * i)))
    wrong_count += (stuck_on & ~lit & @covered[i]).count_ones()
  }

  // A wrong lamp takes at most 2 from a lead.
  if pair.healthy_lead > 2 * wrong_count { return 0 }

  own_score = pair.lit_count - 2 * darkened
  var shortfall = 0
  for some_bridges in @lit {
    if own_score > some_bridges.first_count() { break }
    shortfall += some_bridges.compare(seen, own_score).shortfall
  }

  shortfall
}
