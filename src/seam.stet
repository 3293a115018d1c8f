// A seam is where two letters of a word meet. This finds the places where they'd look like two
// words, or like one letter. That depends on both letters' shapes, and on the gap between them.
import ./bridge { Bridges, PaddedFont, Pair }
import ./cost { Cost }
import ./font { Font }
import ./mask { Mask }
import ./message { Symbol }
import ./stencil { Stencil, Strip, Wear }

// One way to draw a seam: two of the stencils, so many columns apart.
pub type Joint {
  pub readonly first: Size,
  pub readonly gap: Size,
  pub readonly second: Size,
  pair: Pair?,  // none if the gap has no bridges
}

// The joints with the narrowest gap come first.
pub data Seam { letters: (Char, Char), joints: List<Joint> }

// Some of a seam's joints are misread if their second letter is at `left`. There's a cost for each
// joint, which is 0 for the others.
pub data Snag { left: Int, costs: List<Cost> }

// The seams of one message in one font, for boards of one width.
pub type Seams {
  pub readonly all: List<Seam>,
  bridges: List<Bridges?>,  // by gap
  pub readonly board_width: Size,
  word_gap: Int,
  reach: Int,  // how far a joint and its bridges can be from its second letter's left edge
}

pub fn Seams.new(font: Font, stencils: [Stencil], symbols: [Symbol], board_width: Size) -> Seams {
  var pairs = Set<(Char, Char)>()
  for i in 1..symbols.size {
    if not symbols[i].starts_word { pairs.add((symbols[i - 1].letter, symbols[i].letter)) }
  }

  widest_gap = min(font.letter_gap.most, board_width)
  padded = PaddedFont.new(font)
  bridges = List.filled_by(widest_gap + 1, gap => if gap < font.letter_gap.least {
    none
  } else {
    padded.bridges(gap)
  })

  all = pairs.keys().map(letters => {
    (firsts, seconds) = (drawing(letters.0, font, stencils), drawing(letters.1, font, stencils))
    var joints = List<Joint>()
    for gap in font.letter_gap.least..=widest_gap {
      for first in firsts {
        for second in seconds {
          (before, after) = (stencils[first].shape, stencils[second].shape)
          pair = bridges[gap].map(found => padded.pair(found, before, gap, after))
          joints.push(Joint { first, gap, second, pair })
        }
      }
    }

    Seam { letters, joints }
  })

  reach = stencil.widest(font) + widest_gap
  Seams { all, bridges, board_width, word_gap: font.word_gap.least, reach }
}

// Returns which of the stencils draw a letter.
fn drawing(letter: Char, font: Font, stencils: [Stencil]) -> List<Size> {
  List
    .filled_by(stencils.size, i => Size(i))
    .filter(i => font.shapes[stencils[i].shape].letter == letter)
}

// Returns which seam is between two letters that are neighbors in the message.
pub fn Seams.find(self, first: Char, second: Char) -> Size {
  @all.find_where(seam => seam.letters == (first, second)) else panic("they're neighbors")
}

// Returns the first `left` of a snag that the columns `first..end` could affect, and the one after
// the last.
pub fn Seams.lefts_reaching(self, first: Int, end: Int) -> (Int, Int) {
  (max(first - @reach, 0), min(end + @reach, @board_width))
}

// Returns each seam's snags in the columns `first..end`, from left to right. It looks at a stencil
// only at the left columns where it's wanted.
pub fn Seams.snags(
  self,
  stencils: [Stencil],
  strip: Strip,
  first: Int,
  end: Int,
  is_wanted: fn(Size, Int) -> Bool,
) -> List<List<Snag>> {
  start = max(first - @reach, 0)
  wear = List.filled_by(stencils.size, index => {
    stencil = stencils[index]
    count = max(min(end, @board_width - stencil.width + 1) - start, 0)
    List.filled_by(count, i => {
      if is_wanted(index, start + i) { some(stencil.wear(strip, start + i)) } else { none }
    })
  })

  worst = wear.map(found => worst_of(found))
  var costs = List.filled(end - start, List<Cost>()), seen = Mask()
  @all.map(seam => {
    for index, joint in seam.joints {
      if @withstands(joint, worst[joint.first], worst[joint.second]) { continue }
      (before, after) = (wear[joint.first], wear[joint.second])
      pitch = stencils[joint.first].width + joint.gap
      for i in max(first - start, pitch)..after.size {
        (some(one), some(other)) = (before[i - pitch], after[i]) else continue
        price = @price(joint, strip, start + i, one, other, edit seen)
        if price == 0 { continue }
        costs[i].grow_to(seam.joints.size, 0)
        costs[i][index] = price
      }
    }

    var found = List<Snag>()
    for i in 0..costs.size {
      if costs[i].is_empty() { continue }
      found.push(Snag { left: start + i, costs: replace(edit costs[i], []) })
    }

    found
  })
}

fn worst_of(found: [Wear?]) -> Wear {
  var worst = Wear { darkened: 0, dark_left: 0, dark_right: 0 }
  for item in found {
    wear = item else continue
    worst.darkened = max(worst.darkened, wear.darkened)
    worst.dark_left = max(worst.dark_left, wear.dark_left)
    worst.dark_right = max(worst.dark_right, wear.dark_right)
  }

  worst
}

// Whether a joint has no snag wherever its letters have at most this much wear.
fn Seams.withstands(self, joint: Joint, first: Wear, second: Wear) -> Bool {
  first.dark_right + joint.gap + second.dark_left < @word_gap
    and not (joint.pair is some(pair) and pair.may_merge(first.darkened + second.darkened))
}

inline fn Seams.price(
  self,
  joint: Joint,
  strip: Strip,
  left: Int,
  first: Wear,
  second: Wear,
  edit seen: Mask,
) -> Cost {
  darkened = first.darkened + second.darkened
  var shortfall = repairs_to_close(first.dark_right, second.dark_left, @word_gap - joint.gap)
  if joint.pair is some(pair)
      and pair.may_merge(darkened)
      and @bridges[joint.gap] is some(bridges) {
    if pair.has_twin() { return cost.impossible }
    shortfall += bridges.shortfall(pair, strip, left, darkened, edit seen)
  }

  cost.of_repairs(shortfall)
}

// Returns how many repairs it takes for two letters to have fewer than `limit` dark columns on the
// sides that face each other. A shape reaches both of its sides, so one repair mends either letter.
inline fn repairs_to_close(first_dark: Int, second_dark: Int, limit: Int) -> Int {
  if first_dark + second_dark < limit { return 0 }
  if min(first_dark, second_dark) < limit { 1 } else { 2 }
}
