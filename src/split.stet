// Finds whether a letter is as close to two shapes, side by side, as to its own.
//
// The two have no lamp in common, so the letter's lead over them both is
//
//     lead over the first + lead over the second - lead over a blank
//
// and each side can be searched by itself, without trying every pair.
import ./batch { Contest }
import ./font { Font }
import ./mask { Mask }
import ./rivals { Rival, Rivals, Wrong }

// Item i of `firsts` has each shape, placed to end in the letter's column i. Item i of `seconds`
// has each shape a least letter gap after that, and the next `slack` items may follow it too.
pub type Splits { firsts: List<Rivals>, seconds: List<Rivals>, slack: Int, healthy_lead: Int }

// Two shapes that are at least as close as the letter. The shortfall is the repairs that it would
// take to beat each shape at each place, together with its closest partner, added up.
pub data Split { first: Rival, second: Rival, shortfall: Int }

// `differences` gives the lamps where the letter differs from a shape at an offset. Returns none if
// the letter is too narrow to hold a gap.
pub fn Splits.of(
  font: Font,
  width: Size,
  lit_count: Int,
  differences: fn(Size, Int) -> Mask,
) -> Splits? {
  gap = font.letter_gap
  var firsts = List<Rivals>(), seconds = List<Rivals>()
  for end in 1..width - gap.least {
    var ending = List<(Rival, Mask)>(), starting = List<(Rival, Mask)>()
    for shape, drawn in font.shapes {
      (before, after) = (end - drawn.width, end + gap.least)
      ending.push((Rival { shape, offset: before }, differences(shape, before)))
      starting.push((Rival { shape, offset: after }, differences(shape, after)))
    }

    firsts.push(Rivals.new(ending))
    seconds.push(Rivals.new(starting))
  }

  slack = gap.most - gap.least
  var leads = List<Int>()
  for i, first in firsts {
    for second in seconds[i..].first_items(slack + 1) {
      leads.push(first.healthy_lead() + second.healthy_lead() - lit_count)
    }
  }

  Splits { firsts, seconds, slack, healthy_lead: try leads.min() }
}

// Whether the letter is drawn just like two, so that no repair could tell it from them.
pub fn Splits.has_twin(self) -> Bool { @healthy_lead == 0 }

// Returns none if the letter is closer to its own shape than to any two.
pub inline fn Splits.find(self, wrong: Wrong, lead_over_blank: Int) -> Split? {
  // A wrong lamp takes at most 2 from a lead.
  if @healthy_lead > 2 * wrong.count { return none }

  var firsts = List<Contest>(), seconds = List<Contest>()
  for rivals in @firsts { firsts.push(rivals.compare(wrong)) }
  for rivals in @seconds { seconds.push(rivals.compare(wrong)) }

  var found: (Rival, Rival)? = none, shortfall = 0
  for i, first in firsts {
    partner = closest_of(seconds, i, min(i + @slack + 1, seconds.size))
    head_start = seconds[partner].lead - lead_over_blank
    if first.lead + head_start > 0 { continue }
    found = (@firsts[i].all[first.closest], @seconds[partner].all[seconds[partner].closest])
    shortfall += @firsts[i].compare(wrong, head_start).shortfall
  }

  for i, second in seconds {
    head_start = firsts[closest_of(firsts, max(i - @slack, 0), i + 1)].lead - lead_over_blank
    if second.lead + head_start > 0 { continue }
    shortfall += @seconds[i].compare(wrong, head_start).shortfall
  }

  found.map(((first, second)) => Split { first, second, shortfall })
}

fn closest_of(contests: [Contest], start: Int, end: Int) -> Int {
  start + (contests[start..end].find_min_by(contest => contest.lead) else panic("some gap fits"))
}
