// What a letter could be mistaken for, and by how many pixels it beats each of those.
//
// Only the lamps where a letter and a rival differ can tell them apart. Each counts for the letter
// if it shows as intended, and against it if it doesn't. So the letter's lead over that rival is
//
//     count(differences) - 2 * count(differences & wrong lamps)
//
// and a rival with many differences needn't be looked at unless many lamps are wrong.
import ./mask { Mask }

// A shape that's `offset` columns to the right of a letter, or with no shape, a blank.
pub data Rival { shape: Size?, offset: Int }

// The closest comes first.
pub type Rivals {
  pub readonly all: List<Rival>,
  differences: List<u64>,  // a window's worth of words for each rival
  difference_counts: List<Int>,
}

// The lamps of a letter's window that don't show as intended, and how many there are.
pub data Wrong { lamps: [u64], count: Int }

pub data Contest {
  lead: Int,       // by how many pixels the letter beats its closest rival
  closest: Size,   // which of the rivals that is
  shortfall: Int,  // the repairs that it would take to beat each rival, added up
}

// Takes each rival with the lamps where it differs from the letter.
pub fn Rivals.new(take rivals: List<(Rival, Mask)>) -> Rivals {
  rivals.sort_by_int(((_, words)) => mask.count(words))
  Rivals {
    all: rivals.map(((rival, _)) => rival),
    differences: rivals.flat_map(((_, words)) => copy words),
    difference_counts: rivals.map(((_, words)) => mask.count(words)),
  }
}

// Returns the lead that the letter has where every lamp works.
pub fn Rivals.healthy_lead(self) -> Int { @difference_counts[0] }

// `head_start` is added to the letter's lead over each rival.
pub inline fn Rivals.compare(self, wrong: Wrong, head_start: Int = 0) -> Contest {
  var least_lead = head_start + @healthy_lead(), closest: Size = 0, shortfall = 0
  for rival, difference_count in @difference_counts {
    var lead = head_start + difference_count

    // Neither this rival nor a later one can be the closest, or catch up with the letter.
    if lead - 2 * wrong.count >= max(least_lead, 1) { break }

    for i, word in wrong.lamps {
      lead -= 2 * (word & @differences[rival * wrong.lamps.size + i]).count_ones()
    }

    if lead < least_lead { closest = rival }
    least_lead = min(least_lead, lead)
    shortfall += repairs_to_lead(lead)
  }

  Contest { lead: least_lead, closest, shortfall }
}

// A repair moves one lamp from the rival's side to the letter's, so it adds 2 to the lead.
pub inline fn repairs_to_lead(lead: Int) -> Int {
  claim result >= 0 and lead + 2 * result > 0
  claim result == 0 or lead + 2 * (result - 1) <= 0

  if lead > 0 { 0 } else { 1 - lead / 2 }
}
