// What a letter could be mistaken for, and by how many pixels it beats each of those.
//
// Only the lamps where a letter and a rival differ can tell them apart. Each counts for the letter
// if it shows as intended, and against it if it doesn't. So the letter's lead over that rival is
//
//     count(differences) - 2 * count(differences & wrong lamps)
//
// and a rival with many differences needn't be looked at unless many lamps are wrong.
import ./batch { Batch, Contest }
import ./mask { Mask }

// A shape that's `offset` columns to the right of a letter, or with no shape, a blank.
pub data Rival { shape: Size?, offset: Int }

// The closest comes first.
pub type Rivals { pub readonly all: List<Rival>, differences: List<Batch> }

// The lamps of a letter's window that don't show as intended, and how many there are.
pub data Wrong { lamps: [u64], count: Int }

// Takes each rival with the lamps where it differs from the letter.
pub fn Rivals.new(take rivals: List<(Rival, Mask)>) -> Rivals {
  rivals.sort_by_int(((_, words)) => mask.count(words))
  Rivals {
    all: rivals.map(((rival, _)) => rival),
    differences: batch.batches(rivals.map(((_, words)) => copy words)),
  }
}

// Returns the lead that the letter has where every lamp works.
pub fn Rivals.healthy_lead(self) -> Int { @differences[0].first_count() }

// `head_start` is added to the letter's lead over each rival.
pub inline fn Rivals.compare(self, wrong: Wrong, head_start: Int = 0) -> Contest {
  var lead = head_start + @healthy_lead(), closest: Size = 0, shortfall = 0
  for some_rivals in @differences {
    // Neither these rivals nor later ones can be the closest, or catch up with the letter.
    if head_start + some_rivals.first_count() - 2 * wrong.count >= max(lead, 1) { break }

    contest = some_rivals.compare(wrong.lamps, head_start)
    if contest.lead < lead { (lead, closest) = (contest.lead, contest.closest) }
    shortfall += contest.shortfall
  }

  Contest { lead, closest, shortfall }
}
