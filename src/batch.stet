// The masks of several rivals, interleaved so that vector instructions can compare them all with a
// picture at once.
import ./mask { Mask }

const lanes = 32

// A number of lamps. No list has enough words to hold more.
type Count = Int where 0 <= it <= most_lamps
const most_lamps = 1 << 54

// A spare lane is dark, and has a count that puts it out of the running.
pub type Batch { words: List<[u64; lanes]>, counts: [Count; lanes], first_index: Size }

pub data Contest {
  lead: Int,       // by how many pixels the closest rival is beaten
  closest: Size,   // which of the rivals that is
  shortfall: Int,  // the repairs that it would take to beat each rival, added up
}

// The masks all have to be of one size.
pub fn batches(masks: [Mask]) -> List<Batch> {
  var made = List<Batch>()
  for chunk in masks.chunks(lanes) {
    var words = List.filled(chunk[0].size, [u64(0); lanes])
    var counts: [Count; lanes] = [most_lamps; lanes]
    for lane, packed in chunk {
      counts[lane] = mask.count(packed)
      for i, word in packed { words[i][lane] = word }
    }

    made.push(Batch { words, counts, first_index: made.size * lanes })
  }

  made
}

// Returns how many lamps the batch's first mask has.
pub inline fn Batch.first_count(self) -> Int { @counts[0] }

// The lead over each rival is `head_start + count(mask) - 2 * count(mask & picture)`.
pub simd fn Batch.compare(self, picture: [u64], head_start: Int) -> Contest {
  require picture.size == @words.size, -most_lamps <= head_start <= most_lamps

  var shared: [Count; lanes] = [0; lanes]
  for i, word in picture {
    invariant every count in shared { count <= 64 * i }

    for lane in 0..lanes { shared[lane] += (word & @words[i][lane]).count_ones() }
  }

  // The lane goes in the lead's low bits, so that one minimum finds both.
  var least = Int.max_value(), shortfall = 0
  for lane in 0..lanes {
    invariant 0 <= shortfall <= 2 * most_lamps * lane

    lead = head_start + @counts[lane] - 2 * shared[lane]
    least = min(least, lead * lanes + lane)
    shortfall += repairs_to_lead(lead)
  }

  Contest {
    lead: least.floor_div(lanes),
    closest: @first_index + least.floor_mod(lanes),
    shortfall,
  }
}

// A repair moves one lamp from the rival's side to the letter's, so it adds 2 to the lead.
pub inline fn repairs_to_lead(lead: Int) -> Int {
  claim result >= 0 and lead + 2 * result > 0
  claim result == 0 or lead + 2 * (result - 1) <= 0

  max(2 - lead, 0) / 2
}
