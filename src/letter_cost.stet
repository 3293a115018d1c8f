// What a letter costs at each column of a band. It pays for its wrong lamps, for the lead that it
// has lost, and for the repairs that it would need to be readable.
import ./cost { Cost }
import ./stencil { Damage, Shortfall, Stencil, Strip }

// A repair can raise a letter's cost in only one way: by lighting its far side, which leaves the
// letter cut in two. A lower bound doesn't charge for cuts. So once some lamps are repaired, it's
// no more than the exact cost would be with any one of them repaired.
pub type Estimate = exact | lower_bound

// Works out afresh the costs at the left columns `first..end`. Item x of `strays` is how many
// stuck-on lamps in or next to the band are to the left of column x.
//
// Reading a letter is slow where many lamps are wrong. So where the damage alone reaches the
// ceiling, the letter keeps its cost, which had reached the ceiling before any repairs too.
pub inline fn refresh(
  edit costs: [Cost],
  stencil: Stencil,
  strip: Strip,
  strays: [Int],
  first: Int,
  end: Int,
  estimate: Estimate,
  ceiling: Cost,
) {
  if stencil.is_drawn_like_two() { return }
  stencil.slide(strip, first, end, (left, damage) => {
    if at_least(damage) >= ceiling { return }
    reading = stencil.read(damage)
    wrong_lamps = damage.darkened + strays[left + stencil.width] - strays[left] - damage.hidden
    costs[left] = price(wrong_lamps, repairs_needed(reading.shortfall, estimate))
      + cost.lost_lead(reading.lead, stencil.healthy_lead())
  })
}

// Prices just the wrong lamps and the repairs that are known before the letter is read.
inline fn at_least(damage: Damage) -> Int { price(damage.wrong_in_box, damage.to_be_mostly_right) }

inline fn price(wrong_lamps: Int, repairs: Int) -> Int {
  cost.wrong_lamp * wrong_lamps + cost.of_repairs(repairs)
}

inline fn repairs_needed(shortfall: Shortfall, estimate: Estimate) -> Int {
  Shortfall { to_read_as_intended, to_stay_whole, to_read_as_one, to_be_mostly_right } = shortfall
  uncut = to_read_as_intended + to_read_as_one + to_be_mostly_right
  match estimate {
    :exact => uncut + to_stay_whole
    :lower_bound => uncut
  }
}
