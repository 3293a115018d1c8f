// The penalty points that layouts are compared by. The lowest total wins.

pub type Cost = Int where 0 <= it <= impossible

// The cost of something that doesn't fit, and where a sum of costs stops. Three costs can be added
// without overflow.
pub const impossible = 1 << 61

// The cost of each repair that stands between a layout and being readable. It outweighs all the
// points below, so any readable layout beats any other. Pricing the unreadable ones, and not ruling
// them out, lets the same search say which repairs bring a refused message closer.
pub const unreadable = 1 << 32

// Each rival counts its own repairs, so very large letters can need more than a cost could hold. A
// layout's cost stops at this one, which says only that it's far from readable.
pub const countless = most_counted * unreadable
const most_counted = 1 << 24

// A cost that's exact, so that it shows how much a repair helps.
pub type Counted = Int where 0 <= it < countless

pub const wrong_lamp = 10    // for each lamp that shows wrong in a line, or next to it
pub const later_font = 60    // for each font that's listed before the one used
pub const later_phase = 100  // for each phase after the first
pub const alternate_shape = 4
pub const letter_gap_column = 3  // for each column more or fewer than usual
pub const word_gap_column = 1
pub const column_off_center = 1
pub const row_off_center = 2

// A letter's doubt is this divided by its lead, so losing a little of a long lead costs little.
const doubt = 60

// A line's emptiness is squared, which favors few lines of similar lengths.
const empty_line = 20

pub fn is_readable(cost: Cost) -> Bool { cost < unreadable }

pub inline fn of_repairs(count: Int) -> Cost { unreadable * min(count, most_counted) }

// Returns the cost of the part of a letter's lead that the faults have taken.
pub inline fn lost_lead(lead: Int, healthy_lead: Int) -> Int {
  if lead == healthy_lead { 0 } else { doubt / max(lead, 1) - doubt / max(healthy_lead, 1) }
}

pub fn emptiness(line_width: Int, full_width: Int) -> Int {
  unused = max(full_width - line_width, 0)
  empty_line * unused * unused / (full_width * full_width)
}

// One step of a shortest-path search, for many places at once: going from `from[i]` to `to[i]`
// costs `costs[i] + extra`.
pub simd fn relax(edit to: [Cost], from: [Cost], costs: [Cost], extra: Cost) {
  require from.size == to.size, costs.size == to.size

  for i in 0..to.size { to[i] = min(to[i], from[i] + costs[i] + extra) }
}

test "relaxing keeps the cheaper way, and what's impossible stays so" {
  var to: List<Cost> = [5, 9, impossible, impossible]
  relax(edit to, [3, 3, 3, impossible], [2, 2, 2, impossible], 1)
  expect to == [5, 6, 6, impossible]
}
